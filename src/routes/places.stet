// Physicists list the places where copper can be, including ways to travel, with their rates. No
// level is stored, so a change here applies to every piece at once.
import error
import json { Json }
import sql { Row }
import server/db { Page, Tx }
import server/http { Created }
import server/owned
import server/row
import server/row_ids { Id }
import server/verbs { Verbs }
import ../access { Crew, Physicist, Places }
import ../units { Label, Rate }

pub fn add_routes(edit router: http.Router<Text>) {
  router.read("GET /places", list_places)
  router.change("POST /places", add_place)
  router.change("PUT /places/:id", replace_place)
}

data Place is Json, Row { id: Id<Places>, name: Text, rate: Rate }
data NewPlace is Json { name: Label, rate: Rate }

fn list_places(_: Crew, paging: owned.Wanted<100>) -> Page<Place> {
  db.page<Place>(access.places(), "id", paging.page())
}

fn check_name_is_free(edit tx: Tx, name: Str, own_id: Int?) {
  holder = tx.one<Int>("select id from {access.places()} where name = {name}")
  if holder is not none and holder != own_id {
    fail error.conflict("Another place has that name.", code: "name_taken")
  }
}

fn add_place(physicist: Physicist, edit tx: Tx, new: NewPlace) -> Created<Place> {
  check_name_is_free(edit tx, new.name, none)
  Created(row.required(tx.execute_one<Place>("""
    insert into {access.places_for(physicist)} (name, rate) values ({new.name}, {new.rate})
    returning *
    """)))
}

fn replace_place(physicist: Physicist, edit tx: Tx, id: Int, new: NewPlace) -> Place {
  check_name_is_free(edit tx, new.name, id)
  error.found(tx.execute_one<Place>("""
    update {access.places_for(physicist)} set name = {new.name}, rate = {new.rate}
    where id = {id} returning *
    """))
}
