// Physicists list the places where copper can be, including ways to travel, with their rates.
import error
import json { Json }
import sql { Row }
import server/db { Tx }
import server/http { Created }
import server/row_ids { Id }
import server/verbs { Verbs }
import ./access { Physicist, Places }
import ./units { Name, Rate }

pub fn add_routes(edit router: http.Router<Text>) { router.change("POST /places", add_place) }

data Place is Json, Row { id: Id<Places>, name: Text, rate: Rate }
data NewPlace is Json { name: Name, rate: Rate }

fn add_place(physicist: Physicist, edit tx: Tx, new: NewPlace) -> Created<Place> {
  Created(
    tx.execute_one<Place>("""
      insert into {access.places_for(physicist)} (name, rate) values ({new.name}, {new.rate})
      on conflict (name) do nothing returning *
      """)
      else fail error.conflict("Another place has that name.", code: "name_taken")
  )
}
