// Physicists list the detector's parts, each with its weight, its limit and its installation day.
import json { Json }
import time { Date }
import server/db { Page, Tx }
import server/http { Created }
import server/owned
import server/row
import server/row_ids { Id }
import server/verbs { Verbs }
import ./access { Crew, Parts, Physicist }
import ./fit { Part }
import ./records
import ./units { Name, StatedLevel, Weight }

pub fn add_routes(edit router: http.Router<Text>) {
  router.change("POST /parts", add_part)
  router.change("PUT /parts/:id", replace_part)
  router.query("GET /parts", list_parts)
  router.query("GET /parts/:id", show_part)
}

data PartView {
  id: Id<Parts>,
  name: Text,
  grams: Weight,
  level_limit: StatedLevel,
  installs_on: Date,
}

PartView is Json { writes_null = true }

fn view(part: Part) -> PartView {
  PartView {
    id: Id<Parts>(part.id),
    name: part.name,
    grams: part.grams,
    level_limit: part.level_limit,
    installs_on: part.installs_on,
  }
}

type Day = Date where it.year >= 1  // Postgres has no year 0.
data NewPart is Json { name: Name, grams: Weight, level_limit: StatedLevel, installs_on: Day }

fn add_part(physicist: Physicist, edit tx: Tx, new: NewPart) -> Created<PartView> {
  Created(view(row.required(tx.execute_one<Part>("""
    insert into {access.parts_for(physicist)} (name, grams, level_limit, installs_on)
    values ({new.name}, {new.grams}, {new.level_limit}, {new.installs_on})
    returning *
    """))))
}

fn replace_part(physicist: Physicist, edit tx: Tx, id: Int, new: NewPart) -> PartView {
  before = records.load_part(edit tx, id)
  after = Part {
    id,
    name: new.name,
    grams: new.grams,
    level_limit: new.level_limit,
    installs_on: new.installs_on,
  }

  tx.save(access.parts_for(physicist), before, after)
  view(after)
}

fn show_part(_: Crew, edit tx: Tx, id: Int) -> PartView { view(records.load_part(edit tx, id)) }

fn list_parts(_: Crew, edit tx: Tx, paging: owned.Wanted<100>) -> Page<PartView> {
  page = tx.page<Part>(access.parts(), "id", paging.page())
  Page { items: page.items.map(part => view(part)), next: page.next }
}
