// Physicists list the detector's parts, each with its weight, its limit and its installation day.
import error
import json { Json }
import time { Date }
import server/db { Page, Tx }
import server/http { Created }
import server/owned
import server/row
import server/row_ids { Id }
import server/verbs { Verbs }
import ../access { Crew, Parts, Physicist }
import ../assignments
import ../fit { Part }
import ../records
import ../units { Level, Name, StatedLevel, Weight }

pub fn add_routes(edit router: http.Router<Text>) {
  router.change("POST /parts", add_part)
  router.change("PUT /parts/:id", replace_part)
  router.query("GET /parts", list_parts)
  router.query("GET /parts/:id", show_part)
  router.change("DELETE /parts/:id/assignment", release_stock)

  // Finding the cleanest piece goes through the history of all the free stock, and moving a day
  // through that of all its parts' pieces.
  router.with(http.Options { cpu: 10s, memory: 1 << 30 }, group => {
    group.change("POST /parts/:id/assignment", assign_stock)
    group.change("POST /parts/reschedule", move_day)
  })
}

data PartView {
  id: Id<Parts>,
  name: Text,
  grams: Weight,
  level_limit: StatedLevel,
  installs_on: Date,
  status: Status,
  piece_id: Int?,
  assigned_by: Int?,
  projected_level: Level?,
}

PartView is Json { writes_null = true }

// An assignment is judged again whenever it's shown, since the piece has gone on living.
type Status = unassigned | on_track | at_risk

fn views(edit tx: Tx, shown: [Part]) -> List<PartView> {
  found = assignments.of_parts(edit tx, shown.map(part => part.id))
  piece_ids = found.map(assignment => assignment.piece_id)
  loaded = records.load_stock_if_any_pieces(edit tx, piece_ids, Clock.now())
    else return shown.map(part => unassigned_view(part))
  shown.map(part => {
    assignment =
      found.first_where(each => each.part_id == part.id) else return unassigned_view(part)
    level = fit.projected_level(loaded, assignment.piece_id, part)
    PartView {
      ..unassigned_view(part),
      status: if level <= part.level_limit { :on_track } else { :at_risk },
      piece_id: assignment.piece_id,
      assigned_by: assignment.assigned_by,
      projected_level: level,
    }
  })
}

fn view(edit tx: Tx, part: Part) -> PartView { views(edit tx, [part])[0] }

fn unassigned_view(part: Part) -> PartView {
  PartView {
    id: Id<Parts>(part.id),
    name: part.name,
    grams: part.grams,
    level_limit: part.level_limit,
    installs_on: part.installs_on,
    status: :unassigned,
    piece_id: none,
    assigned_by: none,
    projected_level: none,
  }
}

type Day = Date where it.year >= 1  // Postgres has no year 0.
data NewPart is Json { name: Name, grams: Weight, level_limit: StatedLevel, installs_on: Day }

fn add_part(physicist: Physicist, edit tx: Tx, new: NewPart) -> Created<PartView> {
  Created(unassigned_view(row.required(tx.execute_one<Part>("""
    insert into {access.parts_for(physicist)} (name, grams, level_limit, installs_on)
    values ({new.name}, {new.grams}, {new.level_limit}, {new.installs_on})
    returning *
    """))))
}

fn replace_part(physicist: Physicist, edit tx: Tx, id: Int, new: NewPart) -> PartView {
  before = records.load_part(edit tx, id)
  after = Part {
    id,
    name: new.name,
    grams: new.grams,
    level_limit: new.level_limit,
    installs_on: new.installs_on,
  }

  // Otherwise a piece could be assigned under an easy limit, and kept under a strict one.
  is_only_renamed = after == Part { ..before, name: after.name }
  if not is_only_renamed and assignments.of_parts(edit tx, [id]).first() is some(assignment) {
    now = Clock.now()
    assignments.check_day_is_not_over(after.installs_on, now)
    _ = assignments.check_piece_fits(edit tx, assignment.piece_id, after, now)
  }

  tx.save(access.parts_for(physicist), before, after)
  view(edit tx, after)
}

data Move is Json { from: Day, to: Day }
data Moved is Json { part_ids: List<Int> }

fn move_day(physicist: Physicist, edit tx: Tx, move: Move) -> Moved {
  if move.from == move.to {
    fail error.bad_request("Those are the same day.", code: "same_day")
  }

  assignments.check_day_is_not_over(move.to, Clock.now())

  var moved = tx.execute_all<Part>("""
    update {access.parts_for(physicist)} set installs_on = {move.to}
    where installs_on = {move.from}
    returning *
    """)
  if moved.is_empty() {
    fail error.conflict("No part is on that day.", code: "no_parts")
  }

  moved.sort_by(part => part.id)

  // Otherwise a piece could be assigned for an easy day, and kept for one that it can't meet. A
  // refusal undoes the whole move.
  assignments.check_assignments_hold(edit tx, moved, Clock.now())
  Moved { part_ids: moved.map(part => part.id) }
}

fn show_part(_: Crew, edit tx: Tx, id: Int) -> PartView {
  part = records.load_part(edit tx, id)
  view(edit tx, part)
}

fn list_parts(_: Crew, edit tx: Tx, paging: owned.Wanted<100>) -> Page<PartView> {
  page = tx.page<Part>(access.parts(), "id", paging.page())
  Page { items: views(edit tx, page.items), next: page.next }
}

data Choice is Json { piece_id: Int? }

fn assign_stock(physicist: Physicist, edit tx: Tx, id: Int, choice: Choice) -> Created<PartView> {
  part = records.load_part(edit tx, id)
  assignments.assign(physicist, edit tx, part, choice.piece_id)
  Created(view(edit tx, part))
}

fn release_stock(physicist: Physicist, edit tx: Tx, id: Int) {
  assignments.release(physicist, edit tx, id)
}
