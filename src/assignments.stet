// Which piece is set aside for which part. No other module can write an assignment.
import error
import json { Json }
import sql { Row }
import time { Date }
import server/db { Tx }
import ./access { Crew, Physicist }
import ./checks
import ./fit { Fit, Part, Verdict }
import ./records

pub data Assignment is Row { part_id: Int, piece_id: Int, assigned_by: Int }

pub fn of_parts(edit tx: Tx, part_ids: [Int]) -> List<Assignment> {
  tx.all<Assignment>("select * from {access.assignments()} where part_id = any({part_ids})")
}

pub fn of_piece(edit tx: Tx, piece_id: Int) -> Assignment? {
  tx.one<Assignment>("select * from {access.assignments()} where piece_id = {piece_id}")
}

// Fails with the reason if the piece doesn't fit the part.
pub fn check_piece_fits(edit tx: Tx, piece_id: Int, part: Part, now: Moment) -> Fit {
  accept(fit.judge(records.load_stock(edit tx, [piece_id], now), piece_id, part))
}

// Fails at the first of these parts that has a piece which doesn't fit it, and says which that is.
pub fn check_assignments_hold(edit tx: Tx, parts: [Part], now: Moment) {
  found = of_parts(edit tx, parts.map(part => part.id))
  piece_ids = Map.of(found, held => (held.part_id, held.piece_id))
  loaded = records.load_stock_if_any_pieces(edit tx, piece_ids.values(), now) else return
  for part in parts {
    piece_id = piece_ids.get(part.id) else continue
    _ = accept(fit.judge(loaded, piece_id, part), "Part {part.id}'s piece")
  }
}

// `piece` is what a refusal calls it.
fn accept(verdict: Verdict, piece: error.Sentence = "The piece") -> Fit {
  match verdict {
    :fits(found) => found
    :too_late => fail error.conflict("{piece} began after installation day.", code: "too_late")
    :already_cut => fail checks.already_cut()
    :too_light => fail checks.too_light()
    :away => fail error.conflict("{piece} wouldn't be home for installation day.", code: "away")
    :over_limit => fail error.conflict("{piece} would miss the limit.", code: "over_limit")
  }
}

// Once the day is over, what went into the detector can still be recorded, but no longer planned.
pub fn check_day_is_not_over(day: Date, now: Moment) {
  if time.date(now) > day {
    fail error.conflict("Installation day is over.", code: "too_late")
  }
}

// Assigns the piece that's named, or else the cleanest that's free.
pub fn assign(physicist: Physicist, edit tx: Tx, part: Part, piece_id: Int?) {
  if not of_parts(edit tx, [part.id]).is_empty() {
    fail error.conflict("That part already has a piece.", code: "part_assigned")
  }

  chosen = if piece_id is some(id) {
    named(edit tx, id, part)
  } else {
    cleanest_free(edit tx, part)
  }

  save(edit tx, access.assignments_for(physicist), chosen, access.account_id(physicist))
}

fn named(edit tx: Tx, piece_id: Int, part: Part) -> Fit {
  _ = records.load_piece(edit tx, piece_id)
  if of_piece(edit tx, piece_id) is some(other) {
    fail error.conflict("That piece is assigned to part {other.part_id}.", code: "piece_assigned")
  }

  check_piece_fits(edit tx, piece_id, part, Clock.now())
}

fn cleanest_free(edit tx: Tx, part: Part) -> Fit {
  check_day_is_not_over(part.installs_on, Clock.now())

  free = tx.all<Int>("""
    select id from {access.pieces()}
    where cut_at is null
      and not exists (select 1 from {access.assignments()} where assignment.piece_id = piece.id)
    """)
  fit.cleanest(records.load_stock(edit tx, free, Clock.now()), free, part)
    else fail error.conflict("No free piece is both heavy and clean enough.", code: "no_stock")
}

fn save(edit tx: Tx, rows: sql.Writable<access.Assignments, sql.Everyone>, chosen: Fit, by: Int) {
  tx.insert(rows, Assignment {
    part_id: chosen.part.id,
    piece_id: chosen.piece.id,
    assigned_by: by,
  })
}

pub fn release(physicist: Physicist, edit tx: Tx, part_id: Int) {
  tx.must_change("delete from {access.assignments_for(physicist)} where part_id = {part_id}")
}

// What became of a part when its piece was cut. With no piece, it's unassigned again.
pub data Handover { part_id: Int, piece_id: Int? }
pub Handover is Json { writes_null = true }

// Moves a cut piece's assignment, if it has one, to the best of its new pieces that fits the part.
pub fn hand_over(crew: Crew, edit tx: Tx, parent_id: Int, new_ids: [Int]) -> Handover? {
  held = try of_piece(edit tx, parent_id)
  part = records.load_part(edit tx, held.part_id)
  chosen = fit.cleanest(records.load_stock(edit tx, new_ids, Clock.now()), new_ids, part)

  rows = access.assignments_after_cut(crew)
  tx.must_change("delete from {rows} where part_id = {part.id}")
  if chosen is some(heir) { save(edit tx, rows, heir, held.assigned_by) }
  Handover { part_id: part.id, piece_id: chosen?.piece.id }
}
