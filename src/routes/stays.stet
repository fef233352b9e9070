// Crews record where each piece has been: its trips, its storage and its machining.
import error
import json { Json }
import server/db { Tx }
import server/http { Created }
import server/row
import server/verbs { Verbs }
import ../access { Crew }
import ../checks
import ../history { Entry }
import ../records
import ../timeline { Kind, Stay }
import ./bookings

pub fn add_routes(edit router: http.Router<Text>) {
  router.change("POST /pieces/:id/stays", record_stay)
  router.change("POST /stays/:id/end", end_stay)
  router.change("DELETE /stays/:id", strike_stay)
  router.query("GET /pieces/:id/history", show_history)
}

data NewStay is Json { kind: Kind, place_id: Int, starts_at: Moment?, ends_at: Moment? }

// A new stay doesn't end the open one. If it did, a trip that nobody recorded would pass for more
// time at the last place, and not for a gap.
fn record_stay(crew: Crew, edit tx: Tx, id: Int, new: NewStay) -> Created<Stay> {
  piece = records.load_piece(edit tx, id)
  checks.places_are_listed(edit tx, [new.place_id])
  starts_at = checks.time_of_event(new.starts_at)
  if new.ends_at is some(end) { check_order(starts_at, checks.time_of_event(end)) }
  checks.piece_had_begun(piece, starts_at)

  if piece.cut_at is some(cut_at) and (new.ends_at is not some(end) or end > cut_at) {
    fail error.conflict("The stay has to end by the time of the cut.", code: "outside_life")
  }

  clash = tx.one<Int>("""
    select id from {access.stays()}
    where piece_id = {id} and tstzrange(starts_at, ends_at) && tstzrange({starts_at}, {new.ends_at})
    limit 1
    """)
  if clash is some(other) {
    fail error.conflict("Stay {other} covers some of that time.", code: "overlap")
  }

  // With `on conflict`, a stay that the check couldn't yet see has this transaction run again.
  recorded = row.required(tx.execute_one<Stay>("""
    insert into {access.stays_for(crew)} (piece_id, kind, place_id, starts_at, ends_at, recorded_by)
    values ({id}, {new.kind}, {new.place_id}, {starts_at}, {new.ends_at}, {access.account_id(crew)})
    on conflict do nothing returning *
    """))
  bookings.end_if_home(crew, edit tx, recorded)
  Created(recorded)
}

fn check_order(starts_at: Moment, ends_at: Moment) {
  if ends_at <= starts_at {
    fail error.bad_request("A stay has to end after it starts.", code: "ends_too_soon")
  }
}

data Ending is Json { at: Moment? }

fn end_stay(crew: Crew, edit tx: Tx, id: Int, ending: Ending) -> Stay {
  stay = error.found(tx.find<Stay>(access.stays(), id))
  if stay.ends_at is not none {
    fail error.conflict("That stay has ended.", code: "already_ended")
  }

  ends_at = checks.time_of_event(ending.at)
  check_order(stay.starts_at, ends_at)
  ended = Stay { ..stay, ends_at }
  tx.save(access.stays_for(crew), stay, ended)
  ended
}

// The pieces that lost time, which the crew has to record again.
data Struck is Json { piece_ids: List<Int> }

// Its time becomes a gap, and so does all that cuts passed on from it. The rows are kept, with who
// struck them out.
fn strike_stay(crew: Crew, edit tx: Tx, id: Int) -> Struck {
  rows = access.stays_to_strike(crew)

  // As a join, Postgres could scan the whole table for each generation.
  ids = tx.all<Int>("""
    with recursive shares (id) as (
      select id from {rows} where id = {id}
      union all
      select unnest(array(select id from {rows} where passed_from = shares.id)) from shares)
    select id from shares where id is not null
    """)
  if ids.is_empty() { fail error.not_found() }

  piece_ids =
    tx.all<Int>("select piece_id from {access.stays()} where id = any({ids}) order by piece_id")
  tx.execute("update {rows} set struck_by = {access.account_id(crew)} where id = any({ids})")
  Struck { piece_ids }
}

data History is Json { entries: List<Entry> }

fn show_history(_: Crew, edit tx: Tx, id: Int) -> History {
  _ = records.load_piece(edit tx, id)
  History { entries: history.of_piece(records.load_stock(edit tx, [id], Clock.now()), id) }
}
