// Crews cut a piece into new ones, which take over where it left off.
import error
import json { Json }
import server/db { Tx }
import server/http { Created }
import server/row
import server/verbs { Verbs }
import ../access { Crew }
import ../assignments { Handover }
import ../checks
import ../cut { Cut, Portion }
import ../records
import ../timeline { Stay }
import ../units { Grams }
import ./bookings
import ./pieces { PieceView }

pub fn add_routes(edit router: http.Router<Text>) {
  // If the piece is assigned, each new one is judged for its part, as in choosing from the stock.
  router.with(http.Options { cpu: 10s }, group => {
    group.change("POST /pieces/:id/cut", cut_piece)
  })
}

data NewCut is Json { pieces: List<Portion>, scrap_grams: Grams, at: Moment? }
data CutView { pieces: List<PieceView>, assignment: Handover? }
CutView is Json { writes_null = true }

fn cut_piece(crew: Crew, edit tx: Tx, id: Int, new: NewCut) -> Created<CutView> {
  parent = records.load_piece(edit tx, id)
  at = checks.time_of_event(new.at)
  checks.piece_is_uncut(parent)
  checks.piece_had_begun(parent, at)

  balanced = Cut.of(parent, new.pieces, new.scrap_grams) else fail error.conflict(
    "The pieces and the scrap have to weigh exactly what the parent does.",
    code: "weight_mismatch",
  )
  ids = save_cut(crew, edit tx, balanced, at)
  hand_over_stay(crew, edit tx, id, ids, at)
  bookings.pass_on(crew, edit tx, id, ids)
  assignment = assignments.hand_over(crew, edit tx, id, ids)

  now = Clock.now()
  loaded = records.load_stock(edit tx, ids, now)
  Created(CutView { pieces: ids.map(new_id => pieces.view(loaded, new_id, now)), assignment })
}

// Returns the new pieces' ids.
fn save_cut(crew: Crew, edit tx: Tx, balanced: Cut, at: Moment) -> List<Int> {
  (rows, by) = (access.pieces_to_cut(crew), access.account_id(crew))
  tx.must_change("""
    update {rows} set cut_at = {at}, cut_by = {by}, scrap_grams = {balanced.scrap_grams}
    where id = {balanced.parent.id}
    """)

  pieces.check_labels_are_free(edit tx, balanced.portions.map(portion => portion.label))
  var ids = List<Int>()
  for portion in balanced.portions {
    ids.push(row.required(tx.execute_one<Int>("""
      insert into {rows} (label, grams, exists_from, parent_id, recorded_by)
      values ({portion.label}, {portion.grams}, {at}, {balanced.parent.id}, {by})
      on conflict do nothing returning id
      """)))
  }

  ids
}

// The parent's stay ends at the cut, and each new piece gets the rest of it.
fn hand_over_stay(crew: Crew, edit tx: Tx, parent_id: Int, ids: [Int], at: Moment) {
  unfinished = tx.all<Stay>("""
    select * from {access.stays()}
    where piece_id = {parent_id} and (ends_at is null or ends_at > {at})
    """)
  if unfinished.first_where(stay => stay.starts_at > at) is some(later) {
    fail error.conflict("Stay {later.id} has the piece still whole after that.", code: "later_stay")
  }

  stay = unfinished.first() else return
  tx.save(access.stays_for(crew), stay, Stay { ..stay, ends_at: at })
  for id in ids {
    tx.execute("""
      insert into {access.stays_for(crew)}
        (piece_id, kind, place_id, starts_at, ends_at, recorded_by, passed_from)
      values ({id}, {stay.kind}, {stay.place_id}, {at}, {stay.ends_at}, {stay.recorded_by}, {stay.id})
      """)
  }
}
