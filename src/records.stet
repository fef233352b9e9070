// Reads what the calculations need from the database.
import error
import sql { Row }
import server/db { Tx }
import ./access
import ./booking { Booking }
import ./fit { Part }
import ./physics { Physics }
import ./piece { Piece }
import ./stock { Stock }
import ./timeline { Stay }
import ./units { HalfLife, Rate }

data PlaceRate is Row { id: Int, rate: Rate }

pub fn find_half_life(edit tx: Tx) -> HalfLife? {
  tx.one<HalfLife>("select days from {access.half_life()}")
}

pub fn load_physics(edit tx: Tx) -> Physics {
  half_life = find_half_life(edit tx)
    else fail error.conflict("A physicist has to supply the half-life first.", code: "no_physics")
  places = tx.all<PlaceRate>("select id, rate from {access.places()}")
  Physics.of(half_life, Map.of(places, place => (place.id, place.rate)))
    else fail error.conflict("A physicist has to list the places first.", code: "no_physics")
}

pub fn load_piece(edit tx: Tx, id: Int) -> Piece {
  tx.find<Piece>(access.pieces(), id) else fail error.not_found("There's no such piece.")
}

pub fn load_part(edit tx: Tx, id: Int) -> Part {
  tx.find<Part>(access.parts(), id) else fail error.not_found("There's no such part.")
}

// Loads these pieces and their ancestors, to be projected from `now`.
pub fn load_stock(edit tx: Tx, ids: [Int], now: Moment) -> Stock {
  load_lives(edit tx, load_physics(edit tx), ids, now)
}

// These two return none if there are no ids, as for an empty list. That mustn't be refused with
// `no_physics`, and until the first piece is registered there may be no physics to load.
pub fn load_physics_if_any_pieces(edit tx: Tx, ids: [Int]) -> Physics? {
  if ids.is_empty() { none } else { load_physics(edit tx) }
}

pub fn load_stock_if_any_pieces(edit tx: Tx, ids: [Int], now: Moment) -> Stock? {
  physics = try load_physics_if_any_pieces(edit tx, ids)
  load_lives(edit tx, physics, ids, now)
}

// A parent's id is lower than its pieces', so it comes first.
fn load_lives(edit tx: Tx, take physics: Physics, ids: [Int], now: Moment) -> Stock {
  var loaded = Stock(physics, now)

  // As a join, Postgres would scan the whole table for each generation.
  all_ids = tx.all<Int>("""
    with recursive lineage (id) as (
      select id from {access.pieces()} where id = any({ids})
      union
      select (select parent_id from {access.pieces()} where piece.id = lineage.id) from lineage)
    select id from lineage where id is not null
    """)

  pieces = tx.all<Piece>("select * from {access.pieces()} where id = any({all_ids}) order by id")
  var stays = tx.all<Stay>("select * from {access.stays()} where piece_id = any({all_ids})")
    .group_by(stay => stay.piece_id)
  booked = tx.all<Booking>("select * from {access.bookings()} where piece_id = any({ids})")
  var bookings = Map.of(booked, booking => (booking.piece_id, booking))
  for piece in pieces {
    loaded.add(piece, stays.swap_remove(piece.id) else [], bookings.swap_remove(piece.id))
  }

  loaded
}

// By piece. One that's in a gap has none.
pub fn load_open_stays(edit tx: Tx, piece_ids: [Int]) -> Map<Int, Stay> {
  open = tx.all<Stay>(
    "select * from {access.stays()} where piece_id = any({piece_ids}) and ends_at is null"
  )
  Map.of(open, stay => (stay.piece_id, stay))
}
