// The checks and refusals that several routes share. Each route makes them in its own order.
import error
import server/db { Tx }
import ./access
import ./piece { Piece }

pub fn already_cut() -> error.Error {
  error.conflict("That piece has been cut.", code: "already_cut")
}

pub fn too_light() -> error.Error {
  error.conflict("The piece is lighter than the part.", code: "too_light")
}

pub fn piece_is_uncut(piece: Piece) {
  if piece.cut_at is not none { fail already_cut() }
}

pub fn piece_had_begun(piece: Piece, at: Moment) {
  if at < piece.exists_from {
    fail error.conflict("The piece didn't exist yet.", code: "outside_life")
  }
}

// Names the first that isn't. A none is a place that the request left out.
pub fn places_are_listed(edit tx: Tx, ids: [Int?]) {
  for id in ids.filter_map(stated => stated) {
    if tx.one<Int>("select id from {access.places()} where id = {id}") is none {
      fail error.bad_request("Place {id} isn't listed.", code: "unknown_place")
    }
  }
}

// Returns the time of something that a crew records, which is now unless they say. A record is of
// what has happened, or a plan could pass for time spent safely underground.
pub fn time_of_event(stated: Moment?) -> Moment {
  now = Clock.now()
  at = stated else return now
  if at > now {
    fail error.bad_request("That time hasn't come yet.", code: "in_the_future")
  }

  at
}
