// Made-up physics for the tests of the calculations.
import time
import ./booking { Booking }
import ./fit { Part }
import ./physics { Physics }
import ./piece { Piece }
import ./timeline { Stay }
import ./units { HalfLife, Rate, StatedLevel, Weight }

pub const cavern = 1
pub const workshop = 2
pub const road = 3
pub const flight = 4

pub fn example_physics(half_life: HalfLife = 1925.28) -> Physics {
  var rates = Map<Int, Rate>()
  rates[cavern] = 0
  rates[workshop] = 0.25
  rates[road] = 0.5
  rates[flight] = 20
  Physics.of(half_life, rates) else panic("places are listed")
}

// Returns the start of the nth day of 1970, counting from 0.
pub fn day(n: Int) -> Moment { Moment.epoch() + 24h * n }

pub fn example_stay(place_id: Int, from: Int, until: Int?, piece_id: Int = 1) -> Stay {
  Stay {
    id: from,
    piece_id,
    kind: :storage,
    place_id,
    starts_at: day(from),
    ends_at: until.map(n => day(n)),
    recorded_by: 1,
  }
}

pub fn example_piece(
  id: Int,
  from: Int = 0,
  level: StatedLevel = 0,
  grams: Weight = 1000,
) -> Piece {
  Piece {
    id,
    label: "piece {id}",
    grams,
    exists_from: day(from),
    initial_level: level,
    parent_id: none,
    cut_at: none,
    scrap_grams: none,
    recorded_by: 1,
  }
}

pub fn example_part(on_day: Int, level_limit: StatedLevel, grams: Weight = 100) -> Part {
  Part { id: 1, name: "shield", grams, level_limit, installs_on: time.date(day(on_day)) }
}

// It takes a day on the road each way, and two in the workshop.
pub fn example_booking(leaves: Int, piece_id: Int = 1) -> Booking {
  Booking {
    piece_id,
    workshop_id: workshop,
    travel_id: road,
    home_id: cavern,
    leaves_at: day(leaves),
    outbound_minutes: 24 * 60,
    workshop_minutes: 48 * 60,
    return_minutes: 24 * 60,
    booked_by: 1,
  }
}
