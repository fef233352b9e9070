import ./booking { Booking }
import ./examples {
  cavern, day, example_booking, example_part, example_physics, example_piece, example_stay, flight,
  workshop,
}
import ./timeline { Stay }

fn alone(piece: Piece, stays: [Stay]) -> Stock {
  var loaded = Stock(example_physics(half_life: 10), day(0))
  loaded.add(piece, stays)
  loaded
}

fn verdict(loaded: Stock, part: Part) -> Verdict { judge(loaded, 1, part) }

test "a cooling piece is judged as the day begins, and may be exactly at the limit" {
  cooling = alone(example_piece(1, level: 8.000001), [example_stay(cavern, 0, none)])
  expect verdict(cooling, example_part(10, 4.000001)) is :fits(_)
  expect verdict(cooling, example_part(10, 4)) is :over_limit
}

test "a piece above ground is judged as the day ends" {
  warming = alone(example_piece(1), [example_stay(workshop, 0, none)])
  expect verdict(warming, example_part(9, 1.803369)) is :fits(_)
  expect verdict(warming, example_part(9, 1.803368)) is :over_limit
}

test "a peak in the middle of the day counts" {
  noon = day(5) + 12h
  stays = [
    Stay { ..example_stay(flight, 5, none), ends_at: noon },
    Stay { ..example_stay(cavern, 6, none), starts_at: noon },
  ]
  flown = alone(example_piece(1, from: 5), stays)
  expect projected_level(flown, 1, example_part(5, 0)) == flown.level_at(1, noon)
}

type PlaceId = Int where 1 <= it <= 4
type Hours = Int where 1 <= it <= 12

// Time at a place, or in a gap. The piece may be cut as it ends.
data Leg { place_id: PlaceId?, hours: Hours, is_then_cut: Bool }

// Takes piece 1 through the legs from the start of day 0, and returns the last piece cut from it.
fn follow(edit loaded: Stock, level: StatedLevel, legs: [Leg]) -> Int {
  var piece = example_piece(1, level: level), stays = List<Stay>(), at = day(0)
  for leg in legs {
    until = at + 1h * leg.hours
    if leg.place_id is some(id) {
      stays.push(Stay { ..example_stay(id, 0, none, piece.id), starts_at: at, ends_at: until })
    }

    at = until
    if leg.is_then_cut and at <= day(2) {
      loaded.add(Piece { ..piece, cut_at: at }, replace(edit stays, []))
      piece = Piece {
        ..piece,
        id: piece.id + 1,
        parent_id: piece.id,
        initial_level: none,
        exists_from: at,
      }
    }
  }

  stays.push(Stay { ..example_stay(cavern, 0, none, piece.id), starts_at: at })
  loaded.add(piece, stays)
  piece.id
}

// This looks between the turning points too, which the proof doesn't.
test "a projection is the highest of the day's levels, whatever the stays and the cuts" (
  level: u8,
  legs: List<Leg>,
) {
  var loaded = Stock(example_physics(each(0.5, 10, 1925.28)), day(0))
  id = follow(edit loaded, StatedLevel(Level.units(Int(level) * 100_000)), legs)
  for on_day in 0..3 {
    if loaded.life(id).piece.exists_from > day(on_day + 1) { continue }
    levels = List.filled_by(24 * 3 + 1, n => {
      loaded.level_at(id, day(on_day) + 20m * n) else panic("it exists all day")
    })

    expect projected_level(loaded, id, example_part(on_day, 0)) == levels.max()
  }
}

test "a piece has to be whole and heavy enough, and to begin before the day ends" {
  stored = [example_stay(cavern, 0, none)]
  bar = alone(example_piece(1, grams: 100), stored)
  expect verdict(bar, example_part(5, 1, grams: 100)) is :fits(_)
  expect verdict(bar, example_part(5, 1, grams: 100.001)) is :too_light

  just_in_time = alone(Piece { ..example_piece(1), exists_from: day(6) - 1us }, [])
  expect verdict(just_in_time, example_part(5, 1)) is :fits(_)
  expect verdict(alone(example_piece(1, from: 6), []), example_part(5, 1)) is :too_late

  gone = alone(Piece { ..example_piece(1), cut_at: day(1) }, stored)
  expect verdict(gone, example_part(5, 1)) is :already_cut
}

test "a booked piece has to be home as the day begins, even if its booking is overdue" {
  var loaded = Stock(example_physics(), day(each(0, 3, 9)))
  stored = [example_stay(cavern, 0, none)]
  loaded.add(example_piece(1, level: 1), stored, example_booking(1))
  loaded.add(example_piece(2, level: 1), stored, Booking {
    ..example_booking(1),
    leaves_at: day(1) + 1us,
  })

  expect judge(loaded, 1, example_part(5, 9)) is :fits(_)
  expect judge(loaded, 2, example_part(5, 9)) is :away
  expect judge(loaded, 2, example_part(5, 0)) is :away
  expect judge(loaded, 2, example_part(5, 9, grams: 1001)) is :too_light
}

test "the cleanest is the cleanest on the day, then the lightest, then the first" {
  var loaded = Stock(example_physics(half_life: 10), day(0))
  loaded.add(example_piece(1, level: 0), [example_stay(workshop, 0, none)])
  loaded.add(example_piece(2, level: 2, grams: 900), [example_stay(cavern, 0, none)])
  for id in [3, 4] {
    loaded.add(example_piece(id, level: 2, grams: 500), [example_stay(cavern, 0, none)])
  }

  expect cleanest(loaded, [1, 2, 3, 4], example_part(0, 9))?.piece.id == 1
  expect cleanest(loaded, [1, 2, 3, 4], example_part(20, 9))?.piece.id == 3
  expect cleanest(loaded, [4, 3, 2, 1], example_part(20, 9))?.piece.id == 3
  expect cleanest(loaded, [1, 2, 3, 4], example_part(20, 0.4)) is none
  expect cleanest(loaded, [], example_part(20, 9)) is none
}
