import ./examples {
  cavern, day, example_part, example_physics, example_piece, example_stay, flight, workshop,
}
import ./timeline { Stay }

fn alone(piece: Piece, stays: [Stay]) -> Stock {
  var loaded = Stock(example_physics(half_life: 10))
  loaded.add(piece, stays)
  loaded
}

fn verdict(loaded: Stock, part: Part, now: Moment = day(0)) -> Verdict {
  judge(loaded.physics, loaded.life(1), part, now)
}

test "a cooling piece is judged as the day begins, and may be exactly at the limit" {
  cooling = alone(example_piece(1, level: 8.000001), [example_stay(cavern, 0, none)])
  expect verdict(cooling, example_part(10, 4.000001)) is :fits(_)
  expect verdict(cooling, example_part(10, 4)) is :over_limit
}

test "a piece above ground is judged as the day ends" {
  warming = alone(example_piece(1), [example_stay(workshop, 0, none)])
  expect verdict(warming, example_part(9, 1.803369)) is :fits(_)
  expect verdict(warming, example_part(9, 1.803368)) is :over_limit
}

test "a peak in the middle of the day counts" {
  noon = day(5) + 12h
  stays = [
    Stay { ..example_stay(flight, 5, none), ends_at: noon },
    Stay { ..example_stay(cavern, 6, none), starts_at: noon },
  ]
  flown = alone(example_piece(1, from: 5), stays)
  expect projected_level(flown.physics, flown.life(1), example_part(5, 0))
    == flown.level_at(1, noon)
}

test "a piece has to be whole and heavy enough, and the day mustn't be over" {
  stored = [example_stay(cavern, 0, none)]
  bar = alone(example_piece(1, grams: 100), stored)
  expect verdict(bar, example_part(5, 1, grams: 100), day(6) - 1us) is :fits(_)
  expect verdict(bar, example_part(5, 1, grams: 100), day(6)) is :too_late
  expect verdict(bar, example_part(5, 1, grams: 100.001)) is :too_light

  gone = alone(Piece { ..example_piece(1), cut_at: day(1) }, stored)
  expect verdict(gone, example_part(5, 1)) is :already_cut
}

test "the cleanest is the cleanest on the day, then the lightest, then the first" {
  var loaded = Stock(example_physics(half_life: 10))
  loaded.add(example_piece(1, level: 0), [example_stay(workshop, 0, none)])
  loaded.add(example_piece(2, level: 2, grams: 900), [example_stay(cavern, 0, none)])
  for id in [3, 4] {
    loaded.add(example_piece(id, level: 2, grams: 500), [example_stay(cavern, 0, none)])
  }

  expect cleanest(loaded, [1, 2, 3, 4], example_part(0, 9), day(0))?.piece.id == 1
  expect cleanest(loaded, [1, 2, 3, 4], example_part(20, 9), day(0))?.piece.id == 3
  expect cleanest(loaded, [1, 2, 3, 4], example_part(20, 0.4), day(0)) is none
  expect cleanest(loaded, [], example_part(20, 9), day(0)) is none
}
