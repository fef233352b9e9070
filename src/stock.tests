import ./examples { cavern, day, example_physics, example_piece, example_stay, flight, workshop }

fn stock_of(take stays: List<Stay>) -> Stock {
  var stock = Stock(example_physics(half_life: 10))
  stock.add(example_piece(1, from: 10, level: 8), stays)
  stock
}

test "a piece starts at its initial level, and has none before that" {
  stock = stock_of([])
  expect stock.level_at(1, day(9)) is none
  expect stock.level_at(1, day(10)) == 8
}

test "a level follows each stay in turn, and the open one into the future" {
  stock = stock_of([example_stay(workshop, 10, 20), example_stay(cavern, 20, none)])
  expect stock.level_at(1, day(20)) == 5.803369  // 8 / 2 + 0.25 * 10 / ln 2 / 2
  expect stock.level_at(1, day(40)) == 1.450843
}

test "a gap costs what a flight would, in the past and in the future" {
  first = example_stay(cavern, 10, 12)
  second = example_stay(cavern, 13, 15)
  flown = stock_of([first, example_stay(flight, 12, 13), second, example_stay(flight, 15, none)])
  at = day(each(13, 15, 30))
  expect stock_of([first, second]).level_at(1, at) == flown.level_at(1, at)
}
