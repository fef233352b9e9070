import ./examples { cavern, example_physics, flight, workshop }

fn after_days(start: Level, place_id: Int?, days: Int, half_life: HalfLife = 1925.28) -> Level {
  example_physics(half_life).after(Activity.of(start), place_id, 24h * days).level()
}

test "underground, a level halves with each half-life" {
  expect after_days(100.000001, cavern, 10, half_life: 10) == 50.000001
  expect after_days(100.000001, cavern, 30, half_life: 10) == 12.500001
}

test "a level that comes out exact isn't rounded up, however its time is divided" {
  physics = example_physics(half_life: 10)
  first = 1m * each(0..600)
  early = physics.after(Activity.of(0.02), cavern, first)
  expect physics.after(early, cavern, 24h * 50 - first).level() == 0.000625
}

test "the highest level that can be stated is kept exactly" {
  expect Activity.of(1_000_000_000).level() == 1_000_000_000
}

test "above ground, a level grows by the rate at first, and then saturates" {
  expect after_days(0, workshop, 1) == 0.249956
  expect after_days(0, workshop, 100_000, half_life: 10) == 3.606738  // 0.25 * 10 / ln 2
}

test "a gap counts as the worst place" { expect after_days(1, none, 3) == after_days(1, flight, 3) }

test "no time leaves a level exactly as it was" (units: u32) {
  expect after_days(Level.units(units), each(some(cavern), none), 0) == Level.units(units)
}

test "the smallest exposure is rounded up, even under the longest half-life" {
  expect example_physics(1_000_000_000).after(Activity.of(0), workshop, 1us).level() == 0.000001
}

test "the highest rate for all of time still gives a level" {
  var rates = Map<Int, Rate>()
  rates[1] = 100_000
  physics = Physics.of(each(0.001, 1_000_000_000), rates) else panic("a place is listed")
  expect physics.after(Activity.of(1_000_000_000), none, 24h * 366 * 37_000).level() > 0
}

expect Physics.of(10, Map()) is none
