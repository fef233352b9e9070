import ./examples {
  cavern, day, example_part, example_physics, example_piece, example_stay, road, workshop,
}
import ./fit
import ./stock { Stock }
import ./timeline { Stay }
import ./units { StatedLevel }

// Clean copper leaves the cavern on day 0, by road, for a part that's installed on day 20.
fn outing(limit: StatedLevel, each_way: Minutes = 0) -> Visit {
  Visit {
    part: example_part(20, limit),
    leaves_at: day(0),
    leaves_with: Activity.of(0),
    workshop_id: workshop,
    travel_id: road,
    home_id: cavern,
    outbound_minutes: each_way,
    return_minutes: each_way,
  }
}

fn longest(planned: Visit) -> Int? { planned.longest_minutes(example_physics(half_life: 10)) }

// Ten days in the workshop make 1.8033688, which ten days underground halve.
expect longest(outing(0.901685)) == 10 * 24 * 60
expect longest(outing(0.901684)) == 10 * 24 * 60 - 1

test "a loose limit leaves all the time until installation day" {
  expect longest(outing(99, each_way: 90)) == 20 * 24 * 60 - 180
  expect longest(Visit { ..outing(99), leaves_at: day(20) }) == 0
}

test "there's no allowance if the travel alone is too long or too dirty" {
  expect longest(outing(99, each_way: 10 * 24 * 60 + 1)) is none
  expect longest(Visit { ..outing(99), leaves_at: day(20) + 1us }) is none
  expect longest(outing(0.001, each_way: 60)) is none
}

test "travel by an unstated way is a gap" {
  expect longest(outing(0.1, each_way: 60)) is not none
  expect longest(Visit { ..outing(0.1, each_way: 60), travel_id: none }) is none
}

// Writes the visit out as a crew would record it, and judges that as an assignment would be.
fn would_fit(physics: Physics, planned: Visit, level: StatedLevel, minutes: Int) -> Bool {
  var stays = List<Stay>(), at = planned.leaves_at
  legs: List<(Int?, Int)> = [
    (planned.travel_id, planned.outbound_minutes),
    (planned.workshop_id, minutes),
    (planned.travel_id, planned.return_minutes),
  ]
  for (place_id, length) in legs {
    if place_id is some(id) {
      stays.push(Stay { ..example_stay(id, 0, none), starts_at: at, ends_at: at + 1m * length })
    }

    at += 1m * length
  }

  if planned.home_id is some(id) {
    stays.push(Stay { ..example_stay(id, 0, none), starts_at: at })
  }

  var loaded = Stock(physics, day(0))
  loaded.add(example_piece(1, level: level), stays)
  fit.judge(loaded, 1, planned.part) is :fits(_)
}

type PlaceId = Int where 1 <= it <= 4
data Plan { workshop_id: PlaceId, travel_id: PlaceId?, home_id: PlaceId?, outbound: u8, back: u8 }

// The limit is the level after some length of visit, so that it's usually what ends the visit.
test "any visit within the allowance still fits, and a minute more doesn't" (
  plan: Plan,
  level: u8,
  tight_at: u16,
  share: u8,
) {
  physics = example_physics(each(0.5, 10, 1925.28))
  start = StatedLevel(Level.units(Int(level) * 10_000))
  var planned = Visit {
    part: example_part(50, 0),
    leaves_at: day(0),
    leaves_with: Activity.of(start),
    workshop_id: plan.workshop_id,
    travel_id: plan.travel_id,
    home_id: plan.home_id,
    outbound_minutes: plan.outbound,
    return_minutes: plan.back,
  }

  planned.part.level_limit = planned.level_after(physics, tight_at)

  minutes = planned.longest_minutes(physics) else {
    expect not would_fit(physics, planned, start, 0)
    return
  }

  expect would_fit(physics, planned, start, minutes)
  expect would_fit(physics, planned, start, minutes * share / 255)
  expect minutes == planned.spare_minutes() or not would_fit(physics, planned, start, minutes + 1)
}
