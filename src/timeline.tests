import ./examples { cavern, day, example_stay, road }

// Each span as its first day, the day that it ends and its place.
fn outline(stays: [Stay], from: Int, until: Int) -> List<(Int, Int, Int?)> {
  spans(stays, day(from), day(until)).map(span => {
    (span.from.seconds() / 86_400, span.until.seconds() / 86_400, span.place_id())
  })
}

test "time before, between and after stays is a gap, in whatever order they were recorded" {
  stays = [example_stay(cavern, 5, 7), example_stay(road, 1, 2)]
  expect outline(stays, 0, 9)
    == [(0, 1, none), (1, 2, road), (2, 5, none), (5, 7, cavern), (7, 9, none)]
}

test "stays that touch leave no gap, and an open one goes on" {
  stays = [example_stay(road, 0, 2), example_stay(cavern, 2, none)]
  expect outline(stays, 1, 900) == [(1, 2, road), (2, 900, cavern)]
}

test "a stay of no length changes nothing" {
  expect outline([example_stay(road, 3, 3)], 0, 5) == [(0, 5, none)]
}

expect outline([], 4, 4).is_empty()

test "a stay includes its start and not its end" {
  stays = [example_stay(road, 1, 2), example_stay(cavern, 3, none)]
  expect [0, 1, 2, 3, 99].map(n => stay_at(stays, day(n))?.place_id)
    == [none, road, none, cavern, cavern]
}
