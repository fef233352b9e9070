import ./examples {
  cavern, day, example_booking, example_physics, example_piece, example_stay, flight, road,
  workshop,
}
import ./history

fn stock_of(take stays: List<Stay>) -> Stock {
  var stock = Stock(example_physics(half_life: 10), day(0))
  stock.add(example_piece(1, from: 10, level: 8), stays)
  stock
}

test "a piece starts at its initial level, and has none before that" {
  stock = stock_of([])
  expect stock.level_at(1, day(9)) is none
  expect stock.level_at(1, day(10)) == 8
}

test "a level follows each stay in turn, and the open one into the future" {
  stock = stock_of([example_stay(workshop, 10, 20), example_stay(cavern, 20, none)])
  expect stock.level_at(1, day(20)) == 5.803369  // 8 / 2 + 0.25 * 10 / ln 2 / 2
  expect stock.level_at(1, day(40)) == 1.450843
}

test "a gap costs what a flight would, in the past and in the future" {
  first = example_stay(cavern, 10, 12)
  second = example_stay(cavern, 13, 15)
  flown = stock_of([first, example_stay(flight, 12, 13), second, example_stay(flight, 15, none)])
  at = day(each(13, 15, 30))
  expect stock_of([first, second]).level_at(1, at) == flown.level_at(1, at)
}

// Piece 1 is cut on day 15 to make 2, and that on day 25 to make 3. It's now day 30.
fn three_generations() -> Stock {
  var stock = Stock(example_physics(half_life: 10), day(30))
  bar = Piece { ..example_piece(1, from: 10, level: 8), cut_at: day(15) }
  rod = Piece { ..example_piece(2, from: 15), initial_level: none, parent_id: 1, cut_at: day(25) }
  pin = Piece { ..example_piece(3, from: 25), initial_level: none, parent_id: 2 }
  stock.add(bar, [example_stay(workshop, 10, 15)])
  stock.add(rod, [example_stay(workshop, 15, 20, piece_id: 2)])
  stock.add(pin, [example_stay(cavern, 26, none, piece_id: 3)])
  stock
}

test "a cut piece has the levels of one that went through it all uncut" {
  uncut = stock_of([example_stay(workshop, 10, 20), example_stay(cavern, 26, none)])
  at = day(each(9..40))
  expect three_generations().level_at(3, at) == uncut.level_at(1, at)
}

test "a piece has no level once it's been cut" {
  expect three_generations().level_at(1, day(15)) is not none
  expect three_generations().level_at(1, day(15) + 1us) is none
}

test "a history runs through every ancestor, gaps included" {
  entries = history.of_piece(three_generations(), 3)
  expect entries.map(entry => (entry.piece_id, entry.until, entry.stay?.place_id)) == [
    (1, day(15), workshop),
    (2, day(20), workshop),
    (2, day(25), none),
    (3, day(26), none),
    (3, day(30), cavern),
  ]
  for entry in entries {
    expect three_generations().level_at(3, entry.until) == entry.level
  }
}

type PlaceId = Int where 1 <= it <= 4
data Leg { place_id: PlaceId, gap_before: u8, days: u8 }

test "losing the record of a stay never makes a piece look cleaner" (
  first: Leg,
  rest: List<Leg>,
  lost: u8,
  days: u8,
) {
  var stays = List<Stay>(), reached = 10
  for leg in [first] + rest {
    from = reached + leg.gap_before % 3
    reached = from + 1 + leg.days % 9
    stays.push(example_stay(leg.place_id, from, reached))
  }

  whole = stock_of(stays).level_at(1, day(10 + days)) else panic("it exists")
  _ = stays.remove(lost % stays.size)
  expect stock_of(stays).level_at(1, day(10 + days)) is some(level) and level >= whole
}

// The booking leaves on day 20, is in the workshop from day 21 to 23, and is home on day 24.
fn booked(take stays: List<Stay>, now: Moment, booking: Booking = example_booking(20)) -> Stock {
  var stock = Stock(example_physics(half_life: 10), now)
  stock.add(example_piece(1, from: 10, level: 8), stays, booking)
  stock
}

test "a booked piece remains where it is until it leaves, and then follows what's left by the clock" {
  now = each(12..=24)
  legs = [(road, 20, 21), (workshop, 21, 23), (road, 23, 24), (cavern, 24, 99)]
  as_expected = [example_stay(flight, 10, max(now, 20))] + legs
    .filter(leg => leg.2 > now)
    .map(((place, from, until)) => example_stay(place, max(from, now), until))
  stock = booked([Stay { ..example_stay(flight, 10, none), kind: :trip }], day(now))
  for n in 10..30 {
    expect stock.level_at(1, day(n) + 5h) == stock_of(as_expected).level_at(1, day(n) + 5h)
  }

  expect history.of_piece(stock, 1).size == 1
}

test "an overdue booking gives no credit" {
  (kind, place, due) = each(
    (timeline.Kind.storage, road, day(21)),
    (timeline.Kind.storage, workshop, day(23)),
    (timeline.Kind.trip, road, day(24)),
  )
  stays = [Stay { ..example_stay(place, 10, none), kind }]
  unbooked = stock_of(stays).level_at(1, day(40))
  expect booked(stays, due).level_at(1, day(40)) != unbooked
  expect booked(stays, due + 1us).level_at(1, day(40)) == unbooked
}

test "a peak at any turn of a booking counts" {
  usual = example_booking(20)
  (place, booking, peak) = each(
    (flight, usual, 20),
    (cavern, Booking { ..usual, travel_id: none, return_minutes: 0 }, 21),
    (cavern, Booking { ..usual, workshop_id: flight }, 23),
    (cavern, Booking { ..usual, travel_id: none }, 24),
  )
  stock = booked([example_stay(place, 10, none)], day(12), booking)
  expect stock.peak_level(1, day(15), day(30)) == stock.level_at(1, day(peak))
}

test "a cut during a booked visit leaves the new piece projected just as its parent was" (
  place: PlaceId?,
  hours_to_now: u8,
  hours_ago: u8,
) {
  now = day(20) + 1h * (hours_to_now % 120)
  at = now - 1h * (hours_ago % 120)
  stays = [place].filter_map(id => id).map(id => example_stay(id, 10, none))

  var stock = Stock(example_physics(half_life: 10), now)
  stock.add(Piece { ..example_piece(1, from: 10, level: 8), cut_at: at }, stays.map(stay => Stay {
    ..stay,
    ends_at: at,
  }))

  stock.add(
    Piece { ..example_piece(2), initial_level: none, parent_id: 1, exists_from: at },
    stays.map(stay => Stay { ..stay, starts_at: at }),
    example_booking(20, piece_id: 2),
  )
  for n in 10..30 {
    expect stock.level_at(2, day(n)) == booked(stays, now).level_at(1, day(n))
  }
}

// Going through the history for each level would take billions of steps, and run out of time.
test "a level is as quick to find in a long history, whoever asks for it" {
  count = 100_000
  stays = List.filled_by(count, i => Stay {
    ..example_stay(workshop, 10, none),
    starts_at: day(10) + 1ms * i,
    ends_at: day(10) + 1ms * (i + 1),
  })

  var stock = stock_of(stays)
  for id in 2..count {
    stock.add(Piece { ..example_piece(id, from: 11), initial_level: none, parent_id: 1 }, [])
  }

  expect stays.all(stay => stock.level_at(1, stay.starts_at) is not none)
  expect stock.peak_level(2, day(10), day(11)) == stock.level_at(1, day(11))
}
