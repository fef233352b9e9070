// Requests that are sent at the same time. test/races.py tries two of these on the built service.
import sql
import tasks
import server/scenarios { Reply, wait }
import server/test_db
import ./lab {
  Lab, Visit, cavern, february, in_lab, is_refused, march, new_part, new_piece, on_rows, road,
  saved_bar, with_saved_bar, workshop,
}
import ./main { with_server }
import ./model { Kind }

with main

const longest_lead = 48

// Sends two requests, and has the test run again for each head start that either could have. The
// leads are about one simulated trip to the database apart.
fn race(first: concurrent fn() -> Reply, second: concurrent fn() -> Reply) -> (Reply, Reply) {
  lead = each(-longest_lead..=longest_lead)
  timed = tasks.map_index(2, i => {
    wait(5ms * max(if i == 0 { -lead } else { lead }, 0))
    sent = Clock.monotonic()
    (if i == 0 { first() } else { second() }, sent, Clock.monotonic())
  })

  // If a request outgrows the longest lead, part of it is never raced.
  overlapped = timed[0].1 < timed[1].2 and timed[1].1 < timed[0].2
  if lead.abs() == longest_lead { expect not overlapped }
  (timed[0].0, timed[1].0)
}

// ## Stays and cuts

test "when two crews put a piece in two places at once, only one record is kept" {
  in_lab(lab => {
    bar = lab.register("bar")
    statuses = tasks.map_index(
      2,
      i => lab.record(bar, [Kind.storage, :trip][i], [cavern, road][i], february(1)).status(),
    )
    expect statuses.sorted() == [201, 409]
  })
}

test "when a piece is put in two places at once, the loser is told of the overlap" {
  with_saved_bar(lab => {
    rod = lab.register("rod")
    (first, second) = race(
      () => lab.record(rod, :storage, cavern, february(1)),
      () => lab.record(rod, :machining, workshop, february(1)),
    )
    (won, lost) = if first.status() == 201 { (first, second) } else { (second, first) }
    expect won.status() == 201 and is_refused(lost, 409, "overlap")
  })
}

test "when two crews cut one piece at once, its copper isn't doubled" {
  in_lab(lab => {
    bar = lab.register("bar")
    statuses = tasks.map_index(2, i => lab.cut(bar, february(2), [("rod {i}", 1000.0)]).status())
    expect statuses.sorted() == [201, 409]
    expect lab.crew.get("/pieces?is_cut=false").int_at("items.size") == 1
  })
}

test "when a stay is ended as its piece is cut, the new piece only has it if it was still open" {
  with_saved_bar(lab => {
    (made, ended) =
      race(() => lab.cut(1, february(5), [("rod", 1000.0)]), () => lab.end(1, february(3)))
    rod = made.int_at("pieces.0.id")
    if ended.status() == 200 {
      expect lab.outline(rod) == ["1@01 storage", "1@03 gap", "{rod}@05 gap"]
    } else {
      expect is_refused(ended, 409, "already_ended")
      expect lab.outline(rod) == ["1@01 storage", "{rod}@05 storage"]
    }
  })
}

test "when a stay is struck out as its piece is cut, the new piece doesn't keep it" {
  with_saved_bar(lab => {
    (made, struck) =
      race(() => lab.cut(1, february(5), [("rod", 1000.0)]), () => lab.crew.delete("/stays/1"))
    rod = made.int_at("pieces.0.id")
    expect lab.outline(rod) == ["1@01 gap", "{rod}@05 gap"]

    // The cut's reply has the rod at about 1.1 if it was still underground, and else at about 4.2.
    was_passed_on = made.json_at("pieces.0.level").to_float() is some(level) and level < 2.0
    expect struck.json_at("piece_ids") == if was_passed_on { "[1,{rod}]" } else { "[1]" }
  })
}

test "when a piece is cut as a later stay is recorded for it, one of the two is refused" {
  with_saved_bar(lab => {
    expect lab.end(1, february(3)).status() == 200
    (made, recorded) = race(
      () => lab.cut(1, february(5), [("rod", 1000.0)]),
      () => lab.record(1, :machining, workshop, february(7)),
    )
    if made.status() == 201 {
      expect is_refused(recorded, 409, "outside_life")
    } else {
      expect is_refused(made, 409, "later_stay") and recorded.status() == 201
    }
  })
}

// ## Assignments

test "when three parts ask for two pieces at once, no piece is given twice" {
  in_lab(lab => {
    stored = [lab.store("a"), lab.store("b")]
    wanting = [lab.add_part(1.0), lab.add_part(1.0), lab.add_part(1.0)]
    replies = tasks.map_index(3, i => lab.assign(wanting[i]))
    given = replies.filter(reply => reply.status() == 201).map(reply => reply.int_at("piece_id"))
    expect given.sorted() == stored
    expect replies.any(reply => is_refused(reply, 409, "no_stock"))
  })
}

test "when two parts name one piece at once, just one gets it" {
  with_saved_bar(lab => {
    (first, second) = race(() => lab.assign(1, 1), () => lab.assign(2, 1))
    (won, lost) = if first.status() == 201 { (first, second) } else { (second, first) }
    expect won.int_at("piece_id") == 1 and is_refused(lost, 409, "piece_assigned")
  })
}

// No rule of the database's could catch this one, so it rests on transactions being serializable.
test "when a limit is tightened as a piece is assigned, one of the two is refused" {
  with_saved_bar(lab => {
    (tightened, assigned) =
      race(() => lab.physicist.put("/parts/1", new_part(0.4)), () => lab.assign(1, 1))
    status = lab.crew.get("/parts/1").text_at("status")
    if assigned.status() == 201 {
      expect is_refused(tightened, 409, "over_limit") and status == "on_track"
    } else {
      expect is_refused(assigned, 409, "over_limit")
      expect tightened.status() == 200 and status == "unassigned"
    }
  })
}

fn expect_nothing_held(lab: Lab, scrapped: Reply, assigned: Reply) {
  expect scrapped.status() == 201
  if assigned.status() == 201 {
    expect scrapped.json_at("assignment") == `{"part_id":1,"piece_id":null}`
  } else {
    expect is_refused(assigned, 409, "no_stock") and scrapped.json_at("assignment") == "null"
  }

  expect lab.crew.get("/parts/1").text_at("status") == "unassigned"
}

test "when a piece is scrapped and assigned at once, no part is left holding it" {
  with_saved_bar(lab => {
    (scrapped, assigned) = race(() => lab.cut(1, february(5), [], 1000.0), () => lab.assign(1))
    expect_nothing_held(lab, scrapped, assigned)
  })
}

test "a scrapped piece isn't held, in any order of the server's tasks" {
  with_saved_bar(lab => {
    lead = each(0ms, 60ms, 120ms, 180ms)
    replies = simulate(only: [], () => tasks.map_index(2, i => {
      wait(lead * i)
      if i == 0 { lab.cut(1, february(5), [], 1000.0) } else { lab.assign(1) }
    }))

    expect_nothing_held(lab, replies[0], replies[1])
  })
}

// ## Bookings

// These two are for `saved_bar`. The first is home on the 4th, and takes piece 1 to about 0.8.
const short_visit = Visit { travel_id: none }
const long_visit = Visit { travel_id: none, workshop_minutes: 8 * 24 * 60 }

test "when a piece is booked and assigned at once, it isn't left away or over the limit" {
  (visit, code) =
    each((long_visit, "over_limit"), (Visit { ..short_visit, leaves_at: march(12) }, "away"))
  with_saved_bar(lab => {
    (booked, assigned) = race(() => lab.book(1, visit), () => lab.assign(1, 1))
    if assigned.status() == 201 {
      expect is_refused(booked, 409, code) and lab.booked().is_empty()
      expect lab.plate() == "on_track at 0.500000"
    } else {
      expect is_refused(assigned, 409, code) and booked.status() == 200
    }
  })
}

test "when a part is changed as its piece is booked, one of the two is refused" {
  (changed, code) = each((new_part(0.6), "over_limit"), (new_part(9.0, on: "2027-03-04"), "away"))
  with_saved_bar(lab => {
    expect lab.assign(1, 1).status() == 201
    (booked, saved) =
      race(() => lab.book(1, short_visit), () => lab.physicist.put("/parts/1", changed))
    (won, lost) = if booked.status() == 200 { (booked, saved) } else { (saved, booked) }
    expect won.status() == 200 and is_refused(lost, 409, code)
    expect lab.crew.get("/parts/1").text_at("status") == "on_track"
  })
}

test "when a piece is booked as it's cut, the new piece has the booking if it was accepted" {
  with_saved_bar(lab => {
    (booked, made) =
      race(() => lab.book(1, short_visit), () => lab.cut(1, february(5), [("rod", 1000.0)]))
    rod = made.int_at("pieces.0.id")
    if booked.status() == 200 {
      expect lab.booked() == [rod]
    } else {
      expect is_refused(booked, 409, "already_cut") and lab.booked().is_empty()
    }
  })
}

test "when two crews book one piece at once, both are answered, and one booking is kept" {
  with_saved_bar(lab => {
    (first, second) = race(() => lab.book(1, short_visit), () => lab.book(1, long_visit))
    expect first.status() == 200 and second.status() == 200
    expect lab.booked() == [1]
    expect [first.body, second.body].has(lab.crew.get("/bookings").json_at("items.0"))
  })
}

// ## Moving a day

// The piece of `saved_bar` is over its limit until the 3rd.
test "when a day is moved as one of its parts is given a piece, one of the two is refused" {
  with_saved_bar(lab => {
    (moved, assigned) = race(() => lab.move_day("2027-03-13", "2027-03-02"), () => lab.assign(2, 1))
    if moved.status() == 200 {
      expect is_refused(assigned, 409, "over_limit") and lab.days() == ["2027-03-02", "2027-03-02"]
    } else {
      expect is_refused(moved, 409, "over_limit") and assigned.status() == 201
      expect lab.days() == ["2027-03-13", "2027-03-13"]
    }
  })
}

test "when a day is moved as one of its pieces is booked, one of the two is refused" {
  (to, code) = each(("2027-03-05", "over_limit"), ("2027-03-04", "away"))
  with_saved_bar(lab => {
    expect lab.assign(1, 1).status() == 201
    (moved, booked) = race(() => lab.move_day("2027-03-13", to), () => lab.book(1, short_visit))
    (won, lost) = if moved.status() == 200 { (moved, booked) } else { (booked, moved) }
    expect won.status() == 200 and is_refused(lost, 409, code)
    day = if moved.status() == 200 { to } else { "2027-03-13" }
    expect lab.days() == [day, day] and lab.plate().starts_with("on_track")
  })
}

test "when a day is moved to two others at once, all of its parts go to one of them" {
  with_saved_bar(lab => {
    (first, second) = race(
      () => lab.move_day("2027-03-13", "2027-04-01"),
      () => lab.move_day("2027-03-13", "2027-05-01"),
    )
    (won, lost, day) = if first.status() == 200 {
      (first, second, "2027-04-01")
    } else {
      (second, first, "2027-05-01")
    }

    expect won.json_at("part_ids") == "[1,2]" and is_refused(lost, 409, "no_parts")
    expect lab.days() == [day, day]
  })
}

test "when two days are moved to each other at once, one move takes the other's parts along" {
  with_saved_bar(lab => {
    _ = lab.add_part(1.0, on: "2027-04-01")
    (first, second) = race(
      () => lab.move_day("2027-03-13", "2027-04-01"),
      () => lab.move_day("2027-04-01", "2027-03-13"),
    )
    lists = [first.json_at("part_ids"), second.json_at("part_ids")]
    day = if lists == ["[1,2]", "[1,2,3]"] { "2027-03-13" } else { "2027-04-01" }
    if day == "2027-04-01" { expect lists == ["[1,2,3]", "[3]"] }
    expect lab.days() == [day, day, day]
  })
}

test "when a part is changed to another day as its own is moved, the change stands" {
  with_saved_bar(lab => {
    (moved, changed) = race(
      () => lab.move_day("2027-03-13", "2027-04-01"),
      () => lab.physicist.put("/parts/2", new_part(1.0, on: "2027-05-01")),
    )
    expect moved.json_at("part_ids") is "[1]" | "[1,2]" and changed.status() == 200
    expect lab.days() == ["2027-04-01", "2027-05-01"]
  })
}

// ## The database's keys

// Postgres only notices some clashes by the index that a check was read through, and it chooses
// others once it knows that the tables are large. The new pieces have no stays.
const many_rows: Sql = """
  insert into piece (label, grams, exists_from, initial_level, recorded_by)
    select 'spare ' || n, 1000, '2027-02-01Z', 8, 1 from generate_series(2, 1000) n;
  insert into place (name, rate) select 'shelf ' || n, 0 from generate_series(3, 1000) n;
  insert into part (name, grams, level_limit, installs_on)
    select 'bolt', 500, 9, '2027-03-13' from generate_series(3, 1000);
  insert into assignment select n, n, 1 from generate_series(5, 1000) n;
  analyze piece, place, part, assignment
  """

fn on_many_rows(scene: fn(Lab)) { on_rows([saved_bar, many_rows], scene) }

test "when one label is registered twice at once, the loser is told that it's taken" {
  on_many_rows(lab => {
    (first, second) = race(
      () => lab.physicist.post("/pieces", new_piece("rod")),
      () => lab.physicist.post("/pieces", new_piece("rod")),
    )
    (won, lost) = if first.status() == 201 { (first, second) } else { (second, first) }
    expect won.status() == 201 and is_refused(lost, 409, "label_taken")
  })
}

// A request, by the key that it needs. On `many_rows`, the nth of two is for another piece, place
// or part than the other, and they only clash on the key.
type Need =
  | open_stay
  | ended_stay
  | label_by_registering
  | label_by_cutting
  | name_by_listing
  | name_by_renaming
  | part_by_naming
  | piece_by_naming

fn Lab.ask_for(self, what: Need, n: Int) -> Reply {
  place = `{"name":"yard","rate":0}`
  match what {
    :open_stay => @record(2, [Kind.storage, :machining][n], cavern + n, february(1 + n))
    :ended_stay =>
      @record(2, [Kind.storage, :machining][n], cavern + n, february(1 + n), february(5))
    :label_by_registering => @physicist.post("/pieces", new_piece("rod"))
    :label_by_cutting => @cut(2 + n, february(5), [("rod", 1000.0)])
    :name_by_listing => @physicist.post("/places", place)
    :name_by_renaming => @physicist.put("/places/{3 + 900 * n}", place)
    :part_by_naming => @assign(3, 2 + n)
    :piece_by_naming => @assign(1 + n, 1)
  }
}

// Each key that two requests can clash on, its code, and the requests.
const clashes: List<(Text, Text, Need, Need)> = [
  ("one_place_at_a_time", "overlap", :open_stay, :ended_stay),
  ("label_in_use", "label_taken", :label_by_registering, :label_by_cutting),
  ("label_in_use", "label_taken", :label_by_cutting, :label_by_cutting),
  ("place_name_key", "name_taken", :name_by_listing, :name_by_listing),
  ("place_name_key", "name_taken", :name_by_listing, :name_by_renaming),
  ("place_name_key", "name_taken", :name_by_renaming, :name_by_renaming),
  ("assignment_pkey", "part_assigned", :part_by_naming, :part_by_naming),
  ("assignment_piece_id_key", "piece_assigned", :piece_by_naming, :piece_by_naming),
]

test "losing a race gives the same refusal as coming second" {
  set_time_limit(10m)
  (_, code, first, second) = each(clashes)
  on_many_rows(lab => {
    replies = race(() => lab.ask_for(first, 0), () => lab.ask_for(second, 1))
    (won, lost, again) = if replies.0.status() < 400 {
      (replies.0, replies.1, lab.ask_for(second, 1))
    } else {
      (replies.1, replies.0, lab.ask_for(first, 0))
    }

    expect won.status() is 200 | 201 and is_refused(lost, 409, code)
    expect again.status() == 409 and again.body == lost.body
  })
}

// A key that's added later has to be listed in one or the other.
test "every key that can refuse a request is raced" {
  // The first is the library's, for repeats. The service makes up the values of the rest, or else
  // replaces the row that has one.
  never_clash: List<Text> = [
    "acted_once_pkey", "account_pkey", "account_token_hash_key", "booking_pkey", "half_life_pkey",
    "part_pkey", "piece_pkey", "place_pkey", "stay_pkey",
  ]
  with_server(() => {
    keys = test_db.rows("""
      select indexrelid::regclass::text from pg_index join pg_class on pg_class.oid = indrelid
      where (indisunique or indisexclusion)
        and relnamespace = 'public'::regnamespace and not starts_with(relname, 'st_')
      """)
    expect Set.of(keys.filter_map(key => key[0]))
      == Set.of(clashes.map(clash => clash.0) + never_clash)
  })
}
