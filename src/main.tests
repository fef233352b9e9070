import server/access_test { Customer }
import server/request_search
import server/scenarios { kill, move_clock, start, wait }
import server/test_db
import ./lab {
  Lab, Visit, admin, as_booked, breaks, by_road, cavern, cobalt_60, february, in_lab, is_held_up_by,
  is_refused, is_saved, january, july, june, march, moment, move_body, new_part, open_lab, road,
  run_by_admin, set_clock, sign_up, ten_days, with_assigned_bar, with_saved_bar, workshop,
}
import ./model { Kind }

with main

// ## Parts

test "only a physicist adds or changes a part" {
  in_lab(lab => {
    part = lab.add_part(0.1)
    expect lab.crew.post("/parts", new_part(0.1)).status() == 403
    expect lab.crew.put("/parts/{part}", new_part(9.0)).status() == 403
    expect lab.physicist.put("/parts/{part}", new_part(0.1, on: "2027-02-30")).status() == 400
    expect lab.physicist.put("/parts/{part}", new_part(0.2, on: "2028-01-01")).status() == 200
    expect lab.physicist.put("/parts/9", new_part(0.2)).status() == 404
    expect lab.crew.get("/parts/{part}").json_at("level_limit") == "0.200000"
    expect lab.crew.get("/parts").text_at("items.0.installs_on") == "2028-01-01"
  })
}

test "an installation day may be in any year from 1 to 9999" {
  in_lab(lab => {
    refused = lab.physicist.post("/parts", new_part(1.0, on: "0000-01-01"))
    expect refused.status() == 400 and refused.text_at("field") == "installs_on"
    for on in ["0001-01-01", "9999-12-31"] {
      expect lab.crew.get("/parts/{lab.add_part(1.0, on: on)}").text_at("installs_on") == on
    }
  })
}

// ## Assignments

// By the parts' usual day, 40 days on, a stored piece is down to a sixteenth of its level.
test "each part gets the cleanest free piece that's heavy enough, until none meets its limit" {
  in_lab(lab => {
    _ = lab.register("whereabouts unknown")
    _ = lab.store("small", grams: 499)
    (fair, clean) = (lab.store("fair", level: 8.0), lab.store("clean", level: 4.0))
    _ = lab.store("dirty", level: 17.0)

    first = lab.assign(lab.add_part(1.0))
    expect first.int_at("piece_id") == clean and first.text_at("status") == "on_track"
    expect first.json_at("projected_level") == lab.level(clean, march(13))
    expect lab.assign(lab.add_part(1.0)).int_at("piece_id") == fair
    expect is_refused(lab.assign(lab.add_part(1.0)), 409, "no_stock")
    expect lab.crew.get("/parts").text_at("items.2.status") == "unassigned"
  })
}

test "a piece that's named has to fit too" {
  in_lab(lab => {
    (bar, small, gone) = (lab.store("bar", level: 8.0), lab.store("small", 499), lab.store("gone"))
    _ = lab.cut(gone, february(2), [], 1000.0)
    part = lab.add_part(0.4)
    expect is_refused(lab.assign(part, bar), 409, "over_limit")
    expect is_refused(lab.assign(part, small), 409, "too_light")
    expect is_refused(lab.assign(part, gone), 409, "already_cut")
    expect lab.assign(part, 99).status() == 404

    missed = lab.add_part(9.0, on: "2027-02-28")
    newer = lab.register("newer", from: march(1))
    expect is_refused(lab.assign(missed, newer), 409, "too_late")
    expect is_refused(lab.assign(missed), 409, "too_late")
    expect lab.assign(lab.add_part(9.0, on: "2027-03-01"), bar).status() == 201
  })
}

// The bar is down to 1.148699 as the day begins, and to 1.122463 when it's cut at 08:00.
test "a cut on installation day doesn't hide the level that the copper had that morning" {
  in_lab(lab => {
    (bar, part) = (lab.store("bar", level: 8.0), lab.add_part(1.13, on: "2027-03-01"))
    expect is_refused(lab.assign(part, bar), 409, "over_limit")

    rod = lab.cut(bar, march(1, "08:00"), [("rod", 1000.0)]).int_at("pieces.0.id")
    expect lab.level(rod, march(1)) == "1.148699"
    expect is_refused(lab.assign(part, rod), 409, "over_limit")
    expect is_refused(lab.assign(part), 409, "no_stock")
    expect lab.assign(lab.add_part(1.15, on: "2027-03-01")).json_at("projected_level") == "1.148699"
  })
}

test "a piece serves one part until a physicist releases it" {
  in_lab(lab => {
    (bar, first, second) = (lab.store("bar"), lab.add_part(1.0), lab.add_part(1.0))
    expect lab.crew.post("/parts/{first}/assignment", "\{}").status() == 403
    expect lab.assign(first).status() == 201
    expect is_refused(lab.assign(first), 409, "part_assigned")
    expect is_refused(lab.assign(second, bar), 409, "piece_assigned")
    expect breaks("assignment_piece_id_key", "insert into assignment values (2, 1, 1)")

    expect lab.crew.delete("/parts/{first}/assignment").status() == 403
    expect lab.physicist.delete("/parts/{first}/assignment").status() == 204
    expect lab.physicist.delete("/parts/{first}/assignment").status() == 404
    expect lab.assign(second, bar).status() == 201
  })
}

test "a piece that's exactly at the limit is on track" {
  in_lab(lab => {
    _ = lab.store("bar", level: 8.0)
    expect is_refused(lab.assign(lab.add_part(0.499999)), 409, "no_stock")
    given = lab.assign(lab.add_part(0.5))
    expect given.json_at("projected_level") == "0.500000" and given.text_at("status") == "on_track"
  })
}

test "a part is at risk while its piece is unaccounted for" {
  in_lab(lab => {
    (bar, part) = (lab.store("bar"), lab.add_part(1.0))
    _ = lab.assign(part)
    _ = lab.end(1, february(20))
    expect lab.crew.get("/parts/{part}").text_at("status") == "at_risk"
    _ = lab.record(bar, :storage, cavern, february(20))
    expect lab.crew.get("/parts/{part}").text_at("status") == "on_track"
  })
}

test "a part can't be changed so that its piece no longer fits" {
  in_lab(lab => {
    _ = lab.store("bar", level: 8.0)
    path = "/parts/{lab.assign(lab.add_part(0.6)).int_at("id")}"
    expect is_refused(lab.physicist.put(path, new_part(0.4)), 409, "over_limit")
    expect is_refused(lab.physicist.put(path, new_part(0.6, on: "2027-03-03")), 409, "over_limit")
    expect is_refused(lab.physicist.put(path, new_part(0.6, grams: 1001)), 409, "too_light")
    expect lab.physicist.put(path, new_part(0.3, on: "2027-03-23")).text_at("status") == "on_track"
  })
}

test "when an assigned piece is cut, its part gets the lightest new piece that fits" {
  in_lab(lab => {
    bar = lab.store("bar", grams: 2000)
    part = lab.assign(lab.add_part(1.0)).int_at("id")
    made = lab.cut(bar, february(5), [("chip", 400.0), ("rest", 1000.0), ("blank", 600.0)])
    expect made.int_at("assignment.piece_id") == made.int_at("pieces.2.id")
    expect lab.crew.get("/parts/{part}").int_at("piece_id") == made.int_at("pieces.2.id")
    expect lab.cut(made.int_at("pieces.0.id"), february(6), [], 400.0).json_at("assignment")
      == "null"
  })
}

test "a cut is still recorded if no new piece fits, and the part is unassigned" {
  in_lab(lab => {
    bar = lab.store("bar")
    part = lab.assign(lab.add_part(1.0)).int_at("id")
    _ = lab.end(1, february(5))
    _ = lab.record(bar, :machining, workshop, february(5))
    made = lab.cut(bar, february(6), [("blank", 900.0)], 100.0)
    expect made.json_at("assignment") == `{"part_id":1,"piece_id":null}`
    expect lab.crew.get("/parts/{part}").text_at("status") == "unassigned"
    expect breaks("assigned_piece_is_whole", "insert into assignment values (1, 1, 1)")
  })
}

// ## Records that are corrected or late
// These have the physics of cobalt-60, and dates in the summer before the scene.

// Part 1 is a ring of 1,800 g, with a limit of 0.3, that was installed on July 1st.
fn with_installed_ring(scene: fn(Lab)) {
  in_lab(cobalt_60, lab => {
    expect lab.add_part(0.3, 1800, "2026-07-01") == 1
    scene(lab)
  })
}

test "once installation day is over, a piece that existed by then can still be named, if it fits" {
  with_installed_ring(lab => {
    rod = lab.store("rod", 2000, 0.2, june(1))
    expect is_refused(lab.assign(1), 409, "too_late")
    newer = lab.register("newer", 2000, from: july(2))
    expect is_refused(lab.assign(1, newer), 409, "too_late")
    expect is_refused(lab.assign(1, lab.register("stray", 2000, 0.2, june(1))), 409, "over_limit")
    expect is_refused(lab.assign(1, lab.store("small", 1799, 0.2, june(1))), 409, "too_light")

    given = lab.assign(1, rod)
    expect given.status() == 201 and given.text_at("status") == "on_track"
    expect given.json_at("projected_level") == "0.197852"
    changed = new_part(9.0, 1800, "2026-07-01")
    expect is_refused(lab.physicist.put("/parts/1", changed), 409, "too_late")
  })
}

test "a cut that's recorded late hands the part over, if it was made before the day ended" {
  with_installed_ring(lab => {
    rod = lab.store("rod", 2000, 0.2, june(1))
    expect lab.assign(1, rod).status() == 201
    blank = lab.cut(rod, june(20), [("blank", 1900.0)], 100.0).int_at("pieces.0.id")
    ring = lab.crew.get("/parts/1")
    expect ring.int_at("piece_id") == blank and ring.text_at("status") == "on_track"
    expect ring.json_at("projected_level") == "0.197852"

    made = lab.cut(blank, july(5), [("trimmed", 1850.0)], 50.0)
    expect made.status() == 201 and made.json_at("assignment") == `{"part_id":1,"piece_id":null}`
    expect lab.crew.get("/parts/1").text_at("status") == "unassigned"
  })
}

test "a part that was assigned in time keeps its copper when the cut's paperwork lags" {
  in_lab(lab => {
    bar = lab.store("bar")
    part = lab.assign(lab.add_part(1.0, on: "2027-03-01")).int_at("id")
    move_clock(48h)
    rod = lab.cut(bar, february(20), [("rod", 900.0)], 100.0).int_at("pieces.0.id")
    expect lab.crew.get("/parts/{part}").json_at("piece_id") == "{rod}"
  })
}

// ## Workshop visits

test "a visit that takes its whole allowance is on track, and one minute more is at risk" {
  minutes_late = each(0, 1)
  in_lab(lab => {
    bar = lab.store("bar", level: 2.0)
    part = lab.assign(lab.add_part(0.5)).int_at("id")
    leaves = march(2, "08:00")
    allowed = lab.crew.get("/pieces/{bar}/visit?{by_road}&leaves_at={leaves}")
    expect allowed.text_at("limited_by") == "level_limit"
    on_time = moment(allowed.text_at("leave_workshop_by"))
    expect on_time == leaves + 1h + 1m * allowed.int_at("longest_minutes")

    kill()
    wait(24h * 10)
    start([])
    done = on_time + 1m * minutes_late
    expect lab.end(1, leaves).status() == 200
    expect lab.record(bar, :trip, road, leaves, leaves + 1h).status() == 201
    expect lab.record(bar, :machining, workshop, leaves + 1h, done).status() == 201
    expect lab.record(bar, :trip, road, done, done + 90m).status() == 201
    expect lab.record(bar, :storage, cavern, done + 90m).status() == 201

    after = lab.crew.get("/parts/{part}")
    expect after.text_at("status") == if minutes_late == 0 { "on_track" } else { "at_risk" }
    if minutes_late == 0 {
      expect after.json_at("projected_level") == allowed.json_at("projected_level")
    }
  })
}

test "an allowance says what ends it, or that there's none" {
  in_lab(lab => {
    path = "/pieces/{lab.store("bar")}/visit?{by_road}"
    (loose, strict) = (lab.add_part(99.0), lab.add_part(0.001))
    roomy = lab.crew.get("{path}&part_id={loose}&leaves_at=2027-03-12T00:00:00Z")
    expect roomy.int_at("longest_minutes") == 24 * 60 - 150
    expect roomy.text_at("limited_by") == "installation_day"

    late = lab.crew.get("{path}&part_id={loose}&leaves_at=2027-03-12T23:00:00Z")
    expect late.json_at("longest_minutes") == "null"
      and late.text_at("limited_by") == "installation_day"
    dirty = lab.crew.get("{path}&part_id={strict}")
    expect dirty.json_at("longest_minutes") == "null"
      and dirty.text_at("limited_by") == "level_limit"
  })
}

test "a piece that's already in the workshop is allowed more once it has a home to go to" {
  in_lab(lab => {
    bar = lab.register("bar")
    _ = lab.record(bar, :machining, workshop, february(1))
    path = "/pieces/{bar}/visit?workshop_id=2&outbound_minutes=0&return_minutes=0&part_id={lab.add_part(2.0)}"
    expect lab.crew.get(path).json_at("longest_minutes") == "null"
    expect lab.crew.get("{path}&home_id={cavern}").int_at("longest_minutes") > 0
  })
}

test "a piece that has left the cavern isn't assumed to go back there" {
  in_lab(lab => {
    path = "/pieces/{lab.store("bar")}/visit?{by_road}&part_id={lab.add_part(10.0)}"
    expect lab.crew.get(path).text_at("limited_by") == "installation_day"
    expect lab.end(1, march(1, "08:00")).status() == 200
    expect lab.crew.get(path).json_at("longest_minutes") == "null"
    expect lab.crew.get("{path}&home_id={cavern}").text_at("limited_by") == "installation_day"
  })
}

// Plans a visit for a 2,000 g block that's assigned to part 1, which is 1,800 g with a limit of
// 0.3.
fn with_assigned_block(scene: fn(Lab, Str)) {
  in_lab(cobalt_60, lab => {
    block = lab.store("block", 2000, 0.2, june(1))
    expect lab.assign(lab.add_part(0.3, 1800, "2032-01-15"), block).status() == 201
    plan = "workshop_id=2&travel_id=3&outbound_minutes=60&return_minutes=60"
    scene(lab, "/pieces/{block}/visit?{plan}&leaves_at=2031-01-15T00:00:00Z")
  })
}

test "naming another part never allows longer than the piece's own, which wins a tie" {
  with_assigned_block((lab, path) => {
    own = lab.crew.get(path)
    expect own.int_at("longest_minutes") == 1055 and own.int_at("part_id") == 1
    for part in [
      lab.add_part(100.0, 1800, "2032-01-15"),
      lab.add_part(0.3, 1800, "2032-01-15"),
      1,
    ] {
      expect lab.crew.get("{path}&part_id={part}").body == own.body
    }
  })
}

test "a stricter part that's named gives its own allowance, and none is shorter than any" {
  with_assigned_block((lab, path) => {
    for (limit, minutes) in [(0.2, "398"), (0.1, "null")] {
      part = lab.add_part(limit, 1800, "2032-01-15")
      allowed = lab.crew.get("{path}&part_id={part}")
      expect allowed.json_at("longest_minutes") == minutes and allowed.int_at("part_id") == part
    }

    // From the workshop, neither part allows any visit, which is a tie too.
    expect lab.crew.get("{path}&part_id=3&home_id={workshop}").int_at("part_id") == 1
  })
}

test "a visit can't be planned for a part that the piece is too light for, assigned or not" {
  with_assigned_block((lab, path) => {
    (heavy, exact) = (lab.add_part(0.3, 3000, "2032-01-15"), lab.add_part(0.3, 2000, "2032-01-15"))
    expect is_refused(lab.crew.get("{path}&part_id={heavy}"), 409, "too_light")
    expect lab.physicist.delete("/parts/1/assignment").status() == 204
    expect is_refused(lab.crew.get("{path}&part_id={heavy}"), 409, "too_light")
    expect lab.crew.get("{path}&part_id={exact}").int_at("longest_minutes") == 1055
  })
}

test "a plan needs a whole piece, a part, listed places, its travel and a time to come" {
  in_lab(lab => {
    bar = lab.store("bar")
    path = "/pieces/{bar}/visit"
    expect is_refused(lab.crew.get("{path}?{by_road}"), 409, "no_part")
    _ = lab.assign(lab.add_part(1.0))
    expect is_refused(lab.crew.get("{path}?{by_road}&home_id=9"), 400, "unknown_place")
    expect is_refused(lab.crew.get("{path}?{by_road}&leaves_at={february(9)}"), 400, "in_the_past")
    expect lab.crew.get("{path}?workshop_id=2").status() == 400
    _ = lab.cut(bar, february(2), [], 1000.0)
    expect is_refused(lab.crew.get("{path}?{by_road}&part_id=1"), 409, "already_cut")
  })
}

// ## Bookings

test "a crew books a visit, which counts from now on until it's cancelled" {
  with_assigned_bar((lab, bar) => {
    booked = lab.book(bar)
    expect booked.status() == 200
    expect booked.body
      == `{"piece_id":1,"label":"bar","part_id":1,"workshop_id":2,"travel_id":3,"home_id":1,`
        + `"leaves_at":"2027-03-02T06:00:00.000Z","outbound_minutes":180,"workshop_minutes":2880,`
        + `"return_minutes":180,"booked_by":3,"leave_workshop_by":"2027-03-04T09:00:00.000Z",`
        + `"home_by":"2027-03-04T12:00:00.000Z","status":"planned"}`
    expect lab.plate() == "on_track at 1.015989"
    expect lab.crew.get("/pieces/{bar}").json_at("level") == "0.489492"
    expect lab.level(bar, march(3)) == "0.720353"
    expect lab.outline(bar) == ["1@01 storage"]

    expect lab.cancel(bar) == 204 and lab.plate() == "on_track at 0.436226"
    expect lab.cancel(bar) == 404 and lab.cancel(99) == 404
  })
}

test "a booking takes the place of the last, and leaves now unless it says when" {
  in_lab(lab => {
    bar = lab.store("bar")
    expect lab.book(bar).json_at("part_id") == "null"

    sent = Clock.now()
    body =
      `{"workshop_id":2,"home_id":1,"outbound_minutes":0,"workshop_minutes":0,"return_minutes":0}`
    booked = lab.physicist.put("/pieces/{bar}/booking", body)
    expect sent <= moment(booked.text_at("leaves_at")) <= Clock.now()
    expect booked.text_at("status") == "under_way" and booked.json_at("travel_id") == "null"
    expect test_db.rows("select workshop_minutes, booked_by from booking") == [["0", "2"]]
  })
}

test "a booking needs a whole piece, listed places and time left, and a refusal changes nothing" {
  in_lab(lab => {
    (bar, gone) = (lab.register("bar"), lab.register("gone"))
    _ = lab.cut(gone, february(2), [], 1000.0)
    _ = lab.book(bar)
    before = test_db.rows("select * from booking")

    expect lab.book(99).status() == 404
    expect is_refused(lab.book(gone, Visit { home_id: 9 }), 409, "already_cut")
    for visit in [Visit { workshop_id: 9 }, Visit { travel_id: 9 }, Visit { home_id: 9 }] {
      expect is_refused(
        lab.book(bar, Visit { ..visit, leaves_at: february(1) }),
        400,
        "unknown_place",
      )
    }

    expect is_refused(lab.book(bar, Visit { leaves_at: february(1) }), 400, "in_the_past")
    expect lab.book(bar, Visit { workshop_minutes: -1 }).status() == 400
    expect test_db.rows("select * from booking") == before
  })
}

test "a booking that has the piece on its way home is refused while it's still in the workshop" {
  in_lab(lab => {
    bar = lab.register("bar")
    stay = lab.record(bar, :machining, workshop, february(1)).int_at("id")
    returning = Visit { leaves_at: march(1, "05:00"), workshop_minutes: 0 }
    expect is_refused(lab.book(bar, returning), 400, "in_the_past")
    _ = lab.end(stay, february(28))
    expect lab.book(bar, returning).text_at("status") == "under_way"
  })
}

test "a booking's times are kept exactly, from the first that can be written to the last" {
  in_lab(lab => {
    (bar, most) = (lab.register("bar"), 1_000_000_000)
    first = moment("0000-01-01T00:00:00.000001Z")
    longest = Visit {
      leaves_at: first,
      outbound_minutes: most,
      workshop_minutes: most,
      return_minutes: most,
    }

    expect moment(lab.book(bar, longest).text_at("home_by")) == first + 3m * most

    last = Visit { leaves_at: moment("9999-12-31T17:59:59.999999Z"), workshop_minutes: 0 }
    expect lab.book(bar, last).text_at("home_by") == "9999-12-31T23:59:59.999999Z"
    refused = lab.book(bar, Visit { ..last, workshop_minutes: 1 })
    expect refused.status() == 400 and refused.text_at("field") == "leaves_at"
  })
}

test "bookings are listed by piece, a page at a time, and can be filtered by status" {
  in_lab(lab => {
    expect lab.booked().is_empty()
    for label in ["a", "b", "c", "d", "e", "f"] { _ = lab.register(label) }
    _ = lab.record(3, :machining, workshop, february(1))
    _ = lab.record(5, :machining, workshop, february(1), february(2))
    _ = lab.record(5, :trip, road, february(2))
    for piece in [5, 3] {
      _ = lab.book(piece, Visit { leaves_at: none, workshop_minutes: 0 })
    }

    _ = lab.book(4, Visit { leaves_at: none, workshop_minutes: 0, return_minutes: 0 })
    _ = lab.book(2, Visit { leaves_at: none })
    planned = lab.book(1)
    move_clock(4h)

    expect lab.booked() == [1, 2, 3, 4, 5]
    expect lab.crew.get("/bookings").json_at("items.0") == planned.body
    for (status, pieces) in [("planned", [1][..]), ("under_way", [2, 5]), ("overdue", [3, 4])] {
      expect lab.booked("status={status}") == pieces
      expect lab.crew.get("/bookings?status={status}").text_at("items.0.status") == status
    }

    next = lab.crew.get("/bookings?status=under_way&limit=1").text_at("next")
    expect lab.booked("status=under_way&limit=1&after={next}") == [5]
    expect lab.crew.get("/bookings?status=late").status() == 400
  })
}

test "a booking ends with an open stay at its home that starts after it leaves, and stays ended" {
  in_lab(lab => {
    (bar, rod) = (lab.register("bar"), lab.register("rod"))
    for piece in [bar, rod] {
      _ = lab.book(piece, Visit { leaves_at: february(20), workshop_minutes: 99_000 })
    }

    for (kind, place, from) in [
      (Kind.storage, cavern, 19),
      (:storage, cavern, 20),
      (:machining, workshop, 21),
    ] {
      _ = lab.strike(lab.record(bar, kind, place, february(from)).int_at("id"))
    }

    expect lab.record(bar, :storage, cavern, february(21), february(22)).status() == 201
    expect is_refused(lab.record(bar, :storage, cavern, february(21)), 409, "overlap")
    expect lab.booked() == [bar, rod]

    home = lab.record(bar, :storage, cavern, february(22)).int_at("id")
    expect lab.booked() == [rod]
    _ = lab.strike(home)
    expect lab.booked() == [rod]
  })
}

// The shares are open stays at home that start after the booking leaves, but no crew recorded them.
test "a cut gives each new piece a copy of the booking, which is then changed or ended on its own" {
  in_lab(lab => {
    bar = lab.store("bar")
    booked = lab.book(bar, Visit { leaves_at: february(20), outbound_minutes: 99_000 })
    by_physicist = Lab { ..lab, crew: lab.physicist }
    expect by_physicist.cut(bar, february(21), [("a", 500.0), ("b", 300.0), ("c", 200.0)]).status()
      == 201
    expect lab.booked() == [2, 3, 4] and lab.cancel(bar) == 404
    copied = booked.body.replace(`"piece_id":1,"label":"bar"`, `"piece_id":2,"label":"a"`)

    expect lab.book(3).status() == 200
    expect lab.cut(4, february(22), [], 200.0).status() == 201
    expect lab.booked() == [2, 3] and lab.crew.get("/bookings").json_at("items.0") == copied
  })
}

test "a booking fills no gap, and gives no credit once the piece should be home" {
  with_assigned_bar((lab, bar) => {
    _ = lab.book(bar)
    set_clock(march(2, "06:00"))
    expect lab.end(1, march(2, "06:00")).status() == 200

    // In a gap, the last digit changes four times a second, and the request takes a moment.
    set_clock(march(3, "06:00") - 100ms)
    expect lab.plate() == "on_track at 1.289091"
    set_clock(march(3, "06:00"))
    expect lab.outline(bar) == ["1@01 storage", "1@02 gap"]
    expect lab.level(bar, march(3, "06:00")) == "1.088987"

    set_clock(march(4, "12:01"))
    expect lab.booking_status() == "overdue" and lab.plate() == "at_risk at 181.655219"
  })
}

// The bar goes up as it was booked to, and five hours into its machining it's cut. The plate gets
// piece 2, and piece 3's booking is cancelled.
fn after_a_cut_in_the_workshop(kind: Kind = :machining, scene: fn(Lab, Int)) {
  with_assigned_bar((lab, bar) => {
    _ = lab.book(bar)
    set_clock(march(2, "14:00"))
    expect lab.end(1, march(2, "06:00")).status() == 200
    expect lab.record(bar, :trip, road, march(2, "06:00"), march(2, "09:00")).status() == 201
    expect lab.record(bar, kind, workshop, march(2, "09:00")).status() == 201
    expect lab.booking_status() == "under_way" and lab.plate() == "on_track at 1.015989"

    made = lab.cut(bar, march(2, "14:00"), [("A", 1800.0), ("B", 3100.0)], 100.0)
    expect made.int_at("assignment.piece_id") == 2 and lab.plate() == "on_track at 1.015989"
    expect lab.booked() == [2, 3]
    expect lab.cancel(3) == 204 and lab.booked() == [2]
    scene(lab, 2)
  })
}

test "a piece that's late leaving the workshop puts its part at risk, until it's booked again" {
  after_a_cut_in_the_workshop(kind: each(Kind.all), (lab, blank) => {
    set_clock(march(4, "08:59"))
    expect lab.booking_status() == "under_way"
    set_clock(march(4, "09:01"))
    expect lab.booking_status() == "overdue" and lab.booked("status=overdue") == [blank]
    expect lab.plate() == "at_risk at 75.983042"

    longer = lab.book(blank, Visit { workshop_minutes: 4320 })
    expect longer.status() == 200 and longer.text_at("status") == "under_way"
    expect lab.plate() == "on_track at 1.239119"
  })
}

test "a piece that's home early is projected from its record" {
  after_a_cut_in_the_workshop((lab, blank) => {
    set_clock(march(3, "12:00"))
    expect lab.end(lab.share_id(blank), march(3, "09:00")).status() == 200
    expect lab.record(blank, :trip, road, march(3, "09:00"), march(3, "12:00")).status() == 201
    expect lab.booked() == [blank]
    expect lab.record(blank, :storage, cavern, march(3, "12:00")).status() == 201
    expect lab.booked().is_empty() and lab.plate() == "on_track at 0.792939"
  })
}

test "a booking may take an assigned piece up to its limit, and no further" {
  with_assigned_bar((lab, bar) => {
    path = "/pieces/{bar}/visit?{as_booked}&leaves_at={march(2, "06:00")}"
    expect lab.crew.get(path).int_at("longest_minutes") == 9226
    booked = lab.book(bar, Visit { workshop_minutes: 9226 })
    expect booked.status() == 200 and lab.plate() == "on_track at 1.999916"

    expect is_refused(lab.book(bar, Visit { workshop_minutes: 9227 }), 409, "over_limit")
    expect lab.crew.get("/bookings").json_at("items.0") == booked.body
  })
}

test "an assigned piece has to be booked home by the time that installation day begins" {
  with_assigned_bar((lab, bar) => {
    last = Visit { leaves_at: moment("2028-01-14T18:00:00Z"), workshop_minutes: 0 }
    expect is_refused(lab.book(bar, Visit { ..last, workshop_minutes: 1 }), 409, "away")
    expect lab.book(bar, last).status() == 200 and lab.plate() == "on_track at 0.586219"
    expect is_refused(lab.book(bar, Visit { leaves_at: february(1) }), 400, "in_the_past")
  })
}

// It would be overdue a moment later, and so be projected to remain in the workshop.
test "a piece in the workshop can be booked to come straight home" {
  after_a_cut_in_the_workshop(kind: each(Kind.all), (lab, blank) => {
    straight_home = Visit { leaves_at: none, outbound_minutes: 0, workshop_minutes: 0 }
    expect lab.book(blank, straight_home).text_at("status") == "under_way"
  })
}

test "a booking counts in choosing, naming and changing a part" {
  with_assigned_bar((lab, _) => {
    rod = lab.store("rod", 2000, 0.0, january(1))
    block = lab.store("block", 2000, 0.5, january(1))
    expect lab.book(rod).json_at("part_id") == "null"
    given = lab.assign(lab.add_plate())
    expect given.int_at("piece_id") == block and given.json_at("projected_level") == "0.436226"

    ring = lab.add_part(2.0, 1800, "2027-03-04")
    expect is_refused(lab.assign(ring, rod), 409, "away")
    expect is_refused(lab.assign(ring), 409, "no_stock")
    expect lab.physicist.put("/parts/{ring}", new_part(2.0, 1800, "2027-03-05")).status() == 200
    named = lab.assign(ring, rod)
    expect named.status() == 201 and named.json_at("projected_level") == "0.649620"
    changed_back = lab.physicist.put("/parts/{ring}", new_part(2.0, 1800, "2027-03-04"))
    expect is_refused(changed_back, 409, "away")
  })
}

test "a planned visit comes after as much of the booking as is over, and in place of the rest" {
  with_assigned_bar((lab, bar) => {
    times = [moment("2027-06-01T00:00:00Z"), march(1, "12:00")]
    expect times.map(at => lab.allowance(bar, at)) == [8902, 9229]
    _ = lab.book(bar)
    expect times.map(at => lab.allowance(bar, at)) == [5284, 9229]
  })
}

test "a planned visit's home is the booking's, overdue or not, unless it names another" {
  after_a_cut_in_the_workshop(kind: each(Kind.all), (lab, blank) => {
    path = "/pieces/{blank}/visit?workshop_id=2&travel_id=3&outbound_minutes=0&return_minutes=180"
    expect lab.crew.get(path).int_at("longest_minutes") == 8926
    expect lab.crew.get("{path}&home_id={workshop}").json_at("longest_minutes") == "null"

    set_clock(march(5, "14:00"))
    expect lab.booking_status() == "overdue"
    expect lab.crew.get(path).int_at("longest_minutes") == 8926 - 3 * 24 * 60
  })
}

// ## Pieces that are held up

fn with_bar_on_the_minute(scene: fn(Lab, Int)) {
  with_stepped_server(1m, () => {
    lab = open_lab(cobalt_60)
    scene(lab, lab.assign_bar())
  })
}

test "a visit that's too long isn't accepted because its paperwork is behind" {
  with_bar_on_the_minute((lab, bar) => {
    too_long = Visit { leaves_at: none, workshop_minutes: 12_000 }
    expect is_refused(lab.book(bar, too_long), 409, "over_limit")
    behind = Visit { ..too_long, leaves_at: february(22) }
    expect is_held_up_by(lab.book(bar, behind), 1) and lab.booked().is_empty()

    expect lab.physicist.delete("/parts/1/assignment").status() == 204
    expect is_held_up_by(lab.book(bar, behind), 1) and lab.booked().is_empty()
    expect lab.assign(1, bar).status() == 201

    left = february(22)
    expect lab.end(1, left).status() == 200
    expect lab.record(bar, :trip, road, left, left + 3h).status() == 201
    expect lab.record(bar, :machining, workshop, left + 3h).status() == 201
    expect is_refused(lab.book(bar, behind), 409, "over_limit")
  })
}

test "a piece is only held up once its time to arrive has passed, and not in a gap or on a trip" {
  with_bar_on_the_minute((lab, bar) => {
    booked = lab.book(bar, Visit { leaves_at: february(28, "21:00") })
    expect booked.status() == 200 and lab.plate() == "on_track at 0.948865"

    left = february(28, "20:59")
    expect is_held_up_by(lab.book(bar, Visit { leaves_at: left }), 1)
    expect lab.crew.get("/bookings").json_at("items.0") == booked.body

    expect lab.end(1, left).status() == 200
    expect lab.book(bar, Visit { leaves_at: left }).status() == 200
    expect lab.plate() == "on_track at 1.015919"

    expect lab.record(bar, :trip, road, left).status() == 201
    expect lab.book(bar, Visit { leaves_at: left }).status() == 200
    expect lab.plate() == "on_track at 1.015919"
  })
}

test "a booking that would be over already still names the stay that holds its piece up" {
  with_bar_on_the_minute((lab, bar) => {
    expect is_held_up_by(lab.book(bar, Visit { leaves_at: february(1) }), 1)
  })
}

// Piece 2 is a rod, which stay 2 has in store at the workshop, on the surface. It's booked to reach
// an underground shop at 03:00 on the 2nd, and so is given to part 2, a second plate.
fn with_rod_booked_underground(scene: fn(Lab, Int)) {
  with_bar_on_the_minute((lab, _) => {
    shop = lab.physicist.post("/places", `{"name":"underground shop","rate":0}`).int_at("id")
    rod = lab.register("rod", 5000, 0.1, february(28))
    expect lab.record(rod, :storage, workshop, february(28)).status() == 201

    visit = Visit { workshop_id: shop, leaves_at: march(2), workshop_minutes: 43_200 }
    expect lab.book(rod, visit).status() == 200
    expect lab.assign(lab.add_plate(), rod).status() == 201
    expect lab.plate(2) == "on_track at 0.669134"
    scene(lab, rod)
  })
}

test "a piece that never left the surface gets no credit for being underground" {
  with_rod_booked_underground((lab, rod) => {
    set_clock(march(2, "03:00"))
    expect lab.booking_status() == "under_way" and lab.plate(2) == "on_track at 0.630130"
    expect lab.booked("status=under_way") == [rod] and lab.booked("status=overdue").is_empty()

    set_clock(march(2, "03:01"))
    expect lab.booking_status() == "overdue" and lab.plate(2) == "at_risk at 76.098165"
    expect lab.booked("status=overdue") == [rod] and lab.booked("status=under_way").is_empty()

    expect lab.physicist.delete("/parts/2/assignment").status() == 204
    expect is_refused(lab.assign(2, rod), 409, "over_limit")
  })
}

test "a booking counts again once its piece is recorded as having left" {
  with_rod_booked_underground((lab, rod) => {
    set_clock(march(5))
    expect lab.end(2, march(4, "21:00")).status() == 200
    expect lab.record(rod, :trip, road, march(4, "21:00")).status() == 201
    expect lab.booking_status() == "under_way" and lab.plate(2) == "on_track at 1.310302"
  })
}

test "pieces that are cut from one that's held up are held up too" {
  with_rod_booked_underground((lab, rod) => {
    set_clock(march(5))
    expect lab.cut(rod, march(5), [("A", 2500.0), ("B", 2500.0)]).status() == 201
    expect lab.booked("status=overdue") == [3, 4] and lab.booking_status() == "overdue"
  })
}

test "a booking goes on counting while its piece is held up somewhere cleaner than the workshop" {
  with_bar_on_the_minute((lab, bar) => {
    _ = lab.book(bar, Visit { leaves_at: march(2) })
    set_clock(march(3))
    expect lab.booking_status() == "under_way" and lab.plate() == "on_track at 0.754017"
  })
}

// ## Moving a day

// After the plate come part 2, a ring for the same day, and part 3, a lid. Neither has a piece.
fn with_assembly(scene: fn(Lab, Int)) {
  with_assigned_bar((lab, bar) => {
    for on in ["2028-01-15", "2028-02-01"] { _ = lab.add_part(2.0, 1800, on) }
    scene(lab, bar)
  })
}

test "a physicist moves a day's parts, which keep everything but their day" {
  with_assembly((lab, _) => {
    before = lab.crew.get("/parts").body
    by_admin = Lab { ..lab, physicist: admin() }  // So that `assigned_by` would show a change.
    moved = by_admin.move_day("2028-01-15", "2028-06-01")
    expect moved.status() == 200 and moved.body == `{"part_ids":[1,2]}`
    expect lab.days() == ["2028-06-01", "2028-06-01", "2028-02-01"]
    expect lab.plate() == "on_track at 0.415082"
    expect lab.crew.get("/parts").body
      == before.replace("2028-01-15", "2028-06-01").replace("0.436226", "0.415082")
    expect is_refused(lab.move_day("2028-01-15", "2028-06-01"), 409, "no_parts")
  })
}

test "a day can be moved earlier, as far as today" {
  with_assembly((lab, _) => {
    expect lab.moved("2028-01-15", "2027-12-01") == [1, 2] and lab.plate() == "on_track at 0.443351"
    expect lab.moved("2027-12-01", "2027-03-01") == [1, 2] and lab.plate() == "on_track at 0.489492"
  })
}

test "a day can be moved to today until its last second" {
  with_assembly((lab, _) => {
    set_clock(march(2) - 1s)
    expect lab.moved("2028-01-15", "2027-03-01") == [1, 2]
    set_clock(march(2))
    expect is_refused(lab.move_day("2028-02-01", "2027-03-01"), 409, "too_late")
  })
}

test "parts that were already on the new day aren't listed, but move with it from then on" {
  with_assembly((lab, _) => {
    expect lab.moved("2028-01-15", "2028-02-01") == [1, 2]
    expect lab.moved("2028-02-01", "2028-03-01") == [1, 2, 3]
    expect lab.plate() == "on_track at 0.429061"
  })
}

test "a move needs a physicist, two days, time left and a part, and a refusal changes nothing" {
  with_assembly((lab, _) => {
    (path, before) = ("/parts/reschedule", lab.crew.get("/parts").body)
    expect lab.crew.post(path, move_body("2028-01-15", "2028-06-01")).status() == 403
    for day in ["2028-01-15", "2027-02-01"] {
      expect is_refused(lab.move_day(day, day), 400, "same_day")
    }

    for from in ["2028-01-15", "2028-01-16"] {
      expect is_refused(lab.move_day(from, "2027-02-28"), 409, "too_late")
    }

    expect is_refused(lab.move_day("2028-01-16", "2028-06-01"), 409, "no_parts")
    for day in ["2028-02-30", "0000-01-01"] {
      expect lab.move_day("2028-01-15", day).status() == 400
      expect lab.move_day(day, "2028-06-01").status() == 400
    }

    for body in [`{"from":"2028-01-15"}`, `{"to":"2028-06-01"}`] {
      expect lab.physicist.post(path, body).status() == 400
    }

    expect lab.crew.get("/parts").body == before
  })
}

test "a day that's over can be moved, with or without a piece" {
  with_assembly((lab, _) => {
    screw = lab.add_part(2.0, 50, "2027-02-01")
    expect lab.moved("2027-02-01", "2028-01-15") == [screw]

    set_clock(moment("2028-01-20T00:00:00Z"))
    expect lab.moved("2028-01-15", "2028-06-01") == [1, 2, screw]
    expect lab.plate() == "on_track at 0.415082"
  })
}

test "a move changes the piece's allowance, and leaves its stays and its booking" {
  with_assembly((lab, bar) => {
    leaves_at = march(2, "06:00")
    expect lab.allowance(bar, leaves_at) == 9226
    booked = lab.book(bar)
    expect lab.plate() == "on_track at 1.015989"
    stays = test_db.rows("select * from stay")

    expect lab.moved("2028-01-15", "2028-06-01") == [1, 2]
    expect lab.plate() == "on_track at 0.966745" and lab.allowance(bar, leaves_at) == 9883
    expect lab.crew.get("/bookings").json_at("items.0") == booked.body
    expect test_db.rows("select * from stay") == stays
  })
}

test "a day's parts are all in one list, lowest first, however many there are" {
  with_assembly((lab, _) => {
    // They're stored highest first.
    expect is_saved("""
      insert into part select id, 'bolt', 50, 2, '2028-04-01' from generate_series(503, 4, -1) id
      """)
    expect lab.moved("2028-04-01", "2028-05-01") == List.filled_by(500, i => i + 4)
  })
}

test "a day can be moved before there's any physics, from the first day to the last" {
  with_server(() => {
    lab = run_by_admin()
    part = lab.add_part(1.0, on: "0001-01-01")
    expect lab.moved("0001-01-01", "9999-12-31") == [part] and lab.days() == ["9999-12-31"]
  })
}

test "a day isn't moved to before one of its pieces is booked home" {
  with_assembly((lab, bar) => {
    _ = lab.book(bar, Visit { workshop_minutes: 2161 })  // It's home a minute into the 4th.
    before = lab.crew.get("/parts").body
    refused = lab.move_day("2028-01-15", "2027-03-04")
    expect is_refused(refused, 409, "away")
    expect refused.text_at("error") == "Part 1's piece wouldn't be home for installation day."
    expect lab.crew.get("/parts").body == before

    _ = lab.book(bar, Visit { workshop_minutes: 2160 })
    expect lab.moved("2028-01-15", "2027-03-04") == [1, 2]
  })
}

test "a day isn't moved if a piece would miss its limit, and the refusal names the lowest such part" {
  with_assembly((lab, _) => {
    for label in ["rod", "block"] {
      _ = lab.store(label, 2000, 0.5, january(1))
      expect lab.assign(lab.add_part(0.443351, 1800, "2028-01-15")).status() == 201
    }

    before = lab.crew.get("/parts").body
    refused = lab.move_day("2028-01-15", "2027-11-30")
    expect is_refused(refused, 409, "over_limit")
    expect refused.text_at("error") == "Part 4's piece would miss the limit."
    expect lab.crew.get("/parts").body == before
    expect lab.moved("2028-01-15", "2027-12-01") == [1, 2, 4, 5]
  })
}

test "a part that's at risk holds up its own day alone, unless its piece would fit on the new one" {
  with_assembly((lab, bar) => {
    // From the workshop, the bar is over its limit within a week.
    expect lab.end(1, march(1)).status() == 200
    expect lab.record(bar, :machining, workshop, march(1)).status() == 201
    expect lab.plate().starts_with("at_risk")
    expect is_refused(lab.move_day("2028-01-15", "2028-06-01"), 409, "over_limit")
    expect lab.moved("2028-02-01", "2028-01-15") == [3]

    expect lab.moved("2028-01-15", "2027-03-03") == [1, 2, 3]
    expect lab.plate().starts_with("on_track")
  })
}

test "a day is moved whole or not at all, whatever crashes, and a retry gets its list" {
  with_saved_bar(lab => {
    expect lab.assign(1, 1).status() == 201
    retrying = Lab { ..lab, physicist: lab.physicist.with_header("idempotency-key", "k") }
    first =
      simulate(only: [:crash, :lost_reply], () => retrying.move_day("2027-03-13", "2027-04-01"))
    days = lab.days()
    expect days[0] == days[1]
    if first.end is :status(200) { expect days[0] == "2027-04-01" }

    expect retrying.moved("2027-03-13", "2027-04-01") == [1, 2]
    expect lab.days() == ["2027-04-01", "2027-04-01"]
  })
}

// ## Every route

fn with_physics(scene: fn()) {
  with_server(() => {
    run_by_admin().supply(ten_days)
    scene()
  })
}

fn set_up_team(name: Str) -> Customer {
  lab = Lab { physicist: sign_up("{name} physicist", "physicist"), crew: sign_up(name, "crew") }

  // With no time, a copy of this request can end any open stay.
  spare = lab.register("{name} spare")
  _ = lab.crew.post("/stays/{lab.record(spare, :trip, road, february(1)).int_at("id")}/end", "\{}")

  bar = lab.register("{name} bar")
  _ = lab.end(lab.record(bar, :trip, road, february(1)).int_at("id"), february(2))
  _ = lab.record(bar, :storage, cavern, february(2))
  rod = lab.cut(bar, february(3), [("{name} rod", 500.0), ("{name} block", 500.0)])
    .int_at("pieces.0.id")
  _ = lab.assign(lab.add_part(1.0), rod)
  waiting = lab.add_part(1.0)
  _ = lab.crew.get("/pieces/{rod}/visit?{by_road}")
  _ = lab.book(rod)
  _ = lab.book(spare)

  // The request search goes on for much longer if some route has hardly saved anything.
  expect lab.physicist.put("/parts/{waiting}", new_part(2.0)).status() == 200
  expect lab.assign(waiting, rod + 1).status() == 201
  expect lab.physicist.delete("/parts/{waiting}/assignment").status() == 204
  for (from, to) in [("2027-03-13", "2027-03-14"), ("2027-03-14", "2027-03-13")] {
    expect lab.move_day(from, to).status() == 200
  }

  for path in ["/places", "/parts", "/bookings"] {
    _ = lab.crew.get("{path}?after={lab.crew.get("{path}?limit=1").text_at("next")}")
  }

  // Without this, the access test's crew never ends a stay, and so can't be caught out there.
  _ = lab.store("{name} stored")

  Customer {
    people: [lab.physicist, lab.crew],
    staff: [admin()],
    staff_only: ["/accounts/*"],
    refused: [(lab.crew, "POST PUT PATCH DELETE /* except /pieces/* /stays/*")],

    // These cover the routes that crews may use too. A cut may move an assignment, but not make
    // one.
    never_changes: [
      ([lab.crew], "select * from place"),
      ([lab.crew], "select * from half_life"),
      ([lab.crew], "select * from part"),
      ([lab.crew], "select id, initial_level from piece where initial_level is not null"),
      ([lab.crew], "select count(*) from assignment where part_id = {waiting}"),
      ([lab.crew, lab.physicist], "select id, name, role from account"),
    ],
  }
}

// This finds each route by itself, including any that's added later.
test "each route refuses strangers, and crews can only write their own kinds of record" {
  set_time_limit(5m)
  access_test.run(with_physics, set_up_team, [:shared("/*")], read_rows: test_db.rows)
}

test "no request breaks one of the database's rules, or panics" (seed: request_search.Seed) {
  set_time_limit(5m)
  request_search.run(with_physics, seed, set_up_team, requests: 7500)
}
