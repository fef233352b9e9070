import server/scenarios { move_clock }
import server/test_db
import ../lab {
  Lab, Visit, as_booked, cavern, cobalt_60, february, in_lab, is_held_up_by, is_refused, january,
  march, moment, new_part, open_lab, road, set_clock, with_assigned_bar, workshop,
}
import ../main { with_stepped_server }
import ../model { Kind }

with main

// ## Booking, listing and ending

test "a crew books a visit, which counts from now on until it's cancelled" {
  with_assigned_bar((lab, bar) => {
    booked = lab.book(bar)
    expect booked.status() == 200
    expect booked.body
      == `{"piece_id":1,"label":"bar","part_id":1,"workshop_id":2,"travel_id":3,"home_id":1,`
        + `"leaves_at":"2027-03-02T06:00:00.000Z","outbound_minutes":180,"workshop_minutes":2880,`
        + `"return_minutes":180,"booked_by":3,"leave_workshop_by":"2027-03-04T09:00:00.000Z",`
        + `"home_by":"2027-03-04T12:00:00.000Z","status":"planned"}`
    expect lab.plate() == "on_track at 1.015989"
    expect lab.crew.get("/pieces/{bar}").json_at("level") == "0.489492"
    expect lab.level(bar, march(3)) == "0.720353"
    expect lab.outline(bar) == ["1@01 storage"]

    expect lab.cancel(bar) == 204 and lab.plate() == "on_track at 0.436226"
    expect lab.cancel(bar) == 404 and lab.cancel(99) == 404
  })
}

test "a booking takes the place of the last, and leaves now unless it says when" {
  in_lab(lab => {
    bar = lab.store("bar")
    expect lab.book(bar).json_at("part_id") == "null"

    sent = Clock.now()
    body =
      `{"workshop_id":2,"home_id":1,"outbound_minutes":0,"workshop_minutes":0,"return_minutes":0}`
    booked = lab.physicist.put("/pieces/{bar}/booking", body)
    expect sent <= moment(booked.text_at("leaves_at")) <= Clock.now()
    expect booked.text_at("status") == "under_way" and booked.json_at("travel_id") == "null"
    expect test_db.rows("select workshop_minutes, booked_by from booking") == [["0", "2"]]
  })
}

test "a booking needs a whole piece, listed places and time left, and a refusal changes nothing" {
  in_lab(lab => {
    (bar, gone) = (lab.register("bar"), lab.register("gone"))
    _ = lab.cut(gone, february(2), [], 1000.0)
    _ = lab.book(bar)
    before = test_db.rows("select * from booking")

    expect lab.book(99).status() == 404
    expect is_refused(lab.book(gone, Visit { home_id: 9 }), 409, "already_cut")
    for visit in [Visit { workshop_id: 9 }, Visit { travel_id: 9 }, Visit { home_id: 9 }] {
      expect is_refused(
        lab.book(bar, Visit { ..visit, leaves_at: february(1) }),
        400,
        "unknown_place",
      )
    }

    expect is_refused(lab.book(bar, Visit { leaves_at: february(1) }), 400, "in_the_past")
    expect lab.book(bar, Visit { workshop_minutes: -1 }).status() == 400
    expect test_db.rows("select * from booking") == before
  })
}

test "a booking that has the piece on its way home is refused while it's still in the workshop" {
  in_lab(lab => {
    bar = lab.register("bar")
    stay = lab.record(bar, :machining, workshop, february(1)).int_at("id")
    returning = Visit { leaves_at: march(1, "05:00"), workshop_minutes: 0 }
    expect is_refused(lab.book(bar, returning), 400, "in_the_past")
    _ = lab.end(stay, february(28))
    expect lab.book(bar, returning).text_at("status") == "under_way"
  })
}

test "a booking's times are kept exactly, from the first that can be written to the last" {
  in_lab(lab => {
    (bar, most) = (lab.register("bar"), 1_000_000_000)
    first = moment("0000-01-01T00:00:00.000001Z")
    longest = Visit {
      leaves_at: first,
      outbound_minutes: most,
      workshop_minutes: most,
      return_minutes: most,
    }

    expect moment(lab.book(bar, longest).text_at("home_by")) == first + 3m * most

    last = Visit { leaves_at: moment("9999-12-31T17:59:59.999999Z"), workshop_minutes: 0 }
    expect lab.book(bar, last).text_at("home_by") == "9999-12-31T23:59:59.999999Z"
    refused = lab.book(bar, Visit { ..last, workshop_minutes: 1 })
    expect refused.status() == 400 and refused.text_at("field") == "leaves_at"
  })
}

test "bookings are listed by piece, a page at a time, and can be filtered by status" {
  in_lab(lab => {
    expect lab.booked().is_empty()
    for label in ["a", "b", "c", "d", "e", "f"] { _ = lab.register(label) }
    _ = lab.record(3, :machining, workshop, february(1))
    _ = lab.record(5, :machining, workshop, february(1), february(2))
    _ = lab.record(5, :trip, road, february(2))
    for piece in [5, 3] {
      _ = lab.book(piece, Visit { leaves_at: none, workshop_minutes: 0 })
    }

    _ = lab.book(4, Visit { leaves_at: none, workshop_minutes: 0, return_minutes: 0 })
    _ = lab.book(2, Visit { leaves_at: none })
    planned = lab.book(1)
    move_clock(4h)

    expect lab.booked() == [1, 2, 3, 4, 5]
    expect lab.crew.get("/bookings").json_at("items.0") == planned.body
    for (status, pieces) in [("planned", [1][..]), ("under_way", [2, 5]), ("overdue", [3, 4])] {
      expect lab.booked("status={status}") == pieces
      expect lab.crew.get("/bookings?status={status}").text_at("items.0.status") == status
    }

    next = lab.crew.get("/bookings?status=under_way&limit=1").text_at("next")
    expect lab.booked("status=under_way&limit=1&after={next}") == [5]
    expect lab.crew.get("/bookings?status=late").status() == 400
  })
}

test "a booking ends with an open stay at its home that starts after it leaves, and stays ended" {
  in_lab(lab => {
    (bar, rod) = (lab.register("bar"), lab.register("rod"))
    for piece in [bar, rod] {
      _ = lab.book(piece, Visit { leaves_at: february(20), workshop_minutes: 99_000 })
    }

    for (kind, place, from) in [
      (Kind.storage, cavern, 19),
      (:storage, cavern, 20),
      (:machining, workshop, 21),
    ] {
      _ = lab.strike(lab.record(bar, kind, place, february(from)).int_at("id"))
    }

    expect lab.record(bar, :storage, cavern, february(21), february(22)).status() == 201
    expect is_refused(lab.record(bar, :storage, cavern, february(21)), 409, "overlap")
    expect lab.booked() == [bar, rod]

    home = lab.record(bar, :storage, cavern, february(22)).int_at("id")
    expect lab.booked() == [rod]
    _ = lab.strike(home)
    expect lab.booked() == [rod]
  })
}

// The shares are open stays at home that start after the booking leaves, but no crew recorded them.
test "a cut gives each new piece a copy of the booking, which is then changed or ended on its own" {
  in_lab(lab => {
    bar = lab.store("bar")
    booked = lab.book(bar, Visit { leaves_at: february(20), outbound_minutes: 99_000 })
    by_physicist = Lab { ..lab, crew: lab.physicist }
    expect by_physicist.cut(bar, february(21), [("a", 500.0), ("b", 300.0), ("c", 200.0)]).status()
      == 201
    expect lab.booked() == [2, 3, 4] and lab.cancel(bar) == 404
    copied = booked.body.replace(`"piece_id":1,"label":"bar"`, `"piece_id":2,"label":"a"`)

    expect lab.book(3).status() == 200
    expect lab.cut(4, february(22), [], 200.0).status() == 201
    expect lab.booked() == [2, 3] and lab.crew.get("/bookings").json_at("items.0") == copied
  })
}

// ## What a booking does to a level and a part

test "a booking fills no gap, and gives no credit once the piece should be home" {
  with_assigned_bar((lab, bar) => {
    _ = lab.book(bar)
    set_clock(march(2, "06:00"))
    expect lab.end(1, march(2, "06:00")).status() == 200

    // In a gap, the last digit changes four times a second, and the request takes a moment.
    set_clock(march(3, "06:00") - 100ms)
    expect lab.plate() == "on_track at 1.289091"
    set_clock(march(3, "06:00"))
    expect lab.outline(bar) == ["1@01 storage", "1@02 gap"]
    expect lab.level(bar, march(3, "06:00")) == "1.088987"

    set_clock(march(4, "12:01"))
    expect lab.booking_status() == "overdue" and lab.plate() == "at_risk at 181.655219"
  })
}

// The bar goes up as it was booked to, and five hours into its machining it's cut. The plate gets
// piece 2, and piece 3's booking is cancelled.
fn after_a_cut_in_the_workshop(kind: Kind = :machining, scene: fn(Lab, Int)) {
  with_assigned_bar((lab, bar) => {
    _ = lab.book(bar)
    set_clock(march(2, "14:00"))
    expect lab.end(1, march(2, "06:00")).status() == 200
    expect lab.record(bar, :trip, road, march(2, "06:00"), march(2, "09:00")).status() == 201
    expect lab.record(bar, kind, workshop, march(2, "09:00")).status() == 201
    expect lab.booking_status() == "under_way" and lab.plate() == "on_track at 1.015989"

    made = lab.cut(bar, march(2, "14:00"), [("A", 1800.0), ("B", 3100.0)], 100.0)
    expect made.int_at("assignment.piece_id") == 2 and lab.plate() == "on_track at 1.015989"
    expect lab.booked() == [2, 3]
    expect lab.cancel(3) == 204 and lab.booked() == [2]
    scene(lab, 2)
  })
}

test "a piece that's late leaving the workshop puts its part at risk, until it's booked again" {
  after_a_cut_in_the_workshop(kind: each(Kind.all), (lab, blank) => {
    set_clock(march(4, "08:59"))
    expect lab.booking_status() == "under_way"
    set_clock(march(4, "09:01"))
    expect lab.booking_status() == "overdue" and lab.booked("status=overdue") == [blank]
    expect lab.plate() == "at_risk at 75.983042"

    longer = lab.book(blank, Visit { workshop_minutes: 4320 })
    expect longer.status() == 200 and longer.text_at("status") == "under_way"
    expect lab.plate() == "on_track at 1.239119"
  })
}

test "a piece that's home early is projected from its record" {
  after_a_cut_in_the_workshop((lab, blank) => {
    set_clock(march(3, "12:00"))
    expect lab.end(lab.share_id(blank), march(3, "09:00")).status() == 200
    expect lab.record(blank, :trip, road, march(3, "09:00"), march(3, "12:00")).status() == 201
    expect lab.booked() == [blank]
    expect lab.record(blank, :storage, cavern, march(3, "12:00")).status() == 201
    expect lab.booked().is_empty() and lab.plate() == "on_track at 0.792939"
  })
}

test "a booking may take an assigned piece up to its limit, and no further" {
  with_assigned_bar((lab, bar) => {
    path = "/pieces/{bar}/visit?{as_booked}&leaves_at={march(2, "06:00")}"
    expect lab.crew.get(path).int_at("longest_minutes") == 9226
    booked = lab.book(bar, Visit { workshop_minutes: 9226 })
    expect booked.status() == 200 and lab.plate() == "on_track at 1.999916"

    expect is_refused(lab.book(bar, Visit { workshop_minutes: 9227 }), 409, "over_limit")
    expect lab.crew.get("/bookings").json_at("items.0") == booked.body
  })
}

test "an assigned piece has to be booked home by the time that installation day begins" {
  with_assigned_bar((lab, bar) => {
    last = Visit { leaves_at: moment("2028-01-14T18:00:00Z"), workshop_minutes: 0 }
    expect is_refused(lab.book(bar, Visit { ..last, workshop_minutes: 1 }), 409, "away")
    expect lab.book(bar, last).status() == 200 and lab.plate() == "on_track at 0.586219"
    expect is_refused(lab.book(bar, Visit { leaves_at: february(1) }), 400, "in_the_past")
  })
}

// It would be overdue a moment later, and so be projected to remain in the workshop.
test "a piece in the workshop can be booked to come straight home" {
  after_a_cut_in_the_workshop(kind: each(Kind.all), (lab, blank) => {
    straight_home = Visit { leaves_at: none, outbound_minutes: 0, workshop_minutes: 0 }
    expect lab.book(blank, straight_home).text_at("status") == "under_way"
  })
}

test "a booking counts in choosing, naming and changing a part" {
  with_assigned_bar((lab, _) => {
    rod = lab.store("rod", 2000, 0.0, january(1))
    block = lab.store("block", 2000, 0.5, january(1))
    expect lab.book(rod).json_at("part_id") == "null"
    given = lab.assign(lab.add_plate())
    expect given.int_at("piece_id") == block and given.json_at("projected_level") == "0.436226"

    ring = lab.add_part(2.0, 1800, "2027-03-04")
    expect is_refused(lab.assign(ring, rod), 409, "away")
    expect is_refused(lab.assign(ring), 409, "no_stock")
    expect lab.physicist.put("/parts/{ring}", new_part(2.0, 1800, "2027-03-05")).status() == 200
    named = lab.assign(ring, rod)
    expect named.status() == 201 and named.json_at("projected_level") == "0.649620"
    changed_back = lab.physicist.put("/parts/{ring}", new_part(2.0, 1800, "2027-03-04"))
    expect is_refused(changed_back, 409, "away")
  })
}

test "a planned visit's home is the booking's, overdue or not, unless it names another" {
  after_a_cut_in_the_workshop(kind: each(Kind.all), (lab, blank) => {
    path = "/pieces/{blank}/visit?workshop_id=2&travel_id=3&outbound_minutes=0&return_minutes=180"
    expect lab.crew.get(path).int_at("longest_minutes") == 8926
    expect lab.crew.get("{path}&home_id={workshop}").json_at("longest_minutes") == "null"

    set_clock(march(5, "14:00"))
    expect lab.booking_status() == "overdue"
    expect lab.crew.get(path).int_at("longest_minutes") == 8926 - 3 * 24 * 60
  })
}

// ## Pieces that are held up

fn with_bar_on_the_minute(scene: fn(Lab, Int)) {
  with_stepped_server(1m, () => {
    lab = open_lab(cobalt_60)
    scene(lab, lab.assign_bar())
  })
}

test "a visit that's too long isn't accepted because its paperwork is behind" {
  with_bar_on_the_minute((lab, bar) => {
    too_long = Visit { leaves_at: none, workshop_minutes: 12_000 }
    expect is_refused(lab.book(bar, too_long), 409, "over_limit")
    behind = Visit { ..too_long, leaves_at: february(22) }
    expect is_held_up_by(lab.book(bar, behind), 1) and lab.booked().is_empty()

    expect lab.physicist.delete("/parts/1/assignment").status() == 204
    expect is_held_up_by(lab.book(bar, behind), 1) and lab.booked().is_empty()
    expect lab.assign(1, bar).status() == 201

    left = february(22)
    expect lab.end(1, left).status() == 200
    expect lab.record(bar, :trip, road, left, left + 3h).status() == 201
    expect lab.record(bar, :machining, workshop, left + 3h).status() == 201
    expect is_refused(lab.book(bar, behind), 409, "over_limit")
  })
}

test "a piece is only held up once its time to arrive has passed, and not in a gap or on a trip" {
  with_bar_on_the_minute((lab, bar) => {
    booked = lab.book(bar, Visit { leaves_at: february(28, "21:00") })
    expect booked.status() == 200 and lab.plate() == "on_track at 0.948865"

    left = february(28, "20:59")
    expect is_held_up_by(lab.book(bar, Visit { leaves_at: left }), 1)
    expect lab.crew.get("/bookings").json_at("items.0") == booked.body

    expect lab.end(1, left).status() == 200
    expect lab.book(bar, Visit { leaves_at: left }).status() == 200
    expect lab.plate() == "on_track at 1.015919"

    expect lab.record(bar, :trip, road, left).status() == 201
    expect lab.book(bar, Visit { leaves_at: left }).status() == 200
    expect lab.plate() == "on_track at 1.015919"
  })
}

test "a booking that would be over already still names the stay that holds its piece up" {
  with_bar_on_the_minute((lab, bar) => {
    expect is_held_up_by(lab.book(bar, Visit { leaves_at: february(1) }), 1)
  })
}

// Piece 2 is a rod, which stay 2 has in store at the workshop, on the surface. It's booked to reach
// an underground shop at 03:00 on the 2nd, and so is given to part 2, a second plate.
fn with_rod_booked_underground(scene: fn(Lab, Int)) {
  with_bar_on_the_minute((lab, _) => {
    shop = lab.physicist.post("/places", `{"name":"underground shop","rate":0}`).int_at("id")
    rod = lab.register("rod", 5000, 0.1, february(28))
    expect lab.record(rod, :storage, workshop, february(28)).status() == 201

    visit = Visit { workshop_id: shop, leaves_at: march(2), workshop_minutes: 43_200 }
    expect lab.book(rod, visit).status() == 200
    expect lab.assign(lab.add_plate(), rod).status() == 201
    expect lab.plate(2) == "on_track at 0.669134"
    scene(lab, rod)
  })
}

test "a piece that never left the surface gets no credit for being underground" {
  with_rod_booked_underground((lab, rod) => {
    set_clock(march(2, "03:00"))
    expect lab.booking_status() == "under_way" and lab.plate(2) == "on_track at 0.630130"
    expect lab.booked("status=under_way") == [rod] and lab.booked("status=overdue").is_empty()

    set_clock(march(2, "03:01"))
    expect lab.booking_status() == "overdue" and lab.plate(2) == "at_risk at 76.098165"
    expect lab.booked("status=overdue") == [rod] and lab.booked("status=under_way").is_empty()

    expect lab.physicist.delete("/parts/2/assignment").status() == 204
    expect is_refused(lab.assign(2, rod), 409, "over_limit")
  })
}

test "a booking counts again once its piece is recorded as having left" {
  with_rod_booked_underground((lab, rod) => {
    set_clock(march(5))
    expect lab.end(2, march(4, "21:00")).status() == 200
    expect lab.record(rod, :trip, road, march(4, "21:00")).status() == 201
    expect lab.booking_status() == "under_way" and lab.plate(2) == "on_track at 1.310302"
  })
}

test "pieces that are cut from one that's held up are held up too" {
  with_rod_booked_underground((lab, rod) => {
    set_clock(march(5))
    expect lab.cut(rod, march(5), [("A", 2500.0), ("B", 2500.0)]).status() == 201
    expect lab.booked("status=overdue") == [3, 4] and lab.booking_status() == "overdue"
  })
}

test "a booking goes on counting while its piece is held up somewhere cleaner than the workshop" {
  with_bar_on_the_minute((lab, bar) => {
    _ = lab.book(bar, Visit { leaves_at: march(2) })
    set_clock(march(3))
    expect lab.booking_status() == "under_way" and lab.plate() == "on_track at 0.754017"
  })
}
