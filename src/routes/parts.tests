import server/test_db
import ../lab {
  Lab, Visit, admin, in_lab, is_refused, is_saved, january, march, moment, move_body, new_part,
  run_by_admin, set_clock, with_assigned_bar, with_saved_bar, workshop,
}
import ../main { with_server }

with main

// ## Listing a part

test "only a physicist adds or changes a part" {
  in_lab(lab => {
    part = lab.add_part(0.1)
    expect lab.crew.post("/parts", new_part(0.1)).status() == 403
    expect lab.crew.put("/parts/{part}", new_part(9.0)).status() == 403
    expect lab.physicist.put("/parts/{part}", new_part(0.1, on: "2027-02-30")).status() == 400
    expect lab.physicist.put("/parts/{part}", new_part(0.2, on: "2028-01-01")).status() == 200
    expect lab.physicist.put("/parts/9", new_part(0.2)).status() == 404
    expect lab.crew.get("/parts/{part}").json_at("level_limit") == "0.200000"
    expect lab.crew.get("/parts").text_at("items.0.installs_on") == "2028-01-01"
  })
}

test "an installation day may be in any year from 1 to 9999" {
  in_lab(lab => {
    refused = lab.physicist.post("/parts", new_part(1.0, on: "0000-01-01"))
    expect refused.status() == 400 and refused.text_at("field") == "installs_on"
    for on in ["0001-01-01", "9999-12-31"] {
      expect lab.crew.get("/parts/{lab.add_part(1.0, on: on)}").text_at("installs_on") == on
    }
  })
}

// ## Moving a day

// After the plate come part 2, a ring for the same day, and part 3, a lid. Neither has a piece.
fn with_assembly(scene: fn(Lab, Int)) {
  with_assigned_bar((lab, bar) => {
    for on in ["2028-01-15", "2028-02-01"] { _ = lab.add_part(2.0, 1800, on) }
    scene(lab, bar)
  })
}

test "a physicist moves a day's parts, which keep everything but their day" {
  with_assembly((lab, _) => {
    before = lab.crew.get("/parts").body
    by_admin = Lab { ..lab, physicist: admin() }  // So that `assigned_by` would show a change.
    moved = by_admin.move_day("2028-01-15", "2028-06-01")
    expect moved.status() == 200 and moved.body == `{"part_ids":[1,2]}`
    expect lab.days() == ["2028-06-01", "2028-06-01", "2028-02-01"]
    expect lab.plate() == "on_track at 0.415082"
    expect lab.crew.get("/parts").body
      == before.replace("2028-01-15", "2028-06-01").replace("0.436226", "0.415082")
    expect is_refused(lab.move_day("2028-01-15", "2028-06-01"), 409, "no_parts")
  })
}

test "a day can be moved earlier, as far as today" {
  with_assembly((lab, _) => {
    expect lab.moved("2028-01-15", "2027-12-01") == [1, 2] and lab.plate() == "on_track at 0.443351"
    expect lab.moved("2027-12-01", "2027-03-01") == [1, 2] and lab.plate() == "on_track at 0.489492"
  })
}

test "a day can be moved to today until its last second" {
  with_assembly((lab, _) => {
    set_clock(march(2) - 1s)
    expect lab.moved("2028-01-15", "2027-03-01") == [1, 2]
    set_clock(march(2))
    expect is_refused(lab.move_day("2028-02-01", "2027-03-01"), 409, "too_late")
  })
}

test "parts that were already on the new day aren't listed, but move with it from then on" {
  with_assembly((lab, _) => {
    expect lab.moved("2028-01-15", "2028-02-01") == [1, 2]
    expect lab.moved("2028-02-01", "2028-03-01") == [1, 2, 3]
    expect lab.plate() == "on_track at 0.429061"
  })
}

test "a move needs a physicist, two days, time left and a part, and a refusal changes nothing" {
  with_assembly((lab, _) => {
    (path, before) = ("/parts/reschedule", lab.crew.get("/parts").body)
    expect lab.crew.post(path, move_body("2028-01-15", "2028-06-01")).status() == 403
    for day in ["2028-01-15", "2027-02-01"] {
      expect is_refused(lab.move_day(day, day), 400, "same_day")
    }

    for from in ["2028-01-15", "2028-01-16"] {
      expect is_refused(lab.move_day(from, "2027-02-28"), 409, "too_late")
    }

    expect is_refused(lab.move_day("2028-01-16", "2028-06-01"), 409, "no_parts")
    for day in ["2028-02-30", "0000-01-01"] {
      expect lab.move_day("2028-01-15", day).status() == 400
      expect lab.move_day(day, "2028-06-01").status() == 400
    }

    for body in [`{"from":"2028-01-15"}`, `{"to":"2028-06-01"}`] {
      expect lab.physicist.post(path, body).status() == 400
    }

    expect lab.crew.get("/parts").body == before
  })
}

test "a day that's over can be moved, with or without a piece" {
  with_assembly((lab, _) => {
    screw = lab.add_part(2.0, 50, "2027-02-01")
    expect lab.moved("2027-02-01", "2028-01-15") == [screw]

    set_clock(moment("2028-01-20T00:00:00Z"))
    expect lab.moved("2028-01-15", "2028-06-01") == [1, 2, screw]
    expect lab.plate() == "on_track at 0.415082"
  })
}

test "a move changes the piece's allowance, and leaves its stays and its booking" {
  with_assembly((lab, bar) => {
    leaves_at = march(2, "06:00")
    expect lab.allowance(bar, leaves_at) == 9226
    booked = lab.book(bar)
    expect lab.plate() == "on_track at 1.015989"
    stays = test_db.rows("select * from stay")

    expect lab.moved("2028-01-15", "2028-06-01") == [1, 2]
    expect lab.plate() == "on_track at 0.966745" and lab.allowance(bar, leaves_at) == 9883
    expect lab.crew.get("/bookings").json_at("items.0") == booked.body
    expect test_db.rows("select * from stay") == stays
  })
}

test "a day's parts are all in one list, lowest first, however many there are" {
  with_assembly((lab, _) => {
    // They're stored highest first.
    expect is_saved("""
      insert into part select id, 'bolt', 50, 2, '2028-04-01' from generate_series(503, 4, -1) id
      """)
    expect lab.moved("2028-04-01", "2028-05-01") == List.filled_by(500, i => i + 4)
  })
}

test "a day can be moved before there's any physics, from the first day to the last" {
  with_server(() => {
    lab = run_by_admin()
    part = lab.add_part(1.0, on: "0001-01-01")
    expect lab.moved("0001-01-01", "9999-12-31") == [part] and lab.days() == ["9999-12-31"]
  })
}

test "a day isn't moved to before one of its pieces is booked home" {
  with_assembly((lab, bar) => {
    _ = lab.book(bar, Visit { workshop_minutes: 2161 })  // It's home a minute into the 4th.
    before = lab.crew.get("/parts").body
    refused = lab.move_day("2028-01-15", "2027-03-04")
    expect is_refused(refused, 409, "away")
    expect refused.text_at("error") == "Part 1's piece wouldn't be home for installation day."
    expect lab.crew.get("/parts").body == before

    _ = lab.book(bar, Visit { workshop_minutes: 2160 })
    expect lab.moved("2028-01-15", "2027-03-04") == [1, 2]
  })
}

test "a day isn't moved if a piece would miss its limit, and the refusal names the lowest such part" {
  with_assembly((lab, _) => {
    for label in ["rod", "block"] {
      _ = lab.store(label, 2000, 0.5, january(1))
      expect lab.assign(lab.add_part(0.443351, 1800, "2028-01-15")).status() == 201
    }

    before = lab.crew.get("/parts").body
    refused = lab.move_day("2028-01-15", "2027-11-30")
    expect is_refused(refused, 409, "over_limit")
    expect refused.text_at("error") == "Part 4's piece would miss the limit."
    expect lab.crew.get("/parts").body == before
    expect lab.moved("2028-01-15", "2027-12-01") == [1, 2, 4, 5]
  })
}

test "a part that's at risk holds up its own day alone, unless its piece would fit on the new one" {
  with_assembly((lab, bar) => {
    // From the workshop, the bar is over its limit within a week.
    expect lab.end(1, march(1)).status() == 200
    expect lab.record(bar, :machining, workshop, march(1)).status() == 201
    expect lab.plate().starts_with("at_risk")
    expect is_refused(lab.move_day("2028-01-15", "2028-06-01"), 409, "over_limit")
    expect lab.moved("2028-02-01", "2028-01-15") == [3]

    expect lab.moved("2028-01-15", "2027-03-03") == [1, 2, 3]
    expect lab.plate().starts_with("on_track")
  })
}

test "a day is moved whole or not at all, whatever crashes, and a retry gets its list" {
  with_saved_bar(lab => {
    expect lab.assign(1, 1).status() == 201
    retrying = Lab { ..lab, physicist: lab.physicist.with_header("idempotency-key", "k") }
    first =
      simulate(only: [:crash, :lost_reply], () => retrying.move_day("2027-03-13", "2027-04-01"))
    days = lab.days()
    expect days[0] == days[1]
    if first.end is :status(200) { expect days[0] == "2027-04-01" }

    expect retrying.moved("2027-03-13", "2027-04-01") == [1, 2]
    expect lab.days() == ["2027-04-01", "2027-04-01"]
  })
}
