import server/scenarios { kill, start, wait }
import ../lab {
  Lab, by_road, cavern, cobalt_60, february, in_lab, is_refused, june, march, moment, road,
  with_assigned_bar, workshop,
}
import ../main

with main

test "a visit that takes its whole allowance is on track, and one minute more is at risk" {
  minutes_late = each(0, 1)
  in_lab(lab => {
    bar = lab.store("bar", level: 2.0)
    part = lab.assign(lab.add_part(0.5)).int_at("id")
    leaves = march(2, "08:00")
    allowed = lab.crew.get("/pieces/{bar}/visit?{by_road}&leaves_at={leaves}")
    expect allowed.text_at("limited_by") == "level_limit"
    on_time = moment(allowed.text_at("leave_workshop_by"))
    expect on_time == leaves + 1h + 1m * allowed.int_at("longest_minutes")

    kill()
    wait(24h * 10)
    start([])
    done = on_time + 1m * minutes_late
    expect lab.end(1, leaves).status() == 200
    expect lab.record(bar, :trip, road, leaves, leaves + 1h).status() == 201
    expect lab.record(bar, :machining, workshop, leaves + 1h, done).status() == 201
    expect lab.record(bar, :trip, road, done, done + 90m).status() == 201
    expect lab.record(bar, :storage, cavern, done + 90m).status() == 201

    after = lab.crew.get("/parts/{part}")
    expect after.text_at("status") == if minutes_late == 0 { "on_track" } else { "at_risk" }
    if minutes_late == 0 {
      expect after.json_at("projected_level") == allowed.json_at("projected_level")
    }
  })
}

test "an allowance says what ends it, or that there's none" {
  in_lab(lab => {
    path = "/pieces/{lab.store("bar")}/visit?{by_road}"
    (loose, strict) = (lab.add_part(99.0), lab.add_part(0.001))
    roomy = lab.crew.get("{path}&part_id={loose}&leaves_at=2027-03-12T00:00:00Z")
    expect roomy.int_at("longest_minutes") == 24 * 60 - 150
    expect roomy.text_at("limited_by") == "installation_day"

    late = lab.crew.get("{path}&part_id={loose}&leaves_at=2027-03-12T23:00:00Z")
    expect late.json_at("longest_minutes") == "null"
      and late.text_at("limited_by") == "installation_day"
    dirty = lab.crew.get("{path}&part_id={strict}")
    expect dirty.json_at("longest_minutes") == "null"
      and dirty.text_at("limited_by") == "level_limit"
  })
}

test "a piece that's already in the workshop is allowed more once it has a home to go to" {
  in_lab(lab => {
    bar = lab.register("bar")
    _ = lab.record(bar, :machining, workshop, february(1))
    path = "/pieces/{bar}/visit?workshop_id=2&outbound_minutes=0&return_minutes=0&part_id={lab.add_part(2.0)}"
    expect lab.crew.get(path).json_at("longest_minutes") == "null"
    expect lab.crew.get("{path}&home_id={cavern}").int_at("longest_minutes") > 0
  })
}

test "a piece that has left the cavern isn't assumed to go back there" {
  in_lab(lab => {
    path = "/pieces/{lab.store("bar")}/visit?{by_road}&part_id={lab.add_part(10.0)}"
    expect lab.crew.get(path).text_at("limited_by") == "installation_day"
    expect lab.end(1, march(1, "08:00")).status() == 200
    expect lab.crew.get(path).json_at("longest_minutes") == "null"
    expect lab.crew.get("{path}&home_id={cavern}").text_at("limited_by") == "installation_day"
  })
}

// Plans a visit for a 2,000 g block that's assigned to part 1, which is 1,800 g with a limit of
// 0.3.
fn with_assigned_block(scene: fn(Lab, Str)) {
  in_lab(cobalt_60, lab => {
    block = lab.store("block", 2000, 0.2, june(1))
    expect lab.assign(lab.add_part(0.3, 1800, "2032-01-15"), block).status() == 201
    plan = "workshop_id=2&travel_id=3&outbound_minutes=60&return_minutes=60"
    scene(lab, "/pieces/{block}/visit?{plan}&leaves_at=2031-01-15T00:00:00Z")
  })
}

test "naming another part never allows longer than the piece's own, which wins a tie" {
  with_assigned_block((lab, path) => {
    own = lab.crew.get(path)
    expect own.int_at("longest_minutes") == 1055 and own.int_at("part_id") == 1
    for part in [
      lab.add_part(100.0, 1800, "2032-01-15"),
      lab.add_part(0.3, 1800, "2032-01-15"),
      1,
    ] {
      expect lab.crew.get("{path}&part_id={part}").body == own.body
    }
  })
}

test "a stricter part that's named gives its own allowance, and none is shorter than any" {
  with_assigned_block((lab, path) => {
    for (limit, minutes) in [(0.2, "398"), (0.1, "null")] {
      part = lab.add_part(limit, 1800, "2032-01-15")
      allowed = lab.crew.get("{path}&part_id={part}")
      expect allowed.json_at("longest_minutes") == minutes and allowed.int_at("part_id") == part
    }

    // From the workshop, neither part allows any visit, which is a tie too.
    expect lab.crew.get("{path}&part_id=3&home_id={workshop}").int_at("part_id") == 1
  })
}

test "a visit can't be planned for a part that the piece is too light for, assigned or not" {
  with_assigned_block((lab, path) => {
    (heavy, exact) = (lab.add_part(0.3, 3000, "2032-01-15"), lab.add_part(0.3, 2000, "2032-01-15"))
    expect is_refused(lab.crew.get("{path}&part_id={heavy}"), 409, "too_light")
    expect lab.physicist.delete("/parts/1/assignment").status() == 204
    expect is_refused(lab.crew.get("{path}&part_id={heavy}"), 409, "too_light")
    expect lab.crew.get("{path}&part_id={exact}").int_at("longest_minutes") == 1055
  })
}

test "a plan needs a whole piece, a part, listed places, its travel and a time to come" {
  in_lab(lab => {
    bar = lab.store("bar")
    path = "/pieces/{bar}/visit"
    expect is_refused(lab.crew.get("{path}?{by_road}"), 409, "no_part")
    _ = lab.assign(lab.add_part(1.0))
    expect is_refused(lab.crew.get("{path}?{by_road}&home_id=9"), 400, "unknown_place")
    expect is_refused(lab.crew.get("{path}?{by_road}&leaves_at={february(9)}"), 400, "in_the_past")
    expect lab.crew.get("{path}?workshop_id=2").status() == 400
    _ = lab.cut(bar, february(2), [], 1000.0)
    expect is_refused(lab.crew.get("{path}?{by_road}&part_id=1"), 409, "already_cut")
  })
}

test "a planned visit comes after as much of the booking as is over, and in place of the rest" {
  with_assigned_bar((lab, bar) => {
    times = [moment("2027-06-01T00:00:00Z"), march(1, "12:00")]
    expect times.map(at => lab.allowance(bar, at)) == [8902, 9229]
    _ = lab.book(bar)
    expect times.map(at => lab.allowance(bar, at)) == [5284, 9229]
  })
}
