import server/scenarios { move_clock }
import ./lab {
  Lab, breaks, cavern, cobalt_60, february, in_lab, is_refused, july, june, march, new_part,
  workshop,
}
import ./main

with main

// ## Choosing and keeping a piece

// By the parts' usual day, 40 days on, a stored piece is down to a sixteenth of its level.
test "each part gets the cleanest free piece that's heavy enough, until none meets its limit" {
  in_lab(lab => {
    _ = lab.register("whereabouts unknown")
    _ = lab.store("small", grams: 499)
    (fair, clean) = (lab.store("fair", level: 8.0), lab.store("clean", level: 4.0))
    _ = lab.store("dirty", level: 17.0)

    first = lab.assign(lab.add_part(1.0))
    expect first.int_at("piece_id") == clean and first.text_at("status") == "on_track"
    expect first.json_at("projected_level") == lab.level(clean, march(13))
    expect lab.assign(lab.add_part(1.0)).int_at("piece_id") == fair
    expect is_refused(lab.assign(lab.add_part(1.0)), 409, "no_stock")
    expect lab.crew.get("/parts").text_at("items.2.status") == "unassigned"
  })
}

test "a piece that's named has to fit too" {
  in_lab(lab => {
    (bar, small, gone) = (lab.store("bar", level: 8.0), lab.store("small", 499), lab.store("gone"))
    _ = lab.cut(gone, february(2), [], 1000.0)
    part = lab.add_part(0.4)
    expect is_refused(lab.assign(part, bar), 409, "over_limit")
    expect is_refused(lab.assign(part, small), 409, "too_light")
    expect is_refused(lab.assign(part, gone), 409, "already_cut")
    expect lab.assign(part, 99).status() == 404

    missed = lab.add_part(9.0, on: "2027-02-28")
    newer = lab.register("newer", from: march(1))
    expect is_refused(lab.assign(missed, newer), 409, "too_late")
    expect is_refused(lab.assign(missed), 409, "too_late")
    expect lab.assign(lab.add_part(9.0, on: "2027-03-01"), bar).status() == 201
  })
}

// The bar is down to 1.148699 as the day begins, and to 1.122463 when it's cut at 08:00.
test "a cut on installation day doesn't hide the level that the copper had that morning" {
  in_lab(lab => {
    (bar, part) = (lab.store("bar", level: 8.0), lab.add_part(1.13, on: "2027-03-01"))
    expect is_refused(lab.assign(part, bar), 409, "over_limit")

    rod = lab.cut(bar, march(1, "08:00"), [("rod", 1000.0)]).int_at("pieces.0.id")
    expect lab.level(rod, march(1)) == "1.148699"
    expect is_refused(lab.assign(part, rod), 409, "over_limit")
    expect is_refused(lab.assign(part), 409, "no_stock")
    expect lab.assign(lab.add_part(1.15, on: "2027-03-01")).json_at("projected_level") == "1.148699"
  })
}

test "a piece serves one part until a physicist releases it" {
  in_lab(lab => {
    (bar, first, second) = (lab.store("bar"), lab.add_part(1.0), lab.add_part(1.0))
    expect lab.crew.post("/parts/{first}/assignment", "\{}").status() == 403
    expect lab.assign(first).status() == 201
    expect is_refused(lab.assign(first), 409, "part_assigned")
    expect is_refused(lab.assign(second, bar), 409, "piece_assigned")
    expect breaks("assignment_piece_id_key", "insert into assignment values (2, 1, 1)")

    expect lab.crew.delete("/parts/{first}/assignment").status() == 403
    expect lab.physicist.delete("/parts/{first}/assignment").status() == 204
    expect lab.physicist.delete("/parts/{first}/assignment").status() == 404
    expect lab.assign(second, bar).status() == 201
  })
}

test "a piece that's exactly at the limit is on track" {
  in_lab(lab => {
    _ = lab.store("bar", level: 8.0)
    expect is_refused(lab.assign(lab.add_part(0.499999)), 409, "no_stock")
    given = lab.assign(lab.add_part(0.5))
    expect given.json_at("projected_level") == "0.500000" and given.text_at("status") == "on_track"
  })
}

test "a part is at risk while its piece is unaccounted for" {
  in_lab(lab => {
    (bar, part) = (lab.store("bar"), lab.add_part(1.0))
    _ = lab.assign(part)
    _ = lab.end(1, february(20))
    expect lab.crew.get("/parts/{part}").text_at("status") == "at_risk"
    _ = lab.record(bar, :storage, cavern, february(20))
    expect lab.crew.get("/parts/{part}").text_at("status") == "on_track"
  })
}

test "a part can't be changed so that its piece no longer fits" {
  in_lab(lab => {
    _ = lab.store("bar", level: 8.0)
    path = "/parts/{lab.assign(lab.add_part(0.6)).int_at("id")}"
    expect is_refused(lab.physicist.put(path, new_part(0.4)), 409, "over_limit")
    expect is_refused(lab.physicist.put(path, new_part(0.6, on: "2027-03-03")), 409, "over_limit")
    expect is_refused(lab.physicist.put(path, new_part(0.6, grams: 1001)), 409, "too_light")
    expect lab.physicist.put(path, new_part(0.3, on: "2027-03-23")).text_at("status") == "on_track"
  })
}

// ## Handing a part over at a cut

test "when an assigned piece is cut, its part gets the lightest new piece that fits" {
  in_lab(lab => {
    bar = lab.store("bar", grams: 2000)
    part = lab.assign(lab.add_part(1.0)).int_at("id")
    made = lab.cut(bar, february(5), [("chip", 400.0), ("rest", 1000.0), ("blank", 600.0)])
    expect made.int_at("assignment.piece_id") == made.int_at("pieces.2.id")
    expect lab.crew.get("/parts/{part}").int_at("piece_id") == made.int_at("pieces.2.id")
    expect lab.cut(made.int_at("pieces.0.id"), february(6), [], 400.0).json_at("assignment")
      == "null"
  })
}

test "a cut is still recorded if no new piece fits, and the part is unassigned" {
  in_lab(lab => {
    bar = lab.store("bar")
    part = lab.assign(lab.add_part(1.0)).int_at("id")
    _ = lab.end(1, february(5))
    _ = lab.record(bar, :machining, workshop, february(5))
    made = lab.cut(bar, february(6), [("blank", 900.0)], 100.0)
    expect made.json_at("assignment") == `{"part_id":1,"piece_id":null}`
    expect lab.crew.get("/parts/{part}").text_at("status") == "unassigned"
    expect breaks("assigned_piece_is_whole", "insert into assignment values (1, 1, 1)")
  })
}

// ## Once installation day is over

// Part 1 is a ring of 1,800 g, with a limit of 0.3, that was installed on July 1st.
fn with_installed_ring(scene: fn(Lab)) {
  in_lab(cobalt_60, lab => {
    expect lab.add_part(0.3, 1800, "2026-07-01") == 1
    scene(lab)
  })
}

test "once installation day is over, a piece that existed by then can still be named, if it fits" {
  with_installed_ring(lab => {
    rod = lab.store("rod", 2000, 0.2, june(1))
    expect is_refused(lab.assign(1), 409, "too_late")
    newer = lab.register("newer", 2000, from: july(2))
    expect is_refused(lab.assign(1, newer), 409, "too_late")
    expect is_refused(lab.assign(1, lab.register("stray", 2000, 0.2, june(1))), 409, "over_limit")
    expect is_refused(lab.assign(1, lab.store("small", 1799, 0.2, june(1))), 409, "too_light")

    given = lab.assign(1, rod)
    expect given.status() == 201 and given.text_at("status") == "on_track"
    expect given.json_at("projected_level") == "0.197852"
    changed = new_part(9.0, 1800, "2026-07-01")
    expect is_refused(lab.physicist.put("/parts/1", changed), 409, "too_late")
  })
}

test "a cut that's recorded late hands the part over, if it was made before the day ended" {
  with_installed_ring(lab => {
    rod = lab.store("rod", 2000, 0.2, june(1))
    expect lab.assign(1, rod).status() == 201
    blank = lab.cut(rod, june(20), [("blank", 1900.0)], 100.0).int_at("pieces.0.id")
    ring = lab.crew.get("/parts/1")
    expect ring.int_at("piece_id") == blank and ring.text_at("status") == "on_track"
    expect ring.json_at("projected_level") == "0.197852"

    made = lab.cut(blank, july(5), [("trimmed", 1850.0)], 50.0)
    expect made.status() == 201 and made.json_at("assignment") == `{"part_id":1,"piece_id":null}`
    expect lab.crew.get("/parts/1").text_at("status") == "unassigned"
  })
}

test "a part that was assigned in time keeps its copper when the cut's paperwork lags" {
  in_lab(lab => {
    bar = lab.store("bar")
    part = lab.assign(lab.add_part(1.0, on: "2027-03-01")).int_at("id")
    move_clock(48h)
    rod = lab.cut(bar, february(20), [("rod", 900.0)], 100.0).int_at("pieces.0.id")
    expect lab.crew.get("/parts/{part}").json_at("piece_id") == "{rod}"
  })
}
