// Which refusal a request gets when it has earned several, and which requests get none.
import json
import server/scenarios { Reply }
import ./lab {
  Lab, Visit, as_booked, cobalt_60, in_lab, is_refused, is_unknown, july, june, march, moment,
  new_part, run_by_admin, workshop,
}
import ./main { with_server }

with main

const installation_day: Str = "2032-01-15"
const before_the_bar = moment("2026-05-01T00:00:00Z")

// Piece 1 is a bar, which stay 1 has in the cavern from June. Part 1 is an unassigned plate.
fn with_bar_and_plate(scene: fn(Lab, Int, Int)) {
  in_lab(cobalt_60, lab => {
    scene(lab, lab.store("bar", 5000, 0.2, june(1)), lab.add_part(2.0, 1800, installation_day))
  })
}

fn says(reply: Reply, status: Int, code: Str, words: Str) -> Bool {
  is_refused(reply, status, code) and reply.text_at("error") == words
}

fn is_bad_field(reply: Reply, field: Str) -> Bool {
  reply.status() == 400 and reply.text_at("field") == field
}

test "before there's any physics, only choosing a piece is refused for it" {
  with_server(() => {
    lab = run_by_admin()
    for path in ["/bookings", "/bookings?status=overdue", "/parts"] {
      listed = lab.crew.get(path)
      expect listed.status() == 200 and listed.int_at("items.size") == 0
    }

    plate = lab.add_part(2.0, 1800, installation_day)
    expect lab.crew.get("/parts/{plate}").text_at("status") == "unassigned"
    expect lab.crew.get("/parts").text_at("items.0.status") == "unassigned"
    expect is_refused(lab.assign(plate), 409, "no_physics")
    expect lab.assign(plate, 99).status() == 404
  })
}

test "that a piece has been cut comes first, except for a time to come or a day that it missed" {
  with_bar_and_plate((lab, bar, plate) => {
    expect lab.cut(bar, july(1), [("rod", 5000.0)]).status() == 201
    for reply in [
      lab.cut(bar, before_the_bar, [("chip", 1.0)]),
      lab.book(bar, Visit { home_id: 99 }),
      lab.crew.get("/pieces/{bar}/visit?{as_booked}&part_id=99"),
      lab.assign(plate, bar),
    ] {
      expect says(reply, 409, "already_cut", "That piece has been cut.")
    }

    expect is_refused(lab.cut(bar, march(2), [("chip", 5000.0)]), 400, "in_the_future")
    expect is_refused(lab.assign(lab.add_part(2.0, 1800, "2026-05-01"), bar), 409, "too_late")
  })
}

test "a cut is refused for its time, then its weight, then a label, and then a later stay" {
  with_bar_and_plate((lab, bar, _) => {
    _ = lab.register("rod")
    left = moment("2026-08-01T00:00:00Z")
    expect lab.end(1, left).status() == 200
    expect lab.record(bar, :machining, workshop, left).status() == 201

    too_soon = lab.cut(bar, before_the_bar, [("rod", 4000.0)])
    expect says(too_soon, 409, "outside_life", "The piece didn't exist yet.")
    expect is_refused(lab.cut(bar, july(1), [("rod", 4000.0)]), 409, "weight_mismatch")
    expect is_refused(lab.cut(bar, july(1), [("rod", 5000.0)]), 409, "label_taken")
    expect is_refused(lab.cut(bar, july(1), [("pin", 5000.0)]), 409, "later_stay")
    expect lab.crew.get("/pieces/{bar}").json_at("cut_at") == "null"
  })
}

test "a plan is refused for its part, then a place, then its time, and then its weight" {
  with_bar_and_plate((lab, bar, _) => {
    shield = lab.add_part(2.0, 6000, installation_day)
    path = "/pieces/{bar}/visit?{as_booked}"
    late = "{path}&leaves_at={july(1)}"
    expect is_refused(lab.crew.get("{late}&home_id=99"), 409, "no_part")
    expect lab.crew.get("{late}&home_id=99&part_id=99").status() == 404
    expect is_refused(lab.crew.get("{late}&home_id=99&part_id={shield}"), 400, "unknown_place")
    expect is_refused(lab.crew.get("{late}&part_id={shield}"), 400, "in_the_past")
    expect is_refused(lab.crew.get("{path}&part_id={shield}"), 409, "too_light")
  })
}

test "a booking is refused for a place, then the year 9999, then being overdue, and then its part" {
  with_bar_and_plate((lab, bar, plate) => {
    expect lab.assign(plate, bar).status() == 201
    first = lab.book(bar, Visit { leaves_at: moment("2031-01-15T00:00:00Z") })
    expect first.status() == 200

    last = Visit { leaves_at: moment("9999-12-31T00:00:00Z") }
    nowhere = lab.book(bar, Visit { ..last, travel_id: 98, home_id: 99 })
    expect says(nowhere, 400, "unknown_place", "Place 98 isn't listed.")
    too_far = lab.book(bar, last)
    expect is_bad_field(too_far, "leaves_at") and not too_far.body.contains(`"code"`)

    expect lab.end(1, july(1)).status() == 200
    over = lab.book(bar, Visit { leaves_at: july(1) })
    expect says(over, 400, "in_the_past", "That booking would be overdue already.")
    away = lab.book(bar, Visit { leaves_at: moment("{installation_day}T00:00:00Z") })
    expect says(away, 409, "away", "The piece wouldn't be home for installation day.")
    expect lab.crew.get("/bookings").json_at("items.0") == first.body
  })
}

fn plate_named(name: Str, limit: F64) -> Text {
  new_part(limit, 1800, installation_day).replace(`"shield"`, json.quote(name))
}

test "a part that's at risk can be renamed, but not as part of a change that's refused" {
  with_bar_and_plate((lab, bar, plate) => {
    expect lab.assign(plate, bar).json_at("projected_level") == "0.095472"
    expect lab.end(1, july(1)).status() == 200

    path = "/parts/{plate}"
    renamed = lab.physicist.put(path, plate_named("cold plate", 2.0))
    expect renamed.status() == 200 and renamed.text_at("name") == "cold plate"
    expect lab.plate() == "at_risk at 862.758363"

    expect is_refused(lab.physicist.put(path, plate_named("lid", 3.0)), 409, "over_limit")
    expect lab.crew.get(path).body == renamed.body
  })
}

test "a name that's sent twice in a query is refused" {
  with_bar_and_plate((lab, bar, plate) => {
    expect lab.assign(plate, bar).status() == 201
    twice = "/pieces/{bar}/visit?{as_booked}&part_id={plate}&part_id={plate}"
    expect is_bad_field(lab.crew.get(twice), "part_id")
    expect is_bad_field(lab.crew.get("/pieces?label=bar&label=rod"), "label")
  })
}

test "an unknown name in a query neither uses up an idempotency key nor gets its saved reply" {
  with_bar_and_plate((lab, bar, plate) => {
    expect lab.assign(plate, bar).status() == 201
    crew = lab.crew.with_header("idempotency-key", "k")
    (path, body) = ("/stays/1/end", json.object().put("at", july(1)).finish())
    expect is_unknown(crew.post("{path}?x=1", body), "x")

    ended = crew.post(path, body)
    again = crew.post(path, body)
    expect ended.status() == 200 and again.status() == 200 and again.body == ended.body
    expect is_unknown(crew.post("{path}?x=1", body), "x")
  })
}
