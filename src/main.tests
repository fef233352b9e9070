// The tests that try every route. Each route's own are beside it, in routes/.
import server/access_test { Customer }
import server/request_search
import server/test_db
import ./lab {
  Lab, admin, by_road, cavern, february, new_part, road, run_by_admin, sign_up, ten_days,
}

with main

fn with_physics(scene: fn()) {
  with_server(() => {
    run_by_admin().supply(ten_days)
    scene()
  })
}

fn set_up_team(name: Str) -> Customer {
  lab = Lab { physicist: sign_up("{name} physicist", "physicist"), crew: sign_up(name, "crew") }

  // With no time, a copy of this request can end any open stay.
  spare = lab.register("{name} spare")
  _ = lab.crew.post("/stays/{lab.record(spare, :trip, road, february(1)).int_at("id")}/end", "\{}")

  bar = lab.register("{name} bar")
  _ = lab.end(lab.record(bar, :trip, road, february(1)).int_at("id"), february(2))
  _ = lab.record(bar, :storage, cavern, february(2))
  rod = lab.cut(bar, february(3), [("{name} rod", 500.0), ("{name} block", 500.0)])
    .int_at("pieces.0.id")
  _ = lab.assign(lab.add_part(1.0), rod)
  waiting = lab.add_part(1.0)
  _ = lab.crew.get("/pieces/{rod}/visit?{by_road}")
  _ = lab.book(rod)
  _ = lab.book(spare)

  // The request search goes on for much longer if some route has hardly saved anything.
  expect lab.physicist.put("/parts/{waiting}", new_part(2.0)).status() == 200
  expect lab.assign(waiting, rod + 1).status() == 201
  expect lab.physicist.delete("/parts/{waiting}/assignment").status() == 204
  for (from, to) in [("2027-03-13", "2027-03-14"), ("2027-03-14", "2027-03-13")] {
    expect lab.move_day(from, to).status() == 200
  }

  for path in ["/places", "/parts", "/bookings"] {
    _ = lab.crew.get("{path}?after={lab.crew.get("{path}?limit=1").text_at("next")}")
  }

  // Without this, the access test's crew never ends a stay, and so can't be caught out there.
  _ = lab.store("{name} stored")

  Customer {
    people: [lab.physicist, lab.crew],
    staff: [admin()],
    staff_only: ["/accounts/*"],
    refused: [(lab.crew, "POST PUT PATCH DELETE /* except /pieces/* /stays/*")],

    // These cover the routes that crews may use too. A cut may move an assignment, but not make
    // one.
    never_changes: [
      ([lab.crew], "select * from place"),
      ([lab.crew], "select * from half_life"),
      ([lab.crew], "select * from part"),
      ([lab.crew], "select id, initial_level from piece where initial_level is not null"),
      ([lab.crew], "select count(*) from assignment where part_id = {waiting}"),
      ([lab.crew, lab.physicist], "select id, name, role from account"),
    ],
  }
}

// This finds each route by itself, including any that's added later.
test "each route refuses strangers, and crews can only write their own kinds of record" {
  set_time_limit(5m)
  access_test.run(with_physics, set_up_team, [:shared("/*")], read_rows: test_db.rows)
}

test "no request breaks one of the database's rules, or panics" (seed: request_search.Seed) {
  set_time_limit(5m)
  request_search.run(with_physics, seed, set_up_team, requests: 7500)
}
