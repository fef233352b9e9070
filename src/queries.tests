import server/scenarios { anonymous, served_routes }
import server/test_db
import ./lab { admin, as_booked, february, in_lab, is_unknown, january, march, with_assigned_bar }
import ./main

with main

test "an allowance isn't given for a query with a misspelt name, or an empty value" {
  with_assigned_bar((lab, bar) => {
    ring = lab.add_part(0.6, 1800, "2028-01-15")
    path = "/pieces/{bar}/visit?{as_booked}&leaves_at={march(2, "06:00")}"
    expect lab.crew.get(path).int_at("longest_minutes") == 9226
    expect lab.crew.get("{path}&part_id={ring}").int_at("longest_minutes") == 193
    expect is_unknown(lab.crew.get("{path}&part={ring}"), "part")
    for name in ["part_id", "home_id"] { expect lab.crew.get("{path}&{name}=").status() == 400 }
  })
}

test "a name that a route doesn't take is refused, after any 401 or 403, and changes nothing" {
  with_assigned_bar((lab, _) => {
    expect is_unknown(lab.crew.get("/parts?status=at_risk"), "status")

    ending = "/stays/1/end?at={february(22)}"
    expect is_unknown(lab.crew.post(ending, "\{}"), "at")
    expect anonymous().post(ending, "\{}").status() == 401
    expect test_db.rows("select ends_at from stay") == [[none]]

    (rod, ring) = (lab.store("rod", 2000, 0.5, january(1)), lab.add_plate())
    assigning = "/parts/{ring}/assignment?piece_id={rod}"
    expect is_unknown(lab.physicist.post(assigning, "\{}"), "piece_id")
    expect lab.crew.post(assigning, "\{}").status() == 403
    expect lab.crew.get("/parts/{ring}").text_at("status") == "unassigned"
  })
}

test "outside a visit an empty value counts as left out, and a health check takes any query" {
  with_assigned_bar((lab, bar) => {
    expect lab.crew.get("/pieces?after=&label=&limit=1").int_at("items.0.id") == bar
    expect anonymous().get("/healthz?x=1").status() == 200
  })
}

test "a name may be escaped, and HEAD takes the same ones as GET" {
  in_lab(lab => {
    expect lab.crew.get("/places?l%69mit=1&").int_at("items.size") == 1
    expect lab.crew.call("HEAD", "/places?limit=1", "").status() == 200
    expect lab.crew.call("HEAD", "/places?limits=1", "").status() == 400
  })
}

// As README.md lists them.
fn documented_names(route: Str) -> List<Text> {
  match route {
    "GET /places" | "GET /parts" => ["after", "limit"]
    "GET /bookings" => ["after", "limit", "status"]
    "GET /pieces" => ["after", "limit", "at", "label", "is_cut"]
    "GET /pieces/:id" => ["at"]
    "GET /pieces/:id/visit" => [
      "workshop_id", "outbound_minutes", "return_minutes", "travel_id", "home_id", "leaves_at",
      "part_id",
    ]
    else => []
  }
}

// This finds each route by itself, including any that's added later. A value that can't be decoded
// is only noticed by a route that reads it.
test "every route reads each name in its query or refuses it, once the caller is let in" {
  in_lab(lab => {
    routes = served_routes().filter(route => route.1 != "/healthz")
    expect routes.size >= 26
    known = routes.flat_map(((method, pattern)) => documented_names("{method} {pattern}"))
    names = Set.of(known + ["id", "part", "piece_id", "LIMIT", "limit[]", "limit ", "é"]).keys()

    for (method, pattern) in routes {
      (path, taken) = (pattern.replace(":id", "9"), documented_names("{method} {pattern}"))
      body = if method is "POST" | "PUT" { "\{}" } else { "" }
      needed = taken.filter(name => name is "workshop_id" | "outbound_minutes" | "return_minutes")
      for name in names {
        others = needed.filter(other => other != name).map(other => "{other}=1&").join("")
        sent = "{path}?{others}{name.percent_encode()}"
        if taken.has(name) {
          refused = admin().call(method, "{sent}=%zz", body)
          expect refused.status() == 400 and refused.text_at("field") == name
          expect not refused.contains("unknown_name")
          if pattern == "/pieces/:id/visit" {
            expect admin().get("{sent}=").text_at("field") == name
          }
        } else {
          for value in ["=1", "=", ""] {
            expect is_unknown(admin().call(method, "{sent}{value}", body), name)
          }
        }
      }

      for caller in [anonymous(), lab.crew, lab.physicist] {
        status = caller.call(method, path, body).status()
        asked = caller.call(method, "{path}?x=1", body)
        expect if status is 401 | 403 { asked.status() == status } else { is_unknown(asked, "x") }
      }
    }
  })
}
