import time
import ../lab { admin, cavern, february, in_lab, is_refused, march, moment, new_piece }
import ../main { with_server }

with main

test "no piece is registered until there's physics to judge it by" {
  with_server(() => {
    expect admin().get("/pieces").int_at("items.size") == 0
    expect is_refused(admin().post("/pieces", new_piece("bar")), 409, "no_physics")
    _ = admin().put("/half-life", `{"days":10}`)
    expect is_refused(admin().post("/pieces", new_piece("bar")), 409, "no_physics")
    _ = admin().post("/places", `{"name":"yard","rate":1}`)
    expect admin().post("/pieces", new_piece("bar")).status() == 201
  })
}

test "only a physicist registers a piece, and a crew then records its stays and cuts it" {
  in_lab(lab => {
    expect lab.crew.post("/pieces", new_piece("bar")).status() == 403
    expect lab.crew.get("/pieces").int_at("items.size") == 0

    added = lab.physicist.post("/pieces", new_piece("bar"))
    expect added.status() == 201 and added.int_at("recorded_by") == 2
    expect lab.record(added.int_at("id"), :storage, cavern, february(1)).status() == 201
    expect lab.cut(added.int_at("id"), february(2), [("rod", 1000.0)]).status() == 201
  })
}

test "a piece with no stays is at the worst rate, as the physicists now give it" {
  in_lab(lab => {
    bar = lab.register("bar", level: 8.0)
    expect lab.level(bar, moment("2027-01-31T23:59:59Z")) == "null"
    expect lab.level(bar, february(1)) == "8.000000"
    expect lab.level(bar, february(11)) == "148.269505"  // 8 / 2 + 20 * 10 / ln 2 / 2

    _ = lab.physicist.post("/places", `{"name":"orbit","rate":40}`)
    expect lab.level(bar, february(11)) == "292.539009"
    _ = lab.physicist.put("/half-life", `{"days":5}`)
    expect lab.level(bar, february(6)) == "148.269505"
  })
}

test "a piece needs its own label, a weight, a level and a time that has come" {
  in_lab(lab => {
    _ = lab.register("bar")
    expect is_refused(lab.physicist.post("/pieces", new_piece("bar")), 409, "label_taken")
    expect lab.physicist.post("/pieces", new_piece("rod", grams: 0)).status() == 400
    expect lab.physicist.post("/pieces", new_piece("rod", level: -1.0)).status() == 400
    expect lab.physicist.post("/pieces", `{"label":"rod","grams":5}`).status() == 400
    tomorrow = new_piece("rod", from: march(2))
    expect is_refused(lab.physicist.post("/pieces", tomorrow), 400, "in_the_future")
    expect lab.crew.get("/pieces/2").status() == 404
  })
}

// Sends the time just as it's spelt, where a Moment would be in UTC.
fn piece_as_of(spelt: Str, label: Str = "rod") -> Text {
  new_piece(label).replace(json.encode(february(1)), json.quote(spelt))
}

test "times are kept exactly, from the first that can be written to the last" {
  in_lab(lab => {
    for from in ["0000-01-01T00:00:00.000Z", "2027-02-01T00:00:00.000001Z"] {
      added = lab.physicist.post("/pieces", piece_as_of(from, label: from))
      expect added.text_at("exists_from") == from
      expect lab.level(added.int_at("id"), moment("9999-12-31T23:59:59Z")) == "288.539009"
    }
  })
}

test "a time that's before year 0 in UTC is refused" {
  in_lab(lab => {
    refused = lab.physicist.post("/pieces", piece_as_of("0000-01-01T00:00:00+14:00"))
    expect refused.status() == 400 and refused.text_at("field") == "exists_from"
  })
}

test "every time that's shown is one that can be read, whatever offset it was sent with" {
  clock = each("0000-01-01T00:00:00", "2027-02-01T00:00:00", "9999-12-31T23:59:59.999999")
  sent = clock + each("Z", "+00:01", "-00:01", "+23:59", "-23:59")
  in_lab(lab => {
    asked = lab.crew.get("/pieces/{lab.register("bar")}?at={sent.percent_encode()}")
    added = lab.physicist.post("/pieces", piece_as_of(sent))
    at = time.parse(sent) else {
      expect asked.status() == 400 and added.status() == 400
      return
    }

    expect moment(asked.text_at("level_at")) == at
    if at < Clock.now() { expect moment(added.text_at("exists_from")) == at }
  })
}

test "pieces are listed a page at a time, or found by label" {
  in_lab(lab => {
    for label in ["a", "b", "c"] { _ = lab.register(label, level: 3.0) }
    first = lab.crew.get("/pieces?limit=2&at={february(1)}")
    expect first.int_at("items.size") == 2 and first.json_at("items.1.level") == "3.000000"
    expect lab.crew.get("/pieces?after={first.text_at("next")}").text_at("items.0.label") == "c"
    expect lab.crew.get("/pieces?label=b").int_at("items.0.id") == 2
  })
}

// This runs many times, and loses a different reply each time.
test "a retry doesn't register a piece twice, even if a reply is lost" {
  in_lab(lab => {
    physicist = lab.physicist.with_header("idempotency-key", "k")
    _ = simulate(only: [:lost_reply], () => physicist.post("/pieces", new_piece("bar")))
    expect physicist.post("/pieces", new_piece("bar")).status() == 201
    expect lab.crew.get("/pieces").int_at("items.size") == 1
  })
}
