import ../lab { Lab, cavern, cobalt_60, february, in_lab, is_refused, july, june, road, workshop }
import ../main

with main

// ## Recording

test "a history shows each stay and gap, with its rate and the level that it left" {
  in_lab(lab => {
    bar = lab.register("bar", level: 8.0)
    expect lab.record(bar, :storage, cavern, february(13)).status() == 201
    expect lab.record(bar, :machining, workshop, february(1), february(11)).status() == 201
    expect lab.record(bar, :trip, road, february(11), february(12)).status() == 201
    expect lab.outline(bar) == ["1@01 machining", "1@11 trip", "1@12 gap", "1@13 storage"]

    history = lab.crew.get("/pieces/{bar}/history")
    expect history.json_at("entries.0.level") == "5.803369"
    expect history.json_at("entries.2.rate") == "20.000000000"
    expect history.json_at("entries.2.level") == lab.level(bar, february(13))
    expect history.int_at("entries.0.stay.recorded_by") == 3
  })
}

test "a piece has to leave one place before it's at the next" {
  in_lab(lab => {
    bar = lab.register("bar")
    stored = lab.record(bar, :storage, cavern, february(1)).int_at("id")
    expect is_refused(lab.record(bar, :machining, workshop, february(9)), 409, "overlap")
    expect is_refused(lab.end(stored, february(1)), 400, "ends_too_soon")
    expect lab.end(stored, february(8)).text_at("ends_at") == "2027-02-08T00:00:00.000Z"
    expect is_refused(lab.end(stored, february(9)), 409, "already_ended")
    expect is_refused(lab.record(bar, :trip, road, february(7), february(9)), 409, "overlap")
    expect lab.record(bar, :machining, workshop, february(9)).status() == 201
    expect lab.outline(bar) == ["1@01 storage", "1@08 gap", "1@09 machining"]
  })
}

test "a stay is at a listed place, in the piece's life, and not in the future" {
  in_lab(lab => {
    bar = lab.register("bar", from: february(5))
    expect lab.record(99, :storage, cavern, february(6)).status() == 404
    expect is_refused(lab.record(bar, :trip, 99, february(6)), 400, "unknown_place")
    expect is_refused(lab.record(bar, :storage, cavern, february(4)), 409, "outside_life")
    expect is_refused(
      lab.record(bar, :storage, cavern, february(7), february(6)),
      400,
      "ends_too_soon",
    )
    planned = `{"kind":"storage","place_id":1,"ends_at":"2027-04-01T00:00:00Z"}`
    expect is_refused(lab.crew.post("/pieces/{bar}/stays", planned), 400, "in_the_future")
  })
}

test "a stay is open if its end is null, as it is if that's left out" {
  in_lab(lab => {
    stay = `{"kind":"storage","place_id":1,"ends_at":null}`
    expect lab.crew.post("/pieces/{lab.register("bar")}/stays", stay).json_at("ends_at") == "null"
  })
}

// ## Striking out

test "a stay that's struck out leaves a gap, until the right one is recorded" {
  in_lab(lab => {
    bar = lab.register("bar")
    wrong = lab.record(bar, :storage, cavern, february(1)).int_at("id")
    expect lab.level(bar, february(11)) == "0.000000"
    expect lab.strike(wrong) == [bar]
    expect lab.crew.delete("/stays/{wrong}").status() == 404
      and lab.end(wrong, february(5)).status() == 404
    expect lab.level(bar, february(11)) == "144.269505"
    expect lab.record(bar, :machining, workshop, february(1)).status() == 201
    expect lab.level(bar, february(11)) == "1.803369"
  })
}

// Piece 1 is a bar in the cavern. It's cut into 2 and 3, and the next day 2 is cut into 4 and 5.
// Each piece's stay has the same id as it does.
fn after_two_cuts(scene: fn(Lab)) {
  in_lab(cobalt_60, lab => {
    bar = lab.store("bar", 5000, 0.2, june(1))
    expect lab.cut(bar, june(2), [("A", 3000.0), ("B", 2000.0)]).status() == 201
    expect lab.cut(2, june(3), [("C", 1000.0), ("D", 2000.0)]).status() == 201
    scene(lab)
  })
}

test "striking out a stay strikes out what cuts passed on from it, in every generation" {
  after_two_cuts(lab => {
    part = lab.assign(lab.add_part(1.0, 1800, "2032-01-15"), 3).int_at("id")
    struck = lab.crew.delete("/stays/1")
    expect lab.july_levels([3, 4, 5]) == ["18.100994", "18.100994", "18.100994"]
    expect struck.status() == 200 and struck.body == `{"piece_ids":[1,2,3,4,5]}`

    shown = lab.crew.get("/parts/{part}")
    expect shown.int_at("piece_id") == 3 and shown.text_at("status") == "at_risk"
    expect is_refused(lab.assign(lab.add_part(1.0, 1800, "2032-01-15"), 5), 409, "over_limit")
    for stay in 1..=6 { expect lab.crew.delete("/stays/{stay}").status() == 404 }
  })
}

test "striking out a new piece's share reaches its descendants, and not its parent or siblings" {
  after_two_cuts(lab => {
    expect lab.strike(2) == [2, 4, 5]
    expect lab.july_levels([3, 4, 5]) == ["0.197852", "17.507333", "17.507333"]
    expect lab.strike(1) == [1, 3]
  })
}

test "a share is struck out even if it has ended, and a stay that was recorded separately isn't" {
  after_two_cuts(lab => {
    expect lab.end(3, june(11)).status() == 200
    expect lab.record(3, :storage, cavern, june(11)).status() == 201
    expect lab.strike(4) == [4]

    // It's just like the share that it replaces.
    expect lab.record(4, :storage, cavern, june(3)).status() == 201

    expect lab.strike(1) == [1, 2, 3, 5]
    expect lab.outline(3) == ["1@01 gap", "3@02 gap", "3@11 storage"]
    expect lab.level(3, july(1)) == "6.144094"
    expect lab.outline(4) == ["1@01 gap", "2@02 gap", "4@03 storage"]
  })
}

test "a stay can be struck out even if a cut came at its first moment" {
  in_lab(cobalt_60, lab => {
    bar = lab.register("bar", 5000, 0.2, june(1))
    stay = lab.record(bar, :storage, cavern, june(1)).int_at("id")
    expect lab.cut(bar, june(1), [("A", 3000.0), ("B", 2000.0)]).status() == 201
    expect lab.end(stay, february(5)).status() == 404
    expect lab.strike(stay) == [2, 3]
    expect lab.july_levels([2, 3]) == ["18.100994", "18.100994"]
    expect lab.crew.delete("/stays/{stay}").status() == 404
  })
}
