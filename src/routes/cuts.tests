import ../lab { cavern, february, in_lab, is_refused, new_piece, road, workshop }
import ../main

with main

test "a cut has to account for every milligram, and happens once" {
  in_lab(lab => {
    bar = lab.register("bar")
    for scrap in [0.0, 0.699, 0.701] {
      expect is_refused(
        lab.cut(bar, february(5), [("a", 999.1), ("b", 0.2)], scrap),
        409,
        "weight_mismatch",
      )
    }

    expect lab.cut(bar, february(5), [("a", 1001.0)], -1.0).status() == 400
    expect lab.cut(bar, february(5), [("a", 1000.0), ("b", 0.0)]).status() == 400
    expect lab.cut(bar, february(5), [("a", 999.1), ("b", 0.2)], 0.7).int_at("pieces.1.parent_id")
      == bar
    expect is_refused(lab.cut(bar, february(6), [("c", 1000.0)]), 409, "already_cut")
    expect lab.crew.get("/pieces/{bar}").json_at("scrap_grams") == "0.700"
    expect lab.crew.get("/pieces?is_cut=false").int_at("items.size") == 2
  })
}

test "cut pieces inherit the whole history, even what's added to it afterward" {
  in_lab(lab => {
    bar = lab.register("bar", level: 8.0)
    _ = lab.record(bar, :machining, workshop, february(6))
    rod = lab.cut(bar, february(8), [("rod", 600.0), ("block", 400.0)]).int_at("pieces.0.id")
    pin = lab.cut(rod, february(9), [("pin", 100.0)], 500.0).int_at("pieces.0.id")
    expect lab.outline(pin) == ["1@01 gap", "1@06 machining", "2@08 machining", "4@09 machining"]

    expect is_refused(lab.record(bar, :trip, road, february(20), february(21)), 409, "outside_life")
    expect is_refused(lab.record(bar, :trip, road, february(20)), 409, "outside_life")
    expect lab.record(bar, :machining, workshop, february(1), february(6)).status() == 201
    expect lab.level(pin, february(1)) == "8.000000" and lab.level(pin, february(11)) == "5.803369"
    expect lab.level(bar, february(11)) == "null"
  })
}

test "a cut that's recorded late passes on the rest of the stay that it fell in" {
  in_lab(lab => {
    bar = lab.register("bar")
    _ = lab.record(bar, :storage, cavern, february(1), february(3))
    _ = lab.record(bar, :machining, workshop, february(3), february(9))
    expect is_refused(lab.cut(bar, february(2), [("rod", 1000.0)]), 409, "later_stay")
    rod = lab.cut(bar, february(3), [("rod", 1000.0)]).int_at("pieces.0.id")
    expect lab.outline(rod) == ["1@01 storage", "{rod}@03 machining", "{rod}@09 gap"]
    expect is_refused(lab.cut(rod, february(2), [("pin", 1000.0)]), 409, "outside_life")
  })
}

test "a machined piece may keep its label, and a scrapped one frees it" {
  in_lab(lab => {
    (bar, rod) = (lab.register("bar"), lab.register("rod"))
    expect is_refused(lab.cut(bar, february(2), [("rod", 1000.0)]), 409, "label_taken")
    expect is_refused(lab.cut(bar, february(2), [("a", 500.0), ("a", 500.0)]), 409, "label_taken")
    expect lab.cut(bar, february(2), [("bar", 990.0)], 10.0).status() == 201
    expect lab.cut(rod, february(2), [], 1000.0).int_at("pieces.size") == 0
    expect lab.physicist.post("/pieces", new_piece("rod")).status() == 201
  })
}

test "a cut is saved whole or not at all, whatever crashes" {
  in_lab(lab => {
    bar = lab.register("bar")
    _ = lab.record(bar, :storage, cavern, february(1))
    _ = simulate(only: [:crash, :lost_reply], () => lab.cut(bar, february(2), [
      ("a", 600.0),
      ("b", 400.0),
    ]))
    expect lab.cut(bar, february(2), [("a", 600.0), ("b", 400.0)]).status() is 201 | 409

    in_stock = lab.crew.get("/pieces?is_cut=false")
    expect in_stock.int_at("items.size") == 2
    expect in_stock.json_at("items.1.level") == "0.000000"
  })
}
