// The blanks that a piece's label and a place's name can't have, in every body that takes one.
import json
import sql
import server/scenarios { Reply }
import ./lab {
  Visit, admin, cavern, february, new_part, new_piece, new_place, on_rows, with_assigned_bar,
  with_saved_bar, workshop,
}
import ./main

with main

fn expect_answer(reply: Reply, field: Str, is_accepted: Bool) {
  if is_accepted {
    expect reply.status() is 200 | 201
  } else {
    expect reply.status() == 400 and reply.text_at("field") == field
  }
}

test "a stray space can't make a second piece or place that looks like the first" {
  with_assigned_bar((lab, bar) => {
    for label in ["rod ", " rod", " ", "rod\n"] {
      expect lab.physicist.post("/pieces", new_piece(label)).status() == 400
    }

    expect lab.physicist.post("/pieces", new_piece("rod 7")).status() == 201
    expect lab.cut(bar, february(2), [("A ", 5000.0)]).status() == 400
    expect lab.crew.get("/pieces/{bar}").json_at("cut_at") == "null"
    expect lab.physicist.post("/places", new_place("cavern ")).status() == 400
    expect lab.physicist.put("/places/{workshop}", new_place("cavern ")).status() == 400
  })
}

// Parts and accounts aren't told apart by their names, so theirs may be anything.
test "every body takes a label or a place's name exactly when neither end of it is blank" {
  (blanks, others) = ([" ", "\t", "\n", "\r", "\r\n"], ["", "7", "é"])
  (first, last) = (each(blanks.list() + others), each(blanks.list() + others))
  middle = each("", "a \t\nb")
  name = "{first}{middle}{last}"
  is_fit = not name.is_empty()
    and blanks.all(blank => not name.starts_with(blank) and not name.ends_with(blank))
  with_saved_bar(lab => {
    expect_answer(
      lab.cut(1, february(2), [("rod", 500.0), (name, 500.0)]),
      "pieces[1].label",
      is_fit,
    )
    if is_fit { expect lab.cut(3, february(2), [], 500.0).status() == 201 }
    expect_answer(lab.physicist.post("/pieces", new_piece(name)), "label", is_fit)
    expect_answer(lab.physicist.put("/places/2", new_place(name)), "name", is_fit)
    expect lab.physicist.put("/places/2", new_place("workshop")).status() == 200
    expect_answer(lab.physicist.post("/places", new_place(name)), "name", is_fit)

    part = new_part(1.0).replace(`"shield"`, json.quote(name))
    expect_answer(lab.physicist.post("/parts", part), "name", not name.is_empty())
    account = json.object().put("name", name).put("role", "crew").finish()
    expect_answer(admin().post("/accounts", account), "name", not name.is_empty())
  })
}

test "a piece and a place that were recorded with a stray space can still be found and used" {
  old_rows: Sql = """
    insert into half_life (days) values (10);
    insert into place (name, rate) values ('cavern ', 0);
    insert into piece (label, grams, exists_from, initial_level, recorded_by)
      values ('old ', 1000, '2027-02-01Z', 8, 1)
    """
  on_rows([old_rows], lab => {
    expect lab.crew.get("/pieces?label=old%20").text_at("items.0.label") == "old "
    expect lab.crew.get("/places").text_at("items.0.name") == "cavern "
    expect lab.record(1, :storage, cavern, february(1)).status() == 201
    expect lab.book(1, Visit { workshop_id: cavern, travel_id: none }).text_at("label") == "old "
    expect lab.cut(1, february(2), [("old", 1000.0)]).text_at("pieces.0.label") == "old"
  })
}
