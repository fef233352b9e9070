// The rules that the database keeps by itself, whatever program writes to it.
import sql
import server/db { Schema }
import server/test_db
import ./lab { Lab, breaks, february, in_lab, is_saved, on_rows }
import ./main

with main

// Piece 1 is stored by stay 1 from February 1st. On the 5th it's cut to make piece 2, of 900 g,
// which gets stay 2. Piece 3 is whole, weighs 1000 g and has no stays.
fn after_a_cut(scene: fn(Lab)) {
  in_lab(lab => {
    expect lab.cut(lab.store("bar"), february(5), [("rod", 900.0)], 100.0).status() == 201
    _ = lab.register("block")
    scene(lab)
  })
}

test "the database itself refuses lost copper, or a piece in two places" {
  after_a_cut(_ => {
    expect is_saved("update piece set label = 'old bar' where id = 1")
    expect breaks("cut_adds_up", "update piece set scrap_grams = 99 where id = 1")
    expect breaks("cut_adds_up", "update piece set grams = 901 where id = 2")
    expect breaks(
      "cut_adds_up",
      """
        insert into piece (label, grams, exists_from, parent_id, recorded_by)
        values ('extra', 0.001, '2027-02-05Z', 1, 1)
        """,
    )
    expect breaks(
      "one_place_at_a_time",
      "update stay set piece_id = 2, ends_at = null where id = 1",
    )
  })
}

test "the database itself keeps a piece joined to its parent's history" {
  after_a_cut(_ => {
    expect breaks(
      "piece_starts_at_cut",
      """
        with cut as (update piece set cut_at = '2027-02-05Z', cut_by = 1, scrap_grams = 0 where id = 3)
        insert into piece (label, grams, exists_from, parent_id, recorded_by)
        values ('late', 1000, '2027-02-06Z', 3, 1)
        """,
    )
    expect breaks("piece_is_final", "update piece set cut_at = '2027-02-06Z' where id = 1")
    expect breaks("piece_is_final", "update piece set exists_from = '2027-02-04Z' where id = 2")
    expect breaks("piece_is_final", "update piece set initial_level = 1 where id = 3")
    expect breaks("piece_is_final", "update piece set grams = 1001 where id = 3")

    expect is_saved(
      "update piece set cut_at = '2027-02-05Z', cut_by = 1, scrap_grams = 1000 where id = 3"
    )
    expect breaks(
      "piece_is_final",
      "update piece set cut_at = null, cut_by = null, scrap_grams = null where id = 3",
    )
  })
}

test "the database itself keeps a stay within its piece's life" {
  after_a_cut(_ => {
    expect breaks(
      "stay_in_life",
      "update stay set starts_at = starts_at - interval '1 us' where id = 2",
    )
    expect breaks(
      "stay_in_life",
      "update stay set ends_at = ends_at + interval '1 us' where id = 1",
    )
    expect breaks("stay_in_life", "update stay set ends_at = null where id = 1")
    expect breaks(
      "stay_in_life",
      "update piece set cut_at = '2027-02-09Z', cut_by = 1, scrap_grams = 900 where id = 2",
    )

    expect breaks("stay_check", "update stay set ends_at = '2027-02-04Z' where id = 2")
    expect breaks("only_a_cut_empties_a_stay", "update stay set ends_at = starts_at where id = 2")

    // What's been struck out doesn't count, and so can't be brought back.
    expect is_saved("update stay set ends_at = null, struck_by = 1")
    expect breaks("stay_in_life", "update stay set struck_by = null where id = 1")
  })
}

test "the database itself refuses to strike out a stay and keep what a cut passed on from it" {
  after_a_cut(_ => {
    rule = "share_is_struck_with_its_source"
    expect breaks(rule, "update stay set struck_by = 1 where id = 1")
    expect is_saved("update stay set struck_by = 1")
    expect breaks(rule, "update stay set struck_by = null where id = 2")
  })
}

test "the database itself keeps a part to one whole piece of its own, that's heavy enough" {
  after_a_cut(lab => {
    for grams in [900, 901, 1] { _ = lab.add_part(1.0, grams) }
    expect breaks("assigned_piece_is_whole", "insert into assignment values (1, 1, 1)")
    expect breaks("assigned_piece_is_heavy_enough", "insert into assignment values (2, 2, 1)")
    expect is_saved("insert into assignment values (1, 2, 1)")

    expect breaks("assignment_piece_id_key", "insert into assignment values (3, 2, 1)")
    expect breaks("assignment_pkey", "insert into assignment values (1, 3, 1)")
    expect breaks("assigned_piece_is_heavy_enough", "update part set grams = 900.001 where id = 1")

    expect is_saved("insert into assignment values (2, 3, 1)")
    expect breaks(
      "assigned_piece_is_whole",
      "update piece set cut_at = '2027-02-05Z', cut_by = 1, scrap_grams = 1000 where id = 3",
    )
  })
}

test "the database itself keeps a booking to a whole piece" {
  after_a_cut(lab => {
    _ = lab.book(3)
    expect breaks("booked_piece_is_whole", "update booking set piece_id = 1")
    expect breaks(
      "booked_piece_is_whole",
      "update piece set cut_at = '2027-02-05Z', cut_by = 1, scrap_grams = 1000 where id = 3",
    )
  })
}

test "the database itself refuses an assigned piece that's booked home too late" {
  after_a_cut(lab => {
    rule = "assigned_piece_is_home_in_time"
    _ = lab.add_part(1.0, on: "2027-03-04")
    _ = lab.book(2)
    expect breaks(rule, "insert into assignment values (1, 2, 1)")
    expect is_saved("update booking set workshop_minutes = 2160")
    expect is_saved("insert into assignment values (1, 2, 1)")

    expect breaks(rule, "update booking set leaves_at = leaves_at + interval '1 us'")
    expect breaks(rule, "update part set installs_on = '2027-03-03'")
    expect is_saved("delete from booking")
    expect breaks(rule, "insert into booking values (2, 2, 3, 1, '2027-03-04Z', 0, 0, 1, 1)")
  })
}

test "the database itself keeps the first admin from having a stored token, and ends an old one" {
  steps_before_the_rule = Migrations.steps[..16]
  old_rows: Sql = """
    update account set token_hash = 'old';
    insert into account (name, role, token_hash) values ('ada', 'admin', 'kept')
    """
  on_rows([old_rows], steps_before_the_rule, _ => {
    expect test_db.rows("select name from account where token_hash is not null") == [["ada"]]
    expect breaks("first_admin_has_no_token", "update account set token_hash = 'new' where id = 1")
  })
}
