// What the migrations make of cuts from before shares were recorded.
import sql
import server/db { Schema }
import ./database
import ./lab { Lab, july, on_rows }
import ./main

with main

// The rows of `after_two_cuts`, in the stays' tests, as the build of that time saved them.
const earlier_cuts: Sql = """
  insert into half_life (days) values (1925.28);
  insert into place (name, rate) values ('cavern', 0), ('workshop', 0.25), ('road', 0.6);
  insert into piece
      (label, grams, exists_from, initial_level, parent_id, cut_at, cut_by, scrap_grams, recorded_by)
    values
      ('bar', 5000, '2026-06-01Z', 0.2, null, '2026-06-02Z', 1, 0, 1),
      ('A', 3000, '2026-06-02Z', null, 1, '2026-06-03Z', 1, 0, 1),
      ('B', 2000, '2026-06-02Z', null, 1, null, null, null, 1),
      ('C', 1000, '2026-06-03Z', null, 2, null, null, null, 1),
      ('D', 2000, '2026-06-03Z', null, 2, null, null, null, 1);
  insert into stay (piece_id, kind, place_id, starts_at, ends_at, recorded_by)
    select id, 'storage', 1, exists_from, cut_at, 1 from piece order by id
  """

fn after_upgrade(changes: [Sql], scene: fn(Lab)) {
  on_rows([earlier_cuts] + changes, database.Migrations.steps[..17], scene)
}

test "an upgrade changes no level, and a strike then reaches the shares of earlier cuts" {
  after_upgrade([], lab => {
    expect lab.july_levels([3, 4, 5]) == ["0.197852", "0.197852", "0.197852"]
    expect lab.strike(1) == [1, 2, 3, 4, 5]
    expect lab.july_levels([3, 4, 5]) == ["18.100994", "18.100994", "18.100994"]
  })
}

test "an earlier stay isn't a share if it starts after the cut, or its kind or place differs" {
  changes: Sql = """
    update stay set starts_at = starts_at + interval '1 us' where id = 3;
    update stay set kind = 'machining' where id = 4;
    update stay set place_id = 2 where id = 5
    """
  after_upgrade([changes], lab => { expect lab.strike(1) == [1, 2] })
}

test "an earlier stay isn't a share if the parent's ended before the cut" {
  after_upgrade(["update stay set ends_at = ends_at - interval '1 us' where id = 2"], lab => {
    expect lab.strike(1) == [1, 2, 3]
  })
}

test "an upgrade leaves the shares of a stay that was already struck out" {
  after_upgrade(["update stay set struck_by = 1 where id = 1"], lab => {
    expect lab.july_levels([3, 4, 5]) == ["0.791513", "0.791513", "0.791513"]
    expect lab.crew.delete("/stays/1").status() == 404
    expect lab.strike(2) == [2, 4, 5] and lab.strike(3) == [3]
  })
}

test "a strike reaches past a share that was struck out before the upgrade" {
  after_upgrade(["update stay set struck_by = 1 where id = 2"], lab => {
    expect lab.strike(1) == [1, 3, 4, 5]
  })
}

test "an earlier share goes with the parent's stay that stands, if that was recorded again" {
  changes: Sql = """
    update stay set struck_by = 1 where id = 1;
    insert into stay (piece_id, kind, place_id, starts_at, ends_at, recorded_by)
      values (1, 'storage', 1, '2026-06-01 12:00Z', '2026-06-02Z', 1)
    """
  after_upgrade([changes], lab => { expect lab.strike(6) == [1, 2, 3, 4, 5] })
}

// B is cut as it begins, into piece 6, and so is that, into 7. Each cut strikes its piece's stay.
const cuts_at_once: Sql = """
  update stay set struck_by = 1 where id = 3;
  with cut as (update piece set cut_at = exists_from, cut_by = 1, scrap_grams = 0 where id = 3)
  insert into piece (label, grams, exists_from, parent_id, cut_at, cut_by, scrap_grams, recorded_by)
    values
      ('E', 2000, '2026-06-02Z', 3, '2026-06-02Z', 1, 0, 1),
      ('F', 2000, '2026-06-02Z', 6, null, null, null, 1);
  insert into stay (piece_id, kind, place_id, starts_at, recorded_by, struck_by)
    values (6, 'storage', 1, '2026-06-02Z', 1, 1), (7, 'storage', 1, '2026-06-02Z', 1, null)
  """

test "a strike reaches the shares of earlier cuts that came at a stay's first moment" {
  stay = each(1, 3, 6)
  after_upgrade([cuts_at_once], lab => {
    expect lab.level(7, july(1)) == "0.197852"
    expect lab.strike(stay) == if stay == 1 { [1, 2, 4, 5, 7] } else { [7] }
    expect lab.level(7, july(1)) == if stay == 1 { "18.100994" } else { "17.507333" }
  })
}

test "if two like stays meet at an earlier cut, its shares go with the one that ends there" {
  second: Sql = """
    insert into stay (piece_id, kind, place_id, starts_at, recorded_by, struck_by)
      values (1, 'storage', 1, '2026-06-02Z', 1, 1)
    """
  after_upgrade([second], lab => {
    expect lab.crew.delete("/stays/6").status() == 404
    expect lab.strike(1) == [1, 2, 3, 4, 5]
  })
}
