// The tables, and the rules that the database keeps about them.
import server/db
import server/db_rules
import server/idempotency_sql

pub type Migrations {}

// At startup the server runs any of these that it hasn't run before. To change a table, add a step
// at the end, and never edit one that has run.
pub Migrations is db.Schema {
  steps = [
    // Another app has another id, so neither starts on the other's database. Only change it if you
    // copy this project to begin a new app.
    db.app_id("2c5da606359efd5d"),
    idempotency_sql.create_table,
    db.step(
      "create_account",
      """
        create table account (
          id bigserial primary key,
          name text not null,
          role text not null,
          token_hash bytea unique);
        insert into account (name, role) values ('admin', 'admin')
        """,
    ),
    db.step(
      "create_place",
      """
        create table place (
          id bigserial primary key,
          name text not null unique,
          rate numeric(15, 9) not null check (rate between 0 and 100000))
        """,
    ),
    db.step(
      "create_half_life",
      """
        create table half_life (
          is_only_row boolean primary key default true check (is_only_row),
          days numeric(13, 3) not null check (days > 0 and days <= 1000000000))
        """,
    ),
    db.step(
      "create_piece",
      """
        create table piece (
          id bigserial primary key,
          label text not null unique,
          grams numeric(13, 3) not null check (grams > 0),
          exists_from timestamptz not null,
          initial_level numeric(16, 6) not null check (initial_level >= 0),
          recorded_by bigint not null references account)
        """,
    ),
    // The exclusion compares piece ids as ranges, which needs no extension.
    db.step(
      "create_stay",
      """
        create table stay (
          id bigserial primary key,
          piece_id bigint not null references piece,
          kind text not null,
          place_id bigint not null references place,
          starts_at timestamptz not null,
          ends_at timestamptz check (ends_at > starts_at),
          recorded_by bigint not null references account,
          struck_by bigint references account,
          constraint one_place_at_a_time exclude using gist (
            int8range(piece_id, piece_id, '[]') with &&,
            tstzrange(starts_at, ends_at) with &&) where (struck_by is null));
        create index stay_by_piece on stay (piece_id, starts_at)
        """,
    ),
    // A label is free again once its piece is cut, so what's left after machining can keep it.
    db.step(
      "add_cuts",
      """
        alter table piece
          add parent_id bigint references piece,
          add cut_at timestamptz,
          add cut_by bigint references account,
          add scrap_grams numeric(13, 3) check (scrap_grams >= 0),
          alter initial_level drop not null,
          drop constraint piece_label_key,
          add constraint has_one_origin check (num_nonnulls(initial_level, parent_id) = 1),
          add constraint parent_comes_first check (parent_id < id),
          add constraint cut_is_whole check (num_nonnulls(cut_at, cut_by, scrap_grams) in (0, 3)),
          add constraint cut_in_life check (cut_at >= exists_from);
        create unique index label_in_use on piece (label) where cut_at is null;
        create index piece_by_label on piece (label, id);
        create index piece_by_parent on piece (parent_id)
        """,
    ),
    db_rules.always(
      "cut_adds_up",
      "piece",
      """
        coalesce(scrap_grams, 0)
          + (select coalesce(sum(child.grams), 0) from piece child where child.parent_id = piece.id)
          = case when cut_at is null then 0 else grams end
        """,
    ),
    db_rules.on_insert(
      "piece_starts_at_cut",
      "piece",
      """
        new.parent_id is null or exists (
          select 1 from piece parent
          where parent.id = new.parent_id and parent.cut_at = new.exists_from)
        """,
    ),
    db.step(
      "create_part",
      """
        create table part (
          id bigserial primary key,
          name text not null,
          grams numeric(13, 3) not null check (grams > 0),
          level_limit numeric(16, 6) not null check (level_limit >= 0),
          installs_on date not null)
        """,
    ),
    db.step(
      "create_assignment",
      """
        create table assignment (
          part_id bigint primary key references part,
          piece_id bigint not null unique references piece,
          assigned_by bigint not null references account)
        """,
    ),
    db_rules.always(
      "assigned_piece_is_whole",
      "assignment",
      "exists (select 1 from piece where piece.id = assignment.piece_id and piece.cut_at is null)",
    ),
    db_rules.always(
      "assigned_piece_is_heavy_enough",
      "assignment",
      """
        (select grams from piece where piece.id = assignment.piece_id)
          >= (select grams from part where part.id = assignment.part_id)
        """,
    ),
    // A stay outside its piece's life would be shown as recorded, and count for nothing.
    db_rules.always(
      "stay_in_life",
      "stay",
      """
        struck_by is not null or exists (
          select 1 from piece
          where piece.id = stay.piece_id and piece.exists_from <= stay.starts_at
            and (piece.cut_at is null or stay.ends_at <= piece.cut_at))
        """,
    ),
    // `piece_starts_at_cut` only looks at a new piece. This keeps it joined to its parent's
    // history.
    db_rules.on_update(
      "piece_is_final",
      "piece",
      """
        new.grams = old.grams
          and new.exists_from = old.exists_from
          and new.initial_level is not distinct from old.initial_level
          and new.parent_id is not distinct from old.parent_id
          and (old.cut_at is null or new.cut_at = old.cut_at)
        """,
    ),
    // The first admin signs in by ADMIN_TOKEN alone, so that changing it shuts out whoever had it.
    db.step(
      "first_admin_has_no_token",
      """
        update account set token_hash = null where id = 1;
        alter table account
          add constraint first_admin_has_no_token check (id <> 1 or token_hash is null)
        """,
    ),
    // A new piece's share of a stay says which stay the cut passed it on from. An older build would
    // leave that out, so it mustn't start.
    db.step(
      "add_shares",
      """
        alter table stay
          add passed_from bigint references stay,
          drop constraint stay_check,
          add constraint stay_check check (ends_at >= starts_at);
        create index stay_by_source on stay (passed_from, struck_by)
        """,
    ).block_rollback(),
    db_rules.always(
      "only_a_cut_empties_a_stay",
      "stay",
      """
        ends_at is distinct from starts_at
          or exists (select 1 from piece where piece.id = stay.piece_id and piece.cut_at = stay.ends_at)
        """,
    ),
    // The next three steps find the shares of earlier cuts, as README.md says. One that came at a
    // stay's first moment marked the stay as struck, where it would now leave it empty.
    db.step(
      "empty_stays_that_cuts_struck",
      """
        update stay set struck_by = null, ends_at = starts_at
        from piece
        where piece.id = stay.piece_id
          and (stay.starts_at, stay.struck_by) = (piece.cut_at, piece.cut_by)
          and exists (
            select 1 from piece child join stay share on share.piece_id = child.id
            where child.parent_id = piece.id
              and (share.starts_at, share.kind, share.place_id) = (piece.cut_at, stay.kind, stay.place_id))
          and not exists (
            select 1 from stay newer
            where newer.piece_id = piece.id and newer.starts_at = piece.cut_at and newer.id > stay.id)
          and not exists (
            select 1 from stay earlier
            where earlier.piece_id = piece.id and earlier.struck_by is null
              and (earlier.ends_at, earlier.kind, earlier.place_id) = (piece.cut_at, stay.kind, stay.place_id))
        """,
    ),
    // Of several that end at the cut, it's the one that stands, or else the last before the share.
    db.step(
      "find_earlier_shares",
      """
        update stay share set passed_from = (
          select source.id from stay source
          where source.piece_id = piece.parent_id
            and (source.ends_at, source.kind, source.place_id) = (share.starts_at, share.kind, share.place_id)
          order by source.struck_by is not null, source.id > share.id, source.id desc
          limit 1)
        from piece
        where piece.id = share.piece_id and piece.parent_id is not null
          and share.starts_at = piece.exists_from
        """,
    ),
    // A share that outlived its source goes with the nearest stay above it that still stands.
    db.step(
      "pass_over_struck_sources",
      """
        update stay share set passed_from = source.passed_from
        from stay source
        where source.id = share.passed_from and source.struck_by is not null
        """,
    ).repeat_until_done(),
    db_rules.always(
      "share_is_struck_with_its_source",
      "stay",
      """
        struck_by is not null or passed_from is null or exists (
          select 1 from stay source where source.id = stay.passed_from and source.struck_by is null)
        """,
    ),
    // An older build would assign and cut pieces with no regard to their bookings, so it mustn't
    // start.
    db.step(
      "create_booking",
      """
        create table booking (
          piece_id bigint primary key references piece,
          workshop_id bigint not null references place,
          travel_id bigint references place,
          home_id bigint not null references place,
          leaves_at timestamptz not null,
          outbound_minutes bigint not null check (outbound_minutes between 0 and 1000000000),
          workshop_minutes bigint not null check (workshop_minutes between 0 and 1000000000),
          return_minutes bigint not null check (return_minutes between 0 and 1000000000),
          booked_by bigint not null references account)
        """,
    ).block_rollback(),
    db_rules.always(
      "booked_piece_is_whole",
      "booking",
      "exists (select 1 from piece where piece.id = booking.piece_id and piece.cut_at is null)",
    ),
    db_rules.always(
      "assigned_piece_is_home_in_time",
      "assignment",
      """
        not exists (
          select 1 from booking, part
          where booking.piece_id = assignment.piece_id and part.id = assignment.part_id
            and booking.leaves_at + interval '1 minute'
                * (booking.outbound_minutes + booking.workshop_minutes + booking.return_minutes)
              > timezone('UTC', part.installs_on::timestamp))
        """,
    ),
    // Filtering bookings by status looks up each one's open stay.
    db.step(
      "index_open_stays",
      """
        create index concurrently if not exists open_stay_by_piece on stay (piece_id)
        where ends_at is null and struck_by is null
        """,
    ),
  ]
}
