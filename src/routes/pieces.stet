// Physicists register copper as it arrives, and anyone can look up its level.
import error
import json { Json }
import server/db { Page, Tx }
import server/http { Created }
import server/owned
import server/row
import server/row_ids { Id }
import server/verbs { Verbs }
import ../access { Crew, Physicist, Pieces }
import ../checks
import ../piece { Piece }
import ../records
import ../stock { Stock }
import ../units { Grams, Label, Level, StatedLevel, StatedTime, Weight }

pub fn add_routes(edit router: http.Router<Text>) {
  router.change("POST /pieces", register_piece)
  router.query("GET /pieces", list_pieces)
  router.query("GET /pieces/:id", show_piece)
}

pub data PieceView {
  id: Id<Pieces>,
  label: Text,
  grams: Weight,
  exists_from: Moment,
  parent_id: Int?,
  cut_at: Moment?,
  scrap_grams: Grams?,
  recorded_by: Int,
  level: Level?,
  level_at: Moment,
}

pub PieceView is Json { writes_null = true }

pub fn view(loaded: Stock, id: Int, at: Moment) -> PieceView {
  piece = loaded.life(id).piece
  PieceView {
    id: Id<Pieces>(id),
    label: piece.label,
    grams: piece.grams,
    exists_from: piece.exists_from,
    parent_id: piece.parent_id,
    cut_at: piece.cut_at,
    scrap_grams: piece.scrap_grams,
    recorded_by: piece.recorded_by,
    level: loaded.level_at(id, at),
    level_at: at,
  }
}

// The level has no default, since taking unknown copper for clean would spoil a detector.
data NewPiece is Json {
  label: Label,
  grams: Weight,
  initial_level: StatedLevel,
  exists_from: StatedTime?,
}

fn register_piece(physicist: Physicist, edit tx: Tx, new: NewPiece) -> Created<PieceView> {
  exists_from = checks.time_of_event(new.exists_from)
  check_labels_are_free(edit tx, [new.label])
  (rows, by) = (access.pieces_for(physicist), access.account_id(physicist))
  id = row.required(tx.execute_one<Int>("""
    insert into {rows} (label, grams, exists_from, initial_level, recorded_by)
    values ({new.label}, {new.grams}, {exists_from}, {new.initial_level}, {by})
    on conflict do nothing returning id
    """))
  now = Clock.now()
  Created(view(records.load_stock(edit tx, [id], now), id, now))
}

// Insert the pieces with `on conflict do nothing`. If a label was taken by a request that this
// couldn't yet see, Postgres then has the transaction run again, where it would reject the row.
pub fn check_labels_are_free(edit tx: Tx, labels: [Text]) {
  holder = tx.one<Int>(
    "select id from {access.pieces()} where label = any({labels}) and cut_at is null limit 1"
  )
  if holder is not none or Set.of(labels).size < labels.size {
    fail error.conflict("Another piece has that label.", code: "label_taken")
  }
}

// queries.stet lets in these records' fields, and would refuse those of one that it doesn't list.
pub data When { at: StatedTime? = none }
pub When is http.Query

pub data Filter { label: Text? = none, is_cut: Bool? = none }
pub Filter is http.Query

fn show_piece(_: Crew, edit tx: Tx, id: Int, when: When) -> PieceView {
  _ = records.load_piece(edit tx, id)
  now = Clock.now()
  view(records.load_stock(edit tx, [id], now), id, when.at else now)
}

fn list_pieces(
  _: Crew,
  edit tx: Tx,
  filter: Filter,
  when: When,
  paging: owned.Wanted<100>,
) -> Page<PieceView> {
  var rows = access.pieces()
  if filter.label is some(label) { rows = rows.where("label = {label}") }
  if filter.is_cut is some(is_cut) { rows = rows.where("(cut_at is not null) = {is_cut}") }
  page = tx.page<Piece>(rows, "id", paging.page())

  now = Clock.now()
  loaded = records.load_stock_if_any_pieces(edit tx, page.items.map(piece => piece.id), now)
    else return Page { items: [], next: none }
  at = when.at else now
  Page { items: page.items.map(piece => view(loaded, piece.id, at)), next: page.next }
}
