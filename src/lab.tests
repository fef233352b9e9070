// What the tests of the whole service share: a laboratory, whose physicist and crew call the
// routes. main.fakes starts the service for them.
import json
import sql
import time
import server/db { Schema }
import server/scenarios { Reply, TestClient, as_user, move_clock }
import server/test_db
import ./database
import ./main { admin_token, with_server, with_upgraded_server }
import ./model { Kind }

// ## Times

pub fn moment(text: Str) -> Moment { time.parse(text) else panic("that's a time") }

fn in_month(month: Str, day: Int, clock: Str) -> Moment {
  moment("{month}-{day.zero_pad(2)}T{clock}:00Z")
}

// The scene's month is March, and the others come before it.
pub fn june(day: Int, clock: Str = "00:00") -> Moment { in_month("2026-06", day, clock) }
pub fn july(day: Int, clock: Str = "00:00") -> Moment { in_month("2026-07", day, clock) }
pub fn january(day: Int, clock: Str = "00:00") -> Moment { in_month("2027-01", day, clock) }
pub fn february(day: Int, clock: Str = "00:00") -> Moment { in_month("2027-02", day, clock) }
pub fn march(day: Int, clock: Str = "00:00") -> Moment { in_month("2027-03", day, clock) }

pub fn set_clock(to: Moment) { move_clock(to - Clock.now()) }

// ## Callers and refusals

fn with_token(name: Str, token: Str) -> TestClient {
  as_user(name).with_header("authorization", "Bearer {token}")
}

pub fn admin() -> TestClient { with_token("admin", admin_token) }

pub fn sign_up(name: Str, role: Str) -> TestClient {
  id = admin()
    .post("/accounts", json.object().put("name", name).put("role", role).finish())
    .int_at("id")
  with_token(name, admin().post("/accounts/{id}/token", "").text_at("token"))
}

pub fn is_refused(reply: Reply, status: Int, code: Str) -> Bool {
  reply.status() == status and reply.text_at("code") == code
}

pub fn is_held_up_by(reply: Reply, stay: Int) -> Bool {
  is_refused(reply, 400, "in_the_past") and reply.text_at("error").starts_with("Stay {stay} ")
}

pub fn is_unknown(reply: Reply, name: Str) -> Bool {
  is_refused(reply, 400, "unknown_name") and reply.text_at("field") == name
}

// ## Opening a laboratory

pub const cavern = 1
pub const workshop = 2
pub const road = 3

pub data Lab { physicist: TestClient, crew: TestClient }

// What the physicists supply. A place's id is its position, as above.
pub data Physics { half_life: F64, places: List<(Text, F64)> }

// Its levels can be worked out by hand.
pub const ten_days = Physics {
  half_life: 10.0,
  places: [("cavern", 0.0), ("workshop", 0.25), ("road", 0.5), ("flight", 20.0)],
}

pub const cobalt_60 = Physics {
  half_life: 1925.28,
  places: [("cavern", 0.0), ("workshop", 0.25), ("road", 0.6)],
}

pub fn in_lab(physics: Physics = ten_days, scene: fn(Lab)) {
  with_server(() => scene(open_lab(physics)))
}

// Runs a scene on rows that were saved before the service started. `steps` are the migrations that
// had run by then.
pub fn on_rows(rows: [Sql], steps: [db.Step] = database.Migrations.steps, scene: fn(Lab)) {
  with_upgraded_server(steps, rows, () => scene(run_by_admin()))
}

// It has no other account, and no physics but what the database started with.
pub fn run_by_admin() -> Lab { Lab { physicist: admin(), crew: admin() } }

pub fn open_lab(physics: Physics) -> Lab {
  lab = Lab { physicist: sign_up("pia", "physicist"), crew: sign_up("carl", "crew") }
  lab.supply(physics)
  lab
}

pub fn Lab.supply(self, physics: Physics) {
  @set_half_life(physics.half_life)
  for (name, rate) in physics.places {
    expect @physicist.post("/places", new_place(name, rate)).status() == 201
  }
}

pub fn Lab.set_half_life(self, days: F64) {
  expect @physicist.put("/half-life", json.object().put("days", days).finish()).status() == 200
}

pub fn new_place(name: Str, rate: F64 = 0.0) -> Text {
  json.object().put("name", name).put("rate", rate).finish()
}

// ## Pieces, stays and cuts

pub fn new_piece(
  label: Str,
  grams: Int = 1000,
  level: F64 = 0.0,
  from: Moment = february(1),
) -> Text {
  json.object()
    .put("label", label)
    .put("grams", grams)
    .put("initial_level", level)
    .put("exists_from", from)
    .finish()
}

pub fn Lab.register(
  self,
  label: Str,
  grams: Int = 1000,
  level: F64 = 0.0,
  from: Moment = february(1),
) -> Int {
  @physicist.post("/pieces", new_piece(label, grams, level, from)).int_at("id")
}

// Registers a piece that has been in the cavern ever since it began.
pub fn Lab.store(
  self,
  label: Str,
  grams: Int = 1000,
  level: F64 = 0.0,
  from: Moment = february(1),
) -> Int {
  piece = @register(label, grams, level, from)
  expect @record(piece, :storage, cavern, from).status() == 201
  piece
}

pub fn Lab.level(self, piece: Int, at: Moment) -> Text {
  @crew.get("/pieces/{piece}?at={at}").json_at("level")
}

pub fn Lab.july_levels(self, pieces: [Int]) -> List<Text> { pieces.map(id => @level(id, july(1))) }

// With no `until`, the stay is open.
pub fn Lab.record(
  self,
  piece: Int,
  kind: Kind,
  place: Int,
  from: Moment,
  until: Moment? = none,
) -> Reply {
  var stay = json.object().put("kind", kind.name).put("place_id", place).put("starts_at", from)
  if until is some(end) { stay = stay.put("ends_at", end) }
  @crew.post("/pieces/{piece}/stays", stay.finish())
}

pub fn Lab.end(self, stay: Int, at: Moment) -> Reply {
  @crew.post("/stays/{stay}/end", json.object().put("at", at).finish())
}

// Returns the pieces that lost a stay.
pub fn Lab.strike(self, stay: Int) -> List<Int> {
  reply = @crew.delete("/stays/{stay}")
  expect reply.status() == 200
  json.decode<List<Int>>(reply.json_at("piece_ids"))
}

// Each entry of a history as its piece, its first day and its kind, as in "1@05 trip".
pub fn Lab.outline(self, piece: Int) -> List<Text> {
  history = @crew.get("/pieces/{piece}/history")
  List.filled_by(Size(history.int_at("entries.size")), i => {
    entry = "entries.{i}"
    is_gap = history.json_at("{entry}.stay") == "null"
    kind = if is_gap { "gap" } else { history.text_at("{entry}.stay.kind") }
    "{history.int_at("{entry}.piece_id")}@{history.text_at("{entry}.from")[8..10]} {kind}"
  })
}

// A cut doesn't say what id it gave a new piece's stay, so this looks in the history.
pub fn Lab.share_id(self, piece: Int) -> Int {
  history = @crew.get("/pieces/{piece}/history")
  entry = List
      .filled_by(Size(history.int_at("entries.size")), i => "entries.{i}")
      .first_where(one => history.int_at("{one}.piece_id") == piece)
    else return newest_share_id(piece)
  history.int_at("{entry}.stay.id")
}

// A piece that was cut out at this very moment has no time to show yet.
fn newest_share_id(piece: Int) -> Int {
  [[some(id)]] = test_db.rows("""
    select stay.id from stay join piece on piece.id = stay.piece_id
    where piece.id = {piece} and piece.exists_from = {Clock.now().round_down(1h)}
    """)
    else panic("a history ends with the piece's own time")
  id.to_int() else panic("an id is a number")
}

// Each piece is a label and its grams.
pub fn Lab.cut(self, piece: Int, at: Moment, into: [(Str, F64)], scrap: F64 = 0.0) -> Reply {
  portions =
    into.map(((label, grams)) => json.object().put("label", label).put("grams", grams).finish())
  body = "\{\"pieces\":[{portions.join(",")}],\"scrap_grams\":{scrap},\"at\":\"{at}\"}"
  @crew.post("/pieces/{piece}/cut", body)
}

// ## Parts

pub fn new_part(limit: F64, grams: Int = 500, on: Str = "2027-03-13") -> Text {
  json.object()
    .put("name", "shield")
    .put("grams", grams)
    .put("level_limit", limit)
    .put("installs_on", on)
    .finish()
}

pub fn Lab.add_part(self, limit: F64, grams: Int = 500, on: Str = "2027-03-13") -> Int {
  @physicist.post("/parts", new_part(limit, grams, on)).int_at("id")
}

pub fn Lab.add_plate(self) -> Int { @add_part(2.0, 1800, "2028-01-15") }

// The plate's status and its projected level.
pub fn Lab.plate(self, part: Int = 1) -> Text {
  shown = @crew.get("/parts/{part}")
  "{shown.text_at("status")} at {shown.json_at("projected_level")}"
}

pub fn Lab.assign(self, part: Int, piece: Int? = none) -> Reply {
  body = if piece is some(id) { json.object().put("piece_id", id).finish() } else { "\{}" }
  @physicist.post("/parts/{part}/assignment", body)
}

pub fn move_body(from: Str, to: Str) -> Text {
  json.object().put("from", from).put("to", to).finish()
}

pub fn Lab.move_day(self, from: Str, to: Str) -> Reply {
  @physicist.post("/parts/reschedule", move_body(from, to))
}

// Returns the parts that moved.
pub fn Lab.moved(self, from: Str, to: Str) -> List<Int> {
  reply = @move_day(from, to)
  expect reply.status() == 200
  json.decode<List<Int>>(reply.json_at("part_ids"))
}

// Each part's installation day, in order of id.
pub fn Lab.days(self) -> List<Text> {
  shown = @crew.get("/parts")
  List.filled_by(Size(shown.int_at("items.size")), i => shown.text_at("items.{i}.installs_on"))
}

// ## Visits and bookings

// An allowance's query, for an hour's drive to the workshop and a slower one back.
pub const by_road: Str = "workshop_id=2&travel_id=3&outbound_minutes=60&return_minutes=90"

// Unless a test says otherwise, it's home again at noon on the 4th.
pub data Visit {
  workshop_id: Int = workshop,
  travel_id: Int? = road,
  home_id: Int = cavern,
  leaves_at: Moment? = march(2, "06:00"),
  outbound_minutes: Int = 180,
  workshop_minutes: Int = 2880,
  return_minutes: Int = 180,
}

pub Visit is json.Json

// The same places and travel, for an allowance.
pub const as_booked: Str = "workshop_id=2&travel_id=3&outbound_minutes=180&return_minutes=180"

pub fn Lab.allowance(self, piece: Int, leaves_at: Moment) -> Int {
  @crew.get("/pieces/{piece}/visit?{as_booked}&leaves_at={leaves_at}").int_at("longest_minutes")
}

pub fn Lab.book(self, piece: Int, visit: Visit = Visit {}) -> Reply {
  @crew.put("/pieces/{piece}/booking", json.encode(visit))
}

pub fn Lab.cancel(self, piece: Int) -> Int { @crew.delete("/pieces/{piece}/booking").status() }

// The pieces whose bookings are listed.
pub fn Lab.booked(self, query: Str = "") -> List<Int> {
  shown = @crew.get("/bookings?{query}")
  List.filled_by(Size(shown.int_at("items.size")), i => shown.int_at("items.{i}.piece_id"))
}

pub fn Lab.booking_status(self) -> Text { @crew.get("/bookings").text_at("items.0.status") }

// ## Statements that go straight to the database

// Sends a statement as another program might, and returns why it's refused.
fn refusal_of(statement: sql.Statement) -> Text? {
  with db.Pool = db.new_pool(), db.Db = test_db.of_scene() {
    _ = db.execute(statement) catch e { return "{e.detail()}" }
  }

  none
}

pub fn is_saved(statement: sql.Statement) -> Bool { refusal_of(statement) is none }

// Naming the rule shows that the statement isn't refused for a slip of its own.
pub fn breaks(rule: Str, statement: sql.Statement) -> Bool {
  refusal_of(statement) is some(reason) and reason.contains(rule)
}

// ## Scenes that several files start from

// Piece 1 is a bar, which stay 1 has in the cavern. It's assigned to part 1, a plate.
pub fn Lab.assign_bar(self) -> Int {
  set_clock(march(1))
  bar = @store("bar", 5000, 0.5, january(1))
  expect @assign(@add_plate(), bar).json_at("projected_level") == "0.436226"
  bar
}

pub fn with_assigned_bar(scene: fn(Lab, Int)) {
  in_lab(cobalt_60, lab => scene(lab, lab.assign_bar()))
}

// Piece 1 is 1000 g that stay 1 has underground. It'll be down to 0.5 for either part, whose limit
// is 1. The rows are put in directly, which suits a test that's run many times.
pub const saved_bar: Sql = """
  insert into half_life (days) values (10);
  insert into place (name, rate) values ('cavern', 0), ('workshop', 0.25);
  insert into piece (label, grams, exists_from, initial_level, recorded_by)
    values ('bar', 1000, '2027-02-01Z', 8, 1);
  insert into stay (piece_id, kind, place_id, starts_at, recorded_by)
    values (1, 'storage', 1, '2027-02-01Z', 1);
  insert into part (name, grams, level_limit, installs_on)
    values ('shield', 500, 1, '2027-03-13'), ('plate', 500, 1, '2027-03-13')
  """

pub fn with_saved_bar(scene: fn(Lab)) { on_rows([saved_bar], scene) }
