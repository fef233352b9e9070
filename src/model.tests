// A plain model of the laboratory, which trial.tests compares the service with. It's written from
// SPEC.md and NOTES.md, and uses none of the service's code. It looks up where a piece is for each
// hour, and steps through the decay. Hour 0 begins February 1st, and a piece is known by its index.

pub const never_ends = 1_000_000

pub type Kind = trip | storage | machining

// `id` is the service's. `record` is the id of the stay that a crew recorded, which is another if
// this is what a cut passed on.
pub data Stay { kind: Kind, place: Int, from: Int, until: Int, id: Int = 0, record: Int = 0 }

// It has no time left if its piece was cut at its first moment.
pub fn Stay.is_empty(self) -> Bool { @from == @until }

// Its times are in hours.
pub data Booking {
  workshop: Int,
  travel: Int?,
  home: Int,
  leaves: Int,
  outbound: Int,
  work: Int,
  back: Int,
}

pub fn Booking.departs(self) -> Int { @leaves + @outbound + @work }
pub fn Booking.home_by(self) -> Int { @departs() + @back }

fn Booking.place_at(self, hour: Int) -> Int? {
  if hour >= @home_by() { return @home }
  if @leaves + @outbound <= hour < @departs() { @workshop } else { @travel }
}

pub data Piece {
  id: Int,
  milligrams: Int,
  from: Int,
  level: Int = 0,
  parent: Int? = none,
  cut_at: Int? = none,
  stays: List<Stay> = [],
  booking: Booking? = none,
}

// `morning` is the hour that begins its installation day.
pub data Part { grams: Int, limit: F64, morning: Int, piece: Int? = none }

pub data Model {
  now: Int,
  half_life: F64,
  rates: List<F64>,
  pieces: List<Piece> = [],
  parts: List<Part> = [],
}

// The codes of the rules that a request breaks. The service may name any one of them.
pub fn broken(rules: [(Bool, Text)]) -> List<Text> {
  rules.filter(rule => rule.0).map(rule => rule.1)
}

// ## Levels

pub fn Model.place_at(self, index: Int, hour: Int) -> Int? {
  piece = @pieces[index]
  if piece.parent is some(parent) and hour < piece.from { return @place_at(parent, hour) }
  if piece.booking is some(booking)
      and hour >= max(@now, booking.leaves)
      and @status(index, booking) != "overdue" {
    return booking.place_at(hour)
  }

  @recorded_place_at(index, hour)
}

pub fn Model.recorded_place_at(self, index: Int, hour: Int) -> Int? {
  @pieces[index].stays.first_where(stay => stay.from <= hour < stay.until)?.place
}

pub fn Model.rate(self, place: Int?) -> F64 {
  if place is some(id) { return @rates[id - 1] }

  var worst = 0.0
  for rate in @rates { worst = max(worst, rate) }
  worst
}

// One step of the Runge-Kutta method, of an hour at most.
fn Model.step(self, level: F64, place: Int?, minutes: Int) -> F64 {
  (rate, decay, days) = (@rate(place), 0.6931471805599453 / @half_life, F64(minutes) / 1440.0)
  a = rate - decay * level
  b = rate - decay * (level + a * days / 2.0)
  c = rate - decay * (level + b * days / 2.0)
  d = rate - decay * (level + c * days)
  level + (a + 2.0 * b + 2.0 * c + d) * days / 6.0
}

pub fn Model.first_ancestor(self, index: Int) -> Piece {
  if @pieces[index].parent is some(parent) { @first_ancestor(parent) } else { @pieces[index] }
}

// The highest level on any hour from `from` to `until`, or none if the copper has no history yet.
pub fn Model.highest(self, index: Int, from: Int, until: Int) -> F64? {
  origin = @first_ancestor(index)
  var level = F64(origin.level), highest: F64? = none
  for hour in origin.from..=until {
    if hour >= from { highest = max(highest else level, level) }
    level = @step(level, @place_at(index, hour), 60)
  }

  highest
}

pub fn Model.level(self, index: Int, hour: Int) -> F64? {
  if hour > (@pieces[index].cut_at else never_ends) { none } else { @highest(index, hour, hour) }
}

// ## Parts

pub fn Model.projected(self, index: Int, part: Part) -> F64 {
  @highest(index, part.morning, part.morning + 24) else panic("it began before the day ended")
}

pub fn Model.misfits(self, index: Int, part: Part) -> List<Text> {
  if @pieces[index].from >= part.morning + 24 { return ["too_late"] }
  broken([
    (@pieces[index].cut_at is not none, "already_cut"),
    (@pieces[index].milligrams < part.grams * 1000, "too_light"),
    (@pieces[index].booking is some(booking) and booking.home_by() > part.morning, "away"),
    (@projected(index, part) > part.limit, "over_limit"),
  ])
}

pub fn Model.part_of(self, index: Int) -> Int? { @parts.find_where(part => part.piece == index) }

// The free pieces, from `first` on, that a part may be given. There's only more than one if their
// levels differ by less than the service's rounding.
pub fn Model.best_for(self, part: Part, first: Int = 0) -> List<Int> {
  fitting = List
    .filled_by(@pieces.size, i => i)
    .filter(i => i >= first and @part_of(i) is none and @misfits(i, part).is_empty())
    .map(i => (i, @projected(i, part), @pieces[i].milligrams))
  fitting
    .filter(((i, level, weight)) => fitting.all(((j, other_level, other_weight)) => {
      if level == other_level {
        (weight, i) <= (other_weight, j)
      } else {
        level < other_level + 1e-6
      }
    }))
    .map(one => one.0)
}

// The days are the hours that begin them. It gives just the first rule that's broken.
pub fn Model.move_refusals(self, from: Int, to: Int) -> List<Text> {
  moving = @parts.filter(part => part.morning == from)
  var refusals = broken([
    (from == to, "same_day"),
    (@now >= to + 24, "too_late"),
    (moving.is_empty(), "no_parts"),
  ])
  for part in moving {
    if part.piece is some(index) { refusals += @misfits(index, Part { ..part, morning: to }) }
  }

  refusals.first_items(1)
}

// Returns the ids of the parts that moved.
pub fn Model.move_day(edit self, from: Int, to: Int) -> List<Int> {
  var ids = List<Int>()
  for index, edit part in @parts {
    if part.morning != from { continue }
    part.morning = to
    ids.push(index + 1)
  }

  ids
}

// ## Stays and cuts

pub fn Model.stay_refusals(self, index: Int, new: Stay) -> List<Text> {
  piece = @pieces[index]
  broken([
    (new.until <= new.from, "ends_too_soon"),
    (new.from < piece.from or new.until > (piece.cut_at else never_ends), "outside_life"),
    (piece.stays.any(stay => max(stay.from, new.from) < min(stay.until, new.until)), "overlap"),
  ])
}

pub fn Model.record(edit self, index: Int, stay: Stay) {
  edit piece = @pieces[index]
  piece.stays.push(stay)
  if piece.booking is some(booking)
      and stay.until == never_ends
      and stay.place == booking.home
      and stay.from > booking.leaves {
    piece.booking = none
  }
}

pub fn Model.cut_refusals(self, index: Int, at: Int, milligrams: Int) -> List<Text> {
  piece = @pieces[index]
  broken([
    (piece.cut_at is not none, "already_cut"),
    (at < piece.from, "outside_life"),
    (milligrams != piece.milligrams, "weight_mismatch"),
    (piece.stays.any(stay => stay.from > at), "later_stay"),
  ])
}

// Each new piece is its id and its milligrams.
pub fn Model.cut(edit self, index: Int, at: Int, into: [(Int, Int)]) {
  edit parent = @pieces[index]
  rest = parent.stays.filter(stay => stay.until > at).map(stay => Stay { ..stay, from: at })
  booking = parent.booking.take()
  parent.cut_at = at
  for edit stay in parent.stays { stay.until = min(stay.until, at) }
  for (id, milligrams) in into {
    @pieces.push(Piece { id, milligrams, from: at, parent: index, stays: rest, booking })
  }
}

fn Model.is_from(self, index: Int, ancestor: Int) -> Bool {
  index == ancestor or (@pieces[index].parent is some(parent) and @is_from(parent, ancestor))
}

// None of a piece's copper keeps any of the record. Returns the ids of the pieces that lost time.
pub fn Model.strike(edit self, index: Int, record: Int) -> List<Int> {
  var losers = List<Int>()
  for i in 0..@pieces.size {
    if not @is_from(i, index) { continue }
    edit piece = @pieces[i]
    if piece.stays.any(stay => stay.record == record and not stay.is_empty()) {
      losers.push(piece.id)
    }

    piece.stays.retain(stay => stay.record != record)
  }

  losers
}

// ## Bookings

// The open stay of a piece that should have reached the workshop by now, and is being kept
// elsewhere.
pub fn Model.held_up_by(self, index: Int, booking: Booking) -> Stay? {
  if booking.leaves + booking.outbound >= @now { return none }
  @pieces[index].stays.first_where(stay => {
    stay.until == never_ends
      and stay.kind is :storage | :machining
      and stay.place != booking.workshop
  })
}

pub fn Model.status(self, index: Int, booking: Booking) -> Text {
  is_in_workshop =
    @pieces[index].stays.any(stay => stay.until == never_ends and stay.place == booking.workshop)
  if booking.home_by() < @now or (booking.departs() < @now and is_in_workshop) { return "overdue" }
  if @held_up_by(index, booking) is some(stay) and @rate(stay.place) > @rate(booking.workshop) {
    return "overdue"
  }

  if @now < booking.leaves { "planned" } else { "under_way" }
}

// It gives just the first rule that's broken.
pub fn Model.booking_refusals(self, index: Int, booking: Booking) -> List<Text> {
  if @pieces[index].cut_at is not none { return ["already_cut"] }
  if @held_up_by(index, booking) is not none or @status(index, booking) == "overdue" {
    return ["in_the_past"]
  }

  part = @part_of(index) else return []
  var booked = copy self
  booked.pieces[index].booking = booking
  booked.misfits(index, @parts[part]).first_items(1)
}

// ## Visits

// `leaves` is an hour, and the travel times are in minutes.
pub data Visit {
  piece: Int,
  part: Part,
  leaves: Int,
  workshop: Int,
  travel: Int?,
  home: Int?,
  outbound: Int,
  back: Int,
}

// The minutes that the piece then waits at home for installation day. It's negative if it's late.
pub fn Visit.wait_after(self, minutes: Int) -> Int {
  (@part.morning - @leaves) * 60 - @outbound - minutes - @back
}

// The highest level on any hour of installation day, after `minutes` in the workshop.
pub fn Model.after_visit(self, visit: Visit, minutes: Int) -> F64 {
  var level = @level(visit.piece, visit.leaves) else panic("the piece is whole when it leaves")
  legs: List<(Int?, Int)> = [
    (visit.travel, visit.outbound),
    (visit.workshop, minutes),
    (visit.travel, visit.back),
    (visit.home, visit.wait_after(minutes)),
  ]
  for (place, length) in legs {
    for done in 0..length by 60 { level = @step(level, place, min(length - done, 60)) }
  }

  var highest = level
  for _ in 0..24 {
    level = @step(level, visit.home, 60)
    highest = max(highest, level)
  }

  highest
}

pub fn Model.is_safe(self, visit: Visit, minutes: Int) -> Bool {
  visit.wait_after(minutes) >= 0 and @after_visit(visit, minutes) <= visit.part.limit
}
