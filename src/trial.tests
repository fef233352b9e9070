// Takes each action in the service and in model.tests, which have to agree on what's refused and on
// what's then shown. agreement.tests chooses the actions.
import json
import time
import server/scenarios { Reply, move_clock }
import ./lab {
  Lab, Visit, cavern, february, is_held_up_by, moment, new_part, new_place, open_lab, ten_days,
}
import ./main { with_stepped_server }
import ./model { Kind, Model, broken, never_ends }

data Trial { lab: Lab, model: Model }

fn on_hour(hour: Int) -> Moment { february(1) + 1h * hour }

// The service rounds up to a millionth, and the model's own error is far smaller.
fn agrees(shown: Str, exact: F64?) -> Bool {
  level = exact else return shown == "null"
  shown.to_float() is some(rounded) and -1e-8 <= rounded - level <= 1e-6 + 1e-8
}

// Expects a request to succeed unless it breaks a rule, and returns whether it did.
fn went_through(reply: Reply, broken_rules: [Text], status: Int = 201) -> Bool {
  if broken_rules.is_empty() {
    expect reply.status() == status
    return true
  }

  code = reply.text_at("code")
  expect broken_rules.has(code)
  expect reply.status()
    == if code is "ends_too_soon" | "in_the_past" | "same_day" { 400 } else { 409 }
  false
}

// ## Actions

pub type Pick = Int where 0 <= it <= 5
pub type PlaceId = Int where 1 <= it <= 4

pub data Needs { grams: Pick, limit: Pick, day: Pick }

pub data Outing {
  workshop: PlaceId,
  travel: PlaceId?,
  home: PlaceId?,
  leaves: Pick,
  outbound: u8,
  back: u8,
}

pub data Errand {
  workshop: PlaceId,
  travel: PlaceId?,
  home: PlaceId,
  leaves: Pick,
  outbound: Pick,
  work: Pick,
  back: Pick,
}

pub type Action =
  | register(level: Pick, when: Pick)
  | record(piece: u8, kind: Kind, place: PlaceId, when: Pick, length: Pick?)
  | cut(piece: u8, when: Pick, fifths: Pick, fifths_of_rest: Pick, extra_scrap: Pick)
  | end_stay(piece: u8, stay: Pick, when: Pick)
  | strike_stay(piece: u8, stay: Pick)
  | move(piece: u8, kind: Kind, place: PlaceId, when: Pick)
  | set_rate(place: PlaceId, rate: Pick)
  | set_half_life(Pick)
  | assign_new(needs: Needs, piece: u8?)
  | assign(part: Pick, piece: u8?)
  | change_part(part: Pick, needs: Needs?)
  | release(part: Pick)
  | pass_time(is_a_day: Bool)
  | plan_visit(piece: u8, part: Pick?, outing: Outing)
  | book(piece: u8, errand: Errand)
  | cancel(piece: u8)
  | move_day(from: Pick, to: Pick)

// Most times are in the last few hours, so that they fall within a part's installation day.
fn Trial.hour(self, when: Pick) -> Int { @model.now - [0, 3, 6, 9, 30, 400][when] }

// Small numbers are generated most, so they stand for the newest pieces.
fn Trial.piece(self, pick: u8) -> Int { @model.pieces.size - 1 - pick % @model.pieces.size }

fn Trial.stay(self, index: Int, pick: Pick) -> Int? {
  count = @model.pieces[index].stays.size
  if count == 0 { none } else { count - 1 - pick % count }
}

fn Trial.part(self, pick: Pick) -> Int { @model.parts.size - 1 - pick % @model.parts.size }

// The hour that begins an installation day.
fn Trial.morning(self, day: Pick) -> Int { 24 * (@model.now / 24 + [0, 12, 0, 1, 5, -1][day]) }

fn Trial.part_with(self, needs: Needs) -> model.Part {
  model.Part {
    grams: [1, 1, 500, 2000, 4096, 4097][needs.grams],
    limit: [125.3, 27.3, 8.3, 1.3, 0.3, 0.0][needs.limit],
    morning: @morning(needs.day),
  }
}

fn date_of(hour: Int) -> Text { "{time.date(on_hour(hour))}" }
fn part_body(part: model.Part) -> Text { new_part(part.limit, part.grams, date_of(part.morning)) }

// ## Taking an action

fn Trial.register(edit self, level: Int, from: Int) {
  id = @lab.register("p{@model.pieces.size}", 4096, F64(level), on_hour(from))
  @model.pieces.push(model.Piece { id, milligrams: 4_096_000, from, level })
}

fn Trial.record(edit self, index: Int, stay: model.Stay) {
  until = if stay.until == never_ends { none } else { some(on_hour(stay.until)) }
  reply = @lab.record(@model.pieces[index].id, stay.kind, stay.place, on_hour(stay.from), until)
  if went_through(reply, @model.stay_refusals(index, stay)) {
    id = reply.int_at("id")
    @model.record(index, model.Stay { ..stay, id, record: id })
  }
}

fn Trial.end_stay(edit self, index: Int, stay: Int, at: Int) {
  edit ending = @model.pieces[index].stays[stay]
  reply = @lab.end(ending.id, on_hour(at))
  if ending.is_empty() {
    expect reply.status() == 404
    return
  }

  refusals =
    broken([(ending.until != never_ends, "already_ended"), (at <= ending.from, "ends_too_soon")])
  if went_through(reply, refusals, 200) { ending.until = at }
}

fn Trial.strike_stay(edit self, index: Int, stay: Int) {
  struck = @model.pieces[index].stays[stay]
  reply = @lab.crew.delete("/stays/{struck.id}")
  losers = @model.strike(index, struck.record)
  @compare_pieces()
  expect reply.status() == 200 and reply.json_at("piece_ids") == json.encode(losers)
}

// The weights are in milligrams.
fn Trial.cut(edit self, index: Int, at: Int, weights: [Int], scrap: Int) {
  first = @model.pieces.size
  labels = List.filled_by(weights.size, i => "p{first + i}")
  into = List.filled_by(weights.size, i => (labels[i][..], F64(weights[i]) / 1000.0))
  reply = @lab.cut(@model.pieces[index].id, on_hour(at), into, F64(scrap) / 1000.0)
  if not went_through(reply, @model.cut_refusals(index, at, weights.sum() + scrap)) { return }

  @model.cut(
    index,
    at,
    List.filled_by(weights.size, i => (reply.int_at("pieces.{i}.id"), weights[i])),
  )
  for edit piece in @model.pieces[first..] {
    for edit share in piece.stays { share.id = @lab.share_id(piece.id) }
  }

  part = @model.part_of(index) else {
    expect reply.json_at("assignment") == "null"
    return
  }

  expect reply.int_at("assignment.part_id") == part + 1
  @give(part, reply.json_at("assignment.piece_id"), @model.best_for(@model.parts[part], first))
}

// Expects the service to have chosen one of the best pieces, or none if there are none.
fn Trial.give(edit self, part: Int, piece_id: Str, best: [Int]) {
  chosen = best.first_where(index => "{@model.pieces[index].id}" == piece_id)
  expect if best.is_empty() { piece_id == "null" } else { chosen is not none }
  @model.parts[part].piece = chosen
}

fn Trial.assign(edit self, index: Int) {
  part = copy @model.parts[index]
  best = @model.best_for(part)
  refusals = broken([
    (part.piece is not none, "part_assigned"),
    (@model.now >= part.morning + 24, "too_late"),
    (best.is_empty(), "no_stock"),
  ])
  reply = @lab.assign(index + 1)
  if went_through(reply, refusals) { @give(index, reply.json_at("piece_id"), best) }
}

fn Trial.assign_named(edit self, index: Int, piece: Int) {
  part = copy @model.parts[index]
  refusals = @model.misfits(piece, part) + broken([
    (part.piece is not none, "part_assigned"),
    (@model.part_of(piece) is not none, "piece_assigned"),
  ])
  reply = @lab.assign(index + 1, @model.pieces[piece].id)
  if went_through(reply, refusals) { @give(index, reply.json_at("piece_id"), [piece]) }
}

// A part that's sent back as it was is accepted, even if it's at risk.
fn Trial.change_part(edit self, index: Int, wanted: model.Part) {
  changed = model.Part { ..wanted, piece: @model.parts[index].piece }
  refusals = if changed != @model.parts[index] and changed.piece is some(piece) {
    if @model.now >= changed.morning + 24 { ["too_late"] } else { @model.misfits(piece, changed) }
  } else {
    []
  }

  reply = @lab.physicist.put("/parts/{index + 1}", part_body(changed))
  if went_through(reply, refusals, 200) { @model.parts[index] = changed }
}

fn Trial.move_day(edit self, from: Int, to: Int) {
  reply = @lab.move_day(date_of(from), date_of(to))
  if not went_through(reply, @model.move_refusals(from, to), 200) { return }

  ids = @model.move_day(from, to)
  expect reply.json_at("part_ids") == json.encode(ids)

  // No move leaves a part with a piece that would spoil it.
  for id in ids {
    expect @lab.crew.get("/parts/{id}").text_at("status") != "at_risk"
  }
}

fn Trial.add_part(edit self, part: model.Part) {
  @model.parts.push(part)
  expect @lab.physicist.post("/parts", part_body(part)).int_at("id") == @model.parts.size
}

fn Trial.plan_visit(self, index: Int, named_part: Int?, outing: Outing) {
  leaves = @model.now + [1, 3, 14, 15, 40, 200][outing.leaves]
  var path = "/pieces/{@model.pieces[index].id}/visit?workshop_id={outing.workshop}"
  path += "&outbound_minutes={outing.outbound}&return_minutes={outing.back}&leaves_at={on_hour(leaves)}"
  if outing.travel is some(place) { path += "&travel_id={place}" }
  if outing.home is some(place) { path += "&home_id={place}" }
  if named_part is some(part) { path += "&part_id={part + 1}" }

  reply = @lab.crew.get(path)
  (piece, own_part) = (@model.pieces[index], @model.part_of(index))
  parts = [own_part, named_part].filter_map(part => part)
  refusals = broken([
    (piece.cut_at is not none, "already_cut"),
    (parts.is_empty(), "no_part"),
    (parts.any(part => piece.milligrams < @model.parts[part].grams * 1000), "too_light"),
  ])
  if not went_through(reply, refusals, 200) { return }

  (shown, longest) = (reply.int_at("part_id") - 1, reply.json_at("longest_minutes").to_int())
  expect parts.has(shown)
  for part in parts {
    visit = model.Visit {
      piece: index,
      part: @model.parts[part],
      leaves,
      workshop: outing.workshop,
      travel: outing.travel,
      home: outing.home else piece.booking?.home else @model.recorded_place_at(index, @model.now),
      outbound: outing.outbound,
      back: outing.back,
    }

    // A visit that keeps to its allowance spoils the piece for neither part.
    if longest is some(minutes) {
      expect [0, minutes / 2, minutes].all(length => @model.is_safe(visit, length))
    }

    if part == shown {
      @compare_allowance(reply, visit)
    } else if part == own_part {
      expect @model.is_safe(visit, (longest else -1) + 1)  // It would have won a tie.
    }
  }
}

fn Trial.compare_allowance(self, reply: Reply, visit: model.Visit) {
  longest = reply.json_at("longest_minutes").to_int()
  if longest is some(minutes) {
    expect moment(reply.text_at("leave_workshop_by"))
      == on_hour(visit.leaves) + 1m * (visit.outbound + minutes)
  }

  too_long = (longest else -1) + 1
  expect not @model.is_safe(visit, too_long)
  expect reply.text_at("limited_by")
    == if visit.wait_after(too_long) < 0 { "installation_day" } else { "level_limit" }

  level = if visit.wait_after(0) < 0 {
    none
  } else {
    some(@model.after_visit(visit, longest else 0))
  }

  expect agrees(reply.json_at("projected_level"), level)
}

// The times are multiples of three hours, as the clock's steps are, so that they often tie with it.
fn Trial.book(edit self, index: Int, errand: Errand) {
  travel_hours = [3, 0, 3, 6, 0, 24]
  booking = model.Booking {
    workshop: errand.workshop,
    travel: errand.travel,
    home: errand.home,
    leaves: @model.now + [0, -6, 3, -3, -30, 15][errand.leaves],
    outbound: travel_hours[errand.outbound],
    work: [3, 24, 0, 6, 48, 300][errand.work],
    back: travel_hours[errand.back],
  }

  reply = @lab.book(@model.pieces[index].id, Visit {
    workshop_id: booking.workshop,
    travel_id: booking.travel,
    home_id: booking.home,
    leaves_at: if errand.leaves == 0 { none } else { some(on_hour(booking.leaves)) },
    outbound_minutes: 60 * booking.outbound,
    workshop_minutes: 60 * booking.work,
    return_minutes: 60 * booking.back,
  })

  if went_through(reply, @model.booking_refusals(index, booking), 200) {
    @model.pieces[index].booking = booking
  } else if @model.held_up_by(index, booking) is some(stay) {
    expect is_held_up_by(reply, stay.id)
  }
}

fn Trial.act(edit self, action: Action) {
  match action {
    :register(level, when) => @register(level, @hour(when))
    :record(piece, kind, place, when, length) => {
      from = @hour(when)
      until = length.map(n => min(from + [3, 1, 4, 9, 24, 300][n], @model.now)) else never_ends
      @record(@piece(piece), model.Stay { kind, place, from, until })
    }
    :end_stay(piece, stay, when) => if @stay(@piece(piece), stay) is some(found) {
      @end_stay(@piece(piece), found, @hour(when))
    }
    :strike_stay(piece, stay) => if @stay(@piece(piece), stay) is some(found) {
      @strike_stay(@piece(piece), found)
    }
    :move(piece, kind, place, when) => {
      @act(:end_stay(piece, 0, when))
      @act(:record(piece, kind, place, when, none))
    }
    :cut(piece, when, fifths, fifths_of_rest, extra_scrap) => {
      whole = @model.pieces[@piece(piece)].milligrams
      first = whole * (5 - fifths) / 5
      second = (whole - first) * (5 - fifths_of_rest) / 5
      scrap = whole - first - second + if extra_scrap == 4 { 1 } else { 0 }
      @cut(@piece(piece), @hour(when), [first, second].filter(weight => weight > 0), scrap)
    }
    :set_rate(place, rate) => {
      body = new_place("place {place}", F64(rate))
      expect @lab.physicist.put("/places/{place}", body).status() == 200
      @model.rates[place - 1] = F64(rate)
    }
    :set_half_life(pick) => {
      @model.half_life = [4.0, 1925.28, 10.0][pick % 3]
      @lab.set_half_life(@model.half_life)
    }
    :assign_new(needs, piece) => {
      @add_part(@part_with(needs))
      @act(:assign(0, piece))
    }
    :assign(part, none) => @assign(@part(part))
    :assign(part, some(piece)) => @assign_named(@part(part), @piece(piece))
    :change_part(part, needs) => {
      wanted = needs.map(new => @part_with(new)) else @model.parts[@part(part)]
      @change_part(@part(part), wanted)
    }
    :release(part) => {
      index = @part(part)
      status = @lab.physicist.delete("/parts/{index + 1}/assignment").status()
      expect status == if @model.parts[index].piece is none { 404 } else { 204 }
      @model.parts[index].piece = none
    }
    :pass_time(is_a_day) => {
      hours = if is_a_day { 24 } else { 3 }
      move_clock(1h * hours)
      @model.now += hours
    }
    :plan_visit(piece, part, outing) =>
      @plan_visit(@piece(piece), part.map(pick => @part(pick)), outing)
    :book(piece, errand) => @book(@piece(piece), errand)
    :cancel(piece) => {
      edit booked = @model.pieces[@piece(piece)]
      expect @lab.cancel(booked.id) == if booked.booking.take() is none { 404 } else { 204 }
    }
    :move_day(from, to) => {
      // It's mostly a day that some part is on.
      morning = if from == 5 { @morning(4) } else { @model.parts[@part(from)].morning }
      @move_day(morning, @morning(to))
    }
  }
}

// ## Comparing what both then show

fn Trial.compare_parts(self) {
  shown = @lab.crew.get("/parts")
  expect shown.int_at("items.size") == @model.parts.size
  for i, part in @model.parts {
    level = part.piece.map(index => @model.projected(index, part))
    status = match level {
      none => "unassigned"
      some(projected) => if projected <= part.limit { "on_track" } else { "at_risk" }
    }

    expect shown.text_at("items.{i}.status") == status
    expect shown.text_at("items.{i}.installs_on") == date_of(part.morning)
    expect shown.json_at("items.{i}.piece_id").to_int()
      == part.piece.map(index => @model.pieces[index].id)
    expect agrees(shown.json_at("items.{i}.projected_level"), level)
  }
}

fn Trial.compare_bookings(self) {
  shown = @lab.crew.get("/bookings")
  var expected = List<(Int, Text)>()
  for index, piece in @model.pieces {
    booking = piece.booking else continue
    (item, status) = ("items.{expected.size}", @model.status(index, booking))
    expect shown.int_at("{item}.piece_id") == piece.id and shown.text_at("{item}.status") == status
    expect moment(shown.text_at("{item}.leave_workshop_by")) == on_hour(booking.departs())
    expect moment(shown.text_at("{item}.home_by")) == on_hour(booking.home_by())
    part = @model.part_of(index)
    expect shown.json_at("{item}.part_id").to_int() == part.map(at => at + 1)
    if part is some(at) { expect booking.home_by() <= @model.parts[at].morning }
    expected.push((piece.id, status))
  }

  expect shown.int_at("items.size") == expected.size
  if expected.is_empty() { return }
  for status in ["planned", "under_way", "overdue"] {
    expect @lab.booked("status={status}")
      == expected.filter(one => one.1 == status).map(one => one.0)
  }
}

fn Trial.compare_pieces(self) {
  for hour in [100, @model.now - 6, @model.now - 4, @model.now, @model.now + 4, @model.now + 200] {
    shown = @lab.crew.get("/pieces?at={on_hour(hour)}")
    expect shown.int_at("items.size") == @model.pieces.size
    for i, piece in @model.pieces {
      expect shown.json_at("items.{i}.grams").to_float() == F64(piece.milligrams) / 1000.0
      expect agrees(shown.json_at("items.{i}.level"), @model.level(i, hour))
    }
  }
}

pub fn compare_with_model(actions: [Action]) {
  // What's left of a booking changes by the microsecond, so the service has to have the model's
  // time.
  with_stepped_server(1h, () => {
    var trial = Trial {
      lab: open_lab(ten_days),
      model: Model { now: 28 * 24 + 9, half_life: 10.0, rates: [0.0, 0.25, 0.5, 20.0] },
    }

    for level in [9, 0, 3] { trial.register(level, 0) }
    trial.record(1, model.Stay { kind: :trip, place: cavern, from: 72, until: never_ends })
    trial.record(2, model.Stay { kind: :storage, place: cavern, from: 0, until: never_ends })
    trial.add_part(trial.part_with(Needs { grams: 2, limit: 3, day: 1 }))
    for action in actions {
      trial.act(action)
      trial.compare_parts()
      trial.compare_bookings()
    }

    trial.compare_pieces()
  })
}
