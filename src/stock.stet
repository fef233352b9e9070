// Pieces of copper, with all that's needed to work out their levels.
import json { Json }
import sql { Row }
import ./booking { Booking }
import ./physics { Activity, Physics }
import ./timeline { Span, Stay }
import ./units { Grams, Level, Rate, StatedLevel, Weight }

// A piece was either registered, with an initial level, or cut from a parent. It exists until it's
// cut itself.
pub data Piece is Row {
  id: Int,
  label: Text,
  grams: Weight,
  exists_from: Moment,
  initial_level: StatedLevel?,
  parent_id: Int?,
  cut_at: Moment?,
  scrap_grams: Grams?,
  recorded_by: Int,
}

// A piece, its stays and its activity when they began. Its timeline is gone through once, which
// leaves a mark for each span. Its future is as it looks at `now`.
pub type Life {
  pub readonly piece: Piece,
  pub readonly stays: List<Stay>,
  pub readonly booking: Booking?,
  now: Moment,
  physics: Frozen<Physics>,
  start: Activity,
  marks: List<Mark>,
  outlook: Outlook?,
}
  claim @marks.size == @timeline().size
  claim every i, mark in @marks {
    mark.from == @timeline()[i].from
      and mark.rate == @physics.counted_rate(@timeline()[i].stay?.place_id)
      and identical(mark.activity, lived_through(@physics, @start, @timeline()[..i]))
  }
  claim @outlook == outlook_of(@booking, @stays, @physics, max(@now, @piece.exists_from), @now)

// When a span begins, its rate, and the piece's activity then.
data Mark { from: Moment, rate: Rate, activity: Activity }

// A booking that counts, and the moment at which it takes over from the record.
data Outlook { booking: Booking, from: Moment }

fn outlook_of(
  booking: Booking?,
  stays: [Stay],
  physics: Physics,
  present: Moment,
  now: Moment,
) -> Outlook? {
  claim if booking is some(booked)
      and booked.status(timeline.open_stay(stays), physics, now) is not :overdue {
    result is some(outlook)
      and outlook.booking == booked
      and outlook.from == max(present, booked.leaves_at)
  } else {
    result is none
  }

  booked = try booking
  if booked.status(timeline.open_stay(stays), physics, now) is :overdue { return none }
  Outlook { booking: booked, from: max(present, booked.leaves_at) }
}

const end_of_time = Moment.checked_from_micros(1 << 59) else panic("that is the last Moment")

// By the record alone, the piece remains on its open stay for ever, or else in a gap.
fn Life.timeline(self) -> List<Span> { timeline.spans(@stays, @piece.exists_from, end_of_time) }

// What `start` becomes when each span in turn counts for its whole length, at its rate.
pub spec fn lived_through(physics: Physics, start: Activity, spans: [Span]) -> Activity {
  last = spans.last() else return start
  lived_through(physics, start, spans[..spans.size - 1])
    .exposed(physics.counted_rate(last.stay?.place_id), physics.half_life, last.until - last.from)
}

fn Life.new(
  take piece: Piece,
  take stays: List<Stay>,
  booking: Booking?,
  now: Moment,
  take physics: Frozen<Physics>,
  start: Activity,
) -> Life {
  claim result.piece == piece and result.stays == stays
  claim result.booking == booking and result.now == now
  claim identical(result.physics, physics) and identical(result.start, start)

  var marks = List<Mark>(), activity = start
  spans = timeline.spans(stays, piece.exists_from, end_of_time)
  for done, span in spans {
    invariant identical(activity, lived_through(physics, start, spans[..done]))
    invariant marks.size == done

    marks.push(Mark { from: span.from, rate: physics.rate_at(span.place_id()), activity })
    activity = physics.after(activity, span.place_id(), span.until - span.from)
  }

  outlook = outlook_of(booking, stays, physics, max(now, piece.exists_from), now)
  Life { piece, stays, booking, now, physics, start, marks, outlook }
}

// It's asked once for each piece of a cut, and for each of a day's stays, so it mustn't go through
// the history.
inline fn Life.recorded_activity_at(self, at: Moment) -> Activity {
  require at >= @piece.exists_from

  // The spans that are over count for their whole length, and the one that it's in counts so far.
  claim if at == @piece.exists_from {
    identical(result, @start)
  } else {
    any i, span in @timeline() {
      span.from < at <= span.until
        and identical(
          result,
          lived_through(@physics, @start, @timeline()[..i]).exposed(
            @physics.counted_rate(span.stay?.place_id),
            @physics.half_life,
            at - span.from,
          ),
        )
    }
  }

  begun = @marks.partition_point(mark => mark.from < at)
  if begun == 0 { return @start }

  mark = @marks[begun - 1]
  mark.activity.exposed(mark.rate, @physics.half_life, at - mark.from)
}

// Goes by the record up to now, and from then on by the booking too, unless that's overdue.
// It's inline, as is the one above, or the search for a busy day's peak takes half as long again.
pub inline fn Life.activity_at(self, at: Moment) -> Activity {
  require at >= @piece.exists_from

  claim if @outlook is some(outlook) and at > outlook.from {
    identical(
      result,
      outlook.booking.followed(@physics, @recorded_activity_at(outlook.from), outlook.from, at),
    )
  } else {
    identical(result, @recorded_activity_at(at))
  }

  // A booking can't clean up the past, nor go on covering for a piece that's late.
  claim if at <= @now { identical(result, @recorded_activity_at(at)) }
  claim if @booking is not some(booked)
      or booked.home_by() < @now
      or (booked.leave_workshop_by() < @now
        and timeline.open_stay(@stays)?.place_id == some(booked.workshop_id)) {
    identical(result, @recorded_activity_at(at))
  }

  // Nor can it cover for one that should have arrived, and is being kept somewhere worse.
  claim if @booking is some(booked)
      and timeline.open_stay(@stays) is some(open)
      and open.kind is :storage | :machining
      and booked.arrives_at() < @now
      and @physics.counted_rate(open.place_id) > @physics.counted_rate(booked.workshop_id) {
    identical(result, @recorded_activity_at(at))
  }

  if @outlook is some(outlook) and at > outlook.from {
    return outlook.booking.follow(@physics, @recorded_activity_at(outlook.from), outlook.from, at)
  }

  @recorded_activity_at(at)
}

// Whether the rate can change at this moment. In between two such, a level only rises or only
// falls.
pub spec fn Life.turns_at(self, at: Moment) -> Bool {
  at == @piece.exists_from
    or (any stay in @stays { stay.starts_at == at or stay.ends_at == some(at) })
    or @booking_turns_at(at)
}

spec fn Life.booking_turns_at(self, at: Moment) -> Bool {
  @outlook is some(outlook)
    and (at == outlook.from
      or at == outlook.booking.arrives_at()
      or at == outlook.booking.leave_workshop_by()
      or at == outlook.booking.home_by())
}

// Returns `from`, and each later moment at which the rate can change, if they're before `until`.
fn Life.turning_points(self, from: Moment, until: Moment) -> List<Moment> {
  claim every at in result { from <= at < until }
  claim if from < until { result.has(from) }
  claim every stay in @stays {
    (if from <= stay.starts_at < until { result.has(stay.starts_at) })
      and if stay.ends_at is some(end) and from <= end < until { result.has(end) }
  }

  claim every at: Moment {
    if from <= at < until and @booking_turns_at(at) { result.has(at) }
  }

  var found = List<Moment>()
  if from < until { found.push(from) }
  if @outlook is some(outlook) {
    booked = outlook.booking
    for at in [outlook.from, booked.arrives_at(), booked.leave_workshop_by(), booked.home_by()] {
      if from <= at < until { found.push(at) }
    }
  }

  for stay in @stays {
    if from <= stay.starts_at < until { found.push(stay.starts_at) }
    if stay.ends_at is some(end) and from <= end < until { found.push(end) }
  }

  found
}

// Another copy of the server may have recorded the piece by a clock that's ahead of this one.
pub fn Life.present(self, now: Moment) -> Moment { max(now, @piece.exists_from) }

// The pieces that one request is about and all of their ancestors, by id. A piece's start is worked
// out from its parent each time that it's loaded, so a correction reaches every descendant.
pub type Stock { pub readonly physics: Frozen<Physics>, now: Moment, lives: Map<Int, Life> }
  claim every id, life in @lives {
    life.piece.id == id and life.now == @now and identical(life.physics, @physics)
  }
  // A registered piece starts at the level that was stated for it.
  claim every _, life in @lives {
    if life.piece.parent_id is none {
      life.piece.initial_level is some(stated) and identical(life.start, Activity.of(stated))
    }
  }
  // A cut piece starts exactly as active as its parent's record has it at the cut.
  claim every _, life in @lives {
    if life.piece.parent_id is some(parent_id) {
      parent_id < life.piece.id
        and @lives.get(parent_id) is some(parent)
        and life.piece.exists_from >= parent.piece.exists_from
        and identical(life.start, parent.recorded_activity_at(life.piece.exists_from))
    }
  }

pub fn Stock.new(take physics: Physics, now: Moment) -> Stock {
  claim identical(result.physics.value, physics) and result.now == now

  Stock { physics: Frozen.of(physics), now, lives: Map() }
}

// A parent has to be added before its pieces, and to have a lower id.
pub fn Stock.add(edit self, take piece: Piece, take stays: List<Stay>, booking: Booking? = none) {
  require not @lives.has(piece.id)
  require piece.parent_id is not some(parent_id) or parent_id < piece.id

  claim @lives.get(piece.id) is some(life)
    and life.piece == piece
    and life.stays == stays
    and life.booking == booking
  claim identical(@physics, old @physics) and @now == old @now
  claim every other: Int {
    if other != piece.id { identical(@lives.get(other), (old @lives).get(other)) }
  }

  id = piece.id
  start = if piece.parent_id is some(parent_id) {
    @life(parent_id).recorded_activity_at(piece.exists_from)
  } else {
    Activity.of(piece.initial_level else panic("a piece with no parent has an initial level"))
  }

  @lives[id] = Life(piece, stays, booking, @now, @physics, start)
}

pub fn Stock.life(self, id: Int) -> read Life {
  claim @lives.get(id) is some(life) and identical(result, life)

  @lives.get(id) else panic("a piece is loaded before it's asked about")
}

// The piece that held this one's copper at a moment: itself, or before it was cut out, an ancestor.
// There's none before their history begins.
pub spec fn Stock.holder(self, id: Int, at: Moment) -> Life? {
  decreases id - Int.min_value()

  claim if result is some(life) { life.piece.exists_from <= at }

  life = try @lives.get(id)
  if at >= life.piece.exists_from { return life }
  parent_id = try life.piece.parent_id
  @holder(parent_id, at)
}

// Before a piece was cut out, its level is its ancestor's. It has none before their history begins,
// or after it's been cut itself.
pub fn Stock.level_at(self, id: Int, at: Moment) -> Level? {
  spec is_gone = @life(id).piece.cut_at is some(cut_at) and at > cut_at
  claim if not is_gone and @holder(id, at) is some(life) {
    result == some(life.activity_at(at).level())
  } else {
    result is none
  }

  if @life(id).piece.cut_at is some(cut_at) and at > cut_at { return none }

  var then = id
  while at < @life(then).piece.exists_from {
    invariant identical(@holder(then, at), @holder(id, at))

    then = try @life(then).piece.parent_id
  }

  @life(then).activity_at(at).level()
}

// Whether a piece's copper has this level at a moment, whichever piece it's part of then.
pub spec fn Stock.has_level(self, id: Int, at: Moment, level: Level) -> Bool {
  @holder(id, at) is some(life) and life.activity_at(at).level() == level
}

// Returns the highest level that a piece's copper has from `from` to `until`, in it or an ancestor.
pub fn Stock.peak_level(self, id: Int, from: Moment, until: Moment) -> Level {
  require from <= until and @life(id).piece.exists_from <= until

  claim result >= @life(id).activity_at(until).level()
  claim every at: Moment {
    if from <= at < until and @holder(id, at) is some(life) and (at == from or life.turns_at(at)) {
      result >= life.activity_at(at).level()
    }
  }

  claim any at: Moment { from <= at <= until and @has_level(id, at, result) }

  var highest = @life(id).activity_at(until).level()
  var then = id, end = until
  spec var peak_at = until
  loop {
    invariant from <= peak_at <= until and @has_level(id, peak_at, highest)
    invariant highest >= @life(id).activity_at(until).level()
    invariant @lives.get(then) is some(held) and held.piece.exists_from <= end <= until

    // The time from `end` on has been looked at, and `then` or its ancestors held the copper
    // before.
    invariant every at: Moment {
      if at < end { identical(@holder(id, at), @holder(then, at)) }
    }

    invariant every at: Moment {
      if from <= at
          and end <= at < until
          and @holder(id, at) is some(held)
          and (at == from or held.turns_at(at)) {
        highest >= held.activity_at(at).level()
      }
    }

    life = @life(then)
    prove every at: Moment {
      if life.piece.exists_from <= at < end { identical(@holder(id, at), some(life)) }
    }

    points = life.turning_points(life.present(from), end)
    spec before = highest
    for done, at in points {
      invariant from <= peak_at <= until and @has_level(id, peak_at, highest)
      invariant highest >= before
      invariant every seen in points[..done] { highest >= life.activity_at(seen).level() }

      level = life.activity_at(at).level()
      if level > highest {
        highest = level
        spec peak_at = at
      }
    }

    prove every at: Moment {
      if from <= at and life.piece.exists_from <= at < end and (at == from or life.turns_at(at)) {
        points.has(at)
      }
    }

    prove every at: Moment {
      if from <= at and life.piece.exists_from <= at < end and (at == from or life.turns_at(at)) {
        highest >= life.activity_at(at).level()
      }
    }

    prove every at: Moment {
      if at < life.piece.exists_from {
        if life.piece.parent_id is some(parent_id) {
          identical(@holder(then, at), @holder(parent_id, at))
        } else {
          @holder(then, at) is none
        }
      }
    }

    end = life.piece.exists_from
    if end <= from { break }
    then = life.piece.parent_id else break
  }

  highest
}

// A line of a piece's history. It has no stay if it's a gap, and its level is the one at `until`.
pub data Entry { piece_id: Int, from: Moment, until: Moment, stay: Stay?, rate: Rate, level: Level }
pub Entry is Json { writes_null = true }

// Returns all of a piece's time so far, and its ancestors' before that, oldest first.
pub fn Stock.history(self, id: Int, now: Moment) -> List<Entry> {
  var lineage: List<Int> = [id]
  while @life(lineage[lineage.size - 1]).piece.parent_id is some(parent_id) {
    lineage.push(parent_id)
  }

  lineage.reversed().flat_map(each_id => @life(each_id).entries(now))
}

spec fn Life.is_last_line(self, entry: Entry, spans: [Span]) -> Bool {
  spans.last() is some(span)
    and entry.piece_id == @piece.id
    and entry.from == span.from
    and entry.until == span.until
    and entry.stay == span.stay
    and entry.rate == @physics.counted_rate(span.stay?.place_id)
    and entry.level == lived_through(@physics, @start, spans).level()
}

fn Life.entries(self, now: Moment) -> List<Entry> {
  // There's a line for each span, with the rate that it counted at and the level that it left.
  spec lived =
    timeline.spans(@stays, @piece.exists_from, @piece.cut_at else max(now, @piece.exists_from))
  claim result.size == lived.size
  claim every i, entry in result { @is_last_line(entry, lived[..i + 1]) }

  var entries = List<Entry>(), activity = @start
  spans = timeline.spans(@stays, @piece.exists_from, @piece.cut_at else @present(now))
  for done, span in spans {
    invariant identical(activity, lived_through(@physics, @start, spans[..done]))
    invariant entries.size == done

    activity = @physics.after(activity, span.place_id(), span.until - span.from)
    entries.push(Entry {
      piece_id: @piece.id,
      from: span.from,
      until: span.until,
      stay: span.stay,
      rate: @physics.rate_at(span.place_id()),
      level: activity.level(),
    })
  }

  entries
}
