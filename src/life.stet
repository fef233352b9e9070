// One piece's level at any time from its start on, by its stays and its booking. stock.stet joins
// it to its ancestors'.
import ./booking { Booking }
import ./physics { Activity, Physics }
import ./piece { Piece }
import ./timeline { Span, Stay }
import ./units { Rate }

// A piece, its stays and its activity when they began. Its timeline is gone through once, which
// leaves a mark for each span. Its future is as it looks at `now`.
pub type Life {
  pub readonly piece: Piece,
  pub readonly stays: List<Stay>,
  pub readonly booking: Booking?,
  pub readonly now: Moment,
  pub readonly physics: Frozen<Physics>,
  pub readonly start: Activity,
  marks: List<Mark>,
  outlook: Outlook?,
}
  claim @marks.size == @timeline().size
  claim every i, mark in @marks {
    mark.from == @timeline()[i].from
      and mark.rate == @physics.counted_rate(@timeline()[i].stay?.place_id)
      and identical(mark.activity, lived_through(@physics, @start, @timeline()[..i]))
  }
  claim @outlook == outlook_of(@booking, @stays, @physics, max(@now, @piece.exists_from), @now)

// When a span begins, its rate, and the piece's activity then.
data Mark { from: Moment, rate: Rate, activity: Activity }

// A booking that counts, and the moment at which it takes over from the record.
data Outlook { booking: Booking, from: Moment }

fn outlook_of(
  booking: Booking?,
  stays: [Stay],
  physics: Physics,
  present: Moment,
  now: Moment,
) -> Outlook? {
  claim if booking is some(booked)
      and booked.status(timeline.open_stay(stays), physics, now) is not :overdue {
    result is some(outlook)
      and outlook.booking == booked
      and outlook.from == max(present, booked.leaves_at)
  } else {
    result is none
  }

  booked = try booking
  if booked.status(timeline.open_stay(stays), physics, now) is :overdue { return none }
  Outlook { booking: booked, from: max(present, booked.leaves_at) }
}

const end_of_time = Moment.checked_from_micros(1 << 59) else panic("that is the last Moment")

// By the record alone, the piece remains on its open stay for ever, or else in a gap.
fn Life.timeline(self) -> List<Span> { timeline.spans(@stays, @piece.exists_from, end_of_time) }

// What `start` becomes when each span in turn counts for its whole length, at its rate.
pub spec fn lived_through(physics: Physics, start: Activity, spans: [Span]) -> Activity {
  last = spans.last() else return start
  lived_through(physics, start, spans[..spans.size - 1])
    .exposed(physics.counted_rate(last.stay?.place_id), physics.half_life, last.until - last.from)
}

pub fn Life.new(
  take piece: Piece,
  take stays: List<Stay>,
  booking: Booking?,
  now: Moment,
  take physics: Frozen<Physics>,
  start: Activity,
) -> Life {
  claim result.piece == piece and result.stays == stays
  claim result.booking == booking and result.now == now
  claim identical(result.physics, physics) and identical(result.start, start)

  var marks = List<Mark>(), activity = start
  spans = timeline.spans(stays, piece.exists_from, end_of_time)
  for done, span in spans {
    invariant identical(activity, lived_through(physics, start, spans[..done]))
    invariant marks.size == done

    marks.push(Mark { from: span.from, rate: physics.rate_at(span.place_id()), activity })
    activity = physics.after(activity, span.place_id(), span.until - span.from)
  }

  outlook = outlook_of(booking, stays, physics, max(now, piece.exists_from), now)
  Life { piece, stays, booking, now, physics, start, marks, outlook }
}

// It's asked once for each piece of a cut, and for each of a day's stays, so it mustn't go through
// the history.
pub inline fn Life.recorded_activity_at(self, at: Moment) -> Activity {
  require at >= @piece.exists_from

  // The spans that are over count for their whole length, and the one that it's in counts so far.
  claim if at == @piece.exists_from {
    identical(result, @start)
  } else {
    any i, span in @timeline() {
      span.from < at <= span.until
        and identical(
          result,
          lived_through(@physics, @start, @timeline()[..i]).exposed(
            @physics.counted_rate(span.stay?.place_id),
            @physics.half_life,
            at - span.from,
          ),
        )
    }
  }

  begun = @marks.partition_point(mark => mark.from < at)
  if begun == 0 { return @start }

  mark = @marks[begun - 1]
  mark.activity.exposed(mark.rate, @physics.half_life, at - mark.from)
}

// Goes by the record up to now, and from then on by the booking too, unless that's overdue.
// It's inline, as is the one above, or the search for a busy day's peak takes half as long again.
pub inline fn Life.activity_at(self, at: Moment) -> Activity {
  require at >= @piece.exists_from

  claim if @outlook is some(outlook) and at > outlook.from {
    identical(
      result,
      outlook.booking.followed(@physics, @recorded_activity_at(outlook.from), outlook.from, at),
    )
  } else {
    identical(result, @recorded_activity_at(at))
  }

  // A booking can't clean up the past, nor go on covering for a piece that's late.
  claim if at <= @now { identical(result, @recorded_activity_at(at)) }
  claim if @booking is not some(booked)
      or booked.home_by() < @now
      or (booked.leave_workshop_by() < @now
        and timeline.open_stay(@stays)?.place_id == some(booked.workshop_id)) {
    identical(result, @recorded_activity_at(at))
  }

  // Nor can it cover for one that should have arrived, and is being kept somewhere worse.
  claim if @booking is some(booked)
      and timeline.open_stay(@stays) is some(open)
      and open.kind is :storage | :machining
      and booked.arrives_at() < @now
      and @physics.counted_rate(open.place_id) > @physics.counted_rate(booked.workshop_id) {
    identical(result, @recorded_activity_at(at))
  }

  if @outlook is some(outlook) and at > outlook.from {
    return outlook.booking.follow(@physics, @recorded_activity_at(outlook.from), outlook.from, at)
  }

  @recorded_activity_at(at)
}

// Whether the rate can change at this moment. In between two such, a level only rises or only
// falls.
pub spec fn Life.turns_at(self, at: Moment) -> Bool {
  at == @piece.exists_from
    or (any stay in @stays { stay.starts_at == at or stay.ends_at == some(at) })
    or @booking_turns_at(at)
}

spec fn Life.booking_turns_at(self, at: Moment) -> Bool {
  @outlook is some(outlook)
    and (at == outlook.from
      or at == outlook.booking.arrives_at()
      or at == outlook.booking.leave_workshop_by()
      or at == outlook.booking.home_by())
}

// Returns `from`, and each later moment at which the rate can change, if they're before `until`.
pub fn Life.turning_points(self, from: Moment, until: Moment) -> List<Moment> {
  claim every at in result { from <= at < until }
  claim if from < until { result.has(from) }
  claim every stay in @stays {
    (if from <= stay.starts_at < until { result.has(stay.starts_at) })
      and if stay.ends_at is some(end) and from <= end < until { result.has(end) }
  }

  claim every at: Moment {
    if from <= at < until and @booking_turns_at(at) { result.has(at) }
  }

  var found = List<Moment>()
  if from < until { found.push(from) }
  if @outlook is some(outlook) {
    booked = outlook.booking
    for at in [outlook.from, booked.arrives_at(), booked.leave_workshop_by(), booked.home_by()] {
      if from <= at < until { found.push(at) }
    }
  }

  for stay in @stays {
    if from <= stay.starts_at < until { found.push(stay.starts_at) }
    if stay.ends_at is some(end) and from <= end < until { found.push(end) }
  }

  found
}

// It's `now`, unless another copy of the server has recorded the piece by a clock that's ahead of
// this one, so that it seems not to have begun.
pub fn Life.present(self) -> Moment { max(@now, @piece.exists_from) }
