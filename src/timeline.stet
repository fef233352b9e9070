// Turns the stays that crews recorded into an unbroken account of where a piece was.
import json { Json }
import sql { Row }

pub type Kind = trip | storage | machining
pub Kind is Json
pub Kind is Row

// A time that one piece spent at one place. It has no end while the piece is still there.
pub data Stay is Row {
  id: Int,
  piece_id: Int,
  kind: Kind,
  place_id: Int,
  starts_at: Moment,
  ends_at: Moment?,
  recorded_by: Int,
}

pub Stay is Json { writes_null = true }

// Part or all of a stay, or a gap if it has none.
pub data Span { from: Moment, until: Moment, stay: Stay? }

pub fn Span.place_id(self) -> Int? { @stay?.place_id }

spec fn covers(stay: Stay, span: Span) -> Bool {
  stay.starts_at <= span.from and (stay.ends_at else span.until) >= span.until
}

spec fn overlaps(stay: Stay, span: Span) -> Bool {
  max(stay.starts_at, span.from) < min(stay.ends_at else span.until, span.until)
}

// Each span starts where the one before it ended, so no moment is left out or counted twice.
spec fn runs_unbroken(spans: [Span], from: Moment, until: Moment) -> Bool {
  if spans.size == 0 { return from == until }

  spans[0].from == from
    and spans[spans.size - 1].until == until
    and (every span in spans { span.from < span.until })
    and every i in 1..spans.size { spans[i - 1].until == spans[i].from }
}

// Returns the time from `from` to `until` in order, as stays and gaps.
pub fn spans(stays: [Stay], from: Moment, until: Moment) -> List<Span> {
  require from <= until

  claim runs_unbroken(result, from, until)

  // A piece is only taken to be somewhere if a record says that it was, for all of that time.
  claim every span in result {
    if span.stay is some(stay) { stays.has(stay) and covers(stay, span) }
  }

  // No recorded time is taken for a gap.
  claim every span in result {
    if span.stay is none {
      every stay in stays { not overlaps(stay, span) }
    }
  }

  in_order = stays.sorted_by(stay => stay.starts_at)
  var found = List<Span>(), reached = from
  for at, stay in in_order {
    invariant reached <= until and runs_unbroken(found, from, reached)

    // The stays so far have no time left that a later gap could fall in.
    invariant every done in in_order[..at] {
      max(done.starts_at, reached) >= min(done.ends_at else until, until)
    }

    start = max(stay.starts_at, reached)
    end = min(stay.ends_at else until, until)
    if start >= end { continue }
    if reached < start { found.push(Span { from: reached, until: start, stay: none }) }
    found.push(Span { from: start, until: end, stay })
    reached = end
  }

  if reached < until { found.push(Span { from: reached, until, stay: none }) }
  found
}

// Returns the stay that a piece is on at a moment, or none in a gap.
pub fn stay_at(stays: [Stay], at: Moment) -> Stay? {
  spec instant = Span { from: at, until: at + 1us, stay: none }
  claim if result is some(stay) {
    stays.has(stay) and covers(stay, instant)
  } else {
    every stay in stays { not overlaps(stay, instant) }
  }

  stays.first_where(stay => stay.starts_at <= at and (stay.ends_at is not some(end) or at < end))
}

// Returns the stay that hasn't ended. A piece has one at most.
pub fn open_stay(stays: [Stay]) -> Stay? {
  claim if result is some(open) {
    stays.has(open) and open.ends_at is none
  } else {
    every stay in stays { stay.ends_at is not none }
  }

  stays.first_where(stay => stay.ends_at is none)
}
