// A workshop visit that a crew has booked for a piece. It says what's expected, and is no record of
// what happened.
import json { Json }
import sql { Row }
import ./physics { Activity, Physics }
import ./timeline { Stay }
import ./units { Minutes, StatedTime }

// The piece travels out, is worked on, travels back and remains at home. Travel with no place is a
// gap.
pub data Booking is Row {
  piece_id: Int,
  workshop_id: Int,
  travel_id: Int?,
  home_id: Int,
  leaves_at: StatedTime,
  outbound_minutes: Minutes,
  workshop_minutes: Minutes,
  return_minutes: Minutes,
  booked_by: Int,
}

pub fn Booking.arrives_at(self) -> Moment {
  claim result.micros() == @leaves_at.micros() + 60_000_000 * @outbound_minutes

  @leaves_at + 1m * @outbound_minutes
}

pub fn Booking.leave_workshop_by(self) -> Moment {
  claim result.micros()
    == @leaves_at.micros() + 60_000_000 * (@outbound_minutes + @workshop_minutes)

  @arrives_at() + 1m * @workshop_minutes
}

pub fn Booking.home_by(self) -> Moment {
  claim result.micros()
    == @leaves_at.micros() + 60_000_000 * (@outbound_minutes + @workshop_minutes + @return_minutes)

  @leave_workshop_by() + 1m * @return_minutes
}

// Whether the piece should have reached the workshop, but its open stay keeps it somewhere else.
pub fn Booking.is_held_up(self, open: Stay, now: Moment) -> Bool {
  claim result
    == (@arrives_at() < now
      and open.kind is :storage | :machining
      and open.place_id != @workshop_id)

  open.place_id != @workshop_id and open.kind is not :trip and now > @arrives_at()
}

pub type Status = planned | under_way | overdue
pub Status is Json
pub Status is Row

// `open` is the piece's open stay, if it has one.
pub fn Booking.status(self, open: Stay?, physics: Physics, now: Moment) -> Status {
  spec is_late_leaving = @leave_workshop_by() < now and open?.place_id == some(@workshop_id)
  spec is_kept_somewhere_worse = open is some(stay)
    and @is_held_up(stay, now)
    and physics.counted_rate(stay.place_id) > physics.counted_rate(@workshop_id)
  claim (result is :overdue) == (@home_by() < now or is_late_leaving or is_kept_somewhere_worse)
  claim (result is :planned) == (now < @leaves_at)

  if now < @leaves_at { return :planned }
  if @is_overdue(open, physics, now) { :overdue } else { :under_way }
}

// `is_overdue` in routes/bookings.stet has the same three reasons in SQL, in this order, so that
// the database can fill a page of one status. Change both together.
fn Booking.is_overdue(self, open: Stay?, physics: Physics, now: Moment) -> Bool {
  @is_late_home(now)
    or (open is some(stay)
      and (@is_late_leaving(stay, now) or @is_held_up_somewhere_worse(stay, physics, now)))
}

fn Booking.is_late_home(self, now: Moment) -> Bool { now > @home_by() }

fn Booking.is_late_leaving(self, open: Stay, now: Moment) -> Bool {
  open.place_id == @workshop_id and now > @leave_workshop_by()
}

// Anywhere cleaner, the piece may have left unrecorded, and the booking is the safer guess.
fn Booking.is_held_up_somewhere_worse(self, open: Stay, physics: Physics, now: Moment) -> Bool {
  @is_held_up(open, now) and physics.rate_at(open.place_id) > physics.rate_at(@workshop_id)
}

// What `start` becomes when each leg counts, at its own rate, for as much of it as lies between
// `from` and `until`.
pub spec fn Booking.followed(
  self,
  physics: Physics,
  start: Activity,
  from: Moment,
  until: Moment,
) -> Activity {
  outbound = overlap(@leaves_at, @arrives_at(), from, until)
  worked = overlap(@arrives_at(), @leave_workshop_by(), from, until)
  back = overlap(@leave_workshop_by(), @home_by(), from, until)
  at_home = overlap(@home_by(), until, from, until)
  start
    .exposed(physics.counted_rate(@travel_id), physics.half_life, outbound)
    .exposed(physics.counted_rate(@workshop_id), physics.half_life, worked)
    .exposed(physics.counted_rate(@travel_id), physics.half_life, back)
    .exposed(physics.counted_rate(@home_id), physics.half_life, at_home)
}

spec fn overlap(starts: Moment, ends: Moment, from: Moment, until: Moment) -> Duration {
  max(min(ends, until) - max(starts, from), 0s)
}

// Takes a piece that has `start` at `from` through what's then left of the booking, up to `until`.
pub fn Booking.follow(
  self,
  physics: Physics,
  start: Activity,
  from: Moment,
  until: Moment,
) -> Activity {
  require @leaves_at <= from <= until

  claim identical(result, @followed(physics, start, from, until))

  arrives = min(max(@arrives_at(), from), until)
  departs = min(max(@leave_workshop_by(), from), until)
  is_home = min(max(@home_by(), from), until)
  arrived = physics.after(start, @travel_id, arrives - from)
  worked = physics.after(arrived, @workshop_id, departs - arrives)
  returned = physics.after(worked, @travel_id, is_home - departs)
  physics.after(returned, @home_id, until - is_home)
}
