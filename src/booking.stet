// A workshop visit that a crew has booked for a piece. It says what's expected, and is no record of
// what happened.
import json { Json }
import sql { Row }
import ./units { Minutes, StatedTime }

// The piece travels out, is worked on, travels back and remains at home. Travel with no place is a
// gap.
pub data Booking is Row {
  piece_id: Int,
  workshop_id: Int,
  travel_id: Int?,
  home_id: Int,
  leaves_at: StatedTime,
  outbound_minutes: Minutes,
  workshop_minutes: Minutes,
  return_minutes: Minutes,
  booked_by: Int,
}

pub fn Booking.arrives_at(self) -> Moment {
  claim result.micros() == @leaves_at.micros() + 60_000_000 * @outbound_minutes

  @leaves_at + 1m * @outbound_minutes
}

pub fn Booking.leave_workshop_by(self) -> Moment {
  claim result.micros()
    == @leaves_at.micros() + 60_000_000 * (@outbound_minutes + @workshop_minutes)

  @arrives_at() + 1m * @workshop_minutes
}

pub fn Booking.home_by(self) -> Moment {
  claim result.micros()
    == @leaves_at.micros() + 60_000_000 * (@outbound_minutes + @workshop_minutes + @return_minutes)

  @leave_workshop_by() + 1m * @return_minutes
}

pub type Status = planned | under_way | overdue
pub Status is Json
pub Status is Row

// `open_place_id` is the place of the piece's open stay, if it has one.
pub fn Booking.status(self, open_place_id: Int?, now: Moment) -> Status {
  claim (result is :overdue)
    == (@home_by() < now or (@leave_workshop_by() < now and open_place_id == some(@workshop_id)))
  claim (result is :planned) == (now < @leaves_at)

  due = if open_place_id == @workshop_id { @leave_workshop_by() } else { @home_by() }
  if now > due { :overdue } else if now < @leaves_at { :planned } else { :under_way }
}
