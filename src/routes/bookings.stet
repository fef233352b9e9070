// Crews book a piece's workshop visit, so that it's expected home. A piece has one booking at most.
import error
import json { Json }
import sql { Row }
import server/db { Page, Tx }
import server/http
import server/owned
import server/row_ids { Id }
import server/verbs { Verbs }
import ../access { Bookings, Crew, Pieces }
import ../assignments
import ../booking { Booking, Status }
import ../checks
import ../physics { Physics }
import ../records
import ../timeline { Stay }
import ../units { Minutes, StatedTime }

pub fn add_routes(edit router: http.Router<Text>) {
  router.change("PUT /pieces/:id/booking", book_visit)
  router.change("DELETE /pieces/:id/booking", cancel_booking)
  router.query("GET /bookings", list_bookings)
}

// A booking, with its piece's label and part.
data Listed is Row { booking: Booking, label: Text, part_id: Int? }

fn listed(rows: sql.Rows<Bookings>) -> sql.Rows<Listed> {
  """
    select booking.*,
      (select label from {access.pieces()} where piece.id = booking.piece_id) as label,
      (select part_id from {access.assignments()} where assignment.piece_id = booking.piece_id) as part_id
    from {rows}
    """
}

data BookingView {
  piece_id: Id<Pieces>,
  label: Text,
  part_id: Int?,
  workshop_id: Int,
  travel_id: Int?,
  home_id: Int,
  leaves_at: Moment,
  outbound_minutes: Minutes,
  workshop_minutes: Minutes,
  return_minutes: Minutes,
  booked_by: Int,
  leave_workshop_by: Moment,
  home_by: Moment,
  status: Status,
}

BookingView is Json { writes_null = true }

fn Listed.view(self, open: Stay?, physics: Physics, now: Moment) -> BookingView {
  BookingView {
    piece_id: Id<Pieces>(@booking.piece_id),
    label: @label,
    part_id: @part_id,
    workshop_id: @booking.workshop_id,
    travel_id: @booking.travel_id,
    home_id: @booking.home_id,
    leaves_at: @booking.leaves_at,
    outbound_minutes: @booking.outbound_minutes,
    workshop_minutes: @booking.workshop_minutes,
    return_minutes: @booking.return_minutes,
    booked_by: @booking.booked_by,
    leave_workshop_by: @booking.leave_workshop_by(),
    home_by: @booking.home_by(),
    status: @booking.status(open, physics, now),
  }
}

data NewBooking is Json {
  workshop_id: Int,
  travel_id: Int?,
  home_id: Int,
  leaves_at: StatedTime?,
  outbound_minutes: Minutes,
  workshop_minutes: Minutes,
  return_minutes: Minutes,
}

fn book_visit(crew: Crew, edit tx: Tx, id: Int, new: NewBooking) -> BookingView {
  piece = records.load_piece(edit tx, id)
  checks.piece_is_uncut(piece)
  checks.places_are_listed(edit tx, [new.workshop_id, new.travel_id, new.home_id])

  now = Clock.now()
  wanted = Booking {
    piece_id: id,
    workshop_id: new.workshop_id,
    travel_id: new.travel_id,
    home_id: new.home_id,
    leaves_at: new.leaves_at else now,
    outbound_minutes: new.outbound_minutes,
    workshop_minutes: new.workshop_minutes,
    return_minutes: new.return_minutes,
    booked_by: access.account_id(crew),
  }

  _ = error.check_field(
    "leaves_at",
    StatedTime.of(wanted.home_by()),
    "must bring the piece home by the year 9999, in UTC",
  )

  open = records.load_open_stays(edit tx, [id]).get(id)
  physics = records.load_physics(edit tx)
  check_is_not_behind(wanted, open, physics, now)

  // The piece is judged for its part as it would then stand. A refusal undoes this, so the earlier
  // booking is kept.
  tx.execute("delete from {access.bookings_for(crew)} where piece_id = {id}")
  tx.insert(access.bookings_for(crew), wanted)
  part_id = assignments.of_piece(edit tx, id)?.part_id
  if part_id is some(own_id) {
    part = records.load_part(edit tx, own_id)
    _ = assignments.check_piece_fits(edit tx, id, part, now)
  }

  Listed { booking: wanted, label: piece.label, part_id }.view(open, physics, now)
}

// A booking may have begun already, so long as its piece has kept up with it.
fn check_is_not_behind(wanted: Booking, open: Stay?, physics: Physics, now: Moment) {
  // Time that has passed counts as the record has it. So the first part of the visit would be taken
  // as spent at the open stay's place, such as the cavern, and not at the workshop.
  if open is some(stay) and wanted.is_held_up(stay, now) {
    fail error.bad_request(
      "Stay {stay.id} still has the piece elsewhere, when it should have reached the workshop.",
      code: "in_the_past",
    )
  }

  if wanted.status(open, physics, now) is :overdue {
    fail error.bad_request("That booking would be overdue already.", code: "in_the_past")
  }
}

fn cancel_booking(crew: Crew, edit tx: Tx, id: Int) {
  tx.must_change("delete from {access.bookings_for(crew)} where piece_id = {id}")
}

// A stay that has ended, or that was begun by the time of leaving, doesn't say that the piece is
// back.
pub fn end_if_home(crew: Crew, edit tx: Tx, recorded: Stay) {
  if recorded.ends_at is not none { return }
  tx.execute("""
    delete from {access.bookings_for(crew)}
    where piece_id = {recorded.piece_id} and home_id = {recorded.place_id}
      and leaves_at < {recorded.starts_at}
    """)
}

// Ends a cut piece's booking, if it has one, and gives each of its new pieces a copy.
pub fn pass_on(crew: Crew, edit tx: Tx, parent_id: Int, new_ids: [Int]) {
  rows = access.bookings_for(crew)
  held = tx.one<Booking>("select * from {rows} where piece_id = {parent_id}") else return
  tx.must_change("delete from {rows} where piece_id = {parent_id}")
  _ = tx.insert_all(rows, new_ids.map(id => Booking { ..held, piece_id: id }))
}

// queries.stet lets in this record's fields, and would refuse those of one that it doesn't list.
pub data Filter { status: Status? = none }
pub Filter is http.Query

fn list_bookings(
  _: Crew,
  edit tx: Tx,
  filter: Filter,
  paging: owned.Wanted<100>,
) -> Page<BookingView> {
  now = Clock.now()
  var rows = access.bookings()
  if filter.status is some(status) { rows = rows.where(has_status(status, now)) }
  page = tx.page<Listed>(listed(rows), "piece_id", paging.page())

  piece_ids = page.items.map(each => each.booking.piece_id)
  physics = records.load_physics_if_any_pieces(edit tx, piece_ids)
    else return Page { items: [], next: none }
  open = records.load_open_stays(edit tx, piece_ids)
  Page {
    items: page.items.map(each => each.view(open.get(each.booking.piece_id), physics, now)),
    next: page.next,
  }
}

// This is `Booking.status` again, so that the database can fill a page. Change both together.
fn has_status(status: Status, now: Moment) -> sql.Where<Bookings> {
  match status {
    :planned => "{now} < leaves_at"
    :overdue => "{now} >= leaves_at and ({is_overdue(now)})"
    :under_way => "{now} >= leaves_at and not ({is_overdue(now)})"
  }
}

// This is `Booking.is_overdue` again, with each reason under the name of its method. They're in one
// piece so that the last two can share a lookup of the open stay.
fn is_overdue(now: Moment) -> sql.Where<Bookings> {
  """
    -- is_late_home
    {now} > leaves_at + interval '1 minute' * (outbound_minutes + workshop_minutes + return_minutes)
    or (
      select
        -- is_late_leaving
        (stay.place_id = booking.workshop_id
          and {now} > booking.leaves_at
            + interval '1 minute' * (booking.outbound_minutes + booking.workshop_minutes))
        -- is_held_up_somewhere_worse
        or (stay.place_id <> booking.workshop_id
          and stay.kind <> 'trip'
          and {now} > booking.leaves_at + interval '1 minute' * booking.outbound_minutes
          and (select rate from {access.places()} where place.id = stay.place_id)
            > (select rate from {access.places()} where place.id = booking.workshop_id))
      from {access.stays()} where stay.piece_id = booking.piece_id and stay.ends_at is null) is true
    """
}
