# Notes

## Open questions
None.

## Rules that must always hold
1. No piece is given to a part unless it's projected to meet the limit on installation day, however
   late the record is made.
2. Time that nobody accounted for counts as the worst listed exposure.
3. A cut piece carries its parent's whole history, including what's corrected later, and no piece gets
   credit for a stay that's been struck out, however often its copper was cut during that stay.
   README.md gives the limits for records from before cuts said which stay they passed on.
4. A cut neither makes nor loses copper: the pieces and the scrap weigh what the parent did.
5. A workshop visit that keeps to its allowance takes a piece over neither its own part's limit nor
   the named part's.
6. A piece is never in two places at once, or promised to two parts.
7. Only physicists set rates, the half-life, limits and starting levels, choose the stock, and move a
   day.
8. A piece that's cut during a booked visit leaves its new pieces projected just as it was.
9. A booking isn't a stay, so it's in no history, fills no gap and never changes a level for a time
   that has passed. While it's overdue, as it is when its piece is held up somewhere worse than its
   workshop, the piece is projected as if it had none, except that the booking still supplies the
   home for an allowance that doesn't name one.
10. No booking is accepted for a piece that's held up, or that would take an assigned piece over its
    limit, and no assigned piece is ever booked to come home after installation day begins, even when
    requests race.
11. Losing a race gives the same refusal as coming second.
12. When a day is moved, its parts all move together or none of them does, even when requests race or
    the service stops partway.
13. No request is answered as if a name in its query hadn't been sent, apart from `/healthz` and the
    empty values that README.md says count as left out.

## Other rules

### Requests
- A request that had begun when its token was replaced may finish.
- `GET /healthz` says that the service is running, even while its database is down.
- A query name that a route doesn't take is refused even if its value is empty, and before the path's
  id, the body or an `Idempotency-Key` is looked at.

### Pieces, places and levels
- No piece can be registered until there's a half-life and at least one place.
- A new rate or half-life applies to the past too, as a better measurement. A place that really
  changes, as with new shielding, is listed as a new place.
- A label belongs to one uncut piece at a time, so a piece's remainder may keep it.
- The blanks that a label or a place's name can't begin or end with are the space, the tab, LF and CR.
  One that's on record can't be sent back with them, so correcting such a place's rate renames it,
  and such a piece's remainder needs another label.
- Rounding a level up ignores an excess of under one part in 10^12, which is the arithmetic's noise.
- A piece's `level` is null before its first ancestor's history begins, and after it's been cut.
- In the future, a piece remains where it is now. If no stay says where that is, the future is a gap.
  A booked piece does so until `leaves_at`, follows what's left of its booking by the clock, and then
  remains at home.

### Stays and cuts
- A record is of what has happened, so its times can't be in the future. One that's left out is now.
- A new stay doesn't end the open one. The crew has to end that, so an unrecorded trip is a gap.
- A cut ends the parent's stay, and each new piece gets the rest of it, which is its *share*. A cut is
  refused if the parent has a stay that starts after it.
- Weights are exact to the milligram. Copper lost in machining is a cut into one piece and scrap.
- A cut can't be undone, and a piece's weight and initial level can't be changed. A piece that was
  registered wrongly is cut wholly to scrap, and a physicist registers it again.
- A stay that's struck out is kept in the database, with who struck it, but isn't shown. Its shares
  go with it, even one that has since been ended. Striking out a share reaches its piece's
  descendants, but not its parent or siblings, nor a stay that a crew recorded separately.
- A stay that was cut at its first moment isn't shown and can't be ended, but can be struck out,
  once. Its own piece loses no time by that, and so isn't in `piece_ids`, which may be empty.

### Parts
- A piece that's booked home after installation day begins is `away`, even if the booking is overdue.
  That refusal comes after `too_light` and before `over_limit`.
- All of installation day counts, in UTC: its highest level has to be at or under the limit. For a
  piece that's cut that day, that includes its parent's morning.
- Parts are served in the order that they're asked for. The cleanest piece isn't saved for a
  stricter part, so assign the strictest first, or name the piece.
- An assigned piece that stops meeting its limit stays assigned, and its part shows `at_risk`.
- When an assigned piece is cut, its part gets the lightest of the new pieces that fits. If none does,
  the part is unassigned until a physicist assigns it again. The cut's reply says which.
- While a part has a piece, a change to its weight, limit or day is refused unless the piece fits,
  and the day that it would then have isn't over.
- Once installation day is over, a piece that existed before it ended is still judged for the part,
  from its record as it now stands, when it's named or a cut hands the part over. One that began
  later never fits, so a cut that's made after the day leaves the part unassigned. Naming such a
  piece is `too_late`, and so is asking for the cleanest.

### Bookings
- A time has passed once the clock is beyond it, so a booking isn't yet overdue at `home_by` itself.
- A booking ends when a crew records an open stay at its home that starts after `leaves_at`. A share
  doesn't end it, nor does a stay that was recorded before it was booked. Striking out the stay
  doesn't bring the booking back.
- A cut ends the parent's booking, and each new piece gets a copy, with the same `booked_by`, before
  the part is handed over. Each copy is then changed or ended on its own.
- A booking can be cancelled even if that leaves its piece's part `at_risk`.
