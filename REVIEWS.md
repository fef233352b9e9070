# Reviews
The owner has since answered all ten questions below, and the bug is fixed. README.md and NOTES.md say
what holds today.

## 2027-01-09, at c5ff466
**No bug found.**

### What was tried
All of it was against the running service and Postgres.
- 200 random runs of 140 steps, against a separate model written for this review. They recorded,
  cut, struck out, assigned, booked, planned, changed rates and moved days, on past days, today and
  future ones. Every level, refusal, choice, handover and allowance agreed.
- Odd labels, numbers, ids and pages, the years 0 and 9999, and the largest rates and travel times.
- Moving a day as a stranger, as a crew, twice, and with a repeated `Idempotency-Key`.
- Moving 3,000 assigned and booked parts: alone (0.2 s), while crews booked and recorded (about 1 s
  at worst), six moves at once from two copies, and with the service killed at eight moments and the
  request retried. The day always moved whole or not at all.
- An upgrade from b40629e with 834 randomly cut pieces, which changed no level and no history.

### For the owner to decide
None of these breaks a rule as it's written, but each could hurt. Worst first. The rates are the
tickets', and the date is 2027-01-09. The bar is 5,000 g, at level 0.5 and in the cavern from
2027-01-01. It's assigned to a plate of 1,800 g with limit 2, on 2028-01-15. Travel is 180 minutes on
the road each way.

1. **One piece between two stays stops its whole day from moving.** End the bar's stay, and don't yet
   record the next. Moving 2028-01-15 to 2028-06-01 is 409 `over_limit`, and no part moves. With four
   crews ending and recording stays without a pause, five moves in six were refused. The ticket lists
   no such refusal. This is NOTES.md's open question: should a part that's `at_risk` already be let
   through?
2. **A delay that's heard of late can cost a part its copper.** With the plate on 2027-01-05, machine
   the bar today, to 4,900 g. The plate is unassigned, as the cut's reply says. Moving 2027-01-05 to
   2028-01-15 is then 200, but the plate stays unassigned, and the next part that asks is given the
   machined piece. Should the piece be held for its part?
3. **So can paperwork that's a moment late.** Book a visit, record the bar in the workshop, and let
   `leave_workshop_by` pass by a second. Record a cut that was made an hour before, and the plate is
   unassigned. Once the trip home is recorded too, the booking is `under_way` again, but the plate
   isn't given the piece back. Should it be?
4. **An allowance doesn't warn of a later booking.** Book 8,000 minutes for 2027-06-01, which puts the
   plate at 1.855322. The allowance for leaving now is still 9,416 minutes, and its reply doesn't
   mention the booking. With an earlier visit of just 5,760 minutes on record, the booked one leaves
   the plate `at_risk` at 2.729345. Booking the earlier visit replaces the later one, with no warning
   either. Should the reply say that there's a booking?
5. **A misspelt name in a visit's query is ignored,** though in a JSON body it's 400. With the
   workshop as home, `home_id=2` gives no allowance, and `home=2` gives 9,416 minutes. For a part with
   limit 0.6, `part_id=2` gives 213 minutes, and `part=2` gives the plate's 9,416. Should those be 400?
6. **An overdue booking still lengthens an allowance,** since it supplies the home. With the bar in
   the workshop and no `home_id`, there's no allowance. With an overdue booking home to the cavern
   there's 8,787 minutes, while the plate shows `at_risk` at 87.47733. The booking ticket asks for
   this, but rule 9 says that an overdue booking gives no credit. Should rule 9 name the exception?

## 2027-01-09, a second review, at 4710fd3
**One small bug found.** No data was lost, and no level was seen to be wrong.

### Bug: a refusal that loses a race can have no `code`
- **Input.** Register a piece. Send `POST /pieces/:id/stays` for it twice at once, with
  `{"kind": "storage", "place_id": 1}` and `{"kind": "machining", "place_id": 2}`. Or send
  `POST /pieces` twice at once, with the same label.
- **The right answer.** One is 201. The other is 409 with the code `overlap`, or `label_taken`, as it
  is when they're sent in turn. README.md says that a refusal has "a `code` if it's for one of the
  service's own rules".
- **What it did.** The other was 409 `{"error": "it already exists"}`, with no `code`, in 124 of 200
  races for a stay and 62 of 200 for a label. Just one record was kept each time. But a client can't
  tell which rule it broke, and a crew could take those words to mean that its own stay is on record,
  when the piece is recorded somewhere else.

Races for a place's name, a cut's label, a part and an assigned piece gave the right code in all of
200 tries each.

### What was tried
All of it was against the running service and Postgres, where the first review hadn't looked.
- Twelve callers on two copies for 70 s, recording, cutting, striking out, booking, assigning and
  changing a rate. For 35 s of that, their database connections were killed over and over, and each
  503 was retried with its key. The cuts, stays and assignments matched the replies, and the weights
  added up. A backup that was taken meanwhile was restored, and still refused a cut that didn't add up.
- Retrying a write after it had been undone, retrying a cut into 2,300 pieces, and using one key on
  another path, from another account and with a new token.
- Upgrades from 07df30c and b1b2ddb, with 20,411 pieces, 120,000 stays and a line of 300 cuts, with
  the new build killed four times as it started. No level or part changed, strikes reached the old
  shares, and the older builds wouldn't start again.
- A piece with 100,000 stays (1.3 s for its history), a page with 300,000 (0.3 s), and six cuts into
  2,000 booked pieces at once (12 s for the last).
- Replaced tokens, a changed `ADMIN_TOKEN`, a page's `next` across a restart, empty and repeated names
  in a query, a leap second, and a service whose own time zone was already on the next day.

### For the owner to decide
These go on from the six above, with the same rates, bar and plate. None breaks a rule as it's written.

7. **A visit that's too long is accepted if its paperwork is behind.** Booking 12,000 minutes in the
   workshop, leaving now, is 409 `over_limit`. The same visit leaving on 2027-01-02 is 200 and
   `under_way`, with the plate `on_track` at 0.719682, since the cavern stay was never ended. Once that
   week is recorded, the plate is `at_risk` at 2.388416. Should a booking be refused, or flagged, when
   it has the piece gone and the record has it at home?
8. **A booked piece that never leaves the surface isn't overdue.** A rod at level 0.1 has been stored
   at the workshop since 2027-01-05, so naming it for a plate is 409 `over_limit`. Book it for 30 days
   at an underground shop with rate 0, leaving on 2027-01-06, and leave its stay open. Three days after
   it should have arrived, naming it is 201 and `on_track` at 1.129261. The booking isn't overdue until
   2027-02-05, but about four more days there would spoil the rod. Should a late arrival be overdue too?
9. **A cut that's recorded after the trip home costs the part its piece,** even with no booking. Record
   a whole visit on 2027-01-05, with six hours of machining and then the cavern again. A cut during the
   machining is 409 `later_stay`, so the crew has to strike out the last two stays first. The cut then
   unassigns the plate, as its reply says, since the new piece's future is a gap. With the two stays
   recorded again, the piece fits at 0.621906 as before, but any part may take it. Like 2 and 3, this
   asks whether a piece should be held for its part. Or should a cut pass on later stays?
10. **Nobody can list the accounts.** An admin can add a second admin and keep its token. After the
    first one's token is replaced, the second still works, and can hand out any other account's but
    account 1's. No route shows that it exists, or whose name goes with a `recorded_by`. Should one?
