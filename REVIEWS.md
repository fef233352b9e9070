# Reviews

## 2027-01-09, at c5ff466
**No bug found.**

### What was tried
All of it was against the running service and Postgres.
- 200 random runs of 140 steps, against a separate model written for this review. They recorded,
  cut, struck out, assigned, booked, planned, changed rates and moved days, on past days, today and
  future ones. Every level, refusal, choice, handover and allowance agreed.
- Odd labels, numbers, ids and pages, the years 0 and 9999, and the largest rates and travel times.
- Moving a day as a stranger, as a crew, twice, and with a repeated `Idempotency-Key`.
- Moving 3,000 assigned and booked parts: alone (0.2 s), while crews booked and recorded (about 1 s
  at worst), six moves at once from two copies, and with the service killed at eight moments and the
  request retried. The day always moved whole or not at all.
- An upgrade from b40629e with 834 randomly cut pieces, which changed no level and no history.

### For the owner to decide
None of these breaks a rule as it's written, but each could hurt. Worst first. The rates are the
tickets', and the date is 2027-01-09. The bar is 5,000 g, at level 0.5 and in the cavern from
2027-01-01. It's assigned to a plate of 1,800 g with limit 2, on 2028-01-15. Travel is 180 minutes on
the road each way.

1. **One piece between two stays stops its whole day from moving.** End the bar's stay, and don't yet
   record the next. Moving 2028-01-15 to 2028-06-01 is 409 `over_limit`, and no part moves. With four
   crews ending and recording stays without a pause, five moves in six were refused. The ticket lists
   no such refusal. This is NOTES.md's open question: should a part that's `at_risk` already be let
   through?
2. **A delay that's heard of late can cost a part its copper.** With the plate on 2027-01-05, machine
   the bar today, to 4,900 g. The plate is unassigned, as the cut's reply says. Moving 2027-01-05 to
   2028-01-15 is then 200, but the plate stays unassigned, and the next part that asks is given the
   machined piece. Should the piece be held for its part?
3. **So can paperwork that's a moment late.** Book a visit, record the bar in the workshop, and let
   `leave_workshop_by` pass by a second. Record a cut that was made an hour before, and the plate is
   unassigned. Once the trip home is recorded too, the booking is `under_way` again, but the plate
   isn't given the piece back. Should it be?
4. **An allowance doesn't warn of a later booking.** Book 8,000 minutes for 2027-06-01, which puts the
   plate at 1.855322. The allowance for leaving now is still 9,416 minutes, and its reply doesn't
   mention the booking. With an earlier visit of just 5,760 minutes on record, the booked one leaves
   the plate `at_risk` at 2.729345. Booking the earlier visit replaces the later one, with no warning
   either. Should the reply say that there's a booking?
5. **A misspelt name in a visit's query is ignored,** though in a JSON body it's 400. With the
   workshop as home, `home_id=2` gives no allowance, and `home=2` gives 9,416 minutes. For a part with
   limit 0.6, `part_id=2` gives 213 minutes, and `part=2` gives the plate's 9,416. Should those be 400?
6. **An overdue booking still lengthens an allowance,** since it supplies the home. With the bar in
   the workshop and no `home_id`, there's no allowance. With an overdue booking home to the cavern
   there's 8,787 minutes, while the plate shows `at_risk` at 87.47733. The booking ticket asks for
   this, but rule 9 says that an overdue booking gives no credit. Should rule 9 name the exception?
