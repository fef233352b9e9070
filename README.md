# Copper's Days Above Ground

Cosmic rays make copper faintly radioactive, which disturbs the detectors in an underground
laboratory, and the effect fades only slowly once the copper is back below. This HTTP service keeps
track of that for each piece of ultrapure copper, and keeps its records in Postgres.

Physicists supply the exposure rates and the half-life, register each piece, and list the detector's
parts with their limits. Crews record each piece's trips, storage, cutting and machining. From those
records the service answers three questions:
- How radioactive is a piece, now or at any other time?
- Which is the cleanest piece that will meet a part's limit on installation day?
- How long can that piece spend in a workshop on the surface, and still meet the limit?

A piece's *level* is how radioactive it is, in µBq/kg. A *stay* is a time that it spent at one place,
or on one way of traveling, and a place's *rate* is how fast a level rises there, in µBq/kg per day.
Time that no stay covers is a *gap*, and counts at the highest listed rate. The level `A` follows
`dA/dt = rate - A ln 2 / half-life`, and is rounded up to six places.

## A first run
This example chooses a piece for a part, and plans its visit to the workshop. Run it in a new checkout,
since its ids assume an empty database. It needs Stet, curl, openssl and an installed Postgres.

First build the service, and start it on a development database, which is kept from run to run:

```sh
stet build
export ADMIN_TOKEN=$(openssl rand -hex 16)
kit/bin/with-database tmp/main 2> service.log &
```

Once it prints `ready`, define a short way to call it as the admin, who may do everything:

```sh
call() { curl -s "127.0.0.1:8080$2" -X "$1" -H "Authorization: Bearer $ADMIN_TOKEN" ${3:+--json "$3"}; echo; }
```

**Supply the physics.** This is the half-life of cobalt-60, and three places, which get the ids 1, 2
and 3. Each reply repeats what was saved.

```sh
call PUT  /half-life '{"days": 1925.28}'
call POST /places '{"name": "cavern", "rate": 0}'
call POST /places '{"name": "workshop", "rate": 0.25}'
call POST /places '{"name": "mountain road", "rate": 0.6}'
```

**Register two bars, and record where they are.** They're alike, and both are now in the cavern. But
nobody recorded where piece 1 spent its first day, so that day is a gap, and counts at the road's rate.

```sh
call POST /pieces '{"label": "bar A", "grams": 5000, "initial_level": 0.2, "exists_from": "2026-06-01T00:00:00Z"}'
call POST /pieces '{"label": "bar B", "grams": 5000, "initial_level": 0.2, "exists_from": "2026-06-01T00:00:00Z"}'
call POST /pieces/1/stays '{"kind": "storage", "place_id": 1, "starts_at": "2026-06-02T00:00:00Z"}'
call POST /pieces/2/stays '{"kind": "storage", "place_id": 1, "starts_at": "2026-06-01T00:00:00Z"}'
```

**List a part, and ask for the cleanest piece.**

```sh
call POST /parts '{"name": "cold plate", "grams": 1800, "level_limit": 0.5, "installs_on": "2032-01-15"}'
call POST /parts/1/assignment '{}'
```

The second reply shows that piece 2 was chosen, and that it will be down to 0.095472 by installation
day. Piece 1 would have been at 0.381938, because of its gap.

```json
{"id":1,"name":"cold plate","grams":1800.000,"level_limit":0.500000,"installs_on":"2032-01-15","status":"on_track","piece_id":2,"assigned_by":1,"projected_level":0.095472}
```

**Ask how long it can stay in the workshop,** if it leaves a year before installation, with three
hours on the road each way.

```sh
call GET '/pieces/2/visit?workshop_id=2&travel_id=3&outbound_minutes=180&return_minutes=180&leaves_at=2031-01-15T00:00:00Z'
```

It can stay for 1,792 minutes, or almost 30 hours. One minute more would take it over the limit.

```json
{"part_id":1,"limited_by":"level_limit","longest_minutes":1792,"leave_workshop_by":"2031-01-16T08:52:00.000Z","projected_level":0.499910}
```

**Book a visit of one day,** so that the service expects it, and look at the part again.

```sh
call PUT /pieces/2/booking '{"workshop_id": 2, "travel_id": 3, "home_id": 1, "leaves_at": "2031-01-15T00:00:00Z", "outbound_minutes": 180, "workshop_minutes": 1440, "return_minutes": 180}'
call GET /parts/1
```

The part's projected level now includes the visit, and is still within its limit of 0.5.

```json
{"id":1,"name":"cold plate","grams":1800.000,"level_limit":0.500000,"installs_on":"2032-01-15","status":"on_track","piece_id":2,"assigned_by":1,"projected_level":0.446295}
```

When you've finished, stop the service with `kill $!`.

## Routes
Every request needs a bearer token, except `GET /healthz`. The roles are `crew`, `physicist` and
`admin`, and each may do all that those before it may. A field with a `?` may be left out, though a
JSON body is still needed. NOTES.md has the finer rules that this page leaves out.

| Route | Role | Takes | Does |
|-|-|-|-|
| `POST /accounts` | admin | `name`, `role` | Adds an account |
| `POST /accounts/:id/token` | admin | | Gives it a new token, and ends the last. Account 1 has no token but `ADMIN_TOKEN` |
| `PUT /half-life` | physicist | `days` | Sets the half-life |
| `POST /places`, `PUT /places/:id` | physicist | `name`, `rate` | Lists or corrects a place, or a way to travel |
| `GET /half-life`, `GET /places` | crew | | Shows those |
| `POST /pieces` | physicist | `label`, `grams`, `initial_level`, `exists_from?` | Registers copper |
| `GET /pieces/:id` | crew | `at?` | Shows a piece, with its level now or `at` any time |
| `GET /pieces` | crew | `at?`, `label?`, `is_cut?` | Lists pieces, likewise |
| `POST /pieces/:id/stays` | crew | `kind`, `place_id`, `starts_at?`, `ends_at?` | Records a `trip`, `storage` or `machining`. With no end, it's open |
| `POST /stays/:id/end` | crew | `at?` | Ends an open stay |
| `DELETE /stays/:id` | crew | | Strikes out a mistake, and all that cuts passed on from it, which leaves gaps. The reply's `piece_ids` are the pieces that lost a stay of their own, lowest first |
| `POST /pieces/:id/cut` | crew | `pieces` (each `label`, `grams`), `scrap_grams`, `at?` | Cuts a piece into new ones |
| `GET /pieces/:id/history` | crew | | Shows each stay and gap, from the first ancestor on |
| `POST /parts`, `PUT /parts/:id` | physicist | `name`, `grams`, `level_limit`, `installs_on` | Lists or changes a part |
| `POST /parts/reschedule` | physicist | `from`, `to` | Moves all of one installation day's parts to another. The reply's `part_ids` are those that moved, lowest first |
| `GET /parts`, `GET /parts/:id` | crew | | Shows parts as `unassigned`, `on_track` or `at_risk` |
| `POST /parts/:id/assignment` | physicist | `piece_id?` | Assigns the cleanest free piece that fits, or the one named |
| `DELETE /parts/:id/assignment` | physicist | | Releases the piece |
| `GET /pieces/:id/visit` | crew | See below | Says how long a workshop visit can last |
| `PUT /pieces/:id/booking` | crew | See below | Books a workshop visit, in place of any that the piece has |
| `DELETE /pieces/:id/booking` | crew | | Cancels it |
| `GET /bookings` | crew | `status?` | Lists bookings, by piece |

### Requests and replies
Times are RFC 3339, in the years 0 to 9999 once they're in UTC. A list takes `limit`, and `after` with
the last page's `next`. A write that's retried within a day with the same `Idempotency-Key` header
happens once. A refusal has an `error`, and a `code` if it's for one of the service's own rules.

A `GET` takes its fields in the query, and the other methods in the body. A name that a route doesn't
take there is 400 `unknown_name`, with the name in `field`, after any 401 or 403. Only `/healthz`
ignores its query. An empty value is 400 in a visit's query and for `limit`, and elsewhere it counts
as left out.

A piece's label or a place's name that begins or ends with a space, a tab or a line break is 400, in
any body. Any that's on record already stays as it is, and can still be found and used.

### Planning a visit
`GET /pieces/:id/visit` needs `workshop_id`, `outbound_minutes` and `return_minutes`. It may also have:

| Field | Meaning | If it's left out |
|-|-|-|
| `leaves_at` | When the piece leaves | It leaves now |
| `travel_id` | The way that it travels | The travel is a gap |
| `home_id` | Where it waits afterward | It waits at its booking's home, overdue or not, or else where it is now |
| `part_id` | The part whose limit it has to meet | It's the part that the piece is assigned to |

The reply is the visit's *allowance*: the longest that the piece can stay, and still meet the limit
and be home before installation day begins. It has `longest_minutes` and `leave_workshop_by`, which
are null if the travel alone is too much, and says whether it's `limited_by` the `level_limit` or the
`installation_day`.

A planned visit starts from the piece's projected level as it leaves, and takes the place of whatever
is then left of its booking. So the allowance for a visit before a booked one leaves nothing for the
booked one.

If an assigned piece is planned for another part, the reply is the shorter of the two allowances,
with its `part_id`. A null allowance counts as the shortest, and a tie goes to the piece's own part.
Naming a part that the piece is too light for is 409 `too_light`.

### Booking a visit
A booking needs `workshop_id`, `home_id`, `outbound_minutes`, `workshop_minutes` and
`return_minutes`. It may also have `travel_id` (or else the travel is a gap) and `leaves_at` (or else
now), which may have passed. It's shown with those, and `piece_id`, `label`, `part_id`, `booked_by`,
`leave_workshop_by`, `home_by` and `status`.

A booking is refused with 409 `already_cut`, 400 `unknown_place`, 400 if `home_by` would be after the
year 9999, or 400 `in_the_past` if its piece would be held up or it would be overdue already, as the
next section explains. For a piece that's held up, assigned or not, the `error` names the stay: end
that, and ask again. An assigned piece has to fit its part with the new booking, or it's 409 `away` or
`over_limit`.

**A booking is judged only on what's left of it.** Time that has passed counts as the record has it.
So while a piece's stays are behind, as when its trip out is still open or it isn't yet due at the
workshop, its level can be too low, and its part may show `at_risk` once they're recorded.

### A booking's status
A piece is *held up* when `leaves_at` plus `outbound_minutes` has passed, and its open stay is
`storage` or `machining` anywhere but the booking's workshop. A booking is `overdue`:
- Once `home_by` has passed.
- While `leave_workshop_by` has passed and the piece's open stay is at the workshop.
- While the piece is held up at a place whose rate is higher than the workshop's. Anywhere else the
  booking goes on counting, since the piece may have left unrecorded.

Otherwise it's `planned` before `leaves_at`, and `under_way` from then. Unless it's overdue, it counts
in every future level.

### Moving a day
A day can be moved earlier or later, from one that's over, and to today. Its parts keep their pieces,
and stays and bookings don't move. A move is refused, in this order, with 400 `same_day`, 409
`too_late` if `to` is over, or 409 `no_parts` if no part is on `from`. Then each assigned piece has to
fit its part on the new day, even if that part is `at_risk` already, or it's 409 `away` or
`over_limit`. That `error` names the lowest part whose piece doesn't fit. Change the piece's booking
or release it, and ask again. A refusal moves no part.

## What's proved, and what isn't
A proof covers every input, and a test covers only those that it tries. The proofs here are of the
calculations, whenever those give an answer. Three things that all the rules rely on are only tested:
the decay formula itself, reading and saving the right rows, and passing values between a request,
the calculations and the reply. The numbers in parentheses are those of the rules in NOTES.md.

### Proved
- **Levels (2, 3).** Every moment of a piece's life counts exactly once. It counts at a place's rate
  if a stay puts the piece there, and at the highest listed rate if none does. A level is the
  starting level, taken through those stays and gaps in order, and so is each line of a history. Up
  to a million µBq/kg, rounding adds at most a millionth, and takes off at most two billionths.
- **Inheritance (3).** A registered piece starts at its stated level. A cut piece starts at exactly
  the level that its parent's stays and gaps had led to, and before then it has the level of the
  ancestor that held its copper. That a history also lists the ancestors' lines is only tested.
- **Bookings (9).** A booking's `leave_workshop_by`, `home_by` and `status`, and whether its piece
  is held up, are worked out as described above. A booking never changes a piece's level for now or
  earlier. An overdue one doesn't change it for any time, and that includes one whose piece is held
  up somewhere worse than the workshop. Otherwise, what's left of the trip out, the workshop and the
  trip back each counts at its own rate, and then home does. Four things are only tested:
  refusing to book a piece that's held up (10), filtering by status, ending a booking, and that a cut
  leaves the new pieces projected as their parent was (8).
- **Projections (1).** If a piece exists by the end of installation day, its projected level is one
  that its copper has on that day. The copper is no higher as the day starts, as it ends, or at any
  moment that day when it's cut or a stay or a booked leg starts or ends. That it's no higher in
  between those moments is only tested.
- **Choosing (1, 10).** A piece is judged to fit exactly when it's uncut and heavy enough, it began
  before installation day ended, any booking has it home by the start of that day, and its projected
  level is within the limit. If any piece on offer fits, the one that's chosen is the cleanest that
  does, then the lightest, then the first recorded. It's only tested that the routes act on this:
  assigning, handing a part over at a cut, changing a part, moving a day and booking. So are offering
  every free piece, refusing to choose once the day is over, and showing `at_risk`.
- **Cuts (4).** A cut passes the weight check exactly when its pieces and scrap add up to the parent.
- **Visits (5).** A visit that takes just its allowance has the piece home by the start of
  installation day, and within the limit as that day starts and ends. One more minute would fail
  that test, and there's no allowance exactly when the travel alone fails it. `leave_workshop_by` and
  `limited_by` agree with this. Of two parts' allowances the shorter is given, and in a tie it's that
  of the piece's own part. The proof is of this one visit, so it leaves out any that's booked for
  later. These are only tested:
  - That a shorter visit is safe too, and so that the reply also suits the part that allows longer.
  - The reply's `part_id` and `projected_level`.
  - Finding the piece's own part, its level as it leaves, and its home. The home may come from an
    overdue booking, so such a booking can still change an allowance.

### Checked by the database on every write
- A cut's weights add up (4), and its pieces begin at the moment of the cut (3).
- A piece's weight, origin and time of cutting never change once they're recorded (3, 4).
- A piece's stays never overlap (6), and lie within its life. Only a cut leaves one with no time.
- A stay isn't struck out while a share that's recorded as passed on from it stands (3). That a cut
  records this, and the upgrade finds it for earlier cuts, is only tested.
- A piece serves at most one part (6), and a part has at most one piece, which is uncut and at least
  as heavy. The database doesn't know levels, so it doesn't check a part's limit.
- A booked piece is uncut, and an assigned one is booked home by the start of installation day (10).
- Account 1 has no stored token, so changing `ADMIN_TOKEN` ends every way to sign in as it.

A test sends plain statements that break each of these.

### Only tested
- **The decay formula,** and the routes that record, cut, strike out, assign, plan, book and move a
  day, are compared with a separate model in src/model.tests, which steps through the decay an hour
  at a time.
- **Who may do what (7).** Every route is tried as each role. The compiler also refuses a write to a
  table without a caller of the role that src/access.stet asks for.
- **Queries (13).** Every route is sent every name, and has to read it or refuse it. The compiler
  also refuses a route that takes one of the library's callers, which wouldn't check the names.
- **Races, retries and crashes.** Twenty-eight pairs of requests are raced at 97 head starts each.
  They cover each of the database's keys that two requests can clash on, where the loser has to get
  the reply that it would for coming second (11). Only serializable transactions keep a piece within
  its limit when a change to that limit, a move of its day, an assignment and a booking race. A day's
  parts move in one statement (12), which is raced and crashed too.
- **The order of refusals.** Requests that break several rules at once are sent to the routes that
  cut, assign, plan and book.

## Running it in a laboratory
Build it with `stet release`. It needs Postgres 14 or later in `DATABASE_URL`, and creates its own
tables. `ADMIN_TOKEN` is the first admin's token, and has to be at least 16 bytes. Use that to add an
account for each person. `HOST` and `PORT` default to 127.0.0.1:8080, and `HOSTS` lists any other
names that it's called by. Any number of copies can share the database.

### Size
These figures come from trials by hand.
- Choosing among 20,000 pieces with 500,000 stays took about a second and 220 MB. Sixteen such choices
  at once took 11 s and 1.6 GB. A piece's history is gone through once as it's loaded, however many
  levels are needed.
- A page of a list loads all of its pieces' stays, and with about 800,000 it fails for lack of CPU
  time, so ask for a smaller `limit`.
- Striking out a stay that was passed on to 50,000 pieces took under 3 s.
- Filtering 20,000 bookings by status took under 0.1 s.
- Moving a day took about a second and 200 MB with 20,000 assigned parts, and 4 s with 200,000
  unassigned ones.

### Upgrading from a build that didn't notice pieces that are held up
The upgrade changes no record, and only adds an index. But a booking whose piece is held up somewhere
worse than its workshop is `overdue` from then on, so look for parts that have become `at_risk`. Stop
the older copies, since they would still give such a piece credit.

### Upgrading from a build that had no bookings
Stop the older copies first, since they would judge pieces with no regard to their bookings. They
won't start again on the upgraded database. The upgrade changes no level.

### Upgrading from a build that didn't strike out shares
Stop the older copies first, since their cuts don't record which stay they passed on. The upgrade
strikes nothing out and changes no level. For the cuts that are already recorded, it has limits:
- A new piece's stay counts as passed on if it starts at the cut, with the kind and place of the
  parent's stay that ends there. So one like that goes with the parent's even if a crew recorded it
  separately. If no such stay ends there, one that was cut at its first moment counts instead.
- If a stay was struck out before the upgrade, its shares still stand, and their pieces still have
  credit for them. Strike out each by its own id, which the piece's history shows.

## Where things are
| Path | What it holds |
|-|-|
| src/routes/ | Every route, in a file that's named for it |
| src/piece.stet, timeline.stet, physics.stet, booking.stet | A piece, its stays and gaps, the decay formula and a booked visit |
| src/life.stet, stock.stet, history.stet | One piece's level, the same through its cuts, and its history |
| src/fit.stet, visit.stet, cut.stet | Whether a piece fits a part, how long a visit can last, and whether a cut adds up |
| src/records.stet, assignments.stet, checks.stet | What the routes share: loading records, assigning pieces and refusing requests |
| src/access.stet, queries.stet, units.stet | Who may change which table, the names that a query may have, and each value's range |
| src/database.stet | The tables, and the rules that the database keeps |
| test/ | Scripts that race the built service, and run it on a large stock |

Where two names are alike, as with booking.stet and routes/bookings.stet, the first only calculates,
and the second reads the request and the database.

Tests are beside the code, in .tests files. Those of the whole service share the helpers in
src/lab.tests, and those that cross several routes are in races.tests, refusals.tests, labels.tests,
upgrades.tests and agreement.tests. To run all the proofs and tests, which takes about 20 minutes, use
`sh .ci/run`.
