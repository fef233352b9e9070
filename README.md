# Copper's Days Above Ground

An HTTP service on Postgres that follows ultrapure copper between the surface and an underground
laboratory. Physicists register each piece, and crews record its trips, storage, cutting and
machining. From the physicists' rates and half-life, it works out each piece's level at any time,
gives each detector part the cleanest stock that will meet its limit, and says how long a workshop
visit can last. A crew can book that visit, so that the piece is expected home.

A level is in µBq/kg, and a place's rate is in µBq/kg per day. The level `A` follows
`dA/dt = rate - A ln 2 / half-life`, and is rounded up to six places. Time that no stay covers is a
*gap*, and counts at the highest listed rate. NOTES.md has the rules that the spec leaves out.

## Running it
Build it with `stet build`, which writes tmp/main, or with `stet release` to ship it. It needs
Postgres 14 or later in `DATABASE_URL`, and creates its own tables. `HOST` and `PORT` default to
127.0.0.1:8080, and `HOSTS` lists any other names that it's called by. To try it on a development
database:

```sh
export ADMIN_TOKEN=$(openssl rand -hex 16)
kit/bin/with-database tmp/main &
```

Once it prints `ready`:

```sh
call() { curl -s "127.0.0.1:8080$2" -X "$1" -H "Authorization: Bearer $ADMIN_TOKEN" ${3:+--json "$3"}; echo; }

call PUT  /half-life '{"days": 1925.28}'
call POST /places '{"name": "cavern", "rate": 0}'
call POST /places '{"name": "workshop", "rate": 0.25}'
call POST /places '{"name": "mountain road", "rate": 0.6}'

call POST /pieces '{"label": "bar 7", "grams": 5000, "initial_level": 0.2, "exists_from": "2026-06-01T08:00:00Z"}'
call POST /pieces/1/stays '{"kind": "trip", "place_id": 3, "starts_at": "2026-06-01T08:00:00Z", "ends_at": "2026-06-01T11:00:00Z"}'
call POST /pieces/1/stays '{"kind": "storage", "place_id": 1, "starts_at": "2026-06-01T12:00:00Z"}'
call POST /pieces/1/cut '{"pieces": [{"label": "7a", "grams": 3000}, {"label": "7b", "grams": 1950}], "scrap_grams": 50}'
call GET  /pieces/3/history

call POST /parts '{"name": "cold plate", "grams": 1800, "level_limit": 0.3, "installs_on": "2032-01-15"}'
call POST /parts/1/assignment '{}'
call GET  '/pieces/3/visit?workshop_id=2&travel_id=3&outbound_minutes=180&return_minutes=180'
call PUT  /pieces/3/booking '{"workshop_id": 2, "travel_id": 3, "home_id": 1, "outbound_minutes": 180, "workshop_minutes": 60, "return_minutes": 180}'
call POST /parts/reschedule '{"from": "2032-01-15", "to": "2032-06-01"}'
```

### Upgrading from a build that didn't notice pieces that are held up
The upgrade changes no record, and only adds an index. But a booking whose piece is held up somewhere
worse than its workshop is `overdue` from then on, so look for parts that have become `at_risk`. Stop
the older copies, since they would still give such a piece credit.

### Upgrading from a build that had no bookings
Stop the older copies first, since they would judge pieces with no regard to their bookings. They
won't start again on the upgraded database. The upgrade changes no level.

### Upgrading from a build that didn't strike out shares
Stop the older copies first, since their cuts don't record which stay they passed on. The upgrade
strikes nothing out and changes no level. For the cuts that are already recorded, it has limits:
- A new piece's stay counts as passed on if it starts at the cut, with the kind and place of the
  parent's stay that ends there. So one like that goes with the parent's even if a crew recorded it
  separately. If no such stay ends there, one that was cut at its first moment counts instead.
- If a stay was struck out before the upgrade, its shares still stand, and their pieces still have
  credit for them. Strike out each by its own id, which the piece's history shows.

## Routes
Send a bearer token. The roles are `crew`, `physicist` and `admin`, and each may do all that those
before it may. Times are RFC 3339, in the years 0 to 9999 once they're in UTC. A field with a `?` may
be left out, though a JSON body is still needed. A list takes `limit`, and `after` with the last
page's `next`. A write that's retried within a day with the same `Idempotency-Key` header happens
once. A refusal has an `error`, and a `code` if it's for one of the service's own rules.

A `GET` takes its fields in the query, and the other methods in the body. A name that a route doesn't
take there is 400 `unknown_name`, with the name in `field`, after any 401 or 403. Only `/healthz`
ignores its query. An empty value is 400 in a visit's query and for `limit`, and elsewhere it counts
as left out.

A piece's label or a place's name that begins or ends with a space, a tab or a line break is 400, in
any body. Any that's on record already stays as it is, and can still be found and used.

| Route | Role | Takes | Does |
|-|-|-|-|
| `POST /accounts` | admin | `name`, `role` | Adds an account |
| `POST /accounts/:id/token` | admin | | Gives it a new token, and ends the last. Account 1 has no token but `ADMIN_TOKEN` |
| `PUT /half-life` | physicist | `days` | Sets the half-life |
| `POST /places`, `PUT /places/:id` | physicist | `name`, `rate` | Lists or corrects a place, or a way to travel |
| `GET /half-life`, `GET /places` | crew | | Shows those |
| `POST /pieces` | physicist | `label`, `grams`, `initial_level`, `exists_from?` | Registers copper |
| `GET /pieces/:id` | crew | `at?` | Shows a piece, with its level now or `at` any time |
| `GET /pieces` | crew | `at?`, `label?`, `is_cut?` | Lists pieces, likewise |
| `POST /pieces/:id/stays` | crew | `kind`, `place_id`, `starts_at?`, `ends_at?` | Records a `trip`, `storage` or `machining`. With no end, it's open |
| `POST /stays/:id/end` | crew | `at?` | Ends an open stay |
| `DELETE /stays/:id` | crew | | Strikes out a mistake, and all that cuts passed on from it, which leaves gaps. The reply's `piece_ids` are the pieces that lost a stay of their own, lowest first |
| `POST /pieces/:id/cut` | crew | `pieces` (each `label`, `grams`), `scrap_grams`, `at?` | Cuts a piece into new ones |
| `GET /pieces/:id/history` | crew | | Shows each stay and gap, from the first ancestor on |
| `POST /parts`, `PUT /parts/:id` | physicist | `name`, `grams`, `level_limit`, `installs_on` | Lists or changes a part |
| `POST /parts/reschedule` | physicist | `from`, `to` | Moves all of one installation day's parts to another. The reply's `part_ids` are those that moved, lowest first |
| `GET /parts`, `GET /parts/:id` | crew | | Shows parts as `unassigned`, `on_track` or `at_risk` |
| `POST /parts/:id/assignment` | physicist | `piece_id?` | Assigns the cleanest free piece that fits, or the one named |
| `DELETE /parts/:id/assignment` | physicist | | Releases the piece |
| `GET /pieces/:id/visit` | crew | See below | Says how long a workshop visit can last |
| `PUT /pieces/:id/booking` | crew | See below | Books a workshop visit, in place of any that the piece has |
| `DELETE /pieces/:id/booking` | crew | | Cancels it |
| `GET /bookings` | crew | `status?` | Lists bookings, by piece |

A day can be moved earlier or later, from one that's over, and to today. Its parts keep their pieces,
and stays and bookings don't move. A move is refused, in this order, with 400 `same_day`, 409
`too_late` if `to` is over, or 409 `no_parts` if no part is on `from`. Then each assigned piece has to
fit its part on the new day, even if that part is `at_risk` already, or it's 409 `away` or
`over_limit`. That `error` names the lowest part whose piece doesn't fit. Change the piece's booking
or release it, and ask again. A refusal moves no part.

A visit needs `workshop_id`, `outbound_minutes` and `return_minutes`. It may also have `leaves_at`
(or else now), `travel_id` (or else the travel is a gap), `home_id` (where the piece then waits, or
else its booking's home, overdue or not, or else where it is now) and `part_id` (or else the part
that it's assigned to). The reply has `longest_minutes` and `leave_workshop_by`, which are null if
the travel alone is too much, and says whether it's `limited_by` the `level_limit` or the
`installation_day`.

A planned visit starts from the piece's projected level as it leaves, and takes the place of whatever
is then left of its booking. So the allowance for a visit before a booked one leaves nothing for the
booked one.

If an assigned piece is planned for another part, the reply is the shorter of the two allowances,
with its `part_id`. No allowance is shorter than any, and a tie goes to the piece's own part. Naming a
part that the piece is too light for is 409 `too_light`.

A booking needs `workshop_id`, `home_id`, `outbound_minutes`, `workshop_minutes` and
`return_minutes`. It may also have `travel_id` (or else the travel is a gap) and `leaves_at` (or else
now), which may have passed. It's shown with those, and `piece_id`, `label`, `part_id`, `booked_by`,
`leave_workshop_by`, `home_by` and `status`.

A piece is *held up* when `leaves_at` plus `outbound_minutes` has passed, and its open stay is
`storage` or `machining` anywhere but the booking's workshop. A booking is `overdue`:
- Once `home_by` has passed.
- While `leave_workshop_by` has passed and the piece's open stay is at the workshop.
- While the piece is held up at a place whose rate is higher than the workshop's. Anywhere else the
  booking goes on counting, since the piece may have left unrecorded.

Otherwise it's `planned` before `leaves_at`, and `under_way` from then. Unless it's overdue, it counts
in every future level.

A booking is refused with 409 `already_cut`, 400 `unknown_place`, 400 if `home_by` would be after the
year 9999, or 400 `in_the_past` if its piece would be held up or it would be overdue already. For a
piece that's held up, assigned or not, the `error` names the stay: end that, and ask again. An assigned
piece has to fit its part with the new booking, or it's 409 `away` or `over_limit`.

**A booking is judged only on what's left of it.** Time that has passed counts as the record has it.
So while a piece's stays are behind, as when its trip out is still open or it isn't yet due at the
workshop, its level can be too low, and its part may show `at_risk` once they're recorded.

## What's proved, and what isn't
The proofs cover the calculations, whenever those give an answer. Three things that all the rules
rely on are only tested: the decay formula itself, reading and saving the right rows, and passing
values between a request, the calculations and the reply. The numbers below are those of the rules
in NOTES.md.

### Proved
- **Levels (2, 3).** Every moment of a piece's life counts exactly once. It counts at a place's rate
  if a stay puts the piece there, and at the highest listed rate if none does. A level is the
  starting level, taken through those stays and gaps in order, and so is each line of a history. Up
  to a million µBq/kg, rounding adds at most a millionth, and takes off at most two billionths.
- **Inheritance (3).** A registered piece starts at its stated level. A cut piece starts at exactly
  the level that its parent's stays and gaps had led to, and before then it has the level of the
  ancestor that held its copper. That a history also lists the ancestors' lines is only tested.
- **Bookings (9).** A booking's `leave_workshop_by`, `home_by` and `status`, and whether its piece
  is held up, are worked out as described above. A booking never changes a piece's level for now or
  earlier. An overdue one doesn't change it for any time, and that includes one whose piece is held
  up somewhere worse than the workshop. Otherwise, what's left of the trip out, the workshop and the
  trip back each counts at its own rate, and then home does. Refusing to book a piece that's held up (10),
  filtering by status, ending a booking, and that a cut leaves the new pieces projected as their
  parent was (8), are only tested.
- **Projections (1).** If a piece exists by the end of installation day, its projected level is one
  that its copper has on that day. The copper is no higher as the day starts, as it ends, or at any
  moment that day when it's cut or a stay or a booked leg starts or ends. That it's no higher in
  between those moments is only tested.
- **Choosing (1, 10).** A piece is judged to fit exactly when it's uncut and heavy enough, it began
  before installation day ended, any booking has it home by the start of that day, and its projected
  level is within the limit. If any piece on offer fits, the one that's chosen is the cleanest that
  does, then the lightest, then the first recorded. It's only tested that the routes act on this:
  assigning, handing a part over at a cut, changing a part, moving a day and booking. So are offering
  every free piece, refusing to choose once the day is over, and showing `at_risk`.
- **Cuts (4).** A cut passes the weight check exactly when its pieces and scrap add up to the parent.
- **Visits (5).** A visit that takes just its allowance has the piece home by the start of
  installation day, and within the limit as that day starts and ends. One more minute would fail
  that test, and there's no allowance exactly when the travel alone fails it. `leave_workshop_by` and
  `limited_by` agree with this. Of two parts' allowances the shorter is given, and in a tie it's that
  of the piece's own part. The proof is of this one visit, so it leaves out any that's booked for
  later. These are only tested:
  - That a shorter visit is safe too, and so that the reply also suits the part that allows longer.
  - The reply's `part_id` and `projected_level`.
  - Finding the piece's own part, its level as it leaves, and its home. The home may come from an
    overdue booking, so such a booking can still change an allowance.

### Checked by the database on every write
- A cut's weights add up (4), and its pieces begin at the moment of the cut (3).
- A piece's weight, origin and time of cutting never change once they're recorded (3, 4).
- A piece's stays never overlap (6), and lie within its life. Only a cut leaves one with no time.
- A stay isn't struck out while a share that's recorded as passed on from it stands (3). That a cut
  records this, and the upgrade finds it for earlier cuts, is only tested.
- A piece serves at most one part (6), and a part has at most one piece, which is uncut and at least
  as heavy. The database doesn't know levels, so it doesn't check a part's limit.
- A booked piece is uncut, and an assigned one is booked home by the start of installation day (10).
- Account 1 has no stored token, so changing `ADMIN_TOKEN` ends every way to sign in as it.

A test sends plain statements that break each of these.

### Only tested
- **The decay formula,** and the routes that record, cut, strike out, assign, plan, book and move a
  day, are compared with a separate model in src/model.tests, which steps through the decay an hour
  at a time.
- **Who may do what (7).** Every route is tried as each role. The compiler also refuses a write to a
  table without a caller of the role that src/access.stet asks for.
- **Queries (13).** Every route is sent every name, and has to read it or refuse it. The compiler
  also refuses a route that takes one of the library's callers, which wouldn't check the names.
- **Races, retries and crashes.** Twenty-eight pairs of requests are raced at 97 head starts each.
  They cover each of the database's keys that two requests can clash on, where the loser has to get
  the reply that it would for coming second (11). Only serializable transactions keep a piece within
  its limit when a change to that limit, a move of its day, an assignment and a booking race. A day's
  parts move in one statement (12), which is raced and crashed too.
- **Size.** A piece's history is gone through once as it's loaded, however many levels are needed.
  In a trial by hand, choosing among 20,000 pieces with 500,000 stays took about a second and
  220 MB. Sixteen such choices at once took 11 s and 1.6 GB. A page of a list loads all of its
  pieces' stays, and with about 800,000 it fails for lack of CPU time, so ask for a smaller `limit`.
  Striking out a stay that was passed on to 50,000 pieces took under 3 s.
  Filtering 20,000 bookings by status took under 0.1 s. Moving a day took about a second and 200 MB with
  20,000 assigned parts, and 4 s with 200,000 unassigned ones.
