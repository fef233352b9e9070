# Copper's Days Above Ground

An HTTP service on Postgres that follows ultrapure copper between the surface and an underground
laboratory. Crews record each piece's trips, storage, cutting and machining. From the physicists'
rates and half-life, it works out each piece's level at any time, gives each detector part the
cleanest stock that will meet its limit, and says how long a workshop visit can last.

A level is in µBq/kg, and a place's rate is in µBq/kg per day. The level `A` follows
`dA/dt = rate - A ln 2 / half-life`, and is rounded up to six places. Time that no stay covers is a
*gap*, and counts at the highest listed rate. NOTES.md has the choices that the spec left open.

## Running it
Build it with `stet build`, which writes tmp/main, or with `stet release` to ship it. It needs
Postgres 14 or later in `DATABASE_URL`, and creates its own tables. `HOST` and `PORT` default to
127.0.0.1:8080, and `HOSTS` lists any other names that it's called by. To try it on a development
database:

```sh
export ADMIN_TOKEN=$(openssl rand -hex 16)
kit/bin/with-database tmp/main &
```

Once it prints `ready`:

```sh
call() { curl -s "127.0.0.1:8080$2" -X "$1" -H "Authorization: Bearer $ADMIN_TOKEN" ${3:+--json "$3"}; echo; }

call PUT  /half-life '{"days": 1925.28}'
call POST /places '{"name": "cavern", "rate": 0}'
call POST /places '{"name": "workshop", "rate": 0.25}'
call POST /places '{"name": "mountain road", "rate": 0.6}'

call POST /pieces '{"label": "bar 7", "grams": 5000, "initial_level": 0.2, "exists_from": "2026-06-01T08:00:00Z"}'
call POST /pieces/1/stays '{"kind": "trip", "place_id": 3, "starts_at": "2026-06-01T08:00:00Z", "ends_at": "2026-06-01T11:00:00Z"}'
call POST /pieces/1/stays '{"kind": "storage", "place_id": 1, "starts_at": "2026-06-01T12:00:00Z"}'
call POST /pieces/1/cut '{"pieces": [{"label": "7a", "grams": 3000}, {"label": "7b", "grams": 1950}], "scrap_grams": 50}'
call GET  /pieces/3/history

call POST /parts '{"name": "cold plate", "grams": 1800, "level_limit": 0.3, "installs_on": "2032-01-15"}'
call POST /parts/1/assignment '{}'
call GET  '/pieces/3/visit?workshop_id=2&travel_id=3&outbound_minutes=180&return_minutes=180'
```

## Routes
Send a bearer token. The roles are `crew`, `physicist` and `admin`, and each may do all that those
before it may. Times are RFC 3339, and a field with a `?` may be left out. A list takes `limit`, and
`after` with the last page's `next`. A write that's retried with the same `Idempotency-Key` header
happens once. A refusal has an `error`, and a `code` if it's for one of the service's own rules.

| Route | Role | Takes | Does |
|-|-|-|-|
| `POST /accounts` | admin | `name`, `role` | Adds an account |
| `POST /accounts/:id/token` | admin | | Gives it a new token, and ends the last |
| `PUT /half-life` | physicist | `days` | Sets the half-life |
| `POST /places`, `PUT /places/:id` | physicist | `name`, `rate` | Lists or corrects a place, or a way to travel |
| `GET /half-life`, `GET /places` | crew | | Shows those |
| `POST /pieces` | crew | `label`, `grams`, `initial_level`, `exists_from?` | Registers copper |
| `GET /pieces/:id` | crew | `at?` | Shows a piece, with its level now or `at` any time |
| `GET /pieces` | crew | `at?`, `label?`, `is_cut?` | Lists pieces, likewise |
| `POST /pieces/:id/stays` | crew | `kind`, `place_id`, `starts_at?`, `ends_at?` | Records a `trip`, `storage` or `machining`. With no end, it's open |
| `POST /stays/:id/end` | crew | `at?` | Ends an open stay |
| `DELETE /stays/:id` | crew | | Strikes out a mistake, which leaves a gap |
| `POST /pieces/:id/cut` | crew | `pieces` (each `label`, `grams`), `scrap_grams`, `at?` | Cuts a piece into new ones |
| `GET /pieces/:id/history` | crew | | Shows each stay and gap, from the first ancestor on |
| `POST /parts`, `PUT /parts/:id` | physicist | `name`, `grams`, `level_limit`, `installs_on` | Lists or changes a part |
| `GET /parts`, `GET /parts/:id` | crew | | Shows parts as `unassigned`, `on_track` or `at_risk` |
| `POST /parts/:id/assignment` | physicist | `piece_id?` | Assigns the cleanest free piece that fits, or the one named |
| `DELETE /parts/:id/assignment` | physicist | | Releases the piece |
| `GET /pieces/:id/visit` | crew | See below | Says how long a workshop visit can last |

A visit needs `workshop_id`, `outbound_minutes` and `return_minutes`. It may also have `leaves_at`
(or else now), `travel_id` (or else the travel is a gap), `home_id` (where the piece then waits, or
else where it is now) and `part_id` (or else the part that it's assigned to). The reply has
`longest_minutes` and `leave_workshop_by`, which are null if the travel alone is too much, and says
whether it's `limited_by` the `level_limit` or the `installation_day`.

## What's proved, and what isn't
Proved, of the calculations whenever they give an answer:
- A piece is judged to fit exactly when it's uncut and heavy enough, installation day isn't over,
  and its projected level is within the limit. Of the pieces on offer, one that fits with the lowest
  projected level is chosen. Finding the free pieces and saving the choice are only tested.
- A piece's timeline leaves no moment out and counts none twice. It only puts the piece at a place
  if a stay says so, and a gap's rate is the highest listed.
- A cut piece starts at exactly the level that its parent had at the cut.
- A cut passes the weight check exactly when its pieces and scrap add up to the parent.
- A visit of the allowed length has the piece home before installation day, and projected to be
  within the limit. One more minute wouldn't. That shorter visits are safe too is only tested.

Checked by the database on every write: a cut's weights add up, a piece's stays never overlap, and
a piece serves at most one part, and none once it's cut.

Only tested: the decay arithmetic behind every level and projection above, which is compared with
a separate step-by-step model; reading histories from the database; who may do what; and races,
retries and crashes. In a trial by hand, choosing among 20,000 pieces with 500,000 stays took about
a second and 200 MB.
