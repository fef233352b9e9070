// Who is calling, and which tables they may change. Everyone who's signed in may read the copper's
// records. A statement takes each table from one of these functions, so a handler can't write to
// one without a caller of the right role.

import json { Json }
import keys
import sql { Row }
import server/auth
import server/http { SignedIn, Staff }
import server/row_ids
import server/tables
import server/verbs { Caller, NoDatabase }
import ./queries

// ## Callers

// In order of rank, since the library knows a role by its number. Each may do all that those
// before it may.
pub type Role = crew | physicist | admin
pub Role is Json
pub Role is Row

// Every route takes one of these callers, and none of the library's. Once the library has checked
// their role, they're refused if the query has a name that the route doesn't take.
pub check Member<least> { by: SignedIn<Text> }
pub check Admin { by: Staff<Text> }

pub type Crew = Member<0>
pub type Physicist = Member<1>

pub Member<least> is Caller<Text> {
  checks = []
  role = least
  never_refuses = true
  fn enter(_by: SignedIn<Text>, request: http.Request) { queries.check_names(request) }
  fn admit(take by: SignedIn<Text>, _given: (), edit _tx: NoDatabase) -> Self { Member { by } }
}

pub Admin is Caller<Text> {
  checks = []
  never_refuses = true
  fn enter(_by: Staff<Text>, request: http.Request) { queries.check_names(request) }
  fn admit(take by: Staff<Text>, _given: (), edit _tx: NoDatabase) -> Self { Admin { by } }
}

expect Int(Role.physicist) == 1

// A migration adds this account, which signs in by ADMIN_TOKEN.
pub const first_admin_id = 1

data TokenOwner is Row { id: Int, role: Role }

// The admin's token is a setting. Every other is stored, as its hash.
pub fn sign_in(request: http.SignInRequest, admin_token: keys.Key) -> auth.SignIn<Text> {
  proof = auth.verify_key("ADMIN_TOKEN", request.bearer(), admin_token) catch e {
    return auth.key_unavailable(e)
  }

  if proof is not none {
    return auth.by_proof_lookup(proof, _ => :found("{first_admin_id}", Int(Role.admin)))
  }

  auth.by_hash(request.bearer(), hash => {
    owner = Accounts.whole().find_by_token<TokenOwner>("token_hash", hash) else return :unknown
    :found("{owner.id}", Int(owner.role))
  })
}

pub fn account_id<least>(caller: Member<least>) -> Int {
  caller.by.id.to_int() else panic("sign_in only gives ids that are numbers")
}

// ## Tables

pub type Accounts {}

Accounts is tables.OfMember {
  name = "account"
  member_column = "id"
}

pub fn accounts_for(admin: Admin) -> sql.Writable<Accounts, sql.Everyone> {
  Accounts.whole().for_staff(admin.by)
}

pub type Places {}
Places is tables.Shared { name = "place" }

pub Places is row_ids.Table {
  Key = Int
  fn column() -> row_ids.Column { Places.whole().ids_in("id") }
}

pub fn places() -> sql.Rows<Places> { Places.rows().read_only() }
pub fn places_for(_: Physicist) -> sql.Writable<Places, sql.Everyone> { Places.rows() }

pub type HalfLives {}
HalfLives is tables.Shared { name = "half_life" }

pub fn half_life() -> sql.Rows<HalfLives> { HalfLives.rows().read_only() }
pub fn half_life_for(_: Physicist) -> sql.Writable<HalfLives, sql.Everyone> { HalfLives.rows() }

pub type Pieces {}

Pieces is tables.Shared {
  name = "piece"
  fixed = ["grams", "exists_from", "initial_level", "parent_id"]
}

pub Pieces is row_ids.Table {
  Key = Int
  fn column() -> row_ids.Column { Pieces.whole().ids_in("id") }
}

pub fn pieces() -> sql.Rows<Pieces> { Pieces.rows().read_only() }
pub fn pieces_for(_: Physicist) -> sql.Writable<Pieces, sql.Everyone> { Pieces.rows() }

// A crew's cut makes new pieces, but the crew has no say in their levels.
pub fn pieces_to_cut(_: Crew) -> sql.Writable<Pieces, sql.Everyone> { Pieces.rows() }

pub type Stays {}

Stays is tables.Shared {
  name = "stay"
  fixed = ["piece_id", "place_id", "starts_at", "passed_from"]
}

// A stay that's been struck out is out of every statement's reach.
fn standing_stays() -> sql.Writable<Stays, sql.Everyone> { Stays.rows().where("struck_by is null") }

// A cut at a stay's first moment leaves the stay empty. All that's left to do with it then is to
// strike it out, with what the cut passed on.
fn stays_with_time() -> sql.Writable<Stays, sql.Everyone> {
  standing_stays().where("ends_at is distinct from starts_at")
}

pub fn stays() -> sql.Rows<Stays> { stays_with_time().read_only() }
pub fn stays_for(_: Crew) -> sql.Writable<Stays, sql.Everyone> { stays_with_time() }
pub fn stays_to_strike(_: Crew) -> sql.Writable<Stays, sql.Everyone> { standing_stays() }

pub type Bookings {}
Bookings is tables.Shared { name = "booking" }

pub fn bookings() -> sql.Rows<Bookings> { Bookings.rows().read_only() }
pub fn bookings_for(_: Crew) -> sql.Writable<Bookings, sql.Everyone> { Bookings.rows() }

pub type Parts {}
Parts is tables.Shared { name = "part" }

pub Parts is row_ids.Table {
  Key = Int
  fn column() -> row_ids.Column { Parts.whole().ids_in("id") }
}

pub fn parts() -> sql.Rows<Parts> { Parts.rows().read_only() }
pub fn parts_for(_: Physicist) -> sql.Writable<Parts, sql.Everyone> { Parts.rows() }

pub type Assignments {}

Assignments is tables.Shared {
  name = "assignment"
  fixed = ["part_id", "piece_id"]
}

pub fn assignments() -> sql.Rows<Assignments> { Assignments.rows().read_only() }

pub fn assignments_for(_: Physicist) -> sql.Writable<Assignments, sql.Everyone> {
  Assignments.rows()
}

// A crew's cut moves an assignment on, but the crew has no say in where.
pub fn assignments_after_cut(_: Crew) -> sql.Writable<Assignments, sql.Everyone> {
  Assignments.rows()
}
