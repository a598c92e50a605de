// Who is calling, and which rows they may reach. A statement takes each table from one of these
// functions, and the library adds the owner's condition, so a handler can't forget it.

import error
import json { Json }
import keys
import sql { Row }
import server/auth
import server/db { Tx }
import server/http { MaybeStaff, SignedIn, Staff }
import server/row
import server/tables
import server/verbs
import ./names { Name }

// ## Callers

// The library knows a role by its position, and takes the last one for its Staff. No role has
// another's rights.
pub type Role = engineer | planner | director | admin
pub Role is Json
pub Role is Row

// The first migration adds this account.
pub const first_admin_id = 1

// An account, and the token that it signed in with. The first admin's isn't stored.
pub type Bearer { account: Int, token_hash: [u8; 32]? = none }

fn account_id(bearer: Bearer) -> Text { "{bearer.account}" }

data TokenOwner is Row { id: Int, role: Role }

// The admin's token is a setting. Every other is stored, as its hash.
pub fn sign_in(request: http.SignInRequest, admin_token: keys.Key) -> auth.SignIn<Bearer> {
  proof = auth.verify_key("ADMIN_TOKEN", request.bearer(), admin_token) catch e {
    return auth.key_unavailable(e)
  }

  if proof is not none {
    admin = Bearer { account: first_admin_id }
    return auth.by_proof_lookup_with_id(proof, _ => :found(admin, Int(Role.admin)), account_id)
  }

  auth.by_hash_with_id(request.bearer(), hash => look_up(hash), account_id)
}

fn look_up(hash: [u8; 32]) -> auth.LookupResult<Bearer> {
  owner = Accounts.whole().find_by_token<TokenOwner>("token_hash", hash) else return :unknown
  :found(Bearer { account: owner.id, token_hash: hash }, Int(owner.role))
}

fn token_ended() -> error.Error { error.new(401, "sign in to do this") }

fn account_with_token(by: SignedIn<Bearer>) -> sql.Writable<Accounts> {
  Accounts.writable(by.owner()).where("token_hash is not distinct from {by.id.token_hash}")
}

// Fails with 401 if the caller's token has been replaced since they signed in.
pub fn require_token(edit tx: Tx, by: SignedIn<Bearer>) {
  if tx.one<Int>("select id from {account_with_token(by)}") is none { fail token_ended() }
}

// Like require_token, and the token then can't be replaced until the commit, so call it just before
// that. The lock isn't a shared one, because a stream of those would keep a replacement waiting.
pub fn hold_token(edit tx: Tx, by: SignedIn<Bearer>) {
  if tx.one<Int>("select id from {account_with_token(by)} for no key update") is none {
    fail token_ended()
  }
}

// The library signs a caller in again if their request is slow to arrive or to start, but answers
// 503 if the token has ended by then. This is its usual order, with 401 for that.
pub data Order {}

pub Order is http.Order<Bearer> {
  fn answer(
    self,
    edit arrived: http.Arrived<Bearer>,
    steps: http.OrderSteps<Bearer>,
  ) -> http.Response {
    arrived.require_path()
    route = arrived.require_route()
    bearer = arrived.caller() catch _ { none }  // `run` reports that failure in its turn.
    arrived.run(steps, route) catch e {
      if e.cause is :not_started
          and bearer?.token_hash is some(hash)
          and look_up(hash) is :unknown {
        fail token_ended()
      }

      fail e
    }
  }
}

pub check Engineer { pub readonly caller: SignedIn<Bearer>, pub readonly team: Name }

pub Engineer is verbs.Caller<Bearer> {
  checks = ["engineer"]
  fn admit(take by: SignedIn<Bearer>, _: (), edit tx: Tx) -> Engineer {
    if by.role != Int(Role.engineer) { fail error.forbidden("Only a team's engineer may do that.") }
    team = row.required(
      tx.one<Name>("select team from {Accounts.readable(by.owner())} where team is not null")
    )
    Engineer { caller: by, team }
  }
}

pub check Planner { pub readonly caller: SignedIn<Bearer> }

pub Planner is verbs.Caller<Bearer> {
  checks = ["planner"]
  fn admit(take by: SignedIn<Bearer>, _: (), edit _tx: verbs.NoDatabase) -> Planner {
    if by.role != Int(Role.planner) { fail error.forbidden("Only a planner may do that.") }
    Planner { caller: by }
  }
}

pub check Director { pub readonly caller: SignedIn<Bearer>, pub readonly account: Int }

pub Director is verbs.Caller<Bearer> {
  checks = ["director"]
  fn admit(take by: SignedIn<Bearer>, _: (), edit _tx: verbs.NoDatabase) -> Director {
    if by.role != Int(Role.director) { fail error.forbidden("Only a flight director may do that.") }
    Director { account: by.id.account, caller: by }
  }
}

// ## Tables
// The whole mission may read routines and plans, so what differs by caller is who may write.

pub type Accounts {}

Accounts is tables.OfMember {
  name = "account"
  member_column = "id"
}

pub fn accounts_for_staff(staff: Staff<Bearer>) -> sql.Writable<Accounts, sql.Everyone> {
  Accounts.whole().for_staff(staff)
}

pub type Teams {}
Teams is tables.Shared { name = "team" }

pub fn teams_for_staff(_: Staff<Bearer>) -> sql.Writable<Teams, sql.Everyone> { Teams.rows() }

pub type Spacecraft {}
Spacecraft is tables.Shared { name = "spacecraft" }

pub fn spacecraft() -> sql.Rows<Spacecraft> { Spacecraft.rows().read_only() }

pub fn spacecraft_to_change(_: Director) -> sql.Writable<Spacecraft, sql.Everyone> {
  Spacecraft.rows()
}

pub type Equipment {}
Equipment is tables.Shared { name = "equipment" }

pub fn equipment() -> sql.Rows<Equipment> { Equipment.rows().read_only() }

pub fn equipment_to_add(_: Staff<Bearer>) -> sql.Writable<Equipment, sql.Everyone> {
  Equipment.rows()
}

pub type Routines {}

Routines is tables.Shared {
  name = "routine"
  fixed = ["name", "team"]
}

pub fn routines() -> sql.Rows<Routines> { Routines.rows().read_only() }

pub fn own_routines(engineer: Engineer) -> sql.Writable<Routines, sql.Everyone> {
  Routines.rows().restrict_to("team = {engineer.team}")
}

pub type Versions {}

Versions is tables.OfParent {
  Parent = Routines
  name = "routine_version"
  parent_column = "routine"
  parent_key = "name"
  author_column = "author_id"
}

pub fn versions() -> sql.Rows<Versions> { Versions.under(Routines.rows().as_parents()).readable() }

pub fn versions_to_add(engineer: Engineer, routine: Name) -> sql.Writable<Versions> {
  Versions.under(own_routines(engineer).as_parents())
    .mine(engineer.caller.owner())
    .under_parent(routine)
}

// Only the database adds these, as a routine is deleted.
pub type KeptVersions {}
KeptVersions is tables.Shared { name = "kept_version" }

pub fn kept_versions() -> sql.Rows<KeptVersions> { KeptVersions.rows().read_only() }

// The database adds these too.
pub type DeletedRoutines {}
DeletedRoutines is tables.Shared { name = "deleted_routine" }

pub fn deleted_routines() -> sql.Rows<DeletedRoutines> { DeletedRoutines.rows().read_only() }

pub type Plans {}
Plans is tables.Shared { name = "plan" }

pub fn plans() -> sql.Rows<Plans> { Plans.rows().read_only() }

pub fn drafts(_: Planner) -> sql.Writable<Plans, sql.Everyone> {
  Plans.rows().restrict_to("status = 'draft'")
}

pub fn plans_to_decide(_: Director) -> sql.Writable<Plans, sql.Everyone> { Plans.rows() }
