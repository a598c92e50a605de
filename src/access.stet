// The tables, and which of their rows a caller may reach. A statement takes each table from one of
// these functions, and the library adds the owner's condition, so a handler can't forget it.
//
// The whole mission may read routines and plans, so what differs by caller is who may write.
import sql { Row }
import server/http { SignedIn, Staff }
import server/tables
import ./names { Name }
import ./roles { Director, Engineer, Planner, Role }
import ./tokens { Bearer }

pub type Accounts {}

Accounts is tables.OfMember {
  name = "account"
  member_column = "id"
}

pub data TokenOwner is Row { id: Int, role: Role }

pub fn token_owner(hash: [u8; 32]) -> TokenOwner? {
  Accounts.whole().find_by_token<TokenOwner>("token_hash", hash)
}

pub fn own_account(by: SignedIn<Bearer>) -> sql.Rows<Accounts> { Accounts.readable(by.owner()) }

pub fn own_account_to_lock(by: SignedIn<Bearer>) -> sql.Writable<Accounts> {
  Accounts.writable(by.owner())
}

pub fn accounts_for_staff(staff: Staff<Bearer>) -> sql.Writable<Accounts, sql.Everyone> {
  Accounts.whole().for_staff(staff)
}

pub type Teams {}
Teams is tables.Shared { name = "team" }

pub fn teams_for_staff(_: Staff<Bearer>) -> sql.Writable<Teams, sql.Everyone> { Teams.rows() }

pub type Spacecraft {}
Spacecraft is tables.Shared { name = "spacecraft" }

pub fn spacecraft() -> sql.Rows<Spacecraft> { Spacecraft.rows().read_only() }

pub fn spacecraft_to_change(_: Director) -> sql.Writable<Spacecraft, sql.Everyone> {
  Spacecraft.rows()
}

pub type Equipment {}
Equipment is tables.Shared { name = "equipment" }

pub fn equipment() -> sql.Rows<Equipment> { Equipment.rows().read_only() }

pub fn equipment_to_add(_: Staff<Bearer>) -> sql.Writable<Equipment, sql.Everyone> {
  Equipment.rows()
}

pub type Routines {}

Routines is tables.Shared {
  name = "routine"
  fixed = ["name", "team"]
}

pub fn routines() -> sql.Rows<Routines> { Routines.rows().read_only() }

pub fn own_routines(engineer: Engineer) -> sql.Writable<Routines, sql.Everyone> {
  Routines.rows().restrict_to("team = {engineer.team}")
}

pub type Versions {}

Versions is tables.OfParent {
  Parent = Routines
  name = "routine_version"
  parent_column = "routine"
  parent_key = "name"
  author_column = "author_id"
}

pub fn versions() -> sql.Rows<Versions> { Versions.under(Routines.rows().as_parents()).readable() }

pub fn versions_to_add(engineer: Engineer, routine: Name) -> sql.Writable<Versions> {
  Versions.under(own_routines(engineer).as_parents())
    .mine(engineer.caller.owner())
    .under_parent(routine)
}

// Only the database adds these, as a routine is deleted.
pub type KeptVersions {}
KeptVersions is tables.Shared { name = "kept_version" }

pub fn kept_versions() -> sql.Rows<KeptVersions> { KeptVersions.rows().read_only() }

// The database adds these too.
pub type DeletedRoutines {}
DeletedRoutines is tables.Shared { name = "deleted_routine" }

pub fn deleted_routines() -> sql.Rows<DeletedRoutines> { DeletedRoutines.rows().read_only() }

pub type Plans {}
Plans is tables.Shared { name = "plan" }

pub fn plans() -> sql.Rows<Plans> { Plans.rows().read_only() }

pub fn drafts(_: Planner) -> sql.Writable<Plans, sql.Everyone> {
  Plans.rows().restrict_to("status = 'draft'")
}

pub fn plans_to_decide(_: Director) -> sql.Writable<Plans, sql.Everyone> { Plans.rows() }
