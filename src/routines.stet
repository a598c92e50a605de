// Instrument teams maintain their routines, which anyone on the mission may read and call.
import error
import json { Json }
import sql { Row }
import server/db { Page, Tx }
import server/http { Created, SignedIn }
import server/owned
import server/verbs { Verbs }
import ./access
import ./catalog
import ./names { Name }
import ./refusals
import ./roles { Engineer }
import ./steps { Routine, Step }
import ./tokens { Bearer }
import ./writes

pub fn add_routes(edit router: http.Router<Bearer>) {
  router.read("GET /routines", list_routines)
  router.read("GET /routines/:name", show_latest)
  writes.add(edit router, "POST /routines", add_routine)
  writes.add(edit router, "DELETE /routines/:name", delete_routine)
  router.read("GET /routines/:name/versions/:version", show_version)
  writes.add(edit router, "POST /routines/:name/versions", revise_routine)
}

data Listed is Json, Row { name: Name, team: Name, version: Int }

fn list_routines(_: SignedIn<Bearer>, paging: owned.Wanted<100>) -> Page<Listed> {
  db.page<Listed>(access.routines(), "name", paging.page())
}

data Version is Json, Row {
  name: Name,
  team: Name,
  version: Int,
  author_id: Int,
  created_at: Moment,
  steps: json.AsText<List<Step>>,
}

fn versions_of(name: Name) -> sql.Rows<Version> {
  """
    select name, team, routine_version.version, author_id, created_at, steps
    from {access.routines()} join {access.versions()} on routine_version.routine = routine.name
    where name = {name}
    """
}

fn show_latest(_: SignedIn<Bearer>, name: Name) -> Version {
  error.found(db.one<Version>("select * from {versions_of(name)} order by version desc limit 1"))
}

fn show_version(_: SignedIn<Bearer>, name: Name, version: Int) -> Version {
  error.found(db.one<Version>("select * from {versions_of(name)} where version = {version}"))
}

type Steps = List<Step> where it.size <= 1_000

data NewRoutine is Json { name: Name, steps: Steps }
data Saved is Json { version: Int }

// A name that's reused carries on from its last version, so that a number only ever means one
// thing.
fn add_routine(engineer: Engineer, edit tx: Tx, new: NewRoutine) -> Created<Saved> {
  last = tx.one<Int>("select version from {access.deleted_routines()} where name = {new.name}")
  version = (last else 0) + 1
  added = tx.execute_and_count("""
    insert into {access.own_routines(engineer)} (name, team, version)
    values ({new.name}, {engineer.team}, {version}) on conflict do nothing
    """)
  if added == 0 { fail refusals.name_taken() }

  catalog.add_version(edit tx, engineer, new.name, Routine { version, steps: new.steps })
  Created(Saved { version })
}

fn find_own(edit tx: Tx, engineer: Engineer, name: Name) -> Listed {
  current = error.found(tx.one<Listed>("select * from {access.routines()} where name = {name}"))
  if current.team != engineer.team { fail error.forbidden("That routine is another team's.") }
  current
}

// `based_on` is the version that was edited, so that nobody undoes a teammate's work unawares.
data Revision is Json { based_on: Int, steps: Steps }

fn revise_routine(engineer: Engineer, edit tx: Tx, name: Name, new: Revision) -> Created<Saved> {
  current = find_own(edit tx, engineer, name)
  if current.version != new.based_on {
    fail error.conflict("The routine has changed since that version.", code: "stale")
  }

  version = current.version + 1
  tx.must_change(
    "update {access.own_routines(engineer)} set version = {version} where name = {name}"
  )
  catalog.add_version(edit tx, engineer, name, Routine { version, steps: new.steps })
  Created(Saved { version })
}

// The database deletes its versions too, once it has copied those that approved plans still need.
fn delete_routine(engineer: Engineer, edit tx: Tx, name: Name) {
  _ = find_own(edit tx, engineer, name)
  catalog.require_unused(edit tx, name)
  tx.must_change("delete from {access.own_routines(engineer)} where name = {name}")
}
