// Instrument teams maintain their routines, which anyone on the mission may read and call.
import error
import json { Json }
import sql { Row }
import server/db { Page, Tx }
import server/http { Created, SignedIn }
import server/owned
import server/verbs { Verbs }
import ./access { Engineer }
import ./catalog
import ./names { Name }
import ./refusals
import ./steps { Routine, Step }

pub fn add_routes(edit router: http.Router<Text>) {
  router.read("GET /routines", list_routines)
  router.read("GET /routines/:name", show_latest)
  router.change("POST /routines", add_routine)
}

data Listed is Json, Row { name: Name, team: Name, version: Int }

fn list_routines(_: SignedIn<Text>, paging: owned.Wanted<100>) -> Page<Listed> {
  db.page<Listed>(access.routines(), "name", paging.page())
}

data Version is Json, Row {
  name: Name,
  team: Name,
  version: Int,
  author_id: Int,
  created_at: Moment,
  steps: json.AsText<List<Step>>,
}

fn show_latest(_: SignedIn<Text>, name: Name) -> Version {
  error.found(db.one<Version>("""
    select name, team, routine_version.version, author_id, created_at, steps
    from {access.routines()} join {access.versions()} on routine_version.routine = routine.name
    where name = {name} and routine_version.version = routine.version
    """))
}

type Steps = List<Step> where it.size <= 1_000

data NewRoutine is Json { name: Name, steps: Steps }
data Saved is Json { version: Int }

fn add_routine(engineer: Engineer, edit tx: Tx, new: NewRoutine) -> Created<Saved> {
  added = tx.execute_and_count("""
    insert into {access.own_routines(engineer)} (name, team, version)
    values ({new.name}, {engineer.team}, 1) on conflict do nothing
    """)
  if added == 0 { fail refusals.name_taken() }

  catalog.add_version(edit tx, engineer, new.name, Routine { version: 1, steps: new.steps })
  Created(Saved { version: 1 })
}
