// Loads and saves the versions of routines, which never change once they're saved. It also checks
// that the routines and equipment which a step or a plan names exist, and that nothing names a
// routine that's to be deleted.
import json { Json }
import sql { Row }
import server/db { Tx }
import ./access
import ./cycles
import ./names { Name }
import ./refusals
import ./roles { Engineer }
import ./steps { Library, Routine, Step }
import ./timeline { max_steps }

pub data VersionKey is Json, Row { routine: Name, version: Int }

data Summary is Row { key: VersionKey, step_count: Int }
data Stored is Row { routine: Name, version: Int, steps: json.AsText<List<Step>> }

data Latest is Row { routine: Name, version: Int, step_count: Int, callees: List<Name> }

fn latest_versions() -> sql.Rows<Latest> {
  """
    select name as routine, routine.version, step_count, callees
    from {access.routines()} join {access.versions()}
      on routine_version.routine = routine.name and routine_version.version = routine.version
    """
}

// Returns the latest version of each of these routines and of all that they lead to.
pub fn latest_library(edit tx: Tx, roots: [Name]) -> Library {
  reached = tx.all<Summary>("""
    with recursive reached (name) as (
      select unnest({roots}::text[])
      union
      select unnest(callees) from reached join {latest_versions()} on routine = reached.name
    )
    select routine, version, step_count from reached join {latest_versions()} on routine = reached.name
    """)

  // Each would be unfolded at least once, so this is known before their steps are loaded.
  if reached.sum(each => each.step_count) > max_steps { fail refusals.too_large(:too_many_steps) }
  library_of(edit tx, reached.map(each => copy each.key))
}

// Returns the versions that this plan was approved with. It has its own copy of each whose routine
// has been deleted, so a new routine of the same name is never taken for it.
pub fn pinned_library(edit tx: Tx, plan_id: Int, keys: [VersionKey]) -> Library {
  kept = as_library(
    tx.all<Stored>(
      "select routine, version, steps from {access.kept_versions()} where plan_id = {plan_id}"
    )
  )
  var library = library_of(edit tx, keys.filter(key => not kept.has(key.routine)))
  for key in keys {
    if kept.get(key.routine) is some(routine) { library[key.routine] = routine }
  }

  library
}

fn library_of(edit tx: Tx, keys: [VersionKey]) -> Library {
  (routines, versions) = (keys.map(key => copy key.routine), keys.map(key => key.version))
  as_library(tx.all<Stored>("""
    select routine, version, steps from {access.versions()}
    where (routine, version) in (select * from unnest({routines}::text[], {versions}::bigint[]))
    """))
}

fn as_library(stored: [Stored]) -> Library {
  Map.of(
    stored,
    each => (copy each.routine, Routine { version: each.version, steps: each.steps.value }),
  )
}

pub fn require_routines(edit tx: Tx, wanted: [Name]) {
  if first_unknown(edit tx, access.routines(), wanted) is some(name) {
    fail refusals.unknown_routine(name)
  }
}

pub fn require_equipment(edit tx: Tx, wanted: [Name]) {
  if first_unknown(edit tx, access.equipment(), wanted) is some(name) {
    fail refusals.unknown_equipment(name)
  }
}

// Returns the first of these that isn't the `name` of any of the rows.
fn first_unknown<T: sql.Named>(edit tx: Tx, rows: sql.Rows<T>, wanted: [Name]) -> Name? {
  known = Set.of(tx.all<Name>("select name from {rows} where name = any({wanted})"))
  wanted.first_where(name => not known.has(name))
}

// Whatever names a routine calls require_routines first, and a deletion has a turn to itself, so of
// the two at the same time only one is saved.
pub fn require_unused(edit tx: Tx, name: Name) {
  caller = tx.one<Name>(
    "select routine from {latest_versions()} where {name} = any(callees) order by routine limit 1"
  )
  if caller is some(other) { fail refusals.used_by_routine(other) }

  draft = tx.one<Int>("""
    select id from {access.plans()}
    where status = 'draft'
      and calls @> jsonb_build_array(jsonb_build_object('routine', {name}::text))
    order by id limit 1
    """)
  if draft is some(id) { fail refusals.used_by_draft(id) }
}

// The routine's own row has to be there already. Only a cycle through this routine can be new, and
// since engineers take turns, two teams can't each add half of one at the same time. The
// database would refuse a cycle too, but only this search can tell the team where it is.
pub fn add_version(edit tx: Tx, engineer: Engineer, name: Name, routine: Routine) {
  callees = Set.of(routine.steps.filter_map(step => step.target())).keys()
  require_routines(edit tx, callees)
  require_equipment(edit tx, routine.steps.filter_map(step => step.equipment()))

  var library = latest_library(edit tx, callees)
  library[name] = routine
  if cycles.find_cycle(library, name) is some(chain) { fail refusals.cycle(chain) }

  tx.execute("""
    insert into {access.versions_to_add(engineer, name)} (version, steps, step_count, callees)
    values ({routine.version}, {json.AsText(copy routine.steps)}, {routine.steps.size}, {callees}::text[])
    """)
}
