// A planner arranges a day's calls.
import error
import json { Json }
import sql { Row }
import time { Date }
import server/db { Page, Tx }
import server/http { Created, SignedIn }
import server/owned
import server/row
import server/verbs { Verbs }
import ./access
import ./carryover { Carryover }
import ./catalog { VersionKey }
import ./names { Name }
import ./roles { Planner }
import ./spacecraft { MaxRunning }
import ./timeline { Call }
import ./tokens { Bearer }
import ./writes

pub fn add_routes(edit router: http.Router<Bearer>) {
  router.read("GET /plans", list_plans)
  router.query("GET /plans/:id", show_plan)
  writes.add(edit router, "POST /plans", add_plan)
  writes.add(edit router, "PUT /plans/:id", revise_plan)
}

pub type Status = draft | approved | withdrawn
pub Status is Json
pub Status is Row

// What a plan is checked with, apart from its own calls and lists.
pub data Basis { max_running: MaxRunning, versions: List<VersionKey> }
pub Basis is Json { is_saved = true }

pub data Plan is Json, Row {
  id: Int,
  day: Date,
  revision: Int,
  status: Status,
  calls: json.AsText<List<Call>>,
  starts_on: List<Name>,
  ends_on: List<Name>,
  basis: json.AsText<Basis>?,  // A draft has none, and is checked with whatever is latest.
  approved_by: Int?,
  approved_at: Moment?,
  withdrawn_by: Int?,
  withdrawn_at: Moment?,
}

pub fn Plan.require_draft(self) {
  if @status != :draft {
    fail error.conflict("The plan is no longer a draft.", code: "not_a_draft")
  }
}

pub fn Plan.carryover(self) -> Carryover {
  claim result.starts_on == @starts_on and result.ends_on == @ends_on

  Carryover { starts_on: @starts_on, ends_on: @ends_on }
}

pub fn find(edit tx: Tx, id: Int) -> Plan { error.found(tx.find<Plan>(access.plans(), id)) }

fn show_plan(_: SignedIn<Bearer>, edit tx: Tx, id: Int) -> Plan { find(edit tx, id) }

data Listed is Json, Row { id: Int, day: Date, revision: Int, status: Status }
data Filter is http.Query { day: Date? = none }

fn list_plans(_: SignedIn<Bearer>, filter: Filter, paging: owned.Wanted<100>) -> Page<Listed> {
  var rows = access.plans()
  if filter.day is some(day) { rows = rows.where("day = {day}") }
  db.page<Listed>(rows, "id", paging.page())
}

type Calls = List<Call> where it.size <= 5_000
type EquipmentList = List<Name> where Set.of(it).size == it.size, "can't have a name twice"

// All that a planner writes of a plan.
data Contents is Json {
  day: Date,
  calls: Calls,
  starts_on: EquipmentList = [],
  ends_on: EquipmentList = [],
}

// The same, as it's stored.
data Checked {
  day: Date,
  calls: json.AsText<List<Call>>,
  starts_on: List<Name>,
  ends_on: List<Name>,
}

// Refuses a name that doesn't exist, and sorts the lists, since the database compares them as they
// are. A draft may have clashes, since finding them is what it's for.
fn checked(edit tx: Tx, contents: Contents) -> Checked {
  catalog.require_routines(edit tx, contents.calls.map(call => copy call.routine))
  catalog.require_equipment(edit tx, contents.starts_on + contents.ends_on)
  Checked {
    day: contents.day,
    calls: json.AsText<List<Call>>(contents.calls),
    starts_on: contents.starts_on.sorted(),
    ends_on: contents.ends_on.sorted(),
  }
}

data Saved is Json, Row { id: Int, revision: Int }

fn add_plan(planner: Planner, edit tx: Tx, contents: Contents) -> Created<Saved> {
  new = checked(edit tx, contents)
  Created(row.required(tx.execute_one<Saved>("""
    insert into {access.drafts(planner)} (day, calls, starts_on, ends_on)
    values ({new.day}, {new.calls}, {new.starts_on}::text[], {new.ends_on}::text[])
    returning id, revision
    """)))
}

// `based_on` is the revision that was edited. The rest isn't a `format.Flat<Contents>`, since a
// body with two bad fields would then be refused for another than its first.
data Revision is Json {
  based_on: Int,
  day: Date,
  calls: Calls,
  starts_on: EquipmentList = [],
  ends_on: EquipmentList = [],
}

fn revise_plan(planner: Planner, edit tx: Tx, id: Int, take edited: Revision) -> Saved {
  Revision { based_on, day, calls, starts_on, ends_on } = take edited

  // Planners share a turn, so another may be editing it too.
  tx.execute("select id from {access.drafts(planner)} where id = {id} for no key update")
  plan = find(edit tx, id)
  plan.require_draft()
  if plan.revision != based_on {
    fail error.conflict("The plan has changed since that revision.", code: "stale")
  }

  new = checked(edit tx, Contents { day, calls, starts_on, ends_on })
  revision = plan.revision + 1
  tx.must_change("""
    update {access.drafts(planner)}
    set day = {new.day}, calls = {new.calls}, revision = {revision},
      starts_on = {new.starts_on}::text[], ends_on = {new.ends_on}::text[]
    where id = {id}
    """)
  Saved { id, revision }
}
