// The flight director approves a plan that has no clash, after which it can only be withdrawn.
import error
import json { Json }
import time { Date }
import server/db { Tx }
import server/http
import ./access
import ./clashes
import ./handovers
import ./plans { Basis, Status }
import ./refusals
import ./roles { Director }
import ./snapshots { Snapshot }
import ./tokens { Bearer }
import ./writes

pub fn add_routes(edit router: http.Router<Bearer>) {
  writes.add(edit router, "POST /plans/:id/approve", approve)
  writes.add(edit router, "POST /plans/:id/withdraw", withdraw)

  // Loading and checking max_plans of the largest plans takes about half a minute.
  router.with(http.Options { cpu: 60s }, group => {
    writes.add(edit group, "POST /approvals", decide_together)
  })
}

// The fingerprint is from the report that the director read.
pub data Approval is Json { fingerprint: Text }
data Outcome is Json { id: Int, status: Status }

fn approve(director: Director, edit tx: Tx, id: Int, approval: Approval) -> Outcome {
  claim if succeeds {
    after approve_one(_, _, _, _) returned day {
      any handovers.require_unbroken(_, checked) returned _ { checked.has(day) }
    }
  }

  day = approve_one(edit tx, director, id, approval.fingerprint)
  handovers.require_unbroken(edit tx, [day])
  Outcome { id, status: :approved }
}

fn withdraw(director: Director, edit tx: Tx, id: Int) -> Outcome {
  claim if succeeds {
    after withdraw_one(_, _, _) returned day {
      any handovers.require_unbroken(_, checked) returned _ { checked.has(day) }
    }
  }

  day = withdraw_one(edit tx, director, id)
  handovers.require_unbroken(edit tx, [day])
  Outcome { id, status: :withdrawn }
}

const max_plans = 62

pub data Seen { id: Int, fingerprint: Text }
pub data Decisions is Json { withdraw: List<Int> = [], approve: List<Seen> = [] }
data Outcomes is Json { plans: List<Outcome> }

// A refusal rolls back all that came before it.
fn decide_together(director: Director, edit tx: Tx, asked: Decisions) -> Outcomes {
  // The handovers of each day that changes are checked once all the changes are made.
  claim if succeeds {
    after withdraw_one(_, _, _) returned day {
      any handovers.require_unbroken(_, checked) returned _ { checked.has(day) }
    }
  }

  claim if succeeds {
    after approve_one(_, _, _, _) returned day {
      any handovers.require_unbroken(_, checked) returned _ { checked.has(day) }
    }
  }

  ids = asked.withdraw + asked.approve.map(seen => seen.id)
  if not (1 <= ids.size <= max_plans) or Set.of(ids).size < ids.size {
    fail error.bad_request("It takes 1 to {max_plans} plans, with none twice.")
  }

  var days = List<Date>(), outcomes = List<Outcome>()
  for id in asked.withdraw {
    day = withdraw_one(edit tx, director, id) catch e { fail refusals.about_plan(id, e) }
    days.push(day)
    outcomes.push(Outcome { id, status: :withdrawn })
  }

  for Seen { id, fingerprint } in asked.approve {
    invariant every withdraw_one(_, _, _) returned changed { days.has(changed) }
    invariant every approve_one(_, _, _, _) returned changed { days.has(changed) }

    day = approve_one(edit tx, director, id, fingerprint) catch e {
      fail refusals.about_plan(id, e)
    }

    days.push(day)
    outcomes.push(Outcome { id, status: :approved })
  }

  handovers.require_unbroken(edit tx, days)
  Outcomes { plans: outcomes }
}

// The plan is checked again in the transaction that approves it. Returns its day, whose handovers
// the caller has yet to check.
fn approve_one(edit tx: Tx, director: Director, id: Int, fingerprint: Str) -> Date {
  claim if succeeds {
    any snapshots.load(_, loaded) returned snapshot { loaded == id and result == snapshot.plan.day }
  }

  snapshot = snapshots.load(edit tx, id)
  snapshot.plan.require_draft()
  if fingerprint != snapshot.fingerprint() {
    fail error.conflict(
      "The plan, a routine or the limit has changed since that report.",
      code: "stale",
    )
  }

  if not clashes.find_clashes(snapshot.unfold(), snapshot.plan.carryover(), snapshot.max_running)
      .is_empty() {
    fail error.conflict("The plan has a clash.", code: "has_clash")
  }

  rival = tx.one<Int>(
    "select id from {access.plans()} where day = {snapshot.plan.day} and status = 'approved'"
  )
  if rival is some(other) {
    fail error.conflict("Plan {other} is approved for that day.", code: "day_taken")
  }

  record_approval(edit tx, director, id, snapshot.basis())
  snapshot.plan.day
}

// main.stet claims that this is only called with what was checked and found to have no clash.
pub fn record_approval(edit tx: Tx, director: Director, id: Int, take basis: Basis) {
  tx.must_change("""
    update {access.plans_to_decide(director)}
    set status = 'approved', basis = {json.AsText(basis)},
      approved_by = {director.account}, approved_at = now()
    where id = {id}
    """)
}

// This frees the day for another plan. The withdrawn one stays on record, with its versions.
// Returns that day, whose handovers the caller has yet to check.
fn withdraw_one(edit tx: Tx, director: Director, id: Int) -> Date {
  claim if succeeds {
    any plans.find(_, found) returned plan { found == id and result == plan.day }
  }

  plan = plans.find(edit tx, id)
  if plan.status != :approved {
    fail error.conflict("The plan isn't approved.", code: "not_approved")
  }

  tx.must_change("""
    update {access.plans_to_decide(director)}
    set status = 'withdrawn', withdrawn_by = {director.account}, withdrawn_at = now()
    where id = {id}
    """)
  plan.day
}
