// The flight director approves a plan that has no clash, after which it can only be withdrawn.
import error
import json { Json }
import server/db { Tx }
import server/http
import server/verbs { Verbs }
import ./access { Director }
import ./clashes
import ./handovers
import ./plans { Basis, Status }
import ./snapshots { Snapshot }

pub fn add_routes(edit router: http.Router<Text>) {
  router.change("POST /plans/:id/approve", approve)
  router.change("POST /plans/:id/withdraw", withdraw)
}

// The fingerprint is from the report that the director read.
pub data Approval is Json { fingerprint: Text }
data Outcome is Json { id: Int, status: Status }

// The plan is checked again in the transaction that approves it.
fn approve(director: Director, edit tx: Tx, id: Int, approval: Approval) -> Outcome {
  snapshot = snapshots.load(edit tx, id)
  snapshot.plan.require_draft()
  if approval.fingerprint != snapshot.fingerprint() {
    fail error.conflict(
      "The plan, a routine or the limit has changed since that report.",
      code: "stale",
    )
  }

  if not clashes.find_clashes(snapshot.unfold(), snapshot.plan.carryover(), snapshot.max_running)
      .is_empty() {
    fail error.conflict("The plan has a clash.", code: "has_clash")
  }

  rival = tx.one<Int>(
    "select id from {access.plans()} where day = {snapshot.plan.day} and status = 'approved'"
  )
  if rival is some(other) {
    fail error.conflict("Plan {other} is approved for that day.", code: "day_taken")
  }

  record_approval(edit tx, director, id, snapshot.basis())
  handovers.require_unbroken(edit tx, [snapshot.plan.day])
  Outcome { id, status: :approved }
}

// main.stet claims that this is only called with what was checked and found to have no clash.
pub fn record_approval(edit tx: Tx, director: Director, id: Int, take basis: Basis) {
  tx.must_change("""
    update {access.plans_to_decide(director)}
    set status = 'approved', basis = {json.AsText(basis)},
      approved_by = {director.account}, approved_at = now()
    where id = {id}
    """)
}

// This frees the day for another plan. The withdrawn one stays on record, with its versions.
fn withdraw(director: Director, edit tx: Tx, id: Int) -> Outcome {
  plan = plans.find(edit tx, id)
  if plan.status != :approved {
    fail error.conflict("The plan isn't approved.", code: "not_approved")
  }

  tx.must_change("""
    update {access.plans_to_decide(director)}
    set status = 'withdrawn', withdrawn_by = {director.account}, withdrawn_at = now()
    where id = {id}
    """)
  handovers.require_unbroken(edit tx, [plan.day])
  Outcome { id, status: :withdrawn }
}
