// Each approved plan starts with just the equipment on that the one before it leaves on.
import json { Json }
import sql { Row }
import time { Date }
import server/db { Tx }
import server/http { SignedIn }
import server/verbs { Verbs }
import ./access
import ./names { Name }
import ./refusals
import ./tokens { Bearer }

pub fn add_routes(edit router: http.Router<Bearer>) { router.query("GET /handover", show_handover) }

data Handover is Json { starts_on: List<Name> = [], from: Int? = none }
data Approved is Row { id: Int, starts_on: List<Name>, ends_on: List<Name> }

fn handover_to(edit tx: Tx, day: Date) -> Handover {
  previous = tx.one<Approved>("""
    select id, starts_on, ends_on from {access.plans()}
    where status = 'approved' and day < {day} order by day desc limit 1
    """)
    else return Handover {}
  Handover { starts_on: previous.ends_on, from: previous.id }
}

data Asked is http.Query { day: Date }

fn show_handover(_: SignedIn<Bearer>, edit tx: Tx, asked: Asked) -> Handover {
  handover_to(edit tx, asked.day)
}

// Call this once plans for these days have been approved or withdrawn. Every plan started rightly
// before that, so only one that's on such a day, or is the next after it, can start wrongly now.
pub fn require_unbroken(edit tx: Tx, days: [Date]) {
  for day in days.sorted() {
    handed = handover_to(edit tx, day).starts_on
    following = tx.all<Approved>("""
      select id, starts_on, ends_on from {access.plans()}
      where status = 'approved' and day >= {day} order by day limit 2
      """)
    if first_mismatch(handed, following) is some(found) {
      fail refusals.handover(following[found.position].id, found.equipment)
    }
  }
}

data Mismatch { position: Int, equipment: List<Name> }

spec fn finds_wrong(handed: [Name], plans: [Approved], position: Int, equipment: Name) -> Bool {
  plan = plans.get(position) else return false
  is_on = if position > 0 {
    plans[position - 1].ends_on.has(equipment)
  } else {
    handed.has(equipment)
  }

  plan.starts_on.has(equipment) != is_on
}

// The plans are in order of day, and `handed` is what's on before the first.
fn first_mismatch(handed: [Name], plans: [Approved]) -> Mismatch? {
  // Every plan starts rightly, up to the one that it names.
  claim every position in 0..(result?.position else plans.size) {
    every equipment: Name { not finds_wrong(handed, plans, position, equipment) }
  }

  // That one doesn't, and it names just the equipment that differs.
  claim if result is some(found) {
    found.equipment.size > 0 and every equipment: Name {
      found.equipment.has(equipment) == finds_wrong(handed, plans, found.position, equipment)
    }
  }

  for position, plan in plans {
    left_on = if position > 0 { plans[position - 1].ends_on[..] } else { handed }
    equipment = in_just_one(plan.starts_on, left_on)
    if not equipment.is_empty() { return Mismatch { position, equipment } }
  }

  none
}

fn in_just_one(a: [Name], b: [Name]) -> List<Name> {
  claim every name: Name { result.has(name) == (a.has(name) != b.has(name)) }

  (in_a, in_b) = (Set.of(a), Set.of(b))
  (a.filter(name => not in_b.has(name)) + b.filter(name => not in_a.has(name))).sorted()
}
