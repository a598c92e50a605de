// A plan together with all else that its timeline and its clashes depend on.
import codec
import json { Json }
import sha256
import server/db { Tx }
import ./catalog { VersionKey }
import ./plans { Basis, Plan }
import ./refusals
import ./spacecraft { MaxRunning }
import ./steps { Library }
import ./timeline { Timeline, TooLarge }

pub type Snapshot {
  pub readonly plan: Plan,
  pub readonly library: Library,
  pub readonly max_running: MaxRunning,
}

pub fn load(edit tx: Tx, id: Int) -> Snapshot {
  claim if succeeds {
    any plans.find(_, found) returned plan { found == id and plan == result.plan }
  }

  // Once a plan is approved, it's only ever read with the limit and the versions that it recorded.
  claim if succeeds and result.plan.basis is some(pinned) {
    result.max_running == pinned.value.max_running
      and any catalog.pinned_library(_, plan_id, keys) returned library {
        plan_id == id and keys == pinned.value.versions and identical(library, result.library)
      }
  }

  plan = plans.find(edit tx, id)
  if plan.basis is some(pinned) {
    library = catalog.pinned_library(edit tx, id, pinned.value.versions)
    return Snapshot { plan, library, max_running: pinned.value.max_running }
  }

  library = catalog.latest_library(edit tx, plan.calls.value.map(call => copy call.routine))
  Snapshot { plan, library, max_running: spacecraft.max_running(edit tx) }
}

pub fn Snapshot.unfold(self) -> Timeline {
  claim succeeds == timeline.is_within_limits(@library, @plan.calls.value)
  claim if succeeds { result == timeline.unfold(@library, @plan.calls.value) }

  timeline.unfold(@library, @plan.calls.value) catch why { fail refusals.too_large(why) }
}

// The basis has the snapshot's limit and the version of each of its routines, and no other.
pub spec fn pins(basis: Basis, snapshot: Snapshot) -> Bool {
  basis.max_running == snapshot.max_running
    and (every key in basis.versions { snapshot.library.get(key.routine)?.version == key.version })
    and every name, _ in snapshot.library {
      any key in basis.versions { key.routine == name }
    }
}

pub fn Snapshot.basis(self) -> Basis {
  claim pins(result, self)

  versions = @library.map((name, routine) => VersionKey { routine: name, version: routine.version })
  Basis { max_running: @max_running, versions: versions.sorted_by(key => key.routine[..]) }
}

// Two reports with the same fingerprint are about the same calls, lists, versions and limit.
pub fn Snapshot.fingerprint(self) -> Text {
  codec.hex(sha256.sha256("{@plan.id} {@plan.revision} {json.encode(@basis())}"))
}
