// Shows a plan's timeline, its clashes and its unsafe cancels. Each is worked out when it's asked
// for, and after the database's connection has been given back.
import error
import json { Json }
import server/db
import server/http { SignedIn }
import server/verbs { Verbs }
import ./aborts { Cancel, Hazard }
import ./access { Bearer }
import ./carryover { Carryover }
import ./clashes { Clash }
import ./names { Name }
import ./plans { Basis }
import ./power { On }
import ./snapshots { Snapshot }
import ./timeline { Command, Run, Timeline }

pub fn add_routes(edit router: http.Router<Bearer>) {
  router.read("GET /plans/:id/timeline", show_timeline)
  router.read("GET /plans/:id/check", show_check)
  router.read("GET /plans/:id/aborts", show_aborts)
}

fn report<R: Json + Owned>(
  request: http.Request,
  id: Int,
  make: pure fn(Snapshot) -> R fails error.Error,
) -> http.Response {
  snapshot = db.snapshot(tx => snapshots.load(edit tx, id))
  http.json(200, request.compute(() => json.encode(make(snapshot))))
}

data TimelineReport is Json { fingerprint: Text, runs: List<Run>, commands: List<Command> }

fn show_timeline(_: SignedIn<Bearer>, request: http.Request, id: Int) -> http.Response {
  report(request, id, snapshot => {
    unfolded = snapshot.unfold()
    TimelineReport {
      fingerprint: snapshot.fingerprint(),
      runs: unfolded.runs,
      commands: unfolded.commands,
    }
  })
}

data CheckReport is Json { fingerprint: Text, basis: Basis, clashes: List<Clash> }

fn show_check(_: SignedIn<Bearer>, request: http.Request, id: Int) -> http.Response {
  report(request, id, snapshot => CheckReport {
    fingerprint: snapshot.fingerprint(),
    basis: snapshot.basis(),
    clashes: clashes.find_clashes(
      snapshot.unfold(),
      snapshot.plan.carryover(),
      snapshot.max_running,
    ),
  })
}

// Narrows the report to canceling one run, or canceling in one second, or both.
data WhatIf is http.Query { run: Size? = none, at: Size? = none }

data AbortReport is Json {
  fingerprint: Text,
  hazards: List<Hazard>,
  left_on: List<On>,  // What stays on with no cancel, and shouldn't. It's never narrowed.
  has_overlap: Bool,  // If so, the probe may not keep to the order that those two go by.
  runs: List<Run>,    // Those that the windows name.
}

fn show_aborts(
  _: SignedIn<Bearer>,
  request: http.Request,
  id: Int,
  asked: WhatIf,
) -> http.Response {
  report(
    request,
    id,
    snapshot => abort_report(
      snapshot.unfold(),
      snapshot.plan.carryover(),
      snapshot.fingerprint(),
      asked,
    ),
  )
}

spec fn asks_about(asked: WhatIf, cancel: Cancel) -> Bool {
  (asked.run is none or asked.run == cancel.run) and (asked.at is none or asked.at == cancel.at)
}

spec fn answers(hazard: Hazard, asked: WhatIf) -> Bool {
  hazard.windows.size > 0 and every window in hazard.windows {
    (if asked.run is some(run) { window.run == run })
      and if asked.at is some(at) { window.from <= at <= window.until }
  }
}

spec fn is_named(hazards: [Hazard], run: Int) -> Bool {
  any hazard in hazards {
    any window in hazard.windows { window.run == run }
  }
}

spec fn reads_as_safe(shown: AbortReport) -> Bool {
  shown.hazards.is_empty() and shown.left_on.is_empty() and not shown.has_overlap
}

// The probe may send a second's commands in any order, so each piece of equipment only gets its own
// in the timeline's order if they're all in different seconds.
spec fn has_one_order(commands: [Command]) -> Bool {
  every later in 0..commands.size {
    every earlier in 0..later {
      if commands[earlier].equipment == commands[later].equipment {
        commands[earlier].at < commands[later].at
      }
    }
  }
}

fn abort_report(
  unfolded: Timeline,
  carry: Carryover,
  take fingerprint: Text,
  asked: WhatIf,
) -> AbortReport {
  // An empty report reads as "safe to cancel", so a question that has no answer mustn't get one.
  claim fails == (asked.run is some(id) and not any run in unfolded.runs { run.id == id })

  // Narrowing loses no warning about a cancel that was asked about.
  claim every cancel: Cancel {
    if succeeds and asks_about(asked, cancel) {
      aborts.warns_of_all(result.hazards, unfolded, carry, cancel)
    }
  }

  // Nor does it make one up.
  claim every cancel: Cancel {
    if succeeds {
      every hazard in result.hazards {
        if aborts.covers(hazard.windows, cancel) {
          aborts.separates(unfolded.runs, cancel, hazard.on, hazard.off)
        }
      }
    }
  }

  // It has no warning that's only about other cancels, which would make a safe one look unsafe.
  claim if succeeds {
    every hazard in result.hazards { answers(hazard, asked) }
  }

  // Each hazard names an off command of the plan, and an on that it undoes.
  claim if succeeds {
    every hazard in result.hazards {
      aborts.undoes(carry, unfolded.commands, hazard.off, hazard.on)
    }
  }

  // It has just the runs that its windows name, and each window names a run of the plan.
  claim if succeeds {
    result.runs == unfolded.runs.filter(run => is_named(result.hazards, run.id))
  }

  claim if succeeds {
    every hazard in result.hazards {
      every window in hazard.windows { 0 <= window.run < unfolded.runs.size }
    }
  }

  // Whatever was asked, it names all that the plan never switches off and doesn't hand over.
  claim every equipment: Name {
    if succeeds {
      (power.is_left_on(carry, unfolded.commands, equipment) and not carry.ends_on.has(equipment))
        == any on in result.left_on { on.equipment() == equipment }
    }
  }

  // A report with neither a hazard nor anything left on means that the cancel ends with all off,
  // apart from what's in `ends_on`.
  claim every cancel: Cancel {
    if succeeds
        and asks_about(asked, cancel)
        and result.hazards.is_empty()
        and result.left_on.is_empty() {
      aborts.leaves_only_ends_on(unfolded, carry, cancel)
    }
  }

  // Whatever was asked, it says whether the check lists an overlap.
  claim if succeeds {
    result.has_overlap == not clashes.takes_turns(unfolded.commands)
  }

  // It never reads as safe when that depends on the order of commands within a second.
  claim if succeeds and reads_as_safe(result) { has_one_order(unfolded.commands) }

  if asked.run is some(id) and unfolded.runs.get(id) is none {
    fail error.new(422, "The plan has no such run.", code: "unknown_run")
  }

  hazards = narrowed(aborts.find_hazards(unfolded, carry), asked)
  named = runs_named_by(hazards)
  AbortReport {
    fingerprint,
    hazards,
    left_on: power.find_faults(carry, unfolded.commands).left_on,
    has_overlap: clashes.has_overlap(unfolded),
    runs: unfolded.runs.filter(run => named.has(run.id)),
  }
}

fn runs_named_by(hazards: [Hazard]) -> Set<Int> {
  claim every run: Int { result.has(run) == is_named(hazards, run) }

  var named = Set<Int>()
  for position, hazard in hazards {
    // The set has the runs of the hazards so far, and below of this one's windows so far.
    invariant every run: Int { named.has(run) == is_named(hazards[..position], run) }

    for done, window in hazard.windows {
      invariant every run: Int {
        named.has(run)
          == (is_named(hazards[..position], run)
            or any each in hazard.windows[..done] { each.run == run })
      }

      named.add(window.run)
    }
  }

  named
}

fn narrowed(take hazards: List<Hazard>, asked: WhatIf) -> List<Hazard> {
  claim every hazard in old hazards {
    every window in hazard.windows {
      if asked.is_about(window) {
        any kept in result {
          kept.on == hazard.on and kept.off == hazard.off and kept.windows.has(window)
        }
      }
    }
  }

  claim every kept in result {
    any hazard in old hazards {
      kept.on == hazard.on
        and kept.off == hazard.off
        and every window in kept.windows { hazard.windows.has(window) }
    }
  }

  claim every kept in result { answers(kept, asked) }

  for edit hazard in hazards { hazard.windows.retain(window => asked.is_about(window)) }
  hazards.retain(hazard => not hazard.windows.is_empty())
  hazards
}

fn WhatIf.is_about(self, window: aborts.Window) -> Bool {
  if @run is some(run) and run != window.run { return false }
  at = @at else return true
  window.from <= at <= window.until
}
