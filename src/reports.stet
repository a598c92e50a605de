// Shows a plan's timeline, its clashes and its unsafe cancels. Each is worked out when it's asked
// for, and after the database's connection has been given back.
import error
import format
import json { Json }
import server/db
import server/http { SignedIn }
import server/verbs { Verbs }
import ./aborts { UnknownRun, WhatIf }
import ./clashes { Clash }
import ./plans { Basis }
import ./refusals
import ./snapshots { Snapshot }
import ./timeline { Command, Run }
import ./tokens { Bearer }

pub fn add_routes(edit router: http.Router<Bearer>) {
  router.read("GET /plans/:id/timeline", show_timeline)
  router.read("GET /plans/:id/check", show_check)
  router.read("GET /plans/:id/aborts", show_aborts)
}

fn report<R: Json + Owned>(
  request: http.Request,
  id: Int,
  make: pure fn(Snapshot) -> R fails error.Error,
) -> http.Response {
  snapshot = db.snapshot(tx => snapshots.load(edit tx, id))
  http.json(200, request.compute(() => json.encode(make(snapshot))))
}

data TimelineReport is Json { fingerprint: Text, runs: List<Run>, commands: List<Command> }

fn show_timeline(_: SignedIn<Bearer>, request: http.Request, id: Int) -> http.Response {
  report(request, id, snapshot => {
    unfolded = snapshot.unfold()
    TimelineReport {
      fingerprint: snapshot.fingerprint(),
      runs: unfolded.runs,
      commands: unfolded.commands,
    }
  })
}

data CheckReport is Json { fingerprint: Text, basis: Basis, clashes: List<Clash> }

fn show_check(_: SignedIn<Bearer>, request: http.Request, id: Int) -> http.Response {
  report(request, id, snapshot => CheckReport {
    fingerprint: snapshot.fingerprint(),
    basis: snapshot.basis(),
    clashes: clashes.find_clashes(
      snapshot.unfold(),
      snapshot.plan.carryover(),
      snapshot.max_running,
    ),
  })
}

data AbortReport is Json { fingerprint: Text, found: format.Flat<aborts.Report> }

fn show_aborts(
  _: SignedIn<Bearer>,
  request: http.Request,
  id: Int,
  asked: WhatIf,
) -> http.Response {
  report(request, id, snapshot => {
    found = aborts.report(snapshot.unfold(), snapshot.plan.carryover(), asked) catch UnknownRun(_) {
      fail refusals.unknown_run()
    }

    AbortReport { fingerprint: snapshot.fingerprint(), found: format.Flat(found) }
  })
}
