// The count as the check reports it. probe.tests compares it with a model too.
import keys
import server/scenarios
import ./carryover { Carryover }
import ./clashes { find_clashes }
import ./names { Name }
import ./samples { call, describe, library_of, off, on, pause, start }
import ./scenes {
  Crew, check_and_approve, clashes_of, create, draft, expect_refusal, fingerprint, mission, replan,
  run_sql, set_limit, status_of, with_server,
}
import ./steps { Step }
import ./timeline { Call }

with scenarios
with Keys, keys.KeyChecks = scenes.test_keys()

// The plan calls a routine of these steps, which may start one that takes 10 seconds.
fn crowds_of(list: List<Step>, max_running: Size) -> List<Text> {
  library = library_of([("top", list), ("ten", [pause(0, 10)]), ("instant", [])])
  find_clashes(
    timeline.unfold(library, [Call { at: 0, routine: "top" }]),
    Carryover {},
    max_running,
  ).map(found => describe(found))
}

test "a routine that's waiting counts as running, and one that has just ended doesn't" {
  expect crowds_of([call(5, "ten"), call(0, "ten")], 2) == []
  expect crowds_of([call(5, "ten"), call(0, "ten")], 1) == ["5 2 running", "15 2 running"]
  expect crowds_of([start(0, "ten"), call(9, "ten")], 2) == ["9 3 running"]
  expect crowds_of([start(0, "ten"), call(10, "ten")], 2) == []
}

test "a routine that takes no time counts for its second" {
  expect crowds_of([start(3, "instant"), start(0, "instant")], 3) == []
  expect crowds_of([start(3, "instant"), start(0, "instant")], 2) == ["3 3 running"]
}

test "a routine counts in its last second if it starts another then, or is still waiting for one" {
  expect crowds_of([call(5, "instant")], 1) == ["5 2 running"]
  expect crowds_of([start(5, "ten")], 1) == ["5 2 running"]

  library = library_of([("a", [call(1, "b")]), ("b", [call(1, "c")]), ("c", [])])
  nested = timeline.unfold(library, [Call { at: 0, routine: "a" }])
  expect find_clashes(nested, Carryover {}, 2).map(found => describe(found)) == ["2 3 running"]
  expect find_clashes(nested, Carryover {}, 3) == []
}

test "a routine needs room for the deepest of the routines that it calls, and not for them all" {
  library = library_of([
    ("top", [call(0, "mid"), call(0, "leaf")]),
    ("mid", [call(0, "leaf")]),
    ("leaf", []),
  ])
  twice = timeline.unfold(library, List.filled(2, Call { at: 0, routine: "top" }))
  expect find_clashes(twice, Carryover {}, 5).map(found => describe(found)) == ["0 6 running"]
  expect find_clashes(twice, Carryover {}, 6) == []
}

// ## Through the server

test "a routine and the one that it waits for aren't approved for a probe that can only run one" {
  with_server(() => {
    crew = mission()
    _ = create(crew.optics, "stow", [off(0, "camera")])
    _ = create(crew.optics, "look", [on(0, "camera"), call(30, "stow")])
    id = draft(crew.planner, [(100, "look")]).int_at("id")
    set_limit(crew, 1)
    expect check_and_approve(crew, id).text_at("code") == "has_clash"

    set_limit(crew, 2)
    expect check_and_approve(crew, id).status() == 200
  })
}

// Adds a routine that launches eight others which each switch one thing on, and 600 seconds later
// eight which switch them off.
fn add_power_up(crew: Crew, name: Str, launch: fn(Name) -> Step) {
  var ons = List<Step>(), offs = List<Step>()
  for i in 1..=8 {
    scenes.add_equipment(["g{i}"])
    _ = create(crew.optics, "g{i}-on", [on(0, "g{i}")])
    _ = create(crew.optics, "g{i}-off", [off(0, "g{i}")])
    ons.push(launch("g{i}-on"))
    offs.push(launch("g{i}-off"))
  }

  expect create(crew.optics, name, ons + [pause(0, 600)] + offs).status() == 201
}

test "a routine that calls eight in turn is approved for a probe that can run two" {
  with_server(() => {
    crew = mission()
    add_power_up(crew, "power", name => call(0, name))
    id = draft(crew.planner, [(100, "power")]).int_at("id")
    set_limit(crew, 1)
    expect clashes_of(crew, id)
      == `[{"kind":"too_many_routines","at":100,"running":2},`
        + `{"kind":"too_many_routines","at":700,"running":2}]`

    set_limit(crew, each(8, 2))
    expect clashes_of(crew, id) == "[]"
    expect check_and_approve(crew, id).status() == 200
  })
}

test "a routine that starts eight alongside isn't approved for a probe that can run eight" {
  with_server(() => {
    crew = mission()
    add_power_up(crew, "burst", name => start(0, name))
    id = draft(crew.planner, [(100, "burst")]).int_at("id")
    expect clashes_of(crew, id)
      == `[{"kind":"too_many_routines","at":100,"running":9},`
        + `{"kind":"too_many_routines","at":700,"running":9}]`
    expect check_and_approve(crew, id).text_at("code") == "has_clash"
  })
}

fn add_short_jobs(crew: Crew) {
  _ = create(crew.thermal, "heat", [on(0, "heater"), off(30, "heater")])
  _ = create(crew.optics, "look", [on(0, "camera"), off(30, "camera")])
  _ = create(crew.optics, "nap", [pause(0, 30)])
}

fn last_seconds(crew: Crew, id: Int) -> List<Int> {
  shown = crew.director.get("/plans/{id}/timeline")
  List.filled_by(shown.int_at("runs.size"), run => shown.int_at("runs.{run}.last_second"))
}

test "a routine can't start in the second of another's last command, if the probe only runs one" {
  with_server(() => {
    crew = mission()
    add_short_jobs(crew)
    set_limit(crew, 1)
    id = draft(crew.planner, [(0, "heat"), (30, "look")]).int_at("id")
    expect clashes_of(crew, id) == `[{"kind":"too_many_routines","at":30,"running":2}]`
    expect_refusal(check_and_approve(crew, id), 409, "has_clash")
    expect last_seconds(crew, id) == [30, 60]

    _ = replan(crew.planner, id, 1, [(0, "heat"), (31, "look")])
    expect clashes_of(crew, id) == "[]"

    // One that only finishes a wait makes room first.
    _ = replan(crew.planner, id, 2, [(0, "nap"), (30, "look")])
    expect clashes_of(crew, id) == "[]" and last_seconds(crew, id) == [29, 60]
  })
}

test "a caller counts in the second of its callee's last command, and the next callee adds nothing" {
  with_server(() => {
    crew = mission()
    add_short_jobs(crew)
    _ = create(crew.optics, "both", [call(0, "heat"), call(0, "look")])
    id = draft(crew.planner, [(0, "both")]).int_at("id")
    expect last_seconds(crew, id) == [60, 30, 60]
    set_limit(crew, 2)
    expect clashes_of(crew, id) == "[]"
    set_limit(crew, 1)
    expect clashes_of(crew, id)
      == `[{"kind":"too_many_routines","at":0,"running":2},`
        + `{"kind":"too_many_routines","at":30,"running":2}]`
  })
}

test "a plan that was approved with too low a count stays approved, and its check shows the clash" {
  with_server(() => {
    crew = mission()
    add_short_jobs(crew)
    set_limit(crew, 1)
    id = draft(crew.planner, [(0, "heat"), (30, "look")]).int_at("id")
    check = crew.director.get("/plans/{id}/check")
    run_sql("""
      update plan set status = 'approved', approved_by = 1, approved_at = now(),
        basis = {check.json_at("basis")}
      """)

    set_limit(crew, 8)
    expect status_of(crew, id) == "approved"
    expect fingerprint(crew, id) == check.text_at("fingerprint")
    expect clashes_of(crew, id) == `[{"kind":"too_many_routines","at":30,"running":2}]`
  })
}
