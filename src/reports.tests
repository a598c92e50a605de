import keys
import server/scenarios
import ./names { Name }
import ./samples { call, off, on, pause, start, use }
import ./scenes {
  clashes_of, create, draft, draft_night, mission, night_mission, revise, set_limit, with_server,
}
import ./timeline { SecondOfDay }

with scenarios
with Keys, keys.KeyChecks = scenes.test_keys()

test "a draft's timeline follows the latest versions of all that it leads to" {
  with_server(() => {
    crew = mission()
    id = draft(crew.planner, [(100, "survey")]).int_at("id")
    before = crew.director.get("/plans/{id}/timeline")
    expect before.json_at("commands")
      == `[`
        + `{"at":100,"do":"on","equipment":"camera","seconds":1,"run":0,"step":0},`
        + `{"at":105,"do":"on","equipment":"heater","seconds":1,"run":1,"step":0},`
        + `{"at":110,"do":"use","equipment":"camera","command":"work","seconds":20,"run":0,"step":2},`
        + `{"at":130,"do":"off","equipment":"camera","seconds":1,"run":0,"step":3},`
        + `{"at":165,"do":"off","equipment":"heater","seconds":1,"run":1,"step":1}]`
    expect before.json_at("runs.1")
      == `{"id":1,"routine":"thaw","version":1,"parent":0,"step":1,"start":105,"end":165,"last_second":165}`

    _ = create(crew.thermal, "cool", [off(7, "heater")])
    _ = revise(crew.thermal, "thaw", 1, [on(0, "heater"), call(70, "cool")])
    after = crew.director.get("/plans/{id}/timeline")
    expect after.int_at("commands.4.at") == 182 and after.int_at("runs.1.version") == 2
    expect after.text_at("fingerprint") != before.text_at("fingerprint")
    expect crew.director.get("/plans/99/timeline").status() == 404
  })
}

test "the check names the commands that clash, and what the plan was checked with" {
  with_server(() => {
    crew = mission()
    id = draft(crew.planner, [(100, "survey"), (140, "thaw")]).int_at("id")
    set_limit(crew, 2)
    check = crew.optics.get("/plans/{id}/check")
    expect check.json_at("basis")
      == `{"max_running":2,"versions":[{"routine":"survey","version":1},{"routine":"thaw","version":1}]}`
    expect check.int_at("clashes.size") == 2 and check.text_at("clashes.1.kind") == "already_off"
    expect check.text_at("clashes.0.kind") == "already_on" and check.int_at("clashes.0.at") == 140
    expect check.int_at("clashes.0.command.run") == 2 and check.int_at("clashes.0.earlier.run") == 1

    set_limit(crew, 1)
    expect crew.optics.get("/plans/{id}/check").json_at("clashes.0")
      == `{"kind":"too_many_routines","at":105,"running":2}`
  })
}

test "an overlap names the command that finds its equipment busy, and the one that keeps it so" {
  with_server(() => {
    crew = mission()
    _ = create(crew.optics, "long", [on(0, "camera"), use(1, "camera", 100), off(100, "camera")])
    _ = create(crew.optics, "poke", [use(0, "camera", 1)])
    id = draft(crew.planner, [(0, "long"), (10, "poke")]).int_at("id")
    expect clashes_of(crew, id)
      == `[{"kind":"overlap","at":10,"command":`
        + `{"at":10,"do":"use","equipment":"camera","command":"work","seconds":1,"run":1,"step":0},`
        + `"earlier":`
        + `{"at":1,"do":"use","equipment":"camera","command":"work","seconds":100,"run":0,"step":1}}]`
  })
}

test "the check names the run that goes past midnight" {
  with_server(() => {
    crew = mission()
    _ = create(crew.optics, "nap", [pause(0, 30)])
    id = draft(crew.planner, [(0, "nap"), (86_380, "nap")]).int_at("id")
    expect clashes_of(crew, id) == `[{"kind":"past_midnight","at":86400,"run":1,"routine":"nap"}]`
  })
}

test "the director sees every unsafe cancel, or those of one run or one second" {
  with_server(() => {
    crew = mission()
    path = "/plans/{draft(crew.planner, [(100, "survey")]).int_at("id")}/aborts"
    whole = crew.director.get(path)
    expect whole.json_at("hazards.0.windows") == `[{"run":0,"from":101,"until":130}]`
    expect whole.json_at("hazards.1.windows")
      == `[{"run":1,"from":106,"until":165},{"run":0,"from":106,"until":165}]`
    expect whole.text_at("hazards.1.off.equipment") == "heater" and whole.int_at("runs.size") == 2

    for (at, count) in [(100, 0), (101, 1), (106, 2), (130, 2), (131, 1), (165, 1), (166, 0)] {
      expect crew.director.get("{path}?run=0&at={at}").int_at("hazards.size") == count
    }

    thaw = crew.director.get("{path}?run=1")
    expect thaw.int_at("hazards.size") == 1 and thaw.text_at("runs.0.routine") == "thaw"
    expect crew.director.get("{path}?at=150").int_at("hazards.0.windows.size") == 2
    expect crew.director.get("{path}?run=2").text_at("code") == "unknown_run"
    expect crew.director.get("{path}?run=1&at=104").int_at("hazards.size") == 0
  })
}

test "an abort report has the run of each of its windows, and no other" {
  with_server(() => {
    crew = mission()
    _ = create(crew.thermal, "heat", [on(0, "heater"), off(30, "heater")])
    _ = create(crew.thermal, "outer", [call(0, "heat")])
    path = "/plans/{draft(crew.planner, [(100, "outer")]).int_at("id")}/aborts"
    outer =
      `{"id":0,"routine":"outer","version":1,"step":0,"start":100,"end":130,"last_second":130}`
    heat = `{"id":1,"routine":"heat","version":1,"parent":0,"step":0,"start":100,"end":130,"last_second":130}`
    whole = crew.director.get(path)
    expect whole.int_at("hazards.size") == 1
    expect whole.json_at("hazards.0.windows")
      == `[{"run":1,"from":101,"until":130},{"run":0,"from":101,"until":130}]`
    expect whole.json_at("runs") == "[{outer},{heat}]"
    expect crew.director.get("{path}?run=0").json_at("runs") == "[{outer}]"
    expect crew.director.get("{path}?at=131").json_at("runs") == "[]"
  })
}

test "canceling a call that has yet to switch equipment off doesn't look safe" {
  with_server(() => {
    crew = night_mission()
    path = "/plans/{draft(crew.planner, [(100, "warm"), (500, "cool")]).int_at("id")}/aborts"
    for query in ["?at=300", "?run=1&at=300", "?run=1", ""] {
      shown = crew.director.get("{path}{query}")
      expect shown.int_at("hazards.size") == 1
      expect shown.json_at("hazards.0.windows") == `[{"run":1,"from":0,"until":500}]`
    }

    expect crew.director.get("{path}?at=501").int_at("hazards.size") == 0
  })
}

test "a draft that never switches equipment off doesn't look safe to cancel" {
  with_server(() => {
    crew = mission()
    _ = create(crew.thermal, "bake", [on(0, "heater"), pause(0, 60)])
    id = draft(crew.planner, [(0, "bake")]).int_at("id")
    for query in ["", "?run=0", "?at=5", "?run=0&at=5"] {
      expect crew.director.get("/plans/{id}/aborts{query}").json_at("left_on")
        == `[{"at":0,"do":"on","equipment":"heater","seconds":1,"run":0,"step":0}]`
    }

    _ = revise(crew.thermal, "bake", 1, [on(0, "heater"), off(60, "heater")])
    mended = crew.director.get("/plans/{id}/aborts?run=0&at=5")
    expect mended.int_at("left_on.size") == 0 and mended.int_at("hazards.size") == 1
  })
}

test "a plan that unfolds too far gets no report" {
  with_server(() => {
    crew = mission()
    _ = create(crew.optics, "many", List.filled(300, start(0, "thaw")))
    _ = create(crew.optics, "more", List.filled(300, start(0, "many")))
    id = draft(crew.planner, [(0, "more")]).int_at("id")
    for name in ["timeline", "check", "aborts"] {
      expect crew.planner.get("/plans/{id}/{name}").text_at("code") == "too_many_steps"
    }
  })
}

const carried: Str = `{"equipment":"heater","carried":true}`

test "each day of a night has no clash by itself, and the timeline gains no command" {
  with_server(() => {
    crew = night_mission()
    (evening, morning) = draft_night(crew)
    for id in [evening, morning] {
      expect clashes_of(crew, id) == "[]"
      expect crew.director.get("/plans/{id}/aborts").json_at("left_on") == "[]"
    }

    expect crew.director.get("/plans/{evening}/aborts").json_at("hazards") == "[]"
    expect crew.director.get("/plans/{morning}/timeline").json_at("commands")
      == `[{"at":21600,"do":"off","equipment":"heater","seconds":1,"run":1,"step":0}]`
  })
}

test "canceling the morning's off is a hazard from second 0" {
  with_server(() => {
    crew = night_mission()
    path = "/plans/{draft_night(crew).1}/aborts"
    whole = crew.director.get(path)
    expect whole.int_at("hazards.size") == 1 and whole.json_at("hazards.0.on") == carried
    expect whole.int_at("hazards.0.off.at") == 21_600
    expect whole.json_at("hazards.0.windows")
      == `[{"run":1,"from":0,"until":21600},{"run":0,"from":0,"until":21600}]`
    for (at, count) in [(0, 1), (21_600, 1), (21_601, 0)] {
      expect crew.director.get("{path}?run=0&at={at}").int_at("hazards.size") == count
    }
  })
}

test "the reports say that equipment was carried, where they'd give its on" {
  with_server(() => {
    crew = night_mission()
    id = draft(crew.planner, [(100, "warm")], carry: scenes.starts_warm).int_at("id")
    expect clashes_of(crew, id)
      == `[{"kind":"left_on","at":0,"command":`
        + carried
        + `},{"kind":"already_on","at":100,`
        + `"command":{"at":100,"do":"on","equipment":"heater","seconds":1,"run":0,"step":0},`
        + `"earlier":`
        + carried
        + `}]`
    expect crew.director.get("/plans/{id}/aborts").json_at("left_on") == "[{carried}]"
  })
}

test "the check names equipment that should be handed over and is off" {
  with_server(() => {
    crew = night_mission()
    id = draft(crew.planner, [], carry: scenes.ends_warm).int_at("id")
    expect clashes_of(crew, id) == `[{"kind":"not_left_on","at":86400,"equipment":"heater"}]`
  })
}

test "a plan that keeps the heater on only clashes if that's busy past midnight" {
  with_server(() => {
    crew = night_mission()
    ids = [
      draft(crew.planner, [], carry: scenes.stays_warm),
      draft(crew.planner, [(0, "cool"), (1, "warm")], carry: scenes.stays_warm),
      draft(crew.planner, [(86_340, "soak")], carry: scenes.stays_warm),
      draft(crew.planner, [(86_341, "soak")], carry: scenes.stays_warm),
    ].map(reply => reply.int_at("id"))
    late = `[{"kind":"busy_past_midnight","at":86400,"command":`
      + `{"at":86341,"do":"use","equipment":"heater","command":"work","seconds":60,"run":0,"step":0}}]`
    expect ids.map(id => clashes_of(crew, id)) == ["[]", "[]", "[]", late]
  })
}

test "an abort report says whether the plan has an overlap, whichever cancel is asked about" {
  with_server(() => {
    crew = night_mission()
    cases: List<(List<(SecondOfDay, Name)>, Text, Int)> = [
      ([(0, "warm"), (100, "warm"), (100, "cool")], "true", 0),
      ([(0, "warm"), (100, "cool"), (100, "warm")], "true", 1),
      ([(0, "warm"), (100, "cool")], "false", 0),
      ([(0, "warm"), (100, "warm")], "false", 1),
      ([(0, "warm"), (10, "soak"), (69, "cool")], "true", 0),
    ]
    for (calls, has_overlap, left_on) in cases {
      path = "/plans/{draft(crew.planner, calls).int_at("id")}"
      shown = crew.director.get("{path}/aborts?run=0&at=50")
      expect shown.json_at("hazards") == "[]" and shown.int_at("left_on.size") == left_on
      expect left_on == 0 or shown.text_at("left_on.0.equipment") == "heater"
      expect crew.director.get("{path}/check").contains(`"overlap"`) == (has_overlap == "true")
      for query in ["?run=0&at=50", "", "?run=1", "?at=5000"] {
        expect crew.director.get("{path}/aborts{query}").json_at("has_overlap") == has_overlap
      }
    }
  })
}

test "the clashes of one second are listed by kind, and what's left on goes by its first on" {
  with_server(() => {
    crew = night_mission()
    set_limit(crew, 1)
    id = draft(crew.planner, [(100, "warm"), (100, "warm")], "2027-03-01").int_at("id")
    first = `{"at":100,"do":"on","equipment":"heater","seconds":1,"run":0,"step":0}`
    second = `{"at":100,"do":"on","equipment":"heater","seconds":1,"run":1,"step":0}`
    expect clashes_of(crew, id)
      == `[{"kind":"overlap","at":100,"command":`
        + second
        + `,"earlier":`
        + first
        + `},`
        + `{"kind":"already_on","at":100,"command":`
        + second
        + `,"earlier":`
        + first
        + `},`
        + `{"kind":"left_on","at":100,"command":`
        + first
        + `},`
        + `{"kind":"too_many_routines","at":100,"running":2}]`
    expect crew.director.get("/plans/{id}/aborts").json_at("left_on") == "[{first}]"
  })
}

test "routines may be saved at any depth, but a plan only unfolds 32 deep" {
  with_server(() => {
    crew = scenes.snap_mission()
    for depth in 1..=32 {
      callee: Name = if depth == 1 { "snap" } else { "d{depth - 1}" }
      expect create(crew.optics, "d{depth}", [call(0, callee)]).status() == 201
    }

    deepest = draft(crew.planner, [(100, "d31")], "2027-03-01").int_at("id")
    expect scenes.commands_of(crew.director, deepest) == ["on at 100", "off at 110"]
    too_deep = draft(crew.planner, [(100, "d32")], "2027-03-01").int_at("id")
    for name in ["timeline", "check", "aborts"] {
      scenes.expect_refusal(crew.director.get("/plans/{too_deep}/{name}"), 422, "too_deep")
    }
  })
}
