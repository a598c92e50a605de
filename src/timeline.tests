import ./samples { call, library_of, off, on, pause, start, use }

fn times(unfolded: Timeline) -> List<Text> {
  unfolded.commands.map(command => "{command.at} {command.kind.name} {command.equipment}")
}

test "a call holds its caller up, and a start doesn't" {
  library = library_of([
    ("survey", [on(5, "camera"), start(1, "warm"), call(10, "scan"), off(2, "camera")]),
    ("warm", [on(0, "heater"), off(600, "heater")]),
    ("scan", [use(3, "camera", 20), pause(1, 30)]),
  ])
  unfolded = unfold(library, [Call { at: 100, routine: "survey" }])
  expect times(unfolded)
    == ["105 on camera", "106 on heater", "119 use camera", "152 off camera", "706 off heater"]
  expect unfolded.commands.map(command => (command.run, command.step))
    == [(0, 0), (1, 0), (2, 0), (0, 3), (1, 1)]
  expect unfolded.runs == [
    Run {
      id: 0,
      routine: "survey",
      version: 1,
      parent: none,
      step: 0,
      start: 100,
      end: 152,
      last_second: 152,
    },
    Run {
      id: 1,
      routine: "warm",
      version: 1,
      parent: 0,
      step: 1,
      start: 106,
      end: 706,
      last_second: 706,
    },
    Run {
      id: 2,
      routine: "scan",
      version: 1,
      parent: 0,
      step: 2,
      start: 116,
      end: 150,
      last_second: 149,
      is_awaited: true,
    },
  ]
}

test "a caller doesn't wait for what the called routine started alongside" {
  library = library_of([
    ("a", [call(0, "b"), on(1, "camera")]),
    ("b", [start(2, "c")]),
    ("c", [pause(0, 500)]),
  ])
  expect times(unfold(library, [Call { at: 0, routine: "a" }])) == ["3 on camera"]
}

test "calls may come in any order, or not at all" {
  library = library_of([("a", [on(1, "camera")])])
  expect times(unfold(library, [Call { at: 50, routine: "a" }, Call { at: 7, routine: "a" }]))
    == ["8 on camera", "51 on camera"]
  expect unfold(library, []) == Timeline {}
}

// Each of `count` routines starts the next one `fan_out` times, and the last one does nothing.
fn unfold_chain(count: Size, fan_out: Size) -> Timeline {
  library = library_of(List.filled_by(count, i => {
    name: Name = "r{i}"
    (name, List.filled(if i + 1 < count { fan_out } else { 0 }, start(0, "r{i + 1}")))
  }))

  unfold(library, [Call { at: 0, routine: "r0" }])
}

test "a plan unfolds up to the limits, and is refused past them" {
  expect unfold_chain(32, 1).runs.size == 32
  expect unfold_chain(33, 1) fails :too_deep
  expect unfold_chain(2, 50_000).runs.size == 50_001
  expect unfold_chain(2, 50_001) fails :too_many_steps
  expect unfold_chain(30, 1_000) fails :too_many_steps
}
