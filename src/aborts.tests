import ./samples { call, library_of, off, on, pause, start }
import ./steps { Step }
import ./timeline { Call }

// The plan calls "top" at second 100.
fn unsafe_cancels(routines: [(Name, List<Step>)], carry: Carryover = Carryover {}) -> List<Text> {
  unfolded = timeline.unfold(library_of(routines), [Call { at: 100, routine: "top" }])
  find_hazards(unfolded, carry).flat_map(hazard => hazard.windows.map(window => {
    "{hazard.on.equipment()}: {unfolded.runs[window.run].routine} {window.from} to {window.until}"
  }))
}

fn left_on(unfolded: Timeline, carry: Carryover) -> List<On> {
  report(unfolded, carry, WhatIf {}).left_on
}

test "a cancel is unsafe from just after the on, up to and including the second of the off" {
  expect unsafe_cancels([
    ("top", [on(5, "heater"), off(10, "heater"), on(10, "heater"), off(1, "heater")]),
  ]) == ["heater: top 106 to 115", "heater: top 126 to 126"]
}

test "a branch that only switches off is unsafe to cancel however early, even before the on" {
  expect unsafe_cancels([
    ("top", [start(1, "timer"), on(9, "heater")]),
    ("timer", [off(60, "heater")]),
  ]) == ["heater: timer 0 to 161", "heater: top 111 to 161"]
}

test "a branch that only switches on is safe to cancel, but its caller isn't" {
  expect unsafe_cancels([
    ("top", [call(0, "warm"), off(5, "heater")]),
    ("warm", [on(2, "heater"), pause(0, 8)]),
  ]) == ["heater: top 103 to 115"]
}

test "a branch outlasts its routine, for as long as what that started is running" {
  expect unsafe_cancels([
    ("top", [start(0, "warm")]),
    ("warm", [on(50, "heater"), off(50, "heater")]),
  ]) == ["heater: warm 151 to 200", "heater: top 151 to 200"]
}

test "a cancel is unsafe even if a later call switches the equipment off" {
  library = library_of([("survey", [on(0, "camera"), off(30, "camera")])])
  calls = [Call { at: 3_600, routine: "survey" }, Call { at: 40_000, routine: "survey" }]
  expect find_hazards(timeline.unfold(library, calls), Carryover {})
      .map(hazard => copy hazard.windows)
    == [
      [Window { run: 0, from: 3_601, until: 3_630 }],
      [Window { run: 1, from: 40_001, until: 40_030 }],
    ]
}

test "equipment that's never switched off has no off command to skip" {
  expect unsafe_cancels([("top", [on(0, "heater"), off(1, "camera")])]) == []
}

test "what the plan leaves on is listed once, with the command that it's been on since" {
  unfolded = samples.side_by_side([
    [on(1, "heater"), off(1, "heater"), on(1, "heater"), on(1, "heater")],
    [on(0, "camera"), off(9, "camera")],
  ])
  expect left_on(unfolded, Carryover {}).map(on => "{on.at()} {on.equipment()}") == ["3 heater"]
}

test "the first off of equipment that started the day on is unsafe to skip from second 0" {
  carry = Carryover { starts_on: ["heater"] }
  expect unsafe_cancels([("top", [off(5, "heater"), on(5, "heater"), off(5, "heater")])], carry)
    == ["heater: top 0 to 105", "heater: top 111 to 115"]

  // Switching it on again is a clash, and doesn't make an earlier cancel safe.
  expect unsafe_cancels([("top", [on(5, "heater"), off(5, "heater")])], carry)
    == ["heater: top 0 to 110", "heater: top 106 to 110"]
}

test "what starts the day on and is never switched off is left on" {
  unfolded = samples.side_by_side([[on(1, "heater"), off(1, "camera")]])
  expect left_on(unfolded, Carryover { starts_on: ["camera", "heater"] })
    == [power.carried("heater")]
}

test "what's handed over isn't left on, though skipping an off of it is still a hazard" {
  carry = Carryover { starts_on: ["heater"], ends_on: ["heater"] }
  list: List<Step> = [off(5, "heater"), on(5, "heater"), on(1, "camera")]
  expect left_on(samples.side_by_side([list]), carry).map(on => on.equipment()) == ["camera"]
  expect unsafe_cancels([("top", list)], carry) == ["heater: top 0 to 105"]
}
