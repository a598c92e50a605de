import ./samples { describe, off, on, side_by_side, use }
import ./steps { Step }

fn clashes_of(routines: [List<Step>], carry: Carryover = Carryover {}) -> List<Text> {
  find_clashes(side_by_side(routines), carry, 8).map(found => describe(found))
}

fn session(after: steps.Seconds, equipment: Name) -> List<Step> {
  [on(after, equipment), use(1, equipment, 10), off(10, equipment)]
}

test "routines may use different equipment at once, or the same in turn" {
  expect clashes_of([session(0, "camera"), session(0, "radar")]) == []
  expect clashes_of([session(0, "camera"), session(12, "camera")]) == []
  expect clashes_of([]) == []
}

test "two commands in one second clash, whichever comes first" {
  (first, second) = (session(0, "camera"), session(11, "camera"))
  expect clashes_of([first, second]) == ["11 overlaps 11"]
  expect clashes_of([second, first]).has("11 overlaps 11")
}

test "a long command clashes with each one that's sent during it" {
  long: List<Step> = [on(0, "camera"), use(1, "camera", 100), off(99, "camera")]
  expect clashes_of([long, [use(10, "camera", 1), use(10, "camera", 1)]])
    == ["10 overlaps 1", "20 overlaps 1", "100 overlaps 1"]
}

test "a routine that switches equipment under another clashes with it" {
  holder: List<Step> = [on(0, "camera"), use(50, "camera", 1), off(50, "camera")]
  expect clashes_of([holder, session(20, "camera")])
    == ["20 on since 0", "50 used while off", "100 already off"]
}

test "equipment has to be off when the plan ends" {
  expect clashes_of([[on(7, "heater")]]) == ["7 left on"]
  expect clashes_of([[on(7, "heater")], [off(900, "heater")]]) == []
}

test "equipment that starts the day on isn't busy, and has to be switched off" {
  carry = Carryover { starts_on: ["heater"] }
  expect clashes_of([[off(0, "heater")]], carry) == []
  expect clashes_of([[use(0, "heater", 5), off(5, "heater")], session(6, "heater")], carry) == []
  expect clashes_of([], carry) == ["0 left on"]
  expect clashes_of([[on(100, "heater")]], carry) == ["0 left on", "100 on since 0"]
  expect clashes_of([[off(3, "heater"), on(4, "heater")]], carry) == ["7 left on"]
  expect clashes_of([[off(0, "heater"), off(1, "camera")]], carry) == ["1 already off"]
}

test "every routine has to end before midnight" {
  expect clashes_of([[on(0, "heater"), off(86_399, "heater")]]) == []
  expect clashes_of([[on(0, "heater"), off(86_400, "heater")]]) == ["86400 r0 overruns"]
}

test "a plan has to end with just its ends_on on" {
  carry = Carryover { ends_on: ["heater"] }
  expect clashes_of([[on(79_200, "heater")]], carry) == []
  expect clashes_of([], carry) == ["86400 heater not left on"]
  expect clashes_of([session(0, "heater")], carry) == ["86400 heater not left on"]
  expect clashes_of([[on(7, "camera")]], carry) == ["7 left on", "86400 heater not left on"]
}

test "equipment that's handed over may be busy until midnight, and no later" {
  carry = Carryover { starts_on: ["heater"], ends_on: ["heater"] }
  expect clashes_of([], carry) == []
  expect clashes_of([[off(0, "heater"), on(each(1, 86_399), "heater")]], carry) == []
  expect clashes_of([[use(86_340, "heater", 60)]], carry) == []
  expect clashes_of([[use(86_341, "heater", 60)]], carry) == ["86400 busy since 86341"]
  expect clashes_of([[use(1, "heater", 86_400), use(9, "heater", 86_400)]], carry)
    == ["10 overlaps 1", "86400 busy since 1", "86400 busy since 10"]
  expect clashes_of([[off(0, "heater"), on(86_400, "heater")]], carry)
    == ["86400 r0 overruns", "86400 busy since 86400"]

  // Other equipment already clashes, by being left on.
  expect clashes_of([[on(0, "camera"), use(1, "camera", 86_400)]], carry) == ["0 left on"]
}
