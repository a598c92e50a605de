import ./samples { off, on, side_by_side, use }
import ./steps { Step }

fn describe(found: Clash) -> Text {
  what = match found.reason.value {
    :overlap(pair) => "overlaps {pair.earlier.at}"
    :already_on(pair) => "on since {pair.earlier.at}"
    :already_off(_) => "already off"
    :used_while_off(_) => "used while off"
    :left_on(_) => "left on"
  }

  "{found.at} {what}"
}

fn clashes_of(routines: [List<Step>]) -> List<Text> {
  find_clashes(side_by_side(routines)).map(found => describe(found))
}

fn session(after: steps.Seconds, equipment: Name) -> List<Step> {
  [on(after, equipment), use(1, equipment, 10), off(10, equipment)]
}

test "routines may use different equipment at once, or the same in turn" {
  expect clashes_of([session(0, "camera"), session(0, "radar")]) == []
  expect clashes_of([session(0, "camera"), session(12, "camera")]) == []
  expect clashes_of([]) == []
}

test "two commands in one second clash, whichever comes first" {
  (first, second) = (session(0, "camera"), session(11, "camera"))
  expect clashes_of([first, second]) == ["11 overlaps 11"]
  expect clashes_of([second, first]).has("11 overlaps 11")
}

test "a long command clashes with each one that's sent during it" {
  long: List<Step> = [on(0, "camera"), use(1, "camera", 100), off(99, "camera")]
  expect clashes_of([long, [use(10, "camera", 1), use(10, "camera", 1)]])
    == ["10 overlaps 1", "20 overlaps 1", "100 overlaps 1"]
}

test "a routine that switches equipment under another clashes with it" {
  holder: List<Step> = [on(0, "camera"), use(50, "camera", 1), off(50, "camera")]
  expect clashes_of([holder, session(20, "camera")])
    == ["20 on since 0", "50 used while off", "100 already off"]
}

test "equipment has to be off when the plan ends" {
  expect clashes_of([[on(7, "heater")]]) == ["7 left on"]
  expect clashes_of([[on(7, "heater")], [off(900, "heater")]]) == []
}
