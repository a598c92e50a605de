// Short ways to write routines and clashes in tests.
import format
import ./clashes { Clash }
import ./names { Name }
import ./steps { Action, BusySeconds, Library, Routine, Seconds, Step, Switch, Target, Use, Wait }
import ./timeline { Call, Timeline }

fn step(after: Seconds, take action: Action) -> Step { Step { after, action: format.Flat(action) } }

pub fn on(after: Seconds, equipment: Name) -> Step { step(after, :on(Switch { equipment })) }
pub fn off(after: Seconds, equipment: Name) -> Step { step(after, :off(Switch { equipment })) }
pub fn pause(after: Seconds, seconds: Seconds) -> Step { step(after, :wait(Wait { seconds })) }
pub fn call(after: Seconds, routine: Name) -> Step { step(after, :call(Target { routine })) }
pub fn start(after: Seconds, routine: Name) -> Step { step(after, :start(Target { routine })) }

pub fn use(after: Seconds, equipment: Name, seconds: BusySeconds) -> Step {
  step(after, :use(Use { equipment, command: "work", seconds }))
}

pub fn library_of(routines: [(Name, List<Step>)]) -> Library {
  Map.of(routines, ((name, list)) => (copy name, Routine { version: 1, steps: list }))
}

// Unfolds a plan that calls each of these routines at the start of the day.
pub fn side_by_side(routines: [List<Step>]) -> Timeline {
  library = library_of(List.filled_by(routines.size, i => (Name("r{i}"), copy routines[i])))
  timeline.unfold(library, library.keys().map(routine => Call { at: 0, routine }))
}

pub fn describe(found: Clash) -> Text {
  what = match found.reason.value {
    :overlap(pair) => "overlaps {pair.earlier.at}"
    :already_on(repeat) => "on since {repeat.earlier.at()}"
    :already_off(_) => "already off"
    :used_while_off(_) => "used while off"
    :left_on(_) => "left on"
    :not_left_on(missing) => "{missing.equipment} not left on"
    :busy_past_midnight(late) => "busy since {late.command.at}"
    :too_many_routines(crowd) => "{crowd.running} running"
    :past_midnight(overrun) => "{overrun.routine} overruns"
  }

  "{found.at} {what}"
}
