// What a routine is made of.
import format
import json { Json }
import ./names { Name }

pub const seconds_in_day = 86_400

pub type Seconds = Int where 0 <= it <= seconds_in_day
pub type BusySeconds = Int where 1 <= it <= seconds_in_day

// A step is taken `after` seconds from when the one before it ended, or from its routine's start.
// Only a wait or a call takes any of the routine's time.
pub data Step { after: Seconds = 0, action: format.Flat<Action> }
pub Step is Json { is_saved = true }

pub type Action =
  | on(Switch)
  | off(Switch)
  | use(Use)
  | wait(Wait)
  | call(Target)   // Starts a routine, and waits for its last step.
  | start(Target)  // Starts a routine, and carries on alongside it.

pub Action is Json { tag = :member("do") }

pub data Switch { equipment: Name }
pub data Use { equipment: Name, command: Name, seconds: BusySeconds = 1 }
pub data Wait { seconds: Seconds }
pub data Target { routine: Name }

// Returns the routine that this step starts, whether or not it waits for it.
pub fn Step.target(self) -> Name? {
  match @action.value {
    :call(target) | :start(target) => target.routine
    :on(_) | :off(_) | :use(_) | :wait(_) => none
  }
}

pub fn Step.equipment(self) -> Name? {
  match @action.value {
    :on(switch) | :off(switch) => switch.equipment
    :use(use) => use.equipment
    :wait(_) | :call(_) | :start(_) => none
  }
}

pub data Routine { version: Int, steps: List<Step> }

// One version of each routine, by its name.
pub type Library = Map<Name, Routine>
