// Finds what's wrong with a timeline.
import format
import json { Json }
import ./names { Name }
import ./steps { seconds_in_day }
import ./timeline { Command, Run, Timeline, is_in_order }

pub data Clash is Json { at: Int, reason: format.Flat<Reason> }

pub type Reason =
  | overlap(Pair)  // The equipment is still busy with the earlier command.
  | already_on(Pair)
  | already_off(Single)
  | used_while_off(Single)
  | left_on(Single)  // Nothing switches it off again.

pub Reason is Json { tag = :member("kind") }

pub data Pair { command: Command, earlier: Command }
pub data Single { command: Command }

fn clash(at: Int, take reason: Reason) -> Clash { Clash { at, reason: format.Flat(reason) } }

// Returns the clashes in order of time.
pub fn find_clashes(unfolded: Timeline) -> List<Clash> {
  claim result.is_empty() == is_clear(unfolded)

  found = overlaps(unfolded.commands) + wrong_states(unfolded.commands)
  found.sorted_by(each => each.at)
}

pub spec fn is_clear(unfolded: Timeline) -> Bool {
  takes_turns(unfolded.commands) and is_switched_properly(unfolded.commands)
}

// ## One command at a time

spec fn takes_turns(commands: [Command]) -> Bool {
  every later in 0..commands.size {
    every earlier in 0..later {
      if commands[earlier].equipment == commands[later].equipment {
        commands[earlier].at + commands[earlier].seconds <= commands[later].at
      }
    }
  }
}

spec fn is_busy_with(command: Command, equipment: Name, second: Int) -> Bool {
  command.equipment == equipment and command.at <= second < command.at + command.seconds
}

pub proof fn no_equipment_has_two_jobs(
  unfolded: Timeline,
  equipment: Name,
  second: Int,
  a: Int,
  b: Int,
) {
  require is_clear(unfolded)
  require 0 <= a < unfolded.commands.size and 0 <= b < unfolded.commands.size and a != b
  claim not (is_busy_with(unfolded.commands[a], equipment, second)
    and is_busy_with(unfolded.commands[b], equipment, second))
}

fn overlaps(commands: [Command]) -> List<Clash> {
  claim result.is_empty() == takes_turns(commands)

  // For each piece of equipment, the position of the command that keeps it busy until latest.
  var found = List<Clash>(), busiest = Map<Name, Int>()
  for position, command in commands {
    invariant found.is_empty() == takes_turns(commands[..position])
    invariant every equipment, i in busiest {
      0 <= i < position and commands[i].equipment == equipment
    }

    invariant every i in 0..position {
      busiest.get(commands[i].equipment) is some(last)
        and commands[i].at + commands[i].seconds <= commands[last].at + commands[last].seconds
    }

    if busiest.get(command.equipment) is some(last) {
      earlier = commands[last]
      if command.at < earlier.end() {
        found.push(clash(command.at, :overlap(Pair { command, earlier })))
      }

      if command.end() <= earlier.end() { continue }
    }

    busiest[command.equipment] = position
  }

  found
}

// ## On, then used, then off

// Whether these commands leave the equipment on, if it starts off.
pub spec fn is_left_on(commands: [Command], equipment: Name) -> Bool {
  last = commands.last() else return false
  if last.equipment == equipment and last.kind != :use { return last.kind == :on }
  is_left_on(commands[..commands.size - 1], equipment)
}

spec fn finds_right_state(commands: [Command], position: Int) -> Bool {
  0 <= position < commands.size
    and is_left_on(commands[..position], commands[position].equipment)
      == (commands[position].kind != :on)
}

spec fn is_switched_properly(commands: [Command]) -> Bool {
  (every position in 0..commands.size { finds_right_state(commands, position) })
    and every equipment: Name { not is_left_on(commands, equipment) }
}

fn wrong_states(commands: [Command]) -> List<Clash> {
  claim result.is_empty() == is_switched_properly(commands)

  // For each piece of equipment that's on, the command that switched it on.
  var found = List<Clash>(), powered = Map<Name, Command>()
  for position, command in commands {
    invariant found.is_empty() == every i in 0..position { finds_right_state(commands, i) }
    invariant every equipment: Name {
      powered.has(equipment) == is_left_on(commands[..position], equipment)
    }

    match (command.kind, powered.get(command.equipment)) {
      (:on, none) => powered[command.equipment] = command
      (:on, some(earlier)) => found.push(clash(command.at, :already_on(Pair { command, earlier })))
      (:use, none) => found.push(clash(command.at, :used_while_off(Single { command })))
      (:use, some(_)) => {}
      (:off, none) => found.push(clash(command.at, :already_off(Single { command })))
      (:off, some(_)) => _ = powered.swap_remove(command.equipment)
    }
  }

  found + powered.values().map(command => clash(command.at, :left_on(Single { command })))
}
