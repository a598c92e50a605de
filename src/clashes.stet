// Finds what's wrong with a timeline.
//
// Among the spec functions, `is_real_…` says that a clash of that kind is true of the plan, and
// `names_…` that a clash is the one about a given run, command or piece of equipment.
import format
import json { Json }
import ./carryover { Carryover }
import ./names { Name }
import ./power { On, is_left_on, is_switched_properly, on_since }
import ./routine_count { is_never_crowded, running_at }
import ./steps { seconds_in_day }
import ./timeline { Command, Run, Timeline }

pub data Clash is Json { at: Int, reason: format.Flat<Reason> }

pub type Reason =
  | overlap(Pair)  // The equipment is still busy with the earlier command.
  | already_on(Repeat)
  | already_off(Single)
  | used_while_off(Single)
  | left_on(Leftover)     // Nothing switches it off again, and it isn't in `ends_on`.
  | not_left_on(Missing)  // It's in `ends_on`, and ends the day off.
  | too_many_routines(Count)
  | past_midnight(Overrun)
  | busy_past_midnight(Single)

pub Reason is Json { tag = :member("kind") }

pub data Pair { command: Command, earlier: Command }
pub data Single { command: Command }
pub data Repeat { command: Command, earlier: On }
pub data Leftover { command: On }
pub data Missing { equipment: Name }
pub data Count { running: Int }
pub data Overrun { run: Int, routine: Name }

fn clash(at: Int, take reason: Reason) -> Clash { Clash { at, reason: format.Flat(reason) } }

// Returns the clashes in order of time.
pub fn find_clashes(unfolded: Timeline, carry: Carryover, max_running: Size) -> List<Clash> {
  claim result.is_empty() == is_clear(unfolded, carry, max_running)

  // Each clash is of the right kind, at the right time, and names what really causes it.
  claim every each in result {
    is_real_overlap(unfolded.commands, each)
      or is_real_wrong_state(carry, unfolded.commands, each)
      or is_real_too_many_routines(unfolded.runs, max_running, each)
      or is_real_past_midnight(unfolded.runs, each)
      or is_real_busy_past_midnight(carry, unfolded.commands, each)
  }

  // It lists an overlap just when there is one.
  claim (any each in result { each.reason.value is :overlap(_) })
    == not has_no_overlap(unfolded.commands)

  // Each crowded second in which a run starts is reported once, and each late run is named.
  claim every run in unfolded.runs {
    crowds_at(result, run.start) == Int(running_at(unfolded.runs, run.start) > max_running)
  }

  claim every run in unfolded.runs {
    if run.end >= seconds_in_day {
      any each in result { names_run_past_midnight(each, run) }
    }
  }

  // So is each piece of equipment that isn't handed over as `ends_on` says, and each late command.
  claim every equipment in carry.ends_on {
    if not is_left_on(carry, unfolded.commands, equipment) {
      any each in result { names_equipment_not_left_on(each, equipment) }
    }
  }

  claim every command in unfolded.commands {
    if is_handed_over_busy(carry, command) {
      any each in result { names_command_past_midnight(each, command) }
    }
  }

  found = overlaps(unfolded.commands)
    + wrong_states(carry, unfolded.commands)
    + crowds(unfolded, max_running)
    + runs_past_midnight(unfolded.runs)
    + commands_past_midnight(carry, unfolded.commands)
  prove every second: Int {
    crowds_at(found, second) == crowds_at(crowds(unfolded, max_running), second)
  } by {
    prove crowds_at(overlaps(unfolded.commands), second) == 0
    prove crowds_at(wrong_states(carry, unfolded.commands), second) == 0
    prove crowds_at(runs_past_midnight(unfolded.runs), second) == 0
    prove crowds_at(commands_past_midnight(carry, unfolded.commands), second) == 0
  }

  prove if overlaps(unfolded.commands).first() is some(first) {
    found.has(first) and first.reason.value is :overlap(_)
  }

  found.sorted_by(each => each.at)
}

pub spec fn is_clear(unfolded: Timeline, carry: Carryover, max_running: Int) -> Bool {
  has_no_overlap(unfolded.commands)
    and is_switched_properly(carry, unfolded.commands)
    and is_never_crowded(unfolded.runs, max_running)
    and (every run in unfolded.runs { run.end < seconds_in_day })
    and every command in unfolded.commands { not is_handed_over_busy(carry, command) }
}

// ## One command at a time

pub spec fn has_no_overlap(commands: [Command]) -> Bool {
  every later in 0..commands.size {
    every earlier in 0..later {
      if commands[earlier].equipment == commands[later].equipment {
        commands[earlier].at + commands[earlier].seconds <= commands[later].at
      }
    }
  }
}

spec fn is_busy_with(command: Command, equipment: Name, second: Int) -> Bool {
  command.equipment == equipment and command.at <= second < command.at + command.seconds
}

pub proof fn no_equipment_has_two_jobs(
  unfolded: Timeline,
  carry: Carryover,
  max_running: Int,
  equipment: Name,
  second: Int,
  a: Int,
  b: Int,
) {
  require is_clear(unfolded, carry, max_running)
  require 0 <= a < unfolded.commands.size and 0 <= b < unfolded.commands.size and a != b
  claim not (is_busy_with(unfolded.commands[a], equipment, second)
    and is_busy_with(unfolded.commands[b], equipment, second))
}

// The clash names two of the commands, and the later one is sent while the other is still at work.
spec fn is_real_overlap(commands: [Command], found: Clash) -> Bool {
  :overlap(pair) = found.reason.value else return false
  found.at == pair.command.at
    and is_busy_with(pair.earlier, pair.command.equipment, found.at)
    and any position, command in commands {
      command == pair.command and commands[..position].has(pair.earlier)
    }
}

pub fn has_overlap(unfolded: Timeline) -> Bool {
  claim result == not has_no_overlap(unfolded.commands)

  not overlaps(unfolded.commands).is_empty()
}

fn overlaps(commands: [Command]) -> List<Clash> {
  proved require timeline.is_in_order(commands)
  claim result.is_empty() == has_no_overlap(commands)
  claim every each in result { is_real_overlap(commands, each) }

  // For each piece of equipment, the position of the command that keeps it busy until latest.
  var found = List<Clash>(), busiest = Map<Name, Int>()
  for position, command in commands {
    invariant every equipment, i in busiest {
      0 <= i < position and commands[i].equipment == equipment
    }

    invariant every i in 0..position {
      busiest.get(commands[i].equipment) is some(last)
        and commands[i].at + commands[i].seconds <= commands[last].at + commands[last].seconds
    }

    if busiest.get(command.equipment) is some(last) {
      earlier = commands[last]
      if command.at < earlier.end() {
        found.push(clash(command.at, :overlap(Pair { command, earlier })))
      }

      if command.end() <= earlier.end() { continue }
    }

    busiest[command.equipment] = position
  }

  found
}

// ## On, then used, then off

// The command is one of these, and finds its equipment on since `since`, or off if that's none.
spec fn finds(carry: Carryover, commands: [Command], command: Command, since: On?) -> Bool {
  any position, each in commands {
    each == command and on_since(carry, commands[..position], command.equipment) == since
  }
}

spec fn is_real_wrong_state(carry: Carryover, commands: [Command], found: Clash) -> Bool {
  match found.reason.value {
    :already_on(Repeat { command, earlier }) =>
      found.at == command.at and command.kind == :on and finds(carry, commands, command, earlier)
    :already_off(Single { command }) =>
      found.at == command.at and command.kind == :off and finds(carry, commands, command, none)
    :used_while_off(Single { command }) =>
      found.at == command.at and command.kind == :use and finds(carry, commands, command, none)
    :left_on(Leftover { command: on }) => on_since(carry, commands, on.equipment()) == on
      and not carry.ends_on.has(on.equipment())
      and found.at == if on is :sent(command) { command.at } else { 0 }
    :not_left_on(Missing { equipment }) => found.at == seconds_in_day
      and carry.ends_on.has(equipment)
      and not is_left_on(carry, commands, equipment)
    :overlap(_) | :too_many_routines(_) | :past_midnight(_) | :busy_past_midnight(_) => false
  }
}

spec fn names_equipment_not_left_on(found: Clash, equipment: Name) -> Bool {
  found.reason.value is :not_left_on(missing) and missing.equipment == equipment
}

fn wrong_states(carry: Carryover, commands: [Command]) -> List<Clash> {
  claim result.is_empty() == is_switched_properly(carry, commands)
  claim every each in result { is_real_wrong_state(carry, commands, each) }
  claim every equipment in carry.ends_on {
    if not is_left_on(carry, commands, equipment) {
      any each in result { names_equipment_not_left_on(each, equipment) }
    }
  }

  faults = power.find_faults(carry, commands)
  faults.misfits.map(misfit => wrong_state(commands, misfit))
    + faults.left_on.map(on => clash(on.at(), :left_on(Leftover { command: on })))
    + faults.not_left_on.map(equipment => clash(seconds_in_day, :not_left_on(Missing {
      equipment,
    })))
}

fn wrong_state(commands: [Command], misfit: power.Misfit) -> Clash {
  command = commands[misfit.position]
  clash(command.at, match misfit.since {
    some(since) => :already_on(Repeat { command, earlier: since.on(commands, command.equipment) })
    none if command.kind == :use => :used_while_off(Single { command })
    none => :already_off(Single { command })
  })
}

// ## Routines at once

spec fn is_real_too_many_routines(runs: [Run], max_running: Int, found: Clash) -> Bool {
  :too_many_routines(count) = found.reason.value else return false
  routine_count.is_real_crowd(runs, max_running, found.at, count.running)
}

spec fn crowds_at(found: [Clash], second: Int) -> Int {
  found.count(each => each.at == second and each.reason.value is :too_many_routines(_))
}

fn crowds(unfolded: Timeline, max_running: Size) -> List<Clash> {
  spec runs = unfolded.runs
  claim result.is_empty() == is_never_crowded(runs, max_running)
  claim every each in result { is_real_too_many_routines(runs, max_running, each) }
  claim every run in runs {
    crowds_at(result, run.start) == Int(running_at(runs, run.start) > max_running)
  }

  routine_count.find_crowds(unfolded, max_running)
    .map(crowd => clash(crowd.at, :too_many_routines(Count { running: crowd.running })))
}

// If the plan has no clash, the probe has room for any runs that could be running together.
pub proof fn no_order_within_a_second_is_too_crowded(
  unfolded: Timeline,
  carry: Carryover,
  max_running: Int,
  second: Int,
  group: [Int],
) {
  require is_clear(unfolded, carry, max_running)
  require routine_count.could_run_together(unfolded, group, second)
  claim group.size <= max_running

  routine_count.runs_that_could_run_together_are_counted(unfolded, second, group)
}

// ## Within the day

spec fn is_real_past_midnight(runs: [Run], found: Clash) -> Bool {
  :past_midnight(overrun) = found.reason.value else return false
  found.at == seconds_in_day and any run in runs {
    run.id == overrun.run and run.routine == overrun.routine and run.end >= seconds_in_day
  }
}

spec fn names_run_past_midnight(found: Clash, run: Run) -> Bool {
  found.reason.value is :past_midnight(overrun) and overrun.run == run.id
}

// The next day's plan is checked by itself, so nothing of this one may still be running then.
fn runs_past_midnight(runs: [Run]) -> List<Clash> {
  claim result.is_empty() == every run in runs { run.end < seconds_in_day }
  claim every each in result { is_real_past_midnight(runs, each) }
  claim every run in runs {
    if run.end >= seconds_in_day {
      any each in result { names_run_past_midnight(each, run) }
    }
  }

  runs
    .filter(run => run.end >= seconds_in_day)
    .map(run => clash(seconds_in_day, :past_midnight(Overrun {
      run: run.id,
      routine: run.routine,
    })))
}

spec fn is_handed_over_busy(carry: Carryover, command: Command) -> Bool {
  carry.ends_on.has(command.equipment) and command.at + command.seconds > seconds_in_day
}

spec fn is_real_busy_past_midnight(carry: Carryover, commands: [Command], found: Clash) -> Bool {
  :busy_past_midnight(Single { command }) = found.reason.value else return false
  found.at == seconds_in_day and commands.has(command) and is_handed_over_busy(carry, command)
}

spec fn names_command_past_midnight(found: Clash, command: Command) -> Bool {
  found.reason.value is :busy_past_midnight(late) and late.command == command
}

// The next day's plan takes it that what it's handed isn't busy.
fn commands_past_midnight(carry: Carryover, commands: [Command]) -> List<Clash> {
  claim result.is_empty() == every command in commands { not is_handed_over_busy(carry, command) }
  claim every each in result { is_real_busy_past_midnight(carry, commands, each) }
  claim every command in commands {
    if is_handed_over_busy(carry, command) {
      any each in result { names_command_past_midnight(each, command) }
    }
  }

  ends_on = Set.of(carry.ends_on)
  commands
    .filter(command => command.end() > seconds_in_day and ends_on.has(command.equipment))
    .map(command => clash(seconds_in_day, :busy_past_midnight(Single { command })))
}

// A plan with no clash never reaches into the next day's, even with a long command. If its
// equipment isn't handed over, it has to end before the off that follows it, and that's sent while
// a routine is running.
pub proof fn no_equipment_is_busy_past_midnight(
  unfolded: Timeline,
  carry: Carryover,
  max_running: Int,
  position: Int,
) {
  require is_clear(unfolded, carry, max_running) and 0 <= position < unfolded.commands.size

  spec command = unfolded.commands[position]
  claim command.at + command.seconds <= seconds_in_day
}
