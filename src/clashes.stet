// Finds what's wrong with a timeline.
import format
import json { Json }
import ./carryover { Carryover }
import ./names { Name }
import ./power { On, is_left_on, is_switched_properly, on_since }
import ./steps { seconds_in_day }
import ./timeline { Command, Run, Timeline }

part proofs/clashes

pub data Clash is Json { at: Int, reason: format.Flat<Reason> }

pub type Reason =
  | overlap(Pair)  // The equipment is still busy with the earlier command.
  | already_on(Repeat)
  | already_off(Single)
  | used_while_off(Single)
  | left_on(Leftover)     // Nothing switches it off again, and it isn't in `ends_on`.
  | not_left_on(Missing)  // It's in `ends_on`, and ends the day off.
  | too_many_routines(Crowd)
  | past_midnight(Overrun)
  | busy_past_midnight(Single)

pub Reason is Json { tag = :member("kind") }

pub data Pair { command: Command, earlier: Command }
pub data Single { command: Command }
pub data Repeat { command: Command, earlier: On }
pub data Leftover { command: On }
pub data Missing { equipment: Name }
pub data Crowd { running: Int }
pub data Overrun { run: Int, routine: Name }

fn clash(at: Int, take reason: Reason) -> Clash { Clash { at, reason: format.Flat(reason) } }

// Returns the clashes in order of time.
pub fn find_clashes(unfolded: Timeline, carry: Carryover, max_running: Size) -> List<Clash> {
  claim result.is_empty() == is_clear(unfolded, carry, max_running)

  // Each clash is of the right kind, at the right time, and names what really causes it.
  claim every each in result {
    is_overlap(unfolded.commands, each)
      or is_wrong_state(carry, unfolded.commands, each)
      or is_crowd(unfolded.runs, max_running, each)
      or is_overrun(unfolded.runs, each)
      or is_late_command(carry, unfolded.commands, each)
  }

  // It lists an overlap just when there is one.
  claim (any each in result { each.reason.value is :overlap(_) })
    == not takes_turns(unfolded.commands)

  // Each crowded second in which a run starts is reported once, and each late run is named.
  claim every run in unfolded.runs {
    crowds_at(result, run.start) == Int(running_at(unfolded.runs, run.start) > max_running)
  }

  claim every run in unfolded.runs {
    if run.end >= seconds_in_day {
      any each in result { blames(each, run) }
    }
  }

  // So is each piece of equipment that isn't handed over as `ends_on` says, and each late command.
  claim every equipment in carry.ends_on {
    if not is_left_on(carry, unfolded.commands, equipment) {
      any each in result { misses(each, equipment) }
    }
  }

  claim every command in unfolded.commands {
    if is_late(carry, command) {
      any each in result { calls_late(each, command) }
    }
  }

  found = overlaps(unfolded.commands)
    + wrong_states(carry, unfolded.commands)
    + crowds(unfolded, max_running)
    + overruns(unfolded.runs)
    + late_commands(carry, unfolded.commands)
  prove every second: Int {
    crowds_at(found, second) == crowds_at(crowds(unfolded, max_running), second)
  } by {
    prove crowds_at(overlaps(unfolded.commands), second) == 0
    prove crowds_at(wrong_states(carry, unfolded.commands), second) == 0
    prove crowds_at(overruns(unfolded.runs), second) == 0
    prove crowds_at(late_commands(carry, unfolded.commands), second) == 0
  }

  prove if overlaps(unfolded.commands).first() is some(first) {
    found.has(first) and first.reason.value is :overlap(_)
  }

  found.sorted_by(each => each.at)
}

pub spec fn is_clear(unfolded: Timeline, carry: Carryover, max_running: Int) -> Bool {
  takes_turns(unfolded.commands)
    and is_switched_properly(carry, unfolded.commands)
    and is_never_crowded(unfolded.runs, max_running)
    and (every run in unfolded.runs { run.end < seconds_in_day })
    and every command in unfolded.commands { not is_late(carry, command) }
}

// ## One command at a time

pub spec fn takes_turns(commands: [Command]) -> Bool {
  every later in 0..commands.size {
    every earlier in 0..later {
      if commands[earlier].equipment == commands[later].equipment {
        commands[earlier].at + commands[earlier].seconds <= commands[later].at
      }
    }
  }
}

spec fn is_busy_with(command: Command, equipment: Name, second: Int) -> Bool {
  command.equipment == equipment and command.at <= second < command.at + command.seconds
}

pub proof fn no_equipment_has_two_jobs(
  unfolded: Timeline,
  carry: Carryover,
  max_running: Int,
  equipment: Name,
  second: Int,
  a: Int,
  b: Int,
) {
  require is_clear(unfolded, carry, max_running)
  require 0 <= a < unfolded.commands.size and 0 <= b < unfolded.commands.size and a != b
  claim not (is_busy_with(unfolded.commands[a], equipment, second)
    and is_busy_with(unfolded.commands[b], equipment, second))
}

// The clash names two of the commands, and the later one is sent while the other is still at work.
spec fn is_overlap(commands: [Command], found: Clash) -> Bool {
  :overlap(pair) = found.reason.value else return false
  found.at == pair.command.at
    and is_busy_with(pair.earlier, pair.command.equipment, found.at)
    and any position, command in commands {
      command == pair.command and commands[..position].has(pair.earlier)
    }
}

pub fn has_overlap(unfolded: Timeline) -> Bool {
  claim result == not takes_turns(unfolded.commands)

  not overlaps(unfolded.commands).is_empty()
}

fn overlaps(commands: [Command]) -> List<Clash> {
  proved require timeline.is_in_order(commands)
  claim result.is_empty() == takes_turns(commands)
  claim every each in result { is_overlap(commands, each) }

  // For each piece of equipment, the position of the command that keeps it busy until latest.
  var found = List<Clash>(), busiest = Map<Name, Int>()
  for position, command in commands {
    invariant every equipment, i in busiest {
      0 <= i < position and commands[i].equipment == equipment
    }

    invariant every i in 0..position {
      busiest.get(commands[i].equipment) is some(last)
        and commands[i].at + commands[i].seconds <= commands[last].at + commands[last].seconds
    }

    if busiest.get(command.equipment) is some(last) {
      earlier = commands[last]
      if command.at < earlier.end() {
        found.push(clash(command.at, :overlap(Pair { command, earlier })))
      }

      if command.end() <= earlier.end() { continue }
    }

    busiest[command.equipment] = position
  }

  found
}

// ## On, then used, then off

// The command is one of these, and finds its equipment on since `since`, or off if that's none.
spec fn finds(carry: Carryover, commands: [Command], command: Command, since: On?) -> Bool {
  any position, each in commands {
    each == command and on_since(carry, commands[..position], command.equipment) == since
  }
}

spec fn is_wrong_state(carry: Carryover, commands: [Command], found: Clash) -> Bool {
  match found.reason.value {
    :already_on(Repeat { command, earlier }) =>
      found.at == command.at and command.kind == :on and finds(carry, commands, command, earlier)
    :already_off(Single { command }) =>
      found.at == command.at and command.kind == :off and finds(carry, commands, command, none)
    :used_while_off(Single { command }) =>
      found.at == command.at and command.kind == :use and finds(carry, commands, command, none)
    :left_on(Leftover { command: on }) => on_since(carry, commands, on.equipment()) == on
      and not carry.ends_on.has(on.equipment())
      and found.at == if on is :sent(command) { command.at } else { 0 }
    :not_left_on(Missing { equipment }) => found.at == seconds_in_day
      and carry.ends_on.has(equipment)
      and not is_left_on(carry, commands, equipment)
    :overlap(_) | :too_many_routines(_) | :past_midnight(_) | :busy_past_midnight(_) => false
  }
}

spec fn misses(found: Clash, equipment: Name) -> Bool {
  found.reason.value is :not_left_on(missing) and missing.equipment == equipment
}

fn wrong_states(carry: Carryover, commands: [Command]) -> List<Clash> {
  claim result.is_empty() == is_switched_properly(carry, commands)
  claim every each in result { is_wrong_state(carry, commands, each) }
  claim every equipment in carry.ends_on {
    if not is_left_on(carry, commands, equipment) {
      any each in result { misses(each, equipment) }
    }
  }

  faults = power.find_faults(carry, commands)
  faults.misfits.map(misfit => wrong_state(commands[misfit.position], misfit.since))
    + faults.left_on.map(on => clash(on.at(), :left_on(Leftover { command: on })))
    + faults.not_left_on.map(equipment => clash(seconds_in_day, :not_left_on(Missing {
      equipment,
    })))
}

fn wrong_state(command: Command, since: On?) -> Clash {
  clash(command.at, match (since, command.kind) {
    (some(earlier), _) => :already_on(Repeat { command, earlier })
    (none, :use) => :used_while_off(Single { command })
    (none, _) => :already_off(Single { command })
  })
}

// ## Routines at once

spec fn is_running(run: Run, second: Int) -> Bool { run.start <= second <= run.last_second }

// The runs that the plan or a `start` step began may all overlap, so what they need adds up.
spec fn running_at(runs: [Run], second: Int) -> Int {
  range_list(0, runs.size).sum(id => if runs[id].is_awaited { 0 } else { need(runs, id, second) })
}

// How many places a run needs, for itself and the routines that it calls. Those come one after
// another, so only the one that needs the most matters.
spec fn need(runs: [Run], id: Int, second: Int) -> Int {
  decreases (max(runs.size - id, 0), 1, 0)
  claim result >= 0

  run = runs.get(id) else return 0
  if is_running(run, second) { 1 + most_needed(runs, id, runs.size, second) } else { 0 }
}

// The most that's needed by any one of the first `among` runs that `caller` calls.
spec fn most_needed(runs: [Run], caller: Int, among: Int, second: Int) -> Int {
  decreases (max(runs.size - caller, 0), 0, max(among, 0))
  claim result >= 0

  last = among - 1
  if not (0 <= caller < last < runs.size) { return 0 }
  earlier = most_needed(runs, caller, last, second)
  is_callee = runs[last].is_awaited and runs[last].parent == caller
  if is_callee { max(earlier, need(runs, last, second)) } else { earlier }
}

// The probe needs room for both of them, however soon either ends.
pub proof fn a_routine_is_counted_with_the_one_that_starts_it(unfolded: Timeline) {
  claim every run in unfolded.runs {
    is_running(run, run.start)
      and if run.parent is some(parent) { is_running(unfolded.runs[parent], run.start) }
  }
}

spec fn is_never_crowded(runs: [Run], max_running: Int) -> Bool {
  every second: Int { running_at(runs, second) <= max_running }
}

spec fn caller_of(runs: [Run], id: Int) -> Int? {
  run = try runs.get(id)
  parent = try run.parent
  if run.is_awaited and 0 <= parent < id { parent } else { none }
}

// The run that the plan or a `start` step began, and that leads to this one by calls alone.
spec fn top_of(runs: [Run], id: Int) -> Int {
  decreases max(id, 0)
  claim if id >= 0 { 0 <= result <= id }
  claim caller_of(runs, result) is none

  if caller_of(runs, id) is some(caller) { top_of(runs, caller) } else { id }
}

// Whether `id` is `caller`, or `caller` waits for it, directly or through others.
spec fn waits_for(runs: [Run], caller: Int, id: Int) -> Bool {
  decreases max(id, 0)

  id == caller or (caller_of(runs, id) is some(nearest) and waits_for(runs, caller, nearest))
}

// Under one top run, two runs come one after another, unless one of them waits for the other.
spec fn can_overlap(runs: [Run], a: Int, b: Int) -> Bool {
  top_of(runs, a) != top_of(runs, b) or waits_for(runs, a, b) or waits_for(runs, b, a)
}

spec fn can_all_overlap(runs: [Run], group: [Int]) -> Bool {
  every a in group {
    every b in group { can_overlap(runs, a, b) }
  }
}

// This goes by what the run does in that second, and not by its `last_second`.
spec fn is_at_work(unfolded: Timeline, run: Run, second: Int) -> Bool {
  run.start == second
    or run.start < second < run.end
    or (any command in unfolded.commands { command.run == run.id and command.at == second })
    or any child in unfolded.runs { child.parent == run.id and child.start == second }
}

// Take any runs that are at work in one second, or waiting for one that is, and that could all be
// running at once. If the plan has no clash, the probe has room for them.
pub proof fn no_order_within_a_second_is_too_crowded(
  unfolded: Timeline,
  carry: Carryover,
  max_running: Int,
  second: Int,
  group: [Int],
) {
  spec runs = unfolded.runs

  require is_clear(unfolded, carry, max_running) and group.all_distinct(id => id)
  require every id in group {
    any run in runs {
      waits_for(runs, id, run.id) and is_at_work(unfolded, run, second)
    }
  }

  require can_all_overlap(runs, group)

  claim group.size <= max_running

  prove every id in group { timeline.counts_in(runs, id, second) } by {
    prove every run in runs {
      if waits_for(runs, id, run.id) and is_at_work(unfolded, run, second) {
        timeline.counts_in(runs, id, second)
      }
    } by {
      callers_count(unfolded, id, run.id, second)
    }
  }

  overlapping_runs_are_counted(unfolded, second, group)
}

// Nor is the count too high. There are that many runs which count in that second, and no two of
// them are called in turn.
pub proof fn routines_called_in_turn_are_not_counted_together(unfolded: Timeline, second: Int) {
  spec runs = unfolded.runs
  spec group = fullest_group(runs, runs.size, second)
  claim group.size == running_at(runs, second) and group.all_distinct(id => id)
  claim every id in group { timeline.counts_in(runs, id, second) }
  claim can_all_overlap(runs, group)
}

spec fn is_crowd(runs: [Run], max_running: Int, found: Clash) -> Bool {
  :too_many_routines(crowd) = found.reason.value else return false
  crowd.running == running_at(runs, found.at)
    and crowd.running > max_running
    and any run in runs { run.start == found.at }
}

spec fn crowds_at(found: [Clash], second: Int) -> Int {
  found.count(each => each.at == second and each.reason.value is :too_many_routines(_))
}

// The count only rises when a routine starts, so those are the seconds that are reported.
fn crowds(unfolded: Timeline, max_running: Size) -> List<Clash> {
  spec runs = unfolded.runs
  claim result.is_empty() == is_never_crowded(runs, max_running)
  claim every each in result { is_crowd(runs, max_running, each) }
  claim every run in runs {
    crowds_at(result, run.start) == Int(running_at(runs, run.start) > max_running)
  }

  holds = holds_of(unfolded)
  starts = unfolded.runs.map(run => run.start).sorted()
  taken = holds.map(hold => hold.from).sorted()
  freed = holds.map(hold => hold.until + 1).sorted()
  var found = List<Clash>()
  for position, second in starts {
    invariant found.is_empty()
      == every i in 0..position { running_at(runs, starts[i]) <= max_running }
    invariant every each in found { is_crowd(runs, max_running, each) }
    invariant every at: Int {
      crowds_at(found, at) == Int(starts[..position].has(at) and running_at(runs, at) > max_running)
    }

    if position > 0 and starts[position - 1] == second { continue }
    running = count_up_to(taken, second) - count_up_to(freed, second)
    prove count_up_to(taken, second) == holds.count(hold => hold.from <= second)
    prove count_up_to(freed, second) == holds.count(hold => hold.until + 1 <= second)
    proof taken_less_freed(holds, second)
    proof one_hold_for_each_place(unfolded, holds, second)
    prove running == running_at(runs, second)
    if running > max_running {
      found.push(clash(second, :too_many_routines(Crowd { running })))
    }
  }

  prove every second: Int {
    if found.is_empty() { running_at(runs, second) <= max_running }
  } by {
    peaks_at_a_start(runs, max_running, second)
  }

  found
}

fn count_up_to(times: [Int], second: Int) -> Int {
  proved require times.is_sorted()
  claim result == times.count(time => time <= second)

  times.partition_point(time => time <= second)
}

// Room for one routine. The runs that are `depth` calls below the same `top` take turns in it,
// where `top` is a run that the plan or a `start` step began.
type Place { top: Int, depth: Int }

// Some seconds in which a place is in use, including both ends.
type Hold { place: Place, from: Int, until: Int }

// Returns when each place is in use. A second in which it changes hands is only in one hold.
fn holds_of(unfolded: Timeline) -> List<Hold> {
  claim are_holds_of(unfolded.runs, result)

  places = places_of(unfolded)
  stays = unfolded.runs
    .map(run => Hold { place: places[run.id], from: run.start, until: run.last_second })
    .sorted_by(stay => stay.from)
  without_overlaps(stays)
}

// Returns each run's place, by its id.
fn places_of(unfolded: Timeline) -> List<Place> {
  claim result.size == unfolded.runs.size
  claim every id, place in result { is_place_of(unfolded.runs, id, place) }

  var places = List<Place>()
  for run in unfolded.runs {
    places.push(match run.parent {
      some(caller) if run.is_awaited => Place { ..places[caller], depth: places[caller].depth + 1 }
      else => Place { top: run.id, depth: 0 }
    })
  }

  places
}

// Cuts from each stay the seconds in which an earlier one has the same place.
fn without_overlaps(stays: [Hold]) -> List<Hold> {
  proved require every later in 0..stays.size {
    every earlier in 0..later { stays[earlier].from <= stays[later].from }
  }

  claim are_apart(result)
  claim every place: Place {
    every second: Int {
      is_held(result, place, second) == is_held(stays, place, second)
    }
  }

  var holds = List<Hold>(), held_until = Map<Place, Int>()
  for position, stay in stays {
    invariant every hold in holds {
      held_until.get(hold.place) is some(until) and hold.until <= until
    }

    invariant every place, until in held_until {
      any earlier in stays[..position] { earlier.place == place and earlier.until == until }
    }

    from = if held_until.get(stay.place) is some(until) {
      max(stay.from, until + 1)
    } else {
      stay.from
    }

    if from <= stay.until {
      holds.push(Hold { ..stay, from })
      held_until[stay.place] = stay.until
    }
  }

  holds
}

// ## Within the day

spec fn is_overrun(runs: [Run], found: Clash) -> Bool {
  :past_midnight(overrun) = found.reason.value else return false
  found.at == seconds_in_day and any run in runs {
    run.id == overrun.run and run.routine == overrun.routine and run.end >= seconds_in_day
  }
}

spec fn blames(found: Clash, run: Run) -> Bool {
  found.reason.value is :past_midnight(overrun) and overrun.run == run.id
}

// The next day's plan is checked by itself, so nothing of this one may still be running then.
fn overruns(runs: [Run]) -> List<Clash> {
  claim result.is_empty() == every run in runs { run.end < seconds_in_day }
  claim every each in result { is_overrun(runs, each) }
  claim every run in runs {
    if run.end >= seconds_in_day {
      any each in result { blames(each, run) }
    }
  }

  runs
    .filter(run => run.end >= seconds_in_day)
    .map(run => clash(seconds_in_day, :past_midnight(Overrun {
      run: run.id,
      routine: run.routine,
    })))
}

spec fn is_late(carry: Carryover, command: Command) -> Bool {
  carry.ends_on.has(command.equipment) and command.at + command.seconds > seconds_in_day
}

spec fn is_late_command(carry: Carryover, commands: [Command], found: Clash) -> Bool {
  :busy_past_midnight(Single { command }) = found.reason.value else return false
  found.at == seconds_in_day and commands.has(command) and is_late(carry, command)
}

spec fn calls_late(found: Clash, command: Command) -> Bool {
  found.reason.value is :busy_past_midnight(late) and late.command == command
}

// The next day's plan takes it that what it's handed isn't busy.
fn late_commands(carry: Carryover, commands: [Command]) -> List<Clash> {
  claim result.is_empty() == every command in commands { not is_late(carry, command) }
  claim every each in result { is_late_command(carry, commands, each) }
  claim every command in commands {
    if is_late(carry, command) {
      any each in result { calls_late(each, command) }
    }
  }

  ends_on = Set.of(carry.ends_on)
  commands
    .filter(command => command.end() > seconds_in_day and ends_on.has(command.equipment))
    .map(command => clash(seconds_in_day, :busy_past_midnight(Single { command })))
}

// A plan with no clash never reaches into the next day's, even with a long command. If its
// equipment isn't handed over, it has to end before the off that follows it, and that's sent while
// a routine is running.
pub proof fn no_equipment_is_busy_past_midnight(
  unfolded: Timeline,
  carry: Carryover,
  max_running: Int,
  position: Int,
) {
  require is_clear(unfolded, carry, max_running) and 0 <= position < unfolded.commands.size

  spec command = unfolded.commands[position]
  claim command.at + command.seconds <= seconds_in_day
}
