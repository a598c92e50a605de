// Counts the routines that may be running at once. README.md says how they're counted.
import ./timeline { Run, Timeline }

part proofs/routine_count

// A second in which a routine starts, and more than the limit are then running.
pub data Crowd { at: Int, running: Int }

// The count only rises when a routine starts, so those are the seconds that are reported.
pub fn find_crowds(unfolded: Timeline, max_running: Size) -> List<Crowd> {
  spec runs = unfolded.runs
  claim result.is_empty() == is_never_crowded(runs, max_running)
  claim every each in result { is_real_crowd(runs, max_running, each.at, each.running) }
  claim every run in runs {
    crowds_at(result, run.start) == Int(running_at(runs, run.start) > max_running)
  }

  holds = holds_of(unfolded)
  starts = unfolded.runs.map(run => run.start).sorted()
  taken = holds.map(hold => hold.from).sorted()
  freed = holds.map(hold => hold.until + 1).sorted()
  var found = List<Crowd>()
  for position, second in starts {
    invariant found.is_empty()
      == every i in 0..position { running_at(runs, starts[i]) <= max_running }
    invariant every each in found { is_real_crowd(runs, max_running, each.at, each.running) }
    invariant every at: Int {
      crowds_at(found, at) == Int(starts[..position].has(at) and running_at(runs, at) > max_running)
    }

    if position > 0 and starts[position - 1] == second { continue }
    running = count_up_to(taken, second) - count_up_to(freed, second)
    prove count_up_to(taken, second) == holds.count(hold => hold.from <= second)
    prove count_up_to(freed, second) == holds.count(hold => hold.until + 1 <= second)
    proof taken_less_freed(holds, second)
    proof one_hold_for_each_place(unfolded, holds, second)
    prove running == running_at(runs, second)
    if running > max_running { found.push(Crowd { at: second, running }) }
  }

  prove every second: Int {
    if found.is_empty() { running_at(runs, second) <= max_running }
  } by {
    peaks_at_a_start(runs, max_running, second)
  }

  found
}

fn count_up_to(times: [Int], second: Int) -> Int {
  proved require times.is_sorted()
  claim result == times.count(time => time <= second)

  times.partition_point(time => time <= second)
}

// Room for one routine. The runs that are `depth` calls below the same `top` take turns in it,
// where `top` is a run that the plan or a `start` step began.
type Place { top: Int, depth: Int }

// Some seconds in which a place is in use, including both ends.
type Hold { place: Place, from: Int, until: Int }

// Returns when each place is in use. A second in which it changes hands is only in one hold.
fn holds_of(unfolded: Timeline) -> List<Hold> {
  claim are_holds_of(unfolded.runs, result)

  places = places_of(unfolded)
  stays = unfolded.runs
    .map(run => Hold { place: places[run.id], from: run.start, until: run.last_second })
    .sorted_by(stay => stay.from)
  without_overlaps(stays)
}

// Returns each run's place, by its id.
fn places_of(unfolded: Timeline) -> List<Place> {
  claim result.size == unfolded.runs.size
  claim every id, place in result { is_place_of(unfolded.runs, id, place) }

  var places = List<Place>()
  for run in unfolded.runs {
    places.push(match run.parent {
      some(caller) if run.is_awaited => Place { ..places[caller], depth: places[caller].depth + 1 }
      else => Place { top: run.id, depth: 0 }
    })
  }

  places
}

// Cuts from each stay the seconds in which an earlier one has the same place.
fn without_overlaps(stays: [Hold]) -> List<Hold> {
  proved require every later in 0..stays.size {
    every earlier in 0..later { stays[earlier].from <= stays[later].from }
  }

  claim are_apart(result)
  claim every place: Place {
    every second: Int {
      is_held(result, place, second) == is_held(stays, place, second)
    }
  }

  var holds = List<Hold>(), held_until = Map<Place, Int>()
  for position, stay in stays {
    invariant every hold in holds {
      held_until.get(hold.place) is some(until) and hold.until <= until
    }

    invariant every place, until in held_until {
      any earlier in stays[..position] { earlier.place == place and earlier.until == until }
    }

    from = if held_until.get(stay.place) is some(until) {
      max(stay.from, until + 1)
    } else {
      stay.from
    }

    if from <= stay.until {
      holds.push(Hold { ..stay, from })
      held_until[stay.place] = stay.until
    }
  }

  holds
}

// ## What the count has to be

spec fn is_running(run: Run, second: Int) -> Bool { run.start <= second <= run.last_second }

// The runs that the plan or a `start` step began may all overlap, so what they need adds up.
pub spec fn running_at(runs: [Run], second: Int) -> Int {
  range_list(0, runs.size).sum(id => if runs[id].is_awaited { 0 } else { need(runs, id, second) })
}

// How many places a run needs, for itself and the routines that it calls. Those come one after
// another, so only the one that needs the most matters.
spec fn need(runs: [Run], id: Int, second: Int) -> Int {
  decreases (max(runs.size - id, 0), 1, 0)
  claim result >= 0

  run = runs.get(id) else return 0
  if is_running(run, second) { 1 + most_needed(runs, id, runs.size, second) } else { 0 }
}

// The most that's needed by any one of the first `among` runs that `caller` calls.
spec fn most_needed(runs: [Run], caller: Int, among: Int, second: Int) -> Int {
  decreases (max(runs.size - caller, 0), 0, max(among, 0))
  claim result >= 0

  last = among - 1
  if not (0 <= caller < last < runs.size) { return 0 }
  earlier = most_needed(runs, caller, last, second)
  is_callee = runs[last].is_awaited and runs[last].parent == caller
  if is_callee { max(earlier, need(runs, last, second)) } else { earlier }
}

pub spec fn is_never_crowded(runs: [Run], max_running: Int) -> Bool {
  every second: Int { running_at(runs, second) <= max_running }
}

spec fn caller_of(runs: [Run], id: Int) -> Int? {
  run = try runs.get(id)
  parent = try run.parent
  if run.is_awaited and 0 <= parent < id { parent } else { none }
}

// The run that the plan or a `start` step began, and that leads to this one by calls alone.
spec fn top_of(runs: [Run], id: Int) -> Int {
  decreases max(id, 0)
  claim if id >= 0 { 0 <= result <= id }
  claim caller_of(runs, result) is none

  if caller_of(runs, id) is some(caller) { top_of(runs, caller) } else { id }
}

// Whether `id` is `caller`, or `caller` waits for it, directly or through others.
spec fn waits_for(runs: [Run], caller: Int, id: Int) -> Bool {
  decreases max(id, 0)

  id == caller or (caller_of(runs, id) is some(nearest) and waits_for(runs, caller, nearest))
}

// Under one top run, two runs come one after another, unless one of them waits for the other.
spec fn can_overlap(runs: [Run], a: Int, b: Int) -> Bool {
  top_of(runs, a) != top_of(runs, b) or waits_for(runs, a, b) or waits_for(runs, b, a)
}

spec fn can_all_overlap(runs: [Run], group: [Int]) -> Bool {
  every a in group {
    every b in group { can_overlap(runs, a, b) }
  }
}

// This goes by what the run does in that second, and not by its `last_second`.
spec fn is_at_work(unfolded: Timeline, run: Run, second: Int) -> Bool {
  run.start == second
    or run.start < second < run.end
    or (any command in unfolded.commands { command.run == run.id and command.at == second })
    or any child in unfolded.runs { child.parent == run.id and child.start == second }
}

pub spec fn is_real_crowd(runs: [Run], max_running: Int, second: Int, running: Int) -> Bool {
  running == running_at(runs, second)
    and running > max_running
    and any run in runs { run.start == second }
}

spec fn crowds_at(found: [Crowd], second: Int) -> Int { found.count(each => each.at == second) }

// Each of these runs is at work in that second, or waiting for one that is, and they could all be
// running at once.
pub spec fn could_run_together(unfolded: Timeline, group: [Int], second: Int) -> Bool {
  group.all_distinct(id => id) and can_all_overlap(unfolded.runs, group) and every id in group {
    any run in unfolded.runs {
      waits_for(unfolded.runs, id, run.id) and is_at_work(unfolded, run, second)
    }
  }
}

// The probe needs room for both of them, however soon either ends.
pub proof fn a_routine_is_counted_with_the_one_that_starts_it(unfolded: Timeline) {
  claim every run in unfolded.runs {
    is_running(run, run.start)
      and if run.parent is some(parent) { is_running(unfolded.runs[parent], run.start) }
  }
}

// The count isn't too low, in whatever order separate branches act within the second.
pub proof fn runs_that_could_run_together_are_counted(
  unfolded: Timeline,
  second: Int,
  group: [Int],
) {
  spec runs = unfolded.runs

  require could_run_together(unfolded, group, second)

  claim group.size <= running_at(runs, second)

  prove every id in group { timeline.counts_in(runs, id, second) } by {
    prove every run in runs {
      if waits_for(runs, id, run.id) and is_at_work(unfolded, run, second) {
        timeline.counts_in(runs, id, second)
      }
    } by {
      callers_count(unfolded, id, run.id, second)
    }
  }

  overlapping_runs_are_counted(unfolded, second, group)
}

// Nor is the count too high. There are that many runs which count in that second, and no two of
// them are called in turn.
pub proof fn routines_called_in_turn_are_not_counted_together(unfolded: Timeline, second: Int) {
  spec runs = unfolded.runs
  spec group = fullest_group(runs, runs.size, second)
  claim group.size == running_at(runs, second) and group.all_distinct(id => id)
  claim every id in group { timeline.counts_in(runs, id, second) }
  claim can_all_overlap(runs, group)
}
