// Shows that counting the places which are held gives the sum of what the runs need.
part of routine_count

spec fn depth_of(runs: [Run], id: Int) -> Int {
  decreases max(id, 0)
  claim 0 <= result <= max(id, 0)

  if caller_of(runs, id) is some(caller) { depth_of(runs, caller) + 1 } else { 0 }
}

spec fn is_place_of(runs: [Run], id: Int, place: Place) -> Bool {
  place.top == top_of(runs, id) and place.depth == depth_of(runs, id)
}

spec fn is_in_use(runs: [Run], top: Int, depth: Int, second: Int) -> Bool {
  any id, run in runs {
    is_running(run, second) and top_of(runs, id) == top and depth_of(runs, id) == depth
  }
}

spec fn covers(hold: Hold, second: Int) -> Bool { hold.from <= second <= hold.until }

spec fn is_held(holds: [Hold], place: Place, second: Int) -> Bool {
  any hold in holds { hold.place == place and covers(hold, second) }
}

spec fn are_apart(holds: [Hold]) -> Bool {
  (every hold in holds { hold.from <= hold.until }) and every later in 0..holds.size {
    every earlier in 0..later {
      if holds[earlier].place == holds[later].place { holds[earlier].until < holds[later].from }
    }
  }
}

spec fn are_holds_of(runs: [Run], holds: [Hold]) -> Bool {
  are_apart(holds) and every place: Place {
    every second: Int {
      is_held(holds, place, second) == is_in_use(runs, place.top, place.depth, second)
    }
  }
}

proof fn taken_less_freed(holds: [Hold], second: Int) {
  require every hold in holds { hold.from <= hold.until }
  claim holds.count(hold => covers(hold, second))
    == holds.count(hold => hold.from <= second) - holds.count(hold => hold.until + 1 <= second)
}

// The places that are held and those that are needed are the same, and neither list repeats one.
proof fn one_hold_for_each_place(unfolded: Timeline, holds: [Hold], second: Int) {
  require are_holds_of(unfolded.runs, holds)
  claim holds.count(hold => covers(hold, second)) == running_at(unfolded.runs, second)

  runs = unfolded.runs
  held = holds.filter(hold => covers(hold, second))
  needed = places_needed(runs, runs.size, second)
  prove every slot: Slot {
    needed.has(slot) == is_in_use(runs, slot.top, slot.depth, second)
  } by {
    in_use_if_needed(unfolded, slot.top, slot.depth, second)
  }

  slots = held.map(hold => slot_of(hold.place))
  pigeonhole(slots, slot => slot, needed)
  prove every slot in needed { slots.has(slot) } by {
    prove is_in_use(runs, slot.top, slot.depth, second)
    prove is_held(holds, Place { top: slot.top, depth: slot.depth }, second)
  }

  pigeonhole(needed, slot => slot, slots)
}

// A place, as a proof sees it.
spec data Slot { top: Int, depth: Int }

spec fn slot_of(place: Place) -> Slot { Slot { top: place.top, depth: place.depth } }

spec fn is_needed(runs: [Run], top: Int, depth: Int, second: Int) -> Bool {
  runs.get(top) is some(run) and not run.is_awaited and 0 <= depth < need(runs, top, second)
}

// The places that the first `among` runs need.
spec fn places_needed(runs: [Run], among: Int, second: Int) -> [Slot] {
  decreases max(among, 0)
  claim if 0 <= among <= runs.size {
    result.size == range_list(0, among)
      .sum(id => if runs[id].is_awaited { 0 } else { need(runs, id, second) })
  }

  claim every slot: Slot {
    result.has(slot) == (slot.top < among and is_needed(runs, slot.top, slot.depth, second))
  }

  claim result.all_distinct(slot => slot)

  if among <= 0 { return [] }
  top = among - 1
  earlier = places_needed(runs, top, second)
  if top >= runs.size or runs[top].is_awaited { return earlier }
  earlier + places_under(top, need(runs, top, second))
}

spec fn places_under(top: Int, count: Int) -> [Slot] {
  decreases max(count, 0)
  claim result.size == max(count, 0) and result.all_distinct(slot => slot)
  claim every slot: Slot {
    result.has(slot) == (slot.top == top and 0 <= slot.depth < count)
  }

  if count <= 0 {
    []
  } else {
    places_under(top, count - 1) + [Slot { top, depth: count - 1 }]
  }
}

// A top run that needs n places has runs that count at just the depths from 0 to n - 1.
proof fn in_use_if_needed(unfolded: Timeline, top: Int, depth: Int, second: Int) {
  spec runs = unfolded.runs
  claim is_in_use(runs, top, depth, second) == is_needed(runs, top, depth, second)

  prove every id, run in runs {
    if is_running(run, second) {
      is_needed(runs, top_of(runs, id), depth_of(runs, id), second)
    }
  } by {
    top_needs_room_for(unfolded, id, second)
  }

  if is_needed(runs, top, depth, second) { needs_are_used(runs, top, depth, second) }
}

proof fn top_needs_room_for(unfolded: Timeline, id: Int, second: Int) {
  decreases max(id, 0)

  spec runs = unfolded.runs

  require 0 <= id < runs.size and is_running(runs[id], second)

  claim need(runs, top_of(runs, id), second) >= depth_of(runs, id) + need(runs, id, second)

  if caller_of(runs, id) is some(caller) {
    top_needs_room_for(unfolded, caller, second)
    no_callee_needs_more(runs, id, caller, runs.size, second)
  }
}

proof fn no_callee_needs_more(runs: [Run], id: Int, caller: Int, among: Int, second: Int) {
  decreases max(among, 0)
  require caller_of(runs, id) == caller and id < among <= runs.size
  claim need(runs, id, second) <= most_needed(runs, caller, among, second)

  if id < among - 1 { no_callee_needs_more(runs, id, caller, among - 1, second) }
}

proof fn needs_are_used(runs: [Run], id: Int, below: Int, second: Int) {
  decreases max(below, 0)
  require 0 <= below < need(runs, id, second)
  claim is_in_use(runs, top_of(runs, id), depth_of(runs, id) + below, second)

  if below > 0 {
    needs_are_used(runs, neediest(runs, id, runs.size, second), below - 1, second)
  }
}

spec fn neediest(runs: [Run], caller: Int, among: Int, second: Int) -> Int {
  decreases max(among, 0)
  claim if most_needed(runs, caller, among, second) > 0 {
    caller_of(runs, result) == caller
      and need(runs, result, second) == most_needed(runs, caller, among, second)
  }

  last = among - 1
  if last <= 0
      or most_needed(runs, caller, among, second) != most_needed(runs, caller, last, second) {
    return last
  }

  neediest(runs, caller, last, second)
}

// Everything that's running in a second was running when the last of them started.
proof fn peaks_at_a_start(runs: [Run], max_running: Size, second: Int) {
  claim if (every run in runs { running_at(runs, run.start) <= max_running }) {
    running_at(runs, second) <= max_running
  }

  if latest_start(runs, second) is some(latest) {
    prove every id in 0..runs.size { need(runs, id, second) <= need(runs, id, latest) } by {
      fewer_need_less(runs, id, runs.size, second, latest)
    }
  }
}

proof fn fewer_need_less(runs: [Run], id: Int, among: Int, quiet: Int, busy: Int) {
  decreases (max(runs.size - id, 0), max(among, 0))
  require every run in runs {
    if is_running(run, quiet) { is_running(run, busy) }
  }

  claim most_needed(runs, id, among, quiet) <= most_needed(runs, id, among, busy)

  if 0 <= id < among - 1 < runs.size {
    fewer_need_less(runs, id, among - 1, quiet, busy)
    fewer_need_less(runs, among - 1, runs.size, quiet, busy)
  }
}

spec fn latest_start(runs: [Run], second: Int) -> Int? {
  claim if result is some(latest) {
    latest <= second and any run in runs { run.start == latest }
  }

  claim every run in runs {
    if run.start <= second { result is some(latest) and run.start <= latest }
  }

  last = try runs.last()
  earlier = latest_start(runs[..runs.size - 1], second)
  if last.start > second { earlier } else { max(last.start, earlier else last.start) }
}

proof fn callers_count(unfolded: Timeline, caller: Int, id: Int, second: Int) {
  decreases max(id, 0)
  require waits_for(unfolded.runs, caller, id) and timeline.counts_in(unfolded.runs, id, second)
  claim timeline.counts_in(unfolded.runs, caller, second)

  if id != caller and caller_of(unfolded.runs, id) is some(nearest) {
    callers_count(unfolded, caller, nearest, second)
  }
}

proof fn callees_are_deeper(runs: [Run], caller: Int, id: Int) {
  decreases max(id, 0)
  claim if waits_for(runs, caller, id) and id != caller {
    depth_of(runs, caller) < depth_of(runs, id)
  }

  if caller_of(runs, id) is some(nearest) { callees_are_deeper(runs, caller, nearest) }
}

// Runs that can overlap are in different places.
proof fn overlapping_runs_are_counted(unfolded: Timeline, second: Int, group: [Int]) {
  spec runs = unfolded.runs

  require group.all_distinct(id => id)
  require every id in group { timeline.counts_in(runs, id, second) }
  require can_all_overlap(runs, group)

  claim group.size <= running_at(runs, second)

  needed = places_needed(runs, runs.size, second)
  prove every a in group {
    every b in group {
      if a != b { slot_for(runs, a) != slot_for(runs, b) }
    }
  } by {
    callees_are_deeper(runs, a, b)
  }

  prove every id in group { needed.has(slot_for(runs, id)) } by {
    in_use_if_needed(unfolded, top_of(runs, id), depth_of(runs, id), second)
  }

  pigeonhole(group, id => slot_for(runs, id), needed)
}

spec fn slot_for(runs: [Run], id: Int) -> Slot {
  Slot { top: top_of(runs, id), depth: depth_of(runs, id) }
}

// A run, the callee of it that needs the most, and so on down.
spec fn longest_chain(runs: [Run], id: Int, second: Int) -> [Int] {
  decreases need(runs, id, second)
  claim result.size == need(runs, id, second) and result.all_distinct(each => each)
  claim every each in result {
    timeline.counts_in(runs, each, second)
      and each >= id
      and top_of(runs, each) == top_of(runs, id)
      and waits_for(runs, id, each)
  }

  claim can_all_overlap(runs, result)

  if need(runs, id, second) == 0 { return [] }
  if need(runs, id, second) == 1 { return [id] }
  callee = neediest(runs, id, runs.size, second)
  below = longest_chain(runs, callee, second)
  prove every each in below { waits_for(runs, id, each) } by {
    waits_through(runs, id, callee, each)
  }

  [id] + below
}

proof fn waits_through(runs: [Run], caller: Int, callee: Int, id: Int) {
  decreases max(id, 0)
  require caller_of(runs, callee) == caller and waits_for(runs, callee, id)
  claim waits_for(runs, caller, id)

  if id != callee and caller_of(runs, id) is some(nearest) {
    waits_through(runs, caller, callee, nearest)
  }
}

// The longest chain under each top run that's among the first `among`.
spec fn fullest_group(runs: [Run], among: Int, second: Int) -> [Int] {
  decreases max(among, 0)
  claim result.size == places_needed(runs, among, second).size and result.all_distinct(id => id)
  claim every id in result {
    timeline.counts_in(runs, id, second) and top_of(runs, id) < among
  }

  claim can_all_overlap(runs, result)

  if among <= 0 { return [] }
  top = among - 1
  earlier = fullest_group(runs, top, second)
  if top >= runs.size or runs[top].is_awaited { return earlier }
  earlier + longest_chain(runs, top, second)
}
