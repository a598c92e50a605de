// Compares the timeline and its reports with a model of the probe, which runs routines a second at
// a time by counting down, and adds up no times.
import random
import sim
import ./aborts
import ./carryover { Carryover }
import ./clashes
import ./names { Name }
import ./power
import ./samples
import ./steps { Library, Step }
import ./timeline { Call, Kind, Timeline }

// A run or a command is known by the positions of the call and the steps that lead to it.
type Trail = List<Int>

type Task {
  trail: Trail,
  left: List<Step>,
  thread: Int,  // A called task runs on its caller's thread, and any other gets a new one.
  start: Int,
  end: Int? = none,
  last_second: Int,  // The last in which it had a place on the probe.
  taken: Int = 0,
  idle: Int = 0,    // Seconds since its last step ended.
  asleep: Int = 0,  // Seconds left of a wait.
  awaits: Int? = none,
}

type Signal { trail: Trail, at: Int, kind: Kind, equipment: Name, seconds: Int }

type Probe {
  order: random.Rng,  // Chooses which task goes next within a second.
  tasks: List<Task> = [],
  signals: List<Signal> = [],
  now: Int = 0,
  peaks: List<Int> = [],  // For each thread, the most tasks that it has had at once in this second.

  // Each second in which it starts a task, and how many it would have with every thread at its
  // peak.
  loads: List<(Int, Int)> = [],
  most_at_once: Int = 0,  // In the order that it really took.
}

fn Probe.tasks_on(self, thread: Int) -> Int {
  @tasks.count(task => task.thread == thread and task.end is none)
}

fn Probe.launch(
  edit self,
  library: Library,
  name: Name,
  trail: Trail,
  callers_thread: Int? = none,
) {
  routine = library.get(name) else panic("a generated routine")
  thread = callers_thread else @peaks.size
  @tasks.push(Task { trail, left: routine.steps, thread, start: @now, last_second: @now })
  @peaks.grow_to(thread + 1, 0)
  @peaks[thread] = max(@peaks[thread], @tasks_on(thread))
  @most_at_once = max(@most_at_once, @tasks.count(task => task.end is none))
}

// Returns whether the task could do anything in this second.
fn Probe.advance(edit self, library: Library, id: Int, may_work: Bool) -> Bool {
  task = copy @tasks[id]
  if task.end is not none or task.asleep > 0 { return false }
  if task.awaits is some(other) {
    if @tasks[other].end is none { return false }
    @tasks[id].awaits = none
    return true
  }

  step = task.left.get(task.taken) else {
    @tasks[id].end = @now
    return true
  }

  if task.idle < step.after { return false }
  if step.action.value is not :wait(_) and not may_work { return false }
  @tasks[id].taken += 1
  @tasks[id].idle = 0
  (trail, at) = (task.trail + [task.taken], @now)
  match step.action.value {
    :on(it) => @signals.push(Signal { trail, at, kind: :on, equipment: it.equipment, seconds: 1 })
    :off(it) => @signals.push(Signal { trail, at, kind: :off, equipment: it.equipment, seconds: 1 })
    :use(it) =>
      @signals.push(Signal { trail, at, kind: :use, equipment: it.equipment, seconds: it.seconds })
    :wait(it) => @tasks[id].asleep = it.seconds
    :start(it) => @launch(library, it.routine, trail)
    :call(it) => {
      @tasks[id].awaits = @tasks.size
      @launch(library, it.routine, trail, task.thread)
    }
  }

  true
}

fn Probe.advance_all(edit self, library: Library, may_work: Bool) {
  var is_moving = true
  while is_moving {
    var ids = List.filled_by(@tasks.size, id => id)
    @order.shuffle(edit ids)
    is_moving = ids.any(id => @advance(library, id, may_work))
  }
}

fn fly(library: Library, calls: [Call], order: Int) -> Probe {
  var probe = Probe { order: random.new(order) }
  while calls.any(call => call.at >= probe.now) or probe.tasks.any(task => task.end is none) {
    // Tasks that only have to finish a wait make room first. After that, threads may run in any
    // order.
    probe.advance_all(library, may_work: false)
    for edit task in probe.tasks {
      if task.end is none { task.last_second = probe.now }
    }

    probe.peaks = List.filled_by(probe.peaks.size, thread => probe.tasks_on(thread))

    for position, call in calls {
      if call.at == probe.now { probe.launch(library, call.routine, [position]) }
    }

    probe.advance_all(library, may_work: true)
    if probe.tasks.any(task => task.start == probe.now) {
      probe.loads.push((probe.now, probe.peaks.sum()))
    }

    probe.now += 1
    for edit task in probe.tasks {
      if task.asleep > 0 { task.asleep -= 1 } else if task.awaits is none { task.idle += 1 }
    }
  }

  probe
}

fn Probe.has_clash(self, carry: Carryover, max_running: Int) -> Bool {
  if @loads.any(((_, running)) => running > max_running) { return true }

  var powered = Set.of(carry.starts_on)
  for second in 0..@now + 5 {
    busy = @signals.filter(signal => signal.at <= second < signal.at + signal.seconds)
    if Set.of(busy.map(signal => copy signal.equipment)).size < busy.size { return true }
    for signal in busy.filter(signal => signal.at == second) {
      if powered.has(signal.equipment) == (signal.kind == :on) { return true }
      if signal.kind == :on { powered.add(signal.equipment) }
      if signal.kind == :off { _ = powered.swap_remove(signal.equipment) }
    }
  }

  powered != Set.of(carry.ends_on)
}

fn is_skipped(signal: Signal, branch: Trail, second: Int) -> Bool {
  signal.at >= second
    and signal.trail.size > branch.size
    and signal.trail[..branch.size] == branch[..]
}

// The equipment whose off command is skipped while it's on.
fn Probe.stranded_by(self, carry: Carryover, branch: Trail, second: Int) -> Set<Name> {
  var powered = Set.of(carry.starts_on), stranded = Set<Name>()
  for signal in @signals {
    is_sent = not is_skipped(signal, branch, second)
    if signal.kind == :on and is_sent { powered.add(signal.equipment) }
    if signal.kind == :off {
      if powered.has(signal.equipment) and not is_sent { stranded.add(signal.equipment) }
      _ = powered.swap_remove(signal.equipment)
    }
  }

  stranded
}

// ## Random plans

const devices: List<Name> = ["camera", "heater", "radar"]

// Four routines, each of which may start later ones. Most switch equipment on and off in pairs, at
// times through different routines, so that a fair share of the plans has no clash.
fn random_library(edit rng: random.Rng) -> Library {
  var routines = List.filled(4, List<Step>())
  for owner in 0..4 {
    for _ in 0..rng.below(3) {
      (after, device) = (rng.below(4), devices[rng.below(3)])
      later = min(owner + 1 + rng.below(2), 4)
      match rng.below(8) {
        0 | 1 if later < 4 => routines[owner].push(samples.call(after, "r{later}"))
        2 | 3 if later < 4 => routines[owner].push(samples.start(after, "r{later}"))
        4 => routines[owner].push(samples.pause(after, rng.below(5)))
        5 if later < 4 => {
          routines[owner].append([samples.on(after, device), samples.call(1, "r{later}")])
          routines[later].push(samples.off(rng.below(3), device))
        }
        else => routines[owner].append([
          samples.on(after, device),
          samples.use(1, device, 1 + rng.below(2)),
          samples.off(1 + rng.below(4), device),
        ])
      }
    }
  }

  samples.library_of(List.filled_by(4, i => (Name("r{i}"), copy routines[i])))
}

// Four routines whose steps mostly fall in the same second, so that the order within it matters.
fn hurried_library(edit rng: random.Rng) -> Library {
  var routines = List.filled(4, List<Step>())
  for owner in 0..4 {
    for _ in 0..rng.below(4) {
      (after, later) = (rng.below(3) / 2, owner + 1 + rng.below(2))
      routines[owner].push(match rng.below(8) {
        0..=2 if later < 4 => samples.call(after, "r{later}")
        3 if later < 4 => samples.start(after, "r{later}")
        4 => samples.on(after, "camera")
        5 => samples.off(after, "camera")
        6 => samples.use(after, "camera", 1 + rng.below(3))
        else => samples.pause(after, rng.below(3))
      })
    }
  }

  samples.library_of(List.filled_by(4, i => (Name("r{i}"), copy routines[i])))
}

fn trail_of(unfolded: Timeline, id: Int) -> Trail {
  run = unfolded.runs[id]
  parent = run.parent else return [run.step]
  trail_of(unfolded, parent) + [run.step]
}

fn expect_same_timeline(unfolded: Timeline, probe: Probe) {
  expect unfolded.runs.size == probe.tasks.size and unfolded.commands.size == probe.signals.size
  for id, run in unfolded.runs {
    expect run.id == id
    trail = trail_of(unfolded, id)
    expect probe.tasks.any(
      task => task.trail == trail
        and task.start == run.start
        and task.end == run.end
        and task.last_second == run.last_second
    )
  }

  for command in unfolded.commands {
    trail = trail_of(unfolded, command.run) + [command.step]
    expect probe.signals.has(Signal {
      trail,
      at: command.at,
      kind: command.kind,
      equipment: command.equipment,
      seconds: command.seconds,
    })
  }
}

// With a limit of none at all, the check gives its count for each second in which a routine starts.
fn expect_same_loads(unfolded: Timeline, probe: Probe) {
  counted = clashes.find_clashes(unfolded, Carryover {}, 0).filter_map(clash => {
    if clash.reason.value is :too_many_routines(crowd) { (clash.at, crowd.running) } else { none }
  })

  expect counted == probe.loads

  // The plan isn't clear for a limit that this flight went over.
  expect counted.any(((_, running)) => running >= probe.most_at_once)
}

fn expect_same_hazards(unfolded: Timeline, carry: Carryover, probe: Probe) {
  hazards = aborts.find_hazards(unfolded, carry)
  for run in unfolded.runs {
    for second in 0..=probe.now {
      warned = hazards.filter(
        hazard => hazard.windows.any(
          window => window.run == run.id and window.from <= second <= window.until
        )
      )
      expect Set.of(warned.map(hazard => hazard.on.equipment()))
        == probe.stranded_by(carry, trail_of(unfolded, run.id), second)
    }
  }
}

test "the timeline, the clashes and the unsafe cancels are those of a probe that flies the plan" {
  var rng = random.new(1), clear_with_branches = 0, clashing = 0
  for order in 0..3_000 {
    library = random_library(edit rng)
    calls =
      List.filled_by(1 + rng.below(2), _ => Call { at: rng.below(30), routine: "r{rng.below(2)}" })
    max_running = 1 + rng.below(5)
    (unfolded, probe) = (timeline.unfold(library, calls), fly(library, calls, order))
    expect_same_timeline(unfolded, probe)
    expect_same_loads(unfolded, probe)

    has_clash = not clashes.find_clashes(unfolded, Carryover {}, max_running).is_empty()
    expect has_clash == probe.has_clash(Carryover {}, max_running)
    if has_clash {
      clashing += 1
    } else {
      // With a clash, the order of the commands in a second may be open, and so may their effect.
      expect_same_hazards(unfolded, Carryover {}, probe)
      if unfolded.runs.size > calls.size and not unfolded.commands.is_empty() {
        clear_with_branches += 1
      }
    }
  }

  expect clear_with_branches >= 200 and clashing >= 200
}

test "a plan that takes over or hands over equipment is judged as the probe flies it" {
  var rng = random.new(2), clear_with_carried_off = 0, clear_with_on_handed_over = 0
  for order in 0..1_500 {
    library = hurried_library(edit rng)
    calls =
      List.filled_by(1 + rng.below(2), _ => Call { at: rng.below(8), routine: "r{rng.below(3)}" })
    (unfolded, probe) = (timeline.unfold(library, calls), fly(library, calls, order))

    // These routines only send commands to the camera.
    lists: List<List<Name>> = [[], ["camera"], ["camera", "heater"]]
    for starts_on in lists {
      for ends_on in lists {
        carry = Carryover { starts_on, ends_on }
        has_clash = not clashes.find_clashes(unfolded, carry, 8).is_empty()
        expect has_clash == probe.has_clash(carry, 8)
        if has_clash { continue }
        expect_same_hazards(unfolded, carry, probe)
        expect power.find_faults(carry, unfolded.commands).left_on.is_empty()
        if starts_on.size > ends_on.size { clear_with_carried_off += 1 }
        if starts_on.size < ends_on.size { clear_with_on_handed_over += 1 }
      }
    }
  }

  expect clear_with_carried_off >= 100 and clear_with_on_handed_over >= 100
}

test "routines that crowd into a few seconds are counted as the probe runs them" (seed: sim.Seed) {
  var rng = random.new(seed)
  for order in 0..20 {
    library = hurried_library(edit rng)
    calls =
      List.filled_by(1 + rng.below(3), _ => Call { at: rng.below(4), routine: "r{rng.below(3)}" })
    (unfolded, probe) = (timeline.unfold(library, calls), fly(library, calls, order))
    expect_same_timeline(unfolded, probe)
    expect_same_loads(unfolded, probe)
  }
}
