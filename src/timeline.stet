// Unfolds a day's calls into one timeline. Every time is in seconds from the day's start.
import json { Json }
import ./names { Name }
import ./steps { BusySeconds, Library, Step, seconds_in_day }

part proofs/timeline

// A few routines that each start the next twice unfold into billions of steps, so there are limits.
pub const max_steps = 50_000
pub const max_nesting = 32

pub type TooLarge = too_many_steps | too_deep

pub type SecondOfDay = Int where 0 <= it < seconds_in_day
pub data Call { at: SecondOfDay, routine: Name }
pub Call is Json { is_saved = true }

// One running of a routine. Its branch is itself and all that it starts, directly or through
// others.
pub data Run {
  id: Int,  // Its position in the timeline's runs.
  routine: Name,
  version: Int,
  parent: Int?,  // The run that started it, or none if the plan did.
  step: Int,     // The position of the parent's step, or of the plan's call, that started it.
  start: Int,
  end: Int,  // When its last step ends. What it started alongside may carry on after that.

  // The last second in which it counts as running. That's the one before `end`, unless it starts
  // then, sends a command or starts another then, or is waiting for one that still counts.
  last_second: Int,

  is_awaited: Bool = false,  // Whether a `call` step started it, so that its parent waits for it.
}

pub Run is Json { skip is_awaited }

pub type Kind = on | off | use

pub data Command {
  at: Int,
  kind: Kind,
  equipment: Name,
  name: Name? = none,
  seconds: BusySeconds = 1,  // How long it keeps the equipment busy.
  run: Int,
  step: Int,
}

pub Command is Json {
  kind as "do"
  name as "command"
}

pub fn Command.end(self) -> Int { @at + @seconds }

pub type Timeline { pub readonly runs: List<Run> = [], pub readonly commands: List<Command> = [] }
  claim is_in_order(@commands)

  // The runs form trees, so each command is in the branch of every run that led to it.
  claim every id, run in @runs { run.id == id }
  claim every run in @runs {
    if run.parent is some(parent) { parent < run.id and counts_in(@runs, parent, run.start) }
  }

  claim every run in @runs { max(run.start, run.end - 1) <= run.last_second <= run.end }

  // A run counts for as long as one that it's waiting for does.
  claim every run in @runs {
    if run.is_awaited {
      run.parent is some(parent) and counts_in(@runs, parent, run.last_second)
    }
  }

  // A command is sent while its routine is running, and in a second in which that counts.
  claim every command in @commands { counts_in(@runs, command.run, command.at) }

  // Switching takes one second.
  claim every command in @commands { command.kind == :use or command.seconds == 1 }

pub spec fn counts_in(runs: [Run], id: Int, second: Int) -> Bool {
  runs.get(id) is some(run) and run.start <= second <= run.last_second
}

pub spec fn is_in_order(commands: [Command]) -> Bool {
  every later in 0..commands.size {
    every earlier in 0..later { commands[earlier].at <= commands[later].at }
  }
}

// The library has to have each routine that the calls lead to.
pub fn unfold(library: Library, calls: [Call]) -> Timeline {
  // A plan is refused just when it's past a limit. It's never cut short to fit.
  claim succeeds == is_within_limits(library, calls)

  // It has just the commands that the routines send, each at its exact time and from the right run.
  claim if succeeds {
    is_permutation(result.commands.map(command => sent(command)), sent_by_plan(library, calls))
  }

  // It has just the runs that they start, each with its exact times and the right parent.
  claim if succeeds {
    result.runs.map(run => span(run)) == spans_of_plan(library, calls)
  }

  var unfolding = Unfolding {}
  for position, call in calls {
    invariant unfolding.steps_taken == steps_in_plan(library, calls[..position])
    invariant unfolding.runs.map(run => span(run)) == spans_of_plan(library, calls[..position])

    // The commands so far are those of the calls so far, not yet in order of time.
    invariant unfolding.commands.map(command => sent(command))
      == sent_by_plan(library, calls[..position])

    _ = unfolding.add_run(
      library,
      call.routine,
      call.at,
      Origin { parent: none, step: position, is_awaited: false },
      max_nesting,
    )
  }

  Unfolding { runs, commands, .. } = take unfolding
  proof forms_trees(library, calls, runs, commands)
  Timeline { runs, commands: commands.sorted_by(command => command.at) }
}

type Unfolding { runs: List<Run> = [], commands: List<Command> = [], steps_taken: Int = 0 }
type Origin { parent: Int?, step: Int, is_awaited: Bool }
type Ending { end: Int, last_second: Int }

// Adds a run and the rest of its branch, and returns when that run ends.
// allow(deep-input): `levels` starts at max_nesting.
fn Unfolding.add_run(
  edit self,
  library: Library,
  name: Name,
  start: Int,
  origin: Origin,
  levels: Int,
) -> Ending {
  decreases max(levels, 0)
  spec launch = Launch {
    id: (old @runs).size,
    routine: name,
    parent: origin.parent,
    step: origin.step,
    start,
    is_awaited: origin.is_awaited,
  }

  proved require @steps_taken <= max_steps
  spec steps_after = (old @steps_taken) + steps_in_branch(library, name, levels)
  claim terminates
  claim succeeds == (is_whole(library, name, levels) and steps_after <= max_steps)
  claim if succeeds { @steps_taken == steps_after }
  claim if succeeds {
    @runs.map(each => span(each))
      == (old @runs).map(each => span(each)) + spans_of_branch(library, launch, levels)
  }

  claim if succeeds {
    result.end == start + length(library, steps_of(library, name), levels)
      and result.last_second == start + last_second_of(library, steps_of(library, name), levels)
  }

  claim if succeeds {
    @commands.map(command => sent(command))
      == (old @commands).map(command => sent(command))
        + sent_by(library, launch, steps_of(library, name), levels)
  }

  if levels <= 0 { fail TooLarge.too_deep }
  routine = library.get(name) else panic("the library has each routine that's started")
  @steps_taken += routine.steps.size
  if @steps_taken > max_steps { fail TooLarge.too_many_steps }

  run = @runs.size
  @runs.push(Run {
    id: run,
    routine: name,
    version: routine.version,
    parent: origin.parent,
    step: origin.step,
    start,
    end: start,
    last_second: start,
    is_awaited: origin.is_awaited,
  })

  spec so_far = @runs.map(each => span(each))
  var now = start, last_second = start
  for step, Step { after, action } in routine.steps {
    invariant @runs.map(each => span(each))
      == so_far + spans_started_by(library, launch, routine.steps[..step], levels)
    invariant are_whole(library, routine.steps[..step], levels) and @steps_taken <= max_steps
    invariant @steps_taken
      == (old @steps_taken)
        + routine.steps.size
        + steps_started_by(library, routine.steps[..step], levels)
    invariant now == start + length(library, routine.steps[..step], levels)
    invariant last_second == start + last_second_of(library, routine.steps[..step], levels)
    invariant @commands.map(command => sent(command))
      == (old @commands).map(command => sent(command))
        + sent_by(library, launch, routine.steps[..step], levels)

    now += after
    if action.value is not :wait(_) { last_second = now }
    here = Origin { parent: run, step, is_awaited: action.value is :call(_) }
    match action.value {
      :on(switch) =>
        @commands.push(Command { at: now, kind: :on, equipment: switch.equipment, run, step })
      :off(switch) =>
        @commands.push(Command { at: now, kind: :off, equipment: switch.equipment, run, step })
      :use(use) => @commands.push(Command {
        at: now,
        kind: :use,
        equipment: use.equipment,
        name: use.command,
        seconds: use.seconds,
        run,
        step,
      })
      :wait(wait) => now += wait.seconds
      :call(target) => {
        called = @add_run(library, target.routine, now, here, levels - 1)
        now = called.end
        last_second = called.last_second
      }
      :start(target) => _ = @add_run(library, target.routine, now, here, levels - 1)
    }

    last_second = max(last_second, now - 1)
  }

  @runs[run].end = now
  @runs[run].last_second = last_second
  Ending { end: now, last_second }
}

// ## What the timeline has to be
// These say it as sums, with no clock. `levels` only makes the recursion end, since `unfold` fails
// for a plan that nests deeper or lacks a routine.

spec fn steps_of(library: Library, name: Name) -> [Step] {
  if library.get(name) is some(routine) { routine.steps } else { [] }
}

// The sum of these steps' offsets and waits, including the waits for routines that they call.
spec fn length(library: Library, list: [Step], levels: Int) -> Int {
  decreases (max(levels, 0), list.size)
  claim result >= 0

  if levels <= 0 { return 0 }
  last = list.last() else return 0
  length(library, list[..list.size - 1], levels) + last.after + match last.action.value {
    :wait(wait) => Int(wait.seconds)
    :call(target) => length(library, steps_of(library, target.routine), levels - 1)
    :on(_) | :off(_) | :use(_) | :start(_) => 0
  }
}

// The last second in which a routine of these steps counts as running, if it starts in second 0.
spec fn last_second_of(library: Library, list: [Step], levels: Int) -> Int {
  decreases (max(levels, 0), list.size)
  claim max(0, length(library, list, levels) - 1) <= result <= length(library, list, levels)

  if levels <= 0 { return 0 }
  last = list.last() else return 0
  earlier = list[..list.size - 1]
  taken = length(library, earlier, levels) + last.after
  match last.action.value {
    :call(target) => taken + last_second_of(library, steps_of(library, target.routine), levels - 1)
    :on(_) | :off(_) | :use(_) | :start(_) => taken
    :wait(_) => max(last_second_of(library, earlier, levels), length(library, list, levels) - 1)
  }
}

// How a run comes to start. Runs are numbered from 0, each followed by the rest of its branch.
spec data Launch { id: Int, routine: Name, parent: Int?, step: Int, start: Int, is_awaited: Bool }

// The run that a step starts, given the steps before it.
spec fn launch_by_step(
  library: Library,
  parent: Launch,
  earlier: [Step],
  step: Step,
  routine: Name,
  levels: Int,
) -> Launch {
  decreases (max(levels, 0), 0, earlier.size, 1)

  Launch {
    id: parent.id + 1 + spans_started_by(library, parent, earlier, levels).size,
    routine,
    parent: parent.id,
    step: earlier.size,
    start: parent.start + length(library, earlier, levels) + step.after,
    is_awaited: step.action.value is :call(_),
  }
}

// The run that one of the plan's calls starts, given the calls before it.
spec fn launch_by_plan(library: Library, earlier: [Call], call: Call) -> Launch {
  decreases (earlier.size, 1)

  Launch {
    id: spans_of_plan(library, earlier).size,
    routine: call.routine,
    parent: none,
    step: earlier.size,
    start: call.at,
    is_awaited: false,
  }
}

// A run, as a proof sees it.
spec data Span { launch: Launch, version: Int?, end: Int, last_second: Int }

spec fn span(run: Run) -> Span {
  launch = Launch {
    id: run.id,
    routine: run.routine,
    parent: run.parent,
    step: run.step,
    start: run.start,
    is_awaited: run.is_awaited,
  }

  Span { launch, version: run.version, end: run.end, last_second: run.last_second }
}

spec fn spans_of_branch(library: Library, launch: Launch, levels: Int) -> [Span] {
  decreases (max(levels, 0), 1, 0, 0)

  list = steps_of(library, launch.routine)
  version = library.get(launch.routine)?.version
  end = launch.start + length(library, list, levels)
  last_second = launch.start + last_second_of(library, list, levels)
  [Span { launch, version, end, last_second }] + spans_started_by(library, launch, list, levels)
}

spec fn spans_started_by(library: Library, launch: Launch, list: [Step], levels: Int) -> [Span] {
  decreases (max(levels, 0), 0, list.size, 0)

  if levels <= 0 { return [] }
  last = list.last() else return []
  earlier = list[..list.size - 1]
  spans_started_by(library, launch, earlier, levels) + match last.action.value {
    :call(target) | :start(target) => {
      child = launch_by_step(library, launch, earlier, last, target.routine, levels)
      spans_of_branch(library, child, levels - 1)
    }
    :on(_) | :off(_) | :use(_) | :wait(_) => []
  }
}

spec fn spans_of_plan(library: Library, calls: [Call]) -> [Span] {
  decreases (calls.size, 0)

  last = calls.last() else return []
  earlier = calls[..calls.size - 1]
  spans_of_plan(library, earlier)
    + spans_of_branch(library, launch_by_plan(library, earlier, last), max_nesting)
}

// A command, as a proof sees it.
spec data Sent {
  at: Int,
  kind: Kind,
  equipment: Name,
  name: Name? = none,
  seconds: Int = 1,
  run: Int,
  step: Int,
}

spec fn sent(command: Command) -> Sent {
  Command { at, kind, equipment, name, seconds, run, step } = command
  Sent { at, kind, equipment, name, seconds, run, step }
}

spec fn sent_by(library: Library, launch: Launch, list: [Step], levels: Int) -> [Sent] {
  decreases (max(levels, 0), list.size)

  if levels <= 0 { return [] }
  last = list.last() else return []
  earlier = list[..list.size - 1]
  at = launch.start + length(library, earlier, levels) + last.after
  (run, step) = (launch.id, earlier.size)
  sent_by(library, launch, earlier, levels) + match last.action.value {
    :on(switch) => [Sent { at, kind: :on, equipment: switch.equipment, run, step }]
    :off(switch) => [Sent { at, kind: :off, equipment: switch.equipment, run, step }]
    :use(use) => [
      Sent {
        at,
        kind: :use,
        equipment: use.equipment,
        name: use.command,
        seconds: use.seconds,
        run,
        step,
      },
    ]
    :wait(_) => []
    :call(target) | :start(target) => {
      child = launch_by_step(library, launch, earlier, last, target.routine, levels)
      sent_by(library, child, steps_of(library, target.routine), levels - 1)
    }
  }
}

spec fn sent_by_plan(library: Library, calls: [Call]) -> [Sent] {
  last = calls.last() else return []
  earlier = calls[..calls.size - 1]
  launch = launch_by_plan(library, earlier, last)
  sent_by_plan(library, earlier)
    + sent_by(library, launch, steps_of(library, last.routine), max_nesting)
}

// ## Which plans get a timeline

pub spec fn is_within_limits(library: Library, calls: [Call]) -> Bool {
  (every call in calls { is_whole(library, call.routine, max_nesting) })
    and steps_in_plan(library, calls) <= max_steps
}

// The library has this routine and all that it leads to, and they nest at most `levels` deep.
spec fn is_whole(library: Library, name: Name, levels: Int) -> Bool {
  decreases (max(levels, 0), 1)

  levels > 0 and library.has(name) and are_whole(library, steps_of(library, name), levels)
}

spec fn are_whole(library: Library, list: [Step], levels: Int) -> Bool {
  decreases (max(levels, 0), 0)

  levels > 0 and every step in list {
    if step.action.value is :call(target) | :start(target) {
      is_whole(library, target.routine, levels - 1)
    }
  }
}

spec fn steps_in_branch(library: Library, name: Name, levels: Int) -> Int {
  decreases (max(levels, 0), 1, 0)
  claim result >= 0

  list = steps_of(library, name)
  list.size + steps_started_by(library, list, levels)
}

spec fn steps_started_by(library: Library, list: [Step], levels: Int) -> Int {
  decreases (max(levels, 0), 0, list.size)
  claim result >= 0

  if levels <= 0 { return 0 }
  last = list.last() else return 0
  steps_started_by(library, list[..list.size - 1], levels) + match last.action.value {
    :call(target) | :start(target) => steps_in_branch(library, target.routine, levels - 1)
    :on(_) | :off(_) | :use(_) | :wait(_) => 0
  }
}

spec fn steps_in_plan(library: Library, calls: [Call]) -> Int {
  calls.sum(call => steps_in_branch(library, call.routine, max_nesting))
}
