// Unfolds a day's calls into one timeline. Every time is in seconds from the day's start.
import json { Json }
import ./names { Name }
import ./steps { BusySeconds, Library, Step, seconds_in_day }

// A few routines that each start the next twice unfold into billions of steps, so there are limits.
pub const max_steps = 50_000
pub const max_nesting = 32

pub type TooLarge = too_many_steps | too_deep

pub type SecondOfDay = Int where 0 <= it < seconds_in_day
pub data Call { at: SecondOfDay, routine: Name }
pub Call is Json { is_saved = true }

// One running of a routine. Its branch is itself and all that it starts, directly or through
// others.
pub data Run is Json {
  id: Int,  // Its position in the timeline's runs.
  routine: Name,
  version: Int,
  parent: Int?,  // The run that started it, or none if the plan did.
  step: Int,     // The position of the parent's step, or of the plan's call, that started it.
  start: Int,
  end: Int,  // When its last step ends. What it started alongside may carry on after that.
}

pub type Kind = on | off | use

pub data Command {
  at: Int,
  kind: Kind,
  equipment: Name,
  name: Name? = none,
  seconds: BusySeconds = 1,  // How long it keeps the equipment busy.
  run: Int,
  step: Int,
}

pub Command is Json {
  kind as "do"
  name as "command"
}

pub fn Command.end(self) -> Int { @at + @seconds }

pub type Timeline { pub readonly runs: List<Run> = [], pub readonly commands: List<Command> = [] }
  claim is_in_order(@commands)

pub spec fn is_in_order(commands: [Command]) -> Bool {
  every later in 0..commands.size {
    every earlier in 0..later { commands[earlier].at <= commands[later].at }
  }
}

// The library has to have each routine that the calls lead to.
pub fn unfold(library: Library, calls: [Call]) -> Timeline {
  claim if succeeds {
    is_permutation(result.commands.map(command => sent(command)), sent_by_plan(library, calls))
  }

  claim if succeeds {
    result.runs.map(run => span(run)) == spans_of_plan(library, calls)
  }

  var unfolding = Unfolding {}
  for position, call in calls {
    invariant unfolding.runs.map(run => span(run)) == spans_of_plan(library, calls[..position])

    // The commands so far are those of the calls so far, not yet in order of time.
    invariant unfolding.commands.map(command => sent(command))
      == sent_by_plan(library, calls[..position])

    _ = unfolding.add_run(
      library,
      call.routine,
      call.at,
      Origin { parent: none, step: position },
      max_nesting,
    )
  }

  Unfolding { runs, commands, .. } = take unfolding
  Timeline { runs, commands: commands.sorted_by(command => command.at) }
}

type Unfolding { runs: List<Run> = [], commands: List<Command> = [], steps_taken: Int = 0 }
type Origin { parent: Int?, step: Int }

// Adds a run and the rest of its branch, and returns when that run ends.
// allow(deep-input): `levels` starts at max_nesting.
fn Unfolding.add_run(
  edit self,
  library: Library,
  name: Name,
  start: Int,
  origin: Origin,
  levels: Int,
) -> Int {
  decreases max(levels, 0)
  claim terminates
  claim if succeeds {
    @runs.map(each => span(each))
      == (old @runs).map(each => span(each)) + spans_of_branch(library, name, start, levels)
  }

  claim if succeeds {
    result == start + length(library, steps_of(library, name), levels)
  }

  claim if succeeds {
    @commands.map(command => sent(command))
      == (old @commands).map(command => sent(command))
        + sent_by(library, steps_of(library, name), start, levels)
  }

  if levels <= 0 { fail TooLarge.too_deep }
  routine = library.get(name) else panic("the library has each routine that's started")
  @steps_taken += routine.steps.size
  if @steps_taken > max_steps { fail TooLarge.too_many_steps }

  run = @runs.size
  @runs.push(Run {
    id: run,
    routine: name,
    version: routine.version,
    parent: origin.parent,
    step: origin.step,
    start,
    end: start,
  })

  spec so_far = @runs.map(each => span(each))
  var now = start
  for step, Step { after, action } in routine.steps {
    invariant @runs.map(each => span(each))
      == so_far + spans_started_by(library, routine.steps[..step], start, levels)
    invariant now == start + length(library, routine.steps[..step], levels)
    invariant @commands.map(command => sent(command))
      == (old @commands).map(command => sent(command))
        + sent_by(library, routine.steps[..step], start, levels)

    now += after
    here = Origin { parent: run, step }
    match action.value {
      :on(switch) =>
        @commands.push(Command { at: now, kind: :on, equipment: switch.equipment, run, step })
      :off(switch) =>
        @commands.push(Command { at: now, kind: :off, equipment: switch.equipment, run, step })
      :use(use) => @commands.push(Command {
        at: now,
        kind: :use,
        equipment: use.equipment,
        name: use.command,
        seconds: use.seconds,
        run,
        step,
      })
      :wait(wait) => now += wait.seconds
      :call(target) => now = @add_run(library, target.routine, now, here, levels - 1)
      :start(target) => _ = @add_run(library, target.routine, now, here, levels - 1)
    }
  }

  @runs[run].end = now
  now
}

// ## What the timeline has to be
// These say it as sums, with no clock. `levels` only makes the recursion end, since `unfold` fails
// for a plan that nests deeper.

// What the probe gets of a command.
spec data Sent { at: Int, kind: Kind, equipment: Name, name: Name?, seconds: Int }

spec fn sent(command: Command) -> Sent {
  Sent {
    at: command.at,
    kind: command.kind,
    equipment: command.equipment,
    name: command.name,
    seconds: command.seconds,
  }
}

spec fn steps_of(library: Library, name: Name) -> [Step] {
  if library.get(name) is some(routine) { routine.steps } else { [] }
}

// The sum of these steps' offsets and waits, including the waits for routines that they call.
spec fn length(library: Library, list: [Step], levels: Int) -> Int {
  decreases (max(levels, 0), list.size)

  if levels <= 0 { return 0 }
  last = list.last() else return 0
  length(library, list[..list.size - 1], levels) + last.after + match last.action.value {
    :wait(wait) => Int(wait.seconds)
    :call(target) => length(library, steps_of(library, target.routine), levels - 1)
    :on(_) | :off(_) | :use(_) | :start(_) => 0
  }
}

spec fn sent_by(library: Library, list: [Step], start: Int, levels: Int) -> [Sent] {
  decreases (max(levels, 0), list.size)

  if levels <= 0 { return [] }
  last = list.last() else return []
  earlier = list[..list.size - 1]
  at = start + length(library, earlier, levels) + last.after
  sent_by(library, earlier, start, levels) + match last.action.value {
    :on(switch) => [Sent { at, kind: :on, equipment: switch.equipment, name: none, seconds: 1 }]
    :off(switch) => [Sent { at, kind: :off, equipment: switch.equipment, name: none, seconds: 1 }]
    :use(use) => [
      Sent { at, kind: :use, equipment: use.equipment, name: use.command, seconds: use.seconds },
    ]
    :wait(_) => []
    :call(target) | :start(target) =>
      sent_by(library, steps_of(library, target.routine), at, levels - 1)
  }
}

spec fn sent_by_plan(library: Library, calls: [Call]) -> [Sent] {
  last = calls.last() else return []
  sent_by_plan(library, calls[..calls.size - 1])
    + sent_by(library, steps_of(library, last.routine), last.at, max_nesting)
}

// When a routine runs.
spec data Span { routine: Name, start: Int, end: Int }

spec fn span(run: Run) -> Span {
  Span { routine: run.routine, start: run.start, end: run.end }
}

spec fn spans_of_branch(library: Library, routine: Name, start: Int, levels: Int) -> [Span] {
  decreases (max(levels, 0), 1, 0)

  list = steps_of(library, routine)
  [Span { routine, start, end: start + length(library, list, levels) }]
    + spans_started_by(library, list, start, levels)
}

spec fn spans_started_by(library: Library, list: [Step], start: Int, levels: Int) -> [Span] {
  decreases (max(levels, 0), 0, list.size)

  if levels <= 0 { return [] }
  last = list.last() else return []
  earlier = list[..list.size - 1]
  at = start + length(library, earlier, levels) + last.after
  spans_started_by(library, earlier, start, levels) + match last.action.value {
    :call(target) | :start(target) => spans_of_branch(library, target.routine, at, levels - 1)
    :on(_) | :off(_) | :use(_) | :wait(_) => []
  }
}

spec fn spans_of_plan(library: Library, calls: [Call]) -> [Span] {
  last = calls.last() else return []
  spans_of_plan(library, calls[..calls.size - 1])
    + spans_of_branch(library, last.routine, last.at, max_nesting)
}
