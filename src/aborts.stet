// Finds when canceling a branch would leave equipment on.
//
// Canceling a run in some second skips each command that it, or anything that it starts, would have
// sent in that second or later. All other commands keep their times.
import json { Json }
import ./clashes { is_left_on }
import ./names { Name }
import ./timeline { Command, Run, Timeline }

// A command that switches equipment on, the next that switches it off, and the ways to send the
// first without the second.
pub data Hazard is Json { on: Command, off: Command, windows: List<Window> }

// The seconds in which it's unsafe to cancel a run, including both ends.
pub data Window is Json { run: Int, from: Int, until: Int }

pub data Cancel { run: Int, at: Int }

// Whether `run` is `root`, or was started by it, directly or through others.
spec fn is_in_branch(runs: [Run], root: Int, run: Int) -> Bool {
  decreases max(run, 0)

  run == root
    or (runs.get(run)?.parent is some(parent)
      and 0 <= parent < run
      and is_in_branch(runs, root, parent))
}

spec fn skips(runs: [Run], cancel: Cancel, command: Command) -> Bool {
  is_in_branch(runs, cancel.run, command.run) and command.at >= cancel.at
}

spec fn still_sent(runs: [Run], commands: [Command], cancel: Cancel) -> [Command] {
  commands.filter(command => not skips(runs, cancel, command))
}

spec fn has_started(runs: [Run], cancel: Cancel) -> Bool {
  runs.get(cancel.run) is some(run) and run.start <= cancel.at
}

spec fn covers(windows: [Window], cancel: Cancel) -> Bool {
  any window in windows {
    window.run == cancel.run and window.from <= cancel.at <= window.until
  }
}

spec fn warns(hazards: [Hazard], cancel: Cancel, equipment: Name) -> Bool {
  any hazard in hazards {
    hazard.on.equipment == equipment and covers(hazard.windows, cancel)
  }
}

// Returns the hazards in the order of their off commands.
pub fn find_hazards(unfolded: Timeline) -> List<Hazard> {
  // No cancel leaves equipment on without a warning, unless the plan leaves it on anyway.
  claim every cancel: Cancel {
    every equipment: Name {
      if has_started(unfolded.runs, cancel)
          and is_left_on(still_sent(unfolded.runs, unfolded.commands, cancel), equipment)
          and not is_left_on(unfolded.commands, equipment) {
        warns(result, cancel, equipment)
      }
    }
  }

  // Equipment is only switched on more than once before it's switched off in a plan that clashes.
  var hazards = List<Hazard>(), switched_on = Map<Name, List<Command>>()
  for position, command in unfolded.commands {
    invariant every equipment, ons in switched_on {
      is_left_on(unfolded.commands[..position], equipment)
        and every on in ons { on.equipment == equipment }
    }

    invariant every cancel: Cancel {
      every equipment: Name {
        if has_started(unfolded.runs, cancel)
            and is_left_on(
              still_sent(unfolded.runs, unfolded.commands[..position], cancel),
              equipment,
            ) {
          warns(hazards, cancel, equipment)
            or (switched_on.get(equipment) is some(ons)
              and any on in ons { not skips(unfolded.runs, cancel, on) })
        }
      }
    }

    match command.kind {
      :on => switched_on.get_or_insert(command.equipment, []).push(command)
      :use => {}
      :off => if switched_on.swap_remove(command.equipment) is some(ons) {
        hazards.append(hazards_of(unfolded.runs, ons, command))
      }
    }
  }

  hazards
}

fn hazards_of(runs: [Run], ons: [Command], off: Command) -> List<Hazard> {
  claim every cancel: Cancel {
    every on in ons {
      if has_started(runs, cancel) and skips(runs, cancel, off) and not skips(runs, cancel, on) {
        warns(result, cancel, on.equipment)
      }
    }
  }

  ons.map(on => Hazard { on, off, windows: windows_of(runs, on, off) })
}

// Returns a window for each run whose branch has `off`, from the innermost out.
fn windows_of(runs: [Run], on: Command, off: Command) -> List<Window> {
  claim every cancel: Cancel {
    covers(result, cancel)
      == (has_started(runs, cancel) and skips(runs, cancel, off) and not skips(runs, cancel, on))
  }

  above_on = lineage(runs, on.run)
  lineage(runs, off.run).filter_map(run => {
    // If `on` is in another branch, it's sent however early this one is canceled.
    from = if above_on.has(run) { max(runs[run].start, on.at + 1) } else { runs[run].start }
    if from <= off.at { Window { run, from, until: off.at } } else { none }
  })
}

// Returns a run, the run that started it, and so on up to the one that the plan called.
// allow(deep-input): a timeline nests at most max_nesting deep.
fn lineage(runs: [Run], run: Int) -> List<Int> {
  decreases max(run, 0)
  claim terminates
  claim every root: Int { result.has(root) == is_in_branch(runs, root, run) }

  parent = runs[run].parent else return [run]
  if not (0 <= parent < run) { panic("a run comes after the one that started it") }
  [run] + lineage(runs, parent)
}
