// Finds when canceling a branch would leave equipment on.
//
// Canceling a run in some second skips each command that it, or anything that it starts, would have
// sent in that second or later, even if it has yet to start. All other commands keep their times.
import json { Json }
import ./carryover { Carryover }
import ./names { Name }
import ./power { On, is_left_on, ons_in_force }
import ./timeline { Command, Run, Timeline }

// What puts equipment on, the next command that switches it off, and the ways to have the first
// without the second.
pub data Hazard is Json { on: On, off: Command, windows: List<Window> }

// The seconds in which it's unsafe to cancel a run, including both ends.
pub data Window is Json { run: Int, from: Int, until: Int }

pub data Cancel { run: Int, at: Size }

// Whether `run` is `root`, or was started by it, directly or through others.
spec fn is_in_branch(runs: [Run], root: Int, run: Int) -> Bool {
  decreases max(run, 0)

  run == root
    or (runs.get(run)?.parent is some(parent)
      and 0 <= parent < run
      and is_in_branch(runs, root, parent))
}

spec fn skips(runs: [Run], cancel: Cancel, command: Command) -> Bool {
  is_in_branch(runs, cancel.run, command.run) and command.at >= cancel.at
}

spec fn still_sent(runs: [Run], commands: [Command], cancel: Cancel) -> [Command] {
  commands.filter(command => not skips(runs, cancel, command))
}

pub spec fn covers(windows: [Window], cancel: Cancel) -> Bool {
  any window in windows {
    window.run == cancel.run and window.from <= cancel.at <= window.until
  }
}

// No cancel can keep equipment from starting the day on.
spec fn prevents(runs: [Run], cancel: Cancel, on: On) -> Bool {
  on is :sent(command) and skips(runs, cancel, command)
}

// The cancel skips `off`, though `on` still happens.
pub spec fn separates(runs: [Run], cancel: Cancel, on: On, off: Command) -> Bool {
  skips(runs, cancel, off) and not prevents(runs, cancel, on)
}

// The ons that the command at this position undoes.
spec fn undone_at(carry: Carryover, commands: [Command], position: Int) -> [On] {
  command = commands.get(position) else return []
  if command.kind == :off {
    ons_in_force(carry, commands[..position], command.equipment)
  } else {
    []
  }
}

spec fn has_exact_windows(runs: [Run], hazard: Hazard) -> Bool {
  (every window in hazard.windows { 0 <= window.run < runs.size }) and every cancel: Cancel {
    covers(hazard.windows, cancel) == separates(runs, cancel, hazard.on, hazard.off)
  }
}

// After the first `sent` commands of the plan, the equipment should be off, but the cancel has left
// it on.
spec fn is_stranded(
  unfolded: Timeline,
  carry: Carryover,
  cancel: Cancel,
  equipment: Name,
  sent: Int,
) -> Bool {
  0 < sent <= unfolded.commands.size
    and is_left_on(carry, still_sent(unfolded.runs, unfolded.commands[..sent], cancel), equipment)
    and not is_left_on(carry, unfolded.commands[..sent], equipment)
}

// A hazard says that the cancel skips a command that switches the equipment off by this second.
spec fn warns(hazards: [Hazard], cancel: Cancel, equipment: Name, second: Int) -> Bool {
  any hazard in hazards {
    hazard.on.equipment() == equipment
      and hazard.off.at <= second
      and covers(hazard.windows, cancel)
  }
}

// At no point in the day does the cancel leave equipment on without a warning, even if a later
// command switches it off after all.
pub spec fn warns_of_all(
  hazards: [Hazard],
  unfolded: Timeline,
  carry: Carryover,
  cancel: Cancel,
) -> Bool {
  every equipment: Name {
    every sent in 1..=unfolded.commands.size {
      if is_stranded(unfolded, carry, cancel, equipment, sent) {
        warns(hazards, cancel, equipment, unfolded.commands[sent - 1].at)
      }
    }
  }
}

pub spec fn leaves_only_ends_on(unfolded: Timeline, carry: Carryover, cancel: Cancel) -> Bool {
  every equipment: Name {
    if is_left_on(carry, still_sent(unfolded.runs, unfolded.commands, cancel), equipment) {
      carry.ends_on.has(equipment)
    }
  }
}

spec fn has_every_pair(
  hazards: [Hazard],
  carry: Carryover,
  commands: [Command],
  sent: Int,
) -> Bool {
  every position in 0..min(sent, commands.size) {
    every on in undone_at(carry, commands, position) {
      any hazard in hazards { hazard.on == on and hazard.off == commands[position] }
    }
  }
}

pub spec fn undoes(carry: Carryover, commands: [Command], off: Command, on: On) -> Bool {
  any position in 0..commands.size {
    off == commands[position] and undone_at(carry, commands, position).has(on)
  }
}

spec fn is_real(unfolded: Timeline, carry: Carryover, hazard: Hazard) -> Bool {
  has_exact_windows(unfolded.runs, hazard)
    and undoes(carry, unfolded.commands, hazard.off, hazard.on)
}

// Returns the hazards in the order of their off commands.
pub fn find_hazards(unfolded: Timeline, carry: Carryover) -> List<Hazard> {
  // There's a hazard for each off command and each on that it undoes, and no other.
  claim has_every_pair(result, carry, unfolded.commands, unfolded.commands.size)
  claim every hazard in result { is_real(unfolded, carry, hazard) }

  claim every cancel: Cancel { warns_of_all(result, unfolded, carry, cancel) }

  // Equipment is only switched on more than once before it's switched off in a plan that clashes.
  var switched_on: Map<Name, List<On>> =
    Map.of(carry.starts_on, name => (copy name, [power.carried(name)]))
  var hazards = List<Hazard>()
  for position, command in unfolded.commands {
    invariant every equipment: Name {
      if switched_on.get(equipment) is some(ons) {
        ons == ons_in_force(carry, unfolded.commands[..position], equipment)
      } else {
        ons_in_force(carry, unfolded.commands[..position], equipment).size == 0
      }
    }

    invariant has_every_pair(hazards, carry, unfolded.commands, position)
    invariant every hazard in hazards { is_real(unfolded, carry, hazard) }

    match command.kind {
      :on => switched_on.get_or_insert(command.equipment, []).push(:sent(command))
      :use => {}
      :off => if switched_on.swap_remove(command.equipment) is some(ons) {
        prove ons == undone_at(carry, unfolded.commands, position)
        hazards.append(hazards_of(unfolded.runs, ons, command))
      }
    }
  }

  prove every cancel: Cancel {
    every equipment: Name {
      every sent in 1..=unfolded.commands.size {
        if is_stranded(unfolded, carry, cancel, equipment, sent) {
          warns(hazards, cancel, equipment, unfolded.commands[sent - 1].at)
        }
      }
    }
  } by {
    is_warned_or_in_force(unfolded, carry, hazards, cancel, equipment, sent)
  }

  hazards
}

// If equipment is on after a cancel, either a hazard says so or the plan has yet to switch it off.
proof fn is_warned_or_in_force(
  unfolded: Timeline,
  carry: Carryover,
  hazards: [Hazard],
  cancel: Cancel,
  equipment: Name,
  sent: Int,
) {
  require 0 <= sent <= unfolded.commands.size
  require has_every_pair(hazards, carry, unfolded.commands, unfolded.commands.size)
  require every hazard in hazards { has_exact_windows(unfolded.runs, hazard) }
  claim if is_left_on(
    carry,
    still_sent(unfolded.runs, unfolded.commands[..sent], cancel),
    equipment,
  ) {
    (sent > 0 and warns(hazards, cancel, equipment, unfolded.commands[sent - 1].at))
      or any on in ons_in_force(carry, unfolded.commands[..sent], equipment) {
        not prevents(unfolded.runs, cancel, on)
      }
  }

  if sent > 0 {
    is_warned_or_in_force(unfolded, carry, hazards, cancel, equipment, sent - 1)
  }
}

fn hazards_of(runs: [Run], ons: [On], off: Command) -> List<Hazard> {
  claim every on in ons {
    any hazard in result { hazard.on == on and hazard.off == off }
  }

  claim every hazard in result {
    ons.has(hazard.on) and hazard.off == off and has_exact_windows(runs, hazard)
  }

  ons.map(on => Hazard { on, off, windows: windows_of(runs, on, off) })
}

// Returns a window for each run whose branch has `off`, from the innermost out.
fn windows_of(runs: [Run], on: On, off: Command) -> List<Window> {
  claim every cancel: Cancel { covers(result, cancel) == separates(runs, cancel, on, off) }
  claim every window in result { 0 <= window.run < runs.size }

  above_on = if on is :sent(command) { lineage(runs, command.run) } else { List<Int>() }
  lineage(runs, off.run).filter_map(run => {
    // If `on` is in another branch or was carried, it happens however early this one is canceled.
    from = if above_on.has(run) { on.at() + 1 } else { 0 }
    if from <= off.at { Window { run, from, until: off.at } } else { none }
  })
}

// Returns a run, the run that started it, and so on up to the one that the plan called.
// allow(deep-input): a timeline nests at most max_nesting deep.
fn lineage(runs: [Run], run: Int) -> List<Int> {
  decreases max(run, 0)
  claim terminates
  claim every root: Int { result.has(root) == is_in_branch(runs, root, run) }
  claim every id in result { 0 <= id < runs.size }

  parent = runs[run].parent else return [run]
  if not (0 <= parent < run) { panic("a run comes after the one that started it") }
  [run] + lineage(runs, parent)
}
