// The abort report, which says when canceling a branch would leave equipment on.
//
// Canceling a run in some second skips each command that it, or anything that it starts, would have
// sent in that second or later, even if it has yet to start. All other commands keep their times.
import json { Json }
import server/http
import ./carryover { Carryover }
import ./clashes
import ./names { Name }
import ./power { On, is_left_on, ons_in_force }
import ./timeline { Command, Run, Timeline }

// Narrows the report to canceling one run, or canceling in one second, or both.
pub data WhatIf is http.Query { run: Size? = none, at: Size? = none }

pub data Report is Json {
  hazards: List<Hazard>,
  left_on: List<On>,  // What stays on with no cancel, and shouldn't. It's never narrowed.
  has_overlap: Bool,  // If so, the probe may not keep to the order that those two go by.
  runs: List<Run>,    // Those that the windows name.
}

// What puts equipment on, the next command that switches it off, and the ways to have the first
// without the second.
pub data Hazard is Json { on: On, off: Command, windows: List<Window> }

// The seconds in which it's unsafe to cancel a run, including both ends.
pub data Window is Json { run: Int, from: Int, until: Int }

pub data UnknownRun {}

pub fn report(unfolded: Timeline, carry: Carryover, asked: WhatIf) -> Report {
  // An empty report reads as "safe to cancel", so a question that has no answer mustn't get one.
  claim fails == (asked.run is some(id) and not any run in unfolded.runs { run.id == id })

  // Narrowing loses no warning about a cancel that was asked about.
  claim every cancel: Cancel {
    if succeeds and asks_about(asked, cancel) {
      warns_of_all(result.hazards, unfolded, carry, cancel)
    }
  }

  // Nor does it make one up.
  claim every cancel: Cancel {
    if succeeds {
      every hazard in result.hazards {
        if covers(hazard.windows, cancel) {
          separates(unfolded.runs, cancel, hazard.on, hazard.off)
        }
      }
    }
  }

  // It has no warning that's only about other cancels, which would make a safe one look unsafe.
  claim if succeeds {
    every hazard in result.hazards { answers(hazard, asked) }
  }

  // Each hazard names an off command of the plan, and an on that it undoes.
  claim if succeeds {
    every hazard in result.hazards { undoes(carry, unfolded.commands, hazard.off, hazard.on) }
  }

  // It has just the runs that its windows name, and each window names a run of the plan.
  claim if succeeds {
    result.runs == unfolded.runs.filter(run => is_named(result.hazards, run.id))
  }

  claim if succeeds {
    every hazard in result.hazards {
      every window in hazard.windows { 0 <= window.run < unfolded.runs.size }
    }
  }

  // Whatever was asked, it names all that the plan never switches off and doesn't hand over.
  claim every equipment: Name {
    if succeeds {
      (is_left_on(carry, unfolded.commands, equipment) and not carry.ends_on.has(equipment))
        == any on in result.left_on { on.equipment() == equipment }
    }
  }

  // A report with neither a hazard nor anything left on means that the cancel ends with all off,
  // apart from what's in `ends_on`.
  claim every cancel: Cancel {
    if succeeds
        and asks_about(asked, cancel)
        and result.hazards.is_empty()
        and result.left_on.is_empty() {
      leaves_only_ends_on(unfolded, carry, cancel)
    }
  }

  // Whatever was asked, it says whether the check lists an overlap.
  claim if succeeds {
    result.has_overlap == not clashes.has_no_overlap(unfolded.commands)
  }

  // It never reads as safe when that depends on the order of commands within a second.
  claim if succeeds and reads_as_safe(result) { has_one_order(unfolded.commands) }

  if asked.run is some(id) and unfolded.runs.get(id) is none { fail UnknownRun {} }

  hazards = narrowed(find_hazards(unfolded, carry), asked)
  named = runs_named_by(hazards)
  Report {
    hazards,
    // What's never switched off has no off command for a hazard to name.
    left_on: power.find_faults(carry, unfolded.commands).left_on,
    has_overlap: clashes.has_overlap(unfolded),
    runs: unfolded.runs.filter(run => named.has(run.id)),
  }
}

fn runs_named_by(hazards: [Hazard]) -> Set<Int> {
  claim every run: Int { result.has(run) == is_named(hazards, run) }

  var named = Set<Int>()
  for position, hazard in hazards {
    // The set has the runs of the hazards so far, and below of this one's windows so far.
    invariant every run: Int { named.has(run) == is_named(hazards[..position], run) }

    for done, window in hazard.windows {
      invariant every run: Int {
        named.has(run)
          == (is_named(hazards[..position], run)
            or any each in hazard.windows[..done] { each.run == run })
      }

      named.add(window.run)
    }
  }

  named
}

fn narrowed(take hazards: List<Hazard>, asked: WhatIf) -> List<Hazard> {
  claim every hazard in old hazards {
    every window in hazard.windows {
      if asked.is_about(window) {
        any kept in result {
          kept.on == hazard.on and kept.off == hazard.off and kept.windows.has(window)
        }
      }
    }
  }

  claim every kept in result {
    any hazard in old hazards {
      kept.on == hazard.on
        and kept.off == hazard.off
        and every window in kept.windows { hazard.windows.has(window) }
    }
  }

  claim every kept in result { answers(kept, asked) }

  for edit hazard in hazards { hazard.windows.retain(window => asked.is_about(window)) }
  hazards.retain(hazard => not hazard.windows.is_empty())
  hazards
}

fn WhatIf.is_about(self, window: Window) -> Bool {
  if @run is some(run) and run != window.run { return false }
  at = @at else return true
  window.from <= at <= window.until
}

// ## Finding the hazards

// Returns the hazards in the order of their off commands.
pub fn find_hazards(unfolded: Timeline, carry: Carryover) -> List<Hazard> {
  // There's a hazard for each off command and each on that it undoes, and no other.
  claim has_every_pair(result, carry, unfolded.commands, unfolded.commands.size)
  claim every hazard in result { is_real(unfolded, carry, hazard) }

  claim every cancel: Cancel { warns_of_all(result, unfolded, carry, cancel) }

  // Equipment is only switched on more than once before it's switched off in a plan that clashes.
  var switched_on: Map<Name, List<On>> =
    Map.of(carry.starts_on, name => (copy name, [power.carried(name)]))
  var hazards = List<Hazard>()
  for position, command in unfolded.commands {
    invariant every equipment: Name {
      if switched_on.get(equipment) is some(ons) {
        ons == ons_in_force(carry, unfolded.commands[..position], equipment)
      } else {
        ons_in_force(carry, unfolded.commands[..position], equipment).size == 0
      }
    }

    invariant has_every_pair(hazards, carry, unfolded.commands, position)
    invariant every hazard in hazards { is_real(unfolded, carry, hazard) }

    match command.kind {
      :on => switched_on.get_or_insert(command.equipment, []).push(:sent(command))
      :use => {}
      :off => if switched_on.swap_remove(command.equipment) is some(ons) {
        prove ons == undone_at(carry, unfolded.commands, position)
        hazards.append(hazards_of(unfolded.runs, ons, command))
      }
    }
  }

  prove every cancel: Cancel {
    every equipment: Name {
      every sent in 1..=unfolded.commands.size {
        if is_stranded(unfolded, carry, cancel, equipment, sent) {
          warns(hazards, cancel, equipment, unfolded.commands[sent - 1].at)
        }
      }
    }
  } by {
    is_warned_or_in_force(unfolded, carry, hazards, cancel, equipment, sent)
  }

  hazards
}

// If equipment is on after a cancel, either a hazard says so or the plan has yet to switch it off.
proof fn is_warned_or_in_force(
  unfolded: Timeline,
  carry: Carryover,
  hazards: [Hazard],
  cancel: Cancel,
  equipment: Name,
  sent: Int,
) {
  require 0 <= sent <= unfolded.commands.size
  require has_every_pair(hazards, carry, unfolded.commands, unfolded.commands.size)
  require every hazard in hazards { has_exact_windows(unfolded.runs, hazard) }
  claim if is_left_on(
    carry,
    still_sent(unfolded.runs, unfolded.commands[..sent], cancel),
    equipment,
  ) {
    (sent > 0 and warns(hazards, cancel, equipment, unfolded.commands[sent - 1].at))
      or any on in ons_in_force(carry, unfolded.commands[..sent], equipment) {
        not prevents(unfolded.runs, cancel, on)
      }
  }

  if sent > 0 {
    is_warned_or_in_force(unfolded, carry, hazards, cancel, equipment, sent - 1)
  }
}

fn hazards_of(runs: [Run], ons: [On], off: Command) -> List<Hazard> {
  claim every on in ons {
    any hazard in result { hazard.on == on and hazard.off == off }
  }

  claim every hazard in result {
    ons.has(hazard.on) and hazard.off == off and has_exact_windows(runs, hazard)
  }

  ons.map(on => Hazard { on, off, windows: windows_of(runs, on, off) })
}

// Returns a window for each run whose branch has `off`, from the innermost out.
fn windows_of(runs: [Run], on: On, off: Command) -> List<Window> {
  claim every cancel: Cancel { covers(result, cancel) == separates(runs, cancel, on, off) }
  claim every window in result { 0 <= window.run < runs.size }

  above_on = if on is :sent(command) { lineage(runs, command.run) } else { List<Int>() }
  lineage(runs, off.run).filter_map(run => {
    // If `on` is in another branch or was carried, it happens however early this one is canceled.
    from = if above_on.has(run) { on.at() + 1 } else { 0 }
    if from <= off.at { Window { run, from, until: off.at } } else { none }
  })
}

// Returns a run, the run that started it, and so on up to the one that the plan called.
// allow(deep-input): a timeline nests at most max_nesting deep.
fn lineage(runs: [Run], run: Int) -> List<Int> {
  decreases max(run, 0)
  claim terminates
  claim every root: Int { result.has(root) == is_in_branch(runs, root, run) }
  claim every id in result { 0 <= id < runs.size }

  parent = runs[run].parent else return [run]
  if not (0 <= parent < run) { panic("a run comes after the one that started it") }
  [run] + lineage(runs, parent)
}

// ## What a cancel does, and what its hazards have to say

data Cancel { run: Int, at: Size }

// Whether `run` is `root`, or was started by it, directly or through others.
spec fn is_in_branch(runs: [Run], root: Int, run: Int) -> Bool {
  decreases max(run, 0)

  run == root
    or (runs.get(run)?.parent is some(parent)
      and 0 <= parent < run
      and is_in_branch(runs, root, parent))
}

spec fn skips(runs: [Run], cancel: Cancel, command: Command) -> Bool {
  is_in_branch(runs, cancel.run, command.run) and command.at >= cancel.at
}

spec fn still_sent(runs: [Run], commands: [Command], cancel: Cancel) -> [Command] {
  commands.filter(command => not skips(runs, cancel, command))
}

spec fn covers(windows: [Window], cancel: Cancel) -> Bool {
  any window in windows {
    window.run == cancel.run and window.from <= cancel.at <= window.until
  }
}

// No cancel can keep equipment from starting the day on.
spec fn prevents(runs: [Run], cancel: Cancel, on: On) -> Bool {
  on is :sent(command) and skips(runs, cancel, command)
}

// The cancel skips `off`, though `on` still happens.
spec fn separates(runs: [Run], cancel: Cancel, on: On, off: Command) -> Bool {
  skips(runs, cancel, off) and not prevents(runs, cancel, on)
}

// The ons that the command at this position undoes.
spec fn undone_at(carry: Carryover, commands: [Command], position: Int) -> [On] {
  command = commands.get(position) else return []
  if command.kind == :off {
    ons_in_force(carry, commands[..position], command.equipment)
  } else {
    []
  }
}

spec fn has_exact_windows(runs: [Run], hazard: Hazard) -> Bool {
  (every window in hazard.windows { 0 <= window.run < runs.size }) and every cancel: Cancel {
    covers(hazard.windows, cancel) == separates(runs, cancel, hazard.on, hazard.off)
  }
}

// After the first `sent` commands of the plan, the equipment should be off, but the cancel has left
// it on.
spec fn is_stranded(
  unfolded: Timeline,
  carry: Carryover,
  cancel: Cancel,
  equipment: Name,
  sent: Int,
) -> Bool {
  0 < sent <= unfolded.commands.size
    and is_left_on(carry, still_sent(unfolded.runs, unfolded.commands[..sent], cancel), equipment)
    and not is_left_on(carry, unfolded.commands[..sent], equipment)
}

// A hazard says that the cancel skips a command that switches the equipment off by this second.
spec fn warns(hazards: [Hazard], cancel: Cancel, equipment: Name, second: Int) -> Bool {
  any hazard in hazards {
    hazard.on.equipment() == equipment
      and hazard.off.at <= second
      and covers(hazard.windows, cancel)
  }
}

// At no point in the day does the cancel leave equipment on without a warning, even if a later
// command switches it off after all.
spec fn warns_of_all(
  hazards: [Hazard],
  unfolded: Timeline,
  carry: Carryover,
  cancel: Cancel,
) -> Bool {
  every equipment: Name {
    every sent in 1..=unfolded.commands.size {
      if is_stranded(unfolded, carry, cancel, equipment, sent) {
        warns(hazards, cancel, equipment, unfolded.commands[sent - 1].at)
      }
    }
  }
}

spec fn leaves_only_ends_on(unfolded: Timeline, carry: Carryover, cancel: Cancel) -> Bool {
  every equipment: Name {
    if is_left_on(carry, still_sent(unfolded.runs, unfolded.commands, cancel), equipment) {
      carry.ends_on.has(equipment)
    }
  }
}

spec fn has_every_pair(
  hazards: [Hazard],
  carry: Carryover,
  commands: [Command],
  sent: Int,
) -> Bool {
  every position in 0..min(sent, commands.size) {
    every on in undone_at(carry, commands, position) {
      any hazard in hazards { hazard.on == on and hazard.off == commands[position] }
    }
  }
}

spec fn undoes(carry: Carryover, commands: [Command], off: Command, on: On) -> Bool {
  any position in 0..commands.size {
    off == commands[position] and undone_at(carry, commands, position).has(on)
  }
}

spec fn is_real(unfolded: Timeline, carry: Carryover, hazard: Hazard) -> Bool {
  has_exact_windows(unfolded.runs, hazard)
    and undoes(carry, unfolded.commands, hazard.off, hazard.on)
}

// ## What a report has to say

spec fn asks_about(asked: WhatIf, cancel: Cancel) -> Bool {
  (asked.run is none or asked.run == cancel.run) and (asked.at is none or asked.at == cancel.at)
}

spec fn answers(hazard: Hazard, asked: WhatIf) -> Bool {
  hazard.windows.size > 0 and every window in hazard.windows {
    (if asked.run is some(run) { window.run == run })
      and if asked.at is some(at) { window.from <= at <= window.until }
  }
}

spec fn is_named(hazards: [Hazard], run: Int) -> Bool {
  any hazard in hazards {
    any window in hazard.windows { window.run == run }
  }
}

spec fn reads_as_safe(shown: Report) -> Bool {
  shown.hazards.is_empty() and shown.left_on.is_empty() and not shown.has_overlap
}

// The probe may send a second's commands in any order, so each piece of equipment only gets its own
// in the timeline's order if they're all in different seconds.
spec fn has_one_order(commands: [Command]) -> Bool {
  every later in 0..commands.size {
    every earlier in 0..later {
      if commands[earlier].equipment == commands[later].equipment {
        commands[earlier].at < commands[later].at
      }
    }
  }
}
