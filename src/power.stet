// Follows which equipment is on through a day, for both the check and the abort report.
import format
import json { Json }
import ./carryover { Carryover }
import ./names { Name }
import ./timeline { Command }

// Why equipment is on. Either a command was sent, or it started the day that way.
pub type On = sent(Command) | carried(Carried)

// It's written as whichever record it holds. `tag = :untagged` won't take two objects.
pub On is Json {
  fn put_to(self, edit out: json.Out, depth: format.Levels) {
    match self {
      :sent(command) => command.put_to(edit out, depth)
      :carried(it) => it.put_to(edit out, depth)
    }
  }

  // It's only ever sent.
  fn get_from<I: format.Reader of json.In>(edit _input: I, _: format.Levels) -> On? { none }
}

pub data Carried is Json { equipment: Name, carried: Bool = true }

pub fn carried(equipment: Name) -> On { :carried(Carried { equipment }) }

pub fn On.equipment(self) -> Name {
  match self {
    :sent(command) => command.equipment
    :carried(it) => it.equipment
  }
}

pub fn On.at(self) -> Int {
  match self {
    :sent(command) => command.at
    :carried(_) => 0
  }
}

expect json.encode(carried("heater")) == `{"equipment":"heater","carried":true}`

// All that's on when it should be off, or off when it should be on.
pub data Faults {
  misfits: List<Misfit>,    // In the commands' order.
  left_on: List<On>,        // What ends the day on, and isn't in `ends_on`.
  not_left_on: List<Name>,  // What's in `ends_on`, and ends the day off.
}

// The position of a command that finds its equipment in the wrong state, and since when that has
// been on, if it is.
pub data Misfit { position: Int, since: Since? }

// An On that only has its command's position, since copying each of those slows a large plan down.
pub type Since = day_start | command(Int)

pub fn Since.on(self, commands: [Command], equipment: Name) -> On {
  match self {
    :day_start => carried(equipment)
    :command(position) => :sent(commands[position])
  }
}

pub fn find_faults(carry: Carryover, commands: [Command]) -> Faults {
  claim (result.misfits.is_empty() and result.left_on.is_empty() and result.not_left_on.is_empty())
    == is_switched_properly(carry, commands)
  claim every misfit in result.misfits { is_real_misfit(carry, commands, misfit) }

  // It lists just what's left on and shouldn't be, each with what it has been on since.
  claim every equipment: Name {
    (is_left_on(carry, commands, equipment) and not carry.ends_on.has(equipment))
      == any on in result.left_on { on.equipment() == equipment }
  }

  claim every on in result.left_on { on_since(carry, commands, on.equipment()) == on }

  // And just what's off and shouldn't be.
  claim every equipment: Name {
    (carry.ends_on.has(equipment) and not is_left_on(carry, commands, equipment))
      == result.not_left_on.has(equipment)
  }

  var powered = Map.of(carry.starts_on, equipment => (copy equipment, Since.day_start))
  var misfits = List<Misfit>()
  for position, command in commands {
    invariant every equipment: Name {
      stands_for(
        commands,
        equipment,
        powered.get(equipment),
        on_since(carry, commands[..position], equipment),
      )
    }

    invariant misfits.is_empty() == every i in 0..position { finds_right_state(carry, commands, i) }
    invariant every misfit in misfits { is_real_misfit(carry, commands, misfit) }

    match (command.kind, powered.get(command.equipment)) {
      (:on, none) => powered[command.equipment] = :command(position)
      (:use, some(_)) => {}
      (:off, some(_)) => _ = powered.swap_remove(command.equipment)
      (:on, some(since)) => misfits.push(Misfit { position, since })
      (:use | :off, none) => misfits.push(Misfit { position, since: none })
    }
  }

  ons = powered.map((equipment, since) => since.on(commands, equipment))
  prove every equipment, since in powered {
    on_since(carry, commands, equipment) == since.on(commands, equipment)
      and since.on(commands, equipment).equipment() == equipment
  }

  prove every on in ons { on_since(carry, commands, on.equipment()) == on }
  prove every equipment: Name {
    is_left_on(carry, commands, equipment) == any on in ons { on.equipment() == equipment }
  }

  Faults {
    misfits,
    left_on: not_handed_over(carry, ons),
    not_left_on: carry.ends_on.filter(equipment => not powered.has(equipment)),
  }
}

// Returns those of these whose equipment isn't in `ends_on`.
fn not_handed_over(carry: Carryover, ons: [On]) -> List<On> {
  claim result == ons.filter(on => not carry.ends_on.has(on.equipment()))

  ends_on = Set.of(carry.ends_on)
  ons.filter(on => not ends_on.has(on.equipment()))
}

// ## What it means to be on

// Whether these commands leave the equipment on, if they're the first of the day.
pub spec fn is_left_on(carry: Carryover, commands: [Command], equipment: Name) -> Bool {
  last = commands.last() else return carry.starts_on.has(equipment)
  if last.equipment == equipment and last.kind != :use { return last.kind == :on }
  is_left_on(carry, commands[..commands.size - 1], equipment)
}

// All that has put the equipment on since it was last switched off, which may include the day
// before.
pub spec fn ons_in_force(carry: Carryover, commands: [Command], equipment: Name) -> [On] {
  claim every on in result { on.equipment() == equipment }
  claim every on in result {
    if on is :sent(command) { command.kind == :on }
  }

  claim (result.size > 0) == is_left_on(carry, commands, equipment)

  last = commands.last() else {
    return if carry.starts_on.has(equipment) { [carried(equipment)] } else { [] }
  }

  earlier = ons_in_force(carry, commands[..commands.size - 1], equipment)
  if last.equipment != equipment { return earlier }
  match last.kind {
    :on => earlier + [On.sent(last)]
    :use => earlier
    :off => []
  }
}

spec fn finds_right_state(carry: Carryover, commands: [Command], position: Int) -> Bool {
  0 <= position < commands.size
    and is_left_on(carry, commands[..position], commands[position].equipment)
      == (commands[position].kind != :on)
}

pub spec fn is_switched_properly(carry: Carryover, commands: [Command]) -> Bool {
  (every position in 0..commands.size { finds_right_state(carry, commands, position) })
    and every equipment: Name {
      is_left_on(carry, commands, equipment) == carry.ends_on.has(equipment)
    }
}

// What the equipment has been on since, or none if these commands leave it off.
pub spec fn on_since(carry: Carryover, commands: [Command], equipment: Name) -> On? {
  ons_in_force(carry, commands, equipment).first()
}

spec fn stands_for(commands: [Command], equipment: Name, since: Since?, on: On?) -> Bool {
  match since {
    none => on is none
    some(:day_start) => on == carried(equipment)
    some(:command(position)) => 0 <= position < commands.size and on == On.sent(commands[position])
  }
}

spec fn is_real_misfit(carry: Carryover, commands: [Command], misfit: Misfit) -> Bool {
  command = commands.get(misfit.position) else return false
  on = on_since(carry, commands[..misfit.position], command.equipment)
  stands_for(commands, command.equipment, misfit.since, on)
    and (on is not none) == (command.kind == :on)
}
