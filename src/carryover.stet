// What a plan takes over from the day before, and hands over to the next.
import format
import json { Json }
import ./names { Name }
import ./timeline { Command }

pub data Carryover { starts_on: List<Name> = [], ends_on: List<Name> = [] }

// Why equipment is on. Either a command was sent, or it started the day that way.
pub type On = sent(Command) | carried(Carried)

// It's written as whichever record it holds. `tag = :untagged` won't take two objects.
pub On is Json {
  fn put_to(self, edit out: json.Out, depth: format.Levels) {
    match self {
      :sent(command) => command.put_to(edit out, depth)
      :carried(it) => it.put_to(edit out, depth)
    }
  }

  // It's only ever sent.
  fn get_from<I: format.Reader of json.In>(edit _input: I, _: format.Levels) -> On? { none }
}

pub data Carried is Json { equipment: Name, carried: Bool = true }

pub fn carried(equipment: Name) -> On { :carried(Carried { equipment }) }

pub fn On.equipment(self) -> Name {
  match self {
    :sent(command) => command.equipment
    :carried(it) => it.equipment
  }
}

pub fn On.at(self) -> Int {
  match self {
    :sent(command) => command.at
    :carried(_) => 0
  }
}

// Returns what's on as the day starts, by its name.
pub fn powered_at_start(starts_on: [Name]) -> Map<Name, On> {
  claim every equipment: Name {
    result.get(equipment) == if starts_on.has(equipment) { some(carried(equipment)) } else { none }
  }

  Map.of(starts_on, equipment => (copy equipment, carried(equipment)))
}

// Returns those of these whose equipment isn't in `ends_on`.
pub fn Carryover.not_handed_over(self, ons: [On]) -> List<On> {
  claim result == ons.filter(on => not @ends_on.has(on.equipment()))

  ends_on = Set.of(@ends_on)
  ons.filter(on => not ends_on.has(on.equipment()))
}

expect json.encode(carried("heater")) == `{"equipment":"heater","carried":true}`
