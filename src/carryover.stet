// What a plan takes over from the day before, and hands over to the next.
import ./names { Name }

pub data Carryover { starts_on: List<Name> = [], ends_on: List<Name> = [] }
