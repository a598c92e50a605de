// Finds whether a routine can start itself.
import ./names { Name }
import ./steps { Library }

spec fn starts(library: Library, caller: Name, callee: Name) -> Bool {
  library.get(caller) is some(routine) and any step in routine.steps {
    step.action.value is :call(target) | :start(target) and target.routine == callee
  }
}

// Each routine in `chain` starts the next one.
spec fn is_chain(library: Library, chain: [Name]) -> Bool {
  chain.size >= 2 and every i in 1..chain.size { starts(library, chain[i - 1], chain[i]) }
}

// Returns a shortest chain of routines that leads from `name` back to itself, if there is one.
pub fn find_cycle(library: Library, name: Name) -> List<Name>? {
  claim if result is none {
    every chain: List<Name> {
      if is_chain(library, chain) and chain[0] == name { chain[chain.size - 1] != name }
    }
  }

  // No routine is refused for a cycle that isn't there.
  claim if result is some(chain) {
    is_chain(library, chain) and chain[0] == name and chain[chain.size - 1] == name
  }

  var reached: List<Name> = [name], started_by = Map<Name, Name>(), done = 0
  while done < reached.size {
    invariant 0 <= done <= reached.size and reached.has(name)
    invariant every callee, _ in started_by { callee != name and reached.has(callee) }

    invariant is_search_tree(library, name, started_by)
    invariant every each in reached { each == name or started_by.has(each) }

    // All that the first `done` routines start has been found, and none of it is `name`.
    invariant every i in 0..done { is_explored(library, reached[i], started_by) }

    caller = copy reached[done]
    if library.get(caller) is some(routine) {
      for at, step in routine.steps {
        invariant is_search_tree(library, name, started_by)
        invariant caller == name or started_by.has(caller)
        invariant every each in reached { each == name or started_by.has(each) }
        invariant every i in 0..done { is_explored(library, reached[i], started_by) }
        invariant every i in 0..at {
          if routine.steps[i].action.value is :call(target) | :start(target) {
            started_by.has(target.routine)
          }
        }

        callee = step.target() else continue
        if callee == name { return chain_to(caller, started_by) + [name] }
        if not started_by.has(callee) {
          started_by[callee] = caller
          reached.push(callee)
        }
      }
    }

    done += 1
  }

  prove every chain: List<Name> {
    if is_chain(library, chain) and chain[0] == name { started_by.has(chain[chain.size - 1]) }
  } by {
    stays_inside(library, started_by, chain, chain.size - 1)
  }

  none
}

spec fn is_explored(library: Library, caller: Name, found: Map<Name, Name>) -> Bool {
  every callee: Name {
    if starts(library, caller, callee) { found.has(callee) }
  }
}

// Each routine that was found is started by `root`, or by another that was found.
spec fn is_search_tree(library: Library, root: Name, started_by: Map<Name, Name>) -> Bool {
  every callee, caller in started_by {
    starts(library, caller, callee) and (caller == root or started_by.has(caller))
  }
}

// No chain leads out of a search that has explored all that it found.
proof fn stays_inside(library: Library, found: Map<Name, Name>, chain: [Name], at: Int) {
  require is_chain(library, chain) and 1 <= at < chain.size
  require is_explored(library, chain[0], found)
  require every caller, _ in found { is_explored(library, caller, found) }
  claim found.has(chain[at])

  if at > 1 { stays_inside(library, found, chain, at - 1) }
}

// Returns the chain by which the search reached `last`.
fn chain_to(last: Name, started_by: Map<Name, Name>) -> List<Name> {
  claim result.last() == last
  claim result.first() is some(first) and not started_by.has(first)
  claim every i in 1..result.size { started_by.get(result[i]) == result[i - 1] }

  var chain: List<Name> = [last]
  while started_by.get(chain[chain.size - 1]) is some(caller) { chain.push(caller) }

  chain.reversed()
}
