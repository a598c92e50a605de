import ./samples { call, library_of, start }
import ./steps { Step }

test "a routine that starts itself is found, with the way back" {
  expect find_cycle(library_of([("a", [call(0, "a")])]), "a") == ["a", "a"]

  library = library_of([("a", [call(0, "b")]), ("b", [start(9, "c")]), ("c", [call(0, "a")])])
  expect find_cycle(library, "b") == ["b", "c", "a", "b"]
}

test "two ways to the same routine aren't a cycle" {
  library = library_of([("a", [call(0, "b"), start(0, "c")]), ("b", [call(0, "c")]), ("c", [])])
  expect find_cycle(library, each("a", "b", "c")) is none
}

test "in every graph of four routines, a cycle is found just when there is one" {
  names: List<Name> = ["a", "b", "c", "d"]
  for edges in 0..1 << 16 {
    linked =
      List.filled_by(4, from => List.filled_by(4, to => ((edges >> (from * 4 + to)) & 1) == 1))
    var reaches = copy linked
    for via in 0..4 {
      for from in 0..4 {
        for to in 0..4 {
          if reaches[from][via] and reaches[via][to] { reaches[from][to] = true }
        }
      }
    }

    library = library_of(List.filled_by(4, from => {
      var list = List<Step>()
      for to in 0..4 {
        if linked[from][to] { list.push(call(0, names[to])) }
      }

      (copy names[from], list)
    }))

    found = find_cycle(library, "a")
    expect (found is not none) == reaches[0][0]
    if found is some(chain) {
      expect chain.first() == "a" and chain.last() == "a"
      path = chain.map(name => names.find(name) else panic("a routine of the graph"))
      for i in 1..path.size { expect linked[path[i - 1]][path[i]] }
    }
  }
}
