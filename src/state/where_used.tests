import ../days { end_of_time }

type Name = Int where 0 <= it < 3
type OneOrTwo = Int where 1 <= it <= 2
type Offset = Int where 0 <= it < 6
type Edit = (Name, OneOrTwo, Offset, Offset, (Name, OneOrTwo)?)

test "the where-used index holds just the lines of the parts lists" (edits: List<Edit>) {
  // Days before 1970 are negative, and have to sort first.
  for start in [-3, end_of_time - 5] {
    var state = State.new()
    for name in names { state.add_part(name, :part) }

    for (assembly, position, a, b, held) in edits {
      slot: Slot = (names[assembly], position)
      period = Period { first: start + min(a, b), last: start + max(a, b) }
      before = state.schedule(slot).on(period.first)
      after = held.map(((part, quantity)) => Usage { part: names[part], quantity })
      amend(edit state, Amendment { slot, period, before, after }) catch :conflict(_, _) {}

      lines = names.flat_map(name => state.lines_in(name))
      for name in names {
        expect state.lines_using(name) == lines.filter(line => line.usage.part == name)
      }
    }
  }
}
