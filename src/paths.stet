// What it means for one part to contain another. These terms are only for claims. They read the
// parts lists one position and one day at a time, and share nothing with the searches.
import ./days { Day }
import ./parts { PartName, Position, Quantity, Slot }
import ./state { State }

pub spec fn has_part(state: State, assembly: PartName, part: PartName, day: Day) -> Bool {
  any position: Position { state.on((assembly, position), day)?.part == part }
}

// On this day, each of these parts has the next one in its parts list.
pub spec fn is_path(state: State, path: [PartName], day: Day) -> Bool {
  path.size > 0 and every i in 1..path.size { has_part(state, path[i - 1], path[i], day) }
}

// On this day `outer` is `inner`, or has it somewhere below.
pub spec fn reaches(state: State, outer: PartName, inner: PartName, day: Day) -> Bool {
  any chain: Chain {
    is_path(state, chain.parts, day) and chain.joins(outer, inner)
  }
}

// A list with no limit on its size, so that a proof can always make it longer.
pub spec data Chain { parts: List<PartName> }

pub spec fn Chain.joins(self, first: PartName, last: PartName) -> Bool {
  @parts.size > 0 and @parts[0] == first and @parts[@parts.size - 1] == last
}

pub spec fn is_cycle(state: State, path: [PartName], day: Day) -> Bool {
  is_path(state, path, day) and path.size > 1 and path[0] == path[path.size - 1]
}

// No assembly contains itself on any date.
pub spec fn has_no_cycle(state: State) -> Bool {
  every path: [PartName] {
    every day: Day { not is_cycle(state, path, day) }
  }
}

// On this day, some position in the part's new tree holds something else than it did.
pub spec fn is_changed(before: State, after: State, part: PartName, day: Day) -> Bool {
  any slot: Slot {
    before.on(slot, day) != after.on(slot, day) and reaches(after, part, slot.0, day)
  }
}

// Nobody goes on building from a parts list that's out of date: if a product doesn't count as
// changed, then every position in its old tree still holds what it did.
pub proof fn unchanged_keeps_its_tree(before: State, after: State, path: [PartName], day: Day) {
  require is_path(before, path, day), not is_changed(before, after, path[0], day)
  claim is_path(after, path, day) and every position: Position {
    after.on((path[path.size - 1], position), day)
      == before.on((path[path.size - 1], position), day)
  }

  if path.size > 1 {
    unchanged_keeps_its_tree(before, after, path[..path.size - 1], day)
  }
}

pub data Build { assembly: PartName, day: Day, count: Quantity }

// The sum, over every path of at most `length` lines from the build's assembly down to the part, of
// the count times the quantities along that path. The paths are grouped by their last position.
pub spec fn total(state: State, build: Build, part: PartName, length: Int) -> Int {
  decreases max(length + 1, 0)

  if length < 0 { return 0 }
  used = state.slots().sum(slot => {
    if state.on(slot, build.day) is some(usage) and usage.part == part {
      total(state, build, slot.0, length - 1) * usage.quantity
    } else {
      0
    }
  })

  if part == build.assembly { build.count + used } else { used }
}

// ## Lemmas

pub proof fn reaches_along(state: State, chain: Chain, day: Day) {
  require is_path(state, chain.parts, day)
  claim reaches(state, chain.parts[0], chain.parts[chain.parts.size - 1], day)
}

pub proof fn reaches_through(
  state: State,
  outer: PartName,
  middle: PartName,
  inner: PartName,
  day: Day,
) {
  require has_part(state, outer, middle, day), reaches(state, middle, inner, day)
  claim reaches(state, outer, inner, day)

  prove every chain: Chain {
    if is_path(state, chain.parts, day) and chain.joins(middle, inner) {
      reaches(state, outer, inner, day)
    }
  } by {
    longer = [outer] + chain.parts
    prove every i in 1..longer.size { has_part(state, longer[i - 1], longer[i], day) } by {
      prove if i > 1 { has_part(state, chain.parts[i - 2], chain.parts[i - 1], day) }
    }

    reaches_along(state, Chain { parts: longer }, day)
  }
}
