// What it means for one part to contain another. These terms are only for claims. They read the
// parts lists one position and one day at a time, and share nothing with the searches.
import ./days { Day }
import ./parts { PartName, Position }
import ./state { State }

pub spec fn has_part(state: State, assembly: PartName, part: PartName, day: Day) -> Bool {
  any position: Position { state.on((assembly, position), day)?.part == part }
}

// On this day, each of these parts has the next one in its parts list.
pub spec fn is_path(state: State, path: [PartName], day: Day) -> Bool {
  path.size > 0 and every i in 1..path.size { has_part(state, path[i - 1], path[i], day) }
}

pub spec fn is_cycle(state: State, path: [PartName], day: Day) -> Bool {
  is_path(state, path, day) and path.size > 1 and path[0] == path[path.size - 1]
}

// No assembly contains itself on any date.
pub spec fn has_no_cycle(state: State) -> Bool {
  every path: [PartName] {
    every day: Day { not is_cycle(state, path, day) }
  }
}
