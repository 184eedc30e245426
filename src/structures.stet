// A piece of the saved parts lists, as a graph whose parts are numbered.
import ./days { Period }
import ./parts { PartName, Quantity }
import ./state { Direction, State }

// One line of a parts list. It leads in the direction in which it was gathered.
pub data Link { from: Size, to: Size, quantity: Quantity, period: Period }

pub type Structure { numbers: Map<PartName, Size> = Map(), pub readonly links: List<Link> = [] }

// Collects all that can be reached from `starts`, by lines that are in effect on some day of the
// period. The starts get the first numbers. Each part is read once, however many paths lead to it.
pub fn gather(state: State, direction: Direction, starts: [PartName], period: Period) -> Structure {
  var structure = Structure {}
  for name in starts { _ = structure.include(name) }

  var from: Size = 0
  while from < structure.size() {
    lines = match direction {
      :down => state.lines_in(structure.name(from))
      :up => state.lines_using(structure.name(from))
    }

    for line in lines {
      if not line.period.overlaps(period) { continue }
      to = structure.include(line.far_end(direction))
      structure.links.push(Link { from, to, quantity: line.usage.quantity, period: line.period })
    }

    from += 1
  }

  structure
}

pub fn Structure.size(self) -> Size { @numbers.size }

pub fn Structure.name(self, number: Size) -> PartName { @numbers.key_at(number) }

pub fn Structure.number(self, name: PartName) -> Size {
  @numbers.get(name) else panic("the part has been gathered")
}

fn Structure.include(edit self, name: PartName) -> Size {
  next = @numbers.size
  @numbers.get_or_insert(name, next)
}
