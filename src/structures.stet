// A piece of the saved parts lists, as a graph whose parts are numbered.
import ./days { Period }
import ./parts { PartName, Quantity }
import ./state { State }

// One line of a parts list. It leads from an assembly to a part in it.
pub data Link { from: Size, to: Size, quantity: Quantity, period: Period }

pub type Structure { numbers: Map<PartName, Size> = Map(), pub readonly links: List<Link> = [] }

// Collects all that can be reached from `starts`, by lines that are in effect on some day of the
// period. The starts get the first numbers. Each part is read once, however many paths lead to it.
pub fn gather(state: State, starts: [PartName], period: Period) -> Structure {
  var structure = Structure {}
  for name in starts { _ = structure.include(name) }

  var from: Size = 0
  while from < structure.size() {
    for line in state.lines_in(structure.name(from)) {
      if not line.period.overlaps(period) { continue }
      to = structure.include(line.usage.part)
      structure.links.push(Link { from, to, quantity: line.usage.quantity, period: line.period })
    }

    from += 1
  }

  structure
}

pub fn Structure.size(self) -> Size { @numbers.size }

pub fn Structure.name(self, number: Size) -> PartName { @numbers.key_at(number) }

fn Structure.include(edit self, name: PartName) -> Size {
  next = @numbers.size
  @numbers.get_or_insert(name, next)
}
