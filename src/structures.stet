// A piece of the saved parts lists, as a graph whose parts are numbered.
import ./days { Day, Period }
import ./parts { PartName, Quantity, Slot }
import ./paths
import ./state { Direction, Line, State, has_no_repeats, near_end }

// One line of a parts list. It leads in the direction in which it was gathered.
pub data Link { from: Size, to: Size, quantity: Quantity, period: Period }

pub type Structure {
  pub readonly direction: Direction,
  numbers: Map<PartName, Size> = Map(),
  pub readonly links: List<Link> = [],
  pub readonly lines: ProofOnly<List<Line>> = proof_only([]),  // What each link stands for.
}
  claim every at, entry in @numbers.entry_list() { entry.value == at }

// Collects all that can be reached from `starts`, by lines that are in effect on some day of the
// period. The starts get the first numbers. Each part is read once, however many paths lead to it.
pub fn gather(state: State, direction: Direction, starts: [PartName], period: Period) -> Structure {
  claim result.direction == direction
  claim every name in starts { result.has(name) }
  claim if starts.size > 0 { result.number_of(starts[0]) == 0 }
  claim if direction is :down or state.is_index_right() { result.mirrors(state, period) }

  var structure = Structure { direction }
  for at, name in starts {
    invariant every earlier in starts[..at] { structure.has(earlier) }
    invariant if at == 0 { structure.size() == 0 } else { structure.number_of(starts[0]) == 0 }

    _ = structure.include(name)
  }

  spec is_trusted = direction is :down or state.is_index_right()
  var from: Size = 0
  while from < structure.size() {
    invariant if is_trusted { structure.mirrors_first(from, state, period) }

    lines = match direction {
      :down => state.lines_in(structure.name(from))
      :up => state.lines_using(structure.name(from))
    }

    spec earlier = structure
    structure.add_links(from, lines, period)
    prove if is_trusted { structure.mirrors_first(from + 1, state, period) } by {
      one_more_part(earlier, structure, from, lines, state, period)
    }

    from += 1
  }

  structure
}

// **No line is missed, made up or repeated,** of those that lead on from its parts in the period.
pub spec fn Structure.mirrors(self, state: State, period: Period) -> Bool {
  @mirrors_first(@size(), state, period)
}

spec fn Structure.mirrors_first(self, part_count: Int, state: State, period: Period) -> Bool {
  are_real = every line in @lines { state.has_line(line) and line.period.overlaps(period) }
  are_numbered = @lines.size == @links.size
    and every at, link in @links { link.from < part_count and @stands_for(link, @lines[at]) }

  are_all = every slot: Slot {
    every day: Day {
      if period.has(day)
          and state.on(slot, day) is some(usage)
          and @number_of(near_end(slot, usage, @direction)) is some(from)
          and from < part_count {
        any line in @lines { line.slot == slot and line.period.has(day) }
      }
    }
  }

  are_real and are_numbered and are_all and has_no_repeats(@lines)
}

pub spec fn Structure.stands_for(self, link: Link, line: Line) -> Bool {
  @number_of(near_end(line.slot, line.usage, @direction)) == link.from
    and @number_of(line.far_end(@direction)) == link.to
    and link.quantity == line.usage.quantity
    and link.period == line.period
}

// The link by which an assembly has a part on a day, if that was gathered.
pub spec fn Structure.link_for(self, assembly: PartName, part: PartName, day: Day) -> Link? {
  (from, to) = if @direction is :down { (assembly, part) } else { (part, assembly) }
  @links.first_where(link => {
    @number_of(from) == link.from and @number_of(to) == link.to and link.period.has(day)
  })
}

pub proof fn Structure.has_link(
  self,
  state: State,
  period: Period,
  assembly: PartName,
  part: PartName,
  day: Day,
) {
  require @mirrors(state, period), period.has(day), paths.has_part(state, assembly, part, day)
  require @has(if @direction is :down { assembly } else { part })
  claim @link_for(assembly, part, day) is not none and @has(assembly) and @has(part)
}

pub proof fn Structure.link_is_real(self, state: State, period: Period, link: Link, day: Day) {
  require @direction is :up, @mirrors(state, period), @links.has(link), link.period.has(day)
  claim link.from < @size()
    and link.to < @size()
    and paths.has_part(state, @name(link.to), @name(link.from), day)
}

pub fn Structure.size(self) -> Size { @numbers.size }

pub fn Structure.name(self, number: Size) -> PartName { @numbers.key_at(number) }

pub fn Structure.number(self, name: PartName) -> Size {
  @numbers.get(name) else panic("the part has been gathered")
}

pub spec fn Structure.number_of(self, name: PartName) -> Size? { @numbers.get(name) }

pub spec fn Structure.has(self, name: PartName) -> Bool { @number_of(name) is not none }

fn Structure.add_links(edit self, from: Size, lines: [Line], period: Period) {
  claim @grew_from(old self, from, lines.filter(line => line.period.overlaps(period)))

  for at, line in lines {
    invariant @grew_from(old self, from, lines[..at].filter(each => each.period.overlaps(period)))

    if not line.period.overlaps(period) { continue }
    to = @include(line.far_end(@direction))
    @links.push(Link { from, to, quantity: line.usage.quantity, period: line.period })
    @lines = proof_only(@lines + [line])
  }
}

fn Structure.include(edit self, name: PartName) -> Size {
  claim @number_of(name) == result and @keeps_numbers(old self)
  claim if (old self).size() == 0 { result == 0 }

  next = @numbers.size
  @numbers.get_or_insert(name, next)
}

// ## The proof

spec fn Structure.keeps_numbers(self, earlier: Structure) -> Bool {
  @size() >= earlier.size() and every name: PartName {
    if earlier.has(name) {
      @number_of(name) == earlier.number_of(name)
    } else if @number_of(name) is some(number) {
      number >= earlier.size()
    } else {
      true
    }
  }
}

// It's the earlier structure, with a link from one part for each of these lines.
spec fn Structure.grew_from(self, earlier: Structure, from: Size, added: [Line]) -> Bool {
  @direction == earlier.direction
    and @keeps_numbers(earlier)
    and @lines == earlier.lines + added
    and @links.size == earlier.links.size + added.size
    and every at, link in @links {
      if at < earlier.links.size {
        link == earlier.links[at]
      } else {
        line = added[at - earlier.links.size]
        link.from == from
          and @number_of(line.far_end(@direction)) == link.to
          and link.quantity == line.usage.quantity
          and link.period == line.period
      }
    }
}

proof fn one_more_part(
  earlier: Structure,
  later: Structure,
  from: Size,
  lines: [Line],
  state: State,
  period: Period,
) {
  require from < earlier.size(), earlier.mirrors_first(from, state, period)
  require state.are_lines_from(earlier.name(from), earlier.direction, lines)
  require later.grew_from(earlier, from, lines.filter(line => line.period.overlaps(period)))
  claim later.mirrors_first(from + 1, state, period)

  added = lines.filter(line => line.period.overlaps(period))
  prove has_no_repeats(added)

  // An old line and a new one lead on from different parts, so they can't share a position and a
  // day.
  prove every one in earlier.lines {
    every other in added {
      one.slot != other.slot or not one.period.overlaps(other.period)
    }
  } by {
    shared_day_agrees(state, one, other)
  }
}

proof fn shared_day_agrees(state: State, one: Line, other: Line) {
  require state.has_line(one), state.has_line(other)
  claim if one.slot == other.slot and one.period.overlaps(other.period) { one.usage == other.usage }
}
