// Finds a day on which an assembly contains itself.
//
// Links may form a loop on paper and be harmless, because they're never all in effect together. So
// the search drops the links that are on no loop at all, which is usually all of them. If any are
// left, it splits the period in two and tries each half.
import graph
import ./budget { Budget }
import ./days { Day, Period }
import ./parts { PartName }
import ./paths
import ./refusal { Refusal }
import ./state { State }
import ./structures { Link, Structure }

// On this day each of these parts contains the next, and the last contains the first.
data Cycle { day: Day, parts: List<Size> }

pub fn refuse_any(structure: Structure, period: Period, edit budget: Budget) {
  claim if succeeds { is_free_of_cycles(structure.links, period) }

  if find(structure.links, period, edit budget) is some(cycle) {
    fail Refusal.cycle(cycle.day, cycle.parts.map(part => structure.name(part)))
  }
}

// If the gathered links have no cycle, then the parts lists have none through a gathered part.
pub proof fn none_through(
  below: Structure,
  state: State,
  period: Period,
  path: [PartName],
  day: Day,
) {
  require below.direction is :down, below.mirrors(state, period), period.has(day)
  require is_free_of_cycles(below.links, period), paths.is_cycle(state, path, day)
  claim every part in path { not below.has(part) }

  if path.find_where(part => below.has(part)) is some(start) {
    gathers_along(below, state, period, path, day, start, path.size - 1)
    gathers_along(below, state, period, path, day, 0, path.size - 1)
    ring = links_along(below, path, day)
    prove ring.size == path.size - 1
    prove every i in 0..ring.size { below.link_for(path[i], path[i + 1], day) == ring[i] }
    prove is_cycle(below.links, ring, day)
  }
}

spec fn links_along(below: Structure, path: [PartName], day: Day) -> [Link] {
  missing = Link { from: 0, to: 0, quantity: 1, period: Period.only(day) }
  range_list(0, path.size - 1).map(i => below.link_for(path[i], path[i + 1], day) else missing)
}

proof fn gathers_along(
  below: Structure,
  state: State,
  period: Period,
  path: [PartName],
  day: Day,
  start: Int,
  end: Int,
) {
  require below.direction is :down, below.mirrors(state, period), period.has(day)
  require paths.is_path(state, path, day), 0 <= start <= end < path.size, below.has(path[start])
  claim below.has(path[end])
  claim every i in start..end { below.link_for(path[i], path[i + 1], day) is not none }

  if start < end {
    gathers_along(below, state, period, path, day, start, end - 1)
    below.has_link(state, period, path[end - 1], path[end], day)
  }
}

// Returns a cycle on the earliest day of the period that has one.
fn find(links: [Link], period: Period, edit budget: Budget) -> Cycle? fails Refusal {
  // **No cycle is missed,** on any day of the period, however long the cycle is.
  claim if succeeds and result is none { is_free_of_cycles(links, period) }

  budget.spend(links.size)
  suspects = links_on_loops(links.filter(link => link.period.overlaps(period)))
  if suspects.is_empty() { return none }

  later_starts = suspects.map(link => link.period.first).filter(day => day > period.first).sorted()
  if later_starts.is_empty() {
    return Cycle { day: period.first, parts: one_loop(suspects) }
  }

  middle = later_starts[later_starts.size / 2]

  // allow(may-not-terminate): Each half has at most half of the later starts.
  find(suspects, Period { first: period.first, last: middle - 1 }, edit budget)
    else find(suspects, Period { first: middle, last: period.last }, edit budget)
}

spec fn is_free_of_cycles(links: [Link], period: Period) -> Bool {
  every ring: [Link] {
    every day: Day { not (period.has(day) and is_cycle(links, ring, day)) }
  }
}

spec fn is_cycle(links: [Link], ring: [Link], day: Day) -> Bool {
  is_loop(ring) and every link in ring { links.has(link) and link.period.has(day) }
}

// Each link leads to the next, and the last leads back to the first.
spec fn is_loop(ring: [Link]) -> Bool {
  ring.size > 0
    and ring[ring.size - 1].to == ring[0].from
    and every i in 1..ring.size { ring[i - 1].to == ring[i].from }
}

// Returns the links that are on a loop if dates are ignored.
fn links_on_loops(links: [Link]) -> List<Link> {
  claim every link in result { links.has(link) }
  claim every ring: [Link] {
    if is_loop(ring) and (every link in ring { links.has(link) }) {
      every link in ring { result.has(link) }
    }
  }

  // If no link climbs to a higher level, then there's no way back up one that goes down. The proof
  // rests on this test, and not on how the levels were found.
  levels = find_levels(links)
  if links.any(link => level(levels, link.from) < level(levels, link.to)) {
    panic("the components are out of order")
  }

  prove every ring: [Link] {
    if is_loop(ring) and (every link in ring { links.has(link) }) {
      every link in ring { level(levels, link.from) == level(levels, link.to) }
    }
  } by {
    loop_is_level(ring, levels)
  }

  links.filter(link => level(levels, link.from) == level(levels, link.to))
}

proof fn loop_is_level(ring: [Link], levels: Map<Size, Int>) {
  require is_loop(ring), every link in ring { level(levels, link.from) >= level(levels, link.to) }
  claim every link in ring { level(levels, link.from) == level(levels, link.to) }

  prove every i in 0..ring.size { level(levels, ring[i].from) == level(levels, ring[i].to) } by {
    never_climbs(ring, levels, 0, i)
    if i + 1 < ring.size { never_climbs(ring, levels, i + 1, ring.size - 1) }
  }
}

proof fn never_climbs(ring: [Link], levels: Map<Size, Int>, i: Int, j: Int) {
  require is_loop(ring), every link in ring { level(levels, link.from) >= level(levels, link.to) }
  require 0 <= i <= j < ring.size
  claim level(levels, ring[i].from) >= level(levels, ring[j].from)

  if i < j { never_climbs(ring, levels, i, j - 1) }
}

fn level(levels: Map<Size, Int>, part: Size) -> Int {
  levels.get(part) else panic("every part of a link has a level")
}

// Parts that can reach each other share a level, which is above that of all else that they reach.
fn find_levels(links: [Link]) -> Map<Size, Int> {
  var levels = Map<Size, Int>()
  for at, group in graph.strongly_connected_components(sources(links), edges(links)) {
    for part in group { levels[part] = at }
  }

  levels
}

fn one_loop(links: [Link]) -> List<Size> {
  :cycle(parts) =
    graph.dependency_order(sources(links), edges(links)) else panic("these links are all on loops")
  parts
}

fn sources(links: [Link]) -> List<Size> { links.map(link => link.from) }

fn edges(links: [Link]) -> List<(Size, Size)> { links.map(link => (link.from, link.to)) }
