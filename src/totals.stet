// How many of each part a build takes. Shared assemblies can make far more paths than could ever be
// walked, so each part's total is worked out once, from the totals of the assemblies that use it.
part proofs/totals

import graph
import ./days { Period }
import ./parts { PartName, Quantity, Slot }
import ./paths { Build }
import ./state { State }
import ./structures { Link, Structure }

// The totals of everything below the build's assembly, by name, or none if one is too large.
pub fn by_name(below: Structure, count: Quantity) -> List<(PartName, i128)>? {
  claim if result is some(listed) { names_the_totals(listed, below, count) }

  amounts = try add_up(below.links, below.size(), count)
  rows = List.filled_by(below.size(), part => (below.name(part), amounts[part]))
  rows[1..].sorted()
}

// Returns each part's total for a build of `count` of part 0, or none if one doesn't fit in an
// i128. The links mustn't have a cycle.
fn add_up(links: [Link], part_count: Size, count: Quantity) -> List<i128>? {
  // **Exact totals.** A total is the sum over all the paths to that part, however long they are.
  claim if result is some(totals) {
    totals.size == part_count and every part in 0..part_count {
      every length: Int {
        if length >= part_count {
          totals[part] == path_quantities(links, count, part, length).sum()
        }
      }
    }
  }

  incoming = links_into_each(links, part_count)
  order = assemblies_first(links, part_count)
  var known = List<i128?>.filled(part_count, none)
  for done in 0..part_count {
    invariant every part in 0..part_count {
      if known[part] is some(total) { is_total(total, links, count, part, done) }
    }

    next = Size(order[done])
    sum = try add_uses(if next == 0 { count } else { 0 }, incoming[next], known)
    proof total_follows(sum, links, count, next, done, known)
    known[next] = sum
  }

  known.map(total => total else panic("the order has every part"))
}

fn add_uses(start: Int, into: [Link], known: [i128?]) -> i128? {
  claim if result is some(total) {
    (every link in into { link.from < known.size and known[link.from] is not none })
      and total == start + into.sum(link => known_total(known, link.from) * link.quantity)
  }

  var sum = i128(start)
  for use in into {
    assemblies = known[use.from] else panic("an assembly is totaled before its parts")
    sum = try sum.checked_add(try assemblies.checked_mul(use.quantity))
  }

  sum
}

fn links_into_each(links: [Link], part_count: Size) -> List<List<Link>> {
  claim result.size == part_count
  claim every part in 0..part_count { result[part] == links_into(links, part) }

  var incoming = List<List<Link>>.filled(part_count, [])
  for at, link in links {
    invariant every part in 0..part_count { incoming[part] == links_into(links[..at], part) }

    incoming[link.to].push(link)
  }

  incoming
}

fn assemblies_first(links: [Link], part_count: Size) -> List<u32> {
  used_in = graph.Graph.from_edges(part_count, links.map(link => (Int(link.to), Int(link.from))))
    else panic("the links only join numbered parts")
  used_in.reverse_toposort() catch _ { panic("the links have no cycle") }
}

// ## What a total means

// Each listed total is the sum over every path in the parts lists, and no path leads to a part
// that's left out. Once `length` is more than the number of parts, it makes no difference.
pub spec fn are_exact(listed: [(PartName, i128)], state: State, build: Build) -> Bool {
  every length: Int {
    if length > listed.size {
      (every (part, amount) in listed { amount == paths.total(state, build, part, length) })
        and every part: PartName {
          part == build.assembly
            or listed.any(row => row.0 == part)
            or paths.total(state, build, part, length) == 0
        }
    }
  }
}

// Has an item for each path of at most `length` links from part 0 to `part`. The item is `count`
// times all the quantities along that path.
spec fn path_quantities(links: [Link], count: Int, part: Int, length: Int) -> [Int] {
  if length < 0 { return [] }
  longer = links_into(links, part).flat_map(link => {
    path_quantities(links, count, link.from, length - 1).map(above => above * link.quantity)
  })

  if part == 0 { [count] + longer } else { longer }
}

spec fn links_into(links: [Link], part: Int) -> [Link] { links.filter(link => link.to == part) }

// ## The proof

// Paths that are longer than `depth` add nothing more.
spec fn is_total(total: Int, links: [Link], count: Int, part: Int, depth: Int) -> Bool {
  every length: Int {
    if length >= depth { total == path_quantities(links, count, part, length).sum() }
  }
}

spec fn known_total(known: [i128?], part: Size) -> Int {
  if part < known.size and known[part] is some(total) { total } else { 0 }
}

proof fn total_follows(
  total: Int,
  links: [Link],
  count: Int,
  part: Int,
  depth: Size,
  known: [i128?],
) {
  require every link in links_into(links, part) {
    is_total(known_total(known, link.from), links, count, link.from, depth)
  }

  require total
    == (if part == 0 { count } else { 0 })
      + links_into(links, part).sum(link => known_total(known, link.from) * link.quantity)
  claim is_total(total, links, count, part, depth + 1)

  prove every length: Int {
    if length > depth { total == path_quantities(links, count, part, length).sum() }
  } by {
    sum_by_last_link(links_into(links, part), links, count, length, known)
  }
}

proof fn sum_by_last_link(lasts: [Link], links: [Link], count: Int, length: Int, known: [i128?]) {
  require every link in lasts {
    known_total(known, link.from) == path_quantities(links, count, link.from, length - 1).sum()
  }

  claim lasts.sum(link => known_total(known, link.from) * link.quantity)
    == lasts
      .flat_map(link => {
        path_quantities(links, count, link.from, length - 1).map(above => above * link.quantity)
      })
      .sum()

  if lasts.last() is some(last) {
    sum_by_last_link(lasts[..lasts.size - 1], links, count, length, known)
  }
}
