// Finds the finished products that a change reaches. Days are passed up from each part to the
// assemblies that use it on those days, so a path only counts while all of it is in effect at once.
part proofs/impact

import graph
import ./budget { Budget }
import ./days { Day, Period }
import ./parts { PartName }
import ./paths
import ./state { State }
import ./structures { Link, Structure }
import ./worklist { Worklist }

// A period that's passed up is held in memory, so it costs more than its time alone would.
const steps_per_period = 5

// A part, and some days on which it's changed.
pub data Source { part: PartName, period: Period }

pub data Affected { product: PartName, first_day: Day }

// On this day the part is a source, or contains one.
pub spec fn is_affected(state: State, sources: [Source], part: PartName, day: Day) -> Bool {
  any source in sources {
    source.period.has(day) and paths.reaches(state, part, source.part, day)
  }
}

pub spec fn are_the_products(listed: [Affected], state: State, sources: [Source]) -> Bool {
  lists_just(listed, state, (product, day) => is_affected(state, sources, product, day))
}

// Every product that counts on some day is listed with the first such day, and no other part is.
pub spec fn lists_just(
  listed: [Affected],
  state: State,
  counts: fn(PartName, Day) -> Bool,
) -> Bool {
  are_real = every each in listed {
    state.is_product(each.product) and counts(each.product, each.first_day)
  }

  are_all = every product: PartName {
    every day: Day {
      if state.is_product(product) and counts(product, day) {
        any each in listed { each.product == product and each.first_day <= day }
      }
    }
  }

  are_real and are_all
}

// Returns, by name, each product that is a source or contains one, on one of that source's days.
pub fn products(state: State, sources: [Source], edit budget: Budget) -> List<Affected> {
  claim if succeeds and state.is_index_right() { are_the_products(result, state, sources) }

  period = days.hull(sources.map(source => source.period)) else return []
  above = structures.gather(state, :up, sources.map(source => source.part), period)

  var starts = own_days(above, sources)
  spec own = starts
  reached = spread(above.links, edit starts, edit budget)
  affected = list_products(state, above, reached)
  prove if state.is_index_right() { are_the_products(affected, state, sources) } by {
    spread_marks_the_affected(own, reached, above, period, state, sources)
    lists_the_products(affected, reached, above, state, sources)
  }

  affected
}

fn own_days(above: Structure, sources: [Source]) -> List<List<Period>> {
  claim are_own_days(result, above, sources)

  var own = List<List<Period>>.filled(above.size(), [])
  for at, source in sources {
    invariant are_own_days(own, above, sources[..at])

    own[above.number(source.part)].push(source.period)
  }

  own
}

fn list_products(state: State, above: Structure, reached: [List<Period>]) -> List<Affected> {
  require reached.size == above.size()
  claim lists_first_days(result, state, above, reached, reached.size)

  var affected = List<Affected>()
  for part, periods in reached {
    invariant lists_first_days(affected, state, above, reached, part)

    if periods.first() is some(earliest) and state.is_product(above.name(part)) {
      affected.push(Affected { product: above.name(part), first_day: earliest.first })
    }
  }

  affected.sorted_by(each => each.product[..])
}

// Returns the days that reach each part, in order. It uses up `arriving`, which has each part's
// own.
fn spread(
  links: [Link],
  edit arriving: List<List<Period>>,
  edit budget: Budget,
) -> List<List<Period>> {
  claim if succeeds { is_spread(result, old arriving, links) }

  part_count = arriving.size
  outgoing = links_out_of_each(links, part_count)

  // In this order a part is visited just once, unless links from different dates form a loop.
  used_in = graph.Graph.of(outgoing, (edges, own) => edges.add_all(own.map(link => Int(link.to))))
  var due = Worklist(used_in.postorder(List.filled_by(part_count, part => Int(part))).reversed())

  var reached = List<List<Period>>.filled(part_count, [])
  while due.next() is some(part) {
    invariant is_spreading(reached, arriving, old arriving, links)

    spec (was_reached, was_arriving) = (reached, arriving)
    has_grown = visit(part, outgoing[part], edit reached, edit arriving, edit budget)
    proof keeps_spreading(was_reached, was_arriving, reached, arriving, part, old arriving, links)
    if has_grown {
      for link in outgoing[part] { due.add(link.to) }
    }
  }

  // The proof rests on this test, and not on the order of the visits.
  if arriving.any(periods => not periods.is_empty()) { panic("some days weren't passed up") }
  reached
}

fn links_out_of_each(links: [Link], part_count: Size) -> List<List<Link>> {
  claim result.size == part_count
  claim every part in 0..part_count { result[part] == links.filter(link => link.from == part) }

  var outgoing = List<List<Link>>.filled(part_count, [])
  for link in links { outgoing[link.from].push(link) }

  outgoing
}

// Takes in the days that have arrived at a part. If any are new, it passes its days up its links,
// and returns true.
fn visit(
  part: Size,
  links: [Link],
  edit reached: List<List<Period>>,
  edit arriving: List<List<Period>>,
  edit budget: Budget,
) -> Bool {
  claim if succeeds {
    is_visit(old reached, old arriving, reached, arriving, part, links)
  }

  budget.spend(reached[part].size)
  periods = days.merge(reached[part] + replace(edit arriving[part], []))
  if periods == reached[part] { return false }

  pass_up(periods, links, edit arriving, edit budget)
  reached[part] = periods
  true
}

fn pass_up(
  periods: [Period],
  links: [Link],
  edit arriving: List<List<Period>>,
  edit budget: Budget,
) {
  claim if succeeds { has_passed_up(old arriving, arriving, periods, links) }

  for link in links {
    budget.spend(steps_per_period * periods.size)
    arriving[link.to].append(days.clip(periods, link.period))
  }
}
