// Finds the finished products that a change reaches. Days are passed up from each part to the
// assemblies that use it on those days, so a path only counts while all of it is in effect at once.
import graph
import ./budget { Budget }
import ./days { Day, Period }
import ./parts { PartName }
import ./state { State }
import ./structures { Link }

// A period that's passed up is held in memory, so it costs more than its time alone would.
const steps_per_period = 5

// A part, and some days on which it's changed.
pub data Source { part: PartName, period: Period }

pub data Affected { product: PartName, first_day: Day }

// Returns, by name, each product that is a source or contains one, on one of that source's days.
pub fn products(state: State, sources: [Source], edit budget: Budget) -> List<Affected> {
  period = days.hull(sources.map(source => source.period)) else return []
  above = structures.gather(state, :up, sources.map(source => source.part), period)

  var starts = List<List<Period>>.filled(above.size(), [])
  for source in sources { starts[above.number(source.part)].push(source.period) }

  var affected = List<Affected>()
  for part, periods in spread(above.links, edit starts, edit budget) {
    if periods.first() is some(earliest) and state.is_product(above.name(part)) {
      affected.push(Affected { product: above.name(part), first_day: earliest.first })
    }
  }

  affected.sorted_by(each => each.product[..])
}

// Returns the days that reach each part, in order. It uses up `arriving`, which has each part's
// own.
fn spread(
  links: [Link],
  edit arriving: List<List<Period>>,
  edit budget: Budget,
) -> List<List<Period>> {
  part_count = arriving.size
  var outgoing = List<List<Link>>.filled(part_count, [])
  for link in links { outgoing[link.from].push(link) }

  // In this order a part is visited just once, unless links from different dates form a loop.
  used_in = graph.Graph.of(outgoing, (edges, own) => edges.add_all(own.map(link => Int(link.to))))
  order = used_in.postorder(List.filled_by(part_count, part => Int(part))).reversed()

  var reached = List<List<Period>>.filled(part_count, [])
  used_in.iterate_to_fixed_point(order, List.filled(part_count, true), part => {
    budget.spend(reached[part].size)
    periods = days.merge(reached[part] + replace(edit arriving[part], []))
    if periods == reached[part] { return false }

    for link in outgoing[part] {
      budget.spend(steps_per_period * periods.size)
      arriving[link.to].append(periods.filter_map(period => period.intersection(link.period)))
    }

    reached[part] = periods
    true
  })

  reached
}
