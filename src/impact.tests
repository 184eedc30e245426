type Node = Int where 0 <= it < 4
type EarlyDay = Int where 0 <= it < 8

fn between(a: Day, b: Day) -> Period { Period { first: min(a, b), last: max(a, b) } }

test "spreading periods agrees with following the links on each day" (
  drawn: List<(Node, Node, EarlyDay, EarlyDay)>,
  sources: List<(Node, EarlyDay, EarlyDay)>,
) {
  links = drawn.map(((from, to, a, b)) => Link { from, to, quantity: 1, period: between(a, b) })
  var starts = List<List<Period>>.filled(4, []), budget = Budget()
  for (part, a, b) in sources { starts[part].push(between(a, b)) }
  reached = spread(links, edit starts, edit budget)

  for day in 0..8 {
    var is_reached = [false; 4]
    for (part, a, b) in sources {
      if between(a, b).has(day) { is_reached[part] = true }
    }

    for _ in 0..4 {
      for link in links {
        if is_reached[link.from] and link.period.has(day) { is_reached[link.to] = true }
      }
    }

    expect reached.map(periods => periods.any(period => period.has(day))) == is_reached[..]
  }
}
