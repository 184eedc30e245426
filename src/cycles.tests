type Node = Int where 0 <= it < 5
type EarlyDay = Int where 0 <= it < 6

fn link(from: Size, to: Size, first: Day, last: Day) -> Link {
  Link { from, to, quantity: 1, period: Period { first, last } }
}

// Among five parts, only a cycle allows a path of five links.
fn has_long_path(links: [Link]) -> Bool {
  var ends = links.map(each => each.from)
  for _ in 0..5 {
    ends = links.filter(each => ends.has(each.from)).map(each => each.to)
  }

  not ends.is_empty()
}

test "the search agrees with trying every day" (drawn: List<(Node, Node, EarlyDay, EarlyDay)>) {
  var links = List<Link>()
  for (from, to, a, b) in drawn {
    links.push(link(from, to, min(a, b), max(a, b)))
    by_day = List.filled_by(5, day => links.filter(each => day > 0 and each.period.has(day)))

    var budget = Budget()
    found = find(links, Period { first: 1, last: 4 }, edit budget)
    expect found?.day == by_day.find_where(in_effect => has_long_path(in_effect))

    cycle = found else continue
    for at, part in cycle.parts {
      next = cycle.parts[(at + 1) % cycle.parts.size]
      expect by_day[cycle.day].any(each => each.from == part and each.to == next)
    }

    _ = links.pop()  // A commit would be refused, so later links get a chance to close a cycle.
  }
}

test "a search that runs out of budget is refused, and doesn't report that all is well" {
  // Two parts take turns to contain each other.
  links = List.filled_by(100, day => link(day % 2, 1 - day % 2, day, day))
  var ample = Budget(), scant = Budget(200)
  expect find(links, Period { first: 0, last: 99 }, edit ample) is none
  expect find(links, Period { first: 0, last: 99 }, edit scant) fails :too_complex
}
