import ./days { Period }

fn link(from: Size, to: Size, quantity: Quantity) -> Link {
  Link { from, to, quantity, period: Period { first: 0, last: 0 } }
}

// Each level is used in two positions of the level above it.
fn doubling(levels: Size) -> List<Link> {
  List.filled_by(2 * levels, at => link(at / 2, at / 2 + 1, 1))
}

test "a part that's used at two levels is counted at both" {
  links = [link(0, 1, 5), link(1, 3, 7), link(0, 2, 2), link(2, 1, 4)]
  expect add_up(links, 4, 10) == [10, 130, 20, 910]
}

test "a total is exact with 2^126 paths, and is refused if it doesn't fit" {
  expect add_up(doubling(126), 127, 1)?.last() == i128.max_value() / 2 + 1
  expect add_up(doubling(127), 128, 1) is none
  expect add_up(List.filled_by(5, at => link(at, at + 1, 1_000_000_000)), 6, 1) is none
}
