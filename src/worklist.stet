// The parts that are due for a visit. It sweeps through them in one order, again and again, and
// spends no time on those that aren't due, since there may be as many sweeps as parts.

// When a part is visited: (sweep, its place in the order).
type Turn = (Int, Size)

pub type Worklist {
  order: List<u32>,
  places: List<Size>,  // Where each part is in the order.
  is_due: List<Bool>,
  turns: Heap<Turn>,
  latest: Turn = (0, 0),
}

// The order has each part's number once. All of them begin as due.
pub fn Worklist.new(take order: List<u32>) -> Worklist {
  var places = List<Size>.filled(order.size, 0), turns = Heap<Turn>()
  for place, part in order {
    places[part] = place
    turns.push((0, place), is_sooner)
  }

  Worklist { is_due: List.filled(order.size, true), order, places, turns }
}

pub fn Worklist.next(edit self) -> Size? {
  @latest = try @turns.pop(is_sooner)
  part = Size(@order[@latest.1])
  @is_due[part] = false
  part
}

pub fn Worklist.add(edit self, part: Size) {
  if @is_due[part] { return }
  @is_due[part] = true

  (sweep, passed) = @latest
  place = @places[part]
  @turns.push((if place > passed { sweep } else { sweep + 1 }, place), is_sooner)
}

fn is_sooner(one: Turn, other: Turn) -> Bool { one < other }

test "a part that's due gets one visit, when a sweep next comes to it" {
  var due = Worklist([2, 0, 1]), visited = List<Size>()
  added: List<List<Size>> = [[2, 1], [], [2], [2, 1, 0]]
  while due.next() is some(part) {
    for more in (added.get(visited.size) else []) { due.add(more) }
    visited.push(part)
  }

  expect visited == [2, 0, 1, 2, 0, 1, 2]
}
