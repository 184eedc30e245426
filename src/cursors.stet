// A depth-first walk of the tree below or above a part, on one day. A cursor keeps the path to its
// latest row and not the tree, which may be of any size. A branch that's skipped is never read.
import ./days { Day }
import ./parts { PartName, Position, Quantity, Slot }
import ./refusal { Refusal }
import ./state { Direction, Line, Search, State }

// A search that reads this many lines is remembered. No two searches read the same line, so a
// cursor holds at most one for every hundred lines in the store.
const long_search = 100

// Whether more rows follow under this one. A `cycle`, which only a draft can have, isn't entered.
pub type Shape = branch | leaf | cycle

pub data Row {
  level: Size,
  position: Position,
  part: PartName,
  quantity: Quantity,
  extended: i128?,  // The quantities along the path multiplied together, or none if that overflows.
  shape: Shape,
}

// One part on the path, and the next of its lines to follow.
data Frame { part: PartName, extended: i128?, upcoming: Line?, is_repeat: Bool }

pub type Cursor {
  snapshot: Frozen<State>,  // No later commit reaches this, so a walk never shows half of one.
  direction: Direction,
  day: Day,
  path: List<Frame> = [],
  on_path: Set<PartName> = Set(),
  long_searches: Map<(PartName, Slot?), Search> = Map(),
}

pub data Start { direction: Direction, part: PartName, day: Day, count: Quantity }

pub fn Cursor.new(snapshot: Frozen<State>, start: Start) -> Cursor {
  snapshot.check_part(start.part)
  var cursor = Cursor { snapshot, direction: start.direction, day: start.day }
  _ = cursor.enter(start.part, i128(start.count))
  cursor
}

// Returns fewer rows than `count` only at the end of the tree.
pub fn Cursor.next_rows(edit self, count: Int) -> List<Row> {
  var rows = List<Row>()
  while rows.size < count and @next_row() is some(row) { rows.push(row) }
  rows
}

// Skips what's left under the latest row, or under its ancestor at this level.
pub fn Cursor.skip(edit self, level: Size?) {
  if @path.is_empty() { return }  // The walk is over.
  first = level else (@path.size - 1)
  if first >= @path.size { fail Refusal.bad("level") }
  for at in first..@path.size { @path[at].upcoming = none }
}

fn Cursor.next_row(edit self) -> Row? {
  while @path.last() is some(frame) and frame.upcoming is none { @leave() }
  if @path.is_empty() { return none }

  level = @path.size
  parent = @path[level - 1]
  line = parent.upcoming else panic("the finished parts have been left")
  @path[level - 1].upcoming = @next_line(parent.part, after: line.slot)

  part = line.far_end(@direction)
  quantity = line.usage.quantity
  extended = multiply(parent.extended, quantity)
  Row { level, position: line.slot.1, part, quantity, extended, shape: @enter(part, extended) }
}

// A part may be on thousands of paths, and have thousands of lines for other days to pass over.
fn Cursor.next_line(edit self, part: PartName, after: Slot?) -> Line? {
  if @long_searches.get((part, after)) is some(earlier) { return earlier.found }

  search = @snapshot.next_line(@direction, part, @day, after)
  if search.lines_read >= long_search { @long_searches[(part, after)] = search }
  search.found
}

fn multiply(above: i128?, quantity: Quantity) -> i128? { (try above).checked_mul(quantity) }

fn Cursor.enter(edit self, part: PartName, extended: i128?) -> Shape {
  is_repeat = not @on_path.add(part)
  upcoming = if is_repeat { none } else { @next_line(part, after: none) }
  @path.push(Frame { part, extended, upcoming, is_repeat })
  if is_repeat { :cycle } else if upcoming is none { :leaf } else { :branch }
}

fn Cursor.leave(edit self) {
  frame = @path.pop() else panic("there's a part to leave")
  if not frame.is_repeat { @on_path.swap_remove(frame.part) }
}
