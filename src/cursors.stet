// A depth-first walk of the tree below or above a part, on one day. A cursor keeps the path to its
// latest row and not the tree, which may be of any size. A branch that's skipped is never read.
import ./days { Day, Period }
import ./parts { PartName, Position, Quantity, Slot }
import ./refusal { Refusal }
import ./state { Direction, Line, Search, State }

// A search that reads this many lines is remembered. No two searches read the same line, so a
// cursor holds at most one for every hundred lines in the store.
const long_search = 100

// Each cursor copies a snapshot's edited positions. Past this many, it's cheaper to freeze again.
const most_edited = 200

// A frozen version of the parts lists, and the positions that a draft has edited since. Freezing a
// draft copies all of its edits, which is too slow to do for every cursor.
pub type Snapshot { state: Frozen<State>, edited: Set<Slot> = Set() }

pub fn Snapshot.new(state: Frozen<State>) -> Snapshot { Snapshot { state } }

pub fn Snapshot.note_edit(edit self, slot: Slot) { @edited.add(slot) }

pub fn Snapshot.is_far_behind(self) -> Bool { @edited.size > most_edited }

// Whether more rows follow under this one. A `cycle`, which only a draft can have, isn't entered.
pub type Shape = branch | leaf | cycle

pub data Row {
  level: Size,
  position: Position,
  part: PartName,
  quantity: Quantity,
  extended: i128?,  // The quantities along the path multiplied together, or none if that overflows.
  shape: Shape,
}

// One part on the path, and which of its lines are still to follow.
data Frame {
  part: PartName,
  extended: i128?,
  upcoming: Line?,    // The next one in a position that isn't edited.
  edited_left: Size,  // How many of its edited lines are left.
  is_repeat: Bool,
}

fn Frame.is_finished(self) -> Bool { @upcoming is none and @edited_left == 0 }

pub type Cursor {
  // No later edit or commit reaches these, so a walk never shows half of one. The lines in the
  // snapshot's edited positions are kept by the part that they lead on from, last first.
  snapshot: Snapshot,
  edited_lines: Map<PartName, List<Line>>,

  direction: Direction,
  day: Day,
  path: List<Frame> = [],
  on_path: Set<PartName> = Set(),
  long_searches: Map<(PartName, Slot?), Search> = Map(),
}

pub data Start { direction: Direction, part: PartName, day: Day, count: Quantity }

// Walks `state` as it is now. Its parts lists may differ from the snapshot's only where noted.
pub fn Cursor.new(state: State, snapshot: Snapshot, start: Start) -> Cursor {
  Start { direction, day, .. } = start
  state.check_part(start.part)

  var edited_lines = Map<PartName, List<Line>>()
  for slot in snapshot.edited.keys().sorted().reversed() {
    usage = state.schedule(slot).on(day) else continue
    from = if direction is :down { slot.0 } else { usage.part }
    edited_lines.get_or_insert(from, []).push(Line { slot, period: Period.only(day), usage })
  }

  var cursor = Cursor { snapshot, edited_lines, direction, day }
  _ = cursor.enter(start.part, i128(start.count))
  cursor
}

// Returns fewer rows than `count` only at the end of the tree.
pub fn Cursor.next_rows(edit self, count: Int) -> List<Row> {
  var rows = List<Row>()
  while rows.size < count and @next_row() is some(row) { rows.push(row) }
  rows
}

// Skips what's left under the latest row, or under its ancestor at this level.
pub fn Cursor.skip(edit self, level: Size?) {
  if @path.is_empty() { return }  // The walk is over.
  first = level else (@path.size - 1)
  if first >= @path.size { fail Refusal.bad("level") }
  for at in first..@path.size {
    @path[at].upcoming = none
    @path[at].edited_left = 0
  }
}

fn Cursor.next_row(edit self) -> Row? {
  while @path.last() is some(frame) and frame.is_finished() { @leave() }
  if @path.is_empty() { return none }

  level = @path.size
  line = @take_line(level - 1)
  part = line.far_end(@direction)
  quantity = line.usage.quantity
  extended = multiply(@path[level - 1].extended, quantity)
  Row { level, position: line.slot.1, part, quantity, extended, shape: @enter(part, extended) }
}

// Moves a part on the path past its next line, whether that's edited or not.
fn Cursor.take_line(edit self, at: Size) -> Line {
  Frame { part, upcoming, edited_left, .. } = @path[at]
  if @edited_lines.get(part)?.get(edited_left - 1) is some(edited)
      and (upcoming is not some(other) or edited.slot < other.slot) {
    @path[at].edited_left -= 1
    return edited
  }

  line = upcoming else panic("the finished parts have been left")
  @path[at].upcoming = @next_line(part, after: line.slot)
  line
}

// The next line in a position that isn't edited. A part may be on thousands of paths, and have
// thousands of lines for other days to pass over.
fn Cursor.next_line(edit self, part: PartName, after: Slot?) -> Line? {
  if @long_searches.get((part, after)) is some(earlier) { return earlier.found }

  var search = @snapshot.state.next_line(@direction, part, @day, after)
  while search.found is some(line) and @snapshot.edited.has(line.slot) {
    further = @snapshot.state.next_line(@direction, part, @day, line.slot)
    search = Search { ..further, lines_read: search.lines_read + further.lines_read }
  }

  if search.lines_read >= long_search { @long_searches[(part, after)] = search }
  search.found
}

fn multiply(above: i128?, quantity: Quantity) -> i128? { (try above).checked_mul(quantity) }

fn Cursor.enter(edit self, part: PartName, extended: i128?) -> Shape {
  is_repeat = not @on_path.add(part)
  upcoming = if is_repeat { none } else { @next_line(part, after: none) }
  edited_left = if is_repeat { 0 } else { @edited_lines.get(part)?.size else 0 }
  frame = Frame { part, extended, upcoming, edited_left, is_repeat }
  is_leaf = frame.is_finished()
  @path.push(frame)
  if is_repeat { :cycle } else if is_leaf { :leaf } else { :branch }
}

fn Cursor.leave(edit self) {
  frame = @path.pop() else panic("there's a part to leave")
  if not frame.is_repeat { @on_path.swap_remove(frame.part) }
}
