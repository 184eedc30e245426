// A plain model of the saved data, which keeps a separate parts list for each day and walks every
// path. It calls none of the server's code, and sends it nothing.
import ../scenes/fixtures { rows }

pub const part_count = 5
pub const day_count = 5  // The last date stands for every day from then to the end of time.

pub type Part = Int where 0 <= it < part_count
pub type Place = Int where 1 <= it <= 2
pub type Date = Int where 1 <= it <= day_count
pub type Count = Int where 2 <= it <= 3

pub data Held { part: Part, count: Count }
pub data Cell { assembly: Part, place: Place, date: Date }

pub data Model {
  cells: Map<Cell, Held> = Map(),
  is_product: [Bool; part_count],
  records: Map<Label, Record> = Map(),
  removed: Set<Part> = Set(),
}

// A named change. `alterations` counts the commits that have altered it.
pub type Label = Int where 0 <= it < 5
pub data Swap { was: Held?, now: Held? }
pub data Record { swaps: Map<Cell, Swap>, is_cancelled: Bool = false, alterations: Int = 0 }

// ## Dates

pub fn show(date: Date) -> Text { "2027-01-0{date}" }

pub fn show_last(date: Date) -> Text {
  if date == day_count { "9999-12-31" } else { show(date) }
}

pub fn show_period(first: Date, last: Date) -> Text {
  if last == day_count { show(first) } else { "{show(first)} {show(last)}" }
}

// ## Parts

pub fn Model.kind(self, part: Part) -> Str {
  if @is_product[part] { "product" } else { "part" }
}

pub fn Model.change_kind(edit self, part: Part) { @is_product[part] = not @is_product[part] }

// It comes back as the other kind.
pub fn Model.add_again(edit self, part: Part) {
  @removed.swap_remove(part)
  @change_kind(part)
}

pub fn Model.parts_reply(self) -> Text {
  var listed = List<Text>()
  for part in 0..part_count {
    if not @removed.has(part) { listed.push("p{part} {@kind(part)}") }
  }

  rows(listed)
}

pub fn Model.cells_naming(self, part: Part) -> List<Cell> {
  @cells.filter_map((cell, held) => if cell.assembly == part or held.part == part {
    cell
  } else {
    none
  })
}

// Returns the reply to a REMOVE. A part is in use if a list names it, or would after a cancel.
pub fn Model.remove(edit self, part: Part) -> Text {
  if @removed.has(part) { return "ERR no_part p{part}" }
  if not @cells_naming(part).is_empty() { return "ERR in_use p{part}" }
  for _, record in @records {
    if record.is_cancelled { continue }
    var undone = copy self
    for cell, swap in record.swaps { undone.put(cell, swap.was) }
    if not undone.cells_naming(part).is_empty() { return "ERR in_use p{part}" }
  }

  @removed.add(part)
  "OK"
}

// ## Parts lists

// A row of an expanded tree.
pub data Visit { level: Int, place: Place, part: Part, count: Count, extended: Int, shape: Text }

// Every cell of a period, by assembly, then by place and then by date.
pub fn cells_between(first: Date, last: Date) -> List<Cell> {
  var cells = List<Cell>()
  for assembly in 0..part_count {
    for place in 1..=2 {
      for date in first..=last { cells.push(Cell { assembly, place, date }) }
    }
  }

  cells
}

pub fn Model.put(edit self, cell: Cell, held: Held?) {
  if held is some(value) { @cells[cell] = value } else { @cells.swap_remove(cell) }
}

// Every path from a part. One that comes back to a part that's on it stops there.
pub fn Model.walk(
  self,
  from: Part,
  date: Date,
  is_up: Bool,
  passed: [Part] = [],
  above: Int = 1,
) -> List<Visit> {
  path = passed + [from]
  var visits = List<Visit>()
  for cell in cells_between(date, date) {
    held = @cells.get(cell) else continue
    (near, part) = if is_up { (held.part, cell.assembly) } else { (cell.assembly, held.part) }
    if near != from { continue }

    extended = above * held.count
    under = if path.has(part) { List<Visit>() } else { @walk(part, date, is_up, path, extended) }
    shape = if path.has(part) { "cycle" } else if under.is_empty() { "leaf" } else { "branch" }
    visits.push(Visit {
      level: path.size,
      place: cell.place,
      part,
      count: held.count,
      extended,
      shape,
    })

    visits.append(under)
  }

  visits
}

pub fn Model.contains(self, outer: Part, inner: Part, date: Date) -> Bool {
  @walk(outer, date, is_up: false).any(visit => visit.part == inner)
}

pub fn Model.totals_reply(self, from: Part, date: Date) -> Text {
  var totals = Map<Part, Int>()
  for visit in @walk(from, date, is_up: false) {
    totals.get_or_insert(visit.part, 0) += visit.extended
  }

  rows(totals.map((part, total) => "p{part} {total}").sorted())
}

// Lists each product with the first date that passes the test.
pub fn Model.products_reply(self, is_affected: fn(Part, Date) -> Bool) -> Text {
  var found = List<Text>()
  for product in 0..part_count {
    for date in 1..=day_count {
      if not (@is_product[product] and is_affected(product, date)) { continue }
      found.push("p{product} {show(date)}")
      break
    }
  }

  rows(found)
}

pub fn Model.list_reply(self, assembly: Part, after_place: Int) -> Text {
  own = cells_between(1, day_count)
    .filter(cell => cell.assembly == assembly and cell.place > after_place)
  lines_reply(own.filter_map(cell => (cell, try @cells.get(cell))))
}

// Has a row for each run of days on which a place holds the same thing.
pub fn lines_reply(filled: [(Cell, Held)]) -> Text {
  var lines = List<Text>(), first: Date? = none
  for at, (cell, held) in filled {
    since = first.take() else cell.date
    if cell.date < day_count
        and filled.get(at + 1) == (Cell { ..cell, date: cell.date + 1 }, held) {
      first = since
    } else {
      dates = "{show(since)} {show_last(cell.date)}"
      lines.push("p{cell.assembly} {cell.place} p{held.part} {held.count} {dates}")
    }
  }

  rows(lines)
}

// A day may have several cycles, and the server may name any of them, starting from any part.
pub fn Model.is_cycle_reply(self, reply: Str, date: Date) -> Bool {
  ring = (reply.strip_prefix("ERR cycle {show(date)} ") else return false).split(' ').list()
  for at, name in ring {
    next = ring[(at + 1) % ring.size]
    contains_next = @cells.any((cell, held) => {
      cell.date == date and "p{cell.assembly}" == name and "p{held.part}" == next
    })

    if not contains_next or ring[..at].has(name) { return false }
  }

  true
}

// ## Records

pub fn net_swaps(before: Model, after: Model) -> Map<Cell, Swap> {
  var swaps = Map<Cell, Swap>()
  for cell in cells_between(1, day_count) {
    swap = Swap { was: before.cells.get(cell), now: after.cells.get(cell) }
    if swap.was != swap.now { swaps[cell] = swap }
  }

  swaps
}

// Has a row for each run of days with the same swap, unless `describe` leaves it out.
pub fn swaps_reply(swaps: Map<Cell, Swap>, describe: fn(Swap) -> Text?) -> Text {
  var lines = List<Text>()
  for cell in cells_between(1, day_count) {
    swap = swaps.get(cell) else continue
    if cell.date > 1 and swaps.get(Cell { ..cell, date: cell.date - 1 }) == swap { continue }
    var last = cell.date
    while last < day_count and swaps.get(Cell { ..cell, date: last + 1 }) == swap { last += 1 }
    words = describe(swap) else continue
    lines.push("p{cell.assembly} {cell.place} {words} {show(cell.date)} {show_last(last)}")
  }

  rows(lines)
}

pub fn show_held(held: Held?) -> Text { held.map(it => "p{it.part} {it.count}") else "- 0" }

pub fn show_reply(swaps: Map<Cell, Swap>) -> Text {
  swaps_reply(swaps, swap => "{show_held(swap.was)} {show_held(swap.now)}")
}

pub fn Model.changes_reply(self) -> Text {
  listed = @records.map((label, record) => {
    status = if record.is_cancelled { "cancelled" } else { "active" }
    "c{label} {show(record.first_date())} {status}"
  })

  rows(listed.sorted())
}

fn Record.first_date(self) -> Date {
  @swaps.map((cell, _) => cell.date).min() else panic("a record is never empty")
}

// Cancels or moves the record, and returns the swaps that this takes.
pub fn Record.revise(edit self, to: Date?) -> Map<Cell, Swap> {
  first = @first_date()
  var made = Map<Cell, Swap>()
  for cell, swap in copy @swaps {
    if cell.date < (to else day_count + 1) {
      made[cell] = Swap { was: swap.now, now: swap.was }
      if to is not none { @swaps.swap_remove(cell) }
    } else if to is some(earlier) and cell.date == first {
      for date in earlier..first {
        made[Cell { ..cell, date }] = swap
        @swaps[Cell { ..cell, date }] = swap
      }
    }
  }

  @is_cancelled = to is none
  made
}

// ## Cursors

// What a client does with a cursor. A skip with no level is under the latest row.
pub type Level = Int where 0 <= it <= 3
pub type CursorStep = next_one | next(Count) | skip(Level?) | mistype

// A request, and the reply that it has to get.
pub type Exchange = (Text, Text)

fn tree_reply(visits: [Visit]) -> Text {
  rows(visits.map(visit => {
    "{visit.level} {visit.place} p{visit.part} {visit.count} {visit.extended} {visit.shape}"
  }))
}

// Takes these steps with a new cursor on the tree, and then reads the rest and closes it.
pub fn browse(cursor: Int, tree: [Visit], steps: [CursorStep]) -> List<Exchange> {
  var exchanges = List<Exchange>(), at = 0, latest_level = 0, is_over = false
  for step in steps {
    if step is :mistype {
      exchanges.push(("NXET {cursor}", "ERR unknown"))
    } else if step is :skip(level) {
      under = level else latest_level
      request = if level is none { "SKIP {cursor}" } else { "SKIP {cursor} {under}" }
      is_valid = under <= latest_level or is_over
      exchanges.push((request, if is_valid { "OK" } else { "ERR bad level" }))
      while is_valid and at < tree.size and tree[at].level > under { at += 1 }
    } else {
      count = if step is :next(more) { Int(more) } else { 1 }
      page = tree[at..].first_items(count)
      exchanges.push(("NEXT {cursor} {count}", tree_reply(page)))
      at += page.size
      latest_level = page.last()?.level else latest_level
      is_over = page.size < count
    }
  }

  exchanges + [("NEXT {cursor} 1000", tree_reply(tree[at..])), ("CLOSE {cursor}", "OK")]
}
