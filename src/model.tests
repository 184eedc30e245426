// Compares the whole server with a plain model, which keeps a separate parts list for each day and
// walks every path. The model calls none of the server's code.
import server/scenarios { write_bytes }
import ./main as program

with scenarios

const part_count = 5
const product_count = 3  // The first parts are the products.
const day_count = 4

type Part = Int where 0 <= it < part_count
type Place = Int where 1 <= it <= 2
type Date = Int where 1 <= it <= day_count
type Count = Int where 2 <= it <= 3

data Held { part: Part, count: Count }
data Cell { assembly: Part, place: Place, date: Date }
data Model { cells: Map<Cell, Held> = Map() }

type Action =
  | set(assembly: Part, place: Place, held: Held)
  | nest(one: Part, place: Place, other: Held)  // A SET that tends to build deep, valid trees.
  | clear(assembly: Part, place: Place)
  | replace(outgoing: Part, incoming: Part)

data Edit { action: Action, one_end: Date, other_end: Date }

// What a commit has to find, cell by cell, and what it then leaves there.
type Expectation = cell(Cell, seen: Held?, wanted: Held?) | unused(Cell, Part)

// ## The model

// A row of an expanded tree.
data Visit { level: Int, place: Place, part: Part, count: Count, extended: Int }

// Every cell of a period, by assembly, then by place and then by date.
fn cells_between(first: Date, last: Date) -> List<Cell> {
  var cells = List<Cell>()
  for assembly in 0..part_count {
    for place in 1..=2 {
      for date in first..=last { cells.push(Cell { assembly, place, date }) }
    }
  }

  cells
}

fn Model.put(edit self, cell: Cell, held: Held?) {
  if held is some(value) { @cells[cell] = value } else { @cells.swap_remove(cell) }
}

// Every path from a part, cut off at a length that only a cycle allows.
fn Model.walk(
  self,
  from: Part,
  date: Date,
  is_up: Bool,
  level: Int = 1,
  above: Int = 1,
) -> List<Visit> {
  var visits = List<Visit>()
  if level > part_count { return visits }
  for assembly in 0..part_count {
    for place in 1..=2 {
      held = @cells.get(Cell { assembly, place, date }) else continue
      (near, part) = if is_up { (held.part, Part(assembly)) } else { (Part(assembly), held.part) }
      if near != from { continue }
      visits.push(Visit { level, place, part, count: held.count, extended: above * held.count })
      visits.append(@walk(part, date, is_up, level + 1, above * held.count))
    }
  }

  visits
}

fn Model.contains(self, outer: Part, inner: Part, date: Date) -> Bool {
  @walk(outer, date, is_up: false).any(visit => visit.part == inner)
}

fn Model.tree_reply(self, from: Part, date: Date, is_up: Bool) -> Text {
  rows(@walk(from, date, is_up).map(visit => {
    shape = if @walk(visit.part, date, is_up).is_empty() { "leaf" } else { "branch" }
    "{visit.level} {visit.place} p{visit.part} {visit.count} {visit.extended} {shape}"
  }))
}

fn Model.totals_reply(self, from: Part, date: Date) -> Text {
  var totals = Map<Part, Int>()
  for visit in @walk(from, date, is_up: false) {
    totals.get_or_insert(visit.part, 0) += visit.extended
  }

  rows(totals.map((part, total) => "p{part} {total}").sorted())
}

// Lists each product with the first date that passes the test.
fn products_reply(is_affected: fn(Part, Date) -> Bool) -> Text {
  var found = List<Text>()
  for product in 0..product_count {
    for date in 1..=day_count {
      if not is_affected(product, date) { continue }
      found.push("p{product} {show(date)}")
      break
    }
  }

  rows(found)
}

// Has a row for each run of days on which a place holds the same thing.
fn lines_reply(filled: [(Cell, Held)]) -> Text {
  var lines = List<Text>(), first: Date? = none
  for at, (cell, held) in filled {
    since = first.take() else cell.date
    if cell.date < day_count
        and filled.get(at + 1) == (Cell { ..cell, date: cell.date + 1 }, held) {
      first = since
    } else {
      dates = "{show(since)} {show(cell.date)}"
      lines.push("p{cell.assembly} {cell.place} p{held.part} {held.count} {dates}")
    }
  }

  rows(lines)
}

fn displaced_reply(planned: [Expectation]) -> Text {
  lines_reply(planned.filter_map(expectation => {
    if expectation is :cell(cell, some(seen), _) { (cell, seen) } else { none }
  }))
}

// A SET or a CLEAR expects all of its days to hold what the first one does.
fn Model.plan(self, action: Action, first: Date, last: Date) -> List<Expectation> {
  cells = cells_between(first, last)
  if action is :replace(outgoing, incoming) {
    swaps = cells.filter_map(cell => {
      held = try @cells.get(cell)
      if held.part != outgoing { return none }
      Expectation.cell(cell, held, Held { ..held, part: incoming })
    })

    return swaps + cells.map(cell => Expectation.unused(cell, outgoing))
  }

  (assembly, place, wanted) = target(action)
  seen = @cells.get(Cell { assembly, place, date: first })
  own = cells.filter(cell => cell.assembly == assembly and cell.place == place)
  own.map(cell => Expectation.cell(cell, seen, wanted))
}

fn target(action: Action) -> (Part, Place, Held?) {
  match action {
    :set(assembly, place, held) => (assembly, place, held)
    :nest(one, place, other) if one != other.part =>
      (min(one, other.part), place, Held { ..other, part: max(one, other.part) })
    :nest(assembly, place, _) | :clear(assembly, place) => (assembly, place, none)
    :replace(_, _) => panic("a replacement has no single target")
  }
}

// Returns the first cell that isn't as expected, and then changes nothing.
fn Model.follow(edit self, expectations: [Expectation]) -> Cell? {
  var after = copy self
  for expectation in expectations {
    match expectation {
      :cell(cell, seen, wanted) => {
        if after.cells.get(cell) != seen { return cell }
        after.put(cell, wanted)
      }
      :unused(cell, part) => if after.cells.get(cell)?.part == part { return cell }
    }
  }

  self = after
  none
}

fn conflict_reply(cell: Cell) -> Text {
  "ERR conflict p{cell.assembly} {cell.place} {show(cell.date)}"
}

// A day may have several cycles, and the server may name any of them, starting from any part.
fn Model.is_cycle_reply(self, reply: Str, date: Date) -> Bool {
  ring = (reply.strip_prefix("ERR cycle {show(date)} ") else return false).split(' ').list()
  for at, name in ring {
    next = ring[(at + 1) % ring.size]
    contains_next = @cells.any((cell, held) => {
      cell.date == date and "p{cell.assembly}" == name and "p{held.part}" == next
    })

    if not contains_next or ring[..at].has(name) { return false }
  }

  true
}

// ## The comparison

fn show(date: Date) -> Text { "2027-01-0{date}" }

fn rows(lines: [Text]) -> Text { (["OK {lines.size}"] + lines).join("\n") }

fn send(connection: Str, request: Str) -> Text {
  write_bytes(connection, "{request}\n", 10s).bytes().utf8_lossy().trim_end()
}

fn request_for(action: Action) -> Text {
  if action is :replace(outgoing, incoming) { return "REPLACE p{outgoing} p{incoming}" }
  match target(action) {
    (assembly, place, some(held)) => "SET p{assembly} {place} p{held.part} {held.count}"
    (assembly, place, none) => "CLEAR p{assembly} {place}"
  }
}

fn draft(engineer: Str, saved: Model, edits: [Edit]) -> List<Expectation> {
  var model = copy saved, expectations = List<Expectation>()
  expect send(engineer, "BEGIN {show(1)}") == "OK"
  for wanted in edits {
    if wanted.action is :replace(outgoing, incoming) and outgoing == incoming { continue }
    (first, last) = (min(wanted.one_end, wanted.other_end), max(wanted.one_end, wanted.other_end))
    reply = send(engineer, "DATES {show(first)} {show(last)}\n{request_for(wanted.action)}\nRESUME")
    planned = model.plan(wanted.action, first, last)
    if model.follow(planned) is some(cell) {
      expect reply == "OK\n{conflict_reply(cell)}\nOK"
    } else {
      expect reply == "OK\n{displaced_reply(planned)}\nOK"
      expectations.extend(planned)
    }
  }

  expectations
}

fn commit(engineer: Str, edit saved: Model, expectations: [Expectation]) {
  reply = send(engineer, "CHECK")
  expect send(engineer, "COMMIT") == reply
  if not reply.starts_with("OK") { expect send(engineer, "ABORT") == "OK" }

  var after = copy saved
  if after.follow(expectations) is some(cell) {
    expect reply == conflict_reply(cell)
    return
  }

  for date in 1..=day_count {
    for part in 0..part_count {
      if not after.contains(part, part, date) { continue }
      expect after.is_cycle_reply(reply, date)
      return
    }
  }

  // A product is affected if its expanded tree is any different.
  expect reply == products_reply((product, date) => {
    saved.walk(product, date, is_up: false) != after.walk(product, date, is_up: false)
  })

  saved = after
}

fn compare_reads(model: Model) {
  var requests = List<Text>(), replies = List<Text>(), cursor = 0
  for part in 0..part_count {
    requests.push("PRODUCTS p{part} {show(2)}")
    replies.push(
      products_reply(
        (product, date) => date >= 2 and (product == part or model.contains(product, part, date))
      )
    )

    for date in 1..=day_count {
      requests.push("TOTALS p{part} {show(date)}")
      replies.push(model.totals_reply(part, date))
      for verb in ["EXPAND", "USED"] {
        cursor += 1
        requests.push("{verb} p{part} {show(date)}\nNEXT {cursor}\nCLOSE {cursor}")
        replies.push("OK {cursor}\n{model.tree_reply(part, date, is_up: verb == "USED")}\nOK")
      }
    }
  }

  expect send("reader", requests.join("\n")) == replies.join("\n")
}

// In each round, two engineers draft their changes from the same state, and then both commit.
test "the server agrees with the model" (rounds: [([Edit; 3], [Edit; 2]); 5]) {
  set_time_limit(120s)
  scenarios.run(program.main, settings: ["--listen", "127.0.0.1:8090"], () => {
    for part in 0..part_count {
      kind = if part < product_count { "product" } else { "part" }
      expect send("reader", "ADD p{part} {kind}") == "OK"
    }

    var model = Model {}
    for (anns, bos) in rounds {
      drafts = [("ann", draft("ann", model, anns)), ("bo", draft("bo", model, bos))]
      for (engineer, expectations) in drafts { commit(engineer, edit model, expectations) }
    }

    compare_reads(model)
  })
}
