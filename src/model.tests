// Compares the whole server with a plain model, which keeps a separate parts list for each day and
// walks every path. The model calls none of the server's code.
import server/scenarios { write_bytes }
import ./main as program

with scenarios

const part_count = 5
const product_count = 3  // The first parts are the products.
const day_count = 4

type Part = Int where 0 <= it < part_count
type Place = Int where 1 <= it <= 2
type Date = Int where 1 <= it <= day_count
type Count = Int where 2 <= it <= 3

data Held { part: Part, count: Count }
data Cell { assembly: Part, place: Place, date: Date }
data Model { cells: Map<Cell, Held> = Map() }

type Action =
  | set(assembly: Part, place: Place, held: Held)
  | nest(one: Part, place: Place, other: Held)  // A SET that tends to build deep, valid trees.
  | clear(assembly: Part, place: Place)
  | replace(outgoing: Part, incoming: Part)

data Edit { action: Action, one_end: Date, other_end: Date }

// What a commit has to find, cell by cell, and what it then leaves there.
type Expectation = cell(Cell, seen: Held?, wanted: Held?) | unused(Part, Date)

// ## The model

// A row of an expanded tree.
data Visit { level: Int, place: Place, part: Part, count: Count, extended: Int }

fn Model.put(edit self, cell: Cell, held: Held?) {
  if held is some(value) { @cells[cell] = value } else { @cells.swap_remove(cell) }
}

// Every path from a part, cut off at a length that only a cycle allows.
fn Model.walk(
  self,
  from: Part,
  date: Date,
  is_up: Bool,
  level: Int = 1,
  above: Int = 1,
) -> List<Visit> {
  var visits = List<Visit>()
  if level > part_count { return visits }
  for assembly in 0..part_count {
    for place in 1..=2 {
      held = @cells.get(Cell { assembly, place, date }) else continue
      (near, part) = if is_up { (held.part, Part(assembly)) } else { (Part(assembly), held.part) }
      if near != from { continue }
      visits.push(Visit { level, place, part, count: held.count, extended: above * held.count })
      visits.append(@walk(part, date, is_up, level + 1, above * held.count))
    }
  }

  visits
}

fn Model.contains(self, outer: Part, inner: Part, date: Date) -> Bool {
  @walk(outer, date, is_up: false).any(visit => visit.part == inner)
}

fn Model.tree_reply(self, from: Part, date: Date, is_up: Bool) -> Text {
  rows(@walk(from, date, is_up).map(visit => {
    shape = if @walk(visit.part, date, is_up).is_empty() { "leaf" } else { "branch" }
    "{visit.level} {visit.place} p{visit.part} {visit.count} {visit.extended} {shape}"
  }))
}

fn Model.totals_reply(self, from: Part, date: Date) -> Text {
  var totals = Map<Part, Int>()
  for visit in @walk(from, date, is_up: false) {
    totals.get_or_insert(visit.part, 0) += visit.extended
  }

  rows(totals.map((part, total) => "p{part} {total}").sorted())
}

// Lists each product with the first date that passes the test.
fn products_reply(is_affected: fn(Part, Date) -> Bool) -> Text {
  var found = List<Text>()
  for product in 0..product_count {
    for date in 1..=day_count {
      if not is_affected(product, date) { continue }
      found.push("p{product} {show(date)}")
      break
    }
  }

  rows(found)
}

// Returns none if the edit would run over a scheduled change.
fn Model.plan(self, action: Action, first: Date, last: Date) -> List<Expectation>? {
  var planned = List<Expectation>()
  for date in first..=last {
    if action is :replace(outgoing, incoming) {
      for cell, held in @cells {
        if cell.date != date or held.part != outgoing { continue }
        planned.push(:cell(cell, held, Held { part: incoming, count: held.count }))
      }

      planned.push(:unused(outgoing, date))
    } else {
      (assembly, place, wanted) = target(action)
      seen = @cells.get(Cell { assembly, place, date: first })
      if @cells.get(Cell { assembly, place, date }) != seen { return none }
      planned.push(:cell(Cell { assembly, place, date }, seen, wanted))
    }
  }

  planned
}

fn target(action: Action) -> (Part, Place, Held?) {
  match action {
    :set(assembly, place, held) => (assembly, place, held)
    :nest(one, place, other) if one != other.part =>
      (min(one, other.part), place, Held { ..other, part: max(one, other.part) })
    :nest(assembly, place, _) | :clear(assembly, place) => (assembly, place, none)
    :replace(_, _) => panic("a replacement has no single target")
  }
}

// Returns false if something isn't as expected.
fn Model.follow(edit self, expectations: [Expectation]) -> Bool {
  for expectation in expectations {
    match expectation {
      :cell(cell, seen, wanted) => {
        if @cells.get(cell) != seen { return false }
        @put(cell, wanted)
      }
      :unused(part, date) => if @cells.any(
        (cell, held) => cell.date == date and held.part == part
      ) {
        return false
      }
    }
  }

  true
}

// Returns how the reply has to begin.
fn Model.commit(edit self, expectations: [Expectation]) -> Text {
  var after = copy self
  if not after.follow(expectations) { return "ERR conflict" }
  for date in 1..=day_count {
    for part in 0..part_count {
      if after.contains(part, part, date) { return "ERR cycle {show(date)}" }
    }
  }

  // A product is affected if its expanded tree is any different.
  before = replace(edit self, after)
  products_reply(
    (product, date) => before.walk(product, date, is_up: false)
      != @walk(product, date, is_up: false)
  )
}

// ## The comparison

fn show(date: Date) -> Text { "2027-01-0{date}" }

fn rows(lines: [Text]) -> Text { (["OK {lines.size}"] + lines).join("\n") }

fn send(connection: Str, request: Str) -> Text {
  write_bytes(connection, "{request}\n", 10s).bytes().utf8_lossy().trim_end()
}

fn request_for(action: Action) -> Text {
  if action is :replace(outgoing, incoming) { return "REPLACE p{outgoing} p{incoming}" }
  match target(action) {
    (assembly, place, some(held)) => "SET p{assembly} {place} p{held.part} {held.count}"
    (assembly, place, none) => "CLEAR p{assembly} {place}"
  }
}

fn draft(engineer: Str, saved: Model, edits: [Edit]) -> List<Expectation> {
  var model = copy saved, expectations = List<Expectation>()
  expect send(engineer, "BEGIN {show(1)}") == "OK"
  for wanted in edits {
    if wanted.action is :replace(outgoing, incoming) and outgoing == incoming { continue }
    (first, last) = (min(wanted.one_end, wanted.other_end), max(wanted.one_end, wanted.other_end))
    reply = send(engineer, "DATES {show(first)} {show(last)}\n{request_for(wanted.action)}\nRESUME")
    planned = model.plan(wanted.action, first, last)
    expect reply.starts_with(if planned is none { "OK\nERR conflict" } else { "OK\nOK" })

    if planned is some(more) {
      is_followed = model.follow(more)
      expect is_followed
      expectations.extend(more)
    }
  }

  expectations
}

fn compare_reads(model: Model) {
  var requests = List<Text>(), replies = List<Text>(), cursor = 0
  for part in 0..part_count {
    requests.push("PRODUCTS p{part} {show(2)}")
    replies.push(
      products_reply(
        (product, date) => date >= 2 and (product == part or model.contains(product, part, date))
      )
    )

    for date in 1..=day_count {
      requests.push("TOTALS p{part} {show(date)}")
      replies.push(model.totals_reply(part, date))
      for verb in ["EXPAND", "USED"] {
        cursor += 1
        requests.push("{verb} p{part} {show(date)}\nNEXT {cursor}\nCLOSE {cursor}")
        replies.push("OK {cursor}\n{model.tree_reply(part, date, is_up: verb == "USED")}\nOK")
      }
    }
  }

  expect send("reader", requests.join("\n")) == replies.join("\n")
}

// In each round, two engineers draft their changes from the same state, and then both commit.
test "the server agrees with the model" (rounds: [([Edit; 3], [Edit; 2]); 5]) {
  set_time_limit(120s)
  scenarios.run(program.main, settings: ["--listen", "127.0.0.1:8090"], () => {
    for part in 0..part_count {
      kind = if part < product_count { "product" } else { "part" }
      expect send("reader", "ADD p{part} {kind}") == "OK"
    }

    var model = Model {}
    for (anns, bos) in rounds {
      drafts = [("ann", draft("ann", model, anns)), ("bo", draft("bo", model, bos))]
      for (engineer, expectations) in drafts {
        expected = model.commit(expectations)
        checked = send(engineer, "CHECK")
        expect send(engineer, "COMMIT") == checked
        if expected.starts_with("OK") {
          expect checked == expected
        } else {
          expect checked.starts_with(expected)
          expect send(engineer, "ABORT") == "OK"
        }
      }
    }

    compare_reads(model)
  })
}
