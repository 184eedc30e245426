// Compares the whole server with a plain model, which keeps a separate parts list for each day and
// walks every path. The model calls none of the server's code.
import server/scenarios { close, power_loss, start }
import ./scenes/fixtures { rows, send, with_server }

with scenarios

const part_count = 5
const day_count = 5  // The last date stands for every day from then to the end of time.

type Part = Int where 0 <= it < part_count
type Place = Int where 1 <= it <= 2
type Date = Int where 1 <= it <= day_count
type Count = Int where 2 <= it <= 3

data Held { part: Part, count: Count }
data Cell { assembly: Part, place: Place, date: Date }

data Model {
  cells: Map<Cell, Held> = Map(),
  is_product: [Bool; part_count],
  records: Map<Label, Record> = Map(),
  removed: Set<Part> = Set(),
}

// A named change. `alterations` counts the commits that have altered it.
type Label = Int where 0 <= it < 5
data Swap { was: Held?, now: Held? }
data Record { swaps: Map<Cell, Swap>, is_cancelled: Bool = false, alterations: Int = 0 }

type Action =
  | set(assembly: Part, place: Place, held: Held)
  | nest(one: Part, place: Place, other: Held)  // A SET that tends to build deep, valid trees.
  | clear(assembly: Part, place: Place)
  | replace(outgoing: Part, incoming: Part)

// A line that's always refused. If it may have been a part of the change, it holds up the commit.
table Slip     | request: Str         | reply: Str       | holds_up: Bool {
  typo         | "STE p0 1 p1 2"      | "ERR unknown"    | true
  taken_name   | "ADD p4 part"        | "ERR exists p4"  | true
  bad_add      | "ADD p9 round"       | "ERR bad kind"   | true
  bad_mark     | "MARK p9 part"       | "ERR no_part p9" | true
  remove       | "REMOVE p4"          | "ERR in_session" | true
  bad_dates    | "DATES soon"         | "ERR bad date"   | true
  second_begin | "BEGIN 2027-01-02"   | "ERR in_session" | true
  bad_read     | "LINES p9"           | "ERR no_part p9" | false
  bad_open     | "USED p9 2027-01-01" | "ERR no_part p9" | false
  bad_move     | "NEXT 0"             | "ERR no_cursor"  | false
}

// An edit may be followed by a slip, and then by a RESUME.
data Edit { action: Action, one_end: Date, other_end: Date, slip: Slip?, resumes: Bool }

// A cursor's moves. A skip with no level is under the latest row.
type Level = Int where 0 <= it <= 3
type Move = next_one | next(Count) | skip(Level?) | mistype

// Two engineers draft their changes from the same state. A part may then change its kind, and they
// both commit.
data Round { anns: [Edit; 4], bos: [Edit; 2], marked: Part?, moves: [Move; 5] }

// A CANCEL, or with a date a MOVE. `choice` picks one of the records, so it's seldom `no_change`.
data Revision { choice: Label, date: Date? }

// A session that's mostly about making a record, or about revising them.
type Job =
  | author(label: Label, edits: [Edit; 3], last: Revision?)
  | revise(first: [Revision; 2], between: Edit?, last: Revision?, label: Label?)

// A request, and the reply that it has to get.
type Exchange = (Text, Text)

// While two engineers have drafts, a part is taken off every list, perhaps by a named change. Some
// parts are then removed, and one may be added again before they commit.
data Tidying { jobs: (Job, Job), wiped: Part, label: Label?, removed: [Part; 3], added: Part? }

// What may happen while two engineers have drafts. An `engineer` of none is outside both sessions.
type Engineer = Int where 0 <= it < 2

type Event =
  | act(Engineer, Action, one_end: Date, other_end: Date)
  | revise(Engineer, Revision)
  | remove(Part)
  | add(Part, engineer: Engineer?)
  | remove_and_add(Part, engineer: Engineer?)
  | mark(Part)

// What a commit has to find, cell by cell, and what it then leaves there.
type Expectation = cell(Cell, seen: Held?, wanted: Held?) | unused(Cell, Part)

// ## The model

// A row of an expanded tree.
data Visit { level: Int, place: Place, part: Part, count: Count, extended: Int, shape: Text }

// Every cell of a period, by assembly, then by place and then by date.
fn cells_between(first: Date, last: Date) -> List<Cell> {
  var cells = List<Cell>()
  for assembly in 0..part_count {
    for place in 1..=2 {
      for date in first..=last { cells.push(Cell { assembly, place, date }) }
    }
  }

  cells
}

fn Model.put(edit self, cell: Cell, held: Held?) {
  if held is some(value) { @cells[cell] = value } else { @cells.swap_remove(cell) }
}

// Every path from a part. One that comes back to a part that's on it stops there.
fn Model.walk(
  self,
  from: Part,
  date: Date,
  is_up: Bool,
  passed: [Part] = [],
  above: Int = 1,
) -> List<Visit> {
  path = passed + [from]
  var visits = List<Visit>()
  for cell in cells_between(date, date) {
    held = @cells.get(cell) else continue
    (near, part) = if is_up { (held.part, cell.assembly) } else { (cell.assembly, held.part) }
    if near != from { continue }

    extended = above * held.count
    under = if path.has(part) { List<Visit>() } else { @walk(part, date, is_up, path, extended) }
    shape = if path.has(part) { "cycle" } else if under.is_empty() { "leaf" } else { "branch" }
    visits.push(Visit {
      level: path.size,
      place: cell.place,
      part,
      count: held.count,
      extended,
      shape,
    })

    visits.append(under)
  }

  visits
}

fn Model.contains(self, outer: Part, inner: Part, date: Date) -> Bool {
  @walk(outer, date, is_up: false).any(visit => visit.part == inner)
}

fn tree_reply(visits: [Visit]) -> Text {
  rows(visits.map(visit => {
    "{visit.level} {visit.place} p{visit.part} {visit.count} {visit.extended} {visit.shape}"
  }))
}

// Makes these moves with a new cursor on the tree, and then reads the rest and closes it.
fn browse(cursor: Int, tree: [Visit], moves: [Move]) -> List<Exchange> {
  var exchanges = List<Exchange>(), at = 0, latest_level = 0, is_over = false
  for move in moves {
    if move is :mistype {
      exchanges.push(("NXET {cursor}", "ERR unknown"))
    } else if move is :skip(level) {
      under = level else latest_level
      request = if level is none { "SKIP {cursor}" } else { "SKIP {cursor} {under}" }
      is_valid = under <= latest_level or is_over
      exchanges.push((request, if is_valid { "OK" } else { "ERR bad level" }))
      while is_valid and at < tree.size and tree[at].level > under { at += 1 }
    } else {
      count = if move is :next(more) { Int(more) } else { 1 }
      page = tree[at..].first_items(count)
      exchanges.push(("NEXT {cursor} {count}", tree_reply(page)))
      at += page.size
      latest_level = page.last()?.level else latest_level
      is_over = page.size < count
    }
  }

  exchanges + [("NEXT {cursor} 1000", tree_reply(tree[at..])), ("CLOSE {cursor}", "OK")]
}

fn Model.totals_reply(self, from: Part, date: Date) -> Text {
  var totals = Map<Part, Int>()
  for visit in @walk(from, date, is_up: false) {
    totals.get_or_insert(visit.part, 0) += visit.extended
  }

  rows(totals.map((part, total) => "p{part} {total}").sorted())
}

// Lists each product with the first date that passes the test.
fn Model.products_reply(self, is_affected: fn(Part, Date) -> Bool) -> Text {
  var found = List<Text>()
  for product in 0..part_count {
    for date in 1..=day_count {
      if not (@is_product[product] and is_affected(product, date)) { continue }
      found.push("p{product} {show(date)}")
      break
    }
  }

  rows(found)
}

// Has a row for each run of days on which a place holds the same thing.
fn lines_reply(filled: [(Cell, Held)]) -> Text {
  var lines = List<Text>(), first: Date? = none
  for at, (cell, held) in filled {
    since = first.take() else cell.date
    if cell.date < day_count
        and filled.get(at + 1) == (Cell { ..cell, date: cell.date + 1 }, held) {
      first = since
    } else {
      dates = "{show(since)} {show_last(cell.date)}"
      lines.push("p{cell.assembly} {cell.place} p{held.part} {held.count} {dates}")
    }
  }

  rows(lines)
}

fn displaced_reply(planned: [Expectation]) -> Text {
  lines_reply(planned.filter_map(expectation => {
    if expectation is :cell(cell, some(seen), _) { (cell, seen) } else { none }
  }))
}

// A SET or a CLEAR expects all of its days to hold what the first one does.
fn Model.plan(self, action: Action, first: Date, last: Date) -> List<Expectation> {
  cells = cells_between(first, last)
  if action is :replace(outgoing, incoming) {
    swaps = cells.filter_map(cell => {
      held = try @cells.get(cell)
      if held.part != outgoing { return none }
      Expectation.cell(cell, held, Held { ..held, part: incoming })
    })

    return swaps + cells.map(cell => Expectation.unused(cell, outgoing))
  }

  (assembly, place, wanted) = target(action)
  seen = @cells.get(Cell { assembly, place, date: first })
  own = cells.filter(cell => cell.assembly == assembly and cell.place == place)
  own.map(cell => Expectation.cell(cell, seen, wanted))
}

fn target(action: Action) -> (Part, Place, Held?) {
  match action {
    :set(assembly, place, held) => (assembly, place, held)
    :nest(one, place, other) if one != other.part =>
      (min(one, other.part), place, Held { ..other, part: max(one, other.part) })
    :nest(assembly, place, _) | :clear(assembly, place) => (assembly, place, none)
    :replace(_, _) => panic("a replacement has no single target")
  }
}

// Returns the refusal for the first cell that isn't as expected, and then changes nothing.
fn Model.follow(edit self, expectations: [Expectation], lost: Map<Part, Int> = Map()) -> Text? {
  var after = copy self
  for at, expectation in expectations {
    match expectation {
      :cell(cell, seen, wanted) => {
        for needed in [some(cell.assembly), wanted?.part] {
          part = needed else continue
          if @removed.has(part) { return "ERR no_part p{part}" }
          if at < (lost.get(part) else 0) { return "ERR removed p{part}" }
        }

        if after.cells.get(cell) != seen { return conflict_reply(cell) }
        after.put(cell, wanted)
      }
      :unused(cell, part) => if after.cells.get(cell)?.part == part { return conflict_reply(cell) }
    }
  }

  self = after
  none
}

// A REPLACE is refused if either of its parts is missing, even if it would change no line.
fn Model.missing_for(self, action: Action) -> Text? {
  :replace(outgoing, incoming) = action else return none
  "ERR no_part p{try [outgoing, incoming].first_where(part => @removed.has(part))}"
}

fn conflict_reply(cell: Cell) -> Text {
  "ERR conflict p{cell.assembly} {cell.place} {show(cell.date)}"
}

// A day may have several cycles, and the server may name any of them, starting from any part.
fn Model.is_cycle_reply(self, reply: Str, date: Date) -> Bool {
  ring = (reply.strip_prefix("ERR cycle {show(date)} ") else return false).split(' ').list()
  for at, name in ring {
    next = ring[(at + 1) % ring.size]
    contains_next = @cells.any((cell, held) => {
      cell.date == date and "p{cell.assembly}" == name and "p{held.part}" == next
    })

    if not contains_next or ring[..at].has(name) { return false }
  }

  true
}

// ## The model of records

fn net_swaps(before: Model, after: Model) -> Map<Cell, Swap> {
  var swaps = Map<Cell, Swap>()
  for cell in cells_between(1, day_count) {
    swap = Swap { was: before.cells.get(cell), now: after.cells.get(cell) }
    if swap.was != swap.now { swaps[cell] = swap }
  }

  swaps
}

// Has a row for each run of days with the same swap, unless `describe` leaves it out.
fn swaps_reply(swaps: Map<Cell, Swap>, describe: fn(Swap) -> Text?) -> Text {
  var lines = List<Text>()
  for cell in cells_between(1, day_count) {
    swap = swaps.get(cell) else continue
    if cell.date > 1 and swaps.get(Cell { ..cell, date: cell.date - 1 }) == swap { continue }
    var last = cell.date
    while last < day_count and swaps.get(Cell { ..cell, date: last + 1 }) == swap { last += 1 }
    words = describe(swap) else continue
    lines.push("p{cell.assembly} {cell.place} {words} {show(cell.date)} {show_last(last)}")
  }

  rows(lines)
}

fn show_held(held: Held?) -> Text { held.map(it => "p{it.part} {it.count}") else "- 0" }

fn show_reply(swaps: Map<Cell, Swap>) -> Text {
  swaps_reply(swaps, swap => "{show_held(swap.was)} {show_held(swap.now)}")
}

fn Record.first_date(self) -> Date {
  @swaps.map((cell, _) => cell.date).min() else panic("a record is never empty")
}

// Cancels or moves the record, and returns the swaps that this takes.
fn Record.revise(edit self, to: Date?) -> Map<Cell, Swap> {
  first = @first_date()
  var made = Map<Cell, Swap>()
  for cell, swap in copy @swaps {
    if cell.date < (to else day_count + 1) {
      made[cell] = Swap { was: swap.now, now: swap.was }
      if to is not none { @swaps.swap_remove(cell) }
    } else if to is some(earlier) and cell.date == first {
      for date in earlier..first {
        made[Cell { ..cell, date }] = swap
        @swaps[Cell { ..cell, date }] = swap
      }
    }
  }

  @is_cancelled = to is none
  made
}

// ## The comparison

fn show(date: Date) -> Text { "2027-01-0{date}" }

fn show_last(date: Date) -> Text {
  if date == day_count { "9999-12-31" } else { show(date) }
}

fn show_period(first: Date, last: Date) -> Text {
  if last == day_count { show(first) } else { "{show(first)} {show(last)}" }
}

fn Model.kind(self, part: Part) -> Str {
  if @is_product[part] { "product" } else { "part" }
}

fn request_for(action: Action) -> Text {
  if action is :replace(outgoing, incoming) { return "REPLACE p{outgoing} p{incoming}" }
  match target(action) {
    (assembly, place, some(held)) => "SET p{assembly} {place} p{held.part} {held.count}"
    (assembly, place, none) => "CLEAR p{assembly} {place}"
  }
}

// The data as a session shows it, what its commit has to find, and whether that has to wait for a
// RESUME.
data Draft {
  model: Model,
  expectations: List<Expectation> = [],
  is_held_up: Bool = false,
  label: Label? = none,
  revised: List<Label> = [],

  // The parts that were removed, and that this session hasn't added back. Each has the number of
  // expectations that were drafted before it went.
  lost: Map<Part, Int> = Map(),
}

fn draft(engineer: Str, saved: Model, edits: [Edit]) -> Draft {
  var drafted = Draft { model: saved }
  expect send(engineer, "BEGIN {show(1)}") == "OK"
  for wanted in edits { drafted.make_edit(engineer, wanted) }
  drafted
}

fn Draft.make_edit(edit self, engineer: Str, wanted: Edit) {
  if wanted.action is :replace(outgoing, incoming) and outgoing == incoming { return }
  (first, last) = (min(wanted.one_end, wanted.other_end), max(wanted.one_end, wanted.other_end))
  reply = send(engineer, "DATES {show_period(first, last)}\n{request_for(wanted.action)}")
  planned = @model.plan(wanted.action, first, last)
  if (@model.missing_for(wanted.action) else @model.follow(planned)) is some(refusal) {
    expect reply == "OK\n{refusal}"
    @is_held_up = true
  } else {
    expect reply == "OK\n{displaced_reply(planned)}"
    @expectations.extend(planned)
  }

  if wanted.slip is some(slip) {
    expect send(engineer, slip.request) == slip.reply
    if slip.holds_up { @is_held_up = true }
  }

  if wanted.resumes {
    expect send(engineer, "RESUME") == "OK"
    @is_held_up = false
  }
}

// Returns the reply to a NAME.
fn Draft.name(edit self, label: Label) -> Text {
  if not @revised.is_empty() { return "ERR mixed" }
  if @model.records.has(label) { return "ERR exists c{label}" }
  @label = label
  "OK"
}

// Returns the reply to a CANCEL or a MOVE.
fn Draft.revise(edit self, label: Label, to: Date?) -> Text {
  if @label is not none { return "ERR mixed" }
  var record = copy (@model.records.get(label) else return "ERR no_change c{label}")
  if record.is_cancelled { return "ERR cancelled c{label}" }
  made = record.revise(to)
  if record.swaps.is_empty() { return "ERR bad date" }

  planned = cells_between(1, day_count).filter_map(cell => {
    swap = try made.get(cell)
    Expectation.cell(cell, swap.was, swap.now)
  })

  if @model.follow(planned) is some(refusal) { return refusal }
  @expectations.extend(planned)
  @model.records[label] = record
  @revised.push(label)
  swaps_reply(made, swap => show_held(try swap.was))
}

fn Draft.expect_reply(edit self, engineer: Str, request: Str, reply: Str) {
  expect send(engineer, request) == reply
  if reply.starts_with("ERR") { @is_held_up = true }
}

fn Draft.send_name(edit self, engineer: Str, label: Label) {
  reply = @name(label)
  @expect_reply(engineer, "NAME c{label}", reply)
}

fn Draft.send_revision(edit self, engineer: Str, revision: Revision) {
  labels = @model.records.keys()
  label = if labels.is_empty() { revision.choice } else { labels[revision.choice % labels.size] }
  request = revision.date.map(date => "MOVE c{label} {show(date)}") else "CANCEL c{label}"
  reply = @revise(label, revision.date)
  @expect_reply(engineer, request, reply)
}

fn commit(engineer: Str, edit saved: Model, drafted: Draft) {
  reply = send(engineer, "CHECK")
  expect send(engineer, "COMMIT") == reply
  if not reply.starts_with("OK") { expect send(engineer, "ABORT") == "OK" }

  var after = copy saved
  if drafted.label is some(label) and saved.records.has(label) {
    expect reply == "ERR exists c{label}"
    return
  }

  for label in drafted.revised {
    latest = saved.records.get(label) else panic("a record stays")
    record = drafted.model.records.get(label) else panic("a record stays")
    if record.alterations != latest.alterations {
      expect reply == "ERR stale c{label}"
      return
    }

    if record != latest {
      after.records[label] = Record { ..record, alterations: record.alterations + 1 }
    }
  }

  if after.follow(drafted.expectations, drafted.lost) is some(refusal) {
    expect reply == refusal
    return
  }

  if drafted.label is some(label) {
    swaps = net_swaps(saved, after)
    if swaps.is_empty() {
      expect reply == "ERR empty"
      return
    }

    after.records[label] = Record { swaps }
  }

  for date in 1..=day_count {
    for part in 0..part_count {
      if not after.contains(part, part, date) { continue }
      expect after.is_cycle_reply(reply, date)
      return
    }
  }

  // A product is affected if its expanded tree is any different.
  expect reply == after.products_reply((product, date) => {
    saved.walk(product, date, is_up: false) != after.walk(product, date, is_up: false)
  })

  saved = after
}

// This has to open the connection's first cursors.
fn compare_reads(connection: Str, model: Model, moves: [Move]) {
  kinds = List.filled_by(part_count, part => "p{part} {model.kind(part)}")
  var exchanges: List<Exchange> = [("PARTS", rows(kinds))], cursor = 0
  for part in 0..part_count {
    own = cells_between(1, day_count).filter(cell => cell.assembly == part)
    filled = own.filter_map(cell => (cell, try model.cells.get(cell)))
    exchanges.push(("LINES p{part}", lines_reply(filled)))
    exchanges.push(("LINES p{part} 1", lines_reply(filled.filter(((cell, _)) => cell.place > 1))))

    for (first, last) in [(1, 3), (2, day_count), (4, 4)] {
      products = model.products_reply((product, date) => {
        first <= date <= last and (product == part or model.contains(product, part, date))
      })

      exchanges.push(("PRODUCTS p{part} {show_period(first, last)}", products))
    }

    for date in 1..=day_count {
      if model.walk(part, date, is_up: false).any(visit => visit.shape == "cycle") {
        expect model.is_cycle_reply(send(connection, "TOTALS p{part} {show(date)}"), date)
      } else {
        exchanges.push(("TOTALS p{part} {show_last(date)}", model.totals_reply(part, date)))
      }

      for verb in ["EXPAND", "USED"] {
        tree = model.walk(part, date, is_up: verb == "USED")
        for made in [moves[..0], moves] {
          cursor += 1
          exchanges.push(("{verb} p{part} {show_last(date)}", "OK {cursor}"))
          exchanges.append(browse(cursor, tree, made))
        }
      }
    }
  }

  expect send(connection, exchanges.map(exchange => exchange.0).join("\n"))
    == exchanges.map(exchange => exchange.1).join("\n")
}

fn play(edit saved: Model, round: Round) {
  drafts = [("ann", draft("ann", saved, round.anns)), ("bo", draft("bo", saved, round.bos))]
  if round.marked is some(part) {
    saved.is_product[part] = not saved.is_product[part]
    expect send("reader", "MARK p{part} {saved.kind(part)}") == "OK"
  }

  // Bo reads after Ann's commit, and mustn't see it. Both see the latest kinds.
  for (engineer, drafted) in drafts {
    compare_reads(engineer, Model { ..drafted.model, is_product: saved.is_product }, round.moves)
    if drafted.is_held_up or round.moves.has(:mistype) {
      expect send(engineer, "CHECK\nCOMMIT\nRESUME") == "ERR incomplete\nERR incomplete\nOK"
    }

    commit(engineer, edit saved, drafted)
    close(engineer)
  }
}

// Starts the server, and adds the parts.
fn with_model(scenario: fn(edit Model)) {
  with_server(() => {
    var saved = Model { is_product: [true, true, true, false, false] }
    for part in 0..part_count {
      expect send("reader", "ADD p{part} {saved.kind(part)}") == "OK"
    }

    scenario(edit saved)
  })
}

test "the server agrees with the model" (rounds: [Round; 5], last_moves: [Move; 5]) {
  set_time_limit(120s)
  with_model(saved => {
    for round in rounds { play(edit saved, round) }

    // The where-used index has to come back with the parts lists.
    power_loss()
    start([])
    compare_reads("latecomer", saved, last_moves)
  })
}

// ## Named changes

fn draft_job(engineer: Str, saved: Model, job: Job) -> Draft {
  var drafted = draft(engineer, saved, [])
  match job {
    :author(label, edits, last) => {
      drafted.send_name(engineer, label)
      for wanted in edits { drafted.make_edit(engineer, wanted) }
      if last is some(revision) { drafted.send_revision(engineer, revision) }
    }
    :revise(first, between, last, label) => {
      for revision in first { drafted.send_revision(engineer, revision) }
      if between is some(wanted) { drafted.make_edit(engineer, wanted) }
      if last is some(revision) { drafted.send_revision(engineer, revision) }
      if label is some(name) { drafted.send_name(engineer, name) }
    }
  }

  drafted
}

fn compare_lines(connection: Str, model: Model) {
  for part in 0..part_count {
    own = cells_between(1, day_count).filter(cell => cell.assembly == part)
    filled = own.filter_map(cell => (cell, try model.cells.get(cell)))
    expect send(connection, "LINES p{part}") == lines_reply(filled)
  }
}

fn compare_records(connection: Str, model: Model) {
  var listed = List<Text>()
  for label, record in model.records {
    expect send(connection, "SHOW c{label}") == show_reply(record.swaps)
    status = if record.is_cancelled { "cancelled" } else { "active" }
    listed.push("c{label} {show(record.first_date())} {status}")
  }

  expect send(connection, "CHANGES") == rows(listed.sorted())
  compare_lines(connection, model)
}

test "named changes agree with the model" (rounds: [(Job, Job); 6]) {
  set_time_limit(120s)
  with_model(saved => {
    for (anns, bos) in rounds {
      base = copy saved
      drafts = [("ann", draft_job("ann", base, anns)), ("bo", draft_job("bo", base, bos))]
      for (engineer, drafted) in drafts {
        compare_records(engineer, drafted.model)
        expect send(engineer, "SHOW") == show_reply(net_swaps(base, drafted.model))
        if drafted.is_held_up {
          expect send(engineer, "COMMIT\nRESUME") == "ERR incomplete\nOK"
        }

        commit(engineer, edit saved, drafted)
      }
    }

    power_loss()
    start([])
    compare_records("latecomer", saved)
  })
}

test "however a change has been moved, cancelling it puts back all that was there" (
  earlier: [Edit; 6],
  edits: [Edit; 4],
  dates: [Date; 4],
) {
  set_time_limit(120s)
  with_model(saved => {
    for wanted in earlier { commit_edits(edit saved, [wanted], none) }
    original = copy saved
    commit_edits(edit saved, edits, 0)
    if saved.records.is_empty() { return }

    // A move may be refused, and then the rest of its session does nothing.
    for date in dates {
      _ = send("ann", "BEGIN {show(1)}\nMOVE c0 {show(date)}\nCOMMIT\nABORT")
    }

    expect not send("ann", "BEGIN {show(1)}\nCANCEL c0\nCOMMIT").contains("ERR")
    compare_lines("bo", original)
  })
}

fn commit_edits(edit saved: Model, edits: [Edit], name: Label?) {
  var drafted = draft("ann", saved, edits)
  if name is some(label) { drafted.send_name("ann", label) }
  expect send("ann", "RESUME") == "OK"
  commit("ann", edit saved, drafted)
}

// ## Removing parts

fn Model.cells_naming(self, part: Part) -> List<Cell> {
  @cells.filter_map((cell, held) => if cell.assembly == part or held.part == part {
    cell
  } else {
    none
  })
}

// Returns the reply to a REMOVE. A part is in use if a list names it, or would after a cancel.
fn Model.remove(edit self, part: Part) -> Text {
  if @removed.has(part) { return "ERR no_part p{part}" }
  if not @cells_naming(part).is_empty() { return "ERR in_use p{part}" }
  for _, record in @records {
    if record.is_cancelled { continue }
    var undone = copy self
    for cell, swap in record.swaps { undone.put(cell, swap.was) }
    if not undone.cells_naming(part).is_empty() { return "ERR in_use p{part}" }
  }

  @removed.add(part)
  "OK"
}

fn wipe(edit saved: Model, part: Part, label: Label?) {
  var drafted = draft("cy", saved, [])
  if label is some(name) { drafted.send_name("cy", name) }
  for Cell { assembly, place, date } in saved.cells_naming(part) {
    action = Action.clear(assembly, place)
    drafted.make_edit("cy", Edit {
      action,
      one_end: date,
      other_end: date,
      slip: none,
      resumes: false,
    })
  }

  expect send("cy", "RESUME") == "OK"
  commit("cy", edit saved, drafted)
}

fn remove(edit saved: Model, edit drafts: [(Text, Draft)], part: Part) {
  reply = saved.remove(part)
  expect send("reader", "REMOVE p{part}") == reply
  if reply != "OK" { return }
  for edit each in drafts { each.1.lost[part] = each.1.expectations.size }
}

// It comes back as the other kind.
fn add_again(edit saved: Model, part: Part, connection: Str = "reader") {
  if not saved.removed.has(part) { return }
  saved.removed.swap_remove(part)
  saved.is_product[part] = not saved.is_product[part]
  expect send(connection, "ADD p{part} {saved.kind(part)}") == "OK"
}

fn compare_parts(connection: Str, model: Model) {
  var listed = List<Text>()
  for part in 0..part_count {
    if not model.removed.has(part) { listed.push("p{part} {model.kind(part)}") }
  }

  expect send(connection, "PARTS") == rows(listed)
}

test "removing parts agrees with the model" (rounds: [Tidying; 5]) {
  set_time_limit(120s)
  with_model(saved => {
    for round in rounds {
      (anns, bos) = round.jobs
      var drafts: List<(Text, Draft)> = [
        ("ann", draft_job("ann", saved, anns)),
        ("bo", draft_job("bo", saved, bos)),
      ]
      wipe(edit saved, round.wiped, round.label)
      for part in [round.wiped] + round.removed[..] { remove(edit saved, edit drafts, part) }
      if round.added is some(part) { add_again(edit saved, part) }
      for (engineer, drafted) in drafts {
        compare_parts(engineer, saved)
        expect send(engineer, "RESUME") == "OK"
        commit(engineer, edit saved, drafted)
      }

      for part in 0..part_count { add_again(edit saved, part) }
      compare_records("reader", saved)
    }
  })
}

fn play_event(edit saved: Model, edit drafts: [(Text, Draft)], event: Event) {
  // A session sees the latest parts.
  for edit each in drafts { each.1.model.removed = saved.removed }

  match event {
    :act(at, action, one_end, other_end) => {
      wanted = Edit { action, one_end, other_end, slip: none, resumes: false }
      drafts[at].1.make_edit(drafts[at].0, wanted)
    }
    :revise(at, revision) => drafts[at].1.send_revision(drafts[at].0, revision)
    :remove(part) => {
      wipe(edit saved, part, none)
      remove(edit saved, edit drafts, part)
    }
    :add(part, none) => add_again(edit saved, part)
    :add(part, some(at)) => if saved.removed.has(part) {
      add_again(edit saved, part, drafts[at].0)
      drafts[at].1.lost.swap_remove(part)
    }
    :remove_and_add(part, engineer) => {
      play_event(edit saved, edit drafts, :remove(part))
      play_event(edit saved, edit drafts, :add(part, engineer))
    }
    :mark(part) => if not saved.removed.has(part) {
      saved.is_product[part] = not saved.is_product[part]
      expect send("reader", "MARK p{part} {saved.kind(part)}") == "OK"
    }
  }
}

test "a draft is saved only against the parts that its edits meant, or its session added" (
  rounds: [(Job, Job, [Event; 6]); 6],
) {
  set_time_limit(120s)
  with_model(saved => {
    for (anns, bos, events) in rounds {
      var drafts: List<(Text, Draft)> = [
        ("ann", draft_job("ann", saved, anns)),
        ("bo", draft_job("bo", saved, bos)),
      ]
      for event in events { play_event(edit saved, edit drafts, event) }
      for (engineer, drafted) in drafts {
        expect send(engineer, "RESUME") == "OK"
        commit(engineer, edit saved, drafted)
      }

      for part in 0..part_count { add_again(edit saved, part) }
      compare_records("reader", saved)
    }
  })
}
