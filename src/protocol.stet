// Parses a line into a request.
import time
import ./cursors { Start }
import ./days { Day, Period, end_of_time }
import ./parts { ChangeName, Kind, PartName, Position, Quantity, Slot, Usage }
import ./records { Action }
import ./refusal { Refusal }
import ./state { Direction }

const default_rows = 100
const max_rows = 1_000

pub type CursorId = distinct Int

pub type Request =
  | add(name: PartName, kind: Kind)
  | mark(name: PartName, kind: Kind)
  | remove(PartName)
  | query(Query)
  | browse(Browse)
  | begin(Period)
  | draft(Edit)
  | show_draft
  | resume
  | check
  | commit
  | abort

pub type Query =
  | parts(after: PartName?)
  | lines(assembly: PartName, after: Position?)
  | totals(assembly: PartName, day: Day, count: Quantity)
  | products(part: PartName, period: Period)
  | changes(after: ChangeName?)
  | show(ChangeName)

pub type Browse =
  | open(Start)
  | next(id: CursorId, rows: Int)
  | skip(id: CursorId, level: Size?)
  | close(id: CursorId)

pub type Edit =
  | dates(Period)
  | set(slot: Slot, usage: Usage?)
  | replace(outgoing: PartName, incoming: PartName)
  | name(ChangeName)
  | revise(name: ChangeName, action: Action)

pub table Verb | shapes_change: Bool | form: Str {
  add          | true                | "ADD name product|part"
  mark         | true                | "MARK name product|part"
  remove       | true                | "REMOVE name"
  parts        | false               | "PARTS [after-name]"
  lines        | false               | "LINES assembly [after-position]"
  begin        | true                | "BEGIN first [last]"
  dates        | true                | "DATES first [last]"
  set          | true                | "SET assembly position part quantity"
  clear        | true                | "CLEAR assembly position"
  replace      | true                | "REPLACE old-part new-part"
  name         | true                | "NAME name"
  cancel       | true                | "CANCEL name"
  move         | true                | "MOVE name date"
  show         | false               | "SHOW [name]"
  changes      | false               | "CHANGES [after-name]"
  resume       | false               | "RESUME"
  check        | false               | "CHECK"
  commit       | false               | "COMMIT"
  abort        | false               | "ABORT"
  totals       | false               | "TOTALS assembly date [count]"
  products     | false               | "PRODUCTS part first [last]"
  expand       | false               | "EXPAND assembly date [count]"
  used         | false               | "USED part date"
  next         | false               | "NEXT cursor [rows]"
  skip         | false               | "SKIP cursor [level]"
  close        | false               | "CLOSE cursor"
}

// A line whose first word is a command. Its arguments haven't been checked yet.
pub data Command { verb: Verb, arguments: List<Text> }

pub fn split(line: [u8]) -> Command? {
  text = line.utf8_lossy()
  words = text.words().list()
  verb = try Verb.from_name((try words.first()).lower_ascii())
  Command { verb, arguments: words[1..].map(word => copy word) }
}

pub fn parse(command: Command) -> Request {
  match (command.verb, command.arguments[..]) {
    (:add, [name, kind]) => :add(parse_name(name), parse_kind(kind))
    (:mark, [name, kind]) => :mark(parse_name(name), parse_kind(kind))
    (:remove, [name]) => :remove(parse_name(name))
    (:parts, []) => :query(:parts(none))
    (:parts, [after]) => :query(:parts(parse_name(after)))
    (:lines, [assembly]) => :query(:lines(parse_name(assembly), none))
    (:lines, [assembly, after]) => :query(:lines(parse_name(assembly), parse_position(after)))
    (:begin, [_] | [_, _]) => :begin(parse_period(command.arguments))
    (:dates, [_] | [_, _]) => :draft(:dates(parse_period(command.arguments)))
    (:set, [assembly, position, part, quantity]) =>
      :draft(:set(parse_slot(assembly, position), parse_usage(part, quantity)))
    (:clear, [assembly, position]) => :draft(:set(parse_slot(assembly, position), none))
    (:replace, [outgoing, incoming]) if outgoing != incoming =>
      :draft(:replace(parse_name(outgoing), parse_name(incoming)))
    (:name, [name]) => :draft(:name(parse_name(name)))
    (:cancel, [name]) => :draft(:revise(parse_name(name), :cancel))
    (:move, [name, date]) => :draft(:revise(parse_name(name), :move(parse_day(date))))
    (:show, []) => :show_draft
    (:show, [name]) => :query(:show(parse_name(name)))
    (:changes, []) => :query(:changes(none))
    (:changes, [after]) => :query(:changes(parse_name(after)))
    (:resume, []) => :resume
    (:check, []) => :check
    (:commit, []) => :commit
    (:abort, []) => :abort
    (:totals, [assembly, day] | [assembly, day, _]) =>
      :query(:totals(parse_name(assembly), parse_day(day), parse_count(command.arguments.get(2))))
    (:products, [part, _] | [part, _, _]) =>
      :query(:products(parse_name(part), parse_period(command.arguments[1..])))
    (:expand, [_, _] | [_, _, _]) => :browse(:open(parse_start(:down, command.arguments)))
    (:used, [_, _]) => :browse(:open(parse_start(:up, command.arguments)))
    (:next, [id]) => :browse(:next(parse_cursor(id), default_rows))
    (:next, [id, rows]) => :browse(:next(parse_cursor(id), parse_rows(rows)))
    (:skip, [id]) => :browse(:skip(parse_cursor(id), none))
    (:skip, [id, level]) => :browse(:skip(parse_cursor(id), parse_level(level)))
    (:close, [id]) => :browse(:close(parse_cursor(id)))
    else => fail Refusal.usage(command.verb.form)
  }
}

fn parse_name(word: Str) -> PartName { PartName.of(word) else fail Refusal.bad("name") }

fn parse_kind(word: Str) -> Kind { Kind.from_name(word) else fail Refusal.bad("kind") }

fn parse_number(word: Str, meaning: Str) -> Int {
  word.parse_digits(10) else fail Refusal.bad(meaning)
}

fn parse_position(word: Str) -> Position {
  Position.of(parse_number(word, "position")) else fail Refusal.bad("position")
}

fn parse_quantity(word: Str) -> Quantity {
  Quantity.of(parse_number(word, "quantity")) else fail Refusal.bad("quantity")
}

// How many are being built.
fn parse_count(word: Str?) -> Quantity { parse_quantity(word else "1") }

fn parse_slot(assembly: Str, position: Str) -> Slot {
  (parse_name(assembly), parse_position(position))
}

fn parse_usage(part: Str, quantity: Str) -> Usage {
  Usage { part: parse_name(part), quantity: parse_quantity(quantity) }
}

fn parse_day(word: Str) -> Day {
  time.Date.parse(word)?.day_number() else fail Refusal.bad("date")
}

// Reads a first day, and a last one if there is one.
fn parse_period(words: [Text]) -> Period {
  first = parse_day(words[0])
  last = if words.get(1) is some(word) { parse_day(word) } else { end_of_time }
  if last < first { fail Refusal.bad("period") }
  Period { first, last }
}

// Reads a part, a day, and a count if there is one.
fn parse_start(direction: Direction, words: [Text]) -> Start {
  Start {
    direction,
    part: parse_name(words[0]),
    day: parse_day(words[1]),
    count: parse_count(words.get(2)),
  }
}

fn parse_cursor(word: Str) -> CursorId { CursorId(parse_number(word, "cursor")) }

fn parse_rows(word: Str) -> Int {
  rows = parse_number(word, "rows")
  if not (1 <= rows <= max_rows) { fail Refusal.bad("rows") }
  rows
}

fn parse_level(word: Str) -> Size {
  Size.of(parse_number(word, "level")) else fail Refusal.bad("level")
}
