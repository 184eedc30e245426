// The model of a session, from its edits to its commit. Like the rest of the model, it only works
// out what the replies should be.
import ./model {
  Cell, Date, Held, Label, Model, Part, Place, Record, cells_between, day_count, lines_reply,
  net_swaps, part_count, show, show_held, swaps_reply,
}

pub type Action =
  | set(assembly: Part, place: Place, held: Held)
  | nest(one: Part, place: Place, other: Held)  // A SET that tends to build deep, valid trees.
  | clear(assembly: Part, place: Place)
  | replace(outgoing: Part, incoming: Part)

// What a commit has to find, cell by cell, and what it then leaves there.
pub type Expectation = cell(Cell, seen: Held?, wanted: Held?) | unused(Cell, Part)

// The data as a session shows it, what its commit has to find, and whether that has to wait for a
// RESUME.
pub data Draft {
  model: Model,
  expectations: List<Expectation> = [],
  is_held_up: Bool = false,
  label: Label? = none,
  revised: List<Label> = [],

  // The parts that were removed, and that this session hasn't added back. Each has the number of
  // expectations that were drafted before it went.
  lost: Map<Part, Int> = Map(),
}

pub fn Draft.note_removed(edit self, part: Part) { @lost[part] = @expectations.size }

pub fn Draft.note_own_add(edit self, part: Part) { @lost.swap_remove(part) }

// ## Edits

// Returns the reply to a SET, a CLEAR or a REPLACE.
pub fn Draft.act(edit self, action: Action, first: Date, last: Date) -> Text {
  planned = @model.plan(action, first, last)
  if (@model.missing_for(action) else @model.follow(planned)) is some(refusal) { return refusal }
  @expectations.extend(planned)
  displaced_reply(planned)
}

// Returns the reply to a NAME.
pub fn Draft.name(edit self, label: Label) -> Text {
  if not @revised.is_empty() { return "ERR mixed" }
  if @model.records.has(label) { return "ERR exists c{label}" }
  @label = label
  "OK"
}

// Returns the reply to a CANCEL or a MOVE.
pub fn Draft.revise(edit self, label: Label, to: Date?) -> Text {
  if @label is not none { return "ERR mixed" }
  var record = copy (@model.records.get(label) else return "ERR no_change c{label}")
  if record.is_cancelled { return "ERR cancelled c{label}" }
  made = record.revise(to)
  if record.swaps.is_empty() { return "ERR bad date" }

  planned = cells_between(1, day_count).filter_map(cell => {
    swap = try made.get(cell)
    Expectation.cell(cell, swap.was, swap.now)
  })

  if @model.follow(planned) is some(refusal) { return refusal }
  @expectations.extend(planned)
  @model.records[label] = record
  @revised.push(label)
  swaps_reply(made, swap => show_held(try swap.was))
}

fn displaced_reply(planned: [Expectation]) -> Text {
  lines_reply(planned.filter_map(expectation => {
    if expectation is :cell(cell, some(seen), _) { (cell, seen) } else { none }
  }))
}

// A SET or a CLEAR expects all of its days to hold what the first one does.
fn Model.plan(self, action: Action, first: Date, last: Date) -> List<Expectation> {
  cells = cells_between(first, last)
  if action is :replace(outgoing, incoming) {
    swaps = cells.filter_map(cell => {
      held = try @cells.get(cell)
      if held.part != outgoing { return none }
      Expectation.cell(cell, held, Held { ..held, part: incoming })
    })

    return swaps + cells.map(cell => Expectation.unused(cell, outgoing))
  }

  (assembly, place, wanted) = target(action)
  seen = @cells.get(Cell { assembly, place, date: first })
  own = cells.filter(cell => cell.assembly == assembly and cell.place == place)
  own.map(cell => Expectation.cell(cell, seen, wanted))
}

pub fn target(action: Action) -> (Part, Place, Held?) {
  match action {
    :set(assembly, place, held) => (assembly, place, held)
    :nest(one, place, other) if one != other.part =>
      (min(one, other.part), place, Held { ..other, part: max(one, other.part) })
    :nest(assembly, place, _) | :clear(assembly, place) => (assembly, place, none)
    :replace(_, _) => panic("a replacement has no single target")
  }
}

// Returns the refusal for the first cell that isn't as expected, and then changes nothing.
fn Model.follow(edit self, expectations: [Expectation], lost: Map<Part, Int> = Map()) -> Text? {
  var after = copy self
  for at, expectation in expectations {
    match expectation {
      :cell(cell, seen, wanted) => {
        for needed in [some(cell.assembly), wanted?.part] {
          part = needed else continue
          if @removed.has(part) { return "ERR no_part p{part}" }
          if at < (lost.get(part) else 0) { return "ERR removed p{part}" }
        }

        if after.cells.get(cell) != seen { return conflict_reply(cell) }
        after.put(cell, wanted)
      }
      :unused(cell, part) => if after.cells.get(cell)?.part == part { return conflict_reply(cell) }
    }
  }

  self = after
  none
}

// A REPLACE is refused if either of its parts is missing, even if it would change no line.
fn Model.missing_for(self, action: Action) -> Text? {
  :replace(outgoing, incoming) = action else return none
  "ERR no_part p{try [outgoing, incoming].first_where(part => @removed.has(part))}"
}

fn conflict_reply(cell: Cell) -> Text {
  "ERR conflict p{cell.assembly} {cell.place} {show(cell.date)}"
}

// ## Commits

// What a commit has to be told. For a cycle, that's any of those that `outcome` has on the date.
pub type Verdict = reply(Text) | cycle(outcome: Model, date: Date)

pub fn Draft.commit_to(self, edit saved: Model) -> Verdict {
  if @label is some(label) and saved.records.has(label) { return :reply("ERR exists c{label}") }

  var after = copy saved
  for label in @revised {
    latest = saved.records.get(label) else panic("a record stays")
    record = @model.records.get(label) else panic("a record stays")
    if record.alterations != latest.alterations { return :reply("ERR stale c{label}") }
    if record != latest {
      after.records[label] = Record { ..record, alterations: record.alterations + 1 }
    }
  }

  if after.follow(@expectations, @lost) is some(refusal) { return :reply(refusal) }
  if @label is some(label) {
    swaps = net_swaps(saved, after)
    if swaps.is_empty() { return :reply("ERR empty") }
    after.records[label] = Record { swaps }
  }

  for date in 1..=day_count {
    for part in 0..part_count {
      if after.contains(part, part, date) { return :cycle(after, date) }
    }
  }

  // A product is affected if its expanded tree is any different.
  affected = after.products_reply((product, date) => {
    saved.walk(product, date, is_up: false) != after.walk(product, date, is_up: false)
  })

  saved = after
  :reply(affected)
}
