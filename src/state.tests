import ./days { end_of_time }
import ./records { Revision }
import ./steps { Step }

pub fn amend(edit state: State, amendment: Amendment) {
  Step.set(amendment).work_out_and_write(edit state, current_parts)
}

// ## The where-used index

// Each name begins with the one before it, so a search by prefix would find too much.
const names: List<PartName> = ["a", "a-", "a-1"]

type Name = Int where 0 <= it < 3
type OneOrTwo = Int where 1 <= it <= 2
type Offset = Int where 0 <= it < 6
type Edit = (Name, OneOrTwo, Offset, Offset, (Name, OneOrTwo)?)

test "the where-used index holds just the lines of the parts lists" (edits: List<Edit>) {
  // Days before 1970 are negative, and have to sort first.
  for start in [-3, end_of_time - 5] {
    var state = State.new()
    for name in names { state.add_part(name, :part) }

    for (assembly, position, a, b, held) in edits {
      slot: Slot = (names[assembly], position)
      period = Period { first: start + min(a, b), last: start + max(a, b) }
      before = state.schedule(slot).on(period.first)
      after = held.map(((part, quantity)) => Usage { part: names[part], quantity })
      amend(edit state, Amendment { slot, period, before, after }) catch :conflict(_, _) {}

      lines = names.flat_map(name => state.lines_in(name))
      for name in names {
        expect state.lines_using(name) == lines.filter(line => line.usage.part == name)
      }
    }
  }
}

// ## Records

fn bolt_on(assembly: PartName, position: Position, day: Day) -> Amendment {
  after = Usage { part: "bolt", quantity: 1 }
  Amendment { slot: (assembly, position), period: Period.only(day), before: none, after }
}

test "a record's rows come back in order, without those of a name that begins with its own" {
  var rows = List<Amendment>()
  for assembly in names {
    for position in [9, 10] {
      for day in [-2, 0, end_of_time] { rows.push(bolt_on(assembly, position, day)) }
    }
  }

  var state = State.new()
  for at, name in names { state.add_record(name, rows[at..].reversed()) }
  for at, name in names { expect state.rows_of(name) == rows[at..] }
  expect state.records_after("a", 1) == [("a-", Record { first_day: -2 })]
}

test "there's room for just 100,000 records" {
  set_time_limit(120s)
  var state = State.new()
  for n in 0..100_000 { state.add_record("{n}", [bolt_on("hub", 1, 0)]) }
  expect state.add_record("another", [bolt_on("hub", 1, 0)]) fails :full("changes")
}

fn revise(state: State, amendments: [Amendment]) -> Rewrite {
  revision = Revision { name: "ECO-1", amendments, record: Record { first_day: 0 } }
  Step.revise(revision).work_out(state, current_parts)
}

fn replace_bolts(state: State, amendments: [Amendment]) -> Rewrite {
  Step.replace(amendments, "bolt", Period.only(0)).work_out(state, current_parts)
}

test "a cancel or a move may use an entry that it frees later, but no more than there's room for" {
  var state = State.new()
  for name in ["hub", "bolt"] { state.add_part(name, :part) }
  (first, second) = (bolt_on("hub", 1, 0), bolt_on("hub", 2, 0))
  amend(edit state, second)
  state.entry_count = 500_000

  clear_second = Amendment { ..second, before: second.after, after: none }
  expect revise(state, [first, clear_second]).entry_count == 500_000
  expect revise(state, [first]) fails :full("entries")

  // A REPLACE may not, since each of its lines has to fit in its turn.
  expect replace_bolts(state, [first, clear_second]) fails :full("entries")
  expect replace_bolts(state, [clear_second, first]).entry_count == 500_000
}

test "a cancel or a move can't fill a position unless both of its parts exist" {
  (present, missing) = each(("hub", "bolt"), ("bolt", "hub"))
  var state = State.new()
  state.add_part(present, :part)
  expect revise(state, [bolt_on("hub", 1, 0)]) fails Refusal.no_part(missing)
}

// ## Receipts

test "a commit is known to be missing only while every receipt since it began is kept" {
  var state = State.new()
  for receipt in 1..=10_001 { state.add_receipt(receipt) }
  expect state.commit_count() == 10_001 and state.receipts.size() == 10_000
  expect state.lacks_receipt(0, commits_before: each(1, 10_001))
  expect not state.lacks_receipt(each(2, 10_001), commits_before: 1)
  expect not state.lacks_receipt(each(0, 1), commits_before: 0)
}

// ## The rules
// These tests break each rule in `State.rules` on purpose, which the commands never do.

const january: Period = Period { first: 0, last: 30 }

// Returns whether the rules allow this edit, starting from a State that has a hub, a bolt and
// a record, and in which these amendments have been made.
fn is_allowed(make_edit: fn(edit State) fails Refusal, saved: [Amendment] = []) -> Bool {
  var before = State.new()
  before.add_part("hub", :part)
  before.add_part("bolt", :part)
  before.add_record("ECO-1", [bolt_on("hub", 1, 0)])
  for amendment in saved { amend(edit before, amendment) }

  var after = copy before, tx = saved_state.fake_tx("", Moment.epoch())
  make_edit(edit after)
  saved_state.run_rules(before, after, edit tx)
  tx.broken_rule is none
}

fn put_unchecked(edit state: State, assembly: PartName, part: PartName, entries_counted: Int) {
  var schedule = Schedule()
  schedule.set(january, Usage { part, quantity: 1 })
  state.schedules.put((assembly, 1), schedule)
  state.entry_count += entries_counted
}

test "a parts list can't name a part that doesn't exist" {
  expect is_allowed(state => put_unchecked(edit state, "hub", "bolt", 2))
  expect not is_allowed(state => put_unchecked(edit state, "hub", "nut", 2))
  expect not is_allowed(state => put_unchecked(edit state, "rim", "bolt", 2))
}

test "an entry can't escape the quota's count" {
  expect not is_allowed(state => put_unchecked(edit state, "hub", "bolt", 1))
}

test "a part can't be given a serial that another may have had" {
  expect is_allowed(state => state.add_part("nut", :part))
  expect is_allowed(state => state.mark_part("hub", :product))
  expect not is_allowed(state => state.parts.put("nut", Part { kind: :part, serial: each(2, 3) }))
  expect not is_allowed(state => state.parts.put("hub", Part { kind: :product }))
  expect not is_allowed(state => { state.last_serial = 1 })
}

test "a part can't be removed while it has a parts list, or is on one" {
  name: PartName = each("hub", "bolt")
  expect is_allowed(state => state.parts.remove(name))
  expect not is_allowed(state => state.parts.remove(name), saved: [bolt_on("hub", 2, 0)])
}

test "a part can't be removed while a cancel would bring it back" {
  name: PartName = each("hub", "bolt")
  added = bolt_on("hub", 1, 0)
  expect not is_allowed(state => {
    state.put_rows("ECO-1", [Amendment { ..added, before: added.after, after: none }])
    state.parts.remove(name)
  })
}

test "a record can't be removed, and a row can't be saved without one" {
  expect not is_allowed(state => state.records.remove("ECO-1"))
  expect is_allowed(state => state.put_rows("ECO-1", [bolt_on("hub", 2, 0)]))
  expect not is_allowed(state => state.put_rows("ECO-2", [bolt_on("hub", 2, 0)]))
}
