// The record of a change's net effect, whose rows are Amendments, and how to cancel or move it.
import ./amending { covers, finds_as_reported, is_amended }
import ./days { Day, Period }
import ./parts { ChangeName, Slot }
import ./refusal { Refusal }
import ./state { Amendment, Record, Rewrite, State, has_one_for_each_key }

pub type Action = cancel | move(Day)

// What an action does to the parts lists and to the record.
pub data Revision {
  name: ChangeName,
  amendments: List<Amendment>,  // One for each row that it alters, in the rows' order.
  record: Record,
  dropped: List<Amendment> = [],  // The rows that it removes.
  moved: List<Amendment> = [],    // The rows that it gives another first day, as they end up.
}

// Where and when the states differ, among these positions. An edit that was undone leaves no row.
pub fn net_effect(before: State, after: State, slots: [Slot]) -> List<Amendment> {
  claim cover_the_changes(result, before, after, slots)
  claim every row in result { is_true(row, before, after) }
  claim has_one_for_each_key(result)

  visited = Set.of(slots).keys()
  var rows = List<Amendment>()
  for at, slot in visited {
    invariant cover_the_changes(rows, before, after, visited[..at])
    invariant every row in rows { is_true(row, before, after) and visited[..at].has(row.slot) }
    invariant has_one_for_each_key(rows)

    (earlier, later) = (before.schedule(slot), after.schedule(slot))
    rows.append(earlier.differences(later).map(period => Amendment {
      slot,
      period,
      before: earlier.on(period.first),
      after: later.on(period.first),
    }))
  }

  rows
}

pub spec fn cover_the_changes(
  rows: [Amendment],
  before: State,
  after: State,
  slots: [Slot],
) -> Bool {
  every slot: Slot {
    every day: Day {
      covers(rows, slot, day) == (slots.has(slot) and before.on(slot, day) != after.on(slot, day))
    }
  }
}

// On each of its days, the row's position held its old contents and now holds its new ones.
spec fn is_true(row: Amendment, before: State, after: State) -> Bool {
  row.before != row.after and every day: Day {
    if row.period.has(day) {
      before.on(row.slot, day) == row.before and after.on(row.slot, day) == row.after
    }
  }
}

// The record says exactly how the state's parts lists differ from the original's.
pub spec fn is_exact(state: State, name: ChangeName, original: State) -> Bool {
  record = state.record_named(name) else return false
  are_true = every row: Amendment {
    if state.has_row(name, row) {
      is_true(row, original, state) and record.first_day <= row.period.first
    }
  }

  are_all = every slot: Slot {
    every day: Day {
      if original.on(slot, day) != state.on(slot, day) {
        any row: Amendment {
          state.has_row(name, row) and row.slot == slot and row.period.has(day)
        }
      }
    }
  }

  are_true and are_all
}

// Works out an action from the record alone. The parts lists may not hold what it expects.
pub fn plan(state: State, name: ChangeName, action: Action) -> Revision {
  record = state.record(name)
  if record.is_cancelled { fail Refusal.cancelled(name) }

  rows = state.rows_of(name)
  match action {
    :cancel => Revision {
      name,
      amendments: rows.map(row => put_back(row, row.period.last)),
      record: Record { ..record, is_cancelled: true },
    }
    :move(date) => if date < record.first_day {
      advance(name, record, rows, date)
    } else {
      postpone(name, record, rows, date)
    }
  }
}

// Extends the rows that begin on the first day back to an earlier date.
fn advance(name: ChangeName, record: Record, rows: [Amendment], date: Day) -> Revision {
  added = Period { first: date, last: record.first_day - 1 }
  leading = rows.filter(row => row.period.first == record.first_day)
  Revision {
    name,
    amendments: leading.map(row => Amendment { ..row, period: added }),
    record: Record { ..record, first_day: date },
    moved: leading.map(row => starting_on(row, date)),
  }
}

// Puts back the days before a date, if there are any, and drops them from the record.
fn postpone(name: ChangeName, record: Record, rows: [Amendment], date: Day) -> Revision {
  left = rows.filter(row => row.period.last >= date)
  first_day = left.map(row => max(row.period.first, date)).min() else fail Refusal.bad("date")
  early = rows.filter(row => row.period.first < date)
  Revision {
    name,
    amendments: early.map(row => put_back(row, min(row.period.last, date - 1))),
    record: Record { ..record, first_day },
    dropped: early.filter(row => row.period.last < date),
    moved: early.filter(row => row.period.last >= date).map(row => starting_on(row, date)),
  }
}

// Undoes a row, from its first day through `last`.
fn put_back(row: Amendment, last: Day) -> Amendment {
  period = Period { first: row.period.first, last }
  Amendment { slot: row.slot, period, before: row.after, after: row.before }
}

fn starting_on(row: Amendment, first: Day) -> Amendment {
  Amendment { ..row, period: Period { first, last: row.period.last } }
}

pub fn Revision.apply(self, edit state: State) {
  claim if succeeds { is_amended(old state, state, @amendments) }
  claim if succeeds { finds_as_reported(old state, @amendments) }

  rewrite = state.work_out(@amendments)
  @make(edit state, rewrite)
}

// `rewrite` is what its amendments work out to in this state.
pub fn Revision.make(self, edit state: State, rewrite: Rewrite) {
  state.rewrite(rewrite)
  state.put_record(@name, @record)
  state.drop_rows(@name, @dropped)
  state.put_rows(@name, @moved)
}
