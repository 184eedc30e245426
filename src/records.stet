// The record of a change's net effect, whose rows are Amendments, and how to cancel or move it.
part proofs/records

import ./amending { covers, finds_as_reported, is_amended }
import ./days { Day, Period, end_of_time }
import ./parts { ChangeName, Slot }
import ./refusal { Refusal }
import ./state { Amendment, Record, State, current_parts, has_one_for_each_key, share_a_key }
import ./steps { Step }

pub type Action = cancel | move(Day)

// What an action does to the parts lists and to the record.
pub data Revision {
  name: ChangeName,
  amendments: List<Amendment>,  // One for each row that it alters, in the rows' order.
  record: Record,
  dropped: List<Amendment> = [],  // The rows that it removes.
  moved: List<Amendment> = [],    // The rows that it gives another first day, as they end up.
}

// Where and when the states differ, among these positions. An edit that was undone leaves no row.
pub fn net_effect(before: State, after: State, slots: [Slot]) -> List<Amendment> {
  claim cover_the_changes(result, before, after, slots)
  claim every row in result { is_true(row, before, after) }
  claim has_one_for_each_key(result)

  visited = Set.of(slots).keys()
  var rows = List<Amendment>()
  for at, slot in visited {
    invariant cover_the_changes(rows, before, after, visited[..at])
    invariant every row in rows { is_true(row, before, after) and visited[..at].has(row.slot) }
    invariant has_one_for_each_key(rows)

    (earlier, later) = (before.schedule(slot), after.schedule(slot))
    rows.append(earlier.differences(later).map(period => Amendment {
      slot,
      period,
      before: earlier.on(period.first),
      after: later.on(period.first),
    }))
  }

  rows
}

pub spec fn cover_the_changes(
  rows: [Amendment],
  before: State,
  after: State,
  slots: [Slot],
) -> Bool {
  every slot: Slot {
    every day: Day {
      covers(rows, slot, day) == (slots.has(slot) and before.on(slot, day) != after.on(slot, day))
    }
  }
}

// On each of its days, the row's position held its old contents and now holds its new ones.
spec fn is_true(row: Amendment, before: State, after: State) -> Bool {
  row.before != row.after and every day: Day {
    if row.period.has(day) {
      before.on(row.slot, day) == row.before and after.on(row.slot, day) == row.after
    }
  }
}

// The record says exactly how the state's parts lists differ from the original's.
pub spec fn is_exact(state: State, name: ChangeName, original: State) -> Bool {
  record = state.record_named(name) else return false
  are_true = every row: Amendment {
    if state.has_row(name, row) {
      is_true(row, original, state) and record.first_day <= row.period.first
    }
  }

  are_all = every slot: Slot {
    every day: Day {
      if original.on(slot, day) != state.on(slot, day) { is_recorded(state, name, slot, day) }
    }
  }

  are_true and are_all
}

spec fn is_recorded(state: State, name: ChangeName, slot: Slot, day: Day) -> Bool {
  any row: Amendment {
    state.has_row(name, row) and row.slot == slot and row.period.has(day)
  }
}

// Works out an action from the record alone. The parts lists may not hold what it expects.
pub fn revision_for(state: State, name: ChangeName, action: Action) -> Revision {
  // **Only the record's positions, and only days that hold what it expects.**
  claim if succeeds {
    result.name == name
      and state.record_named(name) is some(record)
      and every each in result.amendments {
        any row: Amendment {
          state.has_row(name, row) and (undoes(each, row) or extends(each, row, record.first_day))
        }
      }
  }

  claim if succeeds and state.record_named(name) is some(record) {
    match action {
      :cancel => result.cancels(state)
      :move(date) if date < record.first_day => result.advances(state, record.first_day, date)
      :move(date) => result.postpones(state, date)
    }
  }

  record = state.record(name)
  if record.is_cancelled { fail Refusal.cancelled(name) }

  match action {
    :cancel => cancel(state, name, record)
    :move(date) if date < record.first_day => advance(state, name, record, date)
    :move(date) => postpone(state, name, record, date)
  }
}

// It expects the row's new contents on some of the row's days, and puts the old ones back.
spec fn undoes(amendment: Amendment, row: Amendment) -> Bool {
  amendment.slot == row.slot
    and amendment.period.first == row.period.first
    and amendment.period.last <= row.period.last
    and amendment.before == row.after
    and amendment.after == row.before
}

// It expects the row's old contents on the days just before the first, and puts the new ones in.
spec fn extends(amendment: Amendment, row: Amendment, first_day: Day) -> Bool {
  amendment.slot == row.slot
    and row.period.first == first_day
    and amendment.period.last == first_day - 1
    and amendment.before == row.before
    and amendment.after == row.after
}

fn cancel(state: State, name: ChangeName, record: Record) -> Revision {
  claim result.name == name and result.cancels(state)

  Revision {
    name,
    amendments: state.rows_of(name).map(row => put_back(row, row.period.last)),
    record: Record { ..record, is_cancelled: true },
  }
}

// Extends the rows that begin on the first day back to an earlier date.
fn advance(state: State, name: ChangeName, record: Record, date: Day) -> Revision {
  claim result.name == name and result.advances(state, record.first_day, date)

  added = Period { first: date, last: record.first_day - 1 }
  leading = state.rows_of(name).filter(row => row.period.first == record.first_day)
  Revision {
    name,
    amendments: leading.map(row => Amendment { ..row, period: added }),
    record: Record { ..record, first_day: date },
    moved: leading.map(row => starting_on(row, date)),
  }
}

// Puts back the days before a date, if there are any, and drops them from the record.
fn postpone(state: State, name: ChangeName, record: Record, date: Day) -> Revision {
  claim if succeeds { result.name == name and result.postpones(state, date) }

  rows = state.rows_of(name)
  left = rows.filter(row => row.period.last >= date)
  first_day = left.map(row => max(row.period.first, date)).min() else fail Refusal.bad("date")
  early = rows.filter(row => row.period.first < date)
  Revision {
    name,
    amendments: early.map(row => put_back(row, min(row.period.last, date - 1))),
    record: Record { ..record, first_day },
    dropped: early.filter(row => row.period.last < date),
    moved: left.filter(row => row.period.first < date).map(row => starting_on(row, date)),
  }
}

// Undoes a row, from its first day through `last`.
fn put_back(row: Amendment, last: Day) -> Amendment {
  period = Period { first: row.period.first, last }
  Amendment { slot: row.slot, period, before: row.after, after: row.before }
}

fn starting_on(row: Amendment, first: Day) -> Amendment {
  Amendment { ..row, period: Period { first, last: row.period.last } }
}

// The parts lists and the record have both changed as the revision says.
pub spec fn Revision.leads(self, before: State, after: State) -> Bool {
  is_amended(before, after, @amendments)
    and finds_as_reported(before, @amendments)
    and after.record_named(@name) == @record
    and (not has_one_for_each_key(@moved)
      or after.has_rows_from(before, @name, @dropped + @moved, @moved))
}

pub fn Revision.update_record(self, edit state: State) {
  state.put_record(@name, @record)
  state.drop_rows(@name, @dropped)
  state.put_rows(@name, @moved)
}
