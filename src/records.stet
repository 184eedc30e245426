// The record of a change's net effect, whose rows are Amendments, and how to cancel it.
import ./parts { ChangeName, Slot }
import ./refusal { Refusal }
import ./state { Amendment, Record, State }

pub type Action = cancel

// What an action does to the parts lists and to the record.
pub data Revision {
  name: ChangeName,
  amendments: List<Amendment>,  // One for each row that it alters, in the rows' order.
  record: Record,
}

// Where and when the states differ, among these positions. An edit that was undone leaves no row.
pub fn net_effect(before: State, after: State, slots: [Slot]) -> List<Amendment> {
  var rows = List<Amendment>()
  for slot in Set.of(slots).keys() {
    (earlier, later) = (before.schedule(slot), after.schedule(slot))
    rows.append(earlier.differences(later).map(period => Amendment {
      slot,
      period,
      before: earlier.on(period.first),
      after: later.on(period.first),
    }))
  }

  rows
}

// Works out an action from the record alone. The parts lists may not hold what it expects.
pub fn plan(state: State, name: ChangeName, action: Action) -> Revision {
  record = state.record(name)
  if record.is_cancelled { fail Refusal.cancelled(name) }

  rows = state.rows_of(name)
  match action {
    :cancel => Revision {
      name,
      amendments: rows.map(row => put_back(row)),
      record: Record { ..record, is_cancelled: true },
    }
  }
}

fn put_back(row: Amendment) -> Amendment {
  Amendment { ..row, before: row.after, after: row.before }
}

// If this fails, discard the state.
pub fn Revision.make(self, edit state: State) {
  for amendment in @amendments { state.amend(amendment) }
  state.put_record(@name, @record)
}
