// The saved tables. The code that reads and edits them is in state/.
part state/catalog
part state/lists
part state/where_used
part state/search
part state/edits
part state/named_changes
part state/rules

import server/saved_state
import server/store
import ./amending { finds_as_reported, outcome }
import ./days { Day, Period }
import ./parts { ChangeName, Kind, PartName, Position, Quantity, Slot, Usage }
import ./paths
import ./refusal { Refusal }
import ./saving { Receipts }
import ./schedules { Schedule, Span }

const max_parts = 100_000

// An entry is a day on which a position changes.
const max_entries = 500_000
const max_entries_per_position = 200

const max_records = 100_000
const max_record_rows = 500_000

// Tells a part from any other that has had its name. Parts that an older build added all have 0.
pub type Serial = Int

data Part { kind: Kind, serial: Serial = 0 }

// What's known of a named change, apart from its rows. Each commit that alters the record or its
// rows adds one to `version`.
pub data Record { first_day: Day, is_cancelled: Bool = false, version: Int = 0 }

// A record's rows are Amendments. Each is saved by itself, under (change, assembly, position, last
// day), so that moving the first day of a large record writes only the rows that it alters.
type RowKey = (ChangeName, PartName, Position, Day)
data SavedRow { first: Day, before: Usage?, after: Usage? }

pub type State {
  parts: store.Table<PartName, Part> = store.Table(max_rows: max_parts),
  last_serial: Serial = 0,
  schedules: store.Table<Slot, Schedule, store.InMemory, ScheduleIndexes> =
    store.Table(max_rows: max_entries),
  entry_count: Int = 0,
  records: store.Table<ChangeName, Record> = store.Table(max_rows: max_records),
  record_rows: store.Table<RowKey, SavedRow> = store.Table(max_rows: max_record_rows),
  pub receipts: Receipts = store.Table(),  // src/saving.stet keeps these, and says why.
}

pub State is store.Tables

pub const database = saved_state.Database<State>.new()

pub fn State.new() -> State { State {} }
