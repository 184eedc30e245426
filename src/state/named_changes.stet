// Reading and saving the records of named changes.
part of state

pub fn State.record(self, name: ChangeName) -> Record {
  @records.get(name) else fail Refusal.no_change(name)
}

pub fn State.check_name_is_free(self, name: ChangeName) {
  if @records.has(name) { fail Refusal.exists(name) }
}

pub fn State.records_after(self, after: ChangeName?, count: Int) -> List<(ChangeName, Record)> {
  @records.all().after(after).limit(count).to_list()
}

pub spec fn State.record_named(self, name: ChangeName) -> Record? { @records.row(name) }

// The claims about a record's rows all come down to this.
pub spec fn State.has_row(self, name: ChangeName, row: Amendment) -> Bool {
  @record_rows.row(key_for(name, row)) is some(saved)
    and saved.first == row.period.first
    and saved.before == row.before
    and saved.after == row.after
}

pub spec fn share_a_key(one: Amendment, other: Amendment) -> Bool {
  one.slot == other.slot and one.period.last == other.period.last
}

pub spec fn has_one_for_each_key(rows: [Amendment]) -> Bool {
  every one in rows {
    every other in rows { one == other or not share_a_key(one, other) }
  }
}

// A record's rows, by assembly, then by position and then by date.
pub fn State.rows_of(self, name: ChangeName) -> List<Amendment> {
  claim every row: Amendment { result.has(row) == @has_row(name, row) }

  @record_rows.all().under(name).to_list().map(((key, saved)) => row_for(key, saved))
}

fn row_for(key: RowKey, saved: SavedRow) -> Amendment {
  Amendment {
    slot: (key.1, key.2),
    period: Period { first: saved.first, last: key.3 },
    before: saved.before,
    after: saved.after,
  }
}

fn key_for(name: ChangeName, row: Amendment) -> RowKey {
  (name, row.slot.0, row.slot.1, row.period.last)
}

// Each replaces any row for the same position that ends on the same day.
pub fn State.put_rows(edit self, name: ChangeName, rows: [Amendment]) {
  claim if has_one_for_each_key(rows) { @has_rows_from(old self, name, rows, rows) }

  for at, row in rows {
    invariant if has_one_for_each_key(rows) {
      @has_rows_from(old self, name, rows[..at], rows[..at])
    }

    saved = SavedRow { first: row.period.first, before: row.before, after: row.after }
    @record_rows.put(key_for(name, row), saved)
  }
}

pub fn State.drop_rows(edit self, name: ChangeName, rows: [Amendment]) {
  claim @has_rows_from(old self, name, rows, [])

  for row in rows { @record_rows.remove(key_for(name, row)) }
}

// The record has the rows that it had, less those with the keys of `removed`, and those of `added`.
pub spec fn State.has_rows_from(
  self,
  earlier: State,
  name: ChangeName,
  removed: [Amendment],
  added: [Amendment],
) -> Bool {
  every row: Amendment {
    is_left = earlier.has_row(name, row) and not removed.any(each => share_a_key(each, row))
    @has_row(name, row) == (is_left or added.has(row))
  }
}

// The name has to be free.
pub fn State.add_record(edit self, name: ChangeName, rows: [Amendment]) {
  require @record_rows.count_under(name) == 0
  claim if succeeds and has_one_for_each_key(rows) {
    every row: Amendment { @has_row(name, row) == rows.has(row) }
  }

  claim if succeeds {
    @record_named(name) is some(record)
      and every row in rows { record.first_day <= row.period.first }
  }

  first_day = rows.map(row => row.period.first).min() else fail Refusal.empty
  if @records.size() >= max_records or @record_rows.size() + rows.size > max_record_rows {
    fail Refusal.full("changes")
  }

  @records.insert(name, Record { first_day })
  @put_rows(name, rows)
}

pub fn State.put_record(edit self, name: ChangeName, record: Record) { @records.put(name, record) }

// Gives the record a new version, unless it's just as it was before this commit.
pub fn State.count_version(edit self, name: ChangeName, before: State) {
  record = @record(name)
  if record != before.record(name) or @rows_of(name) != before.rows_of(name) {
    @records.put(name, Record { ..record, version: record.version + 1 })
  }
}
