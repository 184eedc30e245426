// The parts that exist: adding, marking, removing and listing them.
part of state

pub fn State.check_part(self, name: PartName) {
  if not @parts.has(name) { fail Refusal.no_part(name) }
}

pub fn State.serial_of(self, name: PartName) -> Serial? { @parts.get(name)?.serial }

pub fn State.is_product(self, name: PartName) -> Bool { @parts.get(name)?.kind == :product }

pub fn State.add_part(edit self, name: PartName, kind: Kind) -> ignorable Serial {
  if @parts.has(name) { fail Refusal.exists(name) }
  if @parts.size() >= max_parts { fail Refusal.full("parts") }
  @last_serial += 1
  @parts.insert(name, Part { kind, serial: @last_serial })
  @last_serial
}

pub fn State.mark_part(edit self, name: PartName, kind: Kind) {
  if not @parts.update(name, part => { part.kind = kind }) { fail Refusal.no_part(name) }
}

pub fn State.remove_part(edit self, name: PartName) {
  // **Just that part.** No parts list or record is altered, and a refusal removes nothing.
  claim identical(self, State { ..old self, parts: @parts })
  claim every other: PartName {
    @parts.row(other) == if succeeds and other == name { none } else { (old @parts).row(other) }
  }

  // **No parts list is left naming it,** on any date.
  claim if succeeds and (old self).is_index_right() { not (old self).is_ever_listed(name) }

  // **No change that can still be cancelled needs it** to put its old contents back.
  claim if succeeds { not (old self).is_needed_to_cancel(name) }

  // It isn't refused without a reason.
  claim if fails and (old self).is_index_right() {
    not (old @parts).has(name)
      or (old self).is_ever_listed(name)
      or (old self).is_needed_to_cancel(name)
  }

  @check_part(name)
  if @is_in_use(name) { fail Refusal.in_use(name) }
  @parts.remove(name)
}

// On some day, the part has a parts list or is on one.
spec fn State.is_ever_listed(self, name: PartName) -> Bool {
  any slot: Slot {
    any day: Day {
      @on(slot, day) is some(usage) and (slot.0 == name or usage.part == name)
    }
  }
}

// An active record has a row whose old contents would name the part, if they were put back.
spec fn State.is_needed_to_cancel(self, name: PartName) -> Bool {
  any key: RowKey {
    @record_named(key.0) is some(record)
      and not record.is_cancelled
      and @record_rows.row(key)?.before is some(usage)
      and (key.1 == name or usage.part == name)
  }
}

fn State.is_in_use(self, name: PartName) -> Bool {
  claim if @is_index_right() {
    result == (@is_ever_listed(name) or @is_needed_to_cancel(name))
  }

  claim if @is_needed_to_cancel(name) { result }

  not @lines_in(name).is_empty() or not @lines_using(name).is_empty() or @is_kept_for_cancel(name)
}

// Whether cancelling some change would put the part back on a parts list, or give it one again.
// This reads every record's rows. A REMOVE is rare, and an index would slow each named commit.
fn State.is_kept_for_cancel(self, name: PartName) -> Bool {
  claim result == @is_needed_to_cancel(name)

  for row in @record_rows.all() {
    (change, assembly, _, _) = row.key()
    displaced = row.value().before else continue
    if assembly != name and displaced.part != name { continue }
    if @records.get(change)?.is_cancelled == false { return true }
  }

  false
}

// For a draft, whose lines may then name a part that has been removed. Its commit checks for that.
pub fn State.adopt_parts(edit self, latest: State) { @parts = copy latest.parts }

pub fn State.parts_after(self, after: PartName?, count: Int) -> List<(PartName, Kind)> {
  @parts.all().after(after).limit(count).map(row => (row.key(), row.value().kind))
}
