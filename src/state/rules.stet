// The rules that every write has to follow. One that breaks a rule saves nothing.
part of state

pub State is saved_state.Stored {
  fn rules(before: State, after: State, edit tx: saved_state.Tx) {
    tx.guard_rule("a part that's in use is never removed", used_parts_stay(before, after))
    tx.guard_rule(
      "a part keeps its serial, and a new part gets a new one",
      serials_are_unique(before, after),
    )
    tx.guard_rule("a parts list only names parts that exist", listed_parts_exist(before, after))
    tx.guard_rule("every entry is counted", entries_are_counted(before, after))
    tx.guard_rule("a record is never removed", records_stay(before, after))
    tx.guard_rule("every row belongs to a record", rows_have_records(before, after))

    // **No assembly contains itself on any date.** This never runs. It's proved of every write,
    // including any that's added later, and only tests may skip the proof (package.stet).
    if not tx.skips_proof {
      proved require if paths.has_no_cycle(before) { paths.has_no_cycle(after) }
    }
  }
}

pub proof fn new_state_has_no_cycle() {
  claim paths.has_no_cycle(State {})

  prove every path: [PartName] {
    every day: Day {
      if path.size > 1 { not paths.has_part(State {}, path[0], path[1], day) }
    }
  }
}

fn used_parts_stay(before: State, after: State) -> Bool {
  after.parts.all_changes(before.parts, (name, _, part) => {
    part is not none or not after.is_in_use(name)
  })
}

fn serials_are_unique(before: State, after: State) -> Bool {
  if after.last_serial < before.last_serial { return false }
  after.parts.all_changes(before.parts, (_, earlier, later) => {
    part = later else return true
    if earlier is some(same) { return part.serial == same.serial }
    before.last_serial < part.serial <= after.last_serial
  })
}

fn listed_parts_exist(before: State, after: State) -> Bool {
  after.schedules.all_changes(before.schedules, (slot, _, _) => {
    after.parts.has(slot.0)
      and after.schedule(slot).spans().all(span => after.parts.has(span.usage.part))
  })
}

fn entries_are_counted(before: State, after: State) -> Bool {
  added = after.schedules.total_change(before.schedules, schedule => schedule.size())
  added == after.entry_count - before.entry_count
}

fn records_stay(before: State, after: State) -> Bool {
  after.records.all_changes(before.records, (_, _, record) => record is not none)
}

fn rows_have_records(before: State, after: State) -> Bool {
  after.record_rows.all_changes(before.record_rows, (key, _, _) => after.records.has(key.0))
}
