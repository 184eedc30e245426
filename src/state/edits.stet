// Editing the parts lists.
part of state

// Changes what a position holds from `before` to `after`, on every day of a period.
pub data Amendment { slot: Slot, period: Period, before: Usage?, after: Usage? }

// ## The parts that an edit needs

// It needs its assembly and any part that it puts in, but not one that it only takes out.
pub spec fn Amendment.needs(self, name: PartName) -> Bool {
  @slot.0 == name or @after?.part == name
}

// The part that each of some names stands for. Any other name stands for whichever part has it.
pub type Meant = Map<PartName, Serial>

// What an edit means when it's drafted: the parts that have its names now.
pub const current_parts: Meant = Map()

fn State.check_parts_for(self, amendment: Amendment, meant: Meant) {
  claim succeeds == @has_parts_for(amendment, meant)

  @check_meant_part(amendment.slot.0, meant)
  if amendment.after is some(usage) { @check_meant_part(usage.part, meant) }
}

fn State.check_meant_part(self, name: PartName, meant: Meant) {
  serial = @serial_of(name) else fail Refusal.no_part(name)
  if meant.get(name) is some(wanted) and wanted != serial { fail Refusal.removed(name) }
}

// Its assembly and any part that it puts in exist, and are the ones that were meant.
pub spec fn State.has_parts_for(self, amendment: Amendment, meant: Meant) -> Bool {
  @has_meant_part(amendment.slot.0, meant)
    and (if amendment.after is some(usage) { @has_meant_part(usage.part, meant) } else { true })
}

pub spec fn State.has_parts_for_all(self, amendments: [Amendment], meant: Meant) -> Bool {
  every each in amendments { @has_parts_for(each, meant) }
}

spec fn State.has_meant_part(self, name: PartName, meant: Meant) -> Bool {
  @parts.row(name) is some(part) and (meant.get(name) else part.serial) == part.serial
}

// ## Working out edits, and writing them

// What some amendments would leave in their positions. Working that out only reads the state, so it
// can be refused or cut short at no cost. Each method has to be given the same parts lists.
pub type Rewrite {
  schedules: Map<Slot, Schedule> = Map(),
  entry_count: Int,
  pub readonly amendments: ProofOnly<List<Amendment>> = proof_only([]),
}

pub fn Rewrite.new(state: State) -> Rewrite {
  // It has all the room that the state has.
  claim result.entry_count == state.entry_count and result.schedules.is_empty()

  Rewrite { entry_count: state.entry_count }
}

// Adds a group of amendments. Only their outcome has to fit the quotas on entries, so one may use
// the room that a later one frees. If this fails, discard the rewrite.
pub fn Rewrite.add(edit self, state: State, group: [Amendment], meant: Meant) {
  claim if succeeds {
    @amendments == old @amendments + group and @grew_by(old self, state, group)
  }

  claim if succeeds { state.has_parts_for_all(group, meant) }
  claim if succeeds and (old self).is_right_for(state) { @is_right_for(state) }

  // **A valid edit is accepted,** however many came before it, if it has room in its turn.
  claim if (old self).is_right_for(state)
      and state.has_parts_for_all(group, meant)
      and finds_as_reported(state, old @amendments + group)
      and (old self).has_room_for(state, group) {
    succeeds
  }

  for at, amendment in group {
    invariant @amendments == old @amendments + group[..at]
    invariant @grew_by(old self, state, group[..at])
    invariant if (old self).is_right_for(state) { @is_right_for(state) }

    proof amending.so_do_the_first(state, old @amendments + group, (old @amendments).size + at + 1)

    @amend(state, amendment, meant)
  }

  for amendment in group { @check_quotas(amendment.slot) }
}

// One test finds both kinds of conflict: a later change that's scheduled within the period, and a
// change that someone committed after the amendment was drafted.
fn Rewrite.amend(edit self, state: State, amendment: Amendment, meant: Meant) {
  // **Nothing is overwritten unseen.** It only takes out what the amendment says is there.
  spec is_as_expected = every day: Day {
    if amendment.period.has(day) {
      (old self).on(state, amendment.slot, day) == amendment.before
    }
  }

  claim succeeds == (state.has_parts_for(amendment, meant) and is_as_expected)

  // Every other day and position is left alone.
  claim every slot: Slot {
    every day: Day {
      is_edited = succeeds and slot == amendment.slot and amendment.period.has(day)
      @on(state, slot, day)
        == if is_edited { amendment.after } else { (old self).on(state, slot, day) }
    }
  }

  Amendment { slot, period, before, after } = amendment
  state.check_parts_for(amendment, meant)

  edit schedule = @schedules.get_or_insert_by(slot, () => state.schedule(slot))
  if schedule.first_difference(period, before) is some(day) { fail Refusal.conflict(slot, day) }

  @entry_count -= schedule.size()
  schedule.set(period, after)
  @entry_count += schedule.size()
  @amendments = proof_only(@amendments + [amendment])
}

fn Rewrite.check_quotas(self, slot: Slot) {
  schedule = @schedules.get(slot) else panic("the position has been amended")
  if schedule.size() > max_entries_per_position { fail Refusal.full("position") }
  if @entry_count > max_entries { fail Refusal.full("entries") }
}

// This is the only function that alters a parts list.
pub fn State.write(edit self, take rewrite: Rewrite) {
  claim every slot: Slot {
    every day: Day { @on(slot, day) == (old rewrite).on(old self, slot, day) }
  }

  @entry_count = rewrite.entry_count
  spec slots = rewrite.schedules.keys()
  spec var done = 0
  for slot, schedule in take rewrite.schedules {
    invariant every other: Slot {
      written = if slots.first_items(done).has(other) {
        (old rewrite).schedules.get(other)
      } else {
        none
      }

      every day: Day {
        @on(other, day) == (written else (old self).schedule(other)).on(day)
      }
    }

    if schedule.size() == 0 { @schedules.remove(slot) } else { @schedules.put(slot, schedule) }
    spec done += 1
  }
}

// ## Terms for the claims

// What a position would hold on a day.
spec fn Rewrite.on(self, state: State, slot: Slot, day: Day) -> Usage? {
  if @schedules.get(slot) is some(schedule) { schedule.on(day) } else { state.on(slot, day) }
}

spec fn Rewrite.entries_in(self, state: State, slot: Slot) -> Int {
  if @schedules.get(slot) is some(schedule) { schedule.size() } else { state.schedule(slot).size() }
}

// It holds the outcome of its amendments, each of which found what it reported.
pub spec fn Rewrite.is_right_for(self, state: State) -> Bool {
  finds_as_reported(state, @amendments) and every slot: Slot {
    every day: Day {
      @on(state, slot, day) == outcome(state.on(slot, day), @amendments, slot, day)
    }
  }
}

// Each amendment has room for two more entries, in its own position and in the whole store.
pub spec fn Rewrite.has_room_for(self, state: State, group: [Amendment]) -> Bool {
  @entry_count + 2 * group.size <= max_entries and every each in group {
    @entries_in(state, each.slot) + 2 * count_in(group, each.slot) <= max_entries_per_position
  }
}

// No amendment took more than that.
pub spec fn Rewrite.grew_by(self, earlier: Rewrite, state: State, group: [Amendment]) -> Bool {
  @entry_count <= earlier.entry_count + 2 * group.size and every slot: Slot {
    @entries_in(state, slot) <= earlier.entries_in(state, slot) + 2 * count_in(group, slot)
  }
}

spec fn count_in(group: [Amendment], slot: Slot) -> Int { group.count(each => each.slot == slot) }
