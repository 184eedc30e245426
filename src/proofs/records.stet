// Why a change can be moved any number of times, and still be cancelled.
part of records

// Only the prover uses this. It's a function because a claim can't make calls that edit.
pub fn move_and_cancel(edit state: State, name: ChangeName, dates: [Day], original: State) {
  // **All is as it was before the change,** in every position and on every day.
  claim if succeeds and is_exact(old state, name, original) {
    every slot: Slot {
      every day: Day { state.on(slot, day) == original.on(slot, day) }
    }
  }

  for date in dates {
    invariant if is_exact(old state, name, original) { is_exact(state, name, original) }

    spec earlier = state
    revision = revision_for(state, name, :move(date))
    Step.revise(copy revision).work_out_and_write(edit state, current_parts)
    prove if is_exact(earlier, name, original) { is_exact(state, name, original) } by {
      if date < (earlier.record_named(name)?.first_day else date) {
        advancing_keeps_it_exact(revision, date, original, earlier, state)
      } else {
        postponing_keeps_it_exact(revision, date, original, earlier, state)
      }
    }
  }

  spec moved = state
  revision = revision_for(state, name, :cancel)
  Step.revise(copy revision).work_out_and_write(edit state, current_parts)
  prove if is_exact(moved, name, original) {
    every slot: Slot {
      every day: Day { state.on(slot, day) == original.on(slot, day) }
    }
  } by {
    cancelling_restores(revision, original, moved, state)
  }
}

// ## What each action plans

spec fn Revision.cancels(self, state: State) -> Bool { @puts_back_through(state, end_of_time) }

spec fn Revision.postpones(self, state: State, date: Day) -> Bool {
  are_dropped = every row: Amendment {
    @dropped.has(row) == (state.has_row(@name, row) and row.period.last < date)
  }

  is_first = every row: Amendment {
    if state.has_row(@name, row) and date <= row.period.last {
      @record.first_day <= max(row.period.first, date)
    }
  }

  are_moved = (every each in @moved {
    any row: Amendment {
      state.has_row(@name, row) and row.period.first < date and is_moved_to(each, row, date)
    }
  })
    and every row: Amendment {
      if state.has_row(@name, row) and row.period.first < date <= row.period.last {
        any each in @moved { is_moved_to(each, row, date) }
      }
    }

  @puts_back_through(state, date - 1) and are_dropped and is_first and are_moved
}

spec fn Revision.advances(self, state: State, first_day: Day, date: Day) -> Bool {
  are_real = every each in @amendments {
    any row: Amendment {
      state.has_row(@name, row) and extends(each, row, first_day) and each.period.first == date
    }
  }

  are_moved = every each in @moved {
    any row: Amendment {
      state.has_row(@name, row) and row.period.first == first_day and is_moved_to(each, row, date)
    }
  }

  are_all = every row: Amendment {
    if state.has_row(@name, row) and row.period.first == first_day {
      (any each in @amendments { extends(each, row, first_day) and each.period.first == date })
        and any each in @moved { is_moved_to(each, row, date) }
    }
  }

  are_real and are_moved and are_all and @dropped.is_empty() and @record.first_day == date
}

// Its amendments put back just those of the record's days that aren't after `last`.
spec fn Revision.puts_back_through(self, state: State, last: Int) -> Bool {
  are_real = every each in @amendments {
    each.period.last <= last
      and any row: Amendment { state.has_row(@name, row) and undoes(each, row) }
  }

  are_all = every row: Amendment {
    if state.has_row(@name, row) and row.period.first <= last {
      any each in @amendments {
        undoes(each, row) and each.period.last == min(row.period.last, last)
      }
    }
  }

  are_real and are_all
}

spec fn is_moved_to(moved: Amendment, row: Amendment, date: Day) -> Bool {
  share_a_key(moved, row)
    and moved.period.first == date
    and moved.before == row.before
    and moved.after == row.after
}

// ## Lemmas

proof fn cancelling_restores(revision: Revision, original: State, before: State, after: State) {
  require is_exact(before, revision.name, original), revision.cancels(before)
  require revision.leads(before, after)
  claim every slot: Slot {
    every day: Day { after.on(slot, day) == original.on(slot, day) }
  }

  // A cancel alters the parts lists as a move past the end of time would.
  putting_back(revision, end_of_time, original, before, after)
}

proof fn putting_back(revision: Revision, last: Int, original: State, before: State, after: State) {
  require is_exact(before, revision.name, original), revision.puts_back_through(before, last)
  require is_amended(before, after, revision.amendments)
  claim every slot: Slot {
    every day: Day {
      after.on(slot, day) == if day <= last { original.on(slot, day) } else { before.on(slot, day) }
    }
  }
}

proof fn postponing_keeps_it_exact(
  revision: Revision,
  date: Day,
  original: State,
  before: State,
  after: State,
) {
  require is_exact(before, revision.name, original), revision.postpones(before, date)
  require revision.leads(before, after)
  claim is_exact(after, revision.name, original)

  putting_back(revision, date - 1, original, before, after)
  prove has_one_for_each_key(revision.moved)
}

proof fn advancing_keeps_it_exact(
  revision: Revision,
  date: Day,
  original: State,
  before: State,
  after: State,
) {
  require is_exact(before, revision.name, original), revision.leads(before, after)
  require before.record_named(revision.name) is some(record)
    and date < record.first_day
    and revision.advances(before, record.first_day, date)
  claim is_exact(after, revision.name, original)

  Revision { name, amendments, moved, .. } = revision
  first_day = before.record_named(name)?.first_day else date
  amending.displaces_what_one_expects(before, amendments)
  prove has_one_for_each_key(moved)

  // No row has a day before the first, so the days that are added were still as in the original.
  prove every slot: Slot {
    every day: Day {
      if day < first_day { before.on(slot, day) == original.on(slot, day) }
    }
  }

  prove every slot: Slot {
    every day: Day {
      if not covers(amendments, slot, day) { after.on(slot, day) == before.on(slot, day) }
    }
  }

  // A position has only one thing on the first day, so its amendments all agree.
  prove every each in amendments {
    each.period.first == date
      and each.period.last == first_day - 1
      and each.before == original.on(each.slot, first_day)
      and each.after == before.on(each.slot, first_day)
  }

  prove every each in amendments { is_true(each, original, after) }
  prove every each in moved { is_true(each, original, after) }
  prove every row: Amendment {
    if before.has_row(name, row) and not after.has_row(name, row) {
      any each in moved { is_moved_to(each, row, date) }
    }
  }

  prove every each in moved { after.has_row(name, each) }

  prove every slot: Slot {
    every day: Day {
      if covers(moved, slot, day) { is_recorded(after, name, slot, day) }
    }
  }
}
