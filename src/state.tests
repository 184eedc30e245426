// These tests break each rule in `State.rules` on purpose, which the commands never do.

const january: Period = Period { first: 0, last: 30 }

// Returns whether the rules allow this edit, starting from a State that has a hub and a bolt.
fn is_allowed(make_edit: fn(edit State) fails Refusal) -> Bool {
  var before = State.new()
  before.add_part("hub", :part)
  before.add_part("bolt", :part)

  var after = copy before, tx = saved_state.fake_tx("", Moment.epoch())
  make_edit(edit after)
  saved_state.run_rules(before, after, edit tx)
  tx.broken_rule is none
}

fn put_unchecked(edit state: State, assembly: PartName, part: PartName, entries_counted: Int) {
  var schedule = Schedule()
  schedule.set(january, Usage { part, quantity: 1 })
  state.schedules.put((assembly, 1), schedule)
  state.entry_count += entries_counted
}

test "a parts list can't name a part that doesn't exist" {
  expect is_allowed(state => put_unchecked(edit state, "hub", "bolt", 2))
  expect not is_allowed(state => put_unchecked(edit state, "hub", "nut", 2))
  expect not is_allowed(state => put_unchecked(edit state, "rim", "bolt", 2))
}

test "an entry can't escape the quota's count" {
  expect not is_allowed(state => put_unchecked(edit state, "hub", "bolt", 1))
}

test "a part can't be removed" { expect not is_allowed(state => state.parts.remove("bolt")) }
