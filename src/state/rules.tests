// These tests break each rule in `State.rules` on purpose, which the commands never do.

const january: Period = Period { first: 0, last: 30 }

// Returns whether the rules allow this edit, starting from a State that has a hub, a bolt and
// a record, and in which these amendments have been made.
fn is_allowed(make_edit: fn(edit State) fails Refusal, saved: [Amendment] = []) -> Bool {
  var before = State.new()
  before.add_part("hub", :part)
  before.add_part("bolt", :part)
  before.add_record("ECO-1", [bolt_on("hub", 1, 0)])
  for amendment in saved { amend(edit before, amendment) }

  var after = copy before, tx = saved_state.fake_tx("", Moment.epoch())
  make_edit(edit after)
  saved_state.run_rules(before, after, edit tx)
  tx.broken_rule is none
}

fn put_unchecked(edit state: State, assembly: PartName, part: PartName, entries_counted: Int) {
  var schedule = Schedule()
  schedule.set(january, Usage { part, quantity: 1 })
  state.schedules.put((assembly, 1), schedule)
  state.entry_count += entries_counted
}

test "a parts list can't name a part that doesn't exist" {
  expect is_allowed(state => put_unchecked(edit state, "hub", "bolt", 2))
  expect not is_allowed(state => put_unchecked(edit state, "hub", "nut", 2))
  expect not is_allowed(state => put_unchecked(edit state, "rim", "bolt", 2))
}

test "an entry can't escape the quota's count" {
  expect not is_allowed(state => put_unchecked(edit state, "hub", "bolt", 1))
}

test "a part can't be given a serial that another may have had" {
  expect is_allowed(state => state.add_part("nut", :part))
  expect is_allowed(state => state.mark_part("hub", :product))
  expect not is_allowed(state => state.parts.put("nut", Part { kind: :part, serial: each(2, 3) }))
  expect not is_allowed(state => state.parts.put("hub", Part { kind: :product }))
  expect not is_allowed(state => { state.last_serial = 1 })
}

test "a part can't be removed while it has a parts list, or is on one" {
  name: PartName = each("hub", "bolt")
  expect is_allowed(state => state.parts.remove(name))
  expect not is_allowed(state => state.parts.remove(name), saved: [bolt_on("hub", 2, 0)])
}

test "a part can't be removed while a cancel would bring it back" {
  name: PartName = each("hub", "bolt")
  added = bolt_on("hub", 1, 0)
  expect not is_allowed(state => {
    state.put_rows("ECO-1", [Amendment { ..added, before: added.after, after: none }])
    state.parts.remove(name)
  })
}

test "a record can't be removed, and a row can't be saved without one" {
  expect not is_allowed(state => state.records.remove("ECO-1"))
  expect is_allowed(state => state.put_rows("ECO-1", [bolt_on("hub", 2, 0)]))
  expect not is_allowed(state => state.put_rows("ECO-2", [bolt_on("hub", 2, 0)]))
}
