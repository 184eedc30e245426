import ../records { Revision }
import ../steps { Step }

fn revise(state: State, amendments: [Amendment]) -> Rewrite {
  revision = Revision { name: "ECO-1", amendments, record: Record { first_day: 0 } }
  Step.revise(revision).work_out(state, current_parts)
}

fn replace_bolts(state: State, amendments: [Amendment]) -> Rewrite {
  Step.replace(amendments, "bolt", Period.only(0)).work_out(state, current_parts)
}

test "a cancel or a move may use an entry that it frees later, but no more than there's room for" {
  var state = State.new()
  for name in ["hub", "bolt"] { state.add_part(name, :part) }
  (first, second) = (bolt_on("hub", 1, 0), bolt_on("hub", 2, 0))
  amend(edit state, second)
  state.entry_count = 500_000

  clear_second = Amendment { ..second, before: second.after, after: none }
  expect revise(state, [first, clear_second]).entry_count == 500_000
  expect revise(state, [first]) fails :full("entries")

  // A REPLACE may not, since each of its lines has to fit in its turn.
  expect replace_bolts(state, [first, clear_second]) fails :full("entries")
  expect replace_bolts(state, [clear_second, first]).entry_count == 500_000
}

test "a cancel or a move can't fill a position unless both of its parts exist" {
  (present, missing) = each(("hub", "bolt"), ("bolt", "hub"))
  var state = State.new()
  state.add_part(present, :part)
  expect revise(state, [bolt_on("hub", 1, 0)]) fails Refusal.no_part(missing)
}
