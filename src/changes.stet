// An engineering change, from the session in which it's drafted to its commit.
import ./budget { Budget }
import ./cycles
import ./days { Period }
import ./parts { Slot, Usage }
import ./refusal { Refusal }
import ./state { Amendment, State }
import ./structures

const max_edits = 20_000

pub type Session {
  pub period: Period,         // The days that the next edit covers.
  pub readonly draft: State,  // The state when the session began, with its edits made.
  pub readonly change: Change = Change {},
}

pub type Change { amendments: List<Amendment> = [] }

pub fn Session.new(saved: State, period: Period) -> Session {
  Session { period, draft: copy saved }
}

// Puts a part in a position, or empties it.
pub fn Session.set(edit self, slot: Slot, usage: Usage?) -> Amendment {
  if @change.amendments.size >= max_edits { fail Refusal.full("edits") }
  before = @draft.schedule(slot).on(@period.first)
  amendment = Amendment { slot, period: @period, before, after: usage }
  @draft.amend(amendment)
  @change.amendments.push(amendment)
  amendment
}

// Makes the change in the latest state, which may have other people's changes that the session
// never saw. If this fails, discard the state.
pub fn Change.apply(self, edit state: State) {
  for amendment in @amendments { state.amend(amendment) }

  // Only the outcome has to be free of cycles, so the order of the edits doesn't matter.
  var budget = Budget()
  check_for_cycles(state, @amendments, edit budget)
}

// The state had no cycle before these amendments. So any that it has now passes through a part that
// they put in, on one of their days.
fn check_for_cycles(state: State, amendments: [Amendment], edit budget: Budget) {
  period = days.hull(amendments.map(amendment => amendment.period)) else return
  below =
    structures.gather(state, amendments.filter_map(amendment => amendment.after?.part), period)
  if cycles.find(below.links, period, edit budget) is some(cycle) {
    fail Refusal.cycle(cycle.day, cycle.parts.map(part => below.name(part)))
  }
}
