// An engineering change, from the session in which it's drafted to its commit.
import ./budget { Budget }
import ./cycles
import ./days { Period }
import ./impact { Affected, Source }
import ./parts { PartName, Slot, Usage }
import ./refusal { Refusal }
import ./state { Amendment, State }
import ./structures

const max_edits = 20_000

pub type Session {
  pub period: Period,         // The days that the next edit covers.
  pub readonly draft: State,  // The state when the session began, with its edits made.
  pub readonly change: Change = Change {},
}

pub type Change { steps: List<Step> = [] }

// A replacement ends with `confirm_unused`, in case someone has found a new use for the old part.
type Step = amend(Amendment) | confirm_unused(part: PartName, period: Period)

pub fn Session.new(saved: State, period: Period) -> Session {
  Session { period, draft: copy saved }
}

// A session keeps the parts lists that it began with, but can use parts that were added since.
pub fn Session.adopt_parts(edit self, latest: State) { @draft.adopt_parts(latest) }

// Puts a part in a position, or empties it.
pub fn Session.set(edit self, slot: Slot, usage: Usage?) -> Amendment {
  @check_room(1)
  before = @draft.schedule(slot).on(@period.first)
  amendment = Amendment { slot, period: @period, before, after: usage }
  @record(amendment)
  amendment
}

// Puts one part in place of another, wherever and whenever that's used in the session's period.
// A quota may refuse it partway, so call it on a copy.
pub fn Session.replace(edit self, outgoing: PartName, incoming: PartName) -> List<Amendment> {
  @draft.check_part(outgoing)
  @draft.check_part(incoming)
  amendments = @draft.lines_using(outgoing).filter_map(line => Amendment {
    slot: line.slot,
    period: try line.period.intersection(@period),
    before: line.usage,
    after: Usage { part: incoming, quantity: line.usage.quantity },
  })

  @check_room(amendments.size + 1)

  for amendment in amendments { @record(amendment) }
  @change.steps.push(:confirm_unused(outgoing, @period))
  amendments
}

fn Session.record(edit self, amendment: Amendment) {
  @draft.amend(amendment)
  @change.steps.push(:amend(amendment))
}

fn Session.check_room(self, steps: Int) {
  if @change.steps.size + steps > max_edits { fail Refusal.full("edits") }
}

// Makes the change in the latest state, which may have other people's changes that the session
// never saw, and returns the products that it affects there. If this fails, discard the state.
pub fn Change.apply(self, edit state: State) -> List<Affected> {
  before = copy state
  var budget = Budget(), amendments = List<Amendment>()
  for step in @steps {
    match step {
      :amend(amendment) => {
        state.amend(amendment)
        amendments.push(amendment)
      }
      :confirm_unused(part, period) => check_unused(state, part, period, edit budget)
    }
  }

  // Only the outcome has to be free of cycles, so the order of the edits doesn't matter.
  check_for_cycles(state, amendments, edit budget)
  impact.products(state, net_changes(before, state, amendments), edit budget)
}

// What `apply` would do now.
pub fn Change.rehearse(self, saved: State) -> List<Affected> {
  var scratch = copy saved

  // allow(lost-edit): This is a dry run.
  @apply(edit scratch)
}

// The assemblies that end up different, and when. An edit that was undone affects nothing.
fn net_changes(before: State, after: State, amendments: [Amendment]) -> List<Source> {
  Set.of(amendments.map(amendment => amendment.slot)).keys().flat_map(slot => {
    periods = before.schedule(slot).differences(after.schedule(slot))
    periods.map(period => Source { part: slot.0, period })
  })
}

fn check_unused(state: State, part: PartName, period: Period, edit budget: Budget) {
  lines = state.lines_using(part)
  budget.spend(lines.size)
  for line in lines {
    if line.period.intersection(period) is some(used) {
      fail Refusal.conflict(line.slot, used.first)
    }
  }
}

// The state had no cycle before these amendments. So any that it has now passes through a part that
// they put in, on one of their days.
fn check_for_cycles(state: State, amendments: [Amendment], edit budget: Budget) {
  period = days.hull(amendments.map(amendment => amendment.period)) else return
  below = structures.gather(
    state,
    :down,
    amendments.filter_map(amendment => amendment.after?.part),
    period,
  )
  cycles.refuse_any(below, period, edit budget)
}
