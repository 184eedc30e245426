// One step of a change. A session's draft and its commit both make a step in the same way: they
// work it out, which may be refused but alters nothing, and then write it, which can't be refused.
import ./amending { finds_as_reported, is_amended }
import ./days { Period }
import ./parts { PartName }
import ./records { Revision }
import ./state { Amendment, Meant, Rewrite, State }

pub type Step =
  | set(Amendment)  // A SET or a CLEAR.
  | replace(amendments: List<Amendment>, outgoing: PartName, period: Period)
  | revise(Revision)  // A CANCEL or a MOVE.

pub fn Step.amendments(self) -> List<Amendment> {
  match self {
    :set(amendment) => [amendment]
    :replace(amendments, _, _) => amendments
    :revise(revision) => revision.amendments
  }
}

// The same for claims, which check `Step.amendments` by it.
pub spec fn amendments_of(step: Step) -> [Amendment] {
  match step {
    :set(amendment) => [amendment]
    :replace(amendments, _, _) => amendments
    :revise(revision) => revision.amendments
  }
}

// Each line of a REPLACE has to fit the quotas on entries in its turn. For a CANCEL or a MOVE only
// the outcome does, so that a change that fitted can be undone.
pub fn Step.work_out(self, state: State, meant: Meant) -> Rewrite {
  spec wanted = amendments_of(self)
  claim if succeeds { result.amendments == wanted and result.is_right_for(state) }
  claim if succeeds { state.has_parts_for_all(wanted, meant) }

  // A valid step of any size is accepted, if there's room for all of it at once. `Rewrite.add` says
  // more of a REPLACE, each of whose lines only needs room in its turn.
  claim if state.has_parts_for_all(wanted, meant)
      and finds_as_reported(state, wanted)
      and Rewrite(state).has_room_for(state, wanted) {
    succeeds
  }

  var rewrite = Rewrite(state)
  match self {
    :set(amendment) => rewrite.add(state, [amendment], meant)
    :replace(amendments, _, _) => for at, amendment in amendments {
      // So the claim that `Rewrite.add` accepts a valid edit applies to each line.
      invariant rewrite.amendments == amendments[..at] and rewrite.is_right_for(state)
      invariant rewrite.grew_by(Rewrite(state), state, amendments[..at])

      proof amending.so_do_the_first(state, amendments, at + 1)

      rewrite.add(state, [amendment], meant)
    }
    :revise(revision) => rewrite.add(state, revision.amendments, meant)
  }

  rewrite
}

// `rewrite` is what the step works out to in this state.
pub fn Step.write(self, edit state: State, take rewrite: Rewrite) {
  state.write(rewrite)
  if self is :revise(revision) { revision.update_record(edit state) }
}

pub fn Step.work_out_and_write(self, edit state: State, meant: Meant) {
  spec wanted = amendments_of(self)
  claim if succeeds {
    is_amended(old state, state, wanted) and finds_as_reported(old state, wanted)
  }

  claim if succeeds { (old state).has_parts_for_all(wanted, meant) }
  claim if succeeds and self is :revise(revision) { revision.leads(old state, state) }
  claim if fails { identical(state, old state) }

  rewrite = @work_out(state, meant)
  @write(edit state, rewrite)
}
