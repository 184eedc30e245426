// What it means to make a list of amendments. These terms are only for claims.
import ./days { Day }
import ./parts { Slot, Usage }
import ./state { Amendment, State }

pub spec fn covers(amendments: [Amendment], slot: Slot, day: Day) -> Bool {
  any each in amendments { each.slot == slot and each.period.has(day) }
}

// On each day, each position holds what the last amendment that covers it put there. If none
// covers it, it holds what it did before.
pub spec fn is_amended(before: State, after: State, amendments: [Amendment]) -> Bool {
  every slot: Slot {
    every day: Day {
      after.on(slot, day) == outcome(before.on(slot, day), amendments, slot, day)
    }
  }
}

// On all of its days, each amendment finds its `before` there, once the earlier ones are made.
pub spec fn finds_as_reported(before: State, amendments: [Amendment]) -> Bool {
  last = amendments.last() else return true
  earlier = amendments[..amendments.size - 1]
  finds_as_reported(before, earlier) and every day: Day {
    if last.period.has(day) {
      outcome(before.on(last.slot, day), earlier, last.slot, day) == last.before
    }
  }
}

pub spec fn outcome(held: Usage?, amendments: [Amendment], slot: Slot, day: Day) -> Usage? {
  claim if covers(amendments, slot, day) {
    any each in amendments {
      each.slot == slot and each.period.has(day) and each.after == result
    }
  } else {
    result == held
  }

  last = amendments.last() else return held
  if last.slot == slot and last.period.has(day) { return last.after }
  outcome(held, amendments[..amendments.size - 1], slot, day)
}

// ## Lemmas

// Making one list and then another is the same as making them as one list.
pub proof fn one_after_another(
  before: State,
  between: State,
  first: [Amendment],
  second: [Amendment],
) {
  require is_amended(before, between, first)
  claim every slot: Slot {
    every day: Day {
      outcome(before.on(slot, day), first + second, slot, day)
        == outcome(between.on(slot, day), second, slot, day)
    }
  }

  claim if finds_as_reported(before, first) and finds_as_reported(between, second) {
    finds_as_reported(before, first + second)
  }

  if second.size > 0 {
    earlier = second[..second.size - 1]
    one_after_another(before, between, first, earlier)
  }
}

// What a day held at the start is what one of the amendments that cover it expects.
pub proof fn displaces_what_one_expects(before: State, amendments: [Amendment]) {
  require finds_as_reported(before, amendments)
  claim every slot: Slot {
    every day: Day {
      if covers(amendments, slot, day) {
        any each in amendments {
          each.slot == slot and each.period.has(day) and each.before == before.on(slot, day)
        }
      }
    }
  }

  if amendments.size > 0 {
    displaces_what_one_expects(before, amendments[..amendments.size - 1])
  }
}

// If every amendment finds what it reported, so do the first few.
pub proof fn so_do_the_first(before: State, amendments: [Amendment], count: Int) {
  require 0 <= count <= amendments.size
  claim if finds_as_reported(before, amendments) { finds_as_reported(before, amendments[..count]) }

  if count < amendments.size {
    so_do_the_first(before, amendments[..amendments.size - 1], count)
  }
}
