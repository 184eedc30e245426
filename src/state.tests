// What the tests in state/ share.
import ./steps { Step }

pub fn amend(edit state: State, amendment: Amendment) {
  Step.set(amendment).work_out_and_write(edit state, current_parts)
}

// Each name begins with the one before it, so a search by prefix would find too much.
const names: List<PartName> = ["a", "a-", "a-1"]

fn bolt_on(assembly: PartName, position: Position, day: Day) -> Amendment {
  after = Usage { part: "bolt", quantity: 1 }
  Amendment { slot: (assembly, position), period: Period.only(day), before: none, after }
}
