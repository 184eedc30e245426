// The record of a change's net effect. Each of its rows is an Amendment.
import ./parts { Slot }
import ./state { Amendment, State }

// Where and when the states differ, among these positions. An edit that was undone leaves no row.
pub fn net_effect(before: State, after: State, slots: [Slot]) -> List<Amendment> {
  var rows = List<Amendment>()
  for slot in Set.of(slots).keys() {
    (earlier, later) = (before.schedule(slot), after.schedule(slot))
    rows.append(earlier.differences(later).map(period => Amendment {
      slot,
      period,
      before: earlier.on(period.first),
      after: later.on(period.first),
    }))
  }

  rows
}
