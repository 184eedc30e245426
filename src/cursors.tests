import ./parts { Usage }
import ./state { Amendment, amend }

const names: List<PartName> = ["a", "b", "c"]

type Name = Int where 0 <= it < 3
type Place = Int where 1 <= it <= 3
type Today = Int where 0 <= it <= 1
type Edit = (Name, Place, Today, (Name, Place)?)

fn make(edit state: State, wanted: Edit) -> Slot {
  (assembly, position, day, held) = wanted
  slot: Slot = (names[assembly], position)
  after = held.map(((part, quantity)) => Usage { part: names[part], quantity })
  amendment = Amendment {
    slot,
    period: Period.only(day),
    before: state.schedule(slot).on(day),
    after,
  }

  amend(edit state, amendment)
  slot
}

test "a cursor shows the same rows, however long ago its snapshot was frozen" (
  earlier: [Edit; 12],
  later: List<Edit>,
  skip_after: Place,
) {
  var state = State.new()
  for name in names { state.add_part(name, :part) }
  for wanted in earlier { _ = make(edit state, wanted) }

  var behind = Snapshot(Frozen.of(copy state))
  for wanted in later { behind.note_edit(make(edit state, wanted)) }

  for direction in Direction.all {
    for part in names {
      walks = [behind, Snapshot(Frozen.of(copy state))].map(snapshot => {
        var cursor = Cursor(state, snapshot, Start { direction, part, day: 1, count: 1 })
        first = cursor.next_rows(skip_after)
        cursor.skip(none)
        first + cursor.next_rows(1_000)
      })

      expect walks[0] == walks[1]
    }
  }
}
