// The saved data, and the rules that every change to it has to follow.
import server/saved_state
import server/store
import ./parts { Kind, PartName }
import ./refusal { Refusal }

const max_parts = 100_000

data Part { kind: Kind }

pub type State { parts: store.Table<PartName, Part> = store.Table(max_rows: max_parts) }

pub State is store.Tables

pub const database = saved_state.Database<State>.new()

pub fn State.new() -> State { State {} }

pub State is saved_state.Stored {
  fn rules(before: State, after: State, edit tx: saved_state.Tx) {
    parts_stay = after.parts.all_changes(before.parts, (_, _, part) => part is not none)
    tx.guard_rule("a part is never removed", parts_stay)
  }
}

// ## Parts

pub fn State.add_part(edit self, name: PartName, kind: Kind) {
  if @parts.has(name) { fail Refusal.exists(name) }
  if @parts.size() >= max_parts { fail Refusal.full("parts") }
  @parts.insert(name, Part { kind })
}

pub fn State.mark_part(edit self, name: PartName, kind: Kind) {
  if not @parts.update(name, part => { part.kind = kind }) { fail Refusal.no_part(name) }
}

pub fn State.parts_after(self, after: PartName?, count: Int) -> List<(PartName, Kind)> {
  @parts.all().after(after).limit(count).map(row => (row.key(), row.value().kind))
}
