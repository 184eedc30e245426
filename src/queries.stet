// The requests that only read, and their replies.
import ./protocol { Query }
import ./state { State }

const page_size = 1_000

pub fn answer(state: State, query: Query) -> Text {
  match query {
    :parts(after) =>
      listing(state.parts_after(after, page_size).map(((name, kind)) => "{name} {kind.name}"))
  }
}

// The reply "OK n", followed by the n rows.
pub fn listing(rows: [Text]) -> Text {
  var reply = "OK {rows.size}"
  for row in rows { reply.add("\n{row}") }
  reply
}
