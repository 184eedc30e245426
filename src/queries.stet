// The requests that only read.
import ./parts { PartName, Position }
import ./protocol { Query }
import ./replies
import ./state { Line, State }

const page_size = 1_000

pub fn answer(state: State, query: Query) -> Text {
  match query {
    :parts(after) => replies.parts(state.parts_after(after, page_size))
    :lines(assembly, after) => replies.lines(page_of_lines(state, assembly, after))
  }
}

// A page ends with a whole position, so that the next can begin after that position.
fn page_of_lines(state: State, assembly: PartName, after: Position?) -> List<Line> {
  state.check_part(assembly)
  var page = List<Line>()
  for line in state.lines_in(assembly) {
    if after is some(position) and line.slot.1 <= position { continue }
    if page.size >= page_size and page.last()?.slot != line.slot { break }
    page.push(line)
  }

  page
}
