// The requests that only read.
import ./budget { Budget }
import ./cycles
import ./days { Day, Period }
import ./impact { Affected, Source }
import ./parts { PartName, Position, Quantity }
import ./paths { Build }
import ./protocol { Query }
import ./refusal { Refusal }
import ./replies
import ./state { Line, State }
import ./structures
import ./totals

const page_size = 1_000

pub fn answer(state: State, query: Query) -> Text {
  match query {
    :parts(after) => replies.parts(state.parts_after(after, page_size))
    :lines(assembly, after) => replies.lines(page_of_lines(state, assembly, after))
    :totals(assembly, day, count) => replies.totals(totals_for(state, assembly, day, count))
    :products(part, period) => replies.products(products_using(state, part, period))
    :changes(after) => replies.changes(state.records_after(after, page_size))
    :show(name) => {
      _ = state.record(name)
      replies.effect(state.rows_of(name))
    }
  }
}

// A page ends with a whole position, so that the next can begin after that position.
fn page_of_lines(state: State, assembly: PartName, after: Position?) -> List<Line> {
  state.check_part(assembly)
  var page = List<Line>()
  for line in state.lines_in(assembly) {
    if after is some(position) and line.slot.1 <= position { continue }
    if page.size >= page_size and page.last()?.slot != line.slot { break }
    page.push(line)
  }

  page
}

// Every part and assembly below this one, by name.
fn totals_for(
  state: State,
  assembly: PartName,
  day: Day,
  count: Quantity,
) -> List<(PartName, i128)> {
  // **Exact totals,** of the parts lists as they stand on the day.
  spec build = Build { assembly, day, count }
  claim if succeeds { totals.are_exact(result, state, build) }

  state.check_part(assembly)
  below = structures.gather(state, :down, [assembly], Period.only(day))

  // A session's draft may have a cycle.
  var budget = Budget()
  cycles.refuse_any(below, Period.only(day), edit budget)

  listed = totals.by_name(below, count) else fail Refusal.overflow
  proof totals.gathering_is_enough(listed, below, state, build)
  listed
}

fn products_using(state: State, part: PartName, period: Period) -> List<Affected> {
  claim if succeeds and state.is_index_right() {
    impact.lists_just(
      result,
      state,
      (product, day) => period.has(day) and paths.reaches(state, product, part, day),
    )
  }

  state.check_part(part)
  var budget = Budget()
  impact.products(state, [Source { part, period }], edit budget)
}
