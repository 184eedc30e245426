// The search by which a cursor takes one step.
part of state

pub data Search { found: Line?, lines_read: Int }

// The first line that leads on from a part on this day, among those whose slots come after `after`.
pub fn State.next_line(
  self,
  direction: Direction,
  part: PartName,
  day: Day,
  after: Slot?,
) -> Search {
  var lines_read = 0
  match direction {
    :down => for row in @schedules.all().under(part).after(after) {
      lines = lines_of(row.key(), row.value())
      lines_read += lines.size
      if lines.first_where(line => line.period.has(day)) is some(line) {
        return Search { found: line, lines_read }
      }
    }
    :up => {
      passed = after.map(slot => (part, slot.0, slot.1))
      for row in @schedules.all_by(it => it.where_used).under(part).after(passed) {
        line = line_for(row.walk_key())
        lines_read += 1
        if line.period.has(day) { return Search { found: line, lines_read } }
      }
    }
  }

  Search { found: none, lines_read }
}
