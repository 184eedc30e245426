// The where-used index, which finds the lines that use a part.
part of state

// A whole line, with its part first: (part, assembly, position, first day, last day, quantity). So
// finding where a part is used doesn't read what else those positions have held.
type UseKey = (PartName, PartName, Position, Day, Day, Quantity)

data ScheduleIndexes { where_used: store.Index<UseKey> }

ScheduleIndexes is store.Indexes<Slot, Schedule> {
  fn add_keys(edit self, slot: Slot, schedule: Schedule) {
    // The index is given a key for each of the position's lines, and no other key.
    claim every key: UseKey {
      @where_used.has(key)
        == ((old @where_used).has(key) or schedule.spans().any(span => is_key_of(key, slot, span)))
    }

    for span in schedule.spans() {
      Span { period, usage } = span
      @where_used.add((usage.part, slot.0, slot.1, period.first, period.last, usage.quantity))
    }
  }
}

// Whether `line_for` reads the key as this line.
spec fn is_key_of(key: UseKey, slot: Slot, span: Span) -> Bool {
  key.3 <= key.4 and line_for(key) == Line { slot, period: span.period, usage: span.usage }
}

// The lines that use a part on any date, by assembly, then by position and then by date.
pub fn State.lines_using(self, part: PartName) -> List<Line> {
  // The prover doesn't know what a walk of an index gives, if a row can have many keys in it.
  tested claim @are_lines_from(part, :up, result)

  @schedules.all_by(it => it.where_used).under(part).map(row => line_for(row.walk_key()))
}

// The claim on `lines_using`, which is only tested. A proof that needs it has this as a condition.
pub spec fn State.is_index_right(self) -> Bool {
  every part: PartName {
    if @lines_using(part) returns lines { @are_lines_from(part, :up, lines) }
  }
}

fn line_for(key: UseKey) -> Line {
  (part, assembly, position, first, last, quantity) = key
  Line {
    slot: (assembly, position),
    period: Period { first, last },
    usage: Usage { part, quantity },
  }
}
