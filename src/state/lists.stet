// Reading the parts lists, and what the claims mean by their lines.
part of state

// One line of a parts list: what a position holds, and when.
pub data Line { slot: Slot, period: Period, usage: Usage }

// Down is from an assembly to its parts, and up is from a part to the assemblies that use it.
pub type Direction = down | up

pub fn Line.far_end(self, direction: Direction) -> PartName {
  match direction {
    :down => @usage.part
    :up => @slot.0
  }
}

pub spec fn near_end(slot: Slot, usage: Usage, direction: Direction) -> PartName {
  match direction {
    :down => slot.0
    :up => usage.part
  }
}

// No two of these lines are for the same position on the same day.
pub spec fn has_no_repeats(lines: [Line]) -> Bool {
  every j in 0..lines.size {
    every i in 0..j {
      lines[i].slot != lines[j].slot or not lines[i].period.overlaps(lines[j].period)
    }
  }
}

pub fn State.schedule(self, slot: Slot) -> Schedule { @schedules.get(slot) else Schedule() }

// What a position holds on a day. The claims about the parts lists all come down to this.
pub spec fn State.on(self, slot: Slot, day: Day) -> Usage? { @schedule(slot).on(day) }

// Each position that ever holds a part, once.
pub spec fn State.slots(self) -> [Slot] {
  claim result.all_distinct(slot => slot)
  claim every slot: Slot {
    every day: Day { @on(slot, day) is none or result.has(slot) }
  }

  @schedules.contents().keys()
}

pub spec fn State.has_line(self, line: Line) -> Bool {
  every day: Day {
    if line.period.has(day) { @on(line.slot, day) == line.usage }
  }
}

// These are the lines that lead on from a part, with none made up, missed or repeated.
pub spec fn State.are_lines_from(
  self,
  part: PartName,
  direction: Direction,
  lines: [Line],
) -> Bool {
  are_real = every line in lines {
    @has_line(line) and near_end(line.slot, line.usage, direction) == part
  }

  are_all = every slot: Slot {
    every day: Day {
      if @on(slot, day) is some(usage) and near_end(slot, usage, direction) == part {
        any line in lines { line.slot == slot and line.period.has(day) }
      }
    }
  }

  are_real and are_all and has_no_repeats(lines)
}

// An assembly's lines for all dates, by position and then by date.
pub fn State.lines_in(self, assembly: PartName) -> List<Line> {
  claim @are_lines_from(assembly, :down, result)

  var lines = List<Line>()
  for row in @schedules.all().under(assembly) {
    invariant every line in lines {
      @has_line(line) and line.slot.0 == assembly and not _rest.rows_left().has(line.slot)
    }

    invariant every slot: Slot {
      if slot.0 == assembly and not _rest.rows_left().has(slot) { @is_listed(slot, lines) }
    }

    invariant has_no_repeats(lines)

    lines.append(lines_of(row.key(), row.value()))
  }

  lines
}

spec fn State.is_listed(self, slot: Slot, lines: [Line]) -> Bool {
  every day: Day {
    if @on(slot, day) is not none {
      any line in lines { line.slot == slot and line.period.has(day) }
    }
  }
}

fn lines_of(slot: Slot, schedule: Schedule) -> List<Line> {
  claim has_no_repeats(result)
  claim every line in result {
    line.slot == slot and every day: Day {
      if line.period.has(day) { schedule.on(day) == line.usage }
    }
  }

  claim every day: Day {
    if schedule.on(day) is not none {
      any line in result { line.period.has(day) }
    }
  }

  schedule.spans().map(span => Line { slot, period: span.period, usage: span.usage })
}
