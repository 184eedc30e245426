// What one position in an assembly holds on each day.
import server/store
import ./days { Day, Period, end_of_time }
import ./parts { Usage }

// From this day until the next entry's, the position holds `usage`, or is empty if that's none.
data Entry { day: Day, usage: Usage? }

// A position is empty before its first entry.
pub type Schedule { entries: List<Entry> = [] }
  // allow(slow-guard): Only the store reads a Schedule, and a quota keeps it small.
  claim every j in 0..@entries.size {
    every i in 0..j { @entries[i].day < @entries[j].day }
  }

pub Schedule is store.Row

// A part, and the days that it's in effect.
pub data Span { period: Period, usage: Usage }

pub fn Schedule.new() -> Schedule {
  claim every day: Day { result.on(day) is none }

  Schedule {}
}

// The number of days on which the position changes.
pub fn Schedule.size(self) -> Size { @entries.size }

pub fn Schedule.on(self, day: Day) -> Usage? {
  @entries[try @entries.find_last_where(entry => entry.day <= day)].usage
}

pub fn Schedule.spans(self) -> List<Span> {
  // **One part at a time.** No two spans share a day.
  claim every j in 0..result.size {
    every i in 0..j { result[i].period.last < result[j].period.first }
  }

  // The spans say just what `on` does.
  claim every span in result {
    every day: Day {
      if span.period.has(day) { @on(day) == span.usage }
    }
  }

  claim every day: Day {
    if @on(day) is not none {
      any span in result { span.period.has(day) }
    }
  }

  var spans = List<Span>()
  for at, entry in @entries {
    invariant every day: Day {
      if @on(day) is not none and (at == @entries.size or day < @entries[at].day) {
        any span in spans { span.period.has(day) }
      }
    }

    usage = entry.usage else continue
    last = if at + 1 < @entries.size { @entries[at + 1].day - 1 } else { end_of_time }
    spans.push(Span { period: Period { first: entry.day, last }, usage })
  }

  spans
}

// Returns the first day of the period on which the position doesn't hold what's expected.
pub fn Schedule.first_difference(self, period: Period, expected: Usage?) -> Day? {
  claim if result is some(day) { period.has(day) and @on(day) != expected }
  claim if result is none {
    every day: Day {
      if period.has(day) { @on(day) == expected }
    }
  }

  if @on(period.first) != expected { return period.first }
  @entries.first_where(entry => period.has(entry.day) and entry.usage != expected)?.day
}

// The days on which the two schedules hold different things.
pub fn Schedule.differences(self, other: Schedule) -> List<Period> {
  claim every day: Day {
    result.any(period => period.has(day)) == (@on(day) != other.on(day))
  }

  // The periods share no day, and neither schedule changes during one.
  claim every j in 0..result.size {
    every i in 0..j { result[i].last < result[j].first }
  }

  claim every period in result { @is_steady(period) and other.is_steady(period) }

  var starts = (@entries.map(entry => entry.day) + other.entries.map(entry => entry.day)).sorted()
  starts.dedup()
  prove every entry in @entries { starts.has(entry.day) }
  prove every entry in other.entries { starts.has(entry.day) }

  var periods = List<Period>()
  for at, first in starts {
    invariant every day: Day {
      periods.any(period => period.has(day))
        == (@on(day) != other.on(day) and (at == starts.size or day < starts[at]))
    }

    invariant every period in periods {
      @is_steady(period)
        and other.is_steady(period)
        and (at == starts.size or period.last < starts[at])
    }

    last = if at + 1 < starts.size { starts[at + 1] - 1 } else { end_of_time }

    // Neither schedule changes after `first` until `last` is over, so one day stands for them all.
    prove every start in starts { start <= first or start > last }
    if @on(first) != other.on(first) { periods.push(Period { first, last }) }
  }

  periods
}

pub spec fn Schedule.is_steady(self, period: Period) -> Bool {
  every day: Day {
    if period.has(day) { @on(day) == @on(period.first) }
  }
}

pub fn Schedule.set(edit self, period: Period, usage: Usage?) {
  // **Only its own days.** It changes every day of the period, and no other day.
  claim every day: Day {
    @on(day) == if period.first <= day <= period.last { usage } else { (old self).on(day) }
  }

  claim @size() <= (old self).size() + 2

  // An entry that would repeat the one before it is left out, so undoing a change frees its room.
  var entries = @entries.filter(entry => entry.day < period.first)
  if entries.last()?.usage != usage { entries.push(Entry { day: period.first, usage }) }

  if period.last < end_of_time {
    resumed = Entry { day: period.last + 1, usage: @on(period.last + 1) }
    if resumed.usage != usage { entries.push(resumed) }
    entries.append(@entries.filter(entry => entry.day > resumed.day))
  }

  @entries = entries
}
