// Calendar days, and periods of them.
import time

pub type Day = time.DayNumber

pub const end_of_time: Day = 2_932_896  // 9999-12-31, where a period with no end stops.

// Both days are included.
pub data Period { first: Day, last: Day } where first <= last

pub fn Period.only(day: Day) -> Period { Period { first: day, last: day } }

pub fn Period.has(self, day: Day) -> Bool { @first <= day <= @last }

pub fn Period.overlaps(self, other: Period) -> Bool {
  @first <= other.last and other.first <= @last
}

pub fn Period.intersection(self, other: Period) -> Period? {
  if not @overlaps(other) { return none }
  Period { first: max(@first, other.first), last: min(@last, other.last) }
}

// The shortest period that covers all of these, or none if there aren't any.
pub fn hull(periods: [Period]) -> Period? {
  claim every period in periods {
    result is some(whole) and whole.first <= period.first and period.last <= whole.last
  }

  first = try periods.map(period => period.first).min()
  last = try periods.map(period => period.last).max()
  Period { first, last }
}

// The same days, as the fewest periods, in order.
pub fn merge(periods: [Period]) -> List<Period> {
  claim every day: Day {
    result.any(each => each.has(day)) == periods.any(each => each.has(day))
  }

  claim every i in 1..result.size { result[i - 1].last + 1 < result[i].first }

  var merged = List<Period>()
  sorted = periods.sorted_by(each => each.first)
  for at, period in sorted {
    invariant every day: Day {
      merged.any(each => each.has(day)) == sorted[..at].any(each => each.has(day))
    }

    invariant every each in merged { at > 0 and each.first <= sorted[at - 1].first }

    if merged.last() is some(latest) and period.first <= latest.last + 1 {
      merged[merged.size - 1].last = max(latest.last, period.last)
    } else {
      merged.push(period)
    }
  }

  merged
}

// The days of these periods that are within the limits.
pub fn clip(periods: [Period], limits: Period) -> List<Period> {
  claim every day: Day {
    result.any(each => each.has(day)) == (limits.has(day) and periods.any(each => each.has(day)))
  }

  periods.filter_map(period => period.intersection(limits))
}

pub fn show(day: Day) -> Text { "{time.Date.from_day_number(day)}" }

expect show(end_of_time) == "9999-12-31"
