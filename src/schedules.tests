type Offset = Int where 0 <= it < 8
type Count = Int where 0 <= it <= 2

fn bolts(count: Count) -> Usage? {
  if count == 0 { none } else { Usage { part: "bolt", quantity: count } }
}

test "a schedule agrees with a list of days" (edits: List<(Offset, Offset, Count)>) {
  // The eight days are at the start of the calendar, in its middle, and at its end.
  for start in [-719_528, 20_000, end_of_time - 7] {
    var schedule = Schedule(), model = List<Usage?>.filled(8, none)
    for (a, b, count) in edits {
      period = Period { first: start + min(a, b), last: start + max(a, b) }
      differs_at = model[min(a, b)..max(a, b) + 1].find_where(usage => usage != bolts(count))
      expect schedule.first_difference(period, bolts(count))
        == differs_at.map(at => Day(period.first + at))

      schedule.set(period, bolts(count))
      for at in min(a, b)..=max(a, b) { model[at] = bolts(count) }

      for at, usage in model {
        in_effect = schedule.spans().filter(span => span.period.has(start + at))
        expect schedule.on(start + at) == usage
        expect in_effect.size <= 1 and in_effect.first()?.usage == usage
      }
    }
  }
}

fn schedule_of(start: Day, counts: [Count; 8]) -> Schedule {
  var schedule = Schedule()
  for at, count in counts { schedule.set(Period.only(start + at), bolts(count)) }
  schedule
}

test "two schedules differ on just the days that their lists do" (
  one: [Count; 8],
  other: [Count; 8],
) {
  for start in [-719_528, 20_000, end_of_time - 7] {
    periods = schedule_of(start, one).differences(schedule_of(start, other))
    listed = periods.flat_map(period => {
      List.filled_by(period.last - period.first + 1, at => period.first + at - start)
    })

    expect listed == List.filled_by(8, at => Int(at)).filter(at => one[at] != other[at])
  }
}

test "undoing a change leaves no entries behind" {
  var schedule = Schedule()
  schedule.set(Period { first: 0, last: end_of_time }, bolts(1))
  schedule.set(Period { first: 10, last: 19 }, bolts(2))
  expect schedule.size() == 3

  schedule.set(Period { first: 10, last: 19 }, bolts(1))
  expect schedule.size() == 1

  schedule.set(Period { first: 0, last: end_of_time }, none)
  expect schedule.size() == 0
}
