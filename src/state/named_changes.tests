import ../days { end_of_time }

test "a record's rows come back in order, without those of a name that begins with its own" {
  var rows = List<Amendment>()
  for assembly in names {
    for position in [9, 10] {
      for day in [-2, 0, end_of_time] { rows.push(bolt_on(assembly, position, day)) }
    }
  }

  var state = State.new()
  for at, name in names { state.add_record(name, rows[at..].reversed()) }
  for at, name in names { expect state.rows_of(name) == rows[at..] }
  expect state.records_after("a", 1) == [("a-", Record { first_day: -2 })]
}

test "there's room for just 100,000 records" {
  set_time_limit(120s)
  var state = State.new()
  for n in 0..100_000 { state.add_record("{n}", [bolt_on("hub", 1, 0)]) }
  expect state.add_record("another", [bolt_on("hub", 1, 0)]) fails :full("changes")
}
