type Day = Int where 1 <= it <= 5

fn in_june(day: Day) -> Date {
  Date.of(time.Date.of(2026, 6, day) else panic("June has that day")) else panic("2026 is allowed")
}

test "a history has the last status for each date, oldest first" (entries: List<(Day, Status?)>) {
  var history = History.new(), expected = List<Finding>()
  for (day, status) in entries { history.record(in_june(day), status) }
  for day in 1..=5 {
    if entries.last_where(entry => entry.0 == day) is some((_, some(status))) {
      expected.push(Finding { date: in_june(day), status })
    }
  }

  expect history.findings() == expected
  expect history.latest() == expected.last()
  expect (history == History.new()) == expected.is_empty()
}
