// Which weeks a list of periods closes. closure_routes.tests runs them through the server.
type Day = Int where 0 <= it <= 90
type Lengths = List<(Day, Day)> where it.size <= 200

test "a week is closed just if one of its days is in a period" (drawn: Lengths) {
  periods = drawn.map(((first, length)) => {
    Period { from: Date.from_day_number(first), to: Date.from_day_number(first + length / 3) }
  })

  days = Set.of(periods.flat_map(period => period.from.through(period.to)))
  for week in 0..20 {
    expect ClosedWeeks(periods).has(week)
      == weeks.monday(week).through(weeks.sunday(week)).any(day => days.has(day))
  }
}
