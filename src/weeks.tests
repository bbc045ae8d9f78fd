fn date(text: Str) -> Date { Date.parse(text) else panic("that's a date") }

test "work that may start midweek waits for Monday" {
  week =
    first_from(date(each("2027-03-02", "2027-03-07", "2027-03-08"))) else panic("it's in range")
  expect monday(week) == date("2027-03-08") and sunday(week) == date("2027-03-14")
}

test "a week runs from Monday to Sunday" (week: Week) {
  expect monday(week).weekday() == 1 and sunday(week).weekday() == 7
  expect week_of(monday(week)) == week and week_of(sunday(week)) == week
}

expect first_from(date("0001-01-01")) is none and first_from(date("9999-12-31")) is none
