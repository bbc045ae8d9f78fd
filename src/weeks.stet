// The calendar that all packages share. Each stage takes one week of it, from Monday to Sunday.
import time { Date }

// Week 0 began on 1970-01-05. The last one leaves room for its mortar to cure before the year 9999
// ends, which is as far as a Date goes.
pub type Week = Int where 0 <= it <= 400_000

const first_monday = 4  // as a Date's day number

pub fn monday(week: Week) -> Date { day_in(week, 0) }

pub fn sunday(week: Week) -> Date { day_in(week, 6) }

// Counts on from the week's Monday.
pub fn day_in(week: Week, days: u16) -> Date {
  claim result.day_number() == day_number_of_monday(week) + days

  Date.from_day_number(first_monday + 7 * week + days)
}

// The week that has this date.
pub fn week_of(date: Date) -> Int {
  claim day_number_of_monday(result) <= date.day_number() < day_number_of_monday(result + 1)

  (date.day_number() - first_monday).floor_div(7)
}

// The first week that starts on this date or after it, or none if that's off the calendar.
pub fn first_from(date: Date) -> Week? {
  claim if result is some(week) {
    day_number_of_monday(week - 1) < date.day_number() <= day_number_of_monday(week)
  }

  Week.of((date.day_number() - first_monday).ceil_div(7))
}

// For claims. Day 0 was Thursday 1970-01-01.
pub spec fn day_number_of_monday(week: Int) -> Int { 4 + 7 * week }
