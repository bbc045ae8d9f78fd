// The engineer's limits, and what they say about taking a stone out in a given week.
import json { Json }
import time { Date }
import ./layout { Stone, StoneId }
import ./weeks { Week }

pub type Clearance = Int where 0 <= it <= 100_000
pub type StoneCount = Int where 1 <= it <= 1_000
pub type CuringDays = Int where 0 <= it <= 365

pub data Limits is Json {
  // Stones this close are neighbors. Even at 0, those that touch are.
  clearance_mm: Clearance,
  // The most stones that one stage may have out of one wall, over all packages.
  max_out_per_wall: StoneCount,
  // The whole days between the end of a stone's stage and the start of a neighbor's.
  curing_days: CuringDays,
}

// What today's limits are for a stone that's postponed or put back, if its package has `own`.
pub fn Limits.for_approved_stone(self, own: Limits) -> Limits {
  Limits {
    clearance_mm: max(@clearance_mm, own.clearance_mm),
    max_out_per_wall: @max_out_per_wall,
    curing_days: own.curing_days,
  }
}

// A stone that is out for one week. It keeps the curing time that it was planned with, whatever the
// limits become.
pub data Removal { wall: Text, stone: Stone, week: Week, curing_days: CuringDays }

pub fn Removal.id(self) -> StoneId { StoneId { place: @stone.place, wall: @wall } }

// Sorts by week, then wall name, course and position.
pub fn Removal.order(self) -> (Int, Text, Int, Int) {
  (@week, @wall, @stone.place.course, @stone.place.position)
}

// The first day on which a neighbor may be out.
pub fn Removal.cured_on(self) -> Date {
  claim every day: Date { (day >= result) == has_cured_by(self, day) }

  weeks.day_in(@week, u16(7 + @curing_days))
}

// The first week in which a neighbor may be out.
pub fn Removal.cured_week(self) -> Int {
  claim 7 * (result - 1) < 7 * @week + 7 + @curing_days <= 7 * result

  @week + 1 + (@curing_days + 6) / 7
}

pub fn Removal.is_near(self, wall: Str, stone: Stone, clearance: Clearance) -> Bool {
  @stone.outline.is_within(clearance, stone.outline) and @wall == wall
}

pub fn Removal.carries(self, wall: Str, stone: Stone) -> Bool {
  stone.rests_on(@stone) and @wall == wall
}

// Whether either would be out while the other, as its neighbor, is out or curing.
pub fn Removal.clashes_with(self, other: Removal, clearance: Clearance) -> Bool {
  claim result == not are_apart(self, other, clearance)

  @week < other.cured_week()
    and other.week < @cured_week()
    and @is_near(other.wall, other.stone, clearance)
}

// Whether it rests on the other, and would come out before that has cured.
pub fn Removal.is_ahead_of_support(self, other: Removal) -> Bool {
  other.carries(@wall, @stone) and @week < other.cured_week()
}

pub fn count_out(removals: [Removal], wall: Str, week: Int) -> Size {
  claim result == number_out(removals, wall, week)

  removals.count(removal => removal.week == week and removal.wall == wall)
}

// The rules again, for claims. They count in days and millimeters, and call none of the code above.

pub spec fn cures_before(first: Removal, second: Removal) -> Bool {
  7 * first.week + 7 + first.curing_days <= 7 * second.week
}

pub spec fn has_cured_by(removal: Removal, day: Date) -> Bool {
  weeks.day_number_of_monday(removal.week) + 7 + removal.curing_days <= day.day_number()
}

// The widest gap between two stones, along the wall or up it. It's 0 or less if they touch.
pub spec fn gap_between(a: Stone, b: Stone) -> Int {
  along = max(a.outline.left - b.outline.right, b.outline.left - a.outline.right)
  up = max(a.outline.bottom - b.outline.top, b.outline.bottom - a.outline.top)
  max(along, up)
}

pub spec fn are_apart(a: Removal, b: Removal, clearance: Int) -> Bool {
  cures_before(a, b)
    or cures_before(b, a)
    or gap_between(a.stone, b.stone) > clearance
    or a.wall != b.wall
}

pub spec fn number_out(removals: [Removal], wall: Str, week: Int) -> Int {
  removals.count(removal => removal.week == week and removal.wall == wall)
}
