import time { Date }
import ./limits { CuringDays }
import ./samples { pier, stone_of, usual_limits, wall_of }

fn in_pier(course: Int, position: Int) -> WallStone {
  WallStone { wall: "pier", stone: stone_of(pier(), course, position) }
}

fn weeks_of(plan: Plan) -> List<Int> { plan.removals.map(removal => Int(removal.week)) }

test "stones that don't touch share a stage, and the others wait for the mortar" {
  stones = [in_pier(1, 1), in_pier(1, 2), in_pier(1, 3), in_pier(1, 4)]
  expect weeks_of(make_plan(stones, [], usual_limits, 10, [])) == [10, 12, 10, 12]
}

test "a stone waits for the one that it rests on, even if it could have gone first" {
  plan = make_plan([in_pier(2, 3), in_pier(1, 1), in_pier(1, 2)], [], usual_limits, 10, [])
  expect plan.removals.map(removal => (removal.id().mark(), Int(removal.week)))
    == [("pier/1/1", 10), ("pier/1/2", 12), ("pier/2/3", 14)]
}

test "a stone goes before approved work only if its mortar has time to cure" {
  (booked_week, expected) = each((12, 10), (11, 13), (10, 12), (9, 11), (8, 10))
  booked = make_plan([in_pier(1, 1)], [], usual_limits, booked_week, []).removals
  expect weeks_of(make_plan([in_pier(1, 2)], booked, usual_limits, 10, [])) == [expected]
}

test "approved work uses up its own wall's room in a stage" {
  one_at_a_time = Limits { ..usual_limits, max_out_per_wall: 1 }
  booked = make_plan([in_pier(1, 1)], [], one_at_a_time, 10, []).removals
  stones = [in_pier(1, 4), WallStone { ..in_pier(1, 1), wall: "parapet" }]
  expect weeks_of(make_plan(stones, booked, one_at_a_time, 10, [])) == [11, 10]
}

test "work that would run off the calendar is refused" {
  expect make_plan([in_pier(1, 1), in_pier(1, 2)], [], usual_limits, 400_000, []) fails TooLate {}
}

// The model tries each week in turn, and compares the days on which the stones are out or curing.
fn is_free(new: Removal, earlier: [Removal], limits: Limits) -> Bool {
  same_wall = earlier.filter(other => other.wall == new.wall)
  same_wall.count(other => other.week == new.week) < limits.max_out_per_wall
    and same_wall.all(other => {
      (a, b) = (new.stone.outline, other.stone.outline)
      is_far = [a.left - b.right, b.left - a.right, a.bottom - b.top, b.bottom - a.top].any(
        gap => gap > limits.clearance_mm
      )
      is_far or not busy_days(new).has_any(busy_days(other))
    })
}

fn busy_days(removal: Removal) -> Set<Int> {
  Set.of(List.filled_by(7 + removal.curing_days, day => 7 * removal.week + day))
}

type Few = Int where 1 <= it <= 3
data Pick { in_parapet: Bool, course: Few, position: Few }

data Job { picks: List<Pick>, start: Few, clearance: Few, most: Few, curing: Few }
  where picks.size <= 12

fn Job.limits(self) -> Limits {
  Limits {
    clearance_mm: (@clearance - 1) * 310,
    max_out_per_wall: @most,
    curing_days: (@curing - 1) * 5,
  }
}

fn Job.stones(self) -> List<WallStone> {
  Set.of(@picks).keys().map(pick => WallStone {
    ..in_pier(pick.course, pick.position),
    wall: if pick.in_parapet { "parapet" } else { "pier" },
  })
}

type Jobs = List<Job> where it.size <= 4

type Day = Int where 0 <= it <= 150
type Spells = List<(Day, Few)> where it.size <= 6

fn periods_of(spells: Spells) -> List<Period> {
  spells.map(((day, length)) => {
    Period { from: Date.from_day_number(day), to: Date.from_day_number(day + (length - 1) * 6) }
  })
}

fn has_closed_day(week: Week, closures: [Period]) -> Bool {
  days = weeks.monday(week).through(weeks.sunday(week))
  days.any(day => closures.any(period => period.from <= day <= period.to))
}

// It has to keep clear of the `earlier` work, and wait for its supports among `all` of it.
fn first_allowed(
  from: Removal,
  earlier: [Removal],
  all: [Removal],
  limits: Limits,
  closures: [Period],
) -> Removal {
  supports = all.filter(lower => lower.wall == from.wall and from.stone.rests_on(lower.stone))
  var new = from
  while not is_free(new, earlier, limits)
      or has_closed_day(new.week, closures)
      or supports.any(lower => lower.week >= new.week or busy_days(lower).has(7 * new.week)) {
    new.week += 1
  }

  new
}

test "each stone gets the first week that the model allows" (jobs: Jobs, spells: Spells) {
  closures = periods_of(spells)
  var booked = List<Removal>()
  for job in jobs {
    (limits, stones) = (job.limits(), job.stones())
    plan = make_plan(stones, booked, limits, job.start * 3, closures)
    expect plan.removals.size == stones.size
    for removal in plan.removals {
      earliest = Removal { ..removal, week: job.start * 3 }
      expect removal == first_allowed(earliest, booked, booked + plan.removals, limits, closures)
      booked.push(removal)
    }
  }
}

// The generated lists are often short, so the package has every stone that the other one hasn't.
test "a postponement moves just the stones that the model does" (
  own: Job,
  other: Job,
  today: Job,
  spells: Spells,
) {
  booked = make_plan(other.stones(), [], other.limits(), other.start * 3, []).removals
  picks =
    List.filled_by(12, i => Pick { in_parapet: i >= 9, course: 1 + i / 3 % 3, position: 3 - i % 3 })
  stones = Job { ..own, picks }.stones().filter(stone => not other.stones().has(stone))
  plan = make_plan(stones, booked, own.limits(), own.start, [])

  (start, closures) = (today.start * 5, periods_of(spells))
  named = plan.removals.filter(
    was => was.week < start and today.stones().any(stone => stone.id() == was.id())
  )
  restaged =
    plan.restaged(Set.of(named.map(was => was.id())), booked, today.limits(), start, closures)
  expect stones_of(restaged) == stones_of(plan)

  limits = Job { ..own, most: today.most, clearance: max(own.clearance, today.clearance) }.limits()
  lifted = plan.removals.filter(was => named.any(first => first == was or first.week < was.week))
  var expected = plan.removals.filter(was => not lifted.has(was))
  for was in lifted.sorted_by(was => "{was.week.zero_pad(4)} {was.id().mark()}") {
    from = if named.has(was) { Removal { ..was, week: start } } else { was }
    expected.push(first_allowed(from, booked + expected, booked + expected, limits, closures))
  }

  expect Set.of(restaged.removals) == Set.of(expected)
}

fn stones_of(plan: Plan) -> List<StoneId> { plan.removals.map(removal => removal.id()) }
