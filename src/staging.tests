import time { Date }
import ./limits { CuringDays }
import ./samples { pier, stone_of, usual_limits, wall_of }

fn in_pier(course: Int, position: Int) -> WallStone {
  WallStone { wall: "pier", stone: stone_of(pier(), course, position) }
}

fn weeks_of(plan: Plan) -> List<Int> { plan.removals.map(removal => Int(removal.week)) }

test "stones that don't touch share a stage, and the others wait for the mortar" {
  stones = [in_pier(1, 1), in_pier(1, 2), in_pier(1, 3), in_pier(1, 4)]
  expect weeks_of(make_plan(stones, [], usual_limits, 10, [])) == [10, 12, 10, 12]
}

test "a stone waits for the one that it rests on, even if it could have gone first" {
  plan = make_plan([in_pier(2, 3), in_pier(1, 1), in_pier(1, 2)], [], usual_limits, 10, [])
  expect plan.removals.map(removal => (removal.id().mark(), Int(removal.week)))
    == [("pier/1/1", 10), ("pier/1/2", 12), ("pier/2/3", 14)]
}

test "a stone goes before approved work only if its mortar has time to cure" {
  (booked_week, expected) = each((12, 10), (11, 13), (10, 12), (9, 11), (8, 10))
  booked = make_plan([in_pier(1, 1)], [], usual_limits, booked_week, []).removals
  expect weeks_of(make_plan([in_pier(1, 2)], booked, usual_limits, 10, [])) == [expected]
}

test "approved work uses up its own wall's room in a stage" {
  one_at_a_time = Limits { ..usual_limits, max_out_per_wall: 1 }
  booked = make_plan([in_pier(1, 1)], [], one_at_a_time, 10, []).removals
  stones = [in_pier(1, 4), WallStone { ..in_pier(1, 1), wall: "parapet" }]
  expect weeks_of(make_plan(stones, booked, one_at_a_time, 10, [])) == [11, 10]
}

test "work that would run off the calendar is refused" {
  expect make_plan([in_pier(1, 1), in_pier(1, 2)], [], usual_limits, 400_000, []) fails TooLate {}
}

// The model tries each week in turn, and compares the days on which the stones are out or curing.
fn is_free(new: Removal, earlier: [Removal], limits: Limits) -> Bool {
  same_wall = earlier.filter(other => other.wall == new.wall)
  same_wall.count(other => other.week == new.week) < limits.max_out_per_wall
    and same_wall.all(other => {
      (a, b) = (new.stone.outline, other.stone.outline)
      is_far = [a.left - b.right, b.left - a.right, a.bottom - b.top, b.bottom - a.top].any(
        gap => gap > limits.clearance_mm
      )
      is_far or not busy_days(new).has_any(busy_days(other))
    })
}

fn busy_days(removal: Removal) -> Set<Int> {
  Set.of(List.filled_by(7 + removal.curing_days, day => 7 * removal.week + day))
}

type Few = Int where 1 <= it <= 3
data Pick { in_parapet: Bool, course: Few, position: Few }

data Job { picks: List<Pick>, start: Few, clearance: Few, most: Few, curing: Few }
  where picks.size <= 12

type Jobs = List<Job> where it.size <= 4

type Day = Int where 0 <= it <= 150
type Spells = List<(Day, Few)> where it.size <= 6

fn periods_of(spells: Spells) -> List<Period> {
  spells.map(((day, length)) => {
    Period { from: Date.from_day_number(day), to: Date.from_day_number(day + (length - 1) * 6) }
  })
}

fn has_closed_day(week: Week, closures: [Period]) -> Bool {
  days = weeks.monday(week).through(weeks.sunday(week))
  days.any(day => closures.any(period => period.from <= day <= period.to))
}

test "each stone gets the first week that the model allows" (jobs: Jobs, spells: Spells) {
  closures = periods_of(spells)
  var booked = List<Removal>()
  for job in jobs {
    limits = Limits {
      clearance_mm: (job.clearance - 1) * 310,
      max_out_per_wall: job.most,
      curing_days: (job.curing - 1) * 5,
    }

    stones = Set.of(job.picks).keys().map(pick => WallStone {
      ..in_pier(pick.course, pick.position),
      wall: if pick.in_parapet { "parapet" } else { "pier" },
    })

    plan = make_plan(stones, booked, limits, job.start * 3, closures)
    expect plan.removals.size == stones.size
    for removal in plan.removals {
      supports = (booked + plan.removals).filter(
        lower => lower.wall == removal.wall and removal.stone.rests_on(lower.stone)
      )
      var expected = Removal { ..removal, week: job.start * 3 }
      while not is_free(expected, booked, limits)
          or has_closed_day(expected.week, closures)
          or supports.any(
            lower => lower.week >= expected.week or busy_days(lower).has(7 * expected.week)
          ) {
        expected.week += 1
      }

      expect removal == expected
      booked.push(removal)
    }
  }
}
