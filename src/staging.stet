// Divides stones into stages. It works up from the bottom course, and gives each stone the first
// open week that the limits allow. That's always safe, but isn't always the fewest stages.
part restaging

import server/store
import ./closures { ClosedWeeks, Period, is_closed }
import ./layout { Stone, StoneId }
import ./limits { Limits, Removal, are_apart, cures_before, number_out }
import ./weeks { Week }

pub data WallStone { wall: Text, stone: Stone }

pub fn WallStone.id(self) -> StoneId { StoneId { place: @stone.place, wall: @wall } }

pub type Plan { pub readonly limits: Limits, pub readonly removals: List<Removal> }
  // No stone is there twice, and no neighbors are out together or before the other has cured.
  // allow(slow-guard): a plan has no more stones than one survey.
  claim every i, a in @removals {
    every j, b in @removals {
      i == j or (not is_same_stone(a, b) and are_apart(a, b, @limits.clearance_mm))
    }
  }
  // A new stone is never laid on one that is still to be replaced.
  // allow(slow-guard): as above.
  claim every upper in @removals {
    every lower in @removals { waits_for_support(upper, lower) }
  }
  // Each stone gets the whole of the engineer's curing time.
  // allow(slow-guard): as above.
  claim every removal in @removals { removal.curing_days == @limits.curing_days }

pub Plan is store.Row

pub data Stage { week: Week, removals: List<Removal> }

// The weeks in which a stone is out, in order.
pub fn Plan.stages(self) -> List<Stage> {
  claim every stage in result {
    stage.removals == @removals.filter(removal => removal.week == stage.week)
  }

  claim every removal in @removals { result.any(stage => stage.week == removal.week) }
  claim every j in 0..result.size {
    every i in 0..j { result[i].week < result[j].week }
  }

  busy_weeks = Set.of(@removals.map(removal => removal.week)).keys().sorted()
  busy_weeks.map(week => Stage {
    week,
    removals: @removals.filter(removal => removal.week == week),
  })
}

// Leaves one stone alone. The others keep their stages.
pub fn Plan.without(self, stone: StoneId) -> Plan {
  claim result.limits == @limits
  claim result.removals == @removals.filter(removal => removal.id() != stone)

  Plan { limits: @limits, removals: @removals.filter(removal => removal.id() != stone) }
}

// Adds a stone at this position, or returns false if that would break the plan's claims.
pub fn Plan.insert(edit self, at: Size, removal: Removal) -> Bool {
  proved require at <= @removals.size and removal.curing_days == @limits.curing_days
  claim result == every other in old @removals {
    not is_same_stone(removal, other)
      and are_apart(removal, other, @limits.clearance_mm)
      and waits_for_support(removal, other)
      and waits_for_support(other, removal)
  }

  claim if result {
    @removals == (old @removals)[..at] + [removal] + (old @removals)[at..]
      and @removals.filter(other => other != removal) == old @removals
  } else {
    @removals == old @removals
  }

  if @removals.any(other => {
    other.id() == removal.id()
      or removal.clashes_with(other, @limits.clearance_mm)
      or removal.is_ahead_of_support(other)
      or other.is_ahead_of_support(removal)
  }) {
    return false
  }

  @removals.insert(at, removal)
  true
}

// The week by which all of its mortar has cured.
pub fn Plan.cured_week(self) -> Int {
  claim every removal in @removals { removal.cured_week() <= result }

  @removals.map(removal => removal.cured_week()).max() else 0
}

pub spec fn is_same_stone(a: Removal, b: Removal) -> Bool {
  a.stone.place == b.stone.place and a.wall == b.wall
}

pub spec fn waits_for_support(upper: Removal, lower: Removal) -> Bool {
  not upper.stone.rests_on(lower.stone) or upper.wall != lower.wall or cures_before(lower, upper)
}

// Whether the plan keeps to its limits, and waits for its supports, when the removals that are
// `booked` are counted too.
pub spec fn fits_with(plan: Plan, booked: [Removal]) -> Bool {
  every removal in plan.removals {
    (every other in booked {
      are_apart(removal, other, plan.limits.clearance_mm) and waits_for_support(removal, other)
    })
      and number_out(booked, removal.wall, removal.week)
          + number_out(plan.removals, removal.wall, removal.week)
        <= plan.limits.max_out_per_wall
  }
}

pub spec fn is_in_open_weeks(plan: Plan, closures: [Period]) -> Bool {
  every removal in plan.removals { not is_closed(closures, removal.week) }
}

pub spec fn stones_in(removals: [Removal]) -> [WallStone] {
  removals.map(removal => WallStone { wall: removal.wall, stone: removal.stone })
}

pub spec fn are_distinct(stones: [WallStone]) -> Bool {
  every i, a in stones {
    every j, b in stones { i == j or a.stone.place != b.stone.place or a.wall != b.wall }
  }
}

// The work wouldn't end before the calendar does.
pub data TooLate {}

pub fn make_plan(
  stones: [WallStone],
  booked: [Removal],
  limits: Limits,
  start: Week,
  closures: [Period],
) -> Plan {
  proved require are_distinct(stones)
  claim if succeeds { result.limits == limits and fits_with(result, booked) }
  claim if succeeds { is_in_open_weeks(result, closures) }
  claim if succeeds { is_permutation(stones_in(result.removals), stones) }
  claim if succeeds {
    every removal in result.removals {
      removal.week >= start and removal.curing_days == limits.curing_days
    }
  }

  ordered = stones.sorted_by(each => each.stone.place.course)
  var calendar = Calendar(booked, closures), removals = List<Removal>()
  for at, next in ordered {
    invariant calendar.removals == booked + removals
    invariant removals.size == at
    invariant every i, done in removals {
      done.wall == ordered[i].wall and done.stone == ordered[i].stone
    }

    removal = calendar.first_fit(next, limits, start)
    calendar.add(removal)
    removals.push(removal)
  }

  prove stones_in(removals) == ordered
  Plan { limits, removals }
}

// The first week from `start` on in which all of the `planned` stones under this one have cured.
fn after_supports(next: WallStone, planned: [Removal], start: Week) -> Int {
  claim result >= start
  claim every lower in planned {
    if next.stone.rests_on(lower.stone) and next.wall == lower.wall { lower.cured_week() <= result }
  }

  var week: Int = start
  for lower in planned {
    if lower.carries(next.wall, next.stone) { week = max(week, lower.cured_week()) }
  }

  week
}

// The removals so far, and how many each wall has in each week.
type Calendar {
  closed: ClosedWeeks,
  removals: List<Removal> = [],
  counts: Map<(Text, Int), Int> = Map(),
}
  claim every wall: Text {
    every week: Int {
      (@counts.get((wall, week)) else 0) == number_out(@removals, wall, week)
    }
  }

fn Calendar.new(booked: [Removal], closures: [Period]) -> Calendar {
  claim result.removals == booked
  claim every week: Int { result.closed.covers(week) == is_closed(closures, week) }

  var calendar = Calendar { closed: ClosedWeeks(closures) }
  for removal in booked { calendar.add(removal) }

  calendar
}

fn Calendar.add(edit self, removal: Removal) {
  claim @removals == old @removals + [removal]

  @counts.increment((removal.wall, removal.week))
  @removals.push(removal)
}

fn Calendar.week_with_room(self, wall: Text, from: Int, limits: Limits) -> Week {
  claim if succeeds {
    result >= from
      and not @closed.covers(result)
      and number_out(@removals, wall, result) < limits.max_out_per_wall
  }

  var week = from
  loop {
    if @closed.closed_until(week) is some(last) {
      week = last + 1
    } else if (@counts.get((wall, week)) else 0) >= limits.max_out_per_wall {
      week += 1
    } else {
      return Week.of(week) else fail TooLate {}
    }
  }
}

fn Calendar.first_fit(self, next: WallStone, limits: Limits, start: Week) -> Removal {
  claim if succeeds {
    result.wall == next.wall
      and result.stone == next.stone
      and result.week >= start
      and not @closed.covers(result.week)
      and result.curing_days == limits.curing_days
      and number_out(@removals, next.wall, result.week) < limits.max_out_per_wall
  }

  claim if succeeds {
    every other in @removals {
      are_apart(result, other, limits.clearance_mm) and waits_for_support(result, other)
    }
  }

  WallStone { wall, stone } = next

  // There may be a great many removals, so one search finds the supports too.
  var neighbors = @removals.filter(
    other => other.is_near(wall, stone, limits.clearance_mm) or other.carries(wall, stone)
  )
  neighbors.sort_by_int(other => other.week)

  // One pass is enough. Once the stone would be done before a neighbor starts, it would be done
  // before all of the later ones, so it isn't moved again.
  var removal = Removal {
    wall,
    stone,
    week: @week_with_room(wall, after_supports(next, neighbors, start), limits),
    curing_days: limits.curing_days,
  }

  for other in neighbors {
    if removal.clashes_with(other, limits.clearance_mm) {
      removal.week = @week_with_room(wall, other.cured_week(), limits)
    }
  }

  removal
}
