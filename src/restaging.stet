// Moves stones of a plan to later weeks.
part of staging

pub spec fn Plan.lifts(self, named: Set<StoneId>, removal: Removal) -> Bool {
  named.has(removal.id())
    or @removals.any(first => named.has(first.id()) and first.week < removal.week)
}

pub spec fn is_delay_of(now: Removal, was: Removal) -> Bool {
  now == Removal { ..was, week: now.week } and now.week >= was.week
}

// Whether it has the same stones in the same order, and none of them any earlier.
pub spec fn Plan.only_delays(self, before: Plan) -> Bool {
  @limits == before.limits
    and @removals.size == before.removals.size
    and every at, now in @removals { is_delay_of(now, before.removals[at]) }
}

// Whether it's in an open week, is clear of the `booked` work, and waits for its supports there.
pub spec fn is_clear(
  removal: Removal,
  booked: [Removal],
  clearance: Int,
  closures: [Period],
) -> Bool {
  not is_closed(closures, removal.week) and every other in booked {
    are_apart(removal, other, clearance) and waits_for_support(removal, other)
  }
}

// Lifts the `named` stones, and all that come after the earliest of them. It places those again in
// their old order, as new work is placed. `booked` has none of this plan's own work.
pub fn Plan.restaged(
  self,
  named: Set<StoneId>,
  booked: [Removal],
  limits: Limits,
  start: Week,
  closures: [Period],
) -> Plan {
  proved require every was in @removals {
    if named.has(was.id()) { was.week < start }
  }

  spec clearance = max(limits.clearance_mm, @limits.clearance_mm)
  claim if succeeds { result.only_delays(self) }
  claim if succeeds {
    every at, now in result.removals {
      if @lifts(named, @removals[at]) {
        (now.week >= start or not named.has(now.id()))
          and is_clear(now, booked, clearance, closures)
          and (every other in result.removals { other == now or are_apart(now, other, clearance) })
          and number_out(booked, now.wall, now.week)
              + number_out(result.removals, now.wall, now.week)
            <= limits.max_out_per_wall
      } else {
        now == @removals[at]
      }
    }
  }

  earliest =
    @removals.filter(was => named.has(was.id())).map(was => was.week).min() else return self
  prove every was in @removals {
    @lifts(named, was) == (named.has(was.id()) or was.week > earliest)
  }

  kept = @removals.filter(was => not (named.has(was.id()) or was.week > earliest))
  lifted = @removals
    .filter(was => named.has(was.id()) or was.week > earliest)
    .sorted_by(was => was.order())
  applied = limits.for_approved_stone(@limits)

  prove is_permutation(@removals, kept + lifted)
  prove every was in lifted { @removals.has(was) and was.week >= earliest }

  prove every was in @removals {
    if @lifts(named, was) { lifted.has(was) } else { kept.has(was) }
  }

  // Whatever rests on a lifted stone came after it, so that's lifted too.
  prove every upper in kept {
    every lower in lifted { not lower.carries(upper.wall, upper.stone) }
  }

  spec stay = kept
  placed = place_again(lifted, named, booked + kept, applied, start, closures)
  removals = replaced(@removals, lifted, placed, proof_only(stay))

  prove every at, now in removals {
    is_delay_of(now, @removals[at])
      and if @lifts(named, @removals[at]) {
        placed.has(now)
      } else {
        now == @removals[at] and stay.has(now)
      }
  }

  Plan { limits: @limits, removals }
}

fn place_again(
  lifted: [Removal],
  named: Set<StoneId>,
  booked: [Removal],
  limits: Limits,
  start: Week,
  closures: [Period],
) -> List<Removal> {
  proved require every was in lifted {
    was.curing_days == limits.curing_days and (was.week < start or not named.has(was.id()))
  }

  // A stone comes after those that it rests on.
  proved require every j, later in lifted {
    every i in 0..j { not later.carries(lifted[i].wall, lifted[i].stone) }
  }

  claim if succeeds {
    result.size == lifted.size and every at, now in result { is_delay_of(now, lifted[at]) }
  }

  claim if succeeds {
    every now in result {
      (now.week >= start or not named.has(now.id()))
        and is_clear(now, booked, limits.clearance_mm, closures)
        and number_out(booked, now.wall, now.week) + number_out(result, now.wall, now.week)
          <= limits.max_out_per_wall
        and every other in result {
          (other == now or are_apart(now, other, limits.clearance_mm))
            and waits_for_support(now, other)
        }
    }
  }

  var calendar = Calendar(booked, closures), placed = List<Removal>()
  for at, was in lifted {
    invariant calendar.removals == booked + placed
    invariant every week: Int { calendar.closed.covers(week) == is_closed(closures, week) }
    invariant placed.size == at
    invariant every i, done in placed { is_delay_of(done, lifted[i]) }

    from = if named.has(was.id()) { start } else { was.week }
    now = calendar.first_fit(WallStone { wall: was.wall, stone: was.stone }, limits, from)
    calendar.add(now)
    placed.push(now)
  }

  placed
}

// Puts each of `placed` where its stone was among `all`, so that the paperwork keeps its order.
fn replaced(
  all: [Removal],
  lifted: [Removal],
  placed: [Removal],
  kept: ProofOnly<List<Removal>>,
) -> List<Removal> {
  proved require is_permutation(all, kept + lifted) and placed.size == lifted.size
  proved require every was in kept { not lifted.has(was) }
  proved require every j in 0..lifted.size {
    every i in 0..j { lifted[i] != lifted[j] }
  }

  claim result.size == all.size
  claim every at, was in all {
    if lifted.has(was) {
      any i in 0..lifted.size { lifted[i] == was and placed[i] == result[at] }
    } else {
      result[at] == was
    }
  }

  claim every wall: Text {
    every week: Int {
      number_out(result, wall, week)
        == number_out(kept, wall, week) + number_out(placed, wall, week)
    }
  }

  var now = Map<Removal, Removal>()
  for at, was in lifted {
    invariant every i in 0..at { now.get(lifted[i]) == placed[i] }
    invariant every before, _ in now { lifted[..at].has(before) }

    now[was] = placed[at]
  }

  prove every was in kept { not now.has(was) }
  prove (kept + lifted).map(was => now.get(was) else was) == kept + placed
  all.map(was => now.get(was) else was)
}
