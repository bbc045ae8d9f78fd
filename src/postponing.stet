// Moves stones of an approved package to later weeks.
part of repair

// What the engineer asks for. `marks` are as they were sent.
pub data Postponement { revision: Int, marks: List<Text>, start: Week }

// A stone's latest move, and the week that it was first approved for.
pub data Postponed { by: Signature, from: Week }

pub data Move { was: Removal, now: Removal }

// Whether `upper` waited for this stone under it to cure, and no longer would.
pub fn Move.undermines(self, upper: Removal) -> Bool {
  upper.is_ahead_of_support(@now) and not upper.is_ahead_of_support(@was)
}

// Whether `other` takes the same stone out again, after the week that it had.
pub fn Move.is_repeated_by(self, other: Removal) -> Bool {
  other.stone.place == @was.stone.place and other.week > @was.week and other.wall == @was.wall
}

// Whether each stone that has moved was in `this_week` or after it, and has room where it is now.
pub spec fn is_moved_safely(before: Plan, after: Plan, site: Site, this_week: Int) -> Bool {
  clearance = max(site.limits.clearance_mm, before.limits.clearance_mm)
  after.only_delays(before) and every at, now in after.removals {
    now == before.removals[at]
      or (before.removals[at].week >= this_week
        and staging.is_clear(now, site.booked, clearance, site.closures)
        and number_out(site.booked, now.wall, now.week)
            + number_out(after.removals, now.wall, now.week)
          <= site.limits.max_out_per_wall)
  }
}

spec fn Package.latest_move(self, was: Removal, now: Removal, by: Signature) -> Postponed? {
  if now.week == was.week { return @postponed.get(was.id()) }
  Postponed { by, from: @postponed.get(was.id())?.from else was.week }
}

// `site` has to leave out this package's own work. `State.postpone` sees to that.
pub fn Package.with_postponement(self, wanted: Postponement, site: Site, by: Signature) -> Package {
  claim if succeeds { @is_approved() and wanted.revision == @revision }

  claim if succeeds {
    identical(result, Package {
      ..self,
      revision: result.revision,
      plan: result.plan,
      postponed: result.postponed,
    }) and result.revision == @revision + 1
  }

  claim if succeeds {
    is_moved_safely(@plan, result.plan, site, weeks.week_of(time.date(by.at)))
  }

  claim if succeeds {
    every at, was in @plan.removals {
      result.postponed.get(was.id()) == @latest_move(was, result.plan.removals[at], by)
    }
  }

  @check_is_approved()
  @check_is_revision(wanted.revision)
  named = named_stones(@plan, wanted, time.date(by.at))
  plan = @plan.restaged(named, site.booked, site.limits, wanted.start, site.closures)

  var postponed = @postponed
  for at, was in @plan.removals {
    invariant every i, each in @plan.removals {
      postponed.get(each.id())
        == if i < at { @latest_move(each, plan.removals[i], by) } else { @postponed.get(each.id()) }
    }

    if plan.removals[at].week != was.week {
      postponed[was.id()] = Postponed { by, from: @first_approved_week(was) }
    }
  }

  Package { ..self, revision: @revision + 1, plan, postponed }
}

pub fn Package.first_approved_week(self, removal: Removal) -> Week {
  @postponed.get(removal.id())?.from else removal.week
}

// Fails unless they can all be moved.
fn named_stones(plan: Plan, wanted: Postponement, today: Date) -> Set<StoneId> {
  claim if succeeds {
    every removal in plan.removals {
      if result.has(removal.id()) { weeks.week_of(today) <= removal.week < wanted.start }
    }
  }

  by_mark = Map.of(plan.removals, removal => (removal.id().mark(), removal))
  named = wanted.marks.map(mark => by_mark.get(mark) else fail Obstacle.unknown_mark(mark))
  if named.first_where(removal => weeks.sunday(removal.week) < today) is some(removal) {
    fail Obstacle.stage_ended(removal.id())
  }

  if named.first_where(removal => wanted.start <= removal.week) is some(removal) {
    fail Obstacle.not_later(removal.id())
  }

  Set.of(named.map(removal => removal.id()))
}

// The stones that restaging gave another week, in their old order.
pub fn moves(before: Plan, after: Plan) -> List<Move> {
  proved require after.removals.size == before.removals.size
  claim every move: Move {
    result.has(move)
      == (move.now.week != move.was.week
        and any at, was in before.removals { move == Move { was, now: after.removals[at] } })
  }

  var found = List<Move>()
  for at, was in before.removals {
    now = after.removals[at]
    if now.week != was.week { found.push(Move { was, now }) }
  }

  found.sorted_by(move => move.was.order())
}
