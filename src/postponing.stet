// Moves stones of an approved package to later weeks.
part of repair

// What the engineer asks for. `marks` are as they were sent.
pub data Postponement { revision: Int, marks: List<Text>, start: Week }

// A stone's latest move, and the week that it was first approved for.
pub data Postponed { by: Signature, from: Week }

pub data Move { was: Removal, now: Removal }

// Whether `upper` waited for this stone under it to cure, and no longer would.
pub fn Move.undermines(self, upper: Removal) -> Bool {
  upper.is_ahead_of_support(@now) and not upper.is_ahead_of_support(@was)
}

// `site` has to leave out this package's own work. `State.postpone` sees to that.
pub fn Package.with_postponement(self, wanted: Postponement, site: Site, by: Signature) -> Package {
  @check_is_approved()
  if wanted.revision != @revision { fail Obstacle.other_revision }
  named = named_stones(@plan, wanted, time.date(by.at))
  plan = @plan.restaged(named, site.booked, site.limits, wanted.start, site.closures)

  // If a later package has a stone too, its stage here had ended before the clock was set back.
  own_weeks = Map.of(@plan.removals, removal => (removal.id(), removal.week))
  var taken_again = Set<StoneId>()
  for other in site.booked {
    if own_weeks.get(other.id()) is some(week) and week < other.week { taken_again.add(other.id()) }
  }

  var postponed = @postponed
  for at, was in @plan.removals {
    if plan.removals[at].week != was.week {
      if taken_again.has(was.id()) { fail Obstacle.stage_ended(was.id()) }
      postponed[was.id()] = Postponed { by, from: @first_approved_week(was) }
    }
  }

  Package { ..self, revision: @revision + 1, plan, postponed }
}

pub fn Package.first_approved_week(self, removal: Removal) -> Week {
  @postponed.get(removal.id())?.from else removal.week
}

// Fails unless they can all be moved.
fn named_stones(plan: Plan, wanted: Postponement, today: Date) -> Set<StoneId> {
  by_mark = Map.of(plan.removals, removal => (removal.id().mark(), removal))
  named = wanted.marks.map(mark => by_mark.get(mark) else fail Obstacle.unknown_mark(mark))
  if named.first_where(removal => weeks.sunday(removal.week) < today) is some(removal) {
    fail Obstacle.stage_ended(removal.id())
  }

  if named.first_where(removal => wanted.start <= removal.week) is some(removal) {
    fail Obstacle.not_later(removal.id())
  }

  Set.of(named.map(removal => removal.id()))
}

// The stones that restaging gave another week, in their old order.
pub fn moves(before: Plan, after: Plan) -> List<Move> {
  var found = List<Move>()
  for at, was in before.removals {
    now = after.removals[at]
    if now.week != was.week { found.push(Move { was, now }) }
  }

  found.sorted_by(move => move.was.order())
}
