// What is true of the approved packages together. `State.rules` has every change prove that it
// keeps these true. They're never run, so they cost nothing.
part of state

// Between any two approved packages, touching stones are in different stages, and the first has
// cured before the second comes out. `Plan` claims the same within one package.
spec fn State.keeps_packages_apart(self) -> Bool {
  every a: Text {
    every b: Text {
      if a != b
          and @packages.row(a) is some(one)
          and @packages.row(b) is some(other)
          and one.is_approved()
          and other.is_approved() {
        are_plans_apart(one.plan, other.plan, 0)
      }
    }
  }
}

spec fn are_plans_apart(one: Plan, other: Plan, clearance: Int) -> Bool {
  every a in one.removals {
    every b in other.removals { are_apart(a, b, clearance) }
  }
}

// If two approved packages have the same stone, one had finished with it before the other was even
// surveyed. So the quarry never cuts two stones for one repair.
spec fn State.books_stones_once(self) -> Bool {
  every a: Text {
    every b: Text {
      if a != b
          and @packages.row(a) is some(one)
          and @packages.row(b) is some(other)
          and one.is_approved()
          and other.is_approved() {
        repeats_only_finished_work(one, other) or repeats_only_finished_work(other, one)
      }
    }
  }
}

// Whether each stone that both have had cured, in the `earlier` package, by the day on which the
// `later` one was uploaded, by the day on which it was approved, and before it comes out again.
spec fn repeats_only_finished_work(later: Package, earlier: Package) -> Bool {
  later.approval is some(approval) and every again in later.plan.removals {
    every first in earlier.plan.removals {
      if is_same_stone(again, first) {
        has_cured_by(first, time.date(later.upload.by.at))
          and has_cured_by(first, time.date(approval.at))
          and cures_before(first, again)
      }
    }
  }
}

// No stone is, or was withdrawn from, a week that had begun before its package's day of approval.
// So two packages can't each have finished with a stone before the other was approved.
spec fn State.starts_after_approval(self) -> Bool {
  every id: Text {
    if @packages.row(id) is some(package) { has_no_early_week(package) }
  }
}

spec fn has_no_early_week(package: Package) -> Bool {
  by = package.approval else return package.withdrawals.is_empty()
  day = time.date(by.at).day_number()
  (every removal in package.plan.removals { day <= weeks.day_number_of_monday(removal.week) })
    and every gone in package.withdrawals { day <= weeks.day_number_of_monday(gone.week) }
}

// Each approved stone that waited for one under it, in any package, still does.
spec fn State.keeps_supports_first(self, before: State) -> Bool {
  every a: Text {
    every b: Text {
      if before.packages.row(a) is some(upper)
          and before.packages.row(b) is some(lower)
          and upper.is_approved()
          and lower.is_approved()
          and @packages.row(a) is some(upper_now)
          and @packages.row(b) is some(lower_now) {
        still_waits(upper.plan, lower, upper_now.plan, lower_now.plan)
      }
    }
  }
}

// Any stone that is now ahead of its support already was. A support that has been put back
// counts as having been in the week that it was first approved for.
spec fn still_waits(upper: Plan, lower: Package, upper_now: Plan, lower_now: Plan) -> Bool {
  every above in upper_now.removals {
    every below in lower_now.removals {
      waits_for_support(above, below)
        or any a in upper.removals { is_same_stone(a, above) and was_ahead(a, below, lower) }
    }
  }
}

spec fn was_ahead(above: Removal, below: Removal, lower: Package) -> Bool {
  if lower.plan.removals.any(b => is_same_stone(b, below)) {
    lower.plan.removals.any(b => is_same_stone(b, below) and not waits_for_support(above, b))
  } else {
    lower.has_withdrawn(below)
      and not waits_for_support(above, Removal { ..below, week: lower.first_approved_week(below) })
  }
}

// No wall gains a stone in a week and ends up with more out than the engineer allows now. A week
// may stay over a limit that has been lowered since.
spec fn State.adds_only_within_limit(self, before: State) -> Bool {
  every wall: Text {
    every week: Int {
      @number_approved(wall, week) <= before.number_approved(wall, week)
        or (@limits is some(limits) and @number_approved(wall, week) <= limits.max_out_per_wall)
    }
  }
}

// How many stones all of the approved packages have out of this wall in this week.
spec fn State.number_approved(self, wall: Str, week: Int) -> Int {
  @packages.sum(package => number_approved_in(package, wall, week))
}

spec fn number_approved_in(package: Package, wall: Str, week: Int) -> Int {
  if package.is_approved() { number_out(package.plan.removals, wall, week) } else { 0 }
}

// Each approved stone that hasn't cured by the start of `week` is as its wall's record has it.
spec fn State.matches_walls(self, week: Int) -> Bool {
  every id: Text {
    if @packages.row(id) is some(package) and package.is_approved() {
      every removal in package.plan.removals {
        removal.cured_week() <= week
          or is_in(@walls, WallStone { wall: removal.wall, stone: removal.stone })
      }
    }
  }
}

// No approved stone that hasn't cured by the start of `week` has been renumbered since `before`.
spec fn State.keeps_booked_numbers(self, before: State, week: Int) -> Bool {
  every removal: Removal {
    if before.has_approved(removal) and removal.cured_week() > week {
      not @renumbers(before, removal.id())
    }
  }
}

// For each survey that may have been uploaded so far, the history gains just the places that the
// change from `before` renumbers, and forgets none.
spec fn State.remembers_renumbering(self, before: State) -> Bool {
  @history.corrections >= before.history.corrections and every stone: StoneId {
    every seen: Int {
      if seen <= before.history.corrections {
        @history.has_renumbered(stone, seen)
          == (before.history.has_renumbered(stone, seen) or @renumbers(before, stone))
      }
    }
  }
}

// No stone has become approved, in any way, at a place that was renumbered after its survey.
spec fn State.takes_no_renumbered_place(self, before: State) -> Bool {
  every id: Text {
    if @packages.row(id) is some(package) and package.is_approved() {
      every removal in package.plan.removals {
        not @history.has_renumbered(removal.id(), package.upload.corrections_seen)
          or (before.packages.row(id) is some(was)
            and was.is_approved()
            and was.plan.removals.any(other => is_same_stone(other, removal)))
      }
    }
  }
}

// Whether the change from `before` renumbers this place.
spec fn State.renumbers(self, before: State, stone: StoneId) -> Bool {
  before.walls.row(stone.wall) is some(was)
    and @walls.row(stone.wall) is some(now)
    and is_renumbered(was, now, stone.place)
}

// No approved stone is in a week that these close, from `week` on.
spec fn State.avoids(self, closures: [Period], week: Int) -> Bool {
  every id: Text {
    if @packages.row(id) is some(package) and package.is_approved() {
      every removal in package.plan.removals {
        removal.week < week or not is_closed(closures, removal.week)
      }
    }
  }
}

// No route has a way to approve a package that skips one of the checks.
spec fn State.approves_only_what_can_be(self, before: State, today: Date) -> Bool {
  every id: Text {
    if @packages.row(id) is some(package) and package.is_approved() {
      before.packages.row(id) is some(was)
        and (was.is_approved() or before.can_approve(id, package.revision, today))
    }
  }
}

// All that a package needs to be approved on this day.
spec fn State.can_approve(self, id: Str, revision: Int, today: Date) -> Bool {
  package = @packages.row(id) else return false
  not package.is_approved()
    and package.revision == revision
    and package.plan.removals.size > 0
    and @limits == package.plan.limits
    and every removal in package.plan.removals {
      (not removal.stone.is_structural or package.sign_offs.has(removal.id()))
        and weeks.monday(removal.week) >= today
        and is_in(@walls, WallStone { wall: removal.wall, stone: removal.stone })
        and not @history.has_renumbered(removal.id(), package.upload.corrections_seen)
        and not is_closed(@closures, removal.week)
        and @has_room_for(removal, package, today)
    }
}

spec fn State.has_room_for(self, removal: Removal, package: Package, today: Date) -> Bool {
  @number_approved(removal.wall, removal.week)
        + number_out(package.plan.removals, removal.wall, removal.week)
      <= package.plan.limits.max_out_per_wall
    and every other: Removal {
      if @has_approved(other) {
        are_apart(removal, other, package.plan.limits.clearance_mm)
          and waits_for_support(removal, other)
          and not (is_same_stone(removal, other) and is_recent(other, package.upload, today))
      }
    }
}

// Whether a correction leaves alone the approved stones that haven't cured, and the structural ones
// unless it's an engineer's.
spec fn State.can_correct(self, name: Str, was: Wall, now: Wall, rank: Int, today: Date) -> Bool {
  (may(rank, :alter_structural) or every stone: Stone {
    if stone.is_structural and is_in_wall(stone, was) { is_left_alone(stone, was, now) }
  })
    and every removal: Removal {
      if @has_approved(removal)
          and removal.wall == name
          and removal.cured_week() > weeks.week_of(today) {
        is_left_alone(removal.stone, was, now)
      }
    }
}

spec fn is_left_alone(stone: Stone, was: Wall, now: Wall) -> Bool {
  is_in_wall(stone, now) and not is_renumbered(was, now, stone.place)
}

// Whether `unmark` has each place that would stop being structural, or is structural and would be
// renumbered.
spec fn names_structural_places(unmark: Set<Text>, name: Str, was: Wall, now: Wall) -> Bool {
  every place: Place {
    if is_structural_at(was, place)
        and (not is_structural_at(now, place) or is_renumbered(was, now, place)) {
      unmark.has(layout.mark(name, place))
    }
  }
}

// All that a postponement needs of the other packages, which are the only ones in this State.
spec fn State.can_move(self, before: Plan, after: Plan, this_week: Int) -> Bool {
  after.only_delays(before) and every at, now in after.removals {
    was = before.removals[at]
    now == was
      or (was.week >= this_week
        and not is_closed(@closures, now.week)
        and @limits is some(limits)
        and @number_approved(now.wall, now.week) + number_out(after.removals, now.wall, now.week)
          <= limits.max_out_per_wall
        and every other: Removal {
          if @has_approved(other) {
            are_apart(now, other, 0)
              and waits_for_support(now, other)
              and (waits_for_support(other, now) or not waits_for_support(other, was))
              and not (is_same_stone(was, other) and cures_before(was, other))
          }
        })
  }
}

proof fn moves_keep_the_rules(
  before: State,
  others: State,
  after: State,
  id: Str,
  was: Package,
  now: Package,
  week: Int,
) {
  require before.packages.row(id) is some(row) and identical(row, was), was.is_approved()
  require after.packages.row(id) is some(row) and identical(row, now),
    now.approval == was.approval,
    now.upload == was.upload
  require others.packages.row(id) is none, others.can_move(was.plan, now.plan, week)
  require others.packages.differs_only_at(before.packages, id),
    after.packages.differs_only_at(before.packages, id)
  require others.limits == after.limits

  claim if before.books_stones_once() { after.books_stones_once() }
  claim after.keeps_supports_first(before)
  claim after.adds_only_within_limit(before)

  prove every other_id: Text {
    if other_id != id and before.packages.row(other_id) is some(other) and other.is_approved() {
      (every removal in other.plan.removals { others.has_approved(removal) })
        and (repeats_only_finished_work(other, now) or not repeats_only_finished_work(other, was))
        and (repeats_only_finished_work(now, other) or not repeats_only_finished_work(was, other))
        and still_waits(other.plan, was, other.plan, now.plan)
        and still_waits(was.plan, other, now.plan, other.plan)
    }
  }

  prove every wall: Text {
    every later: Int {
      number_out(now.plan.removals, wall, later) <= number_out(was.plan.removals, wall, later)
        or any at, to in now.plan.removals {
          to != was.plan.removals[at] and to.wall == wall and to.week == later
        }
    }
  }

  prove every wall: Text {
    every later: Int {
      before.number_approved(wall, later)
          == others.number_approved(wall, later) + number_out(was.plan.removals, wall, later)
        and after.number_approved(wall, later)
          == others.number_approved(wall, later) + number_out(now.plan.removals, wall, later)
    }
  }
}

// All that a stone that's put back in this package needs of another approved stone.
spec fn can_go_back_beside(removal: Removal, package: Package, other: Removal) -> Bool {
  first = Removal { ..removal, week: package.first_approved_week(removal) }
  are_apart(removal, other, 0)
    and waits_for_support(removal, other)
    and (waits_for_support(other, removal) or not waits_for_support(other, first))
    and if is_same_stone(removal, other) {
      package.approval is some(approval)
        and has_cured_by(other, time.date(package.upload.by.at))
        and has_cured_by(other, time.date(approval.at))
        and cures_before(other, removal)
    } else {
      true
    }
}

proof fn a_return_repeats_only_finished_work(
  was: Package,
  now: Package,
  other: Package,
  removal: Removal,
) {
  require was.is_approved(), other.is_approved(), has_no_early_week(was), has_no_early_week(other)
  require now.approval == was.approval, now.upload == was.upload
  require every each in now.plan.removals { each == removal or was.plan.removals.has(each) }
  require every each in other.plan.removals { can_go_back_beside(removal, was, each) }
  require repeats_only_finished_work(was, other) or repeats_only_finished_work(other, was)

  claim repeats_only_finished_work(now, other) or repeats_only_finished_work(other, now)
}

proof fn a_return_keeps_the_rules(
  before: State,
  after: State,
  id: Str,
  was: Package,
  now: Package,
  removal: Removal,
) {
  require before.packages.row(id) is some(row) and identical(row, was),
    was.is_approved(),
    was.has_withdrawn(removal)
  require after.packages.row(id) is some(row) and identical(row, now),
    now.approval == was.approval,
    now.upload == was.upload
  require after.packages.differs_only_at(before.packages, id)
  require every each: Removal {
    now.plan.removals.has(each) == (each == removal or was.plan.removals.has(each))
  }

  require every each in was.plan.removals { not is_same_stone(each, removal) }
  require every gone in now.withdrawals { was.withdrawals.has(gone) }
  require every other: Removal {
    if before.has_approved(other) { can_go_back_beside(removal, was, other) }
  }

  require every wall: Text {
    every week: Int {
      number_out(now.plan.removals, wall, week)
        == number_out(was.plan.removals, wall, week) + number_out([removal], wall, week)
    }
  }

  require after.limits is some(limits)
    and before.number_approved(removal.wall, removal.week) < limits.max_out_per_wall

  claim if before.starts_after_approval() { after.starts_after_approval() }
  claim if before.books_stones_once() and before.starts_after_approval() {
    after.books_stones_once()
  }

  claim after.keeps_supports_first(before)
  claim after.adds_only_within_limit(before)

  prove every other_id: Text {
    if other_id != id and before.packages.row(other_id) is some(other) and other.is_approved() {
      (every each in other.plan.removals {
        before.has_approved(each) and can_go_back_beside(removal, was, each)
      })
        and still_waits(other.plan, was, other.plan, now.plan)
        and still_waits(was.plan, other, now.plan, other.plan)
    }
  }

  prove every other_id: Text {
    if other_id != id
        and before.packages.row(other_id) is some(other)
        and other.is_approved()
        and before.books_stones_once()
        and before.starts_after_approval() {
      repeats_only_finished_work(now, other) or repeats_only_finished_work(other, now)
    }
  } by {
    if before.packages.row(other_id) is some(other) {
      a_return_repeats_only_finished_work(was, now, other, removal)
    }
  }

  prove every wall: Text {
    every week: Int {
      after.number_approved(wall, week)
        == before.number_approved(wall, week) + number_out([removal], wall, week)
    }
  }
}

// Whether a removal hadn't cured by the start of this week, or of the survey's week.
spec fn is_recent(removal: Removal, upload: Upload, today: Date) -> Bool {
  removal.cured_week() > weeks.week_of(today)
    or removal.cured_week() > weeks.week_of(time.date(upload.by.at))
}

spec fn State.has_approved(self, removal: Removal) -> Bool {
  any id: Text {
    @packages.row(id) is some(package)
      and package.is_approved()
      and package.plan.removals.has(removal)
  }
}

pub proof fn a_new_state_keeps_the_rules(week: Int) {
  claim State {}.keeps_packages_apart()
  claim State {}.books_stones_once()
  claim State {}.starts_after_approval()
  claim State {}.matches_walls(week)
  claim State {}.avoids(State {}.closures, week)
}

pub proof fn walls_still_match_as_time_passes(state: State, week: Int, later: Int) {
  require state.matches_walls(week), week <= later

  claim state.matches_walls(later)
}

pub proof fn closures_are_still_avoided_as_time_passes(state: State, week: Int, later: Int) {
  require state.avoids(state.closures, week), week <= later

  claim state.avoids(state.closures, later)
}

// The harm, with no outlines in it. Of two approved stones that touch in the wall as it's recorded
// in `week`, one has cured before the other comes out, unless one had cured by that week.
pub proof fn stones_that_touch_in_the_record_are_never_out_together(
  state: State,
  week: Int,
  a: Removal,
  b: Removal,
  wall: Wall,
) {
  require state.keeps_packages_apart(), state.matches_walls(week)
  require state.has_approved(a), state.has_approved(b)
  require a.cured_week() > week, b.cured_week() > week
  require a.wall == b.wall, state.walls.row(a.wall) == wall
  require touch_in_record(wall, a.stone.place, b.stone.place)

  claim a.week != b.week and (cures_before(a, b) or cures_before(b, a))

  layout.outlines_meet_just_if_stones_touch(wall, a.stone, b.stone)
}

spec fn number_among(packages: SpecMap<Text, Package>, wall: Str, week: Int) -> Int {
  packages.entry_list().sum(entry => number_approved_in(entry.value, wall, week))
}

proof fn idle_packages_add_nothing(packages: SpecMap<Text, Package>, wall: Text, week: Int) {
  require every id: Text {
    if packages.get(id) is some(package) { number_approved_in(package, wall, week) == 0 }
  }

  claim number_among(packages, wall, week) == 0
}
