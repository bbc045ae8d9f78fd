// The changes that have to be checked against the approved work.
part of state

pub fn State.close(edit self, closures: Closures, today: Date) {
  claim succeeds == (old self).avoids(closures, weeks.week_of(today))
  claim @closures == if succeeds { closures } else { old @closures }

  closed = ClosedWeeks(closures)
  if @first_booking(weeks.week_of(today), removal => closed.has(removal.week)) is some(booking) {
    fail Obstacle.week_booked(booking)
  }

  @closures = closures
}

// Other modules can change a wall only through this. `unmark` has the marks that the caller names,
// and `rank` is that of their role.
pub fn State.record_wall(
  edit self,
  name: Str,
  wall: Wall,
  unmark: Set<Text>,
  rank: Int,
  today: Date,
) {
  claim succeeds
    == ((old @walls).row(name) is not some(was)
      or ((old self).can_correct(name, was, wall, rank, today)
        and names_structural_places(unmark, name, was, wall)))
  claim if (old @walls).row(name) is some(was) and fails {
    (fails Obstacle.would_unmark(_)) == (old self).can_correct(name, was, wall, rank, today)
  }

  claim if succeeds { @walls.row(name) == wall } else { identical(@walls, old @walls) }
  claim @walls.differs_only_at(old @walls, name)

  if @walls.get(name) is some(was) {
    if not layout.keeps_structural_stones(was, wall) { access.permit(rank, :alter_structural) }

    // Approved work was checked against these stones, so they're fixed until their mortar has
    // cured.
    booked = @booked_after(weeks.week_of(today), Set.of([copy name]))
    if layout.first_changed(booked.map(removal => removal.stone), was, wall) is some(stone) {
      fail Obstacle.in_approved_work(StoneId { place: stone.place, wall: name })
    }

    unnamed = layout.places_to_name(was, wall)
      .first_where(place => not unmark.has(layout.mark(name, place)))
    if unnamed is some(place) { fail Obstacle.would_unmark(StoneId { place, wall: name }) }
    @history.add(name, layout.renumbered(was, wall))
  }

  @walls.put(name, wall)
}

pub fn State.approve(edit self, id: Str, revision: Int, by: Signature) {
  // It's refused only for a reason.
  claim succeeds == (old self).can_approve(id, revision, time.date(by.at))

  // The plan was made under today's limits, and has each stone as its wall has it today.
  claim if succeeds {
    @packages.row(id) is some(package)
      and package.revision == revision
      and package.is_approved()
      and @limits == package.plan.limits
      and every removal in package.plan.removals {
        is_in(@walls, WallStone { wall: removal.wall, stone: removal.stone })
      }
  }

  // It keeps the engineer's clearance and curing time from every other approved package, and has
  // none of their stones unless that work was finished.
  claim if succeeds {
    @packages.row(id) is some(package) and every other_id: Text {
      if other_id != id and @packages.row(other_id) is some(other) and other.is_approved() {
        are_plans_apart(package.plan, other.plan, package.plan.limits.clearance_mm)
          and repeats_only_finished_work(package, other)
      }
    }
  }

  // With all of the approved work counted, none of its stages has too many stones out of a wall.
  claim if succeeds {
    @packages.row(id) is some(package) and every removal in package.plan.removals {
      @number_approved(removal.wall, removal.week) <= package.plan.limits.max_out_per_wall
    }
  }

  claim @adds_only_within_limit(old self)
  claim @packages.differs_only_at(old @packages, id)

  var package = error.found(@packages.get(id))
  package.check_is_draft()
  package.check_is_revision(revision)
  today = time.date(by.at)
  approval.check(package, @site_for(package.upload, today), today)

  // So whatever had cured by this week, and wasn't checked, can't be in the way.
  prove every removal in package.plan.removals { weeks.week_of(today) <= removal.week }

  package.approve(by)
  @packages.put(id, package)
}

pub fn State.postpone(edit self, id: Str, wanted: Postponement, by: Signature) -> List<Move> {
  spec this_week = weeks.week_of(time.date(by.at))
  claim if (old self).keeps_packages_apart() { @keeps_packages_apart() }
  claim if (old self).books_stones_once() { @books_stones_once() }
  claim if (old self).matches_walls(this_week) { @matches_walls(this_week) }
  claim if (old self).avoids(@closures, this_week) { @avoids(@closures, this_week) }
  claim @keeps_supports_first(old self)
  claim @adds_only_within_limit(old self)
  claim @packages.differs_only_at(old @packages, id)

  claim if succeeds {
    (old @packages).row(id) is some(was)
      and @packages.row(id) is some(now)
      and was.is_approved()
      and now.only_postpones(was)
  }

  was = error.found(@packages.get(id))
  var others = copy self

  // allow(lost-edit): the copy is only for looking at the other packages' work.
  others.packages.remove(id)

  today = time.date(by.at)
  site = others.site_for(was.upload, today)
  now = was.with_postponement(wanted, site, by)
  moves = repair.moves(was.plan, now.plan)
  others.check_moves(moves, weeks.week_of(today))

  prove every removal in was.plan.removals { was.upload.survey.names_wall(removal.wall) }
  prove every at, to in now.plan.removals {
    to == was.plan.removals[at] or moves.has(Move { was: was.plan.removals[at], now: to })
  }

  prove others.can_move(was.plan, now.plan, this_week)

  spec after = now
  @packages.put(id, now)
  proof moves_keep_the_rules(old self, others, self, id, was, after, this_week)
  moves
}

// Fails if moving another package's stones would harm the work that's approved here.
fn State.check_moves(self, moves: [Move], this_week: Int) {
  proved require every move in moves { move.now.wall == move.was.wall }
  claim every move in moves {
    every other: Removal {
      if succeeds and @has_approved(other) and other.week >= this_week {
        not move.is_repeated_by(other) and not move.undermines(other)
      }
    }
  }

  by_wall = moves.group_by(move => move.was.wall)

  // If a later package has taken a stone again, its old stage ended before the clock was set back.
  repeat = @first_harmed(by_wall, this_week, (move, other) => move.is_repeated_by(other))
  if repeat is some(booking) { fail Obstacle.stage_ended(booking.removal.id()) }

  undermined = @first_harmed(by_wall, this_week, (move, upper) => move.undermines(upper))
  if undermined is some(booking) { fail Obstacle.carries_approved_work(booking) }
}

pub fn State.reinstate(edit self, id: Str, stone: StoneId, revision: Int, by: Signature) {
  spec this_week = weeks.week_of(time.date(by.at))
  claim if (old self).keeps_packages_apart() { @keeps_packages_apart() }
  claim if (old self).books_stones_once() and (old self).starts_after_approval() {
    @books_stones_once()
  }

  claim if (old self).starts_after_approval() { @starts_after_approval() }
  claim @takes_no_renumbered_place(old self)
  claim if (old self).matches_walls(this_week) { @matches_walls(this_week) }
  claim if (old self).avoids(@closures, this_week) { @avoids(@closures, this_week) }
  claim @keeps_supports_first(old self)
  claim @adds_only_within_limit(old self)
  claim @packages.differs_only_at(old @packages, id)

  claim if succeeds {
    (old @packages).row(id) is some(was)
      and @packages.row(id) is some(now)
      and was.is_approved()
      and was.revision == revision
      and any back in was.withdrawals {
        back.stone == stone
          and time.date(by.at) < weeks.monday(back.week)
          and was.removal_of(back) is some(removal)
          and now.only_puts_back(was, removal, by)
      }
  }

  var package = error.found(@packages.get(id))
  today = time.date(by.at)
  removal = package.to_put_back(stone, revision, today)

  // If the clock was set back, the package may have been approved before it was surveyed.
  approved = package.approval else panic("it has just been checked")
  site = @site_on(Set.of([removal.wall]), package.upload, min(time.date(approved.at), today))
  approval.check_put_back(removal, package.plan.limits, site)
  prove @number_approved(removal.wall, removal.week) < site.limits.max_out_per_wall

  spec before = package
  package.reinstate(removal, by)

  // If it was postponed while a stone on it was withdrawn, that one may have been put back first.
  was = Removal { ..removal, week: package.first_approved_week(removal) }
  undermined = @first_booking(was.week, upper => Move { was, now: removal }.undermines(upper))
  if undermined is some(booking) { fail Obstacle.carries_approved_work(booking) }

  prove every other: Removal {
    if @has_approved(other) { can_go_back_beside(removal, before, other) }
  }

  spec after = package
  @packages.put(id, package)
  proof a_return_keeps_the_rules(old self, self, id, before, after, removal)
}
