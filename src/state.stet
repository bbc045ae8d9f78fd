// The stored data, and the rules that every change to it follows.
part state_spec

import error
import time { Date }
import server/saved_state { Tx }
import server/store
import ./access { may }
import ./approval
import ./closures { ClosedWeeks, Closures, Period, is_closed }
import ./history { History }
import ./layout { Place, StoneId, is_renumbered, is_structural_at, touch_in_record }
import ./limits { Limits, Removal, are_apart, cures_before, has_cured_by, number_out }
import ./masonry { Wall }
import ./repair { Booking, Move, Obstacle, Package, Postponement, Signature, Site, Upload }
import ./staging { Plan, WallStone, is_same_stone, waits_for_support }
import ./survey { Refusal, is_in }
import ./weeks

pub type State {
  // Walls are kept by name, and packages by id.
  pub readonly walls: store.Table<Text, Wall> = store.Table(),
  pub readonly history: History = History(),
  pub limits: Limits? = none,
  pub readonly closures: Closures = [],
  pub packages: store.Table<Text, Package, store.InMemory, PackageIndexes> = store.Table(),
}

pub State is store.Tables

// An approved package is found by the week in which the last of its mortar has cured.
pub data PackageIndexes { cured_week: store.Index<Int> }

pub PackageIndexes is store.Indexes<Text, Package> {
  fn add_keys(edit self, _id: Text, package: Package) {
    if package.is_approved() { @cured_week.add(package.plan.cured_week()) }
  }
}

// The approved removals from these walls that haven't cured by the start of `week`.
pub fn State.booked_after(self, week: Int, walls: Set<Text>) -> List<Removal> {
  claim every id: Text {
    if @packages.row(id) is some(package) and package.is_approved() {
      every removal in package.plan.removals {
        if walls.has(removal.wall) and removal.cured_week() > week { result.has(removal) }
      }
    }
  }

  claim every removal in result {
    @has_approved(removal) and walls.has(removal.wall) and removal.cured_week() > week
  }

  // Each is counted once.
  claim every wall: Text {
    every later: Int {
      if later >= week and walls.has(wall) {
        number_out(result, wall, later) == @number_approved(wall, later)
      }
    }
  }

  // A proof doesn't know that an index gives each row once, but it knows that a set does.
  ids = Set.of(@packages.all_by(it => it.cured_week).after(week).keys())
  prove every id: Text {
    ids.has(id)
      == (@packages.row(id) is some(package)
        and package.is_approved()
        and package.plan.cured_week() > week)
  }

  var removals = List<Removal>()
  spec var unread = @packages.contents()
  for id in ids {
    invariant every other: Text {
      if ids.has(other) and not _rest.has(other) and @packages.row(other) is some(package) {
        every removal in package.plan.removals {
          if walls.has(removal.wall) and removal.cured_week() > week { removals.has(removal) }
        }
      }
    }

    invariant every other: Text {
      if ids.has(other) and not _rest.has(other) {
        not unread.has(other)
      } else {
        identical(unread.get(other), @packages.row(other))
      }
    }

    invariant every wall: Text {
      every later: Int {
        if later >= week and walls.has(wall) {
          number_out(removals, wall, later) + number_among(unread, wall, later)
            == @number_approved(wall, later)
        }
      }
    }

    // `get` would copy the package's survey too, which can be megabytes.
    uncured = @packages.read(id, package => {
      package.plan.removals.filter(
        removal => removal.cured_week() > week and walls.has(removal.wall)
      )
    })

    removals += uncured else panic("the index has only rows of its table")
    spec unread = unread.without(id)
  }

  prove every wall: Text {
    every later: Int {
      if later >= week { number_among(unread, wall, later) == 0 }
    }
  } by {
    idle_packages_add_nothing(unread, wall, later)
  }

  removals
}

// The first approved stone that is `wanted`, of those in `week` or after it.
fn State.first_booking(self, week: Int, wanted: fn(Removal) -> Bool) -> Booking? {
  claim if result is some(booking) {
    @has_approved(booking.removal) and booking.removal.week >= week and wanted(booking.removal)
  }

  claim if result is none {
    every id: Text {
      if @packages.row(id) is some(package) and package.is_approved() {
        every removal in package.plan.removals { removal.week < week or not wanted(removal) }
      }
    }
  }

  var found = List<Booking>()
  ids = @packages.all_by(it => it.cured_week).after(week).keys()
  prove every id: Text {
    ids.has(id)
      == (@packages.row(id) is some(package)
        and package.is_approved()
        and package.plan.cured_week() > week)
  }

  for at, id in ids {
    invariant every booking in found {
      @has_approved(booking.removal) and booking.removal.week >= week and wanted(booking.removal)
    }

    invariant found.size > 0 or every done in ids[..at] {
      if @packages.row(done) is some(package) {
        every removal in package.plan.removals { removal.week < week or not wanted(removal) }
      }
    }

    first = @packages.read(id, package => {
      matches = package.plan.removals.filter(removal => removal.week >= week and wanted(removal))
      copy matches.min_by(removal => removal.order())
    }) else panic("the index has only rows of its table")

    if first is some(removal) { found.push(Booking { package: id, removal }) }
  }

  found.min_by(booking => booking.removal.order())
}

pub fn State.close(edit self, closures: Closures, today: Date) {
  claim succeeds == (old self).avoids(closures, weeks.week_of(today))
  claim @closures == if succeeds { closures } else { old @closures }

  closed = ClosedWeeks(closures)
  if @first_booking(weeks.week_of(today), removal => closed.has(removal.week)) is some(booking) {
    fail Obstacle.week_booked(booking)
  }

  @closures = closures
}

// It includes work that has been done since the survey, so that an old survey can't have the same
// stone replaced again. It leaves out other walls, however much work they have.
pub fn State.site_for(self, upload: Upload, today: Date) -> Site {
  claim succeeds == (@limits is not none)
  claim if succeeds { @limits == result.limits and identical(result.walls, @walls) }
  claim if succeeds { result.closures == @closures }
  claim if succeeds {
    every removal: Removal {
      result.booked.has(removal)
        == (@has_approved(removal)
          and is_recent(removal, upload, today)
          and upload.survey.names_wall(removal.wall))
    }
  }

  claim if succeeds {
    every wall: Text {
      every week: Int {
        if week >= weeks.week_of(today) and upload.survey.names_wall(wall) {
          number_out(result.booked, wall, week) == @number_approved(wall, week)
        }
      }
    }
  }

  limits = @limits else fail error.conflict("the engineer hasn't set the limits", code: "no_limits")
  booked = @booked_after(min(upload.week(), weeks.week_of(today)), upload.survey.walls())
  Site { walls: @walls, limits, booked, closures: @closures, renumbered: @renumbered_since(upload) }
}

fn State.renumbered_since(self, upload: Upload) -> List<StoneId> {
  stones = upload.survey.listings.map(listing => listing.stone)
  stones.filter(stone => @history.has_renumbered(stone, upload.corrections_seen))
}

// Other modules can change a wall only through this. `unmark` has the marks that the caller names.
pub fn State.record_wall(edit self, name: Str, wall: Wall, unmark: Set<Text>) {
  // It's refused just if a place would stop being structural, or is structural and would be
  // renumbered, without being named.
  claim succeeds
    == ((old @walls).row(name) is not some(was) or every place: Place {
      if is_structural_at(was, place)
          and (not is_structural_at(wall, place) or is_renumbered(was, wall, place)) {
        unmark.has(layout.mark(name, place))
      }
    })

  claim if succeeds { @walls.row(name) == wall } else { identical(@walls, old @walls) }
  claim @walls.differs_only_at(old @walls, name)

  if @walls.get(name) is some(was) {
    unnamed = layout.unmarked_places(was, wall)
      .first_where(place => not unmark.has(layout.mark(name, place)))
    if unnamed is some(place) { fail Obstacle.would_unmark(StoneId { place, wall: name }) }
    @history.add(name, layout.renumbered(was, wall))
  }

  @walls.put(name, wall)
}

pub fn State.approve(edit self, id: Str, revision: Int, by: Signature) {
  // It's refused only for a reason.
  claim succeeds == (old self).can_approve(id, revision, time.date(by.at))

  // The plan was made under today's limits, and has each stone as its wall has it today.
  claim if succeeds {
    @packages.row(id) is some(package)
      and package.revision == revision
      and package.is_approved()
      and @limits == package.plan.limits
      and every removal in package.plan.removals {
        is_in(@walls, WallStone { wall: removal.wall, stone: removal.stone })
      }
  }

  // It keeps the engineer's clearance and curing time from every other approved package, and has
  // none of their stones unless that work was finished.
  claim if succeeds {
    @packages.row(id) is some(package) and every other_id: Text {
      if other_id != id and @packages.row(other_id) is some(other) and other.is_approved() {
        are_plans_apart(package.plan, other.plan, package.plan.limits.clearance_mm)
          and repeats_only_finished_work(package, other)
      }
    }
  }

  // With all of the approved work counted, none of its stages has too many stones out of a wall.
  claim if succeeds {
    @packages.row(id) is some(package) and every removal in package.plan.removals {
      @number_approved(removal.wall, removal.week) <= package.plan.limits.max_out_per_wall
    }
  }

  claim @adds_only_within_limit(old self)
  claim @packages.differs_only_at(old @packages, id)

  var package = error.found(@packages.get(id))
  package.check_is_revision(revision)
  today = time.date(by.at)
  approval.check(package, @site_for(package.upload, today), today)

  // So whatever had cured by this week, and wasn't checked, can't be in the way.
  prove every removal in package.plan.removals { weeks.week_of(today) <= removal.week }

  package.approve(by)
  @packages.put(id, package)
}

pub fn State.postpone(edit self, id: Str, wanted: Postponement, by: Signature) -> List<Move> {
  spec this_week = weeks.week_of(time.date(by.at))
  claim if (old self).keeps_packages_apart() { @keeps_packages_apart() }
  claim if (old self).books_stones_once() { @books_stones_once() }
  claim if (old self).matches_walls(this_week) { @matches_walls(this_week) }
  claim if (old self).avoids(@closures, this_week) { @avoids(@closures, this_week) }
  claim @keeps_supports_first(old self)
  claim @adds_only_within_limit(old self)
  claim @packages.differs_only_at(old @packages, id)

  was = error.found(@packages.get(id))
  var others = copy self

  // allow(lost-edit): the copy is only for looking at the other packages' work.
  others.packages.remove(id)

  today = time.date(by.at)
  site = others.site_for(was.upload, today)
  now = was.with_postponement(wanted, site, by)
  moves = repair.moves(was.plan, now.plan)

  by_wall = moves.group_by(move => move.was.wall)

  // If a later package has taken a stone again, its stage here ended before the clock was set back.
  repeat = others.first_booking(weeks.week_of(today), other => {
    by_wall.get(other.wall) is some(in_wall) and in_wall.any(move => move.is_repeated_by(other))
  })

  if repeat is some(booking) { fail Obstacle.stage_ended(booking.removal.id()) }

  undermined = others.first_booking(weeks.week_of(today), upper => {
    by_wall.get(upper.wall) is some(in_wall) and in_wall.any(move => move.undermines(upper))
  })

  if undermined is some(booking) { fail Obstacle.carries_approved_work(booking) }

  prove every move in moves {
    every other: Removal {
      if others.has_approved(other) and other.week >= this_week {
        not move.is_repeated_by(other) and not move.undermines(other)
      }
    }
  }

  prove every removal in was.plan.removals { was.upload.survey.names_wall(removal.wall) }
  prove every at, to in now.plan.removals {
    to == was.plan.removals[at] or moves.has(Move { was: was.plan.removals[at], now: to })
  }

  prove others.can_move(was.plan, now.plan, this_week)

  spec after = now
  @packages.put(id, now)
  proof moves_keep_the_rules(old self, others, self, id, was, after, this_week)
  moves
}

pub fn State.reinstate(edit self, id: Str, stone: StoneId, revision: Int, by: Signature) {
  spec this_week = weeks.week_of(time.date(by.at))
  claim if (old self).keeps_packages_apart() { @keeps_packages_apart() }
  claim if (old self).books_stones_once() and (old self).starts_after_approval() {
    @books_stones_once()
  }

  claim if (old self).starts_after_approval() { @starts_after_approval() }
  claim @takes_no_renumbered_place(old self)
  claim if (old self).matches_walls(this_week) { @matches_walls(this_week) }
  claim if (old self).avoids(@closures, this_week) { @avoids(@closures, this_week) }
  claim @keeps_supports_first(old self)
  claim @adds_only_within_limit(old self)
  claim @packages.differs_only_at(old @packages, id)

  claim if succeeds {
    (old @packages).row(id) is some(was)
      and @packages.row(id) is some(now)
      and was.is_approved()
      and was.revision == revision
      and any back in was.withdrawals {
        back.stone == stone
          and time.date(by.at) < weeks.monday(back.week)
          and was.removal_of(back) is some(removal)
          and now.only_adds(removal, was, by)
      }
  }

  var package = error.found(@packages.get(id))
  today = time.date(by.at)
  removal = package.to_put_back(stone, revision, today)

  // Work that has been done since the survey counts too, so that no stone is replaced twice. If the
  // clock was set back, the survey may not be the earliest of these.
  approved = package.approval else panic("it has just been checked")
  since = min(package.upload.week(), weeks.week_of(min(time.date(approved.at), today)))
  booked = @booked_after(since, Set.of([removal.wall]))
  limits = @limits else panic("a package was approved under them")
  renumbered = @renumbered_since(package.upload)
  site = Site { walls: @walls, limits, booked, closures: @closures, renumbered }
  approval.check_put_back(removal, package.plan.limits.clearance_mm, site)

  spec before = package
  package.reinstate(removal, by)

  // If it was postponed while a stone on it was withdrawn, that one may have been put back first.
  was = Removal { ..removal, week: package.first_approved_week(removal) }
  undermined = @first_booking(was.week, upper => Move { was, now: removal }.undermines(upper))
  if undermined is some(booking) { fail Obstacle.carries_approved_work(booking) }

  prove every other: Removal {
    if @has_approved(other) { can_go_back_beside(removal, before, other) }
  }

  prove @number_approved(removal.wall, removal.week) < limits.max_out_per_wall

  spec after = package
  @packages.put(id, package)
  proof a_return_keeps_the_rules(old self, self, id, before, after, removal)
}

pub const database = saved_state.Database<State>.new()

const max_walls = 500
const max_packages = 10_000

pub State is saved_state.Stored {
  keeps_members = true

  fn rules(before: State, after: State, edit tx: Tx) {
    // A new table won't compile until it's listed here.
    State { walls, history, limits: _, closures, packages } = after

    kept_walls = tx.keeps_rule(
      "only a caretaker or an engineer records a wall",
      walls.all_changes(before.walls, (_, _, _) => may(tx.role, :record_walls)),
    )
    proved require kept_walls

    kept_marks = tx.keeps_rule(
      "a wall is never removed, and only an engineer alters a structural stone",
      walls.all_changes(before.walls, (_, was, now) => match (was, now) {
        (some(a), some(b)) =>
          may(tx.role, :alter_structural) or layout.keeps_structural_stones(a, b)
        (some(_), none) => false
        (none, _) => true
      }),
    )
    proved require kept_marks

    kept_limits = tx.keeps_rule(
      "only an engineer sets the limits",
      after.limits == before.limits or may(tx.role, :set_limits),
    )
    proved require kept_limits

    kept_closures = tx.keeps_rule(
      "only an engineer sets the closures",
      closures == before.closures or may(tx.role, :set_limits),
    )
    proved require kept_closures

    kept_approved = tx.keeps_rule(
      "an approved package changes only by the engineer's withdrawal, postponement or reinstatement",
      packages.all_changes(before.packages, (_, was, now) => match (was, now) {
        (some(a), some(b)) => not a.is_approved()
          or is_one_withdrawal(a, b, tx)
          or is_postponement(a, b, tx)
          or is_one_reinstatement(a, b, tx)
        (some(a), none) => not a.is_approved()
        (none, _) => true
      }),
    )
    proved require kept_approved

    kept_signatures = tx.keeps_rule(
      "only an engineer approves a package or a stone, and in their own name",
      packages.all_changes(before.packages, (_, was, now) => {
        now is not some(package) or is_truly_signed(was, package, tx)
      }),
    )
    proved require kept_signatures

    kept_individual = tx.keeps_rule(
      "structural stones are approved one at a time",
      packages.all_changes(before.packages, (_, was, now) => {
        (now?.sign_offs.size else 0) <= (was?.sign_offs.size else 0) + 1
      }),
    )
    proved require kept_individual

    kept_revisions = tx.keeps_rule(
      "a plan never changes without a new revision",
      packages.all_changes(before.packages, (_, was, now) => {
        (was, now) is not (some(a), some(b))
          or b.revision > a.revision
          or (b.revision == a.revision and b.plan == a.plan)
      }),
    )
    proved require kept_revisions

    kept_reviews = tx.keeps_rule(
      "no approval is carried over to a changed plan or stone, unless it's postponed or put back",
      packages.all_changes(before.packages, (_, was, now) => {
        (was, now) is not (some(a), some(b))
          or approves_only_what_was_read(a, b)
          or is_postponement(a, b, tx)
          or is_one_reinstatement(a, b, tx)
      }),
    )
    proved require kept_reviews

    // A replan is worked out before its change, where a proof of the change can't see it. So this
    // is checked at each change, and proved of `Package.replanned`.
    tx.guard_rule(
      "a package keeps its survey, and a stone that was declined stays declined",
      packages.all_changes(before.packages, (_, was, now) => {
        (was, now) is not (some(a), some(b))
          or (b.upload == a.upload and Set.of(b.declined()).has_all(Set.of(a.declined())))
      }),
    )

    // An upload is worked out before its change too.
    tx.guard_rule(
      "no survey has seen a correction that is still to come",
      packages.all_changes(before.packages, (_, _, now) => {
        now is not some(package) or package.upload.corrections_seen <= history.corrections
      }),
    )

    if not tx.skips_proof {
      proved require if before.keeps_packages_apart() { after.keeps_packages_apart() }
      proved require if before.starts_after_approval() { after.starts_after_approval() }
      proved require if before.books_stones_once() and before.starts_after_approval() {
        after.books_stones_once()
      }

      proved require after.adds_only_within_limit(before)
      proved require after.keeps_supports_first(before)
      proved require after.remembers_renumbering(before)
      proved require after.takes_no_renumbered_place(before)

      spec today = time.date(tx.now)
      proved require after.approves_only_what_can_be(before, today)

      spec this_week = weeks.week_of(today)
      proved require if before.matches_walls(this_week) { after.matches_walls(this_week) }
      proved require after.keeps_booked_numbers(before, this_week)
      proved require if before.avoids(before.closures, this_week) {
        after.avoids(closures, this_week)
      }
    }

    tx.guard_rule(
      "there are at most 500 walls",
      walls.size() <= max(max_walls, before.walls.size()),
      message: "There are too many walls.",
    )

    tx.guard_rule(
      "there are at most 10,000 packages",
      packages.size() <= max(max_packages, before.packages.size()),
      message: "There are too many packages.",
    )
  }
}

// Whether all that has happened is that the engineer making this change has withdrawn one stone,
// whose stage is still to come.
fn is_one_withdrawal(was: Package, now: Package, tx: Tx) -> Bool {
  // A new field won't compile until it's listed here.
  Package {
    upload,
    revision,
    plan,
    refusals,
    sightings,
    sign_offs,
    approval,
    withdrawals,
    postponed,
    reinstated,
  } = now

  last = withdrawals.last() else return false
  is_by_engineer(last.by, tx)
    and time.date(tx.now) < weeks.monday(last.week)
    and was.plan.removals.any(removal => {
      removal.id() == last.stone and removal.week == last.week and last.as_approved == removal.stone
    })
    and withdrawals == was.withdrawals + [last]
    and refusals == was.refusals + [Refusal { stone: last.stone, reason: :withdrawn }]
    and plan.removals == was.plan.removals.filter(removal => removal.id() != last.stone)
    and was.sign_offs.all((stone, by) => stone == last.stone or sign_offs.get(stone) == by)
    and sign_offs.all((stone, _) => was.sign_offs.has(stone))
    and revision > was.revision
    and plan.limits == was.plan.limits
    and upload == was.upload
    and sightings == was.sightings
    and approval == was.approval
    and postponed == was.postponed
    and reinstated == was.reinstated
}

// Whether all that has happened is that the engineer making this change has moved approved stones
// later, from stages that haven't ended.
fn is_postponement(was: Package, now: Package, tx: Tx) -> Bool {
  // A new field won't compile until it's listed here.
  Package {
    upload,
    revision,
    plan,
    refusals,
    sightings,
    sign_offs,
    approval,
    withdrawals,
    postponed,
    reinstated,
  } = now

  may(tx.role, :approve)
    and was.is_approved()
    and revision > was.revision
    and plan.limits == was.plan.limits
    and upload == was.upload
    and refusals == was.refusals
    and sightings == was.sightings
    and sign_offs == was.sign_offs
    and approval == was.approval
    and withdrawals == was.withdrawals
    and reinstated == was.reinstated
    and plan.removals.size == was.plan.removals.size
    and every at, from in was.plan.removals {
      to = plan.removals[at]
      if to == from {
        postponed.get(from.id()) == was.postponed.get(from.id())
      } else {
        to == Removal { ..from, week: to.week }
          and to.week > from.week
          and time.date(tx.now) <= weeks.sunday(from.week)
          and postponed.get(from.id()) is some(move)
          and is_by_engineer(move.by, tx)
          and move.from == was.first_approved_week(from)
      }
    }
}

// Whether all that has happened is that the engineer making this change has put back one withdrawn
// stone, as it was, in a stage that is still to come.
fn is_one_reinstatement(was: Package, now: Package, tx: Tx) -> Bool {
  was.is_approved() and was.withdrawals.any(back => {
    now.reinstated.get(back.stone) is some(by)
      and is_by_engineer(by, tx)
      and time.date(tx.now) < weeks.monday(back.week)
      and was.removal_of(back) is some(removal)
      and now.only_adds(removal, was, by)
  })
}

// Whether each signature that the package has gained is that of the engineer making this change.
fn is_truly_signed(was: Package?, package: Package, tx: Tx) -> Bool {
  (package.approval is not some(by) or is_by_engineer(by, tx) or was?.approval == by)
    and package.sign_offs.all((stone, signature) => {
      is_by_engineer(signature, tx)
        or (was is some(earlier) and earlier.sign_offs.get(stone) == signature)
    })
}

// Whether all that is approved `now`, the whole plan or single stones, is just as it `was`.
fn approves_only_what_was_read(was: Package, now: Package) -> Bool {
  if now.plan == was.plan { return true }
  reviewed = Set.of(was.plan.removals)
  (was.is_approved() or not now.is_approved())
    and now.plan.removals.all(
      removal => reviewed.has(removal) or not (now.is_approved() or now.sign_offs.has(removal.id()))
    )
}

fn is_by_engineer(signature: Signature, tx: Tx) -> Bool {
  signature.member_id == tx.user_id and may(tx.role, :approve)
}
