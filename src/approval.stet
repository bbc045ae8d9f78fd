// What has to be true of a draft on the day that it's approved, and of a withdrawn stone on the day
// that it's put back. The walls, the limits, the closures and the other work may all have changed
// since it was planned.
import time { Date }
import ./closures { ClosedWeeks }
import ./layout
import ./limits { Limits, Removal, are_apart, count_out, number_out }
import ./repair { Obstacle, Package, Site }
import ./staging { Plan, WallStone, fits_with, is_in_open_weeks, is_same_stone }
import ./survey { is_in }
import ./weeks

pub fn check(package: Package, site: Site, today: Date) {
  claim succeeds
    == (package.plan.removals.size > 0
      and is_current(package.plan, site, today)
      and fits_with(package.plan, site.booked)
      and is_in_open_weeks(package.plan, site.closures))

  plan = package.plan
  if plan.removals.is_empty() { fail Obstacle.no_stones }
  if plan.limits != site.limits { fail Obstacle.limits_changed }
  by_wall = site.booked.group_by(other => other.wall)
  for removal in plan.removals {
    if weeks.monday(removal.week) < today { fail Obstacle.start_passed }
    booked: [Removal] = by_wall.get(removal.wall) else []
    proof other_walls_dont_count(removal, site.booked, booked, plan.limits.clearance_mm)

    check_stone(removal, site, booked)
    check_room(removal, plan.removals, plan.limits, booked)
  }

  closed = ClosedWeeks(site.closures)
  shut_out = plan.removals.filter(removal => closed.has(removal.week))
  if shut_out.min_by(removal => removal.order()) is some(first) {
    fail Obstacle.week_closed(first.id())
  }
}

// `site` has just its wall's work, and that includes the rest of its package, whose limits are
// `own`.
pub fn check_put_back(removal: Removal, own: Limits, site: Site) {
  proved require every other in site.booked { other.wall == removal.wall }
  spec clearance = max(site.limits.clearance_mm, own.clearance_mm)
  claim succeeds
    == (is_available(removal, site, site.booked)
      and staging.is_clear(removal, site.booked, clearance, site.closures)
      and number_out(site.booked, removal.wall, removal.week) < site.limits.max_out_per_wall)

  check_stone(removal, site, site.booked)
  check_room(removal, [removal], site.limits.for_approved_stone(own), site.booked)
  if ClosedWeeks(site.closures).has(removal.week) { fail Obstacle.week_closed(removal.id()) }
}

proof fn other_walls_dont_count(removal: Removal, all: [Removal], own: [Removal], clearance: Int) {
  require own == all.filter(other => other.wall == removal.wall)

  claim number_out(own, removal.wall, removal.week) == number_out(all, removal.wall, removal.week)
  claim (every other in own { are_apart(removal, other, clearance) })
    == every other in all { are_apart(removal, other, clearance) }
}

// Whether the plan is under today's limits, is all still to come, has each stone as its wall has it
// now, and has none that is renumbered or booked.
pub spec fn is_current(plan: Plan, site: Site, today: Date) -> Bool {
  plan.limits == site.limits and every removal in plan.removals {
    weeks.monday(removal.week) >= today and is_available(removal, site, site.booked)
  }
}

spec fn is_available(removal: Removal, site: Site, booked: [Removal]) -> Bool {
  is_in(site.walls, WallStone { wall: removal.wall, stone: removal.stone })
    and not site.renumbered.has(removal.id())
    and every other in booked { not is_same_stone(removal, other) }
}

fn check_stone(removal: Removal, site: Site, booked: [Removal]) {
  claim succeeds == is_available(removal, site, booked)

  in_wall = site.walls.read(removal.wall, wall => layout.stone_at(wall, removal.stone.place))
  if in_wall != some(some(removal.stone)) or site.renumbered.has(removal.id()) {
    fail Obstacle.stone_changed(removal.id())
  }

  if booked.any(other => other.stone.place == removal.stone.place and other.wall == removal.wall) {
    fail Obstacle.already_booked(removal.id())
  }
}

// `added` is all that would be booked at once, including this stone.
fn check_room(removal: Removal, added: [Removal], limits: Limits, booked: [Removal]) {
  // Other writers wait for an approval, so a stone is compared only with its own wall's work.
  proved require every other in booked { other.wall == removal.wall }

  if booked.any(
    other => removal.clashes_with(other, limits.clearance_mm) or removal.is_ahead_of_support(other)
  ) {
    fail Obstacle.clash(removal.id())
  }

  out = count_out(booked, removal.wall, removal.week) + count_out(added, removal.wall, removal.week)
  if out > limits.max_out_per_wall { fail Obstacle.stage_full(removal.id()) }
}
