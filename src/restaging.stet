// Moves stones of a plan to later weeks.
part of staging

// Lifts the `named` stones, and all that come after the earliest of them. It places those again in
// their old order, as new work is placed. `booked` has none of this plan's own work.
pub fn Plan.restaged(
  self,
  named: Set<StoneId>,
  booked: [Removal],
  limits: Limits,
  start: Week,
  closures: [Period],
) -> Plan {
  earliest =
    @removals.filter(was => named.has(was.id())).map(was => was.week).min() else return self
  kept = @removals.filter(was => not (named.has(was.id()) or was.week > earliest))
  lifted = @removals
    .filter(was => named.has(was.id()) or was.week > earliest)
    .sorted_by(was => was.order())
  applied = Limits {
    clearance_mm: max(limits.clearance_mm, @limits.clearance_mm),
    max_out_per_wall: limits.max_out_per_wall,
    curing_days: @limits.curing_days,
  }

  var calendar = Calendar(booked + kept, closures), placed = Map<Removal, Removal>()
  for was in lifted {
    from = if named.has(was.id()) { start } else { was.week }
    now = calendar.first_fit(WallStone { wall: was.wall, stone: was.stone }, applied, from)
    calendar.add(now)
    placed[was] = now
  }

  Plan { limits: @limits, removals: @removals.map(was => placed.get(was) else was) }
}
