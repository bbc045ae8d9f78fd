// A repair package: a survey, and the plan that was made from it.
part postponing, reinstating, amendments

import time { Date }
import server/store
import ./closures { Closures }
import ./layout { Stone, StoneId }
import ./limits { Limits, Removal, number_out }
import ./sighting { Sighting, Sightings }
import ./staging { Plan, WallStone, fits_with, is_in_open_weeks }
import ./survey { Reason, Refusal, Survey, Walls, is_in, why_unknown }
import ./weeks { Week }

pub data Signature { member_id: Text, name: Text, at: Moment }

// `corrections_seen` is how many the walls' history had when the survey was first checked.
pub data Upload { title: Text, by: Signature, survey: Survey, corrections_seen: Int = 0 }

// The week in which the survey was uploaded.
pub fn Upload.week(self) -> Int { weeks.week_of(time.date(@by.at)) }

// A stone that the engineer took out of an approved package, and the week that it had. Older
// releases didn't keep `as_approved`.
pub data Withdrawal { stone: StoneId, week: Week, by: Signature, as_approved: Stone? = none }
  where as_approved is not some(kept) or kept.place == stone.place

pub type Package {
  pub readonly upload: Upload,
  // It goes up whenever the plan changes.
  pub readonly revision: Int,
  pub readonly plan: Plan,
  pub readonly refusals: List<Refusal>,
  // Where the masonry had the survey's stones when it was last checked, accepted or not.
  pub readonly sightings: Sightings = Map(),
  // The engineer's approvals of single stones, and of the whole package.
  pub readonly sign_offs: Map<StoneId, Signature> = Map(),
  pub readonly approval: Signature? = none,
  // Those that still stand, in the order in which they were made.
  pub readonly withdrawals: List<Withdrawal> = [],
  pub readonly postponed: Map<StoneId, Postponed> = Map(),
  // The latest time that each stone was put back.
  pub readonly reinstated: Map<StoneId, Signature> = Map(),
}
  // It can't be approved without a sign-off for each structural stone.
  claim @approval is none or every removal in @plan.removals {
    not removal.stone.is_structural or @sign_offs.has(removal.id())
  }
  // Each stone on the survey is either in the plan or refused, and the plan has no others.
  // allow(slow-guard): a survey has at most 2,000 entries.
  claim every listing in @upload.survey.listings {
    @plan.removals.any(removal => removal.id() == listing.stone)
      != @refusals.any(refusal => refusal.stone == listing.stone)
  }
  // allow(slow-guard): as above.
  claim every removal in @plan.removals {
    @upload.survey.listings.any(listing => listing.stone == removal.id())
  }

pub Package is store.Row

// What a plan has to work around.
pub type Site {
  pub walls: read Walls,
  pub limits: Limits,
  // Its walls' approved work that hasn't cured, or has cured only since the survey. That's kept so
  // that an old survey can't have the same stone replaced again.
  pub booked: List<Removal>,
  pub closures: Closures = [],
  // The survey's places that have been renumbered since it was uploaded.
  pub renumbered: List<StoneId> = [],
}

pub type NewDraft = Package
  where it.approval is none and it.sign_offs.is_empty() and it.withdrawals.is_empty()

// The stones of its survey that a package will never take. One is `in_doubt` if its place has been
// renumbered, or a replan didn't recognize it there. Either way, its reason is `:renumbered`.
pub data LeftOut { declined: List<StoneId> = [], in_doubt: List<StoneId> = [] }

// Why a stone has to be refused, or none if it has to be accepted.
spec fn why_refused(stone: StoneId, site: Site, left_out: LeftOut) -> Reason? {
  why_ruled_out(stone, site.booked, left_out) else why_unknown(site.walls, stone)
}

spec fn why_ruled_out(stone: StoneId, booked: [Removal], left_out: LeftOut) -> Reason? {
  if left_out.declined.has(stone) { return :declined }
  if left_out.in_doubt.has(stone) { return :renumbered }
  if booked.any(removal => removal.id() == stone) { :already_booked } else { none }
}

// Whether the package accepts and refuses just the stones that it should, for the right reasons.
spec fn is_checked(package: Package, site: Site, left_out: LeftOut) -> Bool {
  (every refusal in package.refusals {
    why_refused(refusal.stone, site, left_out) == refusal.reason
  })
    and every removal in package.plan.removals {
      why_refused(removal.id(), site, left_out) is none
        and is_in(site.walls, WallStone { wall: removal.wall, stone: removal.stone })
    }
}

// Whether the plan keeps to the site's limits, around its booked work and closures, from `start`
// on.
spec fn is_staged(plan: Plan, site: Site, start: Week) -> Bool {
  plan.limits == site.limits
    and fits_with(plan, site.booked)
    and is_in_open_weeks(plan, site.closures)
    and every removal in plan.removals { removal.week >= start }
}

pub fn draft(
  upload: Upload,
  site: Site,
  start: Week,
  revision: Int = 1,
  left_out: LeftOut = LeftOut {},
) -> NewDraft {
  claim if succeeds { result.upload == upload and result.revision == revision }
  claim if succeeds { is_checked(result, site, left_out) }
  claim if succeeds { is_staged(result.plan, site, start) }

  checked = upload.survey.check(site.walls, ruled_out(site.booked, left_out))
  plan = staging.make_plan(checked.accepted, site.booked, site.limits, start, site.closures)
  sightings = sighting.sight_all(upload.survey, site.walls)
  Package { upload, revision, plan, refusals: checked.refusals, sightings }
}

fn ruled_out(booked: [Removal], left_out: LeftOut) -> Map<StoneId, Reason> {
  claim every stone: StoneId { result.get(stone) == why_ruled_out(stone, booked, left_out) }

  var reasons = Map.of(booked, removal => (removal.id(), Reason.already_booked))
  for stone in left_out.in_doubt { reasons[stone] = :renumbered }
  for stone in left_out.declined { reasons[stone] = :declined }
  reasons
}

// Checks and stages the survey again. The engineer's sign-offs were for the old plan, so they go.
pub fn Package.replanned(self, site: Site, start: Week) -> NewDraft {
  claim (fails Obstacle) == @is_approved()
  claim if succeeds {
    result.upload == @upload and result.revision == @revision + 1
  }

  claim if succeeds {
    is_checked(result, site, @left_out(site)) and is_staged(result.plan, site, start)
  }

  // Each stone of the survey that the engineer declined stays declined, and no other becomes so.
  claim if succeeds {
    every listing in @upload.survey.listings {
      has_declined(result, listing.stone) == has_declined(self, listing.stone)
    }
  }

  claim if succeeds {
    every removal in result.plan.removals { not has_declined(self, removal.id()) }
  }

  // Whatever has become of the walls, no mark in the plan passes to a stone somewhere else.
  claim if succeeds {
    every was in @plan.removals {
      every now in result.plan.removals {
        if now.id() == was.id() {
          layout.share_wall_space(was.stone.outline, now.stone.outline)
        }
      }
    }
  }

  // A stone that is still as it was planned stays in, unless it has been booked or renumbered.
  claim if succeeds {
    every was in @plan.removals {
      if is_in(site.walls, WallStone { wall: was.wall, stone: was.stone })
          and not site.booked.any(other => other.id() == was.id())
          and not site.renumbered.has(was.id()) {
        result.plan.removals.any(now => now.id() == was.id())
      }
    }
  }

  @check_is_draft()
  draft(@upload, site, start, @revision + 1, @left_out(site))
}

fn Package.left_out(self, site: Site) -> LeftOut {
  earlier = @refusals.filter(refusal => refusal.reason is :renumbered).map(refusal => refusal.stone)
  in_doubt =
    earlier + site.renumbered + sighting.unrecognized(@upload.survey, @last_seen(), site.walls)
  LeftOut { declined: @declined(), in_doubt }
}

// A draft that an older release saved has no sightings, but its plan has its stones' outlines.
fn Package.last_seen(self) -> Sightings {
  claim every removal in @plan.removals {
    result.get(removal.id())?.outline == removal.stone.outline
  }

  var seen = @sightings
  for removal in @plan.removals {
    counts = @sightings.get(removal.id())?.counts
    seen[removal.id()] = Sighting { outline: removal.stone.outline, counts }
  }

  seen
}

pub fn Package.declined(self) -> List<StoneId> {
  claim every stone: StoneId { result.has(stone) == has_declined(self, stone) }

  @refusals.filter(refusal => refusal.reason is :declined).map(refusal => refusal.stone)
}

spec fn has_declined(package: Package, stone: StoneId) -> Bool {
  package.refusals.any(refusal => refusal.stone == stone and refusal.reason is :declined)
}

pub fn Package.is_approved(self) -> Bool { @approval is not none }

pub fn Package.check_is_draft(self) {
  if @is_approved() { fail Obstacle.already_approved }
}

pub fn Package.check_is_approved(self) {
  if not @is_approved() { fail Obstacle.not_approved }
}

// Fails unless it has the plan that the caller read.
pub fn Package.check_is_revision(self, revision: Int) {
  if revision != @revision { fail Obstacle.other_revision }
}

// Takes a stone out of the plan for good.
pub fn Package.decline(edit self, stone: StoneId) {
  claim succeeds
    == ((old @approval) is none and (old @plan).removals.any(removal => removal.id() == stone))
  claim if succeeds {
    @refusals == old @refusals + [Refusal { stone, reason: :declined }]
      and @plan.removals == (old @plan).removals.filter(removal => removal.id() != stone)
  }

  @check_is_draft()
  if not @plan.removals.any(removal => removal.id() == stone) { fail Obstacle.not_in_plan(stone) }
  @take_out(stone, :declined)
}

// Takes a stone out of an approved plan, up to the day before its stage.
pub fn Package.withdraw(edit self, stone: StoneId, revision: Int, by: Signature) {
  claim succeeds
    == ((old @approval) is not none
      and revision == old @revision
      and (old @plan).removals.any(removal => {
        removal.id() == stone
          and time.date(by.at).day_number() < weeks.day_number_of_monday(removal.week)
      }))

  claim if succeeds {
    @refusals == old @refusals + [Refusal { stone, reason: :withdrawn }]
      and @plan.removals == (old @plan).removals.filter(removal => removal.id() != stone)
  }

  // It's kept just as it was planned, so that it can be put back.
  claim every removal in (old @plan).removals {
    if succeeds and removal.id() == stone { @has_withdrawn(removal) }
  }

  // So no stage gets another number.
  claim every week: Week {
    @stage_weeks().has(week) == (old self).stage_weeks().has(week)
  }

  @check_is_approved()
  @check_is_revision(revision)
  gone = @plan.removals.first_where(removal => removal.id() == stone)
    else fail Obstacle.not_in_plan(stone)
  if weeks.monday(gone.week) <= time.date(by.at) { fail Obstacle.stage_begun(stone) }
  @take_out(stone, :withdrawn)
  @withdrawals.push(Withdrawal { stone, week: gone.week, by, as_approved: gone.stone })
}

// The weeks of its stages, including any that withdrawals have emptied.
pub fn Package.stage_weeks(self) -> Set<Week> {
  claim every week: Week {
    result.has(week)
      == (@plan.removals.any(removal => removal.week == week)
        or @withdrawals.any(gone => gone.week == week))
  }

  Set.of(@plan.removals.map(removal => removal.week) + @withdrawals.map(gone => gone.week))
}

fn Package.take_out(edit self, stone: StoneId, reason: Reason) {
  @plan = @plan.without(stone)
  @refusals.push(Refusal { stone, reason })
  _ = @sign_offs.swap_remove(stone)
  @revision += 1
}

// The structural stones that the engineer has yet to approve.
pub fn Package.unsigned(self) -> List<Removal> {
  @plan.removals.filter(removal => removal.stone.is_structural and not @sign_offs.has(removal.id()))
}

// Approves one structural stone. If it's approved already, the first signature stands.
pub fn Package.sign_off(edit self, stone: StoneId, revision: Int, by: Signature) {
  claim every other: StoneId {
    other == stone or @sign_offs.get(other) == (old @sign_offs).get(other)
  }

  @check_is_draft()
  @check_is_revision(revision)
  if not @plan.removals.any(removal => removal.stone.is_structural and removal.id() == stone) {
    fail Obstacle.not_structural(stone)
  }

  if not @sign_offs.has(stone) { @sign_offs[stone] = by }
}

// This knows nothing of other packages. `State.approve` checks against those, and then calls it.
pub fn Package.approve(edit self, by: Signature) {
  claim succeeds
    == ((old @approval) is none and every removal in @plan.removals {
      not removal.stone.is_structural or @sign_offs.has(removal.id())
    })

  claim if succeeds { identical(self, Package { ..old self, approval: by }) }

  @check_is_draft()
  if @unsigned().first() is some(removal) { fail Obstacle.needs_sign_off(removal.id()) }
  @approval = by
}

// An approved stone, and the id of its package.
pub data Booking { package: Text, removal: Removal }

// Why a package can't be approved, or it, its wall or the closures changed.
pub type Obstacle =
  | already_approved
  | not_approved
  | other_revision
  | not_in_plan(StoneId)
  | not_withdrawn(StoneId)
  | unknown_mark(Text)
  | not_structural(StoneId)
  | needs_sign_off(StoneId)
  | no_stones
  | limits_changed
  | start_passed
  | stone_changed(StoneId)
  | already_booked(StoneId)
  | in_approved_work(StoneId)
  | would_unmark(StoneId)
  | clash(StoneId)
  | stage_full(StoneId)
  | stage_begun(StoneId)
  | stage_ended(StoneId)
  | not_later(StoneId)
  | carries_approved_work(Booking)
  | week_closed(StoneId)
  | week_booked(Booking)
