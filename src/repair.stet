// A repair package: a survey, and the plan that was made from it.
import time
import server/store
import ./limits { Limits, Removal, StoneId }
import ./staging { Plan, fits_with }
import ./survey { Reason, Refusal, Survey, Walls }
import ./weeks { Week }

pub data Signature { member_id: Text, name: Text, at: Moment }

pub data Upload { title: Text, by: Signature, survey: Survey }

// The week in which the survey was uploaded.
pub fn Upload.week(self) -> Int { weeks.week_of(time.date(@by.at)) }

pub type Package {
  pub readonly upload: Upload,
  // It goes up whenever the plan changes.
  pub readonly revision: Int,
  pub readonly plan: Plan,
  pub readonly refusals: List<Refusal>,
  // The engineer's approvals of single stones, and of the whole package.
  pub readonly sign_offs: Map<StoneId, Signature> = Map(),
  pub readonly approval: Signature? = none,
}
  // It can't be approved without a sign-off for each structural stone.
  claim @approval is none or every removal in @plan.removals {
    not removal.stone.is_structural or @sign_offs.has(removal.id())
  }
  // Each stone on the survey is either in the plan or refused, and the plan has no others.
  // allow(slow-guard): a survey has at most 2,000 entries.
  claim every listing in @upload.survey.listings {
    @plan.removals.any(removal => removal.id() == listing.stone)
      != @refusals.any(refusal => refusal.stone == listing.stone)
  }
  // allow(slow-guard): as above.
  claim every removal in @plan.removals {
    @upload.survey.listings.any(listing => listing.stone == removal.id())
  }

pub Package is store.Row

// What a plan has to work around. `booked` is the approved work that may not have cured.
pub type Site { pub walls: read Walls, pub limits: Limits, pub booked: List<Removal> }

pub type NewDraft = Package where it.approval is none and it.sign_offs.is_empty()

pub fn draft(
  upload: Upload,
  site: Site,
  start: Week,
  revision: Int = 1,
  declined: [StoneId] = [],
) -> NewDraft {
  claim if succeeds {
    result.plan.limits == site.limits and fits_with(result.plan, site.booked)
  }

  var ruled_out = Map.of(site.booked, removal => (removal.id(), Reason.already_booked))
  for stone in declined { ruled_out[stone] = :declined }
  checked = upload.survey.check(site.walls, ruled_out)
  plan = staging.make_plan(checked.accepted, site.booked, site.limits, start)
  Package { upload, revision, plan, refusals: checked.refusals }
}

// Checks and stages the survey again. The engineer's sign-offs were for the old plan, so they go.
pub fn Package.replanned(self, site: Site, start: Week) -> NewDraft {
  @check_is_draft()
  declined = @refusals.filter(refusal => refusal.reason is :declined).map(refusal => refusal.stone)
  draft(@upload, site, start, @revision + 1, declined)
}

pub fn Package.is_approved(self) -> Bool { @approval is not none }

pub fn Package.check_is_draft(self) {
  if @is_approved() { fail Obstacle.already_approved }
}

// Fails unless this is still a draft, and has the plan that the caller read.
pub fn Package.check_is_revision(self, revision: Int) {
  @check_is_draft()
  if revision != @revision { fail Obstacle.other_revision }
}

// Takes a stone out of the plan for good.
pub fn Package.decline(edit self, stone: StoneId) {
  @check_is_draft()
  if not @plan.removals.any(removal => removal.id() == stone) { fail Obstacle.not_in_plan(stone) }
  @plan = @plan.without(stone)
  @refusals.push(Refusal { stone, reason: :declined })
  _ = @sign_offs.swap_remove(stone)
  @revision += 1
}

// The structural stones that the engineer has yet to approve.
pub fn Package.unsigned(self) -> List<Removal> {
  @plan.removals.filter(removal => removal.stone.is_structural and not @sign_offs.has(removal.id()))
}

// Approves one structural stone. If it's approved already, the first signature stands.
pub fn Package.sign_off(edit self, stone: StoneId, revision: Int, by: Signature) {
  claim every other: StoneId {
    other == stone or @sign_offs.get(other) == (old @sign_offs).get(other)
  }

  @check_is_revision(revision)
  if not @plan.removals.any(removal => removal.stone.is_structural and removal.id() == stone) {
    fail Obstacle.not_structural(stone)
  }

  if not @sign_offs.has(stone) { @sign_offs[stone] = by }
}

// This knows nothing of other packages. `State.approve` checks against those, and then calls it.
pub fn Package.approve(edit self, by: Signature) {
  claim if succeeds { identical(self, Package { ..old self, approval: by }) }

  @check_is_draft()
  if @unsigned().first() is some(removal) { fail Obstacle.needs_sign_off(removal.id()) }
  @approval = by
}

// Why a package can't be approved, or it or its wall changed.
pub type Obstacle =
  | already_approved
  | other_revision
  | not_in_plan(StoneId)
  | not_structural(StoneId)
  | needs_sign_off(StoneId)
  | no_stones
  | limits_changed
  | start_passed
  | stone_changed(StoneId)
  | already_booked(StoneId)
  | in_approved_work(StoneId)
  | clash(StoneId)
  | stage_full(StoneId)
