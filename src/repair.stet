// A repair package: a survey, and the plan that was made from it.
import time
import server/store
import ./limits { Limits, Removal, StoneId }
import ./staging { Plan, fits_with }
import ./survey { Reason, Refusal, Survey, Walls }
import ./weeks { Week }

pub data Signature { member_id: Text, name: Text, at: Moment }

pub data Upload { title: Text, by: Signature, survey: Survey }

// The week in which the survey was uploaded.
pub fn Upload.week(self) -> Int { weeks.week_of(time.date(@by.at)) }

pub type Package {
  pub readonly upload: Upload,
  pub readonly plan: Plan,
  pub readonly refusals: List<Refusal>,
}
  // Each stone on the survey is either in the plan or refused, and the plan has no others.
  // allow(slow-guard): a survey has at most 2,000 entries.
  claim every listing in @upload.survey.listings {
    @plan.removals.any(removal => removal.id() == listing.stone)
      != @refusals.any(refusal => refusal.stone == listing.stone)
  }
  // allow(slow-guard): as above.
  claim every removal in @plan.removals {
    @upload.survey.listings.any(listing => listing.stone == removal.id())
  }

pub Package is store.Row

// What a plan has to work around. `booked` is the approved work that may not have cured.
pub type Site { pub walls: read Walls, pub limits: Limits, pub booked: List<Removal> }

pub fn draft(upload: Upload, site: Site, start: Week) -> Package {
  claim if succeeds {
    result.plan.limits == site.limits and fits_with(result.plan, site.booked)
  }

  ruled_out = Map.of(site.booked, removal => (removal.id(), Reason.already_booked))
  checked = upload.survey.check(site.walls, ruled_out)
  plan = staging.make_plan(checked.accepted, site.booked, site.limits, start)
  Package { upload, plan, refusals: checked.refusals }
}

// Why a package can't be approved or changed.
pub type Obstacle =
  | no_stones
  | limits_changed
  | start_passed
  | stone_changed(StoneId)
  | already_booked(StoneId)
  | clash(StoneId)
  | stage_full(StoneId)
