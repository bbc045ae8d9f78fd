// Puts a withdrawn stone back in its approved package.
part of repair

// The stone as it was in the plan, or none if an older release withdrew it.
pub fn Package.removal_of(self, gone: Withdrawal) -> Removal? {
  stone = try gone.as_approved
  Removal { wall: gone.stone.wall, stone, week: gone.week, curing_days: @plan.limits.curing_days }
}

pub spec fn Package.has_withdrawn(self, removal: Removal) -> Bool {
  @withdrawals.any(gone => @removal_of(gone) == removal)
}

// What putting this stone back would add to the plan. It fails if the package itself rules that
// out.
pub fn Package.to_put_back(self, stone: StoneId, revision: Int, today: Date) -> Removal {
  claim if succeeds {
    @is_approved()
      and revision == @revision
      and result.id() == stone
      and @has_withdrawn(result)
      and today.day_number() < weeks.day_number_of_monday(result.week)
  }

  @check_is_approved()
  @check_is_revision(revision)
  gone =
    @withdrawals.first_where(each => each.stone == stone) else fail Obstacle.not_withdrawn(stone)
  if weeks.monday(gone.week) <= today { fail Obstacle.stage_begun(stone) }
  @removal_of(gone) else fail Obstacle.stone_changed(stone)
}

// This knows nothing of the walls or other packages. `State.reinstate` checks against those.
pub fn Package.reinstate(edit self, removal: Removal, by: Signature) {
  proved require @has_withdrawn(removal)

  claim if succeeds {
    @only_puts_back(old self, removal, by) and @revision == old @revision + 1
  }

  // So no stage gets another number.
  claim if succeeds {
    every week: Week {
      @stage_weeks().has(week) == (old self).stage_weeks().has(week)
    }
  }

  stone = removal.id()
  standing = @withdrawals.filter(gone => @removal_of(gone) != removal)
  if not @plan.insert(@old_position(stone), removal) { fail Obstacle.clash(stone) }
  @refusals.retain(refusal => refusal.stone != stone)
  @withdrawals = standing
  if removal.stone.is_structural { @sign_offs[stone] = by }
  @reinstated[stone] = by
  @revision += 1
}

// A plan lists its stones from the bottom course up, and then in the survey's order.
fn Package.old_position(self, stone: StoneId) -> Size {
  listings = @upload.survey.listings
  at = listings.find_where(listing => listing.stone == stone) else panic("it was on the survey")
  earlier = Set.of(listings[..at].map(listing => listing.stone))
  @plan.removals.count(other => {
    course = other.stone.place.course
    course < stone.place.course or (course == stone.place.course and earlier.has(other.id()))
  })
}
