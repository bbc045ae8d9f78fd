// The three ways in which an approved package may change. Each compares a package with what it
// `was`, whatever code changed it. `State.rules` adds who may make each change, and until when.
part of repair

pub fn Package.only_withdraws(self, was: Package, gone: Withdrawal) -> Bool {
  stone = gone.stone
  was.plan.removals.any(removal => {
    removal.id() == stone and removal.week == gone.week and gone.as_approved == removal.stone
  })
    and @withdrawals == was.withdrawals + [gone]
    and @refusals == was.refusals + [Refusal { stone, reason: :withdrawn }]
    and @plan.removals == was.plan.removals.filter(removal => removal.id() != stone)
    and was.sign_offs.all((other, by) => other == stone or @sign_offs.get(other) == by)
    and @sign_offs.all((other, _) => was.sign_offs.has(other))
    and @revises(was, MayChange { withdrawals: true, refusals: true, sign_offs: true })
}

pub fn Package.only_postpones(self, was: Package) -> Bool {
  @plan.removals.size == was.plan.removals.size
    and @revises(was, MayChange { postponed: true })
    and every at, from in was.plan.removals {
      to = @plan.removals[at]
      if to == from {
        @postponed.get(from.id()) == was.postponed.get(from.id())
      } else {
        to == Removal { ..from, week: to.week }
          and to.week > from.week
          and @postponed.get(from.id()) is some(move)
          and move.from == was.first_approved_week(from)
      }
    }
}

pub fn Package.only_puts_back(self, was: Package, removal: Removal, by: Signature) -> Bool {
  stone = removal.id()
  sign_off = if removal.stone.is_structural { some(by) } else { was.sign_offs.get(stone) }
  may_change = MayChange { refusals: true, withdrawals: true, reinstated: true, sign_offs: true }
  @plan.removals.has(removal)
    and @plan.removals.filter(other => other != removal) == was.plan.removals
    and @refusals == was.refusals.filter(refusal => refusal.stone != stone)
    and @withdrawals == was.withdrawals.filter(gone => was.removal_of(gone) != removal)
    and @reinstated.get(stone) == by
    and differ_only_at(stone, was.reinstated, @reinstated)
    and differ_only_at(stone, was.sign_offs, @sign_offs)
    and @sign_offs.get(stone) == sign_off
    and @revises(was, may_change)
}

data MayChange {
  refusals: Bool = false,
  sign_offs: Bool = false,
  withdrawals: Bool = false,
  postponed: Bool = false,
  reinstated: Bool = false,
}

// Whether it's a later revision that differs only in its plan's stones and in these fields.
fn Package.revises(self, was: Package, may_change: MayChange) -> Bool {
  // A new field won't compile until it's listed here.
  Package {
    upload,
    revision,
    plan,
    refusals,
    sightings,
    sign_offs,
    approval,
    withdrawals,
    postponed,
    reinstated,
  } = self

  revision > was.revision
    and plan.limits == was.plan.limits
    and upload == was.upload
    and sightings == was.sightings
    and approval == was.approval
    and (may_change.refusals or refusals == was.refusals)
    and (may_change.sign_offs or sign_offs == was.sign_offs)
    and (may_change.withdrawals or withdrawals == was.withdrawals)
    and (may_change.postponed or postponed == was.postponed)
    and (may_change.reinstated or reinstated == was.reinstated)
}

fn differ_only_at(
  one: StoneId,
  was: Map<StoneId, Signature>,
  now: Map<StoneId, Signature>,
) -> Bool {
  was.all((stone, by) => stone == one or now.get(stone) == by)
    and now.all((stone, _) => stone == one or was.has(stone))
}
