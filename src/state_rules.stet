// The rules that every change follows.
part of state

const max_walls = 500
const max_packages = 10_000

pub State is saved_state.Stored {
  keeps_members = true

  fn rules(before: State, after: State, edit tx: Tx) {
    // A new table won't compile until it's listed here.
    State { walls: _, history: _, limits: _, closures: _, packages: _ } = after

    rules_for_walls(before, after, edit tx)
    rules_for_limits(before, after, edit tx)
    rules_for_approvals(before, after, edit tx)
    rules_for_revisions(before, after, edit tx)
    rules_for_surveys(before, after, edit tx)
    rules_for_capacity(before, after, edit tx)

    // These are only proved, and never run. state_spec.stet says what each means.
    if not tx.skips_proof {
      proved require if before.keeps_packages_apart() { after.keeps_packages_apart() }
      proved require if before.starts_after_approval() { after.starts_after_approval() }
      proved require if before.books_stones_once() and before.starts_after_approval() {
        after.books_stones_once()
      }

      proved require after.adds_only_within_limit(before)
      proved require after.keeps_supports_first(before)
      proved require after.remembers_renumbering(before)
      proved require after.takes_no_renumbered_place(before)

      spec today = time.date(tx.now)
      proved require after.approves_only_what_can_be(before, today)

      spec this_week = weeks.week_of(today)
      proved require if before.matches_walls(this_week) { after.matches_walls(this_week) }
      proved require after.keeps_booked_numbers(before, this_week)
      proved require if before.avoids(before.closures, this_week) {
        after.avoids(after.closures, this_week)
      }
    }
  }
}

fn rules_for_walls(before: State, after: State, edit tx: Tx) {
  kept_walls = tx.keeps_rule(
    "only a caretaker or an engineer records a wall",
    after.walls.all_changes(before.walls, (_, _, _) => may(tx.role, :record_walls)),
  )
  proved require kept_walls

  kept_marks = tx.keeps_rule(
    "a wall is never removed, and only an engineer alters a structural stone",
    after.walls.all_changes(before.walls, (_, was, now) => match (was, now) {
      (some(a), some(b)) => may(tx.role, :alter_structural) or layout.keeps_structural_stones(a, b)
      (some(_), none) => false
      (none, _) => true
    }),
  )
  proved require kept_marks
}

fn rules_for_limits(before: State, after: State, edit tx: Tx) {
  kept_limits = tx.keeps_rule(
    "only an engineer sets the limits",
    after.limits == before.limits or may(tx.role, :set_limits),
  )
  proved require kept_limits

  kept_closures = tx.keeps_rule(
    "only an engineer sets the closures",
    after.closures == before.closures or may(tx.role, :set_limits),
  )
  proved require kept_closures
}

fn rules_for_approvals(before: State, after: State, edit tx: Tx) {
  kept_approved = tx.keeps_rule(
    "an approved package changes only by the engineer's withdrawal, postponement or reinstatement",
    after.packages.all_changes(before.packages, (_, was, now) => match (was, now) {
      (some(a), some(b)) => not a.is_approved()
        or is_one_withdrawal(a, b, tx)
        or is_postponement(a, b, tx)
        or is_one_reinstatement(a, b, tx)
      (some(a), none) => not a.is_approved()
      (none, _) => true
    }),
  )
  proved require kept_approved

  kept_signatures = tx.keeps_rule(
    "only an engineer approves a package or a stone, and in their own name",
    after.packages.all_changes(before.packages, (_, was, now) => {
      now is not some(package) or is_truly_signed(was, package, tx)
    }),
  )
  proved require kept_signatures

  kept_individual = tx.keeps_rule(
    "structural stones are approved one at a time",
    after.packages.all_changes(before.packages, (_, was, now) => {
      (now?.sign_offs.size else 0) <= (was?.sign_offs.size else 0) + 1
    }),
  )
  proved require kept_individual
}

fn rules_for_revisions(before: State, after: State, edit tx: Tx) {
  kept_revisions = tx.keeps_rule(
    "a plan never changes without a new revision",
    after.packages.all_changes(before.packages, (_, was, now) => {
      (was, now) is not (some(a), some(b))
        or b.revision > a.revision
        or (b.revision == a.revision and b.plan == a.plan)
    }),
  )
  proved require kept_revisions

  kept_reviews = tx.keeps_rule(
    "no approval is carried over to a changed plan or stone, unless it's postponed or put back",
    after.packages.all_changes(before.packages, (_, was, now) => {
      (was, now) is not (some(a), some(b))
        or approves_only_what_was_read(a, b)
        or is_postponement(a, b, tx)
        or is_one_reinstatement(a, b, tx)
    }),
  )
  proved require kept_reviews
}

fn rules_for_surveys(before: State, after: State, edit tx: Tx) {
  // A replan is worked out before its change, where a proof of the change can't see it. So this
  // is checked at each change, and proved of `Package.replanned`.
  tx.guard_rule(
    "a package keeps its survey, and a stone that was declined stays declined",
    after.packages.all_changes(before.packages, (_, was, now) => {
      (was, now) is not (some(a), some(b))
        or (b.upload == a.upload and Set.of(b.declined()).has_all(Set.of(a.declined())))
    }),
  )

  // An upload is worked out before its change too.
  tx.guard_rule(
    "no survey has seen a correction that is still to come",
    after.packages.all_changes(before.packages, (_, _, now) => {
      now is not some(package) or package.upload.corrections_seen <= after.history.corrections
    }),
  )
}

fn rules_for_capacity(before: State, after: State, edit tx: Tx) {
  tx.guard_rule(
    "there are at most 500 walls",
    after.walls.size() <= max(max_walls, before.walls.size()),
    message: "There are too many walls.",
  )

  tx.guard_rule(
    "there are at most 10,000 packages",
    after.packages.size() <= max(max_packages, before.packages.size()),
    message: "There are too many packages.",
  )
}

// Whether all that has happened is that the engineer making this change has withdrawn one stone,
// whose stage is still to come.
fn is_one_withdrawal(was: Package, now: Package, tx: Tx) -> Bool {
  now.withdrawals.last() is some(gone)
    and is_by_engineer(gone.by, tx)
    and time.date(tx.now) < weeks.monday(gone.week)
    and now.only_withdraws(was, gone)
}

// Whether all that has happened is that the engineer making this change has moved approved stones
// later, from stages that haven't ended.
fn is_postponement(was: Package, now: Package, tx: Tx) -> Bool {
  may(tx.role, :approve)
    and was.is_approved()
    and now.only_postpones(was)
    and every at, from in was.plan.removals {
      now.plan.removals[at] == from
        or (now.postponed.get(from.id()) is some(move)
          and is_by_engineer(move.by, tx)
          and time.date(tx.now) <= weeks.sunday(from.week))
    }
}

// Whether all that has happened is that the engineer making this change has put back one withdrawn
// stone, as it was, in a stage that is still to come.
fn is_one_reinstatement(was: Package, now: Package, tx: Tx) -> Bool {
  was.is_approved() and was.withdrawals.any(back => {
    now.reinstated.get(back.stone) is some(by)
      and is_by_engineer(by, tx)
      and time.date(tx.now) < weeks.monday(back.week)
      and was.removal_of(back) is some(removal)
      and now.only_puts_back(was, removal, by)
  })
}

// Whether each signature that the package has gained is that of the engineer making this change.
fn is_truly_signed(was: Package?, package: Package, tx: Tx) -> Bool {
  (package.approval is not some(by) or is_by_engineer(by, tx) or was?.approval == by)
    and package.sign_offs.all((stone, signature) => {
      is_by_engineer(signature, tx)
        or (was is some(earlier) and earlier.sign_offs.get(stone) == signature)
    })
}

// Whether all that is approved `now`, the whole plan or single stones, is just as it `was`.
fn approves_only_what_was_read(was: Package, now: Package) -> Bool {
  if now.plan == was.plan { return true }
  reviewed = Set.of(was.plan.removals)
  (was.is_approved() or not now.is_approved())
    and now.plan.removals.all(
      removal => reviewed.has(removal) or not (now.is_approved() or now.sign_offs.has(removal.id()))
    )
}

fn is_by_engineer(signature: Signature, tx: Tx) -> Bool {
  signature.member_id == tx.user_id and may(tx.role, :approve)
}
