// These tests break each rule in `State.rules` on purpose. The routes never do, so nothing else
// would notice if a rule were weakened or removed.
import ./access { Role }
import ./closures { Period }
import ./samples { draft_of, entry, id_of, marking, pier, signature, usual_limits, wall_of }
import ./survey { Entry }

fn is_allowed(
  before: State,
  role: Role,
  now: Moment = Moment.epoch(),
  make_edit: fn(edit State),
) -> Bool {
  var after = copy before, tx = saved_state.fake_tx("ann", now, role.rank)
  make_edit(edit after)
  saved_state.run_rules(before, after, edit tx)
  tx.broken_rule is none
}

test "only a caretaker or an engineer records a wall" {
  role = each(Role.all)
  expect is_allowed(State {}, role, state => state.walls.put("pier", wall_of([[600]])))
    == (role is :caretaker | :engineer)
}

test "a wall is never removed, and only an engineer alters a structural stone" {
  var before = State {}
  before.walls.put("pier", pier())
  expect not is_allowed(before, :engineer, state => state.walls.remove("pier"))

  role = each(Role.all)
  expect is_allowed(before, role, state => state.walls.put("pier", wall_of([[600]])))
    == (role is :engineer)
}

test "only an engineer renumbers a structural stone, even if its record is the same" {
  var before = State {}, now = marking(wall_of([[600, 600, 600]]), [(1, 2)])
  now.courses[0].stones[0].depth_mm = 700
  before.walls.put("pier", marking(wall_of([[600, 600]]), [(1, 2)]))

  role = each(Role.all)
  expect is_allowed(before, role, state => state.walls.put("pier", now)) == (role is :engineer)
}

test "only an engineer sets the limits" {
  role = each(Role.all)
  expect is_allowed(State {}, role, state => state.limits = usual_limits) == (role is :engineer)
}

test "only an engineer sets the closures" {
  (role, day) = (each(Role.all), weeks.monday(10))
  expect is_allowed(State {}, role, state => state.closures = [Period { from: day, to: day }])
    == (role is :engineer)
}

test "an approved package is never removed or replaced" {
  var before = State { limits: usual_limits }
  before.walls.put("pier", pier())
  before.packages.put("p", draft_of([entry(1, 1)]))
  expect is_allowed(before, :engineer, state => state.packages.remove("p"))

  before.approve("p", 1, signature)
  expect not is_allowed(before, :engineer, state => state.packages.remove("p"))
  expect not is_allowed(before, :engineer, state => state.packages.put("p", draft_of([
    entry(1, 1),
  ])))
  expect not is_allowed(before, :engineer, state => state.packages.put("p", draft_of([
    entry(1, 2),
  ])))
}

// Bo has approved these stones as package "p", from week 10 on.
fn with_approved(entries: [Entry]) -> State {
  var state = State { limits: usual_limits }
  state.walls.put("pier", pier())
  state.packages.put("p", draft_of(entries))
  state.approve("p", 1, Signature { ..signature, member_id: "bo" })
  state
}

test "only an engineer withdraws a stone, in their own name, and before its stage" {
  (role, member_id, day) = (each(Role.all), each("ann", "bo"), each(73, 74))  // Week 10 is day 74.
  before = with_approved([entry(1, 1), entry(1, 2)])
  var package = error.found(before.packages.get("p"))
  package.withdraw(id_of(1, 1), 1, Signature { ..signature, member_id })

  expect is_allowed(
    before,
    role,
    Moment.epoch() + day * 24h,
    state => state.packages.put("p", package),
  ) == (role is :engineer and member_id == "ann" and day == 73)
}

test "a withdrawal takes out one stone, and changes nothing else" {
  before = with_approved([entry(1, 1), entry(1, 2)])
  var twice = error.found(before.packages.get("p"))
  twice.withdraw(id_of(1, 1), 1, signature)
  twice.withdraw(id_of(1, 2), 2, signature)
  expect not is_allowed(before, :engineer, state => state.packages.put("p", twice))

  var moved = draft_of([entry(1, 1), entry(1, 2)], start: 20)
  moved.approve(Signature { ..signature, member_id: "bo" })
  var signed_again = draft_of([entry(1, 1), entry(1, 2)])
  signed_again.approve(signature)
  for other in [moved, signed_again] {
    var package = other
    package.withdraw(id_of(1, 1), 1, signature)
    expect not is_allowed(before, :engineer, state => state.packages.put("p", package))
  }
}

fn postpone_first_stone(edit state: State, by: Signature = signature) {
  _ = state.postpone("p", Postponement { revision: 1, marks: ["pier/1/1"], start: 20 }, by)
}

test "only an engineer postpones a stone, in their own name, and before its stage has ended" {
  (role, member_id, day) = (each(Role.all), each("ann", "bo"), each(80, 81))  // Week 11 is day 81.
  expect is_allowed(
    with_approved([entry(1, 1), entry(1, 2)]),
    role,
    Moment.epoch() + day * 24h,
    state => {
      postpone_first_stone(edit state, Signature { ..signature, member_id })
    },
  ) == (role is :engineer and member_id == "ann" and day == 80)
}

test "a postponement moves stones later, and changes nothing else" {
  var postponed = with_approved([entry(1, 1)])
  postpone_first_stone(edit postponed)
  package = error.found(postponed.packages.get("p"))

  // It's put in place of a package with another week, approver or stone.
  (start, member_id, position) = (each(10, 11, 20, 30), each("bo", "cy"), each(1, 2))
  var before = State {}, was = draft_of([entry(1, position)], start)
  was.approve(Signature { ..signature, member_id })
  before.packages.put("p", was)
  expect is_allowed(before, :engineer, state => state.packages.put("p", package))
    == (start == 10 and member_id == "bo" and position == 1)
}

// As `with_approved`, and then Ann has withdrawn the stones of the bottom course.
fn with_withdrawn(entries: [Entry]) -> State {
  var state = with_approved(entries)
  var package = error.found(state.packages.get("p"))
  for each in entries.filter(each => each.course == 1) {
    package.withdraw(each.stone(), package.revision, signature)
  }

  state.packages.put("p", package)
  state
}

test "only an engineer puts a stone back, in their own name, and before its stage" {
  (role, member_id, day) = (each(Role.all), each("ann", "bo"), each(73, 74))  // Week 10 is day 74.
  expect is_allowed(with_withdrawn([entry(1, 1)]), role, Moment.epoch() + day * 24h, state => {
    state.reinstate("p", id_of(1, 1), 2, Signature { ..signature, member_id })
  }) == (role is :engineer and member_id == "ann" and day == 73)
}

test "a reinstatement puts back one stone, and changes nothing else" {
  before = with_withdrawn([entry(1, 1), entry(1, 3), entry(3, 4)])
  also = each("nothing", "another stone", "a withdrawal", "a move of it", "a move of another")
  expect is_allowed(before, :engineer, state => {
    state.reinstate("p", id_of(1, 1), 3, signature)
    var package = error.found(state.packages.get("p"))
    if also == "another stone" {
      state.reinstate("p", id_of(1, 3), 4, signature)
    } else if also == "a withdrawal" {
      package.withdraw(id_of(3, 4), 4, signature)
      state.packages.put("p", package)
    } else if also != "nothing" {
      mark: Text = if also == "a move of it" { "pier/1/1" } else { "pier/3/4" }
      _ = state.postpone("p", Postponement { revision: 4, marks: [mark], start: 20 }, signature)
    }
  }) == (also == "nothing")
}

test "only an engineer approves a package or a stone, and in their own name" {
  (role, member_id) = (each(Role.all), each("ann", "bo"))
  by = Signature { ..signature, member_id }
  var approved = draft_of([entry(1, 1)]), signed_off = draft_of([entry(3, 2)])
  approved.approve(by)
  signed_off.sign_off(id_of(3, 2), 1, by)

  package = if each(true, false) { approved } else { signed_off }
  expect is_allowed(State {}, role, state => state.packages.put("p", package))
    == (role is :engineer and member_id == "ann")
}

test "structural stones are approved one at a time" {
  var before = State { limits: usual_limits }
  before.walls.put("pier", marking(pier(), [(1, 1)]))
  upload = draft_of([entry(1, 1), entry(3, 2)]).upload
  var package: Package = repair.draft(upload, before.site_for(upload, weeks.monday(0)), 10)
  before.packages.put("p", package)

  package.sign_off(id_of(1, 1), 1, signature)
  expect is_allowed(before, :engineer, state => state.packages.put("p", package))
  package.sign_off(id_of(3, 2), 1, signature)
  expect not is_allowed(before, :engineer, state => state.packages.put("p", package))
}

test "a plan never changes without a new revision" {
  var before = State {}, declined = draft_of([entry(1, 1), entry(1, 2)])
  before.packages.put("p", declined)
  declined.decline(id_of(1, 1))
  expect is_allowed(before, :engineer, state => state.packages.put("p", declined))
  expect not is_allowed(before, :engineer, state => state.packages.put("p", draft_of([
    entry(1, 2),
  ])))

  // This keeps the survey, so it breaks no other rule.
  moved = draft_of([entry(1, 1), entry(1, 2)], start: 20)
  expect not is_allowed(before, :engineer, state => state.packages.put("p", moved))
}

test "an approval is never carried over to a plan or a stone that has changed" {
  var before = State { limits: usual_limits }, package = draft_of([entry(1, 1), entry(3, 2)])
  package.sign_off(id_of(3, 2), 1, signature)
  before.walls.put("pier", pier())
  before.packages.put("p", package)

  moved = package.replanned(before.site_for(package.upload, weeks.monday(0)), 20)
  expect is_allowed(before, :engineer, state => state.packages.put("p", moved))
  var signed: Package = moved
  signed.sign_off(id_of(3, 2), 2, signature)
  expect not is_allowed(before, :engineer, state => state.packages.put("p", signed))

  package.decline(id_of(1, 1))
  expect is_allowed(before, :engineer, state => state.packages.put("p", package))
  package.approve(signature)
  expect not is_allowed(before, :engineer, state => state.packages.put("p", package))
}

test "a package keeps its survey, and a stone that was declined stays declined" {
  var before = State { limits: usual_limits }, package = draft_of([entry(1, 1), entry(1, 2)])
  package.decline(id_of(1, 1))
  before.walls.put("pier", pier())
  before.packages.put("p", package)

  site = before.site_for(package.upload, weeks.monday(0))
  replanned = package.replanned(site, 20)
  revived = repair.draft(package.upload, site, 20, revision: 3)
  left_out = repair.LeftOut { declined: [id_of(1, 1)] }
  shortened = repair.draft(draft_of([entry(1, 1)]).upload, site, 20, 3, left_out)
  expect is_allowed(before, :surveyor, state => state.packages.put("p", replanned))
  expect not is_allowed(before, :surveyor, state => state.packages.put("p", revived))
  expect not is_allowed(before, :surveyor, state => state.packages.put("p", shortened))
}

test "no survey has seen a correction that is still to come" {
  var before = State { limits: usual_limits }
  for wall in [wall_of([[600]]), wall_of([[300, 300]])] {
    before.record_wall("pier", wall, Set(), Role.caretaker.rank, weeks.monday(0))
  }

  corrections_seen = each(0..3)
  upload = Upload { ..draft_of([entry(1, 1)]).upload, corrections_seen }
  package = repair.draft(upload, before.site_for(upload, weeks.monday(0)), 10)
  expect is_allowed(before, :surveyor, state => state.packages.put("p", package))
    == (corrections_seen <= 1)
}

test "there are at most 500 walls" {
  wall = wall_of([[600]])
  expect is_allowed(State {}, :caretaker, state => for i in 0..500 { state.walls.put("{i}", wall) })
  expect not is_allowed(
    State {},
    :caretaker,
    state => for i in 0..501 { state.walls.put("{i}", wall) },
  )
}

test "there are at most 10,000 packages" {
  package = draft_of([entry(1, 1)])
  var full = State {}
  for i in 0..10_000 { full.packages.put("{i}", package) }
  expect is_allowed(State {}, :surveyor, state => state = copy full)
  expect not is_allowed(full, :surveyor, state => state.packages.put("one more", package))
}
