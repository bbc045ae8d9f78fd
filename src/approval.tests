import server/store
import ./limits { Limits }
import ./masonry { Wall }
import ./samples { draft_of, entry, id_of, marking, pier, usual_limits }
import ./survey { Walls }
import ./weeks

// Checks a draft of stones 1/1 and 1/3, which are both in week 10.
fn check_on(
  wall: Wall = pier(),
  limits: Limits = usual_limits,
  booked: List<Removal> = [],
  today: Date = weeks.monday(10),
) {
  var walls: Walls = store.Table()
  walls.put("pier", wall)
  check(draft_of([entry(1, 1), entry(1, 3)]), Site { walls, limits, booked }, today)
}

test "a draft can be approved up to its first day" {
  check_on()
  expect check_on(today: weeks.day_in(10, 1)) fails Obstacle.start_passed
}

test "a draft is out of date once the limits or one of its stones change" {
  expect check_on(limits: Limits { ..usual_limits, curing_days: 8 }) fails Obstacle.limits_changed

  var wall = pier()
  wall.courses[0].stones[3].length_mm = 700
  check_on(wall)
  expect check_on(marking(wall, [(1, 3)])) fails Obstacle.stone_changed(id_of(1, 3))
}

test "work that was approved meanwhile can be in the way" {
  week = each(9, 10, 11)
  expect check_on(booked: draft_of([entry(1, 4)], week).plan.removals) fails Obstacle.clash(
    id_of(1, 3)
  )
  check_on(booked: draft_of([entry(1, 4)], each(8, 12)).plan.removals)
  expect check_on(booked: draft_of([entry(1, 3)], 50).plan.removals) fails Obstacle.already_booked(
    id_of(1, 3)
  )
}

test "a stage's room is shared with approved work" {
  far_off = draft_of([entry(3, 1)]).plan.removals[0]
  check_on(booked: [far_off, far_off])
  expect check_on(booked: [far_off, far_off, far_off]) fails Obstacle.stage_full(id_of(1, 1))
}

test "approved work under a stone is in its way until it has cured, however far off it is" {
  var walls: Walls = store.Table()
  walls.put("pier", pier())
  (upper, today) = (draft_of([entry(2, 1)]), weeks.monday(0))
  (week, is_in_the_way) = each((8, false), (9, true), (12, true), (500, true))
  support = draft_of([entry(1, 1)], week).plan.removals[0]

  check(
    upper,
    Site { walls, limits: usual_limits, booked: [Removal { ..support, wall: "arch" }] },
    today,
  )
  site = Site { walls, limits: usual_limits, booked: [support] }
  if is_in_the_way {
    expect check(upper, site, today) fails Obstacle.clash(id_of(2, 1))
  } else {
    check(upper, site, today)
  }
}

// Checks stone 1/1, which was withdrawn from week 10.
fn put_back_among(
  booked: List<Removal>,
  limits: Limits = usual_limits,
  own: Limits = usual_limits,
) {
  var walls: Walls = store.Table()
  walls.put("pier", pier())
  check_put_back(draft_of([entry(1, 1)]).plan.removals[0], own, Site { walls, limits, booked })
}

test "a stone that's put back keeps the larger of today's clearance and its package's" {
  today = Limits { ..usual_limits, clearance_mm: each(0, 900) }
  own = Limits { ..usual_limits, clearance_mm: each(0, 900) }
  booked = draft_of([entry(1, 3)]).plan.removals
  if today.clearance_mm == 0 and own.clearance_mm == 0 {
    put_back_among(booked, today, own)
  } else {
    expect put_back_among(booked, today, own) fails Obstacle.clash(id_of(1, 1))
  }
}

test "a stone that's put back keeps its own curing time, and needs room under today's limit" {
  limits = Limits { clearance_mm: 0, max_out_per_wall: 2, curing_days: each(0, 28) }
  put_back_among(draft_of([entry(1, 2)], 12).plan.removals, limits)
  expect put_back_among(draft_of([entry(1, 2)], 11).plan.removals, limits) fails Obstacle.clash(_)

  far_off = draft_of([entry(3, 1), entry(3, 3)]).plan.removals
  put_back_among([far_off[0]], limits)
  expect put_back_among(far_off, limits) fails Obstacle.stage_full(id_of(1, 1))
}
