import ./samples { pier, stone_of }

// A stone of the pier's bottom course.
fn out(position: Int, week: Week, curing_days: CuringDays = 0) -> Removal {
  Removal { wall: "pier", stone: stone_of(pier(), 1, position), week, curing_days }
}

test "touching stones clash in the same week, unless they're in different walls" {
  expect out(1, 5).clashes_with(out(2, 5), 0)
  expect not out(1, 5).clashes_with(out(2, 6), 0)
  expect not out(1, 5).clashes_with(Removal { ..out(2, 5), wall: "parapet" }, 0)
}

test "stones are neighbors up to the clearance" {
  expect out(1, 5).clashes_with(out(3, 5), 610)
  expect not out(1, 5).clashes_with(out(3, 5), 609)
}

test "a neighbor waits for the mortar of whichever stone goes first" {
  expect out(1, 5, 1).clashes_with(out(2, 6), 0) and out(2, 6).clashes_with(out(1, 5, 1), 0)
  expect not out(1, 5, 7).clashes_with(out(2, 7, 365), 0)
  expect out(1, 5, 8).clashes_with(out(2, 7), 0)
  expect out(1, 5, 7).cured_on() == weeks.monday(7)
}
