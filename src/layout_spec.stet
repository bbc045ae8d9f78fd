// What a wall's record says about its stones, for claims. The spec functions call none of the code
// that lays a wall out.
part of layout

pub spec fn has_place(wall: Wall, place: Place) -> Bool {
  1 <= place.course <= wall.courses.size
    and 1 <= place.position <= wall.courses[place.course - 1].stones.size
}

pub spec fn is_structural_at(wall: Wall, place: Place) -> Bool {
  has_place(wall, place) and wall.courses[place.course - 1].stones[place.position - 1].structural
}

// Whether the stone has the size, the mark and the outline that the wall's record gives its place.
pub spec fn is_in_wall(stone: Stone, wall: Wall) -> Bool {
  if not has_place(wall, stone.place) { return false }
  (course, at) = (wall.courses[stone.place.course - 1], stone.place.position - 1)
  bottom = height_of(wall.courses[..stone.place.course - 1], wall.joint_mm)
  is_as_recorded(stone, course, at)
    and lies_at(stone, face_left(course, at, wall.joint_mm), bottom, wall.joint_mm)
}

spec fn is_as_recorded(stone: Stone, course: Course, at: Int) -> Bool {
  course.stones.get(at) is some(recorded)
    and (stone.length_mm, stone.height_mm, stone.depth_mm)
      == (recorded.length_mm, course.height_mm, recorded.depth_mm)
    and stone.is_structural == recorded.structural
}

spec fn lies_at(stone: Stone, left: Int, bottom: Int, joint: Int) -> Bool {
  stone.outline.left == left
    and stone.outline.right == left + stone.length_mm + joint
    and stone.outline.bottom == bottom
    and stone.outline.top == bottom + stone.height_mm + joint
}

// How far a stone's face is from the wall's left edge.
spec fn face_left(course: Course, at: Int, joint: Int) -> Int {
  recorded = course.stones.get(at) else return 0
  course.offset_mm + width_of(course.stones[..at], joint) + recorded.opening_before_mm
}

spec fn width_of(stones: [RecordedStone], joint: Int) -> Int {
  stones.sum(stone => stone.opening_before_mm + stone.length_mm + joint)
}

spec fn height_of(courses: [Course], joint: Int) -> Int {
  courses.sum(course => course.height_mm + joint)
}

// Whether a correction from `was` to `now` may have given this place to another stone. It need have
// no stone in either.
pub spec fn is_renumbered(was: Wall, now: Wall, place: Place) -> Bool {
  any changed: Place {
    is_moved_or_resized(was, now, changed)
      and if was.courses.size != now.courses.size {
        changed.course <= place.course
      } else {
        changed.course == place.course
          and changed.position <= place.position
          and was.courses[place.course - 1].stones.size != now.courses[place.course - 1].stones.size
      }
  }
}

spec fn is_moved_or_resized(was: Wall, now: Wall, place: Place) -> Bool {
  if not (has_place(was, place) and has_place(now, place)) { return false }
  (row, at) = (place.course - 1, place.position - 1)
  (before, after) = (was.courses[row], now.courses[row])
  face_left(before, at, was.joint_mm) != face_left(after, at, now.joint_mm)
    or height_of(was.courses[..row], was.joint_mm) != height_of(now.courses[..row], now.joint_mm)
    or before.height_mm != after.height_mm
    or before.stones[at].length_mm != after.stones[at].length_mm
    or before.stones[at].depth_mm != after.stones[at].depth_mm
}

// How much two faces overlap along the wall, without their joints. It's negative if there's a gap.
spec fn overlap(wall: Wall, a: Place, b: Place) -> Int {
  if not (has_place(wall, a) and has_place(wall, b)) { return 0 }
  (one, other) = (wall.courses[a.course - 1], wall.courses[b.course - 1])
  a_left = face_left(one, a.position - 1, wall.joint_mm)
  b_left = face_left(other, b.position - 1, wall.joint_mm)
  min(
    a_left + one.stones[a.position - 1].length_mm - b_left,
    b_left + other.stones[b.position - 1].length_mm - a_left,
  )
}

// Whether they're the same outline, or have more than an edge in common.
pub spec fn share_wall_space(a: Outline, b: Outline) -> Bool {
  a == b
    or (max(a.left, b.left) < min(a.right, b.right) and max(a.bottom, b.bottom) < min(a.top, b.top))
}

// Touching as a mason would say it, with no outlines or heights. In a course, stones touch if they
// come one after the other, with no opening between. In the next course, they touch if no more
// than a joint parts them along the wall.
pub spec fn touch_in_record(wall: Wall, a: Place, b: Place) -> Bool {
  if not (has_place(wall, a) and has_place(wall, b)) { return false }
  if a.course == b.course {
    later = wall.courses[a.course - 1].stones[max(a.position, b.position) - 1]
    (a.position - b.position).abs() == 1 and later.opening_before_mm == 0
  } else {
    (a.course - b.course).abs() == 1 and overlap(wall, a, b) >= -wall.joint_mm
  }
}

// However the courses differ in height, outlines hide no contact and invent none.
pub proof fn outlines_meet_just_if_stones_touch(wall: Wall, a: Stone, b: Stone) {
  require is_in_wall(a, wall), is_in_wall(b, wall)

  claim a.touches(b) == (a.place == b.place or touch_in_record(wall, a.place, b.place))
  claim a.rests_on(b)
    == (a.place.course == b.place.course + 1 and overlap(wall, a.place, b.place) > 0)

  (i, j) = (a.place.course - 1, b.place.course - 1)
  if i == j {
    (m, n) = (a.place.position - 1, b.place.position - 1)
    if m < n { stones_follow(wall.courses[i].stones, wall.joint_mm, m, n) }
    if n < m { stones_follow(wall.courses[i].stones, wall.joint_mm, n, m) }
  }
}

// A stone's opening starts where the stone before it ends, and after where any earlier one does.
proof fn stones_follow(stones: [RecordedStone], joint: Joint, first: Int, later: Int) {
  require 0 <= first < later < stones.size

  spec stone = stones[first]
  spec end = width_of(stones[..first], joint) + stone.opening_before_mm + stone.length_mm + joint
  spec start = width_of(stones[..later], joint)
  claim if later == first + 1 { start == end } else { start > end }

  if later > first + 1 { stones_follow(stones, joint, first, later - 1) }
}
