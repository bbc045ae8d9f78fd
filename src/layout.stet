// Where each stone lies in its wall, and which stones touch or rest on one another.
part layout_spec

import json { Json }
import ./masonry { Joint, Course, RecordedStone, StoneSize, Wall }

// Courses are counted from the bottom and positions from the left, both from 1.
pub data Place is Json { course: Int, position: Int }

// What is painted on a stone, as in north-pier/3/12.
pub fn mark(wall: Str, place: Place) -> Text { "{wall}/{place.course}/{place.position}" }

pub data StoneId { place: Place, wall: Text }

pub fn StoneId.mark(self) -> Text { mark(@wall, @place) }

// Millimeters along a wall's face. The largest wall that can be recorded is well within this.
pub type Distance = Int where 0 <= it <= 1_000_000_000

// A stone's face, with the joint to its right and the one above it. So the outlines of two stones
// meet if only a joint is between them.
pub data Outline { left: Distance, right: Distance, bottom: Distance, top: Distance }

pub data Stone {
  place: Place,
  outline: Outline,
  length_mm: StoneSize,
  height_mm: StoneSize,
  depth_mm: StoneSize,
  is_structural: Bool,
}

// Whether the two are at most `gap` apart, both along the wall and up it.
pub fn Outline.is_within(self, gap: Distance, other: Outline) -> Bool {
  claim result
    == (max(@left - other.right, other.left - @right) <= gap
      and max(@bottom - other.top, other.bottom - @top) <= gap)

  @left <= other.right + gap
    and other.left <= @right + gap
    and @bottom <= other.top + gap
    and other.bottom <= @top + gap
}

// Meeting along an edge doesn't count.
pub fn Outline.overlaps(self, other: Outline) -> Bool {
  max(@left, other.left) < min(@right, other.right)
    and max(@bottom, other.bottom) < min(@top, other.top)
}

// Meeting at a corner counts.
pub fn Stone.touches(self, other: Stone) -> Bool { @outline.is_within(0, other.outline) }

// It has to be over the lower stone itself, and not just over a joint beside it.
pub fn Stone.rests_on(self, lower: Stone) -> Bool {
  @place.course > lower.place.course
    and @outline.bottom == lower.outline.top
    and @outline.left < lower.outline.left + lower.length_mm
    and lower.outline.left < @outline.left + @length_mm
}

// Returns the stones of a course from left to right. It's empty if the wall has no such course.
pub fn course_stones(wall: Wall, number: Int) -> List<Stone> {
  claim result.size
    == if 1 <= number <= wall.courses.size { wall.courses[number - 1].stones.size } else { 0 }
  claim every at, stone in result {
    stone.place == Place { course: number, position: at + 1 } and is_in_wall(stone, wall)
  }

  claim every stone: Stone {
    if is_in_wall(stone, wall) and stone.place.course == number {
      result.get(stone.place.position - 1) == stone
    }
  }

  if not (1 <= number <= wall.courses.size) { return [] }
  bottom = wall.courses[..number - 1].sum(course => course.height_mm + wall.joint_mm)
  lay(wall.courses[number - 1], number, bottom, wall.joint_mm)
}

fn lay(course: Course, number: Int, bottom: Distance, joint: Joint) -> List<Stone> {
  claim result.size == course.stones.size
  claim every at, stone in result {
    stone.place == Place { course: number, position: at + 1 }
      and is_as_recorded(stone, course, at)
      and lies_at(stone, face_left(course, at, joint), bottom, joint)
  }

  claim every at in 1..result.size {
    result[at].touches(result[at - 1]) == (course.stones[at].opening_before_mm == 0)
  }

  top = bottom + course.height_mm + joint
  var stones = List<Stone>(), right: Int = course.offset_mm
  for at, recorded in course.stones {
    left = right + recorded.opening_before_mm
    right = left + recorded.length_mm + joint
    stones.push(Stone {
      place: Place { course: number, position: at + 1 },
      outline: Outline { left, right, bottom, top },
      length_mm: recorded.length_mm,
      height_mm: course.height_mm,
      depth_mm: recorded.depth_mm,
      is_structural: recorded.structural,
    })
  }

  stones
}

pub fn stone_at(wall: Wall, place: Place) -> Stone? {
  claim (result is not none) == has_place(wall, place)
  claim if result is some(stone) { stone.place == place and is_in_wall(stone, wall) }

  stones = course_stones(wall, place.course)
  if 1 <= place.position <= stones.size { stones[place.position - 1] } else { none }
}

pub fn all_stones(wall: Wall) -> List<Stone> {
  claim every stone: Stone { result.has(stone) == is_in_wall(stone, wall) }

  var stones = List<Stone>()
  for at in 0..wall.courses.size { stones += course_stones(wall, at + 1) }
  stones
}

// Places that a correction renumbers together, whether or not they have stones.
pub type Span = rest_of_course(Place) | courses_from(Int)

pub fn Span.has(self, place: Place) -> Bool {
  match self {
    :rest_of_course(first) => place.course == first.course and place.position >= first.position
    :courses_from(lowest) => place.course >= lowest
  }
}

// The places that a new record of a wall may have given to other stones, even if they look the
// same.
pub fn renumbered(was: Wall, now: Wall) -> List<Span> {
  claim every place: Place {
    result.any(span => span.has(place)) == is_renumbered(was, now, place)
  }

  var spans = List<Span>()
  for row in 0..min(was.courses.size, now.courses.size) {
    invariant every place: Place {
      spans.any(span => span.has(place)) == (place.course <= row and is_renumbered(was, now, place))
    }

    if was.courses.size != now.courses.size {
      if first_moved_or_resized(was, now, row + 1) is not none { return [:courses_from(row + 1)] }
    } else if was.courses[row].stones.size != now.courses[row].stones.size {
      if first_moved_or_resized(was, now, row + 1) is some(first) {
        spans.push(:rest_of_course(first))
      }
    }
  }

  spans
}

fn first_moved_or_resized(was: Wall, now: Wall, course: Int) -> Place? {
  claim if result is some(first) {
    first.course == course and is_moved_or_resized(was, now, first)
  }

  claim every place: Place {
    if place.course == course and is_moved_or_resized(was, now, place) {
      result is some(first) and first.position <= place.position
    }
  }

  (before, after) = (course_stones(was, course), course_stones(now, course))
  for at in 0..min(before.size, after.size) {
    if before[at].measurements() != after[at].measurements() { return before[at].place }
  }

  none
}

// Where its face starts, and its sizes. A new joint or structural mark doesn't change these.
fn Stone.measurements(self) -> (Distance, Distance, StoneSize, StoneSize, StoneSize) {
  (@outline.left, @outline.bottom, @length_mm, @height_mm, @depth_mm)
}

// The first of these stones that a new record of a wall renumbers, or doesn't have exactly as it's
// given.
pub fn first_changed(stones: [Stone], was: Wall, now: Wall) -> Stone? {
  claim (result is none) == every stone in stones {
    is_in_wall(stone, now) and not is_renumbered(was, now, stone.place)
  }

  (in_wall, spans) = (Set.of(all_stones(now)), renumbered(was, now))
  stones.first_where(stone => not in_wall.has(stone) or spans.any(span => span.has(stone.place)))
}

// Whether a new record of a wall leaves each structural stone as it was. Its place alone isn't
// enough, since adding a stone before it would pass the mark to a different one.
pub fn keeps_structural_stones(was: Wall, now: Wall) -> Bool {
  claim result == every stone: Stone {
    if stone.is_structural and is_in_wall(stone, was) {
      is_in_wall(stone, now) and not is_renumbered(was, now, stone.place)
    }
  }

  first_changed(all_stones(was).filter(stone => stone.is_structural), was, now) is none
}

// The structural places that the engineer has to name in a new record of a wall, since it unmarks,
// drops or renumbers them. They're in order of course, and then of position.
pub fn places_to_name(was: Wall, now: Wall) -> List<Place> {
  claim every place: Place {
    result.has(place)
      == (is_structural_at(was, place)
        and (not is_structural_at(now, place) or is_renumbered(was, now, place)))
  }

  (spans, still_marked) = (renumbered(was, now), Set.of(structural_places(now)))
  structural_places(was).filter(place => {
    not still_marked.has(place) or spans.any(span => span.has(place))
  })
}

fn structural_places(wall: Wall) -> List<Place> {
  claim every place: Place { result.has(place) == is_structural_at(wall, place) }

  var places = List<Place>()
  for row, course in wall.courses {
    for at, stone in course.stones {
      if stone.structural { places.push(Place { course: row + 1, position: at + 1 }) }
    }
  }

  places
}

// Marks of the stones around one. `touches` includes the other two lists.
pub data Contacts is Json { touches: List<Text>, rests_on: List<Text>, carries: List<Text> }

pub fn contacts(name: Str, wall: Wall, stone: Stone) -> Contacts {
  touching = stones_touching(wall, stone)
  Contacts {
    touches: touching.map(other => mark(name, other.place)),
    rests_on: touching.filter(other => stone.rests_on(other)).map(other => mark(name, other.place)),
    carries: touching.filter(other => other.rests_on(stone)).map(other => mark(name, other.place)),
  }
}

fn stones_touching(wall: Wall, stone: Stone) -> List<Stone> {
  claim if is_in_wall(stone, wall) {
    every other: Stone {
      result.has(other)
        == (is_in_wall(other, wall) and touch_in_record(wall, other.place, stone.place))
    }
  }

  // So only three courses have to be looked at.
  prove every other: Stone {
    if is_in_wall(stone, wall) and is_in_wall(other, wall) {
      other.touches(stone)
        == (other.place == stone.place or touch_in_record(wall, other.place, stone.place))
    }
  } by {
    outlines_meet_just_if_stones_touch(wall, other, stone)
  }

  var touching = List<Stone>()
  for number in stone.place.course - 1..stone.place.course + 2 {
    touching += course_stones(wall, number)
      .filter(other => other.place != stone.place and other.touches(stone))
  }

  touching
}
