// A wall as its caretakers record it: rows of stones, which masons call courses.
import json { Json }

// A name has no slash or space, so it can be part of a path and of a stone's mark.
pub type WallName = Text where is_wall_name(it), "must be 1 to 40 of a-z, 0-9 and -"

fn is_wall_name(name: Str) -> Bool {
  1 <= name.size <= 40 and name.bytes.all(byte => byte is 'a'..='z' | '0'..='9' | '-')
}

// All sizes are in millimeters.
pub type StoneSize = Int where 50 <= it <= 5_000
pub type Joint = Int where 0 <= it <= 50
pub type Offset = Int where 0 <= it <= 1_000_000

// A joint that was recorded as an opening would hide that its two stones touch.
pub type Opening = Int
  where it == 0 or 100 <= it <= 100_000, "must be 0, or 100 to 100000 (a joint isn't an opening)"

const max_courses = 200
const max_stones_in_course = 1_000
const max_stones_in_wall = 20_000

pub data RecordedStone is Json {
  length_mm: StoneSize,
  depth_mm: StoneSize,
  opening_before_mm: Opening = 0,
  structural: Bool = false,
}

// Its stones go from left to right, starting `offset_mm` from the wall's left edge.
pub data Course is Json { height_mm: StoneSize, offset_mm: Offset = 0, stones: List<RecordedStone> }
  where 1 <= stones.size <= max_stones_in_course, "must have 1 to 1000 stones"

// Its courses go from the bottom up.
pub data Wall is Json { joint_mm: Joint, courses: List<Course> }
  where 1 <= courses.size <= max_courses, "must have 1 to 200 courses",
    courses.sum(course => course.stones.size) <= max_stones_in_wall,
    "must have at most 20000 stones"

pub fn Wall.stone_count(self) -> Int { @courses.sum(course => course.stones.size) }
