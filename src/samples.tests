// Masonry for the tests.
import server/store
import ./layout { Place, Stone, StoneId }
import ./limits { Limits }
import ./masonry { Course, RecordedStone, Wall }
import ./repair { Package, Signature, Site, Upload }
import ./survey { Entry, Walls }
import ./weeks { Week }

// A wall with stones of these lengths, in courses 300 mm high, with joints of 10 mm.
pub fn wall_of(courses: [List<Int>]) -> Wall {
  Wall {
    joint_mm: 10,
    courses: courses.map(lengths => Course {
      height_mm: 300,
      stones: lengths.map(length_mm => RecordedStone { length_mm, depth_mm: 400 }),
    }),
  }
}

// The wall, with the stones at these courses and positions marked as structural.
pub fn marking(wall: Wall, places: [(Int, Int)]) -> Wall {
  var marked = wall
  for (course, position) in places {
    marked.courses[course - 1].stones[position - 1].structural = true
  }

  marked
}

// Its stones are at these places, and 3/2 is structural:
//
//     [  3/1  ][  3/2  ][  3/3  ][  3/4  ]
//     [2/1][  2/2  ][  2/3  ][    2/4    ]
//     [  1/1  ][  1/2  ][  1/3  ][  1/4  ]
pub fn pier() -> Wall {
  marking(wall_of([[600, 600, 600, 600], [300, 600, 600, 900], [600, 600, 600, 600]]), [(3, 2)])
}

// Each stone of its upper course rests on two:
//
//     [   2/1   ][   2/2   ]
//     [ 1/1 ][ 1/2 ][ 1/3  ]
pub fn low_pier() -> Wall { wall_of([[600, 600, 600], [900, 900]]) }

// The first stones of its two lower courses are alike:
//
//     [   3/1   ][   3/2   ]
//     [ 2/1 ][     2/2     ]
//     [ 1/1 ][ 1/2 ][ 1/3  ]
pub fn three_courses() -> Wall { wall_of([[600, 600, 600], [600, 1_210], [900, 910]]) }

// Its courses are 450, 50 and 320 mm high, with joints of 25 mm:
//
//     [     3/1     ][      3/2      ]
//       [  2/1  ]        [   2/2   ]
//     [ 1/1 ]              [   1/2   ]
pub fn arch() -> Wall {
  var wall = wall_of([[400, 600], [500, 650], [900, 1_000]])
  wall.joint_mm = 25
  for at, height in [450, 50, 320] { wall.courses[at].height_mm = height }
  wall.courses[0].stones[1].opening_before_mm = 900
  wall.courses[1].offset_mm = 150
  wall.courses[1].stones[1].opening_before_mm = 500
  wall.courses[1].stones[1].depth_mm = 275
  wall
}

pub fn stone_of(wall: Wall, course: Int, position: Int) -> Stone {
  layout.stone_at(wall, Place { course, position }) else panic("it's in the wall")
}

// Under these, touching stones are two weeks apart.
pub const usual_limits = Limits { clearance_mm: 0, max_out_per_wall: 4, curing_days: 7 }

// These name a stone of the pier.

pub fn entry(course: Int, position: Int) -> Entry { Entry { wall: "pier", course, position } }

pub fn id_of(course: Int, position: Int) -> StoneId {
  StoneId { place: Place { course, position }, wall: "pier" }
}

// In the low pier, 1/1 and 1/3 go first, 1/2 two weeks later, and 2/1 two weeks after that.
pub fn the_four() -> List<Entry> { [entry(1, 1), entry(1, 2), entry(1, 3), entry(2, 1)] }

pub const signature = Signature { member_id: "ann", name: "Ann", at: Moment.epoch() }

// A package for the pier, planned as if there were no other work.
pub fn draft_of(entries: [Entry], start: Week = 10) -> Package {
  var walls: Walls = store.Table()
  walls.put("pier", pier())
  upload = Upload { title: "Frost damage", by: signature, survey: survey.merge(entries) }
  repair.draft(upload, Site { walls, limits: usual_limits, booked: [] }, start)
}
