import ./samples { arch, marking, pier, stone_of, wall_of }

fn around(wall: Wall, course: Int, position: Int) -> Contacts {
  contacts("w", wall, stone_at(wall, Place { course, position }) else panic("it's in the wall"))
}

test "a stone rests on those that it overlaps in the course below" {
  expect around(pier(), 2, 2) == Contacts {
    touches: ["w/1/1", "w/1/2", "w/2/1", "w/2/3", "w/3/1", "w/3/2"],
    rests_on: ["w/1/1", "w/1/2"],
    carries: ["w/3/1", "w/3/2"],
  }
}

test "stones that meet at a corner touch, but neither rests on the other" {
  expect around(wall_of([[600, 600], [600, 600]]), 2, 1)
    == Contacts { touches: ["w/1/1", "w/1/2", "w/2/2"], rests_on: ["w/1/1"], carries: [] }
  expect around(wall_of([[601, 600], [600, 600]]), 2, 1).touches == ["w/1/1", "w/2/2"]
}

test "a stone that ends over a joint doesn't rest on the stone beyond it" {
  // The faces below are from 0 to 600 and from 610 to 1,210.
  length = each(601, 610, 611)
  wall = wall_of([[600, 600], [length]])
  expect around(wall, 2, 1).touches == ["w/1/1", "w/1/2"]
  expect around(wall, 2, 1).rests_on.has("w/1/2") == (length == 611)
  expect around(wall, 1, 2).carries.has("w/2/1") == (length == 611)
}

test "an opening parts two stones, and an offset moves a course" {
  var wall = wall_of([[600, 600], [1_000]])
  wall.courses[0].stones[1].opening_before_mm = 900
  wall.courses[1].offset_mm = 550
  expect around(wall, 1, 1).touches == ["w/2/1"]
  expect around(wall, 2, 1).rests_on == ["w/1/1", "w/1/2"]
}

test "a place outside the wall has no stone" {
  outside = each(Int.min_value(), -1, 0, 5, Int.max_value())
  expect stone_at(pier(), Place { course: outside, position: 1 }) is none
  expect stone_at(pier(), Place { course: 1, position: outside }) is none
}

test "courses of different heights are stacked, with a joint on each" {
  wall = arch()
  expect stone_of(wall, 1, 2).outline == Outline { left: 1_325, right: 1_950, bottom: 0, top: 475 }
  expect stone_of(wall, 2, 1).outline == Outline { left: 150, right: 675, bottom: 475, top: 550 }
  expect stone_of(wall, 3, 2).outline == Outline { left: 925, right: 1_950, bottom: 550, top: 895 }
}

test "a thin course parts the stones above it from those below" {
  expect around(arch(), 2, 1)
    == Contacts { touches: ["w/1/1", "w/3/1"], rests_on: ["w/1/1"], carries: ["w/3/1"] }
  expect around(arch(), 3, 2).touches == ["w/2/2", "w/3/1"]
}

test "the far corner of the longest and highest wall can be laid out" {
  stone = RecordedStone { length_mm: 5_000, depth_mm: 5_000, opening_before_mm: 100_000 }
  course = Course { height_mm: 5_000, offset_mm: 1_000_000, stones: [stone] }
  longest = Course { ..course, stones: List.filled(1_000, stone) }
  wall = Wall { joint_mm: 50, courses: List.filled(199, course) + [longest] }
  expect stone_of(wall, 200, 1_000).outline
    == Outline { left: 106_044_950, right: 106_050_000, bottom: 1_004_950, top: 1_010_000 }
}

fn spans_between(was: [List<Int>], now: [List<Int>]) -> List<Span> {
  renumbered(wall_of(was), wall_of(now))
}

fn rest_of(course: Int, position: Int) -> Span { :rest_of_course(Place { course, position }) }

test "a course that gains or loses stones is renumbered from the first that changes" {
  expect spans_between([[600, 1_210, 900], [900]], [[600, 600, 600, 900], [950]]) == [rest_of(1, 2)]
  expect spans_between([[600, 700], [800, 900]], [[700], [800, 100, 900]])
    == [rest_of(1, 1), rest_of(2, 2)]
}

test "a wall that gains or loses courses is renumbered from the lowest that changes" {
  expect spans_between([[600], [600, 700]], [[600], [600, 800], [600, 700]]) == [:courses_from(2)]
  expect spans_between([[600], [700], [600]], [[700], [600]]) == [:courses_from(1)]
}

test "remeasuring, or adding and dropping at the right end and the top, renumbers nothing" {
  was: List<List<Int>> = [[600, 600], [900]]
  expect spans_between(was, [[650, 550], [800]]) == []
  expect spans_between(was, [[600, 600, 600], [900, 100], [500]]) == []
  expect spans_between(was, [[600]]) == []
}

test "a stone is moved or resized by any of its measurements, but not by a mark or its own joint" {
  (was, change) = (wall_of([[600], [600, 600]]), each(0..7))
  var now = wall_of([[600], [600, 600, 600]])
  match change {
    0 => now.courses[0].height_mm = 301
    1 => now.courses[1].height_mm = 301
    2 => now.courses[1].offset_mm = 1
    3 => now.courses[1].stones[1].opening_before_mm = 100
    4 => now.courses[1].stones[1].depth_mm = 401
    5 => {
      now.joint_mm = 9
      now.courses[0].height_mm = 301
    }
    else => now = marking(now, [(2, 1)])
  }

  expect renumbered(was, now) == match change {
    0..=2 => [rest_of(2, 1)]
    3..=5 => [rest_of(2, 2)]
    else => []
  }
}

// These count squares of 100 mm. A stone's squares include its joints.
type Squares = Int where 1 <= it <= 4
type Blanks = Int where 0 <= it <= 2
data Block { blanks_before: Blanks, width: Squares }
data Row { height: Squares, indent: Blanks, blocks: List<Block> } where 1 <= blocks.size <= 5
type Rows = List<Row> where 1 <= it.size <= 4

fn wall_drawn_as(rows: Rows, joint_mm: Joint) -> Wall {
  Wall {
    joint_mm,
    courses: rows.map(row => Course {
      height_mm: row.height * 100 - joint_mm,
      offset_mm: row.indent * 100,
      stones: row.blocks.map(block => RecordedStone {
        length_mm: block.width * 100 - joint_mm,
        depth_mm: 400,
        opening_before_mm: block.blanks_before * 100,
      }),
    }),
  }
}

// Which stone is on each square.
fn draw(rows: Rows) -> Map<(Int, Int), Place> {
  var paper = Map<(Int, Int), Place>(), y = 0
  for number, row in rows {
    for _ in 0..row.height {
      var x: Int = row.indent
      for at, block in row.blocks {
        x += block.blanks_before
        for _ in 0..block.width {
          paper[(x, y)] = Place { course: number + 1, position: at + 1 }
          x += 1
        }
      }

      y += 1
    }
  }

  paper
}

// The model draws the wall on squared paper, and looks at the eight squares around each.
test "stones lie and touch as they do on squared paper" (rows: Rows, joint: Joint) {
  (wall, paper) = (wall_drawn_as(rows, joint), draw(rows))
  expect all_stones(wall).size == Set.of(paper.values()).size
  for stone in all_stones(wall) {
    squares = paper.keys().filter(square => paper[square] == stone.place)
    ((left, bottom), (right, top)) = (squares[0], squares[squares.size - 1])
    expect stone.outline == Outline {
      left: left * 100,
      right: (right + 1) * 100,
      bottom: bottom * 100,
      top: (top + 1) * 100,
    }

    var touches = Set<Text>(), rests_on = Set<Text>(), carries = Set<Text>()
    for (x, y) in squares {
      for along in -1..=1 {
        for up in -1..=1 {
          other = paper.get((x + along, y + up)) else continue
          if other == stone.place { continue }
          name = "w/{other.course}/{other.position}"
          touches.add(name)
          if (along, up) == (0, -1) { rests_on.add(name) }
          if (along, up) == (0, 1) { carries.add(name) }
        }
      }
    }

    found = contacts("w", wall, stone)
    expect Set.of(found.touches) == touches and found.touches.size == touches.size
    expect Set.of(found.rests_on) == rests_on and Set.of(found.carries) == carries
  }
}
