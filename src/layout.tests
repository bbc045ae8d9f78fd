import ./samples { pier, wall_of }

fn around(wall: Wall, course: Int, position: Int) -> Contacts {
  contacts("w", wall, stone_at(wall, Place { course, position }) else panic("it's in the wall"))
}

test "a stone rests on those that it overlaps in the course below" {
  expect around(pier(), 2, 2) == Contacts {
    touches: ["w/1/1", "w/1/2", "w/2/1", "w/2/3", "w/3/1", "w/3/2"],
    rests_on: ["w/1/1", "w/1/2"],
    carries: ["w/3/1", "w/3/2"],
  }
}

test "stones that meet at a corner touch, but neither rests on the other" {
  expect around(wall_of([[600, 600], [600, 600]]), 2, 1)
    == Contacts { touches: ["w/1/1", "w/1/2", "w/2/2"], rests_on: ["w/1/1"], carries: [] }
  expect around(wall_of([[601, 600], [600, 600]]), 2, 1).touches == ["w/1/1", "w/2/2"]
}

test "an opening parts two stones, and an offset moves a course" {
  var wall = wall_of([[600, 600], [1_000]])
  wall.courses[0].stones[1].opening_before_mm = 900
  wall.courses[1].offset_mm = 550
  expect around(wall, 1, 1).touches == ["w/2/1"]
  expect around(wall, 2, 1).rests_on == ["w/1/1", "w/1/2"]
}

test "a place outside the wall has no stone" {
  outside = each(Int.min_value(), -1, 0, 5, Int.max_value())
  expect stone_at(pier(), Place { course: outside, position: 1 }) is none
  expect stone_at(pier(), Place { course: 1, position: outside }) is none
}

type Squares = Int where 1 <= it <= 4
type Row = List<Squares> where 1 <= it.size <= 5
type Rows = List<Row> where 1 <= it.size <= 4

// The model draws the wall on squared paper, and looks at the eight squares around each.
test "stones touch if they do on squared paper" (rows: Rows) {
  wall = wall_of(rows.map(row => row.map(squares => squares * 100 - 10)))
  var paper = List<(Int, Int, Int)>()  // each square's course, column and stone
  for y, row in rows {
    var x = 0
    for at, squares in row {
      for _ in 0..squares {
        paper.push((y + 1, x, at + 1))
        x += 1
      }
    }
  }

  for y, row in rows {
    for at in 0..row.size {
      var touches = Set<Text>(), rests_on = Set<Text>()
      for (course, x, position) in paper.filter(
        square => square.0 == y + 1 and square.2 == at + 1
      ) {
        for (other_course, other_x, other) in paper {
          if (other_course, other) == (course, position) { continue }
          name = "w/{other_course}/{other}"
          if (other_course - course).abs() <= 1 and (other_x - x).abs() <= 1 { touches.add(name) }
          if other_course == course - 1 and other_x == x { rests_on.add(name) }
        }
      }

      found = around(wall, y + 1, at + 1)
      expect Set.of(found.touches) == touches and Set.of(found.rests_on) == rests_on
    }
  }
}
