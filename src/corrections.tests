// Correcting a wall between a survey and its replan. Each stone here has a depth of its own, by
// which these tests know it on the cutting list, whatever its number has become.
import json { Json }
import server/scenarios
import ./layout { Place, Stone, stone_at }
import ./masonry { Course, RecordedStone, Wall }
import ./samples { entry }
import ./scenes { Team, new_team, put_wall, with_server }

with scenarios

// Each stone is its length and its depth.
fn wall_with(courses: [List<(Int, Int)>]) -> Wall {
  Wall {
    joint_mm: 10,
    courses: courses.map(stones => Course {
      height_mm: 300,
      stones: stones.map(((length_mm, depth_mm)) => RecordedStone { length_mm, depth_mm }),
    }),
  }
}

data Cut is Json { length_mm: Int, depth_mm: Int }
data Cuts is Json { stones: List<Cut> }

// What the quarry is asked for once the draft has been replanned and approved.
fn replan_and_cut(team: Team, id: Str) -> List<Cut> {
  draft = team.replan(id)
  if draft.int_at("accepted_stones") == 0 { return [] }
  expect team.approve(id, draft.int_at("revision")).status() == 200
  json.decode<Cuts>(team.mason.get("/packages/{id}/cutting-list").body).stones
}

test "a declined stone doesn't come back under its neighbor's number" {
  with_server(() => {
    team = new_team(wall: wall_with([[(1_210, 401), (700, 402), (800, 403)], [(900, 404)]]))
    id = team.upload([entry(1, 2), entry(1, 3), entry(2, 1)])
    expect team.decline(id, "pier/1/2").status() == 200

    // The first stone turns out to be two, so the declined one is now 1/3.
    expect put_wall(team.engineer, wall_with([
      [(600, 401), (600, 405), (700, 402), (800, 403)],
      [(900, 404)],
    ])).status() == 200
    expect replan_and_cut(team, id) == [Cut { length_mm: 900, depth_mm: 404 }]
    expect team.mason.get("/packages/{id}").text_at("refused.1.reason") == "renumbered"
  })
}

test "a replan takes a stone that has been measured again, and one that has been recorded since" {
  with_server(() => {
    team = new_team(wall: wall_with([[(600, 401)], [(900, 402)]]))
    id = team.upload([entry(1, 1), entry(2, 2)])
    expect put_wall(team.engineer, wall_with([[(650, 401)], [(900, 402), (700, 403)]])).status()
      == 200
    expect replan_and_cut(team, id)
      == [Cut { length_mm: 650, depth_mm: 401 }, Cut { length_mm: 700, depth_mm: 403 }]
  })
}

test "a declined stone doesn't come back under a number that the wall didn't have" {
  with_server(() => {
    team = new_team(wall: wall_with([[(1_210, 401), (700, 402)]]))
    id = team.upload([entry(1, 2), entry(1, 3)])
    expect team.decline(id, "pier/1/2").status() == 200
    expect put_wall(team.engineer, wall_with([[(600, 401), (600, 403), (700, 402)]])).status()
      == 200
    expect replan_and_cut(team, id) == []
  })
}

test "a course is renumbered by a split and a merge, though it has as many stones" {
  with_server(() => {
    team = new_team(wall: wall_with([[(1_210, 401), (700, 402), (600, 403), (600, 404)]]))
    id = team.upload([entry(1, 2)])
    expect put_wall(team.engineer, wall_with([[(600, 401), (600, 405), (700, 402), (1_210, 403)]]))
        .status()
      == 200
    expect replan_and_cut(team, id) == []
  })
}

type Index = Int where 0 <= it <= 3

type Correction =
  | lengthen(Index, Index)
  | raise(Index)
  | split(Index, Index)
  | add_stone(Index, Index)
  | remove_stone(Index, Index)
  | add_course(Index)
  | remove_course(Index)

fn Correction.only_measures(self) -> Bool { self is :lengthen(_, _) | :raise(_) }

fn Correction.apply(self, edit wall: Wall, new: RecordedStone) {
  var courses = wall.courses
  match self {
    :raise(course) => courses[course % courses.size].height_mm += 20
    :add_course(course) =>
      courses.insert(course % (courses.size + 1), Course { height_mm: 300, stones: [new] })
    :remove_course(course) => _ = courses.remove(course % courses.size)
    :lengthen(course, at)
        | :split(course, at)
        | :add_stone(course, at)
        | :remove_stone(course, at) => {
      var stones = courses[course % courses.size].stones
      match self {
        :lengthen(_, _) => stones[at % stones.size].length_mm += 15
        :split(_, _) => {
          stones[at % stones.size].length_mm -= new.length_mm + wall.joint_mm
          stones.insert(at % stones.size, new)
        }
        :add_stone(_, _) => stones.insert(at % (stones.size + 1), new)
        else => _ = stones.remove(at % stones.size)
      }

      if stones.is_empty() {
        _ = courses.remove(course % courses.size)
      } else {
        courses[course % courses.size].stones = stones
      }
    }
  }

  wall.courses = courses
}

// The wall has three courses of three, so some of these aren't in it until it's corrected.
data Pick { course: Index, position: Index, is_declined: Bool }
type Picks = List<Pick> where 2 <= it.size <= 8

fn Pick.place(self) -> Place { Place { course: @course + 1, position: @position + 1 } }

test "however a wall is corrected, the quarry is asked only for the stones that were meant" (
  picks: Picks,
  corrections: [Correction; 2],
) {
  set_time_limit(5m)
  with_server(() => {
    var wall = wall_with([0, 3, 6].map(n => [n, n + 1, n + 2].map(k => (600 + 37 * k, 400 + k))))
    team = new_team(wall: wall)
    places = Set.of(picks.map(pick => pick.place())).keys()
    id = team.upload(places.map(place => entry(place.course, place.position)))

    var declined = Set<Int>()
    for pick in picks.filter(pick => pick.is_declined) {
      declined.add((stone_at(wall, pick.place()) else continue).depth_mm)
      _ = team.decline(id, layout.mark("pier", pick.place()))
    }

    // An entry means the first stone that the record had at its place. That has to be kept if it
    // stays just where it was, or the wall is only measured again.
    var kept = places.filter_map(place => stone_at(wall, place))
    var meant = Map.of(kept, stone => (stone.place, stone.depth_mm))
    for at, correction in corrections {
      correction.apply(edit wall, RecordedStone { length_mm: 213 - 100 * at, depth_mm: 500 + at })
      expect put_wall(team.engineer, wall).status() == 200
      expect team.replan(id).status() == 200

      found = places.filter_map(place => stone_at(wall, place))
      for stone in found { _ = meant.get_or_insert(stone.place, stone.depth_mm) }
      kept = found.filter(stone => kept.any(was => {
        was == stone or (was.place == stone.place and correction.only_measures())
      }))
    }

    cuts = replan_and_cut(team, id)
    still_meant = places
      .filter_map(place => stone_at(wall, place))
      .filter(stone => meant[stone.place] == stone.depth_mm)
    expect Set.of(cuts_for(still_meant, declined)).has_all(Set.of(cuts))
    expect Set.of(cuts).has_all(Set.of(cuts_for(kept, declined)))
  })
}

fn cuts_for(stones: [Stone], declined: Set<Int>) -> List<Cut> {
  stones
    .filter(stone => not declined.has(stone.depth_mm))
    .map(stone => Cut { length_mm: stone.length_mm, depth_mm: stone.depth_mm })
}
