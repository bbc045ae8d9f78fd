// Correcting a wall between a survey and its replan. Each stone here has a depth of its own, by
// which these tests know it on the cutting list, whatever its number has become.
import json { Json }
import server/scenarios
import ./masonry { Course, RecordedStone, Wall }
import ./samples { entry }
import ./scenes { Team, new_team, with_server }

with scenarios

// Each stone is its length and its depth.
fn wall_with(courses: [List<(Int, Int)>]) -> Wall {
  Wall {
    joint_mm: 10,
    courses: courses.map(stones => Course {
      height_mm: 300,
      stones: stones.map(((length_mm, depth_mm)) => RecordedStone { length_mm, depth_mm }),
    }),
  }
}

fn record(team: Team, wall: Wall) {
  expect team.engineer.put("/walls/pier", json.encode(wall)).status() == 200
}

data Cut is Json { length_mm: Int, depth_mm: Int }
data Cuts is Json { stones: List<Cut> }

// What the quarry is asked for once the draft has been replanned and approved.
fn replan_and_cut(team: Team, id: Str) -> List<Cut> {
  draft = team.replan(id)
  if draft.int_at("accepted_stones") == 0 { return [] }
  expect team.approve(id, draft.int_at("revision")).status() == 200
  json.decode<Cuts>(team.mason.get("/packages/{id}/cutting-list").body).stones
}

test "a declined stone doesn't come back under its neighbor's number" {
  with_server(() => {
    team = new_team()
    record(team, wall_with([[(1_210, 401), (700, 402), (800, 403)], [(900, 404)]]))
    id = team.upload([entry(1, 2), entry(1, 3), entry(2, 1)])
    expect team.engineer.delete("/packages/{id}/stones/pier/1/2").status() == 200

    // The first stone turns out to be two, so the declined one is now 1/3.
    record(team, wall_with([[(600, 401), (600, 405), (700, 402), (800, 403)], [(900, 404)]]))
    expect replan_and_cut(team, id) == [Cut { length_mm: 900, depth_mm: 404 }]
    expect team.mason.get("/packages/{id}").text_at("refused.1.reason") == "renumbered"
  })
}
