// Corrections that add or drop a stone or a course, and so give a place to another stone.
import json
import server/scenarios { Reply }
import ./masonry { Wall }
import ./samples { entry, three_courses, wall_of }
import ./scenes { Team, new_team, refusal, with_server }

with scenarios

// It has a course that was missed at the bottom, so the old 1/1 now looks just as 2/1 did.
fn with_footing() -> Wall {
  wall_of([[1_820], [600, 600, 600], [600, 1_210], [900, 910]])
}

fn Team.correct(self, wall: Wall) -> Reply { @caretaker.put("/walls/pier", json.encode(wall)) }

test "a correction can't pass approved work to a stone that looks the same" {
  with_server(() => {
    team = new_team(wall: three_courses())
    id = team.book([entry(2, 1)])
    for client in [team.caretaker, team.engineer] {
      reply = client.put("/walls/pier", json.encode(with_footing()))
      expect refusal(reply) == "in_approved_work 2/1"
      expect team.mason.get("/walls/pier").body == json.encode(three_courses())
    }

    expect team.withdraw(id, "pier/2/1").status() == 200
    expect team.correct(with_footing()).status() == 200
  })
}
