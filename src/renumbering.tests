// Corrections that add or drop a stone or a course, and so give a place to another stone.
import json
import server/scenarios { Reply }
import ./masonry { Wall }
import ./samples { entry, three_courses, wall_of }
import ./scenes { Team, new_team, refusal, unmarking, with_server }

with scenarios

// It has a course that was missed at the bottom, so the old 1/1 now looks just as 2/1 did.
fn with_footing() -> Wall {
  wall_of([[1_820], [600, 600, 600], [600, 1_210], [900, 910]])
}

fn Team.correct(self, wall: Wall) -> Reply { @caretaker.put("/walls/pier", json.encode(wall)) }

test "a correction can't pass approved work to a stone that looks the same" {
  with_server(() => {
    team = new_team(wall: three_courses())
    id = team.book([entry(2, 1)])
    for client in [team.caretaker, team.engineer] {
      reply = client.put("/walls/pier", json.encode(with_footing()))
      expect refusal(reply) == "in_approved_work 2/1"
      expect team.mason.get("/walls/pier").body == json.encode(three_courses())
    }

    expect team.withdraw(id, "pier/2/1").status() == 200
    expect team.correct(with_footing()).status() == 200
  })
}

fn marking(wall: Wall, places: [(Int, Int)]) -> Wall {
  var marked = wall
  for (course, position) in places {
    marked.courses[course - 1].stones[position - 1].structural = true
  }

  marked
}

test "a structural place is renumbered only by an engineer who names it" {
  with_server(() => {
    was = marking(three_courses(), [(2, 1)])
    team = new_team(wall: was)
    passed_on = marking(with_footing(), [(2, 1)])
    expect team.correct(passed_on).status() == 403
    expect team.caretaker.put("/walls/pier", unmarking(passed_on, ["pier/2/1"])).status() == 403
    expect refusal(team.engineer.put("/walls/pier", json.encode(passed_on))) == "would_unmark 2/1"
    expect team.mason.get("/walls/pier").body == json.encode(was)

    both = marking(with_footing(), [(2, 1), (3, 1)])
    expect team.engineer.put("/walls/pier", unmarking(both, ["pier/2/1"])).status() == 200
    expect team.mason.get("/walls/pier").body == json.encode(both)
  })
}

test "a split doesn't pass a structural mark along its course unnamed" {
  with_server(() => {
    team = new_team()
    was = marking(wall_of([[1_210, 600, 900]]), [(1, 2)])
    now = marking(wall_of([[600, 600, 600, 900]]), [(1, 2)])
    expect team.caretaker.put("/walls/cope", json.encode(was)).status() == 201
    expect refusal(team.engineer.put("/walls/cope", json.encode(now))) == "would_unmark cope/1/2"
  })
}
