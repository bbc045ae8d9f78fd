import tasks
import server/scenarios { anonymous, day, kill, start, wait }
import ./masonry { RecordedStone }
import ./samples { arch, entry, low_pier, marking, pier, wall_of }
import ./scenes { hire, new_team, put_wall, refusal, with_server }

with scenarios

test "a wall is recorded, corrected and kept through a crash" {
  with_server(() => {
    caretaker = hire("cat", :caretaker)
    expect put_wall(caretaker, wall_of([[600]])).status() == 201
    expect put_wall(caretaker, pier()).status() == 200

    kill()
    start([])
    expect caretaker.get("/walls/pier").body == json.encode(pier())
    expect caretaker.get("/walls").body == `{"walls":[{"name":"pier","courses":3,"stones":12}]}`
    expect caretaker.get("/walls/arch").status() == 404
    expect anonymous().get("/walls/pier").status() == 401
  })
}

test "a wall that can't be right is refused" {
  with_server(() => {
    caretaker = hire("cat", :caretaker)
    good = json.encode(wall_of([[600]]))
    for bad in [
      good.replace("600", "0"),
      good.replace(`"opening_before_mm":0`, `"opening_before_mm":10`),
      good.replace("structural", "structual"),
      `{"joint_mm":10,"courses":[]}`,
      `{"joint_mm":10,"courses":[{"height_mm":300,"stones":[]}]}`,
    ] {
      expect caretaker.put("/walls/pier", bad).status() == 400
    }

    expect caretaker.put("/walls/Pier", good).status() == 404
    expect caretaker.get("/walls").int_at("walls.size") == 0
  })
}

test "a stone shows where it is, and what is around it" {
  with_server(() => {
    caretaker = hire("cat", :caretaker)
    _ = put_wall(caretaker, pier())
    stone = caretaker.get("/walls/pier/stones/3/2")
    expect stone.int_at("from_left_mm") == 610 and stone.int_at("from_bottom_mm") == 620
    expect stone.json_at("structural") == "true"
    expect stone.json_at("contacts.rests_on") == `["pier/2/2","pier/2/3"]`
    expect caretaker.get("/walls/pier/stones/3/5").status() == 404
  })
}

test "a caretaker can mark a stone as structural, but can't unmark or shift one" {
  with_server(() => {
    team = new_team()
    var shifted = pier()
    shifted.courses[2].stones[0].length_mm = 300
    expect put_wall(team.caretaker, shifted).status() == 403

    marked = marking(pier(), [(1, 1)])
    expect put_wall(team.caretaker, marked).status() == 200
    expect put_wall(team.caretaker, pier()).status() == 403
    expect put_wall(team.engineer, pier(), unmark: ["pier/1/1"]).status() == 200
  })
}

test "an old copy of a wall is refused, until the engineer names each stone that it unmarks" {
  with_server(() => {
    team = new_team(wall: low_pier())
    marked = marking(low_pier(), [(1, 3), (2, 1)])
    expect put_wall(team.caretaker, marked).status() == 200

    both = ["pier/1/3", "pier/2/1"]
    for named, next in ["1/3", "2/1"] {
      reply = put_wall(team.engineer, low_pier(), unmark: both[..named])
      expect refusal(reply) == "would_unmark {next}"
      expect team.mason.get("/walls/pier").body == json.encode(marked)
    }

    expect put_wall(team.caretaker, low_pier(), unmark: both).status() == 403
    expect put_wall(team.engineer, low_pier(), unmark: both).status() == 200
    expect put_wall(team.engineer, low_pier(), unmark: both).status() == 200
    expect team.mason.get("/walls/pier").body == json.encode(low_pier())
  })
}

test "a structural place has to be named if it's gone, or its mark has moved along" {
  with_server(() => {
    team = new_team()
    var no_course = pier(), no_stone = pier(), shifted = pier(), resized = pier()
    no_course.courses.truncate(2)
    no_stone.courses[2].stones.truncate(1)
    shifted.courses[2].stones.insert(0, RecordedStone { length_mm: 100, depth_mm: 400 })
    resized.courses[2].stones[1].length_mm = 650
    expect put_wall(team.engineer, resized).status() == 200

    wall = each(no_course, no_stone, shifted)
    others: List<Str> = ["arch/3/2", "pier/3/3", "pier/9/9", "3/2", ""]
    expect refusal(put_wall(team.engineer, wall, unmark: others)) == "would_unmark 3/2"
    expect put_wall(team.engineer, wall, unmark: others + ["pier/3/2"]).status() == 200
  })
}

test "naming a stone doesn't unmark it, nor free it from approved work" {
  with_server(() => {
    team = new_team()
    expect put_wall(team.caretaker, pier(), unmark: ["pier/3/2"]).status() == 200
    expect team.mason.get("/walls/pier").body == json.encode(pier())

    id = team.upload([entry(3, 2)])
    expect team.approve_stone(id, "pier/3/2").status() == 200
    expect team.approve(id).status() == 200
    var wall = pier()
    wall.courses[2].stones[1].structural = false
    expect refusal(put_wall(team.engineer, wall)) == "in_approved_work 3/2"
    expect refusal(put_wall(team.engineer, wall, unmark: ["pier/3/2"])) == "in_approved_work 3/2"
  })
}

test "a mark isn't lost to a correction that is sent at the same time" {
  with_server(() => {
    team = new_team()
    marked = marking(pier(), [(1, 1)])
    _ = simulate(only: [], () => tasks.map_index(2, i => {
      if i == 0 { put_wall(team.caretaker, marked) } else { put_wall(team.engineer, pier()) }
    }))

    expect team.mason.get("/walls/pier").body == json.encode(marked)
  })
}

test "a stone that is marked after its survey still needs its own approval" {
  with_server(() => {
    team = new_team()
    id = team.upload([entry(1, 1)])
    marked = marking(pier(), [(1, 1)])
    expect put_wall(team.caretaker, marked).status() == 200
    expect refusal(team.approve(id)) == "stone_changed 1/1"
    expect team.replan(id).int_at("stones_to_approve") == 1
  })
}

test "a stone in approved work can't be changed until it has cured, but others can" {
  with_server(() => {
    team = new_team()
    id = team.book([entry(1, 2)])

    var wall = pier()
    wall.courses[0].stones[2].length_mm = 650
    expect put_wall(team.caretaker, wall).status() == 200

    wall.courses[0].stones[0].length_mm = 650
    wait(20 * day)
    expect refusal(put_wall(team.engineer, wall)) == "in_approved_work 1/2"
    wait(day)
    expect put_wall(team.engineer, wall_of([[50]]), unmark: ["pier/3/2"]).status() == 200
    expect team.mason.get("/packages/{id}/stage-sheets").int_at("stages.0.stones.0.length_mm")
      == 600
  })
}

test "a correction can't move a stone in approved work by way of the courses or joints around it" {
  with_server(() => {
    team = new_team()
    _ = team.book([entry(2, 2)])

    var raised = pier(), shifted = pier(), parted = pier()
    raised.courses[0].height_mm = 301
    shifted.courses[1].offset_mm = 1
    parted.courses[1].stones[0].opening_before_mm = 100
    for wall in [
      raised,
      shifted,
      parted,
      marking(pier(), [(2, 2)]),
      Wall { ..pier(), joint_mm: 9 },
      wall_of([[600]]),
    ] {
      expect refusal(put_wall(team.engineer, wall)) == "in_approved_work 2/2"
    }

    expect put_wall(team.caretaker, arch(), name: "arch").status() == 201
  })
}

test "of an approval and a correction to its stone at the same time, only one goes through" {
  with_server(() => {
    team = new_team()
    id = team.upload([entry(1, 1)])
    var wall = pier()
    wall.courses[0].stones[0].length_mm = 650
    statuses = simulate(only: [], () => tasks.map_index(2, i => {
      if i == 0 { team.approve(id).status() } else { put_wall(team.caretaker, wall).status() }
    }))

    expect statuses.has(200) and statuses.has(409)
    expect team.mason.get("/walls/pier/stones/1/1").int_at("length_mm")
      == if statuses[0] == 200 { 600 } else { 650 }
  })
}
