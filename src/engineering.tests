import tasks
import server/scenarios { day, kill, start, wait }
import ./samples { entry, low_pier, marking, usual_limits }
import ./scenes { Team, hire, new_team, put_wall, refusal, with_server }

with scenarios

test "there are no limits until the engineer sets all three" {
  with_server(() => {
    engineer = hire("eve", :engineer)
    expect engineer.put("/limits", `{"clearance_mm":0,"max_out_per_wall":4}`).status() == 400
    expect engineer.get("/limits").status() == 404

    wanted = `{"clearance_mm":0,"max_out_per_wall":4,"curing_days":7}`
    expect engineer.put("/limits", wanted).status() == 200
    expect hire("mo", :mason).get("/limits").body == wanted
  })
}

test "each structural stone needs its own approval, in each package" {
  with_server(() => {
    team = new_team()
    (id, twin) = (team.upload([entry(1, 1), entry(3, 2)]), team.upload([entry(3, 2)]))
    expect team.approve(id).body
      == `{"error":"needs_approval","message":"pier/3/2 is structural, and isn't approved","stone":"pier/3/2"}`
    expect refusal(team.approve_stone(id, "pier/1/1")) == "not_structural 1/1"
    expect team.approve_stone(id, "pier/3/2").int_at("stones_to_approve") == 0
    expect refusal(team.approve(twin)) == "needs_approval 3/2"

    expect team.approve(id).text_at("approved.by") == "engineer"
    expect team.mason.get("/packages/{id}").text_at("accepted.1.approved.by") == "engineer"
    expect refusal(team.approve(id)) == "already_approved"
  })
}

test "a stone's first approval stands, and declining another stone leaves it and its week" {
  with_server(() => {
    team = new_team(wall: marking(low_pier(), [(2, 1)]))
    relief = Team { ..team, engineer: hire("eve", :engineer) }
    id = team.upload([entry(1, 1), entry(2, 1)])
    expect team.approve_stone(id, "pier/2/1").status() == 200
    expect relief.approve_stone(id, "pier/2/1").status() == 200

    declined = team.decline(id, "pier/1/1")
    expect declined.int_at("revision") == 2 and declined.int_at("stones_to_approve") == 0
    expect team.weeks(id) == ["2/1 04-16"]
    expect team.mason.get("/packages/{id}").text_at("accepted.0.approved.by") == "engineer"
    expect team.approve(id, revision: 2).status() == 200
  })
}

test "a stone that has changed can be approved singly, but its draft can't, and a replan drops that" {
  with_server(() => {
    var wall = marking(low_pier(), [(2, 1)])
    team = new_team(wall: wall)
    id = team.upload([entry(2, 1)])
    wall.courses[1].stones[0].depth_mm = 450
    expect put_wall(team.engineer, wall).status() == 200

    expect team.approve_stone(id, "pier/2/1").status() == 200
    expect refusal(team.approve(id)) == "stone_changed 2/1"
    replanned = team.replan(id)
    expect replanned.int_at("revision") == 2
    expect replanned.int_at("accepted_stones") == 1 and replanned.int_at("stones_to_approve") == 1
  })
}

test "a new survey is staged around approved work, even after a crash" {
  with_server(() => {
    team = new_team()
    _ = team.book([entry(1, 1)])
    kill()
    start([])

    package = team.mason.get("/packages/{team.upload([entry(1, 1), entry(1, 2)])}")
    expect package.text_at("refused.0.reason") == "already_booked"
    expect package.text_at("accepted.0.week_of") == "2035-04-16"
  })
}

test "of three drafts that touch and are approved at once, only one goes through" {
  with_server(() => {
    team = new_team()
    ids = [entry(1, 1), entry(1, 2), entry(2, 2)].map(stone => team.upload([stone]))
    replies = simulate(only: [], () => tasks.map_index(3, i => team.approve(ids[i])))
    expect replies.count(reply => reply.status() == 200) == 1
    expect replies.count(reply => reply.status() == 409 and reply.text_at("error") == "clash") == 2
  })
}

test "a stone that has been replaced is open to a new survey, but not to an old one" {
  with_server(() => {
    team = new_team()
    old_survey = team.upload([entry(1, 1)], "2036-01-28")
    _ = team.book([entry(1, 1)])

    wait(21 * day)  // Its stage is over, and its mortar has cured.
    expect refusal(team.approve(old_survey)) == "already_booked 1/1"
    _ = team.book([entry(1, 1)], "2035-04-16")
  })
}

test "a package in which every stone was refused can't be approved" {
  with_server(() => {
    team = new_team()
    expect refusal(team.approve(team.upload([entry(9, 9)]))) == "no_stones"
  })
}

test "of two drafts that share a stone in different weeks, only one is ever approved" {
  with_server(() => {
    team = new_team()
    ids = ["2035-04-02", "2035-10-01"].map(start => team.upload([entry(1, 1)], start))
    replies = simulate(only: [], () => tasks.map_index(2, i => team.approve(ids[i])))
    expect replies.count(reply => reply.status() == 200) == 1

    loser = if replies[0].status() == 200 { 1 } else { 0 }
    expect refusal(replies[loser]) == "already_booked 1/1"
    expect team.replan(ids[loser]).int_at("accepted_stones") == 0
  })
}

test "of three drafts that are approved at once, only as many go through as their stage has room for" {
  with_server(() => {
    team = new_team()
    team.set_limits(Limits { ..usual_limits, max_out_per_wall: 2 })
    ids = [entry(1, 1), entry(1, 3), entry(3, 4)].map(stone => team.upload([stone]))
    replies = simulate(only: [], () => tasks.map_index(3, i => team.approve(ids[i])))
    expect replies.count(reply => reply.status() == 200) == 2

    last = replies.find_where(reply => reply.status() == 409) else panic("one was refused")
    expect replies[last].text_at("error") == "stage_full"
    expect team.replan(ids[last]).status() == 200
    expect team.first_week(ids[last]) == "2035-04-09"
    expect team.approve(ids[last], revision: 2).status() == 200
  })
}

test "a lower limit leaves a full stage as it is, and a higher one makes room in it" {
  with_server(() => {
    team = new_team()
    _ = team.book([entry(1, 1), entry(1, 3)])
    (most, expected) = each((1, "2035-04-09"), (2, "2035-04-09"), (3, "2035-04-02"))
    team.set_limits(Limits { ..usual_limits, max_out_per_wall: most })

    id = team.book([entry(3, 4)])
    expect team.first_week(id) == expected
  })
}
