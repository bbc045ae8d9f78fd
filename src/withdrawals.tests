// Withdrawing a stone from an approved package.
import tasks
import server/scenarios { kill, start }
import ./limits { Limits }
import ./samples { entry, low_pier, marking, usual_limits }
import ./scenes {
  Team, hire, new_team, put_wall, refusal, set_clock, signed_in_team, stages_on, with_server,
}

with scenarios

// Approves 1/1, 1/2 and 2/1 for 2035-04-02, 04-16 and 04-30, and withdraws 1/2.
fn withdraw_the_middle_stage(team: Team) -> Text {
  id = team.book([entry(1, 1), entry(1, 2), entry(2, 1)])
  expect team.mason.get("/packages/{id}").text_at("accepted.1.week_of") == "2035-04-16"

  reply = team.withdraw(id, "pier/1/2")
  expect reply.status() == 200 and reply.int_at("revision") == 2
  expect reply.int_at("accepted_stones") == 2 and reply.int_at("refused_stones") == 1
  id
}

test "a withdrawn stone leaves the paperwork, and the others keep their weeks and stages" {
  with_server(() => {
    team = new_team(wall: low_pier())
    id = withdraw_the_middle_stage(team)
    if each(false, true) {
      kill()
      start([])
    }

    package = team.mason.get("/packages/{id}")
    expect package.text_at("approved.by") == "engineer"
    expect package.text_at("refused.0.stone") == "pier/1/2"
    expect package.text_at("refused.0.reason") == "withdrawn"
    expect package.text_at("refused.0.withdrawn.by") == "engineer"
    expect package.is_time_near("refused.0.withdrawn.at", 0s)
    expect team.mason.get("/packages/{id}/cutting-list.csv").body.lines()[1..]
      == ["pier/1/1,600,300,400,false,2035-04-02", "pier/2/1,900,300,400,false,2035-04-30"]

    list = team.mason.get("/packages/{id}/cutting-list")
    expect list.int_at("stones.size") == 2
    expect [0, 1].map(i => list.text_at("stones.{i}.stone")) == ["pier/1/1", "pier/2/1"]

    sheets = team.mason.get("/packages/{id}/stage-sheets")
    expect stages_on(sheets) == [(1, "2035-04-02"), (3, "2035-04-30")]
    for paper in [list, sheets] {
      expect paper.int_at("revision") == 2 and paper.json_at("withdrawn") == `["pier/1/2"]`
    }
  })
}

test "the paperwork lists withdrawn stones in the order withdrawn, but not declined ones" {
  with_server(() => {
    team = new_team(wall: low_pier())
    id = team.upload([entry(1, 1), entry(1, 2), entry(1, 3), entry(2, 1), entry(2, 2)])
    expect team.decline(id, "pier/1/2").status() == 200
    expect team.approve(id, revision: 2).status() == 200
    approved = team.mason.get("/packages/{id}/stage-sheets")
    expect approved.int_at("revision") == 2 and approved.json_at("withdrawn") == "[]"
    expect stages_on(approved) == [(1, "2035-04-02"), (2, "2035-04-30"), (3, "2035-05-14")]

    for at, mark in ["pier/1/3", "pier/2/1", "pier/1/1"] {
      expect team.withdraw(id, mark, revision: 2 + at).status() == 200
    }

    sheets = team.mason.get("/packages/{id}/stage-sheets")
    expect stages_on(sheets) == [(3, "2035-05-14")]
    expect sheets.json_at("withdrawn") == `["pier/1/3","pier/2/1","pier/1/1"]`
  })
}

test "a withdrawn stone can be marked, and then needs its own approval in a new package" {
  with_server(() => {
    team = new_team(wall: low_pier())
    _ = withdraw_the_middle_stage(team)
    wall = marking(low_pier(), [(1, 2)])
    expect put_wall(team.caretaker, wall).status() == 200

    id = team.upload([entry(1, 2)])
    expect team.first_week(id) == "2035-04-16"
    expect refusal(team.approve(id)) == "needs_approval 1/2"
    expect team.approve_stone(id, "pier/1/2").status() == 200
    expect team.approve(id).status() == 200

    expect refusal(put_wall(team.caretaker, marking(wall, [(1, 1)]))) == "in_approved_work 1/1"
  })
}

test "a withdrawal needs an engineer, an approved package, its revision and one of its stones" {
  with_server(() => {
    team = new_team(wall: low_pier())
    id = withdraw_the_middle_stage(team)
    path = "/packages/{id}/stones/pier/1/1/withdrawal"
    expect team.surveyor.post(path, `{"revision":2}`).status() == 403
    expect team.withdraw("missing", "pier/1/1").status() == 404

    draft = team.upload([entry(1, 3)])
    for (reply, problem) in [
      (team.withdraw(draft, "pier/1/3"), "not_approved"),
      (team.withdraw(draft, "pier/9/9", revision: 9), "not_approved"),
      (team.withdraw(id, "pier/1/1", revision: 1), "changed"),
      (team.withdraw(id, "pier/1/2", revision: 1), "changed"),
      (team.withdraw(id, "pier/1/2", revision: 2), "not_in_plan 1/2"),
    ] {
      expect refusal(reply) == problem
    }
  })
}

test "a withdrawal has no preview, and ignores a query" {
  with_server(() => {
    team = new_team(wall: low_pier())
    id = team.book([entry(1, 1)])
    path = "/packages/{id}/stones/pier/1/1/withdrawal?preview=true"
    expect team.engineer.post(path, `{"revision":1}`).status() == 200
    expect team.mason.get("/packages/{id}").int_at("revision") == 2 and team.weeks(id) == []
  })
}

test "a stone can be withdrawn until the Monday of its stage begins" {
  with_server(() => {
    id = withdraw_the_middle_stage(new_team(wall: low_pier()))
    set_clock("2035-04-01T23:50:00Z")
    team = signed_in_team()

    if each(true, false) {
      set_clock("2035-04-01T23:59:00Z")
      expect team.withdraw(id, "pier/1/1", revision: 2).status() == 200
    } else {
      set_clock("2035-04-02T00:00:00Z")
      expect refusal(team.withdraw(id, "pier/1/1", revision: 2)) == "stage_begun 1/1"
      expect team.withdraw(id, "pier/2/1", revision: 2).status() == 200
    }
  })
}

test "another engineer's withdrawal keeps the approvals, even of a package with no stone left" {
  with_server(() => {
    team = new_team()
    id = team.upload([entry(1, 1), entry(3, 2)])
    expect team.approve_stone(id, "pier/3/2").status() == 200
    expect team.approve(id).status() == 200

    relief = Team { ..team, engineer: hire("eve", :engineer) }
    expect relief.withdraw(id, "pier/1/1").status() == 200
    package = team.mason.get("/packages/{id}")
    expect package.text_at("accepted.0.approved.by") == "engineer"
    expect package.text_at("refused.0.withdrawn.by") == "eve"

    emptied = relief.withdraw(id, "pier/3/2", revision: 2)
    expect emptied.int_at("accepted_stones") == 0 and emptied.text_at("approved.by") == "engineer"
    expect team.mason.get("/packages/{id}/stage-sheets").json_at("stages") == "[]"
    expect refusal(team.surveyor.delete("/packages/{id}")) == "already_approved"
  })
}

test "a withdrawn stone is out of the way of the drafts that it held up" {
  with_server(() => {
    team = new_team()
    team.set_limits(Limits { ..usual_limits, max_out_per_wall: 1 })
    (rival, problem) =
      each((entry(1, 1), "already_booked"), (entry(1, 2), "clash"), (entry(1, 4), "stage_full"))
    (id, draft) = (team.upload([entry(1, 1)]), team.upload([rival]))
    expect team.approve(id).status() == 200
    expect refusal(team.approve(draft)) == "{problem} 1/{rival.position}"

    expect team.withdraw(id, "pier/1/1").status() == 200
    expect team.approve(draft).status() == 200
  })
}

test "of two withdrawals from one revision at the same time, only one goes through" {
  with_server(() => {
    team = new_team()
    id = team.book([entry(1, 1), entry(1, 3)])
    marks = ["pier/1/1", "pier/1/3"]
    replies = simulate(only: [], () => tasks.map_index(2, i => team.withdraw(id, marks[i])))

    loser = if replies[0].status() == 200 { 1 } else { 0 }
    expect replies[1 - loser].status() == 200 and refusal(replies[loser]) == "changed"
    expect team.mason.get("/packages/{id}").text_at("accepted.0.stone") == marks[loser]
  })
}
