import tasks
import server/scenarios
import ./samples { entry, pier }
import ./scenes { hire, new_team, refusal, survey_of, with_server }
import ./survey { Entry }

with scenarios

test "a survey is merged, checked and staged" {
  with_server(() => {
    team = new_team()
    cracked = Entry { ..entry(1, 2), note: "cracked" }
    id = team.upload([entry(1, 2), entry(1, 1), entry(9, 1), cracked, entry(3, 2)])
    package = team.mason.get("/packages/{id}")
    expect package.text_at("uploaded.by") == "surveyor" and package.int_at("accepted_stones") == 3
    expect package.json_at("accepted.0")
      == `{"stone":"pier/1/2","entries":[1,4],"notes":["cracked"],"week_of":"2035-04-02","structural":false}`
    expect package.text_at("accepted.2.stone") == "pier/1/1"
    expect package.text_at("accepted.2.week_of") == "2035-04-16"
    expect package.json_at("refused")
      == `[{"stone":"pier/9/1","entries":[3],"notes":[],"reason":"unknown_stone"}]`
  })
}

test "packages are listed in pages, newest first" {
  with_server(() => {
    team = new_team()
    (older, newer) = (team.upload([entry(1, 1)]), team.upload([entry(1, 2)]))
    first = team.mason.get("/packages?limit=1")
    expect first.text_at("packages.0.id") == newer
    expect team.mason.get("/packages?from={first.text_at("next")}").text_at("packages.0.id")
      == older
  })
}

test "a survey needs stones, a start that is still to come, and the engineer's limits" {
  with_server(() => {
    surveyor = hire("sue", :surveyor)
    expect surveyor.post("/packages", survey_of([])).text_at("field") == "stones"
    for (start, problem) in [
      ("2035-03-25", "start_passed"),
      ("9999-12-31", "too_late"),
      ("2035-03-26", "no_limits"),
    ] {
      expect surveyor.post("/packages", survey_of([entry(1, 1)], start)).text_at("error") == problem
    }
  })
}

test "a draft that approved work has overtaken is replanned, and read again" {
  with_server(() => {
    team = new_team()
    id = team.upload([entry(3, 2)])
    expect team.approve_stone(id, "pier/3/2").status() == 200
    _ = team.book([entry(3, 1)])
    expect refusal(team.approve(id)) == "clash 3/2"

    expect team.replan(id).int_at("revision") == 2
    expect team.first_week(id) == "2035-04-16"
    expect refusal(team.approve_stone(id, "pier/3/2", revision: 1)) == "changed"
    expect refusal(team.approve(id, revision: 2)) == "needs_approval 3/2"
    expect team.approve_stone(id, "pier/3/2", revision: 2).status() == 200
    expect refusal(team.approve(id, revision: 1)) == "changed"
    expect team.approve(id, revision: 2).status() == 200
  })
}

test "a stone that the engineer declines stays out, even if it's replanned at the same time" {
  with_server(() => {
    team = new_team()
    id = team.upload([entry(1, 1), entry(3, 2)])
    statuses = simulate(only: [], () => tasks.map_index(2, i => {
      if i == 0 { team.decline(id, "pier/3/2").status() } else { team.replan(id).status() }
    }))

    expect statuses[0] == 200
    revision = team.replan(id).int_at("revision")
    expect team.mason.get("/packages/{id}").text_at("refused.0.reason") == "declined"
    expect refusal(team.decline(id, "pier/3/2")) == "not_in_plan 3/2"
    expect team.approve(id, revision).int_at("accepted_stones") == 1
  })
}

test "of an approval and a replan at the same time, only one goes through" {
  with_server(() => {
    team = new_team()
    id = team.upload([entry(1, 1)])
    statuses = simulate(only: [], () => tasks.map_index(2, i => {
      if i == 0 { team.approve(id).status() } else { team.replan(id, "2035-04-30").status() }
    }))

    expect statuses.has(200) and statuses.has(409)
    expect team.first_week(id) == if statuses[0] == 200 { "2035-04-02" } else { "2035-04-30" }
  })
}

test "only a draft can be changed or discarded" {
  with_server(() => {
    team = new_team()
    (approved, draft) = (team.upload([entry(1, 1)]), team.upload([entry(1, 1)]))
    expect team.approve(approved).status() == 200
    for reply in [
      team.replan(approved),
      team.surveyor.delete("/packages/{approved}"),
      team.decline(approved, "pier/1/1"),
    ] {
      expect refusal(reply) == "already_approved"
    }

    expect team.surveyor.delete("/packages/{draft}").status() == 204
    expect team.mason.get("/packages/{draft}").status() == 404
  })
}
