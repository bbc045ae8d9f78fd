// Setting the closures, and what they do to staging and approval.
import tasks
import server/scenarios { kill, start }
import ./samples { entry, low_pier, the_four }
import ./scenes { closures_of, new_team, put_wall, refusal, set_clock, signed_in_team, with_server }
import ./survey { Entry }

with scenarios

test "the engineer replaces the closures, and everyone reads them as they were sent" {
  with_server(() => {
    team = new_team()
    expect team.mason.get("/closures").body == `{"closures":[]}`
    expect team.close([("2035-04-22", "2035-04-23")]).body
      == `{"closures":[{"from":"2035-04-22","to":"2035-04-23"}]}`

    week = ("2035-04-09", "2035-04-15")
    sent = closures_of([week, ("0001-01-01", "9999-12-31"), week])
    reply = team.engineer.put("/closures", sent)
    expect reply.status() == 200 and reply.body == sent

    expect team.surveyor.put("/closures", closures_of([])).status() == 403
    expect team.engineer.put("/closures", `{}`).status() == 400
    expect team.close([("2035-04-10", "2035-04-09")]).status() == 400
    expect team.close(List.filled(201, week)).status() == 400
    kill()
    start([])
    expect team.mason.get("/closures").body == sent
    expect team.close(List.filled(200, week)).status() == 200
  })
}

test "an approved stone's week can't be closed until it has ended" {
  with_server(() => {
    var team = new_team(wall: low_pier())
    id = team.book(the_four())
    reply = team.close([("2035-04-18", "2035-05-31")])
    expect refusal(reply) == "week_booked 1/2" and reply.text_at("package") == id
    expect team.mason.get("/closures").json_at("closures") == "[]"

    set_clock("2035-04-22T23:59:00Z")
    team = signed_in_team()
    expect refusal(team.close([("2035-04-18", "2035-04-18")])) == "week_booked 1/2"
    set_clock("2035-04-23T00:00:00Z")
    expect refusal(team.close([("2035-04-18", "2035-05-31")])) == "week_booked 2/1"
    expect team.close([("2035-04-18", "2035-04-18")]).status() == 200
  })
}

test "the stone in a closure's way is the first by week, wall, course and position" {
  with_server(() => {
    team = new_team()
    expect put_wall(team.caretaker, low_pier(), name: "arch").status() == 201
    arch = Entry { wall: "arch", course: 2, position: 2 }
    last = team.book([Entry { ..arch, course: 1, position: 1 }], "2035-04-09")
    (a, b, c) = (team.book([entry(3, 1)]), team.book([arch]), team.book([entry(1, 4), entry(1, 2)]))
    _ = team.upload([entry(1, 1)], "2035-03-26")  // A draft is in nobody's way.

    year = [("2035-01-01", "2035-12-31")]
    for (id, mark, revision) in [
      (b, "arch/2/2", 1),
      (c, "pier/1/2", 1),
      (c, "pier/1/4", 2),
      (a, "pier/3/1", 1),
      (last, "arch/1/1", 1),
    ] {
      reply = team.close(year)
      expect reply.text_at("stone") == mark and reply.text_at("package") == id
      expect team.withdraw(id, mark, revision).status() == 200
    }

    expect team.close(year).status() == 200
  })
}

test "staging skips a week that has a closed day, and curing runs on through it" {
  with_server(() => {
    team = new_team(wall: low_pier())
    expect team.close([("2035-04-22", "2035-04-23")]).status() == 200
    id = team.upload(the_four())
    expect team.weeks(id) == ["1/1 04-02", "1/3 04-02", "1/2 04-30", "2/1 05-14"]

    expect team.close([("2035-04-09", "2035-04-15")]).status() == 200
    expect team.replan(id).status() == 200
    expect team.weeks(id) == ["1/1 04-02", "1/3 04-02", "1/2 04-16", "2/1 04-30"]
    expect team.approve(id, revision: 2).status() == 200
  })
}

test "work is too late if every week is closed" {
  with_server(() => {
    team = new_team()
    id = team.upload([entry(1, 1)])
    expect team.close([("0001-01-01", "9999-12-31")]).status() == 200
    expect team.replan(id).text_at("error") == "too_late"
  })
}

test "a draft can't be approved while one of its weeks is closed" {
  with_server(() => {
    team = new_team(wall: low_pier())
    id = team.upload(the_four())
    expect team.close([("2035-04-18", "2035-04-18")]).status() == 200
    expect refusal(team.approve(id)) == "week_closed 1/2"

    expect team.close([]).status() == 200
    expect team.approve(id).status() == 200
  })
}

test "a closed week is reported after a clash, and before a missing approval" {
  with_server(() => {
    team = new_team()
    id = team.upload([entry(1, 4), entry(1, 1), entry(3, 2)])
    expect team.close([("2035-04-02", "2035-04-02")]).status() == 200
    expect refusal(team.approve(id)) == "week_closed 1/1"

    _ = team.book([entry(3, 3)])
    expect refusal(team.approve(id)) == "clash 3/2"
  })
}

test "of an approval and a closure of its week at the same time, only one goes through" {
  with_server(() => {
    team = new_team()
    id = team.upload([entry(1, 1)])
    replies = simulate(only: [], () => tasks.map_index(2, i => {
      if i == 0 { team.approve(id) } else { team.close([("2035-04-08", "2035-04-08")]) }
    }))

    expect replies.map(reply => reply.status()).sorted() == [200, 409]
  })
}
