// Tests of the whole server: every route as every role, generated requests, and faults.
import json
import tasks
import server/access_test { Customer }
import server/request_search
import server/scenarios
import ./samples { entry, pier }
import ./scenes {
  Team, hire, new_team, put_wall, signed_in, survey_of, with_server, with_unset_clock,
}
import ./survey { Entry }

with scenarios

// The request search would replay a change of the clock, which ends its sessions. So this goes by
// the simulator's own date, and its work starts a week after that.
fn set_up_team(name: Str) -> Customer {
  start = "2027-03-08"
  team = new_team("{name}-")
  Team { caretaker, surveyor, engineer, mason } = team
  wall = "{name}-pier"
  expect mason.get("/walls/{wall}/stones/1/1").status() == 200
  expect put_wall(engineer, pier(), unmark: ["{wall}/1/1"], name: wall).status() == 200
  expect team.close([("2035-11-01", "2036-03-15"), ("2036-11-01", "2037-03-15")]).status() == 200
  id = team.upload(
    [Entry { wall, course: 1, position: 1 }, Entry { wall, course: 3, position: 2 }],
    start,
  )
  expect team.decline(id, "{wall}/1/1").status() == 200
  expect team.replan(id, start).status() == 200
  expect team.approve_stone(id, "{wall}/3/2", revision: 3).status() == 200
  expect team.approve(id, revision: 3).status() == 200
  for paper in ["cutting-list", "cutting-list.csv", "stage-sheets"] {
    expect mason.get("/packages/{id}/{paper}").status() == 200
  }

  recalled = team.book([1, 4].map(position => Entry { wall, course: 1, position }), start)
  expect team.withdraw(recalled, "{wall}/1/1").status() == 200
  expect team.postpone(recalled, ["{wall}/1/4", "{wall}/1/4"], "2027-03-15", 2).status() == 200
  expect team.reinstate(recalled, "{wall}/1/1", 3).status() == 200
  expect team.withdraw(recalled, "{wall}/1/1", 4).status() == 200

  _ = team.upload([Entry { wall, course: 2, position: 2 }], start)

  change = json.object()
    .put("old_password", "{name}-spare password")
    .put("new_password", "another password")
  expect hire("{name}-spare", :mason).put("/me/password", change.finish()).status() == 200

  admin = signed_in("admin")
  own_account = "/login /logout /me/password"
  Customer {
    people: [engineer, surveyor, caretaker, mason],
    staff: [admin],
    staff_only: ["/people/*"],
    refused: [
      (admin, "POST PUT DELETE /* except {own_account} /people/*"),
      (caretaker, "POST PUT DELETE /* except {own_account} /walls/*"),
      (surveyor, "POST PUT DELETE /* except {own_account} /packages/*"),
      (surveyor, "POST /packages/:id/approval"),
      (surveyor, "POST /packages/:id/postponement"),
      (surveyor, "POST DELETE /packages/:id/stones/*"),
      (mason, "POST PUT DELETE /* except {own_account}"),
    ],
  }
}

// Everyone works on the same viaduct, so all of the data is shared.
test "each route refuses those who may not use it" {
  set_time_limit(5m)
  access_test.run(with_unset_clock, set_up_team, [:shared("/*")])
}

test "no sequence of requests breaks a rule" (seed: request_search.Seed) {
  set_time_limit(5m)
  request_search.run(with_unset_clock, seed, set_up_team)
}

// `simulate` tries a crash, a power loss, a full disk and a failed sync at each write in turn.
test "whatever fails, an acknowledged approval is kept, and its rival is never approved too" {
  with_server(() => {
    team = new_team()
    ids = [team.upload([entry(1, 1)]), team.upload([entry(1, 2)])]
    replies = simulate(() => tasks.map_index(2, i => team.approve(ids[i])))
    for i, reply in replies {
      if reply.end is :status(200) {
        expect team.mason.get("/packages/{ids[i]}/cutting-list").status() == 200
      }
    }

    for id in ids { _ = team.approve(id) }
    expect ids.count(id => team.mason.get("/packages/{id}/cutting-list").status() == 200) == 1
  })
}

test "whatever fails, an acknowledged withdrawal is kept, and a stone is never cut for two packages" {
  with_server(() => {
    team = new_team()
    ids = [team.upload([entry(1, 1)]), team.upload([entry(1, 1)])]
    expect team.approve(ids[0]).status() == 200
    replies = simulate(() => tasks.map_index(2, i => {
      if i == 0 { team.withdraw(ids[0], "pier/1/1") } else { team.approve(ids[1]) }
    }))

    is_withdrawn = team.mason.get("/packages/{ids[0]}/cutting-list").int_at("stones.size") == 0
    if replies[0].end is :status(200) { expect is_withdrawn }
    _ = team.approve(ids[1])
    expect (team.mason.get("/packages/{ids[1]}/cutting-list").status() == 200) == is_withdrawn
  })
}

test "whatever fails, an acknowledged reinstatement is kept, and its rival is never approved too" {
  with_server(() => {
    team = new_team()
    id = team.book([entry(1, 1)], "2035-09-03")
    expect team.withdraw(id, "pier/1/1").status() == 200
    rival = team.upload([entry(1, 1)])
    replies = simulate(() => tasks.map_index(2, i => {
      if i == 0 { team.reinstate(id, "pier/1/1") } else { team.approve(rival) }
    }))

    list = team.mason.get("/packages/{id}/cutting-list")
    is_back = list.int_at("stones.size") == 1
    expect list.int_at("withdrawn.size") == if is_back { 0 } else { 1 }
    if replies[0].end is :status(200) { expect is_back }
    _ = team.approve(rival)
    expect (team.mason.get("/packages/{rival}/cutting-list").status() == 200) != is_back
  })
}

test "whatever fails, an acknowledged postponement is kept, and none is half made" {
  with_server(() => {
    team = new_team()
    id = team.book([entry(1, 1), entry(1, 2)])
    reply = simulate(() => team.postpone(id, ["pier/1/1"], "2035-04-09"))

    if reply.end is :status(200) or team.mason.get("/packages/{id}").int_at("revision") == 2 {
      expect team.weeks(id) == ["1/1 04-09", "1/2 04-23"]
    } else {
      expect team.weeks(id) == ["1/1 04-02", "1/2 04-16"]
    }
  })
}

test "whatever fails, an upload that is sent again under its key makes one package" {
  with_server(() => {
    surveyor = new_team().surveyor.with_header("idempotency-key", "spring")
    _ = simulate(() => surveyor.post("/packages", survey_of([entry(1, 1)])))
    expect surveyor.post("/packages", survey_of([entry(1, 1)])).status() == 201
    expect surveyor.get("/packages").int_at("packages.size") == 1
  })
}
