// Tests of the whole server, which find each route by themselves.
import json
import server/access_test { Customer }
import server/request_search
import server/scenarios
import ./scenes { Team, hire, new_team, signed_in, with_server }
import ./survey { Entry }

with scenarios

fn set_up_team(name: Str) -> Customer {
  team = new_team("{name}-")
  Team { caretaker, surveyor, engineer, mason } = team
  wall = "{name}-pier"
  expect mason.get("/walls/{wall}/stones/1/1").status() == 200
  id = team.upload([Entry { wall, course: 1, position: 1 }, Entry { wall, course: 3, position: 2 }])
  expect engineer.delete("/packages/{id}/stones/{wall}/1/1").status() == 200
  expect team.replan(id).status() == 200
  expect team.approve_stone(id, "{wall}/3/2", revision: 3).status() == 200
  expect team.approve(id, revision: 3).status() == 200
  for paper in ["cutting-list", "cutting-list.csv", "stage-sheets"] {
    expect mason.get("/packages/{id}/{paper}").status() == 200
  }

  _ = team.upload([Entry { wall, course: 2, position: 2 }])

  change = json.object()
    .put("old_password", "{name}-spare password")
    .put("new_password", "another password")
  expect hire("{name}-spare", :mason).put("/me/password", change.finish()).status() == 200

  admin = signed_in("admin")
  own_account = "/login /logout /me/password"
  Customer {
    people: [engineer, surveyor, caretaker, mason],
    staff: [admin],
    staff_only: ["/people/*"],
    refused: [
      (admin, "POST PUT DELETE /* except {own_account} /people/*"),
      (caretaker, "POST PUT DELETE /* except {own_account} /walls/*"),
      (surveyor, "POST PUT DELETE /* except {own_account} /packages/*"),
      (surveyor, "POST /packages/:id/approval"),
      (surveyor, "POST DELETE /packages/:id/stones/*"),
      (mason, "POST PUT DELETE /* except {own_account}"),
    ],
  }
}

// Everyone works on the same viaduct, so all of the data is shared.
test "each route refuses those who may not use it" {
  set_time_limit(5m)
  access_test.run(with_server, set_up_team, [:shared("/*")])
}

test "no sequence of requests breaks a rule" (seed: request_search.Seed) {
  set_time_limit(5m)
  request_search.run(with_server, seed, set_up_team)
}
