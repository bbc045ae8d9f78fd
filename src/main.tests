// Tests of the whole server, which find each route by themselves.
import json
import server/access_test { Customer }
import server/request_search
import server/scenarios
import ./samples { pier, usual_limits }
import ./scenes { hire, signed_in, with_server }

with scenarios

fn set_up_team(name: Str) -> Customer {
  caretaker = hire("{name}-caretaker", :caretaker)
  expect caretaker.put("/walls/{name}", json.encode(pier())).status() == 201
  expect caretaker.get("/walls/{name}/stones/1/1").status() == 200
  (engineer, surveyor) = (hire("{name}-engineer", :engineer), hire("{name}-surveyor", :surveyor))
  (admin, mason) = (signed_in("admin"), hire("{name}-mason", :mason))
  expect engineer.put("/limits", json.encode(usual_limits)).status() == 200

  own_account = "/login /logout /me/password"
  Customer {
    people: [engineer, surveyor, caretaker, mason],
    staff: [admin],
    staff_only: ["/people/*"],
    refused: [
      (admin, "POST PUT DELETE /* except {own_account} /people/*"),
      (caretaker, "POST PUT DELETE /* except {own_account} /walls/*"),
      (surveyor, "POST PUT DELETE /* except {own_account}"),
      (mason, "POST PUT DELETE /* except {own_account}"),
    ],
  }
}

// Everyone works on the same viaduct, so all of the data is shared.
test "each route refuses those who may not use it" {
  set_time_limit(5m)
  access_test.run(with_server, set_up_team, [:shared("/*")])
}

test "no sequence of requests breaks a rule" (seed: request_search.Seed) {
  request_search.run(with_server, seed, set_up_team)
}
