// Tests of the whole server, which find each route by themselves.
import json
import server/access_test { Customer }
import server/request_search
import server/scenarios
import ./samples { pier }
import ./scenes { sign_up, with_server }

with scenarios

fn set_up_team(name: Str) -> Customer {
  caretaker = sign_up(name)
  expect caretaker.put("/walls/{name}", json.encode(pier())).status() == 201
  Customer { people: [caretaker] }
}

// Everyone works on the same viaduct, so all of the data is shared.
test "each route refuses those who may not use it" {
  set_time_limit(5m)
  access_test.run(with_server, set_up_team, [:shared("/*")])
}

test "no sequence of requests breaks a rule" (seed: request_search.Seed) {
  request_search.run(with_server, seed, set_up_team)
}
