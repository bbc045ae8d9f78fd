// Helpers for the scripts that run the built server.
import exec
import json { Json }
import settings
import unix
import web

data Login is Json { name: Text, password: Text }
data Session is Json { token: Text }
data NewPerson is Json { name: Text, password: Text, role: Text }

const password = "a long password"

// Starts the server, and waits until it says that it's ready.
pub fn start() -> exec.Child {
  program = settings.program("PROGRAM") else panic("PROGRAM isn't set")
  options = exec.Start {
    output: :pipe,
    error: :inherit,
    overrides: exec.any_environment(),
    env: [
      exec.Variable { name: "ADMIN_NAME", value: "admin" },
      exec.Variable { name: "ADMIN_PASSWORD", value: password },
    ],
  }

  :started(server) = exec.start(program, options) else panic("the server didn't start")
  if Exec.stream(server, :output)?.next() is none { panic("the server didn't start") }
  server
}

pub fn stop(edit server: exec.Child) {
  // On Windows, :term is a kill.
  stopped = exec.stop(server, :term, 10s)
  if stopped is not :exited(0) and Process.system() is not :windows {
    panic("the server didn't stop cleanly")
  }
}

fn log_in(name: Str) -> web.Client {
  url = settings.url("URL") else panic("URL isn't set")
  var api = web.Client { site: web.site(url) }
  session = api.post_json<Session>("/login", json.encode(Login { name, password }))
  api.auth = web.bearer_from_secret(copy session.token, url)
  api
}

pub fn hire(role: Str) -> web.Client {
  _ = log_in("admin").post("/people", :json(json.encode(NewPerson { name: role, password, role })))
  log_in(role)
}

pub fn put(client: web.Client, path: Url, body: Str) {
  _ = client.request(path, web.Request { method: "PUT", body: :json(body) })
}

pub data Entry is Json { wall: Text, course: Int, position: Int, note: Text = "" }

pub data Survey is Json {
  title: Text = "Everything",
  start: Text = "3000-01-01",
  stones: List<Entry>,
}

data Package is Json { id: Text }

// The largest wall, of 20 courses with 1,000 of the smallest stones in each.
pub fn largest_wall() -> Text {
  stones = List.filled(1_000, `{"length_mm":50,"depth_mm":50}`).join(",")
  courses = List.filled(20, `{"height_mm":50,"stones":[` + stones + "]}").join(",")
  `{"joint_mm":10,"courses":[` + courses + "]}"
}

// The largest survey, of two whole courses.
pub fn largest_survey(wall: Str, lower_course: Int) -> Survey {
  Survey {
    stones: List.filled_by(2_000, i => {
      Entry {
        wall,
        course: lower_course + i / 1_000,
        position: 1 + i % 1_000,
        note: "x".repeat(200),
      }
    }),
  }
}

// Returns the package's id.
pub fn upload_and_approve(surveyor: web.Client, engineer: web.Client, survey: Survey) -> Text {
  id = surveyor.post_json<Package>("/packages", json.encode(survey)).id
  _ = engineer.post("/packages/{id}/approval", :json(`{"revision":1}`))
  id
}
