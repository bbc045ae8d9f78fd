// Runs the built server, for what a simulation can't show: real sockets, files and speed.
import exec
import json { Json }
import settings
import unix
import web

data Login is Json { name: Text, password: Text }
data Session is Json { token: Text }
data NewPerson is Json { name: Text, password: Text, role: Text }

const password = "a long password"

// Starts the server, and waits until it says that it's ready.
fn start() -> exec.Child {
  program = settings.program("PROGRAM") else panic("PROGRAM isn't set")
  options = exec.Start {
    output: :pipe,
    error: :inherit,
    overrides: exec.any_environment(),
    env: [
      exec.Variable { name: "ADMIN_NAME", value: "admin" },
      exec.Variable { name: "ADMIN_PASSWORD", value: password },
    ],
  }

  :started(server) = exec.start(program, options) else panic("the server didn't start")
  if Exec.stream(server, :output)?.next() is none { panic("the server didn't start") }
  server
}

fn log_in(name: Str) -> web.Client {
  url = settings.url("URL") else panic("URL isn't set")
  var api = web.Client { site: web.site(url) }
  session = api.post_json<Session>("/login", json.encode(Login { name, password }))
  api.auth = web.bearer_from_secret(copy session.token, url)
  api
}

fn hire(role: Str) -> web.Client {
  _ = log_in("admin").post("/people", :json(json.encode(NewPerson { name: role, password, role })))
  log_in(role)
}

fn main() {
  var server = start()
  api = hire("caretaker")
  wall = `{"joint_mm":10,"courses":[{"height_mm":300,"stones":[{"length_mm":600,"depth_mm":400}]}]}`
  _ = api.request("/walls/pier", web.Request { method: "PUT", body: :json(wall) })

  // The wall is really on the disk.
  _ = exec.stop(server, :kill, 0s)
  server = start()
  _ = api.get("/walls/pier")

  // On Windows, :term is a kill.
  stopped = exec.stop(server, :term, 10s)
  if stopped is not :exited(0) and Process.system() is not :windows {
    panic("the server didn't stop cleanly")
  }
}
