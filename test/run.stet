// Runs the built server, for what a simulation can't show: real sockets, files and speed.
import exec
import json { Json }
import settings
import unix
import web

data Login is Json { name: Text, password: Text }
data Session is Json { token: Text }
data NewPerson is Json { name: Text, password: Text, role: Text }

const password = "a long password"

// Starts the server, and waits until it says that it's ready.
fn start() -> exec.Child {
  program = settings.program("PROGRAM") else panic("PROGRAM isn't set")
  options = exec.Start {
    output: :pipe,
    error: :inherit,
    overrides: exec.any_environment(),
    env: [
      exec.Variable { name: "ADMIN_NAME", value: "admin" },
      exec.Variable { name: "ADMIN_PASSWORD", value: password },
    ],
  }

  :started(server) = exec.start(program, options) else panic("the server didn't start")
  if Exec.stream(server, :output)?.next() is none { panic("the server didn't start") }
  server
}

fn log_in(name: Str) -> web.Client {
  url = settings.url("URL") else panic("URL isn't set")
  var api = web.Client { site: web.site(url) }
  session = api.post_json<Session>("/login", json.encode(Login { name, password }))
  api.auth = web.bearer_from_secret(copy session.token, url)
  api
}

fn hire(role: Str) -> web.Client {
  _ = log_in("admin").post("/people", :json(json.encode(NewPerson { name: role, password, role })))
  log_in(role)
}

fn put(client: web.Client, path: Url, body: Str) {
  _ = client.request(path, web.Request { method: "PUT", body: :json(body) })
}

data Entry is Json { wall: Text, course: Int, position: Int, note: Text = "" }
data Survey is Json { title: Text = "Everything", start: Text = "3000-01-01", stones: List<Entry> }
data Package is Json { id: Text }
data Line is Json { stone: Text }
data Lines is Json { stones: List<Line> }
data Sheet is Json { stage: Int, first_day: Text, stones: List<Line> }
data Sheets is Json { stages: List<Sheet> }

// The largest wall, of 20 courses with 1,000 of the smallest stones in each.
fn largest_wall() -> Text {
  stones = List.filled(1_000, `{"length_mm":50,"depth_mm":50}`).join(",")
  courses = List.filled(20, `{"height_mm":50,"stones":[` + stones + "]}").join(",")
  `{"joint_mm":10,"courses":[` + courses + "]}"
}

// The largest survey, of two whole courses.
fn largest_survey(wall: Str, lower_course: Int) -> Survey {
  Survey {
    stones: List.filled_by(2_000, i => {
      Entry {
        wall,
        course: lower_course + i / 1_000,
        position: 1 + i % 1_000,
        note: "x".repeat(200),
      }
    }),
  }
}

// Returns the package's id.
fn upload_and_approve(surveyor: web.Client, engineer: web.Client, survey: Survey) -> Text {
  id = surveyor.post_json<Package>("/packages", json.encode(survey)).id
  _ = engineer.post("/packages/{id}/approval", :json(`{"revision":1}`))
  id
}

// Together, these have more notes than one request may have in memory.
fn approve_wordy_surveys(engineer: web.Client) {
  put(engineer, "/walls/wordy", largest_wall())
  for position in 1..=160 {
    stones = List.filled_by(2_000, i => {
      Entry { wall: "wordy", course: 1, position, note: i.zero_pad(4) + "🪨".repeat(196) }
    })

    _ = upload_and_approve(engineer, engineer, Survey { stones })
  }
}

// Books most of eight of the largest walls, and then has a survey go across all of them.
fn approve_work_on_many_walls(engineer: web.Client) {
  put(engineer, "/limits", `{"clearance_mm":300,"max_out_per_wall":4,"curing_days":7}`)
  walls = List.filled_by(8, i => "pier-{i}")
  for wall in walls {
    put(engineer, "/walls/{wall}", largest_wall())
    for course in 1..18 by 2 {
      _ = upload_and_approve(engineer, engineer, largest_survey(wall, course))
    }
  }

  stones = List.filled_by(2_000, i => Entry { wall: walls[i % 8], course: 20, position: 1 + i / 8 })
  _ = upload_and_approve(engineer, engineer, Survey { stones })
}

// Withdraws the first stone of a package that has a stage for each of its 2,000.
fn withdraw_first_stone(engineer: web.Client, id: Str) {
  _ = engineer.post("/packages/{id}/stones/parapet/1/1/withdrawal", :json(`{"revision":1}`))
  stages = engineer.get_json<Sheets>("/packages/{id}/stage-sheets").stages
  if stages.size != 1_999 or stages[0].stage != 2 { panic("the other stages have changed") }
}

// Marks each stone of the largest wall, under the longest name, and then unmarks them all.
fn unmark_every_stone(engineer: web.Client) {
  wall = "w".repeat(40)
  put(engineer, "/walls/{wall}", largest_wall().replace("50}", `50,"structural":true}`))
  marks = List.filled_by(20_000, i => "{wall}/{1 + i / 1_000}/{1 + i % 1_000}")
  put(engineer, "/walls/{wall}", `{"unmark":` + json.encode(marks) + "," + largest_wall()[1..])
}

fn main() {
  var server = start()
  (caretaker, surveyor, engineer) = (hire("caretaker"), hire("surveyor"), hire("engineer"))
  put(caretaker, "/walls/parapet", largest_wall())

  // This is the slowest to plan, since every stone is a neighbor of every other.
  put(engineer, "/limits", `{"clearance_mm":100000,"max_out_per_wall":1000,"curing_days":0}`)
  var ids = List<Text>()
  for course in 1..20 by 2 {
    ids.push(upload_and_approve(surveyor, engineer, largest_survey("parapet", course)))
  }

  // It's all really on the disk.
  _ = exec.stop(server, :kill, 0s)
  server = start()

  var cut = List<Text>(), staged = List<Text>(), first_days = Set<Text>()
  for id in ids {
    cut += engineer.get_json<Lines>("/packages/{id}/cutting-list").stones.map(line => line.stone)
    for sheet in engineer.get_json<Sheets>("/packages/{id}/stage-sheets").stages {
      staged += sheet.stones.map(line => line.stone)
      first_days.add(sheet.first_day)
    }
  }

  if cut.size != 20_000 or Set.of(cut).size != 20_000 { panic("a stone isn't cut exactly once") }
  if staged.sorted() != cut.sorted() { panic("the stages and the cutting lists differ") }
  if first_days.size != 20_000 { panic("two neighbors share a stage") }

  withdraw_first_stone(engineer, ids[0])
  unmark_every_stone(engineer)
  approve_wordy_surveys(engineer)
  approve_work_on_many_walls(engineer)

  // On Windows, :term is a kill.
  stopped = exec.stop(server, :term, 10s)
  if stopped is not :exited(0) and Process.system() is not :windows {
    panic("the server didn't stop cleanly")
  }
}
