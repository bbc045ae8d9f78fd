// Helpers for the tests that run the real server on a simulated network, disk and clock.
import json
import time
import server/scenarios { Reply, TestClient, anonymous, as_user, move_clock }
import ./access { Role }
import ./limits { Limits }
import ./main
import ./masonry { Wall }
import ./samples { pier, usual_limits }
import ./survey { Entry }

// Surveys and replans start on this Monday, unless a test says otherwise.
const usual_start = "2035-04-02"

// Runs a scene that begins on the Monday before the usual start.
pub fn with_server(scene: fn()) {
  with_unset_clock(() => {
    set_clock("2035-03-26T09:00:00Z")
    scene()
  })
}

// Runs a scene that begins on the simulator's own date, Monday 2027-03-01.
pub fn with_unset_clock(scene: fn()) {
  scenarios.run(main.main, settings: ["ADMIN_NAME=admin", "ADMIN_PASSWORD=admin password"], scene)
}

// The clock moves by whole milliseconds.
pub fn set_clock(to: Str) {
  moment = time.parse(to) else panic("it's a time")
  move_clock(Duration.from_ms(moment.ms() - Clock.now().ms()))
}

pub fn try_login(name: Str, password: Str) -> Reply {
  anonymous().post("/login", json.object().put("name", name).put("password", password).finish())
}

pub fn signed_in(name: Str) -> TestClient {
  as_user(name).with_login(try_login(name, "{name} password"))
}

pub fn new_person(name: Str, role: Role) -> Text {
  json.object().put("name", name).put("password", "{name} password").put("role", role.name).finish()
}

// Has the admin add a person, and logs them in.
pub fn hire(name: Str, role: Role) -> TestClient {
  expect signed_in("admin").post("/people", new_person(name, role)).status() == 201
  signed_in(name)
}

pub data Team {
  caretaker: TestClient,
  surveyor: TestClient,
  engineer: TestClient,
  mason: TestClient,
}

// Hires one of each role, who record a wall as the pier, and the usual limits.
pub fn new_team(prefix: Str = "", wall: Wall = pier()) -> Team {
  team = Team {
    caretaker: hire("{prefix}caretaker", :caretaker),
    surveyor: hire("{prefix}surveyor", :surveyor),
    engineer: hire("{prefix}engineer", :engineer),
    mason: hire("{prefix}mason", :mason),
  }

  expect put_wall(team.caretaker, wall, name: "{prefix}pier").status() == 201
  team.set_limits(usual_limits)
  team
}

// A session lasts only 30 days.
pub fn signed_in_team() -> Team {
  Team {
    caretaker: signed_in("caretaker"),
    surveyor: signed_in("surveyor"),
    engineer: signed_in("engineer"),
    mason: signed_in("mason"),
  }
}

pub fn Team.set_limits(self, limits: Limits) {
  expect @engineer.put("/limits", json.encode(limits)).status() == 200
}

// Records or corrects a wall. The body has an `unmark` only if there are marks to name.
pub fn put_wall(client: TestClient, wall: Wall, unmark: [Str] = [], name: Str = "pier") -> Reply {
  var body = json.object().put("joint_mm", wall.joint_mm).put("courses", wall.courses)
  if not unmark.is_empty() { body = body.put("unmark", unmark) }
  client.put("/walls/{name}", body.finish())
}

pub fn survey_of(entries: List<Entry>, start: Str = usual_start) -> Text {
  json.object().put("title", "Frost damage").put("start", start).put("stones", entries).finish()
}

pub fn Team.approve(self, id: Str, revision: Int = 1) -> Reply {
  @engineer.post("/packages/{id}/approval", json.object().put("revision", revision).finish())
}

pub fn Team.approve_stone(self, id: Str, mark: Str, revision: Int = 1) -> Reply {
  @engineer.post(
    "/packages/{id}/stones/{mark}/approval",
    json.object().put("revision", revision).finish(),
  )
}

pub fn Team.decline(self, id: Str, mark: Str) -> Reply {
  @engineer.delete("/packages/{id}/stones/{mark}")
}

pub fn Team.withdraw(self, id: Str, mark: Str, revision: Int = 1) -> Reply {
  @engineer.post(
    "/packages/{id}/stones/{mark}/withdrawal",
    json.object().put("revision", revision).finish(),
  )
}

pub fn Team.reinstate(self, id: Str, mark: Str, revision: Int = 2) -> Reply {
  @engineer.post(
    "/packages/{id}/stones/{mark}/reinstatement",
    json.object().put("revision", revision).finish(),
  )
}

pub fn Team.postpone(
  self,
  id: Str,
  marks: [Str],
  start: Str,
  revision: Int = 1,
  preview: Bool = false,
) -> Reply {
  var body = json.object().put("revision", revision).put("stones", marks).put("start", start)
  if preview { body = body.put("preview", true) }
  @engineer.post("/packages/{id}/postponement", body.finish())
}

pub fn Team.replan(self, id: Str, start: Str = usual_start) -> Reply {
  @surveyor.post("/packages/{id}/replan", json.object().put("start", start).finish())
}

// Returns the new package's id.
pub fn Team.upload(self, entries: List<Entry>, start: Str = usual_start) -> Text {
  @surveyor.post("/packages", survey_of(entries, start)).text_at("id")
}

// Uploads a survey and approves it. Returns the package's id.
pub fn Team.book(self, entries: List<Entry>, start: Str = usual_start) -> Text {
  id = @upload(entries, start)
  expect @approve(id).status() == 200
  id
}

pub fn closures_of(periods: [(Str, Str)]) -> Text {
  items = periods.map(((from, to)) => json.object().put("from", from).put("to", to).finish())
  `{"closures":[` + items.join(",") + "]}"
}

pub fn Team.close(self, periods: [(Str, Str)]) -> Reply {
  @engineer.put("/closures", closures_of(periods))
}

// The Monday of the package's first stage.
pub fn Team.first_week(self, id: Str) -> Text {
  @mason.get("/packages/{id}").text_at("accepted.0.week_of")
}

// Each accepted stone and its Monday, as in "1/1 04-02". It leaves out the pier's name, and 2035.
pub fn Team.weeks(self, id: Str) -> List<Text> {
  package = @mason.get("/packages/{id}")
  List.filled_by(package.int_at("accepted.size"), i => {
    in_short(["stone", "week_of"].map(field => package.text_at("accepted.{i}.{field}")))
  })
}

pub fn in_short(fields: [Text]) -> Text {
  fields.join(" ").replace("pier/", "").replace("2035-", "")
}

// A 409's code, and its stone if it gives one, as in "clash 1/2".
pub fn refusal(reply: Reply) -> Text {
  expect reply.status() == 409
  code = reply.text_at("error")
  if reply.body.contains(`"stone":`) { in_short([code, reply.text_at("stone")]) } else { code }
}

pub fn stages_on(sheets: Reply) -> List<(Int, Text)> {
  List.filled_by(sheets.int_at("stages.size"), i => {
    (sheets.int_at("stages.{i}.stage"), sheets.text_at("stages.{i}.first_day"))
  })
}
