// Runs the built server, for what a simulation can't show: real sockets, files and speed.
import exec
import json { Json }
import web
import ./built {
  Entry, Survey, hire, largest_survey, largest_wall, put, start, stop, upload_and_approve,
}

data Line is Json { stone: Text }
data Lines is Json { stones: List<Line> }
data Sheet is Json { stage: Int, first_day: Text, stones: List<Line> }
data Sheets is Json { stages: List<Sheet> }

// Withdraws the first stone of a package that has a stage for each of its 2,000.
fn withdraw_first_stone(engineer: web.Client, id: Str) {
  _ = engineer.post("/packages/{id}/stones/parapet/1/1/withdrawal", :json(`{"revision":1}`))
  stages = engineer.get_json<Sheets>("/packages/{id}/stage-sheets").stages
  if stages.size != 1_999 or stages[0].stage != 2 { panic("the other stages have changed") }
}

// It's checked against 19,999 neighbors.
fn put_first_stone_back(engineer: web.Client, id: Str) {
  _ = engineer.post("/packages/{id}/stones/parapet/1/1/reinstatement", :json(`{"revision":2}`))
  stages = engineer.get_json<Sheets>("/packages/{id}/stage-sheets").stages
  if stages.size != 2_000 or stages[0].stones != [Line { stone: "parapet/1/1" }] {
    panic("the stone isn't back in its stage")
  }
}

data Period is Json { from: Text, to: Text }
data Moves is Json { moved: List<Line> }

// Closes 200 winters, and moves all 2,000 stones of a package in among them.
fn postpone_every_stone(engineer: web.Client, id: Str) {
  winters = List.filled_by(200, i => Period { from: "{3400 + i}-11-01", to: "{3401 + i}-03-15" })
  put(engineer, "/closures", json.object().put("closures", winters).finish())

  marks = engineer.get_json<Lines>("/packages/{id}/cutting-list").stones.map(line => line.stone)
  body = json.object().put("revision", 1).put("stones", marks).put("start", "3401-01-01").finish()
  moved = engineer.post_json<Moves>("/packages/{id}/postponement", body).moved
  if moved.map(line => line.stone) != marks { panic("a stone wasn't moved") }
  for sheet in engineer.get_json<Sheets>("/packages/{id}/stage-sheets").stages {
    if not ("03-16" <= sheet.first_day[5..] <= "10-25") { panic("a stage is in a closed week") }
  }
}

// Marks each stone of the largest wall, under the longest name, and then unmarks them all.
fn unmark_every_stone(engineer: web.Client) {
  wall = "w".repeat(40)
  put(engineer, "/walls/{wall}", largest_wall().replace("50}", `50,"structural":true}`))
  marks = List.filled_by(20_000, i => "{wall}/{1 + i / 1_000}/{1 + i % 1_000}")
  put(engineer, "/walls/{wall}", `{"unmark":` + json.encode(marks) + "," + largest_wall()[1..])
}

// The tallest wall, of 20,000 structural stones. `is_dropped` leaves out each course's first.
fn tower(is_dropped: Bool) -> Text {
  stone = `{"length_mm":50,"depth_mm":50,"structural":true}`
  stones = List.filled(if is_dropped { 99 } else { 100 }, stone).join(",")
  offset = if is_dropped { 60 } else { 0 }
  course = `{"height_mm":50,"offset_mm":` + "{offset}" + `,"stones":[` + stones + "]}"
  `{"joint_mm":10,"courses":[` + List.filled(200, course).join(",") + "]}"
}

data Draft is Json { id: Text, accepted_stones: Int }

// Renumbers each course under the largest survey, and then restores the record.
fn renumber_every_stone(engineer: web.Client) {
  put(engineer, "/walls/tower", tower(is_dropped: false))
  stones =
    List.filled_by(2_000, i => Entry { wall: "tower", course: 1 + i / 10, position: 1 + i % 10 })
  draft = engineer.post_json<Draft>("/packages", json.encode(Survey { stones }))

  marks = json.encode(List.filled_by(20_000, i => "tower/{1 + i / 100}/{1 + i % 100}"))
  for is_dropped in [true, false] {
    put(engineer, "/walls/tower", `{"unmark":` + marks + "," + tower(is_dropped)[1..])
  }

  replanned = engineer.post_json<Draft>("/packages/{draft.id}/replan", `{"start":"3000-01-01"}`)
  if (draft.accepted_stones, replanned.accepted_stones) != (2_000, 0) {
    panic("the replan kept a renumbered place")
  }
}

fn main() {
  var server = start()
  (caretaker, surveyor, engineer) = (hire("caretaker"), hire("surveyor"), hire("engineer"))
  put(caretaker, "/walls/parapet", largest_wall())

  // This is the slowest to plan, since every stone is a neighbor of every other.
  put(engineer, "/limits", `{"clearance_mm":100000,"max_out_per_wall":1000,"curing_days":0}`)
  var ids = List<Text>()
  for course in 1..20 by 2 {
    ids.push(upload_and_approve(surveyor, engineer, largest_survey("parapet", course)))
  }

  // It's all really on the disk.
  _ = exec.stop(server, :kill, 0s)
  server = start()

  var cut = List<Text>(), staged = List<Text>(), first_days = Set<Text>()
  for id in ids {
    cut += engineer.get_json<Lines>("/packages/{id}/cutting-list").stones.map(line => line.stone)
    for sheet in engineer.get_json<Sheets>("/packages/{id}/stage-sheets").stages {
      staged += sheet.stones.map(line => line.stone)
      first_days.add(sheet.first_day)
    }
  }

  if cut.size != 20_000 or Set.of(cut).size != 20_000 { panic("a stone isn't cut exactly once") }
  if staged.sorted() != cut.sorted() { panic("the stages and the cutting lists differ") }
  if first_days.size != 20_000 { panic("two neighbors share a stage") }

  withdraw_first_stone(engineer, ids[0])
  postpone_every_stone(engineer, ids[9])
  put_first_stone_back(engineer, ids[0])
  unmark_every_stone(engineer)
  renumber_every_stone(engineer)
  stop(edit server)
}
