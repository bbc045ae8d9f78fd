// Putting a withdrawn stone back.
import json
import server/scenarios { kill, start }
import ./samples { low_pier, the_four }
import ./scenes {
  Team, hire, new_team, refusal, set_clock, signed_in_team, stages_on, unmarking, with_server,
}

with scenarios

fn Team.paperwork(self, id: Str) -> List<Text> {
  ["stage-sheets", "cutting-list", "cutting-list.csv"].map(paper => {
    @mason.get("/packages/{id}/{paper}").body
  })
}

// Approves the four, and withdraws one of them.
fn Team.book_all_but(self, mark: Str) -> Text {
  id = @book(the_four())
  expect @withdraw(id, mark).status() == 200
  id
}

test "a stone that's put back is accepted as it was, and so is the paperwork" {
  with_server(() => {
    team = new_team(wall: low_pier())
    var entries = the_four()
    entries[1].note = "cracked"
    id = team.book(entries)
    before = team.paperwork(id)
    expect team.withdraw(id, "pier/1/2").status() == 200

    reply = team.reinstate(id, "pier/1/2")
    expect reply.status() == 200 and reply.int_at("revision") == 3
    expect reply.int_at("accepted_stones") == 4 and reply.int_at("refused_stones") == 0
    if each(false, true) {
      kill()
      start([])
    }

    package = team.mason.get("/packages/{id}")
    expect team.weeks(id) == ["1/1 04-02", "1/3 04-02", "1/2 04-16", "2/1 04-30"]
    expect package.int_at("revision") == 3 and package.json_at("refused") == "[]"
    expect package.json_at("accepted.2.entries") == "[2]"
    expect package.json_at("accepted.2.notes") == `["cracked"]`
    expect package.text_at("accepted.2.reinstated.by") == "engineer"
    expect package.is_time_near("accepted.2.reinstated.at", 0s)
    expect package.body.count("reinstated") == 1
    expect not package.json_at("accepted.2").contains("approved")
    expect team.paperwork(id) == before.map(paper => paper.replace(`"revision":1`, `"revision":3`))
  })
}

test "a stone returns to its old place on the sheets, and can be withdrawn again" {
  with_server(() => {
    team = new_team(wall: low_pier())
    id = team.book(the_four())
    for at, mark in ["pier/1/3", "pier/1/1", "pier/2/1"] {
      expect team.withdraw(id, mark, 1 + at).status() == 200
    }

    expect team.reinstate(id, "pier/1/1", 4).status() == 200
    path = "/packages/{id}/stage-sheets"
    var sheets = team.mason.get(path)
    expect sheets.json_at("withdrawn") == `["pier/1/3","pier/2/1"]`
    expect stages_on(sheets) == [(1, "2035-04-02"), (2, "2035-04-16")]
    expect [0, 1].map(i => sheets.int_at("stages.{i}.stones.size")) == [1, 1]
    expect [0, 1].map(i => sheets.text_at("stages.{i}.stones.0.stone")) == ["pier/1/1", "pier/1/2"]

    expect team.withdraw(id, "pier/1/1", 5).status() == 200
    expect team.mason.get(path).json_at("withdrawn") == `["pier/1/3","pier/2/1","pier/1/1"]`

    relief = Team { ..team, engineer: hire("eve", :engineer) }
    expect team.reinstate(id, "pier/1/3", 6).status() == 200
    expect relief.reinstate(id, "pier/1/1", 7).status() == 200
    sheets = team.mason.get(path)
    expect [0, 1].map(i => sheets.text_at("stages.0.stones.{i}.stone")) == ["pier/1/1", "pier/1/3"]
    expect sheets.int_at("revision") == 8
    expect team.mason.get("/packages/{id}").text_at("accepted.0.reinstated.by") == "eve"
  })
}

test "putting back a structural stone is that engineer's approval of it" {
  with_server(() => {
    var wall = low_pier()
    wall.courses[1].stones[0].structural = true
    team = new_team(wall: wall)
    id = team.upload(the_four(), "2035-04-02")
    expect team.approve_stone(id, "pier/2/1").status() == 200
    expect team.approve(id).status() == 200
    expect team.withdraw(id, "pier/2/1").status() == 200

    relief = Team { ..team, engineer: hire("eve", :engineer) }
    expect relief.reinstate(id, "pier/2/1").int_at("stones_to_approve") == 0
    package = team.mason.get("/packages/{id}")
    expect package.text_at("accepted.3.approved.by") == "eve"
    expect package.text_at("accepted.3.reinstated.by") == "eve"
    expect package.text_at("approved.by") == "engineer"
  })
}

test "a postponed stone goes back to the week that it was withdrawn from, and can move again" {
  with_server(() => {
    team = new_team(wall: low_pier())
    id = team.book(the_four())
    expect team.postpone(id, ["pier/2/1"], "2035-05-14").status() == 200
    expect team.withdraw(id, "pier/2/1", 2).status() == 200
    expect team.reinstate(id, "pier/2/1", 3).status() == 200

    for at, monday in ["2035-05-14", "2035-05-21"] {
      if at > 0 {
        expect team.postpone(id, ["pier/2/1"], monday, 4).status() == 200
      }

      package = team.mason.get("/packages/{id}")
      expect package.text_at("accepted.3.week_of") == monday
      expect package.text_at("accepted.3.postponed.from") == "2035-04-30"
      expect package.text_at("accepted.3.reinstated.by") == "engineer"
      expect stages_on(team.mason.get("/packages/{id}/stage-sheets"))[2] == (3, monday)
    }
  })
}

test "a stone is put back only while its wall's record has it as it was approved" {
  with_server(() => {
    team = new_team(wall: low_pier())
    id = team.book_all_but("pier/2/1")
    var wall = low_pier()
    match each(0..4) {
      0 => wall.courses[1].stones[0].depth_mm = 450
      1 => wall.courses[1].stones[0].structural = true
      2 => wall.courses[1].offset_mm = 10
      else => wall.courses.truncate(1)
    }

    expect team.caretaker.put("/walls/pier", json.encode(wall)).status() == 200
    expect refusal(team.reinstate(id, "pier/2/1")) == "stone_changed 2/1"
    expect team.mason.get("/packages/{id}").int_at("revision") == 2

    expect team.engineer.put("/walls/pier", unmarking(low_pier(), ["pier/2/1"])).status() == 200
    expect team.reinstate(id, "pier/2/1").status() == 200
  })
}

test "a reinstatement needs an engineer, an approved package, its revision and a withdrawn stone" {
  with_server(() => {
    team = new_team(wall: low_pier())
    id = team.upload(the_four(), "2035-04-02")
    expect team.engineer.delete("/packages/{id}/stones/pier/1/3").status() == 200
    for revision in [1, 2] {
      reply = team.reinstate(id, "pier/1/3", revision)
      expect reply.status() == 409 and reply.text_at("error") == "not_approved"
    }

    expect team.approve(id, 2).status() == 200
    expect team.withdraw(id, "pier/1/2", 2).status() == 200
    for mark in ["pier/1/2", "pier/1/1"] {
      reply = team.reinstate(id, mark, 2)
      expect reply.status() == 409 and reply.text_at("error") == "changed"
    }

    for place in ["1/1", "1/3", "2/2"] {
      expect refusal(team.reinstate(id, "pier/{place}", 3)) == "not_withdrawn {place}"
    }

    expect Team { ..team, engineer: team.surveyor }.reinstate(id, "pier/1/2", 3).status() == 403
    expect team.reinstate("missing", "pier/1/2").status() == 404
    expect team.reinstate(id, "pier/1/2", 3).status() == 200
    expect refusal(team.reinstate(id, "pier/1/2", 4)) == "not_withdrawn 1/2"
  })
}

test "a stone can be put back until the Monday of its stage begins" {
  with_server(() => {
    id = new_team(wall: low_pier()).book_all_but("pier/1/2")
    set_clock("2035-04-15T23:50:00Z")
    team = signed_in_team()

    if each(true, false) {
      set_clock("2035-04-15T23:59:00Z")
      expect team.reinstate(id, "pier/1/2").status() == 200
    } else {
      set_clock("2035-04-16T00:00:00Z")
      expect refusal(team.reinstate(id, "pier/1/2")) == "stage_begun 1/2"
    }
  })
}
