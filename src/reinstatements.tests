// Putting a withdrawn stone back.
import tasks
import server/scenarios { kill, start }
import ./limits { Limits }
import ./samples { entry, low_pier, marking, the_four, usual_limits, wall_of }
import ./scenes {
  Team, hire, new_team, put_wall, refusal, set_clock, signed_in_team, stages_on, with_server,
}

with scenarios

fn Team.paperwork(self, id: Str) -> List<Text> {
  ["stage-sheets", "cutting-list", "cutting-list.csv"].map(paper => {
    @mason.get("/packages/{id}/{paper}").body
  })
}

// Approves the four, and withdraws one of them.
fn Team.book_all_but(self, mark: Str) -> Text {
  id = @book(the_four())
  expect @withdraw(id, mark).status() == 200
  id
}

test "a stone that's put back is accepted as it was, and so is the paperwork" {
  with_server(() => {
    team = new_team(wall: low_pier())
    var entries = the_four()
    entries[1].note = "cracked"
    id = team.book(entries)
    before = team.paperwork(id)
    expect team.withdraw(id, "pier/1/2").status() == 200

    reply = team.reinstate(id, "pier/1/2")
    expect reply.status() == 200 and reply.int_at("revision") == 3
    expect reply.int_at("accepted_stones") == 4 and reply.int_at("refused_stones") == 0
    if each(false, true) {
      kill()
      start([])
    }

    package = team.mason.get("/packages/{id}")
    expect team.weeks(id) == ["1/1 04-02", "1/3 04-02", "1/2 04-16", "2/1 04-30"]
    expect package.int_at("revision") == 3 and package.json_at("refused") == "[]"
    expect package.json_at("accepted.2.entries") == "[2]"
    expect package.json_at("accepted.2.notes") == `["cracked"]`
    expect package.text_at("accepted.2.reinstated.by") == "engineer"
    expect package.is_time_near("accepted.2.reinstated.at", 0s)
    expect package.body.count("reinstated") == 1
    expect not package.json_at("accepted.2").contains("approved")
    expect team.paperwork(id) == before.map(paper => paper.replace(`"revision":1`, `"revision":3`))
  })
}

test "a stone returns to its old place on the sheets, and can be withdrawn again" {
  with_server(() => {
    team = new_team(wall: low_pier())
    id = team.book(the_four())
    for at, mark in ["pier/1/3", "pier/1/1", "pier/2/1"] {
      expect team.withdraw(id, mark, 1 + at).status() == 200
    }

    expect team.reinstate(id, "pier/1/1", 4).status() == 200
    path = "/packages/{id}/stage-sheets"
    var sheets = team.mason.get(path)
    expect sheets.json_at("withdrawn") == `["pier/1/3","pier/2/1"]`
    expect stages_on(sheets) == [(1, "2035-04-02"), (2, "2035-04-16")]
    expect [0, 1].map(i => sheets.int_at("stages.{i}.stones.size")) == [1, 1]
    expect [0, 1].map(i => sheets.text_at("stages.{i}.stones.0.stone")) == ["pier/1/1", "pier/1/2"]

    expect team.withdraw(id, "pier/1/1", 5).status() == 200
    expect team.mason.get(path).json_at("withdrawn") == `["pier/1/3","pier/2/1","pier/1/1"]`

    relief = Team { ..team, engineer: hire("eve", :engineer) }
    expect team.reinstate(id, "pier/1/3", 6).status() == 200
    expect relief.reinstate(id, "pier/1/1", 7).status() == 200
    sheets = team.mason.get(path)
    expect [0, 1].map(i => sheets.text_at("stages.0.stones.{i}.stone")) == ["pier/1/1", "pier/1/3"]
    expect sheets.int_at("revision") == 8
    expect team.mason.get("/packages/{id}").text_at("accepted.0.reinstated.by") == "eve"
  })
}

test "putting back a structural stone is that engineer's approval of it" {
  with_server(() => {
    team = new_team(wall: marking(low_pier(), [(2, 1)]))
    id = team.upload(the_four())
    expect team.approve_stone(id, "pier/2/1").status() == 200
    expect team.approve(id).status() == 200
    expect team.withdraw(id, "pier/2/1").status() == 200

    relief = Team { ..team, engineer: hire("eve", :engineer) }
    expect relief.reinstate(id, "pier/2/1").int_at("stones_to_approve") == 0
    package = team.mason.get("/packages/{id}")
    expect package.text_at("accepted.3.approved.by") == "eve"
    expect package.text_at("accepted.3.reinstated.by") == "eve"
    expect package.text_at("approved.by") == "engineer"
  })
}

test "a postponed stone goes back to the week that it was withdrawn from, and can move again" {
  with_server(() => {
    team = new_team(wall: low_pier())
    id = team.book(the_four())
    expect team.postpone(id, ["pier/2/1"], "2035-05-14").status() == 200
    expect team.withdraw(id, "pier/2/1", 2).status() == 200
    expect team.reinstate(id, "pier/2/1", 3).status() == 200

    for at, monday in ["2035-05-14", "2035-05-21"] {
      if at > 0 {
        expect team.postpone(id, ["pier/2/1"], monday, 4).status() == 200
      }

      package = team.mason.get("/packages/{id}")
      expect package.text_at("accepted.3.week_of") == monday
      expect package.text_at("accepted.3.postponed.from") == "2035-04-30"
      expect package.text_at("accepted.3.reinstated.by") == "engineer"
      expect stages_on(team.mason.get("/packages/{id}/stage-sheets"))[2] == (3, monday)
    }
  })
}

test "a stone is put back only while its wall's record has it as it was approved" {
  with_server(() => {
    team = new_team(wall: low_pier())
    id = team.book_all_but("pier/2/1")
    var wall = low_pier()
    match each(0..4) {
      0 => wall.courses[1].stones[0].depth_mm = 450
      1 => wall = marking(wall, [(2, 1)])
      2 => wall.courses[1].offset_mm = 10
      else => wall.courses.truncate(1)
    }

    expect put_wall(team.caretaker, wall).status() == 200
    expect refusal(team.reinstate(id, "pier/2/1")) == "stone_changed 2/1"
    expect team.mason.get("/packages/{id}").int_at("revision") == 2

    expect put_wall(team.engineer, low_pier(), unmark: ["pier/2/1"]).status() == 200
    expect team.reinstate(id, "pier/2/1").status() == 200
  })
}

test "a reinstatement needs an engineer, an approved package, its revision and a withdrawn stone" {
  with_server(() => {
    team = new_team(wall: low_pier())
    id = team.upload(the_four())
    expect team.decline(id, "pier/1/3").status() == 200
    for revision in [1, 2] {
      expect refusal(team.reinstate(id, "pier/1/3", revision)) == "not_approved"
    }

    expect team.approve(id, 2).status() == 200
    expect team.withdraw(id, "pier/1/2", 2).status() == 200
    for mark in ["pier/1/2", "pier/1/1"] {
      expect refusal(team.reinstate(id, mark, 2)) == "changed"
    }

    for place in ["1/1", "1/3", "2/2"] {
      expect refusal(team.reinstate(id, "pier/{place}", 3)) == "not_withdrawn {place}"
    }

    expect Team { ..team, engineer: team.surveyor }.reinstate(id, "pier/1/2", 3).status() == 403
    expect team.reinstate("missing", "pier/1/2").status() == 404
    expect team.reinstate(id, "pier/1/2", 3).status() == 200
    expect refusal(team.reinstate(id, "pier/1/2", 4)) == "not_withdrawn 1/2"
  })
}

test "a stone can be put back until the Monday of its stage begins" {
  with_server(() => {
    id = new_team(wall: low_pier()).book_all_but("pier/1/2")
    set_clock("2035-04-15T23:50:00Z")
    team = signed_in_team()

    if each(true, false) {
      set_clock("2035-04-15T23:59:00Z")
      expect team.reinstate(id, "pier/1/2").status() == 200
    } else {
      set_clock("2035-04-16T00:00:00Z")
      expect refusal(team.reinstate(id, "pier/1/2")) == "stage_begun 1/2"
    }
  })
}

// Expects this refusal, and that nothing was saved.
fn Team.expect_kept_out(self, id: Str, place: Str, problem: Str) {
  before = @mason.get("/packages/{id}")
  reply = @reinstate(id, "pier/{place}", before.int_at("revision"))
  expect refusal(reply) == "{problem} {place}" and not reply.text_at("message").contains("replan")
  expect @mason.get("/packages/{id}").body == before.body
}

test "work that was approved while a stone was out keeps it out, until that is withdrawn" {
  with_server(() => {
    team = new_team()
    team.set_limits(Limits { ..usual_limits, max_out_per_wall: 1 })
    id = team.book([entry(2, 1)], "2035-04-16")
    expect team.withdraw(id, "pier/2/1").status() == 200

    (rival, monday, problem) = each(
      (entry(2, 1), "2035-04-16", "already_booked"),
      (entry(2, 1), "2036-04-14", "already_booked"),
      (entry(2, 2), "2035-04-09", "clash"),
      (entry(2, 2), "2035-04-16", "clash"),
      (entry(2, 2), "2035-04-23", "clash"),
      (entry(1, 1), "2036-04-14", "clash"),
      (entry(1, 4), "2035-04-16", "stage_full"),
    )
    other = team.book([rival], monday)
    team.expect_kept_out(id, "2/1", problem)
    expect team.withdraw(other, rival.stone().mark()).status() == 200
    expect team.reinstate(id, "pier/2/1").status() == 200
  })
}

test "other work, limits and closures that leave a stone room don't keep it out" {
  with_server(() => {
    team = new_team()
    id = team.book([entry(2, 1)], "2035-04-16")
    expect team.withdraw(id, "pier/2/1").status() == 200
    _ = team.book([entry(1, 1)])
    _ = team.book([entry(1, 4)], "2035-04-16")
    _ = team.book([entry(2, 2)], "2035-04-30")
    expect team.close([("2035-04-09", "2035-04-15"), ("2035-04-23", "2035-04-29")]).status() == 200
    team.set_limits(Limits { clearance_mm: 300, max_out_per_wall: 2, curing_days: 28 })
    expect team.reinstate(id, "pier/2/1").status() == 200
  })
}

test "a stone that another package has replaced meanwhile stays out, even once that has cured" {
  with_server(() => {
    var team = new_team()
    id = team.book([entry(1, 1)], "2035-09-03")
    expect team.withdraw(id, "pier/1/1").status() == 200
    _ = team.book([entry(1, 1)])
    set_clock("2035-08-01T12:00:00Z")
    team = signed_in_team()
    team.expect_kept_out(id, "1/1", "already_booked")

    // That work doesn't count against a package that was surveyed after it.
    later = team.book([entry(1, 1)], "2035-09-03")
    expect team.withdraw(later, "pier/1/1").status() == 200
    expect team.reinstate(later, "pier/1/1").status() == 200
  })
}

test "a stone stays out while its week is closed, or the limits leave it no room" {
  with_server(() => {
    team = new_team(wall: low_pier())
    id = team.book([entry(1, 1), entry(1, 3)])
    expect team.withdraw(id, "pier/1/3").status() == 200
    expect team.postpone(id, ["pier/1/1"], "2035-04-09", 2).status() == 200
    expect team.close([("2035-04-08", "2035-04-08")]).status() == 200
    team.expect_kept_out(id, "1/3", "week_closed")
    team.set_limits(Limits { ..usual_limits, clearance_mm: 900 })
    team.expect_kept_out(id, "1/3", "clash")

    team.set_limits(usual_limits)
    expect team.close([]).status() == 200
    expect team.reinstate(id, "pier/1/3", 3).status() == 200
    expect team.postpone(id, ["pier/1/3"], "2035-04-09", 4).status() == 200
    expect team.withdraw(id, "pier/1/3", 5).status() == 200
    team.set_limits(Limits { ..usual_limits, max_out_per_wall: 1 })
    team.expect_kept_out(id, "1/3", "stage_full")
  })
}

test "a stone stays out if its own package has moved a neighbor to it, or a support past it" {
  with_server(() => {
    team = new_team(wall: low_pier())
    (place, monday) = each(("1/2", "2035-04-09"), ("2/1", "2035-06-04"))
    id = team.book_all_but("pier/{place}")
    expect team.postpone(id, ["pier/1/1"], monday, 2).status() == 200
    team.expect_kept_out(id, place, "clash")
  })
}

test "a stone isn't put back under one of its own package that would come out first" {
  with_server(() => {
    team = new_team(wall: low_pier())
    id = team.book_all_but("pier/2/1")
    expect team.postpone(id, ["pier/1/2"], "2035-06-04", 2).status() == 200
    expect team.withdraw(id, "pier/1/2", 3).status() == 200
    expect team.reinstate(id, "pier/2/1", 4).status() == 200
    team.expect_kept_out(id, "1/2", "clash")
  })
}

test "a closed week is reported before a stone of its own package that would come out first" {
  with_server(() => {
    team = new_team(wall: low_pier())
    id = team.book([entry(1, 1), entry(2, 1)])
    expect team.withdraw(id, "pier/2/1").status() == 200
    expect team.postpone(id, ["pier/1/1"], "2035-09-03", 2).status() == 200
    expect team.withdraw(id, "pier/1/1", 3).status() == 200
    expect team.reinstate(id, "pier/2/1", 4).status() == 200

    expect team.close([("2035-09-03", "2035-09-03")]).status() == 200
    expect refusal(team.reinstate(id, "pier/1/1", 5)) == "week_closed 1/1"
    expect team.close([]).status() == 200
    expect refusal(team.reinstate(id, "pier/1/1", 5)) == "clash 1/1"
  })
}

test "a withdrawal can't be undone, even at once, beside work approved under a smaller clearance" {
  with_server(() => {
    team = new_team(wall: low_pier())
    team.set_limits(Limits { ..usual_limits, clearance_mm: 900 })
    id = team.book([entry(1, 1)])
    team.set_limits(usual_limits)
    expect team.weeks(team.book([entry(1, 3)])) == ["1/3 04-02"]

    expect team.withdraw(id, "pier/1/1").status() == 200
    team.expect_kept_out(id, "1/1", "clash")
  })
}

test "a stone may go back under another package's earlier work, as it could be surveyed again" {
  with_server(() => {
    team = new_team(wall: low_pier())
    is_upper_first = each(true, false)
    if is_upper_first { _ = team.book([entry(2, 1)]) }
    lower = team.book([entry(1, 1)], "2035-05-07")
    expect team.withdraw(lower, "pier/1/1").status() == 200
    if not is_upper_first { _ = team.book([entry(2, 1)]) }
    expect team.reinstate(lower, "pier/1/1").status() == 200
  })
}

test "withdrawing two stones in turn doesn't get a support postponed past the stone on it" {
  with_server(() => {
    team = new_team(wall: low_pier())
    (lower, upper) = (team.book([entry(1, 1)]), team.book([entry(2, 1)]))
    expect team.withdraw(upper, "pier/2/1").status() == 200
    expect team.postpone(lower, ["pier/1/1"], "2035-05-07").status() == 200
    team.expect_kept_out(upper, "2/1", "clash")

    expect team.withdraw(lower, "pier/1/1", 2).status() == 200
    expect team.reinstate(upper, "pier/2/1").status() == 200
    reply = team.reinstate(lower, "pier/1/1", 3)
    expect refusal(reply) == "carries_approved_work 2/1" and reply.text_at("package") == upper

    expect team.postpone(upper, ["pier/2/1"], "2035-05-21", 3).status() == 200
    expect team.reinstate(lower, "pier/1/1", 3).status() == 200
  })
}

test "of a reinstatement and a rival change at the same time, only one goes through" {
  with_server(() => {
    team = new_team(wall: low_pier())
    id = team.book_all_but("pier/2/1")
    (draft, rival) = (team.upload([entry(2, each(1, 2))], "2035-04-30"), each(0..5))
    replies = simulate(only: [], () => tasks.map_index(2, i => match (i, rival) {
      (0, _) | (_, 0) => team.reinstate(id, "pier/2/1")
      (_, 1) => team.approve(draft)
      (_, 2) => team.postpone(id, ["pier/1/2"], "2035-04-23", 2)
      (_, 3) => team.close([("2035-04-30", "2035-04-30")])
      else => put_wall(team.caretaker, wall_of([[600, 600, 600], [800]]))
    }))

    expect replies.map(reply => reply.status()).sorted() == [200, 409]
  })
}
