// Postponing stones of an approved package.
import json
import tasks
import server/scenarios { Reply, kill, start }
import ./limits { Limits }
import ./samples { entry, low_pier, marking, the_four, three_courses, usual_limits, wall_of }
import ./scenes {
  Team, hire, in_short, new_team, refusal, set_clock, signed_in_team, stages_on, with_server,
}
import ./weeks

with scenarios

fn moved(reply: Reply) -> List<Text> {
  expect reply.status() == 200
  List.filled_by(reply.int_at("moved.size"), i => {
    in_short(["stone", "from", "to"].map(field => reply.text_at("moved.{i}.{field}")))
  })
}

test "later stones follow a postponed one, and the paperwork has the new dates" {
  with_server(() => {
    var team = new_team(wall: marking(low_pier(), [(2, 1)]))
    id = team.upload(the_four())
    expect team.approve_stone(id, "pier/2/1").status() == 200
    expect team.approve(id).status() == 200
    set_clock("2035-04-06T12:00:00Z")
    team = signed_in_team()

    before = team.mason.get("/packages/{id}").body
    preview = team.postpone(id, ["pier/1/1"], "2035-04-07", preview: true)
    expect preview.int_at("revision") == 1 and team.mason.get("/packages/{id}").body == before

    reply = team.postpone(id, ["pier/1/1"], "2035-04-07")
    expect moved(reply) == moved(preview)
    expect moved(reply) == ["1/1 04-02 04-09", "1/2 04-16 04-23", "2/1 04-30 05-07"]
    expect reply.int_at("revision") == 2 and reply.text_at("approved.by") == "engineer"
    if each(false, true) {
      kill()
      start([])
    }

    dates: List<Text> = ["1/3 04-02", "1/1 04-09", "1/2 04-23", "2/1 05-07"]
    package = team.mason.get("/packages/{id}")
    expect team.weeks(id) == dates and package.text_at("accepted.3.approved.by") == "engineer"
    expect not package.json_at("accepted.0").contains("postponed")
    expect package.text_at("accepted.1.postponed.from") == "2035-04-02"
    expect package.is_time_near("accepted.1.postponed.at", 0s)

    sheets = team.mason.get("/packages/{id}/stage-sheets")
    expect stages_on(sheets)
      == [(1, "2035-04-02"), (2, "2035-04-09"), (3, "2035-04-23"), (4, "2035-05-07")]
    expect sheets.text_at("stages.1.stones.0.stone") == "pier/1/1"
    expect sheets.text_at("stages.1.stones.0.cured_on") == "2035-04-23"

    list = team.mason.get("/packages/{id}/cutting-list")
    expect dates == List.filled_by(list.int_at("stones.size"), i => {
      in_short(["stone", "needed_by"].map(field => list.text_at("stones.{i}.{field}")))
    })

    expect team.mason.get("/packages/{id}/cutting-list.csv").body.lines()[1..] == [
      "pier/1/3,600,300,400,false,2035-04-02",
      "pier/1/1,600,300,400,false,2035-04-09",
      "pier/1/2,600,300,400,false,2035-04-23",
      "pier/2/1,900,300,400,true,2035-05-07",
    ]

    relief = Team { ..team, engineer: hire("eve", :engineer) }
    expect moved(relief.postpone(id, ["pier/2/1"], "2035-05-14", 2)) == ["2/1 05-07 05-14"]
    again = team.mason.get("/packages/{id}")
    expect again.text_at("accepted.3.postponed.from") == "2035-04-30"
    expect [2, 3].map(i => again.text_at("accepted.{i}.postponed.by")) == ["engineer", "eve"]
  })
}

test "stages are numbered by the new weeks, and by those of withdrawn stones" {
  with_server(() => {
    team = new_team(wall: low_pier())
    id = team.book(the_four())
    expect team.close([("2035-04-23", "2035-04-29")]).status() == 200
    expect moved(team.postpone(id, ["pier/1/1"], "2035-04-09", preview: true))
      == ["1/1 04-02 04-09", "1/2 04-16 04-30", "2/1 04-30 05-14"]

    expect team.withdraw(id, "pier/1/2").status() == 200
    expect moved(team.postpone(id, ["pier/1/1"], "2035-04-09", 2)) == ["1/1 04-02 04-09"]
    expect stages_on(team.mason.get("/packages/{id}/stage-sheets"))
      == [(1, "2035-04-02"), (2, "2035-04-09"), (4, "2035-04-30")]
  })
}

test "a postponement's refusals come in order, and save nothing" {
  with_server(() => {
    var team = new_team(wall: low_pier())
    (id, draft) = (team.book(the_four()), team.upload([entry(2, 2)]))
    expect refusal(team.postpone(id, ["pier/1/2"], "2035-04-10")) == "not_later 1/2"
    set_clock("2035-04-09T12:00:00Z")
    team = signed_in_team()

    for (marks, expected) in [
      ("pier/2/1 pier/1/2", "not_later 2/1"),
      ("pier/1/2 pier/1/3 pier/1/1", "stage_ended 1/3"),
      ("pier/1/2 pier/2/2", "not_in_plan 2/2"),
      ("pier/1/1 keystone pier/2/2", "not_in_plan keystone"),
    ] {
      expect refusal(team.postpone(id, marks.words().list(), "2035-04-10")) == expected
    }

    for (reply, status, problem) in [
      (team.postpone(id, ["pier/2/2"], "2035-04-10", 2), 409, "changed"),
      (team.postpone(draft, ["pier/1/1"], "2035-04-10", 2), 409, "not_approved"),
      (team.postpone(id, ["pier/1/2"], "2035-04-08"), 400, "start_passed"),
      (team.postpone(id, ["pier/1/2"], "9999-12-31"), 400, "too_late"),
      (team.postpone(id, ["pier/1/2"], "{weeks.monday(400_000)}"), 400, "too_late"),
    ] {
      expect reply.status() == status and reply.text_at("error") == problem
    }

    expect Team { ..team, engineer: team.surveyor }.postpone(id, ["pier/1/2"], "2035-04-23")
        .status()
      == 403
    expect team.postpone("missing", ["pier/1/2"], "2035-04-23").status() == 404
    for count in [0, 2_001] {
      expect team.postpone(id, List.filled(count, "pier/2/1"), "2035-05-07").status() == 400
    }

    expect moved(team.postpone(id, List.filled(2_000, "pier/2/1"), "2035-05-07"))
      == ["2/1 04-30 05-07"]
  })
}

test "a stone can be postponed until the Sunday of its stage is over" {
  with_server(() => {
    id = new_team(wall: low_pier()).book(the_four())
    set_clock("2035-04-08T23:50:00Z")
    team = signed_in_team()

    if each(true, false) {
      set_clock("2035-04-08T23:59:00Z")
      expect team.postpone(id, ["pier/1/1"], "2035-04-09").status() == 200
    } else {
      set_clock("2035-04-09T00:00:00Z")
      expect refusal(team.postpone(id, ["pier/1/1"], "2035-04-09")) == "stage_ended 1/1"
    }
  })
}

test "a postponed stone goes around other packages, and new work goes by its new date" {
  with_server(() => {
    team = new_team(wall: low_pier())
    (first, second) = (team.book([entry(1, 1)]), team.book([entry(1, 2)]))
    before = team.mason.get("/packages/{second}").body
    expect moved(team.postpone(first, ["pier/1/1"], "2035-04-09")) == ["1/1 04-02 04-30"]
    expect team.mason.get("/packages/{second}").body == before
    expect team.weeks(team.upload([entry(2, 1)])) == ["2/1 05-14"]

    expect team.close([("2035-04-02", "2035-04-02")]).status() == 200
    expect refusal(team.close([("2035-04-30", "2035-04-30")])) == "week_booked 1/1"
  })
}

test "postponed stones keep their curing time, under today's other limits" {
  with_server(() => {
    team = new_team(wall: low_pier())
    (id, marks) = (team.book([entry(1, 1), entry(1, 3)]), ["pier/1/3", "pier/1/1"])
    team.set_limits(Limits { clearance_mm: 0, max_out_per_wall: 1, curing_days: 28 })
    expect moved(team.postpone(id, marks, "2035-04-09", preview: true))
      == ["1/1 04-02 04-09", "1/3 04-02 04-16"]

    team.set_limits(Limits { clearance_mm: 900, max_out_per_wall: 4, curing_days: 28 })
    expect moved(team.postpone(id, marks, "2035-04-09")) == ["1/1 04-02 04-09", "1/3 04-02 04-23"]
    expect team.mason.get("/packages/{id}/stage-sheets").text_at("stages.0.stones.0.cured_on")
      == "2035-04-23"
  })
}

test "a later stone that's far from the named one moves if its stage is over a lowered limit" {
  with_server(() => {
    team = new_team(wall: wall_of([List.filled(6, 600)]))
    id = team.book([1, 2, 5, 6].map(position => entry(1, position)))
    expect team.weeks(id) == ["1/1 04-02", "1/5 04-02", "1/2 04-16", "1/6 04-16"]

    team.set_limits(Limits { ..usual_limits, max_out_per_wall: 1 })
    expect moved(team.postpone(id, ["pier/1/1"], "2035-06-04"))
      == ["1/1 04-02 06-04", "1/6 04-16 04-23"]
  })
}

test "a stone can't move past another package's stone that waited for it" {
  with_server(() => {
    team = new_team(wall: low_pier())
    (lower, upper) = (team.book([entry(1, 1)]), team.book([entry(2, 1)]))
    before = team.mason.get("/packages/{lower}").body
    reply = team.postpone(lower, ["pier/1/1"], "2035-04-09", preview: each(false, true))
    expect refusal(reply) == "carries_approved_work 2/1" and reply.text_at("package") == upper
    expect team.mason.get("/packages/{lower}").body == before

    expect moved(team.postpone(upper, ["pier/2/1"], "2035-04-23")) == ["2/1 04-16 04-23"]
    expect moved(team.postpone(lower, ["pier/1/1"], "2035-04-09")) == ["1/1 04-02 04-09"]
  })
}

test "a stone that isn't named can carry approved work too, and the first upper stone is given" {
  with_server(() => {
    team = new_team(wall: low_pier())
    lower = team.book([entry(1, 3), entry(1, 2)])
    _ = team.book([entry(2, 1)], "2035-05-14")
    sooner = team.book([entry(2, 2)])
    for start in ["2035-04-09", "2035-06-04"] {
      reply = team.postpone(lower, ["pier/1/3"], start)
      expect refusal(reply) == "carries_approved_work 2/2" and reply.text_at("package") == sooner
    }
  })
}

test "a stone that didn't wait for the one under it is in nobody's way, but waits once it's moved" {
  with_server(() => {
    team = new_team(wall: low_pier())
    (upper, lower) = (team.book([entry(2, 1)]), team.book([entry(1, 1)]))
    expect moved(team.postpone(lower, ["pier/1/1"], "2035-05-07")) == ["1/1 04-16 05-07"]
    expect moved(team.postpone(upper, ["pier/2/1"], "2035-04-09")) == ["2/1 04-02 05-21"]
  })
}

test "a stone that a later package has taken can't be moved, even if the clock is set back" {
  with_server(() => {
    id = new_team().book([entry(1, 1)])
    set_clock("2035-04-16T12:00:00Z")
    _ = signed_in_team().book([entry(1, 1)], "2035-04-16")
    set_clock("2035-04-03T12:00:00Z")
    expect refusal(signed_in_team().postpone(id, ["pier/1/1"], "2035-05-07")) == "stage_ended 1/1"
  })
}

test "of a postponement and a rival change at the same time, only one goes through" {
  with_server(() => {
    team = new_team(wall: low_pier())
    id = team.book([entry(1, 1)])
    (upper, rival) = (team.upload([entry(2, 1)]), each(0..3))
    replies = simulate(only: [], () => tasks.map_index(2, i => match (i, rival) {
      (0, _) => team.postpone(id, ["pier/1/1"], "2035-04-09")
      (_, 0) => team.postpone(id, ["pier/1/1"], "2035-04-16")
      (_, 1) => team.withdraw(id, "pier/1/1")
      else => team.approve(upper)
    }))

    expect replies.map(reply => reply.status()).sorted() == [200, 409]
  })
}

test "a stone is never postponed to a week that's closed at the same time" {
  with_server(() => {
    team = new_team()
    id = team.book([entry(1, 1)])
    replies = simulate(only: [], () => tasks.map_index(2, i => {
      if i == 0 {
        team.postpone(id, ["pier/1/1"], "2035-04-09")
      } else {
        team.close([("2035-04-09", "2035-04-09")])
      }
    }))

    is_closed = replies[1].status() == 200
    expect moved(replies[0]) == [if is_closed { "1/1 04-02 04-16" } else { "1/1 04-02 04-09" }]
  })
}

test "a preview doesn't use up an idempotency key, and a postponement under one is made once" {
  with_server(() => {
    var team = new_team()
    id = team.book([entry(1, 1)])
    team.engineer = team.engineer.with_header("idempotency-key", "rain")
    for preview in [true, false, false] {
      reply = team.postpone(id, ["pier/1/1"], "2035-04-09", 1, preview)
      expect moved(reply) == ["1/1 04-02 04-09"]
      expect reply.int_at("revision") == if preview { 1 } else { 2 }
    }
  })
}

const to_june = `{"revision":1,"stones":["pier/1/1"],"start":"2035-06-04"}`

test "a preview that's asked for in the URL is refused, and moves nothing" {
  with_server(() => {
    team = new_team(wall: three_courses())
    id = team.book([entry(1, 1)])
    for query in ["preview=true", "preveiw=true"] {
      expect team.engineer.post("/packages/{id}/postponement?{query}", to_june).status() == 400
    }

    expect moved(team.postpone(id, ["pier/1/1"], "2035-06-04", preview: true))
      == ["1/1 04-02 06-04"]
    expect team.mason.get("/packages/{id}").int_at("revision") == 1
    expect team.weeks(id) == ["1/1 04-02"]
  })
}

test "a postponement's query is refused before its caller's role is" {
  with_server(() => {
    team = new_team(wall: low_pier())
    path = "/packages/{team.book([entry(1, 1)])}/postponement"
    expect team.surveyor.post("{path}?x=1", to_june).status() == 400
    expect team.surveyor.post(path, to_june).status() == 403
  })
}

type Name = preview | misspelled | start | other(Text)
type Value = yes | no | quoted | null | other(Text)
data Field { name: Name, value: Value? }
type Fields = List<Field> where it.size <= 2

fn Name.word(self) -> Text {
  match self {
    :preview => "preview"
    :misspelled => "Preview"
    :start => "start"
    :other(text) => "x{text}"
  }
}

fn Value.as_json(self) -> Text {
  match self {
    :yes => "true"
    :no => "false"
    :quoted => `"true"`
    :null => "null"
    :other(text) => json.quote(text)
  }
}

fn Field.in_query(self) -> Text {
  name = @name.word().percent_encode()
  if @value is some(value) { "{name}={value.as_json().percent_encode()}" } else { name }
}

fn Field.in_body(self) -> Text { "{json.quote(@name.word())}:{@value?.as_json() else ""}," }

test "whatever else a postponement says, and wherever, stones move only if that's plainly meant" (
  query: Fields,
  extras: Fields,
) {
  set_time_limit(5m)
  with_server(() => {
    team = new_team()
    id = team.book([entry(1, 1)])
    before = team.mason.get("/packages/{id}").body
    reply = team.engineer.post(
      "/packages/{id}/postponement?{query.map(field => field.in_query()).join("&")}",
      "\{{extras.map(field => field.in_body()).join("")}{to_june[1..]}",
    )

    is_preview = query.is_empty() and extras == [Field { name: :preview, value: :yes }]
    is_meant =
      query.is_empty() and (extras.is_empty() or extras == [Field { name: :preview, value: :no }])
    expect reply.status() == if is_preview or is_meant { 200 } else { 400 }
    expect (team.mason.get("/packages/{id}").body != before) == is_meant
  })
}
