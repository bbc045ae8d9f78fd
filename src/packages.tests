import server/scenarios
import ./samples { entry, pier }
import ./scenes { hire, new_team, survey_of, with_server }
import ./survey { Entry }

with scenarios

test "a survey is merged, checked and staged" {
  with_server(() => {
    team = new_team()
    cracked = Entry { ..entry(1, 2), note: "cracked" }
    id = team.upload([entry(1, 2), entry(1, 1), entry(9, 1), cracked, entry(3, 2)])
    package = team.mason.get("/packages/{id}")
    expect package.text_at("uploaded.by") == "surveyor" and package.int_at("accepted_stones") == 3
    expect package.json_at("accepted.0")
      == `{"stone":"pier/1/2","entries":[1,4],"notes":["cracked"],"week_of":"2027-03-08","structural":false}`
    expect package.text_at("accepted.2.stone") == "pier/1/1"
    expect package.text_at("accepted.2.week_of") == "2027-03-22"
    expect package.json_at("refused")
      == `[{"stone":"pier/9/1","entries":[3],"notes":[],"reason":"unknown_stone"}]`
  })
}

test "packages are listed in pages, newest first" {
  with_server(() => {
    team = new_team()
    (older, newer) = (team.upload([entry(1, 1)]), team.upload([entry(1, 2)]))
    first = team.mason.get("/packages?limit=1")
    expect first.text_at("packages.0.id") == newer
    expect team.mason.get("/packages?from={first.text_at("next")}").text_at("packages.0.id")
      == older
  })
}

test "a survey needs stones, a start that is still to come, and the engineer's limits" {
  with_server(() => {
    surveyor = hire("sue", :surveyor)
    expect surveyor.post("/packages", survey_of([])).text_at("field") == "stones"
    for (start, problem) in [
      ("2027-02-28", "start_passed"),
      ("9999-12-31", "too_late"),
      ("2027-03-01", "no_limits"),
    ] {
      expect surveyor.post("/packages", survey_of([entry(1, 1)], start)).text_at("error") == problem
    }
  })
}
