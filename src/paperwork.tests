import server/scenarios
import ./samples { arch, entry, low_pier }
import ./scenes { new_team, put_wall, refusal, with_server }
import ./survey { Entry }

with scenarios

test "there is no paperwork until the package is approved" {
  with_server(() => {
    team = new_team()
    id = team.upload([entry(1, 1)])
    for paper in ["cutting-list", "cutting-list.csv", "stage-sheets"] {
      expect refusal(team.mason.get("/packages/{id}/{paper}")) == "not_approved"
    }
  })
}

test "the cutting list has each accepted stone once, in the order that they're needed" {
  with_server(() => {
    team = new_team()
    id = team.upload([entry(2, 1), entry(1, 1), entry(2, 1), entry(7, 7), entry(2, 4), entry(3, 3)])
    expect team.decline(id, "pier/3/3").status() == 200
    expect team.approve(id, revision: 2).status() == 200

    expect team.mason.get("/packages/{id}/cutting-list.csv").body.trim_prefix("\u{feff}").lines()
      == [
        "stone,length_mm,height_mm,depth_mm,structural,needed_by",
        "pier/1/1,600,300,400,false,2035-04-02",
        "pier/2/4,900,300,400,false,2035-04-02",
        "pier/2/1,300,300,400,false,2035-04-16",
      ]

    list = team.mason.get("/packages/{id}/cutting-list")
    expect list.int_at("stones.size") == 3 and list.text_at("stones.2.stone") == "pier/2/1"
  })
}

test "a mark that a spreadsheet would misread has an apostrophe in the CSV, but not in the JSON" {
  with_server(() => {
    team = new_team()
    expect put_wall(team.caretaker, low_pier(), name: "3").status() == 201
    id = team.book([Entry { wall: "3", course: 1, position: 1 }])
    csv_text = team.mason.get("/packages/{id}/cutting-list.csv").body
    expect csv_text.lines()[1..] == [`"'3/1/1","600","300","400","false","2035-04-02"`]
    expect team.mason.get("/packages/{id}/cutting-list").text_at("stones.0.stone") == "3/1/1"
  })
}

test "a stage sheet says what comes out, what it carries and when it has cured" {
  with_server(() => {
    team = new_team()
    id = team.book([Entry { ..entry(2, 1), note: "spalled" }, entry(1, 1), entry(2, 4)])

    papers = team.mason.get("/packages/{id}/stage-sheets")
    expect papers.int_at("stages.size") == 2 and papers.int_at("stages.0.stones.size") == 2
    expect papers.json_at("stages.1")
      == `{"stage":2,"first_day":"2035-04-16","last_day":"2035-04-22",`
        + `"stones":[{"stone":"pier/2/1","length_mm":300,"height_mm":300,"depth_mm":400,`
        + `"structural":false,"from_left_mm":0,"from_bottom_mm":310,"contacts":{`
        + `"touches":["pier/1/1","pier/2/2","pier/3/1"],"rests_on":["pier/1/1"],"carries":["pier/3/1"]},`
        + `"notes":["spalled"],"cured_on":"2035-04-30"}]}`
  })
}

test "in a wall of uneven courses, touching stones are staged apart and cut to their own sizes" {
  with_server(() => {
    team = new_team()
    expect put_wall(team.caretaker, arch(), name: "arch").status() == 201
    id = team.book([3, 2, 1].map(course => Entry { wall: "arch", course, position: 2 }))
    expect team.mason.get("/packages/{id}/cutting-list.csv").body.lines()[1..] == [
      "arch/1/2,600,450,400,false,2035-04-02",
      "arch/2/2,650,50,275,false,2035-04-16",
      "arch/3/2,1000,320,400,false,2035-04-30",
    ]
  })
}
