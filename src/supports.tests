// A stone that rests on one in another package.
import server/scenarios
import ./samples { entry, low_pier }
import ./scenes { new_team, with_server }

with scenarios

test "a stone waits for an approved stone that it rests on, and for no other" {
  with_server(() => {
    team = new_team(wall: low_pier())
    expect team.approve(team.upload([entry(1, 1)], "2035-05-07")).status() == 200
    expect team.first_week(team.upload([entry(2, 1)])) == "2035-05-21"
    expect team.first_week(team.upload([entry(2, 2)])) == "2035-04-02"
  })
}

test "a draft has to be replanned once a stone under it is approved for later" {
  with_server(() => {
    team = new_team(wall: low_pier())
    upper = team.upload([entry(2, 1)])
    expect team.first_week(upper) == "2035-04-02"
    lower = team.upload([entry(1, 1)], "2035-05-07")
    expect team.approve(lower).status() == 200

    reply = team.approve(upper)
    expect reply.status() == 409 and reply.text_at("error") == "clash"
    expect reply.text_at("stone") == "pier/2/1"
    expect team.replan(upper).status() == 200
    expect team.first_week(upper) == "2035-05-21"

    expect team.withdraw(lower, "pier/1/1").status() == 200
    expect team.replan(upper).status() == 200
    expect team.first_week(upper) == "2035-04-02"
  })
}

test "a stone under approved work can still go after it" {
  with_server(() => {
    team = new_team(wall: low_pier())
    upper = team.upload([entry(2, 1)])
    expect team.approve(upper).status() == 200

    lower = team.upload([entry(1, 1)])
    expect team.approve(lower).status() == 200
    expect team.first_week(upper) == "2035-04-02" and team.first_week(lower) == "2035-04-16"
  })
}
