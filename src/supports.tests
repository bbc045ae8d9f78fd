// A stone that rests on one in another package.
import server/scenarios
import ./samples { entry, low_pier }
import ./scenes { new_team, refusal, with_server }

with scenarios

test "a stone waits for an approved stone that it rests on, and for no other" {
  with_server(() => {
    team = new_team(wall: low_pier())
    _ = team.book([entry(1, 1)], "2035-05-07")
    expect team.first_week(team.upload([entry(2, 1)])) == "2035-05-21"
    expect team.first_week(team.upload([entry(2, 2)])) == "2035-04-02"
  })
}

test "a draft has to be replanned once a stone under it is approved for later" {
  with_server(() => {
    team = new_team(wall: low_pier())
    upper = team.upload([entry(2, 1)])
    expect team.first_week(upper) == "2035-04-02"
    lower = team.book([entry(1, 1)], "2035-05-07")

    expect refusal(team.approve(upper)) == "clash 2/1"
    expect team.replan(upper).status() == 200
    expect team.first_week(upper) == "2035-05-21"

    expect team.withdraw(lower, "pier/1/1").status() == 200
    expect team.replan(upper).status() == 200
    expect team.first_week(upper) == "2035-04-02"
  })
}

test "a stone under approved work can still go after it" {
  with_server(() => {
    team = new_team(wall: low_pier())
    upper = team.book([entry(2, 1)])

    lower = team.book([entry(1, 1)])
    expect team.first_week(upper) == "2035-04-02" and team.first_week(lower) == "2035-04-16"
  })
}
