import server/scenarios
import ./scenes { hire, with_server }

with scenarios

test "there are no limits until the engineer sets all three" {
  with_server(() => {
    engineer = hire("eve", :engineer)
    expect engineer.put("/limits", `{"clearance_mm":0,"max_out_per_wall":4}`).status() == 400
    expect engineer.get("/limits").status() == 404

    wanted = `{"clearance_mm":0,"max_out_per_wall":4,"curing_days":7}`
    expect engineer.put("/limits", wanted).status() == 200
    expect hire("mo", :mason).get("/limits").body == wanted
  })
}
