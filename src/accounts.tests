import server/scenarios
import ./scenes { hire, signed_in, new_person, try_login, with_server }

with scenarios

test "only the admin adds people, and can't add an admin" {
  with_server(() => {
    (admin, engineer) = (signed_in("admin"), hire("eve", :engineer))
    expect engineer.post("/people", new_person("ed", :engineer)).status() == 403
    expect admin.post("/people", new_person("ed", :admin)).status() == 400
    expect admin.post("/people", new_person("eve", :mason)).status() == 409

    people = admin.get("/people")
    expect people.int_at("people.size") == 2 and people.text_at("people.1.role") == "engineer"
  })
}

test "a person who is disabled is signed out, and can't log in" {
  with_server(() => {
    (admin, engineer) = (signed_in("admin"), hire("eve", :engineer))
    id = admin.get("/people").text_at("people.1.id")
    expect admin.delete("/people/{id}").status() == 204
    expect engineer.get("/walls").status() == 401
    expect try_login("eve", "eve password").status() == 403
  })
}

test "a person can replace the password that the admin gave them" {
  with_server(() => {
    change = `{"old_password":"eve password","new_password":"known only to eve"}`
    expect hire("eve", :engineer).put("/me/password", change).status() == 200
    expect try_login("eve", "eve password").status() == 401
    expect try_login("eve", "known only to eve").status() == 200
  })
}
