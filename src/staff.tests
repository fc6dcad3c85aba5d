import server/scenarios { anonymous }
import ./scenes { hired, logged_in, with_server }

with scenarios

test "only the owner hires, and a dismissed attendant is shut out" {
  with_server(() => {
    owner = logged_in("owner")
    jun = hired(owner, "jun")
    expect jun.post("/staff", `{"name":"pal","password":"pal password"}`).status() == 403
    expect jun.post("/customers", `{"name":"Ana"}`).status() == 201

    everyone = owner.get("/staff")
    expect everyone.int_at("staff.size") == 2
    for at in 0..2 {
      status = owner.delete("/staff/{everyone.text_at("staff.{at}.id")}").status()
      expect status == if everyone.text_at("staff.{at}.name") == "jun" { 204 } else { 409 }
    }

    expect jun.post("/customers", `{"name":"Ben"}`).status() == 401
    expect anonymous().post("/login", `{"name":"jun","password":"jun password"}`).status() == 403
  })
}

test "an attendant can choose a password that the owner doesn't know" {
  with_server(() => {
    jun = hired(logged_in("owner"), "jun")
    change = `{"old_password":"jun password","new_password":"only jun knows"}`
    expect jun.put("/password", change).status() == 200
    expect anonymous().post("/login", `{"name":"jun","password":"jun password"}`).status() == 401
    expect anonymous().post("/login", `{"name":"jun","password":"only jun knows"}`).status() == 200
  })
}
