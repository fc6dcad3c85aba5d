import server/scenarios { anonymous, power_loss, start, stored_rows }
import ./scenes { logged_in, with_server }

with scenarios

test "a customer is registered by someone who has logged in, and outlasts a power cut" {
  with_server(() => {
    owner = logged_in("owner")
    expect anonymous().post("/customers", `{"name":"Ana"}`).status() == 401
    expect owner.post("/customers", `{"name":" "}`).status() == 400
    expect owner.post("/customers", `{"name":"Ana"}`).text_at("name") == "Ana"

    power_loss()
    start([])
    expect stored_rows("customers").size == 1
  })
}

test "customers are found by the start of their name, a page at a time" {
  with_server(() => {
    owner = logged_in("owner")
    for name in ["Ben", "andres", "Ana"] {
      _ = owner.post("/customers", json.object().put("name", name).finish())
    }

    first = owner.get("/customers?name=AN&limit=1")
    expect first.text_at("customers.0.name") == "Ana"
    second = owner.get("/customers?name=AN&cursor={first.text_at("next")}")
    expect second.int_at("customers.size") == 1 and second.text_at("customers.0.name") == "andres"
    expect owner.get("/customers/nobody").status() == 404
  })
}
