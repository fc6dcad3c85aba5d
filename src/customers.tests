import server/scenarios { anonymous, power_loss, start, stored_rows }
import ./scenes { logged_in, with_server }

with scenarios

test "a customer is registered by someone who has logged in, and outlasts a power cut" {
  with_server(() => {
    owner = logged_in("owner")
    expect anonymous().post("/customers", `{"name":"Ana"}`).status() == 401
    expect owner.post("/customers", `{"name":" "}`).status() == 400
    expect owner.post("/customers", `{"name":"Ana"}`).text_at("name") == "Ana"

    power_loss()
    start([])
    expect stored_rows("customers").size == 1
  })
}
