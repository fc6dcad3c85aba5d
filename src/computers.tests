import server/scenarios { as_user }
import ./scenes { with_cafe }

with scenarios

test "the owner lists the computers, and gaming ones take more of ordinary hours" {
  with_cafe(cafe => {
    expect cafe.jun.put("/computers/pc-1", `{"tier":"standard"}`).status() == 403
    expect cafe.owner.put("/computers/pc-1", `{"tier":"standard"}`).int_at("rate") == 60
    expect cafe.owner.put("/computers/rig-1", `{"tier":"gaming"}`).int_at("rate") == 90
    expect cafe.owner.put("/computers/rig-1", `{"tier":"gaming","rate":120}`).int_at("rate") == 120
    expect cafe.owner.put("/computers/rig-1", `{"tier":"gaming","rate":0}`).status() == 400

    expect cafe.owner.delete("/computers/pc-1").status() == 204
    floor = cafe.jun.get("/computers")
    expect floor.int_at("computers.size") == 1 and floor.text_at("computers.0.name") == "rig-1"
  })
}

test "only the owner issues a computer's key, and it can't do the staff's work" {
  with_cafe(cafe => {
    _ = cafe.owner.put("/computers/pc-1", `{"tier":"standard"}`)
    expect cafe.jun.post("/computers/pc-1/key", "").status() == 403
    expect cafe.owner.post("/computers/pc-2/key", "").status() == 404
    key = cafe.owner.post("/computers/pc-1/key", "").text_at("key")
    expect as_user("pc-1").with_header("authorization", "Bearer {key}").get("/customers").status()
      == 401
  })
}

test "a cafe with 250 computers can reprice one, but can't add another" {
  with_cafe(cafe => {
    for at in 0..250 { cafe.set_up("pc-{at}") }
    cafe.set_up("pc-0", "gaming")
    expect cafe.owner.put("/computers/extra", `{"tier":"standard"}`).text_at("error")
      == "too_many_computers"
  })
}
