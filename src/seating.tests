import tasks
import server/scenarios
import ./scenes { with_cafe }

with scenarios

test "a move frees the old computer, and a paused customer stays paused" {
  with_cafe(cafe => {
    ana = cafe.customer("Ana")
    for name in ["pc-1", "pc-2"] { cafe.set_up(name) }
    expect cafe.pause(ana).text_at("error") == "not_seated"
    expect cafe.seat(ana, "pc-3").status() == 404
    for _ in 0..2 {
      expect cafe.seat(ana, "pc-1").text_at("customer.name") == "Ana"
    }

    expect cafe.pause(ana).text_at("status") == "paused"
    expect cafe.seat(ana, "pc-2").text_at("status") == "paused"
    expect cafe.jun.get("/computers").text_at("computers.0.status") == "vacant"
    expect cafe.resume(ana).text_at("status") != "paused"

    expect cafe.unseat(ana).status() == 204
    expect cafe.jun.get("/computers").text_at("computers.1.status") == "vacant"
  })
}

test "a computer isn't repriced or removed under a customer" {
  with_cafe(cafe => {
    cafe.set_up("pc-1")
    _ = cafe.seat(cafe.customer("Ana"), "pc-1")
    expect cafe.owner.put("/computers/pc-1", `{"tier":"gaming"}`).text_at("error") == "occupied"
    expect cafe.owner.delete("/computers/pc-1").text_at("error") == "occupied"
  })
}

test "when two customers are sent to one computer at once, only one gets it" {
  with_cafe(cafe => {
    cafe.set_up("pc-1")
    both = [cafe.customer("Ana"), cafe.customer("Ben")]
    statuses =
      simulate(only: [], () => tasks.map_index(2, at => cafe.seat(both[at], "pc-1").status()))
    expect statuses.has(200) and statuses.has(409)
  })
}
