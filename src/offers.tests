import server/scenarios
import ./scenes { field, hired, logged_in, ordinary, refusal, rows, with_cafe, with_server }

with scenarios

const overnight = `{"type":"special","tier":"gaming","opens":"22:00","closes":"06:00"}`

fn offer(price: Str, gives: Str) -> Text {
  "\{\"name\":\"Promo\",\"price\":{price},\"gives\":{gives}}"
}

test "the owner writes the price list, and attendants read it" {
  with_server(() => {
    owner = logged_in("owner")
    jun = hired(owner, "jun")
    expect jun.post("/offers", offer("100", overnight)).status() == 403
    id = owner.post("/offers", offer("99.50", overnight)).text_at("id")

    listed = jun.get("/offers")
    expect listed.json_at("offers.0.price") == "99.50"
    expect listed.text_at("offers.0.gives.opens") == "22:00:00"

    expect jun.delete("/offers/{id}").status() == 403
    expect owner.delete("/offers/{id}").status() == 204
    expect jun.get("/offers").int_at("offers.size") == 0
  })
}

test "an offer needs a price, some minutes, and times on whole minutes" {
  with_server(() => {
    owner = logged_in("owner")
    expect owner.post("/offers", offer("0", overnight)).status() == 400
    expect owner.post("/offers", offer("20", `{"type":"ordinary","minutes":0}`)).status() == 400
    expect owner.post("/offers", offer("20", overnight.replace("22:00", "22:00:30"))).status()
      == 400
  })
}

test "withdrawing an offer makes room on a full price list, and what it sold stays good" {
  with_cafe(cafe => {
    listed = List.filled_by(500, _ => cafe.offer(ordinary(60)))
    another = offer("100", overnight)
    expect refusal(cafe.owner.post("/offers", another)) == "409 too_many_offers"

    (ana, hour) = (cafe.customer("Ana"), field("offer", listed[0]))
    expect cafe.jun.post("/customers/{ana}/purchases", hour).status() == 201
    expect cafe.owner.delete("/offers/{listed[0]}").status() == 204
    expect cafe.owner.post("/offers", another).status() == 201
    expect cafe.jun.post("/customers/{ana}/purchases", hour).status() == 404
    expect rows(cafe.show(ana), "packages", ["minutes_left"]) == ["60"]
  })
}
