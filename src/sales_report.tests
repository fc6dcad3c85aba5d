import server/scenarios { move_clock, power_loss, start }
import ./scenes {
  field, give_minutes, hand_over, hand_over_for, hired, open_in, ordinary, parts, rows, skip_to,
  totals_in, void, with_cafe,
}

with scenarios

test "a shift runs through midnight, a clock that's set back, a restart and a dismissal" {
  with_cafe(cafe => {
    (ana, mia, jun) = (cafe.customer("Ana"), hired(cafe.owner, "mia"), cafe.staff_id("jun"))
    midnight = 7 * 60
    for second in [-1, 0] {
      skip_to(midnight, second)
      _ = cafe.sell(ana, ordinary(60))
    }

    for day in [1, 2] {
      expect totals_in(cafe.sales_on(day)) == ["jun 20.00 0.00 0.00 0.00"]
    }

    skip_to(midnight + 5)
    expect hand_over(cafe.jun, "40").json_at("expected") == "40.00"

    skip_to(midnight + 2)
    _ = cafe.sell(ana, ordinary(60))
    power_loss()
    start([])
    expect cafe.owner.delete("/staff/{jun}").status() == 204
    expect open_in(cafe.sales_on(1)) == ["jun 20.00"]

    expect hand_over_for(mia, jun, "20").status() == 403
    for counted in ["-1", "0.001"] {
      expect hand_over_for(cafe.owner, jun, counted).status() == 400
    }

    last = hand_over_for(cafe.owner, jun, "20")
    expect parts(last, ["expected", "difference", "attendant.name", "by.name"])
      == "20.00 0.00 jun owner"

    report = cafe.sales_on(2)
    expect open_in(report).is_empty() and totals_in(report) == ["jun 40.00 0.00 60.00 0.00"]
    expect rows(report, "lines", ["what"]) == ["sale", "sale", "handover", "handover"]
    expect report.json_at("lines.2") == last.body
  })
}

test "a sale's line has the offer and the price as sold, and only the owner sees it" {
  with_cafe(cafe => {
    (ana, hour) = (cafe.customer("Ana"), cafe.offer(ordinary(60)))
    sale = cafe.jun.post("/customers/{ana}/purchases", field("offer", hour)).text_at("sale")
    _ = give_minutes(cafe.jun, ana, 5)
    expect cafe.owner.delete("/offers/{hour}").status() == 204

    shown = [
      "what", "sale", "customer.id", "customer.name", "offer", "price", "attendant.name", "by.name",
    ]
    expect rows(cafe.sales_on(1), "lines", shown) == ["sale {sale} {ana} Ana Promo 20.00 jun jun"]
    expect cafe.jun.get("/reports/sales?from=2027-03-01&through=2027-03-01").status() == 403
    expect cafe.owner.get("/reports/sales?from=2027-03-02&through=2027-03-01").status() == 400
  })
}

test "every page has the totals and the open cash, by name whatever its case" {
  with_cafe(cafe => {
    (ana, hour) = (cafe.customer("Ana"), cafe.offer(ordinary(60)))
    for seller in [hired(cafe.owner, "Zed"), cafe.jun, hired(cafe.owner, "abe")] {
      _ = seller.post("/customers/{ana}/purchases", field("offer", hour))
    }

    first = cafe.sales_on(1, "&limit=2")
    second = cafe.sales_on(1, "&limit=2&cursor={first.text_at("next")}")
    expect rows(second, "lines", ["by.name"]) == ["abe"] and not second.contains(`"next"`)
    for page in [first, second] {
      expect open_in(page) == ["abe 20.00", "jun 20.00", "Zed 20.00"]
      expect totals_in(page) == open_in(page).map(cash => "{cash} 0.00 0.00 0.00")
    }

    // A cursor that's made up gets the first page, and one from another day can't widen the period.
    expect cafe.sales_on(1, "&limit=2&cursor={each("nonsense", "5b5d")}").body == first.body
    move_clock(24h)
    _ = hand_over(cafe.jun, "20")
    expect rows(cafe.sales_on(2, "&cursor={first.text_at("next")}"), "lines", ["what"])
      == ["handover"]
  })
}

test "lines of the same moment are each on one page" {
  with_cafe(cafe => {
    customers = ["Ana", "Ben"].map(name => cafe.customer(name))

    // The store's time stands still through a small step back.
    move_clock(-30s)
    for customer in customers {
      _ = void(cafe.jun, cafe.sell(customer, ordinary(60)).sale)
      _ = hand_over(cafe.jun, if customer == customers[0] { "1" } else { "2" })
    }

    whole = cafe.sales_on(1)
    expect Set.of(rows(whole, "lines", ["at"])).size == 1
    var page = cafe.sales_on(1, "&limit=1")
    for at in 0..6 {
      expect page.json_at("lines.0") == whole.json_at("lines.{at}")
      if at < 5 {
        page = cafe.sales_on(1, "&limit=1&cursor={page.text_at("next")}")
      }
    }

    expect not page.contains(`"next"`)
  })
}
