import server/scenarios { move_clock }
import ./sales
import ./scenes {
  field, give_minutes, group, hand_over, hired, open_in, ordinary, parts, play_to, refusal, rows,
  seconds_in, skip_to, special, time_at, totals_in, void, with_cafe,
}
import ./state { Customer, GroupTerms, Offer, Terms }

with scenarios

test "a void takes back a top-up's time, once, and only if that much is left" {
  with_cafe(cafe => {
    var pcs = [cafe.pc("pc-1")]
    ana = cafe.customer("Ana")
    first = cafe.sell(ana, ordinary(60)).sale
    _ = cafe.seat(ana, "pc-1")
    play_to(edit pcs, 2, 10)
    second = cafe.sell(ana, ordinary(60)).sale
    play_to(edit pcs, 3, 10)
    expect cafe.show(ana).text_at("computer.locks_at") == time_at(121)
    expect void(cafe.jun, second).status() == 201
    expect refusal(void(cafe.jun, second)) == "409 already_voided"
    expect refusal(void(cafe.jun, first)) == "409 in_use"
    expect void(hired(cafe.owner, "mia"), each(first, second)).status() == 403

    shown = cafe.show(ana)
    expect seconds_in(shown, "packages.0.") == "3600 120 60 3420"
    expect shown.text_at("computer.locks_at") == time_at(61)

    statement = cafe.jun.get("/customers/{ana}/statement")
    expect rows(statement, "lines", ["what"])
      == ["voided", "charged", "bought", "charged", "bought"]
    expect parts(statement, ["sale", "seconds", "price", "reason", "attendant_id"], "lines.0.")
      == "{second} 3600 20.00 Mistake {cafe.staff_id("jun")}"
  })
}

test "attendants void their own sales for ten minutes, and the owner voids any" {
  with_cafe(cafe => {
    (mia, hour) = (hired(cafe.owner, "mia"), cafe.offer(ordinary(60)))
    buyers = ["Ben", "Cy"].map(name => cafe.customer(name))
    sales = buyers.map(
      id => cafe.jun.post("/customers/{id}/purchases", field("offer", hour)).text_at("sale")
    )
    for sale in sales { expect void(mia, sale).status() == 403 }

    move_clock(9m + 59s)
    expect void(cafe.jun, sales[0]).status() == 201
    move_clock(1s)
    expect void(cafe.jun, sales[1]).status() == 403

    expect cafe.owner.delete("/offers/{hour}").status() == 204
    skip_to(30)
    line = void(cafe.owner, sales[1])
    expect parts(line, [
      "what", "sale", "customer.name", "offer", "price", "reason", "attendant.name", "by.name",
    ]) == "void {sales[1]} Cy Promo 20.00 Mistake jun owner"

    report = cafe.sales_on(1)
    expect report.json_at("lines.3") == line.body
    expect totals_in(report) == ["jun 40.00 40.00 0.00 0.00"] and open_in(report) == ["jun 0.00"]
  })
}

test "a sale's age goes by the service's clock, even if that's set back" {
  with_cafe(cafe => {
    sales = ["Ben", "Cy"].map(name => cafe.sell(cafe.customer(name), ordinary(60)).sale)
    move_clock(-1h)
    move_clock(69m + 59s)
    expect void(cafe.jun, sales[0]).status() == 201
    move_clock(1s)
    expect void(cafe.jun, sales[1]).status() == 403
    move_clock(-5m)
    expect void(cafe.jun, sales[1]).status() == 201
  })
}

test "a void needs a reason and a sale" {
  with_cafe(cafe => {
    ana = cafe.customer("Ana")
    sale = cafe.sell(ana, ordinary(60)).sale
    _ = give_minutes(cafe.jun, ana, 5)
    for reason in [" ", "x".repeat(501)] {
      expect cafe.jun.post("/sales/{sale}/void", field("reason", reason)).status() == 400
    }

    for id in [ana, "{ana}-00", "{ana}-1", "{ana}-2"] {
      expect void(cafe.owner, id).status() == 404
    }
  })
}

test "a voided group leaves every wallet, unless a minute has been drawn from it" {
  with_cafe(cafe => {
    var pcs = ["pc-1", "pc-2"].map(name => cafe.pc(name))
    friends = ["Ana", "Ben"].map(name => cafe.customer(name))
    sold = cafe.sell(friends[0], group(60))
    for at, friend in friends {
      _ = cafe.join(sold.package, friend)
      _ = cafe.seat(friend, "pc-{at + 1}")
    }

    is_late = each(false, true)
    play_to(edit pcs, 0, if is_late { 62 } else { 30 })
    reply = void(cafe.jun, sold.sale)
    if is_late {
      expect refusal(reply) == "409 in_use"
      return
    }

    skip_to(0, 45)
    for at, friend in friends {
      expect cafe.show(friend).int_at("packages.size") == 0
      expect parts(pcs[at].check_in(), ["unlocked_until", "status"]) == "null out_of_time"
    }

    for customer in friends + [cafe.customer("Cy")] {
      expect refusal(cafe.join(sold.package, customer)) == "409 voided"
    }

    expect parts(cafe.jun.get("/groups/{sold.package}"), ["seconds.bought", "friends"]) == "0 []"
    expect cafe.extensions_on(1).json_at("interruptions") == "[]"
  })
}

test "a special can be voided once its minutes are returned, but never once one is charged" {
  with_cafe(cafe => {
    var pcs = [cafe.pc("pc-1")]
    (ana, evening) = (cafe.customer("Ana"), special("17:00", "20:00"))
    sale = cafe.sell(ana, evening).sale
    _ = cafe.seat(ana, "pc-1")
    is_charged = each(false, true)
    play_to(edit pcs, 0, if is_charged { 125 } else { 45 })
    skip_to(2, 30)
    expect refusal(void(cafe.jun, sale)) == "409 in_use"
    if is_charged {
      skip_to(each(5, 24 * 60))
      expect refusal(void(cafe.owner, sale)) == "409 in_use"
      return
    }

    skip_to(3)
    expect void(cafe.jun, sale).status() == 201 and cafe.show(ana).int_at("packages.size") == 0
    expect cafe.try_sell(ana, evening).status() == 201
  })
}

test "voiding and reselling doesn't play free" {
  with_cafe(cafe => {
    var pcs = [cafe.pc("pc-1")]
    ana = cafe.customer("Ana")
    first = cafe.sell(ana, ordinary(60)).sale
    _ = cafe.seat(ana, "pc-1")
    play_to(edit pcs, 0, 55)
    expect void(cafe.jun, first).status() == 201

    skip_to(1, 2)
    is_sold = each(true, false)
    if is_sold {
      second = cafe.try_sell(ana, ordinary(60))
      expect parts(second, ["unconfirmed", "left"], "seconds.") == "60 3540"
      play_to(edit pcs, 1, 55)
      expect refusal(void(cafe.jun, second.text_at("sale"))) == "409 in_use"
    } else {
      _ = give_minutes(cafe.jun, ana, 5)
    }

    lock = if is_sold { 61 } else { 6 }
    expect cafe.show(ana).text_at("computer.locks_at") == time_at(lock)
    play_to(edit pcs, lock - 1, 59)
    expect pcs[0].is_unlocked()
    skip_to(lock)
    expect not pcs[0].is_unlocked()
  })
}

test "a sale that's handed over is refunded from the owner's cash, on the day of the void" {
  with_cafe(cafe => {
    sales =
      ["20", "12.50", "100"].map(price => cafe.sell(cafe.customer("Ana"), ordinary(60), price).sale)
    _ = void(cafe.jun, sales[1])
    for _ in 0..2 {
      reply = hand_over(cafe.jun.with_header("idempotency-key", "evening"), "115")
      expect parts(reply, ["expected", "difference"]) == "120.00 -5.00"
    }

    skip_to(6)
    expect void(cafe.jun, sales[0]).status() == 403
    before = cafe.sales_on(1)
    move_clock(24h)
    expect void(cafe.owner, sales[0]).text_at("attendant.name") == "owner"

    for report in [before, cafe.sales_on(1)] {
      expect report.int_at("lines.size") == 5
        and totals_in(report) == ["jun 132.50 12.50 115.00 -5.00"]
    }

    expect totals_in(cafe.sales_on(2)) == ["owner 0.00 20.00 0.00 0.00"]
    for day in [1, 2] { expect open_in(cafe.sales_on(day)) == ["owner -20.00"] }
  })
}

test "refills in older data go by their times, after the first sale and before any newer refill" {
  var state = State {}, tx = saved_state.fake_tx("owner", clock.start_of(50), staff.owner_role)
  state.customers.insert("ana", Customer { name: "Ana" })
  gives = Terms.group(GroupTerms { tier: :standard, minutes: 1 })
  state.offers.insert("offer", Offer { name: "Promo", price: 20, gives })
  barkada = sales.sell(edit state, edit tx, "ana", "offer")
  for at, minute in [40, 30, 20] {
    sales.refill(
      edit state,
      saved_state.fake_tx("owner", clock.start_of(minute)),
      "ana",
      "offer",
      barkada,
    )
    _ = state.entries.update(("ana", at + 1), entry => {
      if at < 2 and edit entry.event is :bought(sale) {
        sale = Sale(sale.offer, sale.price, sale.attendant, sale.shift, :unnumbered_refill)
      }
    })
  }

  drawn = each(0..=4)
  state.edit_package(barkada, package => package.hold(drawn * 60))
  for turn, line in [0, 2, 1, 3] {
    expect is_in_use(state, ("ana", line), state.entry(("ana", line))) == (turn < drawn)
  }
}
