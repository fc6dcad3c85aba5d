// Buying more minutes for a group, through the real server.
import server/scenarios { power_loss, start }
import ./scenes {
  Cafe, Pc, group, open_in, ordinary, parts, play_to, refill_with, refusal, rows, seconds_in,
  skip_to, special, time_at, totals_in, void, with_cafe,
}

with scenarios

data Barkada { id: Text, sale: Text, ana: Text, ben: Text, pcs: List<Pc> }

// Ana is sold a group for 50 pesos, Ben joins it, and both are seated.
fn two_playing(cafe: Cafe, minutes: Int) -> Barkada {
  pcs = ["pc-1", "pc-2"].map(name => cafe.pc(name))
  (ana, ben) = (cafe.customer("Ana"), cafe.customer("Ben"))
  sold = cafe.sell(ana, group(minutes), "50")
  _ = cafe.join(sold.package, ben)
  _ = cafe.seat(ana, "pc-1")
  _ = cafe.seat(ben, "pc-2")
  Barkada { id: sold.package, sale: sold.sale, ana, ben, pcs }
}

fn floor(cafe: Cafe, column: Str) -> List<Text> {
  rows(cafe.jun.get("/computers"), "computers", [column])
}

// The id, seconds and price of each sale on a customer's statement.
fn bought_by(cafe: Cafe, customer: Str) -> List<Text> {
  statement = cafe.jun.get("/customers/{customer}/statement")
  var sales = List<Text>()
  for at, what in rows(statement, "lines", ["what"]) {
    if what == "bought" {
      sales.push(parts(statement, ["sale", "seconds", "price"], "lines.{at}."))
    }
  }

  sales
}

// The sales report, and these customers' packages and statements.
fn books(cafe: Cafe, customers: [Text]) -> List<Text> {
  [cafe.sales_on(1).body]
    + customers.map(id => cafe.show(id).body + cafe.jun.get("/customers/{id}/statement").body)
}

test "a refill puts off every friend's lock, and a buyer who isn't in the group joins it" {
  with_cafe(cafe => {
    var barkada = two_playing(cafe, 60)
    play_to(edit barkada.pcs, 10, 10)
    expect floor(cafe, "locks_at") == [time_at(31), time_at(31)]

    is_friend = each(true, false)
    buyer = if is_friend { barkada.ben } else { cafe.customer("Cy") }
    reply = cafe.refill(buyer, barkada.id, group(60))
    expect reply.status() == 201 and reply.text_at("id") == barkada.id
    expect seconds_in(reply) == "7200 1080 120 6000"
    expect cafe.friends(barkada.id).join(" ") == if is_friend { "Ana Ben" } else { "Ana Ben Cy" }
    for id in [barkada.ana, barkada.ben, buyer] {
      expect cafe.show(id).int_at("packages.size") == 1
    }

    expect floor(cafe, "locks_at") == [time_at(61), time_at(61)]

    play_to(edit barkada.pcs, 60, 59)
    expect barkada.pcs.all(pc => pc.is_unlocked())
    skip_to(61)
    expect not barkada.pcs.any(pc => pc.is_unlocked())
    play_to(edit barkada.pcs, 61, 5)
    expect cafe.group_seconds(barkada.id) == "7200 7200 0 0"
    expect cafe.extensions_on(1).json_at("interruptions") == "[]"
  })
}

test "a refill is one sale, on its buyer's statement and in the till, through retries and a restart" {
  with_cafe(cafe => {
    var barkada = two_playing(cafe, 60)
    play_to(edit barkada.pcs, 10, 10)
    (jun, hour) = (cafe.jun.with_header("idempotency-key", "refill"), cafe.offer(group(60), "50"))
    reply = refill_with(jun, barkada.ben, barkada.id, hour)
    for _ in 0..2 {
      expect refill_with(jun, barkada.ben, barkada.id, hour).body == reply.body
      expect cafe.group_seconds(barkada.id) == "7200 1080 120 6000"
      expect bought_by(cafe, barkada.ben) == ["{reply.text_at("sale")} 3600 50.00"]
      expect bought_by(cafe, barkada.ana) == ["{barkada.sale} 3600 50.00"]

      report = cafe.sales_on(1)
      expect rows(report, "lines", ["what", "customer.name"]) == ["sale Ana", "sale Ben"]
      expect totals_in(report) == ["jun 100.00 0.00 0.00 0.00"]
        and open_in(report) == ["jun 100.00"]
      power_loss()
      start([])
    }
  })
}

test "refilling a group that's used up unlocks its friends' screens, and lets others join" {
  with_cafe(cafe => {
    var barkada = two_playing(cafe, 4)
    cy = cafe.customer("Cy")
    play_to(edit barkada.pcs, 3)
    expect not barkada.pcs.any(pc => pc.is_unlocked())
    play_to(edit barkada.pcs, 5)
    expect refusal(cafe.join(barkada.id, cy)) == "409 used_up"

    play_to(edit barkada.pcs, 5, 10)
    expect seconds_in(cafe.refill(barkada.ana, barkada.id, group(60))) == "3840 240 0 3600"
    skip_to(5, 25)
    for edit pc in barkada.pcs {
      expect pc.check_in().text_at("locks_at") == time_at(36)
      expect pc.is_unlocked()
    }

    expect cafe.join(barkada.id, cy).status() == 200
  })
}

// This records a limit that README.md gives.
test "a refill after the last check-in before a lock doesn't stop that lock" {
  with_cafe(cafe => {
    var barkada = two_playing(cafe, 4)
    play_to(edit barkada.pcs, 2, 50)
    _ = cafe.refill(barkada.ana, barkada.id, group(60))
    expect floor(cafe, "locks_at") == [time_at(33), time_at(33)]
    skip_to(3)
    expect not barkada.pcs.any(pc => pc.is_unlocked())

    skip_to(3, 5)
    for edit pc in barkada.pcs {
      expect pc.check_in().text_at("locks_at") == time_at(34)
      expect pc.is_unlocked()
    }

    play_to(edit barkada.pcs, 5, 5)
    for id in [barkada.ana, barkada.ben] { expect cafe.charged_minutes(id) == [1, 2, 4] }
    expect cafe.group_seconds(barkada.id) == "3840 360 120 3360"
  })
}

test "a refill pauses a friend who ran out long ago, until they're resumed" {
  with_cafe(cafe => {
    var barkada = two_playing(cafe, 4)
    play_to(edit barkada.pcs, 60, 10)
    _ = cafe.refill(barkada.ana, barkada.id, group(60))
    expect floor(cafe, "status") == ["playing", "paused"]
    expect cafe.friends(barkada.id) == ["Ana", "Ben"]
    skip_to(60, 25)
    expect barkada.pcs[0].check_in().text_at("locks_at") == time_at(121)
    _ = barkada.pcs[1].check_in()
    expect barkada.pcs.map(pc => pc.is_unlocked()) == [true, false]

    skip_to(60, 30)
    if each(true, false) {
      _ = cafe.resume(barkada.ben)
      expect floor(cafe, "locks_at") == [time_at(91), time_at(91)]
      return
    }

    play_to(edit barkada.pcs, 65)
    expect cafe.charged_minutes(barkada.ben) == [1, 2]
    expect cafe.extensions_on(1).json_at("interruptions") == "[]"
  })
}

test "a refill in the tenth minute after the screens locked still unlocks them" {
  with_cafe(cafe => {
    var barkada = two_playing(cafe, 4)
    play_to(edit barkada.pcs, 12, 59)
    _ = cafe.refill(cafe.customer("Cy"), barkada.id, group(60))
    skip_to(13, 5)
    for edit pc in barkada.pcs {
      expect pc.check_in().text_at("locks_at") == time_at(44)
      expect pc.is_unlocked()
    }
  })
}

type Meanwhile = nothing | restart | repeat_seat_and_resume | move | pause_and_resume | top_up

test "a refill after ten minutes pauses a friend, unless they've been moved or resumed, or have time" {
  with_cafe(cafe => {
    var barkada = two_playing(cafe, 4)
    barkada.pcs.push(cafe.pc("pc-3"))
    (ben, meanwhile) = (copy barkada.ben, each(Meanwhile.all))
    play_to(edit barkada.pcs, 4)
    if meanwhile is :move { _ = cafe.seat(ben, "pc-3") }
    if meanwhile is :repeat_seat_and_resume { _ = (cafe.seat(ben, "pc-2"), cafe.resume(ben)) }
    if meanwhile is :pause_and_resume { _ = (cafe.pause(ben), cafe.resume(ben)) }

    play_to(edit barkada.pcs, 8)
    if meanwhile is :restart { start([]) }
    play_to(edit barkada.pcs, 12, 50)
    if meanwhile is :top_up { _ = cafe.sell(ben, ordinary(60)) }

    skip_to(13)
    _ = cafe.refill(cafe.customer("Cy"), barkada.id, group(60))
    expect cafe.show(barkada.ana).text_at("computer.status") == "paused"
    expect cafe.show(ben).text_at("computer.status")
      == if meanwhile is :move | :pause_and_resume | :top_up { "playing" } else { "paused" }
  })
}

test "a friend who has dropped out of a used-up group isn't brought back by another's refill" {
  with_cafe(cafe => {
    var barkada = two_playing(cafe, 2)
    play_to(edit barkada.pcs, 2, 10)
    _ = cafe.sell(barkada.ben, ordinary(60))
    expect cafe.friends(barkada.id) == ["Ana"]
    _ = cafe.refill(barkada.ana, barkada.id, group(60))
    expect cafe.friends(barkada.id) == ["Ana"]
    _ = cafe.refill(barkada.ben, barkada.id, group(60))
    expect cafe.friends(barkada.id) == ["Ana", "Ben"]
  })
}

test "a refilled group keeps its turn to pay, even if it was used up" {
  with_cafe(cafe => {
    var pcs = [cafe.pc("pc-1")]
    ana = cafe.customer("Ana")
    (minutes, second_seconds) = each((60, "3600 0 0 3600"), (5, "3600 300 0 3300"))
    (first, second) = (cafe.sell(ana, group(minutes)).package, cafe.sell(ana, group(60)).package)
    _ = cafe.seat(ana, "pc-1")
    play_to(edit pcs, 10, 10)
    expect floor(cafe, "locks_at") == [time_at(minutes + 61)]
    _ = cafe.refill(ana, first, group(60))
    expect floor(cafe, "locks_at") == [time_at(minutes + 121)]

    play_to(edit pcs, 11, 5)
    expect floor(cafe, "paid_by") == [first] and cafe.group_seconds(second) == second_seconds
  })
}

test "a refill after a power cut resumes nobody" {
  with_cafe(cafe => {
    var barkada = two_playing(cafe, 60)
    play_to(edit barkada.pcs, 10, 10)
    _ = cafe.refill(barkada.ben, barkada.id, group(60))
    play_to(edit barkada.pcs, 10, 45)
    skip_to(13)
    expect cafe.group_seconds(barkada.id) == "7200 1080 0 6120"
    expect floor(cafe, "status") == ["paused", "paused"]

    expect seconds_in(cafe.refill(barkada.ben, barkada.id, group(60))) == "10800 1080 0 9720"
    expect floor(cafe, "status") == ["paused", "paused"]
  })
}

test "a refill needs a group that isn't voided and an offer of its tier, or it changes nothing" {
  with_cafe(cafe => {
    (ana, ben, cy) = (cafe.customer("Ana"), cafe.customer("Ben"), cafe.customer("Cy"))
    (standard, gaming) =
      (cafe.sell(ana, group(60)).package, cafe.sell(ben, group(60, "gaming")).package)
    (hour, night) =
      (cafe.sell(ana, ordinary(60)).package, cafe.sell(ana, special("22:00", "06:00")).package)
    mistake = cafe.sell(cy, group(60))
    _ = void(cafe.jun, mistake.sale)
    voided = mistake.package
    before = books(cafe, [ana, ben, cy])

    others: List<Text> = [ordinary(60), special("22:00", "06:00"), group(60, "gaming")]
    for terms in others + [group(60)] {
      for id in [hour, night, "nothing", ""] { expect cafe.refill(ana, id, terms).status() == 404 }
      for id in [standard, voided] { expect cafe.refill("nobody", id, terms).status() == 404 }
    }

    for id in [standard, voided] {
      expect refill_with(cafe.jun, ana, id, "nothing").status() == 404
      for terms in others {
        expect refusal(cafe.refill(ana, id, terms)) == "409 wrong_offer"
      }
    }

    for buyer in [ana, ben, cy] {
      expect refusal(cafe.refill(buyer, gaming, group(60))) == "409 wrong_offer"
      expect refusal(cafe.refill(buyer, voided, group(60))) == "409 voided"
    }

    expect books(cafe, [ana, ben, cy]) == before
  })
}

test "a refill keeps to the quotas, and a friend needs no room for another package" {
  with_cafe(cafe => {
    (ana, ben, cy) = (cafe.customer("Ana"), cafe.customer("Ben"), cafe.customer("Cy"))
    own = List.filled_by(20, _ => cafe.sell(ana, group(100_000)).package)
    for _ in 0..9 {
      expect cafe.refill(ana, own[0], group(100_000)).status() == 201
    }

    other = cafe.sell(ben, group(5))
    before = books(cafe, [ana, ben, cy])

    expect refusal(cafe.refill(ana, other.package, group(5))) == "409 too_many_packages"
    for buyer in [ana, cy] {
      expect refusal(cafe.refill(buyer, own[0], group(1))) == "409 balance_too_large"
    }

    expect books(cafe, [ana, ben, cy]) == before
    _ = void(cafe.jun, other.sale)
    expect refusal(cafe.refill(ana, other.package, group(5))) == "409 voided"
  })
}

test "a purchase whose group is null makes a new one" {
  with_cafe(cafe => {
    ana = cafe.customer("Ana")
    first = cafe.sell(ana, group(60)).package
    body = `{"group":null,"offer":"` + cafe.offer(group(60)) + `"}`
    second = cafe.jun.post("/customers/{ana}/purchases", body).text_at("id")
    expect rows(cafe.show(ana), "packages", ["id", "minutes_left"]) == ["{first} 60", "{second} 60"]
  })
}

test "a refill that nobody has reached is voided, and its friends play on with the rest" {
  with_cafe(cafe => {
    var barkada = two_playing(cafe, 10)
    play_to(edit barkada.pcs, 2, 10)
    sale = cafe.refill(cafe.customer("Cy"), barkada.id, group(60)).text_at("sale")
    expect refusal(void(cafe.owner, barkada.sale)) == "409 in_use"

    // The first sale's ten minutes pay for both of them until 17:06.
    is_late = each(false, true)
    play_to(edit barkada.pcs, 5, if is_late { 60 } else { 59 })
    reply = void(cafe.jun, sale)
    if is_late {
      expect refusal(reply) == "409 in_use"
      return
    }

    expect reply.status() == 201 and refusal(void(cafe.jun, sale)) == "409 already_voided"
    expect cafe.group_seconds(barkada.id) == "600 480 120 0"
    expect cafe.friends(barkada.id) == ["Ana", "Ben", "Cy"]
    expect floor(cafe, "locks_at") == [time_at(6), time_at(6)]
    expect open_in(cafe.sales_on(1)) == ["jun 50.00"]
    expect cafe.refill(barkada.ana, barkada.id, group(60)).status() == 201
  })
}

test "a refill that's been played stays in use, however much is added after it" {
  with_cafe(cafe => {
    var barkada = two_playing(cafe, 4)
    play_to(edit barkada.pcs, 5, 10)
    bens = cafe.refill(barkada.ben, barkada.id, group(60)).text_at("sale")
    play_to(edit barkada.pcs, 36)
    expect not barkada.pcs.any(pc => pc.is_unlocked())

    // The clock may be set back to before Ben's sale.
    play_to(edit barkada.pcs, 37, 10)
    minute = each(37, 1)
    skip_to(minute, 10)
    cys = cafe.refill(cafe.customer("Cy"), barkada.id, group(60)).text_at("sale")
    expect refusal(void(cafe.owner, bens)) == "409 in_use"
    expect cafe.group_seconds(barkada.id) == "7440 3840 0 3600"

    skip_to(minute, 15)
    expect void(cafe.owner, cys).status() == 201
    expect cafe.group_seconds(barkada.id) == "3840 3840 0 0"
  })
}

test "a refill is in use from when its own first minute is drawn, unless that's returned" {
  with_cafe(cafe => {
    var pcs = [cafe.pc("pc-1")]
    ana = cafe.customer("Ana")
    barkada = cafe.sell(ana, group(10)).package
    _ = cafe.seat(ana, "pc-1")
    play_to(edit pcs, 0, 10)
    bens = cafe.refill(cafe.customer("Ben"), barkada, group(10)).text_at("sale")
    skip_to(0, 15)
    cys = cafe.refill(cafe.customer("Cy"), barkada, group(10)).text_at("sale")
    play_to(edit pcs, 10, 59)
    expect floor(cafe, "locks_at") == [time_at(31)]

    match each(0..3) {
      0 => {
        expect void(cafe.owner, bens).status() == 201 and floor(cafe, "locks_at") == [time_at(21)]
        expect cafe.friends(barkada) == ["Ana", "Ben", "Cy"]
      }
      1 => {
        skip_to(11)
        expect refusal(void(cafe.owner, bens)) == "409 in_use"
        expect void(cafe.owner, cys).status() == 201
      }
      else => {
        skip_to(13)  // The power has failed.
        expect void(cafe.owner, bens).status() == 201
        expect cafe.group_seconds(barkada) == "1200 540 0 660"
      }
    }
  })
}

test "a refilled group is voided only with its last sale, whichever goes first" {
  with_cafe(cafe => {
    (ana, ben, cy) = (cafe.customer("Ana"), cafe.customer("Ben"), cafe.customer("Cy"))
    sold = cafe.sell(ana, group(60))
    barkada = sold.package
    sales = [sold.sale, cafe.refill(ben, barkada, group(30)).text_at("sale")]

    (first, rest) = each((0, "1800 0 0 1800"), (1, "3600 0 0 3600"))
    expect void(cafe.jun, sales[first]).status() == 201 and cafe.group_seconds(barkada) == rest
    expect cafe.join(barkada, cy).status() == 200 and cafe.friends(barkada) == ["Ana", "Ben", "Cy"]

    expect void(cafe.jun, sales[1 - first]).status() == 201
    expect cafe.group_seconds(barkada) == "0 0 0 0" and cafe.friends(barkada).is_empty()
    expect refusal(cafe.refill(ana, barkada, group(60))) == "409 voided"
  })
}

test "voiding a refill and selling it again doesn't play free, for any friend" {
  with_cafe(cafe => {
    var barkada = two_playing(cafe, 2)
    buyer = if each(true, false) { barkada.ben } else { cafe.customer("Cy") }
    play_to(edit barkada.pcs, 1, 10)
    sale = cafe.refill(buyer, barkada.id, group(60)).text_at("sale")
    play_to(edit barkada.pcs, 1, 55)
    expect void(cafe.jun, sale).status() == 201

    // The computers are told to lock at 17:02:05, unless the group has time by then.
    (second, charged) = each((2, [1, 2, 3][..]), (10, [1, 3][..]))
    play_to(edit barkada.pcs, 2, second)
    _ = cafe.refill(buyer, barkada.id, group(60))
    play_to(edit barkada.pcs, 4, 5)
    for id in [barkada.ana, barkada.ben] { expect cafe.charged_minutes(id) == charged }
  })
}

test "a refill pays for the oldest unpaid minutes first, then by computer, and only for friends" {
  with_cafe(cafe => {
    var barkada = two_playing(cafe, 2)
    sale = cafe.refill(barkada.ben, barkada.id, group(60)).text_at("sale")
    play_to(edit barkada.pcs, 1, 55)
    _ = void(cafe.jun, sale)

    // Two minutes start before the computers are next heard from.
    skip_to(3, 2)
    (ana_leaves, anas, bens) =
      each((false, [1, 2, 3][..], [1, 2][..]), (true, [1][..], [1, 2, 3][..]))
    if ana_leaves { _ = cafe.leave(barkada.id, barkada.ana) }
    _ = cafe.refill(barkada.ben, barkada.id, group(3))
    play_to(edit barkada.pcs, 4, 5)
    expect cafe.charged_minutes(barkada.ana) == anas and cafe.charged_minutes(barkada.ben) == bens
  })
}
