import server/scenarios { move_clock }
import ./scenes { field, give_minutes, group, ordinary, play_to, skip_to, special, with_cafe }

with scenarios

test "top-ups add to one balance, and each group package has its own" {
  with_cafe(cafe => {
    ana = cafe.customer("Ana")
    expect cafe.sell(ana, ordinary(60)).package == cafe.sell(ana, ordinary(30)).package
    expect cafe.sell(ana, group(300)).package != cafe.sell(ana, group(120)).package

    shown = cafe.show(ana)
    expect [0, 1, 2].map(at => shown.int_at("packages.{at}.minutes_left")) == [90, 300, 120]
  })
}

test "a special is for tonight in Philippine time, and isn't sold twice for the same night" {
  with_cafe(cafe => {
    ana = cafe.customer("Ana")
    sold = cafe.try_sell(ana, special("22:00", "06:00"))
    expect sold.text_at("opens") == "2027-03-01T14:00:00.000Z"
    expect sold.text_at("closes") == "2027-03-01T22:00:00.000Z"
    expect cafe.try_sell(ana, special("23:00", "06:00")).text_at("error") == "already_covered"
    expect cafe.try_sell(ana, special("22:00", "06:00", "gaming")).status() == 201

    move_clock(13h)
    expect cafe.show(ana).int_at("packages.size") == 0
    expect cafe.try_sell(ana, special("22:00", "06:00")).text_at("opens")
      == "2027-03-02T14:00:00.000Z"
  })
}

test "a special isn't sold if its only extra hours have passed" {
  with_cafe(cafe => {
    ana = cafe.customer("Ana")
    _ = cafe.sell(ana, special("16:00", "20:00"))
    expect cafe.try_sell(ana, special("08:00", "20:00")).text_at("error") == "already_covered"
  })
}

test "a sale needs a customer and an offer" {
  with_cafe(cafe => {
    ana = cafe.customer("Ana")
    expect cafe.try_sell("nobody", each(ordinary(5), group(5), special("22:00", "06:00"))).status()
      == 404
    expect cafe.jun.post("/customers/{ana}/purchases", field("offer", "nothing")).status() == 404
  })
}

test "a sale past a quota is refused, and a special that has ended doesn't count" {
  with_cafe(cafe => {
    ana = cafe.customer("Ana")
    for _ in 0..10 { _ = cafe.sell(ana, ordinary(100_000)) }
    expect cafe.try_sell(ana, ordinary(1)).text_at("error") == "balance_too_large"

    _ = cafe.sell(ana, special("17:00", "18:00"))
    for _ in 0..18 { _ = cafe.sell(ana, group(5)) }
    expect cafe.try_sell(ana, group(5)).text_at("error") == "too_many_packages"
    move_clock(1h)
    expect cafe.try_sell(ana, group(5)).status() == 201
  })
}

test "a full wallet gives up just the oldest special that has ended" {
  with_cafe(cafe => {
    ana = cafe.customer("Ana")
    for hour in [17, 18] { _ = cafe.sell(ana, special("{hour}:00", "{hour + 1}:00")) }
    for _ in 0..18 { _ = cafe.sell(ana, group(5)) }
    move_clock(2h)
    _ = cafe.sell(ana, group(5))

    move_clock(-2h)
    _ = cafe.customer("Ben")  // A change makes the service see its clock.
    shown = cafe.show(ana)
    expect shown.int_at("packages.size") == 20
    expect shown.text_at("packages.0.opens") == scenes.time_at(60)
  })
}

test "a special is refused in its last ten minutes, and then sold for the next night" {
  with_cafe(cafe => {
    (ana, ben, night) = (cafe.customer("Ana"), cafe.customer("Ben"), special("22:00", "06:00"))
    six = 13 * 60
    skip_to(six - 11, 59)
    expect cafe.try_sell(ana, night).text_at("closes") == scenes.time_at(six)

    for (minute, second) in [(six - 10, 0), (six - 1, 59)] {
      skip_to(minute, second)
      refused = cafe.try_sell(ben, night)
      expect refused.status() == 409 and refused.text_at("error") == "too_late"
      expect cafe.try_sell(ana, night).text_at("error") == "already_covered"
    }

    expect cafe.jun.get("/customers/{ben}/statement").int_at("lines.size") == 0
    expect cafe.show(ben).int_at("packages.size") == 0
    skip_to(six)
    expect cafe.try_sell(ben, night).text_at("opens") == scenes.time_at(six + 16 * 60)
  })
}

test "a special that's about to end is refused however long it is, unless it has yet to open" {
  with_cafe(cafe => {
    ana = cafe.customer("Ana")
    expect cafe.try_sell(ana, special(each("08:00", "17:00", "17:01"), "17:01")).status() == 409
    expect cafe.try_sell(ana, special("17:01", "17:02")).status() == 201
  })
}

test "every sale and extension pays for a minute that started with nothing to pay for it" {
  with_cafe(cafe => {
    var pcs = [cafe.pc("pc-1")]
    ana = cafe.customer("Ana")
    barkada = cafe.sell(ana, group(10)).package
    _ = cafe.seat(ana, "pc-1")
    play_to(edit pcs, 0, 55)
    _ = cafe.leave(barkada, ana)

    // The computer is told to lock at 17:01:05, unless she has time by then.
    (second, charged) = each((2, [1, 2][..]), (10, [2][..]))
    play_to(edit pcs, 1, second)
    _ = match each(0..3) {
      0 => cafe.try_sell(ana, ordinary(10))
      1 => cafe.try_sell(ana, special("17:00", "20:00"))
      else => give_minutes(cafe.jun, ana, 5)
    }

    play_to(edit pcs, 3, 5)
    expect cafe.charged_minutes(ana) == charged
  })
}

test "each sale has its own id, in its reply and on its statement" {
  with_cafe(cafe => {
    (ana, ben) = (cafe.customer("Ana"), cafe.customer("Ben"))
    ids = [ana, ben, ana].map(buyer => cafe.sell(buyer, ordinary(60)).sale)
    expect Set.of(ids).size == 3

    statement = cafe.jun.get("/customers/{ana}/statement")
    expect [1, 0].map(at => statement.text_at("lines.{at}.sale")) == [ids[0], ids[2]]
  })
}
