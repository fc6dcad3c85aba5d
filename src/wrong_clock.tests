// Runs the real server with its clock before 2027.
import time
import server/scenarios { anonymous, move_clock, power_loss, start }
import ./scenes {
  Cafe, Pc, field, give_minutes, hand_over, hand_over_for, hired, logged_in, ordinary, play_to,
  refusal, rows, skip_to, special, void, with_cafe,
}

with scenarios

// `local` is a date and a time in the Philippines. Staff have to log in again after a long jump.
fn set_clock(local: Str) {
  wanted = time.parse("{local}+08:00") else panic("that's a time")
  move_clock(wanted - Moment.from_ms(Clock.now().ms()))  // It moves by whole milliseconds.
}

fn logged_in_again() -> Cafe { Cafe { owner: logged_in("owner"), jun: logged_in("jun") } }

test "a wrong date after a blackout costs nobody their special or their hours" {
  with_cafe(cafe => {
    var pcs = [cafe.pc("pc-1")]
    (ana, ben) = (cafe.customer("Ana"), cafe.customer("Ben"))
    hour = cafe.sell(ana, ordinary(60)).sale
    evening = field("offer", cafe.offer(special("17:00", "20:00")))
    _ = cafe.jun.post("/customers/{ana}/purchases", evening)
    _ = cafe.seat(ana, "pc-1")
    play_to(edit pcs, 10, 45)

    power_loss()
    pcs[0].reboot()
    set_clock("2017-03-01T17:30:00")
    start([])
    owner = logged_in("owner")
    for reply in [
      pcs[0].send(),
      owner.post("/customers/{ana}/resume", ""),
      give_minutes(owner, ana, 5),
      void(owner, hour),
      hand_over(owner, "0"),
      owner.with_header("idempotency-key", "ben").post("/customers/{ben}/purchases", evening),
    ] {
      expect reply.status() == 409 and reply.text_at("error") == "wrong_clock"
    }

    skip_to(40)
    shown = cafe.show(ana)
    expect shown.text_at("computer.status") == "paused"
    expect rows(shown, "packages", ["kind"]) == ["ordinary", "special"]
    expect cafe.balance(ana) == [0, 0, 3600] and cafe.charged_minutes(ana).last() == 9

    retrier = logged_in("owner").with_header("idempotency-key", "ben")
    expect retrier.post("/customers/{ben}/purchases", evening).status() == 201
    expect rows(cafe.sales_on(1), "lines", ["customer.name"]) == ["Ana", "Ana", "Ben"]
  })
}

test "the clock is believed from the first moment of 2027 in the Philippines" {
  with_cafe(cafe => {
    (ana, hour) = (cafe.customer("Ana"), field("offer", cafe.offer(ordinary(60))))

    // The second round steps back too little for the store's own time to follow.
    for _ in 0..2 {
      set_clock("2026-12-31T23:59:59")
      jun = logged_in("jun")
      expect refusal(jun.post("/customers/{ana}/purchases", hour)) == "409 wrong_clock"
      set_clock("2027-01-01T00:00:00")
      expect jun.post("/customers/{ana}/purchases", hour).status() == 201
    }
  })
}

test "a wrong clock refuses even the retry of an earlier sale, which still counts once" {
  with_cafe(cafe => {
    (ana, hour) = (cafe.customer("Ana"), field("offer", cafe.offer(ordinary(60))))
    jun = cafe.jun.with_header("idempotency-key", "hour")
    receipt = jun.post("/customers/{ana}/purchases", hour).body
    set_clock("2017-03-01T17:30:00")
    retrier = logged_in("jun").with_header("idempotency-key", "hour")
    expect refusal(retrier.post("/customers/{ana}/purchases", hour)) == "409 wrong_clock"
    skip_to(40)
    expect jun.post("/customers/{ana}/purchases", hour).body == receipt
    expect cafe.balance(ana) == [0, 0, 3600]
  })
}

test "a bad caller or body is refused before a wrong clock" {
  with_cafe(earlier => {
    pc = earlier.pc("pc-1")
    set_clock("2017-03-01T17:30:00")
    cafe = logged_in_again()
    expect anonymous().post("/customers", field("name", "Ana")).status() == 401
    expect Pc { client: cafe.owner }.send().status() == 401
    expect cafe.jun.delete("/computers/pc-1").status() == 403
    expect hand_over_for(cafe.jun, cafe.staff_id("owner"), "0").status() == 403

    expect cafe.jun.post("/customers", field("name", " ")).status() == 400
    expect pc.deliver(`{"boot_id":"boot-1"}`).status() == 400
  })
}

test "logins, staff accounts and looking things up work under a wrong clock" {
  with_cafe(earlier => {
    ana = earlier.customer("Ana")
    _ = earlier.sell(ana, ordinary(60))
    set_clock("2017-03-01T17:30:00")
    cafe = logged_in_again()
    expect cafe.balance(ana) == [0, 0, 3600] and cafe.sales_on(1).int_at("lines.size") == 1

    change = `{"old_password":"mia password","new_password":"only mia knows"}`
    expect hired(cafe.owner, "mia").put("/password", change).status() == 200
    expect cafe.owner.delete("/staff/{cafe.staff_id("mia")}").status() == 204
    expect cafe.jun.post("/logout", "").status() == 204
  })
}
