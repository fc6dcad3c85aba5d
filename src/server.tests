// Tests of the whole server: who may call what, calls at the same time, and crashes.
import json
import tasks
import server/access_test { Customer }
import server/request_search
import server/scenarios { Reply, TestClient, move_clock, power_loss, start }
import ./scenes {
  Cafe, field, give_minutes, group, hand_over, hired, logged_in, open_in, ordinary, rows, totals_in,
  play, refill_with, refusal, special, void, with_cafe, with_server,
}

with scenarios

test "when friends check in at once for a group's last minutes, each minute goes to one of them" {
  with_cafe(cafe => {
    var pcs = ["pc-1", "pc-2", "pc-3"].map(name => cafe.pc(name))
    friends = ["Ana", "Ben", "Cai"].map(name => cafe.customer(name))
    barkada = cafe.sell(friends[0], group(4)).package
    for at, friend in friends {
      _ = cafe.join(barkada, friend)
      _ = cafe.seat(friend, "pc-{at + 1}")
    }

    for edit pc in pcs { _ = pc.check_in() }
    move_clock(2m)
    replies = simulate(only: [], () => tasks.map_index(4, at => if at < 3 {
      pcs[at].send()
    } else {
      cafe.leave(barkada, friends[2])
    }))

    expect replies[..3].map(reply => reply.text_at("status"))
      == ["playing", "out_of_time", "out_of_time"]

    for at, edit pc in pcs { pc.unlocked_until = replies[at].json_at("unlocked_until") }
    play(edit pcs, 1)
    expect cafe.group_seconds(barkada) == "240 240 0 0"
  })
}

test "when the staff stop a customer at the same time, that's one interruption" {
  with_cafe(cafe => {
    var pc = cafe.pc("pc-1")
    cafe.set_up("pc-2")
    ana = cafe.seated("Ana", "pc-1", ordinary(10))
    _ = pc.check_in()
    _ = simulate(only: [], () => tasks.map_index(3, at => match at {
      0 => cafe.pause(ana)
      1 => cafe.seat(ana, "pc-2")
      else => cafe.owner.post("/customers/{ana}/pause", "")
    }))

    power_loss()
    start([])
    report = cafe.extensions_on(1)
    expect report.int_at("interruptions.size") == 1 and report.int_at("interruptions.0.count") == 1
  })
}

test "whatever fails, a top-up or an extension that's sent again counts once" {
  with_cafe(cafe => {
    (ana, hour) = (cafe.customer("Ana"), cafe.offer(ordinary(60)))
    _ = simulate(() => tasks.map_index(2, at => top_up_or_extend(cafe, ana, hour, at)))
    for at in 0..2 { expect top_up_or_extend(cafe, ana, hour, at).status() == 201 }

    power_loss()
    start([])
    shown = cafe.show(ana)
    expect [0, 1].map(at => shown.int_at("packages.{at}.minutes_left")).sorted() == [5, 60]
    expect cafe.extensions_on(1).int_at("totals.0.minutes") == 5
  })
}

fn top_up_or_extend(cafe: Cafe, customer: Str, offer: Str, at: Int) -> Reply {
  jun = cafe.jun.with_header("idempotency-key", "key-{at}")
  if at == 1 { return give_minutes(jun, customer, 5) }
  jun.post("/customers/{customer}/purchases", field("offer", offer))
}

test "when two void a sale as its seller hands over, it's refunded once and the cash adds up" {
  with_cafe(cafe => {
    ana = cafe.customer("Ana")
    sales = [0, 1].map(_ => cafe.sell(ana, ordinary(60)).sale)
    replies = simulate(only: [], () => tasks.map_index(3, at => match at {
      0 => void(cafe.jun, sales[0])
      1 => void(cafe.owner, sales[0])
      else => hand_over(cafe.jun, "20")
    }))

    expect replies[..2].count(reply => reply.status() == 201) == 1
    expect cafe.balance(ana) == [0, 0, 3600]
    cash = [replies[2].json_at("expected")] + open_in(cafe.sales_on(1))
    expect cash == ["20.00"] or cash == ["40.00", "owner -20.00"]
  })
}

test "whatever fails, a void or a handover that's sent again counts once" {
  with_cafe(cafe => {
    sale = cafe.sell(cafe.customer("Ana"), ordinary(60)).sale
    _ = simulate(() => tasks.map_index(2, at => void_or_hand_over(cafe, sale, at)))
    for at in 0..2 { expect void_or_hand_over(cafe, sale, at).status() == 201 }

    power_loss()
    start([])
    report = cafe.sales_on(1)
    expect rows(report, "lines", ["what"]).sorted() == ["handover", "sale", "void"]
    expect totals_in(report) == ["jun 20.00 20.00 0.00 0.00", "owner 0.00 0.00 5.00 5.00"]
  })
}

fn void_or_hand_over(cafe: Cafe, sale: Str, at: Int) -> Reply {
  if at == 0 {
    return void(cafe.jun.with_header("idempotency-key", "void"), sale)
  }

  hand_over(cafe.owner.with_header("idempotency-key", "handover"), "5")
}

test "when two refill a group as its first sale is voided, it has both refills or is voided" {
  with_cafe(cafe => {
    buyers = ["Ana", "Ben"].map(name => cafe.customer(name))
    (sold, offer) = (cafe.sell(buyers[0], group(60)), cafe.offer(group(10)))
    barkada = sold.package
    replies = simulate(only: [], () => tasks.map_index(3, at => if at < 2 {
      refill_with(cafe.jun, buyers[at], barkada, offer)
    } else {
      void(cafe.owner, sold.sale)
    }))

    expect replies[2].status() == 201
    if replies[0].status() == 201 {
      expect replies[1].status() == 201 and cafe.group_seconds(barkada) == "1200 0 0 1200"
      expect cafe.friends(barkada) == ["Ana", "Ben"] and open_in(cafe.sales_on(1)) == ["jun 40.00"]
    } else {
      expect replies[..2].all(reply => refusal(reply) == "409 voided")
      expect cafe.friends(barkada).is_empty() and open_in(cafe.sales_on(1)) == ["jun 0.00"]
    }
  })
}

test "whatever fails, a refill that's sent again counts once" {
  with_cafe(cafe => {
    (barkada, ben) = (cafe.sell(cafe.customer("Ana"), group(60)).package, cafe.customer("Ben"))
    (jun, offer) = (cafe.jun.with_header("idempotency-key", "refill"), cafe.offer(group(10)))
    _ = simulate(() => refill_with(jun, ben, barkada, offer))
    expect refill_with(jun, ben, barkada, offer).status() == 201

    power_loss()
    start([])
    expect cafe.group_seconds(barkada) == "4200 0 0 4200"
    expect cafe.friends(barkada) == ["Ana", "Ben"] and open_in(cafe.sales_on(1)) == ["jun 40.00"]
  })
}

test "whatever fails during a check-in, its minute is charged once or returned" {
  with_cafe(cafe => {
    var pcs = [cafe.pc("pc-1")]
    ana = cafe.seated("Ana", "pc-1", ordinary(10))
    play(edit pcs, 2)
    move_clock(1m)
    replies = simulate(() => tasks.map_index(2, _ => pcs[0].send()))

    power_loss()
    move_clock(1h)
    start([])
    balance = cafe.balance(ana)
    was_confirmed = replies.any(reply => reply.end is :status(200))
    expect balance == [60, 0, 540] or (not was_confirmed and balance == [0, 0, 600])
  })
}

const owner_routes = [
  "/staff/*",
  "/reports/*",
  "POST /offers",
  "DELETE /offers/*",
  "PUT POST DELETE /computers/*",
]

// The staff share everything, so this is one shift's worth of the cafe, with a use of each route.
fn set_up_shift(name: Str) -> Customer {
  owner = logged_in("owner")
  cafe = Cafe { owner, jun: hired(owner, name) }
  change =
    json.object().put("old_password", "{name}2 password").put("new_password", "{name} secret")
  _ = hired(owner, "{name}2").put("/password", change.finish())

  (pc_name, rig_name) = ("pc-{name}", "rig-{name}")
  var pc = cafe.pc(pc_name)
  cafe.set_up(rig_name, "gaming")

  (ana, ben) = (cafe.seated("{name} ana", pc_name, ordinary(2)), cafe.customer("{name} ben"))
  barkada = cafe.sell(ana, group(2)).package
  _ = cafe.sell(ben, special("17:02", "17:05"))
  _ = cafe.join(barkada, ben)
  _ = cafe.refill(ben, barkada, group(1))
  _ = cafe.seat(ben, rig_name)
  _ = cafe.pause(ben)
  _ = cafe.resume(ben)
  _ = give_minutes(cafe.jun, ana, 1)
  _ = void(cafe.jun, cafe.sell(ben, group(1)).sale)
  _ = hand_over(cafe.jun, "60")
  _ = cafe.sell(ben, ordinary(1))
  _ = pc.check_in()
  _ = pc.check_in()
  _ = cafe.extensions_on(1)
  _ = cafe.sales_on(1)

  Customer {
    people: [cafe.jun, pc.client],
    staff: [owner],
    staff_only: owner_routes.map(route => Text(route)),
    refused: [(pc.client, "/* except /check-in /login /healthz"), (cafe.jun, "/check-in")],
  }
}

test "each route refuses those whom it isn't for" {
  set_time_limit(5m)
  access_test.run(with_server, set_up_shift, [:shared("/*")])
}

test "no sequence of requests breaks a rule" (seed: request_search.Seed) {
  set_time_limit(5m)
  request_search.run(with_server, seed, set_up_shift)
}
