import server/scenarios { move_clock, power_loss, set_disk_fault, start }
import ./scenes {
  group, ordinary, parts, play, play_to, rows, skip_to, special, time_at, with_cafe,
}

with scenarios

test "the screen locks when predicted, and a top-up unlocks it" {
  with_cafe(cafe => {
    var pcs = [cafe.pc("pc-1")]
    ana = cafe.seated("Ana", "pc-1", ordinary(5))
    first = pcs[0].check_in()
    expect first.text_at("locks_at") == time_at(6) and first.text_at("unlocked_until") == time_at(3)

    play(edit pcs, 5)
    expect pcs[0].check_in().text_at("unlocked_until") == time_at(6)
    expect cafe.balance(ana) == [240, 60, 0]
    play(edit pcs, 3)
    expect pcs[0].is_told_to_lock() and cafe.show(ana).text_at("computer.status") == "out_of_time"

    _ = cafe.sell(ana, ordinary(10))
    expect pcs[0].check_in().text_at("locks_at") == time_at(19)
  })
}

test "nothing is charged before the screen unlocks, or during a pause" {
  with_cafe(cafe => {
    var pcs = [cafe.pc("pc-1")]
    ana = cafe.seated("Ana", "pc-1", ordinary(10))
    play(edit pcs, 1)
    expect cafe.balance(ana) == [0, 0, 600]

    play(edit pcs, 2)
    move_clock(1m)
    _ = cafe.pause(ana)
    play(edit pcs, 5)
    expect pcs[0].is_told_to_lock() and cafe.balance(ana) == [120, 0, 480]
    expect cafe.resume(ana).text_at("locks_at") == time_at(18)
  })
}

test "a move to a gaming machine runs ordinary hours down faster" {
  with_cafe(cafe => {
    var pcs = [cafe.pc("pc-1"), cafe.pc("rig-1", "gaming")]
    ana = cafe.seated("Ana", "pc-1", ordinary(11))
    play(edit pcs, 4)
    expect cafe.seat(ana, "rig-1").text_at("locks_at") == time_at(11)
    play(edit pcs, 4)
    expect pcs[0].is_told_to_lock() and cafe.balance(ana) == [120 + 2 * 90, 90, 270]
  })
}

test "seconds that a gaming machine leaves over count towards the next top-up" {
  with_cafe(cafe => {
    var pcs = [cafe.pc("rig-1", "gaming")]
    ana = cafe.seated("Ana", "rig-1", ordinary(2))
    play_to(edit pcs, 3, 10)
    shown = cafe.show(ana)
    expect shown.text_at("computer.status") == "out_of_time"
    expect rows(shown, "packages", ["minutes_left", "seconds.left"]) == ["0 30"]

    hours = shown.text_at("packages.0.id")
    expect parts(cafe.try_sell(ana, ordinary(1)), ["id", "seconds.left"]) == "{hours} 90"
    skip_to(3, 25)
    expect pcs[0].check_in().text_at("locks_at") == time_at(5)
    play_to(edit pcs, 5, 5)
    expect cafe.show(ana).int_at("packages.size") == 0
  })
}

test "ordinary hours stand still under a special, except on a seat that it doesn't cover" {
  with_cafe(cafe => {
    var pcs = [cafe.pc("pc-1"), cafe.pc("rig-1", "gaming")]
    ana = cafe.seated("Ana", "pc-1", ordinary(10))
    night = cafe.sell(ana, special("17:03", "17:20")).package
    expect pcs[0].check_in().text_at("locks_at") == time_at(28)
    play(edit pcs, 8)
    expect cafe.balance(ana) == [120, 0, 480]
      and cafe.show(ana).text_at("computer.paid_by") == night

    _ = cafe.seat(ana, "rig-1")
    play(edit pcs, 3)
    expect cafe.balance(ana) == [210, 90, 300]
  })
}

test "a special that's bought partway through a minute pays for that minute" {
  with_cafe(cafe => {
    var pcs = [cafe.pc("pc-1")]
    ana = cafe.seated("Ana", "pc-1", ordinary(10))
    play(edit pcs, 3)
    move_clock(30s)
    _ = cafe.sell(ana, special("08:00", "20:00"))
    play(edit pcs, 2)
    expect cafe.balance(ana) == [60, 0, 540]
  })
}

test "a new special pays for unconfirmed minutes in its hours, even at a seat that was just left" {
  with_cafe(cafe => {
    var pcs = [cafe.pc("pc-1")]
    ana = cafe.seated("Ana", "pc-1", ordinary(10))
    play(edit pcs, 2)
    move_clock(2m)
    _ = cafe.unseat(ana)
    _ = cafe.sell(ana, special("17:03", "20:00"))
    _ = pcs[0].check_in()
    expect cafe.balance(ana) == [60, 0, 540]
  })
}

test "a group gives out exactly its minutes while friends come and go" {
  with_cafe(cafe => {
    var pcs = ["pc-1", "pc-2", "pc-3"].map(name => cafe.pc(name))
    friends = ["Ana", "Ben", "Cai"].map(name => cafe.customer(name))
    barkada = cafe.sell(friends[0], group(20)).package
    for at, friend in friends { _ = cafe.seat(friend, "pc-{at + 1}") }
    expect pcs[0].check_in().text_at("locks_at") == time_at(21)

    play(edit pcs, 2)
    for friend in friends { _ = cafe.join(barkada, friend) }
    for edit pc in pcs { expect pc.check_in().text_at("locks_at") == time_at(9) }

    play(edit pcs, 3)
    _ = cafe.leave(barkada, friends[0])
    floor = cafe.jun.get("/computers")
    expect [0, 1, 2].map(at => floor.text_at("computers.{at}.locks_at"))
      == [6, 11, 10].map(at => time_at(at))

    play(edit pcs, 6)
    expect pcs.all(pc => pc.is_told_to_lock())
    expect cafe.group_seconds(barkada) == "1200 1200 0 0"
    expect cafe.join(barkada, friends[0]).text_at("error") == "used_up"
  })
}

test "minutes aren't charged if the screen locked because replies were lost" {
  with_cafe(cafe => {
    var pc = cafe.pc("pc-1")
    ana = cafe.seated("Ana", "pc-1", ordinary(10))
    _ = pc.check_in()
    for _ in 0..7 {
      move_clock(1m)
      _ = pc.send()
    }

    expect cafe.balance(ana) == [120, 0, 480]
  })
}

test "a check-in needs a computer's latest key, and has to say what it was last told" {
  with_cafe(cafe => {
    (replaced, pc) = (cafe.pc("pc-1"), cafe.pc("pc-1"))
    expect replaced.send().status() == 401
    expect scenes.Pc { client: cafe.owner }.send().status() == 401
    expect pc.client.post("/check-in", `{"boot_id":"boot-1"}`).status() == 400

    _ = cafe.owner.delete("/computers/pc-1")
    cafe.set_up("pc-1")
    expect pc.send().status() == 401
  })
}

test "after a blackout of any length, nobody is charged past their last check-in" {
  with_cafe(cafe => {
    var pcs = [cafe.pc("pc-1")]
    ana = cafe.seated("Ana", "pc-1", ordinary(30))
    play(edit pcs, 6)
    expect cafe.balance(ana) == [240, 60, 1500]

    is_server_out = each(false, true)
    if is_server_out { power_loss() }
    move_clock(each(5s, 1m, 2m, 3m, 5h))
    if is_server_out { start([]) }

    pcs[0].reboot()
    expect pcs[0].check_in().text_at("status") == "paused"
    play(edit pcs, 2)
    expect pcs[0].is_told_to_lock() and cafe.balance(ana) == [240, 0, 1560]
    expect cafe.resume(ana).text_at("status") == "playing"
  })
}

test "a check-in that's held up doesn't confirm the minute that ended while it waited" {
  with_cafe(cafe => {
    var pcs = [cafe.pc("pc-1")]
    ana = cafe.seated("Ana", "pc-1", ordinary(10))
    play(edit pcs, 2)
    move_clock(1m + 55s)
    last_words = pcs[0].message()
    move_clock(10s)
    expect pcs[0].deliver(last_words).text_at("status") == "playing"

    // The power may have failed as soon as it was sent. If not, the next one confirms the minutes.
    (has_power, balance) = each((false, [0, 0, 600]), (true, [120, 60, 420]))
    if not has_power { pcs[0].reboot() }
    _ = pcs[0].check_in()
    expect cafe.balance(ana) == balance
  })
}

test "a check-in that has been told to unlock is refused unless it says when it was sent" {
  with_cafe(cafe => {
    var pcs = [cafe.new_pc("pc-1")]
    ana = cafe.seated("Ana", "pc-1", ordinary(10))
    ending = each("}", `,"sent_at":null}`)
    expect pcs[0].deliver(`{"boot_id":"boot-1","unlocked_until":null` + ending).status() == 200

    minute = each(1, 2)
    play_to(edit pcs, minute - 1, 45)
    statement = cafe.jun.get("/customers/{ana}/statement").body
    skip_to(minute, 5)
    reply = pcs[0].deliver(`{"boot_id":"boot-1","unlocked_until":` + pcs[0].unlocked_until + ending)
    expect reply.status() == 400 and reply.text_at("field") == "sent_at"
    expect cafe.jun.get("/customers/{ana}/statement").body == statement

    // Its last contact is still in the minute before.
    skip_to(minute + 2)
    expect cafe.show(ana).text_at("computer.status") == "paused"
  })
}

test "unconfirmed time runs down, and comes back by itself when the computer stays silent" {
  with_cafe(cafe => {
    var pc = cafe.pc("pc-1")
    ana = cafe.seated("Ana", "pc-1", ordinary(30))
    _ = pc.check_in()
    move_clock(2m)
    expect cafe.balance(ana) == [0, 120, 1680]
    move_clock(1m)
    expect cafe.balance(ana) == [0, 0, 1800]
    expect cafe.resume(ana).text_at("status") == "waiting_for_computer"

    // Only the network was down, but what has been returned stays returned.
    expect pc.check_in().text_at("status") == "playing"
    expect cafe.balance(ana) == [0, 0, 1800]
  })
}

test "what the attendant does in the dark confirms nothing" {
  with_cafe(cafe => {
    var pc = cafe.pc("pc-1")
    cafe.set_up("pc-2")
    ana = cafe.seated("Ana", "pc-1", ordinary(30))
    _ = pc.check_in()
    move_clock(2m)
    reply = match each(0..3) {
      0 => cafe.pause(ana)
      1 => cafe.seat(ana, "pc-2")
      else => cafe.unseat(ana)
    }

    expect reply.status() < 300
    pc.reboot()
    _ = pc.check_in()
    expect cafe.balance(ana) == [0, 0, 1800]
  })
}

test "a friend who still has power gets the group's minutes that come back" {
  with_cafe(cafe => {
    var pcs = ["pc-1", "pc-2"].map(name => cafe.pc(name))
    (ana, ben) = (cafe.customer("Ana"), cafe.customer("Ben"))
    barkada = cafe.sell(ana, group(10)).package
    _ = cafe.join(barkada, ben)
    for at, friend in [ana, ben] { _ = cafe.seat(friend, "pc-{at + 1}") }
    for edit pc in pcs { _ = pc.check_in() }

    play(edit pcs[1..], 10)
    expect cafe.show(ben).text_at("computer.locks_at") == time_at(11)
    play(edit pcs[1..], 1)
    expect cafe.jun.get("/groups/{barkada}").int_at("seconds.used") == 600
  })
}

test "a clock that jumps and is put right costs nobody any time" {
  with_cafe(cafe => {
    var pcs = [cafe.pc("pc-1")]
    ana = cafe.seated("Ana", "pc-1", ordinary(30))
    play(edit pcs, 3)
    jump = each(-2h, 48h)
    for step in [jump, -jump] {
      move_clock(step)
      expect pcs[0].check_in().text_at("status") == "paused"
    }

    expect cafe.balance(ana) == [60, 0, 1740]
    expect cafe.resume(ana).text_at("locks_at") == time_at(33)
  })
}

test "minutes that the service's clock skips aren't charged, however few" {
  with_cafe(cafe => {
    var pcs = [cafe.pc("pc-1")]
    ana = cafe.seated("Ana", "pc-1", ordinary(10))
    play(edit pcs, 2)
    unaware = pcs[0].message()
    move_clock(each(1m, 2m + 59s, 3m))
    _ = pcs[0].deliver(unaware)
    _ = pcs[0].check_in()
    expect cafe.balance(ana) == [0, 0, 600]

    _ = cafe.resume(ana)
    expect pcs[0].check_in().text_at("status") == "playing"
  })
}

test "minutes that the service's clock skips aren't charged at a computer that sends no sent_at" {
  with_cafe(cafe => {
    var pcs = [cafe.pc("pc-1")]
    ana = cafe.seated("Ana", "pc-1", ordinary(10))
    play(edit pcs, 2)
    pcs[0].tells_time = false
    move_clock(each(1m, 2m + 59s, 3m))
    _ = pcs[0].send()
    expect cafe.balance(ana)[0] == 0
  })
}

type Dating = by_own_clock | left_out | as_null
type Jump = Int where 60 <= it <= 200

// The service's clock may jump by that many seconds, and then half a minute really passes.
data Leg { jump: Jump?, dating: Dating }
type Legs = List<Leg> where it.size <= 12

test "however check-ins are dated, no minute is charged that the service's clock skipped part of" (
  legs: Legs,
) {
  with_cafe(cafe => {
    var pcs = [cafe.pc("pc-1")]
    ana = cafe.seated("Ana", "pc-1", ordinary(60))
    play_to(edit pcs, 1, 5)

    // `behind` is how far the clock has jumped since the computer's last reply.
    var second = 65, behind = 0, skipped = Set<Int>()
    for leg in legs {
      jump = leg.jump else 0
      for lost in second..second + jump { skipped.add(lost / 60) }
      second += jump + 30
      behind += jump
      skip_to(0, second)

      // It counts from a reply's `now`, which is in whole milliseconds.
      own_time = Moment.from_ms(Clock.now().ms()) - 1s * behind
      ending = match leg.dating {
        :by_own_clock => `,"sent_at":` + json.encode(own_time) + "}"
        :left_out => "}"
        :as_null => `,"sent_at":null}`
      }

      reply =
        pcs[0].deliver(`{"boot_id":"boot-1","unlocked_until":` + pcs[0].unlocked_until + ending)
      if reply.status() == 200 {
        pcs[0].unlocked_until = reply.json_at("unlocked_until")
        behind = 0
      }

      _ = cafe.resume(ana)
    }

    expect not cafe.charged_minutes(ana).any(minute => skipped.has(minute))
  })
}

test "a computer whose own time is wrong can't get free minutes, or be charged early" {
  with_cafe(cafe => {
    var pcs = [cafe.pc("pc-1")]
    ana = cafe.seated("Ana", "pc-1", ordinary(10))
    play(edit pcs, 2)
    move_clock(1m)
    (year, status, balance) =
      each(("0000", "paused", [0, 0, 600]), ("9999", "playing", [60, 60, 480]))
    message = pcs[0].message().replace(`"sent_at":"2027`, `"sent_at":"` + year)
    expect pcs[0].deliver(message).text_at("status") == status and cafe.balance(ana) == balance
  })
}

test "a special outlasts a sale that's made while the clock is days ahead" {
  with_cafe(cafe => {
    var pcs = [cafe.pc("pc-1")]
    ana = cafe.seated("Ana", "pc-1", ordinary(30))
    night = cafe.sell(ana, special("17:00", "23:00")).package
    move_clock(48h)
    _ = cafe.sell(ana, group(10, "gaming"))
    move_clock(-48h)

    _ = cafe.resume(ana)
    play(edit pcs, 3)
    expect cafe.show(ana).text_at("computer.paid_by") == night
  })
}

test "a special that's sold while the clock is fast still pays once the clock is put right" {
  with_cafe(cafe => {
    var pcs = [cafe.pc("pc-1")]
    ana = cafe.seated("Ana", "pc-1", ordinary(30))
    move_clock(20m)
    _ = cafe.sell(ana, special("16:00", "23:00"))
    move_clock(-20m)

    _ = cafe.resume(ana)
    play(edit pcs, 25)
    expect not pcs[0].is_told_to_lock() and cafe.balance(ana) == [0, 0, 1800]
  })
}

// This test and the next record limits that README.md gives.
test "a screen that doesn't hear that friends have drained its group stays unlocked for free" {
  with_cafe(cafe => {
    var pcs = ["pc-1", "pc-2", "pc-3"].map(name => cafe.pc(name))
    friends = ["Ana", "Ben", "Cai"].map(name => cafe.customer(name))
    barkada = cafe.sell(friends[2], group(2)).package
    for at, friend in reverse friends {
      _ = cafe.join(barkada, friend)
      _ = cafe.seat(friend, "pc-{at + 1}")
      _ = pcs[at].check_in()
    }

    play(edit pcs[..2], 2)
    expect pcs[2].unlocked_until.contains(time_at(3))
    _ = pcs[2].check_in()
    expect cafe.jun.get("/groups/{barkada}").int_at("seconds.used") == 120
    expect cafe.jun.get("/customers/{friends[2]}/statement").text_at("lines.0.what") == "bought"
  })
}

test "a minute that starts while the reply that unlocks the screen is on its way is charged" {
  with_cafe(cafe => {
    var pcs = [cafe.pc("pc-1")]
    ana = cafe.seated("Ana", "pc-1", ordinary(10))
    move_clock(55s)
    set_disk_fault(:slow(15s))
    _ = pcs[0].check_in()
    set_disk_fault(:ok)
    play(edit pcs, 1)
    expect cafe.balance(ana) == [60, 60, 480]
  })
}

test "the forecast and the meter give a group's last minutes to the same computers" {
  with_cafe(cafe => {
    names = ["pc-2", "pc-10", "pc1", "pc"]
    var pcs = names.map(name => cafe.pc(name))
    friends = names.map(name => cafe.customer("At {name}"))
    barkada = cafe.sell(friends[0], group(6)).package
    for at, friend in friends {
      _ = cafe.join(barkada, friend)
      _ = cafe.seat(friend, names[at])
    }

    for at, edit pc in pcs {
      expect pc.check_in().text_at("locks_at") == time_at([2, 3, 2, 3][at])
    }

    play(edit pcs, 2)
    expect pcs.map(pc => pc.is_told_to_lock()) == [true, false, true, false]
    play(edit pcs, 1)
    expect cafe.jun.get("/groups/{barkada}").int_at("seconds.used") == 360
  })
}

test "the lock is a minute later than the counter said if the computer unlocks a minute late" {
  with_cafe(cafe => {
    var pcs = [cafe.pc("pc-1")]
    ana = cafe.seated("Ana", "pc-1", ordinary(5))
    expect cafe.show(ana).text_at("computer.locks_at") == time_at(6)
    play(edit pcs, 1)
    expect cafe.show(ana).text_at("computer.locks_at") == time_at(7)
  })
}
