import server/scenarios { move_clock }
import ./scenes { group, ordinary, play, special, time_at, with_cafe }

with scenarios

test "the screen locks when predicted, and a top-up unlocks it" {
  with_cafe(cafe => {
    var pcs = [cafe.pc("pc-1")]
    ana = cafe.seated("Ana", "pc-1", ordinary(5))
    first = pcs[0].check_in()
    expect first.text_at("locks_at") == time_at(6) and first.text_at("unlocked_until") == time_at(3)

    play(edit pcs, 5)
    expect pcs[0].check_in().text_at("unlocked_until") == time_at(6)
    expect cafe.balance(ana) == [240, 60, 0]
    play(edit pcs, 3)
    expect pcs[0].is_told_to_lock() and cafe.show(ana).text_at("computer.status") == "out_of_time"

    _ = cafe.sell(ana, ordinary(10))
    expect pcs[0].check_in().text_at("locks_at") == time_at(19)
  })
}

test "nothing is charged before the screen unlocks, or during a pause" {
  with_cafe(cafe => {
    var pcs = [cafe.pc("pc-1")]
    ana = cafe.seated("Ana", "pc-1", ordinary(10))
    play(edit pcs, 1)
    expect cafe.balance(ana) == [0, 0, 600]

    play(edit pcs, 2)
    move_clock(1m)
    _ = cafe.pause(ana)
    play(edit pcs, 5)
    expect pcs[0].is_told_to_lock() and cafe.balance(ana) == [120, 0, 480]
    expect cafe.resume(ana).text_at("locks_at") == time_at(18)
  })
}

test "a move to a gaming machine runs ordinary hours down faster" {
  with_cafe(cafe => {
    var pcs = [cafe.pc("pc-1"), cafe.pc("rig-1", "gaming")]
    ana = cafe.seated("Ana", "pc-1", ordinary(11))
    play(edit pcs, 4)
    expect cafe.seat(ana, "rig-1").text_at("locks_at") == time_at(11)
    play(edit pcs, 4)
    expect pcs[0].is_told_to_lock() and cafe.balance(ana) == [120 + 2 * 90, 90, 270]
  })
}

test "ordinary hours stand still under a special, except on a seat that it doesn't cover" {
  with_cafe(cafe => {
    var pcs = [cafe.pc("pc-1"), cafe.pc("rig-1", "gaming")]
    ana = cafe.seated("Ana", "pc-1", ordinary(10))
    night = cafe.sell(ana, special("17:03", "17:20"))
    expect pcs[0].check_in().text_at("locks_at") == time_at(28)
    play(edit pcs, 8)
    expect cafe.balance(ana) == [120, 0, 480]
      and cafe.show(ana).text_at("computer.paid_by") == night

    _ = cafe.seat(ana, "rig-1")
    play(edit pcs, 3)
    expect cafe.balance(ana) == [210, 90, 300]
  })
}

test "a special that's bought partway through a minute pays for that minute" {
  with_cafe(cafe => {
    var pcs = [cafe.pc("pc-1")]
    ana = cafe.seated("Ana", "pc-1", ordinary(10))
    play(edit pcs, 3)
    move_clock(30s)
    _ = cafe.sell(ana, special("08:00", "20:00"))
    play(edit pcs, 2)
    expect cafe.balance(ana) == [60, 0, 540]
  })
}

test "a group gives out exactly its minutes while friends come and go" {
  with_cafe(cafe => {
    var pcs = ["pc-1", "pc-2", "pc-3"].map(name => cafe.pc(name))
    friends = ["Ana", "Ben", "Cai"].map(name => cafe.customer(name))
    barkada = cafe.sell(friends[0], group(20))
    for at, friend in friends { _ = cafe.seat(friend, "pc-{at + 1}") }
    expect pcs[0].check_in().text_at("locks_at") == time_at(21)

    play(edit pcs, 2)
    for friend in friends { _ = cafe.join(barkada, friend) }
    for edit pc in pcs { expect pc.check_in().text_at("locks_at") == time_at(9) }

    play(edit pcs, 3)
    _ = cafe.leave(barkada, friends[0])
    floor = cafe.jun.get("/computers")
    expect [0, 1, 2].map(at => floor.text_at("computers.{at}.locks_at"))
      == [6, 11, 10].map(at => time_at(at))

    play(edit pcs, 6)
    expect pcs.all(pc => pc.is_told_to_lock())
    expect cafe.jun.get("/groups/{barkada}").json_at("seconds")
      == `{"bought":1200,"used":1200,"unconfirmed":0,"left":0}`
    expect cafe.join(barkada, friends[0]).text_at("error") == "used_up"
  })
}

test "minutes aren't charged if the screen locked because replies were lost" {
  with_cafe(cafe => {
    var pc = cafe.pc("pc-1")
    ana = cafe.seated("Ana", "pc-1", ordinary(10))
    _ = pc.check_in()
    for _ in 0..7 {
      move_clock(1m)
      _ = pc.send()
    }

    expect cafe.balance(ana) == [120, 0, 480]
  })
}

test "a check-in needs a computer's latest key, and has to say what it was last told" {
  with_cafe(cafe => {
    (replaced, pc) = (cafe.pc("pc-1"), cafe.pc("pc-1"))
    expect replaced.send().status() == 401
    expect scenes.Pc { client: cafe.owner }.send().status() == 401
    expect pc.client.post("/check-in", `{}`).status() == 400

    _ = cafe.owner.delete("/computers/pc-1")
    cafe.set_up("pc-1")
    expect pc.send().status() == 401
  })
}
