import server/scenarios
import ./scenes { group, ordinary, parts, play_to, skip_to, special, time_at, with_cafe }

with scenarios

test "friends join and leave, and the minutes stay with the package" {
  with_cafe(cafe => {
    (ana, ben) = (cafe.customer("Ana"), cafe.customer("Ben"))
    barkada = cafe.sell(ana, group(300)).package
    for _ in 0..2 { expect cafe.join(barkada, ben).int_at("friends.size") == 2 }
    expect cafe.show(ben).int_at("packages.size") == 1

    expect cafe.leave(barkada, ana).text_at("friends.0.name") == "Ben"
    expect cafe.show(ana).int_at("packages.size") == 0
    expect cafe.leave(barkada, ben).int_at("friends.size") == 0
    expect cafe.join(barkada, ana).int_at("minutes_left") == 300
    expect cafe.join(barkada, "nobody").status() == 404
  })
}

test "nobody can join someone's ordinary hours or special" {
  with_cafe(cafe => {
    (ana, ben) = (cafe.customer("Ana"), cafe.customer("Ben"))
    package = cafe.sell(ana, each(ordinary(60), special("22:00", "06:00"))).package
    expect cafe.join(package, ben).status() == 404
    expect cafe.leave(package, ana).status() == 404
    expect cafe.jun.get("/groups/{package}").status() == 404
  })
}

test "a friend who's out of the group as each minute starts gets just the minutes bought" {
  with_cafe(cafe => {
    var pcs = [cafe.pc("pc-1")]
    ana = cafe.customer("Ana")
    barkada = cafe.sell(ana, group(3)).package
    _ = cafe.seat(ana, "pc-1")
    for minute in 1..=4 {
      play_to(edit pcs, minute - 1, 55)
      expect pcs[0].is_unlocked()
      _ = cafe.leave(barkada, ana)
      play_to(edit pcs, minute, 2)
      expect cafe.join(barkada, ana).status() == 200
      expect pcs[0].is_unlocked() == (minute < 4)
    }

    play_to(edit pcs, 4, 5)
    expect pcs[0].is_told_to_lock() and cafe.charged_minutes(ana) == [1, 2, 3]
    expect cafe.group_seconds(barkada) == "180 180 0 0"
  })
}

test "the part-minute in which a screen is unlocked stays free for someone who joins a group" {
  with_cafe(cafe => {
    var pcs = ["pc-1", "pc-2"].map(name => cafe.pc(name))
    (ana, ben) = (cafe.customer("Ana"), cafe.seated("Ben", "pc-2", ordinary(10)))
    (barkada, other) =
      (cafe.sell(ana, group(10)).package, cafe.sell(cafe.customer("Cy"), group(10)).package)
    _ = cafe.seat(ana, "pc-1")
    play_to(edit pcs, 0, 30)
    expect cafe.join(other, ben).int_at("seconds.left") == 600

    play_to(edit pcs, 0, 55)
    _ = cafe.leave(barkada, ana)
    play_to(edit pcs, 1, 10)
    expect pcs[0].is_told_to_lock() and cafe.join(barkada, ana).int_at("seconds.left") == 600

    play_to(edit pcs, 3, 5)
    expect cafe.charged_minutes(ana) == [2] and cafe.charged_minutes(ben) == [1, 2]
  })
}

test "a minute that's drawn for late is confirmed or returned like any other" {
  with_cafe(cafe => {
    var pcs = [cafe.pc("pc-1")]
    ana = cafe.customer("Ana")
    barkada = cafe.sell(ana, group(10)).package
    _ = cafe.seat(ana, "pc-1")
    play_to(edit pcs, 0, 55)
    _ = cafe.leave(barkada, ana)

    // Two minutes start before the computer is next heard from.
    skip_to(2, 2)
    expect cafe.join(barkada, ana).int_at("seconds.unconfirmed") == 120
    (has_power, balance) = each((true, [60, 60, 480]), (false, [0, 0, 600]))
    if not has_power { pcs[0].reboot() }
    play_to(edit pcs, 2, 5)
    expect cafe.balance(ana) == balance
  })
}

test "buying a group is joining it, so it pays for a minute that nothing else could" {
  with_cafe(cafe => {
    var pcs = [cafe.pc("pc-1")]
    ana = cafe.customer("Ana")
    barkada = cafe.sell(ana, group(10)).package
    _ = cafe.seat(ana, "pc-1")
    play_to(edit pcs, 0, 55)
    _ = cafe.leave(barkada, ana)
    skip_to(1, 2)
    _ = cafe.sell(ana, special("17:02", "20:00"))

    // Unless she has bought by 17:01:05, her screen is locked from then until 17:01:25.
    (second, drawn) = each((4, 60), (30, 0))
    play_to(edit pcs, 1, second)
    expect cafe.try_sell(ana, group(5)).int_at("seconds.unconfirmed") == drawn
    expect cafe.join(barkada, ana).int_at("seconds.unconfirmed") == 0
  })
}

test "a group doesn't pay for a minute at a screen that had locked, whatever it was last told" {
  with_cafe(cafe => {
    var pcs = [cafe.pc("pc-1")]
    ana = cafe.seated("Ana", "pc-1", ordinary(10))
    barkada = cafe.sell(cafe.customer("Ben"), group(10)).package
    _ = pcs[0].send()
    skip_to(1)
    play_to(edit pcs, 1, 30)
    expect pcs[0].is_unlocked() and cafe.join(barkada, ana).int_at("seconds.left") == 600
  })
}

test "a screen locks in a minute that nothing pays for, though a special opens in the next" {
  with_cafe(cafe => {
    var pcs = [cafe.pc("pc-1")]
    ana = cafe.customer("Ana")
    barkada = cafe.sell(ana, group(60)).package
    _ = cafe.sell(ana, special("17:05", "20:00"))
    _ = cafe.seat(ana, "pc-1")
    play_to(edit pcs, 3, 55)
    _ = cafe.leave(barkada, ana)
    skip_to(4)
    expect cafe.show(ana).text_at("computer.status") == "out_of_time"

    skip_to(4, 2)
    (is_put_back, lock, charged, seconds) = each(
      (false, 180, [1, 2, 3, 5][..], "3600 180 0 3420"),
      (true, 180 + 56, [1, 2, 3, 4, 5][..], "3600 240 0 3360"),
    )
    if is_put_back { _ = cafe.join(barkada, ana) }
    play_to(edit pcs, 4, 5)
    expect pcs[0].is_told_to_lock() != is_put_back

    skip_to(4, 25)
    expect parts(pcs[0].check_in(), ["status", "locks_at"]) == "playing {time_at(lock)}"
    expect pcs[0].is_unlocked()
    play_to(edit pcs, 6, 5)
    expect cafe.charged_minutes(ana) == charged and cafe.group_seconds(barkada) == seconds
  })
}
