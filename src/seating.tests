import tasks
import server/scenarios { move_clock, power_loss, start }
import ./scenes { ordinary, play, play_to, skip_to, with_cafe }

with scenarios

test "a move frees the old computer, and a paused customer stays paused" {
  with_cafe(cafe => {
    ana = cafe.customer("Ana")
    for name in ["pc-1", "pc-2"] { cafe.set_up(name) }
    expect cafe.pause(ana).text_at("error") == "not_seated"
    expect cafe.seat(ana, "pc-3").status() == 404
    for _ in 0..2 {
      expect cafe.seat(ana, "pc-1").text_at("customer.name") == "Ana"
    }

    expect cafe.pause(ana).text_at("status") == "paused"
    expect cafe.seat(ana, "pc-2").text_at("status") == "paused"
    expect cafe.jun.get("/computers").text_at("computers.0.status") == "vacant"
    expect cafe.resume(ana).text_at("status") != "paused"

    expect cafe.unseat(ana).status() == 204
    expect cafe.jun.get("/computers").text_at("computers.1.status") == "vacant"
  })
}

test "a computer isn't repriced or removed under a customer" {
  with_cafe(cafe => {
    cafe.set_up("pc-1")
    _ = cafe.seat(cafe.customer("Ana"), "pc-1")
    expect cafe.owner.put("/computers/pc-1", `{"tier":"gaming"}`).text_at("error") == "occupied"
    expect cafe.owner.delete("/computers/pc-1").text_at("error") == "occupied"
  })
}

test "when two customers are sent to one computer at once, only one gets it" {
  with_cafe(cafe => {
    cafe.set_up("pc-1")
    both = [cafe.customer("Ana"), cafe.customer("Ben")]
    statuses =
      simulate(only: [], () => tasks.map_index(2, at => cafe.seat(both[at], "pc-1").status()))
    expect statuses.has(200) and statuses.has(409)
  })
}

test "someone who has waited ten minutes for a computer is paused, and keeps their time" {
  with_cafe(cafe => {
    var pcs = [cafe.new_pc("pc-1")]
    skip_to(0, 30)
    ana = cafe.seated("Ana", "pc-1", ordinary(60))
    skip_to(5)
    _ = cafe.seat(ana, "pc-1")
    _ = cafe.resume(ana)
    skip_to(9, 59)
    expect cafe.show(ana).text_at("computer.status") == "waiting_for_computer"

    restarts = each(false, true)
    if restarts { power_loss() }
    skip_to(10)
    if restarts { start([]) }
    expect cafe.show(ana).text_at("computer.status") == "paused"

    play_to(edit pcs, 13)
    expect pcs[0].is_told_to_lock() and cafe.balance(ana) == [0, 0, 3600]
    _ = cafe.resume(ana)
    expect pcs[0].check_in().text_at("status") == "playing"
  })
}

test "a computer that checks in within the ten minutes ends the wait" {
  with_cafe(cafe => {
    var pcs = [cafe.new_pc("pc-1")]
    skip_to(0, 30)
    ana = cafe.seated("Ana", "pc-1", ordinary(60))
    skip_to(9, 50)
    _ = pcs[0].check_in()
    expect pcs[0].is_unlocked()
    play_to(edit pcs, 12, 5)
    expect cafe.charged_minutes(ana) == [10, 11]
  })
}

test "someone who's resumed in a blackout and goes home isn't charged the next day" {
  with_cafe(cafe => {
    var pcs = [cafe.pc("pc-1")]
    ana = cafe.seated("Ana", "pc-1", ordinary(171))
    _ = pcs[0].check_in()
    move_clock(20m)
    expect cafe.resume(ana).text_at("status") == "waiting_for_computer"
    move_clock(15h)
    pcs[0].reboot()
    play(edit pcs, 5)
    expect pcs[0].is_told_to_lock() and cafe.balance(ana) == [0, 0, 171 * 60]
  })
}

test "a move to another computer that's off starts a new wait, and so does a resume after a pause" {
  with_cafe(cafe => {
    for name in ["pc-1", "pc-2"] { cafe.set_up(name) }
    ana = cafe.seated("Ana", "pc-1", ordinary(60))
    skip_to(9)
    if each(false, true) {
      _ = cafe.seat(ana, "pc-2")
    } else {
      _ = cafe.pause(ana)
      _ = cafe.resume(ana)
    }

    skip_to(18, 59)
    expect cafe.show(ana).text_at("computer.status") == "waiting_for_computer"
    skip_to(19)
    expect cafe.show(ana).text_at("computer.status") == "paused"
  })
}

// This records a limit that README.md gives.
test "someone who's seated at a computer while it restarts is paused, and keeps their time" {
  with_cafe(cafe => {
    var pcs = [cafe.pc("pc-1")]
    play_to(edit pcs, 0, 45)
    pcs[0].reboot()
    skip_to(1)
    ana = cafe.seated("Ana", "pc-1", ordinary(60))
    expect cafe.show(ana).text_at("computer.status") == "playing"

    skip_to(1, 30)
    expect pcs[0].check_in().text_at("status") == "paused"
    expect pcs[0].is_told_to_lock() and cafe.balance(ana) == [0, 0, 3600]
  })
}
