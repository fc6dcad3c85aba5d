import server/scenarios
import ./check_ins
import ./meter
import ./packages { Seat }
import ./scenes { group, play_to, skip_to, time_at, with_cafe }
import ./state { Contact, Customer, Sitting }

test "a prediction counts friends' friends" with scenarios {
  with_cafe(cafe => {
    var pcs = ["pc-1", "pc-2", "pc-3"].map(name => cafe.new_pc(name))
    friends = ["Ana", "Ben", "Cy"].map(name => cafe.customer(name))
    (long, short) =
      (cafe.sell(friends[0], group(20)).package, cafe.sell(friends[1], group(10)).package)
    _ = cafe.join(long, friends[1])
    _ = cafe.join(short, friends[2])
    for at, friend in friends { _ = cafe.seat(friend, "pc-{at + 1}") }

    play_to(edit pcs, 0, 24)
    skip_to(0, 25)
    locks = [14, 13, 6]
    for at, edit pc in pcs {
      expect pc.check_in().text_at("locks_at") == time_at(locks[at])
    }

    for minute in 1..=14 {
      play_to(edit pcs, minute)
      expect pcs.map(pc => pc.is_unlocked()) == locks.map(lock => minute < lock)
    }
  })
}

test "a prediction doesn't count a friend whose computer is off" with scenarios {
  with_cafe(cafe => {
    var pcs = [cafe.new_pc("pc-1")]
    cafe.set_up("pc-2")
    (ana, ben) = (cafe.customer("Ana"), cafe.customer("Ben"))
    _ = cafe.join(cafe.sell(ana, group(10)).package, ben)
    for at, friend in [ana, ben] { _ = cafe.seat(friend, "pc-{at + 1}") }

    skip_to(0, 5)
    expect pcs[0].check_in().text_at("locks_at") == time_at(11)
    for minute in 1..=11 {
      play_to(edit pcs, minute)
      expect pcs[0].is_unlocked() == (minute < 11)
    }
  })
}

type GroupSize = Int where 1 <= it <= 12
type Presence = playing | paused | switched_off

// The friends sit in a row, with a group between each two, so one can reach another through
// several.
data Friend { presence: Presence, joins_left: Bool, joins_right: Bool, prefers_left: Bool }

fn row_of(friends: [Friend], groups: [GroupSize]) -> State {
  var state = State {}
  for at, minutes in groups {
    var package = Package(:group(:standard))
    package.add(minutes * 60)
    state.packages.insert("group{at}", package)
  }

  for at, friend in friends {
    var wallet = List<Text>()
    if friend.joins_right { wallet.push("group{at + 1}") }
    if friend.joins_left { wallet.push("group{at}") }
    if friend.prefers_left { wallet.reverse() }
    state.customers.insert("c{at}", Customer { name: "Friend", wallet })
    state.computers.insert("pc{at}", Computer {
      seat: Seat { tier: :standard, rate: 60 },
      sitting: Sitting { customer: "c{at}", is_paused: friend.presence is :paused },
    })
  }

  state
}

// Each computer that's on checks in. Returns when each is told that it will lock.
fn check_in_all(edit state: State, friends: [Friend]) -> List<Minute?> {
  List.filled_by(friends.size, at => {
    if friends[at].presence is :switched_off { return none }
    obeyed = state.computers.get("pc{at}")?.sitting?.unlocked_until
    check_ins.check_in(edit state, "pc{at}", "boot", obeyed).locks_at
  })
}

test "each reply predicts just the minutes that the meter draws, whoever shares a group" (
  friends: [Friend; 5],
  groups: [GroupSize; 6],
) {
  var state = row_of(friends, groups)
  _ = check_in_all(edit state, friends)
  locks = check_in_all(edit state, friends)
  for minute in 1..=25 {
    meter.catch_up(edit state, minute)
    for at, lock in locks {
      expect state.holds.has(("pc{at}", minute)) == (minute < (lock else 0))
    }

    _ = check_in_all(edit state, friends)
  }
}

test "someone who was locked already in older data counts from when they were seated" {
  var state = State { minute: each(109, 110) }
  state.packages.insert("group", Package(:group(:standard)))
  state.customers.insert("ben", Customer { name: "Ben", wallet: ["group"] })
  state.computers.insert("pc", Computer {
    seat: Seat { tier: :standard, rate: 60 },
    sitting: Sitting { customer: "ben", since: 100 },
    contact: Contact { minute: 108, boot_id: "boot" },
  })

  _ = check_ins.check_in(edit state, "pc", "boot", none)
  expect abandoned(state, "group", "ana").has("pc") == (state.minute == 110)
}
