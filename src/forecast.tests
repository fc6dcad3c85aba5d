import ./clock { Window }
import ./packages { Kind, Tier }

const standard = Seat { tier: :standard, rate: 60 }
const gaming = Seat { tier: :gaming, rate: 90 }

fn package(kind: Kind, minutes: Size) -> Package {
  var made = Package(kind)
  made.add(minutes * 60)
  made
}

fn special(tier: Tier, opens: Int, closes: Int) -> Package {
  Package(:special(tier, Window { opens, closes }))
}

test "ordinary hours wait out a special, but only if they last until it opens" {
  sitters = [Sitter { seat: standard, wallet: [0, 1] }]
  expect lock_times([package(:ordinary, 60), special(:standard, 40, 500)], sitters, 0) == [520]
  expect lock_times([package(:ordinary, 40), special(:standard, 40, 500)], sitters, 0) == [500]
  expect lock_times([package(:ordinary, 39), special(:standard, 40, 500)], sitters, 0) == [39]
}

test "an hour lasts 40 minutes on a gaming machine" {
  expect lock_times([package(:ordinary, 60)], [Sitter { seat: gaming, wallet: [0] }], 0) == [40]
}

test "friends drain a group together, and the first of them get the odd minutes" {
  friend = Sitter { seat: standard, wallet: [0] }
  expect lock_times([package(:group(:standard), 302)], [friend, friend, friend], 0)
    == [101, 101, 100]
}

test "nobody is seated, or somebody has nothing" {
  expect lock_times([], [], 7).is_empty()
  expect lock_times([], [Sitter { seat: standard, wallet: [] }], 7) == [7]
}

// The same forecast, without skipping any minutes.
fn minute_by_minute(take pool: List<Package>, sitters: [Sitter]) -> List<Minute> {
  var locks: List<Minute?> = List.filled(sitters.size, none), minute = 0
  while locks.has(none) {
    for at, sitter in sitters {
      match packages.payer(sitter.wallet.map(id => pool[id]), sitter.seat, minute) {
        some(choice) => {
          cost = pool[sitter.wallet[choice]].cost(sitter.seat)
          pool[sitter.wallet[choice]].hold(cost)
        }
        none => if locks[at] is none { locks[at] = minute }
      }
    }

    minute += 1
  }

  locks.filter_map(lock => lock)
}

type Few = Int where 0 <= it <= 30
type Bought = hours(Few) | night(Tier, Few, Few)
data Friend { seat: Seat, own: [Bought; 2], is_in: [Bool; 3] }

test "skipping ahead gives what going minute by minute does" (
  groups: [(Tier, Few); 3],
  friends: List<Friend>,
) {
  var pool = groups.map(((tier, minutes)) => package(:group(tier), minutes * 3))
  var sitters = List<Sitter>()
  for friend in friends {
    var wallet = List<Size>()
    for id, is_in in friend.is_in {
      if is_in { wallet.push(id) }
    }

    for bought in friend.own {
      wallet.push(pool.size)
      pool.push(match bought {
        :hours(minutes) => package(:ordinary, minutes)
        :night(tier, opens, length) => special(tier, opens - 5, opens - 4 + length)
      })
    }

    sitters.push(Sitter { seat: friend.seat, wallet })
  }

  expect lock_times(pool, sitters, 0) == minute_by_minute(pool, sitters)
}
