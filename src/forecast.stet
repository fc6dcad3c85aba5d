// Predicts when screens will lock, if everyone stays where they are and nothing is bought.
import ./clock { Minute }
import ./packages { Package, Seat, Seconds }

// `wallet` has positions in the forecast's list of packages, since friends share some of them.
pub data Sitter { seat: Seat, wallet: List<Size> }

// A package that pays for a sitter. Balances only fall, so it goes on paying until it runs short,
// or until `edge`, when one of the sitter's specials opens or closes.
data Draw { sitter: Size, package: Size, cost: Seconds, edge: Minute }

// Returns the first minute, from `start` on, that nothing pays for at each seat. In each minute the
// sitters draw in order, so an earlier one gets a group's last minute.
pub fn lock_times(take pool: List<Package>, sitters: [Sitter], start: Minute) -> List<Minute> {
  var locks = List.filled(sitters.size, start)
  var drain = List.filled(pool.size, 0)  // seconds a minute, from each package

  // These are at their edge already, so each is chosen afresh in the first minute.
  var draws =
    List.filled_by(sitters.size, sitter => Draw { sitter, package: 0, cost: 0, edge: start })
  var minute = start
  while not draws.is_empty() {
    var kept = 0
    for at in 0..draws.size {
      var draw = draws[at]
      if minute >= draw.edge or pool[draw.package].left() < draw.cost {
        draw = choose(pool, sitters, draw.sitter, minute) else {
          locks[draw.sitter] = minute
          continue
        }
      }

      pool[draw.package].hold(draw.cost)
      drain[draw.package] += draw.cost
      draws[kept] = draw
      kept += 1
    }

    draws.truncate(kept)
    repeats = minutes_alike(pool, draws, drain, minute) else break
    for draw in draws {
      pool[draw.package].hold(draw.cost * repeats)
      drain[draw.package] = 0
    }

    minute += 1 + repeats
  }

  locks
}

fn choose(pool: [Package], sitters: [Sitter], sitter: Size, minute: Minute) -> Draw? {
  Sitter { seat, wallet } = sitters[sitter]
  contents = wallet.map(id => pool[id])
  choice = try packages.payer(contents, seat, minute)

  var edge = Int.max_value()
  for package in contents {
    if package.kind is :special(_, window) and minute < window.closes {
      edge = min(edge, if minute < window.opens { window.opens } else { window.closes })
    }
  }

  Draw { sitter, package: wallet[choice], cost: contents[choice].cost(seat), edge }
}

// How many minutes after this one every draw can be repeated, or none if there are no draws.
fn minutes_alike(pool: [Package], draws: [Draw], drain: [Int], minute: Minute) -> Int? {
  if draws.is_empty() { return none }
  var last = Int.max_value()
  for draw in draws {
    last = min(last, draw.edge - 1)
    if draw.cost > 0 {
      last = min(last, minute + pool[draw.package].left() / drain[draw.package])
    }
  }

  last - minute
}
