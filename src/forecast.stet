// Predicts when screens will lock, if everyone stays where they are and nothing is bought.
import ./clock { Minute }
import ./packages { Package, Seat }

// `wallet` has positions in the forecast's list of packages, since friends share some of them.
pub data Sitter { seat: Seat, wallet: List<Size> }

// Returns the first minute, from `start` on, that nothing pays for at each seat. In each minute the
// sitters draw in order, so an earlier one gets a group's last minute.
pub fn lock_times(take pool: List<Package>, sitters: [Sitter], start: Minute) -> List<Minute> {
  var locks = List.filled(sitters.size, start)
  var playing = List.filled_by(sitters.size, at => at)
  var minute = start
  while not playing.is_empty() {
    var drain = List.filled(pool.size, 0), still_playing = List<Int>()
    for at in playing {
      Sitter { seat, wallet } = sitters[at]
      choice = packages.payer(wallet.map(id => pool[id]), seat, minute) else {
        locks[at] = minute
        continue
      }

      edit package = pool[wallet[choice]]
      cost = package.cost(seat)
      package.hold(cost)
      drain[wallet[choice]] += cost
      still_playing.push(at)
    }

    repeats = minutes_alike(pool, drain, minute)
    for id, edit package in pool { package.hold(drain[id] * repeats) }
    minute += 1 + repeats
    playing = still_playing
  }

  locks
}

// How many minutes after this one go the same way. Balances only fall, so the same packages pay
// until one of them runs short, or a special opens or closes.
fn minutes_alike(pool: [Package], drain: [Int], minute: Minute) -> Int {
  var limits = List<Int>()
  for id, package in pool {
    if drain[id] > 0 { limits.push(package.left() / drain[id]) }
    if package.kind is :special(_, window) and minute < window.closes {
      edge = if minute < window.opens { window.opens } else { window.closes }
      limits.push(edge - minute - 1)
    }
  }

  limits.min() else 0  // Without a limit, nobody was paid for.
}
