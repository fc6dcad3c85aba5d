// Predicts when screens will lock, if everyone stays where they are and nothing is bought.
import ./clock { Minute }
import ./forecast_model as model { Room }
import ./packages { Package, Seat, Seconds }

part proofs/forecast

// `wallet` has positions in the forecast's list of packages, since friends share some of them.
pub data Sitter { seat: Seat, wallet: List<Size> }

// A package that pays for a sitter. Balances only fall, so it goes on paying until it runs short,
// or until `edge`, when one of the sitter's specials opens or closes. `slot` is its place in the
// sitter's wallet.
data Draw {
  sitter: Size,
  package: Size,
  cost: Seconds,
  edge: Minute,
  slot: ProofOnly<Int> = proof_only(0),
}

// Returns the first minute, from `start` on, that nothing pays for at each seat. In each minute the
// sitters draw in order, so an earlier one gets a group's last minute.
pub fn lock_times(take pool: List<Package>, sitters: [Sitter], start: Minute) -> List<Minute> {
  // Skipping ahead gives what playing the room out minute by minute does.
  claim any end: model.End { model.ends_with(old pool, sitters, start, end, result) }

  spec first = pool
  var locks = List.filled(sitters.size, start)
  var drain = List.filled(pool.size, 0)  // seconds a minute, from each package

  // These are at their edge already, so each is chosen afresh in the first minute.
  var draws =
    List.filled_by(sitters.size, sitter => Draw { sitter, package: 0, cost: 0, edge: start })
  var minute = start
  spec var played = start
  while not draws.is_empty() {
    invariant played == minute and start <= minute and every amount in drain { amount >= 0 }

    // The forecast is where the model is at this minute, and each draw holds good until its edge.
    invariant is_at_minute(first, sitters, start, minute, pool, locks, draws)

    spec room = model.room_at(first, sitters, start, minute)
    var kept = 0
    for at in 0..draws.size {
      invariant kept <= at and every amount in drain { amount >= 0 }
      invariant is_at_turn(first, sitters, room, minute, at, pool, locks, draws, kept)

      spec before = model.after_turns(first, sitters, room, minute, at)
      spec after = model.after_turns(first, sitters, room, minute, at + 1)
      prove after == model.turn(first, sitters, before, minute, draws[at].sitter)
      var draw = draws[at]
      if minute >= draw.edge or pool[draw.package].left() < draw.cost {
        draw = choose(
          pool,
          sitters,
          draw.sitter,
          minute,
          proof_only(first),
          proof_only(before.spent),
        ) else {
          locks[draw.sitter] = minute
          continue
        }
      } else {
        proof stays_due(first, sitters, room.spent, minute, draw, before.spent, minute)
      }

      pool[draw.package].hold(draw.cost)
      proof takes_turn(first, sitters, before, minute, draw)
      proof stays_due(first, sitters, before.spent, minute, draw, after.spent, minute)
      prove every i in 0..kept { is_due(first, sitters, after.spent, minute, draws[i]) } by {
        stays_due(first, sitters, before.spent, minute, draws[i], after.spent, minute)
      }

      drain[draw.package] += draw.cost
      draws[kept] = draw
      kept += 1
    }

    draws.truncate(kept)
    spec next = model.room_at(first, sitters, start, minute + 1)
    prove next == model.after_turns(first, sitters, room, minute, room.playing.size)
    spec played = minute + 1
    repeats = minutes_alike(pool, draws, drain, minute) else break
    for done, draw in draws {
      invariant every id in 0..pool.size {
        pool[id].kind == first[id].kind
          and model.left(pool[id])
            == model.left(first[id]) - next.spent[id] - repeats * rate(draws[..done], id)
      }

      pool[draw.package].hold(draw.cost * repeats)
      drain[draw.package] = 0
    }

    proof repeats_all(first, sitters, start, minute, next, draws, repeats)
    minute += 1 + repeats
    spec played = minute
  }

  locks
}

fn choose(
  pool: [Package],
  sitters: [Sitter],
  sitter: Size,
  minute: Minute,
  first: ProofOnly<[Package]>,
  spent: ProofOnly<[Int]>,
) -> Draw? {
  require minute < Int.max_value()
  proved require is_in_step(pool, first, spent)
  claim sitter < sitters.size
  claim if result is some(draw) {
    draw.sitter == sitter and minute < draw.edge and is_due(first, sitters, spent, minute, draw)
  } else {
    every slot in 0..sitters[sitter].wallet.size {
      not model.can_pay(first, spent, sitters[sitter], minute, slot)
    }
  }

  Sitter { seat, wallet } = sitters[sitter]
  contents = wallet.map(id => pool[id])
  choice = try packages.payer(contents, seat, minute)

  var edge = Int.max_value()
  for package in contents {
    if package.kind is :special(_, window) and minute < window.closes {
      edge = min(edge, if minute < window.opens { window.opens } else { window.closes })
    }
  }

  Draw {
    sitter,
    package: wallet[choice],
    cost: contents[choice].cost(seat),
    edge,
    slot: proof_only(choice),
  }
}

// How many minutes after this one every draw can be repeated, or none if there are no draws.
fn minutes_alike(pool: [Package], draws: [Draw], drain: [Int], minute: Minute) -> Int? {
  proved require every draw in draws { minute < draw.edge }, every amount in drain { amount >= 0 }
  claim (result is none) == draws.is_empty()
  claim if result is some(count) {
    0 <= count and every draw in draws { minute + count < draw.edge }
  }

  if draws.is_empty() { return none }
  var last = Int.max_value()
  for draw in draws {
    last = min(last, draw.edge - 1)
    if draw.cost > 0 {
      last = min(last, minute + pool[draw.package].left() / drain[draw.package])
    }
  }

  last - minute
}
