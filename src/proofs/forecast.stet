// Why skipping ahead gives what the model does.
part of forecast

// The forecast's packages are the first ones, less what the model has spent.
spec fn is_in_step(pool: [Package], first: [Package], spent: [Int]) -> Bool {
  pool.size == first.size and spent.size == first.size and every id in 0..pool.size {
    pool[id].kind == first[id].kind and model.left(pool[id]) == model.left(first[id]) - spent[id]
  }
}

// None of the sitter's specials opens or closes after `minute` and before `edge`.
spec fn is_calm(pool: [Package], sitter: Sitter, minute: Int, edge: Int) -> Bool {
  every id in sitter.wallet {
    id < pool.size
      and if pool[id].kind is :special(_, window) {
        (window.opens <= minute or edge <= window.opens)
          and (window.closes <= minute or edge <= window.closes)
      } else {
        true
      }
  }
}

// Until its edge, the draw's package is the one to pay for as long as it has enough.
spec fn is_due(pool: [Package], sitters: [Sitter], spent: [Int], minute: Int, draw: Draw) -> Bool {
  opaque
  draw.sitter < sitters.size
    and 0 <= draw.slot < sitters[draw.sitter].wallet.size
    and sitters[draw.sitter].wallet[draw.slot] == draw.package
    and draw.package < pool.size
    and spent.size == pool.size
    and draw.cost == model.price(pool[draw.package], sitters[draw.sitter].seat)
    and model.covers(pool[draw.package], sitters[draw.sitter].seat, minute)
    and model.is_next(pool, spent, sitters[draw.sitter], minute, draw.slot)
    and is_calm(pool, sitters[draw.sitter], minute, draw.edge)
}

spec fn has_grown(before: [Int], after: [Int]) -> Bool {
  after.size == before.size and every id in 0..before.size { before[id] <= after[id] }
}

// The seconds that these draws take from a package in a minute.
spec fn rate(draws: [Draw], id: Int) -> Int {
  claim result >= 0

  draws.sum(draw => if draw.package == id { draw.cost } else { 0 })
}

spec fn are_playing(draws: [Draw], playing: [Int]) -> Bool {
  draws.size == playing.size and every at in 0..draws.size { draws[at].sitter == playing[at] }
}

spec fn is_at_minute(
  first: [Package],
  sitters: [Sitter],
  start: Int,
  minute: Int,
  pool: [Package],
  locks: [Int],
  draws: [Draw],
) -> Bool {
  room = model.room_at(first, sitters, start, minute)
  is_in_step(pool, first, room.spent)
    and locks == room.locks
    and are_playing(draws, room.playing)
    and every draw in draws {
      draw.edge <= minute or is_due(first, sitters, room.spent, minute, draw)
    }
}

// Partway through a minute, `at` sitters have had their turns, and `kept` of those play on.
spec fn is_at_turn(
  first: [Package],
  sitters: [Sitter],
  room: Room,
  minute: Int,
  at: Int,
  pool: [Package],
  locks: [Int],
  draws: [Draw],
  kept: Int,
) -> Bool {
  now = model.after_turns(first, sitters, room, minute, at)
  0 <= kept <= at <= draws.size
    and draws.size == room.playing.size
    and is_in_step(pool, first, now.spent)
    and locks == now.locks
    and are_playing(draws[..kept], now.playing)
    and every i in 0..kept {
      minute < draws[i].edge and is_due(first, sitters, now.spent, minute, draws[i])
    }
    and every i in at..draws.size {
      draws[i].sitter == room.playing[i]
        and (draws[i].edge <= minute or is_due(first, sitters, room.spent, minute, draws[i]))
    }
}

proof fn stays_due(
  pool: [Package],
  sitters: [Sitter],
  spent: [Int],
  minute: Int,
  draw: Draw,
  later_spent: [Int],
  later: Int,
) {
  require is_due(pool, sitters, spent, minute, draw),
    has_grown(spent, later_spent),
    minute <= later < draw.edge
  claim is_due(pool, sitters, later_spent, later, draw)
}

proof fn takes_turn(pool: [Package], sitters: [Sitter], room: Room, minute: Int, draw: Draw) {
  require is_due(pool, sitters, room.spent, minute, draw), room.locks.size == sitters.size
  require draw.package < pool.size, room.spent.size == pool.size
  require room.spent[draw.package] + draw.cost <= model.left(pool[draw.package])
  claim model.turn(pool, sitters, room, minute, draw.sitter) == Room {
    spent: room.spent.with_item_at(draw.package, room.spent[draw.package] + draw.cost),
    playing: room.playing + [draw.sitter],
    locks: room.locks,
  }

  prove range_list(0, sitters[draw.sitter].wallet.size)[draw.slot] == draw.slot
}

// In a minute that every draw has enough for, the model makes just those draws.
proof fn repeats_once(
  pool: [Package],
  sitters: [Sitter],
  room: Room,
  minute: Int,
  draws: [Draw],
  count: Int,
) {
  require 0 <= count <= draws.size, are_playing(draws, room.playing)
  require room.spent.size == pool.size, room.locks.size == sitters.size
  require every draw in draws {
    draw.package < pool.size
      and minute < draw.edge
      and is_due(pool, sitters, room.spent, minute, draw)
  }

  require every id in 0..pool.size { room.spent[id] + rate(draws, id) <= model.left(pool[id]) }
  claim model.after_turns(pool, sitters, room, minute, count).playing == room.playing[..count]
  claim model.after_turns(pool, sitters, room, minute, count).locks == room.locks
  claim every id in 0..pool.size {
    model.after_turns(pool, sitters, room, minute, count).spent[id]
      == room.spent[id] + rate(draws[..count], id)
  }

  decreases count

  if count > 0 {
    repeats_once(pool, sitters, room, minute, draws, count - 1)
    before = model.after_turns(pool, sitters, room, minute, count - 1)
    draw = draws[count - 1]
    takes_turn(pool, sitters, before, minute, draw)
  }
}

// So it does in each of the `times` minutes that follow this one.
proof fn repeats_all(
  pool: [Package],
  sitters: [Sitter],
  start: Int,
  minute: Int,
  room: Room,
  draws: [Draw],
  times: Int,
) {
  require start <= minute, 0 <= times, room == model.room_at(pool, sitters, start, minute + 1)
  require are_playing(draws, room.playing), room.spent.size == pool.size
  require every draw in draws {
    draw.package < pool.size
      and minute + times < draw.edge
      and is_due(pool, sitters, room.spent, minute, draw)
  }

  require every id in 0..pool.size {
    room.spent[id] + times * rate(draws, id) <= model.left(pool[id])
  }

  claim model.room_at(pool, sitters, start, minute + 1 + times).playing == room.playing
  claim model.room_at(pool, sitters, start, minute + 1 + times).locks == room.locks
  claim every id in 0..pool.size {
    model.room_at(pool, sitters, start, minute + 1 + times).spent[id]
      == room.spent[id] + times * rate(draws, id)
  }

  decreases times

  if times > 0 {
    repeats_all(pool, sitters, start, minute, room, draws, times - 1)
    before = model.room_at(pool, sitters, start, minute + times)
    repeats_once(pool, sitters, before, minute + times, draws, draws.size)
  }
}
