// What a forecast has to give: the room played out one minute and one sitter at a time. It's
// written from README.md and NOTES.md, never runs, and calls none of the code that it judges.
import ./forecast { Sitter }
import ./packages { Package, Seat }

// `spent` has the seconds drawn from each package so far, and `playing` the sitters who go on.
pub spec data Room { spent: [Int], playing: [Int], locks: [Int] }

pub spec data End { minute: Int }

// By `end` everybody has been locked out, and these are the minutes in which they were.
pub spec fn ends_with(
  pool: [Package],
  sitters: [Sitter],
  start: Int,
  end: End,
  locks: [Int],
) -> Bool {
  room = room_at(pool, sitters, start, end.minute)
  room.playing.size == 0 and room.locks == locks
}

pub spec fn room_at(pool: [Package], sitters: [Sitter], start: Int, minute: Int) -> Room {
  claim result.spent.size == pool.size and result.locks.size == sitters.size
  decreases minute - start

  if minute <= start {
    return Room {
      spent: pool.map(_ => 0),
      playing: range_list(0, sitters.size),
      locks: sitters.map(_ => start),
    }
  }

  room = room_at(pool, sitters, start, minute - 1)
  after_turns(pool, sitters, room, minute - 1, room.playing.size)
}

// The first `count` of those who are playing have each drawn for this minute, or been locked out.
pub spec fn after_turns(
  pool: [Package],
  sitters: [Sitter],
  room: Room,
  minute: Int,
  count: Int,
) -> Room {
  claim result.spent.size == room.spent.size and result.locks.size == room.locks.size
  decreases count

  if count <= 0 { return Room { ..room, playing: [] } }
  before = after_turns(pool, sitters, room, minute, count - 1)
  who = room.playing.get(count - 1) else return before
  turn(pool, sitters, before, minute, who)
}

pub spec fn turn(pool: [Package], sitters: [Sitter], room: Room, minute: Int, who: Int) -> Room {
  opaque

  claim result.spent.size == room.spent.size and result.locks.size == room.locks.size

  if not (0 <= who < sitters.size and who < room.locks.size) { return room }
  sitter = sitters[who]
  slot = range_list(0, sitter.wallet.size)
      .find_where(slot => pays_first(pool, room.spent, sitter, minute, slot))
    else return Room { ..room, locks: room.locks.with_item_at(who, minute) }
  id = sitter.wallet[slot]
  Room {
    spent: room.spent.with_item_at(id, room.spent[id] + price(pool[id], sitter.seat)),
    playing: room.playing + [who],
    locks: room.locks,
  }
}

// The package at this place in the wallet can pay, and none that goes before it can.
pub spec fn pays_first(
  pool: [Package],
  spent: [Int],
  sitter: Sitter,
  minute: Int,
  slot: Int,
) -> Bool {
  can_pay(pool, spent, sitter, minute, slot) and is_next(pool, spent, sitter, minute, slot)
}

pub spec fn is_next(pool: [Package], spent: [Int], sitter: Sitter, minute: Int, slot: Int) -> Bool {
  every other in 0..sitter.wallet.size {
    if can_pay(pool, spent, sitter, minute, other) {
      order(pool, sitter, slot) < order(pool, sitter, other)
        or (order(pool, sitter, slot) == order(pool, sitter, other) and slot <= other)
    }
  }
}

pub spec fn order(pool: [Package], sitter: Sitter, slot: Int) -> Int {
  id = sitter.wallet.get(slot) else return 0
  package = pool.get(id) else return 0
  packages.place_in_line(package)
}

pub spec fn can_pay(pool: [Package], spent: [Int], sitter: Sitter, minute: Int, slot: Int) -> Bool {
  0 <= slot < sitter.wallet.size
    and sitter.wallet[slot] < pool.size
    and sitter.wallet[slot] < spent.size
    and covers(pool[sitter.wallet[slot]], sitter.seat, minute)
    and (pool[sitter.wallet[slot]].kind is :special(_, _)
      or spent[sitter.wallet[slot]] + price(pool[sitter.wallet[slot]], sitter.seat)
        <= left(pool[sitter.wallet[slot]]))
}

pub spec fn covers(package: Package, seat: Seat, minute: Int) -> Bool {
  match package.kind {
    :special(tier, window) =>
      (tier is :gaming or seat.tier is :standard) and window.opens <= minute < window.closes
    :group(tier) => tier is :gaming or seat.tier is :standard
    :free | :ordinary => true
  }
}

pub spec fn price(package: Package, seat: Seat) -> Int {
  claim result >= 0

  match package.kind {
    :special(_, _) => 0
    :group(_) | :free => 60
    :ordinary => seat.rate
  }
}

pub spec fn left(package: Package) -> Int { package.bought - package.held - package.used }
