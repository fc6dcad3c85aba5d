// Works out which screens should be unlocked, and until when.
import ./clock { Minute }
import ./forecast { Sitter }
import ./packages { Package }
import ./specs
import ./state { Computer, State }

// Someone who's out of time may have gone home, once their screen has been locked for this long.
const longest_lock = 10

// Returns when each of these screens should lock, by the computer's name. It leaves out those that
// should be locked now, and may include their friends'.
pub fn lock_times(state: State, names: [Text]) -> Map<Text, Minute> {
  claim every name, _ in result { is_playing(state, name) }
  claim every name in names {
    if is_paid_for(state, name) { result.has(name) }
  }

  var seen = Set<Text>(), locks = Map<Text, Minute>()
  next = state.minute + 1
  for done, name in names {
    if seen.has(name) { continue }
    players = circle_of(state, name)
    for at, lock in forecast_for(state, players, next) {
      invariant every other in names[..done] {
        if is_playing(state, other) { seen.has(other) }
      }

      invariant every player in players[..at] { seen.has(player.name) }
      invariant every other in seen {
        if is_paid_for(state, other) { locks.has(other) }
      }

      member = players[at].name
      seen.add(member)

      // A whole minute has to be paid for. Part of one is free, for someone who can pay for the
      // next.
      starts_free = players[at].starts_mid_minute and lock > next
      if starts_free or state.holds.has((member, state.minute)) { locks[member] = lock }
    }
  }

  locks
}

pub fn lock_time(state: State, name: Str) -> Minute? { lock_times(state, [name]).get(name) }

// The computers of the group's friends, other than this buyer, who may have gone home.
pub fn abandoned(state: State, group: Str, buyer: Str) -> List<Text> {
  claim every name in result { specs.is_locked_out_friend(state, group, buyer, name) }

  names = state.computers.all().keys().filter(name => {
    state.computers.get(name)?.sitting is some(sitting)
      and sitting.customer != buyer
      and sitting.unlocked_until is none
      and max(sitting.since, sitting.last_unlocked) <= state.minute - longest_lock
      and player_at(state, name) is some(player)
      and player.wallet.has(group)
  })

  locks = lock_times(state, names)
  names.filter(name => not locks.has(name))
}

// Someone whose time is running, or will be from their computer's next check-in.
data Player {
  name: Text,
  seat: packages.Seat,
  wallet: List<Text>,
  starts_mid_minute: Bool,  // They can have only what's left of the present minute.
}

spec fn is_playing(state: State, name: Str) -> Bool {
  state.computers.row(name)?.sitting?.is_paused == false
    and state.computers.row(name)?.contact is not none
}

spec fn is_paid_for(state: State, name: Str) -> Bool {
  is_playing(state, name) and state.holds.row((name, state.minute)) is not none
}

fn player_at(state: State, name: Str) -> Player? {
  claim (result is not none) == is_playing(state, name)
  claim if result is some(player) { player.name == name }

  computer = try state.computers.get(name)
  sitting = try computer.sitting
  if sitting.is_paused or computer.contact is none { return none }
  Player {
    name,
    seat: computer.seat,
    wallet: state.customer(sitting.customer).wallet,
    starts_mid_minute: not computer.is_unlocked_for(state.minute),
  }
}

// The player at this computer, their friends, their friends' friends and so on, since each can
// bring another's lock forward. They're in the order in which the meter draws for them.
fn circle_of(state: State, name: Str) -> List<Player> {
  claim every player in result { is_playing(state, player.name) }
  claim if is_playing(state, name) {
    any player in result { player.name == name }
  }

  var circle: List<Player> = [player_at(state, name) else return []]
  var computers = Set.of([Text(name)]), package_ids = Set<Text>(), done = 0
  while done < circle.size {
    invariant every player in circle { is_playing(state, player.name) }

    for id in copy circle[done].wallet {
      if not package_ids.add(id) { continue }
      for friend in state.customers.all_with_key(it => it.package, id).keys() {
        other = state.seat_of(friend) else continue
        if computers.add(other) and player_at(state, other) is some(player) { circle.push(player) }
      }
    }

    done += 1
  }

  circle.sorted_by(player => player.name[..])
}

fn forecast_for(state: State, players: [Player], start: Minute) -> List<Minute> {
  claim result.size == players.size

  var pool = List<Package>(), positions = Map<Text, Size>(), sitters = List<Sitter>()
  for player in players {
    for id in player.wallet {
      if positions.has(id) { continue }
      positions[id] = pool.size
      pool.push(state.package(id))
    }

    sitters.push(Sitter { seat: player.seat, wallet: player.wallet.map(id => positions[id]) })
  }

  forecast.lock_times(pool, sitters, start)
}
