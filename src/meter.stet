// Runs down time. As each minute starts, it's held from a package for every unlocked screen. It's
// charged once its computer confirms it, and otherwise it's given back.
import error
import server/http { Request, Response }
import server/saved_state
import ./clock { Minute, Window }
import ./packages { Seat }
import ./specs {
  bills_only, charges_nothing, contacts_are_recent, draws_only, changes_only_the_silent,
  holds_await_check_ins, is_in_contact, keeps_the_books, sells_nothing, used, has_special,
  holds_are_fair, is_fair, groups_are_whole, is_drawn_for, has_no_time, left, is_fair_and_whole,
}
import ./state { Entry, Hold, Outcome, Run, Sitting, State, database }
import ./wallets

// A check-in in one minute keeps a screen unlocked until this many minutes after that one's start.
// A computer that hasn't checked in again by then is taken to have lost power.
pub const patience = 3

// Someone who's sent to a computer that's out of contact waits this many minutes for it.
const longest_wait = 10

// Nothing ticks in the background. Instead each request first draws for the minutes that have
// started since the last change, which comes to the same. So every route goes through these two.
pub fn write(
  request: Request,
  by: any saved_state.Author,
  change: saved_state.Edit<State, Response>,
) -> Response {
  // A repeated request never gets to the change, and `tx.now` doesn't follow a small step back.
  check_clock(Clock.now())
  database.write(request, by, (state, tx) => {
    check_clock(tx.now)
    catch_up(edit state, clock.minute_of(tx.now))
    change(edit state, edit tx)
  })
}

pub fn read<T: Copy + Owned>(request: Request, look: pure fn(State) -> T fails error.Error) -> T {
  now = clock.minute_of(Clock.now())
  database.read(request, saved => {
    var state = copy saved

    // A change may have been saved since `now`.
    // allow(lost-edit): the next change draws for the same minutes, and saves them.
    catch_up(edit state, max(now, saved.minute))
    look(state)
  })
}

fn check_clock(now: Moment) {
  if now < clock.earliest {
    fail error.conflict("The service's clock shows a date before 2027.", code: "wrong_clock")
  }
}

pub fn catch_up(edit state: State, now: Minute) {
  // The passing of time never charges anyone, however long the computers are silent.
  claim charges_nothing(old state, state)
  claim sells_nothing(old state, state), keeps_the_books(old state, state)
  claim state.minute == now and changes_only_the_silent(old state, state)
  claim if is_in_contact(old state) and now > (old state).minute {
    every name: Text { is_drawn_for(state, name, now) }
  }

  claim if is_fair_and_whole(old state) { is_fair_and_whole(state) }
  claim draws_only(old state, state, (old state).minute + 1, now)
  claim if is_in_contact(old state) { is_in_contact(state) }
  claim specs.waits_are_short(state)

  // If the clock was set back, there's no telling how long ago the check-ins were.
  if now < state.minute {
    names = state.computers.all().keys()
    for done, name in names {
      invariant every other: Text {
        if state.computers.row(other)?.contact is not none { names[done..].has(other) }
      }

      lose_contact(edit state, name)
    }
  }

  // Every computer has been given up on after `patience` minutes, so later ones change nothing.
  for minute in state.minute + 1..=min(now, state.minute + patience) {
    invariant if is_in_contact(old state) {
      contacts_are_recent(state, minute - 1) and holds_await_check_ins(state, minute - 1)
    }

    start_minute(edit state, minute)
  }

  state.minute = now
  prove if is_in_contact(old state) { is_in_contact(state) }
  end_waits(edit state)
}

// Whoever has waited that long may have gone home, so they're paused.
fn end_waits(edit state: State) {
  claim identical(state, State { ..old state, computers: state.computers })
  claim every name: Text {
    state.computers.row(name)
      == if specs.has_waited_too_long(old state, name) {
        specs.paused((old state).computers.row(name))
      } else {
        (old state).computers.row(name)
      }
  }

  waiting = state.computers.all_by(it => it.waiting_since)
  names = waiting.through(state.minute - longest_wait).keys()
  pause_locked(edit state, names)
}

// Pauses the customers at these computers. Their screens are locked, so nothing is cut short.
pub fn pause_locked(edit state: State, names: [Text]) {
  claim identical(state, State { ..old state, computers: state.computers })
  claim every name: Text {
    state.computers.row(name)
      == if names.has(name) {
        specs.paused((old state).computers.row(name))
      } else {
        (old state).computers.row(name)
      }
  }

  for name in names {
    _ = state.computers.update(name, computer => {
      if edit computer.sitting is some(sitting) { sitting.is_paused = true }
    })
  }
}

fn start_minute(edit state: State, minute: Minute) {
  claim charges_nothing(old state, state)
  claim sells_nothing(old state, state), keeps_the_books(old state, state)
  claim state.minute == (old state).minute and changes_only_the_silent(old state, state)
  claim if is_fair_and_whole(old state) { is_fair_and_whole(state) }
  claim draws_only(old state, state, minute, minute)

  // The minute is held at every unlocked screen, unless its customer has no time left for that
  // seat.
  claim every name: Text { is_drawn_for(state, name, minute) }

  claim if contacts_are_recent(old state, minute - 1)
      and holds_await_check_ins(old state, minute - 1) {
    contacts_are_recent(state, minute) and holds_await_check_ins(state, minute)
  }

  // This comes first, so that friends who still have power can draw on what comes back.
  computers = state.computers.all().to_list()
  for done, (name, computer) in computers {
    invariant every other: Text {
      state.computers.row(other)?.contact is none
        or state.computers.row(other) == (old state).computers.row(other)
    }

    invariant every at in 0..done {
      if state.computers.row(computers[at].0)?.contact is some(last) { minute < last.minute + 3 }
    }

    if computer.contact is some(last) and minute >= last.minute + patience {
      lose_contact(edit state, name)
    }
  }

  in_contact = state.computers.all().to_list()
  for done, (name, computer) in in_contact {
    invariant every at in 0..done { is_drawn_for(state, in_contact[at].0, minute) }

    if computer.sitting is some(sitting) and sitting.unlocked_until is some(end) and minute < end {
      hold(edit state, name, minute, sitting.customer, computer.seat)
    }
  }
}

// The computer has lost power, so all that it hasn't confirmed is returned. Its customer may have
// gone home by the time it's back, so they're paused until the attendant says otherwise.
pub fn lose_contact(edit state: State, name: Str) {
  claim charges_nothing(old state, state)
  claim sells_nothing(old state, state), keeps_the_books(old state, state)
  claim state.minute == (old state).minute
  claim every key: (Text, Minute) {
    state.holds.row(key) == if key.0 == name { none } else { (old state).holds.row(key) }
  }

  claim state.computers.differs_only_at((old state).computers, name)
  claim if is_fair_and_whole(old state) { is_fair_and_whole(state) }
  claim state.computers.row(name)?.contact is none
    and state.computers.row(name)?.sitting?.unlocked_until is none
  claim state.computers.row(name)?.sitting?.is_paused != false

  minutes = held_minutes(state, name)
  for done, minute in minutes {
    invariant every other: Minute {
      if state.holds.row((name, other)) is not none { minutes[done..].has(other) }
    }

    invariant every key: (Text, Minute) {
      key.0 == name or state.holds.row(key) == (old state).holds.row(key)
    }

    settle(edit state, name, minute, :returned)
  }

  _ = state.computers.update(name, computer => {
    computer.contact = none
    computer.sitting =
      computer.sitting.map(sitting => Sitting { ..sitting, is_paused: true, unlocked_until: none })
  })
}

// If nothing can pay, the minute isn't held, and the next check-in locks the screen.
fn hold(edit state: State, name: Str, minute: Minute, customer: Str, seat: Seat) {
  claim charges_nothing(old state, state)
  claim sells_nothing(old state, state), keeps_the_books(old state, state)
  claim identical(state, State { ..old state, packages: state.packages, holds: state.holds })
  claim state.holds.differs_only_at((old state).holds, (name, minute))
  claim state.holds.row((name, minute)) == (old state).holds.row((name, minute))
    or (state.holds.row((name, minute)) is some(held)
      and held.customer == customer
      and held.seat == seat
      and is_fair(state, minute, held))
  claim if is_fair_and_whole(old state) { is_fair_and_whole(state) }
  claim if (old state).holds.row((name, minute)) is none
      and state.holds.row((name, minute)) is some(held) {
    state.customers.row(customer) is some(found)
      and found.wallet.has(held.package)
      and (old state).packages.row(held.package) is some(package)
      and package.can_pay(seat, minute)
  }

  claim if state.holds.row((name, minute)) is none { has_no_time(state, customer, seat, minute) }
  claim every id: Text { left(state, id) <= left(old state, id) }

  // While a special in the customer's wallet covers the seat, no balance runs down.
  claim if has_special(old state, customer, seat, minute) {
    every id: Text { state.packages.row(id) == (old state).packages.row(id) }
  }

  wallet = state.customer(customer).wallet
  contents = wallets.contents(state, wallet)
  choice = packages.payer(contents, seat, minute) else return
  seconds = contents[choice].cost(seat)
  state.edit_package(wallet[choice], package => package.hold(seconds))
  state.holds.insert((name, minute), Hold { customer, package: wallet[choice], seat, seconds })
}

// Gives back a minute that the customer didn't have whole. Does nothing if it isn't held.
pub fn give_back(edit state: State, name: Str, minute: Minute) {
  claim charges_nothing(old state, state)
  claim sells_nothing(old state, state), keeps_the_books(old state, state)

  held = state.holds.get((name, minute)) else return
  state.holds.remove((name, minute))
  state.edit_package(held.package, package => package.give_back(held.seconds))
}

// Charges or returns a held minute, and puts it on the customer's statement.
pub fn settle(edit state: State, name: Str, minute: Minute, outcome: Outcome) {
  claim sells_nothing(old state, state), keeps_the_books(old state, state)
  claim if outcome is :returned { charges_nothing(old state, state) }
  claim if outcome is :charged and (old state).holds.row((name, minute)) is some(held) {
    every id: Text {
      used(state, id) == used(old state, id) + if id == held.package { held.seconds } else { 0 }
    }
  }

  claim if is_fair_and_whole(old state) { is_fair_and_whole(state) }
  claim bills_only(old state, state, name, minute, minute + 1)
  claim identical(state.computers, (old state).computers) and state.minute == (old state).minute
  claim state.holds.row((name, minute)) is none
    and state.holds.differs_only_at((old state).holds, (name, minute))

  held = state.holds.get((name, minute)) else panic("only a minute that's held is settled")
  state.holds.remove((name, minute))
  state.edit_package(held.package, package => match outcome {
    :charged => package.confirm(held.seconds)
    :returned => package.give_back(held.seconds)
  })

  // A statement has one line for a run of minutes that went the same way.
  last = state.entries.count_under(held.customer) - 1
  if state.entries.get((held.customer, last)) is some(entry)
      and entry.package == held.package
      and entry.event is :ran(run)
      and run.computer == name
      and run.outcome == outcome
      and run.minutes.closes == minute {
    longer = Run { ..run, minutes: Window { opens: run.minutes.opens, closes: minute + 1 } }
    state.entries.put((held.customer, last), Entry {
      ..entry,
      seconds: entry.seconds + held.seconds,
      event: :ran(longer),
    })
  } else {
    run = Run { computer: name, minutes: Window { opens: minute, closes: minute + 1 }, outcome }
    state.add_entry(held.customer, Entry {
      at: clock.start_of(minute),
      package: held.package,
      seconds: held.seconds,
      event: :ran(run),
    })
  }
}

// The minutes that are held at a computer, oldest first.
pub fn held_minutes(state: State, name: Str) -> List<Minute> {
  claim every minute: Minute {
    result.has(minute) == (state.holds.row((name, minute)) is not none)
  }

  state.holds.all().under(name).keys().map(((_, minute)) => minute)
}

// Whose unpaid minutes are drawn for. A refill gives time to all of its group's friends, while any
// other sale, an extension or a join gives it to one customer.
pub type Whose = customer(Text) | friends_of(Text)

fn Whose.includes(self, state: State, customer: Str) -> Bool {
  match self {
    :customer(id) => customer == id
    :friends_of(group) => state.customer(customer).wallet.has(group)
  }
}

// Time that has just come into a wallet will keep its screen unlocked. So it pays for the
// unconfirmed minutes that started there with nothing to pay for them, in the order in which they
// would have been drawn.
pub fn draw_unpaid(edit state: State, package: Str, whose: Whose) {
  proved require every customer: Text {
    if specs.is_among(state, whose, customer) { specs.is_in(state, package, customer) }
  }

  claim specs.pays_what_it_can(state, package, whose)
  claim specs.draws_only_unpaid(old state, state, whose), specs.keeps_holds(old state, state)
  claim if specs.owes_nothing(old state, whose) { identical(state, old state) }
  claim identical(state, State { ..old state, packages: state.packages, holds: state.holds })
  claim charges_nothing(old state, state)
  claim sells_nothing(old state, state), keeps_the_books(old state, state)
  claim if is_fair_and_whole(old state) { is_fair_and_whole(state) }

  keys = unpaid_minutes(state, whose)
  for done, (name, minute) in keys {
    invariant every key: (Text, Minute) {
      if specs.is_payable(state, package, whose, key) { keys[done..].has(key) }
    }

    invariant specs.draws_only_unpaid(old state, state, whose)
    invariant specs.keeps_holds(old state, state)

    if state.computers.get(name) is some(computer)
        and computer.sitting is some(sitting)
        and not state.holds.has((name, minute))
        and state.package(package).can_pay(computer.seat, minute) {
      hold(edit state, name, minute, sitting.customer, computer.seat)
    }
  }
}

// Returns each one's computer and minute, oldest first and then by the computer's name.
fn unpaid_minutes(state: State, whose: Whose) -> List<(Text, Minute)> {
  claim every key: (Text, Minute) { result.has(key) == specs.is_unpaid(state, whose, key) }

  // A group may have far more friends than the cafe has computers.
  names: List<Text> = match whose {
    :customer(id) => [state.seat_of(id) else return []]
    :friends_of(_) => state.computers.all().keys()
  }

  var keys = List<(Text, Minute)>()
  for done, name in names {
    computer = state.computers.get(name) else panic("these are the names of computers")
    last = computer.contact else continue
    sitting = computer.sitting else continue
    for minute in last.minute..state.minute + 1 {
      invariant every key: (Text, Minute) {
        keys.has(key)
          == ((names[..done].has(key.0) or (key.0 == name and key.1 < minute))
            and specs.is_unpaid(state, whose, key))
      }

      if computer.is_unlocked_for(minute)
          and not state.holds.has((name, minute))
          and whose.includes(state, sitting.customer) {
        keys.push((name, minute))
      }
    }
  }

  keys.sorted_by(((_, minute)) => minute)
}

// A special that has just been sold takes over the customer's held minutes that it covers.
pub fn apply_special(edit state: State, customer: Str, special: Str) {
  proved require state.customers.row(customer) is some(found) and found.wallet.has(special)
  claim sells_nothing(old state, state), specs.moves_nobody(old state, state)
  claim keeps_the_books(old state, state), identical(state.entries, (old state).entries)
  claim if groups_are_whole(old state) and groups_hold_whole_minutes(old state) {
    groups_are_whole(state)
  }

  // If the special is all that made a held minute unfair, then none is any longer.
  spec was_fair = every key: (Text, Minute) {
    is_fair_at(old state, key) or is_owed(old state, key, customer, special)
  }

  claim if was_fair { holds_are_fair(state) }

  keys = state.holds.all().keys()
  for done, (name, minute) in keys {
    invariant if groups_are_whole(old state) and groups_hold_whole_minutes(old state) {
      groups_are_whole(state) and groups_hold_whole_minutes(state)
    }

    invariant if was_fair {
      every key: (Text, Minute) {
        is_fair_at(state, key) or (is_owed(state, key, customer, special) and keys[done..].has(key))
      }
    }

    held = state.holds.get((name, minute)) else panic("each key comes up once")
    if held.customer == customer and state.package(special).can_pay(held.seat, minute) {
      give_back(edit state, name, minute)
      hold(edit state, name, minute, customer, held.seat)
    }
  }
}

spec fn is_fair_at(state: State, key: (Text, Minute)) -> Bool {
  if state.holds.row(key) is some(held) { is_fair(state, key.1, held) } else { true }
}

// The minute is held for this customer, and the special covers it.
spec fn is_owed(state: State, key: (Text, Minute), customer: Str, special: Str) -> Bool {
  state.holds.row(key) is some(held)
    and held.customer == customer
    and state.packages.row(special) is some(package)
    and packages.is_valid_special(package, held.seat, key.1)
}

spec fn groups_hold_whole_minutes(state: State) -> Bool {
  every key: (Text, Minute) {
    if state.holds.row(key) is some(held)
        and state.packages.row(held.package)?.kind is some(:group(_)) {
      held.seconds == 60
    }
  }
}
