// The terms in which claims say what a function leaves true. None of this runs. The proofs of the
// rules in src/state.stet are put together from these, a function at a time.
import ./clock { Minute }
import ./meter { Whose }
import ./packages { Kind, Seat }
import ./state { Computer, Entry, Hold, Run, Sitting, State }

// ## Balances and statements

pub spec fn used(state: State, id: Str) -> Int { state.packages.row(id)?.used else 0 }

// No package's used time has changed, and nor has any charge on a statement.
pub spec fn charges_nothing(before: State, after: State) -> Bool {
  bills_nothing(before, after) and every id: Text { used(after, id) == used(before, id) }
}

// Nothing was bought or given, and no wallet has changed.
pub spec fn sells_nothing(before: State, after: State) -> Bool {
  identical(after.customers, before.customers)
    and every id: Text {
      after.packages.row(id)?.kind == before.packages.row(id)?.kind
        and after.packages.row(id)?.bought == before.packages.row(id)?.bought
    }
    and every key: (Text, Int) {
      after.entries.row(key) == before.entries.row(key)
        or (is_run(after.entries.row(key))
          and (before.entries.row(key) is none or is_run(before.entries.row(key))))
    }
}

spec fn is_run(entry: Entry?) -> Bool { entry?.event is some(:ran(_)) }

// Each package's three totals have moved by as much as its lines and its held minutes, and each
// shift's cash by as much as its sales and voids.
pub spec fn keeps_the_books(before: State, after: State) -> Bool {
  keeps_the_cash(before, after) and every id: Text {
    after.entries.sum_change(before.entries, entry => added_to(id, entry))
        == (after.packages.row(id)?.bought else 0) - (before.packages.row(id)?.bought else 0)
      and after.entries.sum_change(before.entries, entry => charged_to(id, entry))
        == used(after, id) - used(before, id)
      and after.holds.sum_change(before.holds, hold => held_from(id, hold))
        == (after.packages.row(id)?.held else 0) - (before.packages.row(id)?.held else 0)
  }
}

spec fn added_to(id: Text, entry: Entry) -> Int {
  if entry.package != id { return 0 }
  match entry.event {
    :bought(_) | :extended(_) => entry.seconds
    :voided(_) => -entry.seconds
    :ran(_) => 0
  }
}

spec fn charged_to(id: Text, entry: Entry) -> Int {
  if entry.package == id and entry.event is :ran(run) and run.outcome is :charged {
    entry.seconds
  } else {
    0
  }
}

spec fn held_from(id: Text, hold: Hold) -> Int {
  if hold.package == id { hold.seconds } else { 0 }
}

// ## The till

spec fn keeps_the_cash(before: State, after: State) -> Bool {
  every shift: Int {
    after.entries.sum_change(before.entries, entry => centavos_in(shift, entry))
      == expected_centavos(after, shift) - expected_centavos(before, shift)
  }
}

spec fn expected_centavos(state: State, shift: Int) -> Int {
  number = Int.of(shift) else return 0
  state.shifts.row(number)?.expected.units else 0
}

spec fn centavos_in(shift: Int, entry: Entry) -> Int {
  match entry.event {
    :bought(sale) if sale.shift is some(number) and number == shift => sale.price.units
    :voided(void) if void.shift == shift => -void.price.units
    else => 0
  }
}

// No shift has changed but this one, which is the attendant's, and is open as before or else new.
pub spec fn changes_only_open(before: State, after: State, shift: Int?, attendant: Str) -> Bool {
  shift is some(given)
    and Int.of(given) is some(number)
    and after.shifts.differs_only_at(before.shifts, number)
    and after.shifts.row(number) is some(now)
    and now.attendant == attendant
    and now.handover is none
    and if before.shifts.row(number) is some(was) {
      was.attendant == attendant and was.handover is none
    } else {
      true
    }
}

pub spec fn has_voided_sale(state: State, package: Str) -> Bool {
  any key: (Text, Int) {
    state.entries.row(key) is some(entry) and entry.event is :voided(_) and entry.package == package
  }
}

// ## Check-ins

// A computer that's in contact checked in less than three minutes ago, and no other is unlocked.
// Nor is one whose customer is paused.
pub spec fn contacts_are_recent(state: State, now: Int) -> Bool {
  every name: Text {
    if state.computers.row(name) is some(computer) {
      match computer.contact {
        some(last) => last.minute <= now < last.minute + 3
          and (computer.sitting?.unlocked_until is none or computer.sitting?.is_paused == false)
        none => computer.sitting?.unlocked_until is none
      }
    }
  }
}

// Each held minute has started, and doesn't come before its computer's last check-in. If it's still
// under way, it's for the customer who is there and isn't paused, at that computer's price.
pub spec fn holds_await_check_ins(state: State, now: Int) -> Bool {
  every name: Text {
    every minute: Minute {
      if state.holds.row((name, minute)) is some(hold) {
        state.computers.row(name) is some(computer)
          and computer.contact is some(last)
          and last.minute <= minute <= now
          and (minute < now
            or (computer.sitting?.customer == hold.customer
              and computer.sitting?.is_paused == false
              and computer.seat == hold.seat))
      }
    }
  }
}

pub spec fn is_in_contact(state: State) -> Bool {
  contacts_are_recent(state, state.minute) and holds_await_check_ins(state, state.minute)
}

// The computer is out of contact, and its customer was sent there ten minutes ago and isn't paused.
pub spec fn has_waited_too_long(state: State, name: Str) -> Bool {
  state.computers.row(name) is some(computer)
    and computer.contact is none
    and computer.sitting is some(sitting)
    and not sitting.is_paused
    and sitting.since + 10 <= state.minute
}

pub spec fn waits_are_short(state: State) -> Bool {
  every name: Text { not has_waited_too_long(state, name) }
}

pub spec fn paused(computer: Computer?) -> Computer? {
  found = try computer
  Computer { ..found, sitting: found.sitting.map(it => Sitting { ..it, is_paused: true }) }
}

// No computer has checked in, though some may have been given up on.
pub spec fn hears_nothing(before: State, after: State) -> Bool {
  every name: Text {
    after.computers.row(name)?.contact is none
      or after.computers.row(name)?.contact == before.computers.row(name)?.contact
  }
}

// Nothing has changed at a computer that's in contact.
pub spec fn changes_only_the_silent(before: State, after: State) -> Bool {
  every name: Text {
    after.computers.row(name)?.contact is none
      or after.computers.row(name) == before.computers.row(name)
  }
}

// Any minute that's newly held is in this range.
pub spec fn draws_only(before: State, after: State, first: Int, last: Int) -> Bool {
  every key: (Text, Minute) {
    if after.holds.row(key) is not none and before.holds.row(key) is none { first <= key.1 <= last }
  }
}

pub spec fn draws_nothing(before: State, after: State) -> Bool {
  every key: (Text, Minute) {
    after.holds.row(key) is none or after.holds.row(key) == before.holds.row(key)
  }
}

// Everyone is where they were, and the same minutes are held, if by other packages.
pub spec fn moves_nobody(before: State, after: State) -> Bool {
  identical(after.computers, before.computers)
    and after.minute == before.minute
    and every key: (Text, Minute) {
      after.holds.row(key)?.customer == before.holds.row(key)?.customer
        and after.holds.row(key)?.seat == before.holds.row(key)?.seat
    }
}

// No line for charged minutes has been added, changed or removed.
spec fn bills_nothing(before: State, after: State) -> Bool {
  every key: (Text, Int) {
    after.entries.row(key) == before.entries.row(key)
      or (charged_run(after.entries.row(key)) is none
        and charged_run(before.entries.row(key)) is none)
  }
}

// Any minute that's newly on a statement as charged is at this computer, and in this range.
pub spec fn bills_only(before: State, after: State, name: Str, opens: Int, closes: Int) -> Bool {
  every key: (Text, Int) {
    was = charged_run(before.entries.row(key))
    after.entries.row(key) == before.entries.row(key) or match charged_run(after.entries.row(key)) {
      some(run) => run.computer == name and run.minutes.closes <= closes and match was {
        some(shorter) =>
          opens <= shorter.minutes.closes and run.minutes.opens == shorter.minutes.opens
        none => opens <= run.minutes.opens
      }
      none => was is none
    }
  }
}

// This computer has just checked in, with no restart or silence since its last check-in, and any
// new charge is for its minutes between the two.
pub spec fn bills_a_check_in(before: State, after: State, name: Str, now: Moment) -> Bool {
  before.computers.row(name)?.contact is some(last)
    and after.computers.row(name)?.contact is some(this)
    and this.boot_id == last.boot_id
    and this.minute < last.minute + 3
    and this.minute * 60 <= now.seconds()
    and bills_only(before, after, name, last.minute, this.minute)
}

spec fn charged_run(entry: Entry?) -> Run? {
  if entry?.event is some(:ran(run)) and run.outcome is :charged { run } else { none }
}

// ## Prices

// The minute is held at its package's price, and by a special if the customer has one for it.
pub spec fn is_fair(state: State, minute: Minute, hold: Hold) -> Bool {
  state.packages.row(hold.package)?.kind is some(kind) and match kind {
    :special(_, _) => hold.seconds == 0
    :group(_) | :free =>
      hold.seconds == 60 and not has_special(state, hold.customer, hold.seat, minute)
    :ordinary =>
      hold.seconds == hold.seat.rate and not has_special(state, hold.customer, hold.seat, minute)
  }
}

pub spec fn has_special(state: State, customer: Str, seat: Seat, minute: Minute) -> Bool {
  state.customers.row(customer) is some(found) and any id in found.wallet {
    state.packages.row(id) is some(package) and packages.is_valid_special(package, seat, minute)
  }
}

pub spec fn holds_are_fair(state: State) -> Bool {
  every key: (Text, Minute) {
    if state.holds.row(key) is some(hold) { is_fair(state, key.1, hold) }
  }
}

pub spec fn wallets_have_packages(state: State) -> Bool {
  every name: Text {
    if state.customers.row(name) is some(customer) {
      every id in customer.wallet { state.packages.row(id) is not none }
    }
  }
}

pub spec fn left(state: State, id: Str) -> Int {
  package = state.packages.row(id) else return 0
  package.bought - package.held - package.used
}

pub spec fn cannot_pay(state: State, id: Str, seat: Seat, minute: Minute) -> Bool {
  state.packages.row(id) is some(package) and match package.kind {
    :special(_, _) => not packages.is_valid_special(package, seat, minute)
    :group(tier) => (tier is :standard and seat.tier is :gaming) or left(state, id) < 60
    :free => left(state, id) < 60
    :ordinary => left(state, id) < seat.rate
  }
}

// Nothing in the wallet can pay for this minute at this seat.
pub spec fn has_no_time(state: State, customer: Str, seat: Seat, minute: Minute) -> Bool {
  state.customers.row(customer) is some(found)
    and every id in found.wallet { cannot_pay(state, id, seat, minute) }
}

// If the screen has been told to stay unlocked in this minute, it's held or nothing can pay for it.
pub spec fn is_drawn_for(state: State, name: Str, minute: Minute) -> Bool {
  if state.computers.row(name) is some(computer)
      and computer.sitting is some(sitting)
      and sitting.unlocked_until is some(end)
      and minute < end {
    state.holds.row((name, minute)) is not none
      or has_no_time(state, sitting.customer, computer.seat, minute)
  } else {
    true
  }
}

// No wallet has lost a special that hasn't ended or been voided, or ordinary hours or free time
// that aren't used up.
pub spec fn keeps_own_time(before: State, after: State) -> Bool {
  every name: Text {
    if before.customers.row(name) is some(was) {
      after.customers.row(name) is some(now) and every id in was.wallet {
        if before.packages.row(id) is not none and after.packages.row(id) is some(package) {
          now.wallet.has(id) or match package.kind {
            :special(_, window) => window.closes <= after.minute or has_voided_sale(after, id)
            :group(_) => true
            :free | :ordinary => package.used == package.bought
          }
        }
      }
    }
  }
}

// ## Groups

pub spec fn is_in(state: State, id: Str, customer: Str) -> Bool {
  state.customers.row(customer) is some(friend) and friend.wallet.has(id)
}

// A group is bought, held and used in whole minutes, so no part of one is ever stranded.
pub spec fn groups_are_whole(state: State) -> Bool {
  every id: Text {
    if state.packages.row(id) is some(package) and package.kind is :group(_) {
      package.bought % 60 == 0 and package.held % 60 == 0 and package.used % 60 == 0
    }
  }
}

// Each sale is of whole minutes too, since a void may take just one of them out of a group.
pub spec fn sales_are_whole(state: State) -> Bool {
  every key: (Text, Int) {
    if state.entries.row(key) is some(entry) and entry.event is :bought(_) {
      entry.seconds % 60 == 0
    }
  }
}

// Each line of a statement takes a minute from a group for each minute that it lists.
pub spec fn groups_pay_by_the_minute(state: State) -> Bool {
  every key: (Text, Int) {
    if state.entries.row(key) is some(entry) and entry.event is :ran(run) {
      state.packages.row(entry.package) is some(package)
        and (package.kind is not :group(_)
          or entry.seconds == (run.minutes.closes - run.minutes.opens) * 60)
    }
  }
}

// A friend other than the buyer has been at this screen for ten minutes, and it's been locked.
pub spec fn is_locked_out_friend(state: State, id: Str, buyer: Str, name: Str) -> Bool {
  state.computers.row(name)?.sitting is some(sitting)
    and sitting.customer != buyer
    and is_in(state, id, sitting.customer)
    and sitting.since + 10 <= state.minute
    and sitting.last_unlocked + 10 <= state.minute
    and sitting.unlocked_until is none
    and state.holds.row((name, state.minute)) is none
}

// ## Unpaid minutes

pub spec fn is_among(state: State, whose: Whose, customer: Str) -> Bool {
  match whose {
    :customer(id) => customer == id
    :friends_of(group) => is_in(state, group, customer)
  }
}

spec fn is_seat_of(state: State, whose: Whose, name: Str) -> Bool {
  state.computers.row(name)?.sitting is some(sitting) and is_among(state, whose, sitting.customer)
}

// This computer's minute started with the screen unlocked for the customer who's there. It hasn't
// been told to lock since, and hasn't checked in after the minute's end.
spec fn started_unlocked(state: State, key: (Text, Minute)) -> Bool {
  (name, minute) = key
  state.computers.row(name) is some(computer)
    and computer.contact is some(last)
    and computer.sitting is some(sitting)
    and last.minute + (if sitting.is_check_in_minute_whole { 0 } else { 1 })
      <= minute
      <= state.minute
    and sitting.unlocked_until is some(end)
    and minute < end
}

pub spec fn is_unpaid(state: State, whose: Whose, key: (Text, Minute)) -> Bool {
  is_seat_of(state, whose, key.0) and started_unlocked(state, key) and state.holds.row(key) is none
}

pub spec fn owes_nothing(state: State, whose: Whose) -> Bool {
  every key: (Text, Minute) { not is_unpaid(state, whose, key) }
}

// The minute is unpaid, though this package could pay for it.
pub spec fn is_payable(state: State, id: Str, whose: Whose, key: (Text, Minute)) -> Bool {
  is_unpaid(state, whose, key)
    and state.computers.row(key.0) is some(computer)
    and not cannot_pay(state, id, computer.seat, key.1)
}

pub spec fn pays_what_it_can(state: State, id: Str, whose: Whose) -> Bool {
  every key: (Text, Minute) { not is_payable(state, id, whose, key) }
}

// Everyone is where they were. A newly held minute was an unpaid one of these customers', including
// one who has just joined, and any other keeps its customer and its seat.
pub spec fn draws_only_unpaid(before: State, after: State, whose: Whose) -> Bool {
  identical(after.computers, before.computers)
    and after.minute == before.minute
    and every key: (Text, Minute) {
      if after.holds.row(key) is some(hold) {
        match before.holds.row(key) {
          some(was) => hold.customer == was.customer and hold.seat == was.seat
          none => started_unlocked(before, key)
            and is_among(after, whose, hold.customer)
            and hold.customer == before.computers.row(key.0)?.sitting?.customer
            and hold.seat == before.computers.row(key.0)?.seat
        }
      }
    }
}

// Each minute that was held still is, by the same package. That isn't so when a special is sold.
pub spec fn keeps_holds(before: State, after: State) -> Bool {
  every key: (Text, Minute) {
    before.holds.row(key) is none or after.holds.row(key) == before.holds.row(key)
  }
}

// ## Free time

// No new line sells free time, so it only comes from extensions, which are in whole minutes.
pub spec fn gives_only_by_extensions(before: State, after: State) -> Bool {
  every key: (Text, Int) {
    if before.entries.row(key) is none and after.entries.row(key) is some(entry) {
      match entry.event {
        :bought(_) => after.packages.row(entry.package)?.kind is not some(:free)
        :extended(_) => entry.seconds % 60 == 0
        :ran(_) | :voided(_) => true
      }
    }
  }
}

// ## What's true of the data between any two changes

// Each held minute has its right price, and groups are counted in whole minutes. Drawing or
// settling a minute keeps one part true only if the others are, so they're claimed together.
pub spec fn is_fair_and_whole(state: State) -> Bool {
  holds_are_fair(state) and groups_are_whole(state) and groups_pay_by_the_minute(state)
}

pub spec fn is_sound(state: State) -> Bool {
  is_in_contact(state)
    and wallets_have_packages(state)
    and is_fair_and_whole(state)
    and sales_are_whole(state)
}

pub proof fn a_new_cafe_is_sound() { claim is_sound(State {}) and waits_are_short(State {}) }
