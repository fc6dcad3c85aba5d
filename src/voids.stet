// Undoing a sale. It stays on the buyer's statement, and a second line takes it back.
import error
import json { Json }
import server/http { Created, Reply, Request, Response }
import server/saved_state { Tx }
import server/verbs { Verbs }
import ./clock { Minute }
import ./meter
import ./sale_ids
import ./shifts
import ./staff { Attendant }
import ./state { Entry, EntryKey, Reason, Sale, State, Void }
import ./till_lines
import ./wallets
import ./specs

// Attendants may void their own sales for this long.
const grace = 10m

pub fn add_routes(edit router: http.Router<Text>) {
  router.write("POST /sales/:id/void", record_void)
}

data NewVoid is Json { reason: Reason }

fn record_void(caller: Attendant, request: Request, id: Str, new: NewVoid) -> Response {
  meter.write(request, caller, (state, tx) => {
    key = void_sale(edit state, tx, error.found(sale_ids.parse(id)), new.reason)
    Created(till_lines.of_entry(state, tx.members, key)).respond()
  })
}

// Returns the key of the void's own line.
pub fn void_sale(edit state: State, tx: Tx, key: EntryKey, reason: Reason) -> EntryKey {
  claim if fails { identical(state, old state) }
  claim succeeds
    == (may_void(old state, tx, key) and not has_void(old state, key) and is_unused(old state, key))
  claim if succeeds { has_void(state, key) }

  // Just the time that the sale gave goes, and none of it was used or unconfirmed.
  claim if succeeds {
    (old state).entries.row(key) is some(entry)
      and (old state).packages.row(entry.package) is some(was)
      and state.packages.row(entry.package) is some(now)
      and now.bought == was.bought - entry.seconds
      and now.used == was.used
      and now.held == was.held
      and state.packages.differs_only_at((old state).packages, entry.package)
  }

  // A special, or a group that had no other minutes, is then in nobody's wallet. Nobody loses a
  // package that has time from another sale.
  claim if succeeds
      and (old state).entries.row(key) is some(entry)
      and (old state).packages.row(entry.package) is some(was) {
    if was.kind is :special(_, _) or (was.kind is :group(_) and was.bought == entry.seconds) {
      every name: Text {
        if state.customers.row(name) is some(customer) { not customer.wallet.has(entry.package) }
      }
    } else {
      identical(state.customers, (old state).customers)
    }
  }

  // The refund comes out of the seller's open shift if that still has the sale, and otherwise out
  // of the voider's.
  claim if succeeds {
    (old state).entries.row(key)?.event is some(:bought(sale))
      and state.entries.differs_only_at((old state).entries, result)
      and state.entries.row(result)?.event is some(:voided(void))
      and if sale.shift is some(number) and (old state).shifts.row(number)?.handover is none {
        specs.changes_only_open(old state, state, void.shift, sale.attendant)
      } else {
        specs.changes_only_open(old state, state, void.shift, tx.user_id)
      }
  }

  // Nobody is interrupted.
  claim identical(state.computers, (old state).computers), identical(state.holds, (old state).holds)
  claim identical(state.interruptions, (old state).interruptions)

  claim if succeeds { specs.charges_nothing(old state, state) }
  claim if succeeds { specs.keeps_the_books(old state, state) }
  claim if succeeds { specs.keeps_own_time(old state, state) }
  claim if succeeds and specs.is_sound(old state) { specs.wallets_have_packages(state) }
  claim if succeeds and specs.is_sound(old state) { specs.holds_are_fair(state) }

  (buyer, number) = key
  sold = error.found(state.entries.get(key))
  :bought(sale) = sold.event else fail error.not_found()
  is_open = not is_handed_over(state, sale)
  may_undo_own = sale.attendant == tx.user_id and is_open and tx.now - sold.at < grace
  if not may_undo_own and tx.role < staff.owner_role {
    fail error.forbidden("Only the owner may void that sale.")
  }

  if is_voided(state, key) {
    fail error.conflict("The sale has been voided already.", code: "already_voided")
  }

  if is_in_use(state, key, sold) {
    fail error.conflict("Some of the sale's time is used or unconfirmed.", code: "in_use")
  }

  // A top-up's package is shared with the buyer's other top-ups, so it stays. So does a group that
  // has another sale's minutes.
  state.edit_package(sold.package, package => package.take_back(sold.seconds))
  rest = state.package(sold.package)
  if rest.is_voided_group() or rest.kind is :special(_, _) {
    wallets.withdraw(edit state, sold.package)
  }

  shift =
    shifts.add_cash(edit state, if is_open { sale.attendant } else { tx.user_id }, -sale.price)
  void = Void { sale: number, price: sale.price, reason, attendant: tx.user_id, shift }
  line = state.entries.count_under(buyer)
  state.add_entry(buyer, Entry { ..sold, at: tx.now, event: :voided(void) })
  (buyer, line)
}

fn is_handed_over(state: State, sale: Sale) -> Bool {
  state.shift(sale.shift else return true).handover is not none
}

fn is_voided(state: State, key: EntryKey) -> Bool {
  claim result == has_void(state, key)

  state.entries.find(it => it.voided_sale, key) is not none
}

fn is_in_use(state: State, key: EntryKey, sold: Entry) -> Bool {
  claim if state.entries.row(key) == sold { result != is_unused(state, key) }

  package = state.package(sold.package)
  match package.kind {
    :ordinary | :free => package.left() < sold.seconds
    :group(_) => package.held + package.used > seconds_ahead(state, key, package.bought)

    // A special has no balance to show its use, and pays only for its buyer.
    :special(_, _) => is_held(state, sold.package) or is_charged(state, key.0, sold.package)
  }
}

// A group's minutes are used in the order of their sales. Returns how many of the seconds that it
// has bought come before this sale's.
fn seconds_ahead(state: State, key: EntryKey, bought: Int) -> Int {
  sold = state.entry(key)
  if not (sold.event is :bought(sale) and sale.kind() is not :plain) { return 0 }
  bought - sold.seconds - seconds_of(state, later_refills(state, key))
}

// The group's refills that were sold after this one, and aren't voided.
fn later_refills(state: State, key: EntryKey) -> List<EntryKey> {
  claim every other: EntryKey {
    result.has(other) == (is_later_refill(state, other, key) and not has_void(state, other))
  }

  refills = state.entries.all_with_key(it => it.refilled_group, state.entry(key).package).keys()
  turn = turn_of(state, key)
  refills.filter(other => turn < turn_of(state, other) and not is_voided(state, other))
}

// A group's refills sort in the order in which they were sold. Those from before they were numbered
// come first, by their times.
fn turn_of(state: State, key: EntryKey) -> (Int, Moment, EntryKey) {
  entry = state.entry(key)
  :bought(sale) = entry.event else panic("only a sale has a turn")
  (if sale.kind() is :refill(number) { number } else { 0 }, entry.at, key)
}

fn seconds_of(state: State, sales: [EntryKey]) -> Int {
  claim result == total_seconds(state, sales)

  var total = 0
  for key in sales { total += state.entry(key).seconds }
  total
}

fn is_held(state: State, package: Str) -> Bool {
  claim result == has_held_minute(state, package)

  state.holds.all().values().any(hold => hold.package == package)
}

fn is_charged(state: State, customer: Str, package: Str) -> Bool {
  claim result == has_charged_minute(state, customer, package)

  for row in state.entries.all().under(customer) {
    entry = row.value()
    if entry.package == package and entry.event is :ran(run) and run.outcome is :charged {
      return true
    }
  }

  false
}

// It's a sale, and the caller is the owner, or sold it under ten minutes ago and still has its
// cash.
spec fn may_void(state: State, tx: Tx, key: EntryKey) -> Bool {
  state.entries.row(key) is some(entry)
    and entry.event is :bought(sale)
    and (tx.role >= 1
      or (sale.attendant == tx.user_id
        and tx.now - entry.at < 10m
        and sale.shift is some(number)
        and state.shifts.row(number)?.handover is none))
}

spec fn has_void(state: State, key: EntryKey) -> Bool {
  any other: EntryKey {
    state.entries.row(other)?.event is some(:voided(void))
      and other.0 == key.0
      and void.sale == key.1
  }
}

spec fn is_unused(state: State, key: EntryKey) -> Bool {
  state.entries.row(key) is some(entry)
    and state.packages.row(entry.package) is some(package)
    and match package.kind {
      :ordinary | :free => package.used + package.held + entry.seconds <= package.bought
      :group(_) if entry.event is :bought(sale) and sale.kind() is not :plain => package.used
          + package.held
          + entry.seconds
          + total_seconds(state, later_refills(state, key))
        <= package.bought
      :group(_) => package.used == 0 and package.held == 0
      :special(_, _) => not has_held_minute(state, entry.package)
        and not has_charged_minute(state, key.0, entry.package)
    }
}

spec fn total_seconds(state: State, sales: [EntryKey]) -> Int {
  sales.sum(key => state.entries.row(key)?.seconds else 0)
}

spec fn is_later_refill(state: State, other: EntryKey, key: EntryKey) -> Bool {
  state.entries.row(key) is some(sold)
    and sold.event is :bought(sale)
    and state.entries.row(other) is some(added)
    and added.event is :bought(refill)
    and refill.kind() is not :plain
    and added.package == sold.package
    and match (sale.kind(), refill.kind()) {
      (:refill(own), :refill(number)) => (own, sold.at, key) < (number, added.at, other)
      (:refill(_), _) => false
      (_, :refill(_)) => true
      else => (sold.at, key) < (added.at, other)
    }
}

spec fn has_held_minute(state: State, package: Str) -> Bool {
  any key: (Text, Minute) { state.holds.row(key)?.package == package }
}

spec fn has_charged_minute(state: State, customer: Str, package: Str) -> Bool {
  any key: EntryKey {
    key.0 == customer
      and state.entries.row(key) is some(entry)
      and entry.package == package
      and entry.event is :ran(run)
      and run.outcome is :charged
  }
}
