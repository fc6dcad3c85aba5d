// Puts packages into customers' wallets, and takes them out.
import error
import server/saved_state { Tx }
import ./clock { Minute }
import ./packages { Kind, Package, Seconds }
import ./specs { has_special, holds_are_fair, is_sound, wallets_have_packages }
import ./state { Entry, State }

// These are quotas, which keep a forecast quick and its answer within the calendar.
const max_packages = 20
const max_balance = 1_000_000 * 60

// The packages that a customer may draw on, in the order of their wallet.
pub fn contents(state: State, wallet: [Text]) -> List<Package> {
  wallet.map(id => state.package(id))
}

// Lets the customer draw on a package, and clears out the ones that are used up.
pub fn admit(edit state: State, customer_id: Str, package_id: Str) {
  claim identical(state, State { ..old state, customers: state.customers })
  claim state.customers.differs_only_at((old state).customers, customer_id)
  claim if fails { identical(state, old state) }
  claim if (old state).customers.row(customer_id) is some(was) and was.wallet.size < max_packages {
    succeeds
  }

  // The wallet gains this package alone, and loses none that could still pay.
  claim if succeeds {
    (old state).customers.row(customer_id) is some(was)
      and state.customers.row(customer_id) is some(now)
      and now.wallet.has(package_id)
      and every id in now.wallet { id == package_id or was.wallet.has(id) }
      and every id in was.wallet { now.wallet.has(id) or is_finished(state, id) }
  }

  var customer = error.found(state.customers.get(customer_id))
  spec before = customer.wallet
  customer.wallet.retain(id => not state.package(id).is_used_up())
  prove every id in before { customer.wallet.has(id) or is_finished(state, id) }

  // A special that has ended stays until its place is needed, in case the clock is ahead.
  if customer.wallet.size >= max_packages {
    oldest = customer.wallet.find_where(id => state.package(id).is_spent(state.minute))
      else fail error.conflict("The customer has too many packages.", code: "too_many_packages")
    prove is_finished(state, customer.wallet[oldest])
    _ = customer.wallet.remove(oldest)
  }

  customer.wallet.push(package_id)
  state.customers.put(customer_id, customer)
}

spec fn is_finished(state: State, id: Str) -> Bool {
  state.packages.row(id) is some(package) and match package.kind {
    :special(_, window) => window.closes <= state.minute
    else => package.used == package.bought
  }
}

// Takes a package out of every wallet that has it.
pub fn withdraw(edit state: State, package_id: Str) {
  claim identical(state, State { ..old state, customers: state.customers })
  claim every name: Text { has_lost(old state, state, name, package_id) }
  claim if wallets_have_packages(old state) { wallets_have_packages(state) }
  claim if holds_are_fair(old state) { holds_are_fair(state) }

  holders = state.customers.all_with_key(it => it.package, package_id).keys()
  for done, holder in holders {
    invariant every name: Text {
      if holders[..done].has(name) {
        has_lost(old state, state, name, package_id)
      } else {
        state.customers.row(name) == (old state).customers.row(name)
      }
    }

    _ = state.customers.update(holder, customer => customer.wallet.retain(id => id != package_id))
  }
}

// The customer's wallet is without this package, and otherwise has just what it had.
spec fn has_lost(before: State, after: State, name: Str, package_id: Str) -> Bool {
  was = before.customers.row(name) else return after.customers.row(name) is none
  after.customers.row(name) is some(now) and every id: Text {
    now.wallet.has(id) == (id != package_id and was.wallet.has(id))
  }
}

// Returns the id of a new, empty package in the customer's wallet.
pub fn open_package(edit state: State, edit tx: Tx, customer_id: Str, kind: Kind) -> Text {
  claim identical(state, State {
    ..old state,
    customers: state.customers,
    packages: state.packages,
  })

  claim identical(tx.now, (old tx).now), tx.user_id == (old tx).user_id
  claim if succeeds {
    (old state).packages.row(result) is none
      and state.packages.row(result) == Package(kind)
      and state.packages.differs_only_at((old state).packages, result)
      and state.customers.row(customer_id) is some(customer)
      and customer.wallet.has(result)
  }

  claim if succeeds and wallets_have_packages(old state) { wallets_have_packages(state) }

  claim if succeeds and is_sound(old state) and kind is not :special(_, _) { holds_are_fair(state) }

  // Nobody gains a special but by this package.
  claim if succeeds and wallets_have_packages(old state) {
    every key: (Text, Minute) {
      if state.holds.row(key) is some(hold)
          and has_special(state, hold.customer, hold.seat, key.1) {
        has_special(old state, hold.customer, hold.seat, key.1)
          or (hold.customer == customer_id
            and packages.is_valid_special(Package(kind), hold.seat, key.1))
      }
    }
  }

  id = tx.new_id()
  state.packages.insert(id, Package(kind))
  admit(edit state, customer_id, id)
  id
}

// Returns the id of the customer's one package of this kind. Top-ups share a balance, so that what
// a gaming seat leaves of one isn't stranded.
pub fn running_balance(edit state: State, edit tx: Tx, customer_id: Str, kind: Kind) -> Text {
  customer = error.found(state.customers.get(customer_id))
  if customer.wallet.first_where(id => state.package(id).kind == kind) is some(id) { return id }
  open_package(edit state, edit tx, customer_id, kind)
}

pub fn check_balance(package: Package, added: Seconds) {
  if package.left() > max_balance - added {
    fail error.conflict("The balance is too large.", code: "balance_too_large")
  }
}

// Adds the entry's seconds to its package, and the entry to the customer's statement.
pub fn credit(edit state: State, customer_id: Str, take entry: Entry) {
  check_balance(state.package(entry.package), entry.seconds)
  state.edit_package(entry.package, package => package.add(entry.seconds))
  state.add_entry(customer_id, entry)
}
