// Puts packages into customers' wallets.
import error
import server/saved_state { Tx }
import ./packages { Kind, Package }
import ./state { Entry, State }

// These are quotas, which keep a forecast quick and its answer within the calendar.
const max_packages = 20
const max_balance = 1_000_000 * 60

// The packages that a customer may draw on, in the order of their wallet.
pub fn contents(state: State, wallet: [Text]) -> List<Package> {
  wallet.map(id => state.package(id))
}

// Lets the customer draw on a package, and clears out the ones that are used up.
pub fn admit(edit state: State, customer_id: Str, package_id: Str) {
  var customer = error.found(state.customers.get(customer_id))
  customer.wallet.retain(id => not state.package(id).is_used_up())

  // A special that has ended stays until its place is needed, in case the clock is ahead.
  if customer.wallet.size >= max_packages {
    oldest = customer.wallet.find_where(id => state.package(id).is_spent(state.minute))
      else fail error.conflict("The customer has too many packages.", code: "too_many_packages")
    _ = customer.wallet.remove(oldest)
  }

  customer.wallet.push(package_id)
  state.customers.put(customer_id, customer)
}

// Returns the id of a new, empty package in the customer's wallet.
pub fn open_package(edit state: State, edit tx: Tx, customer_id: Str, kind: Kind) -> Text {
  id = tx.new_id()
  state.packages.insert(id, Package(kind))
  admit(edit state, customer_id, id)
  id
}

// Returns the id of the customer's one package of this kind. Top-ups share a balance, so that what
// a gaming seat leaves of one isn't stranded.
pub fn running_balance(edit state: State, edit tx: Tx, customer_id: Str, kind: Kind) -> Text {
  customer = error.found(state.customers.get(customer_id))
  if customer.wallet.first_where(id => state.package(id).kind == kind) is some(id) { return id }
  open_package(edit state, edit tx, customer_id, kind)
}

// Adds the entry's seconds to its package, and the entry to the customer's statement.
pub fn credit(edit state: State, customer_id: Str, take entry: Entry) {
  if state.package(entry.package).left() > max_balance - entry.seconds {
    fail error.conflict("The balance is too large.", code: "balance_too_large")
  }

  state.edit_package(entry.package, package => package.add(entry.seconds))
  state.add_entry(customer_id, entry)
}
