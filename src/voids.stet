// Undoing a sale. It stays on the buyer's statement, and a second line takes it back.
import error
import json { Json }
import server/http { Created, Reply, Request, Response }
import server/saved_state { Tx }
import server/verbs { Verbs }
import ./meter
import ./sale_ids
import ./shifts
import ./staff { Attendant }
import ./state { Entry, EntryKey, Reason, Sale, State, Void }
import ./till_lines
import ./wallets

// Attendants may void their own sales for this long.
const grace = 10m

pub fn add_routes(edit router: http.Router<Text>) {
  router.write("POST /sales/:id/void", record_void)
}

data NewVoid is Json { reason: Reason }

fn record_void(caller: Attendant, request: Request, id: Str, new: NewVoid) -> Response {
  meter.write(request, caller, (state, tx) => {
    key = void_sale(edit state, tx, error.found(sale_ids.parse(id)), new.reason)
    Created(till_lines.of_entry(state, tx.members, key)).respond()
  })
}

// Returns the key of the void's own line.
pub fn void_sale(edit state: State, tx: Tx, key: EntryKey, reason: Reason) -> EntryKey {
  (buyer, number) = key
  sold = error.found(state.entries.get(key))
  :bought(sale) = sold.event else fail error.not_found()
  is_open = not is_handed_over(state, sale)
  may_undo_own = sale.attendant == tx.user_id and is_open and tx.now - sold.at < grace
  if not may_undo_own and tx.role < staff.owner_role {
    fail error.forbidden("Only the owner may void that sale.")
  }

  if state.entries.find(it => it.voided_sale, key) is not none {
    fail error.conflict("The sale has been voided already.", code: "already_voided")
  }

  if is_in_use(state, buyer, sold) {
    fail error.conflict("Some of the sale's time is used or unconfirmed.", code: "in_use")
  }

  // A top-up's package is shared with the buyer's other top-ups, so it stays.
  state.edit_package(sold.package, package => package.take_back(sold.seconds))
  if state.package(sold.package).kind is not :ordinary {
    wallets.withdraw(edit state, sold.package)
  }

  shift =
    shifts.add_cash(edit state, if is_open { sale.attendant } else { tx.user_id }, -sale.price)
  void = Void { sale: number, price: sale.price, reason, attendant: tx.user_id, shift }
  line = state.entries.count_under(buyer)
  state.add_entry(buyer, Entry { ..sold, at: tx.now, event: :voided(void) })
  (buyer, line)
}

fn is_handed_over(state: State, sale: Sale) -> Bool {
  state.shift(sale.shift else return true).handover is not none
}

fn is_in_use(state: State, buyer: Str, sold: Entry) -> Bool {
  package = state.package(sold.package)

  // A group has just one sale, so this finds any minute that's charged to it or held from it.
  if package.kind is not :special(_, _) { return package.left() < sold.seconds }

  // A special has no balance to show its use, and pays only for its buyer.
  if state.holds.all().values().any(hold => hold.package == sold.package) { return true }
  for row in state.entries.all().under(buyer) {
    entry = row.value()
    if entry.package == sold.package and entry.event is :ran(run) and run.outcome is :charged {
      return true
    }
  }

  false
}
