// The lines of the owner's sales report.
import json { Json }
import server/members { Members }
import ./sale_ids
import ./state { EntryKey, Money, Shift, State }
import ./views { AttendantSummary, CustomerSummary }

pub type What = sale | void | handover

// `attendant` is whose cash it is, and `by` is who did it.
pub data Line is Json {
  at: Moment,
  what: What,
  attendant: AttendantSummary,
  by: AttendantSummary,
  sale: Text? = none,
  customer: CustomerSummary? = none,
  offer: Text? = none,
  price: Money? = none,
  reason: Text? = none,
  expected: Money? = none,
  counted: Money? = none,
  difference: Money? = none,
}

// For the key of a sale or a void.
pub fn of_entry(state: State, accounts: Members, key: EntryKey) -> Line {
  entry = state.entry(key)
  :voided(void) = entry.event else return of_sale(state, accounts, key)
  Line {
    ..of_sale(state, accounts, (key.0, void.sale)),
    at: entry.at,
    what: :void,
    attendant: views.attendant(accounts, state.shift(void.shift).attendant),
    by: views.attendant(accounts, void.attendant),
    reason: void.reason,
  }
}

fn of_sale(state: State, accounts: Members, key: EntryKey) -> Line {
  entry = state.entry(key)
  :bought(sale) = entry.event else panic("only a sale is reported or voided")
  seller = views.attendant(accounts, sale.attendant)
  Line {
    at: entry.at,
    what: :sale,
    attendant: seller,
    by: seller,
    sale: sale_ids.of(key),
    customer: views.summary(state, key.0),
    offer: sale.offer,
    price: sale.price,
  }
}

pub fn of_handover(accounts: Members, shift: Shift) -> Line {
  handover = shift.ending()
  Line {
    at: handover.at,
    what: :handover,
    attendant: views.attendant(accounts, shift.attendant),
    by: views.attendant(accounts, handover.by),
    expected: shift.expected,
    counted: handover.counted,
    difference: shift.difference(),
  }
}
