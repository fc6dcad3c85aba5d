// The lines of the owner's sales report.
import json { Json }
import server/members { Members }
import ./sale_ids
import ./state { Entry, EntryKey, Money, Shift, State }
import ./views { AttendantSummary, CustomerSummary }

pub type What = sale | handover

// `attendant` is whose cash it is, and `by` is who did it.
pub data Line is Json {
  at: Moment,
  what: What,
  attendant: AttendantSummary,
  by: AttendantSummary,
  sale: Text? = none,
  customer: CustomerSummary? = none,
  offer: Text? = none,
  price: Money? = none,
  expected: Money? = none,
  counted: Money? = none,
  difference: Money? = none,
}

pub fn of_entry(state: State, accounts: Members, key: EntryKey, entry: Entry) -> Line {
  :bought(sale) = entry.event else panic("only sales are in the report")
  seller = views.attendant(accounts, sale.attendant)
  Line {
    at: entry.at,
    what: :sale,
    attendant: seller,
    by: seller,
    sale: sale_ids.of(key),
    customer: views.summary(state, key.0),
    offer: sale.offer,
    price: sale.price,
  }
}

pub fn of_handover(accounts: Members, shift: Shift) -> Line {
  handover = shift.ending()
  Line {
    at: handover.at,
    what: :handover,
    attendant: views.attendant(accounts, shift.attendant),
    by: views.attendant(accounts, handover.by),
    expected: shift.expected,
    counted: handover.counted,
    difference: shift.difference(),
  }
}
