// The lines of the owner's sales report.
import json { Json }
import server/members { Members }
import ./state { Money, Shift }
import ./views { AttendantSummary }

pub type What = handover

// `attendant` is whose cash it is, and `by` is who did it.
pub data Line is Json {
  at: Moment,
  what: What,
  attendant: AttendantSummary,
  by: AttendantSummary,
  expected: Money? = none,
  counted: Money? = none,
  difference: Money? = none,
}

pub fn of_handover(accounts: Members, shift: Shift) -> Line {
  handover = shift.handover else panic("an open shift has no line")
  Line {
    at: handover.at,
    what: :handover,
    attendant: views.attendant(accounts, shift.attendant),
    by: views.attendant(accounts, handover.by),
    expected: shift.expected,
    counted: handover.counted,
    difference: handover.counted - shift.expected,
  }
}
