// What the owner's two reports have in common.
import error
import time { Date }
import unicode
import server/http { Request }
import server/members { Members }
import ./clock
import ./state { State, database }
import ./views { AttendantSummary, PageSize }

// `from` and `through` are Philippine dates, and both are included.
pub data Period is http.Query { from: Date, through: Date, cursor: Text = "", limit: PageSize = 50 }

pub fn Period.start(self) -> Moment { clock.local_midnight(@from) }
pub fn Period.end(self) -> Moment { clock.local_midnight(@through) + 24h }

// A report doesn't depend on the meter, so it's made from the data as that was saved.
pub fn read<T: Copy + Owned>(
  request: Request,
  period: Period,
  make: pure fn(State, Members) -> T fails error.Error,
) -> T {
  error.check(period.from <= period.through, "The period ends before it begins.")

  // Accounts are read last, so that they include everyone whom the data names.
  saved = database.state()
  accounts = database.members()
  request.compute(() => make(saved, accounts))
}

// Sorts by name, whatever its case.
pub fn name_order(attendant: AttendantSummary) -> Text { unicode.name_key(attendant.name) }
