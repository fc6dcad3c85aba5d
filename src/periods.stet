// The dates and the page that the owner asks a report for.
import error
import time { Date }
import server/http
import ./clock
import ./views { PageSize }

// `from` and `through` are Philippine dates, and both are included.
pub data Period is http.Query { from: Date, through: Date, cursor: Text = "", limit: PageSize = 50 }

pub fn Period.start(self) -> Moment { clock.local_midnight(@from) }
pub fn Period.end(self) -> Moment { clock.local_midnight(@through) + 24h }

pub fn Period.check_dates(self) {
  error.check(@from <= @through, "The period ends before it begins.")
}
