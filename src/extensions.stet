// Attendants give free extensions, and the owner gets a report of them.
import error
import json { Json }
import time { Date }
import server/http { Created, Reply, Request, Response }
import server/members { Members }
import server/saved_state { Tx }
import server/verbs { Verbs }
import ./clock
import ./meter
import ./staff { Attendant, Owner }
import ./state { Entry, Event, Extension, Minutes, Reason, State, database }
import ./views { AttendantSummary, CustomerSummary, PageSize }
import ./wallets

pub fn add_routes(edit router: http.Router<Text>) {
  router.write("POST /customers/:id/extensions", give)
  router.read("GET /reports/extensions", show_report)
}

data NewExtension is Json { minutes: Minutes, reason: Reason }

fn give(caller: Attendant, request: Request, id: Str, new: NewExtension) -> Response {
  meter.write(request, caller, (state, tx) => {
    package = extend(edit state, edit tx, id, new.minutes, new.reason)
    Created(views.package(state, package)).respond()
  })
}

// Returns the id of the package that has the time.
pub fn extend(
  edit state: State,
  edit tx: Tx,
  customer: Str,
  minutes: Minutes,
  reason: Reason,
) -> Text {
  package = wallets.running_balance(edit state, edit tx, customer, :free)
  event = Event.extended(Extension { reason, attendant: tx.user_id })
  wallets.credit(edit state, customer, Entry { at: tx.now, package, seconds: minutes * 60, event })
  package
}

// `from` and `through` are Philippine dates, and both are included.
data Period is http.Query { from: Date, through: Date, cursor: Text = "", limit: PageSize = 50 }

data Total { attendant: AttendantSummary, extensions: Int = 0, minutes: Int = 0 }

data Line {
  at: Moment,
  attendant: AttendantSummary,
  customer: CustomerSummary,
  minutes: Int,
  reason: Text,
}

// `totals` is for the whole period, whichever page of `extensions` this is.
data Report is Json { totals: List<Total>, extensions: List<Line>, next: Text? }

fn show_report(_: Owner, request: Request, period: Period) -> Report {
  error.check(period.from <= period.through, "The period ends before it begins.")

  // The report doesn't depend on the meter. Accounts are read last, so that they include whoever
  // gave one of these extensions.
  saved = database.state()
  accounts = database.members()
  request.compute(() => report(saved, accounts, period))
}

fn report(state: State, accounts: Members, period: Period) -> Report {
  (start, end) = (clock.local_midnight(period.from), clock.local_midnight(period.through) + 24h)
  var totals = Map<Text, Total>()
  for row in state.entries.all_by(it => it.extended_at).from(start).before(end) {
    line = line_for(state, accounts, row.key().0, row.value())
    edit total = totals.get_or_insert(line.attendant.id, Total { attendant: line.attendant })
    total.extensions += 1
    total.minutes += line.minutes
  }

  rows = state.entries.all_by(it => it.extended_at).from(start).before(end)
  page = rows.page(
    period.cursor,
    period.limit,
    ((customer, _), entry) => line_for(state, accounts, customer, entry),
  )
  Report {
    totals: totals.values().sorted_by(total => -total.minutes),
    extensions: page.items,
    next: page.next,
  }
}

fn line_for(state: State, accounts: Members, customer: Str, entry: Entry) -> Line {
  :extended(extension) = entry.event else panic("the index has only extensions")
  Line {
    at: entry.at,
    attendant: views.attendant(accounts, extension.attendant),
    customer: views.summary(state, customer),
    minutes: entry.seconds / 60,
    reason: extension.reason,
  }
}
