// Attendants give free extensions, and the owner gets a report of them and of their interruptions.
import json { Json }
import unicode
import server/http { Created, Reply, Request, Response }
import server/members { Members }
import server/saved_state { Tx }
import server/verbs { Verbs }
import ./meter
import ./periods { Period }
import ./specs
import ./staff { Attendant, Owner }
import ./state { Entry, EntryKey, Event, Extension, Minutes, Reason, State, database }
import ./views { AttendantSummary, CustomerSummary }
import ./wallets

pub fn add_routes(edit router: http.Router<Text>) {
  router.write("POST /customers/:id/extensions", give)
  router.read("GET /reports/extensions", show_report)
}

data NewExtension is Json { minutes: Minutes, reason: Reason }

fn give(caller: Attendant, request: Request, id: Str, new: NewExtension) -> Response {
  meter.write(request, caller, (state, tx) => {
    package = extend(edit state, edit tx, id, new.minutes, new.reason)
    Created(views.package(state, package)).respond()
  })
}

// Returns the id of the package that has the time.
pub fn extend(
  edit state: State,
  edit tx: Tx,
  customer: Str,
  minutes: Minutes,
  reason: Reason,
) -> Text {
  // The time goes on the statement, under whoever is making the change.
  claim if succeeds {
    key = (customer, (old state).entries.count_in(:under(customer)))
    state.entries.row(key) is some(entry)
      and entry.event == :extended(Extension { reason, attendant: (old tx).user_id })
      and entry.at == (old tx).now
      and entry.seconds == minutes * 60
      and entry.package == result
  }

  // It pays for the customer's unpaid minutes if it can, and no other is drawn for.
  claim if succeeds { specs.pays_what_it_can(state, result, :customer(customer)) }
  claim if succeeds {
    specs.draws_only_unpaid(old state, state, :customer(customer))
  }

  claim if succeeds { specs.keeps_holds(old state, state) }
  claim if succeeds { specs.keeps_own_time(old state, state) }

  package = wallets.running_balance(edit state, edit tx, customer, :free)
  event = Event.extended(Extension { reason, attendant: tx.user_id })
  wallets.credit(edit state, customer, Entry { at: tx.now, package, seconds: minutes * 60, event })
  prove specs.keeps_own_time(old state, state)
  meter.draw_unpaid(edit state, package, :customer(customer))
  package
}

data Total { attendant: AttendantSummary, extensions: Int = 0, minutes: Int = 0 }

data Line {
  at: Moment,
  attendant: AttendantSummary,
  customer: CustomerSummary,
  minutes: Int,
  reason: Text,
}

data Tally { attendant: AttendantSummary, count: Int }

// `totals` and `interruptions` are for the whole period, whichever page of `extensions` this is.
data Report is Json {
  totals: List<Total>,
  interruptions: List<Tally>,
  extensions: List<Line>,
  next: Text?,
}

fn show_report(_: Owner, request: Request, period: Period) -> Report {
  period.check_dates()

  // The report doesn't depend on the meter. Accounts are read last, so that they include whoever
  // gave one of these extensions or made one of these interruptions.
  saved = database.state()
  accounts = database.members()
  request.compute(() => report(saved, accounts, period))
}

fn report(state: State, accounts: Members, period: Period) -> Report {
  // Everyone who gave an extension in the period has a total.
  claim if succeeds {
    every key: EntryKey {
      if is_between(state, key, period.start(), period.end()) {
        any total in result.totals { is_by(state, key, total.attendant.id) }
      }
    }
  }

  claim if succeeds {
    every total in result.totals {
      adds_up(total, state, given_between(state, period.start(), period.end()))
    }
  }

  (start, end) = (period.start(), period.end())
  totals = totals_of(state, accounts, given_between(state, start, end))
  rows = state.entries.all_by(it => it.extended_at).from(start).before(end)
  page = rows.page(
    period.cursor,
    period.limit,
    ((customer, _), entry) => line_for(state, accounts, customer, entry),
  )
  Report {
    totals: totals.sorted_by(total => -total.minutes),
    interruptions: interruptions_between(state, accounts, start, end),
    extensions: page.items,
    next: page.next,
  }
}

fn interruptions_between(
  state: State,
  accounts: Members,
  start: Moment,
  end: Moment,
) -> List<Tally> {
  var counts = Map<Text, Int>()
  for row in state.interruptions.all_by(it => it.at).from(start).before(end) {
    counts.increment(row.value().attendant)
  }

  counts
    .map((id, count) => Tally { attendant: views.attendant(accounts, id), count })
    .sorted_by(tally => (-tally.count, unicode.name_key(tally.attendant.name)))
}

fn given_between(state: State, start: Moment, end: Moment) -> List<EntryKey> {
  claim every key: EntryKey { result.has(key) == is_between(state, key, start, end) }

  state.entries.all_by(it => it.extended_at).from(start).before(end).keys()
}

fn totals_of(state: State, accounts: Members, keys: [EntryKey]) -> List<Total> {
  claim every total in result { adds_up(total, state, keys) }
  claim every key in keys {
    any total in result { is_by(state, key, total.attendant.id) }
  }

  var totals = Map<Text, Total>()
  for done, key in keys {
    invariant every id, total in totals {
      total.attendant.id == id and adds_up(total, state, keys[..done])
    }

    invariant every id: Text {
      totals.has(id) or every earlier in keys[..done] { not is_by(state, earlier, id) }
    }

    invariant every earlier in keys[..done] {
      state.entries.row(earlier)?.event is some(:extended(_))
    }

    entry = state.entries.get(key) else panic("the index has only extensions")
    line = line_for(state, accounts, key.0, entry)
    edit total = totals.get_or_insert(line.attendant.id, Total { attendant: line.attendant })
    total.extensions += 1
    total.minutes += line.minutes
  }

  all = totals.values()
  prove every key in keys {
    any total in all { is_by(state, key, total.attendant.id) }
  } by {
    if state.entries.row(key)?.event is some(:extended(extension)) {
      prove totals.has(extension.attendant)
    }
  }

  all
}

spec fn is_between(state: State, key: EntryKey, start: Moment, end: Moment) -> Bool {
  state.entries.row(key) is some(entry) and entry.event is :extended(_) and start <= entry.at < end
}

spec fn is_by(state: State, key: EntryKey, attendant: Str) -> Bool {
  state.entries.row(key)?.event is some(:extended(extension)) and extension.attendant == attendant
}

// The total counts just its attendant's extensions among these, and their minutes.
spec fn adds_up(total: Total, state: State, keys: [EntryKey]) -> Bool {
  id = total.attendant.id
  total.extensions == keys.count(key => is_by(state, key, id))
    and total.minutes == keys.sum(key => if is_by(state, key, id) {
      (state.entries.row(key)?.seconds else 0) / 60
    } else {
      0
    })
}

fn line_for(state: State, accounts: Members, customer: Str, entry: Entry) -> Line {
  :extended(extension) = entry.event else panic("the index has only extensions")
  Line {
    at: entry.at,
    attendant: views.attendant(accounts, extension.attendant),
    customer: views.summary(state, customer),
    minutes: entry.seconds / 60,
    reason: extension.reason,
  }
}
