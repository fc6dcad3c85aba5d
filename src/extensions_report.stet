// The owner's report of the free extensions that each attendant gave, and of their interruptions.
import json { Json }
import server/http { Request }
import server/members { Members }
import server/verbs { Verbs }
import ./interruptions { Tally }
import ./reports { Period }
import ./staff { Owner }
import ./state { Entry, EntryKey, Extension, State }
import ./views { AttendantSummary, CustomerSummary }

pub fn add_routes(edit router: http.Router<Text>) { router.read("GET /reports/extensions", show) }

data Total { attendant: AttendantSummary, extensions: Int = 0, minutes: Int = 0 }

data Line {
  at: Moment,
  attendant: AttendantSummary,
  customer: CustomerSummary,
  minutes: Int,
  reason: Text,
}

// `totals` and `interruptions` are for the whole period, whichever page of `extensions` this is.
data Report is Json {
  totals: List<Total>,
  interruptions: List<Tally>,
  extensions: List<Line>,
  next: Text?,
}

fn show(_: Owner, request: Request, period: Period) -> Report {
  reports.read(request, period, (state, accounts) => report(state, accounts, period))
}

fn report(state: State, accounts: Members, period: Period) -> Report {
  // Everyone who gave an extension in the period has a total.
  claim if succeeds {
    every key: EntryKey {
      if is_between(state, key, period.start(), period.end()) {
        any total in result.totals { is_by(state, key, total.attendant.id) }
      }
    }
  }

  claim if succeeds {
    every total in result.totals {
      adds_up(total, state, given_between(state, period.start(), period.end()))
    }
  }

  (start, end) = (period.start(), period.end())
  totals = totals_of(state, accounts, given_between(state, start, end))
  rows = state.entries.all_by(it => it.extended_at).from(start).before(end)
  page = rows.page(
    period.cursor,
    period.limit,
    ((customer, _), entry) => line_for(state, accounts, customer, entry),
  )
  Report {
    totals: totals.sorted_by(total => -total.minutes),
    interruptions: interruptions.tallies(state, accounts, start, end),
    extensions: page.items,
    next: page.next,
  }
}

fn given_between(state: State, start: Moment, end: Moment) -> List<EntryKey> {
  claim every key: EntryKey { result.has(key) == is_between(state, key, start, end) }

  state.entries.all_by(it => it.extended_at).from(start).before(end).keys()
}

fn totals_of(state: State, accounts: Members, keys: [EntryKey]) -> List<Total> {
  claim every total in result { adds_up(total, state, keys) }
  claim every key in keys {
    any total in result { is_by(state, key, total.attendant.id) }
  }

  var totals = Map<Text, Total>()
  for done, key in keys {
    invariant every id, total in totals {
      total.attendant.id == id and adds_up(total, state, keys[..done])
    }

    invariant every id: Text {
      totals.has(id) or every earlier in keys[..done] { not is_by(state, earlier, id) }
    }

    invariant every earlier in keys[..done] {
      state.entries.row(earlier)?.event is some(:extended(_))
    }

    entry = state.entry(key)
    giver = extension_in(entry).attendant
    edit total =
      totals.get_or_insert_by(giver, () => Total { attendant: views.attendant(accounts, giver) })
    total.extensions += 1
    total.minutes += entry.seconds / 60
  }

  all = totals.values()
  prove every key in keys {
    any total in all { is_by(state, key, total.attendant.id) }
  } by {
    if state.entries.row(key)?.event is some(:extended(extension)) {
      prove totals.has(extension.attendant)
    }
  }

  all
}

spec fn is_between(state: State, key: EntryKey, start: Moment, end: Moment) -> Bool {
  state.entries.row(key) is some(entry) and entry.event is :extended(_) and start <= entry.at < end
}

spec fn is_by(state: State, key: EntryKey, attendant: Str) -> Bool {
  state.entries.row(key)?.event is some(:extended(extension)) and extension.attendant == attendant
}

// The total counts just its attendant's extensions among these, and their minutes.
spec fn adds_up(total: Total, state: State, keys: [EntryKey]) -> Bool {
  id = total.attendant.id
  total.extensions == keys.count(key => is_by(state, key, id))
    and total.minutes == keys.sum(key => if is_by(state, key, id) {
      (state.entries.row(key)?.seconds else 0) / 60
    } else {
      0
    })
}

fn line_for(state: State, accounts: Members, customer: Str, entry: Entry) -> Line {
  extension = extension_in(entry)
  Line {
    at: entry.at,
    attendant: views.attendant(accounts, extension.attendant),
    customer: views.summary(state, customer),
    minutes: entry.seconds / 60,
    reason: extension.reason,
  }
}

fn extension_in(entry: Entry) -> read Extension {
  :extended(extension) = entry.event else panic("the index has only extensions")
  extension
}
