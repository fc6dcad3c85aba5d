// The owner's report of the till.
import codec
import json { Json }
import server/http { Request }
import server/members { Members }
import server/store { Page }
import server/verbs { Verbs }
import ./reports { Period }
import ./staff { Owner }
import ./state { Money, ReportPlace, State }
import ./till_lines { Line }
import ./views { AttendantSummary }

pub fn add_routes(edit router: http.Router<Text>) { router.read("GET /reports/sales", show) }

data Total {
  attendant: AttendantSummary,
  sold: Money = 0,
  voided: Money = 0,
  counted: Money = 0,
  difference: Money = 0,
}

data OpenCash { attendant: AttendantSummary, expected: Money }

// `totals` is for the whole period and `open` is as of now, whichever page of `lines` this is.
data Report is Json { totals: List<Total>, open: List<OpenCash>, lines: List<Line>, next: Text? }

fn show(_: Owner, request: Request, period: Period) -> Report {
  reports.read(request, period, (state, accounts) => {
    page = page_of(state, accounts, period)
    Report {
      totals: totals_of(state, accounts, period),
      open: open_cash(state, accounts),
      lines: page.items,
      next: page.next,
    }
  })
}

// The lines come from two tables, so a cursor is the place of a page's last line. As with the
// store's own cursors, anything else gets the first page.
fn page_of(state: State, accounts: Members, period: Period) -> Page<Line> {
  (start, end, limit) = (period.start(), period.end(), period.limit)
  last = place_in(period.cursor)
  entries = state.entries.all_by(it => it.report_place).from(start).before(end).after(last)
  shifts = state.shifts.all_by(it => it.report_place).from(start).before(end).after(last)

  var lines = List<(ReportPlace, Line)>()
  for (key, entry) in entries.limit(limit + 1).to_list() {
    lines.push((entry.report_place(key), till_lines.of_entry(state, accounts, key)))
  }

  for (number, shift) in shifts.limit(limit + 1).to_list() {
    lines.push((shift.ending().report_place(number), till_lines.of_handover(accounts, shift)))
  }

  lines.sort_by(((place, _)) => place)
  Page {
    items: lines.first_items(limit).map(((_, line)) => line),
    next: if lines.size > limit { cursor_for(lines[limit - 1].0) } else { none },
  }
}

fn cursor_for(place: ReportPlace) -> Text { codec.hex(json.encode(place)) }

fn place_in(cursor: Str) -> ReportPlace? {
  json.try_decode<ReportPlace>(try codec.from_hex(cursor)?.utf8())
}

fn totals_of(state: State, accounts: Members, period: Period) -> List<Total> {
  (start, end) = (period.start(), period.end())
  var totals = Map<Text, Total>()
  for row in state.entries.all_by(it => it.report_place).from(start).before(end) {
    match row.value().event {
      :bought(sale) => total_for(edit totals, accounts, sale.attendant).sold += sale.price
      :voided(void) =>
        total_for(edit totals, accounts, state.shift(void.shift).attendant).voided += void.price
      :extended(_) | :ran(_) => panic("the index has only sales and voids")
    }
  }

  for row in state.shifts.all_by(it => it.report_place).from(start).before(end) {
    shift = row.value()
    edit total = total_for(edit totals, accounts, shift.attendant)
    total.counted += shift.ending().counted
    total.difference += shift.difference()
  }

  totals.values().sorted_by(total => reports.name_order(total.attendant))
}

fn total_for(edit totals: Map<Text, Total>, accounts: Members, id: Str) -> edit Total {
  totals.get_or_insert_by(id, () => Total { attendant: views.attendant(accounts, id) })
}

fn open_cash(state: State, accounts: Members) -> List<OpenCash> {
  state.shifts
    .all_by(it => it.open)
    .values()
    .map(shift => OpenCash {
      attendant: views.attendant(accounts, shift.attendant),
      expected: shift.expected,
    })
    .sorted_by(cash => reports.name_order(cash.attendant))
}
