// A customer's statement shows what they bought or were given, which package paid for each minute,
// and what was returned after a power cut.
import error
import json { Json }
import server/http { Request }
import server/verbs { Verbs }
import ./clock
import ./meter
import ./sale_ids
import ./staff { Attendant }
import ./state { Entry, EntryKey, Pesos, State }
import ./views { KindName, PageSize }

pub fn add_routes(edit router: http.Router<Text>) {
  router.read("GET /customers/:id/statement", show)
}

data Paging is http.Query { cursor: Text = "", limit: PageSize = 50 }

type What = bought | voided | extended | charged | returned

// `seconds` is what the line added to the package, took from it or returned to it.
data Line {
  at: Moment,
  what: What,
  package: Text,
  kind: KindName,
  seconds: Int,
  sale: Text? = none,
  offer: Text? = none,
  price: Pesos? = none,
  reason: Text? = none,
  attendant_id: Text? = none,
  computer: Text? = none,
  until: Moment? = none,
}

data Statement is Json { lines: List<Line>, next: Text? }

// The newest line comes first.
fn show(_: Attendant, request: Request, id: Str, paging: Paging) -> Statement {
  meter.read(request, state => {
    if not state.customers.has(id) { fail error.not_found() }
    rows = state.entries.all().under(id).reversed()
    page = rows.page(paging.cursor, paging.limit, (key, entry) => line_for(state, key, entry))
    Statement { lines: page.items, next: page.next }
  })
}

fn line_for(state: State, key: EntryKey, entry: Entry) -> Line {
  Entry { at, package, seconds, event } = entry
  kind = views.package(state, package).kind
  match event {
    :bought(sale) => Line {
      at,
      what: :bought,
      package,
      kind,
      seconds,
      sale: sale_ids.of(key),
      offer: sale.offer,
      price: sale.price,
      attendant_id: sale.attendant,
    }
    :voided(void) => Line {
      at,
      what: :voided,
      package,
      kind,
      seconds,
      sale: sale_ids.of((key.0, void.sale)),
      price: void.price,
      reason: void.reason,
      attendant_id: void.attendant,
    }
    :extended(extension) => Line {
      at,
      what: :extended,
      package,
      kind,
      seconds,
      reason: extension.reason,
      attendant_id: extension.attendant,
    }
    :ran(run) => Line {
      at,
      what: if run.outcome is :charged { :charged } else { :returned },
      package,
      kind,
      seconds,
      computer: run.computer,
      until: clock.start_of(run.minutes.closes),
    }
  }
}
