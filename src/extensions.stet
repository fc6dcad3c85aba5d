// Attendants give customers free time.
import json { Json }
import server/http { Created, Reply, Request, Response }
import server/saved_state { Tx }
import server/verbs { Verbs }
import ./meter
import ./specs
import ./staff { Attendant }
import ./state { Entry, Event, Extension, Minutes, Reason, State }
import ./views
import ./wallets

pub fn add_routes(edit router: http.Router<Text>) {
  router.write("POST /customers/:id/extensions", give)
}

data NewExtension is Json { minutes: Minutes, reason: Reason }

fn give(caller: Attendant, request: Request, id: Str, new: NewExtension) -> Response {
  meter.write(request, caller, (state, tx) => {
    package = extend(edit state, edit tx, id, new.minutes, new.reason)
    Created(views.package(state, package)).respond()
  })
}

// Returns the id of the package that has the time.
pub fn extend(
  edit state: State,
  edit tx: Tx,
  customer: Str,
  minutes: Minutes,
  reason: Reason,
) -> Text {
  // The time goes on the statement, under whoever is making the change.
  claim if succeeds {
    key = (customer, (old state).entries.count_in(:under(customer)))
    state.entries.row(key) is some(entry)
      and entry.event == :extended(Extension { reason, attendant: (old tx).user_id })
      and entry.at == (old tx).now
      and entry.seconds == minutes * 60
      and entry.package == result
  }

  // It pays for the customer's unpaid minutes if it can, and no other is drawn for.
  claim if succeeds { specs.pays_what_it_can(state, result, :customer(customer)) }
  claim if succeeds {
    specs.draws_only_unpaid(old state, state, :customer(customer))
  }

  claim if succeeds { specs.keeps_holds(old state, state) }
  claim if succeeds { specs.keeps_own_time(old state, state) }

  package = wallets.running_balance(edit state, edit tx, customer, :free)
  event = Event.extended(Extension { reason, attendant: tx.user_id })
  wallets.credit(edit state, customer, Entry { at: tx.now, package, seconds: minutes * 60, event })
  prove specs.keeps_own_time(old state, state)
  meter.draw_unpaid(edit state, package, :customer(customer))
  package
}
