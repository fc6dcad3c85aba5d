// The attendant seats, moves and pauses customers.
import error
import json { Json }
import server/http { Request, Response }
import server/verbs { Verbs }
import ./meter
import ./staff { Attendant }
import ./state { Computer, Sitting, State }
import ./views

pub fn add_routes(edit router: http.Router<Text>) {
  router.write("PUT /customers/:id/seat", assign_seat)
  router.write("DELETE /customers/:id/seat", end_sitting)
  router.write("POST /customers/:id/pause", pause)
  router.write("POST /customers/:id/resume", resume)
}

data Assignment is Json { computer: Text }

fn assign_seat(caller: Attendant, request: Request, id: Str, wanted: Assignment) -> Response {
  meter.write(request, caller, (state, _) => {
    seat(edit state, id, wanted.computer)
    http.json_of(200, views.computer(state, wanted.computer))
  })
}

fn end_sitting(caller: Attendant, request: Request, id: Str) -> Response {
  meter.write(request, caller, (state, _) => {
    unseat(edit state, id)
    http.empty(204)
  })
}

fn pause(caller: Attendant, request: Request, id: Str) -> Response {
  meter.write(request, caller, (state, _) => {
    name = set_paused(edit state, id, true)
    http.json_of(200, views.computer(state, name))
  })
}

fn resume(caller: Attendant, request: Request, id: Str) -> Response {
  meter.write(request, caller, (state, _) => {
    name = set_paused(edit state, id, false)
    http.json_of(200, views.computer(state, name))
  })
}

pub fn check_is_vacant(computer: Computer) {
  if computer.sitting is not none {
    fail error.conflict("Someone is at that computer.", code: "occupied")
  }
}

fn computer_of(state: State, customer: Str) -> Text {
  if not state.customers.has(customer) { fail error.not_found() }
  state.seat_of(customer)
    else fail error.conflict("The customer isn't at a computer.", code: "not_seated")
}

// Seats the customer, or moves them. Someone who is paused stays paused.
pub fn seat(edit state: State, customer: Str, name: Str) {
  if not state.customers.has(customer) { fail error.not_found() }
  current = state.seat_of(customer)
  if current == name { return }
  check_is_vacant(error.found(state.computers.get(name)))

  is_paused = current is some(old_name) and sitting_at(state, old_name).is_paused
  if current is not none { unseat(edit state, customer) }
  set_sitting(edit state, name, Sitting { customer, is_paused, since: state.minute })
}

// Returns the name of the customer's computer.
pub fn set_paused(edit state: State, customer: Str, is_paused: Bool) -> Text {
  claim if succeeds {
    state.computers.row(result)?.sitting is some(sitting)
      and sitting.customer == customer
      and sitting.is_paused == is_paused
  }

  name = computer_of(state, customer)
  if sitting_at(state, name).is_paused != is_paused {
    set_sitting(edit state, name, Sitting { customer, is_paused, since: state.minute })
  }

  name
}

pub fn unseat(edit state: State, customer: Str) {
  claim if succeeds {
    every name: Text { state.computers.row(name)?.sitting?.customer != customer }
  }

  set_sitting(edit state, computer_of(state, customer), none)
}

fn sitting_at(state: State, name: Str) -> Sitting {
  state.computers.get(name)?.sitting else panic("the index of seats names only occupied computers")
}

// The minute that's under way is cut short, so it's given back. Earlier ones still wait for the
// computer's next check-in, since the power may have gone out before the attendant got here.
fn set_sitting(edit state: State, name: Str, take sitting: Sitting?) {
  meter.give_back(edit state, name, state.minute)
  _ = state.computers.update(name, computer => { computer.sitting = sitting })
}
