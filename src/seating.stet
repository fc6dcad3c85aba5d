// The attendant seats, moves and pauses customers.
import error
import json { Json }
import server/http { Request, Response }
import server/saved_state { Tx }
import server/verbs { Verbs }
import ./meter
import ./specs
import ./staff { Attendant }
import ./state { Computer, Interruption, Sitting, State }
import ./views

pub fn add_routes(edit router: http.Router<Text>) {
  router.write("PUT /customers/:id/seat", assign_seat)
  router.write("DELETE /customers/:id/seat", end_sitting)
  router.write("POST /customers/:id/pause", pause)
  router.write("POST /customers/:id/resume", resume)
}

data Assignment is Json { computer: Text }

fn assign_seat(caller: Attendant, request: Request, id: Str, wanted: Assignment) -> Response {
  meter.write(request, caller, (state, tx) => {
    seat(edit state, tx, id, wanted.computer)
    http.json_of(200, views.computer(state, wanted.computer))
  })
}

fn end_sitting(caller: Attendant, request: Request, id: Str) -> Response {
  meter.write(request, caller, (state, tx) => {
    unseat(edit state, tx, id)
    http.empty(204)
  })
}

fn pause(caller: Attendant, request: Request, id: Str) -> Response {
  meter.write(request, caller, (state, tx) => {
    name = set_paused(edit state, tx, id, true)
    http.json_of(200, views.computer(state, name))
  })
}

fn resume(caller: Attendant, request: Request, id: Str) -> Response {
  meter.write(request, caller, (state, tx) => {
    name = set_paused(edit state, tx, id, false)
    http.json_of(200, views.computer(state, name))
  })
}

pub fn check_is_vacant(computer: Computer) {
  if computer.sitting is not none {
    fail error.conflict("Someone is at that computer.", code: "occupied")
  }
}

fn computer_of(state: State, customer: Str) -> Text {
  if not state.customers.has(customer) { fail error.not_found() }
  state.seat_of(customer)
    else fail error.conflict("The customer isn't at a computer.", code: "not_seated")
}

// Seats the customer, or moves them. Someone who is paused stays paused.
pub fn seat(edit state: State, tx: Tx, customer: Str, name: Str) {
  claim if succeeds {
    is_move = (old state).computers.row(name)?.sitting?.customer != customer
    is_recorded(old state, state, tx, customer, stops_them: is_move)
  }

  if not state.customers.has(customer) { fail error.not_found() }
  current = state.seat_of(customer)
  if current == name { return }
  check_is_vacant(error.found(state.computers.get(name)))

  is_paused = current is some(old_name) and sitting_at(state, old_name).is_paused
  if current is not none { unseat(edit state, tx, customer) }
  set_sitting(edit state, tx, name, Sitting { customer, is_paused, since: state.minute })
}

// Returns the name of the customer's computer.
pub fn set_paused(edit state: State, tx: Tx, customer: Str, is_paused: Bool) -> Text {
  claim if succeeds {
    state.computers.row(result)?.sitting is some(sitting)
      and sitting.customer == customer
      and sitting.is_paused == is_paused
  }

  claim if succeeds and specs.is_in_contact(old state) {
    is_recorded(old state, state, tx, customer, stops_them: is_paused)
  }

  name = computer_of(state, customer)
  if sitting_at(state, name).is_paused != is_paused {
    set_sitting(edit state, tx, name, Sitting { customer, is_paused, since: state.minute })
  }

  name
}

pub fn unseat(edit state: State, tx: Tx, customer: Str) {
  claim if succeeds {
    every name: Text { state.computers.row(name)?.sitting?.customer != customer }
  }

  claim if succeeds {
    is_recorded(old state, state, tx, customer, stops_them: true)
  }

  set_sitting(edit state, tx, computer_of(state, customer), none)
}

// A change that stops someone who had unlocked time adds one interruption, under whoever made it,
// and leaves them none to be cut short again. Any other adds nothing.
spec fn is_recorded(before: State, after: State, tx: Tx, customer: Str, stops_them: Bool) -> Bool {
  next = before.interruptions.size()
  if stops_them and has_unlocked_time(before, customer) {
    before.interruptions.row(next) is none
      and after.interruptions.row(next) == Interruption { at: tx.now, attendant: tx.user_id }
      and after.interruptions.differs_only_at(before.interruptions, next)
      and not has_unlocked_time(after, customer)
  } else {
    identical(after.interruptions, before.interruptions)
  }
}

spec fn has_unlocked_time(state: State, customer: Str) -> Bool {
  any name: Text {
    state.computers.row(name)?.sitting is some(sitting)
      and sitting.customer == customer
      and sitting.unlocked_until is some(end)
      and state.minute < end
  }
}

fn sitting_at(state: State, name: Str) -> Sitting {
  state.computers.get(name)?.sitting else panic("the index of seats names only occupied computers")
}

// The minute that's under way is cut short, so it's given back. Earlier ones still wait for the
// computer's next check-in, since the power may have gone out before the attendant got here.
fn set_sitting(edit state: State, tx: Tx, name: Str, take sitting: Sitting?) {
  // The new sitting has no `unlocked_until`, so a reply counts only once.
  if state.computers.get(name)?.sitting?.unlocked_until is some(end) and state.minute < end {
    interruption = Interruption { at: tx.now, attendant: tx.user_id }
    state.interruptions.insert(state.interruptions.size(), interruption)
  }

  meter.give_back(edit state, name, state.minute)
  _ = state.computers.update(name, computer => { computer.sitting = sitting })
}
