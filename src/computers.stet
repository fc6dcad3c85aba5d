// The owner's list of computers. Each has one key, which is good for its own check-ins alone.
import error
import json { Json }
import server/api_keys
import server/auth
import server/http { Request, Response }
import server/verbs { Verbs }
import ./packages { Rate, Seat, Tier }
import ./screens
import ./seating
import ./meter
import ./staff { Attendant, Owner }
import ./state { Computer, ComputerName, State }
import ./views { ComputerView }

const max_computers = 250

pub fn add_routes(edit router: http.Router<Text>) {
  router.read("GET /computers", list)
  router.write("PUT /computers/:name", set_up)
  router.write("POST /computers/:name/key", issue_key)
  router.write("DELETE /computers/:name", remove)
}

data Floor is Json { computers: List<ComputerView> }

fn list(_: Attendant, request: Request) -> Floor {
  meter.read(request, state => {
    names = state.computers.all().keys()
    locks = screens.lock_times(state, names)
    Floor { computers: names.map(name => views.computer_with_lock(state, name, locks.get(name))) }
  })
}

data Setup is Json { tier: Tier, rate: Rate? }

table usual_rate(tier: Tier) -> Rate {
  :standard => 60
  :gaming   => 90
}

fn set_up(owner: Owner, request: Request, name: ComputerName, setup: Setup) -> Response {
  seat = Seat { tier: setup.tier, rate: setup.rate else usual_rate(setup.tier) }
  meter.write(request, owner, (state, _) => {
    install(edit state, name, seat)
    http.json_of(200, views.computer(state, name))
  })
}

// Adds a computer, or reprices it.
pub fn install(edit state: State, name: Str, seat: Seat) {
  if not state.computers.has(name) and state.computers.size() >= max_computers {
    fail error.conflict("The cafe has too many computers.", code: "too_many_computers")
  }

  var computer = state.computers.get(name) else Computer { seat }
  if computer.seat != seat { seating.check_is_vacant(computer) }
  computer.seat = seat
  state.computers.put(name, computer)
}

// The reply is the only place where the key is shown. The computer's last key stops working.
fn issue_key(
  owner: verbs.HasRole<Text, staff.owner_role>,
  request: Request,
  name: Str,
) -> Response {
  token = auth.new_token()
  meter.write(request, owner.caller, (state, tx) => {
    if not state.computers.has(name) { fail error.not_found() }
    api_keys.revoke_team_keys(edit tx, name)
    _ = api_keys.add(edit tx, owner.caller, name, token, rights: :team(name))
    http.json(201, json.object().put("computer", name).finish()).with_token("key", token)
  })
}

fn remove(owner: Owner, request: Request, name: Str) -> Response {
  meter.write(request, owner, (state, tx) => {
    uninstall(edit state, name)
    api_keys.revoke_team_keys(edit tx, name)
    http.empty(204)
  })
}

pub fn uninstall(edit state: State, name: Str) {
  seating.check_is_vacant(error.found(state.computers.get(name)))
  meter.lose_contact(edit state, name)
  state.computers.remove(name)
}
