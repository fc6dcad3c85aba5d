// Friends join and leave a group package. Its minutes belong to the package, so nobody brings any
// in or takes any away.
import error
import format { Flat }
import json { Json }
import server/http { Request, Response }
import server/verbs { Verbs }
import ./meter
import ./staff { Attendant }
import ./state { State }
import ./views { CustomerSummary, PackageView }
import ./wallets

pub fn add_routes(edit router: http.Router<Text>) {
  router.read("GET /groups/:id", show)
  router.write("PUT /groups/:id/friends/:customer", add_friend)
  router.write("DELETE /groups/:id/friends/:customer", remove_friend)
}

data GroupView is Json { package: Flat<PackageView>, friends: List<CustomerSummary> }

fn view(state: State, id: Str) -> GroupView {
  check_is_group(state, id)
  friends = state.customers.all_with_key(it => it.package, id).keys()
  GroupView {
    package: Flat(views.package(state, id)),
    friends: friends.map(friend => views.summary(state, friend)),
  }
}

fn show(_: Attendant, request: Request, id: Str) -> GroupView {
  meter.read(request, state => view(state, id))
}

fn add_friend(caller: Attendant, request: Request, id: Str, customer: Str) -> Response {
  meter.write(request, caller, (state, _) => {
    join(edit state, id, customer)
    http.json_of(200, view(state, id))
  })
}

fn remove_friend(caller: Attendant, request: Request, id: Str, customer: Str) -> Response {
  meter.write(request, caller, (state, _) => {
    leave(edit state, id, customer)
    http.json_of(200, view(state, id))
  })
}

// Any other package is for its buyer alone.
fn check_is_group(state: State, id: Str) {
  if error.found(state.packages.get(id)).kind is not :group(_) { fail error.not_found() }
}

pub fn join(edit state: State, id: Str, customer: Str) {
  check_is_group(state, id)
  if error.found(state.customers.get(customer)).wallet.has(id) { return }
  if state.package(id).is_spent(state.minute) {
    fail error.conflict("The package has been used up.", code: "used_up")
  }

  wallets.admit(edit state, customer, id)
}

pub fn leave(edit state: State, id: Str, customer: Str) {
  check_is_group(state, id)
  var friend = error.found(state.customers.get(customer))
  friend.wallet.retain(package => package != id)
  state.customers.put(customer, friend)
}
