// Friends join and leave a group package, which neither adds minutes to it nor takes any away. Only
// a refill (src/sales.stet) or a void (src/voids.stet) changes its size.
import error
import format { Flat }
import json { Json }
import server/http { Request, Response }
import server/verbs { Verbs }
import ./meter
import ./specs {
  charges_nothing, draws_only_unpaid, is_in, keeps_the_books, owes_nothing, pays_what_it_can,
}
import ./staff { Attendant }
import ./state { State }
import ./views { CustomerSummary, PackageView }
import ./wallets

pub fn add_routes(edit router: http.Router<Text>) {
  router.read("GET /groups/:id", show)
  router.write("PUT /groups/:id/friends/:customer", add_friend)
  router.write("DELETE /groups/:id/friends/:customer", remove_friend)
}

data GroupView is Json { package: Flat<PackageView>, friends: List<CustomerSummary> }

fn view(state: State, id: Str) -> GroupView {
  check_is_group(state, id)
  friends = state.customers.all_with_key(it => it.package, id).keys()
  GroupView {
    package: Flat(views.package(state, id)),
    friends: friends.map(friend => views.summary(state, friend)),
  }
}

fn show(_: Attendant, request: Request, id: Str) -> GroupView {
  meter.read(request, state => view(state, id))
}

fn add_friend(caller: Attendant, request: Request, id: Str, customer: Str) -> Response {
  meter.write(request, caller, (state, _) => {
    join(edit state, id, customer)
    http.json_of(200, view(state, id))
  })
}

fn remove_friend(caller: Attendant, request: Request, id: Str, customer: Str) -> Response {
  meter.write(request, caller, (state, _) => {
    leave(edit state, id, customer)
    http.json_of(200, view(state, id))
  })
}

// Any other package is for its buyer alone.
pub fn check_is_group(state: State, id: Str) {
  if error.found(state.packages.get(id)).kind is not :group(_) { fail error.not_found() }
}

pub fn check_is_not_voided(state: State, id: Str) {
  if state.package(id).is_voided_group() {
    fail error.conflict("The package has been voided.", code: "voided")
  }
}

pub fn join(edit state: State, id: Str, customer: Str) {
  // Unless the friend has an unpaid minute, nothing changes but their wallet.
  claim if owes_nothing(old state, :customer(customer)) {
    identical(state, State { ..old state, customers: state.customers })
  }

  claim state.customers.differs_only_at((old state).customers, customer)
  claim if succeeds { is_in(state, id, customer) }

  // Those minutes are held as far as the group can pay, and no other is, or is charged.
  claim if succeeds and not is_in(old state, id, customer) {
    pays_what_it_can(state, id, :customer(customer))
  }

  claim draws_only_unpaid(old state, state, :customer(customer)),
    specs.keeps_holds(old state, state)
  claim charges_nothing(old state, state), keeps_the_books(old state, state)
  claim if specs.is_fair_and_whole(old state) { specs.is_fair_and_whole(state) }

  // Anyone with room in their wallet may join while the group has any time that isn't used.
  claim if state.packages.row(id) is some(group)
      and group.kind is :group(_)
      and group.used < group.bought
      and (old state).customers.row(customer) is some(friend)
      and friend.wallet.size < 20 {
    succeeds
  }

  check_is_group(state, id)
  if error.found(state.customers.get(customer)).wallet.has(id) { return }
  check_is_not_voided(state, id)
  if state.package(id).is_spent(state.minute) {
    fail error.conflict("The package has been used up.", code: "used_up")
  }

  wallets.admit(edit state, customer, id)
  prove if specs.holds_are_fair(old state) { specs.holds_are_fair(state) }
  meter.draw_unpaid(edit state, id, :customer(customer))
}

pub fn leave(edit state: State, id: Str, customer: Str) {
  // No balance, held minute or statement changes, and the friend's wallet loses nothing else.
  claim identical(state, State { ..old state, customers: state.customers })
  claim state.customers.differs_only_at((old state).customers, customer)
  claim succeeds
    == (state.packages.row(id)?.kind is some(:group(_))
      and (old state).customers.row(customer) is not none)
  claim if succeeds {
    every other: Text {
      is_in(state, other, customer) == (other != id and is_in(old state, other, customer))
    }
  }

  check_is_group(state, id)
  var friend = error.found(state.customers.get(customer))
  friend.wallet.retain(package => package != id)
  state.customers.put(customer, friend)
}
