// What replies show of the stored rows.
import error
import json { Json }
import ./clock
import ./packages { Tier }
import ./state { Computer, State }

type KindName = special | group | free | ordinary

data Balance { bought: Int, used: Int, unconfirmed: Int, left: Int }

// A special has `opens` and `closes`, and the other kinds have `minutes_left` and `seconds`.
pub data PackageView is Json {
  id: Text,
  kind: KindName,
  tier: Tier? = none,
  opens: Moment? = none,
  closes: Moment? = none,
  minutes_left: Int? = none,
  seconds: Balance? = none,
}

pub fn package(state: State, id: Str) -> PackageView {
  found = state.package(id)
  minutes_left = found.left() / 60
  seconds = Balance {
    bought: found.bought,
    used: found.used,
    unconfirmed: found.held,
    left: found.left(),
  }

  match found.kind {
    :special(tier, window) => PackageView {
      id,
      kind: :special,
      tier,
      opens: clock.start_of(window.opens),
      closes: clock.start_of(window.closes),
    }
    :group(tier) => PackageView { id, kind: :group, tier, minutes_left, seconds }
    :free => PackageView { id, kind: :free, minutes_left, seconds }
    :ordinary => PackageView { id, kind: :ordinary, minutes_left, seconds }
  }
}

pub data CustomerSummary is Json { id: Text, name: Text }

pub data CustomerView { id: Text, name: Text, computer: Text?, packages: List<PackageView> }
pub CustomerView is Json

pub fn customer(state: State, id: Str) -> CustomerView {
  found = error.found(state.customers.get(id))
  unspent = found.wallet.filter(each_id => not state.package(each_id).is_spent(state.minute))
  CustomerView {
    id,
    name: found.name,
    computer: state.seat_of(id),
    packages: unspent.map(each_id => package(state, each_id)),
  }
}

type Status = vacant | paused | seated

pub data ComputerView is Json {
  name: Text,
  tier: Tier,
  rate: Int,
  status: Status,
  customer: CustomerSummary?,
}

pub fn computer(state: State, name: Str) -> ComputerView {
  Computer { seat, sitting, contact: _ } = error.found(state.computers.get(name))
  status: Status = match sitting {
    none => :vacant
    some(taken) => if taken.is_paused { :paused } else { :seated }
  }

  ComputerView {
    name,
    tier: seat.tier,
    rate: seat.rate,
    status,
    customer: sitting.map(taken => summary(state, taken.customer)),
  }
}

pub fn summary(state: State, id: Str) -> CustomerSummary {
  CustomerSummary { id, name: state.customer(id).name }
}
