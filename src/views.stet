// What replies show of the stored rows.
import error
import json { Json }
import server/members { Members }
import ./clock { Minute }
import ./packages { Tier }
import ./screens
import ./state { Computer, State }

pub type PageSize = Int where 1 <= it <= 200

pub type KindName = special | group | free | ordinary

data Balance { bought: Int, used: Int, unconfirmed: Int, left: Int }

// A special has `opens` and `closes`, and the other kinds have `minutes_left` and `seconds`.
pub data PackageView is Json {
  id: Text,
  kind: KindName,
  tier: Tier? = none,
  opens: Moment? = none,
  closes: Moment? = none,
  minutes_left: Int? = none,
  seconds: Balance? = none,
}

pub fn package(state: State, id: Str) -> PackageView {
  found = state.package(id)
  minutes_left = found.left() / 60
  seconds = Balance {
    bought: found.bought,
    used: found.used,
    unconfirmed: found.held,
    left: found.left(),
  }

  match found.kind {
    :special(tier, window) => PackageView {
      id,
      kind: :special,
      tier,
      opens: clock.start_of(window.opens),
      closes: clock.start_of(window.closes),
    }
    :group(tier) => PackageView { id, kind: :group, tier, minutes_left, seconds }
    :free => PackageView { id, kind: :free, minutes_left, seconds }
    :ordinary => PackageView { id, kind: :ordinary, minutes_left, seconds }
  }
}

pub data CustomerSummary is Json { id: Text, name: Text }

pub data CustomerView { id: Text, name: Text, computer: ComputerView?, packages: List<PackageView> }
pub CustomerView is Json

pub fn customer(state: State, id: Str) -> CustomerView {
  found = error.found(state.customers.get(id))
  unspent = found.wallet.filter(each_id => not state.package(each_id).is_spent(state.minute))
  CustomerView {
    id,
    name: found.name,
    computer: if state.seat_of(id) is some(name) { computer(state, name) } else { none },
    packages: unspent.map(each_id => package(state, each_id)),
  }
}

type Status = vacant | paused | waiting_for_computer | playing | out_of_time

// `paid_by` is the package that the present minute is drawn from.
pub data ComputerView is Json {
  name: Text,
  tier: Tier,
  rate: Int,
  is_online: Bool,
  status: Status,
  customer: CustomerSummary?,
  paid_by: Text?,
  locks_at: Moment?,
}

pub fn computer(state: State, name: Str) -> ComputerView {
  computer_with_lock(state, name, screens.lock_time(state, name))
}

// For a caller that has made the forecast already.
pub fn computer_with_lock(state: State, name: Str, lock: Minute?) -> ComputerView {
  Computer { seat, sitting, contact } = error.found(state.computers.get(name))
  status: Status = match sitting {
    none => :vacant
    some(taken) if taken.is_paused => :paused
    some(_) if contact is none => :waiting_for_computer
    some(_) => if lock is none { :out_of_time } else { :playing }
  }

  ComputerView {
    name,
    tier: seat.tier,
    rate: seat.rate,
    is_online: contact is not none,
    status,
    customer: sitting.map(taken => summary(state, taken.customer)),
    paid_by: state.holds.get((name, state.minute))?.package,
    locks_at: lock.map(minute => clock.start_of(minute)),
  }
}

pub fn summary(state: State, id: Str) -> CustomerSummary {
  CustomerSummary { id, name: state.customer(id).name }
}

pub data AttendantSummary is Json { id: Text, name: Text }

pub fn attendant(staff: Members, id: Str) -> AttendantSummary {
  claim result.id == id

  member = staff.get(id) else panic("an account is never removed")
  AttendantSummary { id, name: member.name }
}
