// Selling what's on the price list.
import error
import format { Flat }
import json { Json }
import server/http { Created, Reply, Request, Response }
import server/saved_state { Tx }
import server/verbs { Verbs }
import ./clock
import ./groups
import ./meter
import ./packages { Package }
import ./sale_ids
import ./screens
import ./shifts
import ./specs {
  is_fair_and_whole, is_sound, keeps_the_books, charges_nothing, keeps_own_time, moves_nobody,
  wallets_have_packages,
}
import ./staff { Attendant }
import ./state { Entry, Offer, Sale, SaleKind, SpecialTerms, State, Terms }
import ./views { PackageView }
import ./wallets

// A special isn't sold in this many minutes before it ends, unless it has yet to open.
const closing_minutes = 10

pub fn add_routes(edit router: http.Router<Text>) {
  router.write("POST /customers/:id/purchases", record_purchase)
}

data Purchase is Json { offer: Text, group: Text? }
data Receipt is Json { package: Flat<PackageView>, sale: Text }

fn record_purchase(caller: Attendant, request: Request, id: Str, purchase: Purchase) -> Response {
  meter.write(request, caller, (state, tx) => {
    sale = sale_ids.of((id, state.entries.count_under(id)))
    package = if purchase.group is some(group) {
      refill(edit state, tx, id, purchase.offer, group)
      group
    } else {
      sell(edit state, edit tx, id, purchase.offer)
    }

    Created(Receipt { package: Flat(views.package(state, package)), sale }).respond()
  })
}

// Returns the id of the package that has the time.
pub fn sell(edit state: State, edit tx: Tx, customer: Str, offer_id: Str) -> Text {
  claim if succeeds {
    is_rung_up(old state, state, old tx, customer, offer_id, result)
      and added_sale(old state, state, customer)?.kind() is some(:plain)
  }

  // A group package starts out with just the minutes that are on the price list.
  claim if succeeds and (old state).offers.row(offer_id)?.gives is some(:group(terms)) {
    (old state).packages.row(result) is none
      and state.packages.row(result) is some(group)
      and group.kind == :group(terms.tier)
      and group.bought == terms.minutes * 60
      and (group.left() == group.bought or not specs.owes_nothing(old state, :customer(customer)))
  }

  // A top-up adds just its minutes, to ordinary hours.
  claim if succeeds and (old state).offers.row(offer_id)?.gives is some(:ordinary(terms)) {
    state.packages.row(result) is some(hours)
      and hours.kind is :ordinary
      and hours.bought == ((old state).packages.row(result)?.bought else 0) + terms.minutes * 60
  }

  claim if succeeds {
    state.customers.row(customer) is some(buyer) and buyer.wallet.has(result)
  }

  // A special is for the seats on the price list, and for all of its hours.
  claim if succeeds and (old state).offers.row(offer_id)?.gives is some(:special(terms)) {
    state.packages.row(result)?.kind is some(:special(tier, window))
      and tier == terms.tier
      and clock.is_next_window(window, terms.opens, terms.closes, state.minute)
  }

  // Whoever pays for a special has ten whole minutes of it to come, or else all of it.
  claim if succeeds and state.packages.row(result)?.kind is some(:special(_, window)) {
    window.closes - max(window.opens, state.minute + 1) >= min(10, window.closes - window.opens)
  }

  // It pays for the buyer's unpaid minutes if it can. No other is drawn for, or is charged.
  claim if succeeds { specs.pays_what_it_can(state, result, :customer(customer)) }
  claim if succeeds { keeps_the_books(old state, state) }
  claim if succeeds { charges_nothing(old state, state) }
  claim if succeeds {
    specs.draws_only_unpaid(old state, state, :customer(customer))
  }

  claim if succeeds and (old state).offers.row(offer_id)?.gives is not some(:special(_)) {
    specs.keeps_holds(old state, state)
  }

  claim if succeeds { keeps_kinds_and_sizes(old state, state) }
  claim if succeeds { keeps_own_time(old state, state) }
  claim if succeeds and is_sound(old state) { wallets_have_packages(state) }
  claim if succeeds and is_sound(old state) { is_fair_and_whole(state) }

  offer = error.found(state.offers.get(offer_id))
  package = package_for(edit state, edit tx, customer, offer.gives)
  ring_up(edit state, tx, customer, offer, package, :plain)

  prove keeps_the_books(old state, state)
  prove moves_nobody(old state, state)
  prove keeps_kinds_and_sizes(old state, state)
  prove keeps_own_time(old state, state)
  prove if is_sound(old state) { wallets_have_packages(state) }
  prove if is_sound(old state) { is_fair_and_whole(state) }
  meter.draw_unpaid(edit state, package, :customer(customer))
  package
}

// Sells more minutes for a group. A buyer who isn't in it joins it, and friends who may have gone
// home are paused.
pub fn refill(edit state: State, tx: Tx, customer: Str, offer_id: Str, group: Str) {
  claim if fails { identical(state, old state) }
  claim if succeeds {
    is_rung_up(old state, state, tx, customer, offer_id, group)
      and added_sale(old state, state, customer)?.kind() is some(:refill(_))
  }

  // It's refused only for the offer, the group, or a newcomer's full wallet.
  claim if succeeds { fits(old state, offer_id, group) }
  claim if fits(old state, offer_id, group)
      and (old state).customers.row(customer) is some(buyer)
      and (buyer.wallet.has(group) or buyer.wallet.size < 20) {
    succeeds
  }

  // The group gains just the offer's minutes, and no other package is made or gains any.
  claim if succeeds and (old state).offers.row(offer_id)?.gives is some(:group(terms)) {
    every id: Text {
      state.packages.row(id)?.kind == (old state).packages.row(id)?.kind
        and (state.packages.row(id)?.bought else 0)
          == ((old state).packages.row(id)?.bought else 0)
            + if id == group { terms.minutes * 60 } else { 0 }
    }
  }

  // The buyer is then in the group. No friend's wallet changes, so it keeps its turn in each.
  claim if succeeds { specs.is_in(state, group, customer) }
  claim state.customers.differs_only_at((old state).customers, customer)
  claim if specs.is_in(old state, group, customer) {
    identical(state.customers, (old state).customers)
  }

  // It pays for its friends' unpaid minutes if it can. No other is drawn for, or is charged.
  claim if succeeds { specs.pays_what_it_can(state, group, :friends_of(group)) }
  claim if succeeds {
    unpaused = State { ..state, computers: (old state).computers }
    specs.draws_only_unpaid(old state, unpaused, :friends_of(group))
  }

  claim if succeeds { specs.keeps_holds(old state, state) }
  claim if succeeds { charges_nothing(old state, state) }

  // Nobody is resumed or interrupted, or paused unless they're another friend who's long been
  // locked.
  claim every name: Text {
    state.computers.row(name) == (old state).computers.row(name)
      or (specs.is_locked_out_friend(old state, group, customer, name)
        and state.computers.row(name) == specs.paused((old state).computers.row(name)))
  }

  claim identical(state.interruptions, (old state).interruptions)

  claim if succeeds { keeps_the_books(old state, state) }
  claim if succeeds { keeps_own_time(old state, state) }
  claim if succeeds and is_sound(old state) { wallets_have_packages(state) }
  claim if succeeds and is_sound(old state) { is_fair_and_whole(state) }

  is_friend = error.found(state.customers.get(customer)).wallet.has(group)
  offer = error.found(state.offers.get(offer_id))
  groups.check_is_group(state, group)
  if not (offer.gives is :group(terms) and state.package(group).kind == :group(terms.tier)) {
    fail error.conflict("The offer isn't a group for the same seats.", code: "wrong_offer")
  }

  groups.check_is_not_voided(state, group)
  wallets.check_balance(state.package(group), minutes_of(offer.gives) * 60)
  abandoned = screens.abandoned(state, group, customer)
  if not is_friend { wallets.admit(edit state, customer, group) }
  number = state.entries.count_by(it => it.refilled_group, group) + 1
  ring_up(edit state, tx, customer, offer, group, :refill(number))
  meter.draw_unpaid(edit state, group, :friends_of(group))
  meter.pause_locked(edit state, abandoned)
}

// The offer is for a group of the same tier, and this one isn't voided and has room for its
// minutes.
spec fn fits(state: State, offer_id: Str, group: Str) -> Bool {
  state.offers.row(offer_id)?.gives is some(:group(terms))
    and state.packages.row(group) is some(package)
    and package.kind == :group(terms.tier)
    and package.bought > 0
    and specs.left(state, group) + terms.minutes * 60 <= 1_000_000 * 60
}

// Puts the offer's time in the package, its price in the seller's cash, and the sale on the buyer's
// statement.
fn ring_up(edit state: State, tx: Tx, customer: Str, offer: Offer, package: Str, kind: SaleKind) {
  shift = shifts.add_cash(edit state, tx.user_id, offer.price)
  sale = Sale(offer.name, offer.price, tx.user_id, shift, kind)
  wallets.credit(edit state, customer, Entry {
    at: tx.now,
    package,
    seconds: minutes_of(offer.gives) * 60,
    event: :bought(sale),
  })
}

// The sale is the next line of the buyer's statement, with the name, time and price on the price
// list. It goes into the seller's open shift.
spec fn is_rung_up(
  before: State,
  after: State,
  tx: Tx,
  customer: Str,
  offer_id: Str,
  package: Str,
) -> Bool {
  Int.of(before.entries.count_in(:under(customer))) is some(line)
    and before.entries.row((customer, line)) is none
    and after.entries.differs_only_at(before.entries, (customer, line))
    and after.entries.row((customer, line)) is some(entry)
    and entry.at == tx.now
    and entry.package == package
    and entry.event is :bought(sold)
    and before.offers.row(offer_id) is some(listed)
    and match listed.gives {
      :ordinary(terms) => entry.seconds == terms.minutes * 60
      :group(terms) => entry.seconds == terms.minutes * 60
      :special(_) => entry.seconds == 0
    }
    and sold.offer == listed.name
    and sold.price == listed.price
    and sold.attendant == tx.user_id
    and specs.changes_only_open(before, after, sold.shift, sold.attendant)
}

// The sale that a change has added to the customer's statement.
spec fn added_sale(before: State, after: State, customer: Str) -> Sale? {
  line = try Int.of(before.entries.count_in(:under(customer)))
  if after.entries.row((customer, line))?.event is some(:bought(sale)) { sale } else { none }
}

fn minutes_of(gives: Terms) -> Int {
  match gives {
    :ordinary(terms) => terms.minutes
    :group(terms) => terms.minutes
    :special(_) => 0
  }
}

// Returns the id of the package in the customer's wallet that the sale's time is to go into.
fn package_for(edit state: State, edit tx: Tx, customer: Str, gives: Terms) -> Text {
  claim identical(tx.now, (old tx).now), tx.user_id == (old tx).user_id
  claim if succeeds {
    identical(state.entries, (old state).entries)
      and state.customers.row(customer) is some(buyer)
      and buyer.wallet.has(result)
      and state.packages.row(result) is some(package)
      and package.bought == ((old state).packages.row(result)?.bought else 0)
      and match gives {
        :ordinary(_) => package.kind is :ordinary and identical(state.holds, (old state).holds)
        :group(terms) => package == Package(:group(terms.tier))
          and (old state).packages.row(result) is none
          and identical(state.holds, (old state).holds)
        :special(_) => package.kind is :special(_, _)
      }
  }

  claim if succeeds {
    keeps_the_books(old state, state) and charges_nothing(old state, state)
  }

  claim if succeeds { moves_nobody(old state, state) }
  claim if succeeds { keeps_kinds_and_sizes(old state, state) }
  claim if succeeds { keeps_own_time(old state, state) }
  claim if succeeds and is_sound(old state) { wallets_have_packages(state) }
  claim if succeeds and is_sound(old state) { is_fair_and_whole(state) }

  match gives {
    :ordinary(_) => wallets.running_balance(edit state, edit tx, customer, :ordinary)
    :group(terms) => wallets.open_package(edit state, edit tx, customer, :group(terms.tier))
    :special(terms) => open_special(edit state, edit tx, customer, terms)
  }
}

// No package has changed its kind, and no group its size.
spec fn keeps_kinds_and_sizes(before: State, after: State) -> Bool {
  every id: Text {
    if before.packages.row(id) is some(was) {
      after.packages.row(id) is some(now)
        and now.kind == was.kind
        and (was.kind is not :group(_) or now.bought == was.bought)
    }
  }
}

fn open_special(edit state: State, edit tx: Tx, customer: Str, terms: SpecialTerms) -> Text {
  // The special takes over at once, even from minutes that are held already.
  claim if succeeds and is_sound(old state) { is_fair_and_whole(state) }

  claim if succeeds { moves_nobody(old state, state) }
  claim if succeeds {
    keeps_the_books(old state, state) and state.packages.row(result)?.kind is some(:special(_, _))
  }

  window = clock.next_window(terms.opens, terms.closes, state.minute)
  wallet = wallets.contents(state, error.found(state.customers.get(customer)).wallet)
  adds_nothing = wallet.any(package => {
    package.kind is :special(tier, owned)
      and tier.covers(terms.tier)
      and owned.opens <= max(window.opens, state.minute)
      and window.closes <= owned.closes
  })

  if adds_nothing {
    fail error.conflict("The customer has a special for those hours.", code: "already_covered")
  }

  if window.has(state.minute) and window.closes - state.minute <= closing_minutes {
    fail error.conflict("The special is about to end.", code: "too_late")
  }

  id = wallets.open_package(edit state, edit tx, customer, :special(terms.tier, window))
  meter.apply_special(edit state, customer, id)
  id
}
