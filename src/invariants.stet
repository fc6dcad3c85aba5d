// What every change has to keep true, whichever route made it. These are written from NOTES.md, and
// call nothing of the meter's, so that a slip there isn't repeated here.
import ./clock { Minute }
import ./specs
import ./state { Entry, Hold, Run, State }

pub fn nothing_is_removed(before: State, after: State) -> Bool {
  after.customers.all_changes(before.customers, (_, _, now) => now is not none)
    and after.packages.all_changes(before.packages, (_, was, now) => {
      now is some(package) and (was is none or was?.kind == package.kind)
    })
}

fn charged_run(entry: Entry?) -> Run? {
  :ran(run) = try entry?.event else return none
  if run.outcome is :charged { run } else { none }
}

// Each newly charged minute lies between the computer's last check-in and one that it's making now,
// with no restart and no silence of three minutes between them.
pub fn charges_are_confirmed(before: State, after: State, now: Moment) -> Bool {
  claim if specs.charges_nothing(before, after) { result }
  claim if any name: Text { specs.bills_a_check_in(before, after, name, now) } { result }

  after.entries.all_changes(before.entries, (_, was, entry) => {
    run = charged_run(entry) else return true
    first_new = charged_run(was)?.minutes.closes else run.minutes.opens
    last = before.computers.get(run.computer)?.contact else return false
    this = after.computers.get(run.computer)?.contact else return false
    this.boot_id == last.boot_id
      and last.minute <= first_new
      and run.minutes.closes <= this.minute < last.minute + 3
      and this.minute <= now.seconds().floor_div(60)
  })
}

// A minute is held as it starts, or else while its customer's screen has stayed unlocked since then
// and no check-in has come after its end.
pub fn minutes_are_new(before: State, after: State) -> Bool {
  after.holds.all_changes(before.holds, ((name, minute), was, now) => {
    hold = now else return true
    if was is not none or before.minute < minute <= after.minute { return true }
    sitting = before.computers.get(name)?.sitting else return false
    last = before.computers.get(name)?.contact else return false
    sitting.customer == hold.customer
      and (minute > last.minute or (minute == last.minute and sitting.is_check_in_minute_whole))
      and minute <= after.minute
      and sitting.unlocked_until is some(end)
      and minute < end
  })
}

// Whether this minute takes from a balance although one of the customer's specials covers it.
fn is_needless(state: State, minute: Minute, hold: Hold) -> Bool {
  customer = state.customers.get(hold.customer) else return false
  hold.seconds > 0 and customer.wallet.any(id => {
    state.packages.get(id)?.kind is some(:special(tier, window))
      and (tier is :gaming or hold.seat.tier is :standard)
      and window.opens <= minute < window.closes
  })
}

pub fn specials_pay_first(before: State, after: State) -> Bool {
  after.holds.all_changes(before.holds, ((_, minute), _, now) => {
    not (now is some(hold) and is_needless(after, minute, hold))
  })
}

// The same rule, for a change that leaves the minute alone and adds to the wallet.
pub fn specials_take_over(before: State, after: State) -> Bool {
  after.customers.all_changes(before.customers, (id, _, _) => {
    (_, hold) = after.holds.find(it => it.customer_minute, (id, after.minute)) else return true
    not is_needless(after, after.minute, hold)
  })
}

// A group's size changes only by a refill or a void, and never once the group is voided.
pub fn group_sizes_follow_sales(before: State, after: State) -> Bool {
  after.packages.all_changes(before.packages, (id, was, now) => {
    group = was else return true
    size = now?.bought else return false
    if group.kind is not :group(_) or size == group.bought { return true }
    is_unexplained = after.entries.all_changes(before.entries, ((customer, _), _, line) => {
      not (line is some(entry)
        and entry.package == id
        and explains(before, customer, entry, size - group.bought))
    })

    group.bought > 0 and not is_unexplained
  })
}

// Whether this line lets its group grow by those seconds, which are negative if it shrinks. A
// group's first sale is voided only if nobody has used the group.
fn explains(before: State, customer: Str, entry: Entry, growth: Int) -> Bool {
  match entry.event {
    :bought(sale) => sale.kind() is not :plain and growth == entry.seconds
    :voided(void) => growth == -entry.seconds
      and before.entries.get((customer, void.sale))?.event is some(:bought(sale))
      and (sale.kind() is not :plain or before.packages.get(entry.package)?.used == 0)
    :extended(_) | :ran(_) => false
  }
}

pub fn groups_pay_by_the_minute(before: State, after: State) -> Bool {
  after.entries.all_changes(before.entries, (_, _, now) => {
    entry = now else return true
    :ran(run) = entry.event else return true
    after.packages.get(entry.package)?.kind is not some(:group(_))
      or entry.seconds == (run.minutes.closes - run.minutes.opens) * 60
  })
}

pub fn bought_adds_up(before: State, after: State) -> Bool {
  after.entries.totals_match(
    before.entries,
    key: entry => entry.package,
    amount: entry => match entry.event {
      :bought(_) | :extended(_) => entry.seconds
      :voided(_) => -entry.seconds
      :ran(_) => 0
    },
    totals: after.packages,
    totals_before: before.packages,
    total: package => package.bought,
  )
}

pub fn used_adds_up(before: State, after: State) -> Bool {
  after.entries.totals_match(
    before.entries,
    key: entry => entry.package,
    amount: entry => if entry.event is :ran(run) and run.outcome is :charged {
      entry.seconds
    } else {
      0
    },
    totals: after.packages,
    totals_before: before.packages,
    total: package => package.used,
  )
}

pub fn held_adds_up(before: State, after: State) -> Bool {
  after.holds.totals_match(
    before.holds,
    key: hold => hold.package,
    amount: hold => hold.seconds,
    totals: after.packages,
    totals_before: before.packages,
    total: package => package.held,
  )
}

// A sale, a void or an extension names whoever made it, has the true time, and is never changed or
// removed.
pub fn sales_voids_and_extensions_are_recorded(
  before: State,
  after: State,
  user: Str,
  now: Moment,
) -> Bool {
  after.entries.all_changes(before.entries, (_, was, changed) => {
    entry = changed else return false
    if was is some(earlier) {
      return earlier == entry or (earlier.event is :ran(_) and entry.event is :ran(_))
    }

    match entry.event {
      :bought(sale) => sale.attendant == user and entry.at == now
      :extended(extension) => extension.attendant == user and entry.at == now
      :voided(void) => void.attendant == user and entry.at == now
      :ran(_) => true
    }
  })
}

// The same goes for an interruption.
pub fn interruptions_are_recorded(before: State, after: State, user: Str, now: Moment) -> Bool {
  after.interruptions.all_changes(before.interruptions, (_, was, changed) => {
    was is none and changed is some(added) and added.attendant == user and added.at == now
  })
}

pub fn voids_match_sales(before: State, after: State) -> Bool {
  after.entries.all_changes(before.entries, ((customer, _), _, now) => {
    entry = now else return true
    :voided(void) = entry.event else return true
    before.entries.get((customer, void.sale)) is some(sold)
      and sold.event is :bought(sale)
      and entry.package == sold.package
      and entry.seconds == sold.seconds
      and void.price == sale.price
  })
}

// A new sale is in its seller's open shift. So is its void, until that's handed over, and from then
// on the void is in the voider's.
pub fn cash_is_open(before: State, after: State) -> Bool {
  after.entries.all_changes(before.entries, ((customer, _), _, now) => match now?.event {
    some(:bought(sale)) => is_open_for(after, sale.shift, sale.attendant)
    some(:voided(void)) => {
      some(:bought(sale)) = before.entries.get((customer, void.sale))?.event else return false
      if sale.shift is some(number) and before.shifts.get(number)?.handover is none {
        is_open_for(after, void.shift, sale.attendant)
      } else {
        is_open_for(after, void.shift, void.attendant)
      }
    }
    else => true
  })
}

fn is_open_for(state: State, number: Int?, attendant: Str) -> Bool {
  state.shifts.get(number else return false) is some(shift)
    and shift.attendant == attendant
    and shift.handover is none
}

pub fn cash_adds_up(before: State, after: State) -> Bool {
  after.entries.totals_match(
    before.entries,
    key: entry => cash_of(entry).0,
    amount: entry => cash_of(entry).1,
    totals: after.shifts,
    totals_before: before.shifts,
    total: shift => shift.expected.units,
  )
}

// A shift, and the centavos that the entry adds to it.
fn cash_of(entry: Entry) -> (Int, Int) {
  match entry.event {
    :bought(sale) if sale.shift is some(number) => (number, sale.price.units)
    :voided(void) => (void.shift, -void.price.units)
    else => (0, 0)
  }
}

// A handover names whoever made it and has the true time, and its shift never changes again.
pub fn handovers_are_recorded(before: State, after: State, user: Str, now: Moment) -> Bool {
  after.shifts.all_changes(before.shifts, (_, was, changed) => {
    shift = changed else return false
    if was is some(earlier)
        and (earlier.handover is not none or earlier.attendant != shift.attendant) {
      return false
    }

    handover = shift.handover else return true
    handover.by == user and handover.at == now
  })
}
