// These tests break each rule on purpose. The routes never do, so nothing else would notice if one
// were weakened or removed.
import server/saved_state
import ./clock { Window }
import ./meter
import ./packages { Kind, Package, Seat }
import ./shifts
import ./state {
  BootId, Computer, Contact, Customer, Extension, Handover, Interruption, Money, Pesos, Sale,
  SaleKind, Sitting, Void,
}

const seat = Seat { tier: :standard, rate: 60 }

fn add_package(edit state: State, id: Str, kind: Kind, seconds: Size) {
  var package = Package(kind)
  package.add(seconds)
  state.packages.put(id, package)
  _ = state.customers.update("ana", ana => ana.wallet.push(id))
}

fn hear_from_pc(edit state: State, minute: Minute, boot_id: BootId = "boot") {
  _ = state.computers.update("pc", pc => { pc.contact = Contact { minute, boot_id } })
}

fn extension_by(attendant: Str) -> Entry {
  Entry {
    at: clock.start_of(102),
    package: "free",
    seconds: 60,
    event: :extended(Extension { reason: "why", attendant }),
  }
}

// Ana's computer checked in at minute 100, and her group has minutes 101 and 102 held.
fn ana_playing() -> State {
  var state = State { minute: 100 }
  state.customers.insert("ana", Customer { name: "Ana" })
  add_package(edit state, "group", :group(:standard), 600)
  add_package(edit state, "free", :free, 0)
  state.computers.insert("pc", Computer {
    seat,
    sitting: Sitting { customer: "ana", unlocked_until: 103 },
  })

  hear_from_pc(edit state, 100)
  meter.catch_up(edit state, 102)
  state
}

// Returns the name of the first rule that Jun's change at this minute breaks, or "".
fn broken_by(change: fn(edit State), minute: Minute = 102, before: State = ana_playing()) -> Text {
  var after = copy before, tx = saved_state.fake_tx("jun", clock.start_of(minute))
  change(edit after)
  saved_state.run_rules(before, after, edit tx)
  tx.broken_rule.map(rule => "{rule.text()}") else ""
}

fn charge(minute: Minute, at: Minute, boot_id: BootId = "boot") -> Text {
  broken_by(minute: at, change: state => {
    meter.settle(edit state, "pc", minute, :charged)
    hear_from_pc(edit state, at, boot_id)
  })
}

test "a charge needs a check-in after the minute, with no restart or silence before it" {
  rule = "a charge lies between two check-ins"
  expect charge(101, 102) == ""
  expect charge(102, 102) == rule
  expect charge(101, 103) == rule
  expect charge(101, 102, "another boot") == rule
  expect broken_by(state => meter.settle(edit state, "pc", 101, :charged)) == rule
}

fn hold_minute(edit state: State, minute: Minute) {
  state.minute = 103
  state.edit_package("group", group => group.hold(60))
  state.holds.put(("pc", minute), Hold { customer: "ana", package: "group", seat, seconds: 60 })
}

test "a minute is drawn for once, and not from a balance while a special covers it" {
  expect broken_by(state => hold_minute(edit state, 103)) == ""
  expect broken_by(state => hold_minute(edit state, each(100, 104))) == "a minute is drawn for once"

  var covered = ana_playing()
  add_package(edit covered, "night", :special(:gaming, Window { opens: 103, closes: 200 }), 0)
  expect broken_by(state => hold_minute(edit state, 103), before: covered)
    == "no balance runs down under a special"

  now_on = Kind.special(:standard, Window { opens: 102, closes: 200 })
  expect broken_by(state => add_package(edit state, "night", now_on, 0))
    == "a new special takes over at once"
}

test "a minute that has started is drawn for only if its screen has stayed unlocked since" {
  var unpaid = ana_playing()
  meter.give_back(edit unpaid, "pc", 102)
  expect broken_by(state => hold_minute(edit state, 102), before: unpaid) == ""

  _ = unpaid.computers.update("pc", pc => match each(0..3) {
    0 => pc.sitting = Sitting { customer: "ana" }
    1 => pc.sitting = Sitting { customer: "ben", unlocked_until: 103 }
    else => pc.contact = Contact { minute: 102, boot_id: "boot" }
  })

  expect broken_by(state => hold_minute(edit state, 102), before: unpaid)
    == "a minute is drawn for once"
}

test "no time is made or lost" {
  expect broken_by(state => state.packages.remove("free")) == "customers and packages are kept"
  expect broken_by(state => state.edit_package("group", it => it.add(60)))
    == "only refills and voids resize a group"
  expect broken_by(state => state.edit_package("free", it => it.add(60)))
    == "time that's added is on a statement"
  expect broken_by(state => state.edit_package("group", it => it.confirm(60)))
    == "time that's used is on a statement"
  expect broken_by(state => state.holds.remove(("pc", 101))) == "time that's held awaits a check-in"

  var dear = ana_playing()
  _ = dear.holds.update(("pc", 101), hold => { hold.seconds = 90 })
  expect broken_by(state => meter.settle(edit state, "pc", 101, :returned), before: dear)
    == "a group pays minute for minute"
}

fn extend_as(edit state: State, attendant: Str) {
  state.edit_package("free", free => free.add(60))
  state.add_entry("ana", extension_by(attendant))
}

test "an extension can't be put down to someone else, backdated or rewritten" {
  rule = "sales, voids and extensions are on record"
  expect broken_by(state => extend_as(edit state, "jun")) == ""
  expect broken_by(state => extend_as(edit state, "mia")) == rule
  expect broken_by(state => extend_as(edit state, "jun"), minute: 103) == rule

  var extended = ana_playing()
  extend_as(edit extended, "mia")
  expect broken_by(state => state.entries.put(("ana", 0), extension_by("jun")), before: extended)
    == rule
}

fn interrupt_as(edit state: State, attendant: Str) {
  state.interruptions.put(0, Interruption { at: clock.start_of(102), attendant })
}

test "an interruption can't be put down to someone else, backdated, rewritten or removed" {
  rule = "interruptions are on record"
  expect broken_by(state => interrupt_as(edit state, "jun")) == ""
  expect broken_by(state => interrupt_as(edit state, "mia")) == rule
  expect broken_by(state => interrupt_as(edit state, "jun"), minute: 103) == rule

  var interrupted = ana_playing()
  interrupt_as(edit interrupted, "mia")
  expect broken_by(state => interrupt_as(edit state, "jun"), before: interrupted) == rule
  expect broken_by(state => state.interruptions.remove(0), before: interrupted) == rule
}

// Jun sells Ana a minute for 20 pesos, and puts it down to this shift.
fn sell_into(edit state: State, shift: Int?) {
  add_package(edit state, "hours", :ordinary, 60)
  sale = Sale("Promo", 20, "jun", shift, :plain)
  state.add_entry("ana", Entry {
    at: clock.start_of(102),
    package: "hours",
    seconds: 60,
    event: :bought(sale),
  })
}

fn sell_for(edit state: State, attendant: Str, amount: Money = 20) {
  shift = shifts.add_cash(edit state, attendant, amount)
  sell_into(edit state, shift)
}

fn hand_over_as(edit state: State, attendant: Str) {
  handover = Handover { at: clock.start_of(102), by: attendant, counted: 20 }
  _ = state.shifts.update(0, shift => { shift.handover = handover })
}

test "a sale's whole price goes into its seller's open shift" {
  rule = "cash goes into the right open shift"
  expect broken_by(state => sell_for(edit state, "jun")) == ""
  expect broken_by(state => sell_for(edit state, "mia")) == rule
  expect broken_by(state => sell_into(edit state, none)) == rule
  expect broken_by(state => sell_for(edit state, "jun", 19.99))
    == "a shift expects its sales less its voids"
}

test "a handover can't be put down to someone else, backdated, rewritten or undone" {
  rule = "handovers are on record"
  var sold = ana_playing()
  sell_for(edit sold, "jun")
  expect broken_by(state => hand_over_as(edit state, "jun"), before: sold) == ""
  expect broken_by(state => hand_over_as(edit state, "mia"), before: sold) == rule
  expect broken_by(state => hand_over_as(edit state, "jun"), 103, sold) == rule

  hand_over_as(edit sold, "mia")
  expect broken_by(state => hand_over_as(edit state, "jun"), before: sold) == rule
  expect broken_by(state => _ = state.shifts.update(0, it => { it.handover = none }), before: sold)
    == rule
}

// Voids the first line of Ana's statement, which is a sale of 60 seconds for 20 pesos.
fn void_as(edit state: State, by: Str, cash_of: Str, seconds: Size = 60, price: Pesos = 20) {
  state.edit_package("hours", hours => hours.take_back(seconds))
  shift = shifts.add_cash(edit state, cash_of, -price)
  void = Void { sale: 0, price, reason: "why", attendant: by, shift }
  state.add_entry("ana", Entry {
    at: clock.start_of(102),
    package: "hours",
    seconds,
    event: :voided(void),
  })
}

test "a void names who made it, matches its sale, and comes out of the right cash" {
  var sold = ana_playing()
  sell_for(edit sold, "jun")
  expect broken_by(state => void_as(edit state, "jun", "jun"), before: sold) == ""
  expect broken_by(state => void_as(edit state, "mia", "jun"), before: sold)
    == "sales, voids and extensions are on record"
  expect broken_by(state => void_as(edit state, "jun", "mia"), before: sold)
    == "cash goes into the right open shift"

  rule = "a void takes back just what its sale gave"
  expect broken_by(state => void_as(edit state, "jun", "jun", seconds: 59), before: sold) == rule
  expect broken_by(state => void_as(edit state, "jun", "jun", price: 21), before: sold) == rule
  expect broken_by(state => state.edit_package("group", it => it.take_back(60)))
    == "only refills and voids resize a group"
}

// Jun sells Ana a minute for 20 pesos, and her group grows by these seconds.
fn refill_by(edit state: State, seconds: Size, kind: SaleKind = :refill(1)) {
  state.edit_package("group", group => group.add(seconds))
  shift = shifts.add_cash(edit state, "jun", 20)
  sale = Sale("Promo", 20, "jun", shift, kind)
  state.add_entry("ana", Entry {
    at: clock.start_of(102),
    package: "group",
    seconds: 60,
    event: :bought(sale),
  })
}

test "a group grows by just a refill's minutes, and never once it's voided" {
  rule = "only refills and voids resize a group"
  expect broken_by(state => refill_by(edit state, 60)) == ""
  expect broken_by(state => refill_by(edit state, 120)) == rule
  expect broken_by(state => refill_by(edit state, 60, :plain)) == rule

  var voided = ana_playing()
  voided.packages.put("group", Package(:group(:standard)))
  expect broken_by(state => refill_by(edit state, 60), before: voided) == rule
}

// Voids the sale that `refill_by` made, and her group shrinks by these seconds.
fn void_from_group(edit state: State, seconds: Size) {
  state.edit_package("group", group => group.take_back(seconds))
  shift = shifts.add_cash(edit state, "jun", -20)
  void = Void { sale: 0, price: 20, reason: "why", attendant: "jun", shift }
  state.add_entry("ana", Entry { ..state.entry(("ana", 0)), event: :voided(void) })
}

test "a group that's been used shrinks by just a voided refill's minutes" {
  (rule, kind) =
    ("only refills and voids resize a group", each(SaleKind.plain, :refill(1), :unnumbered_refill))
  var used = ana_playing()
  refill_by(edit used, 60, kind)
  meter.settle(edit used, "pc", 101, :charged)
  expect broken_by(state => void_from_group(edit state, 60), before: used)
    == if kind is :plain { rule } else { "" }
  expect broken_by(state => void_from_group(edit state, 120), before: used) == rule
}
