// A room for src/evenings.tests to play in. It keeps its own record of which screens were really
// unlocked, for whom, and when the power failed. Each charge is held against that, and so is each
// minute that goes uncharged.
import error
import time { TimeOfDay }
import server/saved_state { Tx }
import ./check_ins
import ./computers
import ./extensions
import ./groups
import ./meter
import ./packages { Rate, Seat, Tier }
import ./sales
import ./screens
import ./seating
import ./staff
import ./state {
  Computer, Customer, EntryKey, GroupTerms, Offer, OrdinaryTerms, SpecialTerms, State, Terms,
}
import ./voids

pub type Who = Int where 0 <= it <= 2
pub type Which = Int where 0 <= it <= 3
pub type Few = Int where 1 <= it <= 12

pub type Step =
  | play(Few)     // for that many half minutes, with check-ins
  | silence(Few)  // for that many times 20 seconds
  | lose_reply(Which)
  | play_deaf(Which, Few)  // That computer's replies are all lost meanwhile.
  // a check-in, for that many times 10 seconds. The power may then fail.
  | hold_up(Which, Few, Bool)
  | cut_power(Which)
  | blackout(Few)
  | switch_on(Which)
  | seat_in_the_dark(Who, Which)  // They're seated and resumed there, after a long power cut.
  | idle(Few)  // for that many minutes, with check-ins
  | set_clock_back(Few)  // by that many times 20 seconds, on the computers too
  | set_clock_ahead(Few)  // by a minute or more. A computer learns of it from its next reply.
  | top_up(Who, Few)
  | buy_special(Who, Tier, Few, Few)
  | buy_long_special(Who, Tier, Few, Few)  // It ends ten minutes later, so it's never too late.
  | buy_group(Who, Tier, Few)
  | refill(Who, Bool, Tier, Few)  // the newest group, or else the oldest
  | void(Who, Bool)               // their newest sale that still stands, or else their oldest
  | extend(Who, Few)
  | join(Who, Bool)
  | leave(Who, Bool)
  | step_out(Who, Few)  // of every group for that many times 10 seconds, and then into the newest
  | seat(Who, Which)
  | pause(Who)
  | resume(Who)
  | go_home(Who)
  | reprice(Which, Tier, Rate)  // This also puts back a computer that was removed.
  | remove(Which)
  | clear_out(Which, Bool)  // Its customer leaves, and it's at once removed or repriced.

pub const opening = 1_803_891_600  // 17:00 in the Philippines

const first_seats = [
  Seat { tier: :standard, rate: 60 },
  Seat { tier: :standard, rate: 60 },
  Seat { tier: :gaming, rate: 90 },
  Seat { tier: :gaming, rate: 120 },
]

// Times are in seconds. `behind` is how far the service's clock has jumped since the last reply.
pub data Pc { has_power: Bool = true, boots: Int = 0, unlocked_until: Int? = none, behind: Int = 0 }

fn Pc.obey(edit self, until: Int?) {
  @unlocked_until = until.map(minute => minute * 60)
  @behind = 0
}

// What the cafe can count on being paid for at a computer: the whole minutes before `told_until`,
// which the last reply sent there gave to the customer who's still at it. They're written off if
// there's a silence after `heard_at`, its last check-in that wasn't held up.
pub data Tab { told_until: Int? = none, owed: List<Int> = [], heard_at: Int = 0 }
pub data Sold { key: EntryKey, package: Text, gives: Terms }
pub data Special { package: Text, customer: Text, tier: Tier, opens: Int, closes: Int }
pub data Charge { customer: Text, computer: Text, minute: Int, package: Text }

pub data Room {
  state: State = State {},
  ids_made: Int = 0,
  now: Int = opening,
  pcs: [Pc; 4] = [Pc {}, Pc {}, Pc {}, Pc {}],
  seats: [Seat; 4] = first_seats,
  prices: Map<(Text, Int), Seat> = Map(),  // by computer and minute
  // The seconds that could be used and haven't been charged, by customer, computer and minute.
  usable: Map<(Text, Text, Int), Int> = Map(),
  charges: List<Charge> = [],
  tabs: [Tab; 4] = [Tab {}, Tab {}, Tab {}, Tab {}],
  last_check_in: [Int; 4] = [0; 4],
  // The minute since which a computer's customer has been waiting for it to check in.
  waits: [Int?; 4] = [none, none, none, none],
  // The last minute in which a screen was unlocked, or its customer was seated, moved or resumed.
  last_active: [Int; 4] = [0; 4],
  sales: List<Sold> = [],  // that haven't been voided
  specials: List<Special> = [],
  groups: List<(Text, Int)> = [],  // with the minutes bought
}

// Makes a change as a route does, and returns none if it was refused.
fn Room.change<T: Owned>(edit self, make: fn(edit State, edit Tx) -> T fails error.Error) -> T? {
  var after = copy @state
  var tx = saved_state.fake_tx("owner", Moment.from_seconds(@now), staff.owner_role)
  for _ in 0..@ids_made { _ = tx.new_id() }
  meter.catch_up(edit after, @now / 60)
  @expect_short_waits(after)
  made = make(edit after, edit tx) catch _ { return none }
  saved_state.run_rules(@state, after, edit tx)
  expect tx.broken_rule is none and after.holds.is_index_valid()

  // Once the service can see that its clock went back, nothing from before may be charged.
  if @now / 60 < @state.minute { @usable.clear() }
  for edit wait in @waits {
    if wait is some(since) and (@now / 60 >= since + 10 or @now / 60 < @state.minute) {
      wait = none
    }
  }

  @expect_fair_charges(after)

  // Time is never left unconfirmed for good, even at a computer that has been removed.
  expect after.holds.all().keys().all(((_, minute)) => minute > @now / 60 - 3)
  @state = after
  made
}

// Whoever waits for a computer is paused after ten minutes, or sooner only if the clock went back.
fn Room.expect_short_waits(self, state: State) {
  for at, wait in @waits {
    since = wait else continue
    expect state.computers.get("pc{at}")?.sitting?.is_paused
      == (@now / 60 >= since + 10 or @now / 60 < @state.minute)
  }
}

// Looks at what a change has put on the statements.
fn Room.expect_fair_charges(edit self, after: State) {
  for ((customer, line), entry) in after.entries.all().to_list() {
    :ran(run) = entry.event else continue
    if run.outcome is not :charged { continue }
    was = @state.entries.get((customer, line))
    first = if was?.event is some(:ran(shorter)) {
      shorter.minutes.closes
    } else {
      run.minutes.opens
    }

    var price = 0
    for minute in first..run.minutes.closes {
      price += @expect_fair(Charge {
        customer,
        computer: run.computer,
        minute,
        package: entry.package,
      })
    }

    expect entry.seconds - (was?.seconds else 0) == price
  }
}

// Returns the seconds that the minute should cost.
fn Room.expect_fair(edit self, take charge: Charge) -> Int {
  edit usable = @usable.get_or_insert((charge.customer, charge.computer, charge.minute), 0)
  expect usable >= 60  // A minute may come round again, if the clock is set back.
  usable -= 60

  seat = @prices[(charge.computer, charge.minute)]
  kind = @state.package(charge.package).kind
  expect @has_special(charge.customer, seat, charge.minute) == (kind is :special(_, _))
  expect not (kind is :group(:standard) and seat.tier is :gaming)
  @charges.push(charge)
  match kind {
    :special(_, _) => 0
    :group(_) | :free => 60
    :ordinary => seat.rate
  }
}

// A minute is owed if it starts at an unlocked screen, and its customer has time to spare.
fn Room.start_minute(edit self) {
  var drawn = copy @state
  meter.catch_up(edit drawn, @now / 60)
  for at in 0..4 {
    @prices[("pc{at}", @now / 60)] = @seats[at]
    sitting = @state.computers.get("pc{at}")?.sitting else continue
    if @now < (@tabs[at].told_until else 0)
        and @now < (@pcs[at].unlocked_until else 0)
        and @has_time(drawn, sitting.customer, @seats[at]) {
      @tabs[at].owed.push(@now / 60)
    }
  }
}

fn Room.has_special(self, customer: Str, seat: Seat, minute: Int) -> Bool {
  @specials.any(
    it => it.customer == customer
      and (it.tier is :gaming or seat.tier is :standard)
      and it.opens < minute * 60 + 60
      and minute * 60 < it.closes
  )
}

fn Room.has_time(self, state: State, customer: Str, seat: Seat) -> Bool {
  @has_special(customer, seat, @now / 60) or state.customer(customer).wallet.any(id => {
    package = state.package(id)
    match package.kind {
      :special(_, _) => false
      :group(tier) => (tier is :gaming or seat.tier is :standard) and package.left() >= 60
      :free => package.left() >= 60
      :ordinary => package.left() >= seat.rate
    }
  })
}

// Seats, moves or pauses someone. The screens that it affects are free until they next check in.
fn Room.attend(edit self, make: fn(edit State, Tx) fails error.Error) {
  var caught_up = copy @state
  meter.catch_up(edit caught_up, @now / 60)
  before = caught_up.computers
  if @change((state, tx) => make(edit state, tx)) is none { return }
  for at, edit tab in @tabs {
    (was, now) = (before.get("pc{at}")?.sitting, @state.computers.get("pc{at}")?.sitting)
    if was?.customer == now?.customer and was?.is_paused == now?.is_paused { continue }
    @last_active[at] = @now / 60
    tab.told_until = none
    tab.owed.retain(minute => minute < @now / 60)

    is_waiting = now?.is_paused == false and before.get("pc{at}")?.contact is none
    @waits[at] = if is_waiting { @now / 60 } else { none }
  }
}

pub fn Room.wait(edit self, seconds: Int) {
  for _ in 0..seconds / 10 {
    for at, pc in @pcs {
      if @now < (pc.unlocked_until else 0) { @last_active[at] = (@now + 10) / 60 }
      sitting = @state.computers.get("pc{at}")?.sitting else continue
      if pc.unlocked_until is some(end) and @now < end and not sitting.is_paused {
        @usable.get_or_insert((sitting.customer, "pc{at}", @now / 60), 0) += 10
      }
    }

    @now += 10
    if @now % 60 == 0 and @now / 60 > @state.minute { @start_minute() }
  }
}

// The service handles a check-in that `pc` sent `delay` seconds ago, and says until which minute
// to stay unlocked.
fn Room.deliver(edit self, at: Which, pc: Pc, delay: Int = 0) -> Int? {
  // A silence counts as a power cut, and so does a check-in that's a minute behind.
  if @now / 60 >= @tabs[at].heard_at / 60 + 3 or delay + pc.behind >= 60 { @tabs[at] = Tab {} }

  charged_before = @charges.size
  obeyed = pc.unlocked_until.map(end => end / 60)
  sent_at = Moment.from_seconds(@now - delay - pc.behind)
  answer = @change((state, tx) => {
    check_ins.answer(edit state, "pc{at}", "{pc.boots}", obeyed, sent_at, tx.now)
  }) else panic("a check-in is never refused")

  @waits[at] = none
  if @now < (pc.unlocked_until else 0) { @last_active[at] = @now / 60 }
  paid = @charges[charged_before..].filter(it => it.computer == "pc{at}").map(it => it.minute)
  @tabs[at].owed.retain(minute => not paid.has(minute))
  answer.unlocked_until
}

pub fn Room.check_in(edit self, at: Which, gets_reply: Bool = true) {
  pc = @pcs[at]
  if not pc.has_power or not @state.computers.has("pc{at}") { return }
  until = @deliver(at, pc)
  expect @tabs[at].owed.all(minute => minute >= @now / 60)

  // No screen is unlocked for over three minutes at a time, or for someone who's paused or gone.
  if until is some(end) {
    expect end <= @now / 60 + 3 and @state.computers.get("pc{at}")?.sitting?.is_paused == false
  }

  @tabs[at].heard_at = @now
  @tabs[at].told_until = until.map(minute => minute * 60)
  @last_check_in[at] = @now
  if gets_reply { @pcs[at].obey(until) }
}

fn Room.hold_up(edit self, at: Which, seconds: Int, loses_power: Bool) {
  pc = @pcs[at]
  if not pc.has_power or not @state.computers.has("pc{at}") { return }
  @last_check_in[at] = @now
  if loses_power { @cut_power(at) }
  @wait(seconds)
  until = @deliver(at, pc, seconds)
  if not loses_power { @pcs[at].obey(until) }

  // The cafe counts on nothing new from it.
  @tabs[at].told_until = min(@tabs[at].told_until else 0, (until else 0) * 60)
}

pub fn Room.play(edit self, half_minutes: Int) {
  for _ in 0..half_minutes {
    @wait(30)
    for at in 0..4 { @check_in(at) }
  }
}

// Nothing past its last check-in may be charged any more.
fn Room.cut_power(edit self, at: Which) {
  last = @last_check_in[at]
  @usable.retain(((_, computer, minute), _) => computer != "pc{at}" or minute * 60 + 60 <= last)
  @tabs[at] = Tab {}
  @pcs[at] = Pc { has_power: false, boots: @pcs[at].boots + 1 }
}

fn Room.sell(edit self, who: Who, gives: Terms) -> Text? {
  @ids_made += 1
  package = try @change((state, tx) => {
    state.offers.put("offer", Offer { name: "Promo", price: 20, gives })
    sales.sell(edit state, edit tx, "c{who}", "offer")
  })

  @sales.push(Sold { key: ("c{who}", @state.entries.count_under("c{who}") - 1), package, gives })
  package
}

// A refill is refused just if its group is voided or of another tier. Otherwise that group alone
// grows, and nobody but a buyer who's new to it has their wallet changed.
fn Room.refill(edit self, who: Who, package: Text, terms: GroupTerms) {
  (buyer, gives, before) = ("c{who}", Terms.group(terms), copy @state)
  is_sold = @change((state, tx) => {
    state.offers.put("offer", Offer { name: "Promo", price: 20, gives })
    sales.refill(edit state, tx, buyer, "offer", package)
  }) is not none

  expect is_sold
    == (before.package(package).kind == :group(terms.tier) and not @groups.has((package, 0)))
  if not is_sold { return }
  for (id, was) in before.packages.all().to_list() {
    expect @state.package(id).bought
      == was.bought + if id == package { terms.minutes * 60 } else { 0 }
  }

  expect @state.customer(buyer).wallet.has(package)
  for (id, was) in before.customers.all().to_list() {
    if id != buyer or was.wallet.has(package) { expect @state.customer(id) == was }
  }

  @expect_empty_seats_paused(before, package, buyer)
  key: EntryKey = (buyer, @state.entries.count_under(buyer) - 1)
  @sales.push(Sold { key, package, gives })
  @resize_group(package, terms.minutes)
}

// A refill pauses just the buyer's friends who are out of time, and have been locked for ten
// minutes. The service can't yet know if its last reply was lost, so it takes that to have arrived.
fn Room.expect_empty_seats_paused(self, take before: State, group: Str, buyer: Str) {
  meter.catch_up(edit before, @now / 60)
  for at, minute in @last_active {
    computer = before.computers.get("pc{at}") else continue
    was = computer.sitting else continue
    is_friend = was.customer != buyer and before.customer(was.customer).wallet.has(group)
    is_out_of_time = computer.contact is not none and screens.lock_time(before, "pc{at}") is none
    is_long_locked = minute + 10 <= @now / 60 and was.unlocked_until is none
    expect @state.computers.get("pc{at}")?.sitting?.is_paused
      == (was.is_paused or (is_friend and is_out_of_time and is_long_locked))
  }

  expect @state.interruptions.size() == before.interruptions.size()
}

fn Room.resize_group(edit self, package: Str, minutes: Int) {
  for edit group in @groups {
    if group.0 == package { group.1 += minutes }
  }
}

// The sale that each of a group's minutes came from, in the order in which they're used.
fn Room.sales_by_minute(self, group: Str) -> List<EntryKey> {
  var minutes = List<EntryKey>()
  for sold in @sales {
    if sold.package == group and sold.gives is :group(terms) {
      minutes.grow_by(terms.minutes, sold.key)
    }
  }

  minutes
}

// A void is refused just if its sale is in use, and otherwise takes back what the sale gave.
pub fn Room.void(edit self, who: Who, is_newest: Bool) {
  own = @sales.filter(it => it.key.0 == "c{who}")
  Sold { key, package, gives } = (if is_newest { own.last() } else { own.first() }) else return
  var before = copy @state
  meter.catch_up(edit before, @now / 60)
  left = before.package(package).left()
  drawn = @charges.count(it => it.package == package)
    + before.holds.all().values().count(it => it.package == package)
  (seconds, is_in_use) = match gives {
    :ordinary(terms) => (terms.minutes * 60, left < terms.minutes * 60)
    :group(terms) => (terms.minutes * 60, @sales_by_minute(package)[..drawn].has(key))
    :special(_) => (0, drawn > 0)
  }

  expect @try_void(key) != is_in_use
  if is_in_use { return }
  expect not @try_void(key) and @state.package(package).left() == left - seconds
  @sales.retain(it => it.key != key)
  @specials.retain(it => it.package != package)
  @resize_group(package, -seconds / 60)
}

fn Room.try_void(edit self, key: EntryKey) -> Bool {
  @change((state, tx) => voids.void_sale(edit state, tx, key, "why")) is not none
}

// The special is `length` minutes long, and ends in `left`.
pub fn Room.buy_special(edit self, who: Who, tier: Tier, length: Int, left: Int) {
  closes = (@now / 60 + left) * 60
  opens = closes - length * 60
  terms = SpecialTerms { tier, opens: local_time(opens), closes: local_time(closes) }
  if @sell(who, :special(terms)) is some(package) {
    @specials.push(Special { package, customer: "c{who}", tier, opens, closes })
  }
}

fn local_time(seconds: Int) -> TimeOfDay { time.time_of_day(Moment.from_seconds(seconds) + 8h) }

fn Room.group(self, is_newest: Bool) -> Text {
  @groups[if is_newest { @groups.size - 1 } else { 0 }].0
}

pub fn Room.leave_all(edit self, who: Who) {
  for (id, _) in copy @groups {
    _ = @change((state, _) => groups.leave(edit state, id, "c{who}"))
  }
}

pub fn Room.take_step(edit self, step: Step) {
  match step {
    :play(n) => @play(n)
    :silence(n) => @wait(n * 20)
    :lose_reply(at) => @check_in(at, gets_reply: false)
    :play_deaf(deaf, n) => for _ in 0..n {
      @wait(30)
      for at in 0..4 { @check_in(at, gets_reply: at != deaf) }
    }
    :hold_up(at, n, loses_power) => @hold_up(at, n * 10, loses_power)
    :cut_power(at) => @cut_power(at)
    :blackout(n) => {
      for at in 0..4 { @cut_power(at) }
      @wait(n * 20)
      for edit pc in @pcs { pc.has_power = true }
    }
    :set_clock_back(n) => {
      @now -= n * 20
      for edit tab in @tabs { tab = Tab {} }
    }
    :set_clock_ahead(n) => {
      @now += 40 + n * 20
      for edit pc in @pcs { pc.behind += 40 + n * 20 }
      for edit tab in @tabs { tab = Tab {} }
    }
    :switch_on(at) => @pcs[at].has_power = true
    :seat_in_the_dark(who, at) => {
      for next in [Step.cut_power(at), :idle(3), :seat(who, at), :resume(who)] { @take_step(next) }
    }
    :idle(n) => for _ in 0..n {
      @wait(60)
      for at in 0..4 { @check_in(at) }
    }
    :top_up(who, minutes) => _ = @sell(who, :ordinary(OrdinaryTerms { minutes }))
    :buy_special(who, tier, length, left) => @buy_special(who, tier, length, left)
    :buy_long_special(who, tier, length, left) => @buy_special(who, tier, length + 10, left + 10)
    :buy_group(who, tier, n) => if @sell(who, :group(GroupTerms { tier, minutes: n * 3 }))
        is some(id) {
      @groups.push((id, n * 3))
    }
    :refill(who, is_newest, tier, minutes) =>
      @refill(who, @group(is_newest), GroupTerms { tier, minutes })
    :void(who, is_newest) => @void(who, is_newest)
    :extend(who, minutes) => {
      @ids_made += 1
      _ = @change((state, tx) => extensions.extend(edit state, edit tx, "c{who}", minutes, "why"))
    }
    :join(who, is_newest) => {
      id = @group(is_newest)
      _ = @change((state, _) => groups.join(edit state, id, "c{who}"))
    }
    :leave(who, is_newest) => {
      id = @group(is_newest)
      _ = @change((state, _) => groups.leave(edit state, id, "c{who}"))
    }
    :step_out(who, n) => {
      @leave_all(who)
      @wait(n * 10)
      @take_step(:join(who, true))
    }
    :seat(who, at) => @attend((state, tx) => seating.seat(edit state, tx, "c{who}", "pc{at}"))
    :pause(who) => @attend((state, tx) => _ = seating.set_paused(edit state, tx, "c{who}", true))
    :resume(who) => @attend((state, tx) => _ = seating.set_paused(edit state, tx, "c{who}", false))
    :go_home(who) => @attend((state, tx) => seating.unseat(edit state, tx, "c{who}"))
    :reprice(at, tier, rate) => {
      seat = Seat { tier, rate }
      if @change((state, _) => computers.install(edit state, "pc{at}", seat)) is not none {
        @seats[at] = seat
      }
    }
    :remove(at) => if @change((state, _) => computers.uninstall(edit state, "pc{at}")) is not none {
      @tabs[at] = Tab {}
    }
    :clear_out(at, removes) => {
      for who in 0..3 {
        if @state.seat_of("c{who}") == "pc{at}" { @take_step(:go_home(who)) }
      }

      @take_step(if removes { :remove(at) } else { :reprice(at, :gaming, 150) })
    }
  }
}

pub fn empty_room() -> Room {
  var room = Room {}
  for at, seat in first_seats { room.state.computers.insert("pc{at}", Computer { seat }) }
  for who in 0..3 {
    room.state.customers.insert("c{who}", Customer { name: "Friend" })
  }

  room
}

// Three friends are playing on a group package, and perhaps each has some hours of their own.
pub fn busy_room(has_own_hours: Bool = true) -> Room {
  var room = empty_room()
  room.take_step(:buy_group(0, :standard, 5))
  for who in 0..3 {
    for step in [Step.join(who, true), :seat(who, who)] { room.take_step(step) }
    if has_own_hours { room.take_step(:top_up(who, 12)) }
  }

  room.play(1)
  room
}

// With the power back and everyone resumed, each screen locks just when it's predicted to, and
// every minute until then is charged.
pub fn Room.expect_true_forecast(edit self) {
  for edit pc in @pcs { pc.has_power = true }
  @play(1)
  for who in 0..3 { @take_step(:resume(who)) }
  for at in 0..4 { @check_in(at) }

  (start, charged_before) = (@now / 60 + 1, @charges.size)
  locks = screens.lock_times(@state, ["pc0", "pc1", "pc2", "pc3"])
  for _ in 0..=(locks.values().max() else start) - start + 1 {
    @play(2)
    for name, lock in locks {
      pc = @pcs[name[2..].to_int() else panic("that's a number")]
      if @now / 60 < lock { expect pc.unlocked_until is some(end) and end <= lock * 60 }
    }
  }

  // A screen that has no prediction should be locked already.
  for at in 0..4 {
    lock = locks.get("pc{at}") else start
    charges = @charges[charged_before..].filter(
      it => it.computer == "pc{at}" and start <= it.minute <= lock
    )
    expect charges.map(it => it.minute) == List.filled_by(lock - start, nth => start + nth)
  }
}

// Whatever happened to a group, a friend who stays can use up the rest, and no more.
pub fn Room.expect_exact_groups(edit self) {
  @state.customers.insert("c9", Customer { name: "Latecomer" })
  for who in 0..3 { @take_step(:go_home(who)) }
  @take_step(:reprice(0, :standard, 60))

  expect @change((state, tx) => seating.seat(edit state, tx, "c9", "pc0")) is not none
  for (id, bought) in copy @groups {
    _ = @change((state, _) => groups.join(edit state, id, "c9"))
    @play(1)
    while @pcs[0].unlocked_until is not none { @play(2) }
    expect @charges.count(charge => charge.package == id) == bought
  }
}
