// Plays out generated evenings. The test keeps its own record of the room: which screens were
// really unlocked, for whom, and when the power failed. Statements are then held against that.
import error
import time { TimeOfDay }
import server/saved_state { Tx }
import ./check_ins
import ./extensions
import ./groups
import ./meter
import ./packages { Seat, Tier }
import ./sales
import ./screens
import ./seating
import ./state { Computer, Customer, GroupTerms, Offer, OrdinaryTerms, SpecialTerms, State, Terms }

type Who = Int where 0 <= it <= 2
type Which = Int where 0 <= it <= 3
type Few = Int where 1 <= it <= 12

type Step =
  | play(Few)     // for that many half minutes, with check-ins
  | silence(Few)  // for that many times 20 seconds
  | lose_reply(Which)
  | cut_power(Which)
  | blackout(Few)
  | switch_on(Which)
  | top_up(Who, Few)
  | buy_special(Who, Tier, Few, Few)
  | buy_group(Who, Tier, Few)
  | extend(Who, Few)
  | join(Who, Bool)
  | leave(Who, Bool)
  | seat(Who, Which)
  | pause(Who)
  | resume(Who)

const opening = 1_803_891_600  // 17:00 in the Philippines

const seats = [
  Seat { tier: :standard, rate: 60 },
  Seat { tier: :standard, rate: 60 },
  Seat { tier: :gaming, rate: 90 },
  Seat { tier: :gaming, rate: 120 },
]

// Times are in seconds.
data Pc { has_power: Bool = true, boots: Int = 0, unlocked_until: Int? = none }
data Special { customer: Text, tier: Tier, opens: Int, closes: Int }

data Room {
  state: State = State {},
  ids_made: Int = 0,
  now: Int = opening,
  pcs: [Pc; 4] = [Pc {}, Pc {}, Pc {}, Pc {}],
  usable: Map<(Text, Text, Int), Int> = Map(),  // seconds, by customer, computer and minute
  last_check_in: [Int; 4] = [0; 4],
  blackouts: List<(Text, Int, Int)> = [],  // a computer, its last check-in, and when it lost power
  specials: List<Special> = [],
  groups: List<(Text, Int)> = [],  // with the minutes bought
}

// Makes a change as a route does, and returns none if it was refused.
fn Room.change<T: Owned>(edit self, make: fn(edit State, edit Tx) -> T fails error.Error) -> T? {
  var after = copy @state, tx = saved_state.fake_tx("jun", Moment.from_seconds(@now))
  for _ in 0..@ids_made { _ = tx.new_id() }
  meter.catch_up(edit after, @now / 60)
  made = make(edit after, edit tx) catch _ { return none }
  saved_state.run_rules(@state, after, edit tx)
  expect tx.broken_rule is none and after.holds.is_index_valid()
  @state = after
  made
}

fn Room.wait(edit self, seconds: Int) {
  for _ in 0..seconds / 10 {
    for at, pc in @pcs {
      sitting = @state.computers.get("pc{at}")?.sitting else continue
      if pc.unlocked_until is some(end) and @now < end and not sitting.is_paused {
        @usable.get_or_insert((sitting.customer, "pc{at}", @now / 60), 0) += 10
      }
    }

    @now += 10
  }
}

fn Room.check_in(edit self, at: Which, gets_reply: Bool = true) {
  pc = @pcs[at]
  if not pc.has_power { return }
  obeyed = pc.unlocked_until.map(end => end / 60)
  (until, _) = @change((state, _) => check_ins.check_in(edit state, "pc{at}", "{pc.boots}", obeyed))
    else panic("a check-in is never refused")
  @last_check_in[at] = @now
  if gets_reply { @pcs[at].unlocked_until = until.map(minute => minute * 60) }
}

fn Room.play(edit self, half_minutes: Int) {
  for _ in 0..half_minutes {
    @wait(30)
    for at in 0..4 { @check_in(at) }
  }
}

fn Room.cut_power(edit self, at: Which) {
  @blackouts.push(("pc{at}", @last_check_in[at], @now))
  @pcs[at] = Pc { has_power: false, boots: @pcs[at].boots + 1 }
}

fn Room.sell(edit self, who: Who, gives: Terms) -> Text? {
  @ids_made += 1
  @change((state, tx) => {
    state.offers.put("offer", Offer { name: "Promo", price: 20, gives })
    sales.sell(edit state, edit tx, "c{who}", "offer")
  })
}

fn local_time(seconds: Int) -> TimeOfDay { time.time_of_day(Moment.from_seconds(seconds) + 8h) }

fn Room.group(self, is_newest: Bool) -> Text {
  @groups[if is_newest { @groups.size - 1 } else { 0 }].0
}

fn Room.take_step(edit self, step: Step) {
  match step {
    :play(n) => @play(n)
    :silence(n) => @wait(n * 20)
    :lose_reply(at) => @check_in(at, gets_reply: false)
    :cut_power(at) => @cut_power(at)
    :blackout(n) => {
      for at in 0..4 { @cut_power(at) }
      @wait(n * 20)
      for edit pc in @pcs { pc.has_power = true }
    }
    :switch_on(at) => @pcs[at].has_power = true
    :top_up(who, minutes) => _ = @sell(who, :ordinary(OrdinaryTerms { minutes }))
    :buy_special(who, tier, delay, length) => {
      closes = (@now / 60 + length) * 60
      opens = closes - delay * 60
      terms = SpecialTerms { tier, opens: local_time(opens), closes: local_time(closes) }
      if @sell(who, :special(terms)) is not none {
        @specials.push(Special { customer: "c{who}", tier, opens: max(opens, @now), closes })
      }
    }
    :buy_group(who, tier, n) => if @sell(who, :group(GroupTerms { tier, minutes: n * 3 }))
        is some(id) {
      @groups.push((id, n * 3))
    }
    :extend(who, minutes) => {
      @ids_made += 1
      _ = @change((state, tx) => extensions.extend(edit state, edit tx, "c{who}", minutes, "why"))
    }
    :join(who, is_newest) => {
      id = @group(is_newest)
      _ = @change((state, _) => groups.join(edit state, id, "c{who}"))
    }
    :leave(who, is_newest) => {
      id = @group(is_newest)
      _ = @change((state, _) => groups.leave(edit state, id, "c{who}"))
    }
    :seat(who, at) => _ = @change((state, _) => seating.seat(edit state, "c{who}", "pc{at}"))
    :pause(who) => _ = @change((state, _) => seating.set_paused(edit state, "c{who}", true))
    :resume(who) => _ = @change((state, _) => seating.set_paused(edit state, "c{who}", false))
  }
}

// Three friends are playing on a group package, each with some hours of their own.
fn busy_room() -> Room {
  var room = Room {}
  for at, seat in seats { room.state.computers.insert("pc{at}", Computer { seat }) }
  for who in 0..3 {
    room.state.customers.insert("c{who}", Customer { name: "Friend" })
  }

  room.take_step(:buy_group(0, :standard, 5))
  for who in 0..3 {
    for step in [Step.join(who, true), :top_up(who, 12), :seat(who, who)] { room.take_step(step) }
  }

  room.play(1)
  room
}

// The minutes on statements, as a customer, a computer, the minute and its package.
fn Room.charges(self) -> List<(Text, Text, Int, Text)> {
  var charges = List<(Text, Text, Int, Text)>()
  for ((customer, _), entry) in @state.entries.all().to_list() {
    if entry.event is :ran(run) and run.outcome is :charged {
      for minute in run.minutes.opens..run.minutes.closes {
        charges.push((customer, run.computer, minute, entry.package))
      }
    }
  }

  charges
}

fn Room.expect_no_harm(self) {
  var charged = Set<(Text, Int)>()
  for (customer, computer, minute, package) in @charges() {
    (start, end) = (minute * 60, minute * 60 + 60)
    expect charged.add((customer, minute))
    expect @usable.get((customer, computer, minute)) == 60
    expect not @blackouts.any(
      ((name, last, cut)) => name == computer and last < end and start < cut
    )

    is_gaming = computer >= "pc2"
    is_covered = @specials.any(
      it => it.customer == customer
        and (it.tier is :gaming or not is_gaming)
        and it.opens < end
        and start < it.closes
    )
    expect is_covered == (@state.package(package).kind is :special(_, _))
  }
}

// With the power back and everyone resumed, each screen locks just when it's predicted to, and
// every minute until then is charged.
fn Room.expect_true_forecast(edit self) {
  for edit pc in @pcs { pc.has_power = true }
  @play(1)
  for who in 0..3 { @take_step(:resume(who)) }
  for at in 0..4 { @check_in(at) }

  start = @now / 60 + 1
  locks = screens.lock_times(@state, ["pc0", "pc1", "pc2", "pc3"])
  for _ in 0..=(locks.values().max() else start) - start {
    @play(2)
    for name, lock in locks {
      pc = @pcs[name[2..].to_int() else panic("that's a number")]
      if @now / 60 < lock { expect pc.unlocked_until is some(end) and end <= lock * 60 }
    }
  }

  charges = @charges()
  for name, lock in locks {
    minutes = charges.filter_map(
      ((_, computer, minute, _)) => if computer == name and start <= minute <= lock {
        minute
      } else {
        none
      }
    )
    expect minutes == List.filled_by(lock - start, at => start + at)
  }
}

// Whatever happened to a group, a friend who stays can use up the rest, and no more.
fn Room.expect_exact_groups(edit self) {
  @state.customers.insert("c9", Customer { name: "Latecomer" })
  for who in 0..3 {
    _ = @change((state, _) => seating.unseat(edit state, "c{who}"))
  }

  expect @change((state, _) => seating.seat(edit state, "c9", "pc0")) is not none
  for (id, bought) in copy @groups {
    _ = @change((state, _) => groups.join(edit state, id, "c9"))
    @play(1)
    while @pcs[0].unlocked_until is not none { @play(2) }
    expect @charges().count(charge => charge.3 == id) == bought
  }
}

test "nobody is wronged, whatever happens in an evening" (steps: List<(Step, Bool)>) {
  set_time_limit(120s)
  var room = busy_room()
  for (step, then_plays) in steps {
    room.take_step(step)
    if then_plays { room.play(2) }
  }

  room.expect_true_forecast()
  room.expect_exact_groups()
  room.expect_no_harm()
}

test "someone who takes over a screen that's still unlocked can use it, even if a reply is lost" {
  var room = busy_room()
  for step in [Step.seat(0, 3), :seat(1, 0), :lose_reply(0), :silence(2), :play(4)] {
    room.take_step(step)
  }

  expect room.charges().any(charge => charge.0 == "c1" and charge.2 == opening / 60 + 1)
  room.expect_no_harm()
}
