// Plays out evenings, most of them generated. Every step is checked against the room's own record,
// in src/rooms.tests.
import ./packages { Tier }
import ./rooms { Few, Room, Step, Which, Who, busy_room, empty_room, opening }

test "neither a customer nor the cafe is wronged, whatever happens in an evening" (
  steps: List<(Step, Bool)>,
  has_own_hours: Bool,
) {
  set_time_limit(120s)
  var room = busy_room(has_own_hours)
  for (step, then_plays) in steps {
    room.take_step(step)
    if then_plays { room.play(2) }
  }

  room.expect_true_forecast()
  room.expect_exact_groups()
}

// Three friends are seated, with no time but a group that has this many minutes for each.
fn room_of_friends(minutes: Few) -> Room {
  var room = empty_room()
  room.take_step(:buy_group(0, :gaming, minutes))
  for who in 0..3 {
    for step in [Step.join(who, true), :seat(who, who)] { room.take_step(step) }
  }

  room
}

// Plays that many rounds of 10 seconds, and eight more to let things settle. By then every whole
// minute at an unlocked screen should be paid for, apart from the one that's under way.
fn expect_no_free_minute(take room: Room, rounds: Int, play_round: fn(edit Room, Int)) {
  for round in 0..rounds + 8 {
    room.wait(10)
    play_round(edit room, round)
  }

  room.play(1)
  for (_, _, minute), uncharged in room.usable { expect uncharged < 60 or minute == room.now / 60 }
}

type Shuffle = stay | join(Bool) | leave_all | buy(Tier) | refill(Bool) | next_minutes_special
type Round = Int where 0 <= it <= 30
type Rounds = List<[Shuffle; 3]> where it.size <= 30

// Each friend may come or go every 10 seconds, and their computers check in every 20. They have no
// time of their own but one-minute specials. The first may be paused in some round, which gives a
// minute back to the group.
test "however friends come and go, a group pays for every whole minute at an unlocked screen" (
  rounds: Rounds,
  paused_in: Round?,
) {
  set_time_limit(120s)
  expect_no_free_minute(room_of_friends(3), rounds.size, (room, round) => {
    if paused_in == round { room.take_step(:pause(0)) }
    for who in 0..3 {
      if round % 2 == 0 { room.check_in(who) }
      shuffle: Shuffle = if round < rounds.size { rounds[round][who] } else { :stay }
      match shuffle {
        :stay => {}
        :join(is_newest) => room.take_step(:join(who, is_newest))
        :leave_all => room.leave_all(who)
        :buy(tier) => room.take_step(:buy_group(who, tier, 1))
        :refill(is_newest) => room.take_step(:refill(who, is_newest, :gaming, 1))
        :next_minutes_special => room.buy_special(who, :gaming, length: 1, left: 2)
      }
    }
  })
}

type Deal = nothing | top_up(Few) | special | group | refill(Few) | extend | void_all
type Deals = List<[Deal; 3]> where it.size <= 30

// The same, for customers who are sold time. All that can be is voided just before each minute.
test "however sales are voided and made again, every whole minute at an unlocked screen is paid for" (
  rounds: Deals,
) {
  set_time_limit(120s)
  var start = empty_room()
  for who in 0..3 {
    for step in [Step.top_up(who, 5), :seat(who, who)] { start.take_step(step) }
  }

  // The deals begin just before the first minute that could be charged.
  start.play(1)
  start.wait(10)
  expect_no_free_minute(start, rounds.size, (room, round) => {
    for who in 0..3 {
      if round % 2 == 0 { room.check_in(who) }
      deal: Deal = if round < rounds.size { rounds[round][who] } else { :nothing }
      match deal {
        :nothing => {}
        :top_up(minutes) => room.take_step(:top_up(who, minutes))
        :special => room.take_step(:buy_long_special(who, :gaming, 5, 1))
        :group => room.take_step(:buy_group(who, :gaming, 1))
        :refill(minutes) => if not room.groups.is_empty() {
          room.take_step(:refill(who, true, :gaming, minutes))
        }
        :extend => room.take_step(:extend(who, 1))
        :void_all => {}
      }

      if deal is :void_all or room.now % 60 == 50 {
        for _ in 0..room.sales.size { room.void(who, true) }
      }
    }
  })
}

type Refills = List<(Who, Few)?> where it.size <= 30

// The same, for friends whose group has run out, so that only refills keep their screens unlocked.
test "however refills are voided and made again, every friend's whole minutes are paid for" (
  rounds: Refills,
) {
  set_time_limit(120s)
  var start = room_of_friends(1)

  // As above, check-ins come at :10, :30 and :50. Replies take no time here, so the free part of a
  // minute in which a screen was unlocked at :00 would look like a whole one.
  start.play(3)
  start.wait(10)
  expect_no_free_minute(start, rounds.size, (room, round) => {
    if round < rounds.size and rounds[round] is some((who, minutes)) {
      room.take_step(:refill(who, true, :gaming, minutes))
    }

    for who in 0..3 {
      if round % 2 == 0 { room.check_in(who) }
      if room.now % 60 == 50 {
        for _ in 0..room.sales.size { room.void(who, true) }
      }
    }
  })
}

// Someone refills the group, the friends play, the clock may be set back, and a sale is voided.
data Turn { buyer: Who, minutes: Few, plays: Which, back: Few?, voided: Who, is_newest: Bool }
type Turns = List<Turn> where it.size <= 10

test "a group's sale can be voided until its own minutes are reached, whatever the clock does" (
  turns: Turns,
) {
  set_time_limit(120s)
  var room = busy_room(has_own_hours: false)
  room.play(8)
  for turn in turns {
    room.take_step(:refill(turn.buyer, true, :standard, turn.minutes))
    for who in 0..3 { room.take_step(:resume(who)) }
    room.play(turn.plays * 3)
    if turn.back is some(n) { room.take_step(:set_clock_back(n)) }
    room.void(turn.voided, turn.is_newest)
  }
}

// Anything may happen. The room is then left for about ten minutes, and the group is refilled.
data Lull { step: Step, length: Few, buyer: Who, minutes: Few }
type Lulls = List<Lull> where it.size <= 5

test "whatever came before a lull, a refill after it unlocks no screen that's been locked for long" (
  lulls: Lulls,
) {
  set_time_limit(120s)
  var room = busy_room(has_own_hours: false)
  room.play(8)
  for lull in lulls {
    room.take_step(lull.step)
    room.take_step(:idle(8))
    room.play(lull.length)
    room.take_step(:refill(lull.buyer, false, :standard, lull.minutes))
    for who in 0..3 { room.take_step(:resume(who)) }
    room.play(1)
  }
}

test "a minute that starts as a screen locks is free, though a refill or a sale unlocks it at once" {
  var room = empty_room()
  for step in [Step.buy_group(0, :gaming, 1), :seat(0, 0), :play(7)] { room.take_step(step) }
  room.wait(30)
  expect room.pcs[0].unlocked_until == room.now
  room.take_step(each(Step.refill(0, true, :gaming, 3), Step.buy_group(0, :gaming, 1)))
  room.check_in(0)
  room.play(10)
  expect room.charges.map(it => it.minute - opening / 60) == [1, 2, 3, 5, 6, 7]
}

test "someone who takes over a screen that's still unlocked can use it, even if a reply is lost" {
  var room = busy_room()
  for step in [Step.seat(0, 3), :seat(1, 0), :lose_reply(0), :silence(2), :play(4)] {
    room.take_step(step)
  }

  expect room.charges.any(charge => charge.customer == "c1" and charge.minute == opening / 60 + 1)
}

test "a minute that awaits a check-in keeps its price, or is returned if its computer is removed" {
  var room = busy_room()
  removes = each(false, true)
  for step in [Step.silence(5), :clear_out(2, removes), :play(1)] { room.take_step(step) }
  expect room.charges.count(charge => charge.customer == "c2") == if removes { 0 } else { 1 }
  expect room.state.holds.all().under("pc2").count() == 0
}

test "a clock minute that comes round again is charged again only if it's played again" {
  var room = busy_room()
  for step in [Step.play(6), :set_clock_back(9), :play(2)] { room.take_step(step) }
  expect room.charges.count(charge => charge.customer == "c0") == 2

  room.take_step(:resume(0))
  room.check_in(0)
  room.play(3)
  minutes = room.charges.filter(it => it.customer == "c0").map(it => it.minute - opening / 60)
  expect minutes == [1, 2, 2]
}

test "a computer that was out of contact when the clock jumped pauses nobody when it's back" {
  var room = busy_room()
  for step in [Step.clear_out(0, true), :set_clock_ahead(1), :buy_group(0, :standard, 1)] {
    room.take_step(step)
  }

  room.expect_exact_groups()
}

test "a seat that's refused while every computer is dark starts no wait" {
  var room = busy_room(has_own_hours: false)
  for step in [
    Step.remove(3),
    :seat_in_the_dark(0, 2),
    :seat_in_the_dark(0, 0),
    :seat_in_the_dark(0, 1),
  ] {
    room.take_step(step)
  }

  expect room.waits[1] is none
  room.expect_true_forecast()
}
