import ./packages { Kind }
import ./seating
import ./state { Computer, Contact, Customer }

const gaming = Seat { tier: :gaming, rate: 90 }

fn give(edit state: State, id: Str, kind: Kind, minutes: Size) {
  var package = packages.Package(kind)
  package.add(minutes * 60)
  state.packages.insert(id, package)
  wallets.admit(edit state, "ana", id)
}

// At minute 100, Ana has an hour, and her screen is unlocked until minute 103.
fn ana_playing() -> State {
  var state = State { minute: 100 }
  state.customers.insert("ana", Customer { name: "Ana" })
  give(edit state, "hours", :ordinary, 60)
  state.computers.insert("rig", Computer {
    seat: gaming,
    sitting: Sitting { customer: "ana", unlocked_until: 103, since: 100 },
  })

  state
}

test "minutes are held only while the screen is unlocked, however late the meter catches up" {
  var state = ana_playing()
  catch_up(edit state, each(102, 103, 1_000_000))
  expect held_minutes(state, "rig") == [101, 102]
  expect state.package("hours").held == 180 and state.package("hours").used == 0
}

test "minutes in a row are one line of the statement" {
  var state = ana_playing()
  catch_up(edit state, 103)
  for minute in [101, 102] { settle(edit state, "rig", minute, :charged) }
  expect state.package("hours").held == 0 and state.package("hours").used == 180
  expect state.entries.all().values().map(entry => Int(entry.seconds)) == [180]
}

test "a pause gives back the minute that's under way, and leaves the last one to be confirmed" {
  var state = ana_playing()
  catch_up(edit state, 102)
  _ = seating.set_paused(edit state, saved_state.fake_tx("jun", clock.start_of(102)), "ana", true)
  expect held_minutes(state, "rig") == [101] and state.package("hours").held == 90
}

test "a new special takes over the minute that's under way, unless it's for other seats" {
  var state = ana_playing()
  catch_up(edit state, 101)
  tier = each(packages.Tier.all)
  give(edit state, "night", :special(tier, Window { opens: 101, closes: 500 }), 0)
  apply_special(edit state, "ana", "night")
  expect state.holds.get(("rig", 101))?.package == if tier is :gaming { "night" } else { "hours" }
}

test "someone who was waiting before waits were timed is paused, even within the same minute" {
  var state = State { minute: 30_000_000 }
  state.computers.insert("off", Computer { seat: gaming, sitting: Sitting { customer: "ana" } })
  state.computers.insert("on", Computer {
    seat: gaming,
    sitting: Sitting { customer: "ben" },
    contact: Contact { minute: state.minute, boot_id: "boot" },
  })

  catch_up(edit state, state.minute)
  expect ["off", "on"].map(name => state.computers.get(name)?.sitting?.is_paused) == [true, false]
}
