// A computer checks in, which confirms the minutes that have passed, and learns how long its screen
// may stay unlocked.
import error
import format { Flat }
import json { Json }
import server/api_keys
import server/http { Request, Response, SignedIn }
import server/rules
import server/verbs { Verbs }
import ./clock { Minute }
import ./meter
import ./screens
import ./specs {
  bills_only, charges_nothing, draws_nothing, is_in_contact, is_fair_and_whole, keeps_the_books,
  sells_nothing, used,
}
import ./state { BootId, Computer, Contact, State }
import ./views { ComputerView }

pub fn add_routes(edit router: http.Router<Text>) {
  router.with(
    http.Options { caller_kinds: ["team_key"] },
    group => group.write("POST /check-in", receive),
  )
}

// `unlocked_until` repeats the last reply that the computer received, which isn't the last one sent
// if that was lost. It's required, though it may be null, or a computer that left it out by mistake
// would never be charged for. `sent_at` is that reply's `now`, plus the time that has passed since.
// Only a check-in that confirms nothing may leave it out.
data CheckIn is Json { boot_id: BootId, unlocked_until: Moment??, sent_at: Moment? }

data Instruction { now: Moment, unlocked_until: Moment?, computer: Flat<ComputerView> }
Instruction is Json { writes_null = true }

fn receive(caller: SignedIn<Text>, request: Request, sent: CheckIn) -> Response {
  obeyed = error.check_field("unlocked_until", sent.unlocked_until, "is needed")
    .map(moment => clock.minute_of(moment))
  sent_at = if obeyed is none {
    sent.sent_at else Clock.now()  // `tx.now` is later, by the wait for other changes.
  } else {
    error.check_field("sent_at", sent.sent_at, "is needed unless unlocked_until is null")
  }

  // A repeat is a new check-in, and an old reply would be of no use to it.
  meter.write(request, rules.caller(caller).ignore_idempotency_key(), (state, tx) => {
    name = api_keys.team_of(tx.members, caller) else fail error.new(401, code: "bad_key")
    told = answer(edit state, name, sent.boot_id, obeyed, sent_at, tx.now)
    http.json_of(200, Instruction {
      now: tx.now,
      unlocked_until: told.unlocked_until.map(minute => clock.start_of(minute)),
      computer: Flat(views.computer_with_lock(state, name, told.locks_at)),
    })
  })
}

// The screen may stay unlocked until `unlocked_until` without another check-in, and until
// `locks_at` if the check-ins go on. None means that it has no time.
pub data Answer { unlocked_until: Minute?, locks_at: Minute? }

// A check-in shows that its computer had power when it was sent, and may have been held up since.
pub fn answer(
  edit state: State,
  name: Str,
  boot_id: BootId,
  obeyed: Minute?,
  sent_at: Moment,
  now: Moment,
) -> Answer {
  // Nobody pays for a minute that hadn't ended when the check-in was sent.
  claim if is_in_contact(old state) {
    every id: Text {
      used(state, id) <= used(old state, id) + due(old state, name, clock.minute_of(sent_at), id)
    }
  }

  // One that's handled in the minute when it was sent charges just what it confirms.
  claim if is_in_contact(old state)
      and (old state).computers.row(name)?.contact?.boot_id == boot_id
      and clock.minute_of(sent_at) == (old state).minute
      and clock.minute_of(now) == (old state).minute {
    every id: Text {
      used(state, id) == used(old state, id) + due(old state, name, obeyed, id)
    }
  }

  // Any charge is for minutes between the computer's last check-in and this one.
  claim if succeeds and is_in_contact(old state) {
    charges_nothing(old state, state)
      or ((old state).computers.row(name)?.contact is some(last)
        and last.boot_id == boot_id
        and last.minute < state.minute
        and state.computers.row(name)?.contact == Contact { minute: state.minute, boot_id }
        and bills_only(old state, state, name, last.minute, state.minute))
  }

  // A whole minute that the computer hasn't counted may be one that the service's clock skipped.
  if now - sent_at >= 1m and state.computers.get(name)?.contact is not none {
    meter.lose_contact(edit state, name)
  }

  // If a held minute ended meanwhile, this one counts as lost, and leaves the screen as it is.
  sent = clock.minute_of(sent_at)
  if meter.held_minutes(state, name).any(minute => sent <= minute < state.minute) {
    return Answer { unlocked_until: obeyed, locks_at: screens.lock_time(state, name) }
  }

  check_in(edit state, name, boot_id, obeyed)
}

// Handles a check-in that doesn't count as lost.
pub fn check_in(edit state: State, name: Str, boot_id: BootId, obeyed: Minute?) -> Answer {
  claim fails == ((old state).computers.row(name) is none)

  // The first check-in after a restart charges nothing.
  claim if (old state).computers.row(name)?.contact is some(last) and last.boot_id != boot_id {
    charges_nothing(old state, state)
  }

  // Any other charges each package for just the minutes that it confirms.
  claim if is_in_contact(old state)
      and (old state).computers.row(name)?.contact?.boot_id == boot_id {
    every id: Text {
      used(state, id) == used(old state, id) + due(old state, name, obeyed, id)
    }
  }

  // What isn't charged goes back, except for the minute that's under way at an unlocked screen.
  claim if succeeds and is_in_contact(old state) {
    every minute: Minute {
      state.holds.row((name, minute))
        == if minute == state.minute
            and obeyed is some(lock)
            and minute < lock
            and (old state).computers.row(name)?.contact?.boot_id == boot_id {
              (old state).holds.row((name, minute))
            } else {
              none
            }
    }
  }

  // A screen is unlocked for at most three minutes, never past its predicted lock, and only for a
  // customer who isn't paused. The meter draws for just as long as the computer is told.
  claim if succeeds and result.unlocked_until is some(until) {
    result.locks_at is some(lock)
      and until == min(lock, state.minute + 3)
      and state.computers.row(name)?.sitting is some(sitting)
      and not sitting.is_paused
      and sitting.unlocked_until == until
  }

  claim if succeeds and result.unlocked_until is none {
    result.locks_at is none and state.computers.row(name)?.sitting?.unlocked_until is none
  }

  claim sells_nothing(old state, state), keeps_the_books(old state, state)
  claim if is_fair_and_whole(old state) { is_fair_and_whole(state) }
  claim state.minute == (old state).minute and draws_nothing(old state, state)
  claim if succeeds and is_in_contact(old state) {
    is_in_contact(state)
      and state.computers.row(name)?.contact == Contact { minute: state.minute, boot_id }
      and if (old state).computers.row(name)?.contact is some(last)
          and last.boot_id == boot_id
          and last.minute < state.minute {
            bills_only(old state, state, name, last.minute, state.minute)
          } else {
            charges_nothing(old state, state)
          }
  }

  // A power cut may be too short to show as a silence.
  if state.computers.get(name)?.contact is some(last) and last.boot_id != boot_id {
    meter.lose_contact(edit state, name)
  }

  var computer = error.found(state.computers.get(name))
  now = state.minute
  settle_minutes(edit state, name, obeyed)
  record_contact(edit computer, Contact { minute: now, boot_id }, obeyed)
  state.computers.put(name, computer)

  lock = screens.lock_time(state, name)
  until = lock.map(minute => min(minute, now + meter.patience))
  if edit computer.sitting is some(sitting) { sitting.unlocked_until = until }
  state.computers.put(name, computer)
  Answer { unlocked_until: until, locks_at: lock }
}

// Records a check-in, and what it says about the screen since the last one.
fn record_contact(edit computer: Computer, take contact: Contact, obeyed: Minute?) {
  now = contact.minute
  is_whole = computer.is_unlocked_for(now) and verdict(now, obeyed, now) is :under_way
  computer.contact = contact
  edit sitting = computer.sitting else return
  sitting.is_check_in_minute_whole = is_whole

  // The screen locked at `end`, or else is unlocked still.
  end = obeyed else return
  reached = min(end, now)

  // A check-in that comes late may repeat an older reply, which mustn't undo a newer one's news.
  sitting.last_unlocked = max(sitting.last_unlocked, reached)
}

// The seconds of this package that a check-in confirms: those of each held minute that's over, and
// to whose end the screen was unlocked. A computer in contact has no older ones than these two.
spec fn due(state: State, name: Str, obeyed: Minute?, id: Str) -> Int {
  due_for(state, name, obeyed, id, state.minute - 2)
    + due_for(state, name, obeyed, id, state.minute - 1)
}

spec fn due_for(state: State, name: Str, obeyed: Minute?, id: Str, when: Int) -> Int {
  minute = Int.of(when) else return 0
  hold = state.holds.row((name, minute)) else return 0
  if hold.package == id and obeyed is some(lock) and minute + 1 <= lock { hold.seconds } else { 0 }
}

fn settle_minutes(edit state: State, name: Str, obeyed: Minute?) {
  claim if is_in_contact(old state) {
    every id: Text {
      used(state, id) == used(old state, id) + due(old state, name, obeyed, id)
    }
  }

  claim sells_nothing(old state, state), keeps_the_books(old state, state)
  claim if is_fair_and_whole(old state) { is_fair_and_whole(state) }
  claim if every minute: Minute {
    minute >= state.minute or (old state).holds.row((name, minute)) is none
  } {
    charges_nothing(old state, state)
  }

  claim identical(state.computers, (old state).computers) and state.minute == (old state).minute
  claim draws_nothing(old state, state)
  claim every minute: Minute {
    state.holds.row((name, minute))
      == if minute >= state.minute and obeyed is some(lock) and minute < lock {
        (old state).holds.row((name, minute))
      } else {
        none
      }
  }

  claim if is_in_contact(old state) and state.computers.row(name)?.contact is some(last) {
    bills_only(old state, state, name, last.minute, state.minute)
  }

  minutes = meter.held_minutes(state, name)
  for done, minute in minutes {
    invariant every other: Minute {
      if other >= state.minute and obeyed is some(lock) and other < lock {
        state.holds.row((name, other)) == (old state).holds.row((name, other))
      } else {
        state.holds.row((name, other)) is none or minutes[done..].has(other)
      }
    }

    invariant if is_in_contact(old state) {
      every id: Text {
        used(state, id) + due(state, name, obeyed, id)
          == used(old state, id) + due(old state, name, obeyed, id)
      }
    }

    invariant if is_in_contact(old state) and state.computers.row(name)?.contact is some(last) {
      bills_only(old state, state, name, last.minute, state.minute)
    }

    prove (old state).holds.row((name, minute)) is not none
    match verdict(minute, obeyed, state.minute) {
      :used => meter.settle(edit state, name, minute, :charged)
      :locked => meter.give_back(edit state, name, minute)
      :under_way => {}
    }
  }
}

type Verdict = used | under_way | locked

// What a check-in says about a held minute, given when the screen was going to lock.
fn verdict(minute: Minute, obeyed: Minute?, now: Minute) -> Verdict {
  // A minute is charged just if it's over, and the screen was unlocked to its end.
  claim (result is :used) == (minute + 1 <= now and obeyed is some(lock) and minute + 1 <= lock)

  if not (obeyed is some(lock) and minute < lock) { return :locked }
  if minute < now { :used } else { :under_way }
}
