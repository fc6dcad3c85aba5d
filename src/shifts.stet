// Each member of staff has their own cash, which they hand over at the end of a shift.
import error
import json { Json }
import server/http { Created, Reply, Request, Response }
import server/saved_state { Tx }
import server/verbs { Verbs }
import ./meter
import ./staff { Attendant }
import ./state { Counted, Handover, Money, Shift, State }
import ./till_lines

pub fn add_routes(edit router: http.Router<Text>) {
  router.write("POST /handovers", record_handover)
}

data NewHandover is Json { counted: Counted, attendant: Text? }

fn record_handover(caller: Attendant, request: Request, new: NewHandover) -> Response {
  attendant = new.attendant else caller.id
  if attendant != caller.id and caller.role < staff.owner_role {
    fail error.forbidden("Only the owner may hand over for someone else.")
  }

  meter.write(request, caller, (state, tx) => {
    _ = error.found(tx.members.get(attendant))
    number = end_shift(edit state, tx, attendant, new.counted)
    Created(till_lines.of_handover(tx.members, state.shift(number))).respond()
  })
}

// Returns the number of the shift, which may have nothing in it.
pub fn end_shift(edit state: State, tx: Tx, attendant: Str, counted: Counted) -> Int {
  // It's the attendant's open shift, with all its cash, or else a new one with none.
  claim state.shifts.row(result) is some(shift)
    and shift.attendant == attendant
    and shift.handover == Handover { at: tx.now, by: tx.user_id, counted }
    and shift.expected == ((old state).shifts.row(result)?.expected else 0)
    and (old state).shifts.row(result)?.handover is none

  // Nothing of theirs is left open, and nobody else's cash changes.
  claim every other: Int {
    if state.shifts.row(other) is some(shift) and shift.attendant == attendant {
      shift.handover is not none
    }
  }

  claim state.shifts.differs_only_at((old state).shifts, result)

  number = open_shift(edit state, attendant)
  handover = Handover { at: tx.now, by: tx.user_id, counted }
  _ = state.shifts.update(number, shift => { shift.handover = handover })
  number
}

// Adds to the attendant's cash, and returns the number of the shift that it's in.
pub fn add_cash(edit state: State, attendant: Str, amount: Money) -> Int {
  number = open_shift(edit state, attendant)
  _ = state.shifts.update(number, shift => { shift.expected += amount })
  number
}

// Returns the number of the attendant's open shift, which is a new one if they had none.
fn open_shift(edit state: State, attendant: Str) -> Int {
  if state.shifts.find(it => it.open, attendant) is some((number, _)) { return number }
  next = state.shifts.size()
  state.shifts.insert(next, Shift { attendant })
  next
}
