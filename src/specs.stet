// The terms in which claims say what a function leaves true. None of this runs. The proofs of the
// rules in src/state.stet are put together from these, a function at a time.
import ./state { Entry, Hold, State }

// No package's used time has changed.
pub spec fn charges_nothing(before: State, after: State) -> Bool {
  every id: Text {
    after.packages.row(id)?.used == before.packages.row(id)?.used
  }
}

// Nothing was bought or given, and no wallet has changed.
pub spec fn sells_nothing(before: State, after: State) -> Bool {
  identical(after.customers, before.customers)
    and every id: Text {
      after.packages.row(id)?.kind == before.packages.row(id)?.kind
        and after.packages.row(id)?.bought == before.packages.row(id)?.bought
    }
    and every key: (Text, Int) {
      after.entries.row(key) == before.entries.row(key)
        or (is_run(after.entries.row(key))
          and (before.entries.row(key) is none or is_run(before.entries.row(key))))
    }
}

spec fn is_run(entry: Entry?) -> Bool { entry?.event is some(:ran(_)) }

// Each package's three totals have moved by as much as its lines and its held minutes.
pub spec fn keeps_the_books(before: State, after: State) -> Bool {
  every id: Text {
    after.entries.sum_change(before.entries, entry => added_to(id, entry))
        == (after.packages.row(id)?.bought else 0) - (before.packages.row(id)?.bought else 0)
      and after.entries.sum_change(before.entries, entry => charged_to(id, entry))
        == (after.packages.row(id)?.used else 0) - (before.packages.row(id)?.used else 0)
      and after.holds.sum_change(before.holds, hold => held_from(id, hold))
        == (after.packages.row(id)?.held else 0) - (before.packages.row(id)?.held else 0)
  }
}

spec fn added_to(id: Text, entry: Entry) -> Int {
  if entry.package == id and entry.event is not :ran(_) { entry.seconds } else { 0 }
}

spec fn charged_to(id: Text, entry: Entry) -> Int {
  if entry.package == id and entry.event is :ran(run) and run.outcome is :charged {
    entry.seconds
  } else {
    0
  }
}

spec fn held_from(id: Text, hold: Hold) -> Int {
  if hold.package == id { hold.seconds } else { 0 }
}
