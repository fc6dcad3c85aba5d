// The terms in which claims say what a function leaves true. None of this runs. The proofs of the
// rules in src/state.stet are put together from these, a function at a time.
import ./state { Entry, State }

// No package's used time has changed.
pub spec fn charges_nothing(before: State, after: State) -> Bool {
  every id: Text {
    after.packages.row(id)?.used == before.packages.row(id)?.used
  }
}

// Nothing was bought or given, and no wallet has changed.
pub spec fn sells_nothing(before: State, after: State) -> Bool {
  identical(after.customers, before.customers)
    and every id: Text {
      after.packages.row(id)?.kind == before.packages.row(id)?.kind
        and after.packages.row(id)?.bought == before.packages.row(id)?.bought
    }
    and every key: (Text, Int) {
      after.entries.row(key) == before.entries.row(key)
        or (is_run(after.entries.row(key))
          and (before.entries.row(key) is none or is_run(before.entries.row(key))))
    }
}

spec fn is_run(entry: Entry?) -> Bool { entry?.event is some(:ran(_)) }
