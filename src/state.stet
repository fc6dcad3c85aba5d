// The stored data, and the rules that every change to it has to pass.
import unicode
import server/saved_state { Tx }
import server/store

pub type Name = Text
  where it.char_count() <= 100 and not unicode.trim(it).is_empty(), "must be 1 to 100 characters"

pub data Customer { name: Name }

pub type State { pub customers: store.Table<Text, Customer> = store.Table() }
pub State is store.Tables

pub const database = saved_state.Database<State>.new()

pub State is saved_state.Stored {
  keeps_members = true

  fn rules(before: State, after: State, edit tx: Tx) {
    State { customers } = after  // A new table won't compile until it's listed here.

    none_removed = customers.all_changes(before.customers, (_, _, now) => now is not none)
    tx.guard_rule("a customer is never removed", none_removed)
  }
}
