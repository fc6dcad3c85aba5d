// The stored data, and the rules that every change to it has to pass.
import json { Json }
import unicode
import server/saved_state { Tx }
import server/store
import ./clock { ClockTime }
import ./packages { Tier }

pub type Name = Text
  where it.char_count() <= 100 and not unicode.trim(it).is_empty(), "must be 1 to 100 characters"

// Nothing is sold for 0 pesos, since that would be free time that the owner's report doesn't show.
pub type Pesos = Decimal(2) where 0 < it <= 1_000_000
pub type Minutes = Int where 1 <= it <= 100_000

// An item on the price list.
pub data Offer is Json { name: Name, price: Pesos, gives: Terms }

pub type Terms = ordinary(OrdinaryTerms) | special(SpecialTerms) | group(GroupTerms)
pub Terms is Json { tag = :member("type") }

pub data OrdinaryTerms { minutes: Minutes }
pub data SpecialTerms { tier: Tier, opens: ClockTime, closes: ClockTime }
pub data GroupTerms { tier: Tier, minutes: Minutes }

pub data Customer { name: Name }

pub type State {
  pub offers: store.Table<Text, Offer> = store.Table(),
  pub customers: store.Table<Text, Customer> = store.Table(),
}

pub State is store.Tables

pub const database = saved_state.Database<State>.new()

pub State is saved_state.Stored {
  keeps_members = true

  fn rules(before: State, after: State, edit tx: Tx) {
    // A new table won't compile until it's listed here.
    State { offers: _, customers } = after

    none_removed = customers.all_changes(before.customers, (_, _, now) => now is not none)
    tx.guard_rule("a customer is never removed", none_removed)
  }
}
