// The stored data, and the rules that every change to it has to pass.
import json { Json }
import unicode
import server/saved_state { Tx }
import server/store
import ./clock { ClockTime, Minute, Window }
import ./invariants
import ./packages { Package, Seat, Seconds, Tier }
import ./specs

pub type Name = Text
  where it.char_count() <= 100 and not unicode.trim(it).is_empty(), "must be 1 to 100 characters"

// In pesos, to the centavo.
pub type Money = Decimal(2)

// Nothing is sold for 0 pesos, since that would be free time that the owner's report doesn't show.
pub type Pesos = Money where 0 < it <= 1_000_000
pub type Minutes = Int where 1 <= it <= 100_000

// An item on the price list.
pub data Offer is Json { name: Name, price: Pesos, gives: Terms }

pub type Terms = ordinary(OrdinaryTerms) | special(SpecialTerms) | group(GroupTerms)
pub Terms is Json { tag = :member("type") }

pub data OrdinaryTerms { minutes: Minutes }
pub data SpecialTerms { tier: Tier, opens: ClockTime, closes: ClockTime }
pub data GroupTerms { tier: Tier, minutes: Minutes }

// `wallet` has the ids of the packages that the customer may draw on, oldest first.
pub data Customer { name: Name, wallet: List<Text> = [] }

pub data CustomerIndexes { name: store.Index<Text>, package: store.Index<Text> }

CustomerIndexes is store.Indexes<Text, Customer> {
  fn add_keys(edit self, _id: Text, customer: Customer) {
    claim every id: Text {
      @package.has(id) == ((old @package).has(id) or customer.wallet.has(id))
    }

    @name.add(unicode.name_key(customer.name))
    for id in customer.wallet { @package.add(id) }
  }
}

// A computer's name is a key and part of a path, as in "pc-07".
pub type ComputerName = Text
  where 1 <= it.size <= 32 and it.bytes.all(b => b is 'a'..='z' | '0'..='9' | '-'),
    "must be 1 to 32 lower-case letters, digits or dashes"

// A customer's place at a computer. They get a new one whenever an attendant seats, moves, pauses
// or resumes them.
pub data Sitting {
  customer: Text,
  is_paused: Bool = false,
  // What the computer was told at its last check-in. It's none until that's to unlock for them.
  unlocked_until: Minute? = none,
  // At that check-in, the screen had been unlocked for them since the minute started.
  is_check_in_minute_whole: Bool = false,
  // When the sitting began, and so any wait for its computer. The oldest data has 0, so its waits
  // are over. Data from just before `last_unlocked` has the later of the two here.
  since: Minute = 0,
  // The latest minute that the screen stayed unlocked up to, by its check-ins, or 0 if there's
  // none.
  last_unlocked: Minute = 0,
}

pub Sitting is store.Row { is_check_in_minute_whole as "was_unlocked" }

// A computer makes up a new one whenever it starts.
pub type BootId = Text where 1 <= it.size <= 100

// A computer's last check-in, unless it has lost power since.
pub data Contact { minute: Minute, boot_id: BootId }

pub data Computer { seat: Seat, sitting: Sitting? = none, contact: Contact? = none }

// Whether the screen is unlocked for its customer for all of a minute that's yet to be confirmed.
pub fn Computer.is_unlocked_for(self, minute: Minute) -> Bool {
  @contact is some(last)
    and @sitting is some(sitting)
    and (last.minute < minute or (last.minute == minute and sitting.is_check_in_minute_whole))
    and sitting.unlocked_until is some(end)
    and minute < end
}

pub data ComputerIndexes { customer: store.Index<Text>, waiting_since: store.Index<Minute> }

ComputerIndexes is store.Indexes<Text, Computer> {
  fn add_keys(edit self, _name: Text, computer: Computer) {
    sitting = computer.sitting else return
    @customer.add_unique(sitting.customer)
    if computer.contact is none and not sitting.is_paused { @waiting_since.add(sitting.since) }
  }
}

// A minute that has been drawn from a package, and that its computer hasn't confirmed yet.
pub data Hold { customer: Text, package: Text, seat: Seat, seconds: Seconds }

pub data HoldIndexes { customer_minute: store.Index<(Text, Minute)> }

HoldIndexes is store.Indexes<(Text, Minute), Hold> {
  fn add_keys(edit self, key: (Text, Minute), hold: Hold) {
    @customer_minute.add_unique((hold.customer, key.1))
  }
}

// A line of a customer's statement. `seconds` is what it added to the package, or took from it.
pub data Entry { at: Moment, package: Text, seconds: Seconds, event: Event }

// A customer, and the number of a line on their statement.
pub type EntryKey = (Text, Int)

pub type Event = bought(Sale) | extended(Extension) | ran(Run) | voided(Void)

// A refill is a sale into a group that was there already. Each group's are numbered in the order of
// their sale, except in older data.
pub type SaleKind = plain | refill(RefillNumber) | unnumbered_refill
pub type RefillNumber = Int where it >= 1

// A sale from before the till has no `shift`, and counts as handed over.
pub type Sale {
  pub offer: Name,
  pub price: Pesos,
  pub attendant: Text,
  pub shift: Int? = none,
  // These are just how its `kind` is saved. Converting older rows would slow every start.
  is_refill: Bool = false,
  refill_number: Int = 0,
}

pub Sale is store.Row

pub fn Sale.new(
  take offer: Name,
  price: Pesos,
  attendant: Str,
  shift: Int?,
  kind: SaleKind,
) -> Sale {
  claim result.kind() == kind

  refill_number = if kind is :refill(number) { number } else { 0 }
  Sale { offer, price, attendant, shift, is_refill: kind is not :plain, refill_number }
}

pub fn Sale.kind(self) -> SaleKind {
  if not @is_refill { return :plain }
  if @refill_number >= 1 { :refill(@refill_number) } else { :unnumbered_refill }
}

pub type Reason = Text
  where it.char_count() <= 500 and not unicode.trim(it).is_empty(), "must be 1 to 500 characters"

// Time that an attendant gave for free.
pub data Extension { reason: Reason, attendant: Text }

// `sale` is the number of the sale's line, on the same statement. `attendant` made the void, and
// the refund came out of `shift`, which may be someone else's.
pub data Void { sale: Int, price: Pesos, reason: Reason, attendant: Text, shift: Int }

// Minutes in a row at one computer.
pub data Run { computer: Text, minutes: Window, outcome: Outcome }

// Minutes are `returned` if a power cut left them unconfirmed.
pub type Outcome = charged | returned

// Where a line comes in the sales report. No two lines share a place. At the same moment, those
// from statements come first, by their keys, and then handovers, by their shifts.
pub type ReportPlace = (Moment, Int, Text, Int)

pub fn Entry.report_place(self, key: EntryKey) -> ReportPlace { (@at, 0, key.0, key.1) }

pub fn Handover.report_place(self, shift: Int) -> ReportPlace { (@at, 1, "", shift) }

// The owner's reports read the statements themselves, through the first two of these.
pub data EntryIndexes {
  extended_at: store.Index<Moment>,
  report_place: store.Index<ReportPlace>,
  voided_sale: store.Index<EntryKey>,
  refilled_group: store.Index<Text>,
}

EntryIndexes is store.Indexes<(Text, Int), Entry> {
  fn add_keys(edit self, key: (Text, Int), entry: Entry) {
    match entry.event {
      :bought(sale) => {
        @report_place.add(entry.report_place(key))
        if sale.kind() is not :plain { @refilled_group.add(entry.package) }
      }
      :extended(_) => @extended_at.add(entry.at)
      :ran(_) => {}
      :voided(void) => {
        @report_place.add(entry.report_place(key))
        @voided_sale.add_unique((key.0, void.sale))
      }
    }
  }
}

// A pause, a move or an unseating that cut short the unlocked time in a computer's last reply.
pub data Interruption { at: Moment, attendant: Text }

pub data InterruptionIndexes { at: store.Index<Moment> }

InterruptionIndexes is store.Indexes<Int, Interruption> {
  fn add_keys(edit self, _number: Int, interruption: Interruption) { @at.add(interruption.at) }
}

// One member of staff's cash between two handovers. `expected` is its sales less its voids. A shift
// begins with the first thing that's put in it, so one that's open is never empty.
pub data Shift { attendant: Text, expected: Money = 0, handover: Handover? = none }

pub type Counted = Money where 0 <= it <= 10_000_000

pub data Handover { at: Moment, by: Text, counted: Counted }

// For a shift that's known to be handed over.
pub fn Shift.ending(self) -> Handover { @handover else panic("a handover is never undone") }

pub fn Shift.difference(self) -> Money { @ending().counted - @expected }

pub data ShiftIndexes { open: store.Index<Text>, report_place: store.Index<ReportPlace> }

pub ShiftIndexes is store.Indexes<Int, Shift> {
  fn add_keys(edit self, number: Int, shift: Shift) {
    match shift.handover {
      none => @open.add_unique(shift.attendant)
      some(handover) => @report_place.add(handover.report_place(number))
    }
  }
}

pub type State {
  pub offers: store.Table<Text, Offer> = store.Table(),
  pub customers: store.Table<Text, Customer, store.InMemory, CustomerIndexes> = store.Table(),
  pub packages: store.Table<Text, Package> = store.Table(),
  // by name
  pub computers: store.Table<Text, Computer, store.InMemory, ComputerIndexes> = store.Table(),
  // by computer
  pub holds: store.Table<(Text, Minute), Hold, store.InMemory, HoldIndexes> = store.Table(),
  // by customer, numbered from 0
  pub entries: store.Table<(Text, Int), Entry, store.InMemory, EntryIndexes> = store.Table(),
  // numbered from 0
  pub interruptions: store.Table<Int, Interruption, store.InMemory, InterruptionIndexes> =
    store.Table(),
  // numbered from 0
  pub shifts: store.Table<Int, Shift, store.InMemory, ShiftIndexes> = store.Table(),
  // Each owner's number, from 1, by their account's id.
  pub owners: store.Table<Text, Int> = store.Table(),
  pub minute: Minute = 0,  // The latest minute that has been drawn for.
}

pub State is store.Tables

pub const database = saved_state.Database<State>.new()

// For an id that came from a wallet or an entry.
pub fn State.package(self, id: Str) -> Package {
  @packages.get(id) else panic("a package is never removed")
}

pub fn State.edit_package(edit self, id: Str, change: fn(edit Package)) {
  var package = @package(id)
  change(edit package)
  @packages.put(id, package)
}

// For an id that came from a sitting or a hold.
pub fn State.customer(self, id: Str) -> Customer {
  @customers.get(id) else panic("a customer is never removed")
}

// For a key that came from an index or a void.
pub fn State.entry(self, key: EntryKey) -> Entry {
  @entries.get(key) else panic("a statement's line is never removed")
}

// For a number that came from a sale or a void.
pub fn State.shift(self, number: Int) -> Shift {
  @shifts.get(number) else panic("a shift is never removed")
}

// Returns the name of the computer that the customer sits at.
pub fn State.seat_of(self, customer: Str) -> Text? {
  claim every name: Text {
    (result == name) == (@computers.row(name)?.sitting?.customer == customer)
  }

  (name, _) = try @computers.find(it => it.customer, customer)
  name
}

pub fn State.add_entry(edit self, customer: Str, take entry: Entry) {
  @entries.insert((customer, @entries.count_under(customer)), entry)
}

pub State is saved_state.Stored {
  keeps_members = true

  // The three parts stay in one function, since only here is a `proved require` proved for each
  // route. In a helper, it would have to hold of any two states.
  fn rules(before: State, after: State, edit tx: Tx) {
    // A new table won't compile until it's listed here.
    State {
      offers: _,
      customers: _,
      packages: _,
      computers: _,
      holds: _,
      entries: _,
      interruptions: _,
      shifts: _,
      owners: _,
      minute: _,
    } = after

    // ## Checked on every change, and proved never to fail
    // These are about what a change itself does, so their proofs hold whatever data it starts from.
    kept_rows =
      tx.keeps_rule("customers and packages are kept", invariants.nothing_is_removed(before, after))
    proved require kept_rows

    kept_minutes =
      tx.keeps_rule("a minute is drawn for once", invariants.minutes_are_new(before, after))
    proved require kept_minutes

    kept_sizes = tx.keeps_rule(
      "only refills and voids resize a group",
      invariants.group_sizes_follow_sales(before, after),
    )
    proved require kept_sizes

    kept_entries = tx.keeps_rule(
      "sales, voids and extensions are on record",
      invariants.sales_voids_and_extensions_are_recorded(before, after, tx.user_id, tx.now),
    )
    proved require kept_entries

    kept_interruptions = tx.keeps_rule(
      "interruptions are on record",
      invariants.interruptions_are_recorded(before, after, tx.user_id, tx.now),
    )
    proved require kept_interruptions

    kept_voids = tx.keeps_rule(
      "a void takes back just what its sale gave",
      invariants.voids_match_sales(before, after),
    )
    proved require kept_voids

    kept_cash =
      tx.keeps_rule("cash goes into the right open shift", invariants.cash_is_open(before, after))
    proved require kept_cash

    kept_handovers = tx.keeps_rule(
      "handovers are on record",
      invariants.handovers_are_recorded(before, after, tx.user_id, tx.now),
    )
    proved require kept_handovers

    // ## Checked on every change, and proved below in other terms
    // These proofs start from sound data, and nothing checks that an older version's is sound.
    is_confirmed = invariants.charges_are_confirmed(before, after, tx.now)
    tx.guard_rule("a charge lies between two check-ins", is_confirmed)
    tx.guard_rule(
      "no balance runs down under a special",
      invariants.specials_pay_first(before, after),
    )
    tx.guard_rule("a new special takes over at once", invariants.specials_take_over(before, after))
    tx.guard_rule(
      "a group pays minute for minute",
      invariants.groups_pay_by_the_minute(before, after),
    )

    // These totals are proved as `specs.keeps_the_books`, which each step of a change can claim.
    tx.guard_rule("time that's added is on a statement", invariants.bought_adds_up(before, after))
    tx.guard_rule("time that's used is on a statement", invariants.used_adds_up(before, after))
    tx.guard_rule("time that's held awaits a check-in", invariants.held_adds_up(before, after))
    tx.guard_rule(
      "a shift expects its sales less its voids",
      invariants.cash_adds_up(before, after),
    )

    // ## Proved for every route, and never run
    // These speak of every row in a table, which is too much to check on each change. The `if`
    // leaves out the tests that break a rule on purpose.
    if not tx.skips_proof {
      // No time or cash comes or goes without a record.
      proved require specs.keeps_the_books(before, after)
      proved require specs.gives_only_by_extensions(before, after)
      proved require specs.keeps_own_time(before, after)

      // Any charge is for minutes between a computer's last check-in and one that it's making now.
      proved require if specs.is_in_contact(before) {
        specs.charges_nothing(before, after)
          or any name: Text { specs.bills_a_check_in(before, after, name, tx.now) }
      }

      proved require if specs.is_in_contact(before) { is_confirmed }

      // The data stays sound. That's claimed a part at a time, so that a failure names its part.
      proved require if specs.is_in_contact(before) { specs.is_in_contact(after) }
      proved require if specs.waits_are_short(before) { specs.waits_are_short(after) }
      proved require if specs.sales_are_whole(before) { specs.sales_are_whole(after) }
      proved require if specs.is_sound(before) { specs.wallets_have_packages(after) }
      proved require if specs.is_sound(before) { specs.holds_are_fair(after) }
      proved require if specs.is_sound(before) { specs.groups_are_whole(after) }
      proved require if specs.is_sound(before) { specs.groups_pay_by_the_minute(after) }

      // Before 2027 begins in the Philippines, nothing changes but who the owners are.
      proved require if tx.now.seconds() < 1_798_732_800 {
        identical(after, State { ..before, owners: after.owners })
      }

      // Nothing is charged unless a computer has just checked in.
      proved require if specs.is_in_contact(before) and specs.hears_nothing(before, after) {
        specs.charges_nothing(before, after)
      }
    }
  }
}
