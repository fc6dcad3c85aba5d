// A sale's id is its place on its buyer's statement, so sales from before the till have one too.
import ./state { EntryKey }

pub fn of(key: EntryKey) -> Text { "{key.0}-{key.1}" }

// The key may not be a sale's. Another spelling of its number, such as "01", isn't an id.
pub fn parse(id: Str) -> EntryKey? {
  (customer, number) = id.cut_last('-')
  key: EntryKey = (customer, try (try number).to_int())
  if of(key) == id { key } else { none }
}

test "an id reads back as its key" (key: EntryKey) {
  if key.1 >= 0 { expect parse(of(key)) == key }
}

expect parse(each("", "ana", "ana-", "ana-01", "ana-+1", "ana-99999999999999999999")) is none
