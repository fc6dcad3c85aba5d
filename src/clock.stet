// Time is charged in whole clock minutes, and days and specials follow Philippine time.
import time { Date, TimeOfDay }

// A clock minute, counted from the start of 1970.
pub type Minute = Int

pub const minutes_per_day = 24 * 60

// The Philippines has no daylight saving time.
const minutes_ahead_of_utc = 8 * 60

// The start of 2027 in the Philippines. A clock that shows an earlier time is wrong.
pub const earliest = Moment.from_seconds(1_798_732_800)

pub fn minute_of(moment: Moment) -> Minute {
  claim result * 60 <= moment.seconds() < (result + 1) * 60

  moment.seconds().floor_div(60)
}

pub fn start_of(minute: Minute) -> Moment { Moment.from_seconds(minute * 60) }

pub fn local_midnight(date: Date) -> Moment { date.start_of_day() - 1m * minutes_ahead_of_utc }

// The minutes from `opens` up to, but not including, `closes`.
pub data Window { opens: Minute, closes: Minute } where opens < closes

pub fn Window.has(self, minute: Minute) -> Bool { @opens <= minute < @closes }

// A local time of day on a whole minute, such as 22:00.
pub type ClockTime = TimeOfDay where it.second == 0 and it.ms == 0, "must be a whole minute"

fn ClockTime.minute_of_day(self) -> Int { @hour * 60 + @minute }

// Returns a daily window if it's open now, and otherwise the next one. It lasts a whole day if it
// opens and closes at the same time.
pub fn next_window(opens: ClockTime, closes: ClockTime, now: Minute) -> Window {
  claim is_next_window(result, opens, closes, now)

  end = now + minutes_until(closes, (now + minutes_ahead_of_utc).floor_mod(minutes_per_day))
  length = minutes_until(closes, opens.minute_of_day())
  Window { opens: end - length, closes: end }
}

// The window runs from one of these local times to the other, and is the first such to end after
// `now`.
pub spec fn is_next_window(window: Window, opens: ClockTime, closes: ClockTime, now: Int) -> Bool {
  is_at(window.opens, opens)
    and is_at(window.closes, closes)
    and window.closes <= window.opens + 24 * 60
    and now < window.closes <= now + 24 * 60
}

spec fn is_at(minute: Int, local: ClockTime) -> Bool {
  (minute + 8 * 60).floor_mod(24 * 60) == local.hour * 60 + local.minute
}

// From 1 to a whole day.
fn minutes_until(wanted: ClockTime, minute_of_day: Int) -> Int {
  (wanted.minute_of_day() - minute_of_day - 1).floor_mod(minutes_per_day) + 1
}
