fn at(text: Str) -> Minute {
  minute_of(time.parse("{text}:00+08:00") else panic("that's a time"))
}

fn window_from(opens: Int, closes: Int, now: Str) -> Window {
  next_window(
    TimeOfDay.of(opens, 0, 0) else panic("that's an hour"),
    TimeOfDay.of(closes, 0, 0) else panic("that's an hour"),
    at(now),
  )
}

fn window(opens: Str, closes: Str) -> Window { Window { opens: at(opens), closes: at(closes) } }

test "an overnight window is the one that's open, or else tonight's" {
  expect window_from(22, 6, "2027-03-01T17:00") == window("2027-03-01T22:00", "2027-03-02T06:00")
  expect window_from(22, 6, "2027-03-01T22:00") == window("2027-03-01T22:00", "2027-03-02T06:00")
  expect window_from(22, 6, "2027-03-02T05:59") == window("2027-03-01T22:00", "2027-03-02T06:00")
  expect window_from(22, 6, "2027-03-02T06:00") == window("2027-03-02T22:00", "2027-03-03T06:00")
}

test "a window may lie within a day, or take all of it" {
  expect window_from(8, 12, "2027-03-01T17:00") == window("2027-03-02T08:00", "2027-03-02T12:00")
  expect window_from(6, 6, "2027-03-01T06:00") == window("2027-03-01T06:00", "2027-03-02T06:00")
}
