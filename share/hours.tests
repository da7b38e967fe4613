pub fn clock(text: Str) -> TimeOfDay { TimeOfDay.parse(text) else panic("that isn't a time") }

pub fn between(opens: Str, closes: Str) -> Hours {
  Hours { opens: clock(opens), closes: clock(closes) }
}

test "hours cover themselves and their parts, and not a minute more" {
  morning = between("06:00", "10:00")
  expect morning.covers(each(morning, between("07:00", "10:00"), between("06:00", "06:01")))
  expect not morning.covers(each(between("05:59", "10:00"), between("06:00", "10:01")))
  expect not morning.covers(each(between("09:00", "07:00"), between("06:00", "06:00")))
}

test "hours can run past midnight, or around the clock" {
  night = between("22:00", "05:00")
  expect night.covers(each(between("23:00", "01:00"), between("02:00", "05:00")))
  expect not night.covers(between("04:00", "23:00"))
  expect between("00:00", "00:00").covers(night)
}

expect between("06:05", "14:00").text() == "06:05–14:00"
expect between("00:00", "00:00").text() == "24 hours"
