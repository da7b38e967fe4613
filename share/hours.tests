pub fn clock(text: Str) -> TimeOfDay { TimeOfDay.parse(text) else panic("that isn't a time") }

pub fn between(opens: Str, closes: Str) -> Hours {
  Hours { opens: clock(opens), closes: clock(closes) }
}

test "hours cover themselves and their parts, and not a minute more" {
  morning = between("06:00", "10:00")
  expect morning.covers(each(morning, between("07:00", "10:00"), between("06:00", "06:01")))
  expect not morning.covers(each(between("05:59", "10:00"), between("06:00", "10:01")))
  expect not morning.covers(each(between("09:00", "07:00"), between("06:00", "06:00")))
}

test "hours can run past midnight, or around the clock" {
  night = between("22:00", "05:00")
  expect night.covers(each(between("23:00", "01:00"), between("02:00", "05:00")))
  expect not night.covers(between("04:00", "23:00"))
  expect between("00:00", "00:00").covers(night)
}

// Each of these is written as in "06:00–10:00".
fn adjusted_text(stop: Str, was: Str, usual: Str) -> Text {
  [own, earlier, later] =
    [stop, was, usual].map(it => between(it[..5], it[it.size - 5..])) else panic("there are three")
  own.adjusted(earlier, later).text()
}

test "a stop that had just the usual hours takes the new ones, whether longer or shorter" {
  usual = each("06:00–10:00", "05:00–12:00", "22:00–04:00")
  expect adjusted_text("06:00–11:15", "06:00–11:15", usual) == usual
  expect adjusted_text("06:00–06:00", "00:00–00:00", usual) == usual
  expect adjusted_text("06:00–11:15", "06:00–11:15", "00:00–00:00") == "24 hours"
}

test "other hours are kept if they fit, and otherwise cut to the one part that does" {
  (stop, usual, expected) = each(
    ("07:00–09:00", "06:00–10:00", "07:00–09:00"),
    ("07:00–09:00", "00:00–00:00", "07:00–09:00"),
    ("09:00–11:00", "06:00–10:00", "09:00–10:00"),
    ("07:00–09:00", "08:59–12:00", "08:59–09:00"),
    ("22:00–04:00", "23:00–10:00", "23:00–04:00"),
    ("10:00–23:30", "23:00–10:00", "23:00–23:30"),
  )
  expect adjusted_text(stop, "00:00–00:00", usual) == expected
}

test "hours that only touch the new ones, or share no part or two with them, give way to them" {
  stop = each("10:00–11:00", "22:00–23:00", "10:00–23:00", "12:00–13:00", "08:00–23:30")
  expect adjusted_text(stop, "00:00–00:00", "23:00–10:00") == "23:00–10:00"
}

// Which eighths of the day a dock is open for.
fn open_eighths(opens: Int, closes: Int) -> List<Bool> {
  var is_open = List.filled(8, opens == closes), eighth = opens
  while eighth != closes {
    is_open[eighth] = true
    eighth = (eighth + 1) % 8
  }

  is_open
}

fn in_eighths(opens: Int, closes: Int) -> Hours {
  Hours { opens: clock("00:00").plus(3h * opens), closes: clock("00:00").plus(3h * closes) }
}

test "adjusting agrees with a plain model, for every way that two hours can lie on a clock" {
  for n in 0..8.pow(4) {
    (opens, closes, new_opens, new_closes) = (n % 8, n / 8 % 8, n / 64 % 8, n / 512)
    (own, usual) = (open_eighths(opens, closes), open_eighths(new_opens, new_closes))
    shared = List.filled_by(8, i => own[i] and usual[i])
    parts = List.filled_by(8, i => shared[i] and not shared[(i + 7) % 8]).count(it => it)
    got = in_eighths(opens, closes)
      .adjusted(between("01:00", "02:00"), in_eighths(new_opens, new_closes))
    expect open_eighths(got.opens.hour / 3, got.closes.hour / 3)
      == if parts == 1 { shared } else { usual }
  }
}

expect between("06:05", "14:00").text() == "06:05–14:00"
expect between("00:00", "00:00").text() == "24 hours"
