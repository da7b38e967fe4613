import tzdata
import ../share/hours { between, clock }

fn london() -> Zone { tzdata.load("Europe/London") else panic("that's a zone") }

fn at(timestamp: Str) -> Minute { minute_of(time.parse(timestamp) else panic("that's a time")) }

test "a truck that's a little late has missed today's hours" {
  opening = nearest_opening(london(), between("06:00", "10:00"), at("2027-07-01T11:30:00+01:00"))
  expect opening
    == Opening { opens: at("2027-07-01T06:00:00+01:00"), closes: at("2027-07-01T10:00:00+01:00") }
}

test "a truck that arrives late in the evening waits for the morning's hours" {
  opening = nearest_opening(london(), between("01:00", "06:00"), at("2027-03-01T23:40:00Z"))
  expect opening.opens == at("2027-03-02T01:00:00Z")
}

test "hours that run past midnight are the same on both sides of it" {
  arrives = at(each("2027-03-01T21:00:00Z", "2027-03-02T03:00:00Z", "2027-03-02T06:00:00Z"))
  expect nearest_opening(london(), between("22:00", "05:00"), arrives)
    == Opening { opens: at("2027-03-01T22:00:00Z"), closes: at("2027-03-02T05:00:00Z") }
}

test "a night when the clocks change is an hour shorter or longer" {
  (midnight, minutes) = each(("2027-03-28T00:00:00Z", 360), ("2027-10-31T00:00:00+01:00", 480))
  opening = nearest_opening(london(), between("22:00", "05:00"), at(midnight))
  expect opening.closes - opening.opens == minutes
}

// The clocks jump from 01:00 to 02:00, so a later 01:59 would outlast a store that closes at 02:00.
test "hours that end in a skipped hour end when the clocks jump" {
  jump = at("2027-03-28T01:00:00Z")
  hours = between("22:00", each("01:00", "01:59", "02:00"))
  expect nearest_opening(london(), hours, jump).closes == jump
}

test "part of a store's hours is part of its opening, on any night when the clocks change" {
  name = each("Europe/London", "America/Santiago", "Australia/Lord_Howe", "Antarctica/Troll")
  depot = tzdata.load(name) else panic("that's a zone")
  since =
    time.parse(each("2027-01-01T00:00:00Z", "2027-07-01T00:00:00Z")) else panic("that's a time")
  change = minute_of(depot.next_change(since) else panic("its clocks change twice a year"))

  marks = List.filled_by(29, quarter => clock("22:00").plus(15m * quarter))
  for first in 1..marks.size {
    for last in first + 1..marks.size - 1 {
      part = nearest_opening(depot, Hours { opens: marks[first], closes: marks[last] }, change)
      whole =
        nearest_opening(depot, Hours { opens: marks[first - 1], closes: marks[last + 1] }, change)
      expect whole.opens <= part.opens <= part.closes <= whole.closes
    }
  }
}

test "the next time that the clocks show a time may be their second that night" {
  closes = at("2027-10-31T01:30:00+01:00")
  expect next_time(london(), clock("01:10"), closes) == at("2027-10-31T01:10:00Z")
}

test "new hours keep a stop on its day however late it is, unless they're open when it comes" {
  was = Opening { opens: at("2027-03-01T06:00:00Z"), closes: at("2027-03-01T12:00:00Z") }
  (arrives, opens) = each(
    ("2027-03-05T11:01:00Z", "2027-03-01T06:00:00Z"),
    ("2027-03-05T11:00:00Z", "2027-03-05T06:00:00Z"),
    ("2027-02-25T05:59:00Z", "2027-03-01T06:00:00Z"),
  )
  expect opening_replacing(london(), between("06:00", "11:00"), at(arrives), was).opens == at(opens)
}

test "of two openings that overlap a stop's last, it gets the nearer, or the later in a tie" {
  was = Opening { opens: at("2027-03-01T06:00:00Z"), closes: at("2027-03-01T22:00:00Z") }
  (arrives, opens) = each(
    ("2027-03-01T13:59:00Z", "2027-02-28T20:00:00Z"),
    ("2027-03-01T14:00:00Z", "2027-03-01T20:00:00Z"),
  )
  expect opening_replacing(london(), between("20:00", "08:00"), at(arrives), was).opens == at(opens)
}
