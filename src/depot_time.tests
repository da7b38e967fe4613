import tzdata
import ../share/hours { between }

fn london() -> Zone { tzdata.load("Europe/London") else panic("that's a zone") }

fn at(timestamp: Str) -> Minute { minute_of(time.parse(timestamp) else panic("that's a time")) }

test "a truck that's a little late has missed today's hours" {
  window = nearest_window(london(), between("06:00", "10:00"), at("2027-07-01T11:30:00+01:00"))
  expect window
    == Window { opens: at("2027-07-01T06:00:00+01:00"), closes: at("2027-07-01T10:00:00+01:00") }
}

test "a truck that arrives late in the evening waits for the morning's hours" {
  window = nearest_window(london(), between("01:00", "06:00"), at("2027-03-01T23:40:00Z"))
  expect window.opens == at("2027-03-02T01:00:00Z")
}

test "hours that run past midnight are the same on both sides of it" {
  arrives = at(each("2027-03-01T21:00:00Z", "2027-03-02T03:00:00Z", "2027-03-02T06:00:00Z"))
  expect nearest_window(london(), between("22:00", "05:00"), arrives)
    == Window { opens: at("2027-03-01T22:00:00Z"), closes: at("2027-03-02T05:00:00Z") }
}

test "a night when the clocks change is an hour shorter or longer" {
  (midnight, minutes) = each(("2027-03-28T00:00:00Z", 360), ("2027-10-31T00:00:00+01:00", 480))
  window = nearest_window(london(), between("22:00", "05:00"), at(midnight))
  expect window.closes - window.opens == minutes
}
