// Converts between points in time and what the depot's clocks show. All sums are done on points in
// time, so they stay right past midnight, and on a night when the clocks change.
import time { Date, TimeOfDay }
import zone { LocalTime, Zone }
import ../share/hours { Hours }
import ./projection { Minute }
import ./run { Window }

const ms_a_minute = 60_000

// This lasts for about two thousand years.
const always_open = Window { opens: 0, closes: 1 << 30 }

pub fn minute_of(moment: Moment) -> Minute {
  claim result * 60_000 <= moment.ms() < (result + 1) * 60_000

  moment.ms().floor_div(ms_a_minute)
}

pub fn local(depot: Zone, minute: Minute) -> LocalTime {
  depot.to_local(Moment.from_ms(minute * ms_a_minute))
}

// What the clocks show, in minutes since they showed the start of 1970.
fn reading_at(depot: Zone, minute: Minute) -> Int {
  minute + depot.offset_at(Moment.from_ms(minute * ms_a_minute)).seconds.floor_div(60)
}

fn reading_of(day: Date, clock: TimeOfDay) -> Int { minute_of(day.at(clock)) }

// When the clocks reach a time. One that they repeat is reached the first time, and one that they
// skip as they jump past it. So an earlier time is never reached after a later one.
pub fn minute_at(depot: Zone, day: Date, clock: TimeOfDay) -> Minute {
  var minute = match depot.to_moment(LocalTime { date: day, time: clock }) {
    :unique(moment) | :ambiguous(moment, _) | :skipped(moment, _) => minute_of(moment)
  }

  while reading_at(depot, minute) < reading_of(day, clock) { minute += 1 }
  minute
}

// The first time after `after` that the clocks reach `clock`.
pub fn next_time(depot: Zone, clock: TimeOfDay, after: Minute) -> Minute {
  day = local(depot, after).date
  same_day = minute_at(depot, day, clock)
  if same_day > after { return same_day }
  if depot.to_moment(LocalTime { date: day, time: clock }) is :ambiguous(_, again)
      and minute_of(again) > after {
    return minute_of(again)
  }

  minute_at(depot, days_after(day, 1), clock)
}

// A dock opens every day, and this returns the opening that's nearest to a planned arrival. So a
// truck that's a little late misses today's hours, and isn't taken to be early for tomorrow's.
pub fn nearest_window(depot: Zone, hours: Hours, arrives: Minute) -> Window {
  if hours.is_all_day() { return always_open }
  day = local(depot, arrives).date
  windows = [1, 0, -1].map(days => window_on(depot, days_after(day, days), hours))
  windows.min_by(window => max(window.opens - arrives, arrives - window.closes))
    else panic("there are three")
}

fn window_on(depot: Zone, day: Date, hours: Hours) -> Window {
  closing_day = if hours.ends_next_day() { days_after(day, 1) } else { day }
  Window {
    opens: minute_at(depot, day, hours.opens),
    closes: minute_at(depot, closing_day, hours.closes),
  }
}

fn days_after(day: Date, days: Int) -> Date {
  day.plus_days(days) else panic("a run's day is within a year of today")
}
