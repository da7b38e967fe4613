// Converts between points in time and what the depot's clocks show. All sums are done on points in
// time, so they stay right past midnight, and on a night when the clocks change.
import time { Date, TimeOfDay }
import zone { LocalTime, Zone }
import ../share/hours { Hours }
import ./projection { Minute }
import ./run { Window }

const ms_a_minute = 60_000

// This lasts for about two thousand years.
const always_open = Window { opens: 0, closes: 1 << 30 }

pub fn minute_of(moment: Moment) -> Minute {
  claim result * 60_000 <= moment.ms() < (result + 1) * 60_000

  moment.ms().floor_div(ms_a_minute)
}

pub fn local(depot: Zone, minute: Minute) -> LocalTime {
  depot.to_local(Moment.from_ms(minute * ms_a_minute))
}

// A time that the clocks repeat is taken the first time, and one that they skip moves forward.
pub fn minute_at(depot: Zone, day: Date, clock: TimeOfDay) -> Minute {
  match depot.to_moment(LocalTime { date: day, time: clock }) {
    :unique(moment) | :ambiguous(moment, _) | :skipped(_, moment) => minute_of(moment)
  }
}

// The first time after `after` that the clocks show `clock`.
pub fn next_time(depot: Zone, clock: TimeOfDay, after: Minute) -> Minute {
  day = local(depot, after).date
  same_day = minute_at(depot, day, clock)
  if same_day > after { same_day } else { minute_at(depot, days_after(day, 1), clock) }
}

// A dock opens every day, and this returns the opening that's nearest to a planned arrival. So a
// truck that's a little late misses today's hours, and isn't taken to be early for tomorrow's.
pub fn nearest_window(depot: Zone, hours: Hours, arrives: Minute) -> Window {
  if hours.is_all_day() { return always_open }
  day = local(depot, arrives).date
  windows = [1, 0, -1].map(days => window_on(depot, days_after(day, days), hours))
  windows.min_by(window => max(window.opens - arrives, arrives - window.closes))
    else panic("there are three")
}

fn window_on(depot: Zone, day: Date, hours: Hours) -> Window {
  closing_day = if hours.ends_next_day() { days_after(day, 1) } else { day }
  closes = minute_at(depot, closing_day, hours.closes)

  // An opening time that the clocks skip could otherwise move past closing time.
  Window { opens: min(minute_at(depot, day, hours.opens), closes), closes }
}

fn days_after(day: Date, days: Int) -> Date {
  day.plus_days(days) else panic("a run's day is within a year of today")
}
