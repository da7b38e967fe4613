// Converts between points in time and what the depot's clocks show. All sums are done on points in
// time, so they stay right past midnight, and on a night when the clocks change.
import time { Date, TimeOfDay }
import zone { LocalTime, Zone }
import ../share/hours { Hours }
import ./projection { Minute }
import ./run { Opening }

const ms_a_minute = 60_000

// This lasts for about two thousand years.
const always_open = Opening { opens: 0, closes: 1 << 30 }

pub fn minute_of(moment: Moment) -> Minute {
  claim result * 60_000 <= moment.ms() < (result + 1) * 60_000

  moment.ms().floor_div(ms_a_minute)
}

pub fn local(depot: Zone, minute: Minute) -> LocalTime {
  depot.to_local(Moment.from_ms(minute * ms_a_minute))
}

// What the clocks show, in minutes since they showed the start of 1970.
fn reading_at(depot: Zone, minute: Minute) -> Int {
  claim result == minute + ahead_of_utc(depot, minute)

  minute + depot.offset_at(Moment.from_ms(minute * ms_a_minute)).seconds.floor_div(60)
}

// When the clocks reach a time. One that they repeat is reached the first time, and one that they
// skip as they jump past it. So an earlier time is never reached after a later one.
pub fn minute_at(depot: Zone, day: Date, clock: TimeOfDay) -> Minute {
  claim is_reached_at(depot, day.day_number(), clock, result)

  var minute = match depot.to_moment(LocalTime { date: day, time: clock }) {
    :unique(moment) | :ambiguous(moment, _) | :skipped(moment, _) => minute_of(moment)
  }

  // Only a skipped time has to move. Looking both ways makes the claim hold for any zone at all.
  wanted = minute_of(day.at(clock))
  while reading_at(depot, minute) < wanted { minute += 1 }
  while reading_at(depot, minute - 1) >= wanted { minute -= 1 }
  minute
}

// The first time after `after` that the clocks reach `clock`.
pub fn next_time(depot: Zone, clock: TimeOfDay, after: Minute) -> Minute {
  day = local(depot, after).date
  same_day = minute_at(depot, day, clock)
  if same_day > after { return same_day }
  if depot.to_moment(LocalTime { date: day, time: clock }) is :ambiguous(_, again)
      and minute_of(again) > after {
    return minute_of(again)
  }

  minute_at(depot, days_after(day, 1), clock)
}

// A dock opens every day, and this returns the opening that's nearest to a planned arrival. So a
// truck that's a little late misses today's hours, and isn't taken to be early for tomorrow's.
pub fn nearest_opening(depot: Zone, hours: Hours, arrives: Minute) -> Opening {
  claim is_opening(depot, hours, result)

  if hours.is_all_day() { return always_open }
  openings_around(depot, hours, arrives).min_by(it => it.distance_from(arrives))
    else panic("there are three")
}

// The opening for a stop that had `was`, and now has new hours. Unless the dock is open when the
// truck comes, one that overlaps `was` comes first, so that closing sooner doesn't hide a miss.
pub fn opening_replacing(depot: Zone, hours: Hours, arrives: Minute, was: Opening) -> Opening {
  claim is_opening(depot, hours, result)

  nearest = nearest_opening(depot, hours, arrives)
  if hours.is_all_day() or nearest.contains(arrives) { return nearest }

  // Other stores' new hours may have moved the arrival days away from `was`.
  openings_around(depot, hours, max(was.opens, min(arrives, was.closes)))
      .filter(it => it.overlaps(was))
      .min_by(it => it.distance_from(arrives))
    else nearest
}

// The latest comes first, so that it wins a tie.
fn openings_around(depot: Zone, hours: Hours, minute: Minute) -> List<Opening> {
  day = local(depot, minute).date
  [1, 0, -1].map(days => opening_on(depot, days_after(day, days), hours))
}

fn opening_on(depot: Zone, day: Date, hours: Hours) -> Opening {
  claim if not hours.is_all_day() { is_opening(depot, hours, result) }

  closing_day = if hours.ends_next_day() { days_after(day, 1) } else { day }
  Opening {
    opens: minute_at(depot, day, hours.opens),
    closes: minute_at(depot, closing_day, hours.closes),
  }
}

fn days_after(day: Date, days: Int) -> Date {
  day.plus_days(days) else panic("a run's day is within a year of today")
}

// ## How an opening is tied to its hours

// In minutes. The limits are those of a Moment.
spec fn ahead_of_utc(depot: Zone, minute: Int) -> Int {
  ms = minute * 60_000
  if ms.abs() > 576_460_752_303_423 { return 0 }
  depot.offset_at(Moment.from_ms(ms)).seconds.floor_div(60)
}

// `day` counts from the start of 1970.
spec fn is_reached_at(depot: Zone, day: Int, clock: TimeOfDay, minute: Int) -> Bool {
  reading = (day * 24 + clock.hour) * 60 + clock.minute
  minute - 1 + ahead_of_utc(depot, minute - 1) < reading <= minute + ahead_of_utc(depot, minute)
}

// Whether an opening begins as the clocks reach one day's opening time, and ends as they reach the
// closing time that follows it.
pub spec fn is_opening(depot: Zone, hours: Hours, opening: Opening) -> Bool {
  (from, to) =
    (hours.opens.hour * 60 + hours.opens.minute, hours.closes.hour * 60 + hours.closes.minute)
  if from == to { return opening == always_open }
  any day: Date {
    is_reached_at(depot, day.day_number(), hours.opens, opening.opens)
      and is_reached_at(
        depot,
        day.day_number() + (if from < to { 0 } else { 1 }),
        hours.closes,
        opening.closes,
      )
  }
}

// A store is never taken to be open while the clocks show a time outside its own hours. That leaves
// out a night when they go back, since a dock that has opened doesn't shut again for that.
pub proof fn opening_extends_no_hours(
  depot: Zone,
  own: Hours,
  planned: Hours,
  opening: Opening,
  minute: Minute,
) {
  require own.covers(planned) and is_opening(depot, planned, opening)
  require opening.opens <= minute < opening.closes
  require ahead_of_utc(depot, opening.opens)
    <= ahead_of_utc(depot, minute)
    <= ahead_of_utc(depot, opening.closes - 1)
  claim own.is_open_at((minute + ahead_of_utc(depot, minute)).floor_mod(24 * 60))
}
