import time { Date }
import tzdata
import ../share/hours { Hours, between, clock }
import ./depot { monday }
import ./projection { project }
import ./run { Opening }

// The truck reaches the second stop at 00:10, and is nearer to Tuesday's hours than to Monday's.
// Without the wait at the first stop, or the long drive, it would be nearer to Monday's.
test "a stop's day is chosen by its planned arrival, counting the waits and drives before it" {
  stops: List<PlannedStop> = [
    PlannedStop { store_id: "mill", driving: 30, unloading: 10, hours: between("18:00", "20:00") },
    PlannedStop { store_id: "quay", driving: 360, unloading: 10, hours: between("06:00", "10:00") },
  ]
  plan = Plan { truck: "Truck", driver_id: "", day: monday, departs: clock("09:00"), stops }
  schedule = schedule_of(plan, Zone.new_utc())
  expect schedule.stops.map(it => it.opening.opens - schedule.departs) == [9 * 60, 21 * 60]
}

// The clocks jump from 01:00 to 02:00, so 01:30 is another way to type a departure at 02:00.
test "a departure that's typed another way for the same moment moves no opening" {
  depot = tzdata.load("Europe/London") else panic("that's a zone")
  (day, hours) = (Date { year: 2027, month: 3, day: 28 }, between("06:00", "10:00"))
  stop = PlannedStop { store_id: "mill", driving: 30, unloading: 10, hours }
  plan = Plan { truck: "Truck", driver_id: "", day, departs: clock("02:00"), stops: [stop] }
  var saved = schedule_of(plan, depot)
  saved.stops[0] = Stop(stop, depot, saved.departs + 24 * 60)

  (departs, is_kept) = each(("02:00", true), ("01:30", true), ("02:01", false))
  next = revised(Run { schedule: saved }, [none], Plan { ..plan, departs: clock(departs) }, depot)
  expect (next.stops == saved.stops) == is_kept
}

// `shut` is how long the dock is closed each day, and `extra` is how much longer it has offered.
data DrawnStop { driving: u8, closes: u8, shut: u8, extra: u8, new_place: u8 }

type DrawnStops = List<DrawnStop> where it.size <= 30

fn drawn_plan(drawn: [DrawnStop], order: [Int], departs: u8) -> Plan {
  stops = order.map(i => {
    closes = clock("09:00").plus(2m * drawn[i].closes)
    hours = Hours { opens: closes.plus(1m * drawn[i].shut + 1m), closes }
    PlannedStop { store_id: "{i}", driving: Int(drawn[i].driving) + 1, unloading: 10, hours }
  })

  Plan {
    truck: "Truck",
    driver_id: "",
    day: monday,
    departs: clock("09:00").plus(1m * departs),
    stops,
  }
}

test "an offer outlasts any change of order or time that still brings the truck within it" (
  drawn: DrawnStops,
  new_departure: u8,
) {
  (depot, order) = (Zone.new_utc(), List.filled_by(drawn.size, i => i))
  run = Run { schedule: schedule_of(drawn_plan(drawn, order, 0), depot) }
  offers = order.map(i => some(run.schedule.stops[i].opening.closes + drawn[i].extra + 1))

  new_order = order.sorted_by(i => drawn[i].new_place)
  next = revised(run, offers, drawn_plan(drawn, new_order, new_departure), depot)
  for place, timing in project(next.departs, next.stops.map(it => it.leg()), next.departs) {
    (saved, offer) = (run.schedule.stops[new_order[place]], offers[new_order[place]])
    if offer is some(until) and saved.opening.opens <= timing.arrives <= until {
      expect not run.loses_stop(saved, next)
    } else {
      expect next.stops[place].opening
        == depot_time.nearest_opening(depot, saved.hours, timing.arrives)
    }
  }
}

// ## New hours
// Every time is on the hour, so that openings often touch, tie or end just as the truck comes.

type Hour = Int where 0 <= it <= 23
type Drive = Int where 1 <= it <= 11
type Position = Int where 0 <= it <= 3

data HourlyStop { drive: Drive, opens: Hour, closes: Hour }
data HourlyChange { position: Position, opens: Hour, closes: Hour }

fn hourly(opens: Hour, closes: Hour) -> Hours {
  Hours { opens: clock("00:00").plus(1h * opens), closes: clock("00:00").plus(1h * closes) }
}

// The dock's openings for a week on each side of `day`, with the latest first.
fn every_opening_near(depot: Zone, day: Date, hours: Hours) -> List<Opening> {
  days = List.filled_by(16, i => day.plus_days(8 - i) else panic("that's a day"))
  List.filled_by(15, i => Opening {
    opens: depot_time.minute_at(depot, days[i + 1], hours.opens),
    closes: depot_time.minute_at(
      depot,
      days[if hours.closes < hours.opens { i } else { i + 1 }],
      hours.closes,
    ),
  })
}

// What rule 20 of NOTES.md says of a stop with new hours, word for word.
fn opening_by_the_rule(openings: [Opening], arrives: Minute, was: Opening) -> Opening? {
  containing = openings.filter(it => it.opens <= arrives <= it.closes)
  overlapping = openings.filter(it => it.opens < was.closes and was.opens < it.closes)
  choices = [containing, overlapping, openings.map(it => it)].first_where(it => not it.is_empty())
  (try choices).min_by(it => min((it.opens - arrives).abs(), (it.closes - arrives).abs()))
}

test "new hours give a stop the opening that has its arrival, or else one that overlaps its last" (
  drawn: [HourlyStop; 4],
  changes: List<HourlyChange>,
) {
  // The clocks change during all but the first of these runs.
  (zone_name, month, day_of_month) = each(
    ("Europe/London", 3, 1),
    ("Europe/London", 3, 27),
    ("Europe/London", 10, 30),
    ("America/Santiago", 4, 3),
    ("America/Santiago", 9, 4),
  )
  depot = tzdata.load(zone_name) else panic("that's a zone")
  day = Date { year: 2027, month, day: day_of_month }
  stops = List.filled_by(4, i => PlannedStop {
    store_id: "{i}",
    driving: drawn[i].drive * 60,
    unloading: 60,
    hours: hourly(drawn[i].opens, drawn[i].closes),
  })

  plan = Plan { truck: "Truck", driver_id: "", day, departs: clock("09:00"), stops }
  var schedule = schedule_of(plan, depot)
  for change in changes {
    (i, usual) = (change.position, hourly(change.opens, change.closes))
    was = copy schedule.stops[i]
    arrives =
      project(schedule.departs, schedule.stops.map(it => it.leg()), schedule.departs)[i].arrives
    schedule = with_new_hours(schedule, NewHours { store_id: "{i}", was: was.hours, usual }, depot)
    opening = schedule.stops[i].opening
    if usual == was.hours {
      expect opening == was.opening
    } else if usual.is_all_day() {
      expect opening.opens <= arrives <= opening.closes
    } else {
      expect opening
        == opening_by_the_rule(every_opening_near(depot, day, usual), arrives, was.opening)
    }
  }
}
