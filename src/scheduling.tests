import ../share/hours { Hours, between, clock }
import ./depot { monday }
import ./projection { project }

// The truck reaches the second stop at 00:10, and is nearer to Tuesday's hours than to Monday's.
// Without the wait at the first stop, or the long drive, it would be nearer to Monday's.
test "a stop's day is chosen by its planned arrival, counting the waits and drives before it" {
  stops: List<PlannedStop> = [
    PlannedStop { store_id: "mill", driving: 30, unloading: 10, hours: between("18:00", "20:00") },
    PlannedStop { store_id: "quay", driving: 360, unloading: 10, hours: between("06:00", "10:00") },
  ]
  plan = Plan { truck: "Truck", driver_id: "", day: monday, departs: clock("09:00"), stops }
  schedule = schedule_of(plan, Zone.new_utc())
  expect schedule.stops.map(it => it.window.opens - schedule.departs) == [9 * 60, 21 * 60]
}

// `shut` is how long the dock is closed each day, and `extra` is how much longer it has offered.
data DrawnStop { driving: u8, closes: u8, shut: u8, extra: u8, new_place: u8 }

type DrawnStops = List<DrawnStop> where it.size <= 30

fn drawn_plan(drawn: [DrawnStop], order: [Int], departs: u8) -> Plan {
  stops = order.map(i => {
    closes = clock("09:00").plus(2m * drawn[i].closes)
    hours = Hours { opens: closes.plus(1m * drawn[i].shut + 1m), closes }
    PlannedStop { store_id: "{i}", driving: Int(drawn[i].driving) + 1, unloading: 10, hours }
  })

  Plan {
    truck: "Truck",
    driver_id: "",
    day: monday,
    departs: clock("09:00").plus(1m * departs),
    stops,
  }
}

test "an offer outlasts any change of order or time that still brings the truck within it" (
  drawn: DrawnStops,
  new_departure: u8,
) {
  (depot, order) = (Zone.new_utc(), List.filled_by(drawn.size, i => i))
  run = Run { schedule: schedule_of(drawn_plan(drawn, order, 0), depot) }
  offers = order.map(i => some(run.schedule.stops[i].window.closes + drawn[i].extra + 1))

  new_order = order.sorted_by(i => drawn[i].new_place)
  next = revised(run, offers, drawn_plan(drawn, new_order, new_departure), depot)
  for place, timing in project(next.departs, next.stops.map(it => it.leg()), next.departs) {
    (saved, offer) = (run.schedule.stops[new_order[place]], offers[new_order[place]])
    if offer is some(until) and saved.window.opens <= timing.arrives <= until {
      expect not run.loses_stop(saved, next)
    } else {
      expect next.stops[place].window
        == depot_time.nearest_window(depot, saved.hours, timing.arrives)
    }
  }
}
