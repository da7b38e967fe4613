import ../share/hours { between, clock }
import ./depot { monday }

// The truck reaches the second stop at 00:10, and is nearer to Tuesday's hours than to Monday's.
// Without the wait at the first stop, or the long drive, it would be nearer to Monday's.
test "a stop's day is chosen by its planned arrival, counting the waits and drives before it" {
  stops: List<PlannedStop> = [
    PlannedStop { store_id: "mill", driving: 30, unloading: 10, hours: between("18:00", "20:00") },
    PlannedStop { store_id: "quay", driving: 360, unloading: 10, hours: between("06:00", "10:00") },
  ]
  plan = Plan { truck: "Truck", driver_id: "", day: monday, departs: clock("09:00"), stops }
  schedule = schedule_of(plan, Zone.new_utc())
  expect schedule.stops.map(it => it.window.opens - schedule.departs) == [9 * 60, 21 * 60]
}
