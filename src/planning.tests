import zone { Zone }
import server/scenarios { kill, start, wait }
import ../share/hours { between, clock }
import ../share/plan { PlannedStop }
import ../share/supermarket { Store }
import ./depot { Depot, leaving, monday, set_own_hours }
import ./main { play }

with scenarios

test "a run is planned once, even if it's sent again after the server is killed" {
  play(() => {
    depot = Depot()
    same_call = depot.admin.with_header("idempotency-key", "first-run")
    id = same_call.send(Server.planning.create(depot.usual_plan()))
    kill()
    start([])
    expect same_call.send(Server.planning.create(depot.usual_plan())) == id
    expect depot.saved_plan(id) == depot.usual_plan()
  })
}

fn refusal_of(depot: Depot, make_edit: fn(edit Plan)) -> Text {
  var plan = depot.usual_plan()
  make_edit(edit plan)
  _ = depot.create(plan) catch e { return e.message }
  "It was accepted."
}

test "a plan with a mistake in it is refused, and says why" {
  play(() => {
    depot = Depot()
    expect refusal_of(depot, plan => { plan.day.month = 2 }) == "That day has already passed."
    expect refusal_of(depot, plan => { plan.day.year = 9999 })
      == "Choose a day within the next year."
    expect refusal_of(depot, plan => { plan.driver_id = "nobody" })
      == "Choose someone who is a driver."
    expect refusal_of(depot, plan => plan.stops.clear()) == "A run needs from 1 to 30 stops."
    expect refusal_of(depot, plan => { plan.stops[0].store_id = "gone" })
      == "That store has been removed."
    expect refusal_of(depot, plan => plan.stops.push(copy plan.stops[0]))
      == "Mill Lane is on this run twice."
    expect refusal_of(depot, plan => { plan.stops[2].hours = between("06:00", "11:16") })
      == "Kingsway receives 06:00–11:15, and only its own receiver can extend that."
  })
}

test "a run can be up to a year ahead, and can't be moved into the past, but can stay there" {
  play(() => {
    depot = Depot()
    id = depot.plan_run()
    expect refusal_of(depot, plan => { plan.day.year = 2028 }) == "It was accepted."
    expect refusal_of(depot, plan => { plan.day = Date { year: 2028, month: 3, day: 2 } })
      == "Choose a day within the next year."
    expect depot.replan(id, plan => { plan.day.month = 2 }) fails e
      and e.message == "That day has already passed."
    wait(24h)
    depot.replan(id, plan => plan.stops.reverse())
  })
}

test "once the driver has set out, only the stops that they haven't left for can change" {
  play(() => {
    depot = Depot()
    id = depot.plan_run()
    depot.dan.send(leaving(depot.usual_departure(id, 0)))
    expect depot.replan(id, plan => plan.stops.reverse()) fails e
      and e.message.contains("has set out")
    expect depot.replan(id, plan => { plan.departs = clock("09:30") }) fails e
      and e.message.contains("has set out")

    depot.replan(id, plan => plan.stops.swap(1, 2))
    expect depot.dan.send(leaving(depot.usual_departure(id, 1))) fails e
      and e.message.contains("has just changed")
  })
}

test "a stop that the driver has left for keeps its hours, but can't be given more" {
  play(() => {
    depot = Depot()
    id = depot.plan_run()
    depot.drive(id, ["09:00", "09:00", "09:00"])
    set_own_hours(depot.kim, "06:00", "10:00")
    depot.replan(id, plan => { plan.truck = "Truck 8" })
    expect depot.shown_run(id).stops[2].hours == between("06:00", "11:15")
    expect depot.replan(id, plan => { plan.stops[2].hours = between("06:00", "11:30") }) fails e
      and e.message.contains("only change the stops that they haven't left for")
  })
}

test "a stop that was adjusted to its store's shorter hours can't be given its old ones again" {
  hours = between("06:00", each("11:15", "11:30"))
  play(() => {
    depot = Depot()
    id = depot.plan_run()
    set_own_hours(depot.kim, "06:00", "10:00")
    depot.replan(id, plan => { plan.truck = "Truck 8" })
    expect depot.replan(id, plan => { plan.stops[2].hours = hours }) fails e
      and e.message.contains("only its own receiver can extend")
  })
}

// Only an earlier release could save such a stop, so no scene can.
test "a stop keeps hours that its store has given up, but can't add to them or move their day" {
  var db = State {}
  db.jobs.insert("dan", :driver)
  db.stores.insert("kingsway", Store { name: "Kingsway", hours: between("06:00", "10:00") })
  hours = between("06:00", each("11:15", "06:00"))
  stop = PlannedStop { store_id: "kingsway", driving: 25, unloading: 10, hours }
  plan = Plan {
    truck: "Truck 7",
    driver_id: "dan",
    day: monday,
    departs: clock("09:00"),
    stops: [stop],
  }

  saved = schedule_of(plan, Zone.new_utc())
  check_schedule(db, schedule_of(Plan { ..plan, truck: "Truck 8" }, Zone.new_utc()), saved)

  longer = Plan { ..plan, stops: [PlannedStop { ..stop, hours: between("06:00", "11:30") }] }
  for changed in [longer, Plan { ..plan, day: Date { ..monday, day: 8 } }] {
    expect check_schedule(db, schedule_of(changed, Zone.new_utc()), saved) fails e
      and e.message.contains("only its own receiver can extend")
  }
}

test "one dispatcher's change doesn't overwrite another's" {
  play(() => {
    depot = Depot()
    (id, stale) = (depot.plan_run(), depot.usual_plan())
    depot.replan(id, plan => plan.stops.reverse())
    change = Edit.of(stale, Plan { ..stale, truck: "Truck 8" })
    expect depot.admin.send(Server.planning.update(id, change)) fails e
      and e.code == "changed_elsewhere"
    expect depot.admin.send(Server.planning.call_off(id, Seen.of(stale))) fails e
      and e.code == "changed_elsewhere"
  })
}

test "only a dispatcher plans, changes or calls off a run" {
  play(() => {
    depot = Depot()
    (id, plan) = (depot.plan_run(), depot.usual_plan())
    for member in [copy depot.dan, copy depot.kim] {
      expect member.send(Server.planning.create(plan)) fails e and e.kind is :forbidden
      expect member.send(Server.planning.update(id, Edit.of(plan, plan))) fails e
        and e.kind is :forbidden
      expect member.send(Server.planning.call_off(id, Seen.of(plan))) fails e
        and e.kind is :forbidden
    }

    depot.call_off(id)
    expect depot.replan(id, it => it.stops.reverse()) fails e
      and e.message == "That run has been called off."
  })
}
