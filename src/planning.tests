import server/scenarios { kill, start, wait }
import ../share/hours { between }
import ./depot { Depot }
import ./dock
import ./main { play }

with scenarios

test "a run is planned once, even if it's sent again after the server is killed" {
  play(() => {
    depot = Depot()
    same_call = depot.admin.with_header("idempotency-key", "first-run")
    id = same_call.send(Server.planning.create(depot.usual_plan()))
    kill()
    start([])
    expect same_call.send(Server.planning.create(depot.usual_plan())) == id
    expect depot.admin.send(Server.planning.saved_plan(id)) == depot.usual_plan()
  })
}

fn refusal_of(depot: Depot, make_edit: fn(edit Plan)) -> Text {
  var plan = depot.usual_plan()
  make_edit(edit plan)
  _ = depot.admin.send(Server.planning.create(plan)) catch e { return e.message }
  "It was accepted."
}

test "a plan with a mistake in it is refused, and says why" {
  play(() => {
    depot = Depot()
    expect refusal_of(depot, plan => { plan.day.month = 2 }) == "That day has already passed."
    expect refusal_of(depot, plan => { plan.day.year = 9999 })
      == "Choose a day within the next year."
    expect refusal_of(depot, plan => { plan.driver_id = "nobody" })
      == "Choose someone who is a driver."
    expect refusal_of(depot, plan => plan.stops.clear()) == "A run needs from 1 to 30 stops."
    expect refusal_of(depot, plan => { plan.stops[0].store_id = "gone" })
      == "That store has been removed."
    expect refusal_of(depot, plan => plan.stops.push(copy plan.stops[0]))
      == "Mill Lane is on this run twice."
    expect refusal_of(depot, plan => { plan.stops[2].hours = between("06:00", "11:16") })
      == "Kingsway receives 06:00–11:15, and only its own receiver can extend that."
  })
}

test "a run can be up to a year ahead, and can't be moved into the past, but can stay there" {
  play(() => {
    depot = Depot()
    id = depot.plan_run()
    expect refusal_of(depot, plan => { plan.day.year = 2028 }) == "It was accepted."
    expect refusal_of(depot, plan => { plan.day = Date { year: 2028, month: 3, day: 2 } })
      == "Choose a day within the next year."
    expect depot.replan(id, plan => { plan.day.month = 2 }) fails e
      and e.message == "That day has already passed."
    wait(24h)
    depot.replan(id, plan => plan.stops.reverse())
  })
}

test "a stop keeps its hours when its store shortens its own, but can't be given more" {
  play(() => {
    depot = Depot()
    id = depot.plan_run()
    shorter = Edit.of(between("06:00", "11:15"), between("06:00", "10:00"))
    _ = depot.kim.send(Server.dock.set_hours(depot.kingsway, shorter))
    depot.replan(id, plan => { plan.truck = "Truck 8" })
    expect depot.replan(id, plan => { plan.stops[2].hours = between("06:00", "11:30") }) fails e
      and e.message.contains("only its own receiver can extend")
  })
}

test "a stop can't take hours that its store has given up to another day" {
  hours = between("06:00", each("11:15", "06:00"))
  play(() => {
    depot = Depot()
    _ = depot.kim.send(
      Server.dock.set_hours(depot.kingsway, Edit.of(between("06:00", "11:15"), hours))
    )
    id = depot.plan_run()
    depot.replan(id, plan => { plan.stops[2].hours = hours })
    _ = depot.kim.send(
      Server.dock.set_hours(depot.kingsway, Edit.of(hours, between("06:00", "10:00")))
    )
    depot.replan(id, plan => { plan.truck = "Truck 8" })
    expect depot.replan(id, plan => { plan.day.day = 8 }) fails e
      and e.message.contains("only its own receiver can extend")
  })
}

test "one dispatcher's change doesn't overwrite another's" {
  play(() => {
    depot = Depot()
    (id, stale) = (depot.plan_run(), depot.usual_plan())
    depot.replan(id, plan => plan.stops.reverse())
    change = Edit.of(stale, Plan { ..stale, truck: "Truck 8" })
    expect depot.admin.send(Server.planning.update(id, change)) fails e
      and e.code == "changed_elsewhere"
    expect depot.admin.send(Server.planning.call_off(id, Seen.of(stale))) fails e
      and e.code == "changed_elsewhere"
  })
}

test "only a dispatcher plans, changes or calls off a run" {
  play(() => {
    depot = Depot()
    (id, plan) = (depot.plan_run(), depot.usual_plan())
    for member in [copy depot.dan, copy depot.kim] {
      expect member.send(Server.planning.create(plan)) fails e and e.kind is :forbidden
      expect member.send(Server.planning.update(id, Edit.of(plan, plan))) fails e
        and e.kind is :forbidden
      expect member.send(Server.planning.call_off(id, Seen.of(plan))) fails e
        and e.kind is :forbidden
    }

    depot.call_off(id)
    expect depot.replan(id, it => it.stops.reverse()) fails e
      and e.message == "That run has been called off."
  })
}
