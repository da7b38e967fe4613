// Adjusting planned stops to their store's new hours. src/two_trips.tests describes runs A and B.
import calls { Edit, Seen }
import tasks
import time { Date }
import server/scenarios { kill, start }
import ../share/hours { between, clock }
import ../share/plan { Plan, PlannedStop }
import ./depot {
  Depot, add_store, at, hired, hours_on, leaving, monday, offer, receiving, saved_store,
  set_own_hours, shorten, shown_departure, stay_until, tuesday,
}
import ./dock
import ./main { play }
import ./offers
import ./people { id_of }
import ./planning
import ./two_trips { TwoTrips }

with scenarios

test "longer hours put a late run on track, and it isn't called saved" {
  play(() => {
    trips = TwoTrips()
    trips.depot.drive(trips.a, ["09:40"])
    late = trips.depot.shown_run(trips.a).stops[2]
    expect late.arrives.clock == "11:30" and late.missed_by == 15

    set_own_hours(trips.depot.kim, "06:00", "12:00")
    run = trips.depot.shown_run(trips.a)
    expect run.verdict is :on_track
      and run.stops[2].closes.minute - run.stops[2].arrives.minute == 30
  })
}

test "a later opening delays the stops and trips after it, and a dispatcher can't take it back" {
  restarts = each(false, true)
  play(() => {
    trips = TwoTrips()
    depot = trips.depot
    shorten(depot, depot.quay, "11:10", "12:00")
    expect shorten(depot, depot.quay, "10:30", "12:00") fails e
      and e.message == "Quayside receives 11:10–12:00, and only its own receiver can extend that."
    if restarts {
      kill()
      start([])
    }

    (a, b) = (depot.shown_run(trips.a), depot.shown_run(trips.b))
    expect hours_on(depot, [trips.a]) == ["06:00–12:00", "11:10–12:00", "06:00–11:15"]
    expect a.stops.map(it => (it.wait, it.missed_by)) == [(0, 0), (60, 0), (0, 35)]
    expect a.stops[2].planned.clock == "11:50" and a.stops[2].arrives.clock == "11:50"
    expect b.departs.clock == "12:50" and b.stops.map(it => it.missed_by) == [0, 5]
  })
}

test "stops with other hours are kept, cut or given the usual ones, however far ahead they are" {
  play(() => {
    depot = TwoTrips().depot
    ids = [
      (between("07:00", "09:00"), tuesday),
      (between("09:00", "11:00"), Date { ..monday, day: 8 }),
      (between("10:00", "11:00"), Date { ..monday, month: 9 }),
    ].map(((hours, day)) => depot.create(depot.one_stop_plan(depot.kingsway, hours, day: day)))
    set_own_hours(depot.kim, "06:00", "10:00")
    expect hours_on(depot, ids) == ["07:00–09:00", "09:00–10:00", "06:00–10:00"]
    set_own_hours(depot.kim, "06:00", "11:15")
    expect hours_on(depot, ids) == ["07:00–09:00", "09:00–10:00", "06:00–11:15"]
  })
}

test "the stops at a store that was always open are adjusted to hours past midnight" {
  play(() => {
    depot = TwoTrips().depot
    store_id = add_store(depot.admin, "Night Market", "00:00", "00:00")
    ids = [between("00:00", "00:00"), between("22:00", "04:00"), between("08:00", "23:30")].map(
      hours => depot.create(depot.one_stop_plan(store_id, hours, day: tuesday))
    )
    shorten(depot, store_id, "23:00", "10:00")
    expect hours_on(depot, ids) == ["23:00–10:00", "23:00–04:00", "23:00–10:00"]
  })
}

// ## What isn't adjusted

test "a stop that the driver has left for keeps its hours and its offer, while others change" {
  (check_ins, closes) = (each(2, 3, 4), each("10:00", "11:20"))
  play(() => {
    depot = Depot()
    next_day = depot.one_stop_plan(depot.kingsway, between("06:00", "11:15"), day: tuesday)
    ids = [depot.plan_run(), depot.create(next_day)]
    stay_until(depot.kim, "11:30")
    for _ in 0..check_ins { depot.dan.send(leaving(shown_departure(depot.dan, ids[0]))) }
    set_own_hours(depot.kim, "06:00", closes)

    is_fixed = check_ins > 2
    expect hours_on(depot, ids)[2..]
      == ["06:00–{if is_fixed { "11:15" } else { closes }}", "06:00–{closes}"]
    expect (depot.shown_run(ids[0]).stops[2].reply is :offered(_, _)) == is_fixed
  })
}

test "a run that's called off isn't adjusted, and one that needs another driver is" {
  by_receiver = each(true, false)
  play(() => {
    depot = Depot()
    ids = [depot.plan_run(), depot.plan_run()]
    depot.call_off(ids[0])
    depot.admin.send(Server.people.set_disabled(id_of(depot.admin, "Dan"), true))
    if by_receiver {
      set_own_hours(depot.kim, "06:00", "10:00")
    } else {
      shorten(depot, depot.kingsway, "06:00", "10:00")
    }

    expect ids.map(id => hours_on(depot, [copy id])[2]) == ["06:00–11:15", "06:00–10:00"]
    expect depot.shown_run(ids[1]).driver is none
  })
}

test "an answer lapses just when its own stop gets new hours" {
  (by_receiver, declines) = (each(true, false), each(false, true))
  play(() => {
    depot = Depot()
    _ = depot.plan_run()
    _ = depot.create(depot.one_stop_plan(depot.kingsway, between("07:00", "09:00"), day: tuesday))
    for delivery in depot.kim.send(Server.dock.my_store()).deliveries {
      seen = Seen.of(delivery.terms)
      depot.kim.send(if declines { Server.offers.decline(seen) } else { offer(seen, "12:00") })
    }

    shorten(depot, depot.quay, "11:10", "12:00")
    set_own_hours(depot.kim, "06:00", "11:15")
    expect is_answered(depot) == [true, true]
    if by_receiver {
      set_own_hours(depot.kim, "07:00", "11:15")
    } else {
      shorten(depot, depot.kingsway, "07:00", "11:15")
    }

    expect is_answered(depot) == [false, true]
  })
}

fn is_answered(depot: Depot) -> List<Bool> {
  depot.kim.send(Server.dock.my_store()).deliveries.map(it => it.stop.reply is not :unanswered)
}

test "with no overlap, a stop gets the opening nearest to its plan, and later stops keep theirs" {
  play(() => {
    trips = TwoTrips()
    depot = trips.depot
    quinn = hired(depot.admin, "Quinn", :receiver, depot.quay)
    depot.drive(trips.a, ["15:00"])

    // The truck is planned for 10:10. It's now expected at 16:10, which is nearer to Tuesday's.
    set_own_hours(quinn, "01:00", "02:00")
    expect depot.shown_run(trips.a).stops[1].opens.minute == at("01:00")

    // It's now planned to reach Kingsway at 22:40, which is nearer to Tuesday's hours too.
    set_own_hours(quinn, "22:00", "22:05")
    stops = depot.shown_run(trips.a).stops
    expect stops.map(it => it.opens.minute) == [at("06:00"), at("22:00"), at("06:00")]
    expect stops[2].planned.clock == "22:40" and stops[2].missed_by == 11 * 60 + 25

    // These only touch its old hours.
    set_own_hours(depot.kim, "04:00", "06:00")
    expect depot.shown_run(trips.a).stops[2].opens.minute == at("04:00") + 24 * 60
  })
}

// Only an earlier release could save a stop with hours that its store has given up.
test "a stop that was already saved stays as it is until its own store's hours change" {
  (utc, hours) = (Zone.new_utc(), between("06:00", "11:15"))
  var db = State {}
  for name in ["Mill", "Quay"] {
    db.stores.insert(name, Store { name, hours: between("06:00", "10:00") })
  }

  stops =
    ["Mill", "Quay"].map(store_id => PlannedStop { store_id, driving: 25, unloading: 10, hours })
  plan = Plan { truck: "Truck 7", driver_id: "dan", day: monday, departs: clock("09:00"), stops }
  db.add_run("run", Run { schedule: scheduling.schedule_of(plan, utc) })

  save_store(edit db, utc, "Mill", Store {
    name: "Mill",
    hours: between("06:00", "10:00"),
    phone: "1",
  })

  save_store(edit db, utc, "Quay", Store { name: "Quay", hours: between("05:00", "11:00") })
  run = db.runs.get("run")?.read(private_rows.read_as("dan")) else panic("it was added")
  expect run.schedule.stops.map(it => it.hours.text()) == ["06:00–11:15", "06:00–11:00"]
}

test "writing a dock's round-the-clock hours with another time changes no stop" {
  play(() => {
    depot = Depot()
    id = depot.plan_run()
    set_own_hours(depot.kim, "00:00", "00:00")
    saved = depot.saved_plan(id)
    set_own_hours(depot.kim, "06:00", "06:00")
    expect depot.saved_plan(id) == saved
    expect hours_on(depot, [id])[2] == "24 hours"
  })
}

// ## Races and failures

test "new hours that race a change of plan and a check-in reach each stop that's still to come" {
  play(() => {
    depot = Depot()
    (driven, renamed, plan) = (depot.plan_run(), depot.plan_run(), depot.usual_plan())
    depot.drive(driven, ["09:00", "09:00"])
    (setting, checking_in) =
      (receiving(depot.kim, "06:00", "10:00"), leaving(depot.usual_departure(driven, 2)))
    renaming = Server.planning.update(renamed, Edit.of(plan, Plan { ..plan, truck: "Truck 8" }))
    replies = simulate(only: [], () => tasks.map_index(3, i => match i {
      0 => depot.kim.post_call(setting)
      1 => depot.dan.post_call(checking_in)
      else => depot.admin.post_call(renaming)
    }))

    (has_left, is_renamed) = (replies[1].status() == 200, replies[2].status() == 200)
    expect replies[0].status() == 200
    expect replies.all(it => it.status() == 200 or it.text_at("code") == "changed_elsewhere")
    expect hours_on(depot, [driven])[2] == if has_left { "06:00–11:15" } else { "06:00–10:00" }
    expect depot.shown_run(driven).check_ins == if has_left { 3 } else { 2 }
    expect hours_on(depot, [renamed])[2] == "06:00–10:00"
    expect (depot.shown_run(renamed).truck == "Truck 8") == is_renamed
  })
}

test "whatever fails, a store's hours and its stops are saved together or not at all" {
  set_time_limit(2m)
  play(() => {
    depot = Depot()
    ids = [depot.plan_run(), depot.plan_run()]
    setting = receiving(depot.kim, "06:00", "10:00")
    reply = simulate(() => depot.kim.post_call(setting))
    usual = saved_store(depot, depot.kingsway).hours.text()
    expect ids.all(id => hours_on(depot, [copy id])[2] == usual)
    if reply.end is :status(200) { expect usual == "06:00–10:00" }
  })
}
