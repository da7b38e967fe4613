// A driver's check-ins. src/two_trips.tests describes run A, and src/follower_cab.tests has what's
// different for a follower.
import tasks
import test_tabs { BrowserTab, css }
import server/scenarios { becomes_true, wait }
import ../share/hours { between, clock }
import ./cab
import ./depot { Depot, kims_terms, leaving, offer, set_own_hours, todays_runs, wait_until }
import ./main { play }
import ./offers
import ./two_trips { TwoTrips }

with scenarios, test_tabs

// ## When one is saved

test "a check-in can't be hours early, out of order, or after the end" {
  play(() => {
    depot = Depot()
    id = depot.plan_run()
    depot.replan(id, plan => { plan.departs = clock("11:00") })
    expect depot.dan.send(leaving(depot.usual_departure(id, 0), minutes_ago: 1)) fails e
      and e.message.contains("two hours before")
    depot.dan.send(leaving(depot.usual_departure(id, 0)))
    expect depot.dan.send(leaving(depot.usual_departure(id, 1), minutes_ago: 1)) fails e
      and e.message == "That's earlier than your last check-in."
    for check_ins in 1..=3 {
      depot.dan.send(leaving(depot.usual_departure(id, check_ins)))
    }

    expect depot.dan.send(leaving(depot.usual_departure(id, 4))) fails e
      and e.message == "That run has finished."
  })
}

test "the same check-in from three devices at once counts once" {
  play(() => {
    depot = Depot()
    id = depot.plan_run()
    replies = simulate(
      only: [],
      () => tasks.map_index(3, _ => depot.dan.post_call(leaving(depot.usual_departure(id, 0)))),
    )
    expect replies.count(reply => reply.status() == 200) == 1
    expect depot.dan.send(Server.cab.report_holdup(id, 0, 10)) fails e
      and e.message.contains("already counted")
  })
}

test "a check-in is saved once, even if the server crashes or its disk fails" {
  play(() => {
    depot = Depot()
    (id, same_call) = (depot.plan_run(), depot.dan.with_header("idempotency-key", "leaving"))
    _ = simulate(() => same_call.post_call(leaving(depot.usual_departure(id, 0))))
    same_call.send(leaving(depot.usual_departure(id, 0)))
    expect todays_runs(depot)[0].check_ins == 1
  })
}

test "a check-in counts once, whatever the network does" {
  play(() => {
    depot = Depot()
    _ = depot.plan_run()
    tab = depot.dan.open_tab("/cab")
    tab.click("I'm leaving the depot")
    tab.set_network(each(:lost_request(1), :lost_reply(1), :repeat(5s)), only: "check_in")
    tab.click("Check in")
    wait(45s)
    expect tab.is_visible("I'm leaving Mill Lane")
  })
}

// ## What stops one, so that the driver can look again

// Dan is about to check in from Quayside, with Kingsway next.
fn leaving_quayside(trips: TwoTrips) -> BrowserTab {
  trips.depot.drive(trips.a, ["09:00", "09:50"])
  wait_until("10:45")
  tab = trips.depot.dan.open_tab("/cab")
  tab.click("I'm leaving Quayside")
  tab
}

type Change = new_hours | shorter_stop | longer_drive

test "a check-in is refused once if the next stop has changed, whether or not the phone has heard" {
  (change, was_offline) =
    (each(Change.new_hours, Change.shorter_stop, Change.longer_drive), each(false, true))
  play(() => {
    trips = TwoTrips()
    (depot, tab) = (trips.depot, leaving_quayside(trips))
    if was_offline { tab.set_network(:offline) }
    match change {
      :new_hours => set_own_hours(depot.kim, "06:00", "10:50")
      :shorter_stop =>
        depot.replan(trips.a, it => { it.stops[2].hours = between("06:00", "10:50") })
      :longer_drive => depot.replan(trips.a, it => { it.stops[2].driving = 35 })
    }

    wait(3s)
    tab.set_network(:ok)
    tab.click("Check in")
    expect depot.shown_run(trips.a).check_ins == 2 and tab.has_text(css("dialog"), "changed")
    expect tab.texts(css(".next, .next-hours"))
      == if change is :longer_drive {
        ["Next is Kingsway, 35 min away.", "Kingsway is open 06:00–11:15."]
      } else {
        ["Next is Kingsway, 25 min away.", "Kingsway is open 06:00–10:50."]
      }

    tab.click("Check in")
    expect depot.shown_run(trips.a).check_ins == 3
  })
}

test "a driver is stopped once if the next store withdraws while they're checking in" {
  play(() => {
    depot = Depot()
    id = depot.plan_run()
    depot.kim.send(offer(kims_terms(depot, id), "11:30"))
    depot.drive(id, ["09:00", "09:00"])
    tab = depot.dan.open_tab("/cab")
    tab.click("I'm leaving Quayside")
    expect tab.has_text(
      css(".next"),
      "Kim has offered until 11:30, and your check-in makes that final.",
    )

    depot.kim.send(Server.offers.withdraw(kims_terms(depot, id, "11:30")))
    wait(3s)
    tab.click("Check in")
    expect tab.has_text(css("dialog"), "This run has just changed. Look at it again")
      and tab.is_visible("Next is Kingsway, 25 min away.")
    tab.click("Check in")
    expect tab.is_visible("I'm leaving Kingsway")
  })
}

test "a check-in's dialog shows the next stop's hours, and none after the last" {
  play(() => {
    tab = leaving_quayside(TwoTrips())
    expect tab.texts(css(".next, .next-hours"))
      == ["Next is Kingsway, 25 min away.", "Kingsway is open 06:00–11:15."]
    tab.click("Check in")
    tab.click("I'm leaving Kingsway")
    expect tab.texts(css(".next, .next-hours")) == ["This is your last stop."]
  })
}

test "a change to a later stop or to the truck's name doesn't stop a check-in" {
  play(() => {
    trips = TwoTrips()
    (depot, tab) = (trips.depot, trips.depot.dan.open_tab("/cab"))
    tab.click("I'm leaving the depot")
    set_own_hours(depot.kim, "06:00", "10:50")
    depot.replan(trips.a, it => { it.truck = "Truck 8" })
    wait(3s)
    expect tab.is_visible("Truck 8")
    tab.click("Check in")
    expect depot.shown_run(trips.a).check_ins == 1
  })
}

test "a next stop that's changed and then changed back doesn't stop a check-in" {
  play(() => {
    trips = TwoTrips()
    tab = leaving_quayside(trips)
    for closes in ["10:50", "11:15"] {
      set_own_hours(trips.depot.kim, "06:00", closes)
      expect becomes_true(5s, () => tab.is_visible("Kingsway is open 06:00–{closes}."))
    }

    tab.click("Check in")
    expect trips.depot.shown_run(trips.a).check_ins == 3
  })
}

test "a check-in is refused once if only the next stop's unloading or opening has changed" {
  moves_day = each(false, true)
  play(() => {
    trips = TwoTrips()
    depot = trips.depot
    depot.call_off(trips.b)
    depot.replan(trips.a, it => { it.departs = clock("23:00") })
    wait_until("21:30")
    tab = depot.dan.open_tab("/cab")
    tab.click("I'm leaving the depot")

    // Leaving at 19:00 brings Mill Lane nearer to Monday's opening than to Tuesday's.
    depot.replan(trips.a, it => {
      if moves_day { it.departs = clock("19:00") } else { it.stops[0].unloading = 21 }
    })

    for check_ins in 0..=1 {
      wait(3s)
      tab.click("Check in")
      expect depot.shown_run(trips.a).check_ins == check_ins
    }
  })
}

test "new hours that reach the phone with the answer to a hold-up still stop a check-in once" {
  play(() => {
    trips = TwoTrips()
    trips.depot.drive(trips.a, ["09:00", "09:50"])
    wait_until("10:45")
    tab = trips.depot.dan.open_tab("/cab")
    tab.set_network(:lost_reply(3), only: "report_holdup")
    tab.type("Held up on the road?", "By 5 min")
    tab.click("I'm leaving Quayside")
    expect tab.is_visible("Kingsway is open 06:00–11:15.")
    set_own_hours(trips.depot.kim, "06:00", "10:50")
    wait(20s)
    for check_ins in 2..=3 {
      tab.click("Check in")
      expect trips.depot.shown_run(trips.a).check_ins == check_ins
    }
  })
}

type Arrival = as_it_happens | with_a_holdup | after_a_late_holdup | after_an_outage

test "a change stops a check-in just once, however and whenever the phone hears of it" {
  set_time_limit(5m)
  (arrival, is_dialog_open, pause) = (
    each(
      Arrival.as_it_happens, Arrival.with_a_holdup, Arrival.after_a_late_holdup,
      Arrival.after_an_outage,
    ),
    each(true, false),
    each(0s, 20s, 11m),
  )
  play(() => {
    trips = TwoTrips()
    tab = leaving_quayside(trips)
    tab.click("Cancel")
    match arrival {
      :as_it_happens | :after_an_outage => {}
      :with_a_holdup => tab.set_network(:lost_reply(3), only: "report_holdup")
      :after_a_late_holdup => tab.set_network(:lost_request(3), only: "report_holdup")
    }

    tab.type("Held up on the road?", "By 5 min")
    if arrival is :after_an_outage { tab.set_network(:offline) }
    if is_dialog_open { tab.click("I'm leaving Quayside") }
    set_own_hours(trips.depot.kim, "06:00", "10:50")
    wait(pause)
    if not is_dialog_open { tab.click("I'm leaving Quayside") }
    for check_ins in 2..=3 {
      tab.click("Check in")
      if arrival is :after_an_outage { tab.set_network(:ok) }
      wait(20s)
      expect trips.depot.shown_run(trips.a).check_ins == check_ins
      expect check_ins == 3 or tab.is_visible("Kingsway is open 06:00–10:50.")
    }
  })
}

test "a second change, after the driver was told of the first, stops the check-in again" {
  play(() => {
    trips = TwoTrips()
    tab = leaving_quayside(trips)
    for closes in ["11:00", "10:50"] {
      set_own_hours(trips.depot.kim, "06:00", closes)
      wait(3s)
      tab.click("Check in")
      expect trips.depot.shown_run(trips.a).check_ins == 2
    }

    tab.click("Check in")
    expect trips.depot.shown_run(trips.a).check_ins == 3
  })
}
