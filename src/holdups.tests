// A driver's reports of hold-ups. src/two_trips.tests describes the runs A and B, and
// src/follower_cab.tests has what's different for a follower.
import test_tabs { css }
import time
import server/scenarios { kill, start, wait }
import ../share/hours { between, clock }
import ../share/plan { Plan }
import ./cab { Holdup }
import ./depot { Depot, expected_times, hired, leaving, monday, shown_departure, wait_until }
import ./main { play }
import ./people { id_of }
import ./two_trips { TwoTrips }

with scenarios, test_tabs

// ## What a report counts from

test "a hold-up at the depot counts from its report, and doesn't creep or end with a restart" {
  play(() => {
    depot = Depot()
    id = depot.plan_run()
    wait_until("09:40")
    depot.dan.send(Server.cab.report_holdup(id, 0, 30))
    for now in ["09:41", "09:55", "10:10"] {
      wait_until(now)
      run = depot.shown_run(id)
      expect expected_times(run) == ["10:10", "10:40", "11:20", "12:00"]
      expect (run.stops[2].missed_by, run.overdue) == (45, 0)
      kill()
      start([])
    }
  })
}

test "a hold-up that's reported before the truck is due out counts from the planned departure" {
  play(() => {
    depot = Depot()
    id = depot.plan_run()
    depot.replan(id, plan => { plan.departs = clock("10:00") })
    depot.dan.send(Server.cab.report_holdup(id, 0, 30))
    expect depot.shown_run(id).departs.clock == "10:30"
  })
}

test "a driver reports the same hold-up at the depot twice, and then clears it" {
  play(() => {
    depot = Depot()
    _ = depot.plan_run()
    wait_until("09:40")
    tab = depot.dan.open_tab("/cab")
    expect tab.is_visible("The minutes count from when you report them.")
      and not tab.is_visible("Clear it")
    tab.type("Held up at the depot?", "30 min from now")
    tab.click("Report the hold-up")
    for now in ["09:41", "09:55"] {
      wait_until(now)
      expect tab.texts(css(".when")) == ["10:10", "10:40", "11:20", "12:00"]
      expect tab.is_visible("Expected out at 10:10") and tab.is_visible("Misses by 45 min")
      expect not tab.screen().contains("overdue")
    }

    tab.type("Held up at the depot?", "30 min from now")
    tab.click("Report the hold-up")
    expect tab.is_visible("Expected out at 10:25") and tab.is_visible("Misses by 60 min")

    tab.click("Clear it")
    expect tab.is_visible("Expected out at 09:55") and tab.is_visible("Misses by 30 min")
    expect tab.is_visible("Check-in 55 min overdue") and not tab.is_visible("Clear it")
  })
}

test "a driver who isn't yet due out is told that a hold-up counts from the plan" {
  play(() => {
    depot = Depot()
    depot.replan(depot.plan_run(), plan => { plan.departs = clock("10:00") })
    tab = depot.dan.open_tab("/cab")
    expect tab.is_visible("The minutes count from your planned departure.")
    tab.type("Held up at the depot?", "30 min after 10:00")
    tab.click("Report the hold-up")
    expect tab.is_visible("Expected out at 10:30")

    // Pressing again with nothing chosen leaves the report alone.
    tab.click("Report the hold-up")
    expect tab.is_visible("Expected out at 10:30")

    wait_until("10:05")
    tab.type("Held up at the depot?", "10 min from now")
    tab.click("Report the hold-up")
    expect tab.is_visible("Expected out at 10:15")
  })
}

test "a hold-up that's reported at a dock counts as one on the road" {
  play(() => {
    TwoTrips { depot, a, b, .. } = TwoTrips()
    depot.drive(a, ["09:00", "09:50", "10:45"])
    wait_until("11:25")
    tab = depot.dan.open_tab("/cab")
    tab.type("Held up on the road?", "By 30 min")
    expect tab.is_visible("Kingsway, 11:40") and tab.is_visible("Misses by 25 min")
    expect tab.texts(css(".verdict")) == ["At risk", "On track"]
    expect depot.shown_run(b).departs.clock == "12:40"
  })
}

test "a hold-up that the network repeats in the next minute isn't counted from then" {
  play(() => {
    depot = Depot()
    id = depot.plan_run()
    wait_until("09:40")
    tab = depot.dan.open_tab("/cab")
    tab.type("Held up at the depot?", "30 min from now")
    wait(50s)
    tab.set_network(:repeat(20s), only: "report_holdup")
    tab.click("Report the hold-up")
    wait(45s)
    expect depot.shown_run(id).departs.clock == "10:10"
  })
}

// ## How long it can be

test "the limit of twelve hours is on each report, however late the truck already is" {
  expect Holdup.of(721) is none
  play(() => {
    depot = Depot()
    id = depot.plan_run()
    for (now, expected) in [("09:40", "21:40"), ("11:00", "23:00")] {
      wait_until(now)
      depot.dan.send(Server.cab.report_holdup(id, 0, 720))
      expect depot.shown_run(id).departs.clock == expected
    }
  })
}

test "a breakdown of six hours puts a run at risk, and one at the depot can last twelve" {
  play(() => {
    trips = TwoTrips()
    (depot, eve) = (trips.depot, hired(trips.depot.admin, "Eve", :driver))
    plan = depot.one_stop_plan(trips.harbor, between("06:00", "15:00"), driving: 20, unloading: 15)
    id = depot.create(Plan { ..plan, driver_id: id_of(depot.admin, "Eve") })

    road = eve.open_tab("/cab")
    road.click("I'm leaving the depot")
    road.click("Check in")
    road.type("Held up on the road?", "By 6 h")
    expect road.texts(css(".figure, .outcome")) == ["Harbor, 15:20", "Misses by 20 min"]
    expect depot.shown_run(id).verdict is :at_risk

    yard = depot.dan.open_tab("/cab")
    yard.type("Held up at the depot?", "12 h from now")
    yard.click("Report the hold-up")
    expect yard.is_visible("Expected out at 21:00")
    expect depot.shown_run(trips.a).departs.clock == "21:00"
  })
}

test "a driver's list shows a hold-up that isn't one of its usual choices" {
  play(() => {
    TwoTrips { depot, a, .. } = TwoTrips()
    depot.drive(a, ["09:00"])
    depot.dan.send(Server.cab.report_holdup(a, 1, 37))
    tab = depot.dan.open_tab("/cab")
    expect tab.value("Held up on the road?") == "37"
    expect tab.texts(css("option"))[6..9] == ["By 30 min", "By 37 min", "By 40 min"]
    expect tab.texts(css(".when"))[1..4] == ["10:07", "10:47", "11:27"]
  })
}

// ## When the plan changes

test "a hold-up at the depot isn't counted again when the plan is moved to allow for it" {
  (day, departs, expected) =
    each((1, "09:30", "09:30"), (1, "09:10", "09:30"), (1, "08:45", "09:30"), (2, "09:00", "09:00"))
  play(() => {
    depot = Depot()
    id = depot.plan_run()
    depot.dan.send(Server.cab.report_holdup(id, 0, 30))
    depot.replan(id, plan => {
      plan.day.day = day
      plan.departs = clock(departs)
    })

    expect depot.dan.send(Server.cab.my_runs()).runs[0].run.departs.clock == expected
  })
}

test "a hold-up that's reported late keeps its end when the departure or the driver changes" {
  play(() => {
    depot = Depot()
    (id, _) = (depot.plan_run(), hired(depot.admin, "Eve", :driver))
    wait_until("09:40")
    depot.dan.send(Server.cab.report_holdup(id, 0, 30))
    depot.replan(id, plan => { plan.departs = clock("10:00") })
    expect depot.shown_run(id).departs.clock == "10:10"
    depot.replan(id, plan => { plan.driver_id = id_of(depot.admin, "Eve") })
    expect depot.shown_run(id).departs.clock == "10:10"
    depot.replan(id, plan => { plan.departs = clock("10:20") })
    run = depot.shown_run(id)
    expect (run.departs.clock, run.holdup) == ("10:20", 0)
  })
}

test "a driver replaces and clears a report after the departure has moved to over two hours away" {
  play(() => {
    trips = TwoTrips()
    (depot, a) = (trips.depot, trips.a)
    depot.call_off(trips.b)
    tab = depot.dan.open_tab("/cab")
    tab.type("Held up at the depot?", "4 h from now")
    tab.click("Report the hold-up")
    depot.replan(a, it => { it.departs = clock("12:00") })
    wait_until("09:20")
    expect tab.is_visible("Expected out at 13:00") and not tab.is_visible("I'm leaving the depot")
    expect depot.dan.send(leaving(shown_departure(depot.dan, a))) fails e
      and e.message.contains("two hours")

    tab.type("Held up at the depot?", "30 min after 12:00")
    tab.click("Report the hold-up")
    expect tab.is_visible("Expected out at 12:30")
    tab.click("Clear it")
    run = depot.shown_run(a)
    expect (run.departs.clock, run.stops[0].missed_by) == ("12:00", 30)

    wait_until("09:59")
    expect not tab.is_visible("Report the hold-up")
    expect depot.dan.send(Server.cab.report_holdup(a, 0, 30)) fails e
      and e.message == "That run isn't due out for over two hours."
    wait_until("10:00")
    depot.dan.send(Server.cab.report_holdup(a, 0, 30))
  })
}

// A new report counts from the planned departure, so the two of them can put a run off for ever.
test "a driver can clear a report however far off the departure is" {
  play(() => {
    depot = Depot()
    id = depot.plan_run()
    for step in 1..=24 {
      depot.dan.send(Server.cab.report_holdup(id, 0, 720))
      departs = monday.at(clock("09:00")) + 11h * step
      depot.replan(id, it => {
        it.day = time.date(departs)
        it.departs = time.time_of_day(departs)
      })

      expect depot.dan.send(Server.cab.my_runs()).runs.map(it => it.run.holdup) == [60]
    }

    tab = depot.dan.open_tab("/cab")
    expect tab.texts(css(".progress")) == ["Mar 12 · Due out at 09:00, 60 min behind"]
    tab.click("Clear it")
    expect depot.shown_run(id).holdup == 0 and tab.is_visible("Nothing to drive")
  })
}
