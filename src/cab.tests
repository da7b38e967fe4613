import calls { ExportCall }
import tasks
import test_tabs { css }
import server/scenarios { anonymous, kill, start, wait }
import ../share/hours { clock }
import ./depot {
  Depot, expected_times, give_job, hired, kims_terms, leaving, offer, shown_departure, wait_until,
}
import ./jobs { JobChoice }
import ./main { play }
import ./offers
import ./people { id_of }

with scenarios

test "only a run's own driver can check in or report a hold-up" {
  play(() => {
    depot = Depot()
    (id, eve) = (depot.plan_run(), hired(depot.admin, "Eve", :driver))
    for call in [leaving(depot.usual_departure(id, 0)), Server.cab.report_holdup(id, 0, 10)] {
      expect anonymous().send(call) fails e and e.kind is :signed_out
      expect eve.send(call) fails e and e.kind is :not_found
      expect depot.kim.send(call) fails e and e.kind is :not_found
      expect depot.admin.send(call) fails e and e.message == "Only a run's own driver can do that."
    }
  })
}

test "a driver can't check in once the run or their job has been taken from them" {
  play(() => {
    depot = Depot()
    (id, eve) = (depot.plan_run(), hired(depot.admin, "Eve", :driver))
    depot.replan(id, plan => { plan.driver_id = id_of(depot.admin, "Eve") })
    expect depot.dan.send(leaving(depot.usual_departure(id, 0))) fails e and e.kind is :not_found
    eve.send(leaving(depot.usual_departure(id, 0)))
    give_job(depot.admin, "Eve", JobChoice { kind: :unassigned })
    expect eve.send(leaving(depot.usual_departure(id, 1))) fails e and e.kind is :not_found
  })
}

test "the same check-in from three devices at once counts once" {
  play(() => {
    depot = Depot()
    id = depot.plan_run()
    replies = simulate(
      only: [],
      () => tasks.map_index(3, _ => depot.dan.post_call(leaving(depot.usual_departure(id, 0)))),
    )
    expect replies.count(reply => reply.status() == 200) == 1
    expect depot.dan.send(Server.cab.report_holdup(id, 0, 10)) fails e
      and e.message.contains("already counted")
  })
}

test "a check-in can't be hours early, out of order, or after the end" {
  play(() => {
    depot = Depot()
    id = depot.plan_run()
    depot.replan(id, plan => { plan.departs = clock("11:00") })
    expect depot.dan.send(leaving(depot.usual_departure(id, 0), minutes_ago: 1)) fails e
      and e.message.contains("two hours before")
    depot.dan.send(leaving(depot.usual_departure(id, 0)))
    expect depot.dan.send(leaving(depot.usual_departure(id, 1), minutes_ago: 1)) fails e
      and e.message == "That's earlier than your last check-in."
    for check_ins in 1..=3 {
      depot.dan.send(leaving(depot.usual_departure(id, check_ins)))
    }

    expect depot.dan.send(leaving(depot.usual_departure(id, 4))) fails e
      and e.message == "That run has finished."
  })
}

test "once the driver has set out, only the stops that they haven't left for can change" {
  play(() => {
    depot = Depot()
    id = depot.plan_run()
    depot.dan.send(leaving(depot.usual_departure(id, 0)))
    expect depot.replan(id, plan => plan.stops.reverse()) fails e
      and e.message.contains("has set out")
    expect depot.replan(id, plan => { plan.departs = clock("09:30") }) fails e
      and e.message.contains("has set out")

    depot.replan(id, plan => plan.stops.swap(1, 2))
    expect depot.dan.send(leaving(depot.usual_departure(id, 1))) fails e
      and e.message.contains("has just changed")
  })
}

test "a hold-up at the depot isn't counted again when the plan is moved to allow for it" {
  (day, departs, expected) =
    each((1, "09:30", "09:30"), (1, "09:10", "09:30"), (1, "08:45", "09:30"), (2, "09:00", "09:00"))
  play(() => {
    depot = Depot()
    id = depot.plan_run()
    depot.dan.send(Server.cab.report_holdup(id, 0, 30))
    depot.replan(id, plan => {
      plan.day.day = day
      plan.departs = clock(departs)
    })

    expect depot.dan.send(Server.cab.my_runs()).runs[0].run.departs.clock == expected
  })
}

test "a hold-up at the depot counts from its report, and doesn't creep or end with a restart" {
  play(() => {
    depot = Depot()
    id = depot.plan_run()
    wait_until("09:40")
    depot.dan.send(Server.cab.report_holdup(id, 0, 30))
    for now in ["09:41", "09:55", "10:10"] {
      wait_until(now)
      run = depot.shown_run(id)
      expect expected_times(run) == ["10:10", "10:40", "11:20", "12:00"]
      expect (run.stops[2].missed_by, run.overdue) == (45, 0)
      kill()
      start([])
    }
  })
}

test "a hold-up that's reported before the truck is due out counts from the planned departure" {
  play(() => {
    depot = Depot()
    id = depot.plan_run()
    depot.replan(id, plan => { plan.departs = clock("10:00") })
    depot.dan.send(Server.cab.report_holdup(id, 0, 30))
    expect depot.shown_run(id).departs.clock == "10:30"
  })
}

test "a hold-up that's reported late keeps its end when the departure or the driver changes" {
  play(() => {
    depot = Depot()
    (id, _) = (depot.plan_run(), hired(depot.admin, "Eve", :driver))
    wait_until("09:40")
    depot.dan.send(Server.cab.report_holdup(id, 0, 30))
    depot.replan(id, plan => { plan.departs = clock("10:00") })
    expect depot.shown_run(id).departs.clock == "10:10"
    depot.replan(id, plan => { plan.driver_id = id_of(depot.admin, "Eve") })
    expect depot.shown_run(id).departs.clock == "10:10"
    depot.replan(id, plan => { plan.departs = clock("10:20") })
    run = depot.shown_run(id)
    expect (run.departs.clock, run.holdup) == ("10:20", 0)
  })
}

test "the limit of twelve hours is on each report, however late the truck already is" {
  expect Holdup.of(721) is none
  play(() => {
    depot = Depot()
    id = depot.plan_run()
    for (now, expected) in [("09:40", "21:40"), ("11:00", "23:00")] {
      wait_until(now)
      depot.dan.send(Server.cab.report_holdup(id, 0, 720))
      expect depot.shown_run(id).departs.clock == expected
    }
  })
}

// ## Through the page

test "a driver takes a run from the depot to its last stop" with test_tabs {
  play(() => {
    depot = Depot()
    _ = depot.plan_run()
    wait(25m)
    tab = depot.dan.open_tab("/")
    tab.click("I'm leaving the depot")
    tab.type("When did you leave?", "10 min ago")
    tab.click("Check in")
    expect tab.texts(css(".figure, .when"))
      == ["Mill Lane, 09:45", "Left 09:15", "09:45", "10:25", "11:10"]

    tab.type("Held up on the road?", "By 20 min")
    expect tab.texts(css(".when")) == ["Left 09:15", "10:05", "10:45", "11:25"]
    expect tab.is_visible("Kingsway could save this run")

    // A check-in takes the place of the hold-up.
    tab.click("I'm leaving Mill Lane")
    tab.click("I couldn't deliver here")
    tab.click("Check in")
    expect tab.texts(css(".when")) == ["Left 09:15", "Left 09:25", "09:45", "11:10"]

    for place in ["Quayside", "Kingsway"] {
      tab.click("I'm leaving {place}")
      tab.click("Check in")
    }

    expect tab.texts(css(".progress, .verdict, .outcome"))
      == ["Mar 1 · 2 of 3 delivered", "Finished", "Not delivered", "Delivered", "Delivered"]
  })
}

test "a driver reports the same hold-up at the depot twice, and then clears it" with test_tabs {
  play(() => {
    depot = Depot()
    _ = depot.plan_run()
    wait_until("09:40")
    tab = depot.dan.open_tab("/cab")
    expect tab.is_visible("The minutes count from when you report them.")
      and not tab.is_visible("Clear it")
    tab.type("Held up at the depot?", "30 min from now")
    tab.click("Report the hold-up")
    for now in ["09:41", "09:55"] {
      wait_until(now)
      expect tab.texts(css(".when")) == ["10:10", "10:40", "11:20", "12:00"]
      expect tab.is_visible("Expected out at 10:10") and tab.is_visible("Misses by 45 min")
      expect not tab.screen().contains("overdue")
    }

    tab.type("Held up at the depot?", "30 min from now")
    tab.click("Report the hold-up")
    expect tab.is_visible("Expected out at 10:25") and tab.is_visible("Misses by 60 min")

    tab.click("Clear it")
    expect tab.is_visible("Expected out at 09:55") and tab.is_visible("Misses by 30 min")
    expect tab.is_visible("Check-in 55 min overdue") and not tab.is_visible("Clear it")
  })
}

test "a driver who isn't yet due out is told that a hold-up counts from the plan" with test_tabs {
  play(() => {
    depot = Depot()
    depot.replan(depot.plan_run(), plan => { plan.departs = clock("10:00") })
    tab = depot.dan.open_tab("/cab")
    expect tab.is_visible("The minutes count from your planned departure.")
    tab.type("Held up at the depot?", "30 min after 10:00")
    tab.click("Report the hold-up")
    expect tab.is_visible("Expected out at 10:30")

    // Pressing again with nothing chosen leaves the report alone.
    tab.click("Report the hold-up")
    expect tab.is_visible("Expected out at 10:30")

    wait_until("10:05")
    tab.type("Held up at the depot?", "10 min from now")
    tab.click("Report the hold-up")
    expect tab.is_visible("Expected out at 10:15")
  })
}

test "a hold-up that the network repeats in the next minute isn't counted from then"
    with test_tabs {
  play(() => {
    depot = Depot()
    id = depot.plan_run()
    wait_until("09:40")
    tab = depot.dan.open_tab("/cab")
    tab.type("Held up at the depot?", "30 min from now")
    wait(50s)
    tab.set_network(:repeat(20s), only: "report_holdup")
    tab.click("Report the hold-up")
    wait(45s)
    expect depot.shown_run(id).departs.clock == "10:10"
  })
}

test "a check-in counts once, whatever the network does" with test_tabs {
  play(() => {
    depot = Depot()
    _ = depot.plan_run()
    tab = depot.dan.open_tab("/cab")
    tab.click("I'm leaving the depot")
    tab.set_network(each(:lost_request(1), :lost_reply(1), :repeat(5s)), only: "check_in")
    tab.click("Check in")
    wait(45s)
    expect tab.is_visible("I'm leaving Mill Lane")
  })
}

test "a driver is stopped once if the next store withdraws while they're checking in"
    with test_tabs {
  play(() => {
    depot = Depot()
    id = depot.plan_run()
    depot.kim.send(offer(kims_terms(depot, id), "11:30"))
    depot.drive(id, ["09:00", "09:00"])
    tab = depot.dan.open_tab("/cab")
    tab.click("I'm leaving Quayside")
    expect tab.has_text(
      css(".next"),
      "Kim has offered until 11:30, and your check-in makes that final.",
    )

    depot.kim.send(Server.offers.withdraw(kims_terms(depot, id, "11:30")))
    wait(3s)
    tab.click("Check in")
    expect tab.has_text(css("dialog"), "This run has just changed. Look at it again")
      and tab.is_visible("Next is Kingsway, 25 min away.")
    tab.click("Check in")
    expect tab.is_visible("I'm leaving Kingsway")
  })
}

test "a driver sees only their own runs, and can't start tomorrow's" with test_tabs {
  play(() => {
    depot = Depot()
    id = depot.plan_run()
    depot.replan(id, plan => { plan.day.day = 2 })
    for call in [leaving(shown_departure(depot.dan, id)), Server.cab.report_holdup(id, 0, 10)] {
      expect depot.dan.send(call) fails e and e.message.contains("two hours")
    }

    tab = depot.dan.open_tab("/cab")
    expect tab.is_visible("Truck 7") and not tab.is_visible("I'm leaving the depot")
    expect hired(depot.admin, "Eve", :driver).open_tab("/cab").is_visible("Nothing to drive")
  })
}

test "the run that's under way comes first, even if another is due out sooner" with test_tabs {
  play(() => {
    depot = Depot()
    (_, later) = (depot.plan_run(), depot.plan_run())
    depot.replan(later, plan => { plan.departs = clock("09:10") })
    depot.dan.send(leaving(depot.usual_departure(later, 0)))
    expect depot.dan.open_tab("/cab").texts(css(".progress"))
      == ["Mar 1 · Left for Mill Lane, 10 min ahead", "Mar 1 · Due out at 09:00, on schedule"]
  })
}
