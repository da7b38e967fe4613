// What a driver can report from their screen. src/two_trips.tests describes the runs A and B.
import test_tabs { BrowserTab, css }
import time
import server/scenarios
import ../share/hours { between, clock }
import ../share/plan { Plan }
import ./cab { Holdup, MinutesAgo }
import ./depot { Depot, hired, leaving, monday, shown_departure, wait_until }
import ./main { play }
import ./people { id_of }
import ./two_trips { TwoTrips }

with scenarios, test_tabs

test "a breakdown of six hours puts a run at risk, and one at the depot can last twelve" {
  play(() => {
    trips = TwoTrips()
    (depot, eve) = (trips.depot, hired(trips.depot.admin, "Eve", :driver))
    plan = depot.one_stop_plan(trips.harbor, between("06:00", "15:00"), driving: 20, unloading: 15)
    id = depot.create(Plan { ..plan, driver_id: id_of(depot.admin, "Eve") })

    road = eve.open_tab("/cab")
    road.click("I'm leaving the depot")
    road.click("Check in")
    road.type("Held up on the road?", "By 6 h")
    expect road.texts(css(".figure, .outcome")) == ["Harbor, 15:20", "Misses by 20 min"]
    expect depot.shown_run(id).verdict is :at_risk

    yard = depot.dan.open_tab("/cab")
    yard.type("Held up at the depot?", "12 h from now")
    yard.click("Report the hold-up")
    expect yard.is_visible("Expected out at 21:00")
    expect depot.shown_run(trips.a).departs.clock == "21:00"
  })
}

// Tries each choice in a list, and returns how many minutes each stands for.
fn minutes_offered(tab: BrowserTab, label: Str, options: Str) -> List<Int> {
  tab.texts(css(options)).filter_map(choice => {
    tab.type(label, choice)
    tab.value(label).to_int()
  })
}

test "a driver's lists go as far as the server allows, and a hold-up's never skips an hour" {
  play(() => {
    depot = Depot()
    _ = depot.plan_run()
    tab = depot.dan.open_tab("/cab")
    at_depot = minutes_offered(tab, "Held up at the depot?", "option")
    tab.click("I'm leaving the depot")
    ago = minutes_offered(tab, "When did you leave?", "dialog option").max() else 0
    expect MinutesAgo.of(ago) is not none and MinutesAgo.of(ago + 1) is none

    tab.type("When did you leave?", "Just now")
    tab.click("Check in")
    for offered in [at_depot, minutes_offered(tab, "Held up on the road?", "option")] {
      longest = offered.max() else 0
      expect Holdup.of(longest) is not none and Holdup.of(longest + 1) is none
      for hours in 1..=longest / 60 { expect offered.has(hours * 60) }
    }
  })
}

test "a driver replaces and clears a report after the departure has moved to over two hours away" {
  play(() => {
    trips = TwoTrips()
    (depot, a) = (trips.depot, trips.a)
    depot.call_off(trips.b)
    tab = depot.dan.open_tab("/cab")
    tab.type("Held up at the depot?", "4 h from now")
    tab.click("Report the hold-up")
    depot.replan(a, it => { it.departs = clock("12:00") })
    wait_until("09:20")
    expect tab.is_visible("Expected out at 13:00") and not tab.is_visible("I'm leaving the depot")
    expect depot.dan.send(leaving(shown_departure(depot.dan, a))) fails e
      and e.message.contains("two hours")

    tab.type("Held up at the depot?", "30 min after 12:00")
    tab.click("Report the hold-up")
    expect tab.is_visible("Expected out at 12:30")
    tab.click("Clear it")
    run = depot.shown_run(a)
    expect (run.departs.clock, run.stops[0].missed_by) == ("12:00", 30)

    wait_until("09:59")
    expect not tab.is_visible("Report the hold-up")
    expect depot.dan.send(Server.cab.report_holdup(a, 0, 30)) fails e
      and e.message == "That run isn't due out for over two hours."
    wait_until("10:00")
    depot.dan.send(Server.cab.report_holdup(a, 0, 30))
  })
}

// A new report counts from the planned departure, so the two of them can put a run off for ever.
test "a driver can clear a report however far off the departure is" {
  play(() => {
    depot = Depot()
    id = depot.plan_run()
    for step in 1..=24 {
      depot.dan.send(Server.cab.report_holdup(id, 0, 720))
      departs = monday.at(clock("09:00")) + 11h * step
      depot.replan(id, it => {
        it.day = time.date(departs)
        it.departs = time.time_of_day(departs)
      })

      expect depot.dan.send(Server.cab.my_runs()).runs.map(it => it.run.holdup) == [60]
    }

    tab = depot.dan.open_tab("/cab")
    expect tab.texts(css(".progress")) == ["Mar 12 · Due out at 09:00, 60 min behind"]
    tab.click("Clear it")
    expect depot.shown_run(id).holdup == 0 and tab.is_visible("Nothing to drive")
  })
}
