import test_tabs { css }
import server/scenarios { becomes_true, kill, start, wait }
import ../share/hours { clock }
import ./cab
import ./depot {
  Depot, at, give_job, kims_terms, leaving, monday, offer, shown_departure, todays_runs, tuesday,
}
import ./jobs { JobChoice }
import ./main { play }
import ./offers
import ./two_trips { TwoTrips }

with scenarios

test "check-ins and offers outlast a restart" {
  play(() => {
    depot = Depot()
    id = depot.plan_run()
    depot.drive(id, ["09:35"])
    depot.kim.send(offer(kims_terms(depot, id), "11:25"))
    kill()
    start([])
    [run] = todays_runs(depot) else panic("there's one run")
    expect run.verdict is :saved
      and run.stops.map(it => it.arrives.clock) == ["10:05", "10:45", "11:25"]
  })
}

test "an unfinished run stays on the next day's board until it's called off" {
  play(() => {
    depot = Depot()
    id = depot.plan_run()
    wait(24h)
    expect todays_runs(depot).map(it => it.verdict) == [:at_risk]
    depot.call_off(id)
    expect todays_runs(depot).is_empty()
    expect depot.admin.send(Server.board.one_run(id)).hour_marks.map(it => it.clock)
      == ["09:00", "10:00", "11:00", "12:00"]
    expect depot.admin.send(Server.board.of_day(monday)).runs.map(it => it.verdict) == [:called_off]
  })
}

test "a truck that has set out early for tomorrow's run is on today's board" with test_tabs {
  play(() => {
    depot = Depot()
    id = depot.plan_run()
    depot.replan(id, plan => {
      plan.day.day = 2
      plan.departs = clock("00:30")
    })

    wait(14h)
    depot.dan.send(leaving(shown_departure(depot.dan, id)))
    expect todays_runs(depot).map(it => it.departs.clock) == ["23:00"]
    expect depot.admin.open_tab("/board").has_text(css(".progress"), "For Mar 2 · Dan")
  })
}

type Word = nothing | hold_up | check_in

test "today's board has each unfinished run that's due by today, or that has word from its driver" {
  departs = clock(each("00:00", "01:59", "02:00", "23:59"))
  now = tuesday.at(departs) + each(-2h, 0h, 50h)
  word = each(Word.nothing, Word.hold_up, Word.check_in)
  play(() => {
    depot = Depot()
    id = depot.create(Plan { ..depot.usual_plan(), day: tuesday, departs })

    wait(now - Clock.now())
    match word {
      :nothing => {}
      :hold_up => depot.dan.send(Server.cab.report_holdup(id, 0, 60))
      :check_in => depot.dan.send(leaving(shown_departure(depot.dan, id)))
    }

    is_listed = time.date(now) >= tuesday or word is not :nothing
    expect todays_runs(depot).size == if is_listed { 1 } else { 0 }
  })
}

test "runs at risk come first, and the rest are in order of leaving" {
  play(() => {
    depot = Depot()
    for departs in ["09:10", "10:00", "09:05"] {
      depot.replan(depot.plan_run(), plan => { plan.departs = clock(departs) })
    }

    expect todays_runs(depot).map(it => it.departs.clock) == ["10:00", "09:05", "09:10"]
  })
}

// ## Through the page

test "the board carries a delay through the run, and names the store that could save it"
    with test_tabs {
  play(() => {
    depot = Depot()
    id = depot.plan_run()
    depot.drive(id, ["09:35"])
    tab = depot.admin.open_tab("/")
    expect tab.texts(css(".route strong")) == ["Depot", "Mill Lane", "Quayside", "Kingsway"]
    expect tab.texts(css(".when")) == ["Left 09:35", "10:05", "10:45", "11:25"]
    expect tab.texts(css(".outcome")) == ["115 min to spare", "75 min to spare", "Misses by 10 min"]
    expect tab.texts(css(".progress")) == ["Dan · Left for Mill Lane, 35 min behind"]
    expect tab.texts(css(".verdict, .headline, .rescue li")) == [
      "At risk",
      "Kingsway could save this run",
      "Kingsway would need to stay open 10 min longer, until 11:25. No answer yet.",
    ]

    depot.kim.send(offer(kims_terms(depot, id), "11:21"))
    expect becomes_true(5s, () => tab.is_visible("Misses by 4 min"))
    depot.kim.send(offer(kims_terms(depot, id, "11:21"), "11:30"))
    expect becomes_true(5s, () => tab.is_visible("Kept open until 11:30"))
    expect tab.texts(css(".verdict, .headline, .rescue li")) == [
      "Saved",
      "Saved by Kingsway staying open",
      "Kingsway: Kim has offered until 11:30, and can still withdraw.",
    ]
    expect tab.texts(css(".stats dd")) == ["1", "0", "1", "0 of 3"]

    tab.close()
    wait(85m)
    depot.dan.send(leaving(depot.usual_departure(id, 1), minutes_ago: 35))
    depot.dan.send(leaving(depot.usual_departure(id, 2, next_offer: at("11:30"))))
    expect depot.admin.open_tab("/board")
      .is_visible("Kingsway: Kim has offered until 11:30, and that's now final.")
  })
}

test "the board and the driver's screen have a store's phone, and the driver its directions"
    with test_tabs {
  play(() => {
    TwoTrips { depot, a, .. } = TwoTrips()
    board = depot.admin.open_tab("/stores")
    board.click("Edit Kingsway")
    board.type("Dock phone", "0123 456")
    board.type("Directions for drivers", "Use the back gate")
    board.click("Save")
    depot.drive(a, ["09:40", "10:30", "11:05"])
    board.visit("/board")
    expect board.texts(css(".rescue li")) == [
      "Kingsway would need to stay open 15 min longer, until 11:30. No answer yet. Call 0123 456",
    ]
    expect board.attribute(css(".rescue .phone"), "href") == "tel:0123456"

    cab = depot.dan.open_tab("/cab")
    expect cab.texts(css(".figure, .figure ~ .muted"))
      == ["Kingsway, 11:30", "Use the back gate Call 0123 456"]
    expect cab.attribute(css(".spotlight .phone"), "href") == "tel:0123456"
  })
}

test "the outlook slips while a truck is overdue, and may need several stores" with test_tabs {
  play(() => {
    depot = Depot()
    id = depot.plan_run()
    wait(110m)
    tab = depot.admin.open_tab("/board")
    expect tab.texts(css(".outcome")) == ["40 min to spare", "0 min to spare", "Misses by 85 min"]
    wait(70s)
    expect tab.texts(css(".outcome")) == ["39 min to spare", "Misses by 1 min", "Misses by 86 min"]
    expect tab.is_visible("Check-in 111 min overdue")
    expect tab.is_visible("Quayside and Kingsway could save this run together")
    expect tab.has_text(css(".rescue"), "until 12:01. It has no receiver to ask.")

    depot.kim.send(Server.offers.decline(kims_terms(depot, id)))
    give_job(depot.admin, "Dan", JobChoice { kind: :unassigned })
    expect becomes_true(
      5s,
      () => tab.is_visible("Kingsway can't stay open") and tab.is_visible("Needs a driver"),
    )
  })
}

test "the totals leave out what's been called off, and each day has its own board" with test_tabs {
  play(() => {
    depot = Depot()
    ids = [0, 1, 2, 4].map(count => {
      id = depot.plan_run()
      depot.drive(id, List.filled(count, "09:00"))
      id
    })

    depot.dan.send(Server.cab.report_holdup(ids[0], 0, 120))
    depot.call_off(ids[1])
    tab = depot.admin.open_tab("/board")
    expect tab.texts(css(".stats dd")) == ["1", "2", "0", "4 of 9"]
    expect tab.texts(css(".verdict")) == ["At risk", "On track", "Finished", "Called off"]
    tab.click("The day after")
    expect tab.is_visible("Tuesday's runs") and tab.is_visible("No runs on this day")
  })
}

test "a run's screen draws each part of it to scale, and says what a wait absorbs" with test_tabs {
  play(() => {
    depot = Depot()
    id = depot.plan_run()
    depot.drive(id, ["09:15"])
    tab = depot.admin.open_tab("/board")
    tab.click("Truck 7")
    expect tab.texts(css("tbody td"))[7..] == [
      "Quayside",
      "10:30–12:00",
      "10:10",
      "10:25",
      "15 min behind",
      "10:45",
      "Waits 5 min · Absorbs 15 min of delay",
      "Kingsway",
      "06:00–11:15",
      "11:10",
      "11:10",
      "on schedule",
      "11:20",
      "5 min to spare",
    ]
    expect tab.attribute(css(".stop:last-child .bar-driving"), "data-tip") == "Driving 10:45–11:10"
    expect tab.attribute(css(".bar-waiting + .bar-unloading"), "data-tip")
      == "Unloading 10:30–10:45"
    expect tab.texts(css(".mark")) == ["09:00", "10:00", "11:00", "12:00"]
    expect tab.attribute(css(".track .bar-waiting"), "data-tip") == "Waiting 10:25–10:30"

    // The chart is 180 minutes wide, so 11:24 is at 80%, and 18 minutes are 10%.
    depot.dan.send(Server.cab.report_holdup(id, 1, 37))
    depot.kim.send(offer(kims_terms(depot, id), "11:24"))
    expect becomes_true(5s, () => tab.is_visible("Misses by 18 min"))
    expect tab.attribute(css(".track .bar-offered"), "data-tip") == "Offered 11:15–11:24"
    expect tab.attribute(css(".track .bar-missed"), "style") == "left: 80%; width: 10%;"

    tab.click("Call off")
    tab.click("Call it off")
    expect tab.texts(css(".verdict")) == ["Called off"] and tab.count(css(".rescue")) == 0
  })
}
