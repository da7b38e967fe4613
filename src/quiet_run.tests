// What everyone is shown while a run's check-in is more than 15 minutes overdue.
import calls { Edit }
import test_tabs { BrowserTab, css }
import server/scenarios { becomes_true, wait }
import ../share/hours { between, clock }
import ../share/plan { Plan }
import ./cab
import ./depot { Depot, expected_times, hired, kims_terms, leaving, offer, todays_runs, wait_until }
import ./main { play }
import ./people { id_of }
import ./dock

with scenarios, test_tabs

test "a run goes quiet on the way to its last stop, until its driver reports a hold-up" {
  play(() => {
    depot = Depot()
    id = depot.plan_run()
    depot.drive(id, ["09:00", "09:50", "10:45"])
    wait_until("11:35")
    board = depot.admin.open_tab("/board")
    expect board.texts(css(".badge")) == ["Check-in 15 min overdue", "On track"]

    for now in ["11:36", "12:15"] {
      wait_until(now)
      expect becomes_true(5s, () => board.texts(css(".verdict.quiet")) == ["No word"])
      expect board.texts(css(".route li:last-child :is(.when, .outcome)"))
        == ["11:10", "Not confirmed"]
    }

    depot.dan.send(Server.cab.report_holdup(id, 3, 60))
    expect becomes_true(5s, () => board.texts(css(".badge")) == ["At risk"])
    expect (board.texts(css(".when"))[3], board.texts(css(".outcome"))[2])
      == ("12:10", "Misses by 55 min")
  })
}

test "an offer doesn't save a quiet run until its driver checks in" {
  play(() => {
    depot = Depot()
    id = depot.plan_run()
    depot.drive(id, ["09:00"])
    wait_until("10:06")
    board = depot.admin.open_tab("/board")
    expect board.texts(css(".verdict, .when"))
      == ["No word", "Left 09:00", "09:30", "10:26", "11:10"]
    expect board.texts(css(".outcome")) == ["Not confirmed", "Waits 4 min", "5 min to spare"]

    wait_until("10:16")
    expect becomes_true(5s, () => board.is_visible("At risk"))
    expect board.texts(css(".outcome")) == ["Not confirmed", "84 min to spare", "Misses by 1 min"]

    depot.kim.send(offer(kims_terms(depot, id), "12:00"))
    expect becomes_true(5s, () => board.is_visible("Kept open until 12:00"))
    expect board.texts(css(".verdict, .headline, .rescue li")) == [
      "No word",
      "Kingsway offered to stay open, but there's no word from the driver",
      "Kingsway: Kim has offered until 12:00, and can still withdraw.",
    ]
    expect board.texts(css(".stats dd")) == ["1", "0", "1", "0 of 3"]

    depot.dan.send(leaving(depot.usual_departure(id, 1)))
    expect becomes_true(5s, () => board.is_visible("Saved"))
  })
}

test "a run goes quiet at the depot, until its driver reports a hold-up" {
  play(() => {
    depot = Depot()
    id = depot.plan_run()
    wait_until("09:15")
    expect depot.shown_run(id).verdict is :on_track
    wait_until("09:16")
    expect depot.admin.open_tab("/board").texts(css(".verdict, .outcome"))
      == ["No word", "2 h 14 min to spare", "Waits 4 min", "5 min to spare"]

    depot.dan.send(Server.cab.report_holdup(id, 0, 5))
    run = depot.shown_run(id)
    expect run.verdict is :on_track and expected_times(run) == ["09:21", "09:51", "10:31", "11:11"]
  })
}

// The board, the run, its plan, the driver's screen and Kim's.
fn every_screen(depot: Depot, id: Str) -> List<BrowserTab> {
  [
    depot.admin.open_tab("/board"),
    depot.admin.open_tab("/runs/{id}"),
    depot.admin.open_tab("/runs/{id}/plan"),
    depot.dan.open_tab("/cab"),
    depot.kim.open_tab("/dock"),
  ]
}

test "the stop that a quiet driver has left for isn't confirmed or called in time on any screen" {
  (left_quayside, arrives) = each(("10:45", "11:10"), ("10:35", "11:00"))
  play(() => {
    depot = Depot()
    id = depot.plan_run()
    depot.drive(id, ["09:00", "09:50", left_quayside])
    wait_until("12:15")
    for tab in every_screen(depot, id) {
      screen = tab.screen()
      expect screen.contains("Not confirmed") and screen.contains(arrives)
      expect ["On track", "on schedule", "ahead", "to spare"].filter(it => screen.contains(it))
        == []
      expect tab.count(css(".success")) == 0
    }
  })
}

// Mill Lane and Kingsway are both expected just when they were planned.
test "only a quiet run's table calls a stop on schedule, and only one that's further on" {
  play(() => {
    depot = Depot()
    id = depot.plan_run()
    depot.drive(id, ["09:00"])
    wait_until("10:06")
    expect depot.admin.open_tab("/runs/{id}").texts(css("td:nth-child(5)"))
      == ["–", "16 min behind", "on schedule"]
    expect depot.admin.open_tab("/board").texts(css(".progress")) == ["Dan · Left for Mill Lane"]
    expect depot.kim.open_tab("/dock").is_visible("Planned for 11:10.")
  })
}

test "every screen that's left open notices when a run goes quiet" {
  play(() => {
    depot = Depot()
    id = depot.plan_run()
    depot.drive(id, ["09:00", "09:50", "10:45"])
    wait_until("11:35")
    wait(30s)
    tabs = every_screen(depot, id)
    expect tabs.all(tab => tab.screen().contains("5 min to spare"))
    wait(35s)
    expect tabs.map(tab => tab.screen().contains("Not confirmed")) == List.filled(5, true)
  })
}

// The first truck doesn't need the offer, and the second does.
test "every screen still shows the offer for a stop that isn't confirmed" {
  left_quayside = each("10:45", "10:55")
  play(() => {
    depot = Depot()
    id = depot.plan_run()
    depot.drive(id, ["09:00", "09:50", left_quayside])
    depot.kim.send(offer(kims_terms(depot, id, is_binding: true), "12:30"))
    wait_until("12:00")
    for tab in every_screen(depot, id) {
      screen = tab.screen()
      expect screen.contains("Not confirmed") and screen.contains("until 12:30")
      expect not screen.contains("Saved")
    }
  })
}

test "a stop that a quiet driver will miss is still shown as missed, and can still be offered for" {
  play(() => {
    depot = Depot()
    id = depot.plan_run()
    depot.drive(id, ["09:00", "09:50", "10:55"])
    wait_until("12:00")
    for tab in every_screen(depot, id) {
      expect tab.screen().contains("Misses by 5 min") and not tab.screen().contains("Not confirmed")
      tab.close()
    }

    depot.kim.send(offer(kims_terms(depot, id, is_binding: true), "12:30"))
    expect depot.shown_run(id).stops.map(it => it.is_unconfirmed) == [false, false, true]
  })
}

test "a change of plan ends the quiet if it leaves the run no more than 15 minutes overdue" {
  play(() => {
    depot = Depot()
    id = depot.plan_run()
    wait_until("09:20")
    depot.replan(id, plan => { plan.departs = clock("09:04") })
    expect depot.shown_run(id).verdict is :no_word
    depot.replan(id, plan => { plan.departs = clock("09:05") })
    expect depot.shown_run(id).verdict is :on_track
  })
}

// Returns the id of a run to the first of the usual stops, which has a driver of its own.
fn plan_truck(depot: Depot, truck: Str, departs: Str, stops: Int = 3) -> Text {
  _ = hired(depot.admin, "Driver{truck}", :driver)
  driver_id = id_of(depot.admin, "Driver{truck}")
  var plan = Plan { ..depot.usual_plan(), truck, driver_id, departs: clock(departs) }
  plan.stops.truncate(stops)
  depot.create(plan)
}

test "the board has a run with no word after those at risk, and before those that are saved" {
  play(() => {
    depot = Depot()
    _ = plan_truck(depot, "A", "09:30", stops: 2)
    depot.kim.send(offer(kims_terms(depot, plan_truck(depot, "B", "09:40")), "12:00"))
    _ = plan_truck(depot, "E", "09:02")
    _ = plan_truck(depot, "C", "09:00")
    _ = plan_truck(depot, "D", "09:50")
    wait_until("09:20")
    expect todays_runs(depot).map(it => (copy it.truck, it.verdict))
      == [("D", :at_risk), ("C", :no_word), ("E", :no_word), ("B", :saved), ("A", :on_track)]
  })
}

// ## Receivers

const no_word = "There's no word from the driver."

test "a receiver further down a quiet run isn't told that it's in time, or saved by their offer" {
  play(() => {
    depot = Depot()
    id = depot.plan_run()
    depot.drive(id, ["09:00"])
    wait_until("10:06")
    tab = depot.kim.open_tab("/dock")
    expect tab.texts(css(".badge, p.quiet, .expected p, .answer p")) == [
      "Check-in 16 min overdue",
      "No word",
      no_word,
      "11:10",
      "Planned for 11:10.",
      "You're open 06:00–11:15. Unloading should end at 11:20.",
      "The truck may come later than expected.",
    ]

    wait_until("10:16")
    expect becomes_true(5s, () => tab.is_visible("Misses by 1 min")) and tab.is_visible(no_word)
    tab.click("Offer to stay open")
    tab.type("Stay open until", "12:00")
    tab.click("Make the offer")
    expect tab.is_visible("Kept open until 12:00") and tab.is_visible(no_word)
    expect tab.texts(css(".answer strong")) == ["The truck may come later than expected."]
    expect not tab.received_text().contains("Mill Lane")
      and not tab.received_text().contains("Quayside")

    depot.dan.send(leaving(depot.usual_departure(id, 1)))
    expect becomes_true(5s, () => tab.is_visible("Your offer saves this run."))
    expect not tab.is_visible(no_word)
  })
}

test "each receiver who's waiting is told that there's no word, but not one whom the truck has left" {
  play(() => {
    depot = Depot()
    mia = hired(depot.admin, "Mia", :receiver, depot.mill)
    quinn = hired(depot.admin, "Quinn", :receiver, depot.quay)
    depot.drive(depot.plan_run(), ["09:00", "09:50"])
    wait_until("11:01")
    expect depot.kim.open_tab("/dock").is_visible(no_word)
    expect quinn.open_tab("/dock").texts(css(".badge.quiet, p.quiet, .answer p")) == [
      "Not confirmed",
      no_word,
      "The truck may come later than expected, and the run needs more time from 1 other store.",
    ]
    expect not mia.open_tab("/dock").is_visible(no_word)
  })
}

test "a receiver whose dock is always open is told too, while the truck is still at the depot" {
  play(() => {
    (depot, all_day) = (Depot(), between("00:00", "00:00"))
    _ = depot.kim.send(
      Server.dock.set_hours(depot.kingsway, Edit.of(between("06:00", "11:15"), all_day))
    )
    depot.replan(depot.plan_run(), plan => { plan.stops[2].hours = all_day })
    wait_until("09:16")
    expect depot.kim.open_tab("/dock").texts(css(".badge.quiet, p.quiet")) == ["No word", no_word]
  })
}
