// What a dispatcher sees of a run that follows another.
import test_tabs { css }
import server/scenarios { becomes_true }
import ../share/hours { between, clock }
import ../share/plan { Plan, PlannedStop }
import ./cab
import ./depot { add_store, leaving, shown_departure, stay_until, todays_runs, wait_until }
import ./main { play }
import ./two_trips { TwoTrips, link_to }

with scenarios, test_tabs

test "the board and a run's page show what it follows, and until it leaves, when its truck is due" {
  play(() => {
    trips = TwoTrips()
    trips.depot.drive(trips.a, ["10:00"])
    admin = trips.depot.admin
    (board, page) = (admin.open_tab("/board"), admin.open_tab("/runs/{trips.a}"))
    expect page.texts(css(".trip")) == ["Followed by Truck 7 at 12:30 on March 1"]
    page.click("Truck 7 at 12:30 on March 1")
    for tab in [board, page] {
      expect tab.texts(css(".trip")) == [
        "Follows Truck 7 at 09:00 on March 1",
        "Truck due back at 12:30 and ready at 12:50. Expected out at 12:50.",
      ]
      expect tab.is_visible("Elm Park could save this run")
      tab.close()
    }

    trips.depot.drive(trips.a, ["10:50", "11:25", "12:00"])
    trips.depot.dan.send(leaving(shown_departure(trips.depot.dan, trips.b)))
    for path in ["/board", "/runs/{trips.b}"] {
      expect admin.open_tab(path).texts(css(".trip")) == ["Follows Truck 7 at 09:00 on March 1"]
    }
  })
}

test "a run says that a later trip is at risk, until that's saved" {
  play(() => {
    trips = TwoTrips()
    trips.depot.drive(trips.a, ["10:00"])
    board = trips.depot.admin.open_tab("/board")
    expect board.texts(css(".badge")) == ["A later trip is at risk", "At risk", "At risk"]
    stay_until(trips.depot.kim, "12:00")
    expect becomes_true(
      5s,
      () => board.texts(css(".badge")) == ["At risk", "A later trip is at risk", "Saved"],
    )
    stay_until(trips.eli, "14:00")
    expect becomes_true(5s, () => board.texts(css(".badge")) == ["Saved", "Saved"])
  })
}

// The planned departure of each run on today's board that has a later trip at risk.
fn warned(trips: TwoTrips) -> List<Text> {
  todays_runs(trips.depot)
    .filter(it => it.has_later_trip_at_risk)
    .map(it => copy it.planned_departure.clock)
}

test "any later trip counts, even past one that's on track, or on another day's board" {
  day = each(1, 2)
  play(() => {
    trips = TwoTrips()
    var plan = trips.plan_c()
    plan.day.day = day
    c = trips.depot.create(plan)
    expect warned(trips) == []

    last = trips.depot.create(Plan { ..plan, departs: clock("16:00"), follows: link_to(c) })
    expect warned(trips)[..2] == ["09:00", "12:30"] and warned(trips).size == 4 - day
    trips.depot.call_off(last)
    expect warned(trips) == []
  })
}

test "a follower that's due out tomorrow is on today's board while it won't be ready in time" {
  play(() => {
    trips = TwoTrips()
    (depot, all_day) = (trips.depot, between("00:00", "00:00"))
    store_id = add_store(depot.admin, "Garage", "00:00", "00:00")
    stops: List<PlannedStop> = [
      PlannedStop { store_id, driving: 30, unloading: 20, hours: all_day },
    ]
    depot.replan(trips.b, plan => {
      plan.day.day = 2
      plan.departs = clock("00:10")
      plan.stops = stops
    })

    depot.replan(trips.a, plan => {
      plan.departs = clock("22:00")
      plan.stops = stops
    })

    wait_until("22:30")
    depot.dan.send(leaving(shown_departure(depot.dan, trips.a)))
    expect depot.shown_run(trips.b).turnaround?.ready.clock == "00:10"
    expect todays_runs(depot).map(it => copy it.id) == [copy trips.a]

    depot.dan.send(Server.cab.report_holdup(trips.a, 1, 5))
    expect todays_runs(depot).map(it => copy it.departs.clock) == ["22:30", "00:15"]
    expect depot.admin.open_tab("/board").texts(css(".progress"))[1]
      == "For Mar 2 · Dan · Due out at 00:10, 5 min behind"

    depot.dan.send(Server.cab.report_holdup(trips.a, 1, 0))
    expect todays_runs(depot).size == 1
  })
}
