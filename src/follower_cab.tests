// What the driver of a run that follows another sees and does.
import test_tabs { css }
import server/scenarios { becomes_true }
import ./cab
import ./depot { expected_times, hired, leaving, shown_departure, wait_until }
import ./main { play }
import ./people { id_of }
import ./two_trips { TwoTrips, link_to }

with scenarios, test_tabs

const not_yet = "You can't do that until the truck's earlier trip has finished."

test "a follower can't leave until the run before has finished, but then needn't wait to be ready" {
  play(() => {
    trips = TwoTrips()
    (depot, dan, b) = (trips.depot, trips.depot.dan, trips.b)
    depot.drive(trips.a, ["09:00", "09:50", "10:45"])
    wait_until("11:00")
    for call in [leaving(shown_departure(dan, b)), Server.cab.report_holdup(b, 0, 10)] {
      expect dan.send(call) fails e and e.message == not_yet
    }

    depot.drive(trips.a, ["11:30"])
    expect depot.shown_run(b).turnaround?.ready.clock == "12:20"
    wait_until("11:55")
    expect dan.send(leaving(shown_departure(dan, b), minutes_ago: 26)) fails e
      and e.message == "That's earlier than the last check-in on the truck's earlier trip."
    dan.send(leaving(shown_departure(dan, b)))
    expect expected_times(depot.shown_run(b)) == ["11:55", "12:15", "12:55"]
    expect depot.shown_run(b).turnaround is none
  })
}

test "a follower can leave on the minute of the last check-in before it" {
  play(() => {
    trips = TwoTrips()
    trips.depot.drive(trips.a, ["09:00", "09:50", "10:45", "11:30"])
    wait_until("11:55")
    trips.depot.dan.send(leaving(shown_departure(trips.depot.dan, trips.b), minutes_ago: 25))
    expect trips.depot.shown_run(trips.b).departs.clock == "11:30"
  })
}

test "a hold-up counts from the ready time, and keeps its end if the link changes" {
  play(() => {
    trips = TwoTrips()
    (depot, b) = (trips.depot, trips.b)
    depot.drive(trips.a, ["10:00", "10:50", "11:25", "12:00"])
    wait_until("12:20")
    tab = depot.dan.open_tab("/cab")
    expect tab.is_visible("The minutes count from when the truck is ready.")
    tab.type("Held up at the depot?", "30 min after 12:50")
    tab.click("Report the hold-up")
    expect tab.is_visible("Expected out at 13:20")
    for (follows, leaves) in [
      (some(link_to(trips.a, 30, 60)), "13:30"),
      (some(link_to(trips.a, 10, 0)), "13:20"),
      (none, "13:20"),
    ] {
      depot.replan(b, plan => { plan.follows = follows })
      expect depot.shown_run(b).departs.clock == leaves
    }

    expect expected_times(depot.shown_run(b)) == ["13:20", "13:40", "14:20"]
  })
}

test "a hold-up counts from the planned departure or the report, if that's after the ready time" {
  (now, choice, leaves) =
    each(("12:00", "30 min after 12:30", "13:00"), ("12:40", "30 min from now", "13:10"))
  play(() => {
    trips = TwoTrips()
    trips.depot.drive(trips.a, ["09:00", "09:50", "10:45", "11:30"])
    wait_until(now)
    tab = trips.depot.dan.open_tab("/cab")
    tab.type("Held up at the depot?", choice)
    tab.click("Report the hold-up")
    expect tab.is_visible("Expected out at {leaves}")
  })
}

test "a hold-up from before a run was linked stands, and can't be cleared until its turn" {
  play(() => {
    trips = TwoTrips()
    (depot, b) = (trips.depot, trips.b)
    depot.replan(b, plan => { plan.follows = none })
    depot.drive(trips.a, ["09:00", "09:50", "10:45"])
    depot.dan.send(Server.cab.report_holdup(b, 0, 10))
    depot.replan(b, plan => { plan.follows = link_to(trips.a) })
    expect depot.dan.send(Server.cab.report_holdup(b, 0, 0)) fails e and e.message == not_yet
    expect depot.shown_run(b).departs.clock == "12:40"
  })
}

test "another driver sees when the truck is due back and why they must wait, but no earlier store" {
  play(() => {
    trips = TwoTrips()
    (depot, eve) = (trips.depot, hired(trips.depot.admin, "Eve", :driver))
    depot.replan(trips.b, plan => { plan.driver_id = id_of(depot.admin, "Eve") })
    first_look = eve.open_tab("/cab")
    waiting: List<Text> = [
      "Truck due back at 11:50 and ready at 12:10. Expected out at 12:30.",
      "You can't check in or report a hold-up until the truck's earlier trip has finished.",
    ]
    expect first_look.texts(css(".trip, .alert")) == waiting
    first_look.close()

    depot.drive(trips.a, ["09:00", "09:50", "10:45"])
    wait_until("11:19")
    tab = eve.open_tab("/cab")
    expect tab.texts(css(".trip, .alert")) == waiting and tab.count(css("article button")) == 0
    depot.drive(trips.a, ["11:21"])
    expect becomes_true(5s, () => tab.is_visible("I'm leaving the depot"))
    expect tab.texts(css(".trip, .alert"))
      == ["Truck due back at 11:51 and ready at 12:11. Expected out at 12:30."]

    tab.click("I'm leaving the depot")
    tab.click("Check in")
    expect tab.is_visible("I'm leaving Harbor") and tab.count(css(".trip")) == 0
    for secret in ["Mill Lane", "Quayside", "Kingsway", depot.mill, depot.kingsway, trips.a] {
      expect not tab.received_text().contains(secret)
    }
  })
}
