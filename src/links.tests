import calls { Seen }
import tasks
import test_tabs
import server/scenarios { kill, start }
import ../share/hours { between, clock }
import ../share/plan { Plan }
import ./depot { Depot, add_store, hired, leaving, shown_departure, stay_until, todays_runs }
import ./main { play }
import ./planning
import ./two_trips { TwoTrips, link_to }

with scenarios

const after_a =
  "To follow Truck 7 at 09:00 on March 1, this run has to leave later, on that day or the next."

const before_b = "Truck 7 at 12:30 on March 1 follows this run, so this one has to leave earlier, on that day or the day before."

test "a plan that would break a link is refused, says why, and changes nothing" {
  play(() => {
    trips = TwoTrips()
    TwoTrips { depot, a, b, .. } = trips
    expect depot.replan(b, it => { it.departs = clock("09:00") }) fails e and e.message == after_a
    expect depot.replan(b, it => { it.day.day = 3 }) fails e and e.message == after_a
    expect depot.replan(a, it => { it.departs = clock("12:30") }) fails e and e.message == before_b
    expect depot.replan(a, it => { it.day.day = 2 }) fails e and e.message == before_b
    expect depot.replan(a, it => { it.follows = link_to(b) }) fails e
      and e.message.starts_with(
        "To follow Truck 7 at 12:30 on March 1, this run has to leave later"
      )
    expect depot.replan(a, it => {
      it.departs = clock("13:00")
      it.follows = link_to(b)
    }) fails e and e.message == before_b

    expect depot.replan(b, it => {
      it.departs = clock("13:00")
      it.follows = link_to(b)
    }) fails e and e.message == "A run can't follow itself."

    expect depot.replan(b, it => { it.follows = link_to("nothing") }) fails e
      and e.kind is :not_found
    expect depot.create(trips.plan_b()) fails e
      and e.message
        == "Truck 7 at 09:00 on March 1 is already followed by Truck 7 at 12:30 on March 1."
    expect depot.call_off(a) fails e
      and e.message
        == "Truck 7 at 12:30 on March 1 follows this run. Remove its link or call it off first."

    kill()
    start([])
    expect todays_runs(depot).map(it => it.verdict) == [:on_track, :on_track]
    expect (depot.saved_plan(a), depot.saved_plan(b)) == (depot.usual_plan(), trips.plan_b())
  })
}

test "a follower can leave a minute later, or on the next day, but not the day after" {
  play(() => {
    trips = TwoTrips()
    TwoTrips { depot, a, b, .. } = trips
    depot.replan(b, it => { it.departs = clock("09:01") })
    depot.replan(b, it => { it.day.day = 2 })
    depot.replan(a, it => { it.day.day = 2 })
    depot.replan(b, it => { it.day.day = 3 })
    expect depot.replan(a, it => { it.day.day = 1 }) fails e
      and e.message.starts_with("Truck 7 at 09:01 on March 3 follows this run")
  })
}

test "a follower that's called off no longer counts, and can't be followed" {
  is_replaced = each(true, false)
  play(() => {
    trips = TwoTrips()
    trips.depot.call_off(trips.b)
    expect trips.depot.create(trips.plan_c()) fails e
      and e.message == "Truck 7 at 12:30 on March 1 is called off, so it can't be followed."
    if is_replaced { _ = trips.depot.create(trips.plan_b()) } else { trips.depot.call_off(trips.a) }
  })
}

test "a finished run can be followed, and the link is fixed once the follower leaves" {
  play(() => {
    trips = TwoTrips()
    TwoTrips { depot, a, b, .. } = trips
    depot.replan(b, it => { it.follows = none })
    depot.drive(a, ["09:00", "09:50", "10:45", "11:30"])
    depot.replan(b, it => { it.follows = link_to(a, 720, 0) })
    depot.dan.send(leaving(shown_departure(depot.dan, b)))
    for follows in [none, some(link_to(a, 719, 0)), some(link_to(a, 720, 1))] {
      expect depot.replan(b, it => { it.follows = follows }) fails e
        and e.message == "The driver has set out, so you can't change what this run follows."
    }

    depot.replan(b, it => it.stops.truncate(1))
  })
}

test "of several dispatchers who give a run a follower or call it off at once, one succeeds" {
  play(() => {
    trips = TwoTrips()
    (admin, plan_b, plan_c) = (trips.depot.admin, trips.plan_b(), trips.plan_c())
    replies = simulate(only: [], () => tasks.map_index(3, i => {
      if i == 0 {
        return admin.post_call(Server.planning.call_off(trips.b, Seen.of(plan_b)))
      }

      admin.post_call(Server.planning.create(plan_c))
    }))

    expect replies.count(it => it.status() == 200) == 1 and replies.all(it => it.status() < 500)
  })
}

test "planning a follower again gives a plan with no link" with test_tabs {
  play(() => {
    trips = TwoTrips()
    tab = trips.depot.admin.open_tab("/runs/{trips.b}")
    tab.click("Plan again")
    tab.click("Put it on the board")
    var expected = Plan { ..trips.plan_b(), follows: none }
    expected.day.day = 2
    expect trips.depot.saved_plan(tab.address().replace("/runs/", "")) == expected
  })
}

// The store shuts from 01:00 to 05:00, and its first offer keeps a stop at 03:10 in the earlier
// opening. Once the offer is shortened, laying the plan out again would move it to the later one.
test "changing only a link lapses no offer, even one that's too short" {
  play(() => {
    depot = Depot()
    (market, first) = (add_store(depot.admin, "Night Market", "05:00", "01:00"), depot.plan_run())
    noa = hired(depot.admin, "Noa", :receiver, market)
    hours = between("05:00", "01:00")
    id = depot.create(
      depot.one_stop_plan(market, hours, departs: "23:00", driving: 150, unloading: 20)
    )
    stay_until(noa, "03:30")
    depot.replan(id, it => { it.stops[0].driving = 250 })
    stay_until(noa, "03:00")
    for follows in [some(link_to(first)), some(link_to(first, 45, 0)), none] {
      depot.replan(id, it => { it.follows = follows })
      expect depot.shown_run(id).stops.map(it => it.missed_by) == [10]
    }
  })
}
