// Runs that go on past midnight.
import calls { Seen }
import server/scenarios { wait }
import ../share/hours { between, clock }
import ../share/plan { Plan, PlannedStop }
import ./cab
import ./depot { Depot, add_store, hired, leaving, offer, shown_departure, stay_until, todays_runs }
import ./dock
import ./main { play, play_with }

test "a run, its hours and an offer all carry on past the depot's midnight" with scenarios {
  play_with(["TZ=JST-9"], () => {
    depot = Depot()
    store_id = add_store(depot.admin, "Night Market", "20:00", "23:45")
    noa = hired(depot.admin, "Noa", :receiver, store_id)
    hours = between("20:00", "23:45")
    id = depot.create(
      depot.one_stop_plan(store_id, hours, departs: "23:00", driving: 30, unloading: 20)
    )

    // It's 18:00 at the depot when the scene begins, and 00:05 after this.
    wait(6h + 5m)
    depot.dan.send(leaving(shown_departure(depot.dan, id), minutes_ago: 15))
    [delivery] = noa.send(Server.dock.my_store()).deliveries else panic("there's one")
    expect delivery.stop.arrives.clock == "00:20" and delivery.stop.missed_by == 35

    noa.send(offer(Seen.of(delivery.terms), "00:20"))
    expect todays_runs(depot).map(it => it.verdict) == [:saved]

    // The run is now yesterday's, and mustn't just vanish from the screens of those who expect it.
    depot.call_off(id)
    expect noa.send(Server.dock.my_store()).deliveries.map(it => it.stop.status) == [:called_off]
    expect depot.dan.send(Server.cab.my_runs()).runs.map(it => it.run.verdict) == [:called_off]
  })
}

// The store shuts from 01:00 to 05:00. Going there last moves its arrival from 01:30 to 03:10,
// which is nearer to 05:00 than to 01:00.
test "an offer lasts if its stop is moved later, and is still in time for it" with scenarios {
  play(() => {
    depot = Depot()
    (hours, all_day) = (between("05:00", "01:00"), between("00:00", "00:00"))
    market = add_store(depot.admin, "Night Market", "05:00", "01:00")
    garage = add_store(depot.admin, "Garage", "00:00", "00:00")
    noa = hired(depot.admin, "Noa", :receiver, market)
    id = depot.create(Plan {
      ..depot.usual_plan(),
      departs: clock("23:00"),
      stops: [
        PlannedStop { store_id: market, driving: 150, unloading: 20, hours },
        PlannedStop { store_id: garage, driving: 60, unloading: 40, hours: all_day },
      ],
    })

    stay_until(noa, "03:30")
    depot.replan(id, plan => plan.stops.reverse())
    stop = todays_runs(depot)[0].stops[1]
    expect (stop.arrives.clock, stop.status, stop.leaves.clock) == ("03:10", :kept_open, "03:30")
  })
}
