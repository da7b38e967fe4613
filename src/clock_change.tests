// Runs during which the depot's clocks change. In these two zones, that's the scene's first night.
import calls { Seen }
import server/scenarios { kill, start }
import ../share/hours { between, clock, clock_text }
import ./board
import ./depot { Depot, add_store, hired, offer, todays_runs }
import ./dock
import ./main { play_with }
import ./people { id_of }

with scenarios

const skips_one_to_two = "TZ=GMT0BST,M3.1.2/1,M10.5.0"
const repeats_one_to_two = "TZ=GMT0BST,M1.1.0,M3.1.2/2"

test "a dispatcher gains no time from a closing time that the clocks skip" {
  play_with([skips_one_to_two], () => {
    depot = Depot()
    store_id = add_store(depot.admin, "Night Market", "22:00", "02:00")
    hours = between("22:00", "01:59")
    _ = depot.create(
      depot.one_stop_plan(store_id, hours, departs: "23:00", driving: 150, unloading: 20)
    )
    stop = todays_runs(depot)[0].stops[0]
    expect stop.arrives.clock == "02:30" and stop.missed_by == 30
  })
}

test "a stop can't be given longer hours just because they end at the same moment" {
  play_with([skips_one_to_two], () => {
    depot = Depot()
    store_id = add_store(depot.admin, "Night Market", "22:00", "01:00")
    hours = between("22:00", "01:00")
    id = depot.create(
      depot.one_stop_plan(store_id, hours, departs: "23:00", driving: 30, unloading: 20)
    )
    expect depot.replan(id, plan => { plan.stops[0].hours = between("22:00", "02:00") }) fails e
      and e.message.contains("only its own receiver can extend")
  })
}

test "the first suggestion saves a run that arrives in an hour that the clocks repeat" {
  play_with([repeats_one_to_two], () => {
    depot = Depot()
    store_id = add_store(depot.admin, "Night Market", "22:00", "00:30")
    noa = hired(depot.admin, "Noa", :receiver, store_id)
    hours = between("22:00", "00:30")
    _ = depot.create(
      depot.one_stop_plan(store_id, hours, departs: "23:00", driving: 210, unloading: 20)
    )
    [delivery] = noa.send(Server.dock.my_store()).deliveries else panic("there's one")
    expect delivery.stop.arrives.clock == "01:30" and delivery.stop.missed_by == 120
    expect delivery.suggestions.map(clock_text) == ["02:00", "02:15", "02:30"]

    noa.send(offer(Seen.of(delivery.terms), "02:00"))
    expect todays_runs(depot).map(it => it.verdict) == [:saved]
  })
}

test "a run that's under way can be given another driver after the depot's time zone is corrected" {
  zone_setting = each("TZ=CET-1", "TZ=HST10")
  play_with(["TZ=UTC0"], () => {
    depot = Depot()
    (id, _) = (depot.plan_run(), hired(depot.admin, "Eve", :driver))
    depot.drive(id, ["09:00"])
    kill()
    start([zone_setting])
    depot.replan(id, plan => { plan.driver_id = id_of(depot.admin, "Eve") })
    expect depot.admin.send(Server.board.one_run(id)).run.driver == "Eve"
  })
}
