import server/scenarios { kill, start, wait }
import ../share/hours { clock }
import ./cab { leaving }
import ./depot { Depot, monday }
import ./main { play }
import ./offers { kims_terms, offer }

with scenarios

pub fn todays_runs(depot: Depot) -> List<RunView> {
  depot.admin.send(Server.board.of_day(none)).runs
}

test "check-ins and offers outlast a restart" {
  play(() => {
    depot = Depot()
    id = depot.plan_run()
    wait(35m)
    depot.dan.send(leaving(depot, id, 0))
    depot.kim.send(offer(kims_terms(depot, id), "11:25"))
    kill()
    start([])
    [run] = todays_runs(depot) else panic("there's one run")
    expect run.verdict is :saved
      and run.stops.map(it => it.arrives.clock) == ["10:05", "10:45", "11:25"]
  })
}

test "a check-in is saved once, even if the server crashes or its disk fails" {
  play(() => {
    depot = Depot()
    (id, same_call) = (depot.plan_run(), depot.dan.with_header("idempotency-key", "leaving"))
    _ = simulate(() => same_call.post_call(leaving(depot, id, 0)))
    same_call.send(leaving(depot, id, 0))
    expect todays_runs(depot)[0].check_ins == 1
  })
}

test "an unfinished run stays on the next day's board until it's called off" {
  play(() => {
    depot = Depot()
    id = depot.plan_run()
    wait(24h)
    expect todays_runs(depot).map(it => it.verdict) == [:at_risk]
    depot.call_off(id)
    expect todays_runs(depot).is_empty()
    expect depot.admin.send(Server.board.of_day(monday)).runs.map(it => it.verdict) == [:called_off]
  })
}

test "runs at risk come first, and the rest are in order of leaving" {
  play(() => {
    depot = Depot()
    for departs in ["09:10", "10:00", "09:05"] {
      depot.replan(depot.plan_run(), plan => { plan.departs = clock(departs) })
    }

    expect todays_runs(depot).map(it => it.departs.clock) == ["10:00", "09:05", "09:10"]
  })
}
