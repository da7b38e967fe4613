import server/scenarios
import ../share/hours { clock }
import ./depot { expected_times, stay_until, todays_runs, wait_until }
import ./dock
import ./main { play }
import ./outlook { Verdict }
import ./two_trips { TwoTrips }

with scenarios

// When the truck is due back, and when it's ready.
fn turnaround(trips: TwoTrips, id: Str) -> List<Text> {
  shown = trips.depot.shown_run(id).turnaround else return []
  [copy shown.due_back.clock, copy shown.ready.clock]
}

// When the truck is expected out, and then at each stop.
fn times(trips: TwoTrips, id: Str) -> List<Text> { expected_times(trips.depot.shown_run(id)) }

fn misses(trips: TwoTrips, id: Str) -> List<Int> {
  trips.depot.shown_run(id).stops.map(it => it.missed_by)
}

fn verdicts(trips: TwoTrips) -> (Verdict, Verdict) {
  (trips.depot.shown_run(trips.a).verdict, trips.depot.shown_run(trips.b).verdict)
}

test "slack between trips absorbs delay" {
  play(() => {
    trips = TwoTrips()
    expect turnaround(trips, trips.b) == ["11:50", "12:10"] and turnaround(trips, trips.a) == []
    expect times(trips, trips.b) == ["12:30", "12:50", "13:30"]
    expect verdicts(trips) == (:on_track, :on_track)

    trips.depot.drive(trips.a, ["09:40"])
    expect turnaround(trips, trips.b) == ["12:10", "12:30"]
    expect times(trips, trips.b) == ["12:30", "12:50", "13:30"]
    expect verdicts(trips) == (:at_risk, :on_track)
  })
}

test "the rest is carried into the next trip, whatever is offered, until the link is removed" {
  play(() => {
    trips = TwoTrips()
    TwoTrips { depot, b, .. } = trips
    depot.drive(trips.a, ["10:00"])
    expect turnaround(trips, b) == ["12:30", "12:50"]
    expect times(trips, b) == ["12:50", "13:10", "13:50"] and misses(trips, b) == [0, 5]
    late = depot.shown_run(b)
    expect late.stops.map(it => it.planned.clock) == ["12:50", "13:30"]
    expect trips.eli.send(Server.dock.my_store()).deliveries[0].stop == late.stops[1]

    stay_until(depot.kim, "12:00")
    expect verdicts(trips) == (:saved, :at_risk) and depot.shown_run(b) == late
    stay_until(trips.eli, "14:00")
    expect verdicts(trips) == (:saved, :saved)

    depot.replan(b, plan => { plan.follows = none })
    expect times(trips, b) == ["12:30", "12:50", "13:30"] and verdicts(trips).1 is :on_track
    expect depot.shown_run(b).stops[1].reply is :offered(_, until) and until.clock == "14:00"
  })
}

test "delay is carried through every later trip, and so is a change of plan" {
  play(() => {
    trips = TwoTrips()
    (b, c) = (trips.b, trips.depot.create(trips.plan_c()))
    trips.depot.drive(trips.a, ["10:30"])
    expect (times(trips, b)[0], misses(trips, b)) == ("13:20", [0, 35])
    expect (times(trips, c)[0], misses(trips, c)) == ("15:00", [20])

    trips.depot.replan(trips.a, plan => plan.stops.truncate(2))
    expect times(trips, b) == ["12:45", "13:05", "13:45"] and times(trips, c) == ["14:25", "14:45"]
  })
}

test "a plan with too little time between trips can be saved, and isn't overdue before it's ready" {
  play(() => {
    trips = TwoTrips()
    trips.depot.replan(trips.b, plan => { plan.departs = clock("09:10") })
    trips.depot.drive(trips.a, ["09:00", "09:50"])
    run = trips.depot.shown_run(trips.b)
    expect (run.departs.clock, run.overdue, run.verdict) == ("12:10", 0, :on_track)
  })
}

test "a follower's first check-in is overdue from its ready time" {
  play(() => {
    trips = TwoTrips()
    trips.depot.drive(trips.a, ["10:00", "10:50", "11:25", "12:00"])
    stay_until(trips.eli, "15:00")
    expect turnaround(trips, trips.b) == ["12:30", "12:50"]
    for (now, overdue, verdict) in [
      ("12:50", 0, Verdict.saved),
      ("13:05", 15, Verdict.saved),
      ("13:06", 16, Verdict.no_word),
    ] {
      wait_until(now)
      run = trips.depot.shown_run(trips.b)
      expect (run.overdue, run.verdict) == (overdue, verdict)
    }
  })
}

test "while a run is quiet, so are its later trips" {
  play(() => {
    trips = TwoTrips()
    c = trips.depot.create(trips.plan_c())
    trips.depot.drive(trips.a, ["09:00", "09:50", "10:45"])
    wait_until("11:35")
    expect todays_runs(trips.depot).map(it => it.verdict) == [:on_track, :on_track, :on_track]
    wait_until("11:36")
    expect todays_runs(trips.depot).map(it => it.verdict) == [:no_word, :no_word, :no_word]
    run = trips.depot.shown_run(trips.b)
    expect (run.departs.clock, run.overdue) == ("12:30", 0)
    expect not run.stops.any(it => it.is_unconfirmed)

    wait_until("11:56")
    expect verdicts(trips).1 is :at_risk and misses(trips, trips.b) == [0, 1]

    trips.depot.call_off(c)
    expect turnaround(trips, c) == [] and not trips.depot.shown_run(c).stops[0].is_run_quiet
  })
}
