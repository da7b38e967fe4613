import time
import ../share/hours { between }
import ../share/plan { PlannedStop }
import ./run { CheckIn, Schedule, Opening, stop_with }

fn stop(driving: Int, unloading: Int, opens: Minute, closes: Minute) -> Stop {
  planned = PlannedStop { store_id: "", driving, unloading, hours: between("00:00", "00:00") }
  stop_with(planned, Opening { opens, closes })
}

fn run_to(stops: List<Stop>, left_at: [Minute]) -> Run {
  Run {
    schedule: Schedule {
      truck: "Truck",
      driver_id: "",
      day: time.date(Moment.epoch()),
      departs: 0,
      stops,
    },
    check_ins: left_at.map(minute => CheckIn { left_at: minute, is_delivered: true }),
  }
}

// As planned, this arrives at 30, 70 and 130. It waits 20 minutes at the second stop, and has 5 to
// spare at the third.
fn usual_run(left_at: [Minute]) -> Run {
  run_to([stop(30, 20, 0, 180), stop(20, 15, 90, 180), stop(25, 10, 0, 135)], left_at)
}

fn arrivals(run: Run, now: Minute) -> List<Minute> {
  of_run(run, none, [none, none, none], now).stops
    .filter(it => it.status.is_ahead)
    .map(it => it.expected.arrives)
}

test "a truck that's still at the depot leaves as planned, or now if that's later" {
  expect arrivals(usual_run([]), -60) == [30, 70, 130]
  expect arrivals(usual_run([]), 35) == [65, 105, 145]
  expect arrivals(Run { ..usual_run([]), holdup: 35 }, 10) == [65, 105, 145]
}

test "the outlook goes on from the latest check-in, and any hold-up since" {
  expect arrivals(usual_run([0, 85]), 85) == [105, 145]
  expect arrivals(Run { ..usual_run([0, 85]), holdup: 10 }, 90) == [115, 155]
  expect arrivals(usual_run([0, 50, 95]), 95) == [120]
}

test "an offer saves a run only if it lasts until the truck comes" {
  (offer, missed_by, expected) = each<(Minute?, Int, Verdict)>(
    (none, 10, Verdict.at_risk),
    (some(144), 1, Verdict.at_risk),
    (some(145), 0, Verdict.saved),
  )
  shown = of_run(usual_run([35]), none, [some(200), none, offer], 35)
  expect shown.stops.map(it => it.missed_by) == [0, 0, missed_by]
  expect shown.verdict == expected
}

test "an offer that isn't needed doesn't count as saving the run" {
  expect of_run(usual_run([25]), none, [none, none, some(150)], 25).verdict is :on_track
}

test "a check-in is overdue from when unloading should have ended" {
  (run, overdue) = each(
    (usual_run([]), 110),
    (usual_run([0]), 60),
    (usual_run([0, 50]), 5),
    (usual_run([0, 50, 105]), 0),
  )
  expect of_run(run, none, [none, none, none], 110).overdue == overdue
}

data DrawnStop { driving: u8, unloading: u8, opens: u8, length: u8 }

fn drawn_run(drawn: [DrawnStop], left_at: Minute) -> Run {
  stops = drawn.map(it => {
    opens = Int(it.opens) * 4
    stop(Int(it.driving) + 1, Int(it.unloading) / 2 + 1, opens, opens + it.length)
  })

  run_to(stops, [left_at])
}

test "the minutes missed match a truck that's followed minute by minute" (
  drawn: List<DrawnStop>,
  delay: u8,
) {
  run = drawn_run(drawn, delay)
  var clock = Int(delay), missed = List<Int>()
  for next in run.schedule.stops {
    clock += next.driving
    var minutes_shut = 0
    for _ in next.opening.closes..clock { minutes_shut += 1 }
    missed.push(minutes_shut)
    while clock < next.opening.opens { clock += 1 }
    clock += next.unloading
  }

  expect of_run(run, none, drawn.map(_ => none), delay).stops.map(it => it.missed_by) == missed
}

test "a run is saved if each store offers what's asked, and no offer moves an arrival" (
  drawn: List<DrawnStop>,
  delay: u8,
  later: u8,
) {
  (run, now) = (drawn_run(drawn, delay), Int(delay) + later)
  asked = of_run(run, none, drawn.map(_ => none), now).stops
  granted = of_run(run, none, asked.map(it => some(it.closes + it.missed_by)), now)
  expect granted.verdict is not :at_risk
  expect granted.stops.map(it => it.expected) == asked.map(it => it.expected)
}
