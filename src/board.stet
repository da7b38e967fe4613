// The dispatchers' board of a day's runs, and one run in full.
import time { Date }
import zone { Zone }
import server/backend { Now, ServerZone, Staff }
import ../share/plan { Plan }
import ./access
import ./depot_time { minute_of }
import ./run_view { RunView, Time, show_run, time_at }
import ./scheduling { plan_of }
import ./state { State }
import ./trips { Endings }

pub data Board { day: Date, today: Date, now: Time, runs: List<RunView> }

// With no day this is today's board, which also has the runs that are still open from earlier, and
// any of tomorrow's that a driver has already started or reported a hold-up on. Those that need
// attention come first.
export query of_day(staff: Staff, db: State, now: Now, depot: ServerZone, chosen: Date?) -> Board {
  today = depot.to_local(now).date
  day = chosen else today
  caller = access.dispatcher(staff)
  var ids = db.runs.all_with_key(it => it.day, day).keys()
  if day == today {
    tomorrow = today.plus_days(1) else panic("the calendar doesn't end today")
    ids += db.runs.all_by(it => it.open_day).before(today).keys()
    ids += db.runs.all_with_key(it => it.open_day, tomorrow).keys().filter(id => {
      run = access.whole_run(db, caller, id)
      run.has_started() or run.holdup > 0
    })
  }

  minute = minute_of(now)
  var known = Endings()
  var runs = ids.map(id => {
    run = access.whole_run(db, caller, id)
    show_run(db, depot, id, run, trips.earlier_trip(db, run, edit known, minute), minute)
  })

  runs.sort_by(run => (Int(run.verdict), run.planned_departure.minute))
  Board { day, today, now: time_at(depot, minute), runs }
}

pub data RunDetail { run: RunView, plan: Plan, now: Time, hour_marks: List<Time> }

export query one_run(staff: Staff, db: State, now: Now, depot: ServerZone, id: Text) -> RunDetail {
  saved = access.whole_run(db, access.dispatcher(staff), id)
  minute = minute_of(now)
  run = show_run(db, depot, id, saved, trips.earlier_trip_of_one(db, saved, minute), minute)
  RunDetail {
    run,
    plan: plan_of(saved.schedule, depot),
    now: time_at(depot, minute),
    hour_marks: hour_marks(depot, run),
  }
}

// Between two and eight hours, evenly spaced, that span both the run and its plan.
fn hour_marks(depot: Zone, run: RunView) -> List<Time> {
  start = min(run.departs.minute, run.planned_departure.minute)
  drawn = run.stops.filter(it => it.status is not :called_off)
  end = (drawn.map(it => it.leaves.minute) + run.stops.map(it => it.planned.minute)).max()
    else start
  first = start - depot_time.local(depot, start).time.minute
  hours = (end - first) / 60 + 1
  step = hours.ceil_div(7)
  List.filled_by(hours.ceil_div(step) + 1, i => time_at(depot, first + i * step * 60))
}
