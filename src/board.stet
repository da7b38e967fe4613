// The dispatchers' board of a day's runs, and one run in full.
import time { Date }
import server/backend { Now, ServerZone, Staff }
import ./access
import ./depot_time { minute_of }
import ./run_view { RunView, Time, show_run, time_at }
import ./state { State }

pub data Board { day: Date, today: Date, now: Time, runs: List<RunView> }

// With no day this is today's board, which also has the runs that are still open from earlier.
// Those that need attention come first.
export query of_day(staff: Staff, db: State, now: Now, depot: ServerZone, chosen: Date?) -> Board {
  today = depot.to_local(now).date
  day = chosen else today
  var ids = db.runs.all_with_key(it => it.day, day).keys()
  if day == today {
    ids += db.runs.all_by(it => it.open_day).before(today).keys()
  }

  caller = access.dispatcher(staff)
  var runs =
    ids.map(id => show_run(db, depot, id, access.whole_run(db, caller, id), minute_of(now)))
  runs.sort_by(run => (Int(run.verdict), run.planned_departure.minute))
  Board { day, today, now: time_at(depot, minute_of(now)), runs }
}
