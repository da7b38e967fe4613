// The dispatchers' board of a day's runs, and one run in full.
import time { Date }
import zone { Zone }
import server/backend { Now, ServerZone, Staff }
import ../share/plan { Plan }
import ./access { Caller }
import ./depot_time { minute_of }
import ./links
import ./projection { Minute }
import ./run { Run }
import ./run_view { NamedRun, RunView, Time, show_run, time_at }
import ./scheduling { plan_of }
import ./state { State }
import ./trips { Endings }

pub data Board { day: Date, today: Date, now: Time, runs: List<RunView> }

// With no day this is today's board, which also has the runs that are still open from earlier, and
// any of tomorrow's that a driver has already started or reported a hold-up on, or that won't be
// ready in time. Those that need attention come first.
export query of_day(staff: Staff, db: State, now: Now, depot: ServerZone, chosen: Date?) -> Board {
  today = depot.to_local(now).date
  day = chosen else today
  (caller, minute) = (access.dispatcher(staff), minute_of(now))
  var known = Endings()
  var ids = db.runs.all_with_key(it => it.day, day).keys()
  if day == today {
    tomorrow = today.plus_days(1) else panic("the calendar doesn't end today")
    ids += db.runs.all_by(it => it.open_day).before(today).keys()
    ids += db.runs.all_with_key(it => it.open_day, tomorrow).keys().filter(id => {
      run = access.whole_run(db, caller, id)
      run.has_started()
        or run.has_standing_report()
        or (trips.earlier_trip(db, run, edit known, minute) is some(trip)
          and trip.ready > run.schedule.departs)
    })
  }

  var runs = ids.map(id => {
    show_with_link(db, caller, depot, id, access.whole_run(db, caller, id), edit known, minute)
  })

  mark_later_risks(db, caller, edit runs, edit known, minute)
  runs.sort_by(run => (Int(run.verdict), run.planned_departure.minute))
  Board { day, today, now: time_at(depot, minute), runs }
}

fn show_with_link(
  db: State,
  caller: Caller,
  depot: Zone,
  id: Str,
  run: Run,
  edit known: Endings,
  now: Minute,
) -> RunView {
  proved require known.are_true(db, now)
  claim known.are_true(db, now)

  var shown = show_run(db, depot, id, run, edit known, now)
  shown.follows = run.link().map(link => links.named(db, caller, depot, link.run_id))
  shown
}

// This takes the latest runs first, so that no trip is looked at twice. Those that aren't on this
// board count too.
fn mark_later_risks(
  db: State,
  caller: Caller,
  edit runs: List<RunView>,
  edit known: Endings,
  now: Minute,
) {
  proved require known.are_true(db, now)

  var has_risk_from = Map<Text, Bool>()  // by id, for that run and those after it
  runs.sort_by(run => -run.planned_departure.minute)
  for edit run in runs {
    var next = db.follower_of(run.id)
    while next is some(id)
        and not has_risk_from.has(id)
        and not is_at_risk(db, caller, id, edit known, now) {
      next = db.follower_of(id)
    }

    // The walk ends at a trip that's already marked, at one that's at risk, or after the last.
    run.has_later_trip_at_risk = next is some(id) and has_risk_from.get(id) != false
    has_risk_from[run.id] = run.has_later_trip_at_risk or run.verdict is :at_risk
  }
}

fn is_at_risk(db: State, caller: Caller, id: Str, edit known: Endings, now: Minute) -> Bool {
  proved require known.are_true(db, now)
  claim known.are_true(db, now)

  trips.outlook_of(db, id, access.whole_run(db, caller, id), edit known, now).verdict is :at_risk
}

pub data RunDetail {
  run: RunView,
  plan: Plan,
  follower: NamedRun?,
  can_plan_next_trip: Bool,
  now: Time,
  hour_marks: List<Time>,
}

export query one_run(staff: Staff, db: State, now: Now, depot: ServerZone, id: Text) -> RunDetail {
  (caller, minute) = (access.dispatcher(staff), minute_of(now))
  saved = access.whole_run(db, caller, id)
  var known = Endings()
  run = show_with_link(db, caller, depot, id, saved, edit known, minute)
  follower = db.follower_of(id).map(later_id => links.named(db, caller, depot, later_id))

  // A new run can't be for a day that has passed.
  is_recent = time.days_between(run.day, depot.to_local(now).date) <= 1
  RunDetail {
    run,
    plan: plan_of(saved.schedule, depot),
    follower,
    can_plan_next_trip: is_recent and follower is none and not saved.is_called_off,
    now: time_at(depot, minute),
    hour_marks: hour_marks(depot, run),
  }
}

// Between two and eight hours, evenly spaced, that span both the run and its plan.
fn hour_marks(depot: Zone, run: RunView) -> List<Time> {
  start = min(run.departs.minute, run.planned_departure.minute)
  drawn = run.stops.filter(it => it.status is not :called_off)
  end = (drawn.map(it => it.leaves.minute) + run.stops.map(it => it.planned.minute)).max()
    else start
  first = start - depot_time.local(depot, start).time.minute
  hours = (end - first) / 60 + 1
  step = hours.ceil_div(7)
  List.filled_by(hours.ceil_div(step) + 1, i => time_at(depot, first + i * step * 60))
}
