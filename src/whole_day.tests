// A dispatcher, a driver and three receivers act on one run in any order. The server has to accept
// and refuse just what a plain model of NOTES.md does, and to show each of them the model's times.
import calls { Edit, Seen }
import time { TimeOfDay }
import server/scenarios { Reply, TestClient, kill, start, wait }
import ../share/hours { Hours, clock_text }
import ../share/plan { Plan, PlannedStop }
import ./cab { Departure }
import ./depot {
  Depot, at, hired, leaving, monday, offer, receiving, shortening, shown_departure, todays_runs,
}
import ./dock
import ./main { play }
import ./offers { Terms }
import ./outlook { Verdict }
import ./planning
import ./run_view { StopView }

type Place = mill | quay | kingsway
type Minutes = Int where 0 <= it <= 40
type Choice = offer(extra: Minutes) | decline | withdraw
type PlanEdit = move_last | drop | close_sooner
type Setter = receiver | dispatcher

type Action =
  | let_pass(Minutes)
  | look  // The next check-in goes by what the driver sees now.
  | check_in
  | check_in_late(ago: Minutes)
  | hold_up(Minutes)
  | answer(Place, Choice)
  | replan(Place, PlanEdit)
  | set_hours(Place, Setter, tens_after_six: Minutes, more_tens_open: Minutes)
  | call_off
  | crash

type Actions = List<Action> where it.size <= 20

test "the server agrees with a plain model of a run" (actions: Actions) with scenarios {
  set_time_limit(5m)
  play(() => compare(actions))
}

// Generated actions seldom get this far.
test "it agrees on a late run whose offers lapse, bind and save it" with scenarios {
  play(() => compare([
    :let_pass(40), :check_in, :hold_up(20), :answer(:kingsway, :offer(40)),
    :replan(:kingsway, :close_sooner), :replan(:quay, :move_last), :answer(:kingsway, :offer(5)),
    :answer(:quay, :offer(10)), :let_pass(40), :let_pass(25), :check_in_late(2), :crash,
    :answer(:kingsway, :withdraw), :answer(:kingsway, :offer(4)), :answer(:kingsway, :offer(30)),
    :replan(:kingsway, :drop), :answer(:quay, :decline), :check_in, :answer(:kingsway, :offer(40)),
    :check_in, :answer(:quay, :offer(40)), :call_off,
  ]))
}

test "it agrees on a run that goes quiet at the depot, and again on the road" with scenarios {
  play(() => compare([
    :let_pass(14), :let_pass(0), :hold_up(5), :let_pass(18), :let_pass(0),
    :answer(:kingsway, :offer(40)), :hold_up(5), :hold_up(5), :hold_up(0), :check_in, :let_pass(40),
    :let_pass(23), :let_pass(0), :hold_up(1), :hold_up(10), :let_pass(20),
    :answer(:kingsway, :withdraw), :call_off,
  ]))
}

test "it agrees on adjusting stops to new hours, until the driver leaves for them" with scenarios {
  play(() => compare([
    :replan(:kingsway, :close_sooner),
    :answer(:kingsway, :offer(20)),
    :set_hours(:kingsway, :receiver, 0, 35),
    :set_hours(:quay, :dispatcher, 31, 4),
    :set_hours(:quay, :dispatcher, 27, 8),
    :set_hours(:kingsway, :dispatcher, 6, 29),
    :crash,
    :answer(:kingsway, :decline),
    :set_hours(:kingsway, :receiver, 32, 3),
    :check_in,
    :answer(:mill, :offer(10)),
    :set_hours(:mill, :receiver, 0, 5),
    :replan(:quay, :drop),
    :set_hours(:quay, :receiver, 18, 0),
    :replan(:quay, :move_last),
    :replan(:quay, :close_sooner),
    :replan(:quay, :close_sooner),
    :replan(:quay, :close_sooner),
    :replan(:quay, :close_sooner),
    :call_off,
    :set_hours(:quay, :receiver, 0, 40),
  ]))
}

test "it agrees on check-ins that go by an earlier look" with scenarios {
  play(() => compare([
    :look, :replan(:mill, :close_sooner), :check_in, :look, :set_hours(:quay, :receiver, 0, 40),
    :check_in, :look, :set_hours(:quay, :dispatcher, 6, 20), :check_in, :look,
    :answer(:quay, :offer(10)), :check_in, :look, :set_hours(:kingsway, :receiver, 0, 40),
    :answer(:kingsway, :offer(10)), :hold_up(5), :check_in, :look, :replan(:kingsway, :drop),
    :check_in,
  ]))
}

// ## The model
// Its times are in minutes since midnight.

data ModelStop { planned: PlannedStop, offer: Int? = none }

// `usual` has each place's usual stop, with the hours that its store now has.
data Model {
  usual: List<PlannedStop>,
  stops: List<ModelStop>,
  now: Int = 9 * 60,
  check_ins: List<Int> = [],
  holdup: Int = 0,  // on the road
  due_out: Int = 9 * 60,
  is_called_off: Bool = false,
  looked_at: Look? = none,
}

data Look { next: ModelStop? }

// A stop that's still ahead.
data Forecast { store_id: Text, arrives: Int, missed_by: Int, offer: Int?, is_unconfirmed: Bool }

fn in_minutes(clock: TimeOfDay) -> Int { clock.hour * 60 + clock.minute }

fn clock_at(minutes: Int) -> TimeOfDay { TimeOfDay.from_ms_since_midnight(minutes * 60_000) }

// These end the same day, and are never far enough from an arrival for it to get another day's.
fn drawn_hours(tens_after_six: Int, more_tens_open: Int) -> Hours {
  opens = 6 * 60 + 10 * tens_after_six
  Hours { opens: clock_at(opens), closes: clock_at(opens + 10 + 10 * more_tens_open) }
}

// Returns whether the action is allowed.
fn Model.apply(edit self, action: Action) -> Bool {
  is_over = @is_called_off or @check_ins.size == @stops.size + 1
  if is_over and action is not :let_pass(_) | :look | :set_hours(_, _, _, _) | :crash {
    return false
  }

  match action {
    :let_pass(minutes) => @now += minutes
    :look => @looked_at = @look()
    :check_in => return @check_in(@now)
    :check_in_late(ago) => return @check_in(@now - ago)
    :hold_up(minutes) if not @check_ins.is_empty() => @holdup = minutes
    :hold_up(0) => @due_out = 9 * 60
    :hold_up(minutes) => @due_out = max(9 * 60, @now) + minutes
    :answer(place, choice) => return @answer(copy @usual[Int(place)].store_id, choice)
    :replan(place, change) => {
      (next, fixed) = (edited(@stops, @usual[Int(place)], change), @check_ins.size)
      if next.is_empty() or next.size < fixed or next[..fixed] != @stops[..fixed] { return false }
      if next.any(it => it.planned.hours.closes <= it.planned.hours.opens) { return false }
      @stops = next
    }
    :set_hours(place, setter, from, length) => {
      (was, hours) = (copy @usual[Int(place)], drawn_hours(from, length))
      is_longer = hours.opens < was.hours.opens or hours.closes > was.hours.closes
      if is_longer and setter is :dispatcher { return false }
      @usual[Int(place)].hours = hours
      if not is_over and hours != was.hours { @adjust(was, hours) }
    }
    :call_off => @is_called_off = true
    :crash => {}
  }

  true
}

fn Model.adjust(edit self, was: PlannedStop, usual: Hours) {
  position = @stops.find_where(it => it.planned.store_id == was.store_id) else return
  if position < @check_ins.size { return }
  edit stop = @stops[position]
  own = stop.planned.hours
  part = Hours { opens: max(own.opens, usual.opens), closes: min(own.closes, usual.closes) }
  hours = if own == was.hours or part.closes <= part.opens { usual } else { part }
  if hours != own {
    stop = ModelStop { planned: PlannedStop { ..stop.planned, hours } }
  }
}

fn Model.look(self) -> Look { Look { next: @stops.get(@check_ins.size) } }

fn Model.check_in(edit self, left_at: Int) -> Bool {
  if @looked_at.take() is some(seen) and seen != @look() { return false }
  if @check_ins.any(earlier => earlier > left_at) { return false }
  @check_ins.push(left_at)
  @holdup = 0
  true
}

fn Model.answer(edit self, store_id: Str, choice: Choice) -> Bool {
  position = @stops.find_where(it => it.planned.store_id == store_id) else return false
  if @check_ins.size > position + 1 { return false }
  promised = if @check_ins.size == position + 1 { @stops[position].offer } else { none }
  if choice is :offer(extra) {
    until = in_minutes(@stops[position].planned.hours.closes) + extra
    if extra == 0 or until < @now or until < (promised else until) { return false }
    @stops[position].offer = until
  } else {
    if promised is not none { return false }
    @stops[position].offer = none
  }

  true
}

// Moving a stop that has been dropped puts it back.
fn edited(take stops: List<ModelStop>, usual: PlannedStop, change: PlanEdit) -> List<ModelStop> {
  match (change, stops.find_where(it => it.planned.store_id == usual.store_id)) {
    (:move_last, none) => stops.push(ModelStop { planned: usual })
    (_, none) => {}
    (:move_last, some(position)) => {
      moved = stops.remove(position)
      stops.push(moved)
    }
    (:drop, some(position)) => _ = stops.remove(position)
    (:close_sooner, some(position)) => {
      edit stop = stops[position]
      stop.planned.hours.closes = stop.planned.hours.closes.plus(-3m)
      stop.offer = none
    }
  }

  stops
}

fn Model.is_quiet(self) -> Bool {
  if @is_called_off or @check_ins.size > @stops.size { return false }
  left = @check_ins.last() else return @now > @due_out + 15
  PlannedStop { driving, unloading, hours, .. } = @stops[@check_ins.size - 1].planned
  @now > max(left + @holdup + driving, in_minutes(hours.opens)) + unloading + 15
}

fn Model.verdict(self) -> Verdict {
  ahead = @forecasts()
  if ahead.is_empty() {
    return if @is_called_off { :called_off } else { :finished }
  }

  if ahead.any(it => it.missed_by > 0) { return :at_risk }
  if @is_quiet() { return :no_word }
  needs_offer = ahead.any(forecast => @stops.any(stop => {
    stop.planned.store_id == forecast.store_id
      and forecast.arrives > in_minutes(stop.planned.hours.closes)
  }))

  if needs_offer { :saved } else { :on_track }
}

fn Model.forecasts(self) -> List<Forecast> {
  var ahead = List<Forecast>()
  var clock = @check_ins.last().map(left => left + @holdup) else max(@due_out, @now)
  for position, stop in @stops {
    if @is_called_off or @check_ins.size > position + 1 { continue }
    PlannedStop { store_id, driving, unloading, hours } = stop.planned
    clock += driving
    missed_by = max(0, clock - (stop.offer else in_minutes(hours.closes)))
    is_unconfirmed = @is_quiet() and @check_ins.size == position + 1 and missed_by == 0
    ahead.push(Forecast { store_id, arrives: clock, missed_by, offer: stop.offer, is_unconfirmed })
    clock = max(max(clock, in_minutes(hours.opens)) + unloading, @now)
  }

  ahead
}

// ## The server

// `receivers` are in the order of the `usual` plan's stops.
data Day {
  depot: Depot,
  usual: Plan,
  run_id: Text,
  receivers: List<TestClient>,
  looked_at: Departure? = none,
}

fn compare(actions: [Action]) {
  depot = Depot()
  receivers: List<TestClient> = [
    hired(depot.admin, "Mia", :receiver, depot.mill),
    hired(depot.admin, "Quinn", :receiver, depot.quay),
    copy depot.kim,
  ]
  var day = Day { usual: depot.usual_plan(), run_id: depot.plan_run(), receivers, depot }
  var model = Model {
    usual: day.usual.stops,
    stops: day.usual.stops.map(planned => ModelStop { planned }),
  }

  for action in actions {
    // Each action starts on a new minute, so that the clock can't tick in the middle of it.
    model.now += 1
    before = copy model
    is_allowed = model.apply(action)
    wait(monday.start_of_day() + 1m * model.now - Clock.now())
    expect day.is_accepted(action, before) == is_allowed
    day.expect_screens(model)
  }
}

fn Day.is_accepted(edit self, action: Action, before: Model) -> Bool {
  (admin, dan) = (@depot.admin, @depot.dan)
  plan = Plan { ..@usual, stops: before.stops.map(it => it.planned) }
  reply = match action {
    :let_pass(_) => return true
    :look => {
      @looked_at = @look()
      return true
    }
    :check_in => @check_in(0)
    :check_in_late(ago) => @check_in(ago)
    :hold_up(minutes) =>
      dan.post_call(Server.cab.report_holdup(@run_id, before.check_ins.size, minutes))
    :answer(place, choice) => @answer(place, choice)
    :replan(place, change) => {
      stops = edited(before.stops, before.usual[Int(place)], change).map(it => it.planned)
      admin.post_call(Server.planning.update(@run_id, Edit.of(plan, Plan { ..plan, stops })))
    }
    :set_hours(place, setter, from, length) => @set_hours(place, setter, drawn_hours(from, length))
    :call_off => admin.post_call(Server.planning.call_off(@run_id, Seen.of(plan)))
    :crash => {
      kill()
      start([])
      return true
    }
  }

  expect reply.status() < 500
  reply.status() == 200
}

fn Day.look(self) -> Departure { shown_departure(@depot.dan, @run_id) }

fn Day.check_in(edit self, ago: Minutes) -> Reply {
  departure = @looked_at.take() else @look()
  @depot.dan.post_call(leaving(departure, minutes_ago: ago))
}

fn Day.set_hours(self, place: Place, setter: Setter, hours: Hours) -> Reply {
  (receiver, store_id) = (@receivers[Int(place)], @usual.stops[Int(place)].store_id)
  (opens, closes) = (clock_text(hours.opens), clock_text(hours.closes))
  match setter {
    :receiver => receiver.post_call(receiving(receiver, opens, closes))
    :dispatcher => @depot.admin.post_call(shortening(@depot, store_id, opens, closes))
  }
}

// A receiver whose stop has been dropped makes up its terms.
fn Day.answer(self, place: Place, choice: Choice) -> Reply {
  receiver = @receivers[Int(place)]
  shown = receiver.send(Server.dock.my_store())
  terms = shown.deliveries.first()?.terms else Terms {
    run_id: @run_id,
    store_id: shown.store_id,
    closes: at("12:00"),
    offered_until: none,
    is_binding: false,
  }

  receiver.post_call(match choice {
    :offer(extra) => Server.offers.stay_open(
      Seen.of(terms),
      TimeOfDay.from_ms_since_midnight((terms.closes + extra) * 60_000),
    )
    :decline => Server.offers.decline(Seen.of(terms))
    :withdraw => Server.offers.withdraw(Seen.of(terms))
  })
}

fn Day.expect_screens(self, model: Model) {
  expected = model.forecasts()
  for run in [todays_runs(@depot)[0], @depot.dan.send(Server.cab.my_runs()).runs[0].run] {
    expect forecasts_in(run.stops) == expected and run.verdict == model.verdict()
    expect run.stops.map(it => it.hours) == model.stops.map(it => it.planned.hours)
  }

  for receiver in @receivers {
    shown = receiver.send(Server.dock.my_store())
    expect forecasts_in(shown.deliveries.map(it => it.stop))
      == expected.filter(it => it.store_id == shown.store_id)
    other_misses = expected.count(it => it.store_id != shown.store_id and it.missed_by > 0)
    expect shown.deliveries.all(it => it.other_misses == other_misses)
    expect shown.deliveries.all(it => it.stop.is_run_quiet == model.is_quiet())
  }
}

fn forecasts_in(stops: [StopView]) -> List<Forecast> {
  midnight = at("00:00")
  stops.filter(it => it.status.is_ahead).map(stop => Forecast {
    store_id: stop.store_id,
    arrives: stop.arrives.minute - midnight,
    missed_by: stop.missed_by,
    offer: if stop.reply is :offered(_, until) { until.minute - midnight } else { none },
    is_unconfirmed: stop.is_unconfirmed,
  })
}
