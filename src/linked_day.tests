// A dispatcher links and moves three runs while their driver works through them. The server has to
// accept and refuse just what a plain model of NOTES.md does, and to show everyone the model's
// times. src/whole_day.tests has the model of one run's stops and offers.
import calls { Edit, Seen }
import time { TimeOfDay }
import server/scenarios { kill, start, wait }
import ../share/hours { between }
import ../share/plan { Link, Plan }
import ./cab
import ./depot { Depot, at, leaving, monday, shown_departure, todays_runs }
import ./dock
import ./main { play }
import ./outlook { Verdict }
import ./planning
import ./run_view { RunView }

type Trip = a | b | c
type Minutes = Int where 0 <= it <= 40

type Action =
  | let_pass(Minutes)
  | check_in(Trip)
  | check_in_late(Trip, ago: Minutes)
  | hold_up(Trip, Minutes)
  | link(Trip, before: Trip, reloading: Minutes)
  | unlink(Trip)
  | move(Trip, tens_after_nine: Minutes)
  | call_off(Trip)
  | crash

type Actions = List<Action> where it.size <= 20

test "the server agrees with a plain model of linked runs" (actions: Actions) with scenarios {
  set_time_limit(5m)
  play(() => compare(actions))
}

// Generated actions seldom get this far.
test "it agrees on a late truck that makes all three trips" with scenarios {
  play(() => compare([
    :let_pass(20), :check_in(:b), :check_in(:a), :hold_up(:a, 15), :hold_up(:c, 5), :let_pass(40),
    :let_pass(20), :check_in(:a), :check_in_late(:b, 2), :hold_up(:b, 10), :link(:b, :a, 40),
    :move(:b, 12), :move(:b, 9), :unlink(:b), :link(:c, :a, 0), :link(:b, :a, 0), :link(:c, :b, 5),
    :link(:b, :a, 3), :crash, :let_pass(40), :check_in_late(:b, 5), :unlink(:b), :call_off(:b),
    :let_pass(40), :let_pass(10), :check_in(:b), :let_pass(34), :let_pass(0), :hold_up(:c, 1),
    :check_in(:c), :check_in(:c),
  ]))
}

test "it agrees on a report that stands while its run is put off" with scenarios {
  play(() => compare([
    :unlink(:c), :move(:c, 12), :hold_up(:c, 40), :move(:c, 15), :check_in(:c), :hold_up(:c, 20),
    :link(:c, :b, 0), :hold_up(:c, 0), :unlink(:c), :hold_up(:c, 0), :hold_up(:c, 0),
    :hold_up(:c, 5),
  ]))
}

// ## The model
// Its times are in minutes since midnight. Each run only goes to Kingsway, which closes at 11:15.

const driving = 25
const unloading = 10
const driving_back = 15
const closes = 11 * 60 + 15

data ModelRun {
  departs: Int,
  before: Int? = none,
  reloading: Int = 0,
  check_ins: List<Int> = [],
  held_until: Int? = none,  // at the depot
  holdup: Int = 0,          // on the road
  is_called_off: Bool = false,
}

data Model { runs: List<ModelRun>, now: Int = 9 * 60 }

// Returns whether the action is allowed. If it isn't, the model may be left half changed.
fn Model.apply(edit self, action: Action) -> Bool {
  if action is :let_pass(minutes) { @now += minutes }
  i = trip_of(action) else return true
  (ready, is_waiting) = (@ready(i), @is_on_earlier_trip(i))
  earliest = @runs[i].before.map(before => @runs[before].check_ins.last() else 0) else 0
  edit run = @runs[i]
  if run.is_called_off or run.check_ins.size == 2 { return false }
  has_left = run.check_ins.size == 1
  match action {
    :check_in(_) | :check_in_late(_, _) => {
      left = if action is :check_in_late(_, ago) { @now - ago } else { @now }
      if is_waiting or left < max(run.check_ins.last() else earliest, run.departs - 120) {
        return false
      }

      run.check_ins.push(left)
      run.holdup = 0
    }
    :hold_up(_, _) if is_waiting => return false
    :hold_up(_, _) if run.held_until is none and @now < run.departs - 120 => return false
    :hold_up(_, minutes) if has_left => run.holdup = minutes
    :hold_up(_, 0) => run.held_until = none
    :hold_up(_, minutes) => run.held_until = max(max(run.departs, @now), ready else 0) + minutes
    :link(_, before, reloading) => {
      if has_left and (run.before != Int(before) or run.reloading != reloading) { return false }
      run.before = Int(before)
      run.reloading = reloading
    }
    :unlink(_) => {
      if has_left and run.before is not none { return false }
      run.before = none
    }
    :move(_, tens) => {
      if has_left and run.departs != 9 * 60 + tens * 10 { return false }
      run.departs = 9 * 60 + tens * 10
      if (run.held_until else 0) <= run.departs { run.held_until = none }
    }
    :call_off(_) => run.is_called_off = true
    :let_pass(_) | :crash => {}
  }

  @has_sound_links()
}

fn trip_of(action: Action) -> Int? {
  match action {
    :check_in(trip) | :check_in_late(trip, _) | :hold_up(trip, _) | :link(trip, _, _) => Int(trip)
    :unlink(trip) | :move(trip, _) | :call_off(trip) => Int(trip)
    :let_pass(_) | :crash => none
  }
}

fn Model.has_sound_links(self) -> Bool {
  counted = @runs.filter(it => not it.is_called_off)
  counted.all(run => {
    before = run.before else return true
    not @runs[before].is_called_off
      and @runs[before].departs < run.departs
      and counted.count(it => it.before == before) == 1
  })
}

// The run that this one is waiting for.
fn Model.awaited(self, i: Int) -> Int? {
  if @runs[i].is_called_off or @runs[i].check_ins.size > 0 { none } else { @runs[i].before }
}

fn Model.is_on_earlier_trip(self, i: Int) -> Bool {
  @awaited(i) is some(before) and @runs[before].check_ins.size < 2
}

fn Model.ready(self, i: Int) -> Int? {
  before = try @awaited(i)
  leaves = @runs[before].check_ins.get(1) else max(@arrives(before) + unloading, @now)
  leaves + driving_back + @runs[i].reloading
}

fn Model.due_out(self, i: Int) -> Int {
  max(max(@runs[i].departs, @runs[i].held_until else 0), @ready(i) else 0)
}

fn Model.arrives(self, i: Int) -> Int {
  left = @runs[i].check_ins.first() else max(@due_out(i), @now)
  left + @runs[i].holdup + driving
}

fn Model.verdict(self, i: Int) -> Verdict {
  if @runs[i].is_called_off { return :called_off }
  if @runs[i].check_ins.size == 2 { return :finished }
  if @arrives(i) > closes { return :at_risk }
  if @is_quiet(i) { :no_word } else { :on_track }
}

fn Model.is_quiet(self, i: Int) -> Bool {
  match @runs[i].check_ins.size {
    _ if @runs[i].is_called_off => false
    0 => @now > @due_out(i) + 15 or (@awaited(i) is some(before) and @is_quiet(before))
    1 => @now > @arrives(i) + unloading + 15
    _ => false
  }
}

fn Model.has_later_trip_at_risk(self, i: Int) -> Bool {
  next = @runs.find_where(it => it.before == i and not it.is_called_off) else return false
  @verdict(next) is :at_risk or @has_later_trip_at_risk(next)
}

// ## The server

data Day { depot: Depot, usual: Plan, ids: List<Text> }

fn compare(actions: [Action]) {
  var model = Model {
    runs: [
      ModelRun { departs: 9 * 60 },
      ModelRun { departs: 10 * 60, before: 0, reloading: 5 },
      ModelRun { departs: 10 * 60 + 40, before: 1 },
    ],
  }

  depot = Depot()
  hours = between("06:00", "11:15")
  usual = depot.one_stop_plan(depot.kingsway, hours, driving: driving, unloading: unloading)
  var day = Day { usual, depot, ids: [] }
  for run in model.runs { day.ids.push(depot.create(day.plan_for(run))) }

  for action in actions {
    // Each action starts on a new minute, so that the clock can't tick in the middle of it.
    model.now += 1
    var next = copy model
    is_allowed = next.apply(action)
    wait(monday.start_of_day() + 1m * next.now - Clock.now())
    expect day.is_accepted(action, model) == is_allowed
    if is_allowed { model = next }
    day.expect_screens(model)
  }
}

fn Day.plan_for(self, run: ModelRun) -> Plan {
  Plan {
    ..@usual,
    departs: TimeOfDay.from_ms_since_midnight(run.departs * 60_000),
    follows: run.before.map(i => Link {
      run_id: @ids[i],
      driving: driving_back,
      reloading: run.reloading,
    }),
  }
}

fn Day.is_accepted(self, action: Action, model: Model) -> Bool {
  if action is :crash {
    kill()
    start([])
  }

  i = trip_of(action) else return true
  (admin, dan, id, run) = (@depot.admin, @depot.dan, @ids[i], model.runs[i])
  edited = match action {
    :link(_, before, reloading) => ModelRun { ..run, before: Int(before), reloading }
    :move(_, tens) => ModelRun { ..run, departs: 9 * 60 + tens * 10 }
    _ => ModelRun { ..run, before: none }
  }

  reply = match action {
    :check_in(_) => dan.post_call(leaving(shown_departure(dan, id)))
    :check_in_late(_, ago) => dan.post_call(leaving(shown_departure(dan, id), minutes_ago: ago))
    :hold_up(_, minutes) => dan.post_call(Server.cab.report_holdup(id, run.check_ins.size, minutes))
    :call_off(_) => admin.post_call(Server.planning.call_off(id, Seen.of(@plan_for(run))))
    _ => admin.post_call(Server.planning.update(id, Edit.of(@plan_for(run), @plan_for(edited))))
  }

  expect reply.status() < 500
  reply.status() == 200
}

fn Day.expect_screens(self, model: Model) {
  (board, midnight) = (todays_runs(@depot), at("00:00"))
  cab = @depot.dan.send(Server.cab.my_runs()).runs.map(it => copy it.run)
  deliveries = @depot.kim.send(Server.dock.my_store()).deliveries
  for i, id in @ids {
    expect with_id(board, id).has_later_trip_at_risk == model.has_later_trip_at_risk(i)
    delivery = deliveries.first_where(it => it.run_id == id) else panic("it isn't listed")
    expect (delivery.whereabouts is :earlier_trip) == model.is_on_earlier_trip(i)
    for run in [with_id(board, id), with_id(cab, id), @depot.shown_run(id)] {
      expect run.verdict == model.verdict(i) and run.stops == [copy delivery.stop]
      expect run.turnaround.map(it => it.ready.minute - midnight) == model.ready(i)
    }

    expect delivery.stop.is_run_quiet == model.is_quiet(i)
    if delivery.stop.status.is_ahead {
      expect delivery.stop.arrives.minute - midnight == model.arrives(i)
    }
  }
}

fn with_id(runs: [RunView], id: Str) -> RunView {
  runs.first_where(it => it.id == id) else panic("it isn't listed")
}
