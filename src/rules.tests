// These tests break each rule on purpose. The mutations never do, so nothing else
// would notice if a rule were weakened or removed.
import error
import time
import zone { Zone }
import server/members
import server/saved_state
import ../share/hours { between }
import ../share/plan { Link, PlannedStop }
import ../share/supermarket { Store }
import ./state { Answer, database, Job }
import ./run { CheckIn, Schedule, Stop }

fn store_until(name: Str, closes: Str) -> Store { Store { name, hours: between("06:00", closes) } }

fn sample_state() -> State {
  var sample = State {}
  for id in ["mill", "quay", "spare"] { sample.stores.insert(id, store_until(id, "10:00")) }
  sample.jobs.insert("dan", :driver)
  sample.jobs.insert("mia", :receiver("mill"))
  sample.jobs.insert("quinn", :receiver("quay"))
  sample
}

// Returns the name of the rule that this edit breaks, if any. Dee is the only dispatcher.
fn broken_by(user_id: Str, before: State = sample_state(), make_edit: fn(edit State)) -> Text? {
  broken_in_tx(user_id, before, (db, _) => make_edit(edit db))
}

fn broken_in_tx(
  user_id: Str,
  before: State,
  make_edit: fn(edit State, edit Tx) fails error.Error,
) -> Text? {
  role = if user_id == "dee" { Role.dispatcher } else { Role.member }
  var after = copy before, tx = saved_state.fake_tx(user_id, Moment.epoch() + 10h, role.rank())
  make_edit(edit after, edit tx)
  saved_state.run_rules(before, after, edit tx)
  tx.broken_rule.map(rule => "{rule.text()}")
}

test "only a dispatcher can set someone else's name" {
  expect broken_by(each("ann", "dee"), db => db.names.put("ann", "Ann")) is none
  expect broken_by("bo", db => db.names.put("ann", "Ann"))
    == "only a dispatcher can set someone else's name"
}

test "only a dispatcher can add or remove a store" {
  rule = "only a dispatcher can add or remove a store"
  expect broken_by("dee", db => db.stores.put("new", store_until("new", "10:00"))) is none
  expect broken_by("mia", db => db.stores.put("new", store_until("new", "10:00"))) == rule
  expect broken_by("mia", db => db.stores.remove("spare")) == rule
}

// Dee gives a new member this job, and edits their account in the same change.
fn hiring_breaks(job: Job, edit_account: fn(edit Tx, Str) fails error.Error) -> Text? {
  broken_in_tx("dee", sample_state(), (db, tx) => {
    id = members.add_account(edit tx, "bo", members.no_password(), database).id
    db.jobs.put(id, job)
    edit_account(edit tx, id)
  })
}

test "only a dispatcher gives out jobs, and not to themselves" {
  rule = "only a dispatcher gives out jobs, and not to themselves"
  expect hiring_breaks(:receiver("mill"), (_, _) => {}) is none
  expect broken_by("mia", db => db.jobs.put("bo", :driver)) == rule
  expect broken_by("dan", db => db.jobs.remove("mia")) == rule
  expect broken_by("dee", db => db.jobs.put("dee", :receiver("mill"))) == rule
}

test "a dispatcher or a disabled account isn't given a job" {
  (rule, job) =
    ("a dispatcher or a disabled account isn't given a job", each(Job.driver, Job.receiver("mill")))
  rank = each(Role.dispatcher, Role.admin).rank()
  expect hiring_breaks(
    job,
    (tx, id) => members.set_role(edit tx, id, rank, members.allowed_by_app(), database),
  ) == rule
  expect hiring_breaks(
    job,
    (tx, id) => members.disable(edit tx, id, members.allowed_by_app(), database),
  ) == rule
  expect broken_by("dee", db => db.jobs.put("nobody", job)) == rule
}

test "being promoted ends a job" {
  var before = sample_state(), tx = saved_state.fake_tx("dee", Moment.epoch(), Role.admin.rank())
  id = members.add_account(edit tx, "bo", members.no_password(), database).id
  before.jobs.put(id, :receiver("mill"))
  (role, keeps_job) = (each(Role.member, Role.dispatcher, Role.admin), each(true, false))
  members.set_role(edit tx, id, role.rank(), members.allowed_by_app(), database)
  var after = copy before
  if not keeps_job { after.jobs.remove(id) }
  saved_state.run_rules(before, after, edit tx)
  expect tx.broken_rule.map(rule => "{rule.text()}")
    == if keeps_job and role is not :member { some("being promoted ends a job") } else { none }
}

test "a receiver's store exists" {
  expect hiring_breaks(:receiver("nowhere"), (_, _) => {}) == "a receiver's store exists"
}

test "only a store's own receiver can extend its usual hours" {
  rule = "only a store's own receiver can extend its usual hours"
  expect broken_by("mia", db => db.stores.put("mill", store_until("mill", "10:01"))) is none
  expect broken_by("dee", db => db.stores.put("mill", store_until("mill", "09:00"))) is none
  expect broken_by(
    each("dee", "dan", "quinn"),
    db => db.stores.put("mill", store_until("mill", "10:01")),
  ) == rule
}

test "a store that's in use isn't removed" {
  rule = "a store that's in use isn't removed"
  expect broken_by("dee", db => db.stores.remove("spare")) is none
  expect broken_by("dee", db => db.stores.remove("mill")) == rule
  expect broken_by("dee", with_run(each(0, 3)), db => {
    db.jobs.remove("mia")
    db.stores.remove("mill")
  }) == rule
}

// ## Runs

// The opening is from minute 360, and ends at 600 unless the stop `closes` at another time.
fn stop_at(store_id: Str, closes: Str = "10:00") -> Stop {
  planned = PlannedStop { store_id, driving: 30, unloading: 20, hours: between("06:00", closes) }
  Stop(planned, Zone.new_utc(), 480)
}

fn left_at(minute: Int) -> CheckIn { CheckIn { left_at: minute, is_delivered: true } }

// Dan's run is to the mill and then the quay. The tests' clock stands at minute 600.
fn with_run(check_ins: Int) -> State {
  (day, stops) = (time.date(Moment.epoch()), ["mill", "quay"].map(id => stop_at(id)))
  schedule = Schedule { truck: "Truck 1", driver_id: "dan", day, departs: 480, stops }
  var sample = sample_state()
  sample.save_run("run", Run { schedule, check_ins: List.filled(check_ins, left_at(500)) })
  sample
}

fn edit_run(edit db: State, make_edit: fn(edit Run)) {
  var run = opened(db.runs.get("run")) else panic("with_run adds it")
  make_edit(edit run)
  db.save_run("run", run)
}

fn changed(take db: State, make_edit: fn(edit Run)) -> State {
  edit_run(edit db, make_edit)
  db
}

fn run_edit_breaks(user_id: Str, check_ins: Int, make_edit: fn(edit Run)) -> Text? {
  broken_by(user_id, with_run(check_ins), db => edit_run(edit db, make_edit))
}

test "only a dispatcher can plan a run or call it off" {
  rule = "only a dispatcher can plan a run or call it off"
  expect run_edit_breaks("dee", 0, run => run.schedule.stops.reverse()) is none
  expect run_edit_breaks("dan", 0, run => run.schedule.stops.reverse()) == rule
  expect run_edit_breaks("dan", 0, run => { run.is_called_off = true }) == rule
}

test "a plan has a driver, and 1 to 30 stops at different stores" {
  rule = "a plan has a driver, and 1 to 30 stops at different stores"
  too_many = List.filled_by(31, number => stop_at("store {number}"))
  expect run_edit_breaks("dee", 0, run => { run.schedule.driver_id = "mia" }) == rule
  expect run_edit_breaks("dee", 0, run => run.schedule.stops.clear()) == rule
  expect run_edit_breaks("dee", 0, run => { run.schedule.stops = too_many }) == rule
  expect run_edit_breaks("dee", 0, run => run.schedule.stops.push(stop_at("mill"))) == rule
}

test "a stop is planned within its store's hours" {
  stop = each(stop_at("quay", closes: "10:01"), stop_at("nowhere"))
  expect run_edit_breaks("dee", 0, run => { run.schedule.stops[1] = stop })
    == "a stop is planned within its store's hours"
}

test "a stop doesn't change once the driver has left for it" {
  rule = "a stop doesn't change once the driver has left for it"
  expect run_edit_breaks("dee", 1, run => run.schedule.stops.truncate(1)) is none
  expect run_edit_breaks("dee", 2, run => run.schedule.stops.truncate(1)) == rule
  expect run_edit_breaks("dee", 1, run => run.schedule.stops.reverse()) == rule
  expect run_edit_breaks("dee", 1, run => { run.schedule.departs += 1 }) == rule
}

test "a plan with the same day, departure and stops keeps its openings" {
  (next_day, other_change) =
    (Stop(stop_at("quay").as_planned(), Zone.new_utc(), 480 + 1440), each(0..6))
  expect run_edit_breaks("dee", 0, run => {
    run.schedule.stops[1] = next_day
    match other_change {
      0 => {}
      1 => run.schedule.truck = "Truck 2"
      2 => run.schedule.day.day = 2
      3 => run.schedule.departs += 1
      4 => run.schedule.stops[0] = stop_at("mill").with_times(31, 20)
      else => run.schedule.stops.push(stop_at("spare"))
    }
  })
    == if other_change < 2 {
      some("a plan with the same day, departure and stops keeps its openings")
    } else {
      none
    }
}

test "a run isn't deleted, or changed once it has ended" {
  rule = "a run isn't deleted, or changed once it has ended"
  expect broken_by("dee", with_run(0), db => db.runs.remove("run")) == rule
  expect run_edit_breaks("dee", 3, run => run.schedule.stops.push(stop_at("spare"))) == rule
  called_off = changed(with_run(0), run => { run.is_called_off = true })
  expect broken_by("dee", called_off, db => edit_run(edit db, run => { run.is_called_off = false }))
    == rule
}

test "only a run's own driver can check in or report a hold-up" {
  rule = "only a run's own driver can check in or report a hold-up"
  expect run_edit_breaks(each("dee", "mia"), 0, run => run.check_ins.push(left_at(500))) == rule
  expect run_edit_breaks("dee", 0, run => { run.holdup = 5 }) == rule

  // Eve drives, but not this run, and it's still Dan's, though he no longer drives.
  var before = with_run(0)
  before.jobs.put("eve", :driver)
  before.jobs.remove("dan")
  expect broken_by(each("dan", "eve"), before, db => edit_run(edit db, run => { run.holdup = 5 }))
    == rule
}

test "check-ins are in order, in the past and for good" {
  rule = "check-ins are in order, in the past and for good"
  expect run_edit_breaks("dan", 1, run => run.check_ins.push(left_at(each(500, 600)))) is none
  expect run_edit_breaks("dan", 1, run => run.check_ins.push(left_at(each(499, 601)))) == rule
  expect run_edit_breaks("dan", each(1, 2), run => { _ = run.check_ins.pop() }) == rule
  expect run_edit_breaks("dan", 1, run => { run.check_ins[0] = left_at(501) }) == rule
}

test "a check-in clears any hold-up" {
  held_up = changed(with_run(1), run => { run.holdup = 10 })
  expect broken_by("dan", held_up, db => edit_run(edit db, run => run.check_ins.push(left_at(550))))
    == "a check-in clears any hold-up"
}

test "moving a departure doesn't move the end of a hold-up" {
  (holdup, moved_by, left_over) = each((30, 10, 20), (30, 45, 0), (30, -10, 40), (0, -10, 0))
  (before, slip) = (changed(with_run(0), run => { run.holdup = holdup }), each(0, 10))
  expect broken_by("dee", before, db => edit_run(edit db, run => {
    run.schedule.departs += moved_by
    run.holdup = left_over + slip
  })) == if slip == 0 { none } else { some("moving a departure doesn't move the end of a hold-up") }
}

// ## New hours

// The quay now closes at 09:00, and its stop is adjusted, unless `make_edit` undoes that.
fn new_hours_break(user_id: Str, before: State, make_edit: fn(edit Run)) -> Text? {
  broken_by(user_id, before, db => {
    db.stores.put("quay", store_until("quay", "09:00"))
    edit_run(edit db, run => {
      run.schedule.stops[1] = stop_at("quay", closes: "09:00")
      make_edit(edit run)
    })
  })
}

test "a store's stops are adjusted in the change that saves its new hours" {
  (rule, person) =
    ("a store's stops are adjusted in the change that saves its new hours", each("dee", "quinn"))
  expect new_hours_break(person, with_run(each(0, 1)), _ => {}) is none
  expect new_hours_break(person, with_run(0), run => {
    run.schedule.stops[1] = stop_at("quay", closes: each("10:00", "08:59"))
  }) == rule

  expect new_hours_break(person, with_run(0), run => run.schedule.stops.truncate(1)) == rule
}

test "a stop that the driver has left for isn't adjusted, and nor is a run that has ended" {
  called_off = changed(with_run(0), run => { run.is_called_off = true })
  for before in [with_run(2), with_run(3), copy called_off] {
    expect new_hours_break("quinn", before, run => { run.schedule.stops[1] = stop_at("quay") })
      is none
  }

  expect new_hours_break("quinn", with_run(2), _ => {})
    == "a stop doesn't change once the driver has left for it"
  expect new_hours_break("quinn", called_off, _ => {})
    == "a run isn't deleted, or changed once it has ended"
}

test "a store's new hours change nothing else on a run" {
  (person, slip) = (each("dee", "quinn"), each(0..9))
  expect new_hours_break(person, with_run(0), run => {
    edit stops = run.schedule.stops
    match slip {
      0 => stops[0] = stop_at("mill", closes: "09:00")
      1 => stops[0] = Stop(stops[0].as_planned(), Zone.new_utc(), 480 + 1440)
      2 => stops[1] = stops[1].with_times(31, 20)
      3 => stops[1] = stops[1].with_times(30, 21)
      4 => run.schedule.driver_id = "mia"
      5 => run.schedule.departs += 1
      6 => run.schedule.follows = Link { run_id: "run", driving: 30, reloading: 20 }
      7 => run.schedule.truck = "Truck 2"
      else => run.is_called_off = true
    }
  }) == "a store's new hours change nothing else on a run"
}

test "a receiver can only change a stop along with their own store's hours" {
  rule = "only a dispatcher can plan a run or call it off"
  expect new_hours_break(each("mia", "dan"), with_run(0), _ => {}) == rule
  expect run_edit_breaks("quinn", 0, run => {
    run.schedule.stops[1] = stop_at("quay", closes: "09:00")
  }) == rule
}

// ## Next trips

// Saves a copy of Dan's run that leaves an hour after it, and follows it.
fn add_follower(edit db: State, id: Str, make_edit: fn(edit Run)) {
  first = opened(db.runs.get("run")) else panic("with_run adds it")
  follows = Link { run_id: "run", driving: 30, reloading: 20 }
  var run = Run { schedule: Schedule { ..first.schedule, departs: 540, follows } }
  make_edit(edit run)
  db.save_run(id, run)
}

fn with_follower(check_ins: Int, make_edit: fn(edit Run)) -> State {
  var sample = with_run(check_ins)
  add_follower(edit sample, "next", make_edit)
  sample
}

fn follower_edit_breaks(user_id: Str, before: State, make_edit: fn(edit Run)) -> Text? {
  broken_by(user_id, before, db => add_follower(edit db, "next", make_edit))
}

test "a follower leaves later that day or the next, after a run that isn't called off" {
  rule = "a follower leaves later that day or the next, after a run that isn't called off"
  (alone, followed) = (with_run(0), with_follower(0, _ => {}))
  expect follower_edit_breaks("dee", alone, run => { run.schedule.departs = 481 }) is none
  expect follower_edit_breaks("dee", alone, run => { run.schedule.day.day = 2 }) is none
  expect follower_edit_breaks("dee", alone, run => { run.schedule.departs = 480 }) == rule
  expect follower_edit_breaks("dee", alone, run => { run.schedule.day.day = 3 }) == rule
  expect follower_edit_breaks("dee", alone, run => {
    run.schedule.follows = Link { run_id: each("next", "nothing"), driving: 30, reloading: 20 }
  }) == rule

  called_off = changed(with_run(0), run => { run.is_called_off = true })
  expect follower_edit_breaks("dee", called_off, _ => {}) == rule
  expect broken_by("dee", followed, db => edit_run(edit db, run => { run.schedule.departs = 540 }))
    == rule
  expect broken_by("dee", followed, db => edit_run(edit db, run => { run.schedule.day.day = 2 }))
    == rule
  expect broken_by("dee", followed, db => edit_run(edit db, run => { run.is_called_off = true }))
    == rule
}

test "a run has one follower at most" {
  is_called_off = each(false, true)
  before = with_follower(0, run => { run.is_called_off = is_called_off })
  expect broken_by("dee", before, db => add_follower(edit db, "other", _ => {}))
    == if is_called_off { none } else { some("a run has one follower at most") }
}

test "a link doesn't change once the follower has left" {
  check_ins = List.filled(each(0, 1), left_at(550))
  follows = each(none, some(Link { run_id: "run", driving: 30, reloading: 21 }))
  expect follower_edit_breaks(
    "dee",
    with_follower(3, run => { run.check_ins = check_ins }),
    run => {
      run.check_ins = check_ins
      run.schedule.follows = follows
    },
  )
    == if check_ins.is_empty() {
      none
    } else {
      some("a link doesn't change once the follower has left")
    }
}

test "a follower doesn't leave or report a hold-up until the run before has finished" {
  rule = "a follower doesn't leave or report a hold-up until the run before has finished"
  (waiting, free) = (with_follower(each(0, 2), _ => {}), with_follower(3, _ => {}))
  expect follower_edit_breaks("dan", waiting, run => run.check_ins.push(left_at(550))) == rule
  expect follower_edit_breaks("dan", waiting, run => { run.holdup = 5 }) == rule
  expect follower_edit_breaks("dan", free, run => { run.holdup = 5 }) is none
  expect follower_edit_breaks("dan", free, run => run.check_ins.push(left_at(500))) is none
  expect follower_edit_breaks("dan", free, run => run.check_ins.push(left_at(499))) == rule
}

// ## Offers

fn answer_for_quay(edit db: State, receiver_id: Str, open_until: Int?) {
  db.answers.put(("run", "quay"), Answer { receiver_id, open_until })
}

fn with_offer(check_ins: Int) -> State {
  var sample = with_run(check_ins)
  answer_for_quay(edit sample, "quinn", 630)
  sample
}

test "only a store's own receiver can offer to keep it open" {
  (rule, other) =
    ("only a store's own receiver can offer to keep it open", each("dee", "dan", "mia"))
  expect broken_by("quinn", with_offer(0), db => answer_for_quay(edit db, "quinn", 640)) is none
  expect broken_by("quinn", with_offer(0), db => answer_for_quay(edit db, other, 640)) == rule
  expect broken_by(other, with_offer(0), db => answer_for_quay(edit db, other, 640)) == rule
  expect broken_by(other, with_offer(each(0, 1)), db => db.answers.remove(("run", "quay"))) == rule
}

test "an offer stands once the driver has left for its store" {
  (rule, person) = ("an offer stands once the driver has left for its store", each("quinn", "dee"))
  expect broken_by("quinn", with_offer(1), db => db.answers.remove(("run", "quay"))) is none
  expect broken_by(person, with_offer(2), db => db.answers.remove(("run", "quay"))) == rule
  expect broken_by("quinn", with_offer(2), db => answer_for_quay(edit db, "quinn", 629)) == rule
  expect broken_by("quinn", with_offer(2), db => answer_for_quay(edit db, "quinn", none)) == rule
}

test "an answer only changes while its stop is still to come" {
  (rule, until) = ("an answer only changes while its stop is still to come", each(none, some(640)))
  expect broken_by("quinn", with_run(each(0, 2)), db => answer_for_quay(edit db, "quinn", until))
    is none

  (no_run, finished) = (sample_state(), with_run(3))
  not_on_it = changed(with_run(0), run => run.schedule.stops.truncate(1))
  left_behind = changed(with_offer(2), run => run.schedule.stops.reverse())
  called_off = changed(with_offer(0), run => { run.is_called_off = true })
  for before in [no_run, finished, not_on_it, copy called_off] {
    expect broken_by("quinn", before, db => answer_for_quay(edit db, "quinn", until)) == rule
  }

  expect broken_by("quinn", left_behind, db => answer_for_quay(edit db, "quinn", 640)) == rule
  expect broken_by("quinn", called_off, db => db.answers.remove(("run", "quay"))) == rule
}

test "an offer ends within twelve hours after closing, and not in the past" {
  rule = "an offer ends within twelve hours after closing, and not in the past"
  (closes, first, last) = each(("10:00", 601, 1320), ("09:00", 600, 1260))
  before = changed(with_run(0), run => { run.schedule.stops[1] = stop_at("quay", closes: closes) })
  expect broken_by("quinn", before, db => answer_for_quay(edit db, "quinn", each(first, last)))
    is none
  expect broken_by(
    "quinn",
    before,
    db => answer_for_quay(edit db, "quinn", each(first - 1, last + 1)),
  ) == rule
}

test "an offer lapses with its stop" {
  next_day = Stop(
    PlannedStop { store_id: "quay", driving: 31, unloading: 20, hours: between("06:00", "10:00") },
    Zone.new_utc(),
    480 + 1440,
  )
  other = each(stop_at("spare"), stop_at("quay", closes: "09:00"), next_day)
  expect broken_by(
    "dee",
    with_offer(0),
    db => edit_run(edit db, run => run.schedule.stops.truncate(1)),
  ) == "an offer lapses with its stop"
  expect broken_by("dee", with_offer(0), db => edit_run(edit db, run => {
    run.schedule.stops[1] = other
  })) == "an offer lapses with its stop"

  expect broken_by("dee", with_offer(0), db => {
    edit_run(edit db, run => { run.schedule.stops[1] = other })
    db.answers.remove(("run", "quay"))
  }) is none
}
