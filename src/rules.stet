// What each of the rules in `State.rules` means. Each function compares the State before a change
// with the State after it, and returns whether the change keeps its rule.
import server/private_rows { Private }
import server/saved_state { Tx }
import ../share/plan { PlannedStop }
import ./depot_time { minute_of }
import ./roles { Role }
import ./run { NewHours, Run, Schedule, Stop }
import ./state { State }

fn is_dispatcher(tx: Tx) -> Bool { tx.role >= Role.dispatcher.rank() }

// ## People

pub fn names_are_own(before: State, after: State, tx: Tx) -> Bool {
  is_dispatcher(tx) or after.names.all_changes(before.names, (id, _, _) => id == tx.user_id)
}

pub fn jobs_come_from_dispatchers(before: State, after: State, tx: Tx) -> Bool {
  after.jobs.all_changes(
    before.jobs,
    (id, _, job) => is_dispatcher(tx) and (id != tx.user_id or job is none),
  )
}

// With the next rule, this keeps a dispatcher from also being a receiver, who can extend hours.
pub fn jobs_go_to_members(before: State, after: State, tx: Tx) -> Bool {
  after.jobs.all_changes(before.jobs, (id, _, job) => {
    job is none
      or (tx.members.get(id) is some(person)
        and person.role < Role.dispatcher.rank()
        and not person.disabled)
  })
}

pub fn promotions_end_jobs(after: State, tx: Tx) -> Bool {
  tx.members.new_roles()
    .all(given => given.role < Role.dispatcher.rank() or not after.jobs.has(given.id))
}

pub fn receivers_have_stores(before: State, after: State) -> Bool {
  after.jobs.all_changes(before.jobs, (_, _, job) => {
    some(:receiver(store_id)) = job else return true
    after.stores.has(store_id)
  })
}

// ## Stores

pub fn stores_come_from_dispatchers(before: State, after: State, tx: Tx) -> Bool {
  is_dispatcher(tx)
    or after.stores.all_changes(before.stores, (_, was, now) => was is not none and now is not none)
}

pub fn only_receivers_extend_hours(before: State, after: State, tx: Tx) -> Bool {
  after.stores.all_changes(before.stores, (id, was, now) => {
    (some(old_store), some(new_store)) = (was, now) else return true
    old_store.hours.covers(new_store.hours) or before.store_of(tx.user_id) == id
  })
}

pub fn used_stores_stay(before: State, after: State) -> Bool {
  after.stores.all_changes(
    before.stores,
    (id, _, now) => now is not none or not after.is_store_in_use(id),
  )
}

// ## Runs

// The rules have to see every driver's runs. The claim in main.stet keeps exports from using this.
fn opened(row: Private<Run>?) -> Run? {
  stored = try row
  stored.read(private_rows.read_as(stored.owner))
}

// Tests each run that has changed. It's none before it's added, and after it's removed.
fn all_run_changes(before: State, after: State, is_allowed: fn(Run?, Run?) -> Bool) -> Bool {
  after.runs.all_changes(before.runs, (_, was, now) => is_allowed(opened(was), opened(now)))
}

pub fn plans_come_from_dispatchers(before: State, after: State, tx: Tx) -> Bool {
  // `new_hours_change_nothing_else` limits what a receiver's new hours may do to a plan.
  if before.store_of(tx.user_id) is some(own_id) and new_hours(before, after, own_id) is not none {
    return true
  }

  is_dispatcher(tx) or all_run_changes(before, after, (was, now) => {
    was?.schedule == now?.schedule and was?.is_called_off == now?.is_called_off
  })
}

// Answers are saved by store, so two stops at one store would share an offer.
pub fn plans_are_complete(before: State, after: State) -> Bool {
  // A run that needs another driver is still adjusted to new hours, which change nothing that's
  // tested here.
  has_new_hours(before, after) or all_run_changes(before, after, (was, now) => {
    schedule = now?.schedule else return true
    stops = schedule.stops
    was?.schedule == schedule
      or (after.is_driver(schedule.driver_id)
        and 1 <= stops.size <= 30
        and stops.all(stop => stops.count(other => other.store_id == stop.store_id) <= 1))
  })
}

// A stop that wasn't adjusted to its store's new hours may keep those that it has.
pub fn stops_fit_their_stores(before: State, after: State) -> Bool {
  all_run_changes(before, after, (was, now) => {
    run = now else return true
    run.schedule.stops.all(stop => {
      (was is some(old_run) and old_run.schedule.has_planned(stop, run.schedule.day))
        or (after.stores.get(stop.store_id) is some(store) and store.hours.covers(stop.hours))
    })
  })
}

pub fn fixed_stops_stay(before: State, after: State) -> Bool {
  all_run_changes(before, after, (was, now) => {
    (some(old_run), some(new_run)) = (was, now) else return true
    old_run.is_continued_by(new_run.schedule)
  })
}

// A dispatcher can only remove an answer whose stop is lost, so such a save keeps those too.
pub fn same_plans_keep_their_openings(before: State, after: State) -> Bool {
  all_run_changes(before, after, (was, now) => {
    (some(saved), some(next)) = (was?.schedule, now?.schedule) else return true
    next.stops == saved.stops
      or (next.day, next.departs) != (saved.day, saved.departs)
      or not all_stop_changes(saved, next, (a, b) => a.as_planned() == b.as_planned())
  })
}

pub fn ended_runs_stay(before: State, after: State) -> Bool {
  all_run_changes(before, after, (was, now) => now is not none and was?.has_ended() != true)
}

pub fn reports_come_from_the_driver(before: State, after: State, tx: Tx) -> Bool {
  all_run_changes(before, after, (was, now) => {
    new_run = now else return true
    old_run = was else return new_run.check_ins.is_empty() and new_run.holdup == 0

    // If the departure has moved, `holdups_keep_their_end` says what the hold-up has to be.
    keeps_holdup =
      new_run.holdup == old_run.holdup or new_run.schedule.departs != old_run.schedule.departs
    (new_run.check_ins == old_run.check_ins and keeps_holdup)
      or (old_run.schedule.driver_id == tx.user_id and before.is_driver(tx.user_id))
  })
}

pub fn check_ins_only_grow(before: State, after: State, tx: Tx) -> Bool {
  all_run_changes(before, after, (was, now) => {
    (some(old_run), some(new_run)) = (was, now) else return true
    if new_run.check_ins == old_run.check_ins { return true }
    added = new_run.check_ins.last() else return false
    new_run.check_ins[..new_run.check_ins.size - 1] == old_run.check_ins
      and (old_run.check_ins.last()?.left_at else added.left_at)
        <= added.left_at
        <= minute_of(tx.now)
  })
}

// Otherwise the outlook would count the same delay twice.
pub fn check_ins_clear_holdups(before: State, after: State) -> Bool {
  all_run_changes(before, after, (was, now) => {
    (some(old_run), some(new_run)) = (was, now) else return true
    new_run.check_ins.size == old_run.check_ins.size or new_run.holdup == 0
  })
}

// A hold-up at the depot is counted from the planned departure. If that moves, the truck still
// can't leave until the time that its driver gave, and the minutes aren't lost a second time.
pub fn holdups_keep_their_end(before: State, after: State) -> Bool {
  all_run_changes(before, after, (was, now) => {
    (some(old_run), some(new_run)) = (was, now) else return true
    (old_start, new_start) = (old_run.schedule.departs, new_run.schedule.departs)
    if new_start == old_start { return true }
    if old_run.holdup == 0 { return new_run.holdup == 0 }
    new_start + new_run.holdup == max(new_start, old_start + old_run.holdup)
  })
}

// ## New hours

// Returns none unless this change gives the store other usual hours.
fn new_hours(before: State, after: State, store_id: Str) -> NewHours? {
  (was, usual) = ((try before.stores.get(store_id)).hours, (try after.stores.get(store_id)).hours)
  if usual.is_same_as(was) { none } else { NewHours { store_id, was, usual } }
}

fn all_new_hours(before: State, after: State, is_allowed: fn(NewHours) -> Bool) -> Bool {
  after.stores.all_changes(before.stores, (id, _, _) => {
    change = new_hours(before, after, id) else return true
    is_allowed(change)
  })
}

fn has_new_hours(before: State, after: State) -> Bool {
  not all_new_hours(before, after, _ => false)
}

// This also looks at the runs that haven't changed, in case one should have.
pub fn stops_are_adjusted(before: State, after: State) -> Bool {
  all_new_hours(before, after, change => before.runs_calling_at(change.store_id).all(id => {
    (some(old_run), some(new_run)) =
      (opened(before.runs.get(id)), opened(after.runs.get(id))) else return false
    if not old_run.can_change_stop_at(change.store_id) { return true }
    all_stop_changes(old_run.schedule, new_run.schedule, (was, now) => {
      was.store_id != change.store_id or now.hours == was.hours.adjusted(change.was, change.usual)
    })
  }))
}

pub fn new_hours_change_nothing_else(before: State, after: State) -> Bool {
  all_new_hours(before, after, change => all_run_changes(before, after, (was, now) => {
    (some(old_run), some(new_run)) = (was, now) else return false
    schedule = Schedule { ..old_run.schedule, stops: new_run.schedule.stops }
    new_run == Run { ..old_run, schedule }
      and all_stop_changes(old_run.schedule, schedule, (old_stop, new_stop) => {
        new_stop == old_stop
          or (old_stop.store_id == change.store_id
            and new_stop.hours != old_stop.hours
            and new_stop.as_planned()
              == PlannedStop { ..old_stop.as_planned(), hours: new_stop.hours })
      })
  }))
}

// Tests each stop against the one that now has its position.
fn all_stop_changes(was: Schedule, now: Schedule, is_allowed: fn(Stop, Stop) -> Bool) -> Bool {
  now.stops.size == was.stops.size
    and List.filled_by(was.stops.size, i => i).all(i => is_allowed(was.stops[i], now.stops[i]))
}

// ## Next trips

// Either end of a link can break this. Since each follower leaves later, links never form a loop.
pub fn trips_are_in_order(before: State, after: State) -> Bool {
  // New hours move no departure and no link.
  has_new_hours(before, after) or after.runs.all_changes(before.runs, (id, was, now) => {
    (old_run, run) = (opened(was), opened(now) else return true)
    if old_run?.schedule == run.schedule and old_run?.is_called_off == run.is_called_off {
      return true
    }

    if run.link() is some(link) and not are_in_order(opened(after.runs.get(link.run_id)), run) {
      return false
    }

    after.followers_of(id).all(later_id => are_in_order(run, opened(after.runs.get(later_id))))
  })
}

fn are_in_order(first: Run?, second: Run?) -> Bool {
  (some(earlier), some(later)) = (first, second) else return false
  not earlier.is_called_off
    and earlier.schedule.departs < later.schedule.departs
    and 0 <= later.schedule.day.day_number() - earlier.schedule.day.day_number() <= 1
}

pub fn followers_are_alone(before: State, after: State) -> Bool {
  after.runs.all_changes(before.runs, (id, was, now) => {
    link = opened(now)?.link() else return true
    opened(was)?.link() == link or after.followers_of(link.run_id).all(other => other == id)
  })
}

pub fn links_stay_once_left(before: State, after: State) -> Bool {
  all_run_changes(before, after, (was, now) => {
    (some(old_run), some(new_run)) = (was, now) else return true
    old_run.check_ins.is_empty() or new_run.schedule.follows == old_run.schedule.follows
  })
}

pub fn followers_wait_their_turn(before: State, after: State) -> Bool {
  all_run_changes(before, after, (was, now) => {
    (some(old_run), some(new_run)) = (was, now) else return true
    link = new_run.schedule.follows else return true
    is_held_up =
      new_run.holdup != old_run.holdup and new_run.schedule.departs == old_run.schedule.departs
    if old_run.has_started() or not (new_run.has_started() or is_held_up) { return true }

    earlier = opened(before.runs.get(link.run_id)) else return false
    final_check_in = earlier.check_ins.get(earlier.schedule.stops.size) else return false
    new_run.check_ins.all(check_in => check_in.left_at >= final_check_in.left_at)
  })
}

// ## Offers

// A dispatcher may only remove an answer that lapses with its stop, and can't give or alter one.
pub fn answers_come_from_own_receivers(before: State, after: State, tx: Tx) -> Bool {
  after.answers.all_changes(before.answers, ((run_id, store_id), _, now) => {
    is_own_receiver = before.store_of(tx.user_id) == store_id
    match now {
      some(answer) => is_own_receiver and answer.receiver_id == tx.user_id
      none =>
        is_own_receiver or (is_dispatcher(tx) and is_stop_lost(before, after, run_id, store_id))
    }
  })
}

fn is_stop_lost(before: State, after: State, run_id: Str, store_id: Str) -> Bool {
  old_run = opened(before.runs.get(run_id)) else return false
  new_run = opened(after.runs.get(run_id)) else return false
  old_run.schedule.stops.any(
    stop => stop.store_id == store_id and old_run.loses_stop(stop, new_run.schedule)
  )
}

// This covers removing an answer too, so those of a run that has ended stay as they were.
pub fn answers_are_for_stops_ahead(before: State, after: State) -> Bool {
  after.answers.all_changes(before.answers, ((run_id, store_id), _, _) => {
    run = opened(before.runs.get(run_id)) else return false
    position = run.schedule.stops.find_where(stop => stop.store_id == store_id) else return false
    not run.is_called_off and run.check_ins.size <= position + 1
  })
}

pub fn offers_are_in_range(before: State, after: State, tx: Tx) -> Bool {
  after.answers.all_changes(before.answers, ((run_id, store_id), _, _) => {
    until = after.offered_until(run_id, store_id) else return true
    run = opened(after.runs.get(run_id)) else return false
    until >= minute_of(tx.now) and run.schedule.stops.any(stop => {
      stop.store_id == store_id and stop.opening.closes < until <= stop.opening.closes + 12 * 60
    })
  })
}

pub fn offers_bind(before: State, after: State) -> Bool {
  after.answers.all_changes(before.answers, ((run_id, store_id), _, _) => {
    promised = before.offered_until(run_id, store_id) else return true
    opened(before.runs.get(run_id))?.has_left_for(store_id) != true
      or (after.offered_until(run_id, store_id) is some(until) and until >= promised)
  })
}

pub fn answers_lapse_with_their_stops(before: State, after: State) -> Bool {
  after.runs.all_changes(before.runs, (run_id, was, now) => {
    (some(old_run), some(new_run)) = (opened(was), opened(now)) else return true
    old_run.schedule.stops.all(stop => {
      not old_run.loses_stop(stop, new_run.schedule)
        or not after.answers.has((run_id, stop.store_id))
    })
  })
}
