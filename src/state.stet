// What the server saves. Rows are held in memory, and each change is synced to a log on disk before
// the reply is sent.
import time { Date }
import unicode
import server/members
import server/private_rows { Private }
import server/saved_state
import server/store
import ../share/supermarket { Store }
import ./projection { Minute }
import ./roles { Role }
import ./rules
import ./run { Run }

// A form shows the message that follows each `where`.
pub type UserName = Text
  where not it.is_blank() and it.char_count() <= 100, "Enter a name of up to 100 characters."

// What a member does. Dispatchers have a role instead, which is saved with their account.
pub type Job = driver | receiver(store_id: Text)

// A receiver's offer to keep their dock open for a run. With no time, it says that they can't.
pub data Answer { receiver_id: Text, open_until: Minute? }

pub type Answers = store.Table<(Text, Text), Answer>  // by run id and store id

pub type State {
  // By user id. Show these to others, and not email addresses.
  pub names: store.Table<Text, UserName> = store.Table(),
  pub jobs: store.Table<Text, Job, store.InMemory, JobIndexes> = store.Table(),        // by user id
  pub stores: store.Table<Text, Store, store.InMemory, StoreIndexes> = store.Table(),  // by id

  // By id. A run says where a driver and a truckload of goods will be, so it's private, and only
  // access.stet hands one out. Its owner is its driver.
  pub runs: store.Table<Text, Private<Run>, store.InMemory, RunIndexes> = store.Table(),
  pub answers: Answers = store.Table(),
}

pub data JobIndexes { store_id: store.Index<Text> }

pub JobIndexes is store.Indexes<Text, Job> {
  fn add_keys(edit self, _id: Text, job: Job) {
    if job is :receiver(store_id) { @store_id.add(store_id) }
  }
}

pub data StoreIndexes { name: store.Index<Text> }

pub StoreIndexes is store.Indexes<Text, Store> {
  fn add_keys(edit self, _id: Text, saved: Store) { @name.add_unique(unicode.name_key(saved.name)) }
}

pub data RunIndexes {
  day: store.Index<Date>,
  open_day: store.Index<Date>,
  held_up_day: store.Index<Date>,
  follows: store.Index<Text>,
  store_id: store.Index<Text>,
}

pub RunIndexes is store.Indexes<Text, Private<Run>> {
  fn add_keys(edit self, _id: Text, stored: Private<Run>) {
    claim every key: Text {
      @store_id.has(key) == ((old @store_id).has(key) or stored.read_for_index(@day).calls_at(key))
    }

    claim every key: Text {
      @follows.has(key) == ((old @follows).has(key) or stored.read_for_index(@day).follows(key))
    }

    run = stored.read_for_index(@day)
    @day.add(run.schedule.day)
    if not run.has_ended() { @open_day.add(run.schedule.day) }
    if not run.has_ended() and run.has_standing_report() { @held_up_day.add(run.schedule.day) }
    if run.link() is some(link) { @follows.add(link.run_id) }
    for stop in run.schedule.stops { @store_id.add(stop.store_id) }
  }
}

pub State is store.Tables

pub const database = saved_state.Database<State>.new()

// Users sign in with an email address that they've shown is theirs. Their session is in a cookie.
pub const store_options: saved_state.Options = saved_state.Options {
  members: members.Options {
    token_transport: :cookie,
    names: :confirmed_emails,
    // Admins can demote or disable each other, so that one who leaves can be removed.
    top_role: Role.admin.rank(),
  },
}

pub State is saved_state.Stored {
  keeps_members = true
  keeps_jobs = true
  staff_role = Role.dispatcher.rank()  // The lowest rank for an export that takes `Staff`.

  // This runs after every change, whichever mutation, job or sign-up made it. If a rule is broken,
  // nothing is saved. Each `proved require` shows that no mutation ever breaks its rule.
  fn rules(before: State, after: State, edit tx: saved_state.Tx) {
    // A new table won't compile until it's listed here, as a reminder to give it rules.
    State { names: _, jobs: _, stores: _, runs: _, answers: _ } = after

    kept_names = tx.keeps_rule(
      "only a dispatcher can set someone else's name",
      rules.names_are_own(before, after, tx),
    )
    proved require kept_names

    kept_jobs = tx.keeps_rule(
      "only a dispatcher gives out jobs, and not to themselves",
      rules.jobs_come_from_dispatchers(before, after, tx),
    )
    proved require kept_jobs

    kept_holders = tx.keeps_rule(
      "a dispatcher or a disabled account isn't given a job",
      rules.jobs_go_to_members(before, after, tx),
    )
    proved require kept_holders

    // A proof doesn't know that a change begins with no new roles. So this one is guarded here, and
    // proved of `people.give_role`, which is the only way to set a role.
    tx.guard_rule("being promoted ends a job", rules.promotions_end_jobs(after, tx))

    kept_receivers =
      tx.keeps_rule("a receiver's store exists", rules.receivers_have_stores(before, after))
    proved require kept_receivers

    kept_stores = tx.keeps_rule(
      "only a dispatcher can add or remove a store",
      rules.stores_come_from_dispatchers(before, after, tx),
    )
    proved require kept_stores

    kept_hours = tx.keeps_rule(
      "only a store's own receiver can extend its usual hours",
      rules.only_receivers_extend_hours(before, after, tx),
    )
    proved require kept_hours

    kept_used_stores =
      tx.keeps_rule("a store that's in use isn't removed", rules.used_stores_stay(before, after))
    proved require kept_used_stores

    kept_plans = tx.keeps_rule(
      "only a dispatcher can plan a run or call it off",
      rules.plans_come_from_dispatchers(before, after, tx),
    )
    proved require kept_plans

    kept_complete_plans = tx.keeps_rule(
      "a plan has a driver, and 1 to 30 stops at different stores",
      rules.plans_are_complete(before, after),
    )
    proved require kept_complete_plans

    kept_stop_hours = tx.keeps_rule(
      "a stop is planned within its store's hours",
      rules.stops_fit_their_stores(before, after),
    )
    proved require kept_stop_hours

    kept_adjusted_stops = tx.keeps_rule(
      "a store's stops are adjusted in the change that saves its new hours",
      rules.stops_are_adjusted(before, after),
    )
    proved require kept_adjusted_stops

    kept_other_parts = tx.keeps_rule(
      "a store's new hours change nothing else on a run",
      rules.new_hours_change_nothing_else(before, after),
    )
    proved require kept_other_parts

    kept_fixed_stops = tx.keeps_rule(
      "a stop doesn't change once the driver has left for it",
      rules.fixed_stops_stay(before, after),
    )
    proved require kept_fixed_stops

    kept_openings = tx.keeps_rule(
      "a plan with the same day, departure and stops keeps its openings",
      rules.same_plans_keep_their_openings(before, after),
    )
    proved require kept_openings

    kept_ended_runs = tx.keeps_rule(
      "a run isn't deleted, or changed once it has ended",
      rules.ended_runs_stay(before, after),
    )
    proved require kept_ended_runs

    kept_reports = tx.keeps_rule(
      "only a run's own driver can check in or report a hold-up",
      rules.reports_come_from_the_driver(before, after, tx),
    )
    proved require kept_reports

    kept_check_ins = tx.keeps_rule(
      "check-ins are in order, in the past and for good",
      rules.check_ins_only_grow(before, after, tx),
    )
    proved require kept_check_ins

    kept_holdups =
      tx.keeps_rule("a check-in clears any hold-up", rules.check_ins_clear_holdups(before, after))
    proved require kept_holdups

    kept_holdup_ends = tx.keeps_rule(
      "moving a departure doesn't move the end of a hold-up",
      rules.holdups_keep_their_end(before, after),
    )
    proved require kept_holdup_ends

    kept_trip_order = tx.keeps_rule(
      "a follower leaves later that day or the next, after a run that isn't called off",
      rules.trips_are_in_order(before, after),
    )
    proved require kept_trip_order

    kept_followers =
      tx.keeps_rule("a run has one follower at most", rules.followers_are_alone(before, after))
    proved require kept_followers

    kept_links = tx.keeps_rule(
      "a link doesn't change once the follower has left",
      rules.links_stay_once_left(before, after),
    )
    proved require kept_links

    kept_turns = tx.keeps_rule(
      "a follower doesn't leave or report a hold-up until the run before has finished",
      rules.followers_wait_their_turn(before, after),
    )
    proved require kept_turns

    kept_binding_offers = tx.keeps_rule(
      "an offer stands once the driver has left for its store",
      rules.offers_bind(before, after),
    )
    proved require kept_binding_offers

    kept_answers = tx.keeps_rule(
      "only a store's own receiver can offer to keep it open",
      rules.answers_come_from_own_receivers(before, after, tx),
    )
    proved require kept_answers

    kept_answered_stops = tx.keeps_rule(
      "an answer only changes while its stop is still to come",
      rules.answers_are_for_stops_ahead(before, after),
    )
    proved require kept_answered_stops

    kept_offer_times = tx.keeps_rule(
      "an offer ends within twelve hours after closing, and not in the past",
      rules.offers_are_in_range(before, after, tx),
    )
    proved require kept_offer_times

    kept_lapses = tx.keeps_rule(
      "an offer lapses with its stop",
      rules.answers_lapse_with_their_stops(before, after),
    )
    proved require kept_lapses
  }
}

// ## Reading and saving rows
// The rules and the mutations share some of these, so only their claims would notice a mistake.

// Only claims can call this, so it gives no export a way into a run.
pub spec fn State.saved_run(self, id: Str) -> Run? {
  stored = try @runs.row(id)
  stored.read(private_rows.read_as(stored.owner))
}

pub fn State.is_driver(self, person_id: Str) -> Bool {
  claim result == (@jobs.row(person_id) == some(:driver))

  @jobs.get(person_id) is some(:driver)
}

// The id of the store that this person receives for, if they're a receiver.
pub fn State.store_of(self, person_id: Str) -> Text? {
  claim match @jobs.row(person_id) {
    some(:receiver(own_id)) => result == own_id
    else => result is none
  }

  if @jobs.get(person_id) is some(:receiver(store_id)) { store_id } else { none }
}

pub fn State.store_name(self, store_id: Str) -> Text {
  @stores.get(store_id)?.name else panic("a store that's in use is never removed")
}

pub fn State.has_receiver(self, store_id: Str) -> Bool {
  @jobs.count_by(it => it.store_id, store_id) > 0
}

pub fn State.is_store_in_use(self, store_id: Str) -> Bool {
  spec is_staffed = any id: Text {
    @jobs.row(id) is some(:receiver(own_id)) and own_id == store_id
  }

  spec is_on_a_run = any id: Text { @saved_run(id) is some(run) and run.calls_at(store_id) }
  claim result == (is_staffed or is_on_a_run)

  @has_receiver(store_id) or @runs.count_by(it => it.store_id, store_id) > 0
}

// The ids of the runs that have a stop at this store, including those that have ended.
pub fn State.runs_calling_at(self, store_id: Str) -> List<Text> {
  claim every id: Text {
    result.has(id) == (@saved_run(id) is some(run) and run.calls_at(store_id))
  }

  claim every i, id in result { not result[..i].has(id) }

  @runs.all_with_key(it => it.store_id, store_id).keys()
}

// The ids of the runs that follow this one. A rule keeps that to one at most.
pub fn State.followers_of(self, run_id: Str) -> List<Text> {
  claim every id in result { @saved_run(id) is some(run) and run.follows(run_id) }
  claim every id: Text {
    if @saved_run(id) is some(run) and run.follows(run_id) { result.has(id) }
  }

  @runs.all_with_key(it => it.follows, run_id).keys()
}

pub fn State.follower_of(self, run_id: Str) -> Text? { @followers_of(run_id).first() }

pub fn State.offered_until(self, run_id: Str, store_id: Str) -> Minute? {
  claim if @answers.row((run_id, store_id)) is some(saved) {
    result == saved.open_until
  } else {
    result is none
  }

  answer = try @answers.get((run_id, store_id))
  answer.open_until
}

// The ids of the runs from yesterday to a week ahead, and of any earlier ones that haven't ended.
// Yesterday's are there so that a night run doesn't vanish when it's called off after midnight.
pub fn State.current_runs(self, today: Date) -> List<Text> {
  (first, last) = (today.plus_days(-1) else today, last_current_day(today))
  @runs.all_by(it => it.open_day).before(first).keys()
    + @runs.all_by(it => it.day).from(first).through(last).keys()
}

// The ids of the runs that have a driver's report standing, and are too far ahead to be among
// `current_runs`.
pub fn State.later_held_up_runs(self, today: Date) -> List<Text> {
  @runs.all_by(it => it.held_up_day).after(last_current_day(today)).keys()
}

fn last_current_day(today: Date) -> Date { today.plus_days(7) else today }

// The offer for each of a run's stops.
pub fn State.offers_for(self, run_id: Str, run: Run) -> List<Minute?> {
  claim result.size == run.schedule.stops.size
  claim every i, planned in run.schedule.stops {
    result[i] == @offered_until(run_id, planned.store_id)
  }

  run.schedule.stops.map(stop => @offered_until(run_id, stop.store_id))
}

pub fn State.add_run(edit self, id: Str, run: Run) {
  @runs.insert(id, Private(run.schedule.driver_id, run))
}

pub fn State.save_run(edit self, id: Str, run: Run) {
  @runs.put(id, Private(run.schedule.driver_id, run))
}
