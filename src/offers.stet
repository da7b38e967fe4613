// A receiver's answer to a late truck: an offer to keep the dock open, or word that they can't.
import calls { Seen }
import time { TimeOfDay }
import server/backend { ServerZone, Tx }
import ./access { OwnStop }
import ./depot_time { minute_of }
import ./outlook { StopOutlook }
import ./projection { Minute }
import ./run { Run, Schedule }
import ./state { Answer, Answers, State }

// Beyond this, a time is more likely to be a slip for one before closing.
pub const max_extra_minutes = 12 * 60

// Whether a stop will be missed whatever its store offers.
pub fn is_past_saving(foreseen: StopOutlook, now: Minute) -> Bool {
  foreseen.status is :will_miss
    and max(foreseen.expected.arrives, now) > foreseen.stop.opening.closes + max_extra_minutes
}

// What a receiver goes by when they answer. An offer `is_binding` once the driver has left for
// their store, so nobody makes a binding offer from a screen that said they could take it back.
pub data Terms {
  run_id: Text,
  store_id: Text,
  closes: Minute,
  offered_until: Minute?,
  is_binding: Bool,
}

pub fn terms_of(db: State, run_id: Str, own: OwnStop) -> Terms {
  store_id = own.foreseen.stop.store_id
  Terms {
    run_id,
    store_id,
    closes: own.foreseen.stop.opening.closes,
    offered_until: db.offered_until(run_id, store_id),
    is_binding: own.has_driver_left,
  }
}

export mutation stay_open(
  edit db: State,
  edit tx: Tx,
  depot: ServerZone,
  seen: Seen<Terms>,
  until: TimeOfDay,
) {
  terms = current_terms(db, tx, seen.value)
  open_until = depot_time.next_time(depot, until, terms.closes)
  if not (terms.closes < open_until <= terms.closes + max_extra_minutes) {
    fail calls.invalid(
      "Choose a time after your dock closes, by up to twelve hours.",
      field: "until",
    )
  }

  if open_until < minute_of(tx.now) {
    fail calls.invalid("That time has already passed.", field: "until")
  }

  check_promise_is_kept(terms, open_until)
  seen.check_unchanged(terms)
  db.answers.put((terms.run_id, terms.store_id), Answer { receiver_id: tx.user_id, open_until })
}

export mutation decline(edit db: State, edit tx: Tx, seen: Seen<Terms>) {
  terms = current_terms(db, tx, seen.value)
  check_promise_is_kept(terms, none)
  seen.check_unchanged(terms)
  db.answers.put((terms.run_id, terms.store_id), Answer {
    receiver_id: tx.user_id,
    open_until: none,
  })
}

export mutation withdraw(edit db: State, edit tx: Tx, seen: Seen<Terms>) {
  terms = current_terms(db, tx, seen.value)
  check_promise_is_kept(terms, none)
  seen.check_unchanged(terms)
  db.answers.remove((terms.run_id, terms.store_id))
}

fn current_terms(db: State, tx: Tx, seen: Terms) -> Terms {
  own = access.stop_to_answer(db, access.writer(tx), seen.run_id, seen.store_id, minute_of(tx.now))
  if own.foreseen.stop.hours.is_all_day() {
    fail calls.invalid("Your dock is always open for this run.")
  }

  terms_of(db, seen.run_id, own)
}

fn check_promise_is_kept(terms: Terms, open_until: Minute?) {
  // The rules would hold if every change were refused, so this says when one has to be accepted.
  claim if not terms.is_binding or terms.offered_until is none { succeeds }

  promised = terms.offered_until else return
  if terms.is_binding and not (open_until is some(until) and until >= promised) {
    fail calls.invalid(
      "The driver has already left for your store, so your offer can't be withdrawn or shortened."
    )
  }
}

// ## Lapsing

// For a run that's about to be given the schedule `next`.
pub fn remove_lapsed_answers(edit answers: Answers, run_id: Str, run: Run, next: Schedule) {
  claim every lost in run.schedule.stops {
    if run.loses_stop(lost, next) { answers.row((run_id, lost.store_id)) is none }
  }

  claim only_lapsed_are_gone(old answers, answers, run_id, run, next)

  for stop in run.schedule.stops {
    if run.loses_stop(stop, next) { answers.remove((run_id, stop.store_id)) }
  }
}

spec fn only_lapsed_are_gone(
  before: Answers,
  after: Answers,
  run_id: Str,
  run: Run,
  next: Schedule,
) -> Bool {
  every key: (Text, Text) {
    after.row(key) == before.row(key)
      or (after.row(key) is none and key.0 == run_id and any stop in run.schedule.stops {
        stop.store_id == key.1 and run.loses_stop(stop, next)
      })
  }
}
