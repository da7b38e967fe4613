// Carries a truck's delay from each run into the one that follows it.
import server/private_rows
import ./outlook { EarlierTrip, Ending, Outlook }
import ./projection { Minute }
import ./run { Run }
import ./state { State }

// The endings that one query has worked out so far, by run id. Without them, each trip of a long
// chain would work out all those before it again.
pub type Endings { by_id: Map<Text, Known> }

data Known { departs: Minute, ending: Ending }

pub fn Endings.new() -> Endings { Endings { by_id: Map() } }

pub spec fn Endings.are_true(self, db: State, now: Minute) -> Bool {
  every id, known in @by_id {
    db.saved_run(id) is some(run)
      and known.departs == run.schedule.departs
      and known.ending.tells_finish_of(run)
      and known.ending == outlook.ending_of(run, true_earlier_trip(db, run, now), now)
  }
}

// The outlook for the saved run `id`, counting its stores' offers and its earlier trips.
pub fn outlook_of(db: State, id: Str, run: Run, edit known: Endings, now: Minute) -> Outlook {
  proved require known.are_true(db, now)
  claim known.are_true(db, now)
  claim result == true_outlook(db, id, run, now)

  outlook.of_run(run, earlier_trip(db, run, edit known, now), db.offers_for(id, run), now)
}

// Returns none unless `run` is a follower that hasn't left. The runs before it may be anyone's, so
// this gives out nothing of them but an Ending.
pub fn earlier_trip(db: State, run: Run, edit known: Endings, now: Minute) -> EarlierTrip? {
  proved require known.are_true(db, now)
  claim known.are_true(db, now)
  claim result == true_earlier_trip(db, run, now)
  claim tells_finish_before(db, run, result)

  // A chain can be of any length, so this walks back along it and then forward, without recursion.
  var unknown = List<(Text, Run)>(), awaited = run.awaited_link()
  while awaited is some(link) and not known.by_id.has(link.run_id) {
    invariant every entry in unknown { db.saved_run(entry.0) == entry.1 }

    stored = db.runs.get(link.run_id) else panic("a run is never deleted")
    before = stored.read(private_rows.read_as(stored.owner)) else panic("its owner can read it")
    unknown.push((link.run_id, before))
    awaited = before.awaited_link()
  }

  for (id, before) in reverse unknown {
    invariant known.are_true(db, now)

    ending = outlook.ending_of(before, known.trip_before(before), now)
    known.by_id[id] = Known { departs: before.schedule.departs, ending }
  }

  known.trip_before(run)
}

// For a caller that only asks about one run.
pub fn earlier_trip_of_one(db: State, run: Run, now: Minute) -> EarlierTrip? {
  claim result == true_earlier_trip(db, run, now)
  claim tells_finish_before(db, run, result)

  var known = Endings()
  earlier_trip(db, run, edit known, now)
}

fn Endings.trip_before(self, run: Run) -> EarlierTrip? {
  link = try run.awaited_link()
  before = @by_id.get(link.run_id) else panic("earlier trips are worked out first")
  if before.departs >= run.schedule.departs { panic("a follower leaves after the run before") }
  before.ending.followed_by(link)
}

// Whether `earlier` says truly if the run before has finished, and when.
pub spec fn tells_finish_before(db: State, run: Run, earlier: EarlierTrip?) -> Bool {
  link = run.awaited_link() else return earlier is none
  (some(trip), some(before)) = (earlier, db.saved_run(link.run_id)) else return false
  trip.ending.tells_finish_of(before)
}

// What `earlier_trip` has to return, worked out from the saved runs alone.
pub spec fn true_earlier_trip(db: State, run: Run, now: Minute) -> EarlierTrip? {
  decreases run.schedule.departs - Int.min_value()

  link = try run.awaited_link()
  before = try db.saved_run(link.run_id)
  if before.schedule.departs >= run.schedule.departs { return none }
  outlook.ending_of(before, true_earlier_trip(db, before, now), now).followed_by(link)
}

// What `outlook_of` has to return, worked out from the saved rows alone.
pub spec fn true_outlook(db: State, id: Str, run: Run, now: Minute) -> Outlook {
  outlook.of_run(run, true_earlier_trip(db, run, now), db.offers_for(id, run), now)
}

// Whatever any store offers on any trip, every follower is ready at the same time.
pub proof fn offers_move_no_later_trip(db: State, other: State, run: Run, now: Minute) {
  require every id: Text { other.saved_run(id) == db.saved_run(id) }
  claim true_earlier_trip(other, run, now) == true_earlier_trip(db, run, now)
  decreases run.schedule.departs - Int.min_value()

  if run.awaited_link() is some(link)
      and db.saved_run(link.run_id) is some(before)
      and before.schedule.departs < run.schedule.departs {
    offers_move_no_later_trip(db, other, before, now)
  }
}
