// Carries a truck's delay from each run into the one that follows it.
import server/private_rows
import ./outlook { EarlierTrip, Ending }
import ./projection { Minute }
import ./run { Run }
import ./state { State }

// The endings that one query has worked out so far, by run id. Without them, each trip of a long
// chain would work out all those before it again.
pub type Endings { by_id: Map<Text, Ending> }

pub fn Endings.new() -> Endings { Endings { by_id: Map() } }

// Returns none unless `run` is a follower that hasn't left. The runs before it may be anyone's, so
// this gives out nothing of them but an Ending.
pub fn earlier_trip(db: State, run: Run, edit known: Endings, now: Minute) -> EarlierTrip? {
  // A chain can be of any length, so this walks back along it and then forward, without recursion.
  var unknown = List<(Text, Run)>(), awaited = run.awaited_link(), departs = run.schedule.departs
  while awaited is some(link) and not known.by_id.has(link.run_id) {
    stored = db.runs.get(link.run_id) else panic("a run is never deleted")
    before = stored.read(private_rows.read_as(stored.owner)) else panic("its owner can read it")
    if before.schedule.departs >= departs { panic("a follower leaves after the run before") }
    unknown.push((link.run_id, before))
    departs = before.schedule.departs
    awaited = before.awaited_link()
  }

  for (id, before) in reverse unknown {
    known.by_id[id] = outlook.ending_of(before, known.trip_before(before), now)
  }

  known.trip_before(run)
}

// For a caller that only asks about one run.
pub fn earlier_trip_of_one(db: State, run: Run, now: Minute) -> EarlierTrip? {
  var known = Endings()
  earlier_trip(db, run, edit known, now)
}

fn Endings.trip_before(self, run: Run) -> EarlierTrip? {
  link = try run.awaited_link()
  ending = @by_id.get(link.run_id) else panic("earlier trips are worked out first")
  ending.followed_by(link)
}

// What `earlier_trip` has to return, worked out from the saved runs alone.
pub spec fn true_earlier_trip(db: State, run: Run, now: Minute) -> EarlierTrip? {
  decreases run.schedule.departs - Int.min_value()

  link = try run.awaited_link()
  before = try db.saved_run(link.run_id)
  if before.schedule.departs >= run.schedule.departs { return none }
  outlook.ending_of(before, true_earlier_trip(db, before, now), now).followed_by(link)
}
