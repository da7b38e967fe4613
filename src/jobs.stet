// Giving members their jobs, as drivers or as a store's receivers.
import calls { Edit }
import server/backend { Staff, Tx }
import ./roles
import ./state { Job, State }

pub table JobKind | label: Str {
  unassigned      | "No job yet"
  driver          | "Driver"
  receiver        | "Receiver"
}

// A job as its form shows it. Only a receiver has a store.
pub data JobChoice { kind: JobKind, store_id: Text? = none }

pub fn choice_of(db: State, person_id: Str) -> JobChoice {
  match db.jobs.get(person_id) {
    some(:driver) => JobChoice { kind: :driver }
    some(:receiver(store_id)) => JobChoice { kind: :receiver, store_id }
    none => JobChoice { kind: :unassigned }
  }
}

export mutation assign(
  _: Staff,
  edit db: State,
  edit tx: Tx,
  id: Text,
  change: Edit<JobChoice>,
) -> JobChoice {
  person = tx.members.get(id) else fail calls.not_found("That person has been removed.")

  // A dispatcher who was also a receiver could extend a store's hours to suit their own plan.
  if id == tx.user_id or roles.with_rank(person.role) is not :member {
    fail calls.forbidden("A dispatcher can't also be a driver or a receiver.")
  }

  if person.disabled { fail calls.invalid("Enable their account first.") }

  match job_for(db, change.over(choice_of(db, id))) {
    some(job) => db.jobs.put(id, job)
    none => db.jobs.remove(id)
  }

  choice_of(db, id)
}

fn job_for(db: State, choice: JobChoice) -> Job? {
  match (choice.kind, choice.store_id) {
    (:unassigned, _) => none
    (:driver, _) => some(:driver)
    (:receiver, some(store_id)) if db.stores.has(store_id) => some(:receiver(store_id))
    (:receiver, _) => fail calls.invalid("Choose the store that they receive for.")
  }
}
