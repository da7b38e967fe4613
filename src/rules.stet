// What each of the rules in `State.rules` means. Each function compares the State before a change
// with the State after it, and returns whether the change keeps its rule.
import server/saved_state { Tx }
import ./roles { Role }
import ./state { State }

fn is_dispatcher(tx: Tx) -> Bool { tx.role >= Role.dispatcher.rank() }

// ## People

pub fn names_are_own(before: State, after: State, tx: Tx) -> Bool {
  is_dispatcher(tx) or after.names.all_changes(before.names, (id, _, _) => id == tx.user_id)
}

pub fn jobs_come_from_dispatchers(before: State, after: State, tx: Tx) -> Bool {
  after.jobs.all_changes(
    before.jobs,
    (id, _, job) => is_dispatcher(tx) and (id != tx.user_id or job is none),
  )
}

// ## Stores

pub fn stores_come_from_dispatchers(before: State, after: State, tx: Tx) -> Bool {
  is_dispatcher(tx)
    or after.stores.all_changes(before.stores, (_, was, now) => was is not none and now is not none)
}

pub fn only_receivers_extend_hours(before: State, after: State, tx: Tx) -> Bool {
  after.stores.all_changes(before.stores, (id, was, now) => {
    (some(old_store), some(new_store)) = (was, now) else return true
    old_store.hours.covers(new_store.hours) or before.store_of(tx.user_id) == id
  })
}

pub fn used_stores_stay(before: State, after: State) -> Bool {
  after.stores.all_changes(
    before.stores,
    (id, _, now) => now is not none or not after.is_store_in_use(id),
  )
}
