// The dispatchers' list of stores.
import calls { Edit, Seen }
import unicode
import server/backend { ServerZone, Staff, Tx }
import ../share/hours { Hours }
import ../share/supermarket { Store }
import ./access
import ./account
import ./state { State }
import ./usual_hours

pub data ListedStore { key id: Text, store: Store, receivers: List<Text> }

export query list(_: Staff, db: State) -> List<ListedStore> {
  db.stores.all_by(it => it.name).map(row => ListedStore {
    id: row.key(),
    store: row.value(),
    receivers: receiver_names(db, row.key()),
  })
}

pub fn receiver_names(db: State, id: Str) -> List<Text> {
  db.jobs.all_with_key(it => it.store_id, id).map(row => account.name_of(db, row.key()))
}

// allow(mass-assignment): a dispatcher may set every field of a new store.
export mutation add(_: Staff, edit db: State, edit tx: Tx, store: Store) -> Text {
  id = tx.new_id()
  check_name_is_free(db, id, store.name)
  db.stores.insert(id, store)
  id
}

// allow(mass-assignment): a dispatcher may set every field, and the hours are checked here.
export mutation update(
  _: Staff,
  edit db: State,
  depot: ServerZone,
  id: Text,
  change: Edit<Store>,
) -> Store {
  saved = access.find_store(db, id)
  store = change.over(saved)
  check_name_is_free(db, id, store.name)
  check_within_hours(saved, store.hours)
  usual_hours.save_store(edit db, depot, id, store)
  store
}

// allow(mass-assignment): `seen` is only compared.
export mutation remove(_: Staff, edit db: State, id: Text, seen: Seen<Store>) {
  store = db.stores.get(id) else return
  seen.check_unchanged(store)
  if db.is_store_in_use(id) {
    fail calls.invalid("{store.name} can't be removed, since it has a receiver or is on a run.")
  }

  db.stores.remove(id)
}

pub fn check_within_hours(store: Store, hours: Hours) {
  if not store.hours.covers(hours) {
    fail calls.invalid(
      "{store.name} receives {store.hours.text()}, and only its own receiver can extend that."
    )
  }
}

fn check_name_is_free(db: State, id: Str, name: Str) {
  if db.stores.find(it => it.name, unicode.name_key(name)) is some((other_id, other))
      and other_id != id {
    fail calls.invalid("There's already a store called {other.name}.")
  }
}
