// The dispatchers' list of stores.
import calls
import unicode
import server/backend { Staff, Tx }
import ../share/supermarket { Store }
import ./state { State }

pub data ListedStore { key id: Text, store: Store }

export query list(_: Staff, db: State) -> List<ListedStore> {
  db.stores.all_by(it => it.name).map(row => ListedStore { id: row.key(), store: row.value() })
}

// allow(mass-assignment): a dispatcher may set every field of a new store.
export mutation add(_: Staff, edit db: State, edit tx: Tx, store: Store) -> Text {
  id = tx.new_id()
  check_name_is_free(db, id, store.name)
  db.stores.insert(id, store)
  id
}

fn check_name_is_free(db: State, id: Str, name: Str) {
  if db.stores.find(it => it.name, unicode.name_key(name)) is some((other_id, other))
      and other_id != id {
    fail calls.invalid("There's already a store called {other.name}.")
  }
}
