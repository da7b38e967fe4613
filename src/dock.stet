// What a store's receiver sees and does.
import calls { Edit }
import server/backend { Tx }
import ../share/hours { Hours }
import ./access
import ./state { State }
import ./stores

// Stops that are already planned keep the hours that they were given.
export mutation set_hours(
  edit db: State,
  edit tx: Tx,
  store_id: Text,
  change: Edit<Hours>,
) -> Hours {
  access.check_own_store(db, access.writer(tx), store_id)
  var store = stores.find(db, store_id)
  store.hours = change.over(store.hours)
  db.stores.put(store_id, store)
  store.hours
}
