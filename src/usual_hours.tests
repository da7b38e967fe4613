// Planned stops follow their store's new hours. src/two_trips.tests describes the runs A and B.
import calls { Edit, ExportCall }
import time { Date }
import server/scenarios { TestClient, kill, start }
import ../share/hours { Hours, between, clock }
import ../share/plan { Plan, PlannedStop }
import ./depot { Depot, monday }
import ./dock
import ./main { play }
import ./planning
import ./stores { add_store }
import ./two_trips { TwoTrips }

with scenarios

// A receiver's call to change their store's hours.
pub fn receiving(receiver: TestClient, opens: Str, closes: Str) -> ExportCall<Hours> {
  shown = receiver.send(Server.dock.my_store())
  Server.dock.set_hours(shown.store_id, Edit.of(shown.hours, between(opens, closes)))
}

pub fn set_own_hours(receiver: TestClient, opens: Str, closes: Str) {
  _ = receiver.send(receiving(receiver, opens, closes))
}

pub fn saved_store(depot: Depot, id: Str) -> Store {
  depot.admin.send(Server.stores.list()).first_where(it => it.id == id)?.store
    else panic("it isn't listed")
}

// A dispatcher's call to change a store's hours.
pub fn shortening(depot: Depot, id: Str, opens: Str, closes: Str) -> ExportCall<Store> {
  saved = saved_store(depot, id)
  Server.stores.update(id, Edit.of(saved, Store { ..saved, hours: between(opens, closes) }))
}

pub fn shorten(depot: Depot, id: Str, opens: Str, closes: Str) {
  _ = depot.admin.send(shortening(depot, id, opens, closes))
}

// Returns the id of a run that only calls at this store.
fn plan_call(depot: Depot, store_id: Str, day: Date, opens: Str, closes: Str) -> Text {
  stops = [PlannedStop { store_id, driving: 25, unloading: 10, hours: between(opens, closes) }]
  depot.admin.send(Server.planning.create(Plan { ..depot.usual_plan(), day, stops }))
}

// The hours of every stop on these runs.
pub fn hours_on(depot: Depot, ids: [Text]) -> List<Text> {
  ids.flat_map(id => depot.shown_run(id).stops.map(it => it.hours.text()))
}

const tuesday = Date { ..monday, day: 2 }

test "longer hours put a late run on track, and it isn't called saved" {
  play(() => {
    trips = TwoTrips()
    trips.drive_a(["09:40"])
    late = trips.depot.shown_run(trips.a).stops[2]
    expect late.arrives.clock == "11:30" and late.missed_by == 15

    set_own_hours(trips.depot.kim, "06:00", "12:00")
    run = trips.depot.shown_run(trips.a)
    expect run.verdict is :on_track
      and run.stops[2].closes.minute - run.stops[2].arrives.minute == 30
  })
}

test "a later opening delays the stops and trips after it, and a dispatcher can't take it back" {
  restarts = each(false, true)
  play(() => {
    trips = TwoTrips()
    depot = trips.depot
    shorten(depot, depot.quay, "11:10", "12:00")
    expect shorten(depot, depot.quay, "10:30", "12:00") fails e
      and e.message == "Quayside receives 11:10–12:00, and only its own receiver can extend that."
    if restarts {
      kill()
      start([])
    }

    (a, b) = (depot.shown_run(trips.a), depot.shown_run(trips.b))
    expect hours_on(depot, [trips.a]) == ["06:00–12:00", "11:10–12:00", "06:00–11:15"]
    expect a.stops.map(it => (it.wait, it.missed_by)) == [(0, 0), (60, 0), (0, 35)]
    expect a.stops[2].planned.clock == "11:50" and a.stops[2].arrives.clock == "11:50"
    expect b.departs.clock == "12:50" and b.stops.map(it => it.missed_by) == [0, 5]
  })
}

test "stops with other hours are kept, cut or given the usual ones, however far ahead they are" {
  play(() => {
    depot = TwoTrips().depot
    ids = [
      plan_call(depot, depot.kingsway, tuesday, "07:00", "09:00"),
      plan_call(depot, depot.kingsway, Date { ..monday, day: 8 }, "09:00", "11:00"),
      plan_call(depot, depot.kingsway, Date { ..monday, month: 9 }, "10:00", "11:00"),
    ]
    set_own_hours(depot.kim, "06:00", "10:00")
    expect hours_on(depot, ids) == ["07:00–09:00", "09:00–10:00", "06:00–10:00"]
    set_own_hours(depot.kim, "06:00", "11:15")
    expect hours_on(depot, ids) == ["07:00–09:00", "09:00–10:00", "06:00–11:15"]
  })
}

test "the stops at a store that was always open follow its hours past midnight" {
  play(() => {
    depot = TwoTrips().depot
    store_id = add_store(depot.admin, "Night Market", "00:00", "00:00")
    ids = [
      plan_call(depot, store_id, tuesday, "00:00", "00:00"),
      plan_call(depot, store_id, tuesday, "22:00", "04:00"),
      plan_call(depot, store_id, tuesday, "08:00", "23:30"),
    ]
    shorten(depot, store_id, "23:00", "10:00")
    expect hours_on(depot, ids) == ["23:00–10:00", "23:00–04:00", "23:00–10:00"]
  })
}
