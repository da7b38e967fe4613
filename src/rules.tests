// These tests break each rule on purpose. The mutations never do, so nothing else
// would notice if a rule were weakened or removed.
import server/saved_state
import ../share/hours { between }
import ../share/supermarket { Store }

fn store_until(name: Str, closes: Str) -> Store { Store { name, hours: between("06:00", closes) } }

fn sample_state() -> State {
  var sample = State {}
  for id in ["mill", "quay", "spare"] { sample.stores.insert(id, store_until(id, "10:00")) }
  sample.jobs.insert("dan", :driver)
  sample.jobs.insert("mia", :receiver("mill"))
  sample.jobs.insert("quinn", :receiver("quay"))
  sample
}

// Returns the name of the rule that this edit breaks, if any. Dee is the only dispatcher.
fn broken_by(user_id: Str, before: State = sample_state(), make_edit: fn(edit State)) -> Text? {
  role = if user_id == "dee" { Role.dispatcher } else { Role.member }
  var after = copy before, tx = saved_state.fake_tx(user_id, Moment.epoch() + 10h, role.rank())
  make_edit(edit after)
  saved_state.run_rules(before, after, edit tx)
  tx.broken_rule.map(rule => "{rule.text()}")
}

test "only a dispatcher can set someone else's name" {
  expect broken_by(each("ann", "dee"), db => db.names.put("ann", "Ann")) is none
  expect broken_by("bo", db => db.names.put("ann", "Ann"))
    == "only a dispatcher can set someone else's name"
}

test "only a dispatcher can add or remove a store" {
  rule = "only a dispatcher can add or remove a store"
  expect broken_by("dee", db => db.stores.put("new", store_until("new", "10:00"))) is none
  expect broken_by("mia", db => db.stores.put("new", store_until("new", "10:00"))) == rule
  expect broken_by("mia", db => db.stores.remove("spare")) == rule
}

test "only a dispatcher gives out jobs, and not to themselves" {
  rule = "only a dispatcher gives out jobs, and not to themselves"
  expect broken_by("dee", db => db.jobs.put("bo", :receiver("mill"))) is none
  expect broken_by("mia", db => db.jobs.put("bo", :driver)) == rule
  expect broken_by("dan", db => db.jobs.remove("mia")) == rule
  expect broken_by("dee", db => db.jobs.put("dee", :receiver("mill"))) == rule
}

test "only a store's own receiver can extend its usual hours" {
  rule = "only a store's own receiver can extend its usual hours"
  expect broken_by("mia", db => db.stores.put("mill", store_until("mill", "10:01"))) is none
  expect broken_by("dee", db => db.stores.put("mill", store_until("mill", "09:00"))) is none
  expect broken_by(
    each("dee", "dan", "quinn"),
    db => db.stores.put("mill", store_until("mill", "10:01")),
  ) == rule
}

test "a store that's in use isn't removed" {
  expect broken_by("dee", db => db.stores.remove("spare")) is none
  expect broken_by("dee", db => db.stores.remove("mill")) == "a store that's in use isn't removed"
}
