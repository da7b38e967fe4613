import test_tabs { css }
import server/scenarios { becomes_true }
import ./account { joined, signed_in }
import ./depot { add_store, give_job, hired }
import ./main { play }
import ./people { id_of, invited }
import ./stores

with scenarios

test "a newcomer waits until a dispatcher gives them a job" with test_tabs {
  play(() => {
    (admin, newcomer) = (signed_in("admin"), joined("mia").open_tab("/"))
    _ = add_store(admin, "Mill Lane", "06:00", "10:00")
    expect newcomer.is_visible("Nearly there, mia")

    office = admin.open_tab("/people")
    office.click("Change the job of mia@example.com")
    office.type("Their job", "Receiver")
    office.type("Their store", "Mill Lane")
    office.click("Save")
    expect office.has_text(css("tbody"), "Receiver at Mill Lane")
    expect becomes_true(5s, () => not newcomer.is_visible("Nearly there, mia"))
  })
}

test "nobody gives themselves a job, and a dispatcher can't be given one" {
  play(() => {
    (admin, (mal, mal_id), (dee, dee_id)) =
      (signed_in("admin"), invited("mal"), invited("dee", :dispatcher))
    change = Edit.of(JobChoice { kind: :unassigned }, JobChoice { kind: :driver })
    expect mal.send(Server.jobs.assign(mal_id, change)) fails e and e.kind is :forbidden
    expect dee.send(Server.jobs.assign(dee_id, change)) fails e and e.kind is :forbidden
    expect admin.send(Server.jobs.assign(dee_id, change)) fails e and e.kind is :forbidden
  })
}

test "a receiver needs a store that exists" {
  play(() => {
    expect hired(signed_in("admin"), "mia", :receiver, each(none, some("nowhere"))) fails e
      and e.message == "Choose the store that they receive for."
  })
}

test "someone who is promoted or disabled loses their job" {
  play(() => {
    admin = signed_in("admin")
    for name in ["dan", "eve"] { _ = hired(admin, name, :driver) }
    admin.send(Server.people.set_role(id_of(admin, "dan"), :dispatcher))
    admin.send(Server.people.set_disabled(id_of(admin, "eve"), true))
    expect admin.send(Server.people.list()).all(person => person.job.kind is :unassigned)
  })
}

test "a receiver who is invited again, as a dispatcher, loses their job" {
  play(() => {
    admin = signed_in("admin")
    admin.send(Server.people.invite("mia", "mia@example.com", :member))
    give_job(admin, "mia", JobChoice {
      kind: :receiver,
      store_id: add_store(admin, "Mill", "06:00", "10:00"),
    })

    admin.send(Server.people.invite("mia", "mia@example.com", :dispatcher))
    expect admin.send(Server.people.list()).map(it => (it.role, it.job.kind))
      == [(:admin, :unassigned), (:dispatcher, :unassigned)]
  })
}

test "a withdrawn invitation leaves its store with no receiver" {
  play(() => {
    admin = signed_in("admin")
    admin.send(Server.people.invite("mia", "mia@example.com", :member))
    store_id = add_store(admin, "Mill", "06:00", "10:00")
    give_job(admin, "mia", JobChoice { kind: :receiver, store_id })
    admin.send(Server.people.withdraw(id_of(admin, "mia")))
    expect admin.send(Server.stores.list())[0].receivers.is_empty()
  })
}
