import test_tabs { css }
import server/scenarios
import ../share/hours { between }
import ./account { joined, signed_in }
import ./depot { Depot, add_store, hired }
import ./main { play }
import ./dock

with scenarios

test "a dispatcher adds a store, and it's listed" with test_tabs {
  play(() => {
    tab = signed_in("admin").open_tab("/stores")
    expect tab.is_visible("No stores yet")
    tab.click("Add a store")
    tab.type("Name", "Kingsway")
    tab.type("Dock opens", "06:00")
    tab.type("Dock closes", "10:30")
    tab.click("Add")
    expect tab.texts(css("tbody td"))[..3] == ["Kingsway", "06:00–10:30", "20 min"]
  })
}

test "only a dispatcher adds a store, and no two have the same name" {
  play(() => {
    (admin, store) =
      (signed_in("admin"), Store { name: "Kingsway", hours: between("06:00", "10:00") })
    expect joined("mal").send(Server.stores.add(store)) fails e and e.kind is :forbidden
    _ = admin.send(Server.stores.add(store))
    expect admin.send(Server.stores.add(Store { ..store, name: " KINGSWAY" })) fails e
      and e.message == "There's already a store called Kingsway."
  })
}

test "a dispatcher can shorten a store's hours, and is told why they can't extend them"
    with test_tabs {
  play(() => {
    admin = signed_in("admin")
    _ = add_store(admin, "Kingsway", "06:00", "10:00")
    tab = admin.open_tab("/stores")
    tab.click("Edit Kingsway")
    tab.type("Dock closes", "10:30")
    tab.click("Save")
    expect tab.is_visible(
      "Kingsway receives 06:00–10:00, and only its own receiver can extend that."
    )
    tab.type("Dock closes", "09:30")
    tab.click("Save")
    expect tab.is_visible("06:00–09:30")
  })
}

test "a store's own receiver can extend its usual hours, and nobody else can" {
  play(() => {
    admin = signed_in("admin")
    (mill, quay) =
      (add_store(admin, "Mill", "06:00", "10:00"), add_store(admin, "Quay", "06:00", "10:00"))
    extend =
      Server.dock.set_hours(mill, Edit.of(between("06:00", "10:00"), between("05:00", "12:00")))
    for other in [
      hired(admin, "quinn", :receiver, quay),
      hired(admin, "dan", :driver),
      copy admin,
    ] {
      expect other.send(extend) fails e and e.kind is :forbidden
    }

    _ = hired(admin, "mia", :receiver, mill).send(extend)
    expect admin.send(Server.stores.list()).map(it => it.store.hours.text())
      == ["05:00–12:00", "06:00–10:00"]
  })
}

test "a store can be removed unless it's in use" with test_tabs {
  play(() => {
    admin = signed_in("admin")
    _ = add_store(admin, "Kingsway", "06:00", "10:00")
    _ = hired(admin, "mia", :receiver, add_store(admin, "Mill", "06:00", "10:00"))
    tab = admin.open_tab("/stores")
    expect tab.texts(css("tbody td:nth-child(5)")) == ["None yet", "mia"]
    for name in ["Kingsway", "Mill"] {
      tab.click("Remove {name}")
      tab.click("Remove")
    }

    expect tab.texts(css("tbody strong")) == ["Mill"]
    expect tab.has_text(
      css("body"),
      "Mill can't be removed, since it has a receiver or is on a run.",
    )
  })
}

test "a store that has been on a run stays, even if that was called off" {
  play(() => {
    depot = Depot()
    depot.call_off(depot.plan_run())
    seen = Seen.of(Store { name: "Mill Lane", hours: between("06:00", "12:00") })
    expect depot.admin.send(Server.stores.remove(depot.mill, seen)) fails e
      and e.message.contains("can't be removed")
  })
}
