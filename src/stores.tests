import test_tabs { css }
import server/scenarios { TestClient }
import ../share/hours { between }
import ./account { joined, signed_in }
import ./main { play }

with scenarios

// Returns the new store's id.
pub fn add_store(dispatcher: TestClient, name: Str, opens: Str, closes: Str) -> Text {
  dispatcher.send(Server.stores.add(Store { name, hours: between(opens, closes) }))
}

test "a dispatcher adds a store, and it's listed" with test_tabs {
  play(() => {
    tab = signed_in("admin").open_tab("/stores")
    expect tab.is_visible("No stores yet")
    tab.click("Add a store")
    tab.type("Name", "Kingsway")
    tab.type("Dock opens", "06:00")
    tab.type("Dock closes", "10:30")
    tab.click("Add")
    expect tab.texts(css("tbody td"))[..3] == ["Kingsway", "06:00–10:30", "20 min"]
  })
}

test "only a dispatcher adds a store, and no two have the same name" {
  play(() => {
    (admin, store) =
      (signed_in("admin"), Store { name: "Kingsway", hours: between("06:00", "10:00") })
    expect joined("mal").send(Server.stores.add(store)) fails e and e.kind is :forbidden
    _ = admin.send(Server.stores.add(store))
    expect admin.send(Server.stores.add(Store { ..store, name: " KINGSWAY" })) fails e
      and e.message == "There's already a store called Kingsway."
  })
}
