// The example in README.md, step by step. Change the two together.
import test_tabs { BrowserTab, css, open_tab }
import server/scenarios { Checkpoint, checkpoint }
import ./account { mailed_code, sign_in_by_form }
import ./main { play }

fn accept_invitation(tab: BrowserTab, name: Str, since: Checkpoint) {
  tab.visit("/reset#{mailed_code(name, since)}")
  tab.type("Password", "a-password")
  tab.click("Set password")
  tab.click("Sign in with it")
  sign_in_by_form(tab, name, "a-password")
}

test "the README's example goes from an empty depot to a run that an offer saves"
    with scenarios, test_tabs {
  play(() => {
    (tab, since) = (open_tab("/"), checkpoint())
    sign_in_by_form(tab, "admin", "a-password")
    tab.click("Stores")
    for (name, opens, closes) in [("Quayside", "11:00", "13:00"), ("Kingsway", "06:00", "11:45")] {
      tab.click("Add a store")
      tab.type("Name", name)
      tab.type("Dock opens", opens)
      tab.type("Dock closes", closes)
      tab.click("Add")
    }

    tab.click("People")
    for (name, job) in [("Dan", "Driver"), ("Kim", "Receiver")] {
      email = "{name.lower_ascii()}@example.com"
      tab.click("Invite someone")
      tab.type("Their name", name)
      tab.type("Their email", email)
      tab.click("Invite")
      tab.click("Change the job of {email}")
      tab.type("Their job", job)
      if job == "Receiver" { tab.type("Their store", "Kingsway") }
      tab.click("Save")
    }

    tab.click("Board")
    tab.click("Plan a run")
    tab.type("Truck", "Truck 7")
    tab.type("Driver", "Dan")
    tab.type("Leaves the depot", "10:00")
    for name in ["Quayside", "Kingsway"] {
      tab.type("Add a stop", name)
      tab.press("enter")
    }

    expect tab.texts(css(".arrival > *")) == ["10:20", "Waits 40 min", "11:40", "5 min to spare"]
    tab.click("Put it on the board")
    expect tab.texts(css(".verdict")) == ["On track"]

    accept_invitation(tab, "dan", since)
    tab.type("Held up at the depot?", "60 min after 10:00")
    tab.click("Report the hold-up")
    expect tab.is_visible("Expected out at 11:00")
    expect tab.texts(css(".verdict, .headline, .when, .outcome")) == [
      "At risk",
      "Kingsway could save this run",
      "11:00",
      "11:20",
      "100 min to spare",
      "12:00",
      "Misses by 15 min",
    ]

    accept_invitation(tab, "kim", since)
    expect tab.texts(css(".figure, .answer p"))
      == ["12:00", "You could save this run by staying open 15 min longer."]
    tab.click("Offer to stay open")
    expect tab.value("Stay open until") == "12:00"
    tab.click("Make the offer")
    expect tab.is_visible("Your offer saves this run.")

    tab.click("Sign out")
    sign_in_by_form(tab, "admin", "a-password")
    expect tab.texts(css(".verdict, .headline, .rescue li")) == [
      "Saved",
      "Saved by Kingsway staying open",
      "Kingsway: Kim has offered until 12:00, and can still withdraw.",
    ]
  })
}
