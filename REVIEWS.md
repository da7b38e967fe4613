# Reviews

## 2027-01-08, after stops began to follow their store's new hours

### What I tried
- **The built server against a model of my own:** 240 generated runs and 120 attempts to change hours, in each of London, New York and Lord Howe, with nights when the clocks change and three kills and restarts. Every stop's hours, opening, arrival and miss agreed. None of those runs had started.
- **Other calls to it:** a visitor, a newcomer, another driver and another store's receiver; eight changes of hours at once; odd names, dates and times; data from the build before; and test/busy_day.sh. Nothing leaked, panicked or took over a second.
- **The page, in scenes:** new hours while a plan, a draft, a store's form, an offer or a check-in was open; a reload, a lost reply and a lost connection; and a receiver or a driver whose job had changed. I didn't try the limit of 40,000 runs.

The cases below start with runs A and B of src/two_trips.tests, at 09:00 on Monday. A calls at Mill Lane, Quayside (10:30–12:00) and Kingsway (06:00–11:15, planned for 11:10). Dan drives, and Kim receives for Kingsway.

### Bugs
I found one, and it's small.

1. **A check-in goes through when the next stop's hours have just changed.**
   - *Input:* Dan checks in at 09:00 and 09:50. At 10:45 he presses "I'm leaving Quayside", while Kingsway has 5 minutes to spare. Kim changes Kingsway to 06:00–10:50. Dan presses "Check in".
   - *Right answer:* it's refused once. NOTES.md says so for when "the next stop or its offer has just changed", so that the driver can look again. It is refused if Kim withdraws an offer at that moment instead.
   - *What happened:* it was saved at the first press, with a dialog that still only said "Next is Kingsway, 25 min away." The stop, which now misses by 20 minutes, can no longer be moved or dropped. It's the same if a dispatcher shortens that stop's hours, or if Dan's phone was offline until he pressed.

### For the owner to decide
I saw each of these. They follow the written rules, or no rule covers them, but they could hurt someone. The worst is first.

1. **Shorter hours can leave a truck overnight at a shut dock, and "On track".** Kingsway is open 06:00–22:00, and a run is planned there for 21:00. Kim changes it to 06:00–11:15. Tuesday's opening is the nearest (rule 29), so the stop "Waits 9 h", and Kim reads "Every stop that's left on this run is in time." Should a stop that moves to another day put its run at risk?
2. **Renaming a truck can remove an offer and clear "At risk".** Kim offers until 12:00. Quayside's receiver changes its hours to 20:00–23:00, so Kingsway misses by 8 h 40 min. The plan's form, untouched, already disagrees with the board, and says "Waits 9 h 20 min". A dispatcher changes only the truck's name, and saves. Kingsway moves to Tuesday's opening, Kim's offer is gone, and A is "On track". NOTES.md allows this.
3. **A truck can then be taken to wait all night at a dock that's open.** After 2, Quayside changes back to 10:30–12:00. Kingsway keeps Tuesday's opening (rule 29). The truck is expected at 11:10 on Monday, within its hours, and "Waits 18 h 50 min". B is expected out at 07:00 on Tuesday, and it's "too late" for both of its stores. This also hides a miss, with no dispatcher involved: if Kim changes Kingsway to 06:00–11:00 in place of the renaming, A ends up "On track" for 11:10. Should a stop keep an opening that's no longer the nearest?
4. **A stop that the driver has left for ignores new hours** (the first open question in NOTES.md). Dan leaves for Kingsway at 10:45, and Kim changes it to close at 11:00. The board says "On track", and Kim reads "You're open 06:00–11:15" and "5 min to spare". If Dan leaves at 11:00 and Kim changes it to close at 13:00, A stays "At risk", and Kim is asked for 10 minutes more. A stop that the build before saved with old hours also stays "On track", as the ticket asks.
5. **"Plan again" brings back hours that a store has given up.** A finishes, and Kim changes Kingsway to 06:00–14:00. A dispatcher plans A again, for 09:40 on Tuesday. It's saved with 06:00–11:15, and is "At risk". Kim reads "Usually receives 06:00–14:00" above "You're open 06:00–11:15", and is asked to stay open until 11:30. With shorter hours, the form shows "5 min to spare" and the save is refused. A new plan that's half typed keeps the old hours too. Should these take the store's hours of today?
6. **An offer lapses on a change that doesn't touch closing time** (the second open question). Dan leaves at 09:40, and Kim's offer until 12:00 saves A. Kim moves the opening time to 05:00, or a dispatcher moves it to 06:01. The offer is gone and Kingsway misses by 15 minutes. Kim isn't told that the dispatcher's change removed it.

These limits are as README.md gives them, and the owner has already accepted the first three: a miss of 21 minutes at a store that's open 00:00–23:59, an offer that's withdrawn before a backdated check-in, a dispatcher who extends hours through a second account, a follower that waits for a last check-in, and a screen that's offline, which does say that it's out of date.
