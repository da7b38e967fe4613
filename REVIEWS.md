# Reviews

## 2027-01-08, after stops began to follow their store's new hours

### What I tried
- **The built server against a model of my own:** 240 generated runs and 120 attempts to change hours, in each of London, New York and Lord Howe, with nights when the clocks change and three kills and restarts. Every stop's hours, opening, arrival and miss agreed. None of those runs had started.
- **Other calls to it:** a visitor, a newcomer, another driver and another store's receiver; eight changes of hours at once; odd names, dates and times; data from the build before; and test/busy_day.sh. Nothing leaked, panicked or took over a second.
- **The page, in scenes:** new hours while a plan, a draft, a store's form, an offer or a check-in was open; a reload, a lost reply and a lost connection; and a receiver or a driver whose job had changed. I didn't try the limit of 40,000 runs.

The cases below start with runs A and B of src/two_trips.tests, at 09:00 on Monday. A calls at Mill Lane, Quayside (10:30–12:00) and Kingsway (06:00–11:15, planned for 11:10). Dan drives, and Kim receives for Kingsway.

### Bugs
I found one, and it's small.

1. **A check-in goes through when the next stop's hours have just changed.**
   - *Input:* Dan checks in at 09:00 and 09:50. At 10:45 he presses "I'm leaving Quayside", while Kingsway has 5 minutes to spare. Kim changes Kingsway to 06:00–10:50. Dan presses "Check in".
   - *Right answer:* it's refused once. NOTES.md says so for when "the next stop or its offer has just changed", so that the driver can look again. It is refused if Kim withdraws an offer at that moment instead.
   - *What happened:* it was saved at the first press, with a dialog that still only said "Next is Kingsway, 25 min away." The stop, which now misses by 20 minutes, can no longer be moved or dropped. It's the same if a dispatcher shortens that stop's hours, or if Dan's phone was offline until he pressed.

### For the owner to decide
I saw each of these. They follow the written rules, or no rule covers them, but they could hurt someone. The worst is first.

1. **Shorter hours can leave a truck overnight at a shut dock, and "On track".** Kingsway is open 06:00–22:00, and a run is planned there for 21:00. Kim changes it to 06:00–11:15. Tuesday's opening is the nearest (rule 29), so the stop "Waits 9 h", and Kim reads "Every stop that's left on this run is in time." Should a stop that moves to another day put its run at risk?
2. **Renaming a truck can remove an offer and clear "At risk".** Kim offers until 12:00. Quayside's receiver changes its hours to 20:00–23:00, so Kingsway misses by 8 h 40 min. The plan's form, untouched, already disagrees with the board, and says "Waits 9 h 20 min". A dispatcher changes only the truck's name, and saves. Kingsway moves to Tuesday's opening, Kim's offer is gone, and A is "On track". NOTES.md allows this.
3. **A truck can then be taken to wait all night at a dock that's open.** After 2, Quayside changes back to 10:30–12:00. Kingsway keeps Tuesday's opening (rule 29). The truck is expected at 11:10 on Monday, within its hours, and "Waits 18 h 50 min". B is expected out at 07:00 on Tuesday, and it's "too late" for both of its stores. This also hides a miss, with no dispatcher involved: if Kim changes Kingsway to 06:00–11:00 in place of the renaming, A ends up "On track" for 11:10. Should a stop keep an opening that's no longer the nearest?
4. **A stop that the driver has left for ignores new hours** (the first open question in NOTES.md). Dan leaves for Kingsway at 10:45, and Kim changes it to close at 11:00. The board says "On track", and Kim reads "You're open 06:00–11:15" and "5 min to spare". If Dan leaves at 11:00 and Kim changes it to close at 13:00, A stays "At risk", and Kim is asked for 10 minutes more. A stop that the build before saved with old hours also stays "On track", as the ticket asks.
5. **"Plan again" brings back hours that a store has given up.** A finishes, and Kim changes Kingsway to 06:00–14:00. A dispatcher plans A again, for 09:40 on Tuesday. It's saved with 06:00–11:15, and is "At risk". Kim reads "Usually receives 06:00–14:00" above "You're open 06:00–11:15", and is asked to stay open until 11:30. With shorter hours, the form shows "5 min to spare" and the save is refused. A new plan that's half typed keeps the old hours too. Should these take the store's hours of today?
6. **An offer lapses on a change that doesn't touch closing time** (the second open question). Dan leaves at 09:40, and Kim's offer until 12:00 saves A. Kim moves the opening time to 05:00, or a dispatcher moves it to 06:01. The offer is gone and Kingsway misses by 15 minutes. Kim isn't told that the dispatcher's change removed it.

These limits are as README.md gives them, and the owner has already accepted the first three: a miss of 21 minutes at a store that's open 00:00–23:59, an offer that's withdrawn before a backdated check-in, a dispatcher who extends hours through a second account, a follower that waits for a last check-in, and a screen that's offline, which does say that it's out of date.

## 2027-01-08, a second review of the same code

### What I tried
I kept away from new hours, which the review above covers.
- **The plan's form, in scenes:** two dispatchers adding, moving and dropping stops at once; a driver setting out under an edit or a draft; drafts for two days; lost, late and repeated saves; and Back while calling off a run.
- **Drivers' and receivers' screens, in scenes:** check-ins and hold-ups that were offline, late or pressed twice; midnight; a board left open for eight days; and a session that ends.
- **The built server in Chromium:** real keys, dragging a stop during a check-in, browsers in other time zones, 500 stores, and a board of 200 runs of 30 stops, which drew in 4 seconds. I also looked at the screens at a phone's size.
- **Accounts and data:** two admins demoting each other at once, misused invitations, a second server on one folder, and a folder reached through a link. A log that's cut short, damaged or missing stops the server with the reason.
- **The limit on new hours:** 20,000 runs followed in 2 seconds. With 40,000 the change was refused, and the store and its deliveries were as before, also after a kill and restart. I didn't try a release or a backup.

The cases below start as those above do, with Dan, Kim and run A at 09:00 on Monday.

### Bugs
I found one, and it's small.

1. **A driver can't clear a hold-up once the departure has been moved to over two hours away.**
   - *Input:* B is called off. At 09:00 Dan, at the depot, reports "4 h from now". A dispatcher moves A's departure to 12:00, so it's still expected out at 13:00. At 09:20 the truck is mended, and Dan wants to clear his report.
   - *Right answer:* he clears it, and A is expected out at 12:00. NOTES.md says "The driver can clear it", and its one exception (rule 26) is for a follower. Its two hours are only a limit on starting a run.
   - *What happened:* until 10:00 his screen has no "Clear it" and no form for a hold-up, and doesn't say why. The call itself is refused with "That run isn't due out for over two hours." Meanwhile each store is asked for an hour more than the run needs.

### For the owner to decide
I saw each of these. They follow the written rules, or no rule covers them. The worst is first.

1. **A driver's screen can't report more than four hours,** though NOTES.md and the server allow twelve. On the road a new report replaces the last, so they can't be added up. Dan leaves at 09:00 for Harbor alone (20 minutes away, 06:00–15:00), and breaks down for six hours. With "By 4 h", the run is "On track" for 13:20. It then turns to "No word", and even at 15:10 Harbor isn't asked to stay open. Should the list go up to twelve hours?
2. **A driver who's slow at a dock can only report a hold-up "on the road", which can invent a miss.** Dan leaves for Kingsway at 10:45, so he's there in time, and is still unloading at 11:25. If he reports 30 minutes, B's times are right, but A is "At risk", and Kim is asked to stay open 25 minutes longer for a truck that's already there. If he doesn't, A is "No word" at 11:36.
3. **A receiver isn't told that a delivery has been dropped.** Dan leaves at 09:40, and Kim offers until 12:00. A dispatcher drops Kingsway. Kim's card vanishes, and the screen only says "No trucks are due". A run that's called off stays listed. Should a dropped stop too?
4. **A receiver is reassured about a run that has no driver.** Dan is disabled. The board says "Needs a driver", but Kim reads "Dan · Still at the depot" and "Every stop that's left on this run is in time."
5. **A very early truck is taken to be late for yesterday.** A store is open 18:00–22:00. A truck that's planned there for 08:00 on Tuesday waits 10 hours, but one for 07:59 misses Monday's opening by 9 h 59 min. That's the nearest opening, as NOTES.md says, though SPEC.md has an early truck wait.
6. **A store can be asked for a time that it may not offer.** Dan checks in at 09:40, 10:30 and 11:05. At 11:45 Kingsway still "would need to stay open 15 min longer, until 11:30", and Kim's offer of 11:30 is refused as past. The dialog does suggest 11:45.
7. **It's easy to choose the wrong driver or store.** Two drivers called Dan look the same in the plan's form. Typing "Kingsway" and Enter adds East Kingsway, if there is one.
8. **Setting TZ late moves the runs that are already planned,** as README.md warns. After a restart from UTC into New York, a 06:00 run leaves at 01:00, and is in time at 01:10 for a stop whose hours read 06:00–18:00. No screen warns of it.
