# Late to the Loading Dock

A supermarket delivery board. It carries a truck's delay through its remaining stops and its later trips, and shows which store could save the run by staying open.

- **Dispatchers** plan runs and watch the board, where those at risk come first, and then those with no word from the driver. They can have a run follow another as the truck's next trip, or reorder a late run's remaining stops, and see the result on every later trip before they save it.
- **Drivers** check in from a phone as they leave each stop, and report hold-ups at the depot or on the way.
- **Receivers** see when their truck is expected, and offer to keep the dock open, or say that they can't. When they or a dispatcher change a store's usual hours, its planned stops follow.

NOTES.md has the rules.

## Limits
- A stop has one opening, and a late truck can't use the next. At a store that's open 00:00–23:59, a truck that's planned for 23:50 and comes at 00:20 misses by 21 minutes.
- An offer becomes final when the check-in is received, and not when the truck drives off. A store can withdraw at 11:00, and the driver then check in as having left at 10:55.
- Dispatchers are trusted to appoint receivers, and to remove a store that's in no run's latest plan. So a dishonest one could extend a store's hours by appointing a second account of their own, or by dropping the store from its runs, removing it and adding it again. Each offer shows who made it.
- Delay only carries between runs that a dispatcher has linked. If a driver never makes a run's last check-in, its follower can't leave until its link is removed.
- The right day for a stop with new hours can't always be known. It takes the opening that contains its planned arrival, or else the nearest that overlaps its old one. If there's neither, it takes the nearest, which can hide a miss: when a store moves from 18:00–22:00 to 06:00–11:15, a truck that's planned for 21:00 waits 9 hours, and is "On track". So does one at a store that used to be always open, since every opening overlaps that.
- A stop that the driver has already left for doesn't follow its store's new hours, so nobody is warned if that dock now shuts sooner.
- New hours are saved in one change with every run that follows them, and the server refuses a change of over 64 MiB. With 30 stops a run, 20,000 unfinished runs at one store take about a second, and 40,000 are refused.
- The server decides when a run is quiet, so a screen that has lost its connection keeps showing what it last heard.

## Starting it
You need Stet, and Node 22.15 or later. Some tests also need Chromium.

    ADMIN_EMAIL=you@example.com ADMIN_PASSWORD=… stet run --watch

Open http://127.0.0.1:8081 and sign in. Add some stores, invite people and give each a job, and then plan a run. Mail, such as an invitation's link, is printed in the terminal. People can also create their own accounts, and see nothing until they're given a job.

To check a change, run `stet prove --thorough` and `stet test --thorough --scripts`. If it changes a saved type, run `stet accept` too.

## What's proved
The proofs trust Stet's store and libraries, and say nothing of a call that panics.

Each stop has one *opening*, which is its hours on one day. **Which day that is isn't proved,** and every wait, miss and verdict below is measured against it. So a run can be "On track" while its truck waits overnight, even at a dock that's open when it comes. A stop can move to another day's opening when it gets new hours, or when a dispatcher changes its run's day, departure or stops.

### Saved data
No call to the server can save a change that breaks one of these rules (src/rules.stet). They cover changes, so rows that an earlier release saved aren't checked again. A driver has "left" once their check-in is received, which may be after they drove off.
- Only a store's own receiver can answer for it, or extend its usual hours. A stop is only ever given hours within its store's.
- The change that saves a store's new hours also has each of its stops follow them, unless the driver has left for that stop or its run has ended. It changes nothing else on any run, so every stop that keeps its hours keeps its opening.
- An answer, which is an offer or "We can't stay", is only given, changed or removed for a store that the truck has yet to leave, on a run that hasn't ended. A new offer ends within twelve hours after closing, and not in the past.
- Once the driver has left for a store, its offer is never withdrawn or shortened. Before then, an offer lapses if its stop is dropped, given other hours or moved to another day's opening. A dispatcher can cause any of those, but can't remove it in any other way.
- A save that leaves a run's day, departure and stops alone moves no opening, so it lapses no answer.
- Only a run's own driver can check in or report a hold-up. Check-ins are in order, aren't in the future, are never changed, and clear any hold-up.
- Moving a departure doesn't move the end of a hold-up. Moving it to that time or later clears the hold-up.
- Only a dispatcher can plan a run, change its plan or call it off, apart from a stop that follows its own receiver's new hours. A dispatcher's plan is saved with a driver, and 1 to 30 stops at different stores.
- A stop that the driver has left for doesn't change, and nor does a run that has ended. No run is deleted.
- A *follower*, which is a run that's linked to another as its next trip, is planned to leave later than the run before, on that day or the next. That run isn't called off, and has no other follower, leaving out any that are called off. A link doesn't change once the follower has left.
- A follower's driver can't check in or report a hold-up until the run before has finished, or date their leaving before its last check-in.
- Only a dispatcher can give out jobs, and never to a dispatcher, an admin or a disabled account. A receiver's store exists.
- Only a dispatcher can add or remove a store, and one that has a receiver or is on a run isn't removed.

The checks that these rules rely on, such as whether a run has ended or a store is in use, are proved too. The only function that can change a role is proved to end the job of anyone it promotes (src/people.stet).

### Hours
- A stop's opening starts as the clocks reach its opening time, and ends as they reach the closing time that follows (src/depot_time.stet). So all through it, the clocks show a time within the stop's hours, except on a night when they go back.
- A stop that follows new hours ends up within them (share/hours.stet). If it had just the old usual hours, it takes the new ones. Otherwise it keeps its own if they fit, is cut to the part that fits if there's exactly one, and failing that takes the new ones.

### Times
These are proved of the times, misses and verdicts that the server works out from a saved run and its offers (src/outlook.stet, src/trips.stet). Dispatchers, drivers and receivers are sent the same times and misses. The hours and offers that are shown beside them, and all the words on the screens, are only tested.
- A truck that hasn't left is expected out at the latest of its planned departure, a hold-up's end, its ready time and now. Once it has left, its next arrival follows from the latest check-in and any hold-up.
- Each later arrival follows from leaving the stop before. An early truck waits for its stop's opening, and no truck is expected to leave in the past.
- A late start makes each stop late by that delay, less the waits before it (src/projection.stet). So a delay never grows, and never makes a truck early.
- A follower that hasn't left is *ready* when the run before leaves its last stop, as checked in or else as expected, plus the drive back and the reloading. This holds along a chain of any length.
- A hold-up that's reported at the depot ends that many minutes after the planned departure, the report or the ready time, whichever is latest (src/cab.stet).
- A stop is missed exactly when the truck is expected after its opening ends, counting its store's offer, and by the least extra time that would do. That's so even if the dock will have opened again by then.
- A run is *quiet* exactly when its check-in is more than 15 minutes overdue, or it's waiting for a run that's quiet. A follower's first check-in isn't due before it's ready.
- An unfinished run is "At risk" exactly when a stop will be missed. Otherwise it's "No word" if it's quiet, "Saved" if a stop needs its offer, and else "On track".
- A stop is "Not confirmed" exactly when its run is quiet, the truck is on its way there, and it won't be missed.
- Making or withdrawing an offer moves no arrival, on its own run or a later trip. A store that stays open for the minutes asked isn't missed, whatever the others answer. Whether it may offer that long is only tested.

### Check-ins and hold-ups
- A check-in carries the server's description of the next stop, and is only saved if that still holds (src/cab.stet). Any change to that stop's store, hours, opening, minutes or offer changes the description, and a change to the rest of the plan doesn't. That the screen sends the one that the driver looked at, and that a second press then works, are only tested.
- A driver's report on their own unfinished run, sent since their latest check-in, is accepted exactly when any earlier trip has finished, and either a report stands or the departure is at most two hours away. So they can always clear or replace one when it's their turn. That their screen lists the run and offers this is only tested.

### Who sees a run
A whole run is only read for a dispatcher or its own driver, and a receiver only gets their own store's stop (src/access.stet). A link passes on only the times of the run before, and whether it has finished or is quiet. A receiver who changes their hours gets nothing back from the runs that follow. No query can open a run in another way.

Two parts are only tested: telling from an account's role whether it's a dispatcher's, and that no query gives away a run's day, stores or offers from the indexes and tables beside it.

## What's checked at run time
That a change which promotes someone leaves them with no job is checked as each change is saved. Its proof covers the function that promotes, and not the whole change.

## What's only tested
- That allowed calls succeed and save what was asked for, and that refusals say why. src/whole_day.tests compares the server with a plain model, on generated check-ins, offers, changes of plan, new hours and crashes, and src/linked_day.tests does the same for three linked runs.
- That a stop with new hours gets the opening that contains its planned arrival, or else one that overlaps its old one, whenever there is one. src/scheduling.tests tries generated changes of hours, on days when the clocks change too.
- That each export passes on the right caller, run, time and time zone, and which runs each list has.
- That a dispatcher who saves a store with the same hours changes no stop.
- Which day's opening a stop gets in a new plan, or when its run's day, departure or stops are changed, which showing of a repeated time is meant, turning an offer's clock time into a point in time, and printing times.
- Planned arrivals, the minutes on the overdue badge, the order of the board, its warning about a later trip, the planner's preview, suggested offers, and a receiver's count of the other stores that are needed.
- The limits on a run's day, on a hold-up and on how early or old a check-in can be, and that being disabled ends a job.
- That no reply or refusal tells a receiver, a newcomer or another driver which other stores are on a run or the run before it, and that only staff can learn an email address.
- Races, stale screens, lost replies, crashes and restarts.
- Everything on the screens, and signing in.

## Reading the code
Start with src/projection.stet and src/outlook.stet, which work out the times, and src/trips.stet, which carries them from one run to the next. src/links.stet says which run may follow which, and src/usual_hours.stet has stops follow a store's new hours. src/state.stet has the tables, src/rules.stet their rules, and src/access.stet who may see what. The other files in src/ export what the screens in site/src/ call, and share/ has what both sides use. src/depot.tests describes the run that most scenes use, and src/two_trips.tests its follower.

The page uses Stet's look, data_table, drafts, sortable, combobox, dialog, menus, toasts, tooltips, avatar and icons. A run's chart is drawn by hand, since there's no part for charts. It leaves out tabs, since each section has its own address, and uses plain selects in place of a combobox where one choice is made from a short list.

## Putting it online
Stet's pages are experimental.

For a hosting service, run `stet release --verify --target x86_64-linux-gnu` and then `stet deploy docker`, which adds a Dockerfile and out/backup. Ship everything in out/, and give it these settings. `stet doc DEPLOY BACKUPS` has the rest.
- HOST=0.0.0.0 serves other machines, and PORT is 8080 by default. HOSTS lists the names that people call it by, separated by commas, such as notes.example.com or a router's nas.lan or nas.fritz.box. The server refuses any other, apart from an address or a local name such as localhost.
- STET_BEHIND_PROXY=https says that a proxy in front of it handles TLS. With no proxy, as on a local network, set it to `none`. Passwords and cookies then travel unencrypted.
- DATA is the folder that it saves in, which has to be on a disk that lasts. After the first start, set DATA_THERE=1, so that it won't start empty if that disk is missing. Back it up with `out/backup --from FOLDER --to NEW_FOLDER`, and never with cp.
- TZ is the depot's time zone, as in Europe/London. Every time is typed and shown in it. It defaults to the machine's, which in a container is often UTC, so set it before planning a run.
- ADMIN_EMAIL and ADMIN_PASSWORD add an admin. Use an address that's yours, since its mail can reset the password. If no admin can sign in, a new address adds another. Admins can demote or disable each other.
- SMTP is the mail relay's HOST:PORT, and SMTP_LOGIN is user:password@HOST if it needs a login. MAIL_FROM is the sender's address, and SITE_URL is where a mail's links lead.
