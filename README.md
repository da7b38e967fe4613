# Late to the Loading Dock

This is a delivery board for a supermarket's depot. When a truck runs late, it works out which stores will have shut by the time it comes, and shows which of them could save the run by staying open. It's a web app that three kinds of people sign in to:

- **Dispatchers** plan each truck's *run*, which is one trip from the depot to a list of stops. They watch every run on the board, and can change a late one's remaining stops. They can also link a run to the truck's next trip, so that a delay carries into that too.
- **Drivers** *check in* from a phone as they leave the depot and each stop, and report any hold-up.
- **Receivers** work at a store's dock. They see when their truck is expected, and can *offer* to stay open later, or say that they can't.

SPEC.md is the owner's brief, and NOTES.md has the exact rules.

## Try it
You need Stet, and Node 22.15 or later. Run this in the project's folder:

    TZ=DEPOT$(node -p 'new Date(Date.now() - 9 * 3600e3).toISOString().slice(11, 16)') \
    DATA=tmp/example ADMIN_EMAIL=admin@example.com ADMIN_PASSWORD=loading-dock-example \
    stet run

The first line makes up a time zone in which it's now 09:00, so your screens will match the ones below if you finish within an hour. When the terminal says `ready 8080`, open http://127.0.0.1:8080. You'll play each person in turn.

**The dispatcher plans a run.** An admin can do all that a dispatcher can.
1. Sign in as `admin@example.com`, with the password `loading-dock-example`.
2. Under Stores, press "Add a store". Add `Quayside`, whose dock opens at 11:00 and closes at 13:00. Then add `Kingsway`, from 06:00 to 11:45.
3. Under People, press "Invite someone". Invite `Dan` at `dan@example.com`, and then `Kim` at `kim@example.com`. No mail is sent, and the terminal prints a link for each of them instead.
4. Press "No job yet" beside Dan, and make him a Driver. Make Kim a Receiver, with Kingsway as her store.
5. Under Board, press "Plan a run". Name the truck `Truck 7`, choose Dan, and have it leave the depot at 10:00. In "Add a stop", type `Quayside` and press Enter, and then do the same for `Kingsway`. Leave each drive and each unloading at 20 minutes.
6. The form shows Quayside at 10:20 with "Waits 40 min", and Kingsway at 11:40 with "5 min to spare". Press "Put it on the board", and the run is "On track".

**The driver is held up.**

7. Open Dan's link from the terminal. Type the password `loading-dock-example`, press "Set password" and "Sign in with it", and sign in as `dan@example.com`.
8. Under "Held up at the depot?", choose "60 min after 10:00", and press "Report the hold-up".
9. Dan sees "Expected out at 11:00". The wait at Quayside absorbs 40 of those minutes, so he'll reach Kingsway at 12:00, which "Misses by 15 min". The run is "At risk", and his screen says "Kingsway could save this run".

**The receiver saves the run.**

10. Open Kim's link, set a password in the same way, and sign in as `kim@example.com`. She sees that the truck is expected at 12:00, and "You could save this run by staying open 15 min longer."
11. Press "Offer to stay open", leave the time at 12:00, and press "Make the offer". She sees "Your offer saves this run."
12. Sign out, and sign in as the admin again. The run is "Saved", and the board says "Kingsway: Kim has offered until 12:00, and can still withdraw." Her offer would become final when Dan checked in on leaving Quayside.

Press Ctrl-C to stop the server, and delete tmp/example before you start again. For a real depot, see "Putting it online" below. There people can also create their own accounts, and see nothing until they're given a job.

## Words that the rest of this page uses
- A store has *usual hours*, and each stop has its own hours within them. When the usual hours change, the stops that are planned there are *adjusted* to fit. The forms say that they "will follow" the new hours.
- A stop's *opening* is its hours on one particular day. Every wait and miss is measured against it.
- A receiver's *answer* is an offer, or "We can't stay". It *lapses* when a change to its stop removes it.
- A *follower* is a run that's linked to another as its next trip. It's *ready* once the truck has driven back and been reloaded.
- A run is *quiet* when its driver's check-in is more than 15 minutes overdue, or when it's waiting for a run that's quiet.
- A driver has *left* a place once the server has their check-in, which may be after they drove off.

## Limits
**The app can pick the wrong day's opening.**
- A late truck can't use the next opening. At a store that's open 00:00–23:59, a truck that's planned for 23:50 and comes at 00:20 misses by 21 minutes.
- A truck that's planned very early can be taken as late for the day before. At a store that's open 18:00–22:00, one that's planned for 08:00 waits 10 hours, but one for 07:59 misses by 9 h 59 min.
- New hours can hide a miss. When a store moves from 18:00–22:00 to 06:00–11:15, a truck that's planned for 21:00 waits 9 hours for the morning, and is "On track". So does one at a store that used to be always open.

**Some changes don't reach everyone.**
- A stop that the driver has already left for isn't adjusted to its store's new hours, so nobody is warned if that dock now shuts sooner.
- "Plan again" copies hours that a store may since have changed. If the store now closes later, the copy can show a miss that isn't real. If they no longer fit, it's refused until the dispatcher corrects them.
- A receiver isn't told that a delivery was dropped, and it just leaves their screen. Nor are they told that its run needs a driver.
- A change to the next stop makes a driver look again before checking in, but not if it has been changed back exactly.
- The server decides when a run is quiet, so a screen that has lost its connection keeps showing what it last heard.

**The app only knows what people tell it.**
- A hold-up that's reported at a dock counts as one on the road. It can invent a miss at the store where the truck is already unloading.
- An offer becomes final when the check-in is received, and not when the truck drives off. A store can withdraw at 11:00, and the driver then check in as having left at 10:55.
- Delay only carries between runs that a dispatcher has linked. If a driver never makes a run's last check-in, its follower can't leave until its link is removed.
- Dispatchers are trusted to appoint receivers, and to remove a store that's in no run's latest plan. So a dishonest one could extend a store's hours by appointing a second account of their own, or by dropping the store from its runs, removing it and adding it again. Each offer shows who made it.

**One change can be too large.** New hours are saved together with every run that they adjust, and the server refuses a change of over 64 MiB. With 30 stops a run, 20,000 unfinished runs at one store take about a second, and 40,000 are refused.

## What's proved
Stet's prover checks the following for every possible input. The proofs trust Stet's store and libraries, and say nothing of a call that panics. They're about the server, so nothing on a screen is proved.

**Which day's opening a stop gets isn't proved.** The times below are right for the opening that it has, so a run can be "On track" while its truck waits overnight, even at a dock that's open when it comes.

### The times add up
- Each expected arrival follows from the truck's departure or latest check-in, any hold-up, and the drives, waits and unloading before it. Waiting absorbs delay, so a late start never grows along the run, and never makes a truck early.
- A truck isn't expected out of the depot before its planned time or the end of its hold-up, nor a follower before it's ready, however long the chain of trips.
- A stop is missed exactly when the truck is expected after its opening ends, counting any offer. The store is asked for just the minutes that it takes, and no offer moves any arrival.
- An unfinished run is "At risk" exactly when a stop will be missed. A quiet run is never "On track" or "Saved", and the stop that its driver has left for is "Not confirmed" unless it will be missed.
- Dispatchers, drivers and receivers are sent the same times and misses.

These claims are in src/projection.stet, src/outlook.stet, src/trips.stet and src/run_view.stet.

### No call can save a forbidden change
- Only a dispatcher can give out jobs, add or remove a store, or plan, change or call off a run, apart from a receiver's new hours adjusting their own stops. Only a run's own driver can check in or report a hold-up.
- Only a store's own receiver can answer for it or extend its usual hours. A stop is only ever given hours within its store's.
- Once the driver has left for a store, that stop doesn't change, and its offer isn't withdrawn or shortened. Before then, an answer lapses if its stop is dropped or given other hours or another opening, and a dispatcher can't remove it in any other way.
- Check-ins stay in order and are never changed. No run is deleted, and one that has ended never changes.
- A store's new hours are saved together with the stops that they adjust, and change nothing else on any run. A save that leaves a run's day, departure and stops alone moves no opening.
- A run has one follower at most, not counting any that are called off. The follower is planned to leave later, and can't set out until the run before has finished.

src/state.stet lists these and some smaller rules by name, and src/rules.stet defines them. They cover each change, so rows that an earlier release saved aren't checked again.

### Runs stay private
A whole run is only handed out for a dispatcher or its own driver, and a receiver only gets their own store's stop (src/access.stet). A link passes on only the times of the run before, and whether it has finished or is quiet. No query can open a run in any other way, but the proof doesn't cover the indexes and offers that are saved beside it.

### Hours, check-ins and hold-ups
- An adjusted stop gets the hours that rule 18 of NOTES.md gives (share/hours.stet). An opening begins and ends as the depot's clocks reach its hours (src/depot_time.stet).
- A check-in carries a description of the next stop and its offer, and is only saved if that still holds (src/cab.stet).
- A hold-up at the depot ends when rule 14 says. The server always lets an unfinished run's driver clear or replace their report, unless they're waiting for an earlier trip or have checked in since they looked (src/cab.stet).

## What's checked at run time
As each change is saved, the server checks that anyone whom it promotes is left with no job. The one function that promotes is proved to end their job, but the whole change isn't.

## What's only tested
- Everything on the screens is only tested, and so is signing in. That includes the example above (src/readme.tests), and that a check-in carries what the driver really looked at.
- Apart from a driver's report, nothing proves that an allowed call succeeds and saves what was asked for, or that a refusal says why. src/whole_day.tests and src/linked_day.tests compare the server with plain models, on generated actions and crashes.
- Choosing a stop's opening is tested on generated plans and changes of hours, and on days when the clocks change (src/scheduling.tests). Tests also cover reading an offer's time or a time that the clocks repeat, and printing times.
- Tests check that each query and mutation passes on the right caller, run, time and time zone, which runs each list has, and that an account's role is read rightly.
- src/access.tests checks that no reply or refusal shows someone another's data. That includes which other stores are on a run or the run before it, and anyone's email address, which only dispatchers and admins may see.
- The smaller figures are only tested: planned arrivals, the hours and offers shown beside a stop, overdue minutes, suggested offers, whether an offer could last long enough, and a receiver's count of other stores. So are the board's order, its warning about a later trip, and the preview of a plan.
- Tests cover the limits on a run's day, a hold-up's length and a check-in's time. They also check that being disabled ends a job, and that a dispatcher who saves the same hours changes no stop.
- Races, stale screens, lost replies, crashes and restarts are tested in simulations.

## Working on it
The server is in src/, the page is in site/src/, and share/ has what both use.

| To learn about | Read |
|-|-|
| What's saved | src/state.stet for the tables, src/run.stet for a run, and src/rules.stet for their rules |
| A run's times and verdict | src/projection.stet, then src/outlook.stet, and src/trips.stet for carrying them into the next trip |
| Hours and openings | share/hours.stet, src/depot_time.stet, src/scheduling.stet, and src/usual_hours.stet for adjusting stops |
| Who may see and do what | src/access.stet, and src/links.stet for which run may follow which |
| What the screens call | src/board.stet, planner.stet, planning.stet, stores.stet, people.stet and jobs.stet for dispatchers, cab.stet for drivers, and dock.stet and offers.stet for receivers. src/run_view.stet has what they share |
| What the screens say | site/src/wording.stet, which also has each screen's words for a quiet run, and site/src/run_parts.stet |
| The tests | src/depot.tests for the usual run and the shared helpers, and src/two_trips.tests for its follower |

With `stet run --watch` in place of `stet run`, the page is at http://127.0.0.1:8081, and takes each edit while it's open. To check a change, run `stet prove --thorough` and `stet test --thorough --scripts`, for which some tests need Chromium. If it changes a saved type, run `stet accept` too.

The page uses Stet's look, data_table, drafts, sortable, combobox, dialog, menus, toasts, tooltips, avatar and icons. A run's chart is drawn by hand, since there's no part for charts. It leaves out tabs, since each section has its own address, and uses plain selects in place of a combobox where one choice is made from a short list.

## Putting it online
Stet's pages are experimental.

For a hosting service, run `stet release --verify --target x86_64-linux-gnu` and then `stet deploy docker`, which adds a Dockerfile and out/backup. Ship everything in out/, and give it these settings. `stet doc DEPLOY BACKUPS` has the rest.
- HOST=0.0.0.0 serves other machines, and PORT is 8080 by default. HOSTS lists the names that people call it by, separated by commas, such as notes.example.com or a router's nas.lan or nas.fritz.box. The server refuses any other, apart from an address or a local name such as localhost.
- STET_BEHIND_PROXY=https says that a proxy in front of it handles TLS. With no proxy, as on a local network, set it to `none`. Passwords and cookies then travel unencrypted.
- DATA is the folder that it saves in, which has to be on a disk that lasts. After the first start, set DATA_THERE=1, so that it won't start empty if that disk is missing. Back it up with `out/backup --from FOLDER --to NEW_FOLDER`, and never with cp.
- TZ is the depot's time zone, as in Europe/London. Every time is typed and shown in it. It defaults to the machine's, which in a container is often UTC, so set it before planning a run.
- ADMIN_EMAIL and ADMIN_PASSWORD add an admin. Use an address that's yours, since its mail can reset the password. If no admin can sign in, a new address adds another. Admins can demote or disable each other.
- SMTP is the mail relay's HOST:PORT, and SMTP_LOGIN is user:password@HOST if it needs a login. MAIL_FROM is the sender's address, and SITE_URL is where a mail's links lead.
