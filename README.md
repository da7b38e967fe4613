# Late to the Loading Dock

A supermarket delivery board. It carries a truck's delay through its remaining stops, and shows which store could save the run by staying open.

- **Dispatchers** plan runs and watch the board, where those at risk come first. They can reorder a late run's remaining stops, and see the result before they save it.
- **Drivers** check in from a phone as they leave each stop, and report hold-ups on the way.
- **Receivers** see when their truck is expected, and offer to keep the dock open, or say that they can't.

NOTES.md has the rules, and the open questions about the brief.

## Starting it
You need Stet, and Node 22.15 or later. Some tests also need Chromium.

    ADMIN_EMAIL=you@example.com ADMIN_PASSWORD=… stet run --watch

Open http://127.0.0.1:8081 and sign in. Add some stores, invite people and give each a job, and then plan a run. Mail, such as an invitation's link, is printed in the terminal. People can also create their own accounts, and see nothing until they're given a job.

To check a change, run `stet prove --thorough` and `stet test --thorough --scripts`. If it changes a saved type, run `stet accept` too.

## What's proved
No call to the server can save a change that breaks one of these rules (src/rules.stet):
- Only a store's own receiver can make an offer for it, or extend its usual hours. A stop is only ever given hours within its store's.
- Once the driver has left for a store, its offer is never withdrawn or shortened. Before then, an offer goes if its stop is dropped or given other hours.
- Only a run's own driver can check in or report a hold-up. Check-ins are in order, aren't in the future, and are never changed.
- Only a dispatcher can plan a run or call it off. A stop that the driver has left for doesn't change, and nor does a run that has ended. No run is deleted.
- Only a dispatcher can give out jobs, and never to themselves. Only they can add or remove a store, and one that's in use isn't removed.

These are proved of the sums (src/projection.stet and src/outlook.stet):
- Each arrival follows from the departure before it, and an early truck waits for the dock to open.
- A late start makes each stop late by that delay, less the waits before it. So a delay never grows, and never makes a truck early.
- Given its arrival and its offer, a stop is flagged exactly when the dock would be shut, and by the least extra time that would do. An unfinished run is at risk exactly when it has such a stop.

The function that reads a whole run gives it only to a dispatcher or its driver, and the one that reads a stop for a receiver gives only their own store's. No query can look inside a run in another way.

## What's only tested
- What goes into the sums: starting from the latest check-in and hold-up, and finding each stop's offer. The minutes missed are compared with a plain model on generated runs.
- Turning clock times into points in time, including past midnight and when the clocks change.
- The checks that the rules share with the code for whether a store is in use, whether a run has ended, and whether a stop has kept its hours.
- That allowed calls succeed and save what was asked for, and that refusals say why.
- That replies don't tell a receiver which other stores are on a run, or tell a driver about another's runs.
- Races, stale screens, lost replies, crashes and restarts.
- Everything on the screens, and signing in.

## Reading the code
Start with src/projection.stet and src/outlook.stet, which work out the times. src/state.stet has the tables, src/rules.stet their rules, and src/access.stet who may see what. The other files in src/ export what the screens in site/src/ call, and share/ has what both sides use. src/depot.tests describes the run that most scenes use.

The page uses Stet's look, data_table, sortable, combobox, dialog, menus, toasts, tooltips, avatar and icons. A run's chart is drawn by hand, since there's no part for charts. It leaves out tabs, since each section has its own address, and uses plain selects in place of a combobox where one choice is made from a short list.

## Putting it online
Stet's pages are experimental.

For a hosting service, run `stet release --verify --target x86_64-linux-gnu` and then `stet deploy docker`, which adds a Dockerfile and out/backup. Ship everything in out/, and give it these settings. `stet doc DEPLOY BACKUPS` has the rest.
- HOST=0.0.0.0 serves other machines, and PORT is 8080 by default. HOSTS lists the names that people call it by, separated by commas, such as notes.example.com or a router's nas.lan or nas.fritz.box. The server refuses any other, apart from an address or a local name such as localhost.
- STET_BEHIND_PROXY=https says that a proxy in front of it handles TLS. With no proxy, as on a local network, set it to `none`. Passwords and cookies then travel unencrypted.
- DATA is the folder that it saves in, which has to be on a disk that lasts. After the first start, set DATA_THERE=1, so that it won't start empty if that disk is missing. Back it up with `out/backup --from FOLDER --to NEW_FOLDER`, and never with cp.
- TZ is the depot's time zone, as in Europe/London. Every time is typed and shown in it. It defaults to the machine's, which in a container is often UTC, so set it before planning a run.
- ADMIN_EMAIL and ADMIN_PASSWORD add an admin. Use an address that's yours, since its mail can reset the password. If no admin can sign in, a new address adds another. Admins can demote or disable each other.
- SMTP is the mail relay's HOST:PORT, and SMTP_LOGIN is user:password@HOST if it needs a login. MAIL_FROM is the sender's address, and SITE_URL is where a mail's links lead.
