# Notes

## Open questions
- **Does a truck have to arrive by closing time, or be unloaded by then?** The brief speaks of arrivals that miss their hours, so a truck that arrives by closing time, even on the minute, is in time. Its receiver is shown when unloading will end.
- **What happens at a stop that will be missed?** The projection still allows for unloading there, since the aim is to deliver everything. So the minutes asked of each store are enough whatever the others answer, and one store's offer never makes another late.
- **The dispatcher lists the hours, but only a receiver may extend them. Where is the line?** A dispatcher enters a store's hours when adding the store, and may give a stop any part of them. From then on a dispatcher can only shorten them.
- **What if a driver goes quiet?** Drivers only check in on leaving, so the app can't tell a slow drive from a slow unloading. Unless a hold-up is reported, it takes the truck to have reached its current stop as expected and to be still there. The later stops slip by the minute, and every screen says that the check-in is overdue. So a run on its way to its last stop stays "On track" even after that store has closed. Should an overdue run count as at risk?
- **Should a late truck be able to use a dock's next opening?** It can't: a stop has the one opening that's nearest to its planned arrival. So at a store that's open 00:00–23:59, a truck that's planned for 23:50 and comes at 00:20 misses by 21 minutes. The alternative is to count it as in time whenever the dock is open.
- **Is an offer final when the driver drives off, or when they say so?** It's when their check-in is received. A store can withdraw at 11:00, and the driver then check in as having left at 10:55. The alternative is to bring such an offer back, after its store may have sent its staff home.
- **What does a hold-up at the depot count from, and whose is it?** It counts from the planned departure, so "by 20 min" changes nothing for a truck that's already 40 minutes late. It stays with the run if that's given another driver, who can clear it.
- **Should a dispatcher be the one who appoints receivers?** They are, so a dishonest one could appoint a second account of their own. Each offer shows the name of whoever made it.
- **Does rule 15 cover a store that was dropped from a plan?** The app keeps no record of a dropped stop, so a store counts as having been on a run only if it's in that run's latest plan, even if the run was called off. So a dispatcher can drop a store from its only run, remove it, and add it again with longer hours.

## Rules that always hold

### Who may see and do what
| Who | Sees | Does |
|-|-|-|
| A newcomer | Nothing but their own name | Waits for a dispatcher to give them a job |
| A driver | Their own runs | Checks in on leaving the depot and each stop, and reports hold-ups |
| A receiver | Their own store's deliveries, and how many other stores each run needs, but not which | Offers to stay open later, withdraws an offer or declines, and sets the store's usual hours |
| A dispatcher | Every run, store and person | Adds stores, plans runs and calls them off, invites people and gives out jobs |
| An admin | The same | The same, and appoints dispatchers and admins |

### Times
1. A truck's delay is carried through all of its remaining stops.
2. A truck that's early waits until the dock opens, and that wait absorbs earlier delay.
3. A stop is missed by the minutes between its closing time, counting any offer, and the truck's arrival.
4. An offer never changes an arrival. If each store that's asked stays open for the minutes that are asked of it, no stop is missed.

### Hours and offers
5. Only a store's own receiver can extend its hours, whether for one delivery or for good.
6. A dispatcher can't plan a stop for hours outside the store's own.
7. An offer can't be withdrawn or shortened once the driver has left for that store.
8. An offer is for one stop and its hours, and can only be made or changed while that stop is still to come. It lapses if a dispatcher drops that stop, changes its hours or moves it to another day's opening, and they can't otherwise remove it.

### Runs
9. Only a dispatcher can plan a run, change its plan or call it off.
10. Only a run's own driver can check in or report a hold-up.
11. Check-ins are in order, are never in the future, and are never changed or undone.
12. A stop can't be changed, moved or dropped once the driver has left for it.
13. A run is never deleted, and one that has ended never changes.

### People and stores
14. Only a dispatcher can give someone a job, and nobody can give themselves one. A dispatcher or an admin never has one.
15. Only a dispatcher can add or remove a store, and one that has a receiver or has been on a run can't be removed.

## Other rules
- A person has one job, and a receiver has one store, which may have several receivers. Being promoted or disabled ends a job, and that driver's unfinished runs are marked as needing another.
- No two stores have the same name.
- Hours that close before they open run past midnight. Equal times mean that the dock is always open, so it's never missed and makes no offers.
- When the clocks go forward, a time that they skip means the moment of the jump. When they go back, a time that they repeat means the first, or for an offer, the first after closing.
- A stop's hours are those of the day that puts them nearest to its planned arrival. But when a plan is changed, a stop stays in its opening if it would still arrive within its store's offer.
- Changing a store's usual hours doesn't change the stops that are already planned. If their run is moved to another day's opening, they have to fit the new hours.
- A run is for today or up to a year ahead. It has 1 to 30 stops, each at a different store. A drive takes up to 12 hours, and unloading up to 4.
- A plan that already misses a store's hours can be saved, so that its receiver can be asked. Nothing stops a driver or a truck from being given runs that overlap.
- A plan that's being typed is kept on that device, for that account, until it's saved or canceled.
- A driver can start a run up to two hours early, and can date a check-in up to four hours back. An offer becomes final when the check-in is received, whatever time it gives.
- A check-in is refused once, so that the driver can look again, if the next stop or its offer has just changed.
- A driver can check in without having delivered, and the run goes on from then.
- A hold-up is added to the current drive, or to the time of leaving the depot. The next check-in clears it. If a dispatcher moves the departure, the hold-up still ends when the driver said it would, and is cleared if the truck isn't due out by then.
- An offer is for up to twelve hours after closing, and can't end in the past. It can be made or lengthened until the truck leaves that store. A receiver who has said that they can't stay can still make one. A store isn't asked to stay open if no offer could last long enough.
- An unfinished run stays on today's board until it's finished or called off. One of tomorrow's joins it as soon as its driver checks in or reports a hold-up. Drivers and receivers see those too, and all their runs from yesterday to a week ahead.
