# Notes

## Open questions
- **Does a truck have to arrive by closing time, or be unloaded by then?** The brief speaks of arrivals that miss their hours, so a truck that arrives by closing time, even on the minute, is in time. Its receiver is shown when unloading will end.
- **What happens at a stop that will be missed?** The projection still allows for unloading there, since the aim is to deliver everything. So the minutes asked of each store are enough whatever the others answer, and one store's offer never makes another late.
- **The dispatcher lists the hours, but only a receiver may extend them. Where is the line?** A dispatcher enters a store's hours when adding the store, and may give a stop any part of them. From then on a dispatcher can only shorten them.

## Rules that always hold

### Who may see and do what
| Who | Sees | Does |
|-|-|-|
| A newcomer | Nothing but their own name | Waits for a dispatcher to give them a job |
| A driver | Their own runs | Checks in on leaving the depot and each stop, and reports hold-ups |
| A receiver | Their own store's deliveries, and how many other stores each run needs, but not which | Offers to stay open later, withdraws an offer or declines, and sets the store's usual hours |
| A dispatcher | Every run, store and person | Adds stores, plans runs and calls them off, invites people and gives out jobs |
| An admin | The same | The same, and appoints dispatchers and admins |

### Times
1. A truck's delay is carried through all of its remaining stops.
2. A truck that's early waits until the dock opens, and that wait absorbs earlier delay.
3. A stop is missed by the minutes between its closing time, counting any offer, and the truck's arrival.
4. If each store that's asked stays open for the minutes that are asked of it, no stop is missed.

### Hours and offers
5. Only a store's own receiver can extend its hours, whether for one delivery or for good.
6. A dispatcher can't plan a stop for hours outside the store's own.
7. An offer can't be withdrawn or shortened once the driver has left for that store.
8. An offer is for one stop and its hours. It lapses if a dispatcher drops that stop or changes its hours.

### Runs
9. Only a dispatcher can plan a run, change its plan or call it off.
10. Only a run's own driver can check in or report a hold-up.
11. Check-ins are in order, are never in the future, and are never changed or undone.
12. A stop can't be changed, moved or dropped once the driver has left for it.
13. A run is never deleted, and one that has ended never changes.

### People and stores
14. Only a dispatcher can give someone a job, and nobody can give themselves one.
15. Only a dispatcher can add or remove a store, and one that has a receiver or has been on a run can't be removed.
