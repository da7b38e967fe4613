# Notes

## Open questions
There are none.

## Rules that always hold

### Who may see and do what
| Who | Sees | Does |
|-|-|-|
| A newcomer | Nothing but their own name | Waits for a dispatcher to give them a job |
| A driver | Their own runs, and when the truck is due back for one that follows another | Checks in on leaving the depot and each stop, and reports hold-ups |
| A receiver | Their own store's deliveries, and how many other stores each run needs, but not which | Offers to stay open later, withdraws an offer or declines, and sets the store's usual hours |
| A dispatcher | Every run, store and person | Adds stores, plans runs and calls them off, invites people and gives out jobs |
| An admin | The same | The same, and appoints dispatchers and admins |

1. Only a dispatcher can give someone a job, and nobody can give themselves one. A dispatcher or an admin never has one.
2. Only a dispatcher can add or remove a store. One that has a receiver, or is in the latest plan of any run, even one that has ended, can't be removed.
3. Only a dispatcher can plan a run, change its plan or call it off. A receiver's only effect on a plan is that their store's stops are adjusted to its usual hours.
4. Only a run's own driver can check in or report a hold-up.
5. Only a store's own receiver can extend its hours, whether for one delivery or for good. A dispatcher enters them when adding the store, and from then on can only shorten them. A dispatcher can't plan a stop for hours outside the store's own.
6. A link between runs never tells a receiver, or another run's driver, which stores are on a run.

### Times
7. A truck's delay is carried through all of its remaining stops, and through the later trips that are linked to it. A truck that's early waits until the dock opens, and that wait absorbs earlier delay.
8. A truck that arrives by closing time, even on the minute, is in time. Otherwise its stop is missed by the minutes between its closing time, counting any offer, and the truck's arrival.
9. A stop that will be missed keeps its unloading time, so no offer changes an arrival on any trip. If each store that's asked stays open for the minutes that are asked of it, no stop is missed.

### Runs and check-ins
10. Check-ins are in order, are never in the future, and are never changed or undone.
11. A check-in is refused once, so that the driver can look again, if the next stop's store, hours, opening, minutes or offer aren't as they were when the driver looked, whoever changed them. A change to a later stop doesn't count.
12. A stop can't be changed, moved or dropped once the driver has left for it.
13. A run is never deleted, and one that has ended never changes.

### Hold-ups
A driver's *report* of a hold-up is for up to twelve hours, and their screen offers each whole hour.

14. On the road, a report's minutes are added to the current drive. At the depot, they count from the planned departure, the minute of the report or a follower's ready time, whichever is latest, and the truck is never expected out before they end. That end doesn't move with the clock, or when the run's departure or link is changed.
15. A report *stands*, even if the run gets another driver, until one of these happens:
    - The driver clears it, or checks in.
    - The driver replaces it. The new one counts afresh, even if it's for the same number of minutes.
    - A dispatcher moves the departure to its end or later. Moving the departure back doesn't restore it.
16. A driver can make a report from two hours before the planned departure. While one stands, they can see, clear or replace it however far off the departure is. But a follower's driver can't make, clear or replace one until the run before has finished.

### Hours and openings
A store has *usual hours*, and each stop has hours of its own within them. A stop's *opening* is its hours on one day.

17. When a store's usual hours are changed, by its receiver or a dispatcher, its stops are *adjusted*, however far ahead they are, and even if their run needs another driver. That leaves out a stop that the driver has left for, and a run that has ended. The new hours and their effect are saved together, or not at all, and saving the same hours again changes no stop.
18. An adjusted stop that had just the old usual hours takes the new ones. One with other hours keeps them if they fit, and is otherwise cut to the part that fits. If no part does, or two separate parts do, it takes the new usual hours. Hours that only touch have no part in common.
19. A change to one store's hours changes no other store's hours on any run, and no run's order of stops, driving, unloading, driver, planned departure or link.
20. A stop has one opening, and a late truck can't use the next. It's only chosen at these times, so any other save keeps it, and that plan's form shows the same times as the board:
    - When a run is planned, or its day, departure or stops are changed, each stop that the driver hasn't left for gets the opening that's nearest to its planned arrival. But a stop with the same hours stays in its opening if it would still arrive within its store's offer.
    - When adjusting a stop gives it new hours, it gets the opening that contains its planned arrival, counting the closing minute. Failing that, it gets the nearest to that arrival of those that overlap its old opening, or of all if none does. Openings that only touch don't overlap, and the later one wins a tie.

### Offers
A receiver's *answer* is an offer to stay open, or "We can't stay".

21. An answer is for one stop and its hours, and can only be given or changed until the truck leaves that stop.
22. An offer can't be withdrawn or shortened once the driver has left for that store. It becomes final when the check-in is received, whatever time that gives.
23. An answer *lapses* exactly when its stop is dropped, moved to another day's opening or given other hours, whether by a dispatcher or by being adjusted, and even if they end later than before. The receiver can then answer again. A dispatcher can't remove an answer in any other way.

### Next trips
A run may *follow* another. It's *ready* when the run before leaves its last stop, as checked in or else as expected, plus the drive back and the reloading. A follower that's called off no longer counts as one.

24. A follower is planned to leave later than the run before, on that day or the next. A run has one follower at most.
25. A run that's called off can't be followed, and one that has a follower can't be called off.
26. A link and its minutes can be added, changed or removed until the follower leaves the depot, and not afterwards.
27. A follower that hasn't left is expected out at the latest of its planned departure, its ready time, a hold-up's end, and now. Its planned arrivals still count from its planned departure.
28. A follower's driver can't check in until the run before has finished. They may then leave before the ready time, but can't date that before the earlier run's last check-in.

### Quiet runs
A run is *quiet* while its check-in is more than 15 minutes overdue, at the depot or on the road, and while the run that it follows is quiet.

29. No screen calls a quiet run on track or saved. It's "At risk" if a stop will be missed, and otherwise "No word".
30. On a quiet run, the stop that the driver has left for is "Not confirmed" on every screen, unless it will be missed. Its expected time and any offer still show, but it isn't called on schedule or given minutes to spare.
31. Every receiver who's still waiting for a quiet run is told that there's no word from the driver. None is told that the run is in time or saved. So on their own screen, a later stop that's in time says "No word", and isn't called on schedule. The dispatcher and the driver see its minutes to spare.
32. Being quiet changes no time, no miss and no offer, and nothing that anyone may do.

## Other rules

### People and stores
- A person has one job, and a receiver has one store, which may have several receivers. Being promoted or disabled ends a job, and that driver's unfinished runs are marked as needing another.
- No two stores have the same name.
- Hours that close before they open run past midnight. Equal times mean that the dock is always open, so it's never missed and makes no offers. Any two equal times are the same hours.
- When the clocks go forward, a time that they skip means the moment of the jump. When they go back, a time that they repeat means the first, or for an offer, the first after closing.
- A stop that an early release saved may have hours that its store has given up. It keeps them until the store's hours next change, but can't take them to another day's opening.

### Planning
- A run is for today or up to a year ahead. It has 1 to 30 stops, each at a different store. A drive takes up to 12 hours, and unloading up to 4. The drive back before a follower takes 1 minute to 12 hours, and reloading up to 4 hours, or no time at all.
- A plan that already misses a store's hours can be saved, so that its receiver can be asked. So can one with too little time between trips, or one that overlaps another run of its driver or truck.
- A run's page offers to plan its next trip, with the same truck and driver filled in, and either may be changed. It doesn't if the run has a follower, is called off, or is from before yesterday. A finished run can be followed. "Plan again" doesn't copy a link.
- While typing a plan, a dispatcher sees the delay that it inherits and what it would do to each later trip, or else why its link would be refused.
- A plan that's being typed is kept on that device, for that account, until it's saved or canceled.

### Driving and receiving
- A driver can start a run up to two hours early, and date a check-in up to four hours back.
- A check-in's dialog shows the next stop's drive, hours and any offer. A driver can check in without having delivered, and the run goes on from then.
- A check-in is due when the truck is due out of the depot, or when unloading should end at the stop that it has left for, counting any hold-up. A follower's first isn't due before it's ready. Until it comes, the truck is taken to be still there, and the later stops slip by the minute.
- An offer is for up to twelve hours after closing, and can't end in the past. A receiver who has said that they can't stay can still make one. A store isn't asked to stay open if no offer could last long enough.

### What the screens list
- The board has the runs that are "At risk" first, then "No word", "Saved" and "On track", and then those that have ended. Ties go by planned departure. A run says so if one of its later trips is at risk, even if it has finished, or that trip is on another day's board.
- An unfinished run stays on today's board until it's finished or called off. One of tomorrow's joins it as soon as its driver checks in or reports a hold-up, and a follower also while its ready time is after its planned departure. Drivers and receivers see those too, and all their runs from yesterday to a week ahead.
- Until a follower leaves, the board, its page and its driver's screen show when the truck is due back and when it's expected out. Only dispatchers see which run it follows. Its receivers are told that the truck is on an earlier trip until that has finished, and then that it's on its way back, until it's due at the depot.
