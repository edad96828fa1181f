# Notes

README.md defines *better*, *frozen*, the *even share* and the *no-limit plan*.

## Rules that must always hold
1. Each route gets a whole number of buses, and with the spares they add up exactly to the fleet.
2. No route drops below its guaranteed service, a frozen route keeps today's buses, and the reserve is never put on the road, not even to keep a load limit. If these can't all be kept, no plan is made, since choosing which promise to break is the planner's job.
3. Every trip with no possible path is listed and kept out of the averages. Every other trip reaches its destination.
4. At each stop, riders accept the set of routes that gets them there soonest on average, and they board those routes in proportion to their frequencies.
5. Buses are moved, and a later search's plan is chosen, only if that gives a better plan once riders have chosen their routes again, or to keep rule 10. So if today's service keeps rules 1 and 2, it's changed only for a better one.
6. Neither the even share nor the no-limit plan is ever better than the plan. If the no-limit plan keeps the load limit, it's the plan.
7. The report is about the printed plan, whichever search it comes from. Its figures are for that plan's buses, and it says that the load limit is kept exactly when none of that plan's segments is over it.
8. When the report says that no move of a single bus would help, no move would. Only moves from one route to another count against `--tries` in that sentence.
9. The spares are the reserve, plus buses that wouldn't give a better plan on any unfrozen route. If the plan exceeds the load limit, parking one more bus from an unfrozen route, within its guarantee, wouldn't give a better plan either. Both hold whatever `--tries` is.
10. In the plan and the no-limit plan, an unfrozen route that nobody boards gets no more than its `buses_today`, or its minimum if that's more or the study has no such column. If taking those buses off would break rule 5 or 6 or give a worse plan, which only rounding could cause, they stay.

## Other rules

### Input
- The command only reads inside the folder that it's given, so a link that leads out of it is refused. The folder itself may be a link.
- Each file needs at least one row, and each route needs running times. The first mistake is reported with its file and line. Once all four files have been opened as UTF-8, they're checked in the order that README.md lists them.
- Rows of demand for the same two stops add up, and a row of zero trips is ignored. Any other trip from a stop to itself is refused.
- Running times and headways must be above 0. To keep the arithmetic sound, no time may be over 1,000,000 minutes, and no row of demand over 1,000,000,000 trips.
- `buses_today` is given for every route or for none. It may be 0, break a guarantee or differ from the fleet in total.

### Riders
- A route's layover is at its first stop, and riders who stay aboard there sit through it.
- Nobody boards a bus to ride past the same stop again, so nobody takes a bus just to turn around and come back on it.
- In a tie, a rider stays aboard and doesn't change, and lets a bus go that saves no time.

### The search
- When routes share a cut from today's service, each keeps the same share of the buses that it has above its minimum, rounded down.
- The most promising moves are tried first, counting both what one route gains and what the other loses. With a load limit, overload counts before time. Moves that look equally good are tried in the order of routes.csv, so in such a tie that order can change the plan.
- While a load limit is exceeded, spares aren't spent on just saving time if they'd lower the overload on another route.
- When plans are compared, an overload that's halfway between two thousandths of an hour is rounded up.
- A run may take as long as its searches together, and no longer. Minutes are acceptable for a city of 100 routes.

### What's printed
- If the fleet is too small, the command says how many buses are missing. If routes are frozen below their guarantees, it lists just those routes.
- The report doesn't say which search the plan came from.
- Trips with no path that tie go in the order of stops.csv, by origin and then by destination. Rows of demand add up in floating point, so rows of 0.1 and 0.2 come just before one of 0.3.
- Headway and Max headway are rounded from their exact values, with halves going up.
