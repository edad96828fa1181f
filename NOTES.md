# Notes

## Rules that must always hold
One plan is *better* than another if its total travel time is lower by over a ten-billionth. With `--max-load`, two things come before that: a plan that keeps the limit is better than one that doesn't, and of two that don't, the lower overload, to the nearest thousandth of an hour, is better. The *no-limit plan* is what the same command gives without that option, so it freezes the same routes. A route is *frozen* if `--freeze` names it.

1. Each route gets a whole number of buses, and with the spares they add up exactly to the fleet.
2. No route drops below its guaranteed service to help a busier one, and the reserve is never put on the road, not even to keep a load limit or to freeze a route.
3. Every trip with no possible path is listed and kept out of the averages. Every other trip reaches its destination.
4. At each stop, riders accept the set of routes that gets them there soonest on average, and they board those routes in proportion to their frequencies.
5. Buses are moved only if that gives a better plan once riders have chosen their routes again, or to keep rule 12. So if today's service keeps the rules, it's changed only for a better one.
6. A later search's plan is chosen only if it's better. Neither the even share nor the no-limit plan is ever better than the plan, and if the no-limit plan keeps the load limit, it's the plan.
7. Whichever search it comes from, the plan's figures are for its own buses.
8. The report says that the load limit is kept exactly when no segment of the printed plan is over it.
9. The plan leaves each frozen route with the buses that it has today, whichever search it comes from.
10. When the report says that no move of a single bus would help, no move would. Only moves from one route to another count against `--tries` in that sentence.
11. No spare beyond the reserve would give a better plan on any unfrozen route, whatever `--tries` is.
12. An unfrozen route that nobody boards in the plan gets no more than its `buses_today`, or its minimum if that's more or the study has no such column. The no-limit plan keeps this too. If taking those buses off would break rule 5 or 6 or give a worse plan, which only rounding could cause, they stay.
13. If the plan exceeds the load limit, taking one bus off an unfrozen route, within its guarantee, wouldn't give a better plan, whatever `--tries` is.

## Other rules
- A route's guaranteed service is the longest allowed average gap between its buses. Every route has one, so the plan never closes a route. To try closing one, the planner removes it from the input.
- If the fleet can't cover the guarantees, the frozen routes' buses and the reserve, no plan is made. The command says how many buses are missing and what each route needs, since choosing which promise to break is the planner's job.
- If a frozen route has too few buses today for its guarantee, no plan is made. The command exits with 1, and lists each such route with the buses that it needs.
- The spares are the reserve that the planner sets, plus any bus that wouldn't give a better plan on any unfrozen route. If no route can use another bus, as when no trip has a path, today's buses stay where they are, since rule 5 moves none for nothing.
- Full buses leave nobody behind, so crowding never changes the riders' choices. It changes the plan only with `--max-load`.
- Buses arrive at random, and a transfer costs only its wait, even though on a dense network that predicts more transfers than people really make.
- A route's two directions count as independent, and a loop that's entered twice is read as two laps. It isn't refused, since a route may pass its first stop again.
- The command only reads inside the folder that it's given, so a link that leads out of it is refused. The folder itself may be a link.
- A heading that isn't recognized is ignored, even if it's a misspelled `buses_today`.
- Names match whatever their case and surrounding spaces, but accents count.
- Rows of demand for the same two stops add up, and a row of zero trips is ignored. Any other trip from a stop to itself is refused.
- Each file needs at least one row, and each route needs running times. The first mistake is reported with its file and line. Once all four files have been opened as UTF-8, they're checked in the order that README.md lists them.
- Running times and headways must be above 0. To keep the arithmetic sound, no time may be over 1,000,000 minutes, and no row of demand over 1,000,000,000 trips.
- `buses_today` is given for every route or for none. It may be 0, break a guarantee or differ from the fleet in total. Today's figures leave out the trips that have no path today.
- If today's service breaks a guarantee or doesn't fit the fleet, rules 1 and 2 come before rule 5. The first search then starts with each route's minimum and today's buses above it. If there aren't enough, every unfrozen route keeps the same share of those, rounded down.
- The report doesn't say which search the plan came from. Its Today columns show the real service, and its sentence on the search is about the plan that's printed.
- A run may take as long as its searches together, and no longer. There are two, or five if the no-limit plan exceeds the load limit, and another each time that empty buses come off a plan. Minutes are acceptable for a city of 100 routes.
- A move takes buses from the spares or a route, and puts them on another route. While a load limit is exceeded, it may also take them from a route to the spares. No move touches a frozen route.
- The most promising moves are tried first, counting both what one route gains and what the other loses. With a load limit, overload counts before time, so on routes that don't meet, the best move is still tried first. Moves that look equally good are tried in the order of routes.csv, so in such a tie that order can change the plan.
- While a load limit is exceeded, spares aren't spent on just saving time if they'd lower the overload on another route.
- A route's layover is at its first stop, and riders who stay aboard there sit through it.
- Nobody boards a bus to ride past the same stop again, so nobody takes a bus just to turn around and come back on it.
- In a tie, a rider stays aboard and doesn't change, and lets a bus go that saves no time.
- A move that saves less than a ten-billionth of the total time counts as no help.
- Segments are ranked by riders per bus as a share of capacity, in each direction.
- A segment that's exactly at the load limit isn't over it. To allow for rounding, nor is one that's above it by up to a ten-billionth of the limit.
- When plans are compared, an overload that's halfway between two thousandths of an hour is rounded up.
- "Routes over the load limit" goes in the order of routes.csv, and `--top` doesn't shorten it. The warning about capacity starts above 100%, whatever the limit is.
- Trips with no path are listed with the most trips first. Ties go in the order of stops.csv, by origin and then by destination. Rows of demand add up in floating point, so rows of 0.1 and 0.2 come just before one of 0.3.
- Headway and Max headway are rounded from their exact values, with halves going up.
- An amount that's above 0 but would round to 0.0 prints as `<0.1`, and an average over nobody as `-`.
