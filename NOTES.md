# Notes

## Open questions about the spec
None.

## Rules that must always hold
1. Each route gets a whole number of buses, and with the spares they add up exactly to the fleet.
2. No route drops below its guaranteed service to help a busier one, and the reserve is never put on the road.
3. Every trip with no possible path is listed and kept out of the averages. Every other trip reaches its destination.
4. At each stop, riders accept the set of routes that gets them there soonest on average, and they board those routes in proportion to their frequencies.
5. Buses are moved only if that lowers total travel time once riders have chosen their routes again. So if today's service keeps the rules, it's changed only for one with a lower total.
6. The plan's total travel time is never above that of the search from today's service, nor above that of the even share by over a ten-billionth.
7. Whichever search it comes from, the plan's figures are for its own buses.

## Other rules
- A route's guaranteed service is the longest allowed average gap between its buses. Every route has one, so the plan never closes a route. To try closing one, the planner removes it from the input.
- If the fleet can't cover the guarantees, no plan is made. The command says how many buses are missing and what each route needs, since choosing which promise to break is the planner's job.
- The spares are the reserve that the planner sets, plus any bus that would save nobody any time. If no route can use another bus, as when no trip has a path, today's buses stay where they are, since rule 5 moves none for nothing.
- Full buses leave nobody behind, so crowding changes neither the riders' choices nor the plan.
- Buses arrive at random, and a transfer costs only its wait, even though on a dense network that predicts more transfers than people really make.
- A route's two directions count as independent, and a loop that's entered twice is read as two laps. It isn't refused, since a route may pass its first stop again.
- The command only reads inside the folder that it's given, so a link that leads out of it is refused. The folder itself may be a link.
- A heading that isn't recognized is ignored, even if it's a misspelled `buses_today`.
- Names match whatever their case and surrounding spaces, but accents count.
- Rows of demand for the same two stops add up, and a row of zero trips is ignored. Any other trip from a stop to itself is refused.
- Each file needs at least one row, and each route needs running times. The first mistake is reported with its file and line. Once all four files have been opened as UTF-8, they're checked in the order that README.md lists them.
- Running times and headways must be above 0. To keep the arithmetic sound, no time may be over 1,000,000 minutes, and no row of demand over 1,000,000,000 trips.
- `buses_today` is given for every route or for none. It may be 0, break a guarantee or differ from the fleet in total. Today's figures leave out the trips that have no path today.
- If today's service breaks a guarantee or doesn't fit the fleet, rules 1 and 2 come before rule 5. The first search then starts with each route's minimum and today's buses above it. If there aren't enough, every route keeps the same share of those, rounded down.
- The report doesn't say which search the plan came from. Its Today columns show the real service, and its sentence on the search is about the plan that's printed.
- A run may take as long as the two searches together, and no longer. Minutes are acceptable for a city of 100 routes.
- The most promising moves are tried first, counting both what one route gains and what the other loses. Moves that look equally good are tried in the order of routes.csv, so in such a tie that order can change the plan.
- A route's layover is at its first stop, and riders who stay aboard there sit through it.
- Nobody boards a bus to ride past the same stop again, so nobody takes a bus just to turn around and come back on it.
- In a tie, a rider stays aboard and doesn't change, and lets a bus go that saves no time.
- A move that saves less than a ten-billionth of the total time counts as no help.
- Segments are ranked by riders per bus as a share of capacity, in each direction.
- Trips with no path are listed with the most trips first. Ties go in the order of stops.csv, by origin and then by destination. Rows of demand add up in floating point, so rows of 0.1 and 0.2 come just before one of 0.3.
- An amount that's above 0 but would round to 0.0 prints as `<0.1`, and an average over nobody as `-`.
