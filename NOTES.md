# Notes

## Open questions about the spec
- **What is a route's guaranteed service?** Taken as the longest allowed average gap between its buses. Every route has one, so the plan never closes a route. To try closing one, the planner removes it from the input.
- **What if the fleet can't cover the guarantees?** No plan is made. The command says how many buses are missing and what each route needs, since choosing which promise to break is the planner's job.
- **What are the spares?** Taken as a reserve that the planner sets, plus any bus that would save nobody any time.
- **Do full buses leave riders behind?** Taken as no. Crowding is reported, but it changes neither the riders' choices nor the plan.

## Rules that must always hold
1. Each route gets a whole number of buses, and with the spares they add up exactly to the fleet.
2. No route drops below its guaranteed service to help a busier one, and the reserve is never put on the road.
3. Every trip with no possible path is listed and kept out of the averages. Every other trip reaches its destination.
4. At each stop, riders accept the set of routes that gets them there soonest on average, and they board those routes in proportion to their frequencies.
5. Buses are moved only if that lowers total travel time once riders have chosen their routes again.
