# buses

Divides a fixed fleet among overlapping bus routes, to lower the riders' total travel time. Riders board whichever useful bus comes first, and change their choices as frequencies change. The report gives buses and waits for each route, transfers, the most crowded segments and the trips that have no path.

    stet build -o tmp/buses
    tmp/buses example --fleet 36 --reserve 2

That report begins:

    Fleet of 36: 34 on routes, 2 spare.
    No move of a single bus would lower total travel time.

    Routes (times in minutes)
    Route       Today  Buses  Min buses  Headway  Max headway  Avg wait  Boardings/h
    Troncal         8      5          5     14.4         15.0       4.0        270.0
    Exprés          4     10          3      5.4         20.0       4.5        928.3
    Industrial      8     12          5      6.9         20.0       6.1        891.5
    Circuito        7      4          2      8.8         20.0       6.7        247.1
    Rural           7      3          3     29.3         30.0       9.1         81.6

A route's *headway* is the average gap between its buses: its round trip divided by their number. *Avg wait* is for the riders who board it, and is shorter where they'd have taken another route too.

| Option | Meaning |
|-|-|
| `--fleet N` | How many buses there are, with the spares. Required. |
| `--reserve N` | Keep at least N of them spare (0 by default). |
| `--max-load P` | Look for a plan in which no segment is over P% full. P is a whole number, at least 1. See [A load limit](#a-load-limit). |
| `--freeze ROUTE` | Keep ROUTE at the buses that it has today. Repeat it for several routes. See [Frozen routes](#frozen-routes). |
| `--riders-to STOP` | Also list the routes that riders to STOP accept at each stop. |
| `--top N` | List up to N transfer stops and crowded segments (10). |
| `--tries N` | Stop each search after N moves in a row from one route to another that don't help (100). It never limits moves to or from the spares. |

It exits with 1 if the fleet can't cover the guarantees, the frozen routes and the reserve, or if a frozen route would break its guarantee. It exits with 2 for a mistake in the input, and with 3 if the report couldn't be written.

## Input

A study is a folder of four UTF-8 CSV files, like [example/](example). It describes one hour, such as the morning peak. Times are in minutes, with up to three decimal places. Other columns are ignored.

| File | Columns |
|-|-|
| stops.csv | `stop`, its name. Riders can only change routes at a stop that both serve, so give stops that are a short walk apart one name. |
| routes.csv | `route`; `max_headway`, its guaranteed service; `layover`, the rest in each round trip; `capacity`, in riders per bus; and optionally `buses_today`, which the first search starts from and the plan is compared with. |
| running_times.csv | `route`, `from`, `to`, `minutes`: a row for each run between two stops, in order. |
| demand.csv | `from`, `to`, `trips_per_hour`. |

If a route's rows end somewhere other than where they began, its buses come back the same way in the same times. For a loop, one-way streets or a slower return, write out the whole round trip. A loop that's entered twice is read as two laps of one round trip, with no warning, so its guarantee needs about twice the buses.

## How it works

Riders follow the *optimal strategies* of Spiess and Florian (1989). At each stop they accept every route that beats waiting on, and so board those routes in proportion to their frequencies. Buses are taken to arrive at random, so the wait for a single route is its whole headway. A minute of waiting counts the same as one of riding, and a transfer costs only its wait. Crowding deters nobody, and changes the plan only with `--max-load`.

A route's two directions count as independent, which understates some waits. One minute from the end of a line, a rider who can use the bus either way is given half the wait, though it's the same bus two minutes later.

**Any bus is taken to be able to run any route, with that route's capacity.** So a bus that's moved can change size, and a planner with a mixed fleet must check the plan against it. On the example town, `--fleet 34 --max-load 110` puts 28 buses on routes of 60 places or more, where there are 20 today.

A search moves buses, and keeps a move only if total travel time falls once every rider has chosen again. There are two searches, and both begin by giving each route the buses that its guarantee needs.

1. The first adds the rest of today's buses, if the study has them. If the fleet is too small for that, the routes share the cut in proportion.
2. The second starts from the *even share*, which divides the other buses, less the reserve, equally among the routes, rounded down. That can find a route that's only worth taking when it comes often, such as an express that riders must change to.

The second plan is chosen only if it saves over a ten-billionth of the first one's total. So in a tie, today's buses stay where they are, and buses that help nobody stay spare. However low `--tries` is, a bus beyond the reserve stays spare only if it gives no better plan on any unfrozen route. The report says whether every move of a single bus was tried on the plan that it prints, and only counts moves from one route to another as *possible moves*.

An unfrozen route that nobody boards in the plan gets no more than its `buses_today`, or its minimum if that's more or the study has no such column. If the chosen plan has buses above that, these *empty buses* become spare, and one more search looks for a use for them.

A much better plan may exist even if every move was tried, and a larger fleet can get a worse one. Both searches can miss a route that needs more than its even share before it's worth taking. If the plan leaves such a route empty, give it plenty of buses in `buses_today`, and compare the totals.

On four cores, 30 routes with 6,000 pairs of stops in demand.csv take 4 seconds. 100 routes of about 60 stops each, with 90,000 pairs, take about 7 minutes and 35 MB. A lower `--tries` is quicker.

## A load limit

The quickest plan may not hold its riders. Above, Industrial runs 139% full. With `--max-load 110` it gets 16 buses and not 12, and total travel time goes from 1,009.5 hours to 1,027.1.

A segment is *over* if its % full, before rounding, is above the limit. Its *overload* is its riders per hour, times its running time in hours, times (% full − limit) / 100. A plan's overload sums the segments that are over, in each direction.

With a limit, the searches look for a *better* plan, and not just a quicker one:

1. A plan that keeps the limit, with no segment over, is better than one that doesn't.
2. Of two that don't, the lower overload is better, to the nearest thousandth of an hour.
3. Otherwise total travel time decides, by over a ten-billionth.

While the limit is exceeded, *parking* a bus is also a move: it goes from an unfrozen route to the spares, within that route's guarantee. Fewer buses on a feeder can send riders away from a full trunk. A bus is parked if that gives a better plan, however low `--tries` is, and the report counts it as spare.

So the plan may be slower than today's service or the even share. If the *no-limit plan*, which the same command gives without the option, keeps the limit, it's the plan. Otherwise both searches are run again under the limit, and then a third from the no-limit plan. A later one is chosen only if it's better. That makes five searches, so a city of 50 routes that takes 13 seconds without a limit takes about a minute with one.

The report says whether the limit is kept, shows the no-limit plan's figures beside the plan's, and lists the routes that are over. A plan that exceeds the limit is still printed, with exit code 0.

- **A plan that keeps the limit may exist though none was found.** If the search stopped early, a higher `--tries` may find one.
- **"Buses needed" is an estimate.** It's the fewest buses with which none of a route's segments would be over if its riders stayed the same, but more buses can draw more riders.

## Frozen routes

A contract may fix a route's buses. Above, the plan takes Rural from 7 buses to 3. With `--freeze Rural` it keeps its 7, the other routes share the rest, and the report begins:

    Fleet of 36: 34 on routes, 2 spare.
    Frozen at today's buses: Rural.
    No move of a single bus would lower total travel time.

A frozen route gets its `buses_today`, so the study needs that column. Names match as they do in the files, and one that's no route exits with 2.

- No move takes a bus from a frozen route or gives it one. The sentence on the search speaks only of the other moves.
- The even share is among the other routes alone, and so is any cut from today's service. If every route is frozen, the remaining buses are spare.
- Riders use a frozen route like any other, and it has its usual rows. Its *Min buses* is still what its guarantee needs.
- With `--max-load`, a frozen route gets no more buses even if it's over the limit. Its overload counts, and it's listed as usual. The no-limit plan freezes the same routes. Such a run can be slower: with a third of its routes frozen, a city of 50 took five minutes to plan under a limit, and not one.
- **Freezing never breaks a guarantee or uses the reserve.** If a frozen route has too few buses today for its own guarantee, or the frozen routes leave too few for the others and the reserve, there's no plan. The command says what the routes need, and exits with 1.

## What's proved, and what's tested

The proofs begin with the options, stops, routes and trips once they've been read, and end with the plan before it's printed. They cover every run that finishes, but don't show that it does.

Proved, with or without a load limit or frozen routes:
- **The fleet.** Each route has a whole number of buses, and with the spares they add up exactly to the fleet. The spares cover the reserve.
- **The guarantees.** Each route has at least one bus, and a headway no longer than its guarantee. Its round trip is its layover plus its running times, which count twice unless it's a loop.
- **Frozen routes.** Each has today's buses, both in the plan and in the no-limit plan.
- **Refusals.** A fleet is refused exactly when no way of sharing it meets the guarantees and the reserve while the frozen routes keep today's buses.
- **Trips with no path.** A trip that somebody wants to make is listed exactly when no chain of routes leads to its destination. So the search can't lower its total by stranding riders.
- **The figures.** The plan's figures are worked out for its own buses.
- **Today's service.** If it keeps the guarantees and fits the fleet and the reserve, the plan is either that service or a better one. Otherwise the plan may be worse than today's.
- **Moving buses.** A search keeps a move only if it gives a better plan once riders have chosen again. When it finds that it has tried every move of a single bus, none of them would give a better plan. Such a move takes a bus from the spares or a route and puts it on another route, or parks it if the load limit is exceeded, without using the reserve, breaking a guarantee or changing a frozen route.
- **The spares.** Whatever `--tries` is, no spare beyond the reserve would give a better plan on any unfrozen route.
- **Empty buses.** Neither the plan nor the no-limit plan has any, unless taking them off would change the total travel time or the overload that the program works out. Only rounding should do that, and that they come off even then is only tested.
- **The even share** is never better than the plan.

Proved without a load limit:
- The plan that's chosen is the first search's or a better one, and the second search's is never better than it. It's printed as it is unless it has empty buses, and then it's never better than the plan that's printed. Here *better* means saving over a ten-billionth of the total travel time.

Proved with a load limit:
- A plan counts as keeping the limit exactly when no segment is above it, allowing a ten-billionth of the limit for rounding.
- Whatever `--tries` is, a plan that exceeds the limit wouldn't be better with one bus parked.
- If the no-limit plan keeps the limit, it's the plan. Otherwise the plan that's chosen is what the two searches find under the limit, unless the third finds a better one. Again it's only changed if it has empty buses, and not for a worse one. The no-limit plan is never better than the plan.

Where the proofs stop:
- They compare plans by the times, loads and overloads that the program works out. That those are right is only tested.
- They don't show that the plan is the best one. If the search stopped early, a move from one route to another that it didn't try may help.
- They don't cover parking a bus when there's no limit or it's kept. That can't save time, so it isn't tried.

Only tested:
- Riders' choices, travel times, boardings, waits, transfers and loads match a slow model that tries every set of routes, on small random networks with many ties. Every trip that has a path reaches its destination, and the others stay out of the averages. Boardings and transfers also match Spiess and Florian's worked example.
- On those networks, the model agrees that no move of a single bus improves the plan, and that it's no worse than today's service.
- On random corridors with a local and some expresses, the model agrees that neither the even share nor a search from it beats the plan.
- The segments and routes that are over a load limit, their overload and "Buses needed" match the model. How an overload is rounded is tested on examples. The model agrees that no move of a single bus gives a better plan under the limit, and that neither the no-limit plan, the even share nor today's service is better.
- With some routes frozen, with or without a load limit, the model agrees that neither a move of a single bus among the others, their even share nor the no-limit plan is better. That only the others share a cut is tested on an example.
- In random towns where vans and large buses share roads, with one to three tries, the model agrees that no spare would help, that no plan is better with one bus fewer, and that a route that nobody boards gains no buses.
- Where the first search starts doesn't depend on the order of the routes.
- On routes that don't meet, the first move that's tried is the best one, with or without a load limit.
- The riders to many destinations add up, as do rows of demand for the same two stops. On a made-up city of 400 stops and 30 routes, the printed trips and total travel time match a second model, in test/city.py. That city has more moves than `--tries`, keeps a load limit a tenth below its peak, and is planned again with a third of its routes frozen.
- Headway and Max headway are rounded as whole-number arithmetic says, on random times at and beside a half.
- Reading the options and the files, and writing the report, on examples. That includes finding the routes that `--freeze` names, printing the whole list of trips with no path, in order, and printing the right sentences about the search and the load limit.

Checked at run time, where a failure would stop the program:
- A travel time never overflows, which could make a trip seem to have no path.
- Each of a route's runs starts where the one before it ended. The reader refuses other input first.
- Indexes and arithmetic that aren't proved safe.
