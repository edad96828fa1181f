# buses

This command is for transit planners who have more routes than their fleet can serve well. It divides the fleet among the routes so as to lower the riders' total travel time, and it keeps each route's guaranteed service. It allows for riders who board whichever useful bus comes first, and who change their choices as frequencies change.

## Making a plan

Build the command, and give it a folder that describes a town. This shares 36 buses among the five routes in [example/](example), and keeps 2 of them spare:

    stet build -o tmp/buses
    tmp/buses example --fleet 36 --reserve 2 --top 3

| Option | Meaning |
|-|-|
| `--fleet N` | There are N buses, with the spares. This option is required. |
| `--reserve N` | Keep at least N of them spare. The default is 0. |
| `--max-load P` | Look for a plan in which no segment is over P% full. P is a whole number, at least 1. See [A load limit](#a-load-limit). |
| `--freeze ROUTE` | Keep ROUTE at the buses that it has today. Repeat it for several routes. See [Frozen routes](#frozen-routes). |
| `--riders-to STOP` | Also list, for each stop, the routes that riders to STOP accept, their shares and where they get off. |
| `--top N` | List up to N transfer stops and N crowded segments. The default is 10, and other lists are never shortened. |
| `--tries N` | Stop searching after N moves in a row from one route to another that don't help. The default is 100, and fewer is quicker. |

If the fleet can't cover the guarantees, the frozen routes and the reserve, or a frozen route would break its guarantee, there's no plan. The command then says what the routes need, and exits with 1. It exits with 2 for a mistake in the input, and with 3 if the report couldn't be written.

## Reading the report

The example prints the parts below, in this order. Every figure is for one hour. An amount that's above 0 but would round to 0.0 prints as `<0.1`, and an average over nobody as `-`.

    Fleet of 36: 34 on routes, 2 spare.
    No move of a single bus would lower total travel time.

The second line says that every way to move one bus was tried on this plan. In a larger town, it may say that the search stopped after trying some of the *possible moves*, which are those from one route to another. A higher `--tries` may then find a better plan.

    Routes (times in minutes)
    Route       Today  Buses  Min buses  Headway  Max headway  Avg wait  Boardings/h
    Troncal         8      5          5     14.4         15.0       4.0        270.0
    Exprés          4     10          3      5.4         20.0       4.5        928.3
    Industrial      8     12          5      6.9         20.0       6.1        891.5
    Circuito        7      4          2      8.8         20.0       6.7        247.1
    Rural           7      3          3     29.3         30.0       9.1         81.6

*Buses* is the plan, and *Today* is the service that you entered, if any. A route's *headway* is the average gap between its buses, which is its round trip divided by their number. *Max headway* is its guarantee, and *Min buses* is how many that needs. *Avg wait* is for the riders who board the route, and is shorter than the headway where they'd have taken another route too.

    Riders
                                 Today    Plan
    Trips served/h              1972.0  1972.0
    Trips with no path/h          25.0    25.0
    Total travel time (hours)   1096.1  1009.5
    Average trip (minutes)        33.4    30.7
      waiting                      7.8     6.7
      on the bus                  25.6    24.0
    Transfers/h                  554.4   446.6
    Trips with no transfer (%)    73.9    78.3

*Total travel time* adds up everyone's waiting and riding, and is what the plan tries to lower. Here it saves the average rider 2.7 minutes. A trip that changes buses twice counts as two transfers. Each column leaves its own trips with no path out of its other figures, so if a route has no buses today, Today can look quicker just because it serves fewer trips.

    Busiest transfer stops
    Stop            Transfers/h
    Zócalo                348.6
    Mercado Juárez         98.0

These are the stops where the most riders change buses under the plan.

    Most crowded segments
    Route       From            To              Riders/h  Per bus  % full
    Industrial  Mercado Juárez  Zócalo             723.2     83.4   138.9
    Industrial  Las Águilas     Mercado Juárez     647.0     74.6   124.3
    Rural       Las Águilas     Mercado Juárez      75.0     36.6   122.2
    Warning: buses are over capacity on 3 segments, so real waits will be longer.

A *segment* is a route's run from one stop to the next, in one direction. *Per bus* is the riders on its average bus, and *% full* is that as a share of the route's capacity. The fullest come first. The warning counts every segment that's above 100%, whatever `--top` and `--max-load` are.

    Trips with no path (left out of the averages)
    From        To      Trips/h
    El Mirador  Zócalo     25.0

People want to make these trips, but no chain of routes takes them there. Those with the most riders come first.

## Describing your town

A study is a folder of four UTF-8 CSV files. It describes one hour, such as the morning peak. Times are in minutes, with up to three decimal places.

| File | Columns |
|-|-|
| stops.csv | `stop` is its name. Riders can only change routes at a stop that both serve, so give one name to stops that are a short walk apart. |
| routes.csv | `route` is its name, `max_headway` its guaranteed service, `layover` the rest in each round trip, and `capacity` the riders that a bus holds. `buses_today` is optional. |
| running_times.csv | `route`, `from`, `to` and `minutes` give a row for each run between two stops, in order. |
| demand.csv | `from`, `to` and `trips_per_hour` give the trips that people want to make. |

Names match whatever their case and surrounding spaces, but accents count. Other columns are ignored with no warning, even a misspelled `buses_today`. Every route has a guarantee, so the plan never closes one. To try closing a route, remove it from the files.

If a route's rows end somewhere other than where they began, its buses come back the same way in the same times. For a loop, one-way streets or a slower return, write out the whole round trip. A route may pass its first stop again, so a loop that's entered twice is read as two laps of one round trip, with no warning, and its guarantee needs about twice the buses.

## A load limit

The quickest plan may not hold its riders. Above, Industrial runs 139% full. With `--max-load 110` it gets 16 buses and not 12, and total travel time goes from 1,009.5 hours to 1,027.1. So a limit can make the plan slower, even than today's service.

A segment is *over* if its % full, before rounding, is above the limit. Its *overload* is its riders per hour, times its running time in hours, times (% full − limit) / 100. A plan's overload is the sum for the segments that are over. Wherever this page calls one plan *better* than another, it means this:

1. A plan that keeps the limit, with no segment over, is better than one that doesn't.
2. Of two that don't, the one with the lower overload is better, to the nearest thousandth of an hour.
3. Otherwise, or with no limit, the better plan is the one that saves over a ten-billionth of the total travel time.

The report says whether the limit is kept. Its table of riders gains a row for overload, and a column for the *no-limit plan*, which the same command gives without this option. It also lists the routes that are over, in the order of routes.csv, each with its fullest segment's % full. A plan that exceeds the limit is still printed, with exit code 0.

While the limit is exceeded, the plan may *park* a bus, which the report counts as spare. Fewer buses on a feeder can send riders away from a full trunk.

- **A plan that keeps the limit may exist though none was found.** If the search stopped early, a higher `--tries` may find one.
- **"Buses needed" is an estimate.** It's the fewest buses with which none of a route's segments would be over if its riders stayed the same, but more buses can draw more riders.

## Frozen routes

A contract may fix a route's buses. Above, the plan takes Rural from 7 buses to 3. With `--freeze Rural` it keeps its 7, the other routes share the rest, and the report begins:

    Fleet of 36: 34 on routes, 2 spare.
    Frozen at today's buses: Rural.
    No move of a single bus would lower total travel time.

The study needs the column `buses_today` for this, and each name has to be a route's, or the command exits with 2. The report's sentence on the search then speaks only of moves that leave the frozen routes alone. If every route is frozen, the remaining buses are spare.

Riders use a frozen route like any other, and it has its usual rows, with the *Min buses* that its guarantee needs. It gets no more buses even if it's over a load limit, and its overload counts as usual.

## What the figures take for granted

Riders follow the *optimal strategies* of Spiess and Florian (1989). At each stop they accept every route that beats waiting on, and so they board those routes in proportion to their frequencies.

- **Any bus is taken to be able to run any route, with that route's capacity.** So a bus that's moved can change size, and a planner with a mixed fleet must check the plan against it. On the example town, `--fleet 34 --max-load 110` puts 28 buses on routes of 60 places or more, where there are 20 today.
- Buses are taken to arrive at random, so the wait for a single route is its whole headway.
- A minute of waiting counts the same as one of riding, and a transfer costs only its wait. On a dense network, that predicts more transfers than people really make.
- A full bus leaves nobody behind and deters nobody, so crowding changes the plan only with `--max-load`.
- A route's two directions count as independent, which understates some waits. One minute from the end of a line, a rider who can use the bus either way is given half the wait, though it's the same bus two minutes later.

## How the plan is found

A search moves buses to a route from the spares or from another route, or parks them, for as long as that gives a better plan. There are two searches. Both begin by giving each frozen route today's buses, and each other route the buses that its guarantee needs.

1. One then adds the rest of today's buses, if the study has them. If the fleet is too small for that, the unfrozen routes share the cut in proportion.
2. The other starts from the *even share*, which divides the remaining buses, less the reserve, equally among the unfrozen routes, rounded down. That can find a route that's only worth taking when it comes often, such as an express that riders must change to.

If the plan from these exceeds a load limit, both are run again under the limit, and then one more starts from the no-limit plan. If a plan would send buses out empty, they become spare, and a further search looks for a use for them.

**A much better plan may exist even if every move was tried, and a larger fleet can get a worse one.** The searches can miss a route that needs more than its even share before it's worth taking. If the plan leaves such a route empty, give it plenty of buses in `buses_today`, and compare the totals.

On four cores, 30 routes with 6,000 pairs of stops in demand.csv take 4 seconds. 100 routes of about 60 stops each, with 90,000 pairs, take about 7 minutes and 35 MB. A load limit can take longer, and more so with frozen routes. A city of 50 routes took 13 seconds without a limit, about a minute with one, and five minutes with a third of its routes frozen as well.

## What's proved, and what's only tested

These are proved for every study, with any load limit, frozen routes and `--tries`:

- **The fleet adds up.** Each route has a whole number of buses, and with the spares they add up exactly to the fleet. The spares cover the reserve.
- **Guarantees are kept.** Each route has at least one bus, and a headway no longer than its guarantee. Its round trip is its layover plus its running times, which count twice unless it's a loop.
- **Frozen routes keep today's buses,** in the no-limit plan too.
- **A fleet is refused exactly when** no way of sharing it keeps the guarantees, the reserve and the frozen routes.
- **A trip is listed as having no path exactly when** somebody wants to make it and no chain of routes leads there. So no plan gains by stranding riders.
- **The figures are worked out for the plan's own buses.** The plan counts as keeping a load limit exactly when no segment is above it, allowing a ten-billionth of the limit for rounding.
- **Today's service is only changed for a better one,** if it keeps the guarantees and fits the fleet and the reserve. Otherwise the plan may be worse than today's.
- **Neither the even share nor the no-limit plan is better than the plan.** If the no-limit plan keeps the limit, it's the plan.
- **Nothing is changed for a tie.** A search keeps a move only if it gives a better plan once riders have chosen again, and a later search's plan replaces an earlier one's only if it's better. After that, a plan is changed only if it has empty buses, and never for a worse one.
- **If every move of a single bus was tried, none would give a better plan.** That covers each move that keeps the guarantees, the reserve and the frozen routes, except for parking a bus when no limit is exceeded. That can't save time, so it isn't tried.
- **The right buses are spare, even if the search stopped early.** No spare beyond the reserve would give a better plan on any unfrozen route, and a plan that exceeds its limit wouldn't be better with one more bus parked.
- **No buses are added to run empty.** An unfrozen route that nobody boards gets no more than it has today, or than its guarantee needs if that's more, in the no-limit plan too. The proof leaves out the case where taking the others off would change the total travel time or the overload, as only rounding should. That they come off even then is only tested.

The proofs begin once the options and the files have been read, and end with the plan before it's printed. They cover every run that finishes, but don't show that it does, or that the plan is the best one. They compare plans by the times, loads and overloads that the program works out, and that those are right is only tested.

These are only tested:

- **The riders' figures.** On small random networks with many ties, the choices, times, boardings, waits, transfers, loads, overloads and "Buses needed" match a slow model that tries every set of routes. Every trip that has a path arrives, and the others stay out of the averages. Boardings and transfers also match Spiess and Florian's worked example.
- **The plan, as that model judges it.** In random towns, with and without load limits and frozen routes, the model agrees with what's proved above about today's service, the even share, the no-limit plan, single moves, spares and empty buses.
- **The order of the search.** Where it starts doesn't depend on the order of the routes, and only unfrozen routes share a cut. On routes that don't meet, the first move that's tried is the best one.
- **A whole city.** On a made-up city of 400 stops and 30 routes, the printed trips and total travel time match a second model, in test/city.py. That city is also planned under a load limit, and with a third of its routes frozen.
- **Reading and printing.** Examples cover the options, the files, adding up rows of demand, finding the routes to freeze, rounding an overload and every part of the report. The rounding of headways is also tested on random times.

A few things are checked as the program runs, and a failure would stop it. One is that a travel time never overflows, which could make a trip seem to have no path. Another is that each of a route's runs starts where the one before it ended, though the reader refuses other input first. The rest are indexes and arithmetic that aren't proved safe.

## Working on the code

`stet prove --thorough` checks the proofs, and `stet test --thorough --scripts` runs the tests. [NOTES.md](NOTES.md) has the rules that a change has to keep. Start reading at `plan_service` in src/planner.stet, whose claims are the promises to the planner.

| In src/ | What's there |
|-|-|
| main, input, report | The command, its files and what it prints |
| study, network, demand, fleet | What the planner enters, and the count of buses |
| strategy, assignment, paths, crowding | What riders do, and how full the buses get |
| planner, starts, search, moves, estimates, empty_buses, plan | How plans are found and compared |
| scenes/ | Tests of the whole command, with a file for each subject |
| model.tests, trials.tests, samples.tests | The slow model, and the random towns that it judges |
