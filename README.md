# buses

Divides a fixed fleet among overlapping bus routes, to lower the riders' total travel time. Riders board whichever useful bus comes first, and change their choices as frequencies change. The report gives buses and waits for each route, transfers, the most crowded segments and the trips that have no path.

    stet build -o tmp/buses
    tmp/buses example --fleet 36 --reserve 2

That report begins:

    Fleet of 36: 34 on routes, 2 spare.
    No move of a single bus would lower total travel time.

    Routes (times in minutes)
    Route       Today  Buses  Min buses  Headway  Max headway  Avg wait  Boardings/h
    Troncal         8      5          5     14.4         15.0       4.0        270.0
    Exprés          4     10          3      5.4         20.0       4.5        928.3
    Industrial      8     12          5      6.9         20.0       6.1        891.5
    Circuito        7      4          2      8.8         20.0       6.7        247.1
    Rural           7      3          3     29.3         30.0       9.1         81.6

A route's *headway* is the average gap between its buses: its round trip divided by their number. *Avg wait* is for the riders who board it, and is shorter where they'd have taken another route too.

| Option | Meaning |
|-|-|
| `--fleet N` | How many buses there are, with the spares. Required. |
| `--reserve N` | Keep at least N of them spare (0 by default). |
| `--riders-to STOP` | Also list the routes that riders to STOP accept at each stop. |
| `--top N` | List up to N transfer stops and crowded segments (10). |
| `--tries N` | Stop the search after N moves in a row that don't help (100). |

It exits with 1 if the fleet can't cover the guarantees and the reserve, with 2 for a mistake in the input, and with 3 if the report couldn't be written.

## Input

A study is a folder of four UTF-8 CSV files, like [example/](example). It describes one hour, such as the morning peak. Times are in minutes, with up to three decimal places. Other columns are ignored.

| File | Columns |
|-|-|
| stops.csv | `stop`, its name. Riders can only change routes at a stop that both serve, so give stops that are a short walk apart one name. |
| routes.csv | `route`; `max_headway`, its guaranteed service; `layover`, the rest in each round trip; `capacity`, in riders per bus; and optionally `buses_today`, to compare the plan with. |
| running_times.csv | `route`, `from`, `to`, `minutes`: a row for each run between two stops, in order. |
| demand.csv | `from`, `to`, `trips_per_hour`. |

If a route's rows end somewhere other than where they began, its buses come back the same way in the same times. For a loop, one-way streets or a slower return, write out the whole round trip.

## How it works

Riders follow the *optimal strategies* of Spiess and Florian (1989). At each stop they accept every route that beats waiting on, and so board those routes in proportion to their frequencies. Buses are taken to arrive at random, so the wait for a single route is its whole headway. A minute of waiting counts the same as one of riding, and a transfer costs only its wait. Crowding is reported, but doesn't change the plan.

Each route first gets the buses that its guarantee needs. The search then moves the others, and keeps a move only if total travel time falls once every rider has chosen again. It's a local search, so a better plan may exist. The report says whether it tried every move of a single bus.

On four cores, 30 routes with 6,000 pairs of stops in demand.csv take 2 seconds. 100 routes of about 60 stops each, with 90,000 pairs, take about 6 minutes and 35 MB. A lower `--tries` is quicker.

## What's proved, and what's tested

Proved, of every plan that the search returns:
- Each route has a whole number of buses, and with the spares they add up exactly to the fleet. The spares cover the reserve.
- Each route has at least one bus, and a headway no longer than its guarantee. Adding up its round trip is only tested.
- A fleet is refused exactly when it's too small for the guarantees and the reserve.

Only tested:
- Riders' choices, travel times and the trips with no path match a slow model that tries every set of routes, on small random networks. Every other trip reaches its destination. Boardings and transfers match Spiess and Florian's worked example.
- On those networks, no move of a single bus improves the plan, and it's no worse than today's service if that keeps the rules.
- Reading the files and writing the report.

Indexes and arithmetic that aren't proved safe are checked at run time.
