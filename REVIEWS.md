# Reviews

## 2027-01-09, at 89dfd38

### Tried
- 20,000 random towns of up to four routes, with loops, layovers, ties, frozen routes and load limits, against a new model in exact fractions. Refusals, times, waits, boardings, transfers, loads, overloads, "Buses needed" and the sentences on the search and the limit all matched.
- 2,000 towns of 12 to 40 routes under a load limit, looking for idle buses. The example town with up to four routes frozen, nine limits and fleets of 24 to 20,000. A city of 100 routes.
- Odd files: line endings, byte order marks, encodings, quotes, decimal commas, repeated columns, a file pasted twice or cut short, links, and one study inside another. Odd names for `--freeze`, and numbers at their limits. Nothing panicked.

### Bug: under a load limit, buses that would help are left spare

This makes a town of 32 routes, in an empty folder:

    printf '%s\n' stop A B C > stops.csv
    printf '%s\n' route,max_headway,layover,capacity,buses_today Trunk,30,0,60,3 Direct,30,0,60,4 > routes.csv
    printf '%s\n' route,from,to,minutes Trunk,B,C,15 Direct,A,C,30 > running_times.csv
    printf '%s\n' from,to,trips_per_hour A,C,400 B,C,50 > demand.csv
    for i in 1 2 3 4; do echo F$i,40,0,60,1 >> routes.csv; echo F$i,A,B,10 >> running_times.csv; done
    for i in $(seq 26); do
      echo S$i >> stops.csv; echo L$i,30,0,60,2 >> routes.csv
      echo L$i,S$i,B,10 >> running_times.csv; echo S$i,B,5 >> demand.csv
    done

Run `buses . --fleet 93 --max-load 100 --freeze Trunk --freeze Direct`.

**The right answer** leaves no bus spare. NOTES.md says that the spares are the reserve "plus any bus that wouldn't give a better plan on any unfrozen route". One more bus on any of L1 to L26 keeps the limit and saves time. With `--tries 1000` the program uses all 93, keeps the limit and gets 306.4 hours.

**The program** prints today's service unchanged, at 314.2 hours, with a third of the fleet idle:

    Fleet of 93: 63 on routes, 30 spare. No use was found for 30 buses beyond the reserve.

The report does go on to say that the search stopped after 100 of 784 moves, but the rule on spares makes no exception for that. It also happened in 3 of 1,500 random towns whose fullest routes were frozen, with 1 to 8 buses idle. Those three plans exceeded the limit, and `--tries 5000` kept it.

### For the owner to decide
These follow README.md and NOTES.md, but could hurt a planner.

1. **Should a move be able to take a bus off the road?** With frozen routes, that can be the only way to keep a limit. Take Feeder (A to B, 10 minutes, 3 buses today), Trunk (B to C, 15 minutes, 3) and Direct (A to C, 30 minutes, 4), each with `max_headway` 30, no layover and capacity 60. There are 400 trips from A to C, and 100 from B to C. With `--fleet 10 --max-load 100 --freeze Trunk --freeze Direct`, the report says "No move of a single bus would give a better plan" and that the limit is exceeded. Parking one of Feeder's buses keeps it, and so does `--fleet 9`. Parking a bus gave a better plan in 26 of the 20,000 towns.
2. **Is 24 minutes acceptable for 100 routes?** That's what 90,000 pairs took on four cores, with a third of the routes frozen and a limit that wasn't kept. Nothing is printed meanwhile. Without the limit it took 3 minutes.
3. **Should these slips in the input get a warning?** Each gives a plan with exit code 0.
   - With the heading `buses today`, the column is ignored, so the plan is no longer held to today's service. Only `--freeze` notices.
   - With Circuito's rows pasted twice in the example, its 4 buses get a headway of 16.3 minutes and not 8.8. With its last row missing, it's read as a two-way route.

## 2027-01-09, second review, at 3598051

### Tried
- `--riders-to` on 5,000 random towns of up to 12 routes that pass the same stops several times, against a new model in exact fractions. Every route, stop to get off at, share, wait and trip time matched.
- One plan against another: the example town with fleets of 18 to 80 and limits of 50 to 200, where one more bus never lost a limit, and no other limit gave a better plan. Then 30,000 towns of three to five routes, each with and without one more bus.
- 4,000 towns of up to 30 routes that mix vans and large buses, under a load limit, half of them with frozen routes.
- Up to 600 routes, routes of 200 stops, a million rows of demand, and 250,000 trips with no path. Odd ways to write a number, lines before the header, and a closed output. Nothing panicked. I stopped one run, of three routes with 1,000 stops each, after 100 seconds, and don't count it since no real route is that long.

Each script below makes its town in an empty folder.

### Bug 1: under a load limit, spare buses are put on a route that nobody rides

    printf '%s\n' stop A B C D E > stops.csv
    printf '%s\n' route,max_headway,layover,capacity,buses_today Slow,30,0,40,6 Trunk,30,10,40,5 Fast,30,0,80,4 > routes.csv
    printf '%s\n' route,from,to,minutes Slow,A,C,15 Slow,C,D,30 Slow,D,B,5 Trunk,D,A,20 Trunk,A,E,20 Trunk,E,C,10 Fast,C,D,15 Fast,D,A,20 Fast,A,B,5 > running_times.csv
    printf '%s\n' from,to,trips_per_hour C,D,170 D,E,170 > demand.csv

Run `buses . --fleet 25 --max-load 100 --freeze Trunk`.

**The right answer** leaves at least 8 buses spare. NOTES.md says that the spares are the reserve "plus any bus that wouldn't give a better plan on any unfrozen route", and README.md that "buses that help nobody stay spare". With `--reserve 8`, Slow keeps today's 6, and the plan is just as good: the limit is kept, at 229.5 hours.

**The program** sends those 8 buses out empty, and says that the whole fleet is in use:

    Fleet of 25: 25 on routes, 0 spare.
    Route  Today  Buses  Min buses  Headway  Max headway  Avg wait  Boardings/h
    Slow       6     14          4      7.1         30.0         -          0.0

With `--fleet 40`, Slow gets 29 buses and still no riders. With `--fleet 20`, it keeps its 6 and 3 are spare, as they should be. The search didn't stop early, and `--tries 1000` changes nothing. Unlike the first review's question on parking a bus, these buses aren't on the road today. It also happened in 5 of the 15,000 small towns that were drawn without freezing, with 1 to 3 buses.

### Bug 2: the first review's bug doesn't need a frozen route

Here ten van routes share a road with a route of large buses.

    printf '%s\n' stop A B > stops.csv
    printf '%s\n' route,max_headway,layover,capacity,buses_today Bus,30,0,100,50 > routes.csv
    printf '%s\n' route,from,to,minutes Bus,A,B,30 > running_times.csv
    printf '%s\n' from,to,trips_per_hour A,B,1500 > demand.csv
    for i in $(seq 10); do
      echo Van$i,60,0,15,1 >> routes.csv; echo Van$i,A,B,30 >> running_times.csv
      echo S$i >> stops.csv; echo L$i,30,0,60,2 >> routes.csv
      echo L$i,S$i,B,10 >> running_times.csv; echo S$i,B,20 >> demand.csv
    done

Run `buses . --fleet 95 --max-load 100`.

**The right answer** leaves no bus spare, by the same rule in NOTES.md. Each bus that's added to Bus lowers both the overload and the travel time. With `--tries 1000` the program uses all 95, for an overload of 15.6 hours.

**The program** prints today's service unchanged, with the vans 167% full and an overload of 83.3 hours. It does say that the search stopped early, but it begins:

    Fleet of 95: 80 on routes, 15 spare. No use was found for 15 buses beyond the reserve.

### Bug 3, minor: a headway that meets its guarantee can print as longer than it

    printf '%s\n' stop A B > stops.csv
    printf '%s\n' route,max_headway,layover,capacity R,7.35,2.05,40 > routes.csv
    printf '%s\n' route,from,to,minutes R,A,B,10 > running_times.csv
    printf '%s\n' from,to,trips_per_hour A,B,100 > demand.csv

Run `buses . --fleet 3`. The headway is 22.05 / 3, exactly the guarantee of 7.35, so **the right answer** prints the same figure for both. **The program** prints a Headway of 7.4 beside a Max headway of 7.3, which reads as a broken guarantee. The buses are right.

### For the owner to decide
These follow README.md and NOTES.md, but could hurt a planner.

1. **Can any bus run on any route?** Capacity belongs to the route, so a bus changes size when it's moved, and neither README.md nor the report says so. Today the example town has 20 buses of 60 places or more, and 14 smaller ones. `--fleet 34 --max-load 110` says that the limit is kept, with a plan that needs 28 of the larger ones.
2. **Should one more bus be able to lose a load limit?** Take North (A to C, 35 minutes, capacity 15, 5 buses today), Van (D to B in 15 minutes and on to E in 20, layover 10, capacity 15, 7 today) and Bus (D to B, 30 minutes, capacity 40, 2 today). Each has `max_headway` 30, and only Van has a layover. There are 100 trips from B to D, and 100 from A to C. With `--max-load 100`, a fleet of 16 keeps the limit. A fleet of 17 exceeds it, with "No move of a single bus would give a better plan", though `--reserve 1` keeps it. One more bus lost the limit in 25 of the 30,000 towns. Without a limit, it gave a slower plan in 21, by up to 7%.
3. **Are 100 tries enough under a load limit?** With vans and large buses on the same roads, the default often stops well short. One town of 38 routes was left with an overload of 35.0 hours after 0.2 seconds, and `--tries 5000` got 4.2 in 14 seconds. Of the 2,054 mixed towns with no frozen route, 12 missed a limit that more tries kept.
