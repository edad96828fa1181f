# Reviews

## 2027-01-09, at 89dfd38

### Tried
- 20,000 random towns of up to four routes, with loops, layovers, ties, frozen routes and load limits, against a new model in exact fractions. Refusals, times, waits, boardings, transfers, loads, overloads, "Buses needed" and the sentences on the search and the limit all matched.
- 2,000 towns of 12 to 40 routes under a load limit, looking for idle buses. The example town with up to four routes frozen, nine limits and fleets of 24 to 20,000. A city of 100 routes.
- Odd files: line endings, byte order marks, encodings, quotes, decimal commas, repeated columns, a file pasted twice or cut short, links, and one study inside another. Odd names for `--freeze`, and numbers at their limits. Nothing panicked.

### Bug: under a load limit, buses that would help are left spare

This makes a town of 32 routes, in an empty folder:

    printf '%s\n' stop A B C > stops.csv
    printf '%s\n' route,max_headway,layover,capacity,buses_today Trunk,30,0,60,3 Direct,30,0,60,4 > routes.csv
    printf '%s\n' route,from,to,minutes Trunk,B,C,15 Direct,A,C,30 > running_times.csv
    printf '%s\n' from,to,trips_per_hour A,C,400 B,C,50 > demand.csv
    for i in 1 2 3 4; do echo F$i,40,0,60,1 >> routes.csv; echo F$i,A,B,10 >> running_times.csv; done
    for i in $(seq 26); do
      echo S$i >> stops.csv; echo L$i,30,0,60,2 >> routes.csv
      echo L$i,S$i,B,10 >> running_times.csv; echo S$i,B,5 >> demand.csv
    done

Run `buses . --fleet 93 --max-load 100 --freeze Trunk --freeze Direct`.

**The right answer** leaves no bus spare. NOTES.md says that the spares are the reserve "plus any bus that wouldn't give a better plan on any unfrozen route". One more bus on any of L1 to L26 keeps the limit and saves time. With `--tries 1000` the program uses all 93, keeps the limit and gets 306.4 hours.

**The program** prints today's service unchanged, at 314.2 hours, with a third of the fleet idle:

    Fleet of 93: 63 on routes, 30 spare. No use was found for 30 buses beyond the reserve.

The report does go on to say that the search stopped after 100 of 784 moves, but the rule on spares makes no exception for that. It also happened in 3 of 1,500 random towns whose fullest routes were frozen, with 1 to 8 buses idle. Those three plans exceeded the limit, and `--tries 5000` kept it.

### For the owner to decide
These follow README.md and NOTES.md, but could hurt a planner.

1. **Should a move be able to take a bus off the road?** With frozen routes, that can be the only way to keep a limit. Take Feeder (A to B, 10 minutes, 3 buses today), Trunk (B to C, 15 minutes, 3) and Direct (A to C, 30 minutes, 4), each with `max_headway` 30, no layover and capacity 60. There are 400 trips from A to C, and 100 from B to C. With `--fleet 10 --max-load 100 --freeze Trunk --freeze Direct`, the report says "No move of a single bus would give a better plan" and that the limit is exceeded. Parking one of Feeder's buses keeps it, and so does `--fleet 9`. Parking a bus gave a better plan in 26 of the 20,000 towns.
2. **Is 24 minutes acceptable for 100 routes?** That's what 90,000 pairs took on four cores, with a third of the routes frozen and a limit that wasn't kept. Nothing is printed meanwhile. Without the limit it took 3 minutes.
3. **Should these slips in the input get a warning?** Each gives a plan with exit code 0.
   - With the heading `buses today`, the column is ignored, so the plan is no longer held to today's service. Only `--freeze` notices.
   - With Circuito's rows pasted twice in the example, its 4 buses get a headway of 16.3 minutes and not 8.8. With its last row missing, it's read as a two-way route.
