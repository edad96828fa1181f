// --max-load: how the limit changes the plan. Parking buses for its sake is in spares.tests.
import server/scenarios
import ./towns { Town, local_and_express, van_and_bus }

with scenarios

test "a load limit moves buses to the van, until it's exactly full" {
  expect van_and_bus.report("--fleet 12 --max-load 100") == """
    Fleet of 12: 12 on routes, 0 spare.
    No move of a single bus would give a better plan.
    The load limit of 100% is kept.

    Routes (times in minutes)
    Route  Buses  Min buses  Headway  Max headway  Avg wait  Boardings/h
    Van        8          2      7.5         30.0       7.5        160.0
    Bus        4          2     15.0         30.0      15.0        250.0

    Riders
                                No limit   Plan
    Trips served/h                 410.0  410.0
    Trips with no path/h             0.0    0.0
    Total travel time (hours)      238.5  253.3
    Average trip (minutes)          34.9   37.1
      waiting                        9.9   12.1
      on the bus                    25.0   25.0
    Transfers/h                      0.0    0.0
    Trips with no transfer (%)     100.0  100.0
    Overload (hours)                40.0    0.0

    Busiest transfer stops
    None.

    Most crowded segments
    Route  From  To  Riders/h  Per bus  % full
    Van    A     B      160.0     20.0   100.0
    Bus    C     D      250.0     62.5    78.1

    Routes over the load limit
    None.

    Trips with no path (left out of the averages)
    None.

    """
}

test "a limit can be kept by drawing riders away from the crowded route" {
  town = Town {
    stops: ["A", "B", "C"],
    routes: ["Local,30,5,80", "Van,30,19,20"],
    runs: ["Local,A,B,15", "Local,B,C,7", "Van,A,C,15"],
    demand: ["A,C,337", "A,B,6"],
  }

  expect town.report("--fleet 12 --max-load 120") == """
    Fleet of 12: 12 on routes, 0 spare.
    No move of a single bus would give a better plan.
    The load limit of 120% is kept.

    Routes (times in minutes)
    Route  Buses  Min buses  Headway  Max headway  Avg wait  Boardings/h
    Local      6          2      8.2         30.0       4.2        174.5
    Van        6          2      8.2         30.0       4.1        168.5

    Riders
                                No limit   Plan
    Trips served/h                 343.0  343.0
    Trips with no path/h             0.0    0.0
    Total travel time (hours)      115.7  129.2
    Average trip (minutes)          20.2   22.6
      waiting                        5.2    4.2
      on the bus                    15.0   18.4
    Transfers/h                      0.0    0.0
    Trips with no transfer (%)     100.0  100.0
    Overload (hours)                14.8    0.0

    Busiest transfer stops
    None.

    Most crowded segments
    Route  From  To  Riders/h  Per bus  % full
    Van    A     C      168.5     22.9   114.7
    Local  A     B      174.5     23.8    29.7
    Local  B     C      168.5     22.9    28.7
    Warning: buses are over capacity on 1 segment, so real waits will be longer.

    Routes over the load limit
    None.

    Trips with no path (left out of the averages)
    None.

    """
}

test "a limit that can't be kept gives the least overload, and costs no guarantee or reserve" {
  town = Town {
    stops: ["A", "B", "C", "D", "E", "F", "G", "H"],
    routes: ["North,30,10,40", "Quiet,15,10,40", "South,30,4,24"],
    buses_today: [6, 0, 6],
    runs: ["North,A,B,10", "North,B,C,15", "Quiet,G,F,25", "South,D,E,18"],
    demand: ["A,C,300", "B,C,84", "C,A,70", "D,E,385", "G,F,11", "H,A,7"],
  }

  expect town.report("--fleet 18 --reserve 2 --top 1 --max-load 80") == """
    Fleet of 18: 16 on routes, 2 spare.
    No move of a single bus would give a better plan.
    The load limit of 80% is exceeded on 3 segments.

    Routes (times in minutes)
    Route  Today  Buses  Min buses  Headway  Max headway  Avg wait  Boardings/h
    North      6      6          2     10.0         30.0      10.0        454.0
    Quiet      0      4          4     15.0         15.0      15.0         11.0
    South      6      6          2      6.7         30.0       6.7        385.0

    Riders
                                Today  No limit   Plan
    Trips served/h              839.0     850.0  850.0
    Trips with no path/h         18.0       7.0    7.0
    Total travel time (hours)   409.1     414.2  416.4
    Average trip (minutes)       29.3      29.2   29.4
      waiting                     8.5       8.4    8.6
      on the bus                 20.8      20.8   20.8
    Transfers/h                   0.0       0.0    0.0
    Trips with no transfer (%)  100.0     100.0  100.0
    Overload (hours)            212.8     223.1  212.8

    Busiest transfer stops
    None.

    Most crowded segments
    Route  From  To  Riders/h  Per bus  % full
    South  D     E      385.0     42.8   178.2
    Warning: buses are over capacity on 3 segments, so real waits will be longer.

    Routes over the load limit
    Route  Peak % full  Buses  Buses needed
    North        160.0      6            12
    South        178.2      6            14

    Trips with no path (left out of the averages)
    From  To  Trips/h
    H     A       7.0

    """
}

test "the no-limit plan is the plan if it keeps the limit" {
  town = Town { ..local_and_express, demand: ["A,C,138", "A,B,5"] }
  expect town.report("--fleet 40 --max-load 100") == """
    Fleet of 40: 40 on routes, 0 spare.
    No move of a single bus would give a better plan.
    The load limit of 100% is kept.

    Routes (times in minutes)
    Route    Buses  Min buses  Headway  Max headway  Avg wait  Boardings/h
    Local       23          3      3.0         30.0       3.0        143.0
    Express     17          2      2.2         30.0       2.2        138.0

    Riders
                                No limit   Plan
    Trips served/h                 143.0  143.0
    Trips with no path/h             0.0    0.0
    Total travel time (hours)       51.8   51.8
    Average trip (minutes)          21.7   21.7
      waiting                        5.1    5.1
      on the bus                    16.7   16.7
    Transfers/h                    138.0  138.0
    Trips with no transfer (%)       3.5    3.5
    Overload (hours)                 0.0    0.0

    Busiest transfer stops
    Stop  Transfers/h
    B           138.0

    Most crowded segments
    Route    From  To  Riders/h  Per bus  % full
    Local    A     B      143.0      7.0     8.8
    Express  B     C      138.0      5.0     6.3

    Routes over the load limit
    None.

    Trips with no path (left out of the averages)
    None.

    """
}

test "today's service stays if it's the quickest that keeps the limit" {
  town = Town {
    stops: ["A", "B", "C"],
    routes: ["Bus,30,8,80", "Van,30,4,20"],
    buses_today: [5, 5],
    runs: ["Bus,A,B,10", "Bus,B,C,12", "Van,A,B,9"],
    demand: ["A,B,290", "B,C,330"],
  }

  expect town.report("--fleet 10 --max-load 80") == """
    Fleet of 10: 10 on routes, 0 spare.
    No move of a single bus would give a better plan.
    The load limit of 80% is kept.

    Routes (times in minutes)
    Route  Today  Buses  Min buses  Headway  Max headway  Avg wait  Boardings/h
    Bus        5      5          2     10.4         30.0       8.9        416.2
    Van        5      5          1      4.4         30.0       3.1        203.8

    Riders
                                Today  No limit   Plan
    Trips served/h              620.0     620.0  620.0
    Trips with no path/h          0.0       0.0    0.0
    Total travel time (hours)   183.1     167.2  183.1
    Average trip (minutes)       17.7      16.2   17.7
      waiting                     7.0       5.2    7.0
      on the bus                 10.7      11.0   10.7
    Transfers/h                   0.0       0.0    0.0
    Trips with no transfer (%)  100.0     100.0  100.0
    Overload (hours)              0.0       2.8    0.0

    Busiest transfer stops
    None.

    Most crowded segments
    Route  From  To  Riders/h  Per bus  % full
    Van    A     B      203.8     14.9    74.7
    Bus    B     C      330.0     57.2    71.5
    Bus    A     B       86.2     14.9    18.7

    Routes over the load limit
    None.

    Trips with no path (left out of the averages)
    None.

    """
}

// Three routes that don't meet, and differ only in their riders and the size of their buses.
const three_sizes = Town {
  stops: ["A", "B", "C", "D", "E", "F"],
  routes: ["Big,30,10,100", "Small,30,10,20", "Mid,30,10,60"],
  buses_today: [8, 8, 8],
  runs: ["Big,A,B,25", "Small,C,D,25", "Mid,E,F,25"],
  demand: ["A,B,412", "C,D,230", "E,F,100"],
}

test "the move that relieves the most is tried first, so one try can keep the limit" {
  expect three_sizes.report("--fleet 24 --tries 1 --max-load 100") == """
    Fleet of 24: 24 on routes, 0 spare.
    The search stopped after trying 1 of the 6 possible moves. --tries sets how many.
    The load limit of 100% is kept.

    Routes (times in minutes)
    Route  Today  Buses  Min buses  Headway  Max headway  Avg wait  Boardings/h
    Big        8      8          2      7.5         30.0       7.5        412.0
    Small      8     12          2      5.0         30.0       5.0        230.0
    Mid        8      4          2     15.0         30.0      15.0        100.0

    Riders
                                Today  No limit   Plan
    Trips served/h              742.0     742.0  742.0
    Trips with no path/h          0.0       0.0    0.0
    Total travel time (hours)   401.9     395.4  404.8
    Average trip (minutes)       32.5      32.0   32.7
      waiting                     7.5       7.0    7.7
      on the bus                 25.0      25.0   25.0
    Transfers/h                   0.0       0.0    0.0
    Trips with no transfer (%)  100.0     100.0  100.0
    Overload (hours)             41.9      41.9    0.0

    Busiest transfer stops
    None.

    Most crowded segments
    Route  From  To  Riders/h  Per bus  % full
    Small  C     D      230.0     19.2    95.8
    Big    A     B      412.0     51.5    51.5
    Mid    E     F      100.0     25.0    41.7

    Routes over the load limit
    None.

    Trips with no path (left out of the averages)
    None.

    """
}

// The no-limit plan is today's service, which has 6 possible moves. The plan leaves Mid at its
// minimum, and so has 4.
test "the possible moves that are counted are the plan's, and not the no-limit plan's" {
  town = Town { ..three_sizes, buses_today: [8, 5, 3], demand: ["A,B,413", "C,D,173", "E,F,47"] }
  expect town.report("--fleet 16 --max-load 100 --tries 1 --top 1") == """
    Fleet of 16: 16 on routes, 0 spare.
    The search stopped after trying 1 of the 4 possible moves. --tries sets how many.
    The load limit of 100% is kept.

    Routes (times in minutes)
    Route  Today  Buses  Min buses  Headway  Max headway  Avg wait  Boardings/h
    Big        8      5          2     12.0         30.0      12.0        413.0
    Small      5      9          2      6.7         30.0       6.7        173.0
    Mid        3      2          2     30.0         30.0      30.0         47.0

    Riders
                                Today  No limit   Plan
    Trips served/h              633.0     633.0  633.0
    Trips with no path/h          0.0       0.0    0.0
    Total travel time (hours)   365.6     365.6  389.1
    Average trip (minutes)       34.7      34.7   36.9
      waiting                     9.7       9.7   11.9
      on the bus                 25.0      25.0   25.0
    Transfers/h                   0.0       0.0    0.0
    Trips with no transfer (%)  100.0     100.0  100.0
    Overload (hours)             52.6      52.6    0.0

    Busiest transfer stops
    None.

    Most crowded segments
    Route  From  To  Riders/h  Per bus  % full
    Small  C     D      173.0     19.2    96.1

    Routes over the load limit
    None.

    Trips with no path (left out of the averages)
    None.

    """
}
