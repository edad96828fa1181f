// Which buses are spare: none that would help, and those that are parked or would run empty.
import server/scenarios
import ./towns { Town }

with scenarios

// Adds routes from A to B that are all alike, each with one bus today.
fn Town.with_copies(take self, count: Int, name: Str, service: Str, minutes: Int) -> Town {
  for at in 1..=count {
    @routes.push("{name}{at},{service}")
    @buses_today.push(1)
    @runs.push("{name}{at},A,B,{minutes}")
  }

  self
}

// Adds routes that each bring a few riders to B, from a stop of their own.
fn Town.with_locals(take self, count: Int, trips: Int) -> Town {
  for at in 1..=count {
    @stops.push("S{at}")
    @routes.push("L{at},30,0,60")
    @buses_today.push(2)
    @runs.push("L{at},S{at},B,10")
    @demand.push("S{at},B,{trips}")
  }

  self
}

test "with one try, the spares still go to the bus that relieves the van" {
  town = Town {
    stops: ["A", "B"],
    routes: ["Bus,30,0,80", "Van,60,0,15"],
    buses_today: [6, 1],
    runs: ["Bus,A,B,30", "Van,A,B,20"],
    demand: ["A,B,300"],
  }

  expect town.report("--fleet 12 --reserve 1 --max-load 100 --tries 1") == """
    Fleet of 12: 11 on routes, 1 spare.
    No move of a single bus would give a better plan.
    The load limit of 100% is exceeded on 1 segment.

    Routes (times in minutes)
    Route  Today  Buses  Min buses  Headway  Max headway  Avg wait  Boardings/h
    Bus        6     10          2      6.0         30.0       5.2        260.9
    Van        1      1          1     40.0         60.0       5.2         39.1

    Riders
                                Today  No limit   Plan
    Trips served/h              300.0     300.0  300.0
    Trips with no path/h          0.0       0.0    0.0
    Total travel time (hours)   180.0     122.2  169.6
    Average trip (minutes)       36.0      24.4   33.9
      waiting                     8.0       4.4    5.2
      on the bus                 28.0      20.0   28.7
    Transfers/h                   0.0       0.0    0.0
    Trips with no transfer (%)  100.0     100.0  100.0
    Overload (hours)             33.3      48.1    9.6

    Busiest transfer stops
    None.

    Most crowded segments
    Route  From  To  Riders/h  Per bus  % full
    Van    A     B       39.1     26.1   173.9
    Bus    A     B      260.9     26.1    32.6
    Warning: buses are over capacity on 1 segment, so real waits will be longer.

    Routes over the load limit
    Route  Peak % full  Buses  Buses needed
    Van          173.9      1             2

    Trips with no path (left out of the averages)
    None.

    """
}

test "moves from the spares don't use up --tries, and aren't counted" {
  town = Town {
    stops: ["A", "B", "C", "D"],
    routes: ["North,30,0,60", "South,30,0,60", "Trunk,30,0,60", "Direct,30,0,60", "Local,30,0,60"],
    buses_today: [1, 1, 3, 4, 2],
    runs: ["North,A,B,10", "South,A,B,10", "Trunk,B,C,15", "Direct,A,C,30", "Local,D,B,10"],
    demand: ["A,C,400", "B,C,100", "D,B,20"],
  }

  options = "--fleet 14 --max-load 100 --tries 2 --freeze Trunk --freeze Direct --top 1"
  expect town.report(options) == """
    Fleet of 14: 14 on routes, 0 spare.
    Frozen at today's buses: Trunk, Direct.
    No move of a single bus would give a better plan.
    The load limit of 100% is kept.

    Routes (times in minutes)
    Route   Today  Buses  Min buses  Headway  Max headway  Avg wait  Boardings/h
    North       1      1          1     20.0         30.0       6.0        120.0
    South       1      1          1     20.0         30.0       6.0        120.0
    Trunk       3      3          1     10.0         30.0      10.0        340.0
    Direct      4      4          2     15.0         30.0       6.0        160.0
    Local       2      5          1      4.0         30.0       4.0         20.0

    Riders
                                Today  No limit   Plan
    Trips served/h              520.0     520.0  520.0
    Trips with no path/h          0.0       0.0    0.0
    Total travel time (hours)   308.3     295.7  306.3
    Average trip (minutes)       35.6      34.1   35.3
      waiting                    11.5      10.8   11.3
      on the bus                 24.0      23.3   24.0
    Transfers/h                 240.0     315.8  240.0
    Trips with no transfer (%)   53.8      39.3   53.8
    Overload (hours)              0.0      16.1    0.0

    Busiest transfer stops
    Stop  Transfers/h
    B           240.0

    Most crowded segments
    Route  From  To  Riders/h  Per bus  % full
    Trunk  B     C      340.0     56.7    94.4

    Routes over the load limit
    None.

    Trips with no path (left out of the averages)
    None.

    """
}

// Another van looks like the best cure for the full vans, but it only draws more riders to them.
// A spare would save the most time on a local, but it only relieves the vans on Bus.
test "spares are used though over a hundred moves to vans look more promising" {
  one_route = Town {
    stops: ["A", "B"],
    routes: ["Bus,30,0,100"],
    buses_today: [50],
    runs: ["Bus,A,B,30"],
    demand: ["A,B,1500"],
  }

  town = one_route.with_copies(10, "Van", "60,0,15", minutes: 30).with_locals(10, trips: 20)
  lines = town.printed("--fleet 95 --max-load 100 --tries {each(100, 1, 150)}")
  expect lines[0] == "Fleet of 95: 95 on routes, 0 spare."
  overload = lines.first_where(line => line.starts_with("Overload")) else panic("it has a limit")
  expect overload.words().last()?.to_float() is some(hours) and hours <= 33.3
}

// Another bus on a feeder would save the most time, but it would overload the trunk.
test "spares are used though the most promising moves would break the limit" {
  two_routes = Town {
    stops: ["A", "B", "C"],
    routes: ["Trunk,30,0,60", "Direct,30,0,60"],
    buses_today: [3, 4],
    runs: ["Trunk,B,C,15", "Direct,A,C,30"],
    demand: ["A,C,400", "B,C,50"],
  }

  town = two_routes.with_copies(4, "F", "40,0,60", minutes: 10).with_locals(26, trips: 5)
  lines = town.printed("--fleet 93 --max-load 100 --freeze Trunk --freeze Direct")
  expect lines[0] == "Fleet of 93: 93 on routes, 0 spare."
  expect lines[3] == "The load limit of 100% is kept."
  expect lines.any(line => line.starts_with("Total travel time") and line.ends_with(" 306.4"))
}

// Riders from A take the feeder or the direct route, whichever comes first. So fewer buses on the
// feeder send riders away from the full trunk.
fn feeder_town(feeder_headway: Int, feeder_today: Int, trips_from_b: Int) -> Town {
  Town {
    stops: ["A", "B", "C"],
    routes: ["Feeder,{feeder_headway},0,60", "Trunk,30,0,60", "Direct,30,0,60"],
    buses_today: [feeder_today, 3, 4],
    runs: ["Feeder,A,B,10", "Trunk,B,C,15", "Direct,A,C,30"],
    demand: ["A,C,400", "B,C,{trips_from_b}"],
  }
}

test "a bus is parked if that keeps the load limit" {
  town = feeder_town(feeder_headway: 30, feeder_today: 3, trips_from_b: 100)
  expect town.report("--fleet 10 --max-load 100 --freeze Trunk --freeze Direct --top 1") == """
    Fleet of 10: 9 on routes, 1 spare. No use was found for 1 bus beyond the reserve.
    Frozen at today's buses: Trunk, Direct.
    No move of a single bus would give a better plan.
    The load limit of 100% is kept.

    Routes (times in minutes)
    Route   Today  Buses  Min buses  Headway  Max headway  Avg wait  Boardings/h
    Feeder      3      2          1     10.0         30.0       6.0        240.0
    Trunk       3      3          1     10.0         30.0      10.0        340.0
    Direct      4      4          2     15.0         30.0       6.0        160.0

    Riders
                                Today  No limit   Plan
    Trips served/h              500.0     500.0  500.0
    Trips with no path/h          0.0       0.0    0.0
    Total travel time (hours)   295.5     295.5  301.7
    Average trip (minutes)       35.5      35.5   36.2
      waiting                    11.2      11.2   11.6
      on the bus                 24.2      24.2   24.6
    Transfers/h                 276.9     276.9  240.0
    Trips with no transfer (%)   44.6      44.6   52.0
    Overload (hours)              4.4       4.4    0.0

    Busiest transfer stops
    Stop  Transfers/h
    B           240.0

    Most crowded segments
    Route  From  To  Riders/h  Per bus  % full
    Trunk  B     C      340.0     56.7    94.4

    Routes over the load limit
    None.

    Trips with no path (left out of the averages)
    None.

    """
}

test "with one try, buses are parked to lower the overload, down to the guarantee" {
  town = feeder_town(feeder_headway: 12, feeder_today: 5, trips_from_b: 200)
  options = "--fleet 13 --reserve 1 --max-load 100 --tries 1 --freeze Trunk --freeze Direct --top 1"
  expect town.report(options) == """
    Fleet of 13: 9 on routes, 4 spare. No use was found for 3 buses beyond the reserve.
    Frozen at today's buses: Trunk, Direct.
    No move of a single bus would give a better plan.
    The load limit of 100% is exceeded on 1 segment.

    Routes (times in minutes)
    Route   Today  Buses  Min buses  Headway  Max headway  Avg wait  Boardings/h
    Feeder      5      2          2     10.0         12.0       6.0        240.0
    Trunk       3      3          1     10.0         30.0      10.0        440.0
    Direct      4      4          2     15.0         30.0       6.0        160.0

    Riders
                                Today  No limit   Plan
    Trips served/h              600.0     600.0  600.0
    Trips with no path/h          0.0       0.0    0.0
    Total travel time (hours)   330.7     330.7  343.3
    Average trip (minutes)       33.1      33.1   34.3
      waiting                    10.7      10.7   11.3
      on the bus                 22.4      22.4   23.0
    Transfers/h                 315.8     315.8  240.0
    Trips with no transfer (%)   47.4      47.4   60.0
    Overload (hours)             55.8      55.8   24.4

    Busiest transfer stops
    Stop  Transfers/h
    B           240.0

    Most crowded segments
    Route  From  To  Riders/h  Per bus  % full
    Trunk  B     C      440.0     73.3   122.2
    Warning: buses are over capacity on 1 segment, so real waits will be longer.

    Routes over the load limit
    Route  Peak % full  Buses  Buses needed
    Trunk        122.2      3             4

    Trips with no path (left out of the averages)
    None.

    """
}

// Nobody boards Slow, whose guarantee needs 4 buses. A seventh bus on Fast would draw too many
// riders to the trunk, so the rest of the fleet has nowhere useful to go.
fn slow_town(slow_today: Int) -> Town {
  Town {
    stops: ["A", "B", "C", "D", "E"],
    routes: ["Slow,30,0,40", "Trunk,30,10,40", "Fast,30,0,80"],
    buses_today: [slow_today, 5, 4],
    runs: [
      "Slow,A,C,15", "Slow,C,D,30", "Slow,D,B,5",
      "Trunk,D,A,20", "Trunk,A,E,20", "Trunk,E,C,10",
      "Fast,C,D,15", "Fast,D,A,20", "Fast,A,B,5",
    ],
    demand: ["C,D,170", "D,E,170"],
  }
}

test "a route that nobody boards gets no more than today's buses" {
  expect slow_town(slow_today: 6).report("--fleet 25 --max-load 100 --freeze Trunk --top 1") == """
    Fleet of 25: 17 on routes, 8 spare. No use was found for 8 buses beyond the reserve.
    Frozen at today's buses: Trunk.
    No move of a single bus would give a better plan.
    The load limit of 100% is kept.

    Routes (times in minutes)
    Route  Today  Buses  Min buses  Headway  Max headway  Avg wait  Boardings/h
    Slow       6      6          4     16.7         30.0         -          0.0
    Trunk      5      5          4     22.0         30.0      16.8        170.0
    Fast       4      6          3     13.3         30.0      11.4        275.8

    Riders
                                Today  No limit   Plan
    Trips served/h              340.0     340.0  340.0
    Trips with no path/h          0.0       0.0    0.0
    Total travel time (hours)   244.8     197.7  229.5
    Average trip (minutes)       43.2      34.9   40.5
      waiting                    15.5      13.5   17.7
      on the bus                 27.7      21.4   22.8
    Transfers/h                  89.0     138.5  105.8
    Trips with no transfer (%)   73.8      59.3   68.9
    Overload (hours)              0.0       6.2    0.0

    Busiest transfer stops
    Stop  Transfers/h
    C           105.8

    Most crowded segments
    Route  From  To  Riders/h  Per bus  % full
    Trunk  C     E      105.8     38.8    97.0

    Routes over the load limit
    None.

    Trips with no path (left out of the averages)
    None.

    """
}

test "a route that nobody boards gets its minimum, if that's more than today's buses" {
  town = slow_town(slow_today: 2)
  expect town.report("--fleet 41 --reserve 1 --max-load 100 --freeze Trunk --top 1") == """
    Fleet of 41: 15 on routes, 26 spare. No use was found for 25 buses beyond the reserve.
    Frozen at today's buses: Trunk.
    No move of a single bus would give a better plan.
    The load limit of 100% is kept.

    Routes (times in minutes)
    Route  Today  Buses  Min buses  Headway  Max headway  Avg wait  Boardings/h
    Slow       2      4          4     25.0         30.0         -          0.0
    Trunk      5      5          4     22.0         30.0      16.8        170.0
    Fast       4      6          3     13.3         30.0      11.4        275.8

    Riders
                                Today  No limit   Plan
    Trips served/h              340.0     340.0  340.0
    Trips with no path/h          0.0       0.0    0.0
    Total travel time (hours)   248.5     187.4  229.5
    Average trip (minutes)       43.9      33.1   40.5
      waiting                    18.1      12.3   17.7
      on the bus                 25.7      20.8   22.8
    Transfers/h                  89.0     152.2  105.8
    Trips with no transfer (%)   73.8      55.2   68.9
    Overload (hours)              0.3      10.0    0.0

    Busiest transfer stops
    Stop  Transfers/h
    C           105.8

    Most crowded segments
    Route  From  To  Riders/h  Per bus  % full
    Trunk  C     E      105.8     38.8    97.0

    Routes over the load limit
    None.

    Trips with no path (left out of the averages)
    None.

    """
}
