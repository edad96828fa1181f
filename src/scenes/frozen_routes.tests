// --freeze: naming the routes, the refusals that it can cause, and the plans that it gives.
import server/scenarios { CommandResult }
import ./towns { Town, example, rows_under, trunk_and_feeder }

with scenarios

const running_today = Town { ..trunk_and_feeder, buses_today: [3, 5] }

fn one_route_named(name: Str) -> Town {
  Town {
    ..trunk_and_feeder,
    routes: ["{name},30,20,40"],
    buses_today: [3],
    runs: ["{name},A,B,20"],
  }
}

test "a frozen route is named, keeps its buses, and still shows its own minimum" {
  lines = running_today.printed("--fleet 9 --freeze feeder")
  expect lines[1] == "Frozen at today's buses: Feeder."
  expect rows_under("Routes", lines)
    == ["Trunk 3 4 2 15.0 30.0 15.0 300.0", "Feeder 5 5 2 6.0 15.0 6.0 30.0"]
  expect running_today.printed("--freeze FEEDER --fleet 9 --freeze Feeder") == lines
}

test "--freeze needs buses_today" {
  run = trunk_and_feeder.run("--fleet 9 --freeze Trunk")
  expect run.exit_code == 2 and run.stdout == "" and run.stderr.contains("buses_today")
}

test "--freeze refuses a name that's no route, even beside one that is" {
  for rest in ["Isla", "Trunk --freeze Trun", "Trunk,Feeder", ""] {
    run = running_today.run("--fleet 9 --freeze {rest}")
    expect run.exit_code == 2 and run.stdout == "" and run.stderr.contains("--freeze")
  }
}

test "accents count in the name of a route to freeze" {
  town = one_route_named("Exprés")
  run = town.run("--fleet 36 --freeze Expres")
  expect run.exit_code == 2 and run.stdout == "" and run.stderr.contains("--freeze")
  expect town.printed("--fleet 36 --freeze EXPRE\u{301}S")[1] == "Frozen at today's buses: Exprés."
}

test "a frozen route's name can't send codes to the terminal" {
  town = one_route_named("Á\u{1b}c")
  expect town.printed("--fleet 4 --freeze á\u{1b}C")[1] == "Frozen at today's buses: Á\u{fffd}c."

  run = town.run("--fleet 4 --freeze a\u{1b}c")
  expect run.exit_code == 2 and not run.stderr.contains("\u{1b}")
}

test "frozen routes are named once each, as routes.csv has them" {
  options = "--fleet 31 --reserve 2 --top 3 --freeze rural --freeze ' Circuito ' --freeze RURAL"
  expect example.report(options) == """
    Fleet of 31: 29 on routes, 2 spare.
    Frozen at today's buses: Circuito, Rural.
    No move of a single bus would lower total travel time.

    Routes (times in minutes)
    Route       Today  Buses  Min buses  Headway  Max headway  Avg wait  Boardings/h
    Troncal         8      5          5     14.4         15.0       6.4        632.1
    Exprés          4      4          3     13.5         20.0       7.0        579.2
    Industrial      8      6          5     13.8         20.0      11.3        753.6
    Circuito        7      7          2      5.0         20.0       3.8        391.6
    Rural           7      7          3     12.6         30.0       6.9        203.2

    Riders
                                 Today    Plan
    Trips served/h              1972.0  1972.0
    Trips with no path/h          25.0    25.0
    Total travel time (hours)   1096.1  1152.8
    Average trip (minutes)        33.4    35.1
      waiting                      7.8     9.9
      on the bus                  25.6    25.2
    Transfers/h                  554.4   587.8
    Trips with no transfer (%)    73.9    72.7

    Busiest transfer stops
    Stop            Transfers/h
    Zócalo                379.9
    Mercado Juárez        207.9

    Most crowded segments
    Route       From            To                 Riders/h  Per bus  % full
    Industrial  Mercado Juárez  Zócalo                597.0    137.6   229.4
    Industrial  Las Águilas     Mercado Juárez        537.1    123.8   206.4
    Industrial  Zócalo          Parque Industrial     520.0    119.9   199.8
    Warning: buses are over capacity on 8 segments, so real waits will be longer.

    Trips with no path (left out of the averages)
    From        To      Trips/h
    El Mirador  Zócalo     25.0

    """
}

test "a fleet that can't cover the frozen buses gets no plan" {
  expected = """
    buses: the fleet is 1 bus short: it has 7, the guarantees need 4, freezing takes 3 more, and the reserve is 1
    Route   Round trip  Max headway  Min buses  Frozen at
    Trunk           60           30          2
    Feeder          30           15          2          5

    """
  expect running_today.run("--fleet 7 --reserve 1 --freeze Feeder")
    == CommandResult { exit_code: 1, stderr: expected }
  expect running_today.printed("--fleet 8 --reserve 1 --freeze Feeder")[0]
    == "Fleet of 8: 7 on routes, 1 spare."
}

test "freezing takes only the buses that a route has above its minimum" {
  run = example.run("--fleet 21 --freeze Rural")
  expect run.exit_code == 1 and run.stdout == ""
  expect run.stderr.contains(
    "1 bus short: it has 21, the guarantees need 18, freezing takes 4 more"
  )
}

test "a route that's frozen below its guarantee gets no plan, whatever the fleet" {
  (feeder, fleet) = (each(0, 1), each(3, 40))
  town = Town { ..trunk_and_feeder, buses_today: [2, feeder] }
  expected = """
    buses: --freeze would leave 1 route below the guaranteed service
    Route   Round trip  Max headway  Min buses  Frozen at
    Feeder          30           15          2          {feeder}

    """
  expect town.run("--fleet {fleet} --freeze Trunk --freeze Feeder")
    == CommandResult { exit_code: 1, stderr: expected }
  expect town.printed("--fleet 40 --freeze Trunk")[0] == "Fleet of 40: 40 on routes, 0 spare."
}

test "the largest counts that are allowed can be frozen without overflow" {
  names = List.filled_by(256, route => "R{route}")
  town = Town {
    ..trunk_and_feeder,
    routes: names.map(name => "{name},60,0,40"),
    buses_today: names.map(_ => 1 << 56),
    runs: names.map(name => "{name},A,B,20"),
  }

  run = town.run("--fleet 16 --freeze {names.join(" --freeze ")}")
  expect run.exit_code == 1 and run.stderr.contains("is 18446744073709551600 buses short")
}

test "with Rural frozen, the example town's other routes share the rest" {
  expect example.report("--fleet 36 --reserve 2 --top 3 --freeze Rural") == """
    Fleet of 36: 34 on routes, 2 spare.
    Frozen at today's buses: Rural.
    No move of a single bus would lower total travel time.

    Routes (times in minutes)
    Route       Today  Buses  Min buses  Headway  Max headway  Avg wait  Boardings/h
    Troncal         8      5          5     14.4         15.0       4.4        313.5
    Exprés          4      9          3      6.0         20.0       5.0        907.4
    Industrial      8     10          5      8.3         20.0       6.9        845.3
    Circuito        7      3          2     11.7         20.0       8.4        255.9
    Rural           7      7          3     12.6         30.0       5.6        157.2

    Riders
                                 Today    Plan
    Trips served/h              1972.0  1972.0
    Trips with no path/h          25.0    25.0
    Total travel time (hours)   1096.1  1036.5
    Average trip (minutes)        33.4    31.5
      waiting                      7.8     7.5
      on the bus                  25.6    24.1
    Transfers/h                  554.4   507.3
    Trips with no transfer (%)    73.9    76.1

    Busiest transfer stops
    Stop            Transfers/h
    Zócalo                341.1
    Mercado Juárez        166.2

    Most crowded segments
    Route       From            To                 Riders/h  Per bus  % full
    Industrial  Mercado Juárez  Zócalo                684.2     94.6   157.7
    Industrial  Las Águilas     Mercado Juárez        578.8     80.1   133.4
    Industrial  Zócalo          Parque Industrial     520.0     71.9   119.9
    Warning: buses are over capacity on 5 segments, so real waits will be longer.

    Trips with no path (left out of the averages)
    From        To      Trips/h
    El Mirador  Zócalo     25.0

    """
}

test "a frozen route gets no more buses though it's over the load limit" {
  expect example.report("--fleet 36 --reserve 2 --top 2 --max-load 110 --freeze Industrial") == """
    Fleet of 36: 34 on routes, 2 spare.
    Frozen at today's buses: Industrial.
    No move of a single bus would give a better plan.
    The load limit of 110% is exceeded on 4 segments.

    Routes (times in minutes)
    Route       Today  Buses  Min buses  Headway  Max headway  Avg wait  Boardings/h
    Troncal         8      8          5      9.0         15.0       5.6        894.0
    Exprés          4      3          3     18.0         20.0       6.0        369.5
    Industrial      8      8          5     10.4         20.0       8.3        770.9
    Circuito        7      3          2     11.7         20.0       8.0        254.7
    Rural           7     12          3      7.3         30.0       4.5        225.8

    Riders
                                 Today  No limit    Plan
    Trips served/h              1972.0    1972.0  1972.0
    Trips with no path/h          25.0      25.0    25.0
    Total travel time (hours)   1096.1    1028.1  1128.2
    Average trip (minutes)        33.4      31.3    34.3
      waiting                      7.8       7.6     8.5
      on the bus                  25.6      23.7    25.9
    Transfers/h                  554.4     511.5   542.9
    Trips with no transfer (%)    73.9      75.7    74.7
    Overload (hours)             175.5     236.8   153.4

    Busiest transfer stops
    Stop            Transfers/h
    Zócalo                314.5
    Mercado Juárez        228.3

    Most crowded segments
    Route       From            To                 Riders/h  Per bus  % full
    Industrial  Mercado Juárez  Zócalo                616.4    106.6   177.6
    Industrial  Zócalo          Parque Industrial     520.0     89.9   149.9
    Warning: buses are over capacity on 5 segments, so real waits will be longer.

    Routes over the load limit
    Route       Peak % full  Buses  Buses needed
    Troncal           111.6      8             9
    Industrial        177.6      8            13

    Trips with no path (left out of the averages)
    From        To      Trips/h
    El Mirador  Zócalo     25.0

    """
}

test "an even share among the unfrozen routes alone finds the express" {
  town = Town {
    stops: ["A", "B", "C", "Y", "Z"],
    routes: ["Local,30,11,80", "Express,30,18,80", "Rural,30,8,40", "School,30,8,40"],
    buses_today: [17, 2, 3, 3],
    runs: ["Local,A,B,8", "Local,B,C,19", "Express,B,C,8", "Rural,C,Y,20", "School,C,Z,15"],
    demand: ["A,C,185", "B,A,46", "Y,C,23", "C,Z,31"],
  }

  expect town.report("--fleet 25 --top 1 --freeze Rural --freeze School") == """
    Fleet of 25: 25 on routes, 0 spare.
    Frozen at today's buses: Rural, School.
    No move of a single bus would lower total travel time.

    Routes (times in minutes)
    Route    Today  Buses  Min buses  Headway  Max headway  Avg wait  Boardings/h
    Local       17     12          3      5.4         30.0       5.4        231.0
    Express      2      7          2      4.9         30.0       4.9        185.0
    Rural        3      3          2     16.0         30.0      16.0         23.0
    School       3      3          2     12.7         30.0      12.7         31.0

    Riders
                                Today   Plan
    Trips served/h              285.0  285.0
    Trips with no path/h          0.0    0.0
    Total travel time (hours)   132.2  119.4
    Average trip (minutes)       27.8   25.1
      waiting                     5.8   10.2
      on the bus                 22.1   14.9
    Transfers/h                   0.0  185.0
    Trips with no transfer (%)  100.0   35.1

    Busiest transfer stops
    Stop  Transfers/h
    B           185.0

    Most crowded segments
    Route  From  To  Riders/h  Per bus  % full
    Local  A     B      185.0     16.7    20.9

    Trips with no path (left out of the averages)
    None.

    """
}

// Four routes that don't meet.
const compass = Town {
  stops: ["A", "B", "C", "D", "E", "F", "G", "H"],
  routes: ["North,30,6,60", "East,30,5,60", "South,20,8,60", "West,30,4,60"],
  buses_today: [4, 3, 9, 4],
  runs: ["North,A,B,22", "East,C,D,18", "South,E,F,16", "West,G,H,13"],
  demand: ["A,B,211", "C,D,403", "E,F,37", "G,H,97"],
}

test "moves to or from a frozen route aren't counted as possible" {
  expect compass.report("--fleet 23 --reserve 1 --top 2 --tries 1 --freeze East") == """
    Fleet of 23: 22 on routes, 1 spare.
    Frozen at today's buses: East.
    The search stopped after trying 1 of the 6 possible moves. --tries sets how many.

    Routes (times in minutes)
    Route  Today  Buses  Min buses  Headway  Max headway  Avg wait  Boardings/h
    North      4     10          2      5.0         30.0       5.0        211.0
    East       3      3          2     13.7         30.0      13.7        403.0
    South      9      4          2     10.0         20.0      10.0         37.0
    West       4      5          1      6.0         30.0       6.0         97.0

    Riders
                                Today   Plan
    Trips served/h              748.0  748.0
    Trips with no path/h          0.0    0.0
    Total travel time (hours)   379.8  354.4
    Average trip (minutes)       30.5   28.4
      waiting                    12.1   10.0
      on the bus                 18.4   18.4
    Transfers/h                   0.0    0.0
    Trips with no transfer (%)  100.0  100.0

    Busiest transfer stops
    None.

    Most crowded segments
    Route  From  To  Riders/h  Per bus  % full
    East   C     D      403.0     91.8   153.0
    North  A     B      211.0     17.6    29.3
    Warning: buses are over capacity on 1 segment, so real waits will be longer.

    Trips with no path (left out of the averages)
    None.

    """
}

test "if every route is frozen, the remaining buses are spare" {
  freeze_all = "--freeze West --freeze South --freeze East --freeze North"
  expect compass.report("--fleet 24 --reserve 1 --top 2 {freeze_all}") == """
    Fleet of 24: 20 on routes, 4 spare. No use was found for 3 buses beyond the reserve.
    Frozen at today's buses: North, East, South, West.
    No move of a single bus would lower total travel time.

    Routes (times in minutes)
    Route  Today  Buses  Min buses  Headway  Max headway  Avg wait  Boardings/h
    North      4      4          2     12.5         30.0      12.5        211.0
    East       3      3          2     13.7         30.0      13.7        403.0
    South      9      9          2      4.4         20.0       4.4         37.0
    West       4      4          1      7.5         30.0       7.5         97.0

    Riders
                                Today   Plan
    Trips served/h              748.0  748.0
    Trips with no path/h          0.0    0.0
    Total travel time (hours)   379.8  379.8
    Average trip (minutes)       30.5   30.5
      waiting                    12.1   12.1
      on the bus                 18.4   18.4
    Transfers/h                   0.0    0.0
    Trips with no transfer (%)  100.0  100.0

    Busiest transfer stops
    None.

    Most crowded segments
    Route  From  To  Riders/h  Per bus  % full
    East   C     D      403.0     91.8   153.0
    North  A     B      211.0     44.0    73.3
    Warning: buses are over capacity on 1 segment, so real waits will be longer.

    Trips with no path (left out of the averages)
    None.

    """
}
