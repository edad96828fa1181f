// These tests run the real main on a simulated machine.
import server/scenarios { CommandResult, read_file, run_command, write_file }

// A trunk from A to B and a feeder from B to C, which is small enough to work out by hand. No route
// serves the island.
fn with_town(scene: fn()) {
  files = [
    ("town/stops.csv", "stop\nA\nB\nC\nIsla\n"),
    ("town/routes.csv", "route,max_headway,layover,capacity\nTrunk,30,20,40\nFeeder,15,10,20\n"),
    ("town/running_times.csv", "route,from,to,minutes\nTrunk,A,B,20\nFeeder,B,C,10\n"),
    ("town/demand.csv", "from,to,trips_per_hour\nA,B,270\nA,C,30\nIsla,A,5\n"),
  ]
  scenarios.run(main, autostart: false, files: files.map(x => (x.0, x.1.bytes)), scene)
}

// The lines that a successful run prints, with one space between columns.
fn printed(arguments: Str) -> List<Text> {
  run = run_command(arguments)
  expect run.exit_code == 0 and run.stderr == ""
  run.stdout.lines().map(line => line.words().list().join(" "))
}

// The rows of the table under a title, without its headings.
fn rows_under(title: Str, lines: [Text]) -> List<Text> {
  start = lines.find_where(line => line.starts_with(title)) else panic("the report has it")
  rest = lines[start + 2..]
  copy rest[..rest.find_where(line => line.is_empty()) else rest.size]
}

test "a fleet that's too small gets no plan" with scenarios {
  expected = """
    buses: the fleet is 1 bus short: it has 4, the guarantees need 4, and the reserve is 1
    Route   Round trip  Max headway  Min buses
    Trunk           60           30          2
    Feeder          30           15          2

    """
  with_town(() => {
    expect run_command("town --fleet 4 --reserve 1")
      == CommandResult { exit_code: 1, stderr: expected }
  })
}

test "a guarantee that's missed by a thousandth of a minute takes another bus" with scenarios {
  with_town(() => {
    write_file(
      "town/routes.csv",
      "route,max_headway,layover,capacity\nTrunk,29.999,20,40\nFeeder,15,10.001,20\n",
    )
    expect run_command("town --fleet 4").stderr == """
      buses: the fleet is 2 buses short: it has 4, the guarantees need 6, and the reserve is 0
      Route   Round trip  Max headway  Min buses
      Trunk           60       29.999          3
      Feeder      30.001           15          3

      """
  })
}

test "the largest and smallest numbers that are allowed give a plan" with scenarios {
  minutes = each("0.001", "1000000")
  fleet = each("6", "72057594037927936")
  with_town(() => {
    write_file(
      "town/routes.csv",
      "route,max_headway,layover,capacity\nTrunk,1000000,1000000,1\nFeeder,1000000,0,1\n",
    )
    write_file(
      "town/running_times.csv",
      "route,from,to,minutes\nTrunk,A,B,1000000\nFeeder,B,C,{minutes}\n",
    )
    write_file("town/demand.csv", "from,to,trips_per_hour\nA,C,1000000000\nC,B,1e-300\nIsla,A,5\n")
    lines = printed("town --fleet {fleet}")
    expect lines.has("Trips served/h 1000000000.0") and lines.has("Transfers/h 1000000000.0")
    expect rows_under("Trips with no path (", lines) == ["Isla A 5.0"]
    expect not lines.any(line => line.contains("NaN") or line.contains("inf"))
  })
}

test "a wrong command line or a file that can't be used exits with 2" with scenarios {
  with_town(() => {
    expect run_command("--help").stdout.contains("usage")
    for arguments in ["town", "town --fleet -1", "town --fleet 2.5", "town --fleet 9 --tries 0"] {
      expect run_command(arguments).exit_code == 2
    }

    expect run_command("x --fleet 9")
      == CommandResult { exit_code: 2, stderr: "buses: \"x/stops.csv\": no such file or folder\n" }

    write_file("town/stops.csv", "stop\nA\nB\nC\n")
    expect run_command("town --fleet 9") == CommandResult {
      exit_code: 2,
      stderr: "buses: demand.csv: line 4: \"Isla\" isn't in stops.csv\n",
    }

    write_file("town/stops.csv", ['Z', 0xf3, 'c'])
    expect run_command("town --fleet 9").stderr.contains("save it as CSV UTF-8")
  })
}

// Checks the whole report on a town that has these stops, and these rows in its other files.
fn expect_report(arguments: Str, stops: [Str], routes: Str, runs: Str, demand: Str, expected: Str) {
  with_town(() => {
    write_file("town/stops.csv", "stop\n{stops.join("\n")}")
    write_file("town/routes.csv", routes)
    write_file("town/running_times.csv", "route,from,to,minutes\n{runs}")
    write_file("town/demand.csv", "from,to,trips_per_hour\n{demand}")
    expect run_command(arguments) == CommandResult { stdout: expected }
  })
}

fn expect_example_report(arguments: Str, expected: Str) {
  expect_report(
    arguments,
    stops: [
      "Central Camionera", "Mercado Juárez", "Zócalo", "Hospital Civil", "Universidad",
      "Las Águilas", "Los Pinos", "Parque Industrial", "San Isidro", "El Mirador",
    ],
    routes: """
      route,max_headway,layover,capacity,buses_today
      Troncal,15,8,80,8
      Exprés,20,8,80,4
      Industrial,20,6,60,8
      Circuito,20,5,40,7
      Rural,30,10,30,7
      """,
    runs: """
      Troncal,Central Camionera,Mercado Juárez,9
      Troncal,Mercado Juárez,Zócalo,6
      Troncal,Zócalo,Hospital Civil,7
      Troncal,Hospital Civil,Universidad,10
      Exprés,Central Camionera,Zócalo,11
      Exprés,Zócalo,Universidad,12
      Industrial,Las Águilas,Mercado Juárez,14
      Industrial,Mercado Juárez,Zócalo,6
      Industrial,Zócalo,Parque Industrial,18.5
      Circuito,Zócalo,Hospital Civil,7
      Circuito,Hospital Civil,Los Pinos,8
      Circuito,Los Pinos,Mercado Juárez,9
      Circuito,Mercado Juárez,Zócalo,6
      Rural,San Isidro,Las Águilas,25
      Rural,Las Águilas,Mercado Juárez,14
      """,
    demand: """
      Central Camionera,Universidad,320
      Central Camionera,Zócalo,260
      Central Camionera,Parque Industrial,140
      Mercado Juárez,Hospital Civil,110
      Las Águilas,Parque Industrial,380
      Las Águilas,Zócalo,210
      Las Águilas,Universidad,120
      Los Pinos,Zócalo,90
      Los Pinos,Universidad,45
      San Isidro,Mercado Juárez,12
      Zócalo,Universidad,180
      Universidad,Central Camionera,70
      Hospital Civil,Las Águilas,35
      El Mirador,Zócalo,25
      """,
    expected: expected,
  )
}

// The trunk and the feeder each need 2 buses, and have these today.
fn with_buses_today(trunk: Int, feeder: Int, scene: fn()) {
  with_town(() => {
    write_file(
      "town/routes.csv",
      "route,max_headway,layover,capacity,buses_today\n"
        + "Trunk,30,20,40,{trunk}\nFeeder,15,10,20,{feeder}\n",
    )
    scene()
  })
}

test "a frozen route is named, keeps its buses, and still shows its own minimum" with scenarios {
  with_buses_today(3, 5, () => {
    lines = printed("town --fleet 9 --freeze feeder")
    expect lines[1] == "Frozen at today's buses: Feeder."
    expect rows_under("Routes", lines)
      == ["Trunk 3 4 2 15.0 30.0 15.0 300.0", "Feeder 5 5 2 6.0 15.0 6.0 30.0"]
    expect printed("town --freeze FEEDER --fleet 9 --freeze Feeder") == lines
  })
}

test "--freeze needs buses_today" with scenarios {
  with_town(() => {
    run = run_command("town --fleet 9 --freeze Trunk")
    expect run.exit_code == 2 and run.stdout == "" and run.stderr.contains("buses_today")
  })
}

test "--freeze refuses a name that's no route, even beside one that is" with scenarios {
  with_buses_today(3, 5, () => {
    for rest in ["Isla", "Trunk --freeze Trun", "Trunk,Feeder", ""] {
      run = run_command("town --fleet 9 --freeze {rest}")
      expect run.exit_code == 2 and run.stdout == "" and run.stderr.contains("--freeze")
    }
  })
}

test "a frozen route's name can't send codes to the terminal" with scenarios {
  with_town(() => {
    write_file(
      "town/routes.csv",
      "route,max_headway,layover,capacity,buses_today\nÁ\u{1b}c,30,20,40,3\n",
    )
    write_file("town/running_times.csv", "route,from,to,minutes\nÁ\u{1b}c,A,B,20\n")
    expect printed("town --fleet 4 --freeze á\u{1b}C")[1] == "Frozen at today's buses: Á\u{fffd}c."

    run = run_command("town --fleet 4 --freeze a\u{1b}c")
    expect run.exit_code == 2 and not run.stderr.contains("\u{1b}")
  })
}

test "a fleet that can't cover the frozen buses gets no plan" with scenarios {
  expected = """
    buses: the fleet is 1 bus short: it has 7, the guarantees need 4, freezing takes 3 more, and the reserve is 1
    Route   Round trip  Max headway  Min buses  Frozen at
    Trunk           60           30          2
    Feeder          30           15          2          5

    """
  with_buses_today(3, 5, () => {
    expect run_command("town --fleet 7 --reserve 1 --freeze Feeder")
      == CommandResult { exit_code: 1, stderr: expected }
    expect printed("town --fleet 8 --reserve 1 --freeze Feeder")[0]
      == "Fleet of 8: 7 on routes, 1 spare."
  })
}

test "a route that's frozen below its guarantee gets no plan, whatever the fleet" with scenarios {
  (feeder, fleet) = (each(0, 1), each(3, 40))
  expected = """
    buses: --freeze would leave 1 route below the guaranteed service
    Route   Round trip  Max headway  Min buses  Frozen at
    Feeder          30           15          2          {feeder}

    """
  with_buses_today(2, feeder, () => {
    expect run_command("town --fleet {fleet} --freeze Trunk --freeze Feeder")
      == CommandResult { exit_code: 1, stderr: expected }
    expect printed("town --fleet 40 --freeze Trunk")[0] == "Fleet of 40: 40 on routes, 0 spare."
  })
}

test "the largest counts that are allowed can be frozen without overflow" with scenarios {
  names = List.filled_by(256, route => "R{route}")
  routes = names.map(name => "{name},60,0,40,{1 << 56}\n").join("")
  runs = names.map(name => "{name},A,B,20\n").join("")
  with_town(() => {
    write_file("town/routes.csv", "route,max_headway,layover,capacity,buses_today\n{routes}")
    write_file("town/running_times.csv", "route,from,to,minutes\n{runs}")
    run = run_command("town --fleet 16 --freeze {names.join(" --freeze ")}")
    expect run.exit_code == 1 and run.stderr.contains("is 18446744073709551600 buses short")
  })
}

test "with Rural frozen, the example town's other routes share the rest" with scenarios {
  expect_example_report("town --fleet 36 --reserve 2 --top 3 --freeze Rural", expected: """
    Fleet of 36: 34 on routes, 2 spare.
    Frozen at today's buses: Rural.
    No move of a single bus would lower total travel time.

    Routes (times in minutes)
    Route       Today  Buses  Min buses  Headway  Max headway  Avg wait  Boardings/h
    Troncal         8      5          5     14.4         15.0       4.4        313.5
    Exprés          4      9          3      6.0         20.0       5.0        907.4
    Industrial      8     10          5      8.3         20.0       6.9        845.3
    Circuito        7      3          2     11.7         20.0       8.4        255.9
    Rural           7      7          3     12.6         30.0       5.6        157.2

    Riders
                                 Today    Plan
    Trips served/h              1972.0  1972.0
    Trips with no path/h          25.0    25.0
    Total travel time (hours)   1096.1  1036.5
    Average trip (minutes)        33.4    31.5
      waiting                      7.8     7.5
      on the bus                  25.6    24.1
    Transfers/h                  554.4   507.3
    Trips with no transfer (%)    73.9    76.1

    Busiest transfer stops
    Stop            Transfers/h
    Zócalo                341.1
    Mercado Juárez        166.2

    Most crowded segments
    Route       From            To                 Riders/h  Per bus  % full
    Industrial  Mercado Juárez  Zócalo                684.2     94.6   157.7
    Industrial  Las Águilas     Mercado Juárez        578.8     80.1   133.4
    Industrial  Zócalo          Parque Industrial     520.0     71.9   119.9
    Warning: buses are over capacity on 5 segments, so real waits will be longer.

    Trips with no path (left out of the averages)
    From        To      Trips/h
    El Mirador  Zócalo     25.0

    """)
}

test "frozen routes are named once each, as routes.csv has them" with scenarios {
  expect_example_report(
    "town --fleet 31 --reserve 2 --top 3 --freeze rural --freeze ' Circuito ' --freeze RURAL",
    expected: """
      Fleet of 31: 29 on routes, 2 spare.
      Frozen at today's buses: Circuito, Rural.
      No move of a single bus would lower total travel time.

      Routes (times in minutes)
      Route       Today  Buses  Min buses  Headway  Max headway  Avg wait  Boardings/h
      Troncal         8      5          5     14.4         15.0       6.4        632.1
      Exprés          4      4          3     13.5         20.0       7.0        579.2
      Industrial      8      6          5     13.8         20.0      11.3        753.6
      Circuito        7      7          2      5.0         20.0       3.8        391.6
      Rural           7      7          3     12.6         30.0       6.9        203.2

      Riders
                                   Today    Plan
      Trips served/h              1972.0  1972.0
      Trips with no path/h          25.0    25.0
      Total travel time (hours)   1096.1  1152.8
      Average trip (minutes)        33.4    35.1
        waiting                      7.8     9.9
        on the bus                  25.6    25.2
      Transfers/h                  554.4   587.8
      Trips with no transfer (%)    73.9    72.7

      Busiest transfer stops
      Stop            Transfers/h
      Zócalo                379.9
      Mercado Juárez        207.9

      Most crowded segments
      Route       From            To                 Riders/h  Per bus  % full
      Industrial  Mercado Juárez  Zócalo                597.0    137.6   229.4
      Industrial  Las Águilas     Mercado Juárez        537.1    123.8   206.4
      Industrial  Zócalo          Parque Industrial     520.0    119.9   199.8
      Warning: buses are over capacity on 8 segments, so real waits will be longer.

      Trips with no path (left out of the averages)
      From        To      Trips/h
      El Mirador  Zócalo     25.0

      """,
  )
}

test "a frozen route gets no more buses though it's over the load limit" with scenarios {
  expect_example_report(
    "town --fleet 36 --reserve 2 --top 2 --max-load 110 --freeze Industrial",
    expected: """
      Fleet of 36: 34 on routes, 2 spare.
      Frozen at today's buses: Industrial.
      No move of a single bus would give a better plan.
      The load limit of 110% is exceeded on 4 segments.

      Routes (times in minutes)
      Route       Today  Buses  Min buses  Headway  Max headway  Avg wait  Boardings/h
      Troncal         8      8          5      9.0         15.0       5.6        894.0
      Exprés          4      3          3     18.0         20.0       6.0        369.5
      Industrial      8      8          5     10.4         20.0       8.3        770.9
      Circuito        7      3          2     11.7         20.0       8.0        254.7
      Rural           7     12          3      7.3         30.0       4.5        225.8

      Riders
                                   Today  No limit    Plan
      Trips served/h              1972.0    1972.0  1972.0
      Trips with no path/h          25.0      25.0    25.0
      Total travel time (hours)   1096.1    1028.1  1128.2
      Average trip (minutes)        33.4      31.3    34.3
        waiting                      7.8       7.6     8.5
        on the bus                  25.6      23.7    25.9
      Transfers/h                  554.4     511.5   542.9
      Trips with no transfer (%)    73.9      75.7    74.7
      Overload (hours)             175.5     236.8   153.4

      Busiest transfer stops
      Stop            Transfers/h
      Zócalo                314.5
      Mercado Juárez        228.3

      Most crowded segments
      Route       From            To                 Riders/h  Per bus  % full
      Industrial  Mercado Juárez  Zócalo                616.4    106.6   177.6
      Industrial  Zócalo          Parque Industrial     520.0     89.9   149.9
      Warning: buses are over capacity on 5 segments, so real waits will be longer.

      Routes over the load limit
      Route       Peak % full  Buses  Buses needed
      Troncal           111.6      8             9
      Industrial        177.6      8            13

      Trips with no path (left out of the averages)
      From        To      Trips/h
      El Mirador  Zócalo     25.0

      """,
  )
}

test "an even share among the unfrozen routes alone finds the express" with scenarios {
  expect_report(
    "town --fleet 25 --top 1 --freeze Rural --freeze School",
    stops: ["A", "B", "C", "Y", "Z"],
    routes: """
      route,max_headway,layover,capacity,buses_today
      Local,30,11,80,17
      Express,30,18,80,2
      Rural,30,8,40,3
      School,30,8,40,3
      """,
    runs: "Local,A,B,8\nLocal,B,C,19\nExpress,B,C,8\nRural,C,Y,20\nSchool,C,Z,15\n",
    demand: "A,C,185\nB,A,46\nY,C,23\nC,Z,31\n",
    expected: """
      Fleet of 25: 25 on routes, 0 spare.
      Frozen at today's buses: Rural, School.
      No move of a single bus would lower total travel time.

      Routes (times in minutes)
      Route    Today  Buses  Min buses  Headway  Max headway  Avg wait  Boardings/h
      Local       17     12          3      5.4         30.0       5.4        231.0
      Express      2      7          2      4.9         30.0       4.9        185.0
      Rural        3      3          2     16.0         30.0      16.0         23.0
      School       3      3          2     12.7         30.0      12.7         31.0

      Riders
                                  Today   Plan
      Trips served/h              285.0  285.0
      Trips with no path/h          0.0    0.0
      Total travel time (hours)   132.2  119.4
      Average trip (minutes)       27.8   25.1
        waiting                     5.8   10.2
        on the bus                 22.1   14.9
      Transfers/h                   0.0  185.0
      Trips with no transfer (%)  100.0   35.1

      Busiest transfer stops
      Stop  Transfers/h
      B           185.0

      Most crowded segments
      Route  From  To  Riders/h  Per bus  % full
      Local  A     B      185.0     16.7    20.9

      Trips with no path (left out of the averages)
      None.

      """,
  )
}

// Four routes that don't meet.
fn expect_compass_report(arguments: Str, expected: Str) {
  expect_report(
    arguments,
    stops: ["A", "B", "C", "D", "E", "F", "G", "H"],
    routes: """
      route,max_headway,layover,capacity,buses_today
      North,30,6,60,4
      East,30,5,60,3
      South,20,8,60,9
      West,30,4,60,4
      """,
    runs: "North,A,B,22\nEast,C,D,18\nSouth,E,F,16\nWest,G,H,13\n",
    demand: "A,B,211\nC,D,403\nE,F,37\nG,H,97\n",
    expected: expected,
  )
}

test "moves to or from a frozen route aren't counted as possible" with scenarios {
  expect_compass_report(
    "town --fleet 23 --reserve 1 --top 2 --tries 1 --freeze East",
    expected: """
      Fleet of 23: 22 on routes, 1 spare.
      Frozen at today's buses: East.
      The search stopped after trying 1 of the 6 possible moves. --tries sets how many.

      Routes (times in minutes)
      Route  Today  Buses  Min buses  Headway  Max headway  Avg wait  Boardings/h
      North      4     10          2      5.0         30.0       5.0        211.0
      East       3      3          2     13.7         30.0      13.7        403.0
      South      9      4          2     10.0         20.0      10.0         37.0
      West       4      5          1      6.0         30.0       6.0         97.0

      Riders
                                  Today   Plan
      Trips served/h              748.0  748.0
      Trips with no path/h          0.0    0.0
      Total travel time (hours)   379.8  354.4
      Average trip (minutes)       30.5   28.4
        waiting                    12.1   10.0
        on the bus                 18.4   18.4
      Transfers/h                   0.0    0.0
      Trips with no transfer (%)  100.0  100.0

      Busiest transfer stops
      None.

      Most crowded segments
      Route  From  To  Riders/h  Per bus  % full
      East   C     D      403.0     91.8   153.0
      North  A     B      211.0     17.6    29.3
      Warning: buses are over capacity on 1 segment, so real waits will be longer.

      Trips with no path (left out of the averages)
      None.

      """,
  )
}

test "if every route is frozen, the remaining buses are spare" with scenarios {
  expect_compass_report(
    "town --fleet 24 --reserve 1 --top 2 --freeze West --freeze South --freeze East --freeze North",
    expected: """
      Fleet of 24: 20 on routes, 4 spare. No use was found for 3 buses beyond the reserve.
      Frozen at today's buses: North, East, South, West.
      No move of a single bus would lower total travel time.

      Routes (times in minutes)
      Route  Today  Buses  Min buses  Headway  Max headway  Avg wait  Boardings/h
      North      4      4          2     12.5         30.0      12.5        211.0
      East       3      3          2     13.7         30.0      13.7        403.0
      South      9      9          2      4.4         20.0       4.4         37.0
      West       4      4          1      7.5         30.0       7.5         97.0

      Riders
                                  Today   Plan
      Trips served/h              748.0  748.0
      Trips with no path/h          0.0    0.0
      Total travel time (hours)   379.8  379.8
      Average trip (minutes)       30.5   30.5
        waiting                    12.1   12.1
        on the bus                 18.4   18.4
      Transfers/h                   0.0    0.0
      Trips with no transfer (%)  100.0  100.0

      Busiest transfer stops
      None.

      Most crowded segments
      Route  From  To  Riders/h  Per bus  % full
      East   C     D      403.0     91.8   153.0
      North  A     B      211.0     44.0    73.3
      Warning: buses are over capacity on 1 segment, so real waits will be longer.

      Trips with no path (left out of the averages)
      None.

      """,
  )
}

test "accents count in the name of a route to freeze" with scenarios {
  with_town(() => {
    write_file(
      "town/routes.csv",
      "route,max_headway,layover,capacity,buses_today\nExprés,20,8,80,4\n",
    )
    write_file("town/running_times.csv", "route,from,to,minutes\nExprés,A,B,23\n")
    run = run_command("town --fleet 36 --freeze Expres")
    expect run.exit_code == 2 and run.stdout == "" and run.stderr.contains("--freeze")
    expect printed("town --fleet 36 --freeze EXPRE\u{301}S")[1]
      == "Frozen at today's buses: Exprés."
  })
}

test "with one try, the spares still go to the bus that relieves the van" with scenarios {
  expect_report(
    "town --fleet 12 --reserve 1 --max-load 100 --tries 1",
    stops: ["A", "B"],
    routes: """
      route,max_headway,layover,capacity,buses_today
      Bus,30,0,80,6
      Van,60,0,15,1
      """,
    runs: "Bus,A,B,30\nVan,A,B,20\n",
    demand: "A,B,300\n",
    expected: """
      Fleet of 12: 11 on routes, 1 spare.
      No move of a single bus would give a better plan.
      The load limit of 100% is exceeded on 1 segment.

      Routes (times in minutes)
      Route  Today  Buses  Min buses  Headway  Max headway  Avg wait  Boardings/h
      Bus        6     10          2      6.0         30.0       5.2        260.9
      Van        1      1          1     40.0         60.0       5.2         39.1

      Riders
                                  Today  No limit   Plan
      Trips served/h              300.0     300.0  300.0
      Trips with no path/h          0.0       0.0    0.0
      Total travel time (hours)   180.0     122.2  169.6
      Average trip (minutes)       36.0      24.4   33.9
        waiting                     8.0       4.4    5.2
        on the bus                 28.0      20.0   28.7
      Transfers/h                   0.0       0.0    0.0
      Trips with no transfer (%)  100.0     100.0  100.0
      Overload (hours)             33.3      48.1    9.6

      Busiest transfer stops
      None.

      Most crowded segments
      Route  From  To  Riders/h  Per bus  % full
      Van    A     B       39.1     26.1   173.9
      Bus    A     B      260.9     26.1    32.6
      Warning: buses are over capacity on 1 segment, so real waits will be longer.

      Routes over the load limit
      Route  Peak % full  Buses  Buses needed
      Van          173.9      1             2

      Trips with no path (left out of the averages)
      None.

      """,
  )
}

test "moves from the spares don't use up --tries, and aren't counted" with scenarios {
  expect_report(
    "town --fleet 14 --max-load 100 --tries 2 --freeze Trunk --freeze Direct --top 1",
    stops: ["A", "B", "C", "D"],
    routes: """
      route,max_headway,layover,capacity,buses_today
      North,30,0,60,1
      South,30,0,60,1
      Trunk,30,0,60,3
      Direct,30,0,60,4
      Local,30,0,60,2
      """,
    runs: "North,A,B,10\nSouth,A,B,10\nTrunk,B,C,15\nDirect,A,C,30\nLocal,D,B,10\n",
    demand: "A,C,400\nB,C,100\nD,B,20\n",
    expected: """
      Fleet of 14: 14 on routes, 0 spare.
      Frozen at today's buses: Trunk, Direct.
      No move of a single bus would give a better plan.
      The load limit of 100% is kept.

      Routes (times in minutes)
      Route   Today  Buses  Min buses  Headway  Max headway  Avg wait  Boardings/h
      North       1      1          1     20.0         30.0       6.0        120.0
      South       1      1          1     20.0         30.0       6.0        120.0
      Trunk       3      3          1     10.0         30.0      10.0        340.0
      Direct      4      4          2     15.0         30.0       6.0        160.0
      Local       2      5          1      4.0         30.0       4.0         20.0

      Riders
                                  Today  No limit   Plan
      Trips served/h              520.0     520.0  520.0
      Trips with no path/h          0.0       0.0    0.0
      Total travel time (hours)   308.3     295.7  306.3
      Average trip (minutes)       35.6      34.1   35.3
        waiting                    11.5      10.8   11.3
        on the bus                 24.0      23.3   24.0
      Transfers/h                 240.0     315.8  240.0
      Trips with no transfer (%)   53.8      39.3   53.8
      Overload (hours)              0.0      16.1    0.0

      Busiest transfer stops
      Stop  Transfers/h
      B           240.0

      Most crowded segments
      Route  From  To  Riders/h  Per bus  % full
      Trunk  B     C      340.0     56.7    94.4

      Routes over the load limit
      None.

      Trips with no path (left out of the averages)
      None.

      """,
  )
}

// Adds rows to one of the town's files.
fn add_rows(sheet: Str, rows: Str) {
  path = "town/{sheet}.csv"
  had = read_file(path) else panic("the town has it")
  write_file(path, had + rows)
}

// Adds routes that each bring a few riders to B, from a stop of their own.
fn add_locals(count: Int, trips: Int) {
  for at in 1..=count {
    add_rows("stops", "S{at}\n")
    add_rows("routes", "L{at},30,0,60,2\n")
    add_rows("running_times", "L{at},S{at},B,10\n")
    add_rows("demand", "S{at},B,{trips}\n")
  }
}

// Another van looks like the best cure for the full vans, but it only draws more riders to them.
// A spare would save the most time on a local, but it only relieves the vans on Bus.
test "spares are used though over a hundred moves to vans look more promising" with scenarios {
  with_town(() => {
    write_file(
      "town/routes.csv",
      "route,max_headway,layover,capacity,buses_today\nBus,30,0,100,50\n",
    )
    write_file("town/running_times.csv", "route,from,to,minutes\nBus,A,B,30\n")
    write_file("town/demand.csv", "from,to,trips_per_hour\nA,B,1500\n")
    for at in 1..=10 {
      add_rows("routes", "Van{at},60,0,15,1\n")
      add_rows("running_times", "Van{at},A,B,30\n")
    }

    add_locals(10, trips: 20)
    lines = printed("town --fleet 95 --max-load 100 --tries {each(100, 1, 150)}")
    expect lines[0] == "Fleet of 95: 95 on routes, 0 spare."
    overload = lines.first_where(line => line.starts_with("Overload")) else panic("it has a limit")
    expect overload.words().last()?.to_float() is some(hours) and hours <= 33.3
  })
}

// Another bus on a feeder would save the most time, but it would overload the trunk.
test "spares are used though the most promising moves would break the limit" with scenarios {
  with_town(() => {
    write_file(
      "town/routes.csv",
      "route,max_headway,layover,capacity,buses_today\nTrunk,30,0,60,3\nDirect,30,0,60,4\n",
    )
    write_file("town/running_times.csv", "route,from,to,minutes\nTrunk,B,C,15\nDirect,A,C,30\n")
    write_file("town/demand.csv", "from,to,trips_per_hour\nA,C,400\nB,C,50\n")
    for at in 1..=4 {
      add_rows("routes", "F{at},40,0,60,1\n")
      add_rows("running_times", "F{at},A,B,10\n")
    }

    add_locals(26, trips: 5)
    lines = printed("town --fleet 93 --max-load 100 --freeze Trunk --freeze Direct")
    expect lines[0] == "Fleet of 93: 93 on routes, 0 spare."
    expect lines[3] == "The load limit of 100% is kept."
    expect lines.any(line => line.starts_with("Total travel time") and line.ends_with(" 306.4"))
  })
}

test "a route that nobody boards gets no more than today's buses" with scenarios {
  expect_report(
    "town --fleet 25 --max-load 100 --freeze Trunk --top 1",
    stops: ["A", "B", "C", "D", "E"],
    routes: """
      route,max_headway,layover,capacity,buses_today
      Slow,30,0,40,6
      Trunk,30,10,40,5
      Fast,30,0,80,4
      """,
    runs: """
      Slow,A,C,15
      Slow,C,D,30
      Slow,D,B,5
      Trunk,D,A,20
      Trunk,A,E,20
      Trunk,E,C,10
      Fast,C,D,15
      Fast,D,A,20
      Fast,A,B,5
      """,
    demand: "C,D,170\nD,E,170\n",
    expected: """
      Fleet of 25: 17 on routes, 8 spare. No use was found for 8 buses beyond the reserve.
      Frozen at today's buses: Trunk.
      No move of a single bus would give a better plan.
      The load limit of 100% is kept.

      Routes (times in minutes)
      Route  Today  Buses  Min buses  Headway  Max headway  Avg wait  Boardings/h
      Slow       6      6          4     16.7         30.0         -          0.0
      Trunk      5      5          4     22.0         30.0      16.8        170.0
      Fast       4      6          3     13.3         30.0      11.4        275.8

      Riders
                                  Today  No limit   Plan
      Trips served/h              340.0     340.0  340.0
      Trips with no path/h          0.0       0.0    0.0
      Total travel time (hours)   244.8     197.7  229.5
      Average trip (minutes)       43.2      34.9   40.5
        waiting                    15.5      13.5   17.7
        on the bus                 27.7      21.4   22.8
      Transfers/h                  89.0     138.5  105.8
      Trips with no transfer (%)   73.8      59.3   68.9
      Overload (hours)              0.0       6.2    0.0

      Busiest transfer stops
      Stop  Transfers/h
      C           105.8

      Most crowded segments
      Route  From  To  Riders/h  Per bus  % full
      Trunk  C     E      105.8     38.8    97.0

      Routes over the load limit
      None.

      Trips with no path (left out of the averages)
      None.

      """,
  )
}

test "a route that nobody boards gets its minimum, if that's more than today's buses"
    with scenarios {
  expect_report(
    "town --fleet 41 --reserve 1 --max-load 100 --freeze Trunk --top 1",
    stops: ["A", "B", "C", "D", "E"],
    routes: """
      route,max_headway,layover,capacity,buses_today
      Slow,30,0,40,2
      Trunk,30,10,40,5
      Fast,30,0,80,4
      """,
    runs: """
      Slow,A,C,15
      Slow,C,D,30
      Slow,D,B,5
      Trunk,D,A,20
      Trunk,A,E,20
      Trunk,E,C,10
      Fast,C,D,15
      Fast,D,A,20
      Fast,A,B,5
      """,
    demand: "C,D,170\nD,E,170\n",
    expected: """
      Fleet of 41: 15 on routes, 26 spare. No use was found for 25 buses beyond the reserve.
      Frozen at today's buses: Trunk.
      No move of a single bus would give a better plan.
      The load limit of 100% is kept.

      Routes (times in minutes)
      Route  Today  Buses  Min buses  Headway  Max headway  Avg wait  Boardings/h
      Slow       2      4          4     25.0         30.0         -          0.0
      Trunk      5      5          4     22.0         30.0      16.8        170.0
      Fast       4      6          3     13.3         30.0      11.4        275.8

      Riders
                                  Today  No limit   Plan
      Trips served/h              340.0     340.0  340.0
      Trips with no path/h          0.0       0.0    0.0
      Total travel time (hours)   248.5     187.4  229.5
      Average trip (minutes)       43.9      33.1   40.5
        waiting                    18.1      12.3   17.7
        on the bus                 25.7      20.8   22.8
      Transfers/h                  89.0     152.2  105.8
      Trips with no transfer (%)   73.8      55.2   68.9
      Overload (hours)              0.3      10.0    0.0

      Busiest transfer stops
      Stop  Transfers/h
      C           105.8

      Most crowded segments
      Route  From  To  Riders/h  Per bus  % full
      Trunk  C     E      105.8     38.8    97.0

      Routes over the load limit
      None.

      Trips with no path (left out of the averages)
      None.

      """,
  )
}

test "a bus is parked if that keeps the load limit" with scenarios {
  expect_report(
    "town --fleet 10 --max-load 100 --freeze Trunk --freeze Direct --top 1",
    stops: ["A", "B", "C"],
    routes: """
      route,max_headway,layover,capacity,buses_today
      Feeder,30,0,60,3
      Trunk,30,0,60,3
      Direct,30,0,60,4
      """,
    runs: "Feeder,A,B,10\nTrunk,B,C,15\nDirect,A,C,30\n",
    demand: "A,C,400\nB,C,100\n",
    expected: """
      Fleet of 10: 9 on routes, 1 spare. No use was found for 1 bus beyond the reserve.
      Frozen at today's buses: Trunk, Direct.
      No move of a single bus would give a better plan.
      The load limit of 100% is kept.

      Routes (times in minutes)
      Route   Today  Buses  Min buses  Headway  Max headway  Avg wait  Boardings/h
      Feeder      3      2          1     10.0         30.0       6.0        240.0
      Trunk       3      3          1     10.0         30.0      10.0        340.0
      Direct      4      4          2     15.0         30.0       6.0        160.0

      Riders
                                  Today  No limit   Plan
      Trips served/h              500.0     500.0  500.0
      Trips with no path/h          0.0       0.0    0.0
      Total travel time (hours)   295.5     295.5  301.7
      Average trip (minutes)       35.5      35.5   36.2
        waiting                    11.2      11.2   11.6
        on the bus                 24.2      24.2   24.6
      Transfers/h                 276.9     276.9  240.0
      Trips with no transfer (%)   44.6      44.6   52.0
      Overload (hours)              4.4       4.4    0.0

      Busiest transfer stops
      Stop  Transfers/h
      B           240.0

      Most crowded segments
      Route  From  To  Riders/h  Per bus  % full
      Trunk  B     C      340.0     56.7    94.4

      Routes over the load limit
      None.

      Trips with no path (left out of the averages)
      None.

      """,
  )
}

test "with one try, buses are parked to lower the overload, down to the guarantee" with scenarios {
  expect_report(
    "town --fleet 13 --reserve 1 --max-load 100 --tries 1 --freeze Trunk --freeze Direct --top 1",
    stops: ["A", "B", "C"],
    routes: """
      route,max_headway,layover,capacity,buses_today
      Feeder,12,0,60,5
      Trunk,30,0,60,3
      Direct,30,0,60,4
      """,
    runs: "Feeder,A,B,10\nTrunk,B,C,15\nDirect,A,C,30\n",
    demand: "A,C,400\nB,C,200\n",
    expected: """
      Fleet of 13: 9 on routes, 4 spare. No use was found for 3 buses beyond the reserve.
      Frozen at today's buses: Trunk, Direct.
      No move of a single bus would give a better plan.
      The load limit of 100% is exceeded on 1 segment.

      Routes (times in minutes)
      Route   Today  Buses  Min buses  Headway  Max headway  Avg wait  Boardings/h
      Feeder      5      2          2     10.0         12.0       6.0        240.0
      Trunk       3      3          1     10.0         30.0      10.0        440.0
      Direct      4      4          2     15.0         30.0       6.0        160.0

      Riders
                                  Today  No limit   Plan
      Trips served/h              600.0     600.0  600.0
      Trips with no path/h          0.0       0.0    0.0
      Total travel time (hours)   330.7     330.7  343.3
      Average trip (minutes)       33.1      33.1   34.3
        waiting                    10.7      10.7   11.3
        on the bus                 22.4      22.4   23.0
      Transfers/h                 315.8     315.8  240.0
      Trips with no transfer (%)   47.4      47.4   60.0
      Overload (hours)             55.8      55.8   24.4

      Busiest transfer stops
      Stop  Transfers/h
      B           240.0

      Most crowded segments
      Route  From  To  Riders/h  Per bus  % full
      Trunk  B     C      440.0     73.3   122.2
      Warning: buses are over capacity on 1 segment, so real waits will be longer.

      Routes over the load limit
      Route  Peak % full  Buses  Buses needed
      Trunk        122.2      3             4

      Trips with no path (left out of the averages)
      None.

      """,
  )
}
