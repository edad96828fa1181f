// These tests run the real main on a simulated machine.
import server/scenarios { CommandResult, read_file, run_command, write_file }

// A trunk from A to B and a feeder from B to C, which is small enough to work out by hand. No route
// serves the island.
fn with_town(scene: fn()) {
  files = [
    ("town/stops.csv", "stop\nA\nB\nC\nIsla\n"),
    ("town/routes.csv", "route,max_headway,layover,capacity\nTrunk,30,20,40\nFeeder,15,10,20\n"),
    ("town/running_times.csv", "route,from,to,minutes\nTrunk,A,B,20\nFeeder,B,C,10\n"),
    ("town/demand.csv", "from,to,trips_per_hour\nA,B,270\nA,C,30\nIsla,A,5\n"),
  ]
  scenarios.run(main, autostart: false, files: files.map(x => (x.0, x.1.bytes)), scene)
}

// The lines that a successful run prints, with one space between columns.
fn printed(arguments: Str) -> List<Text> {
  run = run_command(arguments)
  expect run.exit_code == 0 and run.stderr == ""
  run.stdout.lines().map(line => line.words().list().join(" "))
}

// The rows of the table under a title, without its headings.
fn rows_under(title: Str, lines: [Text]) -> List<Text> {
  start = lines.find_where(line => line.starts_with(title)) else panic("the report has it")
  rest = lines[start + 2..]
  copy rest[..rest.find_where(line => line.is_empty()) else rest.size]
}

test "a fleet that's too small gets no plan" with scenarios {
  expected = """
    buses: the fleet is 1 bus short: it has 4, the guarantees need 4, and the reserve is 1
    Route   Round trip  Max headway  Min buses
    Trunk           60           30          2
    Feeder          30           15          2

    """
  with_town(() => {
    expect run_command("town --fleet 4 --reserve 1")
      == CommandResult { exit_code: 1, stderr: expected }
  })
}

test "a guarantee that's missed by a thousandth of a minute takes another bus" with scenarios {
  with_town(() => {
    write_file(
      "town/routes.csv",
      "route,max_headway,layover,capacity\nTrunk,29.999,20,40\nFeeder,15,10.001,20\n",
    )
    expect run_command("town --fleet 4").stderr == """
      buses: the fleet is 2 buses short: it has 4, the guarantees need 6, and the reserve is 0
      Route   Round trip  Max headway  Min buses
      Trunk           60       29.999          3
      Feeder      30.001           15          3

      """
  })
}

test "the largest and smallest numbers that are allowed give a plan" with scenarios {
  minutes = each("0.001", "1000000")
  fleet = each("6", "72057594037927936")
  with_town(() => {
    write_file(
      "town/routes.csv",
      "route,max_headway,layover,capacity\nTrunk,1000000,1000000,1\nFeeder,1000000,0,1\n",
    )
    write_file(
      "town/running_times.csv",
      "route,from,to,minutes\nTrunk,A,B,1000000\nFeeder,B,C,{minutes}\n",
    )
    write_file("town/demand.csv", "from,to,trips_per_hour\nA,C,1000000000\nC,B,1e-300\nIsla,A,5\n")
    lines = printed("town --fleet {fleet}")
    expect lines.has("Trips served/h 1000000000.0") and lines.has("Transfers/h 1000000000.0")
    expect rows_under("Trips with no path (", lines) == ["Isla A 5.0"]
    expect not lines.any(line => line.contains("NaN") or line.contains("inf"))
  })
}

test "a wrong command line or a file that can't be used exits with 2" with scenarios {
  with_town(() => {
    expect run_command("--help").stdout.contains("usage")
    for arguments in ["town", "town --fleet -1", "town --fleet 2.5", "town --fleet 9 --tries 0"] {
      expect run_command(arguments).exit_code == 2
    }

    expect run_command("x --fleet 9")
      == CommandResult { exit_code: 2, stderr: "buses: \"x/stops.csv\": no such file or folder\n" }

    write_file("town/stops.csv", "stop\nA\nB\nC\n")
    expect run_command("town --fleet 9") == CommandResult {
      exit_code: 2,
      stderr: "buses: demand.csv: line 4: \"Isla\" isn't in stops.csv\n",
    }

    write_file("town/stops.csv", ['Z', 0xf3, 'c'])
    expect run_command("town --fleet 9").stderr.contains("save it as CSV UTF-8")
  })
}

// Checks the whole report on a town that has these stops, and these rows in its other files.
fn expect_report(arguments: Str, stops: [Str], routes: Str, runs: Str, demand: Str, expected: Str) {
  with_town(() => {
    write_file("town/stops.csv", "stop\n{stops.join("\n")}")
    write_file("town/routes.csv", routes)
    write_file("town/running_times.csv", "route,from,to,minutes\n{runs}")
    write_file("town/demand.csv", "from,to,trips_per_hour\n{demand}")
    expect run_command(arguments) == CommandResult { stdout: expected }
  })
}

test "with one try, the spares still go to the bus that relieves the van" with scenarios {
  expect_report(
    "town --fleet 12 --reserve 1 --max-load 100 --tries 1",
    stops: ["A", "B"],
    routes: """
      route,max_headway,layover,capacity,buses_today
      Bus,30,0,80,6
      Van,60,0,15,1
      """,
    runs: "Bus,A,B,30\nVan,A,B,20\n",
    demand: "A,B,300\n",
    expected: """
      Fleet of 12: 11 on routes, 1 spare.
      No move of a single bus would give a better plan.
      The load limit of 100% is exceeded on 1 segment.

      Routes (times in minutes)
      Route  Today  Buses  Min buses  Headway  Max headway  Avg wait  Boardings/h
      Bus        6     10          2      6.0         30.0       5.2        260.9
      Van        1      1          1     40.0         60.0       5.2         39.1

      Riders
                                  Today  No limit   Plan
      Trips served/h              300.0     300.0  300.0
      Trips with no path/h          0.0       0.0    0.0
      Total travel time (hours)   180.0     122.2  169.6
      Average trip (minutes)       36.0      24.4   33.9
        waiting                     8.0       4.4    5.2
        on the bus                 28.0      20.0   28.7
      Transfers/h                   0.0       0.0    0.0
      Trips with no transfer (%)  100.0     100.0  100.0
      Overload (hours)             33.3      48.1    9.6

      Busiest transfer stops
      None.

      Most crowded segments
      Route  From  To  Riders/h  Per bus  % full
      Van    A     B       39.1     26.1   173.9
      Bus    A     B      260.9     26.1    32.6
      Warning: buses are over capacity on 1 segment, so real waits will be longer.

      Routes over the load limit
      Route  Peak % full  Buses  Buses needed
      Van          173.9      1             2

      Trips with no path (left out of the averages)
      None.

      """,
  )
}

test "moves from the spares don't use up --tries, and aren't counted" with scenarios {
  expect_report(
    "town --fleet 14 --max-load 100 --tries 2 --freeze Trunk --freeze Direct --top 1",
    stops: ["A", "B", "C", "D"],
    routes: """
      route,max_headway,layover,capacity,buses_today
      North,30,0,60,1
      South,30,0,60,1
      Trunk,30,0,60,3
      Direct,30,0,60,4
      Local,30,0,60,2
      """,
    runs: "North,A,B,10\nSouth,A,B,10\nTrunk,B,C,15\nDirect,A,C,30\nLocal,D,B,10\n",
    demand: "A,C,400\nB,C,100\nD,B,20\n",
    expected: """
      Fleet of 14: 14 on routes, 0 spare.
      Frozen at today's buses: Trunk, Direct.
      No move of a single bus would give a better plan.
      The load limit of 100% is kept.

      Routes (times in minutes)
      Route   Today  Buses  Min buses  Headway  Max headway  Avg wait  Boardings/h
      North       1      1          1     20.0         30.0       6.0        120.0
      South       1      1          1     20.0         30.0       6.0        120.0
      Trunk       3      3          1     10.0         30.0      10.0        340.0
      Direct      4      4          2     15.0         30.0       6.0        160.0
      Local       2      5          1      4.0         30.0       4.0         20.0

      Riders
                                  Today  No limit   Plan
      Trips served/h              520.0     520.0  520.0
      Trips with no path/h          0.0       0.0    0.0
      Total travel time (hours)   308.3     295.7  306.3
      Average trip (minutes)       35.6      34.1   35.3
        waiting                    11.5      10.8   11.3
        on the bus                 24.0      23.3   24.0
      Transfers/h                 240.0     315.8  240.0
      Trips with no transfer (%)   53.8      39.3   53.8
      Overload (hours)              0.0      16.1    0.0

      Busiest transfer stops
      Stop  Transfers/h
      B           240.0

      Most crowded segments
      Route  From  To  Riders/h  Per bus  % full
      Trunk  B     C      340.0     56.7    94.4

      Routes over the load limit
      None.

      Trips with no path (left out of the averages)
      None.

      """,
  )
}

// Adds rows to one of the town's files.
fn add_rows(sheet: Str, rows: Str) {
  path = "town/{sheet}.csv"
  had = read_file(path) else panic("the town has it")
  write_file(path, had + rows)
}

// Adds routes that each bring a few riders to B, from a stop of their own.
fn add_locals(count: Int, trips: Int) {
  for at in 1..=count {
    add_rows("stops", "S{at}\n")
    add_rows("routes", "L{at},30,0,60,2\n")
    add_rows("running_times", "L{at},S{at},B,10\n")
    add_rows("demand", "S{at},B,{trips}\n")
  }
}

// Another van looks like the best cure for the full vans, but it only draws more riders to them.
// A spare would save the most time on a local, but it only relieves the vans on Bus.
test "spares are used though over a hundred moves to vans look more promising" with scenarios {
  with_town(() => {
    write_file(
      "town/routes.csv",
      "route,max_headway,layover,capacity,buses_today\nBus,30,0,100,50\n",
    )
    write_file("town/running_times.csv", "route,from,to,minutes\nBus,A,B,30\n")
    write_file("town/demand.csv", "from,to,trips_per_hour\nA,B,1500\n")
    for at in 1..=10 {
      add_rows("routes", "Van{at},60,0,15,1\n")
      add_rows("running_times", "Van{at},A,B,30\n")
    }

    add_locals(10, trips: 20)
    lines = printed("town --fleet 95 --max-load 100 --tries {each(100, 1, 150)}")
    expect lines[0] == "Fleet of 95: 95 on routes, 0 spare."
    overload = lines.first_where(line => line.starts_with("Overload")) else panic("it has a limit")
    expect overload.words().last()?.to_float() is some(hours) and hours <= 33.3
  })
}

// Another bus on a feeder would save the most time, but it would overload the trunk.
test "spares are used though the most promising moves would break the limit" with scenarios {
  with_town(() => {
    write_file(
      "town/routes.csv",
      "route,max_headway,layover,capacity,buses_today\nTrunk,30,0,60,3\nDirect,30,0,60,4\n",
    )
    write_file("town/running_times.csv", "route,from,to,minutes\nTrunk,B,C,15\nDirect,A,C,30\n")
    write_file("town/demand.csv", "from,to,trips_per_hour\nA,C,400\nB,C,50\n")
    for at in 1..=4 {
      add_rows("routes", "F{at},40,0,60,1\n")
      add_rows("running_times", "F{at},A,B,10\n")
    }

    add_locals(26, trips: 5)
    lines = printed("town --fleet 93 --max-load 100 --freeze Trunk --freeze Direct")
    expect lines[0] == "Fleet of 93: 93 on routes, 0 spare."
    expect lines[3] == "The load limit of 100% is kept."
    expect lines.any(line => line.starts_with("Total travel time") and line.ends_with(" 306.4"))
  })
}

test "a route that nobody boards gets no more than today's buses" with scenarios {
  expect_report(
    "town --fleet 25 --max-load 100 --freeze Trunk --top 1",
    stops: ["A", "B", "C", "D", "E"],
    routes: """
      route,max_headway,layover,capacity,buses_today
      Slow,30,0,40,6
      Trunk,30,10,40,5
      Fast,30,0,80,4
      """,
    runs: """
      Slow,A,C,15
      Slow,C,D,30
      Slow,D,B,5
      Trunk,D,A,20
      Trunk,A,E,20
      Trunk,E,C,10
      Fast,C,D,15
      Fast,D,A,20
      Fast,A,B,5
      """,
    demand: "C,D,170\nD,E,170\n",
    expected: """
      Fleet of 25: 17 on routes, 8 spare. No use was found for 8 buses beyond the reserve.
      Frozen at today's buses: Trunk.
      No move of a single bus would give a better plan.
      The load limit of 100% is kept.

      Routes (times in minutes)
      Route  Today  Buses  Min buses  Headway  Max headway  Avg wait  Boardings/h
      Slow       6      6          4     16.7         30.0         -          0.0
      Trunk      5      5          4     22.0         30.0      16.8        170.0
      Fast       4      6          3     13.3         30.0      11.4        275.8

      Riders
                                  Today  No limit   Plan
      Trips served/h              340.0     340.0  340.0
      Trips with no path/h          0.0       0.0    0.0
      Total travel time (hours)   244.8     197.7  229.5
      Average trip (minutes)       43.2      34.9   40.5
        waiting                    15.5      13.5   17.7
        on the bus                 27.7      21.4   22.8
      Transfers/h                  89.0     138.5  105.8
      Trips with no transfer (%)   73.8      59.3   68.9
      Overload (hours)              0.0       6.2    0.0

      Busiest transfer stops
      Stop  Transfers/h
      C           105.8

      Most crowded segments
      Route  From  To  Riders/h  Per bus  % full
      Trunk  C     E      105.8     38.8    97.0

      Routes over the load limit
      None.

      Trips with no path (left out of the averages)
      None.

      """,
  )
}

test "a route that nobody boards gets its minimum, if that's more than today's buses"
    with scenarios {
  expect_report(
    "town --fleet 41 --reserve 1 --max-load 100 --freeze Trunk --top 1",
    stops: ["A", "B", "C", "D", "E"],
    routes: """
      route,max_headway,layover,capacity,buses_today
      Slow,30,0,40,2
      Trunk,30,10,40,5
      Fast,30,0,80,4
      """,
    runs: """
      Slow,A,C,15
      Slow,C,D,30
      Slow,D,B,5
      Trunk,D,A,20
      Trunk,A,E,20
      Trunk,E,C,10
      Fast,C,D,15
      Fast,D,A,20
      Fast,A,B,5
      """,
    demand: "C,D,170\nD,E,170\n",
    expected: """
      Fleet of 41: 15 on routes, 26 spare. No use was found for 25 buses beyond the reserve.
      Frozen at today's buses: Trunk.
      No move of a single bus would give a better plan.
      The load limit of 100% is kept.

      Routes (times in minutes)
      Route  Today  Buses  Min buses  Headway  Max headway  Avg wait  Boardings/h
      Slow       2      4          4     25.0         30.0         -          0.0
      Trunk      5      5          4     22.0         30.0      16.8        170.0
      Fast       4      6          3     13.3         30.0      11.4        275.8

      Riders
                                  Today  No limit   Plan
      Trips served/h              340.0     340.0  340.0
      Trips with no path/h          0.0       0.0    0.0
      Total travel time (hours)   248.5     187.4  229.5
      Average trip (minutes)       43.9      33.1   40.5
        waiting                    18.1      12.3   17.7
        on the bus                 25.7      20.8   22.8
      Transfers/h                  89.0     152.2  105.8
      Trips with no transfer (%)   73.8      55.2   68.9
      Overload (hours)              0.3      10.0    0.0

      Busiest transfer stops
      Stop  Transfers/h
      C           105.8

      Most crowded segments
      Route  From  To  Riders/h  Per bus  % full
      Trunk  C     E      105.8     38.8    97.0

      Routes over the load limit
      None.

      Trips with no path (left out of the averages)
      None.

      """,
  )
}

test "a bus is parked if that keeps the load limit" with scenarios {
  expect_report(
    "town --fleet 10 --max-load 100 --freeze Trunk --freeze Direct --top 1",
    stops: ["A", "B", "C"],
    routes: """
      route,max_headway,layover,capacity,buses_today
      Feeder,30,0,60,3
      Trunk,30,0,60,3
      Direct,30,0,60,4
      """,
    runs: "Feeder,A,B,10\nTrunk,B,C,15\nDirect,A,C,30\n",
    demand: "A,C,400\nB,C,100\n",
    expected: """
      Fleet of 10: 9 on routes, 1 spare. No use was found for 1 bus beyond the reserve.
      Frozen at today's buses: Trunk, Direct.
      No move of a single bus would give a better plan.
      The load limit of 100% is kept.

      Routes (times in minutes)
      Route   Today  Buses  Min buses  Headway  Max headway  Avg wait  Boardings/h
      Feeder      3      2          1     10.0         30.0       6.0        240.0
      Trunk       3      3          1     10.0         30.0      10.0        340.0
      Direct      4      4          2     15.0         30.0       6.0        160.0

      Riders
                                  Today  No limit   Plan
      Trips served/h              500.0     500.0  500.0
      Trips with no path/h          0.0       0.0    0.0
      Total travel time (hours)   295.5     295.5  301.7
      Average trip (minutes)       35.5      35.5   36.2
        waiting                    11.2      11.2   11.6
        on the bus                 24.2      24.2   24.6
      Transfers/h                 276.9     276.9  240.0
      Trips with no transfer (%)   44.6      44.6   52.0
      Overload (hours)              4.4       4.4    0.0

      Busiest transfer stops
      Stop  Transfers/h
      B           240.0

      Most crowded segments
      Route  From  To  Riders/h  Per bus  % full
      Trunk  B     C      340.0     56.7    94.4

      Routes over the load limit
      None.

      Trips with no path (left out of the averages)
      None.

      """,
  )
}

test "with one try, buses are parked to lower the overload, down to the guarantee" with scenarios {
  expect_report(
    "town --fleet 13 --reserve 1 --max-load 100 --tries 1 --freeze Trunk --freeze Direct --top 1",
    stops: ["A", "B", "C"],
    routes: """
      route,max_headway,layover,capacity,buses_today
      Feeder,12,0,60,5
      Trunk,30,0,60,3
      Direct,30,0,60,4
      """,
    runs: "Feeder,A,B,10\nTrunk,B,C,15\nDirect,A,C,30\n",
    demand: "A,C,400\nB,C,200\n",
    expected: """
      Fleet of 13: 9 on routes, 4 spare. No use was found for 3 buses beyond the reserve.
      Frozen at today's buses: Trunk, Direct.
      No move of a single bus would give a better plan.
      The load limit of 100% is exceeded on 1 segment.

      Routes (times in minutes)
      Route   Today  Buses  Min buses  Headway  Max headway  Avg wait  Boardings/h
      Feeder      5      2          2     10.0         12.0       6.0        240.0
      Trunk       3      3          1     10.0         30.0      10.0        440.0
      Direct      4      4          2     15.0         30.0       6.0        160.0

      Riders
                                  Today  No limit   Plan
      Trips served/h              600.0     600.0  600.0
      Trips with no path/h          0.0       0.0    0.0
      Total travel time (hours)   330.7     330.7  343.3
      Average trip (minutes)       33.1      33.1   34.3
        waiting                    10.7      10.7   11.3
        on the bus                 22.4      22.4   23.0
      Transfers/h                 315.8     315.8  240.0
      Trips with no transfer (%)   47.4      47.4   60.0
      Overload (hours)             55.8      55.8   24.4

      Busiest transfer stops
      Stop  Transfers/h
      B           240.0

      Most crowded segments
      Route  From  To  Riders/h  Per bus  % full
      Trunk  B     C      440.0     73.3   122.2
      Warning: buses are over capacity on 1 segment, so real waits will be longer.

      Routes over the load limit
      Route  Peak % full  Buses  Buses needed
      Trunk        122.2      3             4

      Trips with no path (left out of the averages)
      None.

      """,
  )
}
