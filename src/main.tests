// What the command refuses, and the odd input that it accepts. Its other tests are in scenes/.
import server/scenarios { CommandResult, run_command, write_file }
import ./scenes/towns { Town, example, rows_under, trunk_and_feeder }

with scenarios

test "a fleet that's too small gets no plan" {
  expected = """
    buses: the fleet is 1 bus short: it has 4, the guarantees need 4, and the reserve is 1
    Route   Round trip  Max headway  Min buses
    Trunk           60           30          2
    Feeder          30           15          2

    """
  expect trunk_and_feeder.run("--fleet 4 --reserve 1")
    == CommandResult { exit_code: 1, stderr: expected }
}

test "a fleet that's smaller than today's is refused for what the guarantees need" {
  run = example.run("--fleet 19 --reserve 2")
  expect run.exit_code == 1 and run.stdout == ""
  expect run.stderr.starts_with(
    "buses: the fleet is 1 bus short: it has 19, the guarantees need 18, and the reserve is 2\n"
  )
}

test "a guarantee that's missed by a thousandth of a minute takes another bus" {
  town = Town { ..trunk_and_feeder, routes: ["Trunk,29.999,20,40", "Feeder,15,10.001,20"] }
  expect town.run("--fleet 4").stderr == """
    buses: the fleet is 2 buses short: it has 4, the guarantees need 6, and the reserve is 0
    Route   Round trip  Max headway  Min buses
    Trunk           60       29.999          3
    Feeder      30.001           15          3

    """
}

test "a wrong command line or a file that can't be used exits with 2" {
  for options in ["", "--fleet -1", "--fleet 2.5", "--fleet 9 --tries 0"] {
    expect trunk_and_feeder.run(options).exit_code == 2
  }

  expect Town { ..trunk_and_feeder, stops: ["A", "B", "C"] }.run("--fleet 9") == CommandResult {
    exit_code: 2,
    stderr: "buses: demand.csv: line 4: \"Isla\" isn't in stops.csv\n",
  }

  trunk_and_feeder.on_disk(() => {
    expect run_command("--help").stdout.contains("usage")
    expect run_command("x --fleet 9")
      == CommandResult { exit_code: 2, stderr: "buses: \"x/stops.csv\": no such file or folder\n" }

    write_file("town/stops.csv", ['Z', 0xf3, 'c'])
    expect run_command("town --fleet 9").stderr.contains("save it as CSV UTF-8")
  })
}

// demand.csv has a mistake too, since there's no Isla.
test "a route whose runs don't join up is refused, and that first mistake is the one reported" {
  town = Town {
    stops: ["A", "B", "C"],
    routes: ["Trunk,30,20,40"],
    runs: ["Trunk,A,B,20", "Trunk,A,C,10"],
    demand: ["A,Isla,5"],
  }

  expect town.run("--fleet 9") == CommandResult {
    exit_code: 2,
    stderr: "buses: running_times.csv: line 3: "
      + "must start at \"B\", where the route's previous row ends\n",
  }
}

// These have a byte order mark, CR LF, quotes, columns in another order and a cleared row. The
// route is a loop, so riders from the hospital sit through its layover at Plaza.
test "files are read as a spreadsheet saves them" {
  files: List<(Text, Text)> = [
    ("town/stops.csv", "\u{feff}Stop\r\nPlaza\r\nMercado\r\n\"Hospital, Norte\"\r\n"),
    (
      "town/routes.csv",
      "Capacity,Route,nota,Layover,max_headway\r\n40,Circuito,x,5,20\r\n,,,,\r\n",
    ),
    (
      "town/running_times.csv",
      "route,from,to,minutes\r\ncircuito,PLAZA,Mercado,7\r\n"
        + "Circuito, Mercado ,\"Hospital, Norte\",8.5\r\nCircuito,\"Hospital, Norte\",Plaza,11\r\n",
    ),
    (
      "town/demand.csv",
      "from,to,trips_per_hour\r\n\"Hospital, Norte\",Mercado,45\r\nPlaza,Plaza,0\r\n"
        + "Plaza,Mercado,0.04\r\n\"hospital, norte\",mercado,25\r\n",
    ),
  ]
  expected = """
    Fleet of 4: 4 on routes, 0 spare.
    No move of a single bus would lower total travel time.

    Routes (times in minutes)
    Route     Buses  Min buses  Headway  Max headway  Avg wait  Boardings/h
    Circuito      4          2      7.9         20.0       7.9         70.0

    Riders
                                 Plan
    Trips served/h               70.0
    Trips with no path/h          0.0
    Total travel time (hours)    36.0
    Average trip (minutes)       30.9
      waiting                     7.9
      on the bus                 23.0
    Transfers/h                   0.0
    Trips with no transfer (%)  100.0

    Busiest transfer stops
    None.

    Most crowded segments
    Route     From             To       Riders/h  Per bus  % full
    Circuito  Plaza            Mercado      70.0      9.2    23.0
    Circuito  Hospital, Norte  Plaza        70.0      9.2    23.0

    Trips with no path (left out of the averages)
    None.

    Acceptable routes to Mercado (times in minutes)
    At               Board     Get off at  % of riders  Avg wait  Avg trip
    Plaza            Circuito  Mercado           100.0       7.9      14.9
    Hospital, Norte  Circuito  Mercado           100.0       7.9      30.9

    """
  towns.with_files(files, () => {
    expect run_command("town --fleet 4 --riders-to Mercado") == CommandResult { stdout: expected }
  })
}

test "the largest and smallest numbers that are allowed give a plan" {
  minutes = each("0.001", "1000000")
  fleet = each("6", "72057594037927936")
  town = Town {
    ..trunk_and_feeder,
    routes: ["Trunk,1000000,1000000,1", "Feeder,1000000,0,1"],
    runs: ["Trunk,A,B,1000000", "Feeder,B,C,{minutes}"],
    demand: ["A,C,1000000000", "C,B,1e-300", "Isla,A,5"],
  }

  lines = town.printed("--fleet {fleet}")
  expect lines.has("Trips served/h 1000000000.0") and lines.has("Transfers/h 1000000000.0")
  expect rows_under("Trips with no path (", lines) == ["Isla A 5.0"]
  expect not lines.any(line => line.contains("NaN") or line.contains("inf"))
}
