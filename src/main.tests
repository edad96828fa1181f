// These tests run the real main on a simulated machine.
import server/scenarios { CommandResult, read_file, run_command, write_file }

// A trunk from A to B and a feeder from B to C, which is small enough to work out by hand. No route
// serves the island.
fn with_town(scene: fn()) {
  files = [
    ("town/stops.csv", "stop\nA\nB\nC\nIsla\n"),
    ("town/routes.csv", "route,max_headway,layover,capacity\nTrunk,30,20,40\nFeeder,15,10,20\n"),
    ("town/running_times.csv", "route,from,to,minutes\nTrunk,A,B,20\nFeeder,B,C,10\n"),
    ("town/demand.csv", "from,to,trips_per_hour\nA,B,270\nA,C,30\nIsla,A,5\n"),
  ]
  scenarios.run(main, autostart: false, files: files.map(x => (x.0, x.1.bytes)), scene)
}

// The lines that a successful run prints, with one space between columns.
fn printed(arguments: Str) -> List<Text> {
  run = run_command(arguments)
  expect run.exit_code == 0 and run.stderr == ""
  run.stdout.lines().map(line => line.words().list().join(" "))
}

// The rows of the table under a title, without its headings.
fn rows_under(title: Str, lines: [Text]) -> List<Text> {
  start = lines.find_where(line => line.starts_with(title)) else panic("the report has it")
  rest = lines[start + 2..]
  copy rest[..rest.find_where(line => line.is_empty()) else rest.size]
}

test "a fleet that's too small gets no plan" with scenarios {
  expected = """
    buses: the fleet is 1 bus short: it has 4, the guarantees need 4, and the reserve is 1
    Route   Round trip  Max headway  Min buses
    Trunk           60           30          2
    Feeder          30           15          2

    """
  with_town(() => {
    expect run_command("town --fleet 4 --reserve 1")
      == CommandResult { exit_code: 1, stderr: expected }
  })
}

test "a guarantee that's missed by a thousandth of a minute takes another bus" with scenarios {
  with_town(() => {
    write_file(
      "town/routes.csv",
      "route,max_headway,layover,capacity\nTrunk,29.999,20,40\nFeeder,15,10.001,20\n",
    )
    expect run_command("town --fleet 4").stderr == """
      buses: the fleet is 2 buses short: it has 4, the guarantees need 6, and the reserve is 0
      Route   Round trip  Max headway  Min buses
      Trunk           60       29.999          3
      Feeder      30.001           15          3

      """
  })
}

test "the largest and smallest numbers that are allowed give a plan" with scenarios {
  minutes = each("0.001", "1000000")
  fleet = each("6", "72057594037927936")
  with_town(() => {
    write_file(
      "town/routes.csv",
      "route,max_headway,layover,capacity\nTrunk,1000000,1000000,1\nFeeder,1000000,0,1\n",
    )
    write_file(
      "town/running_times.csv",
      "route,from,to,minutes\nTrunk,A,B,1000000\nFeeder,B,C,{minutes}\n",
    )
    write_file("town/demand.csv", "from,to,trips_per_hour\nA,C,1000000000\nC,B,1e-300\nIsla,A,5\n")
    lines = printed("town --fleet {fleet}")
    expect lines.has("Trips served/h 1000000000.0") and lines.has("Transfers/h 1000000000.0")
    expect rows_under("Trips with no path (", lines) == ["Isla A 5.0"]
    expect not lines.any(line => line.contains("NaN") or line.contains("inf"))
  })
}

test "a wrong command line or a file that can't be used exits with 2" with scenarios {
  with_town(() => {
    expect run_command("--help").stdout.contains("usage")
    for arguments in ["town", "town --fleet -1", "town --fleet 2.5", "town --fleet 9 --tries 0"] {
      expect run_command(arguments).exit_code == 2
    }

    expect run_command("x --fleet 9")
      == CommandResult { exit_code: 2, stderr: "buses: \"x/stops.csv\": no such file or folder\n" }

    write_file("town/stops.csv", "stop\nA\nB\nC\n")
    expect run_command("town --fleet 9") == CommandResult {
      exit_code: 2,
      stderr: "buses: demand.csv: line 4: \"Isla\" isn't in stops.csv\n",
    }

    write_file("town/stops.csv", ['Z', 0xf3, 'c'])
    expect run_command("town --fleet 9").stderr.contains("save it as CSV UTF-8")
  })
}
