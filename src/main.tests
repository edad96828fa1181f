// The command's refusals, and the limits of its input. The tests of its reports are in scenes/.
import server/scenarios { CommandResult, run_command, write_file }
import ./scenes/towns { Town, rows_under, trunk_and_feeder }

with scenarios

test "a fleet that's too small gets no plan" {
  expected = """
    buses: the fleet is 1 bus short: it has 4, the guarantees need 4, and the reserve is 1
    Route   Round trip  Max headway  Min buses
    Trunk           60           30          2
    Feeder          30           15          2

    """
  expect trunk_and_feeder.run("--fleet 4 --reserve 1")
    == CommandResult { exit_code: 1, stderr: expected }
}

test "a guarantee that's missed by a thousandth of a minute takes another bus" {
  town = Town { ..trunk_and_feeder, routes: ["Trunk,29.999,20,40", "Feeder,15,10.001,20"] }
  expect town.run("--fleet 4").stderr == """
    buses: the fleet is 2 buses short: it has 4, the guarantees need 6, and the reserve is 0
    Route   Round trip  Max headway  Min buses
    Trunk           60       29.999          3
    Feeder      30.001           15          3

    """
}

test "a wrong command line or a file that can't be used exits with 2" {
  for options in ["", "--fleet -1", "--fleet 2.5", "--fleet 9 --tries 0"] {
    expect trunk_and_feeder.run(options).exit_code == 2
  }

  expect Town { ..trunk_and_feeder, stops: ["A", "B", "C"] }.run("--fleet 9") == CommandResult {
    exit_code: 2,
    stderr: "buses: demand.csv: line 4: \"Isla\" isn't in stops.csv\n",
  }

  trunk_and_feeder.on_disk(() => {
    expect run_command("--help").stdout.contains("usage")
    expect run_command("x --fleet 9")
      == CommandResult { exit_code: 2, stderr: "buses: \"x/stops.csv\": no such file or folder\n" }

    write_file("town/stops.csv", ['Z', 0xf3, 'c'])
    expect run_command("town --fleet 9").stderr.contains("save it as CSV UTF-8")
  })
}

test "the largest and smallest numbers that are allowed give a plan" {
  minutes = each("0.001", "1000000")
  fleet = each("6", "72057594037927936")
  town = Town {
    ..trunk_and_feeder,
    routes: ["Trunk,1000000,1000000,1", "Feeder,1000000,0,1"],
    runs: ["Trunk,A,B,1000000", "Feeder,B,C,{minutes}"],
    demand: ["A,C,1000000000", "C,B,1e-300", "Isla,A,5"],
  }

  lines = town.printed("--fleet {fleet}")
  expect lines.has("Trips served/h 1000000000.0") and lines.has("Transfers/h 1000000000.0")
  expect rows_under("Trips with no path (", lines) == ["Isla A 5.0"]
  expect not lines.any(line => line.contains("NaN") or line.contains("inf"))
}
