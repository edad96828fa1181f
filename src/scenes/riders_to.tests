// --riders-to, which lists the routes that riders accept at each stop.
import server/scenarios
import ./towns { Town, rows_under, trunk_and_feeder, van_and_bus }

with scenarios

test "--riders-to lists the acceptable routes at each stop" {
  town = Town { ..trunk_and_feeder, runs: ["Trunk,A,B,12", "Trunk,B,C,8", "Feeder,B,C,9.5"] }
  expect town.printed("--fleet 4 --riders-to c").last_items(5) == [
    "Acceptable routes to C (times in minutes)",
    "At Board Get off at % of riders Avg wait Avg trip",
    "A Trunk C 100.0 30.0 50.0",
    "B Trunk C 32.6 9.8 18.8",
    "B Feeder C 67.4 9.8 18.8",
  ]
  expect town.run("--fleet 4 --riders-to Z").exit_code == 2
}

// With 8 buses, the trunk comes every 10 minutes and the feeder every 15.
test "--riders-to uses the plan's buses, and says where to change" {
  expect rows_under("Acceptable routes to C", trunk_and_feeder.printed("--fleet 8 --riders-to C"))
    == ["A Trunk B 100.0 10.0 55.0", "B Feeder C 100.0 15.0 25.0"]
}

test "under a load limit, --riders-to describes the printed plan" {
  expect rows_under("Acceptable", van_and_bus.printed("--fleet 12 --riders-to B"))
    == ["A Van B 100.0 12.0 37.0"]
  expect rows_under("Acceptable", van_and_bus.printed("--fleet 12 --riders-to B --max-load 100"))
    == ["A Van B 100.0 7.5 32.5"]
}

test "a name is matched whatever its case, and can't send codes to the terminal" {
  town = Town {
    ..trunk_and_feeder,
    stops: ["A", "B", "C", "Isla", "Á\u{1b}c"],
    runs: ["Trunk,A,B,20", "Feeder,B,Á\u{1b}c,10"],
    demand: ["A,Á\u{1b}c,5"],
  }

  lines = town.printed("--fleet 4 --riders-to á\u{1b}C")
  expect rows_under("Acceptable routes to Á", lines).size == 2
  expect not lines.any(line => line.contains("\u{1b}"))
}
