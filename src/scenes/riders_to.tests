// --riders-to, which lists the routes that riders accept at each stop.
import server/scenarios
import ./towns { Town, rows_under, trunk_and_feeder, van_and_bus }

with scenarios

test "--riders-to lists the acceptable routes at each stop" {
  town = Town { ..trunk_and_feeder, runs: ["Trunk,A,B,12", "Trunk,B,C,8", "Feeder,B,C,9.5"] }
  expect town.printed("--fleet 4 --riders-to c").last_items(5) == [
    "Acceptable routes to C (times in minutes)",
    "At Board Get off at % of riders Avg wait Avg trip",
    "A Trunk C 100.0 30.0 50.0",
    "B Trunk C 32.6 9.8 18.8",
    "B Feeder C 67.4 9.8 18.8",
  ]
  expect town.run("--fleet 4 --riders-to Z").exit_code == 2
}

// With 8 buses, the trunk comes every 10 minutes and the feeder every 15.
test "--riders-to uses the plan's buses, and says where to change" {
  expect rows_under("Acceptable routes to C", trunk_and_feeder.printed("--fleet 8 --riders-to C"))
    == ["A Trunk B 100.0 10.0 55.0", "B Feeder C 100.0 15.0 25.0"]
}

test "--riders-to follows the whole report, and leaves out a stop that has no path" {
  town = Town {
    stops: ["Norte", "Plaza", "Sur", "Loma", "Isla"],
    routes: ["Local,30,7,60", "Directo,30,6,60", "Cerro,30,5,30"],
    buses_today: [3, 2, 4],
    runs: [
      "Local,Norte,Plaza,12", "Local,Plaza,Sur,9", "Directo,Plaza,Sur,7.5", "Cerro,Loma,Plaza,14",
    ],
    demand: ["Norte,Sur,131", "Plaza,Sur,97", "Loma,Sur,43", "Isla,Sur,6"],
  }

  expect town.report("--fleet 11 --reserve 1 --top 2 --riders-to sur") == """
    Fleet of 11: 10 on routes, 1 spare.
    No move of a single bus would lower total travel time.

    Routes (times in minutes)
    Route    Today  Buses  Min buses  Headway  Max headway  Avg wait  Boardings/h
    Local        3      6          2      8.2         30.0       7.2        231.8
    Directo      2      1          1     21.0         30.0       5.9         39.2
    Cerro        4      3          2     11.0         30.0      11.0         43.0

    Riders
                                Today   Plan
    Trips served/h              271.0  271.0
    Trips with no path/h          6.0    6.0
    Total travel time (hours)   131.2  115.3
    Average trip (minutes)       29.1   25.5
      waiting                    12.5    8.7
      on the bus                 16.6   16.8
    Transfers/h                  43.0   43.0
    Trips with no transfer (%)   84.1   84.1

    Busiest transfer stops
    Stop   Transfers/h
    Plaza         43.0

    Most crowded segments
    Route  From   To     Riders/h  Per bus  % full
    Local  Plaza  Sur       231.8     31.6    52.6
    Local  Norte  Plaza     131.0     17.8    29.7

    Trips with no path (left out of the averages)
    From  To   Trips/h
    Isla  Sur      6.0

    Acceptable routes to Sur (times in minutes)
    At     Board    Get off at  % of riders  Avg wait  Avg trip
    Norte  Local    Sur               100.0       8.2      29.2
    Plaza  Directo  Sur                28.0       5.9      14.5
    Plaza  Local    Sur                72.0       5.9      14.5
    Loma   Cerro    Plaza             100.0      11.0      39.5

    """
}

test "under a load limit, --riders-to describes the printed plan" {
  expect rows_under("Acceptable", van_and_bus.printed("--fleet 12 --riders-to B"))
    == ["A Van B 100.0 12.0 37.0"]
  expect rows_under("Acceptable", van_and_bus.printed("--fleet 12 --riders-to B --max-load 100"))
    == ["A Van B 100.0 7.5 32.5"]
}

test "a name is matched whatever its case, and can't send codes to the terminal" {
  town = Town {
    ..trunk_and_feeder,
    stops: ["A", "B", "C", "Isla", "Á\u{1b}c"],
    runs: ["Trunk,A,B,20", "Feeder,B,Á\u{1b}c,10"],
    demand: ["A,Á\u{1b}c,5"],
  }

  lines = town.printed("--fleet 4 --riders-to á\u{1b}C")
  expect rows_under("Acceptable routes to Á", lines).size == 2
  expect not lines.any(line => line.contains("\u{1b}"))
}
