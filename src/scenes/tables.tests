// The report's tables of routes, riders, transfers and crowded segments.
import random
import server/scenarios
import ../network { Minutes }
import ./towns { Town, chain, rows_under, trunk_and_feeder }

with scenarios

test "the whole report" {
  expect trunk_and_feeder.report("--fleet 9 --reserve 1") == """
    Fleet of 9: 8 on routes, 1 spare.
    No move of a single bus would lower total travel time.

    Routes (times in minutes)
    Route   Buses  Min buses  Headway  Max headway  Avg wait  Boardings/h
    Trunk       6          2     10.0         30.0      10.0        300.0
    Feeder      2          2     15.0         15.0      15.0         30.0

    Riders
                                 Plan
    Trips served/h              300.0
    Trips with no path/h          5.0
    Total travel time (hours)   162.5
    Average trip (minutes)       32.5
      waiting                    11.5
      on the bus                 21.0
    Transfers/h                  30.0
    Trips with no transfer (%)   90.0

    Busiest transfer stops
    Stop  Transfers/h
    B            30.0

    Most crowded segments
    Route   From  To  Riders/h  Per bus  % full
    Trunk   A     B      300.0     50.0   125.0
    Feeder  B     C       30.0      7.5    37.5
    Warning: buses are over capacity on 1 segment, so real waits will be longer.

    Trips with no path (left out of the averages)
    From  To  Trips/h
    Isla  A       5.0

    """
}

test "today's service is shown beside the plan, even if a route has no buses yet" {
  lines = Town { ..trunk_and_feeder, buses_today: [3, 0] }.printed("--fleet 8")
  expect lines.has("Route Today Buses Min buses Headway Max headway Avg wait Boardings/h")
  expect lines.has("Trunk 3 6 2 10.0 30.0 10.0 300.0")
  expect lines.has("Feeder 0 2 2 15.0 15.0 15.0 30.0")
  expect lines.has("Today Plan")
  expect lines.has("Trips with no path/h 35.0 5.0")
  expect lines.has("Average trip (minutes) 40.0 32.5")
}

// At B the two routes bring a bus every 10 minutes, and the trunk gets a third of the riders. So 20
// of its riders wait 10 minutes there, and 20 wait its whole headway at A.
test "a route's wait is shorter than its headway if its riders would take another" {
  town = Town {
    ..trunk_and_feeder,
    runs: ["Trunk,A,B,12", "Trunk,B,C,8", "Feeder,B,C,10"],
    demand: ["A,C,20", "B,C,60"],
  }

  expect rows_under("Routes", town.printed("--fleet 4"))
    == ["Trunk 2 2 30.0 30.0 20.0 40.0", "Feeder 2 2 15.0 15.0 10.0 40.0"]
}

test "a headway of exactly its guarantee prints the same as it" {
  town = Town {
    stops: ["A", "B", "C"],
    routes: ["R,7.35,2.05,40", "Q,10,0,40"],
    runs: ["R,A,B,10", "Q,B,C,7.35"],
    demand: ["A,B,100"],
  }

  expect town.report("--fleet 5") == """
    Fleet of 5: 5 on routes, 0 spare.
    No move of a single bus would lower total travel time.

    Routes (times in minutes)
    Route  Buses  Min buses  Headway  Max headway  Avg wait  Boardings/h
    R          3          3      7.4          7.4       7.4        100.0
    Q          2          2      7.4         10.0         -          0.0

    Riders
                                 Plan
    Trips served/h              100.0
    Trips with no path/h          0.0
    Total travel time (hours)    28.9
    Average trip (minutes)       17.4
      waiting                     7.4
      on the bus                 10.0
    Transfers/h                   0.0
    Trips with no transfer (%)  100.0

    Busiest transfer stops
    None.

    Most crowded segments
    Route  From  To  Riders/h  Per bus  % full
    R      A     B      100.0     12.3    30.6

    Trips with no path (left out of the averages)
    None.

    """
}

// Writes thousandths of a minute, shared among some buses, as the report should.
fn rounded(thousandths: Int, buses: Int) -> Text {
  tenths = (thousandths + 50 * buses) / (100 * buses)
  if tenths == 0 { "<0.1" } else { "{tenths / 10}.{tenths % 10}" }
}

// Each time is a half between two tenths, or a thousandth to either side of one.
test "headways are rounded from their exact values, with halves going up" (seed: u64) {
  var rng = random.new(seed)
  buses = rng.between(1, 40)
  headway = 100 * rng.below(each(2, 600)) + 50
  round_trip = headway * buses + rng.between(-1, 1)
  max_headway = round_trip.ceil_div(buses) + 100 * rng.below(2)
  town = Town {
    ..trunk_and_feeder,
    routes: ["R,{Minutes.units(max_headway)},{Minutes.units(round_trip - 2)},40"],
    runs: ["R,A,B,0.001"],
  }

  row = rows_under("Routes", town.printed("--fleet {buses}"))[0].words().list()
  expect row[1] == "{buses}"
  expect row[3] == rounded(round_trip, buses) and row[4] == rounded(max_headway, 1)
}

test "a few riders still show in the lists and the averages" {
  lines = chain(["A,C,0.04", "D,E,0.06"]).printed("--fleet 4")
  expect lines.has("R1 1 1 20.0 20.0 20.0 <0.1") and lines.has("R3 1 1 20.0 20.0 - 0.0")
  expect lines.has("R4 1 1 20.0 20.0 20.0 0.1") and lines.has("Average trip (minutes) 42.0")
  expect rows_under("Busiest transfer stops", lines) == ["B <0.1"]
  expect rows_under("Most crowded segments", lines).size == 3
}

test "a trip that changes twice counts as two transfers" {
  lines = chain(["A,D,10", "D,E,30"]).printed("--fleet 4")
  expect lines.has("Transfers/h 20.0") and lines.has("Trips with no transfer (%) 75.0")
}

test "transfer stops are listed with the busiest first, up to --top" {
  town = chain(["A,C,10", "B,D,30", "C,E,20"])
  busiest: List<Text> = ["C 30.0", "D 20.0", "B 10.0"]
  for top in 1..=4 {
    expect rows_under("Busiest transfer stops", town.printed("--fleet 4 --top {top}"))
      == busiest.first_items(top)
  }
}

test "crowding goes by how full a bus is, and an exactly full one gets no warning" {
  lines = Town { ..trunk_and_feeder, demand: ["A,B,70", "C,B,80"] }.printed("--fleet 4 --top 1")
  expect lines.has("Feeder C B 80.0 20.0 100.0")
  expect not lines.any(line => line.starts_with("Trunk A B") or line.starts_with("Warning"))
}

// The segment with the most riders has the largest buses, and is the only one with room.
test "the warning counts every segment over capacity, even those that --top hides" {
  town = chain(["B,C,30.3", "C,B,60", "C,D,90", "D,E,45"])
  fullest: List<Text> = [
    "R2 C B 60.0 20.0 200.0",
    "R4 D E 45.0 15.0 150.0",
    "R2 B C 30.3 10.1 101.0",
    "R3 C D 90.0 30.0 75.0",
  ]
  warning = "Warning: buses are over capacity on 3 segments, so real waits will be longer."
  for top in 1..=5 {
    expect rows_under("Most crowded segments", town.printed("--fleet 4 --top {top}"))
      == fullest.first_items(top) + [warning]
  }
}

// The trunk has every bus but one, and each carries 40 riders every 50 minutes. With 6 or 9 of
// them, an exactly full bus comes to a little over 100% in floats.
test "the warning starts just above capacity, and rounding doesn't set it off" {
  for buses in 2..=25 {
    for (extra, is_over) in [("", false), (".01", true)] {
      town = Town {
        ..trunk_and_feeder,
        runs: ["Trunk,A,B,15", "Feeder,B,C,1"],
        demand: ["A,B,{48 * buses}{extra}"],
      }

      lines = town.printed("--fleet {buses + 1}")
      expect lines.any(line => line.starts_with("Warning")) == is_over
    }
  }
}
