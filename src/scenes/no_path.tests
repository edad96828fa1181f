// Trips with no path.
import random
import server/scenarios
import ./towns { Town, rows_under, trunk_and_feeder }

with scenarios

test "--top never hides a trip with no path" {
  town = Town { ..trunk_and_feeder, demand: ["A,Isla,5", "Isla,B,7", "Isla,C,0.004"] }
  expect town.printed("--fleet 9 --top 1").last_items(3).join("; ")
    == "Isla B 7.0; A Isla 5.0; Isla C <0.1"
}

test "trips with no path go by most trips, and then by origin and destination" {
  town = Town {
    stops: ["Plaza", "Mercado", "Loma", "Cerro"],
    routes: ["Centro,20,5,80"],
    runs: ["Centro,Plaza,Mercado,15"],
    demand: [
      "Cerro,Plaza,10", "Loma,Cerro,10", "Loma,Mercado,10", "Plaza,Cerro,10", "Cerro,Mercado,30",
    ],
  }

  expect rows_under("Trips with no path (", town.printed("--fleet 9 --reserve 1")) == [
    "Cerro Mercado 30.0",
    "Plaza Cerro 10.0",
    "Loma Mercado 10.0",
    "Loma Cerro 10.0",
    "Cerro Plaza 10.0",
  ]
}

test "ties among trips with no path follow stops.csv, not demand.csv" (seed: u64) {
  var rng = random.new(seed)
  var islands: List<Text> = ["W", "X", "Y", "Z"]
  rng.shuffle(edit islands)

  var trips = List<(Text, Text, Int)>()
  for from in islands {
    for to in islands {
      if from != to { trips.push((from, to, rng.between(1, 3))) }
    }
  }

  var expected = List<Text>()
  for most in reverse 1..=3 {
    for (from, to, count) in trips {
      if count == most { expected.push("{from} {to} {count}.0") }
    }
  }

  rng.shuffle(edit trips)
  town = Town {
    ..trunk_and_feeder,
    stops: ["A", "B", "C"] + islands,
    demand: trips.map(((from, to, count)) => "{from},{to},{count}"),
  }

  expect rows_under("Trips with no path (", town.printed("--fleet 4")) == expected
}

test "if no trip has a path, there are no averages" {
  lines = Town { ..trunk_and_feeder, demand: ["A,Isla,5"] }.printed("--fleet 9 --reserve 1")
  expect lines[0]
    == "Fleet of 9: 4 on routes, 5 spare. No use was found for 4 buses beyond the reserve."
  expect lines.has("Average trip (minutes) -") and lines.has("A Isla 5.0")
}

test "if no trip has a path, today's buses stay, and a route is brought up to its guarantee" {
  town = Town { ..trunk_and_feeder, buses_today: [5, 1], demand: ["A,Isla,5", "Isla,C,0.004"] }
  expect town.report("--fleet 10 --reserve 1") == """
    Fleet of 10: 7 on routes, 3 spare. No use was found for 2 buses beyond the reserve.
    No move of a single bus would lower total travel time.

    Routes (times in minutes)
    Route   Today  Buses  Min buses  Headway  Max headway  Avg wait  Boardings/h
    Trunk       5      5          2     12.0         30.0         -          0.0
    Feeder      1      2          2     15.0         15.0         -          0.0

    Riders
                                Today  Plan
    Trips served/h                0.0   0.0
    Trips with no path/h          5.0   5.0
    Total travel time (hours)     0.0   0.0
    Average trip (minutes)          -     -
      waiting                       -     -
      on the bus                    -     -
    Transfers/h                   0.0   0.0
    Trips with no transfer (%)      -     -

    Busiest transfer stops
    None.

    Most crowded segments
    None.

    Trips with no path (left out of the averages)
    From  To    Trips/h
    A     Isla      5.0
    Isla  C        <0.1

    """
}
