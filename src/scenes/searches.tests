// Where the searches start, which one's plan is printed, and when --tries stops them.
import server/scenarios
import ./towns { Town, local_and_express, rows_under, trunk_and_feeder }

with scenarios

test "an express that's only worth taking when it comes often gets its buses" {
  lines = local_and_express.printed("--fleet 40")
  expect rows_under("Routes", lines)
    == ["Local 23 3 3.0 30.0 3.0 138.0", "Express 17 2 2.2 30.0 2.2 138.0"]
  expect lines.has("Total travel time (hours) 50.9")
}

test "an express with no buses today gets them, and Today shows the real service" {
  town = Town { ..local_and_express, buses_today: [20, 0] }
  expect town.report("--fleet 22 --reserve 2") == """
    Fleet of 22: 20 on routes, 2 spare.
    No move of a single bus would lower total travel time.

    Routes (times in minutes)
    Route    Today  Buses  Min buses  Headway  Max headway  Avg wait  Boardings/h
    Local       20     12          3      5.7         30.0       5.7        138.0
    Express      0      8          2      4.6         30.0       4.6        138.0

    Riders
                                Today   Plan
    Trips served/h              138.0  138.0
    Trips with no path/h          0.0    0.0
    Total travel time (hours)    67.6   62.8
    Average trip (minutes)       29.4   27.3
      waiting                     3.4   10.3
      on the bus                 26.0   17.0
    Transfers/h                   0.0  138.0
    Trips with no transfer (%)  100.0    0.0

    Busiest transfer stops
    Stop  Transfers/h
    B           138.0

    Most crowded segments
    Route    From  To  Riders/h  Per bus  % full
    Local    A     B      138.0     13.0    16.3
    Express  B     C      138.0     10.6    13.3

    Trips with no path (left out of the averages)
    None.

    """
}

test "an express stays empty if the fleet is too small to make it worth taking" {
  lines = Town { ..local_and_express, demand: ["A,C,138", "A,B,25"] }.printed("--fleet 13")
  expect rows_under("Routes", lines)
    == ["Local 11 3 6.2 30.0 6.2 163.0", "Express 2 2 18.5 30.0 - 0.0"]
  expect lines.has("Total travel time (hours) 79.9")
}

test "a good express gets buses, and a shuttle that nobody needs gets its minimum" {
  town = Town {
    stops: ["A", "B", "C", "D", "E"],
    routes: ["Local,30,20,80", "Express,60,14,60", "Shuttle,20,20,80"],
    runs: [
      "Local,A,B,16", "Local,B,C,16", "Local,C,D,5", "Local,D,E,20", "Express,B,E,19",
      "Shuttle,B,C,10",
    ],
    demand: ["A,E,313"],
  }

  lines = town.printed("--fleet 34")
  expect rows_under("Routes", lines) == [
    "Local 20 5 6.7 30.0 6.7 313.0",
    "Express 12 1 4.3 60.0 4.3 313.0",
    "Shuttle 2 2 20.0 20.0 - 0.0",
  ]
  expect lines.has("Total travel time (hours) 240.1")
}

// Today every rider changes to the express at B. It's only worth taking if it comes often, so the
// search can't bring it back once it's been cut to its minimum. The ferries, which nobody rides,
// make the even share too thin to bring it back either.
test "with fewer buses than today, the plan is the same whichever route is first" {
  local = ("Local,30,16,40", 15)
  express = ("Express,30,19,40", 12)
  (first, second) = each((express, local), (local, express))
  town = Town {
    ..local_and_express,
    stops: local_and_express.stops + ["Isla"],
    routes: [first.0, second.0, "F1,30,0,40", "F2,30,0,40", "F3,30,0,40"],
    buses_today: [first.1, second.1, 1, 1, 1],
    runs: local_and_express.runs + ["F1,C,Isla,5", "F2,C,Isla,5", "F3,C,Isla,5"],
  }

  expect rows_under("Routes", town.printed("--fleet 22"))[..2].sorted()
    == ["Express 12 8 2 4.6 30.0 4.6 138.0", "Local 15 11 3 6.2 30.0 6.2 138.0"]
}

test "today's buses stay where they are if an even share is just as quick" {
  town = Town {
    stops: ["A", "B"],
    routes: ["Red,30,6,80", "Blue,30,6,60"],
    buses_today: [9, 3],
    runs: ["Red,A,B,12", "Blue,A,B,12"],
    demand: ["A,B,200"],
  }

  expect rows_under("Routes", town.printed("--fleet 12"))
    == ["Red 9 9 1 3.3 30.0 2.5 150.0", "Blue 3 3 1 10.0 30.0 2.5 50.0"]
}

// With one try, each search stops while most of the buses are on the slow way, through C.
test "--tries limits both searches, and --top doesn't" {
  town = Town {
    stops: ["A", "B", "C"],
    routes: ["R1,60,0,40", "R2,60,0,40", "R3,60,20,40"],
    runs: ["R1,A,B,30", "R2,A,C,10", "R3,C,B,30"],
    demand: ["A,B,100", "A,C,50"],
  }

  expect town.printed("--fleet 6 --tries 1").has("Total travel time (hours) 133.3")
  expect town.printed("--fleet 6 --top 1").has("Total travel time (hours) 108.3")
}

test "the most promising move is tried first, so one try can be enough" {
  town = Town {
    stops: ["A", "B", "C", "D", "E", "F"],
    routes: ["North,30,6,80", "East,30,6,80", "South,30,6,80"],
    buses_today: [8, 8, 8],
    runs: ["North,A,B,27", "East,C,D,27", "South,E,F,27"],
    demand: ["A,B,400", "C,D,251", "E,F,20"],
  }

  expect rows_under("Routes", town.printed("--fleet 24 --tries 1")) == [
    "North 8 12 2 5.0 30.0 5.0 400.0",
    "East 8 9 2 6.7 30.0 6.7 251.0",
    "South 8 3 2 20.0 30.0 20.0 20.0",
  ]
}

test "a search that was cut short says so" {
  town = Town { ..trunk_and_feeder, demand: ["A,C,100"] }
  expect town.printed("--fleet 20 --tries 1")[1].contains("1 of the 2 possible moves")
  expect town.printed("--fleet 20 --tries 2")[1].starts_with("No move of a single bus")
}

// The first search ends with the express at its minimum, where there's only one possible move.
test "the sentence on the search is about the plan that's printed" {
  lines = local_and_express.printed("--fleet 40 --tries 1")
  expect lines.has("Total travel time (hours) 50.9")
  expect lines[1].contains("1 of the 2 possible moves")
}
