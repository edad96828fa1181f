// --max-load: what's over the limit, and what the report says about it.
import server/scenarios
import ./towns { Town, chain, example, rows_under, van_and_bus }

with scenarios

test "--max-load is a whole percent of at least 1" {
  for percent in ["0", "-1", "99.5", "100%", "full", ""] {
    run = van_and_bus.run("--fleet 12 --max-load {percent}")
    expect run.exit_code == 2 and run.stdout == "" and run.stderr.contains("--max-load")
  }

  expect van_and_bus.printed("--fleet 12 --max-load 1")[2]
    == "The load limit of 1% is exceeded on 2 segments."
  expect van_and_bus.printed("--fleet 12 --max-load 9223372036854775807")[2].ends_with("% is kept.")
}

// With 10 buses, the van has the 8 that it needs to be exactly full.
test "a load is compared with the limit before it's rounded" {
  exactly_full = Town { ..van_and_bus, demand: ["A,B,160"] }
  expect exactly_full.printed("--fleet 10 --max-load 100")[2] == "The load limit of 100% is kept."

  lines = Town { ..van_and_bus, demand: ["A,B,160.0001"] }.printed("--fleet 10 --max-load 100")
  expect lines[2] == "The load limit of 100% is exceeded on 1 segment."
  expect lines.has("Van A B 160.0 20.0 100.0") and lines.has("Overload (hours) <0.1 <0.1")
}

// R4 is fuller than R2, which is fullest on its way back. R3 is over the limit but within capacity.
test "every route over the load limit is listed in order, whatever --top is" {
  town = chain(["A,B,15", "B,C,30", "C,B,45", "C,D,90", "D,E,61"])
  lines = town.printed("--fleet 4 --top 1 --max-load 50")
  expect lines[2] == "The load limit of 50% is exceeded on 4 segments."
  expect rows_under("Routes over", lines) == ["R2 150.0 1 3", "R3 75.0 1 2", "R4 203.3 1 5"]
  expect lines.has("Warning: buses are over capacity on 2 segments, so real waits will be longer.")
}

test "a route may need more buses than any fleet could have" {
  town = Town {
    stops: ["A", "B"],
    routes: ["Trunk,1000000,1000000,1"],
    runs: ["Trunk,A,B,1000000"],
    demand: List.filled(4000, "A,B,1000000000"),
  }

  [row] = rows_under("Routes over", town.printed("--fleet 3 --max-load 1")) else panic("it's over")
  needed = row.words().last()?.to_float() else panic("it ends with a number")
  expect (needed / 2e19 - 1.0).abs() < 1e-12
}

test "the example town keeps a limit of 110%, and is still warned about capacity" {
  expect example.report("--fleet 36 --reserve 2 --max-load 110") == """
    Fleet of 36: 34 on routes, 2 spare.
    No move of a single bus would give a better plan.
    The load limit of 110% is kept.

    Routes (times in minutes)
    Route       Today  Buses  Min buses  Headway  Max headway  Avg wait  Boardings/h
    Troncal         8      5          5     14.4         15.0       5.0        333.4
    Exprés          4      7          3      7.7         20.0       6.2        872.8
    Industrial      8     16          5      5.2         20.0       4.7        918.6
    Circuito        7      3          2     11.7         20.0       8.9        227.3
    Rural           7      3          3     29.3         30.0       8.9         66.8

    Riders
                                 Today  No limit    Plan
    Trips served/h              1972.0    1972.0  1972.0
    Trips with no path/h          25.0      25.0    25.0
    Total travel time (hours)   1096.1    1009.5  1027.1
    Average trip (minutes)        33.4      30.7    31.3
      waiting                      7.8       6.7     7.1
      on the bus                  25.6      24.0    24.1
    Transfers/h                  554.4     446.6   446.9
    Trips with no transfer (%)    73.9      78.3    78.1
    Overload (hours)             175.5      44.7     0.0

    Busiest transfer stops
    Stop            Transfers/h
    Zócalo                362.3
    Mercado Juárez         84.6

    Most crowded segments
    Route       From               To                 Riders/h  Per bus  % full
    Industrial  Mercado Juárez     Zócalo                748.8     64.7   107.9
    Rural       Las Águilas        Mercado Juárez         61.6     30.1   100.4
    Industrial  Las Águilas        Mercado Juárez        660.4     57.1    95.2
    Exprés      Central Camionera  Zócalo                580.5     74.6    93.3
    Exprés      Zócalo             Universidad           542.3     69.7    87.2
    Circuito    Mercado Juárez     Zócalo                174.3     33.9    84.7
    Circuito    Los Pinos          Mercado Juárez        154.3     30.0    75.0
    Industrial  Zócalo             Parque Industrial     520.0     45.0    74.9
    Troncal     Zócalo             Hospital Civil        171.9     41.3    51.6
    Troncal     Mercado Juárez     Zócalo                171.4     41.1    51.4
    Warning: buses are over capacity on 2 segments, so real waits will be longer.

    Routes over the load limit
    None.

    Trips with no path (left out of the averages)
    From        To      Trips/h
    El Mirador  Zócalo     25.0

    """
}
