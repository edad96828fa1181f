import random
import ./model
import ./samples { Line, is_near, network_of, random_lines, stop }

// From A to B, there's a route that takes 10 minutes and a slower one. Each comes every 10 minutes.
fn with_slower_route(minutes: Int) -> Strategy {
  city = network_of([
    Line { path: "AB", minutes: [10] },
    Line { path: "AB", minutes: [network.Minutes(minutes)] },
  ])
  best_strategy(city, [0.1, 0.1], stop('B'))
}

test "a slower route is accepted only if it beats waiting for the quick one" {
  expect with_slower_route(16).rides.size == 2
  expect is_near(with_slower_route(16).minutes[stop('A')], 5.0 + 13.0)

  refused = with_slower_route(each(20, 21))
  expect refused.rides.size == 1 and is_near(refused.minutes[stop('A')], 10.0 + 10.0)
}

test "riders give up a slow route when the quick one comes more often" {
  city = network_of([Line { path: "AB", minutes: [10] }, Line { path: "AB", minutes: [16] }])
  expect best_strategy(city, [0.1, 0.1], stop('B')).rides.size == 2
  expect best_strategy(city, [0.2, 0.1], stop('B')).rides.size == 1
}

test "a bus that's about to turn around and come back isn't counted twice" {
  city = network_of([Line { path: "ABC", minutes: [10, 1] }])
  expect is_near(best_strategy(city, [0.05], stop('A')).minutes[stop('B')], 20.0 + 10.0)
}

test "riders on a loop sit through the layover" {
  city = network_of([Line { path: "ABCA", minutes: [4, 6, 3], layover: 2 }])
  expect is_near(best_strategy(city, [0.1], stop('B')).minutes[stop('C')], 10.0 + 3.0 + 2.0 + 4.0)
}

test "no set of routes beats the one that's found" (seed: u64) {
  var rng = random.new(seed)
  lines = random_lines(edit rng)
  buses: List<Size> = lines.map(_ => rng.below(8))
  city = network_of(lines)
  for destination: StopId, _ in city.stops {
    found = best_strategy(city, city.frequencies(buses), destination)
    for origin, minutes in model.minutes_to(Int(destination), lines, buses) {
      expect is_near(found.minutes[StopId(origin)], minutes)
    }
  }
}
