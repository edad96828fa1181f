import random
import ./model
import ./samples { Line, is_near, network_of, random_lines, stop }

// From A to B, there's a route that takes 10 minutes and a slower one. Each comes every 10 minutes.
fn with_slower_route(minutes: Int) -> Strategy {
  city = network_of([
    Line { path: "AB", minutes: [10] },
    Line { path: "AB", minutes: [network.Minutes(minutes)] },
  ])
  best_strategy(city, [0.1, 0.1], stop('B'))
}

test "a slower route is accepted only if it beats waiting for the quick one" {
  expect with_slower_route(16).rides.size == 2
  expect is_near(with_slower_route(16).minutes[stop('A')], 5.0 + 13.0)

  refused = with_slower_route(each(20, 21))
  expect refused.rides.size == 1 and is_near(refused.minutes[stop('A')], 10.0 + 10.0)
}

test "riders give up a slow route when the quick one comes more often" {
  city = network_of([Line { path: "AB", minutes: [10] }, Line { path: "AB", minutes: [16] }])
  expect best_strategy(city, [0.1, 0.1], stop('B')).rides.size == 2
  expect best_strategy(city, [0.2, 0.1], stop('B')).rides.size == 1
}

// As floats, some of these sums come out a little above the slower time, and some a little below.
test "a bus that saves no time is let go, however the times are rounded" {
  for tenths in 1..100 {
    quick = network.Minutes(tenths).div(10, :down)
    city = network_of([
      Line { path: "AB", minutes: [quick] },
      Line { path: "AB", minutes: [quick + 10] },
    ])
    expect best_strategy(city, [0.1, 0.1], stop('B')).rides.size == 1
  }
}

// From B, the other route takes 10 minutes of waiting and `other` of riding.
test "a rider stays aboard in a tie, and changes to save a thousandth of a minute" {
  cases: List<(network.Minutes, StopId)> = [(0, stop('C')), (0.001, stop('B'))]
  for tenths in 1..100 {
    other = network.Minutes(tenths).div(10, :down)
    for (extra, off_at) in cases {
      city = network_of([
        Line { path: "ABC", minutes: [0.7, other + 10 + extra] },
        Line { path: "BC", minutes: [other] },
      ])
      rides = best_strategy(city, [0.1, 0.1], stop('C')).rides
        .filter(ride => city.segments[ride.first].from == stop('A'))
      expect rides.size == 1 and city.segments[rides[0].last].to == off_at
    }
  }
}

test "a bus that's about to turn around and come back isn't counted twice" {
  city = network_of([Line { path: "ABC", minutes: [10, 1] }])
  expect is_near(best_strategy(city, [0.05], stop('A')).minutes[stop('B')], 20.0 + 10.0)
}

test "riders on a loop sit through the layover" {
  city = network_of([Line { path: "ABCA", minutes: [4, 6, 3], layover: 2 }])
  expect is_near(best_strategy(city, [0.1], stop('B')).minutes[stop('C')], 10.0 + 3.0 + 2.0 + 4.0)
}

test "no set of routes beats the one that's found" (seed: u64) {
  var rng = random.new(seed)
  lines = random_lines(edit rng)
  buses: List<Size> = lines.map(_ => rng.below(8))
  city = network_of(lines)
  for destination: StopId, _ in city.stops {
    found = best_strategy(city, city.frequencies(buses), destination)
    for origin, minutes in model.minutes_to(Int(destination), lines, buses) {
      expect is_near(found.minutes[StopId(origin)], minutes)
    }
  }
}
