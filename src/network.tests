import random
import ./samples { Line, network_of, random_lines }

fn Network.segment_names(self) -> Text {
  @segments.map(segment => "{@stops[segment.from].name}{@stops[segment.to].name}").join(" ")
}

test "a route that ends elsewhere comes back the same way" {
  city = network_of([Line { path: "ABC", minutes: [4, 6], layover: 5 }])
  expect city.segment_names() == "AB BC CB BA"
  expect city.routes[0].round_trip == 25
  expect city.segments.map(segment => segment.longest_ride) == [3, 1, 3, 1]
}

test "a route that ends where it began runs as it's written" {
  city = network_of([Line { path: "ABCA", minutes: [4, 6, 3], layover: 2 }])
  expect city.segment_names() == "AB BC CA"
  expect city.routes[0].round_trip == 15
  expect city.frequencies([3]) == [0.2]
}

test "a guarantee that's met exactly takes no extra bus, and the least bit more does" {
  city = network_of([
    Line { path: "ABC", minutes: [0.1, 0.2], max_headway: 0.3 },
    Line { path: "ABC", minutes: [0.1, 0.2], max_headway: 0.3, layover: 0.001 },
    Line { path: "AB", minutes: [1], max_headway: 1_000_000 },
  ])
  expect city.routes.map(route => route.minimum_buses()) == [2, 3, 1]
}

test "the round trip behind a guarantee is the one that riders' buses run" (seed: u64) {
  var rng = random.new(seed)
  city = network_of(random_lines(edit rng))
  for at, route in city.routes {
    ring = city.segments.filter(segment => segment.route == at)
    expect ring.sum(segment => segment.layover + segment.minutes) == F64(route.round_trip)
  }
}
