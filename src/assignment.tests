import random
import ./model
import ./samples { Line, is_near, network_of, random_lines, random_trips, stop, trip }

// Their stops A, X, Y and B are A, B, C and D here. They wait half of a headway, so these routes
// come twice as often as theirs: every 6, 6, 15 and 3 minutes.
test "the worked example of Spiess and Florian" {
  city = network_of([
    Line { path: "AD", minutes: [25], layover: 10 },
    Line { path: "ABC", minutes: [7, 6], layover: 4 },
    Line { path: "BCD", minutes: [4, 4], layover: 14 },
    Line { path: "CD", minutes: [10], layover: 10 },
  ])
  flows = assign(city, demand.by_destination([trip("AD", 120.0)]), [10, 5, 2, 10])

  expect is_near(flows.total_minutes / flows.trips, 27.75)
  for route, boardings in [60.0, 60.0, 10.0, 50.0] {
    expect is_near(flows.routes[route].boardings, boardings)
  }

  expect is_near(flows.direct_trips, 60.0) and is_near(flows.transfers[stop('C')], 60.0)
  expect is_near(flows.waiting_minutes(), 120.0 * 3.0 + 60.0 * 2.5)
}

test "boardings are split by frequency, and not by buses or by speed" {
  city = network_of([
    Line { path: "AB", minutes: [10], layover: 40 },
    Line { path: "AB", minutes: [15] },
  ])
  flows = assign(city, demand.by_destination([trip("AB", 90.0)]), [2, 2])
  expect is_near(flows.routes[0].boardings, 30.0) and is_near(flows.routes[1].boardings, 60.0)
}

test "a trip with no path is listed once, and changes nothing else" {
  city = network_of([Line { path: "AB", minutes: [10] }, Line { path: "CD", minutes: [5] }])
  trips = [trip("AB", 60.0), trip("CB", 7.0), trip("CB", 2.0), trip("AF", 0.0)]
  flows = assign(city, demand.by_destination(trips), [2, 1])
  expect flows.no_path == [NoPath { from: stop('C'), to: stop('B'), per_hour: 9.0 }]
  expect Assignment { ..flows, no_path: [] }
    == assign(city, demand.by_destination(trips[..1]), [2, 1])
}

test "every rider either arrives or is listed" (seed: u64) {
  var rng = random.new(seed)
  lines = random_lines(edit rng)
  trips = random_trips(edit rng)
  buses: List<Size> = lines.map(_ => rng.below(8))
  city = network_of(lines)
  flows = assign(city, demand.by_destination(trips), buses)

  served = trips.filter(wanted => model.trip_minutes(wanted, lines, buses) is not none)
  for wanted in trips.filter(wanted => wanted.per_hour > 0.0) {
    is_listed = flows.no_path.any(listed => listed.from == wanted.from and listed.to == wanted.to)
    expect is_listed != served.has(wanted)
  }

  expect flows.trips == served.sum(wanted => wanted.per_hour)
  expect flows.trips + flows.no_path.sum(listed => listed.per_hour)
    == trips.sum(wanted => wanted.per_hour)
  expect is_near(flows.total_minutes, model.total_minutes(trips, lines, buses))
  expect is_near(
    flows.routes.sum(route => route.boardings),
    flows.trips + flows.transfers.items.sum(),
  )

  var left_at = SideTable<StopId, F64>.filled(city.stops, 0.0)
  for wanted in served {
    left_at[wanted.from] += wanted.per_hour
    left_at[wanted.to] -= wanted.per_hour
  }

  for id: SegmentId, segment in city.segments {
    left_at[segment.from] -= flows.loads[id]
    left_at[segment.to] += flows.loads[id]
  }

  expect left_at.items.all(riders => is_near(riders, 0.0))
}

// Tenths of a minute are rounded as floats, which mustn't decide a tie. Thousandths are as close as
// two different times can be.
type TimeScale = whole | tenths | thousandths

fn scaled(line: Line, scale: TimeScale) -> Line {
  divisor = match scale {
    :whole => 1
    :tenths => 10
    :thousandths => 1000
  }

  Line {
    ..line,
    minutes: line.minutes.map(minutes => minutes.div(divisor, :down)),
    layover: line.layover.div(divisor, :down),
  }
}

test "boardings, waits, transfers and loads match the model's, even in ties" (
  seed: u64,
  scale: TimeScale,
) {
  var rng = random.new(seed)
  lines = random_lines(edit rng).map(line => scaled(line, scale))
  buses: List<Size> = lines.map(_ => rng.below(8))
  trips = random_trips(edit rng) + [trip("AF", 0.001)]
  flows = assign(network_of(lines), demand.by_destination(trips), buses)
  expected = model.flows(trips, lines, buses)

  expect is_near(flows.direct_trips, expected.direct_trips)
  for at, route in flows.routes {
    expect is_near(route.boardings, expected.boardings[at])
    expect is_near(route.waiting_minutes, expected.waiting_minutes[at])
  }

  for at, riders in expected.transfers { expect is_near(flows.transfers.items[at], riders) }
  for at, riders in expected.loads.flat_map(loads => loads) {
    expect is_near(flows.loads.items[at], riders)
  }
}

test "without layovers, the total is the waits plus the time on each segment" (seed: u64) {
  var rng = random.new(seed)
  lines = random_lines(edit rng).map(line => Line { ..line, layover: 0 })
  buses: List<Size> = lines.map(_ => rng.below(8))
  city = network_of(lines)
  flows = assign(city, demand.by_destination(random_trips(edit rng)), buses)

  var riding = 0.0
  for id: SegmentId, segment in city.segments { riding += flows.loads[id] * segment.minutes }
  expect is_near(flows.total_minutes, flows.waiting_minutes() + riding)
}

// Every amount in an assignment. The pattern names each field, so a new one can't be left out.
fn Assignment.amounts(self) -> List<F64> {
  Assignment { no_path: _, trips, direct_trips, total_minutes, routes, transfers, loads } = self
  var all: List<F64> = [trips, direct_trips, total_minutes]
  for route in routes {
    RouteUse { boardings, waiting_minutes, minutes_at_stake } = route
    all.extend([boardings, waiting_minutes, minutes_at_stake])
  }

  all + transfers.items + loads.items
}

// The samples have only six stops, so each is a destination several times over.
test "with several destinations in each parallel part, the riders to all of them add up" (
  seed: u64,
) {
  var rng = random.new(seed)
  lines = random_lines(edit rng)
  buses: List<Size> = lines.map(_ => rng.below(8))
  city = network_of(lines)
  var trips = List<demand.Trip>(), destinations = List<Destination>()
  while destinations.size < 3 * parallel_parts {
    more = random_trips(edit rng)
    trips.extend(more)
    destinations.append(demand.by_destination(more))
  }

  together = assign(city, destinations, buses)
  alone = destinations.map(destination => assign(city, [destination], buses))
  expect is_near(together.total_minutes, model.total_minutes(trips, lines, buses))
  expect together.no_path == alone.flat_map(flows => flows.no_path)

  parts = alone.map(flows => flows.amounts())
  for at, amount in together.amounts() { expect is_near(amount, parts.sum(part => part[at])) }
}
