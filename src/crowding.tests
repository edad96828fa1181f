import random
import ./demand
import ./model
import ./samples { Line, is_near, network_of, random_lines, random_trips, trip }

fn overload_on(line: Line, trips: [demand.Trip], buses: Size, limit: LoadLimit) -> Overload {
  city = network_of([line])
  overload(city, assignment.assign(city, demand.by_destination(trips), [buses]), [buses], limit)
}

// The bus comes every 65 minutes, so it carries 130 of the 120 riders an hour.
test "120 riders on a 30-minute run, 130% full under a limit of 100, make 18 hours" {
  line = Line { path: "AB", minutes: [30], layover: 5, capacity: 100 }
  one_way = overload_on(line, [trip("AB", 120.0)], 1, 100)
  expect one_way.segments == 1 and is_near(one_way.hours, 18.0)

  both_ways = overload_on(line, [trip("AB", 120.0), trip("BA", 120.0)], 1, 100)
  expect both_ways.segments == 2 and is_near(both_ways.hours, 36.0)
}

// Each bus has 48 places an hour. Floats put some of these loads a little above the limit.
test "exactly the limit isn't over it, but a millionth of a rider more is" {
  line = Line { path: "AB", minutes: [15], layover: 20, capacity: 40 }
  for limit in [1, 70, 100, 110, 1_000_000] {
    for buses in 1..=25 {
      riders = F64(48 * buses * limit) / 100.0
      expect overload_on(line, [trip("AB", riders)], buses, limit) == Overload {}
      if limit <= 110 {
        expect overload_on(line, [trip("AB", riders + 1e-6)], buses, limit).segments == 1
      }
    }
  }
}

// The bus has 100 places an hour, so each rider is a percentage point.
test "a load can be over a limit of 100%, and still too near it to be over capacity" {
  city = network_of([Line { path: "AB", minutes: [30], capacity: 100 }])
  (excess, expected) = each(
    (0.5e-8, (false, false)),
    (2e-8, (true, false)),
    (0.5e-6, (true, false)),
    (2e-6, (true, true)),
  )
  flows = assignment.assign(city, demand.by_destination([trip("AB", 100.0 + excess)]), [1])
  load = by_segment(city, flows, [1])[0]
  expect (is_over_limit(load.percent_full, 100), load.is_over_capacity()) == expected
}

fn rank_of(hours: F64) -> (Bool, F64) { Overload { segments: 1, hours }.rank() }

test "overloads are compared to the nearest thousandth, but the least is worse than none" {
  expect Overload {}.rank() < rank_of(1e-9)
  expect rank_of(1e-9) == rank_of(0.00049) and rank_of(0.00049) < rank_of(0.00051)
  expect rank_of(2.0006) == rank_of(2.0014) and rank_of(2.0014) < rank_of(2.0016)
  expect rank_of(212.8125 - 1e-12) == rank_of(212.813)
  expect Overload { segments: 9, hours: 1.0 }.rank() == rank_of(1.0)
}

// A route may have no buses, as in today's service.
test "the segments that are over, and their overload, match the model's" (seed: u64) {
  var rng = random.new(seed)
  lines = samples.with_random_capacities(random_lines(edit rng), edit rng)
  trips = random_trips(edit rng)
  buses: List<Size> = lines.map(_ => rng.below(5))
  limit = rng.between(1, 150)
  city = network_of(lines)
  found = overload(city, assignment.assign(city, demand.by_destination(trips), buses), buses, limit)

  expected = model.runs_over(limit, model.flows(trips, lines, buses).loads, lines, buses)
  expect found.segments == expected.size
  expect is_near(found.hours, expected.sum(run => run.hours))
}

test "the routes that are over, their peaks and the buses needed match the model's" (seed: u64) {
  var rng = random.new(seed)
  lines = samples.with_random_capacities(random_lines(edit rng), edit rng)
  trips = random_trips(edit rng)
  buses: List<Size> = lines.map(_ => rng.between(1, 4))
  limit = 10 * rng.between(2, 15)
  city = network_of(lines)
  flows = assignment.assign(city, demand.by_destination(trips), buses)
  found = routes_over(city, flows, buses, limit)

  loads = model.flows(trips, lines, buses).loads
  runs = model.runs_over(limit, loads, lines, buses)
  expect found.map(over => Int(over.route)) == Set.of(runs.map(run => run.route)).keys()
  for over in found {
    peak = runs.filter(run => run.route == over.route).map(run => run.percent_full).max()
    expect peak is some(percent) and is_near(over.peak_percent, percent)

    var more = copy buses
    while model.runs_over(limit, loads, lines, more).any(run => run.route == over.route) {
      more[over.route] += 1
    }

    expect over.buses_needed == F64(more[over.route])
  }
}
