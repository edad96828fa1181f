// Sends the riders through the network by their best strategies, and adds up what happens to them.
// Every amount is for one hour.
part proofs/assignment

import parallel
import ./demand { Destination }
import ./network { Network, SegmentId, StopId }
import ./paths
import ./strategy { Ride, Strategy }

// This is fixed, so that sums are rounded alike however many cores there are.
const parallel_parts = 16

pub data RouteUse {
  boardings: F64 = 0.0,
  waiting_minutes: F64 = 0.0,
  // The minutes that riders save by taking this route's bus when it comes, and not waiting on. To a
  // first approximation, 1% more buses on the route saves 1% of this.
  minutes_at_stake: F64 = 0.0,
}

pub data NoPath { from: StopId, to: StopId, per_hour: F64 }

pub data Assignment {
  no_path: List<NoPath> = [],  // These trips are in none of the other fields.
  trips: F64 = 0.0,
  direct_trips: F64 = 0.0,
  total_minutes: F64 = 0.0,
  routes: List<RouteUse>,
  transfers: SideTable<StopId, F64>,
  loads: SideTable<SegmentId, F64>,
}

pub fn Assignment.waiting_minutes(self) -> F64 { @routes.sum(route => route.waiting_minutes) }

// Whether a trip is listed exactly when somebody wants to make it, and it has no path.
pub spec fn lists_the_stranded(
  listed: [NoPath],
  city: Network,
  running: [Bool],
  destinations: [Destination],
) -> Bool {
  every from: StopId, to: StopId {
    listed.any(trip => trip.from == from and trip.to == to)
      == (demand.has_demand(destinations, from, to) and not paths.has_path(city, running, from, to))
  }
}

pub fn assign(city: Network, destinations: [Destination], buses: [Size]) -> Assignment {
  require buses.size == city.routes.size

  claim lists_the_stranded(result.no_path, city, paths.routes_running(buses), destinations)

  // Each is listed once, with the number of people who want to make it.
  claim identical(result.no_path, all_stranded(city, paths.routes_running(buses), destinations))

  frequencies = city.frequencies(buses)
  spec running = paths.routes_running(buses)
  prove strategy.running_at(frequencies) == running

  count = destinations.size
  parts = parallel.filled_by(parallel_parts, at => {
    assign_part(city, frequencies, destinations[part_start(count, at)..part_start(count, at + 1)])
  })

  var sum = Assignment.empty(city)
  for at, part in parts {
    invariant identical(
      sum.no_path,
      all_stranded(city, running, destinations[..part_start(count, at)]),
    )

    sum.merge(part)
  }

  proof all_stranded_is_exact(city, running, destinations)
  sum
}

fn part_start(count: Size, part: Int) -> Int { count * part / parallel_parts }

fn Assignment.empty(city: Network) -> Assignment {
  Assignment {
    routes: List.filled(city.routes.size, RouteUse {}),
    transfers: SideTable.filled(city.stops, 0.0),
    loads: SideTable.filled(city.segments, 0.0),
  }
}

fn assign_part(city: Network, frequencies: [F64], destinations: [Destination]) -> Assignment {
  claim identical(
    result.no_path,
    all_stranded(city, strategy.running_at(frequencies), destinations),
  )

  var sum = Assignment.empty(city)
  for destination in destinations { sum.add_destination(city, frequencies, destination) }
  sum
}

fn Assignment.add_destination(
  edit self,
  city: Network,
  frequencies: [F64],
  destination: Destination,
) {
  claim identical(
    @no_path,
    old @no_path + stranded(city, strategy.running_at(frequencies), destination),
  )

  best = strategy.best_strategy(city, frequencies, destination.stop)
  starting = @start_trips(city, best, destination)
  var changing = SideTable<StopId, F64>.filled(city.stops, 0.0)

  // In this order, everyone has reached a stop before any ride leaves it.
  for ride in reverse best.rides {
    from = ride.first.from
    to = ride.last.to
    if starting[from] + changing[from] == 0.0 { continue }
    share = frequencies[ride.first.route] / best.frequency[from]
    riders = share * (starting[from] + changing[from])
    @carry(city, best, ride, riders)

    if to == destination.stop {
      @direct_trips += share * starting[from]
    } else {
      changing[to] += riders
      @transfers[to] += riders
    }
  }
}

// Sets aside the trips that have no path, and returns how many of the others start at each stop.
fn Assignment.start_trips(
  edit self,
  city: Network,
  best: Strategy,
  destination: Destination,
) -> SideTable<StopId, F64> {
  claim every origin, _ in destination.origins { Int(origin) < best.minutes.size }
  claim identical(@no_path, old @no_path + without_a_time(best, destination))

  var starting = SideTable<StopId, F64>.filled(city.stops, 0.0)
  for origin, per_hour in destination.origins {
    if best.has_path_from(origin) {
      starting[origin] = per_hour
      @trips += per_hour
      @total_minutes += per_hour * best.minutes[origin]
    } else {
      @no_path.push(NoPath { from: origin, to: destination.stop, per_hour })
    }
  }

  starting
}

fn Assignment.carry(edit self, city: Network, best: Strategy, ride: Ride, riders: F64) {
  edit route = @routes[ride.first.route]
  route.boardings += riders
  route.waiting_minutes += riders / best.frequency[ride.first.from]
  route.minutes_at_stake += riders * (best.minutes[ride.first.from] - ride.minutes_to_go)

  var segment = ride.first
  loop {
    @loads[segment] += riders
    if segment == ride.last { break }
    segment = segment.next
  }
}

fn Assignment.merge(edit self, other: Assignment) {
  claim identical(@no_path, old @no_path + other.no_path)

  @no_path.extend(other.no_path)
  @trips += other.trips
  @direct_trips += other.direct_trips
  @total_minutes += other.total_minutes
  for at, route in other.routes {
    @routes[at].boardings += route.boardings
    @routes[at].waiting_minutes += route.waiting_minutes
    @routes[at].minutes_at_stake += route.minutes_at_stake
  }

  for at, riders in other.transfers.items { @transfers.items[at] += riders }
  for at, riders in other.loads.items { @loads.items[at] += riders }
}
