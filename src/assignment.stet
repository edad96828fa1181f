// Sends the riders through the network by their best strategies, and adds up what happens to them.
// Every amount is for one hour.
import parallel
import ./demand { Destination }
import ./network { Network, SegmentId, StopId }
import ./strategy { Ride, Strategy }

// This is fixed, so that sums are rounded alike however many cores there are.
const parallel_parts = 16

pub data RouteUse {
  boardings: F64 = 0.0,
  waiting_minutes: F64 = 0.0,
  // The minutes that riders save by taking this route's bus when it comes, and not waiting on. To a
  // first approximation, 1% more buses on the route saves 1% of this.
  minutes_at_stake: F64 = 0.0,
}

pub data NoPath { from: StopId, to: StopId, per_hour: F64 }

pub data Assignment {
  no_path: List<NoPath> = [],  // These trips are in none of the other fields.
  trips: F64 = 0.0,
  direct_trips: F64 = 0.0,
  total_minutes: F64 = 0.0,
  routes: List<RouteUse>,
  transfers: SideTable<StopId, F64>,
  loads: SideTable<SegmentId, F64>,
}

pub fn Assignment.waiting_minutes(self) -> F64 { @routes.sum(route => route.waiting_minutes) }

pub fn assign(city: Network, destinations: [Destination], buses: [Size]) -> Assignment {
  frequencies = city.frequencies(buses)
  empty = Assignment {
    routes: List.filled(city.routes.size, RouteUse {}),
    transfers: SideTable.filled(city.stops, 0.0),
    loads: SideTable.filled(city.segments, 0.0),
  }

  parallel.fold(
    destinations.size,
    parallel_parts,
    empty,
    (edit sum, at) => sum.add_destination(city, frequencies, destinations[at]),
    (edit sum, take later) => sum.merge(later),
  )
}

fn Assignment.add_destination(
  edit self,
  city: Network,
  frequencies: [F64],
  destination: Destination,
) {
  best = strategy.best_strategy(city, frequencies, destination.stop)
  starting = @start_trips(city, best, destination)
  var changing = SideTable<StopId, F64>.filled(city.stops, 0.0)

  // In this order, everyone has reached a stop before any ride leaves it.
  for ride in reverse best.rides {
    from = ride.first.from
    to = ride.last.to
    if starting[from] + changing[from] == 0.0 { continue }
    share = frequencies[ride.first.route] / best.frequency[from]
    riders = share * (starting[from] + changing[from])
    @carry(city, best, ride, riders)

    if to == destination.stop {
      @direct_trips += share * starting[from]
    } else {
      changing[to] += riders
      @transfers[to] += riders
    }
  }
}

// Sets aside the trips that have no path, and returns how many of the others start at each stop.
fn Assignment.start_trips(
  edit self,
  city: Network,
  best: Strategy,
  destination: Destination,
) -> SideTable<StopId, F64> {
  var starting = SideTable<StopId, F64>.filled(city.stops, 0.0)
  for origin, per_hour in destination.origins {
    if best.has_path_from(origin) {
      starting[origin] = per_hour
      @trips += per_hour
      @total_minutes += per_hour * best.minutes[origin]
    } else {
      @no_path.push(NoPath { from: origin, to: destination.stop, per_hour })
    }
  }

  starting
}

fn Assignment.carry(edit self, city: Network, best: Strategy, ride: Ride, riders: F64) {
  edit route = @routes[ride.first.route]
  route.boardings += riders
  route.waiting_minutes += riders / best.frequency[ride.first.from]
  route.minutes_at_stake += riders * (best.minutes[ride.first.from] - ride.minutes_to_go)

  var segment = ride.first
  loop {
    @loads[segment] += riders
    if segment == ride.last { break }
    segment = segment.next
  }
}

fn Assignment.merge(edit self, other: Assignment) {
  @no_path.extend(other.no_path)
  @trips += other.trips
  @direct_trips += other.direct_trips
  @total_minutes += other.total_minutes
  for at, route in other.routes {
    @routes[at].boardings += route.boardings
    @routes[at].waiting_minutes += route.waiting_minutes
    @routes[at].minutes_at_stake += route.minutes_at_stake
  }

  for at, riders in other.transfers.items { @transfers.items[at] += riders }
  for at, riders in other.loads.items { @loads.items[at] += riders }
}
