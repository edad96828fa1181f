// The list of trips with no path, in the order that an assignment builds it.
part of assignment

spec fn stranded(city: Network, running: [Bool], destination: Destination) -> [NoPath] {
  destination.origins.entry_list()
    .filter(origin => not paths.has_path(city, running, origin.key, destination.stop))
    .map(origin => NoPath { from: origin.key, to: destination.stop, per_hour: origin.value })
}

spec fn all_stranded(city: Network, running: [Bool], destinations: [Destination]) -> [NoPath] {
  destinations.flat_map(destination => stranded(city, running, destination))
}

// The same trips as `stranded`, told by their times in a strategy.
spec fn without_a_time(best: Strategy, destination: Destination) -> [NoPath] {
  destination.origins.entry_list()
    .filter(origin => not best.has_time_at(origin.key))
    .map(origin => NoPath { from: origin.key, to: destination.stop, per_hour: origin.value })
}

proof fn stranded_is_exact(city: Network, running: [Bool], destination: Destination) {
  claim every trip in stranded(city, running, destination) {
    trip.to == destination.stop
      and destination.origins.has(trip.from)
      and not paths.has_path(city, running, trip.from, trip.to)
  }

  claim every from, _ in destination.origins {
    paths.has_path(city, running, from, destination.stop)
      or stranded(city, running, destination).any(trip => trip.from == from)
  }
}

proof fn all_stranded_is_exact(city: Network, running: [Bool], destinations: [Destination]) {
  claim lists_the_stranded(all_stranded(city, running, destinations), city, running, destinations)

  if destinations.last() is some(last) {
    earlier = destinations[..destinations.size - 1]
    all_stranded_is_exact(city, running, earlier)
    stranded_is_exact(city, running, last)
  }
}
