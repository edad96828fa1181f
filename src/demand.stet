// The trips that people want to make.
import ./network { StopId }

// The limit is only there to keep totals finite.
pub type TripRate = F64 where 0.0 <= it <= 1e9, "must be from 0 to 1,000,000,000"

pub data Trip { from: StopId, to: StopId, per_hour: TripRate } where from != to

// All the trips to one stop, as trips per hour from each origin. Their riders share a strategy.
pub data Destination { stop: StopId, origins: Map<StopId, F64> }

pub spec fn has_demand(destinations: [Destination], from: StopId, to: StopId) -> Bool {
  destinations.any(destination => destination.stop == to and destination.origins.has(from))
}

// Adds up the trips between the same two stops, and leaves out those that nobody makes.
pub fn by_destination(trips: [Trip]) -> List<Destination> {
  claim every from: StopId, to: StopId {
    has_demand(result, from, to)
      == trips.any(trip => trip.from == from and trip.to == to and trip.per_hour > 0.0)
  }

  claim every a in 0..result.size, b in 0..a { result[a].stop != result[b].stop }

  var groups = Map<StopId, Map<StopId, F64>>()
  for trip in trips {
    if trip.per_hour == 0.0 { continue }
    edit origins = groups.get_or_insert(trip.to, Map())
    origins.get_or_insert(trip.from, 0.0) += trip.per_hour
  }

  groups.map((stop, origins) => Destination { stop, origins })
}
