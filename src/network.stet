// Stops, routes and the service that each route is guaranteed.
import unicode

// Times are exact as they're entered, so that rounding can't decide whether a guarantee is met.
// The limit, of nearly two years, is only there to keep sums of them accurate.
pub type Minutes = Decimal(3)
pub type Layover = Minutes where 0 <= it <= 1_000_000, "must be from 0 to 1,000,000"
pub type Span = Minutes where 0 < it <= 1_000_000, "must be above 0, and at most 1,000,000"
pub type RoundTrip = Minutes where it > 0
pub type Capacity = Int where it >= 1, "must be at least 1"

pub type StopId = index of Network.stops
pub type SegmentId = index of Network.segments

pub data Stop { name: Text, arrivals: List<SegmentId> = [] }

// What the planner says about a route, apart from where it goes.
pub data Service { name: Text, max_headway: Span, layover: Layover, capacity: Capacity }

pub data Route { service: Service, round_trip: RoundTrip }

// A bus's run from one stop to the next, as it's entered.
pub data Leg { from: StopId, to: StopId, minutes: Span } where from != to

// A leg in its place on a route. Each route's segments form a ring, which is one round trip.
pub data Segment {
  route: Size,
  from: StopId,
  to: StopId,
  minutes: F64,
  layover: F64,  // how long the bus stands at `from`, which only delays those already aboard
  previous: SegmentId,
  next: SegmentId,
  // How many segments a rider who boards here can ride without coming back to `from`.
  longest_ride: Size,
}

pub type Network {
  pub readonly stops: List<Stop>,
  pub readonly routes: List<Route> = [],
  pub readonly segments: List<Segment> = [],
}
  // A bus goes from each segment to one on its own route, which starts where that one ended.
  claim every at in 0..@segments.size { is_linked(@segments, at) }

  claim every segment in @segments {
    segment.route < @routes.size and Int(segment.to) < @stops.size and segment.longest_ride >= 1
  }

  // A stop's arrivals are exactly the segments that end there.
  claim every at, stop in @stops {
    every id: SegmentId {
      stop.arrivals.has(id) == (Int(id) < @segments.size and Int(@segments[id].to) == at)
    }
  }

pub spec fn is_linked(segments: [Segment], at: Int) -> Bool {
  segment = segments.get(at) else return false
  before = segments.get(Int(segment.previous)) else return false
  before.route == segment.route and before.to == segment.from and Int(before.next) == at
}

pub fn Network.new(stop_names: [Text]) -> Network {
  Network { stops: stop_names.map(name => Stop { name }) }
}

pub fn Network.find_stop(self, name: Str) -> StopId? {
  key = unicode.name_key(name)
  StopId(try @stops.find_where(stop => unicode.name_key(stop.name) == key))
}

pub fn Network.find_route(self, name: Str) -> Size? {
  key = unicode.name_key(name)
  @routes.find_where(route => unicode.name_key(route.service.name) == key)
}

// Whether the legs as they're entered end where they began.
pub spec fn is_loop(legs: [Leg]) -> Bool {
  legs.size > 0 and legs[legs.size - 1].to == legs[0].from
}

pub spec fn has_leg(legs: [Leg], from: StopId, to: StopId) -> Bool {
  legs.any(leg => leg.from == from and leg.to == to)
}

// In thousandths of a minute. A bus runs a loop once, and any other route there and back.
pub spec fn round_trip_units(legs: [Leg], layover: Layover) -> Int {
  one_way = legs.sum(leg => leg.minutes.units)
  layover.units + if is_loop(legs) { one_way } else { 2 * one_way }
}

pub fn Network.add_route(edit self, take service: Service, legs: [Leg]) {
  require not legs.is_empty(), every at in 1..legs.size { legs[at].from == legs[at - 1].to }

  // The route keeps the guarantee that it was given, and the other routes are left alone.
  claim @routes.size == old @routes.size + 1 and (old @routes).is_prefix_of(@routes)
  claim @routes[old @routes.size].service == old service
  claim @routes[old @routes.size].round_trip.units == round_trip_units(legs, (old service).layover)

  // Its buses run exactly the legs that were entered, and their reverse unless it's a loop.
  claim (old @segments).is_prefix_of(@segments)
  claim every segment in @segments[old @segments.size..] { segment.route == old @routes.size }
  claim every from: StopId, to: StopId {
    @segments[old @segments.size..].any(segment => segment.from == from and segment.to == to)
      == (has_leg(legs, from, to) or not is_loop(legs) and has_leg(legs, to, from))
  }

  ring = round_trip_legs(legs)
  first = @segments.size
  for at, leg in ring {
    @stops[leg.to].arrivals.push(SegmentId(first + at))
    @segments.push(Segment {
      route: @routes.size,
      from: leg.from,
      to: leg.to,
      minutes: F64(leg.minutes),
      layover: if at == 0 { F64(service.layover) } else { 0.0 },
      previous: SegmentId(first + (at - 1).floor_mod(ring.size)),
      next: SegmentId(first + (at + 1) % ring.size),
      longest_ride: legs_before_return(ring, at),
    })
  }

  round_trip = ring.sum(leg => leg.minutes) + service.layover
  @routes.push(Route { service, round_trip })
}

// Legs that end where they began are a whole round trip. Otherwise the bus returns the same way.
fn round_trip_legs(legs: [Leg]) -> List<Leg> {
  claim result.size == if is_loop(legs) { legs.size } else { 2 * legs.size }
  claim legs.is_prefix_of(result)
  claim every at in legs.size..result.size {
    result[at].from == legs[result.size - 1 - at].to
      and result[at].to == legs[result.size - 1 - at].from
  }

  claim every from: StopId, to: StopId {
    has_leg(result, from, to)
      == (has_leg(legs, from, to) or not is_loop(legs) and has_leg(legs, to, from))
  }

  claim result.sum(leg => leg.minutes.units) == round_trip_units(legs, 0)

  var ring = copy legs
  if legs[legs.size - 1].to != legs[0].from {
    for leg in reverse legs { ring.push(Leg { ..leg, from: leg.to, to: leg.from }) }
  }

  ring
}

fn legs_before_return(ring: [Leg], start: Size) -> Size {
  claim if start < ring.size { result >= 1 }

  var count = 0
  while ring[(start + count) % ring.size].to != ring[start].from { count += 1 }
  count
}

// The headway is the round trip divided by the buses. This says the same without dividing.
pub spec fn Route.is_guarantee_met(self, buses: Int) -> Bool {
  @round_trip.units <= buses * @service.max_headway.units
}

pub fn Route.minimum_buses(self) -> Size {
  claim result >= 1
  claim @is_guarantee_met(result) and not @is_guarantee_met(result - 1)
  claim every buses: Int { @is_guarantee_met(buses) == (buses >= result) }

  @round_trip.units.ceil_div(@service.max_headway.units)
}

// For each route, the buses that its guarantee needs.
pub fn Network.minimum_buses(self) -> List<Size> { @routes.map(route => route.minimum_buses()) }

// For each route, how many buses run each of its segments in a minute.
pub fn Network.frequencies(self, buses: [Size]) -> List<F64> {
  claim result.size == @routes.size
  claim every route in 0..result.size {
    route < buses.size and (result[route] != 0.0) == (buses[route] > 0)
  }

  List.filled_by(@routes.size, route => @routes[route].frequency(buses[route]))
}

fn Route.frequency(self, buses: Size) -> F64 {
  claim (result != 0.0) == (buses > 0)

  // This equals F64(@round_trip), but the prover can see that it's above 0.
  minutes = F64(@round_trip.units) / F64(Minutes(1).units)
  F64(buses) / minutes
}
