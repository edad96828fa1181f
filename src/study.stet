// What the planner enters, and what it asks of a plan. The spec functions at the end say that again
// for the claims. They're written apart from the code that they check, and have to stay that way.
import ./assignment { assign }
import ./crowding { LoadLimit, Overload }
import ./demand { Destination }
import ./fleet { Allocation, Fleet }
import ./network { Network, Route }

pub data Study {
  city: Network,
  destinations: List<Destination>,
  buses_today: List<Size>? = none,  // for each route
  frozen: List<Size> = [],          // the positions of the routes that keep today's buses
} where every route in frozen { buses_today is some(today) and route < today.size }

pub data FrozenBelowGuarantee {}

// Returns none if the route isn't frozen.
pub fn Study.frozen_at(self, route: Size) -> Size? {
  if @frozen.has(route) { (try @buses_today)[route] } else { none }
}

// The fewest buses that a plan can give each route: today's if it's frozen, and otherwise the
// minimum that its guarantee needs.
pub fn Study.floors(self) -> List<Size> {
  claim result.size == @city.routes.size and @is_freeze_kept(result)
  claim every at, route in @city.routes {
    if not @frozen.has(at) {
      result[at] == route.minimum_buses() and result[at] == guaranteed_buses(route)
    }
  }

  claim if @frozen.is_empty() { result == @city.minimum_buses() }
  claim if not @is_frozen_below_guarantee() {
    every at, route in @city.routes { result[at] >= route.minimum_buses() }
  }

  claim every buses: List<Size>, available: Fleet {
    if keeps_rules(buses, self, available) {
      every at in 0..result.size { result[at] <= buses[at] }
    }
  }

  var floors = @city.minimum_buses()
  for route in 0..floors.size {
    if @frozen_at(route) is some(buses) { floors[route] = buses }
  }

  floors
}

// The frozen routes that have too few buses today for their guarantees, in order.
pub fn Study.frozen_below_guarantee(self) -> List<Size> {
  claim result.is_empty() == not @is_frozen_below_guarantee()

  var below = List<Size>()
  for at, route in @city.routes {
    if @frozen_at(at) is some(buses) and buses < route.minimum_buses() { below.push(at) }
  }

  below
}

// Whether these buses fit the fleet and its reserve, and keep every guarantee and frozen route.
pub spec fn keeps_rules(buses: [Size], study: Study, available: Fleet) -> Bool {
  buses.size == study.city.routes.size
    and buses.sum() + available.reserve <= available.size
    and study.is_freeze_kept(buses)
    and every at, route in study.city.routes { route.is_guarantee_met(buses[at]) }
}

pub spec fn Study.is_freeze_kept(self, buses: [Size]) -> Bool {
  every at in 0..buses.size {
    if @frozen.has(at) { @buses_today is some(today) and today.get(at) == buses[at] }
  }
}

pub spec fn Study.is_frozen_below_guarantee(self) -> Bool {
  today = @buses_today else return false
  any at, route in @city.routes {
    @frozen.has(at) and at < today.size and not route.is_guarantee_met(today[at])
  }
}

pub spec fn guaranteed_buses(route: Route) -> Int {
  route.round_trip.units.ceil_div(route.service.max_headway.units)
}

// Whether the allocation has this study's routes, with their guarantees and the same ones frozen.
pub spec fn Study.sets_rules_of(self, allocation: Allocation) -> Bool {
  allocation.frozen == @frozen
    and allocation.buses.size == @city.routes.size
    and every at, route in @city.routes {
      @frozen.has(at) or allocation.floors.get(at) == guaranteed_buses(route)
    }
}

// Whether these buses make a better plan than the rival ones, once riders have chosen their routes.
pub spec fn Study.is_better(self, buses: [Size], rival: [Size], limit: LoadLimit?) -> Bool {
  if buses.size != @city.routes.size or rival.size != @city.routes.size { return false }
  ours = @overload(buses, limit)
  theirs = @overload(rival, limit)
  if (ours.segments == 0) != (theirs.segments == 0) { return ours.segments == 0 }
  if ours.segments != 0 and ours.thousandths() != theirs.thousandths() {
    return ours.thousandths() < theirs.thousandths()
  }

  @total_minutes(buses) < @total_minutes(rival)
    and @total_minutes(buses) < @total_minutes(rival) * (1.0 - 1e-10)
}

pub spec fn Study.is_same_or_better(self, buses: [Size], rival: [Size], limit: LoadLimit?) -> Bool {
  buses == rival or @is_better(buses, rival, limit)
}

// The riders' total travel time, once they've chosen their routes for these buses.
pub spec fn Study.total_minutes(self, buses: [Size]) -> F64 {
  assign(@city, @destinations, buses).total_minutes
}

// Without a limit, no segment is over.
pub spec fn Study.overload(self, buses: [Size], limit: LoadLimit?) -> Overload {
  percent = limit else return Overload {}
  crowding.overload(@city, assign(@city, @destinations, buses), buses, percent)
}
