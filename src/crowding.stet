// How full the buses are, and how far that is above the planner's load limit.
import ./assignment { Assignment }
import ./network { Network, Segment, SegmentId }

// Floats can leave a load that's exactly at a bound a little above it, so each bound has a margin.
// The two are meant to differ. The load limit's decides between plans, so it's as fine as their
// travel times are compared, and it's a share since a limit can be any size. Capacity is always
// 100%, and its margin, a hundred times as wide, only decides whether a warning is printed.
const limit_margin = 1e-10    // as a share of the limit
const capacity_margin = 1e-6  // in percentage points

pub type LoadLimit = Int where it >= 1  // in percent of a bus's capacity

pub data Crowding { segment: Segment, riders: F64, per_bus: F64, percent_full: F64 }

// Whether the segment's buses are fuller than the limit, by over a ten-billionth of it.
pub spec fn is_segment_over(
  at: Int,
  city: Network,
  flows: Assignment,
  buses: [Size],
  limit: LoadLimit,
) -> Bool {
  segment = city.segments.get(at) else return false
  riders = flows.loads.items.get(at) else return false
  per_bus = riders / (60.0 * city.frequencies(buses)[segment.route])
  capacity = F64(city.routes[segment.route].service.capacity)
  riders != 0.0 and 100.0 * per_bus / capacity > F64(limit) * (1.0 + 1e-10)
}

// The segments that have riders, and how full they are if each route has these buses.
pub fn by_segment(city: Network, flows: Assignment, buses: [Size]) -> List<Crowding> {
  claim every limit: LoadLimit {
    result.any(item => is_over_limit(item.percent_full, limit))
      == any at in 0..city.segments.size { is_segment_over(at, city, flows, buses, limit) }
  }

  frequencies = city.frequencies(buses)
  var used = List<Crowding>()
  for id: SegmentId, segment in city.segments {
    invariant every limit: LoadLimit {
      used.any(item => is_over_limit(item.percent_full, limit))
        == any at in 0..Int(id) { is_segment_over(at, city, flows, buses, limit) }
    }

    riders = flows.loads[id]
    if riders == 0.0 { continue }
    per_bus = riders / (60.0 * frequencies[segment.route])
    percent_full = 100.0 * per_bus / F64(city.routes[segment.route].service.capacity)
    used.push(Crowding { segment, riders, per_bus, percent_full })
  }

  used
}

pub fn Crowding.is_over_capacity(self) -> Bool { @percent_full > 100.0 + capacity_margin }

fn is_over_limit(percent_full: F64, limit: LoadLimit) -> Bool {
  percent_full > F64(limit) * (1.0 + limit_margin)
}

fn segments_over(
  city: Network,
  flows: Assignment,
  buses: [Size],
  limit: LoadLimit,
) -> List<Crowding> {
  by_segment(city, flows, buses).filter(item => is_over_limit(item.percent_full, limit))
}

fn Crowding.overload_hours(self, percent_full: F64, limit: LoadLimit) -> F64 {
  @riders * @segment.minutes / 60.0 * (percent_full - F64(limit)) / 100.0
}

// How many segments are over the limit, and the sum of their overloads.
pub data Overload { segments: Int = 0, hours: F64 = 0.0 }

pub fn overload(city: Network, flows: Assignment, buses: [Size], limit: LoadLimit) -> Overload {
  // No segment is missed, in either direction, and none is made up.
  claim (result.segments == 0)
    == every at in 0..city.segments.size { not is_segment_over(at, city, flows, buses, limit) }

  over = segments_over(city, flows, buses, limit)
  Overload {
    segments: over.size,
    hours: over.sum(item => item.overload_hours(item.percent_full, limit)),
  }
}

// Each route's overload if it had `added` more buses and the same riders. A route that would be
// left with no buses is passed over.
pub fn overload_by_route(
  city: Network,
  flows: Assignment,
  buses: [Size],
  added: Int,
  limit: LoadLimit,
) -> List<Overload> {
  var by_route = List.filled(city.routes.size, Overload {})
  for item in by_segment(city, flows, buses) {
    route = item.segment.route
    if buses[route] + added <= 0 { continue }
    percent_full = item.percent_full * F64(buses[route]) / F64(buses[route] + added)
    if is_over_limit(percent_full, limit) {
      by_route[route].segments += 1
      by_route[route].hours += item.overload_hours(percent_full, limit)
    }
  }

  by_route
}

// The overload of a plan if one of its routes went from `before` to `after`.
pub fn Overload.replacing(self, before: Overload, after: Overload) -> Overload {
  Overload {
    segments: @segments + (after.segments - before.segments),
    hours: @hours + (after.hours - before.hours),
  }
}

pub fn Overload.is_limit_kept(self) -> Bool { @segments == 0 }

// To the nearest thousandth of an hour. A half goes up even if floats have left it a little short,
// or else two plans with the same overload could seem to differ.
pub fn Overload.thousandths(self) -> F64 { (1000.0 * @hours + 1e-6).round() }

// The lower the better. Plans of the same rank are told apart by their total travel time.
pub fn Overload.rank(self) -> (Bool, F64) {
  if @is_limit_kept() { (false, 0.0) } else { (true, @thousandths()) }
}

// `buses_needed` is a whole number, but the limits on the input let it be too large for an Int.
pub data RouteOver { route: Size, peak_percent: F64, buses_needed: F64 }

// The routes that have a segment over the limit, in order.
pub fn routes_over(
  city: Network,
  flows: Assignment,
  buses: [Size],
  limit: LoadLimit,
) -> List<RouteOver> {
  over = segments_over(city, flows, buses, limit)
  var routes = List<RouteOver>()
  for route, count in buses {
    percents = over.filter(item => item.segment.route == route).map(item => item.percent_full)
    peak_percent = percents.max() else continue
    routes.push(RouteOver {
      route,
      peak_percent,
      buses_needed: buses_needed(peak_percent, count, limit),
    })
  }

  routes
}

// The fewest buses that would carry the same riders within the limit. Just rounding up would add a
// bus where floats leave an exact number a little high.
fn buses_needed(percent_full: F64, buses: Size, limit: LoadLimit) -> F64 {
  in_one_bus = percent_full * F64(buses)
  nearest = (in_one_bus / F64(limit)).round()
  if is_over_limit(in_one_bus / nearest, limit) { nearest + 1.0 } else { nearest }
}
