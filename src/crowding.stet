// How full the buses are.
import ./assignment { Assignment }
import ./network { Network, Segment, SegmentId }

pub data Crowding { segment: Segment, riders: F64, per_bus: F64, percent_full: F64 }

// The segments that have riders, and how full they are if each route has these buses.
pub fn by_segment(city: Network, flows: Assignment, buses: [Size]) -> List<Crowding> {
  frequencies = city.frequencies(buses)
  var used = List<Crowding>()
  for id: SegmentId, segment in city.segments {
    riders = flows.loads[id]
    if riders == 0.0 { continue }
    per_bus = riders / (60.0 * frequencies[segment.route])
    percent_full = 100.0 * per_bus / F64(city.routes[segment.route].service.capacity)
    used.push(Crowding { segment, riders, per_bus, percent_full })
  }

  used
}

// A bus that's exactly full mustn't count because of rounding.
pub fn Crowding.is_over_capacity(self) -> Bool { @percent_full > 100.0 + 1e-6 }
