// What it means for a trip to have a path, whatever its times and waits. Only claims use this.
import ./network { Network, Segment, StopId }

// For each route, whether it has any buses.
pub spec fn routes_running(buses: [Size]) -> [Bool] { buses.map(count => count > 0) }

pub spec fn is_served(segment: Segment, running: [Bool]) -> Bool {
  running.get(segment.route) else false
}

// Whether a rider can get there along at most `steps` segments, changing routes at any stop.
spec fn reaches(city: Network, running: [Bool], from: StopId, to: StopId, steps: Int) -> Bool {
  decreases max(steps, 0)

  if from == to { return true }
  steps > 0 and any segment in city.segments {
    segment.from == from
      and is_served(segment, running)
      and reaches(city, running, segment.to, to, steps - 1)
  }
}

spec data Steps { count: Int }

pub spec fn has_path(city: Network, running: [Bool], from: StopId, to: StopId) -> Bool {
  opaque

  any steps: Steps { reaches(city, running, from, to, steps.count) }
}

pub proof fn path_to_itself(city: Network, running: [Bool], stop: StopId) {
  claim has_path(city, running, stop, stop)
}

pub proof fn path_by_way_of(city: Network, running: [Bool], at: Int, to: StopId) {
  require 0 <= at < city.segments.size

  claim if is_served(city.segments[at], running)
      and has_path(city, running, city.segments[at].to, to) {
    has_path(city, running, city.segments[at].from, to)
  }

  segment = city.segments[at]
  prove every steps: Steps {
    if is_served(segment, running) and reaches(city, running, segment.to, to, steps.count) {
      has_path(city, running, segment.from, to)
    }
  } by {
    path_of(city, running, segment.from, to, Steps { count: max(steps.count, 0) + 1 })
  }
}

proof fn path_of(city: Network, running: [Bool], from: StopId, to: StopId, steps: Steps) {
  require reaches(city, running, from, to, steps.count)

  claim has_path(city, running, from, to)
}

// Whether these stops include the destination, and every stop that's one segment short of them.
pub spec fn is_closed(city: Network, running: [Bool], stops: [Bool], to: StopId) -> Bool {
  stops.get(Int(to)) == true and every segment in city.segments {
    if is_served(segment, running) and stops.get(Int(segment.to)) == true {
      stops.get(Int(segment.from)) == true
    }
  }
}

pub proof fn no_path_from_outside(city: Network, running: [Bool], stops: [Bool], to: StopId) {
  require is_closed(city, running, stops, to)

  claim every from: StopId {
    if has_path(city, running, from, to) { stops.get(Int(from)) == true }
  }

  prove every steps: Steps {
    every from: StopId {
      if reaches(city, running, from, to, steps.count) { stops.get(Int(from)) == true }
    }
  } by {
    none_within(city, running, stops, to, steps.count)
  }
}

proof fn none_within(city: Network, running: [Bool], stops: [Bool], to: StopId, steps: Int) {
  require is_closed(city, running, stops, to)
  decreases max(steps, 0)

  claim every from: StopId {
    if reaches(city, running, from, to, steps) { stops.get(Int(from)) == true }
  }

  if steps > 0 { none_within(city, running, stops, to, steps - 1) }
}
