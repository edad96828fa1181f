// Why the search gives a time to exactly the stops that have a path. None of this depends on the
// order of the queue, or on how times are rounded.
part of strategy

spec data Goal { running: [Bool], destination: StopId }

spec fn Search.has_path(self, city: Network, from: StopId) -> Bool {
  paths.has_path(city, @goal.running, from, @goal.destination)
}

spec fn Search.is_reached(self, stop: StopId) -> Bool { @found.has_time_at(stop) }

spec fn Search.has_settled(self, stop: StopId) -> Bool { @is_settled.items.get(Int(stop)) == true }

spec fn Search.has_offer(self, at: Int) -> Bool {
  0 <= at < @offers.size and @offers.items[at] is not none
}

spec fn Search.will_settle(self, stop: StopId) -> Bool {
  any event in @queue.items() { event.step == :settle(stop) }
}

spec fn Event.is_for(self, at: Int, minutes: F64) -> Bool {
  @step is :consider(first) and Int(first) == at and @minutes == minutes
}

spec fn Search.will_consider(self, at: Int, minutes: F64) -> Bool {
  any event in @queue.items() { event.is_for(at, minutes) }
}

// A stop gets a time only if it has a path, and is then settled, now or later.
spec fn Search.stops_are_sound(self, city: Network) -> Bool {
  @found.minutes.size == city.stops.size
    and @is_settled.size == city.stops.size
    and @is_reached(@goal.destination)
    and every stop: StopId {
      @is_reached(stop) == (@has_settled(stop) or @will_settle(stop))
        and if @is_reached(stop) { @has_path(city, stop) }
    }
}

// A ride on a running route is offered only where there's a path, and stays in the queue until its
// stop has a time.
spec fn Search.offers_are_sound(self, city: Network) -> Bool {
  @offers.size == city.segments.size and every at, segment in city.segments {
    if @offers.items[at] is some(ride) and paths.is_served(segment, @goal.running) {
      @has_path(city, segment.from)
        and (@is_reached(segment.from) or @will_consider(at, ride.minutes_to_go))
    }
  }
}

// Just after an event is taken from the queue, the one offer that may be missing there is its own.
spec fn Search.offers_wait_in_queue_or_for(self, taken: Event, city: Network) -> Bool {
  every at, segment in city.segments {
    if @offers.items.get(at) is some(some(ride)) and paths.is_served(segment, @goal.running) {
      @is_reached(segment.from)
        or @will_consider(at, ride.minutes_to_go)
        or taken.is_for(at, ride.minutes_to_go)
    }
  }
}

spec fn Search.has_followed(self, city: Network, at: Int) -> Bool {
  @has_offer(at) or city.segments.get(at) is some(segment) and @has_settled(segment.from)
}

// No segment that leads to a settled stop has been overlooked.
spec fn Search.has_followed_all(self, city: Network) -> Bool {
  every at, segment in city.segments {
    if @has_settled(segment.to) { @has_followed(city, at) }
  }
}

spec fn Search.only_adds_offers_to(self, earlier: Search) -> Bool {
  identical(@found, earlier.found)
    and @is_settled == earlier.is_settled
    and @goal == earlier.goal
    and every at in 0..earlier.offers.size {
      if earlier.has_offer(at) { @has_offer(at) }
    }
    and every stop: StopId { @will_settle(stop) == earlier.will_settle(stop) }
}
