// Finds the routes that riders should accept at each stop, on their way to one destination. This is
// the "optimal strategy" of Spiess and Florian (1989).
//
// Buses arrive at random, so a rider who accepts several routes waits 1 / (the sum of their
// frequencies), and boards each in proportion to its frequency. One more route is worth accepting
// if boarding it now beats waiting on for the others. As in Dijkstra's algorithm, the search works
// outward from the destination, so each stop is offered its rides from the quickest to the slowest.
part proofs/strategy

import ./network { Network, SegmentId, StopId }
import ./paths

// Times that are closer than this, in minutes, differ only by rounding.
const tie = 1e-9

// An infinite time means that there's no path, so one that overflowed has to stop the program. The
// limits on the input keep every time far below this.
type Time = F64 where it < 1e50

// A rider boards at the start of `first`, and gets off at the end of `last`.
pub data Ride {
  first: SegmentId,
  last: SegmentId,
  minutes_to_go: Time,  // from boarding until the destination, with any later waits and rides
}

pub data Strategy {
  // The expected time from each stop, with its wait. It's infinite if there's no path.
  minutes: SideTable<StopId, F64>,
  // How many acceptable buses leave each stop in a minute.
  frequency: SideTable<StopId, F64>,
  // The acceptable rides. Each comes after all those that its riders may take next.
  rides: List<Ride>,
}

pub fn Strategy.has_path_from(self, stop: StopId) -> Bool { @minutes[stop] < F64.infinity() }

pub spec fn Strategy.has_time_at(self, stop: StopId) -> Bool {
  @minutes.items.get(Int(stop)) is some(minutes) and minutes < F64.infinity()
}

pub spec fn running_at(frequencies: [F64]) -> [Bool] {
  frequencies.map(frequency => frequency != 0.0)
}

// `frequencies` has each route's buses per minute.
pub fn best_strategy(city: Network, frequencies: [F64], destination: StopId) -> Strategy {
  claim result.minutes.size == city.stops.size
  claim every from: StopId {
    if Int(from) < city.stops.size {
      result.has_path_from(from) == paths.has_path(city, running_at(frequencies), from, destination)
    }
  }

  var search = Search {
    found: Strategy {
      minutes: SideTable.filled(city.stops, F64.infinity()),
      frequency: SideTable.filled(city.stops, 0.0),
      rides: [],
    },
    is_settled: SideTable.filled(city.stops, false),
    offers: SideTable.filled(city.segments, none),
    queue: Heap(),
    goal: proof_only(Goal { running: running_at(frequencies), destination }),
  }

  search.set_minutes(destination, 0.0)
  proof paths.path_to_itself(city, running_at(frequencies), destination)

  while search.queue.pop(is_sooner) is some(event) {
    invariant search.stops_are_sound(city)
    invariant search.offers_are_sound(city)
    invariant search.has_followed_all(city)

    prove search.offers_wait_in_queue_or_for(event, city)
    match event.step {
      :settle(stop) => search.settle(city, stop)
      :consider(first) => {
        // If the times differ, a quicker offer has replaced the one that this event was for.
        if search.offers[first] is some(ride) and ride.minutes_to_go == event.minutes {
          search.consider(ride, first.from, frequencies[first.route])
        }
      }
    }
  }

  proof paths.no_path_from_outside(
    city,
    running_at(frequencies),
    search.is_settled.items,
    destination,
  )
  search.found
}

data Search {
  found: Strategy,
  is_settled: SideTable<StopId, Bool>,
  offers: SideTable<SegmentId, Ride?>,  // the best ride so far that starts with each segment
  queue: Heap<Event>,
  goal: ProofOnly<Goal>,
}

data Event { minutes: F64, step: Step }
type Step = settle(StopId) | consider(SegmentId)

fn is_sooner(a: Event, b: Event) -> Bool { a.minutes < b.minutes }

fn Search.set_minutes(edit self, stop: StopId, minutes: Time) {
  @found.minutes[stop] = minutes
  @queue.push(Event { minutes, step: :settle(stop) }, is_sooner)
}

// Nothing in the queue can improve this stop any more, so the rides that end here can be offered.
fn Search.settle(edit self, city: Network, stop: StopId) {
  proved require @offers_are_sound(city), @has_path(city, stop), @is_settled.size == city.stops.size

  claim @offers_are_sound(city)
  claim if (old self).has_followed_all(city) { @has_followed_all(city) }
  claim identical(@found, old @found)
    and @goal == old @goal
    and @is_settled.size == old @is_settled.size
  claim every other: StopId {
    @has_settled(other) == (other == stop or (old self).has_settled(other))
  }

  claim every other: StopId { @will_settle(other) == (old self).will_settle(other) }

  if @is_settled[stop] { return }
  @is_settled[stop] = true
  spec settled = self
  for done, last in stop.arrivals {
    invariant @only_adds_offers_to(settled)
    invariant every id in city.stops[stop].arrivals[..done] { @has_followed(city, Int(id)) }

    @offer_rides_ending(city, last)
  }
}

fn Search.offer_rides_ending(edit self, city: Network, last: SegmentId) {
  proved require @offers_are_sound(city),
    Int(last) < city.segments.size,
    @has_path(city, city.segments[last].to)

  claim @only_adds_offers_to(old self)
  claim @offers_are_sound(city)
  claim @has_followed(city, Int(last))

  var first = last, length = 1, minutes_to_go = @found.minutes[last.to]
  loop {
    invariant @only_adds_offers_to(old self)
    invariant @offers_are_sound(city)
    invariant first == last and length == 1 or @has_followed(city, Int(last))
    invariant Int(first) < city.segments.size
    invariant if paths.is_served(city.segments[first], @goal.running) {
      @has_path(city, city.segments[first].to)
    }

    invariant city.segments[first].route == city.segments[last].route

    segment = city.segments[first]
    proof paths.path_by_way_of(city, @goal.running, Int(first), @goal.destination)
    minutes_to_go += segment.minutes

    // That stop was settled first, so anyone from further back does better to get off there.
    if @is_settled[segment.from] { return }

    // A longer ride passes its own stop again, so it would count the same bus twice.
    if length <= segment.longest_ride { @offer(Ride { first, last, minutes_to_go }) }

    minutes_to_go += segment.layover
    first = segment.previous
    length += 1
  }
}

// In a tie the earlier offer stands, which is the one that stays aboard longer.
fn Search.offer(edit self, ride: Ride) {
  if @offers[ride.first] is some(best) and best.minutes_to_go <= ride.minutes_to_go + tie { return }
  @offers[ride.first] = ride
  @queue.push(Event { minutes: ride.minutes_to_go, step: :consider(ride.first) }, is_sooner)
}

fn Search.consider(edit self, ride: Ride, stop: StopId, frequency: F64) {
  claim identical(@offers, old @offers) and @is_settled == old @is_settled and @goal == old @goal
  claim every event in (old @queue).items() {
    any kept in @queue.items() { identical(kept, event) }
  }

  claim every other: StopId {
    if (old self).is_reached(other) { @is_reached(other) }
  }

  claim frequency == 0.0 or @has_settled(stop) or @is_reached(stop)

  if frequency == 0.0 or @is_settled[stop] or @found.minutes[stop] <= ride.minutes_to_go + tie {
    return
  }

  // The expected time is (1 + the sum of frequency × minutes to go) / the sum of frequencies.
  others = @found.frequency[stop]
  weighted = if others == 0.0 { 1.0 } else { others * @found.minutes[stop] }
  @set_minutes(stop, (weighted + frequency * ride.minutes_to_go) / (others + frequency))
  @found.frequency[stop] += frequency
  @found.rides.push(ride)
}
