// Sets the planner a problem, and has the slow model judge the plan that main would print. The
// rivals here are worked out apart from the search's own moves and starts, so keep them that way.
import random
import ./crowding { LoadLimit }
import ./demand { Trip }
import ./fleet { Allocation, Fleet }
import ./model { Score }
import ./moves { Tries }
import ./network { Minutes, Span }
import ./planner { Outcome }
import ./samples { Line, network_of, trip }
import ./starts
import ./study { Study }

pub fn study_of(lines: [Line], trips: [Trip]) -> Study {
  Study { city: network_of(lines), destinations: demand.by_destination(trips) }
}

// Two routes that don't meet, each with a round trip of an hour.
pub fn separate_routes(busy_trips: F64, quiet_trips: F64) -> Study {
  study_of(
    [Line { path: "AB", minutes: [30] }, Line { path: "CD", minutes: [30], max_headway: 20 }],
    [trip("AB", busy_trips), trip("CD", quiet_trips)],
  )
}

pub fn allocation_of(buses: [Size], study: Study, available: Fleet) -> Allocation {
  starts.starting_point(Allocation(available, study.floors(), study.frozen), copy buses)
}

// The buses that each line's guarantee needs.
pub fn minimums_of(lines: [Line]) -> List<Size> { network_of(lines).minimum_buses() }

pub data Trial {
  lines: List<Line>,
  trips: List<Trip>,
  buses_today: List<Size>? = none,
  frozen: List<Size> = [],
  available: Fleet,
  limit: LoadLimit? = none,
}

pub fn Trial.study(self) -> Study {
  Study { ..study_of(@lines, @trips), buses_today: @buses_today, frozen: @frozen }
}

pub fn Trial.outcome(self, tries: Tries = 100) -> Outcome {
  planner.plan_service(@study(), @available, tries, @limit)
}

pub fn Trial.score(self, buses: [Size]) -> Score {
  model.score(@limit else Int.max_value(), @trips, @lines, buses)
}

pub fn Trial.expect_none_better(self, rivals: [List<Size>], than: [Size]) {
  score = @score(than)
  for rival in rivals { expect not @score(rival).is_better_than(score) }
}

fn Trial.unfrozen(self) -> List<Size> {
  List.filled_by(@lines.size, route => Size(route)).filter(route => not @frozen.has(route))
}

fn Trial.with_one_more(self, buses: [Size]) -> List<List<Size>> {
  @unfrozen().map(route => with_added(1, route, buses))
}

fn with_added(count: Int, route: Size, take buses: List<Size>) -> List<Size> {
  buses[route] += count
  buses
}

// Each way to put a spare beyond the reserve on an unfrozen route.
pub fn Trial.with_a_spare(self, plan: Allocation) -> List<List<Size>> {
  if plan.spares > @available.reserve { @with_one_more(plan.buses) } else { [] }
}

// Each way to take a bus off an unfrozen route, within its guarantee.
pub fn Trial.with_one_parked(self, plan: Allocation) -> List<List<Size>> {
  minimums = minimums_of(@lines)
  @unfrozen()
    .filter(route => plan.buses[route] > minimums[route])
    .map(route => with_added(-1, route, plan.buses))
}

// Each way to move a single bus: from the spares, to them, or from one route to another.
pub fn Trial.one_bus_away(self, plan: Allocation) -> List<List<Size>> {
  parked = @with_one_parked(plan)
  @with_a_spare(plan) + parked + parked.flat_map(buses => @with_one_more(buses))
}

// Deals the buses out a round at a time, for as long as every unfrozen route can have another.
pub fn Trial.dealt_evenly(self) -> List<Size> {
  var buses = minimums_of(@lines)
  for route in @frozen {
    buses[route] = (@buses_today else panic("a route is frozen"))[route]
  }

  sharing = @unfrozen()
  while not sharing.is_empty()
      and buses.sum() + sharing.size + @available.reserve <= @available.size {
    for route in sharing { buses[route] += 1 }
  }

  buses
}

// A service that keeps the guarantees, with fewer than `extra` buses more on each route.
pub fn random_service(lines: [Line], edit rng: random.Rng, extra: Int) -> List<Size> {
  minimums_of(lines).map(minimum => minimum + rng.below(extra))
}

// A fleet that covers these buses and a reserve, with fewer than `extra` buses more.
pub fn random_fleet(buses: [Size], edit rng: random.Rng, extra: Int) -> Fleet {
  reserve = rng.below(6)
  Fleet { size: buses.sum() + reserve + rng.below(extra), reserve }
}

pub fn random_frozen(lines: [Line], edit rng: random.Rng) -> List<Size> {
  var frozen = List<Size>()
  for route in 0..lines.size {
    if rng.below(3) == 0 { frozen.push(route) }
  }

  frozen
}

// Vans and large buses share the roads between a few stops, and some routes are frozen. So another
// bus often does harm, by drawing riders to a route that's full.
pub fn random_mixed_town(edit rng: random.Rng) -> Trial {
  roads: List<Text> = ["AB", "BC", "AC", "ABC", "BCD"]
  var lines = List<Line>()
  for _ in 0..rng.between(3, 5) {
    path = roads[rng.below(roads.size)]
    minutes: List<Span> = List.filled_by(path.size - 1, _ => Minutes(5 * rng.between(1, 6)))
    lines.push(Line { path, minutes, capacity: 10 * rng.between(1, 8) })
  }

  today = random_service(lines, edit rng, extra: 5)
  Trial {
    lines,
    trips: ["AB", "AC", "BD"].map(pair => trip(pair, 100.0 * F64(rng.below(4)))),
    buses_today: today,
    frozen: random_frozen(lines, edit rng),
    available: random_fleet(today, edit rng, extra: 15),
    limit: 50 * rng.between(1, 3),
  }
}
