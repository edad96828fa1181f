import random
import ./assignment { assign }
import ./model
import ./samples { Line, is_near, random_corridor, random_lines, random_trips, trip }
import ./study { FrozenBelowGuarantee }
import ./trials {
  Trial, minimums_of, random_fleet, random_mixed_town, random_service, separate_routes, study_of,
}

// The plan that main would print.
fn Study.plan(
  self,
  size: Size,
  reserve: Size = 0,
  limit: LoadLimit? = none,
  tries: Tries = 100,
) -> Plan {
  plan_service(self, Fleet { size, reserve }, tries, limit).plan
}

fn Study.allocate(self, size: Size, reserve: Size = 0, limit: LoadLimit? = none) -> Allocation {
  @plan(size, reserve, limit).allocation
}

// Sharing the fleet.

test "separate routes share buses by the square root of their demand" {
  expect separate_routes(900.0, 100.0).allocate(40).buses == [30, 10]
  expect separate_routes(900.0, 100.0).allocate(4_000).buses == [3_000, 1_000]
}

// Near the best split of these fleets, moving a bus saves less than the search can tell from
// rounding.
test "a huge fleet is shared quickly, for the least total time" {
  size = each(40_000, 4_000_000_000_000)
  plan = separate_routes(900.0, 100.0).plan(size)
  waiting = 900.0 * 60.0 / (0.75 * F64(size)) + 100.0 * 60.0 / (0.25 * F64(size))
  expect is_near(plan.flows.total_minutes, 1000.0 * 30.0 + waiting)
}

test "a route that nobody rides keeps its guarantee, and the reserve is kept" {
  allocation = separate_routes(1e9, 0.0).allocate(12, reserve: 2)
  expect allocation.buses == [7, 3] and allocation.spares == 2
}

test "a fleet that's one bus short is refused" {
  expect separate_routes(9.0, 1.0).allocate(5, reserve: 1).buses == [1, 3]
  expect separate_routes(9.0, 1.0).allocate(4, reserve: 1) fails fleet.FleetTooSmall {}
}

test "by the model, no move of one bus improves the plan, and today's isn't better" (seed: u64) {
  var rng = random.new(seed)
  lines = random_lines(edit rng)
  today = random_service(lines, edit rng, extra: 8)
  trial = Trial {
    lines,
    trips: random_trips(edit rng),
    buses_today: today,
    available: random_fleet(today, edit rng, extra: 3),
  }

  plan = trial.outcome().plan
  expect is_near(plan.flows.total_minutes, trial.score(plan.allocation.buses).total_minutes)
  trial.expect_none_better(
    trial.one_bus_away(plan.allocation) + [today],
    than: plan.allocation.buses,
  )
}

// Today's service and the even share.

test "today's service may break a guarantee, or use more or fewer buses than the fleet" {
  today: List<Size> = [each(0, 1, 40, 99), each(0, 39, 99)]
  expect Study { ..separate_routes(900.0, 100.0), buses_today: today }.allocate(40).buses
    == [30, 10]
}

// The way through C is quicker only if both of its routes come often, which no single move can do.
// With eight more routes that nobody rides, the even share is only each route's minimum.
test "the search starts from today's buses, so it keeps a service that it wouldn't have found" {
  ridden: List<Line> = [
    Line { path: "AB", minutes: [30] },
    Line { path: "AC", minutes: [5], layover: 50 },
    Line { path: "CB", minutes: [5], layover: 50 },
  ]
  study = study_of(ridden + List.filled(8, Line { path: "DE", minutes: [5] }), [trip("AB", 100.0)])

  var today: List<Size> = [1, 6, 6]
  today.grow_by(8, 1)
  expect is_near(assign(study.city, study.destinations, today).total_minutes, 100.0 * 30.0)
  expect study.plan(21).flows.total_minutes > 100.0 * 35.0
  expect Study { ..study, buses_today: today }.allocate(21).buses == today
}

test "a move that saves nothing isn't made" {
  expect Study { ..separate_routes(0.0, 0.0), buses_today: [4, 5] }.allocate(12).buses == [4, 5]

  // A bus is as useful on either of these routes, though rounding may say otherwise.
  twins = study_of(List.filled(2, Line { path: "AB", minutes: [7] }), [trip("AB", 100.0)])
  for first in 1..20 {
    today: List<Size> = [first, 20 - first]
    expect Study { ..twins, buses_today: today }.allocate(20).buses == today
  }
}

test "on a corridor, neither the even share nor a search from it beats the plan" (seed: u64) {
  var rng = random.new(seed)
  lines = random_corridor(edit rng)
  today: List<Size> = lines.map(_ => rng.below(20))
  trial = Trial {
    lines,
    trips: [trip("AF", 200.0), trip("BE", F64(rng.below(50)))],
    buses_today: each(none, some(today)),
    available: random_fleet(minimums_of(lines), edit rng, extra: 55),
  }

  tries = each(1, 100)
  plan = trial.outcome(tries).plan
  expect is_near(plan.flows.total_minutes, trial.score(plan.allocation.buses).total_minutes)

  even = trial.dealt_evenly()
  study = trial.study()
  from_even = search_from(study, trials.allocation_of(even, study, trial.available), tries, none)
  trial.expect_none_better([even, from_even.allocation.buses], than: plan.allocation.buses)
}

// A load limit.

// With 30 and 10 buses, which is quickest, the busy route's buses are 60% full.
test "a load limit takes buses from a quiet route, but never its guarantee or the reserve" {
  study = separate_routes(900.0, 100.0)
  expect study.allocate(42, reserve: 2, limit: 60).buses == [30, 10]
  expect study.allocate(42, reserve: 2, limit: 59).buses == [31, 9]
  expect study.allocate(42, reserve: 2, limit: 50).buses == [36, 4]
  expect separate_routes(1e9, 1.0).allocate(42, reserve: 2, limit: 1).buses == [37, 3]
}

// The no-limit plan keeps this limit, so only a direct call runs the searches under it.
test "a fleet of the largest size is shared under a load limit" {
  size = 1 << 56
  study = Study { ..separate_routes(900.0, 100.0), buses_today: [size - 3, 3] }
  starts = Starts(study, Fleet { size, reserve: 0 })
  for plan in [study.plan(size, limit: 1), better_of_two_searches(study, starts, 100, 1)] {
    expect plan.overload(study, 1).is_limit_kept()
  }
}

test "the search from the no-limit plan can find what the usual two miss" {
  lines: List<Line> = [
    Line { path: "ABCDEF", minutes: [12, 6, 11, 8, 16], layover: 6, max_headway: 47, capacity: 30 },
    Line { path: "BF", minutes: [8], layover: 18, capacity: 40 },
  ]
  study = study_of(lines, [trip("AF", 200.0), trip("BE", 10.0)])
  available = Fleet { size: 15, reserve: 0 }
  outcome = plan_service(study, available, 100, 90)
  expect outcome.no_limit.allocation.buses == [10, 5]
  expect better_of_two_searches(study, Starts(study, available), 100, 90).allocation.buses
    == [12, 3]
  expect outcome.plan.allocation.buses == [14, 1]
}

// Both routes are as full and as quick however their buses are shared. For some of these, the
// overload is exactly halfway between two thousandths of an hour.
test "under a load limit that can't be kept, today's buses stay if no plan is better" {
  twin = Line { path: "AB", minutes: [15], capacity: 10 }
  for riders in 401..=420 {
    twins = study_of([twin, twin], [trip("AB", F64(riders))])
    for first in 1..20 {
      today: List<Size> = [first, 20 - first]
      expect Study { ..twins, buses_today: today }.allocate(20, limit: 100).buses == today
    }
  }
}

test "by the model, no move of one bus gives a better plan under a load limit" (seed: u64) {
  var rng = random.new(seed)
  lines = samples.with_random_capacities(random_lines(edit rng), edit rng)
  trial = Trial {
    lines,
    trips: random_trips(edit rng),
    available: random_fleet(minimums_of(lines), edit rng, extra: 22),
    limit: rng.between(1, 150),
  }

  plan = trial.outcome().plan.allocation
  trial.expect_none_better(trial.one_bus_away(plan), than: plan.buses)
}

test "by the model, no rival plan is better under a load limit" (seed: u64) {
  var rng = random.new(seed)
  lines = samples.with_random_capacities(random_corridor(edit rng), edit rng)
  today = random_service(lines, edit rng, extra: 10)
  trial = Trial {
    lines,
    trips: [trip("AF", 200.0)] + random_trips(edit rng),
    buses_today: today,
    available: random_fleet(today, edit rng, extra: 10),
    limit: rng.between(30, 250),
  }

  tries = each(1, 100)
  plan = trial.outcome(tries).plan.allocation
  no_limit = Trial { ..trial, limit: none }.outcome(tries).plan.allocation
  if trial.score(no_limit.buses).is_kept { expect plan == no_limit }
  trial.expect_none_better([no_limit.buses, trial.dealt_evenly()], than: plan.buses)
  expect plan.buses == today or trial.score(plan.buses).is_better_than(trial.score(today))
}

// Frozen routes.

// With no route frozen, these get 30 and 10.
test "a frozen route keeps today's buses, and the other takes the rest" {
  study = Study { ..separate_routes(900.0, 100.0), buses_today: [5, 20] }
  expect Study { ..study, frozen: [0] }.allocate(40).buses == [5, 35]
  expect Study { ..study, frozen: [1] }.allocate(40).buses == [20, 20]

  all_frozen = Study { ..study, frozen: [1, 0, 1] }.allocate(40)
  expect all_frozen.buses == [5, 20] and all_frozen.spares == 15
}

test "a fleet has to cover the frozen buses too" {
  study = Study { ..separate_routes(9.0, 1.0), buses_today: [5, 20], frozen: [1] }
  expect study.allocate(22, reserve: 1).buses == [1, 20]
  expect study.allocate(21, reserve: 1) fails fleet.FleetTooSmall {}
}

test "a route can be frozen at its minimum, but not below it" {
  study = Study { ..separate_routes(9.0, 1.0), buses_today: [0, 3], frozen: [1] }
  expect study.allocate(40).buses == [37, 3]
  expect Study { ..study, buses_today: [9, each(0, 2)] }.allocate(40) fails FrozenBelowGuarantee {}
}

// Eight buses are left above the minimums, and the unfrozen routes have 16 of those today.
test "only the unfrozen routes share a cut, or the even share" {
  study = Study {
    ..study_of(List.filled(3, Line { path: "AB", minutes: [30] }), []),
    buses_today: [13, 9, 5],
    frozen: [1],
  }

  expect study.allocate(20, reserve: 1).buses == [7, 9, 3]
  expect Starts(study, Fleet { size: 20, reserve: 1 }).even.buses == [5, 9, 5]
}

// The other routes may be below their guarantees today, and the fleet smaller or larger than
// today's.
test "by the model, no rival that leaves the frozen routes alone is better" (seed: u64) {
  var rng = random.new(seed)
  lines = samples.with_random_capacities(random_corridor(edit rng), edit rng)
  frozen = trials.random_frozen(lines, edit rng)
  var needed = minimums_of(lines), today: List<Size> = lines.map(_ => rng.below(20))
  for route in frozen {
    needed[route] += rng.below(8)
    today[route] = needed[route]
  }

  trial = Trial {
    lines,
    trips: [trip("AF", 200.0)] + random_trips(edit rng),
    buses_today: today,
    frozen,
    available: random_fleet(needed, edit rng, extra: 30),
    limit: each(none, some(rng.between(30, 250))),
  }

  outcome = trial.outcome()
  plan = outcome.plan.allocation
  no_limit = outcome.no_limit.allocation
  for route in frozen {
    expect plan.buses[route] == today[route] and no_limit.buses[route] == today[route]
  }

  rivals = trial.one_bus_away(plan) + [trial.dealt_evenly(), no_limit.buses]
  trial.expect_none_better(rivals, than: plan.buses)
}

// Spares, parked buses and empty ones.

test "buses that would help nobody stay spare" {
  expect separate_routes(0.0, 0.0).allocate(12).spares == 8
}

// Another bus would save time on either route, but it would draw more riders to the vans.
test "under a load limit, a bus stays spare if it would add to the overload wherever it went" {
  lines: List<Line> = [
    Line { path: "ABCDEF", minutes: [9, 13, 19, 9, 4], layover: 19, max_headway: 51, capacity: 60 },
    Line { path: "BE", minutes: [12], layover: 19, max_headway: 31, capacity: 10 },
  ]
  trips = [trip("AF", 200.0), trip("BE", 30.0)]
  plan = study_of(lines, trips).allocate(19, limit: 90)
  expect plan.buses == [16, 2] and plan.spares == 1

  score = model.score(90, trips, lines, plan.buses)
  added = model.score(90, trips, lines, each([17, 2], [16, 3]))
  expect added.total_minutes < score.total_minutes and added.overload_hours > score.overload_hours
}

// With this many buses, a batch can save too little to count on the two routes that look best,
// though it would count on the second route here. No single spare would help this plan.
test "without a limit, batches of spares are only tried where they look best" {
  lines: List<Line> = [
    Line { path: "ABD", minutes: [20, 30], layover: 10 },
    Line { path: "AB", minutes: [5] },
    Line { path: "CD", minutes: [30] },
    Line { path: "DBA", minutes: [25, 10] },
    Line { path: "DBA", minutes: [30, 30], layover: 10 },
  ]
  trips = [trip("AB", 3e8), trip("BC", 3.7e8), trip("CB", 3.3e8), trip("DB", 1.8e8)]
  study = Study {
    ..study_of(lines, trips),
    buses_today: [2_000_000_002, 1, 4_000_000_001, 4_000_000_002, 4_000_000_003],
  }

  plan = study.plan(27_000_000_009, tries: 2)
  expect plan.allocation.buses
    == [2_000_000_002, 675_000_001, 4_000_000_001, 6_700_000_002, 4_000_000_003]
}

test "by the model, no spare would give a better plan, whatever the tries" (seed: u64) {
  var rng = random.new(seed)
  for _ in 0..20 {
    trial = random_mixed_town(edit rng)
    plan = trial.outcome(rng.between(1, 3)).plan.allocation
    trial.expect_none_better(trial.with_a_spare(plan), than: plan.buses)
  }
}

// Riders from A take the feeder or the direct route, whichever comes first. At any scale, the trunk
// is exactly full once a third of the feeder's buses are parked.
test "a huge fleet's buses are parked in batches, and only as many as the limit needs" {
  // At a million, a thousand more buses on the feeder save under a ten-billionth of the time.
  (scale, slack) = each((1, 0), (10_000, 0), (1_000_000, 2_000))
  lines: List<Line> = [
    Line { path: "AB", minutes: [10], capacity: 60 },
    Line { path: "BC", minutes: [15], capacity: 60 },
    Line { path: "AC", minutes: [25], layover: 10, capacity: 60 },
  ]
  trips = [trip("AC", 400.0 * F64(scale)), trip("BC", 120.0 * F64(scale))]
  study = Study {
    ..study_of(lines, trips),
    buses_today: [3 * scale, 3 * scale, 4 * scale],
    frozen: [1, 2],
  }

  plan = study.plan(10 * scale, limit: 100, tries: 1)
  expect plan.overload(study, 100).is_limit_kept()
  expect 2 * scale - slack <= plan.allocation.buses[0] <= 2 * scale
}

test "by the model, no plan is better with one bus fewer, whatever the tries" (seed: u64) {
  var rng = random.new(seed)
  for _ in 0..20 {
    trial = random_mixed_town(edit rng)
    plan = trial.outcome(rng.between(1, 3)).plan.allocation
    for route, minimum in minimums_of(trial.lines) { expect plan.buses[route] >= minimum }
    trial.expect_none_better(trial.with_one_parked(plan), than: plan.buses)
  }
}

// Moving the last bus off the empty route saves too little to count.
test "without a limit or today's buses, a route that nobody boards gets only its minimum" {
  lines: List<Line> = [
    Line { path: "BCA", minutes: [30, 5], max_headway: 30 },
    Line { path: "CAEB", minutes: [15, 5, 5], layover: 10, max_headway: 30 },
    Line { path: "BED", minutes: [25, 5] },
  ]
  trips = [trip("AB", 170.0), trip("EA", 10.0), trip("BC", 260.0)]
  plan = study_of(lines, trips).plan(1_000_006)
  expect plan.flows.routes[2].boardings == 0.0 and plan.allocation.buses[2] == 1
}

// Scaled up, a town has moves that save too little to count, so its searches can stop anywhere.
test "by the model, a route that nobody boards gains only what its guarantee needs" (seed: u64) {
  scale = each(1, 100_000)
  var rng = random.new(seed)
  for _ in 0..10 {
    var trial = random_mixed_town(edit rng)
    trial.available.size *= scale
    outcome = trial.outcome(rng.between(1, 3))
    today = trial.buses_today else panic("the town has it")
    for buses in [outcome.plan.allocation.buses, outcome.no_limit.allocation.buses] {
      for route, boardings in model.flows(trial.trips, trial.lines, buses).boardings {
        expect boardings > 0.0 or buses[route] <= today[route]
      }
    }
  }
}
