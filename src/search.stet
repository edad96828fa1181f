// Moves buses between routes to lower the riders' total travel time.
//
// A cheap estimate only chooses which move to try next. Each is judged by a whole new assignment,
// in which riders choose their routes again. Buses move in large batches first and one at a time at
// the end, so a large fleet takes little longer than a small one.
import ./assignment { Assignment, assign }
import ./demand { Destination }
import ./fleet { Allocation, Fleet, Move, Source }
import ./network { Network }
import ./paths

// A saving of less than this share of the total may be only rounding.
const least_saving = 1e-10

pub type Tries = Int where it >= 1

pub data Study {
  city: Network,
  destinations: List<Destination>,
  buses_today: List<Size>? = none,  // for each route
}

pub data Plan { allocation: Allocation, flows: Assignment }

// The riders' total travel time, once they've chosen their routes for these buses.
spec fn Study.total_minutes(self, buses: [Size]) -> F64 {
  assign(@city, @destinations, buses).total_minutes
}

spec fn Plan.is_worked_out_for(self, study: Study) -> Bool {
  identical(@flows, assign(study.city, study.destinations, @allocation.buses))
    and @lists_the_stranded(study, paths.routes_running(@allocation.buses))
}

spec fn Plan.lists_the_stranded(self, study: Study, running: [Bool]) -> Bool {
  assignment.lists_the_stranded(@flows.no_path, study.city, running, study.destinations)
}

spec fn Study.is_same_or_quicker(self, buses: [Size], rival: [Size]) -> Bool {
  buses == rival or @total_minutes(buses) < @total_minutes(rival)
}

// Whether these buses would save over a ten-billionth of the plan's total.
spec fn Plan.is_beaten_by(self, buses: [Size], study: Study) -> Bool {
  buses.size == study.city.routes.size
    and study.total_minutes(buses) < @flows.total_minutes
    and study.total_minutes(buses) < @flows.total_minutes * (1.0 - 1e-10)
}

spec fn Plan.is_helped_by(self, move: Move, study: Study) -> Bool {
  @allocation.after(move) is some(moved) and @is_beaten_by(moved.buses, study)
}

spec fn Plan.is_best_of_single_moves(self, study: Study) -> Bool {
  every move: Move {
    if move.count == 1 and @allocation.allows(move) { not @is_helped_by(move, study) }
  }
}

spec fn keeps_rules(buses: [Size], city: Network, available: Fleet) -> Bool {
  buses.size == city.routes.size
    and buses.sum() + available.reserve <= available.size
    and every at, route in city.routes { route.is_guarantee_met(buses[at]) }
}

// Each route has its minimum, and an equal part of the other buses, less the reserve, rounded down.
spec fn is_even_share(buses: [Size], least: [Size], available: Fleet) -> Bool {
  buses.size == least.size and every at in 0..buses.size {
    buses[at] == least[at] + (available.size - available.reserve - least.sum()) / least.size
  }
}

// Searches from today's service and from an even share, and prefers the first in a tie. A route
// that's only worth taking when it comes often gains nothing from one more bus, so a search has to
// start with plenty there to find it.
pub fn best_plan(study: Study, available: Fleet, tries: Tries) -> Plan {
  // It refuses exactly when the guarantees and the reserve take more buses than there are.
  claim fails == (minimums(study.city).sum() + available.reserve > available.size)
  claim every buses: List<Size> {
    if keeps_rules(buses, study.city, available) { succeeds }
  }

  claim if succeeds {
    result.allocation.buses.size == study.city.routes.size
      and result.allocation.buses.sum() + result.allocation.spares == available.size
      and result.allocation.spares >= available.reserve
  }

  // No route is left without a bus, or with a longer headway than it was promised.
  claim if succeeds {
    every at, route in study.city.routes {
      result.allocation.buses[at] >= 1 and route.is_guarantee_met(result.allocation.buses[at])
    }
  }

  // The riders' figures are for the buses in the plan, and not for an earlier or a rejected one.
  claim if succeeds { result.is_worked_out_for(study) }

  // A trip is listed exactly when it would have no path even with buses on every route. So the
  // search can't lower its total by stranding riders.
  claim if succeeds {
    result.lists_the_stranded(study, study.city.routes.map(_ => true))
  }

  // If today's service keeps the rules, it's only changed for one with a lower total travel time.
  claim if succeeds
      and study.buses_today is some(today)
      and keeps_rules(today, study.city, available) {
    study.is_same_or_quicker(result.allocation.buses, today)
  }

  // Without today's service, the same goes for running only what's guaranteed.
  claim if succeeds and study.buses_today is none {
    study.is_same_or_quicker(result.allocation.buses, minimums(study.city))
  }

  // The plan from today's service is only given up for a real saving.
  claim if succeeds {
    first = study.plan_from(study.buses_today, available, tries)
    identical(result, first) or first.is_beaten_by(result.allocation.buses, study)
  }

  // A planner couldn't do better by just sharing the buses evenly.
  claim every buses: List<Size> {
    if succeeds and is_even_share(buses, minimums(study.city), available) {
      not result.is_beaten_by(buses, study)
    }
  }

  // Nor by putting that share in `buses_today`.
  claim if succeeds {
    second = study.plan_from(even_share(minimums(study.city), available), available, tries)
    not result.is_beaten_by(second.allocation.buses, study)
  }

  // When the report says that no move of a single bus would help, none would.
  claim if succeeds and result.is_fully_searched(tries) { result.is_best_of_single_moves(study) }

  from_today = study.plan_from(study.buses_today, available, tries)
  from_even = study.plan_from(even_share(minimums(study.city), available), available, tries)

  // There's only one even share, and it keeps the rules, so the second search starts right at it.
  spec even = even_share(minimums(study.city), available)
  prove every buses: List<Size> {
    if is_even_share(buses, minimums(study.city), available) { buses == even }
  }

  prove study.is_same_or_quicker(from_even.allocation.buses, even)

  if is_real_saving(from_today.flows.total_minutes, from_even.flows.total_minutes) {
    from_even
  } else {
    from_today
  }
}

// What one search would find if `buses_today` held these buses.
fn Study.plan_from(self, buses: List<Size>?, available: Fleet, tries: Tries) -> Plan {
  @search_from(starting_point(Allocation(available, minimums(@city)), buses), tries)
}

// Stops once `tries` moves of a single bus in a row have failed to help, or there are no more.
fn Study.search_from(self, start: Allocation, tries: Tries) -> Plan {
  claim result.allocation.has_rules_of(start) and result.is_worked_out_for(self)
  claim @is_same_or_quicker(result.allocation.buses, start.buses)
  claim if result.is_fully_searched(tries) { result.is_best_of_single_moves(self) }

  var plan = @evaluate(start), batch = equal_part(start.minimums, start.fleet)
  loop {
    invariant plan.allocation.has_rules_of(start) and plan.is_worked_out_for(self)
    invariant @is_same_or_quicker(plan.allocation.buses, start.buses)

    batch = max(batch / 2, 1)
    while plan.improved(self, batch, tries) is some(better) { plan = better }
    if batch == 1 { return plan }
  }
}

fn minimums(city: Network) -> List<Size> { city.routes.map(route => route.minimum_buses()) }

// How many buses each route could have above its minimum, if they all had the same.
fn equal_part(least: [Size], available: Fleet) -> Size {
  (available.size - available.reserve - least.sum()) / max(least.size, 1)
}

fn even_share(least: [Size], available: Fleet) -> List<Size> {
  claim is_even_share(result, least, available)

  extra = equal_part(least, available)
  least.map(minimum => minimum + extra)
}

// Gives each route the buses that it has today. So if today's service keeps the rules, the search
// starts from it, and can only improve on it. If there are too few buses, every route keeps the
// same share of those above its minimum, rounded down, and the search places the rest.
fn starting_point(take least: Allocation, buses_today: List<Size>?) -> Allocation {
  claim result.has_rules_of(old least)
  claim if buses_today is none { result == old least }
  claim if buses_today is some(today) and (old least).can_grow_to(today) { result.buses == today }

  today = buses_today else return least
  extras = List.filled_by(today.size, route => max(today[route] - least.buses[route], 0))
  wanted = extras.sum(extra => i128(extra))
  room = i128(least.surplus(:spares))

  var start = least
  for route, extra in extras {
    invariant if (old least).can_grow_to(today) {
      start.buses == today[..route] + (old least).buses[route..]
    }

    count = if wanted <= room { extra } else { Int(i128(extra) * room / wanted) }
    start = start.after(Move { from: :spares, to: route, count }) else panic("the spares cover it")
  }

  start
}

fn Study.evaluate(self, take allocation: Allocation) -> Plan {
  flows = assign(@city, @destinations, allocation.buses)
  Plan { allocation, flows }
}

// Returns the plan after the first move of `batch` buses that helps.
fn Plan.improved(self, study: Study, batch: Size, tries: Tries) -> Plan? {
  claim if result is some(moved) { moved.allocation.has_rules_of(@allocation) }

  // A move is made only if total travel time falls, once riders have chosen their routes again.
  claim if result is some(moved) {
    moved.is_worked_out_for(study) and moved.flows.total_minutes < @flows.total_minutes
  }

  claim if result is none and batch == 1 and @is_fully_searched(tries) {
    @is_best_of_single_moves(study)
  }

  moves = @possible_moves(batch).sorted_by(move => -@estimated_saving(move))

  // Sorting loses no move.
  prove every move: Move {
    if move.count == batch and @allocation.allows(move) { moves.has(move) }
  }

  for done, move in moves.first_items(tries) {
    // No move that has been tried helps.
    invariant every tried in moves[..done] { not @is_helped_by(tried, study) }

    // Long shots are left until buses move one at a time.
    if batch > 1 and @estimated_saving(move) <= 0.0 { break }
    moved = study.evaluate((copy @allocation).after(move) else panic("the move is possible"))
    if is_real_saving(@flows.total_minutes, moved.flows.total_minutes) { return moved }
  }

  none
}

fn is_real_saving(before: F64, after: F64) -> Bool {
  after < before and after < before * (1.0 - least_saving)
}

pub fn Plan.is_fully_searched(self, tries: Tries) -> Bool { @possible_moves(1).size <= tries }

pub fn Plan.possible_moves(self, count: Size) -> List<Move> {
  claim every move in result { move.count == count and @allocation.allows(move) }
  claim every move: Move {
    if move.count == count and @allocation.allows(move) { result.has(move) }
  }

  route_count = @allocation.buses.size
  var sources: List<Source> = [:spares], moves = List<Move>()
  for route in 0..route_count {
    invariant every from: Source {
      sources.has(from) == not (from is :route(at) and at >= route)
    }

    sources.push(:route(route))
  }

  for done, from in sources {
    invariant every move: Move {
      if move.count == count and @allocation.allows(move) and sources[..done].has(move.from) {
        moves.has(move)
      }
    }

    if @allocation.surplus(from) < count { continue }
    for to in 0..route_count {
      invariant every move: Move {
        if move.count == count and move.from == from and move.to < to and from != :route(move.to) {
          moves.has(move)
        }
      }

      if from != :route(to) { moves.push(Move { from, to, count }) }
    }
  }

  moves
}

fn Plan.estimated_saving(self, move: Move) -> F64 {
  gain = @estimated_saving_on(move.to, move.count)
  match move.from {
    :spares => gain
    :route(route) => gain + @estimated_saving_on(route, -move.count)
  }
}

// Supposes that the minutes at stake on a route vary inversely with its buses, as they do if its
// riders have no other choice.
fn Plan.estimated_saving_on(self, route: Size, added_buses: Int) -> F64 {
  at_stake = @flows.routes[route].minutes_at_stake
  at_stake * F64(added_buses) / F64(@allocation.buses[route] + added_buses)
}
