// Moves buses between routes to lower the riders' total travel time. If there's a load limit,
// keeping it comes first, and then the lowest overload.
//
// A cheap estimate only chooses which move to try next. Each is judged by a whole new assignment,
// in which riders choose their routes again. Buses move in large batches first and one at a time at
// the end, so a large fleet takes little longer than a small one.
import ./assignment { Assignment, assign }
import ./crowding { LoadLimit, Overload }
import ./demand { Destination }
import ./fleet { Allocation, Fleet, Move, Place }
import ./moves { Tries, could_make, has_move, is_fully_searched, moves_to_try }
import ./network { Network, Route }
import ./plan { Plan }
import ./study { FrozenBelowGuarantee, Study, guaranteed_buses, keeps_rules }

// The plan to print, and what it would have been without its load limit, if it has one.
pub data Outcome { plan: Plan, limit: LoadLimit?, no_limit: Plan }

spec fn is_best_of_single_moves(plan: Plan, study: Study, limit: LoadLimit?) -> Bool {
  every move: Move {
    if move.count == 1 and has_move(plan, move, study, limit) {
      not plan.is_helped_by(move, study, limit)
    }
  }
}

spec fn has_no_use_for_a_spare(plan: Plan, study: Study, limit: LoadLimit?) -> Bool {
  every move: Move {
    if move.count == 1 and move.from == :spares and plan.allocation.allows(move) {
      not plan.is_helped_by(move, study, limit)
    }
  }
}

spec fn has_no_bus_to_park(plan: Plan, study: Study, limit: LoadLimit?) -> Bool {
  every move: Move {
    if move.count == 1 and move.to == :spares and has_move(plan, move, study, limit) {
      not plan.is_helped_by(move, study, limit)
    }
  }
}

// The buses that a route would keep if it had none to send out empty. An unfrozen route that nobody
// boards keeps no more than it has today, or than its guarantee needs if that's more.
spec fn buses_to_keep(plan: Plan, at: Int, study: Study) -> Int {
  buses = plan.allocation.buses.get(at) else return 0
  route = study.city.routes.get(at) else return buses
  usage = plan.flows.routes.get(at) else return buses
  if study.frozen.has(at) or usage.boardings != 0.0 { return buses }
  today = study.buses_today?.get(at) else 0
  min(buses, max(today, guaranteed_buses(route)))
}

spec fn has_no_empty_buses(plan: Plan, study: Study) -> Bool {
  every at, buses in plan.allocation.buses { buses == buses_to_keep(plan, at, study) }
}

// What the searches found is only changed if it has empty buses, and then not for a worse plan.
spec fn is_finished_from(plan: Plan, found: Plan, study: Study, limit: LoadLimit?) -> Bool {
  identical(plan, found)
    or not has_no_empty_buses(found, study)
      and not plan.is_beaten_by(found.allocation.buses, study, limit)
}

// Whether any empty buses stay only because taking them off would change the plan's time or its
// overload, as nothing but rounding could.
spec fn sends_no_bus_empty(plan: Plan, study: Study, limit: LoadLimit?) -> Bool {
  buses = plan.allocation.buses
  every kept: List<Size> {
    if kept.size == buses.size
        and kept.size == study.city.routes.size
        and (every at in 0..kept.size { kept[at] == buses_to_keep(plan, at, study) })
        and identical(study.total_minutes(kept), study.total_minutes(buses))
        and identical(study.overload(kept, limit), study.overload(buses, limit)) {
      kept == buses
    }
  }
}

spec fn unfrozen_count(route_count: Int, frozen: [Size]) -> Int {
  range_list(0, route_count).count(at => not frozen.any(route => route == at))
}

// Each route has its floor. The unfrozen ones also have an equal part of the other
// buses, less the reserve, rounded down.
spec fn is_even_share(buses: [Size], floors: [Size], frozen: [Size], available: Fleet) -> Bool {
  others = available.size - available.reserve - floors.sum()
  part = others / max(unfrozen_count(floors.size, frozen), 1)
  buses.size == floors.size and every at in 0..buses.size {
    buses[at] == floors[at] + if frozen.has(at) { 0 } else { part }
  }
}

// The no-limit plan stands if it keeps the limit. Otherwise the two usual searches are run again
// under the limit, and then a third from the no-limit plan. Both plans lose their empty buses.
pub fn plan_service(study: Study, available: Fleet, tries: Tries, limit: LoadLimit?) -> Outcome {
  // A limit is never a reason to refuse, or to break a guarantee or use the reserve.
  claim fails
    == (study.is_frozen_below_guarantee()
      or study.floors().sum() + available.reserve > available.size)
  claim if succeeds {
    keeps_rules(result.plan.allocation.buses, study, available)
      and result.plan.allocation.buses.sum() + result.plan.allocation.spares == available.size
      and every buses in result.plan.allocation.buses { buses >= 1 }
  }

  // Whichever search they come from, both plans leave each frozen route with today's buses.
  claim if succeeds {
    study.is_freeze_kept(result.plan.allocation.buses)
      and study.is_freeze_kept(result.no_limit.allocation.buses)
  }

  // A limit doesn't strand riders to keep their buses from filling.
  claim if succeeds {
    result.plan.is_worked_out_for(study)
      and result.plan.lists_the_stranded(study, study.city.routes.map(_ => true))
  }

  claim if succeeds {
    result.limit == limit and identical(result.no_limit, no_limit_plan(study, available, tries))
  }

  claim if succeeds and study.overload(result.no_limit.allocation.buses, limit).segments == 0 {
    identical(result.plan, result.no_limit)
  }

  claim if succeeds and study.overload(result.no_limit.allocation.buses, limit).segments != 0 {
    usual = best_plan(study, available, tries, limit)
    third = search_from(study, result.no_limit.allocation, tries, limit)
    found = if usual.is_beaten_by(third.allocation.buses, study, limit) { third } else { usual }
    is_finished_from(result.plan, found, study, limit)
  }

  // Neither the no-limit plan nor the even share is better.
  claim if succeeds {
    not result.plan.is_beaten_by(result.no_limit.allocation.buses, study, limit)
  }

  claim every buses: List<Size> {
    if succeeds and is_even_share(buses, study.floors(), study.frozen, available) {
      not result.plan.is_beaten_by(buses, study, limit)
    }
  }

  // If today's service keeps the rules, it's only changed for a better one.
  claim if succeeds and study.buses_today is some(today) and keeps_rules(today, study, available) {
    study.is_same_or_better(result.plan.allocation.buses, today, limit)
      and not result.plan.is_beaten_by(today, study, limit)
  }

  claim if succeeds and is_fully_searched(result.plan, tries) {
    is_best_of_single_moves(result.plan, study, limit)
  }

  // However few the tries, a bus that would help is never left spare.
  claim if succeeds { has_no_use_for_a_spare(result.plan, study, limit) }

  // Nor is a limit exceeded by a plan that would be better with one bus fewer on an unfrozen route.
  claim if succeeds { has_no_bus_to_park(result.plan, study, limit) }

  // No driver is added to a route that nobody boards, unless its guarantee needs one.
  claim if succeeds {
    sends_no_bus_empty(result.plan, study, limit)
      and sends_no_bus_empty(result.no_limit, study, none)
  }

  // The possible moves are exactly those that keep the rules and leave the frozen routes alone.
  claim every move: Move {
    if succeeds and move.count == 1 {
      result.plan.allocation.allows(move)
        == could_make(result.plan.allocation, move, study, available)
    }
  }

  no_limit = no_limit_plan(study, available, tries)
  if no_limit.overload(study, limit).is_limit_kept() {
    return Outcome { plan: no_limit, limit, no_limit }
  }

  usual = best_plan(study, available, tries, limit)
  third = search_from(study, no_limit.allocation, tries, limit)
  found = if third.is_better_than(usual, study, limit) { third } else { usual }
  starts = usual_starts(study, available) + [no_limit.allocation]
  plan = without_empty_buses(study, found, starts, tries, limit)
  prove plan.allocation.has_rules_of(usual.allocation)
  prove plan.allocation.buses.sum() + available.reserve <= available.size
  prove study.is_freeze_kept(plan.allocation.buses)
  prove every at, route in study.city.routes {
    (plan.allocation.buses[at] > plan.allocation.floors[at])
      == (not study.frozen.has(at) and route.is_guarantee_met(plan.allocation.buses[at] - 1))
  }

  // The plan keeps its place against each start, so what held of `found` holds of it.
  prove starts[2].buses == no_limit.allocation.buses
  prove not found.is_beaten_by(starts[2].buses, study, limit)
  prove every buses: List<Size> {
    if is_even_share(buses, study.floors(), study.frozen, available) {
      starts[1].buses == buses and not found.is_beaten_by(buses, study, limit)
    }
  }

  prove if study.buses_today is some(today) and keeps_rules(today, study, available) {
    starts[0].buses == today and study.is_same_or_better(found.allocation.buses, today, limit)
  }

  prove if study.buses_today is some(today) and found.allocation.buses == today {
    has_no_empty_buses(found, study)
  }

  Outcome { plan, limit, no_limit }
}

fn no_limit_plan(study: Study, available: Fleet, tries: Tries) -> Plan {
  claim fails
    == (study.is_frozen_below_guarantee()
      or study.floors().sum() + available.reserve > available.size)
  claim if succeeds {
    result.allocation.has_rules_of(best_plan(study, available, tries).allocation)
      and is_finished_from(result, best_plan(study, available, tries), study, none)
  }

  claim if succeeds {
    result.allocation.fleet == available
      and result.allocation.floors == study.floors()
      and study.sets_rules_of(result.allocation)
  }

  claim if succeeds { keeps_rules(result.allocation.buses, study, available) }
  claim if succeeds {
    result.is_worked_out_for(study) and sends_no_bus_empty(result, study, none)
  }

  claim every buses: List<Size> {
    if succeeds and is_even_share(buses, study.floors(), study.frozen, available) {
      not result.is_beaten_by(buses, study, none)
    }
  }

  claim if succeeds and study.buses_today is some(today) and keeps_rules(today, study, available) {
    study.is_same_or_better(result.allocation.buses, today, none)
  }

  claim if succeeds { has_no_use_for_a_spare(result, study, none) }
  claim if succeeds and is_fully_searched(result, tries) {
    is_best_of_single_moves(result, study, none)
  }

  found = best_plan(study, available, tries)
  without_empty_buses(study, found, usual_starts(study, available), tries, none)
}

// Makes the empty buses spare, and searches on from there in case they'd help elsewhere. That can
// empty another route, so it repeats. The result does as well as `found` against each rival.
fn without_empty_buses(
  study: Study,
  found: Plan,
  rivals: [Allocation],
  tries: Tries,
  limit: LoadLimit?,
) -> Plan {
  proved require study.sets_rules_of(found.allocation), found.is_worked_out_for(study)
  proved require every rival in rivals { rival.buses.size == study.city.routes.size }

  claim result.allocation.has_rules_of(found.allocation) and result.is_worked_out_for(study)
  claim identical(result, found) or has_no_use_for_a_spare(result, study, limit)
  claim identical(result, found) or has_no_bus_to_park(result, study, limit)
  claim if not identical(result, found) and is_fully_searched(result, tries) {
    is_best_of_single_moves(result, study, limit)
  }

  claim sends_no_bus_empty(result, study, limit)
  claim is_finished_from(result, found, study, limit)
  claim every rival in rivals {
    result.standing(rival.buses, study, limit) >= found.standing(rival.buses, study, limit)
  }

  kept = needed_buses(found, study)
  if kept == found.allocation.buses { return found }
  cut = Plan(study, found.allocation.cut_to(kept))
  prove every buses: List<Size> {
    if buses.size == cut.allocation.buses.size
        and (every at in 0..buses.size { buses[at] == buses_to_keep(found, at, study) }) {
      buses == cut.allocation.buses
    }
  }

  // No rider's choice changes, but their totals may be rounded differently. That mustn't put the
  // plan behind one that it had matched or beaten, or the searches could go round in circles.
  earlier = rivals + [found.allocation]
  for done, allocation in earlier {
    invariant every other in earlier[..done] {
      cut.standing(other.buses, study, limit) >= found.standing(other.buses, study, limit)
    }

    rival = Plan(study, allocation)
    if cut.compare(rival, study, limit) < found.compare(rival, study, limit) { return found }
  }

  without_empty_buses(
    study,
    search_from(study, cut.allocation, tries, limit),
    earlier,
    tries,
    limit,
  )
}

// Each route's buses, less those that it has gained though nobody boards it and its guarantee
// doesn't need them.
fn needed_buses(plan: Plan, study: Study) -> List<Size> {
  proved require study.sets_rules_of(plan.allocation)

  claim result.size == plan.allocation.buses.size
  claim every at in 0..result.size { result[at] == buses_to_keep(plan, at, study) }

  List.filled_by(plan.allocation.buses.size, route => {
    buses = plan.allocation.buses[route]
    if plan.flows.routes[route].boardings != 0.0 { return buses }
    today = if study.buses_today is some(all) { all[route] } else { 0 }
    min(buses, max(today, plan.allocation.floors[route]))
  })
}

// Searches from today's service and from an even share, and prefers the first in a tie. A route
// that's only worth taking when it comes often gains nothing from one more bus, so a search has to
// start with plenty there to find it.
fn best_plan(study: Study, available: Fleet, tries: Tries, limit: LoadLimit? = none) -> Plan {
  // It refuses exactly when a frozen route would break its guarantee, or when the guarantees, the
  // frozen routes and the reserve take more buses than there are.
  claim fails
    == (study.is_frozen_below_guarantee()
      or study.floors().sum() + available.reserve > available.size)
  claim every buses: List<Size> {
    if keeps_rules(buses, study, available) { succeeds }
  }

  claim if succeeds {
    result.allocation.buses.size == study.city.routes.size
      and result.allocation.buses.sum() + result.allocation.spares == available.size
      and result.allocation.spares >= available.reserve
  }

  claim if succeeds {
    result.allocation.fleet == available
      and result.allocation.floors == study.floors()
      and result.allocation.frozen == study.frozen
  }

  claim if succeeds { study.is_freeze_kept(result.allocation.buses) }
  claim if succeeds { study.sets_rules_of(result.allocation) }

  // No route is left without a bus, or with a longer headway than it was promised.
  claim if succeeds {
    every at, route in study.city.routes {
      result.allocation.buses[at] >= 1 and route.is_guarantee_met(result.allocation.buses[at])
    }
  }

  // The riders' figures are for the buses in the plan, and not for an earlier or a rejected one.
  claim if succeeds { result.is_worked_out_for(study) }

  // A trip is listed exactly when it would have no path even with buses on every route. So the
  // search can't lower its total by stranding riders.
  claim if succeeds {
    result.lists_the_stranded(study, study.city.routes.map(_ => true))
  }

  // If today's service keeps the rules, it's only changed for a better one.
  claim if succeeds and study.buses_today is some(today) and keeps_rules(today, study, available) {
    study.is_same_or_better(result.allocation.buses, today, limit)
  }

  // Without today's service, the same goes for running only what's guaranteed.
  claim if succeeds and study.buses_today is none {
    study.is_same_or_better(result.allocation.buses, study.city.minimum_buses(), limit)
  }

  // The plan from today's service is only given up for a better one.
  claim if succeeds {
    first = plan_from(study, study.buses_today, available, tries, limit)
    identical(result, first) or first.is_beaten_by(result.allocation.buses, study, limit)
  }

  // A planner couldn't do better by just sharing the buses evenly.
  claim every buses: List<Size> {
    if succeeds and is_even_share(buses, study.floors(), study.frozen, available) {
      not result.is_beaten_by(buses, study, limit)
    }
  }

  // Nor by putting that share in `buses_today`.
  claim if succeeds {
    second = plan_from(study, even_share(study, available), available, tries, limit)
    not result.is_beaten_by(second.allocation.buses, study, limit)
  }

  // When the report says that no move of a single bus would help, none would.
  claim if succeeds and is_fully_searched(result, tries) {
    is_best_of_single_moves(result, study, limit)
  }

  claim if succeeds { has_no_use_for_a_spare(result, study, limit) }
  claim if succeeds { has_no_bus_to_park(result, study, limit) }

  if not study.frozen_below_guarantee().is_empty() { fail FrozenBelowGuarantee {} }
  from_today = plan_from(study, study.buses_today, available, tries, limit)
  from_even = plan_from(study, even_share(study, available), available, tries, limit)

  // There's only one even share, and it keeps the rules, so the second search starts right at it.
  spec even = even_share(study, available)
  prove every buses: List<Size> {
    if is_even_share(buses, study.floors(), study.frozen, available) { buses == even }
  }

  prove study.is_same_or_better(from_even.allocation.buses, even, limit)

  if from_even.is_better_than(from_today, study, limit) { from_even } else { from_today }
}

// What one search would find if `buses_today` held these buses.
fn plan_from(
  study: Study,
  buses: List<Size>?,
  available: Fleet,
  tries: Tries,
  limit: LoadLimit?,
) -> Plan {
  search_from(study, start_at(study, buses, available), tries, limit)
}

fn start_at(study: Study, buses: List<Size>?, available: Fleet) -> Allocation {
  starting_point(Allocation(available, study.floors(), study.frozen), buses)
}

fn usual_starts(study: Study, available: Fleet) -> List<Allocation> {
  claim fails == (study.floors().sum() + available.reserve > available.size)
  claim if succeeds {
    result.size == 2 and every start in result { start.buses.size == study.city.routes.size }
  }

  claim if succeeds and study.buses_today is some(today) and keeps_rules(today, study, available) {
    result[0].buses == today
  }

  claim every buses: List<Size> {
    if succeeds and is_even_share(buses, study.floors(), study.frozen, available) {
      result[1].buses == buses
    }
  }

  [
    start_at(study, study.buses_today, available),
    start_at(study, even_share(study, available), available),
  ]
}

// Stops once no move of a single bus to or from the spares helps, and nor do the `tries` most
// promising from one route to another.
fn search_from(study: Study, start: Allocation, tries: Tries, limit: LoadLimit?) -> Plan {
  claim result.allocation.has_rules_of(start) and result.is_worked_out_for(study)
  claim study.is_same_or_better(result.allocation.buses, start.buses, limit)
  claim if is_fully_searched(result, tries) { is_best_of_single_moves(result, study, limit) }
  claim has_no_use_for_a_spare(result, study, limit) and has_no_bus_to_park(result, study, limit)

  var plan = Plan(study, start), batch = equal_part(start.floors, start.frozen, start.fleet)
  loop {
    invariant plan.allocation.has_rules_of(start) and plan.is_worked_out_for(study)
    invariant study.is_same_or_better(plan.allocation.buses, start.buses, limit)

    batch = max(batch / 2, 1)
    while improved(plan, study, batch, tries, limit) is some(better) { plan = better }
    if batch == 1 { return plan }
  }
}

// How many buses each unfrozen route could have above its floor, if they all had the same.
fn equal_part(floors: [Size], frozen: [Size], available: Fleet) -> Size {
  var sharing = 0
  for route in 0..floors.size {
    invariant sharing == unfrozen_count(route, frozen)

    if not frozen.has(route) { sharing += 1 }
  }

  (available.size - available.reserve - floors.sum()) / max(sharing, 1)
}

fn even_share(study: Study, available: Fleet) -> List<Size> {
  claim is_even_share(result, study.floors(), study.frozen, available)
  claim if study.floors().sum() + available.reserve <= available.size {
    result.sum() + available.reserve <= available.size
  }

  floors = study.floors()
  extra = equal_part(floors, study.frozen, available)
  var even = floors
  for route in 0..floors.size {
    invariant even.sum() == floors.sum() + extra * unfrozen_count(route, study.frozen)
    invariant every at in 0..floors.size {
      even[at] == floors[at] + if at < route and not study.frozen.has(at) { extra } else { 0 }
    }

    if not study.frozen.has(route) { even[route] += extra }
  }

  even
}

// Gives each route the buses that it has today. So if today's service keeps the rules, the search
// starts from it, and can only improve on it. If there are too few buses, every route keeps the
// same share of those above its floor, rounded down, and the search places the rest. A frozen
// route has none above its floor, so it takes no part in the cut.
fn starting_point(take at_floors: Allocation, buses_today: List<Size>?) -> Allocation {
  claim result.has_rules_of(old at_floors)
  claim if buses_today is none { result == old at_floors }
  claim if buses_today is some(today) and (old at_floors).can_grow_to(today) {
    result.buses == today
  }

  today = buses_today else return at_floors
  extras = List.filled_by(today.size, route => max(today[route] - at_floors.buses[route], 0))
  wanted = extras.sum(extra => i128(extra))
  room = i128(at_floors.surplus(:spares))

  var start = at_floors
  for route, extra in extras {
    invariant if (old at_floors).can_grow_to(today) {
      start.buses == today[..route] + (old at_floors).buses[route..]
    }

    if extra == 0 { continue }
    count = if wanted <= room { extra } else { Int(i128(extra) * room / wanted) }
    start = start.after(Move { from: :spares, to: :route(route), count })
      else panic("the spares cover it")
  }

  start
}

// Returns the plan after the first move of `batch` buses that helps, or none if `moves_to_try`
// has no such move.
fn improved(plan: Plan, study: Study, batch: Size, tries: Tries, limit: LoadLimit?) -> Plan? {
  proved require plan.allocation.buses.size == study.city.routes.size, plan.is_worked_out_for(study)

  claim if result is some(moved) { moved.allocation.has_rules_of(plan.allocation) }

  // A move is made only if it gives a better plan, once riders have chosen their routes again.
  claim if result is some(moved) {
    moved.is_worked_out_for(study) and plan.is_beaten_by(moved.allocation.buses, study, limit)
  }

  claim if result is none and batch == 1 and is_fully_searched(plan, tries) {
    is_best_of_single_moves(plan, study, limit)
  }

  claim if result is none and batch == 1 { has_no_use_for_a_spare(plan, study, limit) }
  claim if result is none and batch == 1 { has_no_bus_to_park(plan, study, limit) }

  moves = moves_to_try(plan, study, batch, tries, limit)
  for at, move in moves {
    invariant every tried in moves[..at] { not plan.is_helped_by(tried, study, limit) }

    moved = plan.after(move, study)
    if not moved.is_better_than(plan, study, limit) { continue }
    if not spends_spares_without_relief(plan, move, moved, study, limit) { return moved }

    // Once spares are spent on saving time, the tries may run out before they're moved again. So
    // first see if they'd relieve a full route, as they can by drawing its riders to another.
    return relieved_by_spares(plan, moves[at + 1..], study, limit) else moved
  }

  none
}

// Whether the move takes spares while the limit is exceeded, and doesn't lower the overload.
fn spends_spares_without_relief(
  plan: Plan,
  move: Move,
  moved: Plan,
  study: Study,
  limit: LoadLimit?,
) -> Bool {
  move.from == :spares
    and not plan.overload(study, limit).is_limit_kept()
    and not moved.is_less_overloaded(plan, study, limit)
}

// Returns the plan after the first of these moves that uses spares to lower the overload.
fn relieved_by_spares(plan: Plan, moves: [Move], study: Study, limit: LoadLimit?) -> Plan? {
  for move in moves {
    if move.from != :spares { continue }
    moved = plan.after(move, study)
    if moved.is_less_overloaded(plan, study, limit) { return moved }
  }

  none
}
