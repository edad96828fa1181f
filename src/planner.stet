// Makes the plan that's printed: runs the searches, chooses among their plans, and takes off any
// empty buses. Start here to see what's promised of it.
import ./crowding { LoadLimit }
import ./empty_buses { is_finished_from, sends_no_bus_empty, without_empty_buses }
import ./fleet { Allocation, Fleet, Move }
import ./moves { Tries, could_make, is_fully_searched }
import ./plan { Plan }
import ./search {
  has_no_bus_to_park, has_no_use_for_a_spare, is_best_of_single_moves, is_settled, search_from,
}
import ./starts { Starts, is_even_share }
import ./study { Study, keeps_rules }

// The plan to print, and what it would have been without its load limit, if it has one.
pub data Outcome { plan: Plan, limit: LoadLimit?, no_limit: Plan }

// The no-limit plan stands if it keeps the limit. Otherwise the searches are run under the limit.
// These claims are the promises to the planner. Those on other functions are steps toward them.
pub fn plan_service(study: Study, available: Fleet, tries: Tries, limit: LoadLimit?) -> Outcome {
  // It refuses exactly when a frozen route would break its guarantee, or when the guarantees, the
  // frozen routes and the reserve take more buses than there are. A limit is never a reason to.
  claim fails
    == (study.is_frozen_below_guarantee()
      or study.floors().sum() + available.reserve > available.size)
  claim every buses: List<Size> {
    if keeps_rules(buses, study, available) { succeeds }
  }

  // Both plans keep the guarantees, the reserve and the frozen routes. No bus is lost or made up,
  // and no route is left without one.
  claim if succeeds {
    keeps_rules(result.plan.allocation.buses, study, available)
      and keeps_rules(result.no_limit.allocation.buses, study, available)
      and result.plan.allocation.buses.sum() + result.plan.allocation.spares == available.size
      and every buses in result.plan.allocation.buses { buses >= 1 }
  }

  // The figures are for the plan's own buses. A trip is listed exactly when it would have no path
  // even with buses on every route, so no plan gains by stranding riders.
  claim if succeeds {
    result.plan.is_worked_out_for(study)
      and result.plan.lists_the_stranded(study, study.city.routes.map(_ => true))
  }

  // If today's service keeps the rules, it's only changed for a better one. Without today's
  // service, the same goes for running only what's guaranteed.
  claim if succeeds and study.buses_today is some(today) and keeps_rules(today, study, available) {
    study.is_same_or_better(result.plan.allocation.buses, today, limit)
      and not result.plan.is_beaten_by(today, study, limit)
  }

  claim if succeeds and study.buses_today is none {
    study.is_same_or_better(result.plan.allocation.buses, study.city.minimum_buses(), limit)
  }

  // Neither the even share nor the no-limit plan is better.
  claim every buses: List<Size> {
    if succeeds and is_even_share(buses, study.floors(), study.frozen, available) {
      not result.plan.is_beaten_by(buses, study, limit)
    }
  }

  claim if succeeds {
    not result.plan.is_beaten_by(result.no_limit.allocation.buses, study, limit)
  }

  // The no-limit plan is the same whatever the limit, and it's the plan if it keeps the limit.
  claim if succeeds {
    starts = Starts(study, available)
    no_limit = no_limit_plan(study, starts, tries)
    result.limit == limit
      and identical(result.no_limit, no_limit)
      and if study.overload(no_limit.allocation.buses, limit).segments == 0 {
        identical(result.plan, no_limit)
      } else {
        identical(result.plan, limited_plan(study, starts, no_limit.allocation, tries, limit))
      }
  }

  // When the report says that no move of a single bus would help, none would. The moves that it
  // speaks of are exactly those that keep the rules and leave the frozen routes alone.
  claim if succeeds and is_fully_searched(result.plan, tries) {
    is_best_of_single_moves(result.plan, study, limit)
  }

  claim every move: Move {
    if succeeds and move.count == 1 {
      result.plan.allocation.allows(move)
        == could_make(result.plan.allocation, move, study, available)
    }
  }

  // However few the tries, a bus that would help is never left spare. Nor is a limit exceeded by a
  // plan that would be better with one bus fewer on an unfrozen route.
  claim if succeeds {
    has_no_use_for_a_spare(result.plan, study, limit)
      and has_no_bus_to_park(result.plan, study, limit)
  }

  // No driver is added to a route that nobody boards, unless its guarantee needs one.
  claim if succeeds {
    sends_no_bus_empty(result.plan, study, limit)
      and sends_no_bus_empty(result.no_limit, study, none)
  }

  starts = Starts(study, available)
  no_limit = no_limit_plan(study, starts, tries)
  if no_limit.overload(study, limit).is_limit_kept() {
    return Outcome { plan: no_limit, limit, no_limit }
  }

  Outcome { plan: limited_plan(study, starts, no_limit.allocation, tries, limit), limit, no_limit }
}

fn no_limit_plan(study: Study, starts: Starts, tries: Tries) -> Plan {
  proved require starts.are_for(study)

  claim is_searched_from(result, starts, study, tries, none)
  claim is_finished_from(result, better_of_two_searches(study, starts, tries, none), study, none)
  claim sends_no_bus_empty(result, study, none)

  found = better_of_two_searches(study, starts, tries, none)
  without_empty_buses(study, found, [starts.today, starts.even], tries, none)
}

// Runs both searches again under the limit, and then a third from the no-limit plan.
fn limited_plan(
  study: Study,
  starts: Starts,
  no_limit: Allocation,
  tries: Tries,
  limit: LoadLimit?,
) -> Plan {
  proved require starts.are_for(study), no_limit.has_rules_of(starts.today)

  claim is_searched_from(result, starts, study, tries, limit)
  claim not result.is_beaten_by(no_limit.buses, study, limit)
  claim sends_no_bus_empty(result, study, limit)

  // The third search's plan is only chosen if it's better.
  claim {
    usual = better_of_two_searches(study, starts, tries, limit)
    third = search_from(study, no_limit, tries, limit)
    found = if usual.is_beaten_by(third.allocation.buses, study, limit) { third } else { usual }
    is_finished_from(result, found, study, limit)
  }

  usual = better_of_two_searches(study, starts, tries, limit)
  third = search_from(study, no_limit, tries, limit)
  found = if third.is_better_than(usual, study, limit) { third } else { usual }
  without_empty_buses(study, found, [starts.today, starts.even, no_limit], tries, limit)
}

fn better_of_two_searches(study: Study, starts: Starts, tries: Tries, limit: LoadLimit?) -> Plan {
  proved require starts.are_for(study)

  claim is_searched_from(result, starts, study, tries, limit)

  // The first search's plan is only given up for a better one, and the second's is never better.
  claim {
    first = search_from(study, starts.today, tries, limit)
    second = search_from(study, starts.even, tries, limit)
    (identical(result, first) or first.is_beaten_by(result.allocation.buses, study, limit))
      and not result.is_beaten_by(second.allocation.buses, study, limit)
  }

  first = search_from(study, starts.today, tries, limit)
  second = search_from(study, starts.even, tries, limit)
  if second.is_better_than(first, study, limit) { second } else { first }
}

// What each step toward the printed plan keeps true. The plan has the rules of the starts and its
// own figures, a search has stopped at it, and it hasn't fallen behind either start.
spec fn is_searched_from(
  plan: Plan,
  starts: Starts,
  study: Study,
  tries: Tries,
  limit: LoadLimit?,
) -> Bool {
  plan.allocation.has_rules_of(starts.today)
    and plan.is_worked_out_for(study)
    and is_settled(plan, study, tries, limit)
    and study.is_same_or_better(plan.allocation.buses, starts.today.buses, limit)
    and not plan.is_beaten_by(starts.even.buses, study, limit)
}
