// Takes back the buses that a search has left on a route that nobody boards. No move does that,
// since the plan is no better without them.
import ./crowding { LoadLimit }
import ./fleet { Allocation }
import ./moves { Tries }
import ./plan { Plan }
import ./search { is_settled, search_from }
import ./study { Study, guaranteed_buses }

// Makes the empty buses spare, and searches on from there in case they'd help elsewhere. That can
// empty another route, so it repeats. The result does as well as `found` against each rival.
pub fn without_empty_buses(
  study: Study,
  found: Plan,
  rivals: [Allocation],
  tries: Tries,
  limit: LoadLimit?,
) -> Plan {
  proved require study.sets_rules_of(found.allocation), found.is_worked_out_for(study)
  proved require every rival in rivals { rival.buses.size == study.city.routes.size }

  claim result.allocation.has_rules_of(found.allocation) and result.is_worked_out_for(study)
  claim identical(result, found) or is_settled(result, study, tries, limit)
  claim sends_no_bus_empty(result, study, limit)
  claim is_finished_from(result, found, study, limit)
  claim every rival in rivals { does_as_well(result, found, rival.buses, study, limit) }

  cut = with_empty_buses_spare(found, study) else return found
  earlier = rivals + [found.allocation]
  if loses_ground(cut, found, earlier, study, limit) { return found }
  searched = search_from(study, cut.allocation, tries, limit)
  without_empty_buses(study, searched, earlier, tries, limit)
}

// Returns none if the plan has no empty buses.
fn with_empty_buses_spare(plan: Plan, study: Study) -> Plan? {
  proved require study.sets_rules_of(plan.allocation)

  kept = needed_buses(plan, study)
  if kept == plan.allocation.buses { none } else { Plan(study, plan.allocation.cut_to(kept)) }
}

// Each route's buses, less those that it has gained though nobody boards it and its guarantee
// doesn't need them.
fn needed_buses(plan: Plan, study: Study) -> List<Size> {
  proved require study.sets_rules_of(plan.allocation)

  claim result.size == plan.allocation.buses.size
  claim every at in 0..result.size { result[at] == buses_to_keep(plan, at, study) }

  List.filled_by(plan.allocation.buses.size, route => {
    buses = plan.allocation.buses[route]
    if plan.flows.routes[route].boardings != 0.0 { return buses }
    today = if study.buses_today is some(all) { all[route] } else { 0 }
    min(buses, max(today, plan.allocation.floors[route]))
  })
}

// A cut changes no rider's choice, but their totals may be rounded differently. That mustn't put
// the plan behind one that it had matched or beaten, or the searches could go round in circles.
fn loses_ground(
  cut: Plan,
  found: Plan,
  rivals: [Allocation],
  study: Study,
  limit: LoadLimit?,
) -> Bool {
  proved require cut.allocation.buses.size == study.city.routes.size, cut.is_worked_out_for(study)
  proved require found.allocation.buses.size == study.city.routes.size,
    found.is_worked_out_for(study)
  proved require every rival in rivals { rival.buses.size == study.city.routes.size }

  claim result == not every rival in rivals { does_as_well(cut, found, rival.buses, study, limit) }

  for allocation in rivals {
    rival = Plan(study, allocation)
    loses_lead =
      found.is_better_than(rival, study, limit) and not cut.is_better_than(rival, study, limit)
    falls_behind =
      rival.is_better_than(cut, study, limit) and not rival.is_better_than(found, study, limit)
    if loses_lead or falls_behind { return true }
  }

  false
}

// Whether the plan beats the rival buses if `found` does, and is only beaten by them if `found` is.
pub spec fn does_as_well(
  plan: Plan,
  found: Plan,
  rival: [Size],
  study: Study,
  limit: LoadLimit?,
) -> Bool {
  (study.is_better(plan.allocation.buses, rival, limit)
      or not study.is_better(found.allocation.buses, rival, limit))
    and (found.is_beaten_by(rival, study, limit) or not plan.is_beaten_by(rival, study, limit))
}

// Whether any empty buses stay only because taking them off would change the plan's time or its
// overload, as nothing but rounding could.
pub spec fn sends_no_bus_empty(plan: Plan, study: Study, limit: LoadLimit?) -> Bool {
  buses = plan.allocation.buses
  every kept: List<Size> {
    if kept.size == buses.size
        and kept.size == study.city.routes.size
        and (every at in 0..kept.size { kept[at] == buses_to_keep(plan, at, study) })
        and identical(study.total_minutes(kept), study.total_minutes(buses))
        and identical(study.overload(kept, limit), study.overload(buses, limit)) {
      kept == buses
    }
  }
}

// What the searches found is only changed if it has empty buses, and then not for a worse plan.
pub spec fn is_finished_from(plan: Plan, found: Plan, study: Study, limit: LoadLimit?) -> Bool {
  identical(plan, found)
    or not has_no_empty_buses(found, study)
      and not plan.is_beaten_by(found.allocation.buses, study, limit)
}

spec fn has_no_empty_buses(plan: Plan, study: Study) -> Bool {
  every at, buses in plan.allocation.buses { buses == buses_to_keep(plan, at, study) }
}

// The buses that a route would keep if it had none to send out empty. An unfrozen route that nobody
// boards keeps no more than it has today, or than its guarantee needs if that's more.
spec fn buses_to_keep(plan: Plan, at: Int, study: Study) -> Int {
  buses = plan.allocation.buses.get(at) else return 0
  route = study.city.routes.get(at) else return buses
  usage = plan.flows.routes.get(at) else return buses
  if study.frozen.has(at) or usage.boardings != 0.0 { return buses }
  today = study.buses_today?.get(at) else 0
  min(buses, max(today, guaranteed_buses(route)))
}
