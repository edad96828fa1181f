// One search, which moves buses from a start for as long as that gives a better plan.
//
// Each move is judged by a whole new assignment, in which riders choose their routes again. Buses
// move in large batches first and one at a time at the end, so a large fleet takes little longer
// than a small one.
import ./crowding { LoadLimit }
import ./fleet { Allocation, Move }
import ./moves { Tries, has_move, is_fully_searched, moves_to_try }
import ./plan { Plan }
import ./starts { equal_part }
import ./study { Study }

// Stops once no move of a single bus to or from the spares helps, and nor do the `tries` most
// promising from one route to another.
pub fn search_from(study: Study, start: Allocation, tries: Tries, limit: LoadLimit?) -> Plan {
  claim result.allocation.has_rules_of(start) and result.is_worked_out_for(study)
  claim study.is_same_or_better(result.allocation.buses, start.buses, limit)
  claim is_settled(result, study, tries, limit)

  var plan = Plan(study, start), batch = equal_part(start.floors, start.frozen, start.fleet)
  loop {
    invariant plan.allocation.has_rules_of(start) and plan.is_worked_out_for(study)
    invariant study.is_same_or_better(plan.allocation.buses, start.buses, limit)

    batch = max(batch / 2, 1)
    while improved(plan, study, batch, tries, limit) is some(better) { plan = better }
    if batch == 1 { return plan }
  }
}

// Returns the plan after the first move of `batch` buses that helps, or none if `moves_to_try`
// has no such move.
fn improved(plan: Plan, study: Study, batch: Size, tries: Tries, limit: LoadLimit?) -> Plan? {
  proved require plan.allocation.buses.size == study.city.routes.size, plan.is_worked_out_for(study)

  claim if result is some(moved) { moved.allocation.has_rules_of(plan.allocation) }

  // A move is made only if it gives a better plan, once riders have chosen their routes again.
  claim if result is some(moved) {
    moved.is_worked_out_for(study) and plan.is_beaten_by(moved.allocation.buses, study, limit)
  }

  claim if result is none and batch == 1 { is_settled(plan, study, tries, limit) }

  moves = moves_to_try(plan, study, batch, tries, limit)
  for at, move in moves {
    invariant every tried in moves[..at] { not plan.is_helped_by(tried, study, limit) }

    moved = plan.after(move, study)
    if not moved.is_better_than(plan, study, limit) { continue }
    if not spends_spares_without_relief(plan, move, moved, study, limit) { return moved }

    // Once spares are spent on saving time, the tries may run out before they're moved again. So
    // first see if they'd relieve a full route, as they can by drawing its riders to another.
    return relieved_by_spares(plan, moves[at + 1..], study, limit) else moved
  }

  none
}

// Whether the move takes spares while the limit is exceeded, and doesn't lower the overload.
fn spends_spares_without_relief(
  plan: Plan,
  move: Move,
  moved: Plan,
  study: Study,
  limit: LoadLimit?,
) -> Bool {
  move.from == :spares
    and not plan.overload(study, limit).is_limit_kept()
    and not moved.is_less_overloaded(plan, study, limit)
}

// Returns the plan after the first of these moves that uses spares to lower the overload.
fn relieved_by_spares(plan: Plan, moves: [Move], study: Study, limit: LoadLimit?) -> Plan? {
  for move in moves {
    if move.from != :spares { continue }
    moved = plan.after(move, study)
    if moved.is_less_overloaded(plan, study, limit) { return moved }
  }

  none
}

// Whether a search would stop at this plan.
pub spec fn is_settled(plan: Plan, study: Study, tries: Tries, limit: LoadLimit?) -> Bool {
  has_no_use_for_a_spare(plan, study, limit)
    and has_no_bus_to_park(plan, study, limit)
    and (not is_fully_searched(plan, tries) or is_best_of_single_moves(plan, study, limit))
}

pub spec fn is_best_of_single_moves(plan: Plan, study: Study, limit: LoadLimit?) -> Bool {
  every move: Move {
    if move.count == 1 and has_move(plan, move, study, limit) {
      not plan.is_helped_by(move, study, limit)
    }
  }
}

pub spec fn has_no_use_for_a_spare(plan: Plan, study: Study, limit: LoadLimit?) -> Bool {
  every move: Move {
    if move.count == 1 and move.from == :spares and plan.allocation.allows(move) {
      not plan.is_helped_by(move, study, limit)
    }
  }
}

pub spec fn has_no_bus_to_park(plan: Plan, study: Study, limit: LoadLimit?) -> Bool {
  every move: Move {
    if move.count == 1 and move.to == :spares and has_move(plan, move, study, limit) {
      not plan.is_helped_by(move, study, limit)
    }
  }
}
