// Which moves a search tries, in what order, and how `--tries` cuts the list short.
import ./crowding { LoadLimit }
import ./estimates { Forecast, minutes_saved }
import ./fleet { Allocation, Fleet, Move, Place }
import ./plan { Plan }
import ./study { Study }

pub type Tries = Int where it >= 1

// The moves of `batch` buses that are worth trying, with the most promising first.
pub fn moves_to_try(
  plan: Plan,
  study: Study,
  batch: Size,
  tries: Tries,
  limit: LoadLimit?,
) -> List<Move> {
  proved require plan.allocation.buses.size == study.city.routes.size, plan.is_worked_out_for(study)

  // A single bus is always tried to and from the spares, and everywhere if the tries are enough.
  claim every move: Move {
    if batch == 1
        and move.count == 1
        and has_move(plan, move, study, limit)
        and (not move.is_between_routes() or is_fully_searched(plan, tries)) {
      result.has(move)
    }
  }

  ranked = ranked_moves(plan, study, batch, limit)

  // Long shots can wait until buses move one at a time, but under a limit, a move that saves no
  // time may be just what's needed.
  var moves = if limit is none and batch > 1 {
    without_long_shots(ranked, plan, tries)
  } else {
    within_tries(ranked, tries)
  }

  // Parking buses never saves time, so it can only help by sending riders away from a full route.
  if plan.overload(study, limit).is_limit_kept() { moves.retain(move => move.to != :spares) }
  moves
}

// Every possible move, by the overload that it's expected to leave, and then by the time that it's
// expected to save. The sorts are stable, so a tie goes in the order of the routes.
fn ranked_moves(plan: Plan, study: Study, batch: Size, limit: LoadLimit?) -> List<Move> {
  claim every move: Move {
    if move.count == batch and plan.allocation.allows(move) { result.has(move) }
  }

  claim result.count(move => move.is_between_routes())
    == possible_moves(plan.allocation, batch).count(move => move.is_between_routes())

  by_time = possible_moves(plan.allocation, batch).sorted_by(move => -minutes_saved(plan, move))
  percent = limit else return by_time
  forecast = Forecast(plan, study.city, batch, percent)
  by_time.sorted_by(move => forecast.after(move).rank())
}

// Those of the first `tries` moves that are expected to save time. Here a move from the spares uses
// up a try like any other.
fn without_long_shots(ranked: [Move], plan: Plan, tries: Tries) -> List<Move> {
  ranked.first_items(tries).filter(move => minutes_saved(plan, move) > 0.0)
}

// The first `tries` moves from one route to another, and every move to or from the spares.
fn within_tries(ranked: [Move], tries: Tries) -> List<Move> {
  claim every move in ranked {
    if not move.is_between_routes() or ranked.count(other => other.is_between_routes()) <= tries {
      result.has(move)
    }
  }

  var moves = List<Move>(), between_routes = 0
  for move in ranked {
    if move.is_between_routes() { between_routes += 1 }
    if between_routes <= tries or not move.is_between_routes() { moves.push(move) }
  }

  moves
}

// Whether `tries` is enough for every move of a single bus on this plan.
pub fn is_fully_searched(plan: Plan, tries: Tries) -> Bool { count_between_routes(plan) <= tries }

// How many ways there are to move a single bus from one route to another.
pub fn count_between_routes(plan: Plan) -> Size {
  possible_moves(plan.allocation, 1).count(move => move.is_between_routes())
}

pub fn possible_moves(allocation: Allocation, count: Size) -> List<Move> {
  claim every move in result { move.count == count and allocation.allows(move) }
  claim every move: Move {
    if move.count == count and allocation.allows(move) { result.has(move) }
  }

  var places: List<Place> = [:spares], moves = List<Move>()
  for route in 0..allocation.buses.size {
    invariant every place: Place {
      places.has(place) == not (place is :route(at) and at >= route)
    }

    places.push(:route(route))
  }

  for done, from in places {
    invariant every move: Move {
      if move.count == count and allocation.allows(move) and places[..done].has(move.from) {
        moves.has(move)
      }
    }

    if allocation.surplus(from) < count { continue }
    for at, to in places {
      invariant every move: Move {
        if move.count == count
            and move.from == from
            and places[..at].has(move.to)
            and allocation.allows(move) {
          moves.has(move)
        }
      }

      if from != to and not allocation.is_frozen(to) { moves.push(Move { from, to, count }) }
    }
  }

  moves
}

// Parking buses among the spares only counts as a move while the limit is exceeded.
pub spec fn has_move(plan: Plan, move: Move, study: Study, limit: LoadLimit?) -> Bool {
  plan.allocation.allows(move)
    and (move.to != :spares or study.overload(plan.allocation.buses, limit).segments != 0)
}

// Whether the move takes a bus from the spares beyond the reserve, or from an unfrozen route that
// still keeps its guarantee, and puts it on another unfrozen route or among the spares.
pub spec fn could_make(allocation: Allocation, move: Move, study: Study, available: Fleet) -> Bool {
  routes = study.city.routes
  can_give = match move.from {
    :spares => allocation.spares > available.reserve
    :route(from) => from < routes.size
      and from < allocation.buses.size
      and not study.frozen.has(from)
      and routes[from].is_guarantee_met(allocation.buses[from] - 1)
  }

  can_take = match move.to {
    :spares => true
    :route(to) => to < routes.size and not study.frozen.has(to)
  }

  move.count == 1 and can_give and can_take and move.from != move.to
}
