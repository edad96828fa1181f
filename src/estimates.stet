// Two cheap guesses at what a move would do, which suppose that riders stay on their routes. They
// only choose which moves to try, and never whether one is kept.
import ./crowding { LoadLimit, Overload }
import ./fleet { Move, Place }
import ./network { Network }
import ./plan { Plan }

pub fn minutes_saved(plan: Plan, move: Move) -> F64 {
  minutes_saved_on(plan, move.to, move.count) + minutes_saved_on(plan, move.from, -move.count)
}

// Supposes that the minutes at stake on a route vary inversely with its buses, as they do if its
// riders have no other choice.
fn minutes_saved_on(plan: Plan, place: Place, added_buses: Int) -> F64 {
  :route(route) = place else return 0.0
  at_stake = plan.flows.routes[route].minutes_at_stake
  at_stake * F64(added_buses) / F64(plan.allocation.buses[route] + added_buses)
}

// The overload that moving a batch of buses would leave.
pub type Forecast {
  total: Overload,
  // For each route: with the buses that it has, with a batch more, and with a batch fewer.
  now: List<Overload>,
  with_more: List<Overload>,
  with_fewer: List<Overload>,
}

pub fn Forecast.new(plan: Plan, city: Network, batch: Size, limit: LoadLimit) -> Forecast {
  buses = plan.allocation.buses
  Forecast {
    total: crowding.overload(city, plan.flows, buses, limit),
    now: crowding.overload_by_route(city, plan.flows, buses, 0, limit),
    with_more: crowding.overload_by_route(city, plan.flows, buses, batch, limit),
    with_fewer: crowding.overload_by_route(city, plan.flows, buses, -batch, limit),
  }
}

pub fn Forecast.after(self, move: Move) -> Overload {
  var total = @total
  if move.to is :route(route) { total = total.replacing(@now[route], @with_more[route]) }
  if move.from is :route(route) { total = total.replacing(@now[route], @with_fewer[route]) }
  total
}
