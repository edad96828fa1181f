// The count of buses. Only this module can change an Allocation, so however the search moves buses,
// it can't lose one, break a guarantee or change a frozen route.

pub data Fleet {
  size: Size,
  reserve: Size,  // These buses are part of `size`, and are never given to a route.
}

// A bus is among the spares, or on the route at this position.
pub type Place = spares | route(Size)
pub data Move { from: Place, to: Place, count: Size }

pub fn Move.is_between_routes(self) -> Bool { @from != :spares and @to != :spares }

pub data FleetTooSmall {}

// `buses` and `floors` have an item for each route. A route's floor is the fewest buses that it may
// have, which is what its guarantee needs, or today's buses if it's frozen.
pub type Allocation {
  pub readonly fleet: Fleet,
  pub readonly floors: List<Size>,
  pub readonly frozen: List<Size>,  // the positions of the routes that stay at their floors
  pub readonly buses: List<Size>,
  pub readonly spares: Size,
}
  claim @buses.size == @floors.size
  claim @buses.sum() + @spares == @fleet.size
  claim @spares >= @fleet.reserve
  claim every route in 0..@buses.size { @buses[route] >= @floors[route] }
  claim every route in 0..@buses.size {
    if @frozen.has(route) { @buses[route] == @floors[route] }
  }

// Gives each route its floor, and leaves the other buses spare.
pub fn Allocation.new(fleet: Fleet, floors: [Size], frozen: [Size] = []) -> Allocation {
  claim fails == (floors.sum() + fleet.reserve > fleet.size)
  claim if succeeds {
    result.fleet == fleet
      and result.floors == floors
      and result.buses == floors
      and result.frozen == frozen
  }

  var spares = fleet.size
  for floor in floors {
    if floor > spares { fail FleetTooSmall {} }
    spares -= floor
  }

  if spares < fleet.reserve { fail FleetTooSmall {} }
  Allocation { fleet, floors, frozen, buses: floors, spares }
}

pub fn Allocation.is_frozen(self, place: Place) -> Bool {
  place is :route(route) and @frozen.has(route)
}

// How many buses the source can give up.
pub fn Allocation.surplus(self, source: Place) -> Int {
  match source {
    :spares => @spares - @fleet.reserve
    :route(route) => @buses[route] - @floors[route]
  }
}

pub spec fn Allocation.has_rules_of(self, other: Allocation) -> Bool {
  @fleet == other.fleet and @floors == other.floors and @frozen == other.frozen
}

// Whether the spares beyond the reserve can bring every route up to these buses.
pub spec fn Allocation.can_grow_to(self, buses: [Size]) -> Bool {
  buses.size == @buses.size
    and buses.sum() + @fleet.reserve <= @fleet.size
    and every route in 0..buses.size { buses[route] >= @buses[route] }
}

// Whether the move takes buses that can be given up, and puts them somewhere else that isn't
// frozen. A frozen route is at its floor, so it has none to give.
pub spec fn Allocation.allows(self, move: Move) -> Bool {
  can_give = match move.from {
    :spares => @spares - move.count >= @fleet.reserve
    :route(route) => route < @buses.size and @buses[route] - move.count >= @floors[route]
  }

  can_take = match move.to {
    :spares => true
    :route(route) => route < @buses.size and not @frozen.has(route)
  }

  can_give and can_take and move.from != move.to
}

// How many buses the route gains by this move, or loses if it's negative.
pub spec fn Move.change_to(self, route: Int) -> Int {
  gained = if @to is :route(target) and target == route { @count } else { 0 }
  lost = if @from is :route(source) and source == route { @count } else { 0 }
  gained - lost
}

// Returns none if the source can't give up that many buses, or they'd go to a frozen route.
pub fn Allocation.after(take self, move: Move) -> Allocation? {
  claim (result is none)
    == (move.count > (old self).surplus(move.from) or (old self).is_frozen(move.to))
  claim if (old self).allows(move) { result is not none }
  claim if result is some(moved) { moved.has_rules_of(old self) }
  claim if result is some(moved) {
    every route, buses in old @buses { moved.buses[route] == buses + move.change_to(route) }
  }

  if move.count > @surplus(move.from) or @is_frozen(move.to) { return none }
  var buses = @buses, spares = @spares
  match move.from {
    :spares => spares -= move.count
    :route(route) => buses[route] -= move.count
  }

  match move.to {
    :spares => spares += move.count
    :route(route) => buses[route] += move.count
  }

  Allocation { fleet: @fleet, floors: @floors, frozen: @frozen, buses, spares }
}

// Leaves each route with these buses, and makes the others spare.
pub fn Allocation.cut_to(self, take buses: List<Size>) -> Allocation {
  require buses.size == @buses.size
  require every route in 0..buses.size { @floors[route] <= buses[route] <= @buses[route] }

  claim result.has_rules_of(self) and result.buses == old buses

  spares = @fleet.size - buses.sum()
  Allocation { fleet: @fleet, floors: @floors, frozen: @frozen, buses, spares }
}
