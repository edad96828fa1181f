import random

test "the largest counts that are allowed are cut without overflow" {
  most = 1 << 56
  at_floors = Allocation(Fleet { size: most, reserve: 0 }, List.filled(256, 1))
  expect starting_point(at_floors, List.filled(256, most)).buses == List.filled(256, most / 256)
}

// Today's service may be above or below each minimum, and the fleet larger or smaller than today's.
test "a route starts with the same buses wherever it's listed" (seed: u64) {
  var rng = random.new(seed)
  floors: List<Size> = List.filled_by(rng.between(1, 8), _ => rng.between(1, 5))
  today: List<Size> = floors.map(_ => rng.below(20))
  available = Fleet { size: floors.sum() + 2 + rng.below(60), reserve: rng.below(3) }
  start = starting_point(Allocation(available, floors), today)

  var order = List.filled_by(floors.size, route => route)
  rng.shuffle(edit order)
  shuffled = Allocation(available, order.map(route => floors[route]))
  expect starting_point(shuffled, order.map(route => today[route])).buses
    == order.map(route => start.buses[route])

  // No route starts with more than it has or needs, and only rounding leaves one short of buses
  // that the spares could give it.
  for route, buses in start.buses {
    wanted = max(today[route], floors[route])
    expect buses == wanted or buses < wanted and start.surplus(:spares) < floors.size
  }
}
