test "a fleet has to cover the floors and the reserve" {
  expect Allocation(Fleet { size: 6, reserve: 1 }, [2, 3]).spares == 1
  expect Allocation(Fleet { size: 5, reserve: 1 }, [2, 3]) fails FleetTooSmall {}
  expect Allocation(Fleet { size: 4, reserve: 0 }, [2, 3]) fails FleetTooSmall {}
}

test "buses move, but not out of the reserve or a route's floor" {
  start = Allocation(Fleet { size: 8, reserve: 1 }, [2, 3])
  expect start.after(Move { from: :spares, to: :route(0), count: 3 }) is none

  deployed = start.after(Move { from: :spares, to: :route(0), count: 2 }) else panic("two are free")
  expect deployed.buses == [4, 3] and deployed.spares == 1
  expect deployed.after(Move { from: :route(1), to: :route(0), count: 1 }) is none

  moved =
    deployed.after(Move { from: :route(0), to: :route(1), count: 2 }) else panic("two are free")
  expect moved.buses == [2, 5] and moved.spares == 1
}

test "a frozen route neither gets a bus nor gives one" {
  start = Allocation(Fleet { size: 12, reserve: 1 }, [2, 5, 1], frozen: [1])
  expect start.after(Move { from: :spares, to: :route(1), count: 1 }) is none

  deployed =
    start.after(Move { from: :spares, to: :route(0), count: 3 }) else panic("three are free")
  expect deployed.buses == [5, 5, 1]
  expect deployed.after(Move { from: :route(0), to: :route(1), count: 1 }) is none
  expect deployed.after(Move { from: :route(1), to: :route(2), count: 1 }) is none
}

test "the buses that are cut from the routes become spare" {
  start = Allocation(Fleet { size: 9, reserve: 1 }, [2, 3])
  deployed =
    start.after(Move { from: :spares, to: :route(0), count: 3 }) else panic("three are free")
  cut = deployed.cut_to([3, 3])
  expect cut.buses == [3, 3] and cut.spares == 3
}

test "buses can be parked, but not out of a route's floor" {
  start = Allocation(Fleet { size: 8, reserve: 1 }, [2, 3])
  deployed = start.after(Move { from: :spares, to: :route(0), count: 2 }) else panic("two are free")
  expect deployed.after(Move { from: :route(0), to: :spares, count: 3 }) is none
  expect deployed.after(Move { from: :route(0), to: :spares, count: 2 }) == start
}
