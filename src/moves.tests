import ./samples { Line, trip }
import ./trials { allocation_of, study_of }

test "a move to or from a frozen route isn't a possible move" {
  allocation = Allocation(Fleet { size: 12, reserve: 0 }, [1, 7], frozen: [1])
      .after(Move { from: :spares, to: :route(0), count: 2 })
    else panic("four are free")
  expect possible_moves(allocation, 1) == [
    Move { from: :spares, to: :route(0), count: 1 },
    Move { from: :route(0), to: :spares, count: 1 },
  ]
}

// Three routes that don't meet, each with 6 buses, and 2 spares. Their buses are 133%, 60% and 3%
// full.
fn tried(batch: Size, tries: Tries, limit: LoadLimit?) -> List<Text> {
  pairs: List<Text> = ["AB", "CD", "EF"]
  study = study_of(pairs.map(path => Line { path, minutes: [30] }), [
    trip("AB", 400.0),
    trip("CD", 180.0),
    trip("EF", 10.0),
  ])
  allocation = allocation_of([6, 6, 6], study, Fleet { size: 20, reserve: 0 })
  moves_to_try(Plan(study, allocation), study, batch, tries, limit)
    .map(move => "{name_of(move.from, pairs)} to {name_of(move.to, pairs)}")
}

fn name_of(place: Place, routes: [Text]) -> Text {
  if place is :route(route) { routes[route] } else { "spares" }
}

test "a single bus is tried from the spares on every route, and the tries limit the other moves" {
  expect tried(batch: 1, tries: 2, limit: none)
    == ["spares to AB", "EF to AB", "spares to CD", "EF to CD", "spares to EF"]
}

test "without a limit, every batch uses up a try, and one that would lose time isn't tried" {
  expect tried(batch: 2, tries: 2, limit: none) == ["spares to AB", "EF to AB"]
  expect tried(batch: 2, tries: 100, limit: none)
    == ["spares to AB", "EF to AB", "spares to CD", "EF to CD", "CD to AB", "spares to EF"]
}

test "under a limit, relief comes first, and buses are only parked while it's exceeded" {
  expect tried(batch: 2, tries: 2, limit: 100) == [
    "spares to AB", "EF to AB", "CD to AB", "spares to CD", "spares to EF", "EF to spares",
    "CD to spares", "AB to spares",
  ]
  expect tried(batch: 2, tries: 2, limit: 150)
    == ["spares to AB", "EF to AB", "spares to CD", "EF to CD", "spares to EF"]
}
