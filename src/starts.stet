// Where the two searches start. A route that's only worth taking when it comes often gains nothing
// from one more bus, so a search has to start with plenty there to find it. That's why there's a
// second, from an even share.
import ./fleet { Allocation, Fleet, Move }
import ./study { FrozenBelowGuarantee, Study, keeps_rules }

pub data Starts {
  today: Allocation,  // as near to today's service as the rules allow, or else just the floors
  even: Allocation,
}

// Fails if the study and the fleet allow no plan at all.
pub fn Starts.new(study: Study, available: Fleet) -> Starts {
  claim fails
    == (study.is_frozen_below_guarantee()
      or study.floors().sum() + available.reserve > available.size)
  claim if succeeds {
    result.are_for(study)
      and result.today.fleet == available
      and result.today.floors == study.floors()
  }

  claim if succeeds and study.buses_today is some(today) and keeps_rules(today, study, available) {
    result.today.buses == today
  }

  claim if succeeds and study.buses_today is none {
    result.today.buses == study.city.minimum_buses()
  }

  claim every buses: List<Size> {
    if succeeds and is_even_share(buses, study.floors(), study.frozen, available) {
      result.even.buses == buses
    }
  }

  if not study.frozen_below_guarantee().is_empty() { fail FrozenBelowGuarantee {} }
  at_floors = Allocation(available, study.floors(), study.frozen)
  Starts {
    today: starting_point(at_floors, study.buses_today),
    even: starting_point(at_floors, even_share(study, available)),
  }
}

// Gives each route the buses that it has today. So if today's service keeps the rules, the search
// starts from it, and can only improve on it. If there are too few buses, every route keeps the
// same share of those above its floor, rounded down, and the search places the rest. A frozen
// route has none above its floor, so it takes no part in the cut.
pub fn starting_point(take at_floors: Allocation, buses_today: List<Size>?) -> Allocation {
  claim result.has_rules_of(old at_floors)
  claim if buses_today is none { result == old at_floors }
  claim if buses_today is some(today) and (old at_floors).can_grow_to(today) {
    result.buses == today
  }

  claim every at, buses in result.buses {
    buses <= max(buses_today?.get(at) else 0, (old at_floors).buses[at])
  }

  today = buses_today else return at_floors
  extras = List.filled_by(today.size, route => max(today[route] - at_floors.buses[route], 0))
  wanted = extras.sum(extra => i128(extra))
  room = i128(at_floors.surplus(:spares))

  var start = at_floors
  for route, extra in extras {
    invariant if (old at_floors).can_grow_to(today) {
      start.buses == today[..route] + (old at_floors).buses[route..]
    }

    invariant every at, buses in start.buses {
      buses <= (old at_floors).buses[at] + if at < route { extras[at] } else { 0 }
    }

    if extra == 0 { continue }
    count = if wanted <= room { extra } else { Int(i128(extra) * room / wanted) }
    start = start.after(Move { from: :spares, to: :route(route), count })
      else panic("the spares cover it")
  }

  start
}

fn even_share(study: Study, available: Fleet) -> List<Size> {
  claim is_even_share(result, study.floors(), study.frozen, available)
  claim if study.floors().sum() + available.reserve <= available.size {
    result.sum() + available.reserve <= available.size
  }

  floors = study.floors()
  extra = equal_part(floors, study.frozen, available)
  var even = floors
  for route in 0..floors.size {
    invariant even.sum() == floors.sum() + extra * unfrozen_count(route, study.frozen)
    invariant every at in 0..floors.size {
      even[at] == floors[at] + if at < route and not study.frozen.has(at) { extra } else { 0 }
    }

    if not study.frozen.has(route) { even[route] += extra }
  }

  even
}

// How many buses each unfrozen route could have above its floor, if they all had the same.
pub fn equal_part(floors: [Size], frozen: [Size], available: Fleet) -> Size {
  var sharing = 0
  for route in 0..floors.size {
    invariant sharing == unfrozen_count(route, frozen)

    if not frozen.has(route) { sharing += 1 }
  }

  (available.size - available.reserve - floors.sum()) / max(sharing, 1)
}

// Whether both starts have the study's rules, and the first gives no route more than it has today,
// unless its floor does.
pub spec fn Starts.are_for(self, study: Study) -> Bool {
  study.sets_rules_of(@today) and @even.has_rules_of(@today) and every at, buses in @today.buses {
    buses <= max(study.buses_today?.get(at) else 0, @today.floors[at])
  }
}

// Each route has its floor. The unfrozen ones also have an equal part of the other buses, less the
// reserve, rounded down.
pub spec fn is_even_share(buses: [Size], floors: [Size], frozen: [Size], available: Fleet) -> Bool {
  others = available.size - available.reserve - floors.sum()
  part = others / max(unfrozen_count(floors.size, frozen), 1)
  buses.size == floors.size and every at in 0..buses.size {
    buses[at] == floors[at] + if frozen.has(at) { 0 } else { part }
  }
}

spec fn unfrozen_count(route_count: Int, frozen: [Size]) -> Int {
  range_list(0, route_count).count(at => not frozen.any(route => route == at))
}
