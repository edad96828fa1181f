import ./fleet { Fleet }
import ./samples { Line, trip }
import ./trials { allocation_of, separate_routes, study_of }

fn plan_of(study: Study, buses: [Size]) -> Plan {
  Plan(study, allocation_of(buses, study, Fleet { size: buses.sum(), reserve: 0 }))
}

test "the buses that come off an empty route go where they help" {
  study = Study { ..separate_routes(900.0, 0.0), buses_today: [2, 5] }
  expect without_empty_buses(study, plan_of(study, [2, 20]), [], 1, none).allocation.buses
    == [19, 3]
}

// From D, the first two routes are equally quick. Which is added up first depends on the third.
test "empty buses come off even if the total is then rounded a little higher" {
  lines: List<Line> = [
    Line { path: "AED", minutes: [6, 8], layover: 3 },
    Line { path: "CDEA", minutes: [9, 4, 10], layover: 6 },
    Line { path: "AB", minutes: [5], layover: 2 },
  ]
  trips = [trip("DA", 127.5)]
  study = Study { ..study_of(lines, trips), buses_today: [4, 4, 1], frozen: [0, 1] }

  found = plan_of(study, [4, 4, 5])
  plan = without_empty_buses(study, found, [], 1, none)
  expect plan.allocation.buses == [4, 4, 1] and plan.flows.total_minutes > found.flows.total_minutes
}
