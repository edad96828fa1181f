// A plan is an allocation of buses, with what its riders then do. One is better than another if it
// keeps the load limit, or else has the lower overload, or else takes less time.
import ./assignment { Assignment, assign }
import ./crowding { LoadLimit, Overload }
import ./fleet { Allocation, Move }
import ./paths
import ./study { Study }

// A saving of less than this share of the total may be only rounding.
const least_saving = 1e-10

pub data Plan { allocation: Allocation, flows: Assignment }

// Has every rider choose again. This is where nearly all of a run's time goes.
pub fn Plan.new(study: Study, take allocation: Allocation) -> Plan {
  flows = assign(study.city, study.destinations, allocation.buses)
  Plan { allocation, flows }
}

pub fn Plan.after(self, move: Move, study: Study) -> Plan {
  Plan(study, (copy @allocation).after(move) else panic("the move is possible"))
}

pub fn Plan.overload(self, study: Study, limit: LoadLimit?) -> Overload {
  percent = limit else return Overload {}
  crowding.overload(study.city, @flows, @allocation.buses, percent)
}

pub fn Plan.is_better_than(self, rival: Plan, study: Study, limit: LoadLimit?) -> Bool {
  proved require @allocation.buses.size == study.city.routes.size, @is_worked_out_for(study)
  proved require rival.allocation.buses.size == study.city.routes.size,
    rival.is_worked_out_for(study)

  claim result == rival.is_beaten_by(@allocation.buses, study, limit)

  ours = @overload(study, limit).rank()
  theirs = rival.overload(study, limit).rank()
  if ours != theirs { return ours < theirs }
  is_real_saving(rival.flows.total_minutes, @flows.total_minutes)
}

pub fn Plan.is_less_overloaded(self, rival: Plan, study: Study, limit: LoadLimit?) -> Bool {
  @overload(study, limit).rank() < rival.overload(study, limit).rank()
}

fn is_real_saving(before: F64, after: F64) -> Bool {
  after < before and after < before * (1.0 - least_saving)
}

pub spec fn Plan.is_worked_out_for(self, study: Study) -> Bool {
  identical(@flows, assign(study.city, study.destinations, @allocation.buses))
    and @lists_the_stranded(study, paths.routes_running(@allocation.buses))
}

pub spec fn Plan.lists_the_stranded(self, study: Study, running: [Bool]) -> Bool {
  assignment.lists_the_stranded(@flows.no_path, study.city, running, study.destinations)
}

pub spec fn Plan.is_beaten_by(self, buses: [Size], study: Study, limit: LoadLimit?) -> Bool {
  study.is_better(buses, @allocation.buses, limit)
}

pub spec fn Plan.is_helped_by(self, move: Move, study: Study, limit: LoadLimit?) -> Bool {
  @allocation.after(move) is some(moved) and @is_beaten_by(moved.buses, study, limit)
}
