// The tests of the plans that searches find are in planner.tests.
import random
import ./demand { Trip }
import ./model
import ./network { Minutes }
import ./samples { Line, is_near, trip }
import ./trials { Trial, allocation_of, random_fleet }

// Riders on these routes have no other choice, so it's plain which move is the most promising.
fn random_separate_lines(edit rng: random.Rng) -> List<Line> {
  pairs: List<Text> = ["AB", "CD", "EF"]
  pairs.map(path => Line { path, minutes: [Minutes(rng.between(5, 30))] })
}

// A plan after one try, and the buses that it could have had: those that it began with, and those
// after each possible move.
data OneTry { trial: Trial, plan: Plan, rivals: List<List<Size>> }

fn try_once(
  lines: [Line],
  trips: [Trip],
  buses: [Size],
  limit: LoadLimit?,
  edit rng: random.Rng,
) -> OneTry {
  trial = Trial { lines, trips, available: random_fleet(buses, edit rng, extra: 3), limit }
  study = trial.study()
  start = Plan(study, allocation_of(buses, study, trial.available))
  batch = each(1, 2, 5)
  moved = moves.possible_moves(start.allocation, batch)
    .map(move => start.after(move, study).allocation.buses)
  OneTry {
    trial,
    plan: improved(start, study, batch, 1, limit) else start,
    rivals: moved + [copy buses],
  }
}

test "on separate routes, the first move that's tried is the one that saves most" (seed: u64) {
  var rng = random.new(seed)
  lines = random_separate_lines(edit rng)
  trips = lines.map(line => trip(line.path, F64(rng.between(1, 400))))
  tried = try_once(lines, trips, lines.map(_ => rng.between(1, 20)), none, edit rng)
  quickest = tried.rivals.map(buses => model.total_minutes(trips, lines, buses)).min()
  expect quickest is some(minutes) and is_near(tried.plan.flows.total_minutes, minutes)
}

// With only a trickle of riders, whether a plan keeps the limit counts, but its overload is too
// small to.
test "on separate routes, the first move that's tried under a load limit is the best" (seed: u64) {
  var rng = random.new(seed)
  lines = samples.with_random_capacities(random_separate_lines(edit rng), edit rng)
  (scale, limit) = each((1.0, rng.between(20, 150)), (0.005, 1))
  trips = ["AB", "BA", "CD", "EF"].map(pair => trip(pair, scale * F64(rng.between(1, 400))))
  tried = try_once(lines, trips, lines.map(_ => rng.between(1, 12)), limit, edit rng)
  tried.trial.expect_none_better(tried.rivals, than: tried.plan.allocation.buses)
}
