// A slow model of the riders, which shares no code with the program. It tries every set of buses
// that a rider could accept at each stop, and every place to get off.
import ./demand { Trip }
import ./samples { Line, stop_names }

// One call of a bus at a stop, and the minutes until it reaches the next.
data Call { stop: Int, minutes: F64 }

// A bus that a rider could board. They'd stay on for `runs` runs from its call number `start`.
data Choice { route: Int, frequency: F64, minutes: F64, start: Int, runs: Int }

// The samples' times are at least a thousandth of a minute, so a gap this small is only rounding.
const rounding = 1e-9

fn calls(line: Line) -> List<Call> {
  stops = line.path.bytes.map(letter => Int(letter - 'A'))
  var all = List<Call>()
  for at, minutes in line.minutes { all.push(Call { stop: stops[at], minutes: F64(minutes) }) }
  if stops.first() != stops.last() {
    for at, minutes in reverse line.minutes {
      all.push(Call { stop: stops[at + 1], minutes: F64(minutes) })
    }
  }

  all
}

fn choices_at(stop: Int, lines: [Line], buses: [Size], onward: [F64]) -> List<Choice> {
  var choices = List<Choice>()
  for route, line in lines {
    trip = calls(line)
    frequency = F64(buses[route]) / (trip.sum(call => call.minutes) + F64(line.layover))
    for start, call in trip {
      if call.stop != stop { continue }
      var aboard = 0.0, best = F64.infinity(), runs = 0
      for at in start..start + trip.size {
        if at == trip.size { aboard += F64(line.layover) }
        aboard += trip[at % trip.size].minutes
        reached = trip[(at + 1) % trip.size].stop
        if reached == stop { break }
        best = min(best, aboard + onward[reached])
        if aboard + onward[reached] <= best + rounding { runs = at + 1 - start }
      }

      if frequency > 0.0 {
        choices.push(Choice { route, frequency, minutes: best, start, runs })
      }
    }
  }

  choices
}

fn best_of_all_sets(choices: [Choice], frequency: F64 = 0.0, weighted: F64 = 0.0) -> F64 {
  next = choices.first() else {
    return if frequency == 0.0 { F64.infinity() } else { 1.0 / frequency + weighted / frequency }
  }

  min(
    best_of_all_sets(choices[1..], frequency, weighted),
    best_of_all_sets(
      choices[1..],
      frequency + next.frequency,
      weighted + next.frequency * next.minutes,
    ),
  )
}

// Whether boarding this bus beats waiting for the quicker ones. Comparing it with the stop's own
// time wouldn't do, since a very frequent bus brings that within rounding of its own.
fn Choice.beats_waiting_on(self, choices: [Choice]) -> Bool {
  @minutes < best_of_all_sets(choices.filter(other => other.minutes < @minutes)) - rounding
}

// The least expected time from each stop, which is infinite if there's no path.
pub fn minutes_to(destination: Int, lines: [Line], buses: [Size]) -> List<F64> {
  var minutes = List.filled(stop_names.size, F64.infinity())
  minutes[destination] = 0.0
  for _ in stop_names {
    for stop in 0..minutes.size {
      minutes[stop] = min(minutes[stop], best_of_all_sets(choices_at(stop, lines, buses, minutes)))
    }
  }

  minutes
}

pub fn trip_minutes(trip: Trip, lines: [Line], buses: [Size]) -> F64? {
  minutes = minutes_to(Int(trip.to), lines, buses)[Int(trip.from)]
  if minutes == F64.infinity() { none } else { minutes }
}

pub fn total_minutes(trips: [Trip], lines: [Line], buses: [Size]) -> F64 {
  trips.sum(trip => trip.per_hour * (trip_minutes(trip, lines, buses) else 0.0))
}

// What happens to the riders in an hour. `loads` has a list for each route, with its runs in order.
pub data Flows {
  direct_trips: F64 = 0.0,
  boardings: List<F64>,
  waiting_minutes: List<F64>,
  transfers: List<F64>,
  loads: List<List<F64>>,
}

// Follows every trip through every bus that its riders may catch.
pub fn flows(trips: [Trip], lines: [Line], buses: [Size]) -> Flows {
  var sum = Flows {
    boardings: lines.map(_ => 0.0),
    waiting_minutes: lines.map(_ => 0.0),
    transfers: stop_names.map(_ => 0.0),
    loads: lines.map(line => calls(line).map(_ => 0.0)),
  }

  for trip in trips {
    onward = minutes_to(Int(trip.to), lines, buses)
    var waiting: List<(Int, F64)> = [(Int(trip.from), trip.per_hour)]
    while waiting.pop() is some((stop, riders)) {
      choices = choices_at(stop, lines, buses, onward)
      accepted = choices.filter(choice => choice.beats_waiting_on(choices))
      frequency = accepted.sum(choice => choice.frequency)
      for choice in accepted {
        boarding = riders * choice.frequency / frequency
        sum.boardings[choice.route] += boarding
        sum.waiting_minutes[choice.route] += boarding / frequency

        ring = calls(lines[choice.route])
        end = choice.start + choice.runs
        for at in choice.start..end { sum.loads[choice.route][at % ring.size] += boarding }

        reached = ring[end % ring.size].stop
        if reached != Int(trip.to) {
          sum.transfers[reached] += boarding
          waiting.push((reached, boarding))
        } else if stop == Int(trip.from) {
          sum.direct_trips += boarding
        }
      }
    }
  }

  sum
}

// A run whose buses are fuller than the load limit.
pub data RunOver { route: Int, percent_full: F64, hours: F64 }

pub fn runs_over(limit: Int, loads: [List<F64>], lines: [Line], buses: [Size]) -> List<RunOver> {
  var over = List<RunOver>()
  for route, line in lines {
    ring = calls(line)
    round_trip = ring.sum(call => call.minutes) + F64(line.layover)
    places_per_hour = F64(buses[route]) * F64(line.capacity) * 60.0 / round_trip
    for at, riders in loads[route] {
      percent_full = 100.0 * riders / places_per_hour
      if riders > 0.0 and percent_full > F64(limit) + rounding {
        hours = riders * (ring[at].minutes / 60.0) * (percent_full - F64(limit)) / 100.0
        over.push(RunOver { route, percent_full, hours })
      }
    }
  }

  over
}

// What decides between two plans under a load limit.
pub data Score { is_kept: Bool, overload_hours: F64, total_minutes: F64 }

pub fn score(limit: Int, trips: [Trip], lines: [Line], buses: [Size]) -> Score {
  over = runs_over(limit, flows(trips, lines, buses).loads, lines, buses)
  Score {
    is_kept: over.is_empty(),
    overload_hours: over.sum(run => run.hours),
    total_minutes: total_minutes(trips, lines, buses),
  }
}

pub fn Score.is_better_than(self, rival: Score) -> Bool {
  if @is_kept != rival.is_kept { return @is_kept }
  ours = (@overload_hours + rounding).round_to(3)
  theirs = (rival.overload_hours + rounding).round_to(3)
  if ours != theirs { return ours < theirs }
  @total_minutes < rival.total_minutes * (1.0 - 1e-10)
}

test "a bus that comes all the time is boarded, though it only just beats the other way" {
  lines: List<Line> = [
    Line { path: "AB", minutes: [5] },
    Line { path: "BC", minutes: [5] },
    Line { path: "AC", minutes: [20] },
  ]
  expect flows([samples.trip("AC", 200.0)], lines, [1, 387_503, 387_504]).boardings[2] > 199.0
}
