// Small networks for the other tests.
import random
import ./demand { Trip }
import ./network { Capacity, Layover, Leg, Minutes, Network, Service, Span, StopId }

pub const stop_names: List<Text> = ["A", "B", "C", "D", "E", "F"]

pub fn stop(letter: u8) -> StopId { StopId(Int(letter - 'A')) }

// A route through the stops whose letters are in `path`, with the minutes between them.
pub data Line {
  path: Text,
  minutes: List<Span>,
  layover: Layover = 0,
  max_headway: Span = 60,
  capacity: Capacity = 50,
}

pub fn network_of(lines: [Line]) -> Network {
  var built = Network(stop_names)
  for line in lines {
    legs = List.filled_by(line.minutes.size, at => {
      Leg { from: stop(line.path[at]), to: stop(line.path[at + 1]), minutes: line.minutes[at] }
    })

    service = Service {
      name: line.path,
      max_headway: line.max_headway,
      layover: line.layover,
      capacity: line.capacity,
    }

    built.add_route(service, legs)
  }

  built
}

// Up to five routes, which may be loops, pass a stop twice or leave stops out. The times are small
// whole numbers, so that ties are common.
pub fn random_lines(edit rng: random.Rng) -> List<Line> {
  var lines = List<Line>()
  for _ in 0..rng.below(6) {
    var at = rng.below(stop_names.size)
    var line = Line {
      path: stop_names[at],
      minutes: [],
      layover: Minutes(rng.below(8)),
      max_headway: Minutes(rng.between(10, 60)),
    }

    for _ in 0..rng.between(1, 4) {
      at = (at + rng.between(1, stop_names.size - 1)) % stop_names.size
      line.path += stop_names[at]
      line.minutes.push(Minutes(rng.between(1, 12)))
    }

    lines.push(line)
  }

  lines
}

// Gives the routes anything from small vans to large buses.
pub fn with_random_capacities(lines: [Line], edit rng: random.Rng) -> List<Line> {
  lines.map(line => Line { ..line, capacity: 10 * rng.between(1, 8) })
}

// A local that calls at every stop, and then up to three quicker routes along parts of it.
pub fn random_corridor(edit rng: random.Rng) -> List<Line> {
  runs: List<Span> = List.filled_by(stop_names.size - 1, _ => Minutes(rng.between(4, 20)))
  var lines: List<Line> = [Line { path: stop_names.join(""), minutes: runs }]
  for _ in 0..rng.between(1, 3) {
    from = rng.below(runs.size)
    to = rng.between(from + 1, runs.size)
    minutes = Minutes(rng.between(2, 6) * (to - from))
    lines.push(Line { path: stop_names[from] + stop_names[to], minutes: [minutes] })
  }

  for edit line in lines {
    line.layover = Minutes(rng.below(20))
    line.max_headway = Minutes(rng.between(30, 60))
  }

  lines
}

pub fn is_near(a: F64, b: F64) -> Bool { a == b or (a - b).abs() < 1e-6 }

pub fn trip(pair: Str, per_hour: F64) -> Trip {
  Trip { from: stop(pair[0]), to: stop(pair[1]), per_hour }
}

// A pair of stops may come up twice, or have no riders.
pub fn random_trips(edit rng: random.Rng) -> List<Trip> {
  var trips = List<Trip>()
  for _ in 0..rng.below(15) {
    from = rng.below(stop_names.size)
    to = (from + rng.between(1, stop_names.size - 1)) % stop_names.size
    trips.push(Trip { from: StopId(from), to: StopId(to), per_hour: F64(rng.below(20)) * 7.5 })
  }

  trips
}
