// Small networks for the other tests.
import ./network { Layover, Leg, Network, Service, Span, StopId }

pub const stop_names: List<Text> = ["A", "B", "C", "D", "E", "F"]

pub fn stop(letter: u8) -> StopId { StopId(Int(letter - 'A')) }

// A route through the stops whose letters are in `path`, with the minutes between them.
pub data Line { path: Text, minutes: List<Span>, layover: Layover = 0, max_headway: Span = 60 }

pub fn network_of(lines: [Line]) -> Network {
  var built = Network(stop_names)
  for line in lines {
    legs = List.filled_by(line.minutes.size, at => {
      Leg { from: stop(line.path[at]), to: stop(line.path[at + 1]), minutes: line.minutes[at] }
    })

    service = Service {
      name: line.path,
      max_headway: line.max_headway,
      layover: line.layover,
      capacity: 50,
    }

    built.add_route(service, legs)
  }

  built
}
