// The command: reads a study's files, shares the fleet among its routes, and prints the report.
import cli
import io
import system
import ./crowding { LoadLimit }
import ./fleet { Fleet, FleetTooSmall }
import ./input { Sheet, Sheets }
import ./moves { Tries }
import ./network { StopId }
import ./planner
import ./report
import ./study { FrozenBelowGuarantee }

// Shares a fleet of buses among routes, to lower the riders' total travel time.
data Options {
  folder: cli.File,           // holds stops.csv, routes.csv, running_times.csv and demand.csv
  fleet: Size,                // how many buses there are, with the spares
  reserve: Size = 0,          // keep at least N buses as spares
  max_load: LoadLimit?,       // prefer a plan in which no segment is over P percent full
  freeze: List<Text>,         // keep ROUTE at today's buses
  tries: Tries = 100,         // stop each search after N moves between routes fail in a row
  top: report.RowLimit = 10,  // list up to N transfer stops and crowded segments
  riders_to: Text?,           // also list the routes that riders to STOP accept at each stop
}

Options is cli.Cli {
  folder as "FOLDER",
  max_load as "--max-load P",
  freeze as "--freeze ROUTE",
  riders_to as "--riders-to STOP"
}

fn read_sheet(folder: Path, sheet: Sheet) -> Text {
  io.read_text("{folder}/{sheet.name}.csv") catch io.Error { reason: :not_utf8, .. } {
    fail input.BadInput { sheet, problem: "isn't UTF-8. In a spreadsheet, save it as CSV UTF-8" }
  }
}

fn read_sheets(folder: Path) -> Sheets {
  Sheets {
    stops: read_sheet(folder, :stops),
    routes: read_sheet(folder, :routes),
    running_times: read_sheet(folder, :running_times),
    demand: read_sheet(folder, :demand),
  }
}

fn main() -> u8 {
  options = cli.read<Options>("buses") catch e { return cli.report(e) }
  var study = input.read_study(read_sheets(options.folder.path())) catch e {
    return io.report(2, "buses: {system.unquoted_line("{e}")}")
  }

  var destination: StopId? = none
  if options.riders_to is some(name) {
    destination = study.city.find_stop(name)
    if destination is none {
      return cli.report(cli.invalid("buses", "--riders-to must name a stop in stops.csv"))
    }
  }

  var frozen = List<Size>()
  for name in options.freeze {
    if study.buses_today is none {
      return cli.report(cli.invalid("buses", "--freeze needs buses_today in routes.csv"))
    }

    route = study.city.find_route(name) else return cli.report(
      cli.invalid("buses", "--freeze must name a route in routes.csv, not {name}")
    )

    frozen.push_unique(route)
  }

  study.frozen = frozen
  available = Fleet { size: options.fleet, reserve: options.reserve }
  outcome = planner.plan_service(study, available, options.tries, options.max_load) catch e {
    refusal = match e {
      FleetTooSmall(_) => report.shortfall_report(study, available)
      FrozenBelowGuarantee(_) => report.frozen_below_guarantee_report(study)
    }

    io.print_error("buses: {refusal.trim_end()}")
    return 1
  }

  var text = report.plan_report(study, outcome, options.tries, options.top)
  if destination is some(stop) {
    text += "\n{report.choices_report(study.city, outcome.plan.allocation, stop)}"
  }

  io.with_stdout(add => add(text)) catch e { return io.report(3, "buses: output was lost: {e}") }

  0
}
