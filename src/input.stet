// Reads a study from the planner's four CSV files, and says where the first mistake is.
import csv
import unicode
import ./demand { Trip, TripRate }
import ./network { Capacity, Layover, Leg, Network, Service, Span, StopId }
import ./study { Study }

pub type Sheet = stops | routes | running_times | demand

pub data Sheets { stops: Text, routes: Text, running_times: Text, demand: Text }

pub data BadInput { sheet: Sheet, problem: Text }

pub BadInput is Shown {
  fn text(self) -> Text { "{@sheet.name}.csv: {@problem}" }
}

data StopRow is csv.Csv { stop: Text }
data LegRow is csv.Csv { route: Text, from: Text, to: Text, minutes: Span }
data TripRow is csv.Csv { from: Text, to: Text, trips_per_hour: TripRate }

data RouteRow is csv.Csv {
  route: Text,
  max_headway: Span,
  layover: Layover,
  capacity: Capacity,
  buses_today: Size?,
}

const optional_columns: [Str] = ["buses_today"]

pub fn read_study(sheets: Sheets) -> Study {
  var stops = Names { sheet: :stops }, routes = Names { sheet: :routes }
  each_row<StopRow>(:stops, sheets.stops, (location, row) => stops.add(row.stop, location))

  route_rows = read_routes(sheets.routes, edit routes)
  legs = read_legs(sheets.running_times, stops, routes)
  var city = Network(stops.spellings)
  for at, (location, row) in route_rows {
    name = routes.spellings[at]
    if legs[at].is_empty() {
      fail location.mistake("\"{name}\" has no rows in running_times.csv")
    }

    service = Service {
      name,
      max_headway: row.max_headway,
      layover: row.layover,
      capacity: row.capacity,
    }

    city.add_route(service, legs[at])
  }

  today = route_rows.filter_map(((_, row)) => row.buses_today)
  Study {
    city,
    buses_today: if today.is_empty() { none } else { today },
    destinations: demand.by_destination(read_trips(sheets.demand, stops)),
  }
}

// Returns the rows, and adds their names to `routes`.
fn read_routes(text: Str, edit routes: Names) -> List<(Location, RouteRow)> {
  var found = List<(Location, RouteRow)>()
  each_row<RouteRow>(:routes, text, (location, row) => {
    routes.add(row.route, location)
    if found.first() is some((_, first))
        and (first.buses_today is none) != (row.buses_today is none) {
      fail location.mistake("give buses_today for every route, or for none")
    }

    found.push((location, row))
  })

  found
}

// Returns each route's legs, in the order of their rows.
fn read_legs(text: Str, stops: Names, routes: Names) -> List<List<Leg>> {
  var by_route = List.filled(routes.spellings.size, List<Leg>())
  each_row<LegRow>(:running_times, text, (location, row) => {
    edit legs = by_route[routes.find(row.route, location)]
    from = StopId(stops.find(row.from, location))
    to = StopId(stops.find(row.to, location))
    if from == to { fail location.mistake("from and to are the same stop") }
    if legs.last() is some(before) and before.to != from {
      expected = stops.spellings[Int(before.to)]
      fail location.mistake("must start at \"{expected}\", where the route's previous row ends")
    }

    legs.push(Leg { from, to, minutes: row.minutes })
  })

  by_route
}

fn read_trips(text: Str, stops: Names) -> List<Trip> {
  var trips = List<Trip>()
  each_row<TripRow>(:demand, text, (location, row) => {
    from = StopId(stops.find(row.from, location))
    to = StopId(stops.find(row.to, location))
    if from != to {
      trips.push(Trip { from, to, per_hour: row.trips_per_hour })
    } else if row.trips_per_hour > 0.0 {  // A whole matrix has zeros on its diagonal.
      fail location.mistake("from and to are the same stop")
    }
  })

  trips
}

// A line of one of the files.
data Location { sheet: Sheet, line: Size }

fn Location.mistake(self, problem: Str) -> BadInput {
  BadInput { sheet: @sheet, problem: "line {@line}: {problem}" }
}

// Each row is handled before the next is parsed, so a later mistake can't hide an earlier one.
fn each_row<T: csv.Csv + Owned>(sheet: Sheet, text: Str, handle: fn(Location, T) fails BadInput) {
  options = csv.RecordOptions { allow_missing: optional_columns, trim_cells: true }
  var has_rows = false
  {
    tidied = with_tidy_header<T>(sheet, text)
    var reader = csv.named_reader(tidied, ',')
    while reader.next() {
      // Spreadsheets save a row that's been cleared as a line of commas.
      if reader.row.all(cell => cell.is_blank()) { continue }
      handle(Location { sheet, line: reader.line }, reader.decode<T>(options))
      has_rows = true
    }
  } catch e {
    fail match e {
      BadInput(bad) => bad
      csv.ParseError(bad) => Location { sheet, line: bad.line }.mistake("{bad.kind.message()}")
      csv.RecordError(bad) =>
        Location { sheet, line: bad.line }.mistake("{bad.column}: {bad.message}")
    }
  }

  if not has_rows {
    fail BadInput { sheet, problem: "needs a header and at least one row" }
  }
}

// Returns the text with T's headings in lower case and the others blank, since csv refuses any
// other heading that's repeated. Every row stays on its line.
fn with_tidy_header<T: csv.Csv>(sheet: Sheet, text: Str) -> Text {
  var header = csv.reader(text, ',')
  if not header.next() { return "" }

  columns = csv.column_names<T>()
  headings = header.row.map(cell => cell.trim().lower_ascii())
  for column in columns {
    if not headings.has(column) and not optional_columns.has(column) {
      fail Location { sheet, line: header.line }.mistake(
        "{column}: there's no column with this name"
      )
    }
  }

  kept: List<Text> = headings.map(heading => if columns.has(heading) { heading } else { "" })
  first = header.line - 1
  last = first + header.row.sum(cell => cell.count("\n"))
  var lines = text.split('\n').list()
  for at in first..=last { lines[at] = "" }
  tidy = kept.join(",")
  lines[first] = tidy
  lines.join("\n")
}

// The names that a sheet declares. Case and surrounding spaces don't matter, but accents do.
type Names { sheet: Sheet, spellings: List<Text> = [], positions: Map<Text, Size> = Map() }

fn Names.add(edit self, name: Str, location: Location) {
  key = unicode.name_key(name)
  if key.is_empty() { fail location.mistake("the name is blank") }
  if @positions.has(key) { fail location.mistake("\"{name}\" is listed twice") }
  @positions[key] = @spellings.size
  @spellings.push(unicode.trim(name))
}

fn Names.find(self, name: Str, location: Location) -> Size {
  @positions.get(unicode.name_key(name))
    else fail location.mistake("\"{name}\" isn't in {@sheet.name}.csv")
}
