// Writes a plan out for the planner.
import printf
import unicode
import ./assignment { Assignment }
import ./crowding { LoadLimit, Overload }
import ./fleet { Allocation, Fleet }
import ./moves { Tries }
import ./network { Minutes, Network, StopId }
import ./plan { Plan }
import ./planner { Outcome }
import ./strategy
import ./study { Study }

pub type RowLimit = Int where it >= 1

// `top` limits the transfer stops and the crowded segments, but never the routes over the load
// limit or the trips with no path.
pub fn plan_report(study: Study, outcome: Outcome, tries: Tries, top: RowLimit) -> Text {
  plan = outcome.plan
  var summary = fleet_line(plan.allocation) + frozen_line(study) + search_line(outcome, tries)
  if outcome.limit is some(limit) { summary += limit_line(plan.overload(study, limit), limit) }

  var sections: List<Text> = [
    summary,
    routes_section(study, plan),
    riders_section(study, outcome),
    transfers_section(study.city, plan.flows, top),
    crowding_section(study.city, plan, top),
  ]
  if outcome.limit is some(limit) { sections.push(over_limit_section(study.city, plan, limit)) }
  sections.push(no_path_section(study.city, plan.flows))
  sections.join("\n")
}

// Lists the routes that riders accept at each stop, on their way to one destination.
pub fn choices_report(city: Network, allocation: Allocation, destination: StopId) -> Text {
  frequencies = city.frequencies(allocation.buses)
  best = strategy.best_strategy(city, frequencies, destination)
  var rows = List<List<Text>>()
  for ride in best.rides.sorted_by(ride => ride.first.from) {
    stop = ride.first.from
    rows.push([
      stop.name,
      city.routes[ride.first.route].service.name,
      ride.last.to.name,
      amount(100.0 * frequencies[ride.first.route] / best.frequency[stop]),
      amount(1.0 / best.frequency[stop]),
      amount(best.minutes[stop]),
    ])
  }

  title = "Acceptable routes to {printf.replace_control_chars(destination.name)} (times in minutes)"
  section(title, ["At", "Board", "Get off at"], ["% of riders", "Avg wait", "Avg trip"], rows)
}

// Says why a fleet is too small.
pub fn shortfall_report(study: Study, available: Fleet) -> Text {
  guaranteed = study.city.routes.sum(route => route.minimum_buses())
  needed = study.floors().sum(buses => i128(buses))
  frozen = if study.frozen.is_empty() { "" } else { "freezing takes {needed - guaranteed} more, " }
  title = "the fleet is {bus_count(needed + available.reserve - available.size)} short: "
    + "it has {available.size}, the guarantees need {guaranteed}, {frozen}"
    + "and the reserve is {available.reserve}"
  needs_section(title, study, List.filled_by(study.city.routes.size, route => route))
}

pub fn frozen_below_guarantee_report(study: Study) -> Text {
  routes = study.frozen_below_guarantee()
  title = "--freeze would leave {routes.size.with_noun("route")} below the guaranteed service"
  needs_section(title, study, routes)
}

// The buses that the routes at these positions need.
fn needs_section(title: Str, study: Study, routes: [Size]) -> Text {
  var headings: List<Text> = ["Round trip", "Max headway", "Min buses"]
  if not study.frozen.is_empty() { headings.push("Frozen at") }

  var rows = List<List<Text>>()
  for at in routes {
    route = study.city.routes[at]
    var row: List<Text> = [
      route.service.name,
      exact(route.round_trip),
      exact(route.service.max_headway),
      "{route.minimum_buses()}",
    ]
    if study.frozen_at(at) is some(buses) { row.push("{buses}") }
    rows.push(row)
  }

  section(title, ["Route"], headings, rows)
}

fn fleet_line(allocation: Allocation) -> Text {
  line = "Fleet of {allocation.fleet.size}: {allocation.buses.sum()} on routes, {allocation.spares} spare."
  unused = allocation.surplus(:spares)
  if unused == 0 { return "{line}\n" }
  "{line} No use was found for {bus_count(unused)} beyond the reserve.\n"
}

fn frozen_line(study: Study) -> Text {
  if study.frozen.is_empty() { return "" }
  names = study.frozen.sorted().map(route => study.city.routes[route].service.name)
  "Frozen at today's buses: {printf.replace_control_chars(names.join(", "))}.\n"
}

fn search_line(outcome: Outcome, tries: Tries) -> Text {
  if moves.is_fully_searched(outcome.plan, tries) {
    help = if outcome.limit is none { "lower total travel time" } else { "give a better plan" }
    return "No move of a single bus would {help}.\n"
  }

  possible = moves.count_between_routes(outcome.plan)
  "The search stopped after trying {tries} of the {possible} possible moves. --tries sets how many.\n"
}

fn limit_line(overload: Overload, limit: LoadLimit) -> Text {
  claim result.ends_with(" is kept.\n") == (overload.segments == 0)

  if overload.is_limit_kept() { return "The load limit of {limit}% is kept.\n" }
  "The load limit of {limit}% is exceeded on {segment_count(overload.segments)}.\n"
}

fn routes_section(study: Study, plan: Plan) -> Text {
  var headings: List<Text> = [
    "Buses", "Min buses", "Headway", "Max headway", "Avg wait", "Boardings/h",
  ]
  if study.buses_today is not none { headings.insert(0, "Today") }

  var rows = List<List<Text>>()
  for at, route in study.city.routes {
    buses = plan.allocation.buses[at]
    usage = plan.flows.routes[at]
    var row: List<Text> = [
      route.service.name,
      "{buses}",
      "{route.minimum_buses()}",
      headway(route.round_trip, buses),
      headway(route.service.max_headway, 1),
      average(usage.waiting_minutes, usage.boardings),
      amount(usage.boardings),
    ]
    if study.buses_today is some(today) { row.insert(1, "{today[at]}") }
    rows.push(row)
  }

  section("Routes (times in minutes)", ["Route"], headings, rows)
}

table Measure     | label: Str {
  trips           | "Trips served/h"
  no_path         | "Trips with no path/h"
  total_hours     | "Total travel time (hours)"
  trip_minutes    | "Average trip (minutes)"
  waiting_minutes | "  waiting"
  riding_minutes  | "  on the bus"
  transfers       | "Transfers/h"
  direct_percent  | "Trips with no transfer (%)"
}

fn Measure.text_for(self, flows: Assignment) -> Text {
  match self {
    :trips => amount(flows.trips)
    :no_path => amount(flows.no_path.sum(trip => trip.per_hour))
    :total_hours => amount(flows.total_minutes / 60.0)
    :trip_minutes => average(flows.total_minutes, flows.trips)
    :waiting_minutes => average(flows.waiting_minutes(), flows.trips)
    :riding_minutes => average(flows.total_minutes - flows.waiting_minutes(), flows.trips)
    :transfers => amount(flows.transfers.items.sum())
    :direct_percent => average(100.0 * flows.direct_trips, flows.trips)
  }
}

// A service whose riders' figures are shown.
data Column { heading: Text, buses: List<Size>, flows: Assignment }

fn Column.of(heading: Str, plan: Plan) -> Column {
  Column { heading, buses: plan.allocation.buses, flows: plan.flows }
}

fn riders_section(study: Study, outcome: Outcome) -> Text {
  var columns = List<Column>()
  if study.buses_today is some(buses) {
    flows = assignment.assign(study.city, study.destinations, buses)
    columns.push(Column { heading: "Today", buses, flows })
  }

  if outcome.limit is not none { columns.push(Column.of("No limit", outcome.no_limit)) }
  columns.push(Column.of("Plan", outcome.plan))

  var rows = Measure.all.map(measure => {
    labeled(measure.label, columns.map(column => measure.text_for(column.flows)))
  })

  if outcome.limit is some(limit) {
    hours = columns.map(column => {
      amount(crowding.overload(study.city, column.flows, column.buses, limit).hours)
    })

    rows.push(labeled("Overload (hours)", hours))
  }

  section("Riders", [""], columns.map(column => column.heading), rows)
}

fn labeled(label: Str, take cells: List<Text>) -> List<Text> {
  cells.insert(0, label)
  cells
}

fn transfers_section(city: Network, flows: Assignment, top: RowLimit) -> Text {
  var stops = List<StopId>()
  for stop: StopId, _ in city.stops {
    if flows.transfers[stop] > 0.0 { stops.push(stop) }
  }

  stops.sort_by(stop => -flows.transfers[stop])
  rows: List<List<Text>> =
    stops.first_items(top).map(stop => [stop.name, amount(flows.transfers[stop])])
  section("Busiest transfer stops", ["Stop"], ["Transfers/h"], rows)
}

fn crowding_section(city: Network, plan: Plan, top: RowLimit) -> Text {
  used = crowding.by_segment(city, plan.flows, plan.allocation.buses)
    .sorted_by(item => -item.percent_full)
  rows: List<List<Text>> = used.first_items(top).map(item => [
    city.routes[item.segment.route].service.name,
    item.segment.from.name,
    item.segment.to.name,
    amount(item.riders),
    amount(item.per_bus),
    amount(item.percent_full),
  ])
  text = section(
    "Most crowded segments",
    ["Route", "From", "To"],
    ["Riders/h", "Per bus", "% full"],
    rows,
  )
  overloaded = used.count(item => item.is_over_capacity())
  if overloaded == 0 { return text }
  "{text}Warning: buses are over capacity on {segment_count(overloaded)}, "
    + "so real waits will be longer.\n"
}

fn over_limit_section(city: Network, plan: Plan, limit: LoadLimit) -> Text {
  buses = plan.allocation.buses
  rows: List<List<Text>> = crowding.routes_over(city, plan.flows, buses, limit).map(over => [
    city.routes[over.route].service.name,
    amount(over.peak_percent),
    "{buses[over.route]}",
    over.buses_needed.to_fixed(0),
  ])
  section("Routes over the load limit", ["Route"], ["Peak % full", "Buses", "Buses needed"], rows)
}

fn no_path_section(city: Network, flows: Assignment) -> Text {
  trips = flows.no_path.sorted_by(trip => (-trip.per_hour, trip.from, trip.to))
  rows: List<List<Text>> = trips.map(trip => [trip.from.name, trip.to.name, amount(trip.per_hour)])
  section("Trips with no path (left out of the averages)", ["From", "To"], ["Trips/h"], rows)
}

// A table under a title. Its columns of words come first, and then its columns of numbers.
fn section(title: Str, words: [Text], numbers: [Text], take rows: List<List<Text>>) -> Text {
  if rows.is_empty() { return "{title}\nNone.\n" }
  rows.insert(0, words + numbers)
  alignments =
    List.filled(words.size, unicode.Align.left) + List.filled(numbers.size, unicode.Align.right)
  "{title}\n{unicode.format_table(rows, alignments)}"
}

fn amount(value: F64) -> Text {
  if 0.0 < value < 0.05 { "<0.1" } else { value.to_fixed(1) }
}

fn average(total: F64, count: F64) -> Text {
  if count == 0.0 { "-" } else { amount(total / count) }
}

type Tenths = Decimal(1)

// A float could fall on either side of a half, and make a guarantee that's kept read as broken.
fn headway(minutes: Minutes, buses: Size) -> Text {
  rounded = minutes.div_to_places(buses, 1, :half_up) else panic("every route has a bus")
  tenths = Tenths.from_decimal(rounded, :half_up) else panic("it has fewer places")
  if tenths == 0 { "<0.1" } else { tenths.text() }
}

fn exact(minutes: Minutes) -> Text { minutes.text().without_trailing_zeros() }
fn segment_count(count: Int) -> Text { count.with_noun("segment", "segments") }

// Frozen routes can add up to more buses than an Int holds.
fn bus_count(count: i128) -> Text {
  small = Int.of(count) else return "{count} buses"
  small.with_noun("bus", "buses")
}
