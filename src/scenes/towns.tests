// The tests in this folder run the real main on a simulated machine, with a file for each subject.
// This one has the way to write a town and run it, and the towns that several subjects share.
import server/scenarios { CommandResult, run_command }
import ../main

// The rows of a study's four files, without their headings.
pub data Town {
  stops: List<Text>,
  routes: List<Text>,           // route,max_headway,layover,capacity
  buses_today: List<Int> = [],  // for each route, or empty to leave the column out
  runs: List<Text>,             // route,from,to,minutes
  demand: List<Text>,           // from,to,trips_per_hour
}

fn Town.routes_file(self) -> Text {
  headings = "route,max_headway,layover,capacity"
  if @buses_today.is_empty() { return csv_file(headings, @routes) }
  rows = List.filled_by(@routes.size, at => "{@routes[at]},{@buses_today[at]}")
  csv_file("{headings},buses_today", rows)
}

fn csv_file(headings: Str, rows: [Text]) -> Text { "{headings}\n{rows.join("\n")}\n" }

// Plays the scene on a machine that has the town's files in the folder "town".
pub fn Town.on_disk(self, scene: fn()) {
  files: List<(Text, Text)> = [
    ("town/stops.csv", csv_file("stop", @stops)),
    ("town/routes.csv", @routes_file()),
    ("town/running_times.csv", csv_file("route,from,to,minutes", @runs)),
    ("town/demand.csv", csv_file("from,to,trips_per_hour", @demand)),
  ]
  with_files(files, scene)
}

// Each file is a path and its text.
pub fn with_files(files: [(Text, Text)], scene: fn()) {
  scenarios.run(main.main, autostart: false, files: files.map(x => (x.0[..], x.1.bytes)), scene)
}

pub fn Town.run(self, options: Str) -> CommandResult {
  var ended: CommandResult? = none
  @on_disk(() => { ended = run_command("town {options}") })
  ended else panic("the scene has run")
}

// What a successful run prints.
pub fn Town.report(self, options: Str) -> Text {
  run = @run(options)
  expect run.exit_code == 0 and run.stderr == ""
  run.stdout
}

// The lines of the report, with one space between columns.
pub fn Town.printed(self, options: Str) -> List<Text> {
  @report(options).lines().map(line => line.words().list().join(" "))
}

// The rows of the table under a title, without its headings.
pub fn rows_under(title: Str, lines: [Text]) -> List<Text> {
  start = lines.find_where(line => line.starts_with(title)) else panic("the report has it")
  rest = lines[start + 2..]
  copy rest[..rest.find_where(line => line.is_empty()) else rest.size]
}

// A trunk from A to B and a feeder from B to C, which is small enough to work out by hand. Each
// needs 2 buses for its guarantee. No route serves the island.
pub const trunk_and_feeder = Town {
  stops: ["A", "B", "C", "Isla"],
  routes: ["Trunk,30,20,40", "Feeder,15,10,20"],
  runs: ["Trunk,A,B,20", "Feeder,B,C,10"],
  demand: ["A,B,270", "A,C,30", "Isla,A,5"],
}

// Four routes in a row, from A to E. With a fleet of 4, each has one bus that comes every 20
// minutes.
pub fn chain(demand: [Text]) -> Town {
  Town {
    stops: ["A", "B", "C", "D", "E"],
    routes: ["R1,20,0,10", "R2,20,0,10", "R3,20,0,40", "R4,20,0,10"],
    runs: ["R1,A,B,10", "R2,B,C,10", "R3,C,D,10", "R4,D,E,10"],
    demand,
  }
}

// A van from A to B and a bus from C to D, each with a round trip of an hour.
pub const van_and_bus = Town {
  stops: ["A", "B", "C", "D"],
  routes: ["Van,30,10,20", "Bus,30,10,80"],
  runs: ["Van,A,B,25", "Bus,C,D,25"],
  demand: ["A,B,160", "C,D,250"],
}

// A local from A through B to C, and an express from B to C that's only worth changing to if it
// comes often.
pub const local_and_express = Town {
  stops: ["A", "B", "C"],
  routes: ["Local,30,16,80", "Express,30,19,80"],
  runs: ["Local,A,B,8", "Local,B,C,18", "Express,B,C,9"],
  demand: ["A,C,138"],
}

// The town in example/, which README.md uses.
pub const example = Town {
  stops: [
    "Central Camionera", "Mercado Juárez", "Zócalo", "Hospital Civil", "Universidad",
    "Las Águilas", "Los Pinos", "Parque Industrial", "San Isidro", "El Mirador",
  ],
  routes: [
    "Troncal,15,8,80",
    "Exprés,20,8,80",
    "Industrial,20,6,60",
    "Circuito,20,5,40",
    "Rural,30,10,30",
  ],
  buses_today: [8, 4, 8, 7, 7],
  runs: [
    "Troncal,Central Camionera,Mercado Juárez,9",
    "Troncal,Mercado Juárez,Zócalo,6",
    "Troncal,Zócalo,Hospital Civil,7",
    "Troncal,Hospital Civil,Universidad,10",
    "Exprés,Central Camionera,Zócalo,11",
    "Exprés,Zócalo,Universidad,12",
    "Industrial,Las Águilas,Mercado Juárez,14",
    "Industrial,Mercado Juárez,Zócalo,6",
    "Industrial,Zócalo,Parque Industrial,18.5",
    "Circuito,Zócalo,Hospital Civil,7",
    "Circuito,Hospital Civil,Los Pinos,8",
    "Circuito,Los Pinos,Mercado Juárez,9",
    "Circuito,Mercado Juárez,Zócalo,6",
    "Rural,San Isidro,Las Águilas,25",
    "Rural,Las Águilas,Mercado Juárez,14",
  ],
  demand: [
    "Central Camionera,Universidad,320",
    "Central Camionera,Zócalo,260",
    "Central Camionera,Parque Industrial,140",
    "Mercado Juárez,Hospital Civil,110",
    "Las Águilas,Parque Industrial,380",
    "Las Águilas,Zócalo,210",
    "Las Águilas,Universidad,120",
    "Los Pinos,Zócalo,90",
    "Los Pinos,Universidad,45",
    "San Isidro,Mercado Juárez,12",
    "Zócalo,Universidad,180",
    "Universidad,Central Camionera,70",
    "Hospital Civil,Las Águilas,35",
    "El Mirador,Zócalo,25",
  ],
}
