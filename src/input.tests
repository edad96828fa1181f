import random

fn valid() -> Sheets {
  Sheets {
    stops: "stop\nZócalo\nMercado\n\"Hospital, Norte\"\n",
    routes: "route,max_headway,layover,capacity,buses_today\nR1,20,5,60,3\nR2,30,0,40,0\n",
    running_times: """
      route,from,to,minutes
      R1,Zócalo,Mercado,4.5
      R2,Mercado,Zócalo,7
      R1,Mercado,"Hospital, Norte",8
      """,
    demand: "from,to,trips_per_hour\nZócalo,Mercado,12.25\nMercado,Mercado,0\n",
  }
}

fn Sheets.text_of(self, sheet: Sheet) -> edit Text {
  match sheet {
    :stops => @stops
    :routes => @routes
    :running_times => @running_times
    :demand => @demand
  }
}

// The complaint about the valid sheets, once some text in one of them is replaced.
fn complaint(sheet: Sheet, right: Str, wrong: Str) -> Text {
  var sheets = valid()
  edit text = sheets.text_of(sheet)
  text = text.replace(right, wrong)
  _ = read_study(sheets) catch e { return "{e}" }
  "accepted"
}

test "reads a study, with the rows of two routes mixed" {
  study = read_study(valid())
  expect study.city.stops[2].name == "Hospital, Norte"
  expect study.city.routes[0].round_trip == 30 and study.city.routes[1].round_trip == 14
  expect study.buses_today is some([3, 0])
  expect study.destinations.size == 1 and study.destinations[0].origins.get(StopId(0)) == 12.25
}

test "accepts what spreadsheets and people write" {
  study = read_study(Sheets {
    ..valid(),
    routes: "\u{feff}Capacity, Route ,layover,note,max_headway\r\n60, r1 ,5,x,20\r\n,,,,\r\n40,R2,0,,30",
    demand: "from,to,trips_per_hour\nZO\u{301}CALO , mercado,1\n",
  })

  expect study.buses_today is none and study.city.routes.size == 2
  expect study.destinations[0].origins.get(StopId(0)) == 1.0
}

test "other columns may share a heading, but one that's read may not" {
  demand = "from,barrio,to,{each("barrio", "Barrio")},trips_per_hour\nZócalo,x,Mercado,y,12.25\n"
  expect read_study(Sheets { ..valid(), demand }) == read_study(valid())
  expect complaint(:demand, "trips_per_hour", "trips_per_hour,{each("to", " TO")}")
    == "demand.csv: line 1: two columns have the same name"
}

const other_cells: List<Text> = ["nota", "Nota ", "", " ", "1", "año", "a,\"b\"", "a\nb", "a\r\n"]

test "other columns change nothing, and a mistake's line still counts every line" (
  seed: u64,
  sheet: Sheet,
) {
  var rng = random.new(seed), sheets = valid()
  edit text = sheets.text_of(sheet)
  var rows = csv.rows(text, ',')
  for _ in 0..rng.below(6) {
    column = rng.below(rows[0].size + 1)
    for edit row in rows { row.insert(column, other_cells[rng.below(other_cells.size)]) }
  }

  var writer =
    csv.Writer.for_programs(',', line_ending: if rng.below(2) == 0 { :lf } else { :crlf })
  for row in rows { writer.write_row(row) }
  text = "\u{feff}".repeat(rng.below(2)) + "\n".repeat(rng.below(3)) + writer.take_text()
  next_line = text.lines().size + 1
  expect read_study(sheets) == read_study(valid())

  sheets.text_of(sheet).add("a\"b")
  expect read_study(sheets) fails BadInput {
    sheet,
    problem: "line {next_line}: an unquoted cell contains a quote",
  }
}

test "a mistake in the names or the order is reported with its line" {
  expect complaint(:stops, "Mercado", "ZÓCALO") == `stops.csv: line 3: "ZÓCALO" is listed twice`
  expect complaint(:routes, "R2", "") == "routes.csv: line 3: the name is blank"
  expect complaint(:routes, "40,0", "40,")
    == "routes.csv: line 3: give buses_today for every route, or for none"
  expect complaint(:running_times, "R2", "R3")
    == `running_times.csv: line 3: "R3" isn't in routes.csv`
  expect complaint(:running_times, "R2,Mercado,Zócalo,7", "")
    == `routes.csv: line 3: "R2" has no rows in running_times.csv`
  expect complaint(:running_times, "R1,Mercado", "R1,Zócalo")
    == `running_times.csv: line 4: must start at "Mercado", where the route's previous row ends`
  expect complaint(:running_times, "R2,Mercado", "R2,Zócalo")
    == "running_times.csv: line 3: from and to are the same stop"
  expect complaint(:demand, "Zócalo", "Zocalo") == `demand.csv: line 2: "Zocalo" isn't in stops.csv`
  expect complaint(:demand, ",0", each(",1", ",0.01"))
    == "demand.csv: line 3: from and to are the same stop"
  expect complaint(:demand, valid().demand, "") == "demand.csv: needs a header and at least one row"
}

test "a bad number is reported with its line and column" {
  expect complaint(:routes, "R1,20", "R1,{each("0", "-1", "1000001")}")
    == "routes.csv: line 2: max_headway: must be above 0, and at most 1,000,000"
  expect complaint(:routes, "20,5", "20,{each("-1", "1000000.001")}")
    == "routes.csv: line 2: layover: must be from 0 to 1,000,000"
  expect complaint(:routes, "5,60", "5,0") == "routes.csv: line 2: capacity: must be at least 1"
  expect complaint(:routes, "60,3", "60,-3").starts_with("routes.csv: line 2: buses_today: must")
  expect complaint(:routes, "layover", "rest")
    == "routes.csv: line 1: layover: there's no column with this name"
  expect complaint(:running_times, "4.5", "4.33333")
    == "running_times.csv: line 2: minutes: must be a number with at most 3 decimal places"
  expect complaint(:demand, "12.25", each("-1", "1000000001", "1e300", "NaN", "inf", ""))
    .starts_with("demand.csv: line 2: trips_per_hour: ")
}

test "a mistake isn't passed over for one that comes after it" {
  expect complaint(:demand, "Mercado,12.25\nMercado,Mercado,0", "Isla,1\nMercado,Zócalo,x")
    == `demand.csv: line 2: "Isla" isn't in stops.csv`
  expect complaint(:routes, "40,0\n", "40,\nR3,30,0,40,1\n")
    == "routes.csv: line 3: give buses_today for every route, or for none"
}

// Each of these is wrong when it's added to its valid sheet, whatever is added after it.
const wrong_rows: List<(Sheet, Text)> = [
  (:stops, "MERCADO"),
  (:stops, "Plaza,Sur"),
  (:stops, `Pla"za`),
  (:routes, "r1,20,5,60,3"),
  (:routes, ",20,5,60,3"),
  (:routes, "R3,20,5,60,"),
  (:routes, "R4,0,5,60,3"),
  (:routes, "R5,20"),
  (:running_times, "R9,Zócalo,Mercado,1"),
  (:running_times, "R2,Zócalo,Isla,1"),
  (:running_times, "R2,Zócalo,Zócalo,1"),
  (:running_times, "R1,Zócalo,Mercado,1"),
  (:running_times, "R2,Zócalo,Mercado,x"),
  (:running_times, "R2,Zócalo"),
  (:demand, "Isla,Mercado,1"),
  (:demand, "Mercado,Mercado,1"),
  (:demand, "Zócalo,Mercado,-1"),
  (:demand, `Zócalo,"Mercado"x,1`),
]

fn complaint_with(added: [(Sheet, Text)]) -> Text {
  var sheets = valid()
  for (sheet, row) in added {
    edit text = sheets.text_of(sheet)
    text = "{text.trim_end()}\n{row}\n"
  }

  _ = read_study(sheets) catch e { return "{e}" }
  "accepted"
}

test "of any two mistakes, the one in the earlier file or row is reported" {
  for first in wrong_rows {
    alone = complaint_with([first])
    expect alone.starts_with(
      "{first.0.name}.csv: line {valid().text_of(first.0).lines().size + 1}: "
    )

    for second in wrong_rows {
      if Int(second.0) < Int(first.0) { continue }
      expect complaint_with([first, second]) == alone
    }
  }
}

test "a damaged sheet is refused or read, with no panic" (sheet: Sheet, position: u8, byte: u8) {
  var sheets = valid()
  edit text = sheets.text_of(sheet)
  var bytes = copy text.bytes
  bytes[Int(position) % bytes.size] = byte
  text = bytes.utf8_lossy()
  _ = read_study(sheets) catch BadInput(_) { return }
}
