// Reads the two CSV files from the spring with the borrowed thermometers.
import csv
import time
import ./vineyard {
  Celsius, Degrees, LoggedNight, Metres, NightDate, Offset, Place, Plot, as_printed,
}

pub type Problem =
  | not_csv(csv.ErrorKind)
  | missing_column(Text)
  | unknown_plot(Text)
  | bad_name(Text)
  | repeated_plot(Text)
  | bad_offset(Text)
  | bad_date(Text)
  | repeated_date(time.Date)
  | bad_temperature(Text, Text)

pub data BadInput { line: Size, problem: Problem }

pub fn BadInput.message(self) -> Text {
  reason = match @problem {
    :not_csv(kind) => "{kind.message()}"
    :missing_column(name) => "there's no column named \"{name}\""
    :unknown_plot(name) => "the column \"{name}\" isn't one of the plots"
    :bad_name(name) => "a plot can't be named \"{name}\""
    :repeated_plot(name) => "there's already a plot named \"{name}\""
    :bad_offset(cell) => "\"{cell}\" isn't a number of metres within 10,000 km of the house"
    :bad_date(cell) => "\"{cell}\" isn't a date such as 2026-04-30"
    :repeated_date(date) => "there's already a row for {date}"
    :bad_temperature(plot, cell) => "\"{cell}\" for {plot} isn't a temperature from -90 to 60"
  }

  "line {@line}: {reason}"
}

const date_column = "date"

// Reads a file with the columns plot, east and north. Other columns are ignored.
pub fn read_plots(text: Str) -> List<Plot> {
  var rows = open(text), plots = List<Plot>()
  name_at = column(rows, "plot")
  east_at = column(rows, "east")
  north_at = column(rows, "north")
  while next_row(edit rows) {
    name = rows.row[name_at].trim()

    // Every radio path ends with "house", which no plot may pass for.
    is_reserved = name == date_column or as_printed(name) == "house"
    if name.is_empty() or is_reserved { fail problem_at(rows, :bad_name(name)) }
    if plots.any(plot => plot.name == name) { fail problem_at(rows, :repeated_plot(name)) }
    place = Place { east: read_offset(rows, east_at), north: read_offset(rows, north_at) }
    plots.push(Plot { name, place })
  }

  plots
}

// Reads a file with a column of dates and a column for each plot, in any order. Returns the nights
// in date order.
pub fn read_nights(text: Str, plots: [Plot]) -> List<LoggedNight> {
  claim if succeeds {
    every night in result { night.lows.size == plots.size }
  }

  // Every low is one that air could have. The world's records are -89.2 and 56.7 °C. Celsius says
  // as much, so the prover calls this claim empty. It's here to stop that type from widening.
  claim if succeeds {
    every night in result, cell in night.lows {
      if cell is some(low) { -90 <= low <= 60 }
    }
  }

  var rows = open(text), nights = List<LoggedNight>()
  date_at = column(rows, date_column)
  for name in rows.names {
    is_known = name == date_column or plots.any(plot => plot.name == name)
    if not is_known { fail problem_at(rows, :unknown_plot(name)) }
  }

  plot_columns = plots.map(plot => column(rows, plot.name))
  var dates = Set<time.Date>()
  while next_row(edit rows) {
    cell = rows.row[date_at].trim()
    date = parse_date(cell) else fail problem_at(rows, :bad_date(cell))
    if dates.has(date) { fail problem_at(rows, :repeated_date(date)) }
    dates.add(date)
    nights.push(LoggedNight { date, lows: plot_columns.map(at => read_low(rows, at)) })
  }

  nights.sorted_by(night => night.date)
}

fn open(text: Str) -> csv.Reader {
  var rows = csv.named_reader(text, ',') catch e { fail not_csv(e) }
  rows.rename_columns(name => name.trim()) catch e { fail not_csv(e) }
  rows
}

fn next_row(edit rows: csv.Reader) -> Bool {
  rows.next() catch e { fail not_csv(e) }
}

fn not_csv(e: csv.ParseError) -> BadInput { BadInput { line: e.line, problem: :not_csv(e.kind) } }

fn problem_at(rows: csv.Reader, take problem: Problem) -> BadInput {
  BadInput { line: rows.line, problem }
}

fn column(rows: csv.Reader, name: Str) -> Size {
  rows.names.find_where(each => each == name) else fail problem_at(rows, :missing_column(name))
}

fn read_offset(rows: csv.Reader, at: Size) -> Offset {
  cell = rows.row[at].trim()
  parse_offset(cell) else fail problem_at(rows, :bad_offset(cell))
}

// Returns none if the cell is blank, which means that the thermometer has no reading.
fn read_low(rows: csv.Reader, at: Size) -> Celsius? {
  cell = rows.row[at].trim()
  if cell.is_empty() { return none }
  low = parse_celsius(cell) else fail problem_at(rows, :bad_temperature(rows.names[at], cell))
  low
}

fn parse_date(cell: Str) -> NightDate? { NightDate.of(try time.Date.read(cell)) }

// Loggers and survey tools often write more than two places, so these round.
fn parse_offset(cell: Str) -> Offset? {
  Offset.of(try Metres.from_float(try cell.to_float(), :half_even))
}

fn parse_celsius(cell: Str) -> Celsius? {
  Celsius.of(try Degrees.from_float(try cell.to_float(), :half_even))
}
