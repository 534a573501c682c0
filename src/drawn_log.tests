// Small logs of readings for src/main.tests to draw, and a plain model of what becomes of them.
import server/scenarios { CommandResult, run_command, write_file }
import ./vineyard { Celsius }

// A reading in hundredths of a degree, or a blank. These put many readings at 10 °C from their
// night's median, or half a hundredth to either side of that.
const sample_lows: List<Int?> = [0, 1, -1, 1000, 1001, -1000, -1001, 2001, -9000, 6000, none]
pub type SampleLow = Int where 0 <= it <= 10

// Pond's thermometer dies on this day, which may be after the drawn nights.
pub type DyingDay = Int where 1 <= it <= 6

// The nights from April 1 to 5, for three plots or four.
pub data DrawnLows { nights: [[SampleLow; 4]; 5], has_crest: Bool }

// A night in April.
pub data Row { day: Int, lows: List<Int?> }

pub data Logbook { names: List<Text>, rows: List<Row> }

pub fn DrawnLows.logbook(self, dead_from: DyingDay = 6) -> Logbook {
  var names: List<Text> = ["Dell", "Pond", "Ridge"], rows = List<Row>()
  if @has_crest { names.push("Crest") }
  for day in 1..=5 {
    var lows = @nights[day - 1][..names.size].map(low => sample_lows[low])
    if day >= dead_from { lows[1] = none }
    rows.push(Row { day, lows })
  }

  Logbook { names, rows }
}

// Adds a complete fitting night and a complete held-back one, so that the run isn't refused.
pub fn Logbook.with_complete_nights(self) -> Logbook {
  lows: List<Int?> = List.filled(@names.size, 100)
  Logbook { ..self, rows: @rows + [Row { day: 11, lows }, Row { day: 12, lows }] }
}

// The rows and the columns are written backward, since the notes mustn't follow their order.
pub fn Logbook.run(self, options: Str = "--sensors 1") -> CommandResult {
  var lines: List<Text> = ["date," + @names.reversed().join(",")]
  for row in reverse @rows {
    cells = row.lows.map(low => if low is some(units) { "{Celsius.units(units)}" } else { "" })
    lines.push("{row.date()}," + cells.reversed().join(","))
  }

  write_file("plots", "plot,east,north\n" + @names.map(name => "{name},0,10\n").join(""))
  write_file("lows", lines.join("\n"))
  run_command("plots lows --range 100 {options}")
}

pub fn Row.date(self) -> Text { "2026-04-{@day.zero_pad(2)}" }

pub fn Row.is_held_back(self) -> Bool { @day % 4 == 0 }

pub fn Row.is_doubtful(self, plot: Int) -> Bool {
  @lows[plot] is some(low) and (F64(low) - median(@lows.filter_map(each => each))).abs() > 1000.0
}

// This drops the warmest and the coldest, until one or two are left.
fn median(lows: [Int]) -> F64 {
  middle = lows.sorted()
  if middle.size > 2 { return median(middle[1..middle.size - 1]) }
  F64(middle.sum()) / F64(middle.size)
}

pub fn Logbook.plots(self) -> List<Int> { List.filled_by(@names.size, plot => plot) }

pub fn Logbook.complete_rows(self) -> List<Row> { @rows.filter(row => not row.lows.has(none)) }

fn Logbook.usable_rows(self) -> List<Row> {
  @rows.filter(row => 2 * row.lows.count(low => low is not none) > @names.size)
}

// The plots that --fill-gaps doesn't set aside.
pub fn Logbook.remaining(self) -> List<Int> {
  fitting = @usable_rows().filter(row => not row.is_held_back())
  if fitting.is_empty() { return @plots() }
  @plots().filter(plot => 2 * fitting.count(row => row.lows[plot] is not none) > fitting.size)
}

// The nights that --fill-gaps uses.
pub fn Logbook.filled_rows(self) -> List<Row> {
  @usable_rows().filter(row => @remaining().any(plot => row.lows[plot] is not none))
}
