// The things that the rest of the program talks about: plots, and the nights that were recorded.
import time
import unicode
import ./recount { is_read, real_lows }

// A plot's position in the list of plots. Any plot can be a sensor's site.
pub type Site = Size

pub spec fn has_all(layout: [Site], sites: [Site]) -> Bool {
  every site in sites { layout.has(site) }
}

pub type Degrees = Decimal(2)

// This is just wider than the world's records, so it catches a logger's codes for "no reading",
// such as -999, -99.9 and 85.
pub type Celsius = Degrees where -90 <= it <= 60

// Nights are passed to Python, which has no year 0.
pub type NightDate = time.Date where it.year >= 1

// A night as the readings file has it, with none for a blank.
pub data LoggedNight { date: NightDate, lows: List<Celsius?> }

// `lows` has the night's lowest temperature in each plot. For the plots in `estimated`, that's an
// estimate that stands in for a blank.
pub data Night { date: NightDate, lows: List<Celsius>, estimated: List<Site> = [] }

// Returns none if the plot's low is only an estimate.
pub fn Night.reading(self, plot: Site) -> Celsius? {
  claim result == if is_read(self, plot) { @lows.get(plot) } else { none }

  if @estimated.has(plot) { none } else { @lows[plot] }
}

// The night's real readings.
pub fn Night.readings(self) -> List<Celsius> {
  claim result == real_lows(self)

  var readings = List<Celsius>()
  for plot in 0..@lows.size {
    if @reading(plot) is some(low) { readings.push(low) }
  }

  readings
}

pub type Metres = Decimal(2)

// A quarter of the way around the Earth. Within it, a squared distance fits in an Int.
pub type Offset = Metres where -10_000_000 <= it <= 10_000_000

// How far a place is to the east and to the north of the house.
pub data Place { east: Offset, north: Offset }

pub const house = Place { east: 0, north: 0 }

pub data Plot { name: Text, place: Place }

// A number of nights that the report gives for a plot, such as those on which it has a blank.
pub data PlotCount { name: Text, count: Size }

// Returns the text as a table would print it. That replaces control characters, and leaves out
// invisible direction marks.
pub fn as_printed(text: Str) -> Text { unicode.format_table([[text]], []).trim_suffix("\n") }

pub type DayInterval = Int where 2 <= it <= 31

// This goes by the night's own date, so that adding or removing a night can't change another's
// role. It also spreads the held-back nights over the spring, whose last weeks may have no frost at
// all.
pub fn is_held_back(date: NightDate, hold_every: DayInterval) -> Bool { date.day % hold_every == 0 }
