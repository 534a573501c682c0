// Estimates the low in a plot that has a blank, from the nearest plot that has a reading.
import ./vineyard { Celsius, Degrees, LoggedNight, Night, Place, Site }

// One plot's readings minus another's, added up over the nights on which both have one.
data Difference { total: Degrees = 0, nights: Size = 0 }

// `differences` goes by the plot with the blank, and then by its neighbour. They're worked out in
// advance, or each blank would take a pass over all the nights.
pub type Estimator { places: List<Place>, differences: List<List<Difference>> }

// Any two plots have to have readings on the same one of these nights.
pub fn Estimator.new(places: [Place], fitting: [LoggedNight]) -> Estimator {
  differences = List.filled_by(
    places.size,
    plot => List.filled_by(places.size, other => difference(fitting, plot, other)),
  )
  Estimator { places: copy places, differences }
}

fn difference(nights: [LoggedNight], plot: Site, other: Site) -> Difference {
  var sum = Difference {}
  for night in nights {
    if night.lows[plot] is some(low) and night.lows[other] is some(other_low) {
      sum.total += Degrees(low) - other_low
      sum.nights += 1
    }
  }

  sum
}

// Gives each blank an estimate. The night has to have at least one reading.
pub fn Estimator.fill(self, night: LoggedNight) -> Night {
  plots = List.filled_by(night.lows.size, plot => Site(plot))
  Night {
    date: night.date,
    lows: plots.map(plot => night.lows[plot] else @estimate(night, plot)),
    estimated: plots.filter(plot => night.lows[plot] is none),
  }
}

fn Estimator.estimate(self, night: LoggedNight, plot: Site) -> Celsius {
  neighbour = nearest_with_reading(@places, night, plot)
  reading = night.lows[neighbour] else panic("the neighbour has a reading")
  add_mean(reading, @differences[plot][neighbour])
}

// A tie goes to the first.
fn nearest_with_reading(places: [Place], night: LoggedNight, plot: Site) -> Site {
  List
      .filled_by(places.size, other => Site(other))
      .filter(other => night.lows[other] is not none)
      .min_by(other => squared_distance(places[plot], places[other]))
    else panic("the night has a reading")
}

fn squared_distance(a: Place, b: Place) -> Int {
  east = a.east.units - b.east.units
  north = a.north.units - b.north.units
  east * east + north * north
}

// It's the sum that's rounded. Rounding the mean first would send some halves to odd.
fn add_mean(reading: Celsius, difference: Difference) -> Celsius {
  sum = (Degrees(reading) * difference.nights + difference.total).div(difference.nights, :half_even)
  Celsius(sum.clamp(-90, 60))
}
