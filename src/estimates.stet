// Estimates the low in a plot that has a blank, from the nearest plot that has a reading.
import ./vineyard { Celsius, Degrees, LoggedNight, Night, Plot, Site }

// `filled` has a low for each of the `remaining` plots. That's the plot's reading if it has one,
// and otherwise its estimate, which is marked as one.
pub spec fn is_filled(
  filled: Night,
  night: LoggedNight,
  plots: [Plot],
  remaining: [Site],
  fitting: [LoggedNight],
) -> Bool {
  filled.date == night.date
    and filled.lows.size == remaining.size
    and filled.estimated == range_list(0, remaining.size)
      .filter(at => not has_reading(night, remaining.get(at) else 0))
    and every at, plot in remaining {
      filled.lows[at].units
        == if has_reading(night, plot) {
          units_of(night, plot)
        } else {
          estimate_from(night, plot, nearest(night, plot, plots, remaining), fitting)
        }
    }
}

pub spec fn has_reading(night: LoggedNight, plot: Int) -> Bool {
  night.lows.get(plot) is some(some(_))
}

// In hundredths of a degree.
pub spec fn units_of(night: LoggedNight, plot: Int) -> Int {
  if night.lows.get(plot) is some(some(low)) { low.units } else { 0 }
}

// The first of the remaining plots with a reading that no other such plot is nearer than.
spec fn nearest(night: LoggedNight, plot: Int, plots: [Plot], remaining: [Site]) -> Int {
  opaque

  candidates = remaining.filter(other => has_reading(night, other))
  candidates.first_where(neighbour => every other in candidates {
    squared_gap(plots, plot, neighbour) <= squared_gap(plots, plot, other)
  }) else 0
}

spec fn squared_gap(plots: [Plot], a: Int, b: Int) -> Int {
  opaque

  from = plots.get(a)?.place else return 0
  to = plots.get(b)?.place else return 0
  (from.east.units - to.east.units).power(2) + (from.north.units - to.north.units).power(2)
}

spec fn estimate_from(
  night: LoggedNight,
  plot: Int,
  neighbour: Int,
  fitting: [LoggedNight],
) -> Int {
  opaque

  count = shared_count(fitting, plot, neighbour)
  total = units_of(night, neighbour) * count + shared_total(fitting, plot, neighbour)
  min(max(rounded(total, count), -9000), 6000)
}

pub spec fn shared_count(nights: [LoggedNight], plot: Int, other: Int) -> Int {
  nights.count(night => has_reading(night, plot) and has_reading(night, other))
}

spec fn shared_total(nights: [LoggedNight], plot: Int, other: Int) -> Int {
  nights.sum(night => if has_reading(night, plot) and has_reading(night, other) {
    units_of(night, plot) - units_of(night, other)
  } else {
    0
  })
}

// The whole number that's nearest to `total / count`, or the even one of two.
spec fn rounded(total: Int, count: Int) -> Int {
  if count <= 0 { return 0 }
  below = total.floor_div(count)
  twice_rest = 2 * (total - below * count)
  if twice_rest < count or (twice_rest == count and below % 2 == 0) { below } else { below + 1 }
}

// One plot's readings minus another's, added up over the nights on which both have one.
data Difference { total: Degrees = 0, nights: Size = 0 }

spec fn Difference.is_true(self, nights: [LoggedNight], plot: Int, other: Int) -> Bool {
  @nights == shared_count(nights, plot, other) and @total.units == shared_total(nights, plot, other)
}

// `differences` goes by the plot with the blank, and then by its neighbour. They're worked out in
// advance, or each blank would take a pass over all the nights.
pub type Estimator {
  pub readonly plots: List<Plot>,
  pub readonly remaining: List<Site>,
  pub readonly fitting: ProofOnly<List<LoggedNight>>,
  differences: List<List<Difference>>,
}
  claim every plot, row in @differences {
    every other, difference in row { difference.is_true(@fitting, plot, other) }
  }

pub fn Estimator.new(plots: [Plot], remaining: [Site], fitting: [LoggedNight]) -> Estimator {
  // There's no mean difference between two plots that never had readings on the same night.
  proved require every plot in remaining, other in remaining {
    shared_count(fitting, plot, other) > 0
  }

  claim result.plots == plots and result.remaining == remaining and result.fitting == fitting

  differences = List.filled_by(
    plots.size,
    plot => List.filled_by(plots.size, other => difference(fitting, plot, other)),
  )
  Estimator {
    plots: copy plots,
    remaining: copy remaining,
    fitting: proof_only(copy fitting),
    differences,
  }
}

fn difference(nights: [LoggedNight], plot: Site, other: Site) -> Difference {
  claim result.is_true(nights, plot, other)

  var sum = Difference {}
  for night in nights {
    if night.lows[plot] is some(low) and night.lows[other] is some(other_low) {
      sum.total += Degrees(low) - other_low
      sum.nights += 1
    }
  }

  sum
}

// Returns the night as it is for the remaining plots alone, one of which has to have a reading.
pub fn Estimator.fill(self, night: LoggedNight) -> Night {
  claim is_filled(result, night, @plots, @remaining, @fitting)

  // What the scores take for a plot's reading is just what the file has for it.
  claim every at, plot in @remaining { result.reading(at) == night.lows[plot] }

  Night {
    date: night.date,
    lows: @remaining.map(plot => night.lows[plot] else @estimate(night, plot)),
    estimated: List
      .filled_by(@remaining.size, at => Site(at))
      .filter(at => night.lows[@remaining[at]] is none),
  }
}

fn Estimator.estimate(self, night: LoggedNight, plot: Site) -> Celsius {
  claim result.units
    == estimate_from(night, plot, nearest(night, plot, @plots, @remaining), @fitting)

  neighbour = @neighbour(night, plot)
  reading = night.lows[neighbour] else panic("the neighbour has a reading")
  add_mean(reading, @differences[plot][neighbour])
}

fn Estimator.neighbour(self, night: LoggedNight, plot: Site) -> Site {
  claim result == nearest(night, plot, @plots, @remaining)

  candidates = @remaining.filter(other => night.lows[other] is not none)
  candidates.min_by(other => @squared_distance(plot, other))
    else panic("a remaining plot has a reading")
}

fn Estimator.squared_distance(self, plot: Site, other: Site) -> Int {
  claim result == squared_gap(@plots, plot, other)

  (a, b) = (@plots[plot].place, @plots[other].place)
  east = a.east.units - b.east.units
  north = a.north.units - b.north.units
  east * east + north * north
}

// It's the sum that's rounded. Rounding the mean first would send some halves to odd.
fn add_mean(reading: Celsius, difference: Difference) -> Celsius {
  spec total = reading.units * difference.nights + difference.total.units
  claim result.units == min(max(rounded(total, difference.nights), -9000), 6000)

  sum = (Degrees(reading) * difference.nights + difference.total).div(difference.nights, :half_even)
  Celsius(sum.clamp(-90, 60))
}
