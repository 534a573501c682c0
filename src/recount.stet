// What the scores mean, worked out from the readings and the old module's answers alone. Only
// claims use this. It shares nothing with scoring.stet, so that one slip can't change both.
import ./predictor { Model }
import ./vineyard { Celsius, Degrees, Night, Site }

// `error` is in hundredths of a degree.
pub spec data Counts { frosts: Int, missed: Int, false_alarms: Int, error: Int }

// How a plot fares on these nights, given a prediction for each. Only its real readings count.
pub spec fn plot_counts(
  nights: [Night],
  plot: Int,
  predicted: [Degrees],
  frost_line: Celsius,
) -> Counts {
  opaque

  line = frost_line.units
  all = range_list(0, nights.size)
  Counts {
    frosts: all.count(at => is_read_on(nights, at, plot) and low_on(nights, at, plot) <= line),
    missed: all.count(
      at => is_read_on(nights, at, plot)
        and low_on(nights, at, plot) <= line < units_at(predicted, at)
    ),
    false_alarms: all.count(
      at => is_read_on(nights, at, plot)
        and units_at(predicted, at) <= line < low_on(nights, at, plot)
    ),
    error: all.sum(at => if is_read_on(nights, at, plot) {
      (units_at(predicted, at) - low_on(nights, at, plot)).abs()
    } else {
      0
    }),
  }
}

pub spec fn is_read_on(nights: [Night], at: Int, plot: Int) -> Bool {
  opaque

  nights.get(at) is some(night) and is_read(night, plot)
}

pub spec fn is_read(night: Night, plot: Int) -> Bool {
  every site in night.estimated { site != plot }
}

pub spec fn real_lows(night: Night) -> [Celsius] {
  opaque

  range_list(0, night.lows.size)
    .filter_map(plot => if is_read(night, plot) { night.lows.get(plot) } else { none })
}

pub spec fn reading_count(nights: [Night]) -> Int { nights.sum(night => real_lows(night).size) }

// How many of the plot's real readings are at or below the frost line.
pub spec fn plot_frosts(nights: [Night], plot: Int, frost_line: Celsius) -> Int {
  nights.count(
    night => is_read(night, plot) and (night.lows.get(plot)?.units else 0) <= frost_line.units
  )
}

pub spec fn frost_count(nights: [Night], plot_count: Int, frost_line: Celsius) -> Int {
  range_list(0, plot_count).sum(plot => plot_frosts(nights, plot, frost_line))
}

pub spec fn low_on(nights: [Night], at: Int, plot: Int) -> Int {
  night = nights.get(at) else return 0
  night.lows.get(plot)?.units else 0
}

pub spec fn units_at(predicted: [Degrees], at: Int) -> Int { predicted.get(at)?.units else 0 }

// What the old module says about some nights. `predictions` goes by sensor, plot and night.
pub spec data Answers { rankings: List<List<Site>>, predictions: List<List<List<Degrees>>> }

// Every answer that Python has given about these nights agrees with `answers`.
pub spec fn python_said(answers: Answers, nights: [Night]) -> Bool {
  (every Model.rankings(_) returned rankings { rankings == answers.rankings })
    and every Model.predict(_, sensor, given) returned predicted {
      if given == nights { answers.predictions.get(sensor) == predicted }
    }
}

pub spec fn Answers.ranking(self, plot: Int) -> [Site] { @rankings.get(plot) else [] }

pub spec fn Answers.predicted(self, sensor: Int, plot: Int) -> [Degrees] {
  by_plot = @predictions.get(sensor) else return []
  by_plot.get(plot) else []
}

// The answers rank every site for every plot, and predict every plot on every night.
pub spec fn Answers.cover(self, nights: [Night]) -> Bool {
  plot_count = @rankings.size
  (every night in nights { night.lows.size == plot_count })
    and (every by_plot in @predictions {
      by_plot.size == plot_count and every predicted in by_plot { predicted.size == nights.size }
    })
    and every ranking in @rankings {
      every site in 0..plot_count { ranking.has(site) }
    }
}

// The plot goes by the first site in its ranking that has a sensor.
pub spec fn Answers.sensor_for(self, plot: Int, sites: [Site]) -> Int {
  @ranking(plot).first_where(site => sites.has(site)) else 0
}

pub spec fn Answers.plots_served(self, sites: [Site], site: Site) -> Int {
  range_list(0, @rankings.size).count(plot => @sensor_for(plot, sites) == site)
}

pub spec fn Answers.plot_under(
  self,
  sites: [Site],
  plot: Int,
  nights: [Night],
  frost_line: Celsius,
) -> Counts {
  plot_counts(nights, plot, @predicted(@sensor_for(plot, sites), plot), frost_line)
}

// How the whole vineyard fares on these nights, with sensors at `sites`.
pub spec fn Answers.counts(self, sites: [Site], nights: [Night], frost_line: Celsius) -> Counts {
  opaque

  plots = range_list(0, @rankings.size)
  Counts {
    frosts: plots.sum(plot => @plot_under(sites, plot, nights, frost_line).frosts),
    missed: plots.sum(plot => @plot_under(sites, plot, nights, frost_line).missed),
    false_alarms: plots.sum(plot => @plot_under(sites, plot, nights, frost_line).false_alarms),
    error: plots.sum(plot => @plot_under(sites, plot, nights, frost_line).error),
  }
}

// Splitting the nights in two loses no frost.
pub proof fn frosts_add_up(
  nights: [Night],
  is_second: fn(Night) -> Bool,
  plot_count: Int,
  frost_line: Celsius,
) {
  spec first = nights.filter(night => not is_second(night))
  spec second = nights.filter(night => is_second(night))
  claim frost_count(nights, plot_count, frost_line)
    == frost_count(first, plot_count, frost_line) + frost_count(second, plot_count, frost_line)

  prove every plot in 0..plot_count {
    plot_frosts(nights, plot, frost_line)
      == plot_frosts(first, plot, frost_line) + plot_frosts(second, plot, frost_line)
  }
}
