// What should become of the nights and the plots that lack some readings, for the claims alone.
//
// It's kept apart from gaps, so that one slip can't change both. A rule with the same name as the
// code that it checks is written in full, as in `gap_spec.is_usable`.
import ./estimates { has_reading, is_filled, units_of }
import ./gaps { Spring }
import ./recount { frost_count }
import ./vineyard { Celsius, DayInterval, LoggedNight, Night, Plot, Site }

pub spec fn is_usable(night: LoggedNight) -> Bool {
  night.lows.count(low => low is not none) > night.lows.size / 2
}

pub spec fn fitting_nights(logged: [LoggedNight], hold_every: DayInterval) -> [LoggedNight] {
  logged.filter(night => is_usable(night) and night.date.day % hold_every != 0)
}

pub spec fn remains(plot: Int, fitting: [LoggedNight]) -> Bool {
  fitting.count(night => has_reading(night, plot)) > fitting.size / 2
}

pub spec fn is_used(night: LoggedNight, remaining: [Site]) -> Bool {
  is_usable(night) and any plot in remaining { has_reading(night, plot) }
}

pub spec fn are_plots(chosen: [Plot], sites: [Site], plots: [Plot]) -> Bool {
  chosen.size == sites.size and every at, site in sites { plots.get(site) == chosen[at] }
}

pub spec fn are_filled(
  filled: [Night],
  nights: [LoggedNight],
  plots: [Plot],
  remaining: [Site],
  fitting: [LoggedNight],
) -> Bool {
  filled.size == nights.size
    and every at, night in nights { is_filled(filled[at], night, plots, remaining, fitting) }
}

// The same nights, with just the remaining plots' cells.
pub spec fn are_narrowed(
  narrowed: [LoggedNight],
  nights: [LoggedNight],
  remaining: [Site],
) -> Bool {
  narrowed.size == nights.size and every at, night in narrowed {
    night.date == nights[at].date
      and night.lows.size == remaining.size
      and every column, plot in remaining {
        nights[at].lows.get(plot) is some(low) and low == night.lows[column]
      }
  }
}

pub spec fn is_as_read(night: Night, logged: LoggedNight) -> Bool {
  night.date == logged.date
    and night.estimated.is_empty()
    and night.lows.size == logged.lows.size
    and every plot, low in night.lows { logged.lows[plot] == low }
}

pub spec fn are_as_read(nights: [Night], logged: [LoggedNight]) -> Bool {
  nights.size == logged.size and every at, night in nights { is_as_read(night, logged[at]) }
}

pub spec fn logged_frosts(nights: [LoggedNight], plot: Int, frost_line: Celsius) -> Int {
  nights.count(night => has_reading(night, plot) and units_of(night, plot) <= frost_line.units)
}

pub spec fn frosts_left_out(spring: Spring, frost_line: Celsius) -> Int {
  range_list(0, spring.plots.size).sum(plot => logged_frosts(spring.left_out, plot, frost_line))
}

// Each frost that was read in one of the `remaining` plots is in a night that's used or left out.
pub spec fn loses_no_frost(spring: Spring, logged: [LoggedNight], remaining: [Site]) -> Bool {
  every line: Celsius {
    remaining.sum(plot => logged_frosts(logged, plot, line))
      == frost_count(spring.nights, spring.plots.size, line) + frosts_left_out(spring, line)
  }
}
