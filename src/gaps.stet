// Decides what becomes of the nights and the plots that lack some readings.
import ./estimates { Estimator, has_reading, is_filled, shared_count, units_of }
import ./gap_spec {
  are_as_read, are_filled, are_narrowed, are_plots, fitting_nights, is_as_read, logged_frosts,
  loses_no_frost, remains,
}
import ./recount { frost_count, plot_frosts }
import ./vineyard { Celsius, DayInterval, LoggedNight, Night, Plot, PlotCount, Site, is_held_back }

part proofs/gaps

// The plots and the nights that the study is given, and what the report says about the rest. The
// nights that are left out have lows for the same plots as the others. `blanks` has every plot in
// the file.
pub data Spring {
  plots: List<Plot>,
  nights: List<Night>,
  left_out: List<LoggedNight>,
  set_aside: List<Plot> = [],
  blanks: List<PlotCount>,
}

pub fn Spring.frosts_left_out(self, frost_line: Celsius) -> Int {
  claim result == gap_spec.frosts_left_out(self, frost_line)

  all_sites(@plots)
    .sum(plot => @left_out.count(night => night.lows[plot] is some(low) and low <= frost_line))
}

// Leaves out each night that has a blank.
pub fn leave_out(plots: [Plot], logged: [LoggedNight]) -> Spring {
  proved require every night in logged { night.lows.size == plots.size }
  claim result.plots == plots and every night in result.nights { night.lows.size == plots.size }
  claim result.set_aside.is_empty() and result.blanks == count_blanks(plots, logged)
  claim result.left_out == logged.filter(night => night.lows.has(none))
  claim are_as_read(result.nights, logged.filter(night => not night.lows.has(none)))

  complete = logged.filter(night => is_complete(night))
  Spring {
    plots: copy plots,
    nights: complete.map(night => Night {
      date: night.date,
      lows: night.lows.filter_map(low => low),
    }),
    left_out: logged.filter(night => not is_complete(night)),
    blanks: count_blanks(plots, logged),
  }
}

fn is_complete(night: LoggedNight) -> Bool { night.lows.all(low => low is not none) }

// Leaves out the nights and sets aside the plots that have too few readings, and fills the blanks
// that remain with estimates.
pub fn fill(plots: [Plot], logged: [LoggedNight], hold_every: DayInterval) -> Spring {
  proved require every night in logged { night.lows.size == plots.size }
  claim every night in result.nights { night.lows.size == result.plots.size }
  claim result.blanks == count_blanks(plots, logged)

  spec spec_fitting = fitting_nights(logged, hold_every)
  spec spec_remaining = all_sites(plots).filter(plot => remains(plot, spec_fitting))
  spec spec_set_aside = all_sites(plots).filter(plot => not remains(plot, spec_fitting))
  claim if spec_fitting.is_empty() { result == leave_out(plots, logged) }
  claim if not spec_fitting.is_empty() {
    are_plots(result.plots, spec_remaining, plots)
      and are_plots(result.set_aside, spec_set_aside, plots)
  }

  claim if not spec_fitting.is_empty() {
    are_narrowed(
      result.left_out,
      logged.filter(night => not gap_spec.is_used(night, spec_remaining)),
      spec_remaining,
    )
  }

  claim if not spec_fitting.is_empty() {
    are_filled(
      result.nights,
      logged.filter(night => gap_spec.is_used(night, spec_remaining)),
      plots,
      spec_remaining,
      spec_fitting,
    )
  }

  fitting = logged.filter(night => is_usable(night) and not is_held_back(night.date, hold_every))

  // There's nothing to estimate from, and the study will refuse a spring with nothing to fit.
  if fitting.is_empty() { return leave_out(plots, logged) }

  all = all_sites(plots)
  remaining = all.filter(plot => has_enough_readings(fitting, plot))
  prove fitting == spec_fitting
  prove remaining == spec_remaining
  prove every plot in remaining, other in remaining { shared_count(fitting, plot, other) > 0 } by {
    counts_overlap(fitting, night => has_reading(night, plot), night => has_reading(night, other))
  }

  estimator = Estimator(plots, remaining, fitting)
  Spring {
    plots: remaining.map(plot => plots[plot]),
    nights: logged.filter(night => is_used(night, remaining)).map(night => estimator.fill(night)),
    left_out: logged.filter(night => not is_used(night, remaining)).map(night => LoggedNight {
      date: night.date,
      lows: remaining.map(plot => night.lows[plot]),
    }),
    set_aside: all.filter(plot => not has_enough_readings(fitting, plot)).map(plot => plots[plot]),
    blanks: count_blanks(plots, logged),
  }
}

fn all_sites(plots: [Plot]) -> List<Site> {
  claim never panics
  claim result.size == plots.size and every at, site in result { site == at }

  List.filled_by(plots.size, plot => Site(plot))
}

// This counts all the plots, even those that are then set aside.
fn is_usable(night: LoggedNight) -> Bool {
  claim result == gap_spec.is_usable(night)

  2 * night.lows.count(low => low is not none) > night.lows.size
}

// Any two plots that pass have readings on the same night, which their estimates need.
fn has_enough_readings(fitting: [LoggedNight], plot: Site) -> Bool {
  claim result == remains(plot, fitting)

  2 * fitting.count(night => night.lows[plot] is not none) > fitting.size
}

fn is_used(night: LoggedNight, remaining: [Site]) -> Bool {
  claim result == gap_spec.is_used(night, remaining)

  is_usable(night) and remaining.any(plot => night.lows[plot] is not none)
}

fn count_blanks(plots: [Plot], logged: [LoggedNight]) -> List<PlotCount> {
  List.filled_by(plots.size, plot => PlotCount {
    name: plots[plot].name,
    count: logged.count(night => night.lows[plot] is none),
  })
}
