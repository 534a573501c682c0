// Decides what becomes of the nights and the plots that lack some readings.
import ./estimates { Estimator }
import ./study { DayInterval, is_held_back }
import ./vineyard { LoggedNight, Night, NightDate, Plot, Site }

// The plots and the nights that the study is given, and what the report says about the rest.
pub data Spring {
  plots: List<Plot>,
  nights: List<Night>,
  left_out: List<NightDate>,
  set_aside: List<Plot> = [],
  blanks: List<Blanks>,
}

// How many of a plot's cells in the readings file are blank.
pub data Blanks { name: Text, count: Size }

// Leaves out each night that has a blank.
pub fn leave_out(plots: [Plot], logged: [LoggedNight]) -> Spring {
  proved require every night in logged { night.lows.size == plots.size }
  claim result.plots == plots and every night in result.nights { night.lows.size == plots.size }

  complete = logged.filter(night => is_complete(night))
  Spring {
    plots: copy plots,
    nights: complete.map(night => Night {
      date: night.date,
      lows: night.lows.filter_map(low => low),
    }),
    left_out: logged.filter(night => not is_complete(night)).map(night => night.date),
    blanks: count_blanks(plots, logged),
  }
}

fn is_complete(night: LoggedNight) -> Bool { night.lows.all(low => low is not none) }

// Leaves out the nights and sets aside the plots that have too few readings, and fills the blanks
// that remain with estimates.
pub fn fill(plots: [Plot], logged: [LoggedNight], hold_every: DayInterval) -> Spring {
  proved require every night in logged { night.lows.size == plots.size }
  claim every night in result.nights { night.lows.size == result.plots.size }

  fitting = logged.filter(night => is_usable(night) and not is_held_back(night.date, hold_every))

  // There's nothing to estimate from, and the study will refuse a spring with nothing to fit.
  if fitting.is_empty() { return leave_out(plots, logged) }

  all = List.filled_by(plots.size, plot => Site(plot))
  kept = all.filter(plot => has_enough_readings(fitting, plot))
  estimator = Estimator(plots, kept, fitting)
  Spring {
    plots: kept.map(plot => plots[plot]),
    nights: logged.filter(night => is_used(night, kept)).map(night => estimator.fill(night)),
    left_out: logged.filter(night => not is_used(night, kept)).map(night => night.date),
    set_aside: all.filter(plot => not has_enough_readings(fitting, plot)).map(plot => plots[plot]),
    blanks: count_blanks(plots, logged),
  }
}

// This counts all the plots, even those that are then set aside.
fn is_usable(night: LoggedNight) -> Bool {
  2 * night.lows.count(low => low is not none) > night.lows.size
}

// Any two plots that pass have readings on the same night, which their estimates need.
fn has_enough_readings(fitting: [LoggedNight], plot: Site) -> Bool {
  2 * fitting.count(night => night.lows[plot] is not none) > fitting.size
}

fn is_used(night: LoggedNight, kept: [Site]) -> Bool {
  is_usable(night) and kept.any(plot => night.lows[plot] is not none)
}

fn count_blanks(plots: [Plot], logged: [LoggedNight]) -> List<Blanks> {
  List.filled_by(plots.size, plot => Blanks {
    name: plots[plot].name,
    count: logged.count(night => night.lows[plot] is none),
  })
}
