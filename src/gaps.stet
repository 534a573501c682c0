// Decides what becomes of the nights and the plots that lack some readings.
import ./vineyard { LoggedNight, Night, NightDate, Plot }

// The plots and the nights that the study is given, and what the report says about the rest.
pub data Spring {
  plots: List<Plot>,
  nights: List<Night>,
  left_out: List<NightDate>,
  blanks: List<Blanks>,
}

// How many of a plot's cells in the readings file are blank.
pub data Blanks { name: Text, count: Size }

// Leaves out each night that has a blank.
pub fn leave_out(plots: [Plot], logged: [LoggedNight]) -> Spring {
  proved require every night in logged { night.lows.size == plots.size }
  claim result.plots == plots and every night in result.nights { night.lows.size == plots.size }

  complete = logged.filter(night => is_complete(night))
  Spring {
    plots: copy plots,
    nights: complete.map(night => Night {
      date: night.date,
      lows: night.lows.filter_map(low => low),
    }),
    left_out: logged.filter(night => not is_complete(night)).map(night => night.date),
    blanks: count_blanks(plots, logged),
  }
}

fn is_complete(night: LoggedNight) -> Bool { night.lows.all(low => low is not none) }

fn count_blanks(plots: [Plot], logged: [LoggedNight]) -> List<Blanks> {
  List.filled_by(plots.size, plot => Blanks {
    name: plots[plot].name,
    count: logged.count(night => night.lows[plot] is none),
  })
}
