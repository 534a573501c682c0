// Counts the frosts that a layout would have missed, and the false alarms that it would have
// raised.
import ./predictor { Model }
import ./recount {
  Answers, Counts, is_read_on, low_on, plot_counts, plot_frosts, frost_count, python_said, units_at,
}
import ./vineyard { Celsius, Degrees, Night, Site }

part proofs/scoring

// Each plot counts once for each night on which it has a real reading. `error` adds up how far off
// the predictions were.
pub data Score { frosts: Int = 0, missed: Int = 0, false_alarms: Int = 0, error: Degrees = 0 }

pub spec fn Score.counts(self) -> Counts {
  Counts { frosts: @frosts, missed: @missed, false_alarms: @false_alarms, error: @error.units }
}

pub fn Score.add(edit self, other: Score) {
  @frosts += other.frosts
  @missed += other.missed
  @false_alarms += other.false_alarms
  @error += other.error
}

// What a plot's thermometer read on one night, if anything, and what a sensor predicted.
data Outcome { low: Celsius?, predicted: Degrees }

fn tally(outcomes: [Outcome], frost_line: Celsius) -> Score {
  claim result.frosts == outcomes.count(night => night.low is some(low) and low <= frost_line)
  claim result.missed
    == outcomes.count(night => night.low is some(low) and low <= frost_line < night.predicted)
  claim result.false_alarms
    == outcomes.count(night => night.low is some(low) and night.predicted <= frost_line < low)
  claim result.error.units == outcomes.sum(night => if night.low is some(low) {
    (night.predicted.units - low.units).abs()
  } else {
    0
  })

  var score = Score {}
  for night in outcomes {
    low = night.low else continue
    is_frost = low <= frost_line
    is_alarm = night.predicted <= frost_line
    if is_frost { score.frosts += 1 }
    if is_frost and not is_alarm { score.missed += 1 }
    if is_alarm and not is_frost { score.false_alarms += 1 }
    score.error += (night.predicted - low).abs()
  }

  score
}

fn score_plot(nights: [Night], plot: Site, predicted: [Degrees], frost_line: Celsius) -> Score {
  claim result.counts() == plot_counts(nights, plot, predicted, frost_line)
  claim result.frosts == plot_frosts(nights, plot, frost_line)

  outcomes = List.filled_by(nights.size, at => Outcome {
    low: nights[at].reading(plot),
    predicted: predicted[at],
  })

  prove every at, outcome in outcomes {
    outcome.predicted.units == units_at(predicted, at)
      and if outcome.low is some(low) {
        is_read_on(nights, at, plot) and low.units == low_on(nights, at, plot)
      } else {
        not is_read_on(nights, at, plot)
      }
  }

  tally(outcomes, frost_line)
}

// How a plot fares when one sensor speaks for it. The predictor prefers the lowest `rank`.
pub data Pairing { rank: Size, score: Score }

// A pairing for each plot and then each site. A plot's prediction comes from a single sensor, so
// any layout can be scored from this, without calling Python again.
pub data Scoreboard { pairings: List<List<Pairing>> }

// The old module's answer doesn't cover the plots or the nights that it was asked about.
pub data WrongAnswer {}

// Each of a plot's pairings has its site's place in the plot's ranking, and the counts that come
// from that site's predictions for that plot.
pub spec fn records(
  pairings: [Pairing],
  plot: Int,
  answers: Answers,
  nights: [Night],
  frost_line: Celsius,
) -> Bool {
  every sensor, pairing in pairings {
    answers.ranking(plot).find_where(site => site == sensor) == pairing.rank
      and pairing.score.counts()
        == plot_counts(nights, plot, answers.predicted(sensor, plot), frost_line)
  }
}

// The board has a pairing for every plot and site, and each records what `answers` says of it.
pub spec fn Scoreboard.is_true(
  self,
  answers: Answers,
  nights: [Night],
  frost_line: Celsius,
) -> Bool {
  @pairings.size == answers.rankings.size
    and (every night in nights { night.lows.size == @pairings.size })
    and every plot, pairings in @pairings {
      pairings.size == @pairings.size and records(pairings, plot, answers, nights, frost_line)
    }
}

// Whichever site speaks for a plot, all of the plot's frosts are scored.
pub spec fn Scoreboard.has_every_frost(self, nights: [Night], frost_line: Celsius) -> Bool {
  every plot, pairings in @pairings {
    every pairing in pairings {
      pairing.score.frosts == plot_frosts(nights, plot, frost_line)
    }
  }
}

// No plot ranks two sites the same, so the order of a layout's sites can't change its score.
pub spec fn Scoreboard.has_no_ties(self) -> Bool {
  every pairings in @pairings { pairings.all_distinct(pairing => pairing.rank) }
}

pub fn Scoreboard.measure(
  model: Model,
  rankings: [List<Site>],
  nights: [Night],
  frost_line: Celsius,
) -> Scoreboard {
  claim every answers: Answers {
    if succeeds and answers.rankings == rankings and python_said(answers, nights) {
      result.is_true(answers, nights, frost_line)
    }
  }

  claim every answers: Answers {
    if fails WrongAnswer and answers.rankings == rankings and python_said(answers, nights) {
      not answers.cover(nights)
    }
  }

  claim if succeeds {
    result.has_no_ties() and every pairings in result.pairings { pairings.size == rankings.size }
  }

  claim if succeeds {
    result.pairings.size == rankings.size and result.has_every_frost(nights, frost_line)
  }

  if nights.any(night => night.lows.size != rankings.size) { fail WrongAnswer {} }

  var pairings = List.filled(rankings.size, List<Pairing>())
  for sensor in 0..rankings.size {
    predictions = model.predict(sensor, nights)
    if predictions.size != rankings.size { fail WrongAnswer {} }
    for plot, predicted in predictions {
      invariant every each, row in pairings {
        row.size == if each < plot { sensor + 1 } else { sensor }
      }

      invariant every each, row in pairings {
        every site, pairing in row { rankings[each].get(pairing.rank) == Size(site) }
      }

      invariant Scoreboard { pairings }.has_every_frost(nights, frost_line)
      invariant every answers: Answers {
        if answers.rankings == rankings and python_said(answers, nights) {
          every each, row in pairings { records(row, each, answers, nights, frost_line) }
        }
      }

      if predicted.size != nights.size { fail WrongAnswer {} }
      rank = rankings[plot].find(sensor) else fail WrongAnswer {}
      pairings[plot].push(Pairing { rank, score: score_plot(nights, plot, predicted, frost_line) })
    }
  }

  Scoreboard { pairings }
}

// Returns the site whose sensor speaks for the plot.
pub fn Scoreboard.sensor_for(self, plot: Site, sites: [Site]) -> Site {
  claim every site in sites { site < @pairings[plot].size }
  claim sites.has(result) and result == best_ranked(@pairings[plot], sites)
  claim every site in sites { @pairings[plot][result].rank <= @pairings[plot][site].rank }
  claim @pairings[plot][result].score == score_under(@pairings[plot], sites)

  pairings = @pairings[plot]
  sites.min_by(site => pairings[site].rank) else panic("a layout has at least one site")
}

pub spec fn best_ranked(pairings: [Pairing], sites: [Site]) -> Site? {
  sites.min_by(site => (pairings.get(site)?.rank else 0))
}

// How one plot fares under a layout. The defaults are for layouts that the code refuses by a panic.
pub spec fn score_under(pairings: [Pairing], sites: [Site]) -> Score {
  sensor = best_ranked(pairings, sites) else return Score {}
  pairings.get(sensor)?.score else Score {}
}

pub spec fn Scoreboard.missed(self, sites: [Site]) -> Int {
  @pairings.sum(pairings => score_under(pairings, sites).missed)
}

pub spec fn Scoreboard.false_alarms(self, sites: [Site]) -> Int {
  @pairings.sum(pairings => score_under(pairings, sites).false_alarms)
}

pub spec fn Scoreboard.counts(self, sites: [Site]) -> Counts {
  Counts {
    frosts: @pairings.sum(pairings => score_under(pairings, sites).frosts),
    missed: @missed(sites),
    false_alarms: @false_alarms(sites),
    error: @pairings.sum(pairings => score_under(pairings, sites).error.units),
  }
}

pub fn Scoreboard.score(self, sites: [Site]) -> Score {
  claim result.counts() == @counts(sites)
  claim every answers: Answers, nights: List<Night>, frost_line: Celsius {
    if @is_true(answers, nights, frost_line) {
      result.counts() == answers.counts(sites, nights, frost_line)
    }
  }

  claim every nights: List<Night>, frost_line: Celsius {
    if @has_every_frost(nights, frost_line) {
      result.frosts == frost_count(nights, @pairings.size, frost_line)
    }
  }

  var total = Score {}
  for plot, pairings in @pairings { total.add(pairings[@sensor_for(plot, sites)].score) }

  prove every answers: Answers, nights: List<Night>, frost_line: Celsius {
    if @is_true(answers, nights, frost_line) {
      @counts(sites) == answers.counts(sites, nights, frost_line)
    }
  } by {
    recount_agrees(self, answers, nights, frost_line, sites)
  }

  total
}

// Returns how many plots each site speaks for.
pub fn Scoreboard.plots_served(self, sites: [Site]) -> List<Int> {
  claim every answers: Answers, nights: List<Night>, frost_line: Celsius {
    if @is_true(answers, nights, frost_line) {
      result == sites.map(site => answers.plots_served(sites, site))
    }
  }

  sensors = List.filled_by(@pairings.size, plot => @sensor_for(plot, sites))
  prove every answers: Answers, nights: List<Night>, frost_line: Celsius {
    if @is_true(answers, nights, frost_line) {
      every plot, sensor in sensors { sensor == answers.sensor_for(plot, sites) }
    }
  }

  sites.map(site => sensors.count(sensor => sensor == site))
}
