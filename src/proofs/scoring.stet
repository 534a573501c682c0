// Why a layout's score from a true scoreboard is the one that a recount gives.
part of scoring

// The chosen site with the lowest rank is the first of them in the plot's ranking.
proof fn best_is_first(
  board: Scoreboard,
  answers: Answers,
  nights: [Night],
  frost_line: Celsius,
  sites: [Site],
  plot: Int,
) {
  require board.is_true(answers, nights, frost_line), 0 <= plot < board.pairings.size
  require sites.size > 0, every site in sites { site < board.pairings.size }
  claim best_ranked(board.pairings[plot], sites) == answers.sensor_for(plot, sites)
  claim score_under(board.pairings[plot], sites).counts()
    == answers.plot_under(sites, plot, nights, frost_line)
}

pub proof fn recount_agrees(
  board: Scoreboard,
  answers: Answers,
  nights: [Night],
  frost_line: Celsius,
  sites: [Site],
) {
  require board.is_true(answers, nights, frost_line)
  require if board.pairings.size > 0 {
    sites.size > 0 and every site in sites { site < board.pairings.size }
  }

  claim board.counts(sites) == answers.counts(sites, nights, frost_line)

  prove every plot, pairings in board.pairings {
    score_under(pairings, sites).counts() == answers.plot_under(sites, plot, nights, frost_line)
  } by {
    best_is_first(board, answers, nights, frost_line, sites, plot)
  }

  // Each of the four sums is compared by itself, which keeps the search short.
  spec plots = range_list(0, board.pairings.size)
  spec counts = board.counts(sites)
  prove counts.frosts
    == plots.sum(plot => answers.plot_under(sites, plot, nights, frost_line).frosts)
  prove counts.missed
    == plots.sum(plot => answers.plot_under(sites, plot, nights, frost_line).missed)
  prove counts.false_alarms
    == plots.sum(plot => answers.plot_under(sites, plot, nights, frost_line).false_alarms)
  prove counts.error == plots.sum(plot => answers.plot_under(sites, plot, nights, frost_line).error)
}

pub proof fn order_is_ignored(board: Scoreboard, a: [Site], b: [Site]) {
  require board.has_no_ties(), every site in a { b.has(site) }, every site in b { a.has(site) }
  require every pairings in board.pairings, site in b { site < pairings.size }
  claim board.counts(a) == board.counts(b)

  prove every pairings in board.pairings {
    score_under(pairings, a) == score_under(pairings, b)
  } by {
    prove best_ranked(pairings, a) == best_ranked(pairings, b)
  }
}
