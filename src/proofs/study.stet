// Why what the search finds on the scoreboard is true of the nights and Python's answers too.
part of study

// The goal is the request's, apart from any kept plot.
spec fn is_goal_for(goal: Goal, request: Request) -> Bool {
  goal.radio == request.radio
    and goal.count == request.count
    and goal.miss_cost == request.miss_cost
}

proof fn recount_confirms(goal: Goal, request: Request, sites: [Site]) {
  spec line = request.frost_line
  spec old_sites = goal.old_sites

  require is_goal_for(goal, request), goal.can_be_searched(), goal.is_candidate(sites)
  require goal.kept == request.keep.kept_site(), request.keep is not :set_aside
  require sites.size <= Size.max_items()

  claim every other: List<Site> { is_candidate(other, request) == goal.is_candidate(other) }
  claim every answers: Answers, nights: List<Night> {
    if goal.board.is_true(answers, nights, line) and goal.is_good(sites) {
      is_good_choice(request, answers, nights, old_sites, sites)
    }
  }

  claim every answers: Answers, nights: List<Night> {
    if goal.board.is_true(answers, nights, line) and goal.is_cheapest(sites) {
      is_cheapest(request, answers, nights, old_sites, sites)
        and if goal.misses_more(sites) { do_all_miss_more(request, answers, nights, old_sites) }
    }
  }

  prove every other: List<Site> { is_candidate(other, request) == goal.is_candidate(other) }
  prove every answers: Answers, nights: List<Night>, other: List<Site> {
    if goal.board.is_true(answers, nights, line) and request.radio.is_valid(other, request.count) {
      goal.board.counts(other) == answers.counts(other, nights, line)
    }
  } by {
    sites_are_plots(request.radio, other)
    scoring.recount_agrees(goal.board, answers, nights, line, other)
  }
}
