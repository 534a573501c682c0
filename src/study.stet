// Chooses both layouts from the fitting nights, and only then tests them on the rest.
import glue
import ./layouts { valid_count }
import ./predictor { Model }
import ./radio { Radio, sites_are_plots }
import ./recount { Answers, frost_count, python_said, reading_count }
import ./scoring { Score, Scoreboard, WrongAnswer }
import ./search { Found, Goal, MissCost }
import ./vineyard { Celsius, DayInterval, Night, Site, is_held_back }

part proofs/study

pub type SensorCount = Int where it >= 1

pub data Request {
  radio: Radio,
  count: SensorCount,
  frost_line: Celsius,
  miss_cost: MissCost,
  hold_every: DayInterval,
  keep: Keep = :nothing,
}

// The plot that the new layout has to include. One that was set aside isn't a site any more.
pub type Keep = nothing | site(Site) | set_aside

pub fn Keep.kept_site(self) -> Site? {
  if self is :site(site) { site } else { none }
}

pub type Refusal =
  | no_fitting_nights
  | no_held_back_nights
  | too_few_plots(Size)     // There are only this many.
  | too_few_in_range(Size)  // Only this many can be joined to the house.
  | cannot_keep(Obstacle)

pub type Obstacle =
  | set_aside
  | out_of_range
  | too_few_sensors  // Its shortest path has more sites than were asked for.
  | all_miss_more    // Every valid layout with it misses more frosts than the valid old one.
  | tried_miss_more  // So does the best that exchanges found, and there are too many to try.

// `plots_served` says how many plots each site speaks for.
pub data Layout { sites: List<Site>, plots_served: List<Int>, fitting: Score, held_back: Score }

// The scores are over the real readings, which the two counts of readings give.
pub data Comparison {
  fitting_nights: Size,
  held_back_nights: Size,
  fitting_readings: Size,
  held_back_readings: Size,
  old_layout: Layout,
  new_layout: Layout,
  has_too_many_layouts: Bool,
}

// The requested number of different, real plots.
spec fn is_right_shape(sites: [Site], request: Request) -> Bool {
  sites.size == request.count
    and sites.all_distinct(site => site)
    and every site in sites { site < request.radio.places.size }
}

spec fn true_cost(request: Request, answers: Answers, nights: [Night], sites: [Site]) -> Int {
  counts = answers.counts(sites, nights, request.frost_line)
  counts.missed * request.miss_cost + counts.false_alarms
}

// The layout is valid, and has the plot that's kept, if any.
spec fn is_candidate(sites: [Site], request: Request) -> Bool {
  request.radio.is_valid(sites, request.count) and match request.keep {
    :nothing => true
    :site(site) => sites.has(site)
    :set_aside => false
  }
}

spec fn has_too_many_candidates(request: Request) -> Bool {
  valid_count(request.radio, request.count, request.keep.kept_site()) > 20_000_000
}

// The new sites cost no more than old ones that are a candidate. Any exchange to a candidate that
// would lower their cost would also miss more frosts than valid old ones do.
spec fn is_good_choice(
  request: Request,
  answers: Answers,
  nights: [Night],
  old_sites: [Site],
  new_sites: [Site],
) -> Bool {
  (radio, line) = (request.radio, request.frost_line)
  is_old_valid = radio.is_valid(old_sites, request.count)
  cost = true_cost(request, answers, nights, new_sites)
  (if is_candidate(old_sites, request) { cost <= true_cost(request, answers, nights, old_sites) })
    and every at in 0..new_sites.size, plot in 0..radio.places.size {
      other = new_sites.with_item_at(at, plot)
      if not new_sites.has(plot) and is_candidate(other, request) {
        cost <= true_cost(request, answers, nights, other)
          or (is_old_valid
            and answers.counts(other, nights, line).missed
              > answers.counts(old_sites, nights, line).missed)
      }
    }
}

// Every other candidate costs more, or costs the same with no less error, or else misses more
// frosts than valid old sites do.
spec fn is_cheapest(
  request: Request,
  answers: Answers,
  nights: [Night],
  old_sites: [Site],
  new_sites: [Site],
) -> Bool {
  (radio, line) = (request.radio, request.frost_line)
  chosen =
    (true_cost(request, answers, nights, new_sites), answers.counts(new_sites, nights, line).error)
  every other: List<Site> {
    counts = answers.counts(other, nights, line)
    if is_candidate(other, request) {
      chosen <= (true_cost(request, answers, nights, other), counts.error)
        or (radio.is_valid(old_sites, request.count)
          and counts.missed > answers.counts(old_sites, nights, line).missed)
    }
  }
}

// A plot was to be kept, there's a layout without it, and this is what stands in the way. Missed
// frosts are never the reason if the old layout is invalid, or would do as the new one.
spec fn is_obstacle(obstacle: Obstacle, request: Request, old_sites: [Site]) -> Bool {
  (radio, keep) = (request.radio, request.keep)
  has_candidate = any sites: List<Site> { is_candidate(sites, request) }
  is_old_a_limit = radio.is_valid(old_sites, request.count) and not is_candidate(old_sites, request)
  are_too_many = has_too_many_candidates(request)
  (any sites: List<Site> { radio.is_valid(sites, request.count) }) and match obstacle {
    :set_aside => keep is :set_aside
    :out_of_range => keep is :site(site) and not radio.can_join(site) and not has_candidate
    :too_few_sensors => keep is :site(site) and radio.can_join(site) and not has_candidate
    :all_miss_more => has_candidate and is_old_a_limit and not are_too_many
    :tried_miss_more => has_candidate and is_old_a_limit and are_too_many
  }
}

// The old sites are valid, and every candidate misses more frosts than they do.
spec fn do_all_miss_more(
  request: Request,
  answers: Answers,
  nights: [Night],
  old_sites: [Site],
) -> Bool {
  line = request.frost_line
  request.radio.is_valid(old_sites, request.count) and every other: List<Site> {
    if is_candidate(other, request) {
      answers.counts(other, nights, line).missed > answers.counts(old_sites, nights, line).missed
    }
  }
}

pub fn compare(request: Request, nights: [Night]) -> Comparison {
  proved require every night in nights { night.lows.size == request.radio.places.size }

  // The layouts that are reported are the ones that `choose` made, at its only try.
  claim choose.calls.size <= 1
  claim if succeeds {
    any choose(_, _, _, _) returned choice {
      result.new_layout.sites == choice.new_sites and result.old_layout.sites == choice.old_sites
    }
  }

  // The old layout is the old module's own choice.
  claim if succeeds { is_right_shape(result.old_layout.sites, request) }
  claim if succeeds {
    any Model.coldest_sites(_, count) returned sites {
      count == request.count and sites == result.old_layout.sites
    }
  }

  // Neither `choose` nor Python sees a held-back night until the choice has been made.
  spec spec_fitting = nights.filter(night => night.date.day % request.hold_every != 0)
  claim before choose(asked, _, _, given) { asked == request and given == spec_fitting }
  claim before Model.fit(given) { given == spec_fitting }
  claim before Model.predict(_, _, given) { given == spec_fitting or choose returned _ }

  // The new layout is valid, and has any kept plot.
  claim if succeeds { is_candidate(result.new_layout.sites, request) }

  claim if succeeds and request.radio.is_valid(result.old_layout.sites, request.count) {
    result.new_layout.fitting.missed <= result.old_layout.fitting.missed
  }

  // Each refusal is only given when its reason is true.
  spec spec_held_back = nights.filter(night => night.date.day % request.hold_every == 0)
  claim if fails Refusal.no_fitting_nights { spec_fitting.is_empty() }
  claim if fails Refusal.no_held_back_nights { spec_held_back.is_empty() }
  claim if fails Refusal.too_few_plots(count) { count == request.radio.places.size < request.count }
  claim if fails Refusal.too_few_in_range(count) {
    count < request.count and request.radio.is_most_sites(count)
  }

  claim if fails Refusal.too_few_in_range(_) or fails Refusal.too_few_plots(_) {
    every sites: List<Site> { not request.radio.is_valid(sites, request.count) }
  }

  claim if fails Refusal.cannot_keep(obstacle) {
    any Model.coldest_sites(_, _) returned sites { is_obstacle(obstacle, request, sites) }
  }

  claim every answers: Answers {
    if fails Refusal.cannot_keep(:all_miss_more) and python_said(answers, spec_fitting) {
      any Model.coldest_sites(_, _) returned sites {
        do_all_miss_more(request, answers, spec_fitting, sites)
      }
    }
  }

  // Python is only blamed if it failed, or if one of its answers has the wrong shape.
  claim if fails glue.LibraryError {
    Model.fit failed _
      or Model.coldest_sites failed _
      or Model.rankings failed _
      or Model.predict failed _
  }

  claim every on_fitting: Answers, on_held_back: Answers {
    if fails WrongAnswer
        and python_said(on_fitting, spec_fitting)
        and python_said(on_held_back, spec_held_back) {
      not on_fitting.cover(spec_fitting)
        or not on_held_back.cover(spec_held_back)
        or any Model.coldest_sites(_, _) returned sites { not is_right_shape(sites, request) }
    }
  }

  // These are all of today's failures, so the prover calls this claim empty. It's here to stop a
  // new kind of refusal from being added without a claim that says when it may be given.
  claim succeeds
    or fails Refusal.no_fitting_nights
    or fails Refusal.no_held_back_nights
    or fails Refusal.too_few_plots(_)
    or fails Refusal.too_few_in_range(_)
    or fails Refusal.cannot_keep(_)
    or fails glue.LibraryError
    or fails WrongAnswer

  // Nothing is compared without a night of each kind, and every night is counted as one of them.
  claim if succeeds {
    result.fitting_nights == spec_fitting.size > 0
      and result.held_back_nights == spec_held_back.size > 0
  }

  claim if succeeds {
    result.fitting_readings == reading_count(spec_fitting)
      and result.held_back_readings == reading_count(spec_held_back)
  }

  // Every frost in the nights is in one of the two scores.
  claim if succeeds {
    result.new_layout.fitting.frosts + result.new_layout.held_back.frosts
      == frost_count(nights, request.radio.places.size, request.frost_line)
  }

  // There's one model, and it's never asked the same thing twice. So its answers can't disagree,
  // and some Answers always meets the `python_said` that the claims below begin with.
  claim Model.fit.calls.size <= 1
  claim Model.coldest_sites.calls.size <= 1
  claim Model.rankings.calls.size <= 1
  claim before Model.predict(_, sensor, given) { Model.predict(_, sensor, given) never called }

  // Both layouts' scores are what a recount gives, from the readings and Python's predictions.
  spec line = request.frost_line
  claim every answers: Answers {
    if succeeds and python_said(answers, spec_fitting) {
      every layout in [result.old_layout, result.new_layout] {
        layout.fitting.counts() == answers.counts(layout.sites, spec_fitting, line)
          and layout.plots_served
            == layout.sites.map(site => answers.plots_served(layout.sites, site))
      }
    }
  }

  claim every answers: Answers {
    if succeeds and python_said(answers, spec_held_back) {
      every layout in [result.old_layout, result.new_layout] {
        layout.held_back.counts() == answers.counts(layout.sites, spec_held_back, line)
      }
    }
  }

  // So the promise about misses holds of the frosts themselves, and not just of two numbers.
  claim every answers: Answers {
    if succeeds
        and python_said(answers, spec_fitting)
        and request.radio.is_valid(result.old_layout.sites, request.count) {
      answers.counts(result.new_layout.sites, spec_fitting, line).missed
        <= answers.counts(result.old_layout.sites, spec_fitting, line).missed
    }
  }

  // The choice weighs a miss as the request says. By that cost, it's no worse than a valid old
  // layout with any kept plot, and no single exchange of another site improves it without missing
  // more frosts than a valid old layout does.
  claim every answers: Answers {
    if succeeds and python_said(answers, spec_fitting) {
      is_good_choice(
        request, answers, spec_fitting, result.old_layout.sites, result.new_layout.sites,
      )
    }
  }

  claim if succeeds {
    result.has_too_many_layouts == has_too_many_candidates(request)
  }

  // If at most twenty million layouts are candidates, none that could have been given is cheaper.
  claim every answers: Answers {
    if succeeds and python_said(answers, spec_fitting) and not has_too_many_candidates(request) {
      is_cheapest(request, answers, spec_fitting, result.old_layout.sites, result.new_layout.sites)
    }
  }

  fitting = nights.filter(night => not is_held_back(night.date, request.hold_every))
  held_back = nights.filter(night => is_held_back(night.date, request.hold_every))
  plot_count = request.radio.places.size
  proof radio.no_more_sites_than_plots(request.radio, request.count)
  if plot_count < request.count { fail Refusal.too_few_plots(plot_count) }
  if fitting.is_empty() { fail Refusal.no_fitting_nights }
  if held_back.is_empty() { fail Refusal.no_held_back_nights }

  model = Model.fit(fitting)
  rankings = model.rankings()
  choice = choose(request, model, rankings, fitting)
  test_board = Scoreboard.measure(model, rankings, held_back, request.frost_line)
  proof recount.frosts_add_up(
    nights,
    night => night.date.day % request.hold_every == 0,
    plot_count,
    line,
  )
  Comparison {
    fitting_nights: fitting.size,
    held_back_nights: held_back.size,
    fitting_readings: count_readings(fitting),
    held_back_readings: count_readings(held_back),
    old_layout: describe(choice.old_sites, choice.board, test_board),
    new_layout: describe(choice.new_sites, choice.board, test_board),
    has_too_many_layouts: choice.has_too_many_layouts,
  }
}

fn count_readings(nights: [Night]) -> Size {
  claim result == reading_count(nights)

  nights.sum(night => night.readings().size)
}

data Choice {
  old_sites: List<Site>,
  new_sites: List<Site>,
  board: Scoreboard,
  has_too_many_layouts: Bool,
}

fn choose(request: Request, model: Model, rankings: [List<Site>], fitting: [Night]) -> Choice {
  proved require fitting.size > 0 and fitting[0].lows.size == request.radio.places.size
  claim every answers: Answers {
    if succeeds and answers.rankings == rankings and python_said(answers, fitting) {
      is_good_choice(request, answers, fitting, result.old_sites, result.new_sites)
        and (result.has_too_many_layouts
          or is_cheapest(request, answers, fitting, result.old_sites, result.new_sites))
    }
  }

  claim every answers: Answers {
    if fails Refusal.cannot_keep(:all_miss_more)
        and answers.rankings == rankings
        and python_said(answers, fitting) {
      any Model.coldest_sites(_, _) returned sites {
        do_all_miss_more(request, answers, fitting, sites)
      }
    }
  }

  old_sites = model.coldest_sites(request.count)
  are_real_plots = old_sites.all(site => site < request.radio.places.size)
  if not are_real_plots
      or old_sites.size != request.count
      or Set.of(old_sites).size != old_sites.size {
    fail WrongAnswer {}
  }

  board = Scoreboard.measure(model, rankings, fitting, request.frost_line)
  found = find_sites(request, board, old_sites)
  Choice {
    old_sites,
    new_sites: found.sites,
    board,
    has_too_many_layouts: found.has_too_many_layouts,
  }
}

fn find_sites(request: Request, board: Scoreboard, old_sites: [Site]) -> Found {
  spec line = request.frost_line
  spec is_old_valid = request.radio.is_valid(old_sites, request.count)
  spec are_too_many = has_too_many_candidates(request)
  proved require board.has_no_ties()
  proved require every pairings in board.pairings { pairings.size == request.radio.places.size }
  claim if succeeds {
    is_candidate(result.sites, request) and result.has_too_many_layouts == are_too_many
  }

  claim if succeeds and is_old_valid { board.missed(result.sites) <= board.missed(old_sites) }
  claim every answers: Answers, nights: List<Night> {
    if succeeds and board.is_true(answers, nights, line) {
      is_good_choice(request, answers, nights, old_sites, result.sites)
        and (are_too_many or is_cheapest(request, answers, nights, old_sites, result.sites))
    }
  }

  claim succeeds or fails Refusal.too_few_in_range(_) or fails Refusal.cannot_keep(_)
  claim if fails Refusal.too_few_in_range(count) {
    count < request.count and request.radio.is_most_sites(count)
  }

  claim if fails Refusal.cannot_keep(obstacle) { is_obstacle(obstacle, request, old_sites) }
  claim every answers: Answers, nights: List<Night> {
    if fails Refusal.cannot_keep(:all_miss_more) and board.is_true(answers, nights, line) {
      do_all_miss_more(request, answers, nights, old_sites)
    }
  }

  goal = Goal(request.radio, board, request.count, old_sites, request.miss_cost)
  usual = search.good_layout(goal) else fail Refusal.too_few_in_range(request.radio.most_sites())
  if request.keep is not :nothing {
    return find_keeping(request, goal, usual) catch obstacle { fail Refusal.cannot_keep(obstacle) }
  }

  found = search.best_layout(goal, usual)
  proof recount_confirms(goal, request, found.sites)
  found
}

// Returns the best layout with the kept plot, or fails with what stands in its way. `usual` is the
// best that exchanges found for `usual_goal`, which keeps no plot.
fn find_keeping(request: Request, usual_goal: Goal, usual: [Site]) -> Found {
  proved require is_goal_for(usual_goal, request) and usual_goal.can_be_searched()
  proved require usual_goal.kept is none
    and usual_goal.is_candidate(usual)
    and usual_goal.is_good(usual)
  claim if succeeds { is_candidate(result.sites, request) }

  site = request.keep.kept_site() else fail Obstacle.set_aside
  goal = usual_goal.keeping(site)
  start = search.good_layout_with(goal, usual)
    else fail if request.radio.joins(site) {
      Obstacle.too_few_sensors
    } else {
      Obstacle.out_of_range
    }

  // If `usual` stands, it's still good among the fewer layouts that have the plot.
  prove goal.is_good(start)
  found = search.best_layout(goal, start)
  proof recount_confirms(goal, request, found.sites)

  // A kept plot is no reason to miss more frosts than before.
  if goal.is_over_max_missed(found.sites) {
    fail if found.has_too_many_layouts { Obstacle.tried_miss_more } else { Obstacle.all_miss_more }
  }

  found
}

fn describe(sites: [Site], fitting: Scoreboard, held_back: Scoreboard) -> Layout {
  Layout {
    sites: copy sites,
    plots_served: fitting.plots_served(sites),
    fitting: fitting.score(sites),
    held_back: held_back.score(sites),
  }
}
