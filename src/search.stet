// Finds a good layout by exchanging one site at a time, and the cheapest by trying them all.
import ./layouts { Layouts, current_is_full, includes, valid_count }
import ./radio { Radio, filled_up, sites_are_plots }
import ./rescoring { Rescorer }
import ./scoring { Score, Scoreboard }
import ./vineyard { Degrees, Site }

// If more valid layouts than this have any kept plot, the choice is left to exchanges.
const max_layouts = 20_000_000

// How many false alarms are as bad as one missed frost.
pub type MissCost = Int where 1 <= it <= 1_000_000

// What a search is for: the cheapest layout of `count` sites, of which any `kept` plot is one.
pub type Goal {
  pub readonly radio: read Radio,
  pub readonly board: read Scoreboard,
  pub readonly count: Size,
  pub readonly old_sites: [Site],
  pub readonly miss_cost: MissCost,
  pub readonly kept: Site? = none,
  max_missed: Int?,
}
  claim @max_missed
    == if @radio.is_valid(@old_sites, @count) { @board.missed(@old_sites) } else { none }

pub fn Goal.new(
  radio: Radio,
  board: Scoreboard,
  count: Size,
  old_sites: [Site],
  miss_cost: MissCost,
) -> Goal {
  max_missed = if radio.accepts(old_sites, count) { board.score(old_sites).missed } else { none }
  Goal { radio, board, count, old_sites, miss_cost, max_missed }
}

pub fn Goal.keeping(self, site: Site) -> Goal { Goal { ..self, kept: site } }

pub fn Goal.is_over_max_missed(self, sites: [Site]) -> Bool {
  claim result == @misses_more(sites)

  @max_missed is some(limit) and @board.score(sites).missed > limit
}

// A layout has a site, and every plot ranks every site, with no ties.
pub spec fn Goal.can_be_searched(self) -> Bool {
  @count > 0
    and @board.has_no_ties()
    and every pairings in @board.pairings { pairings.size == @radio.places.size }
}

pub spec fn Goal.is_candidate(self, sites: [Site]) -> Bool {
  @radio.is_valid(sites, @count) and includes(sites, @kept)
}

// The sites miss more frosts than a valid old layout does.
pub spec fn Goal.misses_more(self, sites: [Site]) -> Bool {
  @radio.is_valid(@old_sites, @count) and @board.missed(sites) > @board.missed(@old_sites)
}

pub spec fn Goal.cost(self, sites: [Site]) -> Int {
  @board.missed(sites) * @miss_cost + @board.false_alarms(sites)
}

// The sites are no worse than an old layout that's a candidate. No single exchange to a candidate
// lowers their cost, unless it misses more frosts than a valid old layout does.
pub spec fn Goal.is_good(self, sites: [Site]) -> Bool {
  (if @is_candidate(@old_sites) {
    not @misses_more(sites) and @cost(sites) <= @cost(@old_sites)
  })
    and every at in 0..sites.size, plot in 0..@radio.places.size {
      other = sites.with_item_at(at, plot)
      if not sites.has(plot) and @is_candidate(other) {
        @cost(sites) <= @cost(other) or @misses_more(other)
      }
    }
}

// The sites miss more frosts than a valid old layout only if every candidate does. None that
// doesn't costs less, or costs the same with less error.
pub spec fn Goal.is_cheapest(self, sites: [Site]) -> Bool {
  every other: List<Site> {
    if @is_candidate(other) and not @misses_more(other) {
      not @misses_more(sites)
        and (@cost(sites), @board.counts(sites).error) <= (@cost(other), @board.counts(other).error)
    }
  }
}

// What's wrong with a layout, in order of importance. `excess` comes before `cost` so that no
// saving in false alarms can pay for missing more frosts than the old layout does.
data Penalty { lacks_kept: Bool, excess: Int, cost: Int, error: Degrees }

Penalty is Ordered

// The parts of a layout's penalty that the claims are about.
spec fn Goal.standing(self, sites: [Site]) -> (Bool, Int, Int) {
  excess = if @max_missed is some(limit) { max(@board.missed(sites) - limit, 0) } else { 0 }
  (not includes(sites, @kept), excess, @cost(sites))
}

// The whole penalty, in which the error settles a tie.
spec fn Goal.rating(self, sites: [Site]) -> ((Bool, Int, Int), Int) {
  (@standing(sites), @board.counts(sites).error)
}

spec fn Penalty.rating(self) -> ((Bool, Int, Int), Int) {
  ((@lacks_kept, @excess, @cost), @error.units)
}

// Moving the site at `at` to `plot` either isn't allowed or doesn't help.
spec fn Goal.is_no_gain(self, sites: [Site], at: Int, plot: Site) -> Bool {
  0 <= at < sites.size
    and (sites.has(plot)
      or not @radio.is_valid(sites.with_item_at(at, plot), sites.size)
      or @standing(sites) <= @standing(sites.with_item_at(at, plot)))
}

// No exchange at any of the first `positions` helps.
spec fn Goal.is_settled(self, sites: [Site], positions: Int) -> Bool {
  every at in 0..positions, plot in 0..@radio.places.size { @is_no_gain(sites, at, plot) }
}

fn Goal.penalty(self, sites: [Site]) -> Penalty {
  claim result.rating() == @rating(sites)

  @penalty_for(sites, @board.score(sites))
}

fn Goal.penalty_for(self, sites: [Site], score: Score) -> Penalty {
  Penalty {
    lacks_kept: @kept is some(site) and not sites.has(site),
    excess: if @max_missed is some(limit) { max(score.missed - limit, 0) } else { 0 },
    cost: score.missed * @miss_cost + score.false_alarms,
    error: score.error,
  }
}

pub data Found { sites: List<Site>, has_too_many_layouts: Bool }

// Returns the cheapest layout, or `start` if there are too many to try.
pub fn best_layout(goal: Goal, start: [Site]) -> Found {
  proved require goal.can_be_searched() and goal.is_candidate(start)
  claim result.has_too_many_layouts
    == (valid_count(goal.radio, goal.count, goal.kept) > max_layouts)
  claim goal.is_candidate(result.sites)
    and (result.has_too_many_layouts or goal.is_cheapest(result.sites))
  claim if goal.is_good(start) { goal.is_good(result.sites) }
  claim terminates

  layouts = Layouts.to_try(max_layouts, goal.radio, goal.count, goal.kept)
    else return Found { sites: copy start, has_too_many_layouts: true }
  Found { sites: cheapest_layout(goal, start, layouts), has_too_many_layouts: false }
}

// Tries each of `layouts`. The earliest wins a tie, and `start` comes before them all.
fn cheapest_layout(goal: Goal, start: [Site], take layouts: Layouts) -> List<Site> {
  proved require layouts.covers(goal.radio, goal.count, goal.kept)
  proved require goal.can_be_searched() and goal.is_candidate(start)
  claim goal.is_candidate(result) and goal.is_cheapest(result)
  claim terminates

  (radio, board, count) = (goal.radio, goal.board, goal.count)
  var best = copy start, least = goal.penalty(start)
  var rescorer = Rescorer(board, radio.places.size, count)
  loop {
    invariant layouts.earshot.radio == radio and layouts.count == count and rescorer.board == board
    invariant radio.is_valid(layouts.current(), count) and goal.is_candidate(best)
    invariant least.rating() == goal.rating(best)
    invariant every other: List<Site> {
      if goal.is_candidate(other) {
        layouts.is_current(other)
          or layouts.is_ahead(other)
          or goal.rating(best) <= goal.rating(other)
      }
    }

    decreases layouts.count_ahead()

    penalty = goal.penalty_for(layouts.current(), rescorer.score(layouts.current()))
    if penalty < least { (best, least) = (layouts.current(), penalty) }
    prove every other: List<Site> {
      if layouts.is_current(other) { goal.rating(best) <= goal.rating(other) }
    } by {
      current_is_full(layouts, other)
      sites_are_plots(radio, other)
      scoring.order_is_ignored(board, layouts.current(), other)
    }

    if not layouts.advance() { return best }
  }
}

// Returns the best layout that exchanges find with no plot kept, or none if there's no valid one.
pub fn good_layout(goal: Goal) -> List<Site>? {
  proved require goal.kept is none
  claim if result is some(sites) { goal.is_candidate(sites) and goal.is_good(sites) }
  claim if result is none {
    every sites: List<Site> { not goal.radio.is_valid(sites, goal.count) }
  }

  claim terminates

  radio = goal.radio
  nearest = try radio.nearest_layout(goal.count)
  first = if radio.accepts(goal.old_sites, goal.count) { goal.old_sites } else { nearest }
  best = best_exchanged(goal, first, starts(radio, [], nearest))

  // This says which facts to use, which keeps the search for a proof short.
  prove every at in 0..goal.count, plot in 0..radio.places.size { goal.is_no_gain(best, at, plot) }

  best
}

// Returns the best layout with the kept plot that exchanges find, or none if no valid one has it.
// `usual` is what `good_layout` chose, which stands if it has the plot already.
pub fn good_layout_with(goal: Goal, usual: [Site]) -> List<Site>? {
  proved require goal.radio.is_valid(usual, goal.count)
  claim if result is some(sites) { goal.is_candidate(sites) }
  claim if result is none {
    every sites: List<Site> { not goal.is_candidate(sites) }
  }

  claim if goal.is_candidate(usual) { result is some(sites) and sites == usual }
  claim if result is some(sites) and not goal.is_candidate(usual) { goal.is_good(sites) }
  claim terminates

  kept = goal.kept else return copy usual
  if usual.has(kept) { return copy usual }
  radio = goal.radio
  nearest = try radio.nearest_layout_with(kept, goal.count)
  line = try radio.route(nearest, kept)
  swaps = [swapped_in(kept, goal, usual), swapped_in(kept, goal, goal.old_sites)]
  others = swaps + starts(radio, line, nearest)
  best = best_exchanged(goal, nearest, others)
  prove if radio.is_valid(goal.old_sites, goal.count) {
    goal.standing(best) <= goal.standing(others[1])
  }

  best
}

// Returns the best valid layout that has `kept` in place of one of `sites`, or else `sites`.
fn swapped_in(kept: Site, goal: Goal, sites: [Site]) -> List<Site> {
  claim if goal.radio.is_valid(sites, sites.size) {
    goal.radio.is_valid(result, sites.size) and goal.standing(result) <= goal.standing(sites)
  }

  var best = copy sites
  for at in 0..sites.size {
    var trial = copy sites
    trial[at] = kept
    if not goal.radio.accepts(trial, sites.size) { continue }
    if not goal.radio.accepts(best, sites.size) or goal.penalty(trial) < goal.penalty(best) {
      best = trial
    }
  }

  best
}

// Makes exchanges from `first` and from each valid one of `others`. The earliest wins a tie.
fn best_exchanged(goal: Goal, first: [Site], others: [List<Site>]) -> List<Site> {
  claim if goal.radio.is_valid(first, first.size) { goal.radio.is_valid(result, first.size) }
  claim goal.standing(result) <= goal.standing(first)
  claim every start in others {
    if goal.radio.is_valid(start, first.size) { goal.standing(result) <= goal.standing(start) }
  }

  claim goal.is_settled(result, result.size)
  claim terminates

  var best = exchange(goal, first)
  for at, start in others {
    invariant every tried in others[..at] {
      if goal.radio.is_valid(tried, first.size) { goal.standing(best) <= goal.standing(tried) }
    }

    if not goal.radio.accepts(start, first.size) { continue }
    found = exchange(goal, start)
    if goal.penalty(found) < goal.penalty(best) { best = found }
  }

  best
}

// Replaces one site with another for as long as that helps, and leaves every site with a path.
fn exchange(goal: Goal, start: [Site]) -> List<Site> {
  claim if goal.radio.is_valid(start, start.size) { goal.radio.is_valid(result, start.size) }
  claim goal.standing(result) <= goal.standing(start)
  claim goal.is_settled(result, result.size)
  claim terminates

  var sites = copy start, penalty = goal.penalty(start), is_improving = true
  while is_improving {
    invariant penalty.rating().0 == goal.standing(sites) <= goal.standing(start)

    // Each pass but the last lowers the penalty, and an Int can't go down forever.
    decreases (
      if penalty.lacks_kept { 1 } else { 0 },
      penalty.excess - Int.min_value(),
      penalty.cost - Int.min_value(),
      penalty.error.units - Int.min_value(),
      if is_improving { 1 } else { 0 },
    )

    spec before = penalty
    is_improving = false
    for at in 0..start.size {
      invariant if is_improving {
        penalty < before
      } else {
        penalty == before and goal.is_settled(sites, at)
      }

      for plot in 0..goal.radio.places.size {
        invariant if is_improving {
          penalty < before
        } else {
          penalty == before
            and goal.is_settled(sites, at)
            and every tried in 0..plot { goal.is_no_gain(sites, at, tried) }
        }

        if sites.has(plot) { continue }
        var trial = copy sites
        trial[at] = plot
        trial_penalty = goal.penalty(trial)
        if trial_penalty < penalty and goal.radio.accepts(trial, start.size) {
          (sites, penalty, is_improving) = (trial, trial_penalty, true)
        }
      }
    }
  }

  sites
}

// Single exchanges won't build a line of relays to a distant cold spot, since the relays don't help
// until the line is finished. So each start has the kept plot's `line`, if any, and the route to
// one plot, and is filled up from `nearest`.
fn starts(radio: Radio, line: [Site], nearest: [Site]) -> List<List<Site>> {
  plots = radio.plots()
  var layouts = List<List<Site>>()
  for plot in plots {
    route = radio.route(plots, plot) else continue
    var sites = copy line
    for relay in route {
      sites.push_unique(relay)

      // The line can relay from here on.
      if line.any(site => radio.hears(relay, site)) { break }
    }

    if sites.size <= nearest.size { layouts.push_unique(filled_up(sites, nearest).sorted()) }
  }

  layouts
}
