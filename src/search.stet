// Finds a good layout by exchanging one site at a time, and the cheapest by trying them all.
import ./layouts { Layouts, current_is_full, includes }
import ./radio { Radio, filled_up, sites_are_plots }
import ./rescoring { Rescorer }
import ./scoring { Score, Scoreboard }
import ./vineyard { Degrees, Site }

// How many false alarms are as bad as one missed frost.
pub type MissCost = Int where 1 <= it <= 1_000_000

// `max_missed` is the old layout's number of missed frosts, if that layout is valid. `kept` is a
// plot that has to be one of the sites.
data Goal { board: read Scoreboard, miss_cost: MissCost, max_missed: Int?, kept: Site? }

fn Goal.new(
  radio: Radio,
  board: Scoreboard,
  count: Size,
  old_sites: [Site],
  miss_cost: MissCost,
  kept: Site?,
) -> Goal {
  max_missed = if radio.accepts(old_sites, count) { board.score(old_sites).missed } else { none }
  Goal { board, miss_cost, max_missed, kept }
}

// What's wrong with a layout, in order of importance. `excess` comes before `cost` so that no
// saving in false alarms can pay for missing more frosts than the old layout does.
data Penalty { lacks_kept: Bool, excess: Int, cost: Int, error: Degrees }

Penalty is Ordered

pub spec fn cost(board: Scoreboard, sites: [Site], miss_cost: Int) -> Int {
  board.missed(sites) * miss_cost + board.false_alarms(sites)
}

// The parts of a layout's penalty that the claims are about.
spec fn Goal.standing(self, sites: [Site]) -> (Bool, Int, Int) {
  excess = if @max_missed is some(limit) { max(@board.missed(sites) - limit, 0) } else { 0 }
  (not includes(sites, @kept), excess, cost(@board, sites, @miss_cost))
}

// The whole penalty, in which the error settles a tie.
spec fn Goal.rating(self, sites: [Site]) -> ((Bool, Int, Int), Int) {
  (@standing(sites), @board.counts(sites).error)
}

spec fn Penalty.rating(self) -> ((Bool, Int, Int), Int) {
  ((@lacks_kept, @excess, @cost), @error.units)
}

// Moving the site at `at` to `plot` either isn't allowed or doesn't help.
spec fn Goal.is_no_gain(self, radio: Radio, sites: [Site], at: Int, plot: Site) -> Bool {
  0 <= at < sites.size
    and (sites.has(plot)
      or not radio.is_valid(sites.with_item_at(at, plot), sites.size)
      or @standing(sites) <= @standing(sites.with_item_at(at, plot)))
}

// No exchange at any of the first `positions` helps.
spec fn Goal.is_settled(self, radio: Radio, sites: [Site], positions: Int) -> Bool {
  every at in 0..positions, plot in 0..radio.places.size { @is_no_gain(radio, sites, at, plot) }
}

fn Goal.penalty(self, sites: [Site]) -> Penalty {
  claim result.rating() == @rating(sites)

  @penalty_for(sites, @board.score(sites))
}

fn Goal.penalty_for(self, sites: [Site], score: Score) -> Penalty {
  Penalty {
    lacks_kept: @kept is some(site) and not sites.has(site),
    excess: if @max_missed is some(limit) { max(score.missed - limit, 0) } else { 0 },
    cost: score.missed * @miss_cost + score.false_alarms,
    error: score.error,
  }
}

// Tries every valid layout of as many sites as `start` has, or just those with the kept plot if it
// `skips_others`. If none is better, it returns `start`.
pub fn cheapest_layout(
  radio: Radio,
  board: Scoreboard,
  start: [Site],
  old_sites: [Site],
  miss_cost: MissCost,
  kept: Site? = none,
  skips_others: Bool = false,
) -> List<Site> {
  spec count = start.size
  proved require count > 0
    and radio.is_valid(start, count)
    and includes(start, kept)
    and board.has_no_ties()
  proved require every pairings in board.pairings { pairings.size == radio.places.size }
  claim radio.is_valid(result, count)

  // It misses more frosts than a valid old layout only if every layout with the kept plot does.
  claim every other: List<Site> {
    if radio.is_valid(other, count) and includes(other, kept) {
      includes(result, kept)
        and if radio.is_valid(old_sites, count) and board.missed(other) <= board.missed(old_sites) {
          board.missed(result) <= board.missed(old_sites)
        }
    }
  }

  claim every other: List<Site> {
    if radio.is_valid(other, count) and includes(other, kept) {
      (cost(board, result, miss_cost), board.counts(result).error)
          <= (cost(board, other, miss_cost), board.counts(other).error)
        or (radio.is_valid(old_sites, count) and board.missed(other) > board.missed(old_sites))
    }
  }

  claim terminates

  goal = Goal(radio, board, start.size, old_sites, miss_cost, kept)
  var best = copy start, least = goal.penalty(start)
  var rescorer = Rescorer(board, radio.places.size, start.size)
  needed = if skips_others { kept } else { none }
  var layouts = Layouts.first(radio, start.size, needed) else panic("`start` is a valid layout")
  loop {
    invariant layouts.earshot.radio == radio and layouts.count == count and rescorer.board == board
    invariant layouts.kept() == needed
    invariant radio.is_valid(layouts.current(), count) and radio.is_valid(best, count)
    invariant least.rating() == goal.rating(best)
    invariant every other: List<Site> {
      if radio.is_valid(other, count) and includes(other, needed) {
        layouts.is_current(other)
          or layouts.is_ahead(other)
          or goal.rating(best) <= goal.rating(other)
      }
    }

    decreases layouts.count_ahead()

    penalty = goal.penalty_for(layouts.current(), rescorer.score(layouts.current()))
    if penalty < least { (best, least) = (layouts.current(), penalty) }
    prove every other: List<Site> {
      if layouts.is_current(other) { goal.rating(best) <= goal.rating(other) }
    } by {
      current_is_full(layouts, other)
      sites_are_plots(radio, other)
      scoring.order_is_ignored(board, layouts.current(), other)
    }

    if not layouts.advance() { return best }
  }
}

// Returns the best layout of `count` sites that exchanges find, or none if there's no valid one.
pub fn good_layout(
  radio: Radio,
  board: Scoreboard,
  count: Size,
  old_sites: [Site],
  miss_cost: MissCost,
) -> List<Site>? {
  claim if result is some(sites) { radio.is_valid(sites, count) }
  claim if result is none {
    every sites: List<Site> { not radio.is_valid(sites, count) }
  }

  claim if result is some(sites) and radio.is_valid(old_sites, count) {
    board.missed(sites) <= board.missed(old_sites)
      and cost(board, sites, miss_cost) <= cost(board, old_sites, miss_cost)
  }

  // No single exchange lowers the cost, unless it misses more frosts than a valid old layout does.
  claim if result is some(sites) {
    every at in 0..count, plot in 0..radio.places.size {
      other = sites.with_item_at(at, plot)
      if not sites.has(plot) and radio.is_valid(other, count) {
        cost(board, sites, miss_cost) <= cost(board, other, miss_cost)
          or (radio.is_valid(old_sites, count) and board.missed(other) > board.missed(old_sites))
      }
    }
  }

  claim terminates

  nearest = try radio.nearest_layout(count)
  first = if radio.accepts(old_sites, count) { old_sites } else { nearest }
  goal = Goal(radio, board, count, old_sites, miss_cost, none)
  best = best_exchanged(radio, goal, first, starts(radio, [], nearest))

  // This says which facts to use, which keeps the search for a proof short.
  prove every at in 0..count, plot in 0..radio.places.size {
    goal.is_no_gain(radio, best, at, plot)
  }

  best
}

// Returns the best layout with `kept` that exchanges find, or none if no valid one has that plot.
// `usual` is what `good_layout` chose, which stands if it has the plot already.
pub fn good_layout_with(
  kept: Site,
  radio: Radio,
  board: Scoreboard,
  usual: [Site],
  old_sites: [Site],
  miss_cost: MissCost,
) -> List<Site>? {
  spec count = usual.size
  proved require radio.is_valid(usual, count)
  claim if result is some(sites) { radio.is_valid(sites, count) and sites.has(kept) }
  claim if result is none {
    every sites: List<Site> { not (radio.is_valid(sites, count) and sites.has(kept)) }
  }

  claim if usual.has(kept) { result is some(sites) and sites == usual }

  // The claims of `good_layout` hold of any other result too, among the layouts with the plot.
  claim if result is some(sites) and not usual.has(kept) {
    if radio.is_valid(old_sites, count) and old_sites.has(kept) {
      board.missed(sites) <= board.missed(old_sites)
        and cost(board, sites, miss_cost) <= cost(board, old_sites, miss_cost)
    }
  }

  claim if result is some(sites) and not usual.has(kept) {
    every at in 0..count, plot in 0..radio.places.size {
      other = sites.with_item_at(at, plot)
      if not sites.has(plot) and radio.is_valid(other, count) and other.has(kept) {
        cost(board, sites, miss_cost) <= cost(board, other, miss_cost)
          or (radio.is_valid(old_sites, count) and board.missed(other) > board.missed(old_sites))
      }
    }
  }

  claim terminates

  if usual.has(kept) { return copy usual }
  nearest = try radio.nearest_layout_with(kept, usual.size)
  line = try radio.route(nearest, kept)
  goal = Goal(radio, board, usual.size, old_sites, miss_cost, kept)
  swaps = [swapped_in(kept, radio, goal, usual), swapped_in(kept, radio, goal, old_sites)]
  others = swaps + starts(radio, line, nearest)
  best = best_exchanged(radio, goal, nearest, others)
  prove if radio.is_valid(old_sites, count) { goal.standing(best) <= goal.standing(others[1]) }

  best
}

// Returns the best valid layout that has `kept` in place of one of `sites`, or else `sites`.
fn swapped_in(kept: Site, radio: Radio, goal: Goal, sites: [Site]) -> List<Site> {
  claim if radio.is_valid(sites, sites.size) {
    radio.is_valid(result, sites.size) and goal.standing(result) <= goal.standing(sites)
  }

  var best = copy sites
  for at in 0..sites.size {
    var trial = copy sites
    trial[at] = kept
    if not radio.accepts(trial, sites.size) { continue }
    if not radio.accepts(best, sites.size) or goal.penalty(trial) < goal.penalty(best) {
      best = trial
    }
  }

  best
}

// Makes exchanges from `first` and from each valid one of `others`. The earliest wins a tie.
fn best_exchanged(radio: Radio, goal: Goal, first: [Site], others: [List<Site>]) -> List<Site> {
  claim if radio.is_valid(first, first.size) { radio.is_valid(result, first.size) }
  claim goal.standing(result) <= goal.standing(first)
  claim every start in others {
    if radio.is_valid(start, first.size) { goal.standing(result) <= goal.standing(start) }
  }

  claim goal.is_settled(radio, result, result.size)
  claim terminates

  var best = exchange(radio, goal, first)
  for at, start in others {
    invariant every tried in others[..at] {
      if radio.is_valid(tried, first.size) { goal.standing(best) <= goal.standing(tried) }
    }

    if not radio.accepts(start, first.size) { continue }
    found = exchange(radio, goal, start)
    if goal.penalty(found) < goal.penalty(best) { best = found }
  }

  best
}

// Replaces one site with another for as long as that helps, and leaves every site with a path.
fn exchange(radio: Radio, goal: Goal, start: [Site]) -> List<Site> {
  claim if radio.is_valid(start, start.size) { radio.is_valid(result, start.size) }
  claim goal.standing(result) <= goal.standing(start)
  claim goal.is_settled(radio, result, result.size)
  claim terminates

  var sites = copy start, penalty = goal.penalty(start), is_improving = true
  while is_improving {
    invariant penalty.rating().0 == goal.standing(sites) <= goal.standing(start)

    // Each pass but the last lowers the penalty, and an Int can't go down forever.
    decreases (
      if penalty.lacks_kept { 1 } else { 0 },
      penalty.excess - Int.min_value(),
      penalty.cost - Int.min_value(),
      penalty.error.units - Int.min_value(),
      if is_improving { 1 } else { 0 },
    )

    spec before = penalty
    is_improving = false
    for at in 0..start.size {
      invariant if is_improving {
        penalty < before
      } else {
        penalty == before and goal.is_settled(radio, sites, at)
      }

      for plot in 0..radio.places.size {
        invariant if is_improving {
          penalty < before
        } else {
          penalty == before
            and goal.is_settled(radio, sites, at)
            and every tried in 0..plot { goal.is_no_gain(radio, sites, at, tried) }
        }

        if sites.has(plot) { continue }
        var trial = copy sites
        trial[at] = plot
        trial_penalty = goal.penalty(trial)
        if trial_penalty < penalty and radio.accepts(trial, start.size) {
          (sites, penalty, is_improving) = (trial, trial_penalty, true)
        }
      }
    }
  }

  sites
}

// Single exchanges won't build a line of relays to a distant cold spot, since the relays don't help
// until the line is finished. So each start has the kept plot's `line`, if any, and the route to
// one plot, and is filled up from `nearest`.
fn starts(radio: Radio, line: [Site], nearest: [Site]) -> List<List<Site>> {
  plots = radio.plots()
  var layouts = List<List<Site>>()
  for plot in plots {
    route = radio.route(plots, plot) else continue
    var sites = copy line
    for relay in route {
      sites.push_unique(relay)

      // The line can relay from here on.
      if line.any(site => radio.hears(relay, site)) { break }
    }

    if sites.size <= nearest.size { layouts.push_unique(filled_up(sites, nearest).sorted()) }
  }

  layouts
}
