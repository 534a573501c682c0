import ./samples { GridPoint, plain_layouts, plain_valid_layouts, radio_on_grid, radio_on_line }
import ./scoring { Pairing, Score }

// A board for a single plot, which prefers the sites in this order. Each has its missed frosts and
// its false alarms.
fn board_of(results: [(Int, Int)]) -> Scoreboard {
  pairings = List.filled_by(results.size, rank => Pairing {
    rank,
    score: Score { missed: results[rank].0, false_alarms: results[rank].1 },
  })

  Scoreboard { pairings: [pairings] }
}

type Small = Int where 0 <= it <= 3
type Count = Int where 1 <= it <= 4
data Cell { rank: u8, missed: Small, false_alarms: Small }

// Five plots, with their places, and how each fares with each site's sensor. `old_choice` picks the
// old layout from all the sets of `count` plots.
data World { points: [GridPoint; 5], cells: [[Cell; 5]; 5], count: Count, old_choice: u8 }

// Adding the site keeps the ranks different, as the old module's are.
fn World.rank(self, plot: Int, site: Int) -> Size { Size(@cells[plot][site].rank) * 5 + site }

fn World.board(self) -> Scoreboard {
  pairings = List.filled_by(5, plot => List.filled_by(5, site => {
    cell = @cells[plot][site]
    score = Score { missed: cell.missed, false_alarms: cell.false_alarms }
    Pairing { rank: @rank(plot, site), score }
  }))

  Scoreboard { pairings }
}

// Returns the missed frosts, and the cost with a miss as bad as two false alarms.
fn World.plain_result(self, sites: [Site]) -> (Int, Int) {
  var missed = 0, false_alarms = 0
  for plot in 0..5 {
    cell = @cells[plot][sites.sorted_by(site => @rank(plot, site))[0]]
    missed += cell.missed
    false_alarms += cell.false_alarms
  }

  (missed, 2 * missed + false_alarms)
}

// A world at one radio range, with what the plain model makes of it.
data Scene {
  world: World,
  radio: Radio,
  board: Scoreboard,
  old_sites: List<Site>,
  valid: List<List<Site>>,
}

fn World.at_each_range(self) -> Scene {
  range = each(2, 3, 9)
  Scene {
    world: self,
    radio: radio_on_grid(@points, range),
    board: @board(),
    old_sites: pick(plain_layouts(5, @count), @old_choice),
    valid: plain_valid_layouts(@points, range, @count),
  }
}

fn pick(layouts: [List<Site>], choice: u8) -> List<Site> { layouts[Int(choice) % layouts.size] }

fn Scene.goal(self) -> Goal { Goal(@radio, @board, @world.count, @old_sites, 2) }

fn Scene.cost(self, sites: [Site]) -> Int { @world.plain_result(sites).1 }

// Whether the sites miss more frosts than a valid old layout does.
fn Scene.misses_more(self, sites: [Site]) -> Bool {
  @valid.has(@old_sites) and @world.plain_result(sites).0 > @world.plain_result(@old_sites).0
}

fn Scene.is_as_good_as_old(self, sites: [Site]) -> Bool {
  not @misses_more(sites) and @cost(sites) <= @cost(@old_sites)
}

// Tries every valid layout, or all those that have the plot `among`.
fn cheapest_of_all(goal: Goal, start: [Site], among: Site? = none) -> List<Site> {
  layouts = Layouts.first(goal.radio, goal.count, among) else panic("`start` is one of them")
  cheapest_layout(goal, start, layouts)
}

fn is_one_exchange(from: [Site], to: [Site]) -> Bool { to.count(site => not from.has(site)) == 1 }

test "the cost of a miss decides between misses and false alarms" {
  radio = radio_on_line([10, 20, 30], 100)
  board = board_of([(9, 9), (1, 0), (0, 3)])
  expect good_layout(Goal(radio, board, 1, [0], 2)) == [1]
  expect good_layout(Goal(radio, board, 1, [0], 4)) == [2]
}

test "no number of false alarms is worth one more miss than a valid old layout has" {
  board = board_of([(1, 1000), (2, 0)])
  expect good_layout(Goal(radio_on_line([10, 20], 100), board, 1, [0], 1)) == [0]
}

test "an old layout that's out of range sets no limit" {
  board = board_of([(0, 0), (1, 1000), (2, 0)])
  expect good_layout(Goal(radio_on_line([500, 10, 20], 100), board, 1, [0], 1)) == [2]
}

test "a tie goes to the layout that predicts more closely" {
  var board = board_of([(0, 0), (0, 0)])
  board.pairings[0][0].score.error = 0.01
  expect good_layout(Goal(radio_on_line([10, 20], 100), board, 1, [0], 5)) == [1]
}

test "a line of relays is built to a distant site, if there are sensors enough" {
  radio = radio_on_line([300, 200, 100, -10, -20, -30], 100)
  board = board_of([(0, 0), (9, 0), (9, 0), (5, 0), (5, 0), (5, 0)])
  expect good_layout(Goal(radio, board, 3, [3, 4, 5], 5)) == [0, 1, 2]
  expect good_layout(Goal(radio, board, 2, [3, 4], 5)) == [3, 4]
}

test "in a small world, the layout is valid and no single exchange improves it" (world: World) {
  scene = world.at_each_range()
  result = good_layout(scene.goal())
  expect (result is none) == scene.valid.is_empty()
  sites = result else return
  expect scene.valid.has(sites.sorted())
  if scene.valid.has(scene.old_sites) { expect scene.is_as_good_as_old(sites) }

  for other in scene.valid.filter(layout => is_one_exchange(sites, layout)) {
    expect scene.cost(other) >= scene.cost(sites) or scene.misses_more(other)
  }
}

test "the cheapest layout is no dearer than any other that's allowed" (
  world: World,
  start_choice: u8,
) {
  scene = world.at_each_range()
  if scene.valid.is_empty() { return }
  start = pick(scene.valid, start_choice)

  allowed = scene.valid.filter(sites => not scene.misses_more(sites))
  least = allowed.map(sites => scene.cost(sites)).min()
  sites = cheapest_of_all(scene.goal(), start)
  expect allowed.has(sites.sorted()) and scene.cost(sites) == least
  if allowed.has(start) and scene.cost(start) == least { expect sites == start }
}

test "of the cheapest layouts, the one that predicts most closely wins" {
  var board = board_of([(0, 1), (0, 1), (0, 1), (0, 2)])
  (board.pairings[0][0].score.error, board.pairings[0][1].score.error) = (0.02, 0.01)
  board.pairings[0][2].score.error = 0.02
  start: Site = each(0, 1, 2, 3)
  expect cheapest_of_all(Goal(radio_on_line([10, 20, 30, 40], 100), board, 1, [3], 5), [start])
    == [1]
}

test "with a kept plot, the cheapest layout is the best of those that have it" (
  world: World,
  start_choice: u8,
) {
  (scene, kept) = (world.at_each_range(), Site(each(0..5)))
  with_kept = scene.valid.filter(sites => sites.has(kept))
  if with_kept.is_empty() { return }
  start = pick(with_kept, start_choice)

  allowed = with_kept.filter(sites => not scene.misses_more(sites))
  sites = cheapest_of_all(scene.goal().keeping(kept), start, each(none, some(kept))).sorted()
  expect with_kept.has(sites)
  least = allowed.map(other => scene.cost(other)).min() else return
  expect allowed.has(sites) and scene.cost(sites) == least
}

test "with a kept plot, the layout has it, and neither an exchange nor a swap by hand is better" (
  world: World,
) {
  (scene, kept) = (world.at_each_range(), Site(each(0..5)))
  with_kept = scene.valid.filter(sites => sites.has(kept))
  usual = good_layout(scene.goal()) else return

  result = good_layout_with(scene.goal().keeping(kept), usual)
  expect (result is none) == with_kept.is_empty()
  sites = result else return
  expect with_kept.has(sites.sorted())
  if usual.has(kept) { expect sites == usual }
  if with_kept.has(scene.old_sites) { expect scene.is_as_good_as_old(sites) }

  for other in with_kept.filter(layout => not scene.misses_more(layout)) {
    is_swap =
      [usual, scene.old_sites].any(from => other.all(site => site == kept or from.has(site)))
    if is_one_exchange(sites, other) or (is_swap and not usual.has(kept)) {
      expect not scene.misses_more(sites) and scene.cost(other) >= scene.cost(sites)
    }
  }
}

test "the kept plot gets its own line of relays, beside the line to a distant site" {
  radio = radio_on_line([300, 200, 100, -10, 20, -110, -210], 100)
  board = board_of([(0, 0), (9, 0), (9, 0), (5, 0), (5, 0), (9, 0), (9, 0)])
  goal = Goal(radio, board, 6, [], 5).keeping(6)
  expect good_layout_with(goal, [0, 1, 2, 3, 4, 5])?.sorted() == [0, 1, 2, 3, 5, 6]
}

// Plot 3 is kept. The shortest path from plot 0 goes by 1, 2, 4 and 6, but 2 also hears 3.
test "a line to a distant site may start from the kept plot's line" {
  radio = radio_on_line([500, 400, 300, 205, 200, 105, 100, 10, 20, 30], 100)
  expect starts(radio, [3, 5, 7], [7, 5, 3, 6, 8, 9]).has([0, 1, 2, 3, 5, 7])
}
