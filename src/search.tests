import ./samples { GridPoint, plain_has_paths, radio_on_line }
import ./scoring { Pairing, Score }
import ./vineyard { Metres }

// A board for a single plot, which prefers the sites in this order. Each has its missed frosts and
// its false alarms.
fn board_of(results: [(Int, Int)]) -> Scoreboard {
  pairings = List.filled_by(results.size, rank => Pairing {
    rank,
    score: Score { missed: results[rank].0, false_alarms: results[rank].1 },
  })

  Scoreboard { pairings: [pairings] }
}

test "the cost of a miss decides between misses and false alarms" {
  radio = radio_on_line([10, 20, 30], 100)
  board = board_of([(9, 9), (1, 0), (0, 3)])
  expect good_layout(radio, board, 1, [0], 2) == [1]
  expect good_layout(radio, board, 1, [0], 4) == [2]
}

test "no number of false alarms is worth one more miss than a valid old layout has" {
  board = board_of([(1, 1000), (2, 0)])
  expect good_layout(radio_on_line([10, 20], 100), board, 1, [0], 1) == [0]
}

test "an old layout that's out of range sets no limit" {
  board = board_of([(0, 0), (1, 1000), (2, 0)])
  expect good_layout(radio_on_line([500, 10, 20], 100), board, 1, [0], 1) == [2]
}

test "a tie goes to the layout that predicts more closely" {
  var board = board_of([(0, 0), (0, 0)])
  board.pairings[0][0].score.error = 0.01
  expect good_layout(radio_on_line([10, 20], 100), board, 1, [0], 5) == [1]
}

test "a line of relays is built to a distant site, if there are sensors enough" {
  radio = radio_on_line([300, 200, 100, -10, -20, -30], 100)
  board = board_of([(0, 0), (9, 0), (9, 0), (5, 0), (5, 0), (5, 0)])
  expect good_layout(radio, board, 3, [3, 4, 5], 5) == [0, 1, 2]
  expect good_layout(radio, board, 2, [3, 4], 5) == [3, 4]
}

type Small = Int where 0 <= it <= 3
type Count = Int where 1 <= it <= 4
data Cell { rank: u8, missed: Small, false_alarms: Small }

// Five plots, with their places, and how each fares with each site's sensor.
data World { points: [GridPoint; 5], cells: [[Cell; 5]; 5] }

// Adding the site keeps the ranks different, as the old module's are.
fn World.rank(self, plot: Int, site: Int) -> Size { Size(@cells[plot][site].rank) * 5 + site }

fn World.board(self) -> Scoreboard {
  pairings = List.filled_by(5, plot => List.filled_by(5, site => {
    cell = @cells[plot][site]
    score = Score { missed: cell.missed, false_alarms: cell.false_alarms }
    Pairing { rank: @rank(plot, site), score }
  }))

  Scoreboard { pairings }
}

// Returns the missed frosts, and the cost with a miss as bad as two false alarms.
fn World.plain_result(self, sites: [Site]) -> (Int, Int) {
  var missed = 0, false_alarms = 0
  for plot in 0..5 {
    cell = @cells[plot][sites.sorted_by(site => @rank(plot, site))[0]]
    missed += cell.missed
    false_alarms += cell.false_alarms
  }

  (missed, 2 * missed + false_alarms)
}

fn every_layout(count: Count) -> List<List<Site>> {
  plots: List<Site> = [0, 1, 2, 3, 4]
  List
    .filled_by(32, bits => plots.filter(site => (bits >> site) % 2 == 1))
    .filter(sites => sites.size == count)
}

test "in a small world, the layout is valid and no single exchange improves it" (
  world: World,
  count: Count,
  old_choice: u8,
) {
  range = each(2, 3, 9)
  radio = Radio { places: world.points.map(point => point.place()), range: Metres(range) }
  layouts = every_layout(count)
  valid = layouts.filter(sites => not plain_has_paths(world.points, range, sites).has(false))
  old_sites = layouts[Int(old_choice) % layouts.size]

  result = good_layout(radio, world.board(), count, old_sites, 2)
  expect (result is none) == valid.is_empty()
  sites = result else return
  expect valid.has(sites.sorted())

  (missed, cost) = world.plain_result(sites)
  (old_missed, old_cost) = world.plain_result(old_sites)
  is_old_valid = valid.has(old_sites)
  if is_old_valid { expect missed <= old_missed and cost <= old_cost }

  for other in valid.filter(layout => layout.count(site => not sites.has(site)) == 1) {
    (other_missed, other_cost) = world.plain_result(other)
    expect other_cost >= cost or (is_old_valid and other_missed > old_missed)
  }
}

test "the cheapest layout is no dearer than any other that's allowed" (
  world: World,
  count: Count,
  old_choice: u8,
  start_choice: u8,
) {
  range = each(2, 3, 9)
  radio = Radio { places: world.points.map(point => point.place()), range: Metres(range) }
  layouts = every_layout(count)
  valid = layouts.filter(sites => not plain_has_paths(world.points, range, sites).has(false))
  if valid.is_empty() { return }
  old_sites = layouts[Int(old_choice) % layouts.size]
  start = valid[Int(start_choice) % valid.size]

  old_missed = world.plain_result(old_sites).0
  allowed =
    valid.filter(sites => not valid.has(old_sites) or world.plain_result(sites).0 <= old_missed)
  least = allowed.map(sites => world.plain_result(sites).1).min()
  sites = cheapest_layout(radio, world.board(), start, old_sites, 2)
  expect allowed.has(sites.sorted()) and world.plain_result(sites).1 == least
  if allowed.has(start) and world.plain_result(start).1 == least { expect sites == start }
}

test "of the cheapest layouts, the one that predicts most closely wins" {
  var board = board_of([(0, 1), (0, 1), (0, 1), (0, 2)])
  (board.pairings[0][0].score.error, board.pairings[0][1].score.error) = (0.02, 0.01)
  board.pairings[0][2].score.error = 0.02
  start: Site = each(0, 1, 2, 3)
  expect cheapest_layout(radio_on_line([10, 20, 30, 40], 100), board, [start], [3], 5) == [1]
}

test "with a kept plot, the cheapest layout is the best of those that have it" (
  world: World,
  count: Count,
  old_choice: u8,
  start_choice: u8,
) {
  (range, kept) = (each(2, 3, 9), Site(each(0..5)))
  radio = Radio { places: world.points.map(point => point.place()), range: Metres(range) }
  layouts = every_layout(count)
  valid = layouts.filter(sites => not plain_has_paths(world.points, range, sites).has(false))
  with_kept = valid.filter(sites => sites.has(kept))
  if with_kept.is_empty() { return }
  old_sites = layouts[Int(old_choice) % layouts.size]
  start = with_kept[Int(start_choice) % with_kept.size]

  old_missed = world.plain_result(old_sites).0
  allowed =
    with_kept.filter(sites => not valid.has(old_sites) or world.plain_result(sites).0 <= old_missed)
  sites =
    cheapest_layout(radio, world.board(), start, old_sites, 2, kept, each(false, true)).sorted()
  expect with_kept.has(sites)
  least = allowed.map(other => world.plain_result(other).1).min() else return
  expect allowed.has(sites) and world.plain_result(sites).1 == least
}

test "with a kept plot, the layout has it, and neither an exchange nor a swap by hand is better" (
  world: World,
  count: Count,
  old_choice: u8,
) {
  (range, kept) = (each(2, 3, 9), Site(each(0..5)))
  radio = Radio { places: world.points.map(point => point.place()), range: Metres(range) }
  layouts = every_layout(count)
  valid = layouts.filter(sites => not plain_has_paths(world.points, range, sites).has(false))
  with_kept = valid.filter(sites => sites.has(kept))
  old_sites = layouts[Int(old_choice) % layouts.size]
  usual = good_layout(radio, world.board(), count, old_sites, 2) else return

  result = good_layout_with(kept, radio, world.board(), usual, old_sites, 2)
  expect (result is none) == with_kept.is_empty()
  sites = result else return
  expect with_kept.has(sites.sorted())
  if usual.has(kept) { expect sites == usual }

  (missed, cost) = world.plain_result(sites)
  (old_missed, old_cost) = world.plain_result(old_sites)
  if with_kept.has(old_sites) { expect missed <= old_missed and cost <= old_cost }

  is_allowed = not valid.has(old_sites) or missed <= old_missed
  for other in with_kept {
    is_exchange = other.count(site => not sites.has(site)) == 1
    is_swap = [usual, old_sites].any(from => other.all(site => site == kept or from.has(site)))
    if not is_exchange and (usual.has(kept) or not is_swap) { continue }
    (other_missed, other_cost) = world.plain_result(other)
    if not valid.has(old_sites) or other_missed <= old_missed {
      expect is_allowed and other_cost >= cost
    }
  }
}

test "the kept plot gets its own line of relays, beside the line to a distant site" {
  radio = radio_on_line([300, 200, 100, -10, 20, -110, -210], 100)
  board = board_of([(0, 0), (9, 0), (9, 0), (5, 0), (5, 0), (9, 0), (9, 0)])
  expect good_layout_with(6, radio, board, [0, 1, 2, 3, 4, 5], [], 5)?.sorted()
    == [0, 1, 2, 3, 5, 6]
}

// Plot 3 is kept. The shortest path from plot 0 goes by 1, 2, 4 and 6, but 2 also hears 3.
test "a line to a distant site may start from the kept plot's line" {
  radio = radio_on_line([500, 400, 300, 205, 200, 105, 100, 10, 20, 30], 100)
  expect starts(radio, [3, 5, 7], [7, 5, 3, 6, 8, 9]).has([0, 1, 2, 3, 5, 7])
}
