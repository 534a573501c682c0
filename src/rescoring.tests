import ./vineyard { Degrees }

type SmallSite = Site where it < 5
type SmallLayout = List<SmallSite> where 1 <= it.size <= 4

data Cell { rank: u8, frosts: u8, missed: u8, false_alarms: u8, error: u8 }

// Adding the site keeps the ranks different, as the old module's are.
fn Cell.pairing(self, site: Int) -> Pairing {
  score = Score {
    frosts: @frosts,
    missed: @missed,
    false_alarms: @false_alarms,
    error: Degrees.units(@error),
  }

  Pairing { rank: Size(@rank) * 5 + site, score }
}

// Twenty plots fill a vector, and leave some over.
test "each layout gets the board's own score, whichever came before it" (
  cells: [[Cell; 5]; 20],
  layouts: List<SmallLayout>,
) {
  board = Scoreboard {
    pairings: cells.map(row => List.filled_by(5, site => row[site].pairing(site))),
  }

  var rescorer = Rescorer.new(board, 5, 4)
  for layout in layouts {
    sites = layout.map(site => Site(site))
    expect rescorer.score(sites) == board.score(sites)
  }
}
