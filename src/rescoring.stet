// Scores millions of layouts in a row, each of which starts with many of the last one's sites.
import ./scoring { Pairing, Score, Scoreboard, score_under }
import ./vineyard { Site }

// Sixteen of these are compared at once. A board with too many plots for it would fill 170 GB.
type Rank = u16

// `best_ranks` has a row for each length of `sites[..length]`, with each plot's best rank there.
pub type Rescorer {
  pub readonly board: ProofOnly<Scoreboard>,
  ranks_by_site: List<List<Rank>>,
  scores_by_rank: List<List<Score>>,
  sites: List<Site> = [],
  best_ranks: List<List<Rank>>,
}
  claim @board.has_no_ties() and @scores_by_rank.size == @board.pairings.size
  claim every site, ranks in @ranks_by_site {
    ranks.size == @board.pairings.size
      and every plot, rank in ranks { @board.pairings[plot].get(site)?.rank == Size(rank) }
  }
  claim every plot, pairings in @board.pairings {
    every pairing in pairings { @scores_by_rank[plot].get(pairing.rank) == pairing.score }
  }
  claim @sites.size < @best_ranks.size
    and every row in @best_ranks { row.size == @board.pairings.size }
  claim every length in 0..=@sites.size {
    are_best(@best_ranks[length], @ranks_by_site, @sites[..length])
  }

spec fn are_best(best: [Rank], ranks_by_site: [List<Rank>], sites: [Site]) -> Bool {
  (every site in sites {
    site < ranks_by_site.size and ranks_by_site[site].size == best.size
  })
    and every plot, rank in best {
      (every site in sites { rank <= ranks_by_site[site][plot] })
        and if sites.is_empty() {
          rank == Rank.max_value()
        } else {
          any site in sites { rank == ranks_by_site[site][plot] }
        }
    }
}

// For layouts of `count` sites, from the first `site_count`.
pub fn Rescorer.new(board: Scoreboard, site_count: Size, count: Size) -> Rescorer {
  proved require board.has_no_ties()
  claim result.board == board

  Rescorer {
    board: proof_only(board),
    ranks_by_site: List.filled_by(
      site_count,
      site => board.pairings.map(pairings => Rank(pairings[site].rank)),
    ),
    scores_by_rank: board.pairings.map(pairings => by_rank(pairings)),
    best_ranks: List.filled(count + 1, List.filled(board.pairings.size, Rank.max_value())),
  }
}

fn by_rank(pairings: [Pairing]) -> List<Score> {
  claim if pairings.all_distinct(pairing => pairing.rank) {
    every pairing in pairings { result.get(pairing.rank) == pairing.score }
  }

  var scores = List<Score>()
  for pairing in pairings {
    scores.grow_to(pairing.rank + 1, Score {})
    scores[pairing.rank] = pairing.score
  }

  scores
}

pub simd fn Rescorer.score(edit self, sites: [Site]) -> Score {
  proved require sites.size > 0
  claim @board == old @board and result.counts() == @board.counts(sites)

  var shared: Size = 0
  while shared < min(@sites.size, sites.size) and @sites[shared] == sites[shared] { shared += 1 }
  @sites.truncate(shared)
  for length in shared..sites.size {
    invariant @sites == sites[..length] and @board == old @board

    @push(sites[length])
  }

  // No two sites tie, so a plot's best rank is enough to find its score.
  best = @best_ranks[sites.size]
  prove every plot, rank in best {
    @scores_by_rank[plot].get(Int(rank)) == score_under(@board.pairings[plot], sites)
  }

  var total = Score {}
  for plot, rank in best {
    invariant total.counts() == Scoreboard { pairings: @board.pairings[..plot] }.counts(sites)

    total.add(@scores_by_rank[plot][Int(rank)])
  }

  total
}

inline fn Rescorer.push(edit self, site: Site) {
  claim @board == old @board and @sites == old @sites + [site]

  length = @sites.size
  keep_lower(@best_ranks[length], @ranks_by_site[site], edit @best_ranks[length + 1])
  @sites.push(site)
}

inline fn keep_lower(a: [Rank], b: [Rank], edit lower: [Rank]) {
  require a.size == lower.size, b.size == lower.size
  claim every at, rank in lower { rank == min(a[at], b[at]) }

  for at in 0..lower.size { lower[at] = min(a[at], b[at]) }
}
