// How a growing layout can still get to the plot that it has to include.
//
// Here K is kept, and each stroke is a radio hop. src/bearings.tests has the same vineyard.
//
//                 B
//               / | \
//     house - A - C - K       plot  K  B  C  H  A  G  D  F  E
//             |       |       need  1  2  2  2  3  3  4  4  5
//             D       H
//             |       |
//             E - F - G
//
// A plot's *need* is the fewest sensors that join it to K, counting both. It's measured once, and
// takes no notice of what has been chosen or passed over.
//
// A *line* is a way to K that's still open, from a plot that's waiting. If A has been chosen, and B
// and C passed over, the line is D E F G H K. That takes six sensors, though D's need is four.
//
// A *beeline* is a way to K on which the need falls by one at each hop. A's are B K and C K. With
// three sensors, A needs them all, so each layout is A and one of its beelines.
import ./earshot { Earshot, is_in_earshot }
import ./radio { Radio, sites_are_plots }
import ./sweep { Sweep, is_line }
import ./vineyard { Site, has_all }
import ./waiting { Waiting }

part proofs/bearings

// For layouts of `count` sites. `needs` has each plot's need, or is just over `count` if it's more.
// `rings` has the plots with each need, and `nearer` each plot's neighbors that need one fewer, in
// order. A layout has `spare` sensors besides its shortest way from the house.
pub type Bearings {
  pub readonly radio: ProofOnly<Radio>,
  pub readonly kept: Site,
  pub readonly count: Size,
  needs: List<Size>,
  rings: List<List<Site>>,
  nearer: List<List<Site>>,
  spare: Int,
}
  claim @needs.size == @nearer.size == @radio.places.size and @rings.size == @count + 1
  claim are_needs(@needs, @kept, @count)
  claim every a: Site, b: Site {
    if @radio.is_hop(b, a) { @needs[a] <= @needs[b] + 1 }
  }
  claim every need, ring in @rings {
    every plot: Site {
      ring.has(plot) == (plot < @needs.size and @needs[plot] == need)
    }
  }
  claim every plot, others in @nearer {
    (every j in 0..others.size, i in 0..j { others[i] < others[j] }) and every other: Site {
      others.has(other) == (@radio.is_hop(other, plot) and @needs[other] + 1 == @needs[plot])
    }
  }
  claim every plot: Site {
    if @radio.is_hop_to_house(plot) { @needs[plot] + @spare >= @count }
  }

pub fn Bearings.new(kept: Site, count: Size, earshot: Earshot) -> Bearings {
  proved require every plot: Site {
    earshot.plots.has(plot) == earshot.radio.is_hop_to_house(plot)
  }

  claim result.radio == earshot.radio and result.kept == kept and result.count == count

  needs = measure_needs(kept, count, earshot.neighbors)
  plots = List.filled_by(needs.size, plot => Site(plot))
  prove every plot: Site { plots.has(plot) == (plot < needs.size) }
  prove every a: Site, b: Site { earshot.radio.is_hop(a, b) == earshot.radio.is_hop(b, a) } by {
    radio.hops_go_both_ways(earshot.radio, a, b)
  }

  Bearings {
    radio: earshot.radio,
    kept,
    count,
    needs,
    rings: List.filled_by(count + 1, need => plots.filter(plot => needs[plot] == need)),
    nearer: plots.map(
      plot => plots.filter(
        other => needs[other] + 1 == needs[plot] and earshot.neighbors[plot].has(other)
      )
    ),
    spare: count - (earshot.plots.map(plot => needs[plot]).min() else count + 1),
  }
}

fn measure_needs(kept: Site, count: Size, neighbors: [List<Site>]) -> List<Size> {
  claim result.size == neighbors.size and are_needs(result, kept, count)
  claim every plot, others in neighbors {
    every other in others {
      if other < result.size { result[other] <= result[plot] + 1 }
    }
  }

  var needs = List.filled(neighbors.size, Size(count + 1))
  needs[kept] = 1
  for need in 1..count {
    invariant every each in 0..needs.size {
      needs[each] >= need or has_spread(needs, neighbors, each)
    }

    for plot, others in neighbors {
      if needs[plot] != need { continue }
      spec before = needs
      for at, other in others {
        invariant needs.size == before.size and every each in 0..needs.size {
          needs[each]
            == if others[..at].has(each) { min(before[each], need + 1) } else { before[each] }
        }

        needs[other] = min(needs[other], need + 1)
      }
    }
  }

  needs
}

// Each sensor gets at most one hop nearer, so no plot in earshot of `sites` needs fewer than this.
fn Bearings.least_need(self, sites: [Site]) -> Size {
  claim every plot: Site {
    if @radio.is_chain(sites) and is_in_earshot(@radio, sites, plot) { @needs[plot] >= result }
  }

  proof if @radio.is_chain(sites) { each_site_gains_a_hop(self, sites, sites.size) }
  max(@count - sites.size - @spare, 0)
}

// Returns a shortest line of plots from one that's waiting to the kept one, if there's room for it
// after `sites`.
pub fn Bearings.line(self, earshot: Earshot, waiting: Waiting, sites: [Site]) -> List<Site>? {
  proved require @is_growing(earshot, waiting, sites) and not sites.has(@kept)
  claim if result is some(line) {
    is_line(earshot, waiting, line) and line.has(@kept) and sites.size + line.size <= @count
  }

  claim if result is none { @is_blocked(earshot, waiting, sites) }
  claim terminates

  room: Size = @count - sites.size
  starts = @waiting_within(waiting, @least_need(sites), room)
  if starts.is_empty() {
    proof no_way_on(self, earshot, waiting, sites, @needs)
    return none
  }

  var sweep = Sweep(earshot, waiting, @needs, room, starts)
  line = sweep.find_line(starts, @kept)
  proof if line is none { no_way_on(self, earshot, waiting, sites, sweep.open_needs()) }
  line
}

// Returns the plots that are waiting, and need from `least` to `most` sensors.
fn Bearings.waiting_within(self, waiting: Waiting, least: Size, most: Size) -> List<Site> {
  proved require most <= @count
  claim every plot: Site {
    result.has(plot) == (waiting.has(plot) and plot < @needs.size and least <= @needs[plot] <= most)
  }

  var plots = List<Site>()
  for need in least..most + 1 { plots.append(@rings[need].filter(plot => waiting.has(plot))) }

  plots
}

// Returns a plot that's waiting, if it needs every sensor after `sites`, and no plot in earshot
// needs fewer. Only its beelines can go on from it.
pub fn Bearings.beeline_start(self, earshot: Earshot, waiting: Waiting, sites: [Site]) -> Site? {
  proved require @is_growing(earshot, waiting, sites)
  claim if result is some(start) { waiting.has(start) and @is_tight(sites + [start]) }

  room: Size = @count - sites.size
  least = @least_need(sites)
  for need in least..room {
    invariant every plot in earshot.plots { @needs[plot] >= need }

    if @rings[need].any(plot => earshot.is_heard[plot]) { return none }
  }

  @rings[room].first_where(plot => waiting.has(plot))
}

// Adds the first beeline from the last of `sites`.
pub fn Bearings.add_beeline(self, edit sites: List<Site>) {
  proved require @is_tight(sites)
  claim (old sites).is_prefix_of(sites) and @has_beeline(sites, old sites.size)
  claim every layout: List<Site> {
    if @goes_on_from(layout, old sites) { @is_this_or_later(layout, sites, old sites.size) }
  }

  spec fixed = sites.size
  var last = sites[sites.size - 1]
  for size in sites.size..@count {
    invariant sites.size == size and sites[size - 1] == last and (old sites).is_prefix_of(sites)

    last = @nearer[last][0]
    proof first_option_skips_none(self, sites, fixed, last)
    sites.push(last)
  }
}

// Changes the beeline after the first `fixed` sites to the next one, or returns false if there's
// none.
pub fn Bearings.next_beeline(self, edit sites: List<Site>, fixed: Size) -> Bool {
  proved require @has_beeline(sites, fixed)
  claim @has_beeline(sites, fixed) and sites[..fixed] == (old sites)[..fixed]
  claim every layout: List<Site> {
    if @goes_on_from(layout, sites[..fixed]) {
      @is_later(layout, old sites, fixed) == (result and @is_this_or_later(layout, sites, fixed))
    }
  }

  for at in reverse fixed..sites.size {
    other = @nearer[sites[at - 1]].first_where(plot => plot > sites[at]) else continue
    proof stays_tight(self, sites, fixed, at)
    proof nearer_is_tight(self, sites[..at], other)
    sites.truncate(at)
    sites.push(other)
    @add_beeline(edit sites)
    prove every layout: List<Site> {
      if @goes_on_from(layout, sites[..fixed]) {
        @is_later(layout, old sites, fixed) == @is_this_or_later(layout, sites, fixed)
      }
    } by {
      next_option_skips_none(self, old sites, sites, fixed, at, layout)
    }

    return true
  }

  false
}
