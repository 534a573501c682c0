// How a growing layout can still get to the plot that it has to include.
import ./earshot { Earshot }
import ./vineyard { Site }
import ./waiting { Waiting }

// For layouts of `count` sites. `needs` says how many sensors it takes to get from each plot to the
// kept one, counting both, or is just over `count` if that's too few. `rings` has the plots that
// need each number, and `nearer` each plot's neighbors that need one fewer, in order. A layout has
// `spare` sensors besides its shortest way from the house.
pub type Bearings {
  pub readonly kept: Site,
  pub readonly count: Size,
  needs: List<Size>,
  rings: List<List<Site>>,
  nearer: List<List<Site>>,
  spare: Int,
}

pub fn Bearings.new(kept: Site, count: Size, earshot: Earshot) -> Bearings {
  needs = measure_needs(kept, count, earshot.neighbors)
  plots = List.filled_by(needs.size, plot => Site(plot))
  Bearings {
    kept,
    count,
    needs,
    rings: List.filled_by(count + 1, need => plots.filter(plot => needs[plot] == need)),
    nearer: plots.map(
      plot => plots.filter(
        other => needs[other] + 1 == needs[plot] and earshot.neighbors[plot].has(other)
      )
    ),
    spare: count - (earshot.plots.map(plot => needs[plot]).min() else count + 1),
  }
}

fn measure_needs(kept: Site, count: Size, neighbors: [List<Site>]) -> List<Size> {
  var needs = List.filled(neighbors.size, Size(count + 1))
  needs[kept] = 1
  for need in 1..count {
    for plot, others in neighbors {
      if needs[plot] != need { continue }
      for other in others { needs[other] = min(needs[other], need + 1) }
    }
  }

  needs
}

// Each sensor gets at most one hop nearer. So while `room` are left, no plot in earshot needs fewer
// than this.
fn Bearings.least_need(self, room: Size) -> Size { max(room - @spare, 0) }

// Returns a shortest line of at most `room` plots from one that's waiting to the kept one. The
// others are out of earshot so far, so none has been passed over.
pub fn Bearings.line(self, earshot: Earshot, waiting: Waiting, room: Size) -> List<Site>? {
  var reached = List<Site>()
  for need in @least_need(room)..room + 1 {
    for plot in @rings[need] {
      if waiting.has(plot) { reached.push(plot) }
    }
  }

  if reached.is_empty() { return none }

  // Once a plot has been reached, its need is raised so that it isn't reached again.
  var needs = copy @needs, relays = List<Site?>.filled(@needs.size, none), next = List<Site>()
  for plot in reached { needs[plot] = room + 1 }
  for left in reverse 0..room {
    if reached.has(@kept) { return traced(@kept, relays) }
    for relay in reached {
      for plot in earshot.neighbors[relay] {
        if needs[plot] <= left and not earshot.is_heard[plot] {
          (needs[plot], relays[plot]) = (left + 1, relay)
          next.push(plot)
        }
      }
    }

    swap(edit reached, edit next)
    next.clear()
  }

  none
}

fn traced(last: Site, relays: [Site?]) -> List<Site> {
  var line: List<Site> = [last]
  for _ in relays { line.push(relays[line[line.size - 1]] else break) }
  line.reverse()
  line
}

// Returns a plot that's waiting, if it would take all the `room` to get from there to the kept one,
// and no plot in earshot is nearer. Only beelines go on from it, on which every hop gets nearer.
pub fn Bearings.beeline_start(self, earshot: Earshot, waiting: Waiting, room: Size) -> Site? {
  for need in @least_need(room)..room {
    if @rings[need].any(plot => earshot.is_heard[plot]) { return none }
  }

  @rings[room].first_where(plot => waiting.has(plot))
}

// Adds the first beeline from the last of `sites`.
pub fn Bearings.add_beeline(self, edit sites: List<Site>) {
  var last = sites[sites.size - 1]
  for _ in sites.size..@count {
    last = @nearer[last][0]
    sites.push(last)
  }
}

// Changes the beeline after the first `fixed` sites to the next one, or returns false if there's
// none.
pub fn Bearings.next_beeline(self, edit sites: List<Site>, fixed: Size) -> Bool {
  for at in reverse fixed..sites.size {
    other = @nearer[sites[at - 1]].first_where(plot => plot > sites[at]) else continue
    sites.truncate(at)
    sites.push(other)
    @add_beeline(edit sites)
    return true
  }

  false
}
