// Why no layout with the kept plot is lost when there's no line to it, or only beelines are tried.
part of bearings

// Only the kept plot needs just one sensor.
spec fn are_needs(needs: [Size], kept: Site, count: Size) -> Bool {
  needs.get(kept) == 1 and every plot, need in needs {
    1 <= need <= count + 1 and if need == 1 and count > 0 { plot == kept }
  }
}

// None of the plot's neighbors needs over one more than it does.
spec fn has_spread(needs: [Size], neighbors: [List<Site>], plot: Int) -> Bool {
  neighbors.get(plot) is some(others)
    and needs.get(plot) is some(need)
    and every other in others { (needs.get(other) else 0) <= need + 1 }
}

// `sites` are the start of a layout, and `earshot` and `waiting` are theirs.
pub spec fn Bearings.is_growing(self, earshot: Earshot, waiting: Waiting, sites: [Site]) -> Bool {
  earshot.radio == @radio
    and sites.size <= @count
    and @radio.is_chain(sites)
    and sites.all_distinct(site => site)
    and every plot: Site {
      earshot.plots.has(plot) == is_in_earshot(@radio, sites, plot)
        and if waiting.has(plot) { earshot.plots.has(plot) and not sites.has(plot) }
    }
}

// `layout` is valid, and has `sites` and the kept plot.
pub spec fn Bearings.goes_on_from(self, layout: [Site], sites: [Site]) -> Bool {
  @radio.is_valid(layout, @count) and layout.has(@kept) and has_all(layout, sites)
}

// Any such layout has a plot that has been passed over.
pub spec fn Bearings.is_blocked(self, earshot: Earshot, waiting: Waiting, sites: [Site]) -> Bool {
  every layout: List<Site> {
    if @goes_on_from(layout, sites) {
      any plot in layout {
        earshot.plots.has(plot) and not sites.has(plot) and not waiting.has(plot)
      }
    }
  }
}

proof fn each_site_gains_a_hop(bearings: Bearings, sites: [Site], size: Int) {
  require bearings.radio.is_chain(sites), 0 <= size <= sites.size
  claim every plot: Site {
    if is_in_earshot(bearings.radio, sites[..size], plot) {
      bearings.needs[plot] + bearings.spare + size >= bearings.count
    }
  }

  decreases size

  if size > 0 { each_site_gains_a_hop(bearings, sites, size - 1) }
}

// The need rises by at most one on a hop from a plot that's out of earshot.
spec fn rises_slowly(radio: Radio, sites: [Site], needs: [Int]) -> Bool {
  needs.size == radio.places.size and every a: Site, b: Site {
    if radio.is_hop(b, a) and not is_in_earshot(radio, sites, b) { needs[a] <= needs[b] + 1 }
  }
}

// So on its way into earshot, a path passes a plot with each need.
proof fn path_has_each_need(
  radio: Radio,
  layout: [Site],
  sites: [Site],
  needs: [Int],
  need: Int,
  plot: Site,
  hops: Int,
) {
  require rises_slowly(radio, sites, needs)
  require every each in layout {
    each < needs.size
      and if not sites.has(each) and is_in_earshot(radio, sites, each) { needs[each] >= need }
  }

  claim if radio.reaches_in(layout, plot, hops) and not sites.has(plot) and needs[plot] <= need {
    any each in layout { not sites.has(each) and needs[each] == need }
  }

  decreases max(hops, 0)

  if hops > 0 {
    prove every relay in layout {
      if radio.reaches_in(layout, relay, hops - 1)
          and not sites.has(relay)
          and needs[relay] <= need {
        any each in layout { not sites.has(each) and needs[each] == need }
      }
    } by {
      path_has_each_need(radio, layout, sites, needs, need, relay, hops - 1)
    }
  }
}

// A layout that gets to the kept plot does so by one in earshot that needs no more than is left.
proof fn has_way_on(bearings: Bearings, layout: [Site], sites: [Site], needs: [Int]) {
  spec radio = bearings.radio
  spec room = layout.size - sites.size

  require bearings.goes_on_from(layout, sites), not sites.has(bearings.kept)
  require sites.all_distinct(site => site)
  require rises_slowly(radio, sites, needs), needs.get(bearings.kept) == 1

  claim any plot in layout {
    not sites.has(plot) and is_in_earshot(radio, sites, plot) and needs[plot] <= room
  }

  sites_are_plots(radio, layout)
  if every plot in layout {
    sites.has(plot) or not is_in_earshot(radio, sites, plot) or needs[plot] > room
  } {
    spec rest = layout.filter(plot => not sites.has(plot))
    spec rest_needs = rest.map(plot => needs.get(plot) else 0)
    pigeonhole(sites + rest, site => site, layout)
    prove every need in 1..room + 2 { rest_needs.has(need) } by {
      prove every hops: Int {
        if radio.reaches_in(layout, bearings.kept, hops) {
          any each in layout { not sites.has(each) and needs[each] == need }
        }
      } by {
        path_has_each_need(radio, layout, sites, needs, need, bearings.kept, hops)
      }
    }

    pigeonhole(range_list(1, room + 2), need => need, rest_needs)
  }
}

proof fn no_way_on(
  bearings: Bearings,
  earshot: Earshot,
  waiting: Waiting,
  sites: [Site],
  needs: [Int],
) {
  require bearings.is_growing(earshot, waiting, sites), not sites.has(bearings.kept)
  require rises_slowly(bearings.radio, sites, needs), needs.get(bearings.kept) == 1
  require every plot, need in needs {
    if waiting.has(plot) { need > bearings.count - sites.size }
  }

  claim bearings.is_blocked(earshot, waiting, sites)

  prove every layout: List<Site> {
    if bearings.goes_on_from(layout, sites) {
      any plot in layout {
        earshot.plots.has(plot) and not sites.has(plot) and not waiting.has(plot)
      }
    }
  } by {
    has_way_on(bearings, layout, sites, needs)
  }
}

// The last site needs every sensor that's left, and no plot that was in earshot before is nearer.
pub spec fn Bearings.is_tight(self, sites: [Site]) -> Bool {
  opaque

  need = @count + 1 - sites.size
  0 < sites.size <= @count
    and @radio.is_chain(sites)
    and sites.all_distinct(site => site)
    and @needs.get(sites[sites.size - 1]) is some(last)
    and last == need
    and every plot: Site {
      if is_in_earshot(@radio, sites[..sites.size - 1], plot) { (@needs.get(plot) else 0) >= need }
    }
}

spec fn Bearings.options(self, sites: [Site], at: Int) -> [Site] {
  relay = sites.get(at - 1) else return []
  @nearer.get(relay) else []
}

// Each site after the first `fixed` is one hop nearer than the one before.
spec fn Bearings.descends(self, sites: [Site], fixed: Int) -> Bool {
  0 < fixed <= sites.size and every at in fixed..sites.size { @options(sites, at).has(sites[at]) }
}

pub spec fn Bearings.has_beeline(self, sites: [Site], fixed: Int) -> Bool {
  sites.size == @count and @descends(sites, fixed) and @is_tight(sites[..fixed])
}

// `layout` has the sites before `at`, and then a later option.
spec fn Bearings.turns_off(self, layout: [Site], sites: [Site], at: Int) -> Bool {
  0 <= at < sites.size
    and (every i in 0..at { layout.has(sites[i]) })
    and any plot in @options(sites, at) { plot > sites[at] and layout.has(plot) }
}

pub spec fn Bearings.is_later(self, layout: [Site], sites: [Site], fixed: Int) -> Bool {
  any at in fixed..sites.size { @turns_off(layout, sites, at) }
}

// `layout` has the beeline in `sites`, or one that comes after it.
pub spec fn Bearings.is_this_or_later(self, layout: [Site], sites: [Site], fixed: Int) -> Bool {
  has_all(layout, sites) or @is_later(layout, sites, fixed)
}

// No site from `from` on has a later option.
spec fn Bearings.are_last(self, sites: [Site], from: Int) -> Bool {
  every at in max(from, 0)..sites.size {
    every plot in @options(sites, at) { plot <= sites[at] }
  }
}

proof fn tight_needs(bearings: Bearings, sites: [Site]) {
  require bearings.is_tight(sites)
  claim every site in sites {
    site < bearings.needs.size and bearings.needs[site] > bearings.count - sites.size
  }
}

proof fn nearer_is_tight(bearings: Bearings, sites: [Site], next: Site) {
  require bearings.is_tight(sites), bearings.options(sites, sites.size).has(next)
  claim bearings.is_tight(sites + [next])
}

proof fn stays_tight(bearings: Bearings, sites: [Site], fixed: Int, size: Int) {
  require bearings.descends(sites, fixed),
    bearings.is_tight(sites[..fixed]),
    fixed <= size <= sites.size
  claim bearings.is_tight(sites[..size])
  decreases size

  if size > fixed {
    stays_tight(bearings, sites, fixed, size - 1)
    nearer_is_tight(bearings, sites[..size - 1], sites[size - 1])
  }
}

proof fn has_an_option(bearings: Bearings, layout: [Site], sites: [Site]) {
  require bearings.is_tight(sites),
    sites.size < bearings.count,
    bearings.goes_on_from(layout, sites)
  claim any plot in bearings.options(sites, sites.size) { layout.has(plot) }

  has_way_on(bearings, layout, sites, bearings.needs)
}

proof fn first_option_skips_none(bearings: Bearings, sites: [Site], fixed: Int, first: Site) {
  require bearings.is_tight(sites), 0 < fixed <= sites.size < bearings.count
  require bearings.options(sites, sites.size).get(0) == first
  claim bearings.is_tight(sites + [first])
  claim every layout: List<Site> {
    if bearings.goes_on_from(layout, []) and bearings.is_this_or_later(layout, sites, fixed) {
      bearings.is_this_or_later(layout, sites + [first], fixed)
    }
  }

  prove every layout: List<Site> {
    if bearings.goes_on_from(layout, sites) {
      layout.has(first) or bearings.turns_off(layout, sites + [first], sites.size)
    }
  } by {
    has_an_option(bearings, layout, sites)
  }
}

// `after` takes the next option at `at`, which is the last place where `before` has one.
proof fn next_option_skips_none(
  bearings: Bearings,
  before: [Site],
  after: [Site],
  fixed: Int,
  at: Int,
  layout: [Site],
) {
  require 0 < fixed <= at < before.size, after.size == before.size, after[..at] == before[..at]
  require bearings.are_last(before, at + 1)
  require bearings.options(before, at).has(after[at]), after[at] > before[at]
  require every plot in bearings.options(before, at) { plot <= before[at] or plot >= after[at] }
  require if has_all(layout, after[..at + 1]) { bearings.is_this_or_later(layout, after, at + 1) }
  claim bearings.is_later(layout, before, fixed) == bearings.is_this_or_later(layout, after, fixed)

  prove every i in fixed..at {
    bearings.turns_off(layout, before, i) == bearings.turns_off(layout, after, i)
  }

  // A layout with a later option at `at` has either the next one, or one that's later still.
  prove bearings.turns_off(layout, before, at)
    == (has_all(layout, after[..at + 1]) or bearings.turns_off(layout, after, at))
}

// A beeline makes a valid layout with the kept plot. Its plots were out of earshot, and it has no
// second plot at the same distance.
pub proof fn beeline_is_sound(bearings: Bearings, sites: [Site], fixed: Int) {
  require bearings.has_beeline(sites, fixed)
  claim bearings.radio.is_chain(sites)
    and sites.all_distinct(site => site)
    and sites.has(bearings.kept)
  claim every at in fixed..sites.size {
    not is_in_earshot(bearings.radio, sites[..fixed - 1], sites[at])
  }

  claim every layout: List<Site> {
    if has_all(sites, layout) { not bearings.is_later(layout, sites, fixed) }
  }

  stays_tight(bearings, sites, fixed, sites.size)
  tight_needs(bearings, sites[..fixed])
  prove every at in fixed - 1..sites.size {
    sites[at] < bearings.needs.size and bearings.needs[sites[at]] == bearings.count - at
  }
}
