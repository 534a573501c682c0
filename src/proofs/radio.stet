// Why `connected` finds exactly the sites that have a path to the house, with the nearest first.
part of radio

// Each site hears the house, or a site that's earlier in the list.
pub spec fn Radio.is_chain(self, found: [Site]) -> Bool {
  every i in 0..found.size {
    @is_hop_to_house(found[i]) or any j in 0..i { @is_hop(found[i], found[j]) }
  }
}

// `found` has each of `sites` that hears the house, or one of the first `done` that were found.
spec fn Radio.has_neighbors(self, sites: [Site], found: [Site], done: Int) -> Bool {
  (every site in sites {
    if @is_hop_to_house(site) { found.has(site) }
  })
    and every i in 0..min(done, found.size) {
      every site in sites {
        if @is_hop(site, found[i]) { found.has(site) }
      }
    }
}

proof fn chain_reaches(radio: Radio, sites: [Site], chain: [Site], at: Int, hops: Int) {
  require radio.is_chain(chain), every site in chain { sites.has(site) }
  require 0 <= at < chain.size, at < hops
  claim radio.reaches_in(sites, chain[at], hops)
  decreases at

  prove every j in 0..at { radio.reaches_in(sites, chain[j], hops - 1) } by {
    chain_reaches(radio, sites, chain, j, hops - 1)
  }
}

pub proof fn chain_has_paths(radio: Radio, sites: [Site], chain: [Site]) {
  require radio.is_chain(chain), every site in chain { sites.has(site) }
  require chain.size <= 1 << 56
  claim every site in chain { radio.has_path(sites, site) }

  prove every at in 0..chain.size { radio.has_path(sites, chain[at]) } by {
    chain_reaches(radio, sites, chain, at, at + 1)
  }
}

pub proof fn chain_is_valid(radio: Radio, chain: [Site]) {
  require radio.is_chain(chain), chain.all_distinct(site => site), chain.size <= 1 << 56
  claim radio.is_valid(chain, chain.size)

  chain_has_paths(radio, chain, chain)
}

// A path through `layout` can't leave what was found among `sites`.
proof fn reached_is_found(
  radio: Radio,
  sites: [Site],
  found: [Site],
  layout: [Site],
  site: Site,
  hops: Int,
) {
  require radio.has_neighbors(sites, found, found.size)
  require every each in layout {
    if each < radio.places.size { sites.has(each) }
  }

  claim if radio.reaches_in(layout, site, hops) { found.has(site) }
  decreases max(hops, 0)

  if hops > 0 {
    prove every relay in layout {
      if radio.reaches_in(layout, relay, hops - 1) { found.has(relay) }
    } by {
      reached_is_found(radio, sites, found, layout, relay, hops - 1)
    }
  }
}

proof fn found_if_has_path(radio: Radio, sites: [Site], found: [Site], site: Site) {
  require radio.is_chain(found), radio.has_neighbors(sites, found, found.size)
  require found.size <= 1 << 56, every each in found { sites.has(each) }
  claim found.has(site) == radio.has_path(sites, site)

  chain_has_paths(radio, sites, found)
  prove every hops: Int {
    if radio.reaches_in(sites, site, hops) { found.has(site) }
  } by {
    reached_is_found(radio, sites, found, sites, site, hops)
  }
}

proof fn no_layout_is_larger(radio: Radio, sites: [Site], found: [Site], layout: [Site]) {
  require radio.has_neighbors(sites, found, found.size)
  require every each in layout {
    if each < radio.places.size { sites.has(each) }
  }

  claim if radio.is_valid(layout, layout.size) { layout.size <= found.size }

  if radio.is_valid(layout, layout.size) {
    prove every site in layout { found.has(site) } by {
      prove every hops: Int {
        if radio.reaches_in(layout, site, hops) { found.has(site) }
      } by {
        reached_is_found(radio, sites, found, layout, site, hops)
      }
    }

    pigeonhole(layout, site => site, found)
  }
}

proof fn valid_if_all_found(radio: Radio, sites: [Site], found: [Site]) {
  require found.all_distinct(site => site), every site in found { sites.has(site) }
  require radio.is_chain(found), radio.has_neighbors(sites, found, found.size)
  require found.size <= 1 << 56
  claim radio.is_valid(sites, sites.size) == (found.size == sites.size)

  pigeonhole(found, site => site, sites)
  chain_has_paths(radio, sites, found)
  no_layout_is_larger(radio, sites, found, sites)
}

pub proof fn no_more_sites_than_plots(radio: Radio, count: Int) {
  claim every sites: List<Site> {
    if radio.is_valid(sites, count) { count <= radio.places.size }
  }

  prove every sites: List<Site> {
    if radio.is_valid(sites, count) { count <= radio.places.size }
  } by {
    pigeonhole_in_range(sites, site => site, 0, radio.places.size)
  }
}

// If no layout is larger than a chain, the chain has every plot that hears one of its sites.
pub proof fn longest_chain_is_closed(radio: Radio, chain: [Site], relay: Site, site: Site) {
  require radio.is_chain(chain),
    chain.all_distinct(each => each),
    chain.has(relay),
    chain.size <= 1 << 48
  require every sites: List<Site> {
    if radio.is_valid(sites, sites.size) { sites.size <= chain.size }
  }

  claim if radio.is_hop(site, relay) { chain.has(site) }

  if radio.is_hop(site, relay) and not chain.has(site) {
    chain_is_valid(radio, chain + [site])
    pigeonhole_in_range(chain + [site], each => each, 0, radio.places.size)
  }
}

// A valid layout can't get away from `sites` without one of the plots that hear them or the house.
pub proof fn stays_within(radio: Radio, layout: [Site], sites: [Site]) {
  require radio.is_valid(layout, layout.size)
  require every site in layout {
    if radio.is_hop_to_house(site) or any relay in sites { radio.is_hop(site, relay) } {
      sites.has(site)
    }
  }

  claim every site in layout { sites.has(site) }

  prove every site in layout { sites.has(site) } by {
    prove every hops: Int {
      if radio.reaches_in(layout, site, hops) { sites.has(site) }
    } by {
      reached_is_found(radio, layout, sites, layout, site, hops)
    }
  }
}

pub proof fn sites_are_plots(radio: Radio, sites: [Site]) {
  claim if radio.is_valid(sites, sites.size) {
    every site in sites { site < radio.places.size }
  }
}

// No site needs fewer hops than one before it.
pub spec fn Radio.is_nearest_first(self, sites: [Site], found: [Site]) -> Bool {
  opaque

  every j in 0..found.size, i in 0..j, hops: Int {
    if @reaches_in(sites, found[j], hops) { @reaches_in(sites, found[i], hops) }
  }
}

// No site needs over one hop more than the one at `next`.
spec fn Radio.is_within_a_hop(self, sites: [Site], found: [Site], next: Int) -> Bool {
  opaque

  if 0 <= next < found.size {
    every i in 0..found.size, hops: Int {
      if @reaches_in(sites, found[next], hops - 1) { @reaches_in(sites, found[i], hops) }
    }
  } else {
    true
  }
}

proof fn first_hops_are_nearest(radio: Radio, sites: [Site], found: [Site]) {
  require every site in found { sites.has(site) and radio.is_hop_to_house(site) }
  claim radio.is_nearest_first(sites, found) and radio.is_within_a_hop(sites, found, 0)
}

proof fn next_is_within_a_hop(radio: Radio, sites: [Site], found: [Site], next: Size) {
  require radio.is_nearest_first(sites, found), radio.is_within_a_hop(sites, found, next)
  claim radio.is_within_a_hop(sites, found, next + 1)
}

// The site at `next` is as near as any whose neighbors are still to be looked for.
proof fn next_is_nearest(
  radio: Radio,
  sites: [Site],
  found: [Site],
  next: Size,
  site: Site,
  hops: Int,
) {
  require next < found.size, radio.has_neighbors(sites, found, next)
  require radio.is_nearest_first(sites, found), not found.has(site)
  claim if radio.reaches_in(sites, site, hops) { radio.reaches_in(sites, found[next], hops - 1) }
  decreases max(hops, 0)

  if hops > 0 {
    prove every relay in sites {
      if not found.has(relay) and radio.reaches_in(sites, relay, hops - 1) {
        radio.reaches_in(sites, found[next], hops - 1)
      }
    } by {
      next_is_nearest(radio, sites, found, next, relay, hops - 1)
      reaches_in_more(radio, sites, sites, found[next], hops - 2, hops - 1)
    }
  }
}

proof fn newest_is_farthest(radio: Radio, sites: [Site], found: [Site], next: Size, site: Site) {
  require next < found.size, radio.has_neighbors(sites, found, next), sites.has(found[next])
  require radio.is_nearest_first(sites, found), radio.is_within_a_hop(sites, found, next)
  require sites.has(site), not found.has(site), radio.is_hop(site, found[next])
  claim radio.is_nearest_first(sites, found + [site])
  claim radio.is_within_a_hop(sites, found + [site], next)

  prove every hops: Int {
    if radio.reaches_in(sites, site, hops) { radio.reaches_in(sites, found[next], hops - 1) }
  } by {
    next_is_nearest(radio, sites, found, next, site, hops)
  }
}

proof fn first_relay_is_nearest(
  radio: Radio,
  sites: [Site],
  found: [Site],
  site: Site,
  relay: Site,
) {
  require radio.is_nearest_first(sites, found), radio.has_neighbors(sites, found, found.size)
  require not radio.is_hop_to_house(site)
  require found.first_where(each => radio.is_hop(site, each)) == relay
  claim every hops: Int {
    if radio.reaches_in(sites, site, hops) { radio.reaches_in(sites, relay, hops - 1) }
  }

  prove every other in sites, hops: Int {
    if radio.reaches_in(sites, other, hops) { found.has(other) }
  } by {
    reached_is_found(radio, sites, found, sites, other, hops)
  }
}

// A path isn't lost by allowing more sites or more hops.
proof fn reaches_in_more(
  radio: Radio,
  layout: [Site],
  sites: [Site],
  site: Site,
  hops: Int,
  more_hops: Int,
) {
  require hops <= more_hops
  require every each in layout {
    if each < radio.places.size { sites.has(each) }
  }

  claim if radio.reaches_in(layout, site, hops) { radio.reaches_in(sites, site, more_hops) }
  decreases max(hops, 0)

  if hops > 0 {
    prove every relay in layout {
      if radio.reaches_in(layout, relay, hops - 1) { radio.reaches_in(sites, relay, more_hops - 1) }
    } by {
      reaches_in_more(radio, layout, sites, relay, hops - 1, more_hops - 1)
    }
  }
}

proof fn path_stays_with_all(radio: Radio, plots: [Site], site: Site) {
  require plots.size == radio.places.size, every at, plot in plots { plot == at }
  claim if radio.can_join(site) { radio.has_path(plots, site) }

  prove every each: Site {
    if each < radio.places.size { plots[each] == each and plots.has(each) }
  }

  prove every layout: List<Site>, hops: Int {
    if radio.reaches_in(layout, site, hops) { radio.reaches_in(plots, site, hops) }
  } by {
    reaches_in_more(radio, layout, plots, site, hops, hops)
  }
}

// A site of a valid layout needs no more hops than the layout has sites.
pub proof fn paths_are_short(radio: Radio, plots: [Site], site: Site, count: Size) {
  require plots.size == radio.places.size, every at, plot in plots { plot == at }
  claim every layout: List<Site> {
    if radio.is_valid(layout, count) and layout.has(site) { radio.reaches_in(plots, site, count) }
  }

  prove every layout: List<Site> {
    if radio.is_valid(layout, count) and layout.has(site) { radio.reaches_in(plots, site, count) }
  } by {
    prove every each in layout { plots[each] == each and plots.has(each) }
    prove every hops: Int {
      if radio.reaches_in(layout, site, hops) { radio.reaches_in(layout, site, count) }
    } by {
      reaches_in_size(radio, layout, site, hops)
    }

    reaches_in_more(radio, layout, plots, site, count, count)
  }
}

proof fn reaches_in_size(radio: Radio, layout: [Site], site: Site, hops: Int) {
  claim if radio.reaches_in(layout, site, hops) { radio.reaches_in(layout, site, layout.size) }
  decreases max(hops, 0)

  if hops <= layout.size {
    reaches_in_more(radio, layout, layout, site, hops, layout.size)
  } else {
    each_hop_takes_a_site(radio, layout, site, hops)
    reaches_in_size(radio, layout, site, hops - 1)
  }
}

// If a site needs just `hops` hops, then at least that many sites need no more.
proof fn each_hop_takes_a_site(radio: Radio, layout: [Site], site: Site, hops: Int) {
  claim if radio.reaches_in(layout, site, hops) and not radio.reaches_in(layout, site, hops - 1) {
    hops <= layout.count(each => radio.reaches_in(layout, each, hops))
  }

  decreases max(hops, 0)

  if radio.reaches_in(layout, site, hops) and not radio.reaches_in(layout, site, hops - 1) {
    spec nearer = layout.count(each => radio.reaches_in(layout, each, hops - 1))

    // The site adds one to the count, and its relay needs just one hop fewer.
    prove nearer < layout.count(each => radio.reaches_in(layout, each, hops))
    prove every relay in layout {
      if radio.reaches_in(layout, relay, hops - 1)
          and not radio.reaches_in(layout, relay, hops - 2) {
        hops - 1 <= nearer
      }
    } by {
      each_hop_takes_a_site(radio, layout, relay, hops - 1)
    }
  }
}

pub proof fn hops_go_both_ways(radio: Radio, a: Site, b: Site) {
  claim radio.is_hop(a, b) == radio.is_hop(b, a)
}
