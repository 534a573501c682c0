// Why `connected` finds exactly the sites that have a path to the house.
part of radio

// Each site hears the house, or a site that's earlier in the list.
pub spec fn Radio.is_chain(self, found: [Site]) -> Bool {
  every i in 0..found.size {
    @is_hop_to_house(found[i]) or any j in 0..i { @is_hop(found[i], found[j]) }
  }
}

// `found` has each of `sites` that hears the house, or one of the first `done` that were found.
spec fn Radio.has_neighbors(self, sites: [Site], found: [Site], done: Int) -> Bool {
  (every site in sites {
    if @is_hop_to_house(site) { found.has(site) }
  })
    and every i in 0..min(done, found.size) {
      every site in sites {
        if @is_hop(site, found[i]) { found.has(site) }
      }
    }
}

proof fn chain_reaches(radio: Radio, sites: [Site], chain: [Site], at: Int, hops: Int) {
  require radio.is_chain(chain), every site in chain { sites.has(site) }
  require 0 <= at < chain.size, at < hops
  claim radio.reaches_in(sites, chain[at], hops)
  decreases at

  prove every j in 0..at { radio.reaches_in(sites, chain[j], hops - 1) } by {
    chain_reaches(radio, sites, chain, j, hops - 1)
  }
}

pub proof fn chain_has_paths(radio: Radio, sites: [Site], chain: [Site]) {
  require radio.is_chain(chain), every site in chain { sites.has(site) }
  require chain.size <= 1 << 56
  claim every site in chain { radio.has_path(sites, site) }

  prove every at in 0..chain.size { radio.has_path(sites, chain[at]) } by {
    chain_reaches(radio, sites, chain, at, at + 1)
  }
}

pub proof fn chain_is_valid(radio: Radio, chain: [Site]) {
  require radio.is_chain(chain), chain.all_distinct(site => site), chain.size <= 1 << 56
  claim radio.is_valid(chain, chain.size)

  chain_has_paths(radio, chain, chain)
}

// A path through `layout` can't leave what was found among `sites`.
proof fn reached_is_found(
  radio: Radio,
  sites: [Site],
  found: [Site],
  layout: [Site],
  site: Site,
  hops: Int,
) {
  require radio.has_neighbors(sites, found, found.size)
  require every each in layout {
    if each < radio.places.size { sites.has(each) }
  }

  claim if radio.reaches_in(layout, site, hops) { found.has(site) }
  decreases max(hops, 0)

  if hops > 0 {
    prove every relay in layout {
      if radio.reaches_in(layout, relay, hops - 1) { found.has(relay) }
    } by {
      reached_is_found(radio, sites, found, layout, relay, hops - 1)
    }
  }
}

proof fn found_if_has_path(radio: Radio, sites: [Site], found: [Site], site: Site) {
  require radio.is_chain(found), radio.has_neighbors(sites, found, found.size)
  require found.size <= 1 << 56, every each in found { sites.has(each) }
  claim found.has(site) == radio.has_path(sites, site)

  chain_has_paths(radio, sites, found)
  prove every hops: Int {
    if radio.reaches_in(sites, site, hops) { found.has(site) }
  } by {
    reached_is_found(radio, sites, found, sites, site, hops)
  }
}

proof fn no_layout_is_larger(radio: Radio, sites: [Site], found: [Site], layout: [Site]) {
  require radio.has_neighbors(sites, found, found.size)
  require every each in layout {
    if each < radio.places.size { sites.has(each) }
  }

  claim if radio.is_valid(layout, layout.size) { layout.size <= found.size }

  if radio.is_valid(layout, layout.size) {
    prove every site in layout { found.has(site) } by {
      prove every hops: Int {
        if radio.reaches_in(layout, site, hops) { found.has(site) }
      } by {
        reached_is_found(radio, sites, found, layout, site, hops)
      }
    }

    pigeonhole(layout, site => site, found)
  }
}

proof fn valid_if_all_found(radio: Radio, sites: [Site], found: [Site]) {
  require found.all_distinct(site => site), every site in found { sites.has(site) }
  require radio.is_chain(found), radio.has_neighbors(sites, found, found.size)
  require found.size <= 1 << 56
  claim radio.is_valid(sites, sites.size) == (found.size == sites.size)

  pigeonhole(found, site => site, sites)
  chain_has_paths(radio, sites, found)
  no_layout_is_larger(radio, sites, found, sites)
}

pub proof fn no_more_sites_than_plots(radio: Radio, count: Int) {
  claim every sites: List<Site> {
    if radio.is_valid(sites, count) { count <= radio.places.size }
  }

  prove every sites: List<Site> {
    if radio.is_valid(sites, count) { count <= radio.places.size }
  } by {
    pigeonhole_in_range(sites, site => site, 0, radio.places.size)
  }
}

// If no layout is larger than a chain, the chain has every plot that hears one of its sites.
pub proof fn longest_chain_is_closed(radio: Radio, chain: [Site], relay: Site, site: Site) {
  require radio.is_chain(chain),
    chain.all_distinct(each => each),
    chain.has(relay),
    chain.size <= 1 << 48
  require every sites: List<Site> {
    if radio.is_valid(sites, sites.size) { sites.size <= chain.size }
  }

  claim if radio.is_hop(site, relay) { chain.has(site) }

  if radio.is_hop(site, relay) and not chain.has(site) {
    chain_is_valid(radio, chain + [site])
    pigeonhole_in_range(chain + [site], each => each, 0, radio.places.size)
  }
}

// A valid layout can't get away from `sites` without one of the plots that hear them or the house.
pub proof fn stays_within(radio: Radio, layout: [Site], sites: [Site]) {
  require radio.is_valid(layout, layout.size)
  require every site in layout {
    if radio.is_hop_to_house(site) or any relay in sites { radio.is_hop(site, relay) } {
      sites.has(site)
    }
  }

  claim every site in layout { sites.has(site) }

  prove every site in layout { sites.has(site) } by {
    prove every hops: Int {
      if radio.reaches_in(layout, site, hops) { sites.has(site) }
    } by {
      reached_is_found(radio, layout, sites, layout, site, hops)
    }
  }
}

pub proof fn sites_are_plots(radio: Radio, sites: [Site]) {
  claim if radio.is_valid(sites, sites.size) {
    every site in sites { site < radio.places.size }
  }
}
