// Which sensors can reach the house. A sensor relays for the others, and an empty plot doesn't.
import ./vineyard { Metres, Place, Site, house }

part proofs/radio

pub type Range = Metres where 0 < it <= 10_000_000

pub data Radio { places: List<Place>, range: Range }

// Whether a straight line that goes this far east and north, in centimetres, is no longer than the
// range. The claims rest on this, and never on the code that it judges.
pub spec fn is_within(east: Int, north: Int, range: Range) -> Bool {
  opaque

  east.power(2) + north.power(2) <= range.units.power(2)
}

pub spec fn Radio.is_hop(self, a: Site, b: Site) -> Bool {
  from = @places.get(a) else return false
  to = @places.get(b) else return false
  is_within(from.east.units - to.east.units, from.north.units - to.north.units, @range)
}

pub spec fn Radio.is_hop_to_house(self, site: Site) -> Bool {
  place = @places.get(site) else return false
  is_within(place.east.units, place.north.units, @range)
}

pub fn is_in_range(a: Place, b: Place, range: Range) -> Bool {
  claim never panics
  claim result == is_within(a.east.units - b.east.units, a.north.units - b.north.units, range)

  // Nobody is promised a hop that's longer than the range in one direction alone, or refused one
  // that they could walk within the range by going east or west and then north or south.
  spec across = (a.east - b.east).abs()
  spec along = (a.north - b.north).abs()
  claim if result { across <= range and along <= range }
  claim if across + along <= range { result }

  east = a.east.units - b.east.units
  north = a.north.units - b.north.units
  east * east + north * north <= range.units * range.units
}

pub fn Radio.hears_house(self, site: Site) -> Bool {
  claim result == @is_hop_to_house(site)

  site < @places.size and is_in_range(@places[site], house, @range)
}

pub fn Radio.hears(self, a: Site, b: Site) -> Bool {
  claim result == @is_hop(a, b)

  a < @places.size and b < @places.size and is_in_range(@places[a], @places[b], @range)
}

// Whether a message from `site` gets to the house in at most `hops` hops, using only `sites`.
pub spec fn Radio.reaches_in(self, sites: [Site], site: Site, hops: Int) -> Bool {
  decreases max(hops, 0)

  hops > 0
    and sites.has(site)
    and (@is_hop_to_house(site)
      or any relay in sites { @is_hop(site, relay) and @reaches_in(sites, relay, hops - 1) })
}

pub spec fn Radio.has_path(self, sites: [Site], site: Site) -> Bool {
  any hops: Int { @reaches_in(sites, site, hops) }
}

// Exactly `count` different sites, each with a radio path to the house.
pub spec fn Radio.is_valid(self, sites: [Site], count: Int) -> Bool {
  sites.size == count
    and sites.all_distinct(site => site)
    and every site in sites { @has_path(sites, site) }
}

// `site` would have a radio path if every plot had a sensor.
pub spec fn Radio.can_join(self, site: Site) -> Bool {
  any sites: List<Site> { @has_path(sites, site) }
}

// There's a valid layout of each size up to `count`, and none that's larger.
pub spec fn Radio.is_most_sites(self, count: Int) -> Bool {
  (every size in 0..=count {
    any sites: List<Site> { @is_valid(sites, size) }
  })
    and every sites: List<Site> {
      if @is_valid(sites, sites.size) { sites.size <= count }
    }
}

// `route` leads from `site` to the house, through `sites` alone, with no hop longer than the range.
pub spec fn Radio.is_route(self, sites: [Site], site: Site, route: [Site]) -> Bool {
  route.size > 0
    and route[0] == site
    and (every relay in route { sites.has(relay) })
    and (every hop in 1..route.size { @is_hop(route[hop - 1], route[hop]) })
    and @is_hop_to_house(route[route.size - 1])
}

// Returns those of `sites` that have a path to the house, starting with those that need the fewest
// hops.
pub fn Radio.connected(self, sites: [Site]) -> List<Site> {
  claim result.all_distinct(site => site) and every site in result { sites.has(site) }
  claim @is_chain(result) and @has_neighbors(sites, result, result.size)
  claim @is_nearest_first(sites, result)

  var found = List<Site>()
  for site in sites {
    if @hears_house(site) and not found.has(site) { found.push(site) }
  }

  proof first_hops_are_nearest(self, sites, found)
  var next: Size = 0
  while next < found.size {
    decreases sites.size - next

    proof pigeonhole(found, site => site, sites)
    relay = found[next]
    for site in sites {
      invariant @has_neighbors(sites, found, next)
      invariant @is_nearest_first(sites, found) and @is_within_a_hop(sites, found, next)

      if @hears(site, relay) and not found.has(site) {
        proof newest_is_farthest(self, sites, found, next, site)
        found.push(site)
      }
    }

    proof next_is_within_a_hop(self, sites, found, next)
    next += 1
  }

  found
}

pub fn Radio.accepts(self, sites: [Site], count: Size) -> Bool {
  claim result == @is_valid(sites, count)

  found = @connected(sites)
  proof valid_if_all_found(self, sites, found)
  sites.size == count and found.size == count
}

// Returns the `count` plots that are the fewest hops from the house, or none if there's no valid
// layout at all.
pub fn Radio.nearest_layout(self, count: Size) -> List<Site>? {
  claim if result is some(sites) { @is_valid(sites, count) and @is_chain(sites) }
  claim if result is none {
    every sites: List<Site> { not @is_valid(sites, count) }
  }

  plots = @plots()
  found = @connected(plots)
  if found.size < count {
    prove every site: Site {
      if site < @places.size { plots[site] == site and plots.has(site) }
    }

    prove every sites: List<Site> { not @is_valid(sites, count) } by {
      no_layout_is_larger(self, plots, found, sites)
    }

    return none
  }

  proof chain_is_valid(self, found[..count])
  copy found[..count]
}

// Returns `site` and the relays on its shortest path, filled up with the plots that are the fewest
// hops from the house, or none if no valid layout includes it.
pub fn Radio.nearest_layout_with(self, site: Site, count: Size) -> List<Site>? {
  claim if result is some(sites) { @is_valid(sites, count) and sites.has(site) }
  claim if result is none {
    every sites: List<Site> { not (@is_valid(sites, count) and sites.has(site)) }
  }

  claim terminates

  plots = @plots()
  proof paths_are_short(self, plots, site, count)
  nearest = try @nearest_layout(count)
  route = try @route(plots, site)
  if route.size > count { return none }
  line = route.reversed()
  sites = filled_up(line, nearest)
  proof chain_is_valid(self, sites)
  sites
}

// Adds the first of `others` that `sites` lacks, until it has as many.
pub fn filled_up(take sites: List<Site>, others: [Site]) -> List<Site> {
  claim (old sites).is_prefix_of(result)
  claim every radio: Radio {
    if radio.is_chain(old sites) and radio.is_chain(others) { radio.is_chain(result) }
  }

  claim if (old sites).all_distinct(site => site) { result.all_distinct(site => site) }
  claim if (old sites).size <= others.size and others.all_distinct(site => site) {
    result.size == others.size
  }

  for at, site in others {
    invariant sites.size >= others.size or every earlier in 0..at { sites.has(others[earlier]) }

    if sites.size < others.size { sites.push_unique(site) }
  }

  proof if sites.size < others.size and others.all_distinct(site => site) {
    pigeonhole(others, site => site, sites)
  }

  sites
}

pub fn Radio.joins(self, site: Site) -> Bool {
  claim result == @can_join(site)

  plots = @plots()
  proof path_stays_with_all(self, plots, site)
  @route(plots, site) is not none
}

// Returns how many plots can be joined to the house.
pub fn Radio.most_sites(self) -> Size {
  claim @is_most_sites(result)

  plots = @plots()
  found = @connected(plots)
  prove every site: Site {
    if site < @places.size { plots[site] == site and plots.has(site) }
  }

  prove every sites: List<Site> {
    if @is_valid(sites, sites.size) { sites.size <= found.size }
  } by {
    no_layout_is_larger(self, plots, found, sites)
  }

  prove every count in 0..=found.size {
    any sites: List<Site> { @is_valid(sites, count) }
  } by {
    chain_is_valid(self, found[..count])
  }

  found.size
}

pub fn Radio.plots(self) -> List<Site> {
  claim result.size == @places.size and every at, site in result { site == at }

  List.filled_by(@places.size, site => Size(site))
}

// Returns a path with the fewest hops from `site` to the house, using only `sites`. It starts with
// `site`, and ends with a site that hears the house.
pub fn Radio.route(self, sites: [Site], site: Site) -> List<Site>? {
  claim if result is some(route) { @is_route(sites, site, route) }
  claim (result is not none) == @has_path(sites, site)
  claim if result is some(route) {
    route.all_distinct(relay => relay) and every hops: Int {
      if @reaches_in(sites, site, hops) { route.size <= hops }
    }
  }

  claim terminates

  nearest_first = @connected(sites)
  proof found_if_has_path(self, sites, nearest_first, site)
  if not nearest_first.has(site) { return none }

  var route: List<Site> = [site], here = site
  while not @hears_house(here) {
    invariant nearest_first.has(here)
    invariant route.size > 0 and route[0] == site and route[route.size - 1] == here
    invariant route.all_distinct(relay => relay)
    invariant every relay in route {
      (nearest_first.find(relay) else 0) >= (nearest_first.find(here) else 0)
    }

    invariant every hops: Int {
      if @reaches_in(sites, site, hops) { @reaches_in(sites, here, hops + 1 - route.size) }
    }

    decreases nearest_first.find(here) else 0

    spec before = here
    here = nearest_first.first_where(relay => @hears(here, relay))
      else panic("a connected site hears the house or a relay")
    proof first_relay_is_nearest(self, sites, nearest_first, before, here)
    route.push(here)
  }

  route
}
