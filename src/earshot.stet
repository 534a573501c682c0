// The plots that can hear the house or one of a growing layout's sites.
import ./radio { Radio }
import ./vineyard { Site }

pub spec fn is_in_earshot(radio: Radio, sites: [Site], plot: Site) -> Bool {
  radio.is_hop_to_house(plot) or any relay in sites { radio.is_hop(plot, relay) }
}

// `plots` is in the order that they came in range.
pub type Earshot {
  pub readonly radio: ProofOnly<Radio>,
  pub readonly plots: List<Site>,
  pub readonly is_heard: List<Bool>,
  pub readonly neighbors: List<List<Site>>,
  most_sites: Size,
}
  claim @plots.all_distinct(site => site) and @radio.is_chain(@plots)
  claim @is_heard.size == @neighbors.size == @radio.places.size
  claim every site, is_heard in @is_heard { is_heard == @plots.has(site) }
  claim every site, others in @neighbors {
    every other: Site { others.has(other) == @radio.is_hop(other, site) }
  }
  claim every sites: List<Site> {
    if @radio.is_valid(sites, sites.size) { sites.size <= @most_sites }
  }

pub fn Earshot.of_house(radio: Radio) -> Earshot {
  claim result.radio == radio
  claim every site: Site { result.plots.has(site) == radio.is_hop_to_house(site) }

  plots = radio.plots()
  prove every site: Site { plots.has(site) == (site < radio.places.size) }
  Earshot {
    radio: proof_only(radio),
    plots: plots.filter(site => radio.hears_house(site)),
    is_heard: plots.map(site => radio.hears_house(site)),
    neighbors: plots.map(site => plots.filter(other => radio.hears(other, site))),
    most_sites: radio.most_sites(),
  }
}

// Adds the plots that can hear a sensor at `relay`.
pub fn Earshot.add_relay(edit self, relay: Site) {
  proved require @plots.has(relay)
  claim @radio == old @radio and (old @plots).is_prefix_of(@plots)
  claim every site: Site {
    @plots.has(site) == ((old @plots).has(site) or @radio.is_hop(site, relay))
  }

  // At a long range, nearly every call ends here.
  if @plots.size == @most_sites {
    prove every site: Site {
      if @radio.is_hop(site, relay) { @plots.has(site) }
    } by {
      radio.longest_chain_is_closed(@radio, @plots, relay, site)
    }

    return
  }

  for at, site in @neighbors[relay] {
    invariant (old @plots).is_prefix_of(@plots) and @plots.has(relay)
    invariant @plots.all_distinct(each => each) and @radio.is_chain(@plots)
    invariant every each, is_heard in @is_heard { is_heard == @plots.has(each) }
    invariant every each: Site {
      @plots.has(each) == ((old @plots).has(each) or @neighbors[relay][..at].has(each))
    }

    if not @is_heard[site] {
      @is_heard[site] = true
      @plots.push(site)
    }
  }
}

// Forgets all but the first `size` plots.
pub fn Earshot.truncate(edit self, size: Size) {
  proved require size <= @plots.size
  claim @radio == old @radio and @plots == (old @plots)[..size]

  for at, site in @plots[size..] {
    invariant every each, is_heard in @is_heard {
      is_heard == (@plots.has(each) and not @plots[size..][..at].has(each))
    }

    @is_heard[site] = false
  }

  @plots.truncate(size)
}
