// The plots that a growing layout has yet to choose or pass over, in the order to take them.
//
// Any order gives the same layouts, but the plots that come last are taken again for nearly every
// one. A long line of relays can seldom be spared, and if it came last, it could make the search a
// hundred times slower. So those that relay for the most plots come first.
import bitset { BitSet }
import ./radio { Radio }
import ./vineyard { Site }

// `positions` says where each plot is in `order`, and `members` has the waiting plots' positions.
pub type Waiting { order: List<Site>, pub readonly positions: List<Size>, members: BitSet }
  claim every site, at in @positions { @order.get(at) == Size(site) }
  claim every at: Size {
    if @members.has(at) { @order.get(at) is some(site) and @positions.get(site) == at }
  }

pub fn Waiting.has(self, site: Site) -> Bool {
  @positions.get(site) is some(at) and @members.has(at)
}

pub spec fn Waiting.is_empty(self) -> Bool {
  every site: Site { not @has(site) }
}

pub fn Waiting.empty(radio: Radio) -> Waiting {
  claim result.is_empty()

  loads = relay_loads(radio)
  order = radio.plots().sorted_by(site => -loads[site])
  positions: List<Size> =
    radio.plots().map(site => order.find(site) else panic("sorting loses no plot"))
  Waiting { order, positions, members: BitSet.new() }
}

// Returns how many plots each one relays for, if all have a sensor and take their shortest paths.
fn relay_loads(radio: Radio) -> List<Int> {
  nearest_first = radio.connected(radio.plots())
  var loads = List.filled(radio.places.size, 0)
  for site in reverse nearest_first {
    if radio.hears_house(site) { continue }
    relay = nearest_first.first_where(other => radio.hears(site, other))
      else panic("a connected site hears the house or a relay")
    loads[relay] += loads[site] + 1
  }

  loads
}

pub fn Waiting.first(self) -> Site? {
  claim if result is some(site) { @has(site) } else { @is_empty() }

  @order[try @members.first_from(0)]
}

pub fn Waiting.add_all(edit self, sites: [Site]) {
  claim every site: Site { @has(site) == ((old self).has(site) or sites.has(site)) }

  for site in sites { @members.add(@positions[site]) }
}

pub fn Waiting.remove(edit self, site: Site) {
  claim every each: Site { @has(each) == ((old self).has(each) and each != site) }

  @members.remove(@positions[site])
}

pub fn Waiting.remove_all(edit self, sites: [Site]) {
  claim every site: Site { @has(site) == ((old self).has(site) and not sites.has(site)) }

  for site in sites { @remove(site) }
}
