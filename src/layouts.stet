// Goes through the valid layouts, each once, without building any that's cut off from the house.
//
// A layout grows outward from the house. Each plot that comes in earshot is either chosen or passed
// over. The next layout starts in the same way, but passes over the last site that it can. If a
// plot is kept, the line to it is chosen before anything else, so no layout without it is built.
//
// When that takes every sensor that's left, the beelines to it are gone through without choosing
// their plots. Millions of them can end in the same long line of relays, which would take minutes
// to choose each time.
import ./bearings { Bearings }
import ./earshot { Earshot }
import ./radio { Radio }
import ./vineyard { Site }
import ./waiting { Waiting }

part proofs/layouts

// Where a chosen site is in `decided`, and how many plots were in earshot before it was chosen.
data Pick { at: Size, heard_before: Size }

pub type Layouts {
  pub readonly count: Size,
  pub readonly earshot: Earshot,
  sites: List<Site> = [],
  picks: List<Pick> = [],
  decided: List<Site> = [],  // These plots have been chosen or passed over, in this order.
  waiting: Waiting,  // These are the rest of the plots in earshot.
  settled: Size = 0,  // This many sites were chosen before the last plot that was passed over.
  bearings: Bearings?,  // This is none unless a plot is kept.
  with_beeline: List<Site> = [],  // These are `sites` and then a beeline, if one is being tried.
}
  claim @is_sound()

pub fn Layouts.current(self) -> [Site] {
  if @with_beeline.is_empty() { @sites } else { @with_beeline }
}

// Whether `layout` is valid, and has the sites that are chosen now, in any order.
pub spec fn Layouts.is_current(self, layout: [Site]) -> Bool {
  @earshot.radio.is_valid(layout, @count) and every site in layout { @sites.has(site) }
}

// Whether `layout` is valid, and is still to come.
pub spec fn Layouts.is_ahead(self, layout: [Site]) -> Bool {
  @earshot.radio.is_valid(layout, @count)
    and not @is_current(layout)
    and is_pending(layout, @decided, @decided.size, @sites)
}

// Each set of the first `plot_count` plots, once.
pub spec fn plot_sets(plot_count: Size) -> List<List<Site>> {
  claim every sites in result {
    sites.size <= plot_count
      and sites.all_distinct(site => site)
      and every site in sites { site < plot_count }
  }

  decreases plot_count

  if plot_count == 0 { return [[]] }
  last: Site = plot_count - 1
  plot_sets(last) + plot_sets(last).map(sites => sites + [last])
}

pub spec fn includes(sites: [Site], kept: Site?) -> Bool {
  if kept is some(site) { sites.has(site) } else { true }
}

// How many layouts are valid, and have the plot that's kept, if any.
pub spec fn valid_count(radio: Radio, count: Size, kept: Site?) -> Int {
  plot_sets(radio.places.size)
    .count(sites => radio.is_valid(sites, count) and includes(sites, kept))
}

pub spec fn Layouts.count_ahead(self) -> Int {
  plot_sets(@earshot.radio.places.size).count(sites => @is_ahead(sites))
}

// Returns whether more than `limit` layouts of `count` sites are valid, and have any kept plot.
pub fn are_more_than(limit: Size, radio: Radio, count: Size, kept: Site? = none) -> Bool {
  claim result == (valid_count(radio, count, kept) > limit)
  claim terminates

  var layouts = Layouts.first(radio, count, kept) else return false
  for passed in 0..limit {
    invariant layouts.sites.size == count and layouts.count == count
    invariant valid_count(radio, count, kept) == passed + 1 + layouts.count_ahead()

    if not layouts.advance() { return false }
  }

  true
}

// Returns none if there's no valid layout of `count` sites, with any kept plot.
pub fn Layouts.first(radio: Radio, count: Size, kept: Site? = none) -> Layouts? {
  claim if result is some(layouts) {
    layouts.earshot.radio == radio
      and layouts.count == count
      and radio.is_valid(layouts.sites, count)
  }

  claim every layout: List<Site> {
    radio.is_valid(layout, count)
      == (result is some(layouts) and (layouts.is_current(layout) or layouts.is_ahead(layout)))
  }

  claim valid_count(radio, count, kept)
    == if result is some(layouts) { 1 + layouts.count_ahead() } else { 0 }
  claim terminates

  earshot = Earshot.of_house(radio)
  var waiting = Waiting.empty(radio)
  waiting.add_all(earshot.plots)
  bearings = kept.map(site => Bearings(site, count, earshot))
  var layouts = Layouts { count, earshot, waiting, bearings }
  is_found = layouts.complete()
  proof sites_are_valid(layouts)
  prove every layout: List<Site> {
    if layouts.open_sites() == 0 { not layouts.is_ahead(layout) }
  } by {
    nothing_is_left(layouts, layout)
  }

  prove every layout: List<Site> {
    if layouts.is_current(layout) { layouts.sites.size == count }
  } by {
    current_is_full(layouts, layout)
  }

  proof current_counts_once(layouts, sites => radio.is_valid(sites, count))
  if is_found { layouts } else { none }
}

// Moves on to the next layout, or returns false if there's none.
pub fn Layouts.advance(edit self) -> Bool {
  proved require @sites.size == @count
  claim @earshot.radio == old @earshot.radio and @count == old @count
  claim if result { @earshot.radio.is_valid(@sites, @count) }
  claim every layout: List<Site> {
    (old self).is_ahead(layout) == (result and (@is_current(layout) or @is_ahead(layout)))
  }

  claim (old self).count_ahead() == if result { 1 + @count_ahead() } else { 0 }
  claim terminates

  if not @with_beeline.is_empty() and @bearings is some(bearings) {
    if bearings.next_beeline(edit @with_beeline, @sites.size) { return true }
    @with_beeline.clear()
  }

  loop {
    invariant @sites.size == @count or @waiting.is_empty()
    invariant every layout: List<Site> { (old self).is_ahead(layout) == @is_ahead(layout) }
    decreases if @sites.size == @count { @count + 1 } else { @settled }

    open = @open_sites()
    if open == 0 {
      prove every layout: List<Site> { not @is_ahead(layout) } by { nothing_is_left(self, layout) }
      return false
    }

    spec before = self
    @pass_over(open - 1)
    is_found = @complete()
    prove every layout: List<Site> {
      before.is_ahead(layout) == (@is_current(layout) or @is_ahead(layout))
    } by {
      skips_only_current(before, layout)
    }

    proof sites_are_valid(self)
    proof current_counts_once(self, sites => (old self).is_ahead(sites))
    if is_found { return true }
    prove every layout: List<Site> { not @is_current(layout) } by { current_is_full(self, layout) }
  }
}

// Returns how many of the first sites a later layout might pass over. If no plot is waiting, then
// nothing could replace any of the sites since the last plot that was passed over. Without this,
// choosing 48 of 50 plots would try nearly every set of them.
fn Layouts.open_sites(self) -> Size {
  if @waiting.first() is none { @settled } else { @sites.size }
}

// Makes the first layout that fits what has been decided, or returns false if there's none.
fn Layouts.complete(edit self) -> Bool {
  if @bearings is some(bearings) and not @sites.has(bearings.kept) {
    if @take_beeline() { return true }
    line = @line_to_kept() else return false
    for site in line {
      @choose(site)
      if @take_beeline() { return true }
    }
  }

  @fill()
  @sites.size == @count
}

fn Layouts.line_to_kept(self) -> List<Site>? {
  (try @bearings).line(@earshot, @waiting, @count - @sites.size)
}

fn Layouts.take_beeline(edit self) -> Bool {
  start = @bearings?.beeline_start(@earshot, @waiting, @count - @sites.size) else return false
  @choose(start)
  @with_beeline.extend(@sites)
  if @bearings is some(bearings) { bearings.add_beeline(edit @with_beeline) }
  true
}

// Chooses the plots that are waiting, until the layout is full or there are no more.
fn Layouts.fill(edit self) {
  claim @earshot.radio == old @earshot.radio and @count == old @count and @settled == old @settled
  claim @sites.size == @count or @waiting.is_empty()
  claim every layout: List<Site> {
    is_pending(layout, @decided, @decided.size, @sites)
      == is_pending(layout, old @decided, old @decided.size, old @sites)
  }

  claim terminates

  while @sites.size < @count {
    decreases @count - @sites.size

    site = @waiting.first() else return
    @choose(site)
  }
}

fn Layouts.choose(edit self, site: Site) {
  proved require @sites.size < @count and @waiting.has(site)
  claim @earshot.radio == old @earshot.radio and @count == old @count and @settled == old @settled
  claim @sites.size == old @sites.size + 1
  claim every layout: List<Site> {
    is_pending(layout, @decided, @decided.size, @sites)
      == is_pending(layout, old @decided, old @decided.size, old @sites)
  }

  heard_before = @earshot.plots.size
  @sites.push(site)
  @picks.push(Pick { at: @decided.size, heard_before })
  @decided.push(site)
  @earshot.add_relay(site)
  @waiting.remove(site)
  @waiting.add_all(@earshot.plots[heard_before..])
}

// Keeps the first `settled` sites, and passes over the one after them.
fn Layouts.pass_over(edit self, settled: Size) {
  proved require settled < @sites.size
  claim @earshot.radio == old @earshot.radio and @count == old @count and @settled == settled
  claim every layout: List<Site> {
    is_pending(layout, @decided, @decided.size, @sites)
      == is_pending(layout, old @decided, (old @picks)[settled].at + 1, (old @sites)[..settled])
  }

  pick = @picks[settled]
  @waiting.add_all(@decided[pick.at + 1..])
  @waiting.remove_all(@earshot.plots[pick.heard_before..])
  @earshot.truncate(pick.heard_before)
  @decided.truncate(pick.at + 1)
  @sites.truncate(settled)
  @picks.truncate(settled)
  @settled = settled
}
