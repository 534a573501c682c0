// Goes through the valid layouts, each once, without building any that's cut off from the house.
//
// A layout grows outward from the house. Each plot that comes in earshot is either chosen or passed
// over, and until then it's waiting. The next layout starts in the same way, but passes over the
// last site that it can.
//
// If a plot is kept, a line of relays to it is chosen before anything else, so no layout without it
// is built. Once there's no sensor to spare, only the shortest ways to it will do. Those are called
// beelines, and they're gone through without choosing their plots. Millions of them can end in the
// same long line of relays, which would take minutes to choose each time. The top of
// src/bearings.stet has an example of both.
import ./bearings { Bearings, beeline_is_sound }
import ./earshot { Earshot, is_in_earshot }
import ./radio { Radio }
import ./sweep { is_line }
import ./vineyard { Site, has_all }
import ./waiting { Waiting }

part proofs/layouts

// Where a chosen site is in `decided`, and how many plots were in earshot before it was chosen.
data Pick { at: Size, heard_before: Size }

pub type Layouts {
  pub readonly count: Size,
  pub readonly earshot: Earshot,
  sites: List<Site> = [],
  picks: List<Pick> = [],
  decided: List<Site> = [],  // These plots have been chosen or passed over, in this order.
  waiting: Waiting,  // These are the rest of the plots in earshot.
  settled: Size = 0,  // This many sites were chosen before the last plot that was passed over.
  bearings: Bearings?,  // This is none unless a plot is kept.
  with_beeline: List<Site> = [],  // These are `sites` and then a beeline, if one is being tried.
}
  claim @is_sound() and @has_true_bearings()

pub fn Layouts.current(self) -> [Site] {
  if @with_beeline.is_empty() { @sites } else { @with_beeline }
}

pub spec fn Layouts.kept(self) -> Site? { @bearings?.kept }

// Whether `layout` is valid, and has any kept plot.
pub spec fn Layouts.is_wanted(self, layout: [Site]) -> Bool {
  @earshot.radio.is_valid(layout, @count) and includes(layout, @kept())
}

// Whether `layout` is wanted, and has the current sites, in any order.
pub spec fn Layouts.is_current(self, layout: [Site]) -> Bool {
  @is_wanted(layout) and has_all(@current(), layout)
}

// Whether `layout` is wanted, and is still to come.
pub spec fn Layouts.is_ahead(self, layout: [Site]) -> Bool {
  @is_wanted(layout)
    and if @fits(layout) {
      @bearings is some(bearings) and bearings.is_later(layout, @with_beeline, @sites.size)
    } else {
      is_pending(layout, @decided, @decided.size, @sites)
    }
}

// The current layout is valid, and each valid one with any kept plot is current or still to come.
pub spec fn Layouts.covers(self, radio: Radio, count: Size, kept: Site?) -> Bool {
  @earshot.radio == radio
    and @count == count
    and @is_wanted(@current())
    and every layout: List<Site> {
      if radio.is_valid(layout, count) and includes(layout, kept) {
        @is_current(layout) or @is_ahead(layout)
      }
    }
}

// Each set of the first `plot_count` plots, once.
pub spec fn plot_sets(plot_count: Size) -> List<List<Site>> {
  claim every sites in result {
    sites.size <= plot_count
      and sites.all_distinct(site => site)
      and every site in sites { site < plot_count }
  }

  decreases plot_count

  if plot_count == 0 { return [[]] }
  last: Site = plot_count - 1
  plot_sets(last) + plot_sets(last).map(sites => sites + [last])
}

pub spec fn includes(sites: [Site], kept: Site?) -> Bool {
  if kept is some(site) { sites.has(site) } else { true }
}

// How many layouts are valid, and have the plot that's kept, if any.
pub spec fn valid_count(radio: Radio, count: Size, kept: Site?) -> Int {
  plot_sets(radio.places.size)
    .count(sites => radio.is_valid(sites, count) and includes(sites, kept))
}

pub spec fn Layouts.count_ahead(self) -> Int {
  plot_sets(@earshot.radio.places.size).count(sites => @is_ahead(sites))
}

// Returns the first of some layouts that include every valid one with any kept plot, or none if
// over `limit` have it.
pub fn Layouts.to_try(limit: Size, radio: Radio, count: Size, kept: Site?) -> Layouts? {
  proved require any sites: List<Site> { radio.is_valid(sites, count) and includes(sites, kept) }
  claim (result is none) == (valid_count(radio, count, kept) > limit)
  claim if result is some(layouts) { layouts.covers(radio, count, kept) }
  claim terminates

  // The order of the layouts settles ties, between layouts and between a site's paths. Skipping
  // those without the kept plot changes that order, so it's only done if they're too many.
  if not are_more_than(limit, radio, count) { return Layouts.first(radio, count) }
  if kept is none or are_more_than(limit, radio, count, kept) { return none }
  Layouts.first(radio, count, kept)
}

// Returns whether more than `limit` layouts of `count` sites are valid, and have any kept plot.
fn are_more_than(limit: Size, radio: Radio, count: Size, kept: Site? = none) -> Bool {
  claim result == (valid_count(radio, count, kept) > limit)
  claim terminates

  var layouts = Layouts.first(radio, count, kept) else return false
  for passed in 0..limit {
    invariant valid_count(radio, count, kept) == passed + 1 + layouts.count_ahead()

    if not layouts.advance() { return false }
  }

  true
}

// Returns none if there's no valid layout of `count` sites, with any kept plot.
pub fn Layouts.first(radio: Radio, count: Size, kept: Site? = none) -> Layouts? {
  claim if result is some(layouts) {
    layouts.earshot.radio == radio
      and layouts.count == count
      and layouts.kept() == kept
      and layouts.is_wanted(layouts.current())
  }

  claim every layout: List<Site> {
    (radio.is_valid(layout, count) and includes(layout, kept))
      == (result is some(layouts) and (layouts.is_current(layout) or layouts.is_ahead(layout)))
  }

  claim valid_count(radio, count, kept)
    == if result is some(layouts) { 1 + layouts.count_ahead() } else { 0 }
  claim terminates

  earshot = Earshot.of_house(radio)
  var waiting = Waiting.empty(radio)
  waiting.add_all(earshot.plots)
  bearings = kept.map(site => Bearings(site, count, earshot))
  var layouts = Layouts { count, earshot, waiting, bearings }
  is_found = layouts.complete()
  if not is_found {
    prove every layout: List<Site> { not layouts.is_ahead(layout) } by {
      nothing_is_left(layouts, layout)
    }

    return none
  }

  proof current_counts_once(
    layouts,
    sites => radio.is_valid(sites, count) and includes(sites, kept),
  )
  layouts
}

// Moves on to the next layout, or returns false if there's none.
pub fn Layouts.advance(edit self) -> Bool {
  claim @has_same_aim(old self)
  claim if result { @is_wanted(@current()) }
  claim every layout: List<Site> {
    (old self).is_ahead(layout) == (result and (@is_current(layout) or @is_ahead(layout)))
  }

  claim (old self).count_ahead() == if result { 1 + @count_ahead() } else { 0 }
  claim terminates

  is_found = @next_beeline() or @backtrack()
  proof if is_found {
    current_counts_once(self, sites => (old self).is_ahead(sites))
  }

  is_found
}

fn Layouts.next_beeline(edit self) -> Bool {
  claim @has_same_aim(old self)
  claim if result { @is_wanted(@current()) } else { @with_beeline.is_empty() }
  claim every layout: List<Site> {
    (old self).is_ahead(layout) == ((result and @is_current(layout)) or @is_ahead(layout))
  }

  if @with_beeline.is_empty() { return false }
  bearings = @bearings else panic("a beeline leads to a kept plot")
  if not bearings.next_beeline(edit @with_beeline, @sites.size) {
    @with_beeline.clear()
    return false
  }

  proof beeline_is_current(self)
  true
}

// Passes over the last site that it can, and goes on from there.
fn Layouts.backtrack(edit self) -> Bool {
  proved require @with_beeline.is_empty()
  claim @has_same_aim(old self)
  claim if result { @is_wanted(@current()) }
  claim every layout: List<Site> {
    (old self).is_ahead(layout) == (result and (@is_current(layout) or @is_ahead(layout)))
  }

  claim terminates

  loop {
    invariant every layout: List<Site> { (old self).is_ahead(layout) == @is_ahead(layout) }
    decreases @open_sites()

    open = @open_sites()
    if open == 0 {
      prove every layout: List<Site> { not @is_ahead(layout) } by { nothing_is_left(self, layout) }
      return false
    }

    spec before = self
    @pass_over(open - 1)
    prove every layout: List<Site> { before.is_ahead(layout) == @fits_or_follows(layout) } by {
      skips_only_fitting(before, layout)
    }

    if @complete() { return true }
  }
}

// Returns how many of the first sites a later layout might pass over. If no plot is waiting, then
// nothing could replace any of the sites since the last plot that was passed over. Without this,
// choosing 48 of 50 plots would try nearly every set of them.
fn Layouts.open_sites(self) -> Size {
  if @waiting.first() is none { @settled } else { @sites.size }
}

// Makes the first layout that fits what has been decided, or returns false if there's none.
fn Layouts.complete(edit self) -> Bool {
  proved require @with_beeline.is_empty() and @settled == @sites.size
  claim @has_same_aim(old self)
  claim if result {
    @is_wanted(@current())
  } else {
    @with_beeline.is_empty() and @open_sites() == old @settled
  }

  claim every layout: List<Site> {
    (old self).fits_or_follows(layout) == ((result and @is_current(layout)) or @is_ahead(layout))
  }

  claim terminates

  if @bearings is some(bearings) and not @sites.has(bearings.kept) {
    if @take_beeline() { return true }
    line = @line_to_kept() else return false
    for at, site in line {
      invariant @sites == old @sites + line[..at] and @decided == old @decided + line[..at]
      invariant every layout: List<Site> {
        (old self).fits_or_follows(layout) == @fits_or_follows(layout)
      }

      @choose(site)
      prove if at + 1 < line.size { @waiting.has(line[at + 1]) } by {
        prove not @decided.has(line[at + 1])
        sites_are_growing(self)
        prove is_in_earshot(@earshot.radio, @sites, line[at + 1])
      }

      if @take_beeline() { return true }
    }
  }

  prove includes(@sites, @kept())
  @fill()
  proof filled_is_current(self)
  @sites.size == @count
}

fn Layouts.line_to_kept(self) -> List<Site>? {
  proved require @kept() is some(kept) and not @sites.has(kept)
  claim if result is some(line) {
    is_line(@earshot, @waiting, line)
      and includes(line, @kept())
      and @sites.size + line.size <= @count
  }

  claim every layout: List<Site> {
    if result is none and @is_wanted(layout) { not @fits(layout) }
  }

  proof sites_are_growing(self)
  (try @bearings).line(@earshot, @waiting, @sites)
}

// Chooses the start of a beeline and tries the first from there, if nothing else would do.
fn Layouts.take_beeline(edit self) -> Bool {
  proved require @with_beeline.is_empty()
  claim if result {
    @has_same_aim(old self) and @is_wanted(@current())
  } else {
    identical(self, old self)
  }

  claim every layout: List<Site> {
    if result {
      (old self).fits_or_follows(layout) == (@is_current(layout) or @is_ahead(layout))
    }
  }

  start = @bearings?.beeline_start(@earshot, @waiting, @sites) else return false
  @choose(start)
  @with_beeline.extend(@sites)
  if @bearings is some(bearings) { bearings.add_beeline(edit @with_beeline) }
  proof beeline_is_current(self)
  true
}

// Chooses the plots that are waiting, until the layout is full or there are no more.
fn Layouts.fill(edit self) {
  proved require @with_beeline.is_empty()
  claim @has_same_aim(old self) and @with_beeline.is_empty() and @settled == old @settled
  claim (old @sites).is_prefix_of(@sites)
  claim @sites.size == @count or @waiting.is_empty()
  claim every layout: List<Site> {
    is_pending(layout, @decided, @decided.size, @sites)
      == is_pending(layout, old @decided, old @decided.size, old @sites)
  }

  claim terminates

  while @sites.size < @count {
    decreases @count - @sites.size

    site = @waiting.first() else return
    @choose(site)
  }
}

fn Layouts.choose(edit self, site: Site) {
  proved require @sites.size < @count and @waiting.has(site) and @with_beeline.is_empty()
  claim @has_same_aim(old self) and @with_beeline.is_empty() and @settled == old @settled
  claim @sites == old @sites + [site] and @decided == old @decided + [site]
  claim every layout: List<Site> {
    is_pending(layout, @decided, @decided.size, @sites)
      == is_pending(layout, old @decided, old @decided.size, old @sites)
  }

  heard_before = @earshot.plots.size
  @sites.push(site)
  @picks.push(Pick { at: @decided.size, heard_before })
  @decided.push(site)
  @earshot.add_relay(site)
  @waiting.remove(site)
  @waiting.add_all(@earshot.plots[heard_before..])
}

// Keeps the first `settled` sites, and passes over the one after them.
fn Layouts.pass_over(edit self, settled: Size) {
  proved require settled < @sites.size and @with_beeline.is_empty()
  claim @has_same_aim(old self) and @with_beeline.is_empty() and @settled == @sites.size == settled
  claim every layout: List<Site> {
    is_pending(layout, @decided, @decided.size, @sites)
      == is_pending(layout, old @decided, (old @picks)[settled].at + 1, (old @sites)[..settled])
  }

  pick = @picks[settled]
  @waiting.add_all(@decided[pick.at + 1..])
  @waiting.remove_all(@earshot.plots[pick.heard_before..])
  @earshot.truncate(pick.heard_before)
  @decided.truncate(pick.at + 1)
  @sites.truncate(settled)
  @picks.truncate(settled)
  @settled = settled
}
