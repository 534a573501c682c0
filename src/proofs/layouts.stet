// Why going through the layouts leaves none out, and repeats none.
part of layouts

// The first `size` of `heard` are the plots that hear the house or one of the first `chosen` sites.
spec fn hears_exactly(radio: Radio, heard: [Site], size: Int, sites: [Site], chosen: Int) -> Bool {
  0 <= size <= heard.size and 0 <= chosen <= sites.size and every site: Site {
    heard[..size].has(site)
      == (radio.is_hop_to_house(site) or any relay in sites[..chosen] { radio.is_hop(site, relay) })
  }
}

spec fn Layouts.is_sound(self) -> Bool {
  heard = @earshot.plots
  @picks.size == @sites.size
    and @settled <= @sites.size <= @count
    and @decided.all_distinct(site => site)
    and (every site in @decided { heard.has(site) })
    and (every site: Site {
      @waiting.has(site) == (heard.has(site) and not @decided.has(site))
    })
    and hears_exactly(@earshot.radio, heard, heard.size, @sites, @sites.size)
    and (every i, pick in @picks {
      pick.at < @decided.size
        and pick.heard_before <= heard.size
        and @decided[pick.at] == @sites[i]
        and (every at in 0..=pick.at { heard[..pick.heard_before].has(@decided[at]) })
        and hears_exactly(@earshot.radio, heard, pick.heard_before, @sites, i)
    })
    and (every j in 0..@picks.size, i in 0..j {
      @picks[i].at < @picks[j].at and @picks[i].heard_before <= @picks[j].heard_before
    })
    and (every i in @settled..@picks.size { @picks[i].at == @decided.size - @picks.size + i })
}

// The bearings are for these layouts, and any beeline leads on from `sites` to plots that are new.
spec fn Layouts.has_true_bearings(self) -> Bool {
  bearings = @bearings else return @with_beeline.is_empty()
  bearings.radio == @earshot.radio
    and bearings.count == @count
    and if not @with_beeline.is_empty() {
      @sites.is_prefix_of(@with_beeline)
        and bearings.has_beeline(@with_beeline, @sites.size)
        and every plot in @decided {
          is_in_earshot(bearings.radio, @sites[..@sites.size - 1], plot)
        }
    }
}

pub spec fn Layouts.has_same_aim(self, other: Layouts) -> Bool {
  @earshot.radio == other.earshot.radio and @count == other.count and @kept() == other.kept()
}

// `layout` has each plot that was chosen, and none that was passed over.
spec fn Layouts.fits(self, layout: [Site]) -> Bool {
  every at in 0..@decided.size { layout.has(@decided[at]) == @sites.has(@decided[at]) }
}

// `layout` is wanted, and either fits or comes after those that do.
spec fn Layouts.fits_or_follows(self, layout: [Site]) -> Bool {
  @is_wanted(layout) and is_pending(layout, @decided, @decided.size, @sites)
}

// If `layout` has a plot that was passed over, it also lacks a site that was chosen before that.
spec fn is_pending(layout: [Site], decided: [Site], end: Int, sites: [Site]) -> Bool {
  every at in 0..min(end, decided.size) {
    if layout.has(decided[at]) and not sites.has(decided[at]) {
      any earlier in 0..at {
        sites.has(decided[earlier]) and not layout.has(decided[earlier])
      }
    }
  }
}

proof fn sites_are_valid(layouts: Layouts) {
  claim layouts.earshot.radio.is_valid(layouts.sites, layouts.sites.size)
  claim layouts.earshot.radio.is_chain(layouts.sites)

  radio.chain_is_valid(layouts.earshot.radio, layouts.sites)
}

proof fn sites_are_growing(layouts: Layouts) {
  claim if layouts.bearings is some(bearings) {
    bearings.is_growing(layouts.earshot, layouts.waiting, layouts.sites)
  }

  claim every layout: List<Site> {
    if layouts.fits(layout) { has_all(layout, layouts.sites) }
  }
}

pub proof fn current_is_full(layouts: Layouts, layout: [Site]) {
  claim if layouts.is_current(layout) {
    layouts.current().size == layouts.count and has_all(layout, layouts.current())
  }

  if layouts.is_current(layout) { pigeonhole(layout, site => site, layouts.current()) }
}

// The current layout fits, and so does any other that has all its sites.
proof fn current_fits(layouts: Layouts, layout: [Site]) {
  require layouts.current().all_distinct(site => site), layouts.is_wanted(layout)
  claim if layouts.is_current(layout) { layouts.fits(layout) and not layouts.is_ahead(layout) }
  claim if layouts.current().size == layouts.count and has_all(layout, layouts.current()) {
    layouts.is_current(layout)
  }

  spec current = layouts.current()
  current_is_full(layouts, layout)
  if layouts.bearings is some(bearings) and not layouts.with_beeline.is_empty() {
    beeline_is_sound(bearings, layouts.with_beeline, layouts.sites.size)
  }

  if current.size == layouts.count and has_all(layout, current) {
    prove every site in layout { current.has(site) } by {
      if not current.has(site) { pigeonhole(current + [site], each => each, layout) }
    }
  }
}

proof fn beeline_is_current(layouts: Layouts) {
  require not layouts.with_beeline.is_empty()
  claim layouts.is_wanted(layouts.with_beeline)
  claim every layout: List<Site> {
    layouts.is_current(layout)
      == (layouts.is_wanted(layout)
        and layouts.fits(layout)
        and has_all(layout, layouts.with_beeline))
  }

  claim every layout: List<Site> {
    if layouts.fits(layout) { has_all(layout, layouts.sites) }
  }

  if layouts.bearings is some(bearings) {
    beeline_is_sound(bearings, layouts.with_beeline, layouts.sites.size)
    radio.chain_is_valid(bearings.radio, layouts.with_beeline)
  }

  prove every layout: List<Site> {
    layouts.is_current(layout)
      == (layouts.is_wanted(layout)
        and layouts.fits(layout)
        and has_all(layout, layouts.with_beeline))
  } by {
    current_is_full(layouts, layout)
    if layouts.is_wanted(layout) { current_fits(layouts, layout) }
  }
}

// If no plot is waiting, a layout that has none that was passed over has only the chosen sites.
proof fn only_sites_are_left(layouts: Layouts, layout: [Site]) {
  spec decided = layouts.decided

  require layouts.earshot.radio.is_valid(layout, layouts.count), layouts.waiting.is_empty()
  require every at in 0..layouts.decided.size {
    if layout.has(decided[at]) { layouts.sites.has(decided[at]) }
  }

  claim has_all(layouts.sites, layout) and has_all(layout, layouts.sites)
  claim layouts.sites.size == layouts.count

  radio.stays_within(layouts.earshot.radio, layout, layouts.sites)
  pigeonhole(layout, site => site, layouts.sites)
}

proof fn filled_is_current(layouts: Layouts) {
  spec is_full = layouts.sites.size == layouts.count

  require layouts.with_beeline.is_empty(), includes(layouts.sites, layouts.kept())
  require is_full or layouts.waiting.is_empty()

  claim if is_full { layouts.is_wanted(layouts.sites) }
  claim every layout: List<Site> {
    layouts.fits_or_follows(layout)
      == ((is_full and layouts.is_current(layout)) or layouts.is_ahead(layout))
  }

  sites_are_valid(layouts)
  prove every layout: List<Site> {
    if layouts.is_wanted(layout) {
      layouts.fits(layout) == (is_full and layouts.is_current(layout))
    }
  } by {
    current_fits(layouts, layout)
    if layouts.fits(layout) and not is_full { only_sites_are_left(layouts, layout) }
  }
}

// The sites after the first `settled` were chosen one after another, with no plot passed over
// since.
proof fn latest_are_chosen(layouts: Layouts) {
  claim every at in layouts.decided.size - layouts.sites.size + layouts.settled
      ..layouts.decided.size {
    0 <= at and layouts.sites.has(layouts.decided[at])
  }

  prove every at in layouts.decided.size - layouts.sites.size + layouts.settled
      ..layouts.decided.size {
    0 <= at and layouts.sites.has(layouts.decided[at])
  } by {
    prove layouts.picks[at - layouts.decided.size + layouts.sites.size].at == at
  }
}

proof fn nothing_is_left(layouts: Layouts, layout: [Site]) {
  require layouts.with_beeline.is_empty()
  claim if layouts.open_sites() == 0 { not layouts.is_ahead(layout) }

  if layouts.open_sites() == 0 and layouts.is_ahead(layout) and layouts.waiting.is_empty() {
    latest_are_chosen(layouts)
    only_sites_are_left(layouts, layout)
  }
}

// Which of the plots up to one of the picks are among the sites before it.
proof fn chosen_before(layouts: Layouts, settled: Int) {
  require 0 <= settled < layouts.sites.size

  spec decided = layouts.decided
  spec end = layouts.picks[settled].at
  claim every at in 0..end {
    layouts.sites[..settled].has(decided[at]) == layouts.sites.has(decided[at])
  }

  claim layouts.sites.has(decided[end]) and not layouts.sites[..settled].has(decided[end])
}

proof fn skips_only_fitting(layouts: Layouts, layout: [Site]) {
  require layouts.with_beeline.is_empty(), layouts.open_sites() > 0

  spec settled = layouts.open_sites() - 1
  spec decided = layouts.decided
  spec end = layouts.picks[settled].at
  claim layouts.is_ahead(layout)
    == (layouts.is_wanted(layout)
      and is_pending(layout, decided, end + 1, layouts.sites[..settled]))

  chosen_before(layouts, settled)
  spec sites = layouts.sites

  // A layout that has every site up to the one that's passed over drops out, and can only be one
  // that fits. Any other is pending just if it was before.
  if every at in 0..end + 1 {
    if sites.has(decided[at]) { layout.has(decided[at]) }
  } {
    if layouts.is_ahead(layout) {
      latest_are_chosen(layouts)
      prove every i in 0..settled + 1 { layout.has(sites[i]) } by {
        prove layouts.picks[i].at <= end
      }

      prove every at in 0..layouts.decided.size {
        if layout.has(decided[at]) { sites.has(decided[at]) }
      }

      if layouts.waiting.is_empty() { only_sites_are_left(layouts, layout) }
    }
  }
}

// Whether two lists agree on which of the first `plot_count` plots they have.
spec fn agree_on(plot_count: Size, a: [Site], b: [Site]) -> Bool {
  every site in 0..plot_count { a.has(site) == b.has(site) }
}

proof fn one_set_agrees(plot_count: Size, sites: [Site]) {
  claim plot_sets(plot_count).count(set => agree_on(plot_count, set, sites)) == 1
  decreases plot_count

  if plot_count > 0 {
    spec last: Site = plot_count - 1
    spec fewer = plot_sets(last)
    one_set_agrees(last, sites)
    prove every set in fewer {
      agree_on(plot_count, set, sites) == (agree_on(last, set, sites) and not sites.has(last))
    }

    prove every set in fewer {
      agree_on(plot_count, set + [last], sites) == (agree_on(last, set, sites) and sites.has(last))
    }

    prove fewer.count(set => agree_on(plot_count, set, sites))
      == if sites.has(last) { 0 } else { 1 }
    prove fewer.map(set => set + [last]).count(set => agree_on(plot_count, set, sites))
      == if sites.has(last) { 1 } else { 0 }
  }
}

proof fn current_if_agrees(layouts: Layouts, set: [Site]) {
  spec plot_count = layouts.earshot.radio.places.size
  spec current = layouts.current()

  require layouts.is_wanted(current)
  require set.size <= plot_count,
    set.all_distinct(site => site),
    every site in set { site < plot_count }

  claim layouts.is_current(set) == agree_on(plot_count, set, current)
  claim not (layouts.is_current(set) and layouts.is_ahead(set))

  current_is_full(layouts, set)
  if layouts.bearings is some(bearings) and not layouts.with_beeline.is_empty() {
    beeline_is_sound(bearings, layouts.with_beeline, layouts.sites.size)
  }

  if agree_on(plot_count, set, current) {
    pigeonhole(set, site => site, current)
    pigeonhole(current, site => site, set)
    radio.chain_has_paths(layouts.earshot.radio, set, current)
  }
}

// Just one of the sets of plots is the current layout.
proof fn current_counts_once(layouts: Layouts, is_counted: fn([Site]) -> Bool) {
  spec plot_count = layouts.earshot.radio.places.size
  spec sets = plot_sets(plot_count)

  require layouts.is_wanted(layouts.current())
  require every set in sets {
    is_counted(set) == (layouts.is_current(set) or layouts.is_ahead(set))
  }

  claim sets.count(set => is_counted(set)) == 1 + layouts.count_ahead()

  prove every set in sets {
    layouts.is_current(set) == agree_on(plot_count, set, layouts.current())
      and not (layouts.is_current(set) and layouts.is_ahead(set))
  } by {
    current_if_agrees(layouts, set)
  }

  one_set_agrees(plot_count, layouts.current())
  prove sets.count(set => layouts.is_current(set)) == 1
  counts_add_up(sets, is_counted, set => layouts.is_current(set), set => layouts.is_ahead(set))
}

proof fn counts_add_up(
  sets: [List<Site>],
  whole: fn([Site]) -> Bool,
  a: fn([Site]) -> Bool,
  b: fn([Site]) -> Bool,
) {
  require every set in sets { Int(whole(set)) == Int(a(set)) + Int(b(set)) }
  claim sets.count(set => whole(set)) == sets.count(set => a(set)) + sets.count(set => b(set))
  decreases sets.size

  if sets.size > 0 { counts_add_up(sets[..sets.size - 1], whole, a, b) }
}
