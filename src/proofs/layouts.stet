// Why going through the layouts leaves none out, and repeats none.
part of layouts

// The first `size` of `heard` are the plots that hear the house or one of the first `chosen` sites.
spec fn hears_exactly(radio: Radio, heard: [Site], size: Int, sites: [Site], chosen: Int) -> Bool {
  0 <= size <= heard.size and 0 <= chosen <= sites.size and every site: Site {
    heard[..size].has(site)
      == (radio.is_hop_to_house(site) or any relay in sites[..chosen] { radio.is_hop(site, relay) })
  }
}

spec fn Layouts.is_sound(self) -> Bool {
  heard = @earshot.plots
  @picks.size == @sites.size
    and @settled <= @sites.size <= @count
    and @decided.all_distinct(site => site)
    and (every site in @decided { heard.has(site) })
    and (every site: Site {
      @waiting.has(site) == (heard.has(site) and not @decided.has(site))
    })
    and hears_exactly(@earshot.radio, heard, heard.size, @sites, @sites.size)
    and (every i, pick in @picks {
      pick.at < @decided.size
        and pick.heard_before <= heard.size
        and @decided[pick.at] == @sites[i]
        and (every at in 0..=pick.at { heard[..pick.heard_before].has(@decided[at]) })
        and hears_exactly(@earshot.radio, heard, pick.heard_before, @sites, i)
    })
    and (every j in 0..@picks.size, i in 0..j {
      @picks[i].at < @picks[j].at and @picks[i].heard_before <= @picks[j].heard_before
    })
    and (every i in @settled..@picks.size { @picks[i].at == @decided.size - @picks.size + i })
}

// If `layout` has a plot that was passed over, it also lacks a site that was chosen before that.
spec fn is_pending(layout: [Site], decided: [Site], end: Int, sites: [Site]) -> Bool {
  every at in 0..min(end, decided.size) {
    if layout.has(decided[at]) and not sites.has(decided[at]) {
      any earlier in 0..at {
        sites.has(decided[earlier]) and not layout.has(decided[earlier])
      }
    }
  }
}

proof fn sites_are_valid(layouts: Layouts) {
  claim layouts.earshot.radio.is_valid(layouts.sites, layouts.sites.size)
  claim layouts.earshot.radio.is_chain(layouts.sites)

  radio.chain_is_valid(layouts.earshot.radio, layouts.sites)
}

pub proof fn current_is_full(layouts: Layouts, layout: [Site]) {
  claim if layouts.is_current(layout) {
    layouts.sites.size == layouts.count and every site in layouts.sites { layout.has(site) }
  }

  if layouts.is_current(layout) { pigeonhole(layout, site => site, layouts.sites) }
}

// A layout that has none of the plots that were passed over is the current one, unless that's full
// and the layout lacks one of its sites.
proof fn only_current_fits(layouts: Layouts, layout: [Site]) {
  spec decided = layouts.decided

  require layouts.earshot.radio.is_valid(layout, layouts.count)
  require every at in 0..layouts.decided.size {
    if layout.has(decided[at]) { layouts.sites.has(decided[at]) }
  }

  require layouts.waiting.is_empty()
    or (layouts.sites.size == layouts.count and every site in layouts.sites { layout.has(site) })

  claim layouts.is_current(layout)

  if layouts.waiting.is_empty() {
    radio.stays_within(layouts.earshot.radio, layout, layouts.sites)
  } else {
    prove every site in layout { layouts.sites.has(site) } by {
      if not layouts.sites.has(site) { pigeonhole(layouts.sites + [site], each => each, layout) }
    }
  }
}

// The sites after the first `settled` were chosen one after another, with no plot passed over
// since.
proof fn latest_are_chosen(layouts: Layouts) {
  claim every at in layouts.decided.size - layouts.sites.size + layouts.settled
      ..layouts.decided.size {
    0 <= at and layouts.sites.has(layouts.decided[at])
  }

  prove every at in layouts.decided.size - layouts.sites.size + layouts.settled
      ..layouts.decided.size {
    0 <= at and layouts.sites.has(layouts.decided[at])
  } by {
    prove layouts.picks[at - layouts.decided.size + layouts.sites.size].at == at
  }
}

proof fn nothing_is_left(layouts: Layouts, layout: [Site]) {
  require layouts.sites.size == layouts.count or layouts.waiting.is_empty()
  claim if layouts.open_sites() == 0 { not layouts.is_ahead(layout) }

  if layouts.open_sites() == 0 and layouts.is_ahead(layout) {
    latest_are_chosen(layouts)

    only_current_fits(layouts, layout)
  }
}

// Which of the plots up to one of the picks are among the sites before it.
proof fn chosen_before(layouts: Layouts, settled: Int) {
  require 0 <= settled < layouts.sites.size

  spec decided = layouts.decided
  spec end = layouts.picks[settled].at
  claim every at in 0..end {
    layouts.sites[..settled].has(decided[at]) == layouts.sites.has(decided[at])
  }

  claim layouts.sites.has(decided[end]) and not layouts.sites[..settled].has(decided[end])
}

proof fn skips_only_current(layouts: Layouts, layout: [Site]) {
  require layouts.sites.size == layouts.count or layouts.waiting.is_empty()
  require layouts.open_sites() > 0

  spec settled = layouts.open_sites() - 1
  spec decided = layouts.decided
  spec end = layouts.picks[settled].at
  spec is_valid = layouts.earshot.radio.is_valid(layout, layouts.count)
  claim layouts.is_ahead(layout)
    == (is_valid and is_pending(layout, decided, end + 1, layouts.sites[..settled]))

  chosen_before(layouts, settled)
  spec sites = layouts.sites

  // A layout that has every site up to the one that's passed over drops out, and can only be the
  // current one. Any other is pending just if it was before.
  if every at in 0..end + 1 {
    if sites.has(decided[at]) { layout.has(decided[at]) }
  } {
    if layouts.is_ahead(layout) {
      latest_are_chosen(layouts)
      prove every i in 0..settled + 1 { layout.has(sites[i]) } by {
        prove layouts.picks[i].at <= end
      }

      prove every at in 0..layouts.decided.size {
        if layout.has(decided[at]) { sites.has(decided[at]) }
      }

      only_current_fits(layouts, layout)
    }
  } else {
    current_is_full(layouts, layout)
  }
}

// Whether two lists agree on which of the first `plot_count` plots they have.
spec fn agree_on(plot_count: Size, a: [Site], b: [Site]) -> Bool {
  every site in 0..plot_count { a.has(site) == b.has(site) }
}

proof fn one_set_agrees(plot_count: Size, sites: [Site]) {
  claim plot_sets(plot_count).count(set => agree_on(plot_count, set, sites)) == 1
  decreases plot_count

  if plot_count > 0 {
    spec last: Site = plot_count - 1
    spec fewer = plot_sets(last)
    one_set_agrees(last, sites)
    prove every set in fewer {
      agree_on(plot_count, set, sites) == (agree_on(last, set, sites) and not sites.has(last))
    }

    prove every set in fewer {
      agree_on(plot_count, set + [last], sites) == (agree_on(last, set, sites) and sites.has(last))
    }

    prove fewer.count(set => agree_on(plot_count, set, sites))
      == if sites.has(last) { 0 } else { 1 }
    prove fewer.map(set => set + [last]).count(set => agree_on(plot_count, set, sites))
      == if sites.has(last) { 1 } else { 0 }
    count_join(fewer, fewer.map(set => set + [last]), set => agree_on(plot_count, set, sites))
  }
}

proof fn current_if_agrees(layouts: Layouts, set: [Site]) {
  spec plot_count = layouts.earshot.radio.places.size

  require set.size <= plot_count,
    set.all_distinct(site => site),
    every site in set { site < plot_count }

  claim layouts.is_current(set)
    == (layouts.sites.size == layouts.count and agree_on(plot_count, set, layouts.sites))

  current_is_full(layouts, set)
  sites_are_valid(layouts)
  if layouts.sites.size == layouts.count and agree_on(plot_count, set, layouts.sites) {
    prove every site in layouts.sites { site < plot_count and set.has(site) }
    pigeonhole(set, site => site, layouts.sites)
    pigeonhole(layouts.sites, site => site, set)
    radio.chain_has_paths(layouts.earshot.radio, set, layouts.sites)
  }
}

// Just one of the sets of plots is the current layout.
proof fn current_counts_once(layouts: Layouts, is_due: fn([Site]) -> Bool) {
  spec plot_count = layouts.earshot.radio.places.size
  spec sets = plot_sets(plot_count)

  require every set in sets {
    is_due(set) == (layouts.is_current(set) or layouts.is_ahead(set))
  }

  claim sets.count(set => is_due(set))
    == Int(layouts.sites.size == layouts.count) + layouts.count_ahead()

  prove every set in sets {
    layouts.is_current(set)
      == (layouts.sites.size == layouts.count and agree_on(plot_count, set, layouts.sites))
  } by {
    current_if_agrees(layouts, set)
  }

  one_set_agrees(plot_count, layouts.sites)
  prove sets.count(set => layouts.is_current(set)) == Int(layouts.sites.size == layouts.count)
  counts_add_up(sets, is_due, set => layouts.is_current(set), set => layouts.is_ahead(set))
}

proof fn counts_add_up(
  sets: [List<Site>],
  whole: fn([Site]) -> Bool,
  a: fn([Site]) -> Bool,
  b: fn([Site]) -> Bool,
) {
  require every set in sets { Int(whole(set)) == Int(a(set)) + Int(b(set)) }
  claim sets.count(set => whole(set)) == sets.count(set => a(set)) + sets.count(set => b(set))
  decreases sets.size

  if sets.size > 0 { counts_add_up(sets[..sets.size - 1], whole, a, b) }
}
