// Why filling treats each night by itself, and leaves a complete one as it is.
part of gaps

proof fn filters_swap<T: Exact>(xs: [T], f: fn(T) -> Bool, g: fn(T) -> Bool) {
  claim identical(xs.filter(f).filter(g), xs.filter(g).filter(f))
  claim identical(xs.filter(f).filter(g), xs.filter(x => g(x) and f(x)))
  decreases xs.size

  if xs.size > 0 { filters_swap(xs[..xs.size - 1], f, g) }
}

// Two lists that match item by item still do when the same items are dropped from both.
proof fn filter_in_step<A: Exact, B: Exact>(
  xs: [A],
  ys: [B],
  matches: fn(A, B) -> Bool,
  f: fn(A) -> Bool,
  g: fn(B) -> Bool,
) {
  require xs.size == ys.size, every at, x in xs { matches(x, ys[at]) and f(x) == g(ys[at]) }
  claim xs.filter(f).size == ys.filter(g).size
    and every at, x in xs.filter(f) { matches(x, ys.filter(g)[at]) }
  decreases xs.size

  if xs.size > 0 {
    filter_in_step(xs[..xs.size - 1], ys[..ys.size - 1], matches, f, g)
  }
}

proof fn filled_once(
  a: [Night],
  b: [Night],
  nights: [LoggedNight],
  plots: [Plot],
  kept: [Site],
  fitting: [LoggedNight],
) {
  require are_filled(a, nights, plots, kept, fitting), are_filled(b, nights, plots, kept, fitting)
  claim a == b
}

proof fn read_once(a: [Night], b: [Night], nights: [LoggedNight]) {
  require are_as_read(a, nights), are_as_read(b, nights)
  claim a == b
}

// The fitting nights that come out are those that the log's fitting nights alone would give.
proof fn filled_fitting(
  filled: [Night],
  logged: [LoggedNight],
  hold_every: DayInterval,
  plots: [Plot],
  kept: [Site],
  fitting: [LoggedNight],
) {
  require are_filled(filled, logged.filter(night => used(night, kept)), plots, kept, fitting)
  claim are_filled(
    filled.filter(night => night.date.day % hold_every != 0),
    logged.filter(night => night.date.day % hold_every != 0).filter(night => used(night, kept)),
    plots,
    kept,
    fitting,
  )

  filters_swap(logged, night => night.date.day % hold_every != 0, night => used(night, kept))
  filter_in_step(
    filled,
    logged.filter(night => used(night, kept)),
    (made, night) => is_filled(made, night, plots, kept, fitting),
    night => night.date.day % hold_every != 0,
    night => night.date.day % hold_every != 0,
  )
}

proof fn read_fitting(nights: [Night], logged: [LoggedNight], hold_every: DayInterval) {
  require are_as_read(nights, logged.filter(night => not night.lows.has(none)))
  claim are_as_read(
    nights.filter(night => night.date.day % hold_every != 0),
    logged
      .filter(night => night.date.day % hold_every != 0)
      .filter(night => not night.lows.has(none)),
  )

  filters_swap(logged, night => night.date.day % hold_every != 0, night => not night.lows.has(none))
  filter_in_step(
    nights,
    logged.filter(night => not night.lows.has(none)),
    (made, night) => is_as_read(made, night),
    night => night.date.day % hold_every != 0,
    night => night.date.day % hold_every != 0,
  )
}

proof fn complete_is_as_read(
  filled: Night,
  night: LoggedNight,
  plots: [Plot],
  kept: [Site],
  fitting: [LoggedNight],
) {
  require is_filled(filled, night, plots, kept, fitting), not night.lows.has(none)
  require kept.size == night.lows.size, every at, plot in kept { plot == at }
  claim is_as_read(filled, night)

  filter_none(range_list(0, kept.size), at => not has_reading(night, kept.get(at) else 0))
}

// The night's real readings are those that the log has for the `kept` plots.
spec fn has_same_readings(night: Night, logged: LoggedNight, kept: [Site]) -> Bool {
  night.lows.size == kept.size and every at, plot in kept {
    recount.is_read(night, at) == has_reading(logged, plot)
      and if has_reading(logged, plot) { night.lows[at].units == units_of(logged, plot) }
  }
}

proof fn frosts_are_split(
  spring: Spring,
  logged: [LoggedNight],
  kept: [Site],
  is_used_night: fn(LoggedNight) -> Bool,
) {
  spec taken = logged.filter(night => is_used_night(night))
  spec left = logged.filter(night => not is_used_night(night))

  require spring.plots.size == kept.size, are_narrowed(spring.left_out, left, kept)
  require spring.nights.size == taken.size
  require every at, night in taken { has_same_readings(spring.nights[at], night, kept) }

  claim loses_no_frost(spring, logged, kept)

  prove every line: Celsius {
    kept.sum(plot => logged_frosts(logged, plot, line))
      == frost_count(spring.nights, spring.plots.size, line) + spring.lost_frost_count(line)
  } by {
    prove every at, plot in kept {
      logged_frosts(logged, plot, line)
        == plot_frosts(spring.nights, at, line) + logged_frosts(spring.left_out, at, line)
    } by {
      prove logged_frosts(logged, plot, line)
        == logged_frosts(taken, plot, line) + logged_frosts(left, plot, line)
      prove logged_frosts(taken, plot, line) == plot_frosts(spring.nights, at, line)
      prove logged_frosts(left, plot, line) == logged_frosts(spring.left_out, at, line)
    }
  }
}
