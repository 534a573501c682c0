// Why filling treats each night by itself, loses no frost and leaves a complete log as it is. The
// three promises come first, and then their lemmas.
part of gaps

// Two logs with the same fitting nights give the same plots and the same filled fitting nights,
// which are all that the choice is made from.
pub proof fn held_back_nights_are_ignored(
  plots: [Plot],
  a: [LoggedNight],
  b: [LoggedNight],
  hold_every: DayInterval,
) {
  require every night in a { night.lows.size == plots.size }
  require every night in b { night.lows.size == plots.size }
  require a.filter(night => night.date.day % hold_every != 0)
    == b.filter(night => night.date.day % hold_every != 0)
  require fill(plots, a, hold_every) returns _, fill(plots, b, hold_every) returns _

  spec first = fill(plots, a, hold_every)
  spec second = fill(plots, b, hold_every)
  claim first.plots == second.plots and first.set_aside == second.set_aside
  claim first.nights.filter(night => night.date.day % hold_every != 0)
    == second.nights.filter(night => night.date.day % hold_every != 0)

  spec fitting = fitting_nights(a, hold_every)
  spec remaining = all_sites(plots).filter(plot => remains(plot, fitting))
  spec shared = a.filter(night => night.date.day % hold_every != 0)
  spec from_a = first.nights.filter(night => night.date.day % hold_every != 0)
  spec from_b = second.nights.filter(night => night.date.day % hold_every != 0)
  filters_swap(a, night => night.date.day % hold_every != 0, night => gap_spec.is_usable(night))
  filters_swap(b, night => night.date.day % hold_every != 0, night => gap_spec.is_usable(night))
  prove fitting == fitting_nights(b, hold_every)
  if fitting.is_empty() {
    read_fitting(first.nights, a, hold_every)
    read_fitting(second.nights, b, hold_every)
    read_once(from_a, from_b, shared.filter(night => not night.lows.has(none)))
  } else {
    filled_fitting(first.nights, a, hold_every, plots, remaining, fitting)
    filled_fitting(second.nights, b, hold_every, plots, remaining, fitting)
    filled_once(
      from_a,
      from_b,
      shared.filter(night => gap_spec.is_used(night, remaining)),
      plots,
      remaining,
      fitting,
    )
  }
}

pub proof fn every_frost_is_counted(plots: [Plot], logged: [LoggedNight], hold_every: DayInterval) {
  require every night in logged { night.lows.size == plots.size }
  require fill(plots, logged, hold_every) returns _, leave_out(plots, logged) returns _

  spec fitting = fitting_nights(logged, hold_every)
  spec all = all_sites(plots)
  spec remaining = all.filter(plot => remains(plot, fitting))
  claim loses_no_frost(leave_out(plots, logged), logged, all)
  claim loses_no_frost(
    fill(plots, logged, hold_every),
    logged,
    if fitting.is_empty() { all } else { remaining },
  )

  spec plain = leave_out(plots, logged)
  prove are_narrowed(plain.left_out, logged.filter(night => night.lows.has(none)), all)
  frosts_are_split(plain, logged, all, night => not night.lows.has(none))
  if not fitting.is_empty() {
    frosts_are_split(
      fill(plots, logged, hold_every),
      logged,
      remaining,
      night => gap_spec.is_used(night, remaining),
    )
  }
}

pub proof fn no_blanks_change_nothing(
  plots: [Plot],
  logged: [LoggedNight],
  hold_every: DayInterval,
) {
  require every night in logged { night.lows.size == plots.size and not night.lows.has(none) }
  require fill(plots, logged, hold_every) returns _, leave_out(plots, logged) returns _
  claim fill(plots, logged, hold_every) == leave_out(plots, logged)

  spec fitting = fitting_nights(logged, hold_every)
  if not fitting.is_empty() {
    spec filled = fill(plots, logged, hold_every)
    spec plain = leave_out(plots, logged)
    spec all = all_sites(plots)
    prove every night in logged, plot in all { has_reading(night, plot) }
    prove every plot in all { remains(plot, fitting) } by {
      prove every night in fitting { has_reading(night, plot) }
    }

    filter_all(all, plot => remains(plot, fitting))
    filter_none(all, plot => not remains(plot, fitting))
    prove plots.size > 0 by { prove gap_spec.is_usable(fitting[0]) }
    prove every night in logged { gap_spec.is_used(night, all) } by {
      prove has_reading(night, all[0])
      prove gap_spec.is_usable(night)
    }

    filter_all(logged, night => gap_spec.is_used(night, all))
    filter_none(logged, night => not gap_spec.is_used(night, all))
    filter_all(logged, night => not night.lows.has(none))
    filter_none(logged, night => night.lows.has(none))
    prove are_filled(filled.nights, logged, plots, all, fitting)
    prove every at, night in filled.nights { is_as_read(night, logged[at]) } by {
      complete_is_as_read(night, logged[at], plots, all, fitting)
    }

    read_once(filled.nights, plain.nights, logged)
    prove filled.plots == plots
    prove filled.left_out == plain.left_out and filled.set_aside == plain.set_aside
  }
}

proof fn filters_swap<T: Exact>(xs: [T], f: fn(T) -> Bool, g: fn(T) -> Bool) {
  claim identical(xs.filter(f).filter(g), xs.filter(g).filter(f))
  claim identical(xs.filter(f).filter(g), xs.filter(x => g(x) and f(x)))
  decreases xs.size

  if xs.size > 0 { filters_swap(xs[..xs.size - 1], f, g) }
}

// Two lists that match item by item still do when the same items are dropped from both.
proof fn filter_in_step<A: Exact, B: Exact>(
  xs: [A],
  ys: [B],
  matches: fn(A, B) -> Bool,
  f: fn(A) -> Bool,
  g: fn(B) -> Bool,
) {
  require xs.size == ys.size, every at, x in xs { matches(x, ys[at]) and f(x) == g(ys[at]) }
  claim xs.filter(f).size == ys.filter(g).size
    and every at, x in xs.filter(f) { matches(x, ys.filter(g)[at]) }
  decreases xs.size

  if xs.size > 0 {
    filter_in_step(xs[..xs.size - 1], ys[..ys.size - 1], matches, f, g)
  }
}

proof fn filled_once(
  a: [Night],
  b: [Night],
  nights: [LoggedNight],
  plots: [Plot],
  remaining: [Site],
  fitting: [LoggedNight],
) {
  require are_filled(a, nights, plots, remaining, fitting),
    are_filled(b, nights, plots, remaining, fitting)
  claim a == b
}

proof fn read_once(a: [Night], b: [Night], nights: [LoggedNight]) {
  require are_as_read(a, nights), are_as_read(b, nights)
  claim a == b
}

// The fitting nights that come out are those that the log's fitting nights alone would give.
proof fn filled_fitting(
  filled: [Night],
  logged: [LoggedNight],
  hold_every: DayInterval,
  plots: [Plot],
  remaining: [Site],
  fitting: [LoggedNight],
) {
  require are_filled(
    filled,
    logged.filter(night => gap_spec.is_used(night, remaining)),
    plots,
    remaining,
    fitting,
  )
  claim are_filled(
    filled.filter(night => night.date.day % hold_every != 0),
    logged
      .filter(night => night.date.day % hold_every != 0)
      .filter(night => gap_spec.is_used(night, remaining)),
    plots,
    remaining,
    fitting,
  )

  filters_swap(
    logged,
    night => night.date.day % hold_every != 0,
    night => gap_spec.is_used(night, remaining),
  )
  filter_in_step(
    filled,
    logged.filter(night => gap_spec.is_used(night, remaining)),
    (made, night) => is_filled(made, night, plots, remaining, fitting),
    night => night.date.day % hold_every != 0,
    night => night.date.day % hold_every != 0,
  )
}

proof fn read_fitting(nights: [Night], logged: [LoggedNight], hold_every: DayInterval) {
  require are_as_read(nights, logged.filter(night => not night.lows.has(none)))
  claim are_as_read(
    nights.filter(night => night.date.day % hold_every != 0),
    logged
      .filter(night => night.date.day % hold_every != 0)
      .filter(night => not night.lows.has(none)),
  )

  filters_swap(logged, night => night.date.day % hold_every != 0, night => not night.lows.has(none))
  filter_in_step(
    nights,
    logged.filter(night => not night.lows.has(none)),
    (made, night) => is_as_read(made, night),
    night => night.date.day % hold_every != 0,
    night => night.date.day % hold_every != 0,
  )
}

proof fn complete_is_as_read(
  filled: Night,
  night: LoggedNight,
  plots: [Plot],
  remaining: [Site],
  fitting: [LoggedNight],
) {
  require is_filled(filled, night, plots, remaining, fitting), not night.lows.has(none)
  require remaining.size == night.lows.size, every at, plot in remaining { plot == at }
  claim is_as_read(filled, night)

  filter_none(range_list(0, remaining.size), at => not has_reading(night, remaining.get(at) else 0))
}

// The night's real readings are those that the log has for the `remaining` plots.
spec fn has_same_readings(night: Night, logged: LoggedNight, remaining: [Site]) -> Bool {
  night.lows.size == remaining.size and every at, plot in remaining {
    recount.is_read(night, at) == has_reading(logged, plot)
      and if has_reading(logged, plot) { night.lows[at].units == units_of(logged, plot) }
  }
}

proof fn frosts_are_split(
  spring: Spring,
  logged: [LoggedNight],
  remaining: [Site],
  is_used_night: fn(LoggedNight) -> Bool,
) {
  spec taken = logged.filter(night => is_used_night(night))
  spec left = logged.filter(night => not is_used_night(night))

  require spring.plots.size == remaining.size, are_narrowed(spring.left_out, left, remaining)
  require spring.nights.size == taken.size
  require every at, night in taken { has_same_readings(spring.nights[at], night, remaining) }

  claim loses_no_frost(spring, logged, remaining)

  prove every line: Celsius {
    remaining.sum(plot => logged_frosts(logged, plot, line))
      == frost_count(spring.nights, spring.plots.size, line)
        + gap_spec.frosts_left_out(spring, line)
  } by {
    prove every at, plot in remaining {
      logged_frosts(logged, plot, line)
        == plot_frosts(spring.nights, at, line) + logged_frosts(spring.left_out, at, line)
    } by {
      prove logged_frosts(logged, plot, line)
        == logged_frosts(taken, plot, line) + logged_frosts(left, plot, line)
      prove logged_frosts(taken, plot, line) == plot_frosts(spring.nights, at, line)
      prove logged_frosts(left, plot, line) == logged_frosts(spring.left_out, at, line)
    }
  }
}
