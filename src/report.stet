// Puts a comparison into words and tables, or a refusal into one line.
import unicode
import ./doubt { doubtful_dates }
import ./gap_spec
import ./gaps { Spring }
import ./radio { Radio }
import ./recount { is_read }
import ./scoring { Score }
import ./study { Comparison, Layout, Obstacle, Refusal, Request }
import ./vineyard { LoggedNight, Night, NightDate, Plot, PlotCount, Site, as_printed }

part proofs/report

pub fn text(request: Request, spring: Spring, comparison: Comparison, fills_gaps: Bool) -> Text {
  // Each layout's table is printed under its own heading.
  claim any layout_table(radio, named, layout) returned table {
    radio == request.radio
      and named == spring.plots
      and layout == comparison.old_layout
      and result.contains("Old layout, in the coldest plots\n" + table)
  }

  claim any layout_table(radio, named, layout) returned table {
    radio == request.radio
      and named == spring.plots
      and layout == comparison.new_layout
      and result.contains(new_heading(request, spring.plots) + table)
  }

  claim if comparison.has_too_many_layouts { result.contains(note_line(too_many_layouts)) }

  // Each note on doubtful readings is printed.
  claim any doubt_notes(named, nights) returned made {
    named == spring.plots
      and nights == spring.nights
      and every note in made { result.contains(note_line(note)) }
  }

  // So is the note that's made from the new sites that spoke from estimates.
  claim any flattery_note(named, night_count) returned made {
    are_flattered(named, spring, comparison.new_layout.sites)
      and night_count == spring.nights.size
      and if made is some(note) { result.contains(note_line(note)) }
  }

  // And the one that's made from the frosts that were left out, and those that were scored.
  claim any lost_frosts_note(lost, scored, _) returned made {
    lost == gap_spec.frosts_left_out(spring, request.frost_line)
      and scored == comparison.new_layout.fitting.frosts + comparison.new_layout.held_back.frosts
      and if made is some(note) { result.contains(note_line(note)) }
  }

  plots = spring.plots
  (old_layout, new_layout) = (comparison.old_layout, comparison.new_layout)
  var parts: List<Text> = [
    "{request.count.with_noun("sensor", "sensors")} for {plots.size.with_noun("plot", "plots")}, "
      + "with a radio range of {request.radio.range.text().without_trailing_zeros()} m.\n"
      + "A frost is a plot's night at {request.frost_line.text().without_trailing_zeros()} °C or below.\n",
    "Old layout, in the coldest plots\n" + layout_table(request.radio, plots, old_layout),
    new_heading(request, plots) + layout_table(request.radio, plots, new_layout),
    score_table(
      "Fitting nights: {comparison.fitting_nights}",
      comparison.fitting_readings,
      old_layout.fitting,
      new_layout.fitting,
    ),
    score_table(
      "Held-back nights: {comparison.held_back_nights}",
      comparison.held_back_readings,
      old_layout.held_back,
      new_layout.held_back,
    ),
  ]

  notes = all_notes(request, spring, comparison, fills_gaps)
  parts.extend(notes.map(note => note_line(note)))
  proof joined_has_each(parts)
  prove every note in notes { parts.join("\n").contains(note_line(note)) }
  parts.join("\n")
}

fn new_heading(request: Request, plots: [Plot]) -> Text {
  claim if request.keep is :site(site) {
    result == "New layout, keeping " + as_printed(plots[site].name) + "\n"
  } else {
    result == "New layout\n"
  }

  site = request.keep.kept_site() else return "New layout\n"
  "New layout, keeping {as_printed(plots[site].name)}\n"
}

fn layout_table(radio: Radio, plots: [Plot], layout: Layout) -> Text {
  // Below the headings there's a row for each chosen plot, and for no other.
  spec chosen = range_list(0, plots.size).filter(site => layout.sites.has(site))
  claim any unicode.format_table(rows, _) returned table {
    result == table
      and rows.size == chosen.size + 1
      and every at, site in chosen { shows_site(rows[at + 1], radio, plots, layout, site) }
  }

  var rows = List<List<Text>>()
  for site, plot in plots {
    spec done = range_list(0, site).filter(each => layout.sites.has(each))

    invariant rows.size == done.size
    invariant every at, each in done { shows_site(rows[at], radio, plots, layout, each) }

    at = layout.sites.find(site) else continue
    rows.push([
      plot.name,
      plot.place.east.text().without_trailing_zeros(),
      plot.place.north.text().without_trailing_zeros(),
      "{layout.plots_served[at]}",
      route_text(radio.route(layout.sites, site), plots),
    ])
  }

  rows.insert(0, ["Site", "East", "North", "Plots served", "Radio path"])
  unicode.format_table(rows, [:left, :right, :right, :right, :left])
}

// The row names the site, and ends with a path through the layout's own sites if there is one.
spec fn shows_site(row: [Text], radio: Radio, plots: [Plot], layout: Layout, site: Site) -> Bool {
  row.size == 5
    and row[0] == plots.get(site)?.name
    and if radio.has_path(layout.sites, site) {
      any route: List<Site> {
        radio.is_route(layout.sites, site, route) and row[4].bytes == spelled(route, plots)
      }
    } else {
      row[4] == "none"
    }
}

spec fn spelled(route: [Site], plots: [Plot]) -> [u8] {
  route.flat_map(site => (plots.get(site)?.name else "").bytes + " > ".bytes) + "house".bytes
}

fn route_text(route: List<Site>?, plots: [Plot]) -> Text {
  claim if route is some(sites) { result.bytes == spelled(sites, plots) } else { result == "none" }

  sites = route else return "none"
  var path = ""
  for site in sites { path.add("{plots[site].name} > ") }
  path + "house"
}

fn score_table(title: Str, reading_count: Size, old_score: Score, new_score: Score) -> Text {
  rows: List<List<Text>> = [
    [title, "Frosts", "Missed", "False alarms", "Mean error"],
    score_row("Old layout", old_score, reading_count),
    score_row("New layout", new_score, reading_count),
  ]

  unicode.format_table(rows, [:left, :right, :right, :right, :right])
}

fn score_row(name: Str, score: Score, reading_count: Size) -> List<Text> {
  mean_error = score.error.div(reading_count, :half_even)
  [name, "{score.frosts}", "{score.missed}", "{score.false_alarms}", "{mean_error} °C"]
}

// What the reader should know before trusting the tables, in the order that it's printed. A note
// has no line ending, and is none if it isn't due.
fn all_notes(
  request: Request,
  spring: Spring,
  comparison: Comparison,
  fills_gaps: Bool,
) -> List<Text> {
  (old_layout, new_layout) = (comparison.old_layout, comparison.new_layout)
  scored_frosts = new_layout.fitting.frosts + new_layout.held_back.frosts
  var notes: List<Text?> = [
    note_if(not request.radio.accepts(old_layout.sites, request.count), old_is_cut_off),
    note_if(new_layout.fitting.missed > old_layout.fitting.missed, more_fitting_misses),
    note_if(new_layout.fitting.frosts == 0, no_fitting_frost),
    note_if(new_layout.held_back.frosts == 0, no_held_back_frost),
    note_if(new_layout.held_back.missed > old_layout.held_back.missed, more_held_back_misses),
    left_out_note(spring.left_out),
    lost_frosts_note(spring.frosts_left_out(request.frost_line), scored_frosts, fills_gaps),
    blanks_note(spring.blanks),
    set_aside_note(spring.set_aside),
    estimates_note(comparison, spring.plots.size),
    flattery_note(flattered_sites(spring, new_layout.sites), spring.nights.size),
  ]

  notes.extend(doubt_notes(spring.plots, spring.nights).map(note => some(note)))
  notes.push(note_if(comparison.has_too_many_layouts, too_many_layouts))
  notes.filter_map(note => note)
}

// A note may have plots' names in it, so it's printed as the tables' cells are.
fn note_line(note: Str) -> Text { as_printed(note) + "\n" }

fn note_if(is_due: Bool, note: Str) -> Text? {
  if is_due { note } else { none }
}

const old_is_cut_off =
  "Some old sites can't reach the house. The old layout is scored as if they could."

// The study allows this only if the old layout is invalid.
const more_fitting_misses =
  "On the fitting nights, the new layout missed more frosts than the old one, which is out of "
    + "radio reach. A longer range may help."

const no_fitting_frost =
  "No fitting night had a frost, so the choice couldn't learn where frosts fall."

const no_held_back_frost = "No held-back night had a frost, so the test can't show a missed one."

const more_held_back_misses =
  "On the held-back nights, the new layout missed more frosts than the old one."

const too_many_layouts = "There were too many layouts to try them all, so a cheaper one may exist."

fn left_out_note(left_out: [LoggedNight]) -> Text? {
  if left_out.is_empty() { return none }
  "Left out for a missing reading: {left_out.map(night => "{night.date}").join(", ")}."
}

fn lost_frosts_note(lost: Int, scored: Int, fills_gaps: Bool) -> Text? {
  claim (result is none) == (lost == 0)

  if lost == 0 { return none }
  advice = if fills_gaps { "" } else { " With --fill-gaps, more nights may be used." }
  "Frosts on the nights left out: {lost} of {lost + scored}.{advice}"
}

fn blanks_note(blanks: [PlotCount]) -> Text? {
  counts = blanks.filter(plot => plot.count > 0).map(plot => "{plot.name} ({plot.count})")
  if counts.is_empty() { none } else { "Blank readings by plot: {counts.join(", ")}." }
}

fn set_aside_note(plots: [Plot]) -> Text? {
  if plots.is_empty() { return none }
  names = plots.map(plot => plot.name).join(", ")
  "Set aside for too few readings, and covered by neither layout: {names}."
}

// Every low that isn't a real reading is an estimate.
fn estimates_note(comparison: Comparison, plot_count: Size) -> Text? {
  fitting = comparison.fitting_nights * plot_count - comparison.fitting_readings
  held_back = comparison.held_back_nights * plot_count - comparison.held_back_readings
  if fitting + held_back == 0 { return none }
  "Blanks filled with estimates: {fitting} on fitting nights, {held_back} on held-back nights."
}

// `named` has just those of `sites` that have an estimate, with the number of nights that they do.
spec fn are_flattered(named: [PlotCount], spring: Spring, sites: [Site]) -> Bool {
  flattered = range_list(0, spring.plots.size)
    .filter(site => sites.has(site) and estimate_count(spring.nights, site) > 0)
  named.size == flattered.size and every at, site in flattered {
    named[at].name == spring.plots.get(site)?.name
      and named[at].count == estimate_count(spring.nights, site)
  }
}

spec fn estimate_count(nights: [Night], site: Int) -> Int {
  nights.count(night => not is_read(night, site))
}

// An estimate comes from a neighbour's thermometer, which won't be there to help the sensor.
fn flattered_sites(spring: Spring, sites: [Site]) -> List<PlotCount> {
  claim are_flattered(result, spring, sites)

  var flattered = List<PlotCount>()
  for site, plot in spring.plots {
    count = spring.nights.count(night => night.estimated.has(site))
    if sites.has(site) and count > 0 { flattered.push(PlotCount { name: plot.name, count }) }
  }

  flattered
}

fn flattery_note(sites: [PlotCount], night_count: Size) -> Text? {
  claim (result is none) == sites.is_empty()

  if sites.is_empty() { return none }
  counts = sites.map(site => "{site.name} ({site.count} of {night_count} nights)")
  "New sites that spoke from estimates, which may flatter the scores: {counts.join(", ")}."
}

fn doubt_notes(plots: [Plot], nights: [Night]) -> List<Text> {
  // There's a note for each plot that has a doubtful reading, with just those readings' dates.
  spec doubted = range_list(0, plots.size).filter(plot => doubtful_dates(nights, plot).size > 0)
  claim result.size == doubted.size
  claim every at, plot in doubted {
    any doubt_note(name, dates) returned note {
      note == result[at] and name == plots[plot].name and dates == doubtful_dates(nights, plot)
    }
  }

  var notes = List<Text>()
  for at, plot in plots {
    dates = doubt.dates_to_check(nights, at)
    if not dates.is_empty() { notes.push(doubt_note(plot.name, dates)) }
  }

  notes
}

fn doubt_note(name: Str, dates: [NightDate]) -> Text {
  "Doubtful readings for {name}, used as given: {dates.map(date => "{date}").join(", ")}."
}

// `kept_name` is the name that `--keep` gave. The caller escapes any control characters in names.
pub fn refusal_text(
  refusal: Refusal,
  request: Request,
  spring: Spring,
  kept_name: Str?,
  fills_gaps: Bool,
) -> Text {
  wanted = "can't place {request.count.with_noun("sensor", "sensors")}"
  held_back_day = "a day of the month that's a multiple of {request.hold_every}"
  night = if fills_gaps { "usable night" } else { "complete night" }
  reason = match refusal {
    :too_few_plots(count) => "{wanted} in {count.with_noun("plot", "plots")}"
    :too_few_in_range(count) =>
      "{wanted}: at this range, {count.with_noun("plot", "plots")} can be joined to the house"
    :no_fitting_nights => "there's no {night} to fit, apart from any on {held_back_day}"
    :no_held_back_nights => "there's no {night} to hold back, on {held_back_day}"
    :cannot_keep(obstacle) => {
      name = kept_name else panic("only a plot that was named can't be kept")
      "can't keep {name}: {obstacle_text(obstacle, request.count)}"
    }
  }

  var notes = List<Text>()
  lacks_nights = refusal is :no_fitting_nights | :no_held_back_nights
  if lacks_nights and blanks_note(spring.blanks) is some(note) { notes.push(note) }
  if set_aside_note(spring.set_aside) is some(note) { notes.push(note) }
  if notes.is_empty() { reason } else { "{reason}. {notes.join(" ")}" }
}

fn obstacle_text(obstacle: Obstacle, count: Size) -> Text {
  misses_more = "misses more frosts on the fitting nights than the old layout"
  match obstacle {
    :set_aside => "it has too few readings"
    :out_of_range => "at this range, it can't be joined to the house"
    :too_few_sensors => "at this range, joining it to the house takes more than {count.with_noun("sensor", "sensors")}"
    :all_miss_more => "every layout with it {misses_more}"
    :tried_miss_more => "there were too many layouts to try them all, and the best that was found with it {misses_more}"
  }
}
