// These tests run the real main, and the real Python, on a simulated machine. The helpers come
// first, and then the tests by subject.
import server/scenarios { CommandResult, run_command, write_file }
import ./drawn_log { DrawnLows, DyingDay }

const plots = """
  plot,east,north
  Dell,0,100
  Pond,0,190.5
  Ridge,90,100
  Crest,90,190

  """

// Dell and Pond move together. So do Ridge and Crest, which freeze on other nights.
const readings = """
  date,Dell,Pond,Ridge,Crest
  2026-04-01,-3,-2,3,4
  2026-04-02,1,2,-2,-1
  2026-04-03,-2,-1,1,2
  2026-04-04,2,3,-3,-2
  2026-04-05,1,2,6,7

  """

fn with_tool(scene: fn()) {
  scenarios.run(main, autostart: false, files: [("plots", plots), ("lows", readings)], scene)
}

// Each folder in cases/ is a vineyard from the owner, with the reports that it should get.
const case_files = embed "cases/"

fn case_file(path: Str) -> Text {
  file = case_files.first_where(file => file.0 == path) else panic("cases/ has that file")
  file.1.utf8_lossy()
}

// The files "plots" and "lows" start as that vineyard's.
fn with_case(vineyard: Str, scene: fn()) {
  with_tool(() => {
    write_case(vineyard)
    scene()
  })
}

fn write_case(vineyard: Str) {
  write_file("plots", case_file("{vineyard}/plots.csv"))
  write_file("lows", case_file("{vineyard}/readings.csv"))
}

fn replace_in_files(from: Str, to: Str) {
  for path in ["plots", "lows"] {
    text = scenarios.read_file(path) else panic("the test has both files")
    write_file(path, text.replace(from, to))
  }
}

fn failure(exit_code: u8, message: Str) -> CommandResult {
  CommandResult { exit_code, stderr: "frost-sensors: {message}\n" }
}

fn expect_report(vineyard: Str, options: Str, report: Str = "report.txt") {
  with_case(vineyard, () => {
    expect run_command("plots lows {options}")
      == CommandResult { stdout: case_file("{vineyard}/{report}") }
  })
}

fn expect_refusal(vineyard: Str, options: Str, message: Str) {
  with_case(vineyard, () => {
    expect run_command("plots lows {options}") == failure(1, message)
  })
}

// Each of these can be in a name, and is printed like this in a table.
table NamePart | written: Str | printed: Str {
  word         | "house"      | "house"
  letter       | "é"          | "é"
  line_feed    | "\n"         | "\u{fffd}"
  tab          | "\t"         | "\u{fffd}"
  escape       | "\u{1b}"     | "\u{fffd}"
  override     | "\u{202e}"   | "\u{fffd}"
  mark         | "\u{200e}"   | ""
}

// In this spring, the two plots that are renamed are in every note that has a name.
fn run_with_name(name: Str) -> CommandResult {
  write_case("line_breaks")
  replace_in_files("Long\nRow", name)
  replace_in_files("Old\nMill", "{name} Mill")
  run_command("plots lows --range 140 --sensors 2 --fill-gaps --keep '{name}'")
}

// --- Choosing and printing the layouts ---

// The old layout's numbers follow from the fitted line Ridge = 2 - (Dell + 0.75) / 12.75.
test "both layouts are printed, and tested on the night held back" with scenarios {
  expected = """
    2 sensors for 4 plots, with a radio range of 100 m.
    A frost is a plot's night at 0 °C or below.

    Old layout, in the coldest plots
    Site  East  North  Plots served  Radio path
    Dell     0    100             3  Dell > house
    Pond     0  190.5             1  Pond > Dell > house

    New layout
    Site   East  North  Plots served  Radio path
    Dell      0    100             2  Dell > house
    Ridge    90    100             2  Ridge > Dell > house

    Fitting nights: 4  Frosts  Missed  False alarms  Mean error
    Old layout              6       2             0     1.24 °C
    New layout              6       0             0     0.00 °C

    Held-back nights: 1  Frosts  Missed  False alarms  Mean error
    Old layout                2       2             0     2.39 °C
    New layout                2       0             0     0.00 °C

    """
  with_tool(() => {
    expect run_command("plots lows --range 100 --sensors 2") == CommandResult { stdout: expected }
  })
}

// Alone, Dell's sensor misses nothing and raises 3 false alarms. Pond's misses 1 and raises 1.
test "the cost of a miss decides which site is chosen" with scenarios {
  with_tool(() => {
    write_file("plots", "plot,east,north\nDell,0,10\nPond,0,20\nRidge,0,30\n")
    write_file(
      "lows",
      """
        date,Dell,Pond,Ridge
        2026-04-01,3,1,1
        2026-04-02,4,2,-2
        2026-04-03,0,2,-3
        2026-04-04,1,1,1
        2026-04-05,-3,-3,1
        """,
    )

    for (option, site) in [(" --miss-cost 1", "Pond"), (" --miss-cost 3", "Dell"), ("", "Dell")] {
      output = run_command("plots lows --range 100 --sensors 1{option}").stdout
      expect output.contains("{site} > house\n\nFitting nights")
    }
  })
}

test "other nights can be held back, and a miss made dearer" with scenarios {
  expect_report("dear_misses", "--range 100 --sensors 3 --hold-every 3 --miss-cost 20")
}

test "the cheapest layout that misses no more frosts than the old one is chosen" with scenarios {
  expect_report("six_plots", "--range 90 --sensors 2 --miss-cost 1")
}

test "two hollows each get a line of relays, if that's cheapest" with scenarios {
  expect_report("two_hollows", "--range 90")
}

test "38 of 40 plots are few enough layouts to try them all" with scenarios {
  expect_report("forty_plots", "--range 200 --sensors 38", "report-38.txt")
}

test "8 of 40 plots are too many layouts, and the report says so" with scenarios {
  set_time_limit(120s)
  expect_report("forty_plots", "--range 200 --sensors 8", "report-8.txt")
}

// --- Warnings ---

test "an old site that can't reach the house is pointed out" with scenarios {
  with_tool(() => {
    write_file("plots", plots.replace("190.5", "900"))
    output = run_command("plots lows --range 100 --sensors 2").stdout
    expect output.contains("Pond     0    900             1  none\n")
    expect output.ends_with("The old layout is scored as if they could.\n")
  })
}

test "missing more fitting frosts than an old layout that's out of reach is explained"
    with scenarios {
  expect_report("short_range", "--range 55 --sensors 2")
  expect_report("short_range_tie", "--range 55 --sensors 2")
}

test "nights without frost are pointed out" with scenarios {
  with_tool(() => {
    output = run_command("plots lows --range 100 --sensors 2 --frost -3.5").stdout
    expect output.contains("No fitting night had a frost")
    expect output.contains("No held-back night had a frost")
  })
}

test "with no frost at all, the mean error decides, and two warnings say so" with scenarios {
  expect_report("no_frost", "--range 100 --sensors 3 --frost -12")
}

test "a new layout that does worse on the held-back nights is still the one printed"
    with scenarios {
  with_tool(() => {
    write_file("lows", readings.replace("2,3,-3,-2", "1,-1,5,5"))
    output = run_command("plots lows --range 100 --sensors 2").stdout
    expect output.contains("Ridge > Dell > house")
    expect output.ends_with("the new layout missed more frosts than the old one.\n")
  })
}

test "the warnings and the notes come in their order" with scenarios {
  expect_report("many_notes", "--range 80 --sensors 2 --fill-gaps")
}

// --- Files, options and failures ---

test "the defaults are the ones that README.md gives" with scenarios {
  with_tool(() => {
    help = run_command("--help").stdout.lines()
    for (option, value) in [
      ("sensors", "6"),
      ("frost", "0.00"),
      ("miss-cost", "5"),
      ("hold-every", "4"),
    ] {
      expect help.any(
        line => line.contains("--{option} ") and line.ends_with("({value} by default)")
      )
    }
  })
}

test "files can have their rows and columns in any order, and more decimal places" with scenarios {
  expect_report("shuffled", "--range 100 --sensors 3")
}

test "a bad file or option exits with 2" with scenarios {
  with_tool(() => {
    expect run_command("plots gone --range 100") == failure(2, "gone: no such file or folder")
    expect run_command("lows plots --range 100")
      == failure(2, `lows: line 1: there's no column named "plot"`)

    for options in ["", "--range 0", "--range 100 --sensors 0", "--range 100 --hold-every 1"] {
      result = run_command("plots lows {options}")
      expect result.exit_code == 2 and result.stdout == ""
    }

    for option in ["--miss-cost 0", "--miss-cost 1000001", "--frost -100.01", "--hold-every 32"] {
      result = run_command("plots lows --range 100 --sensors 2 {option}")
      expect result.exit_code == 2 and result.stdout == ""
    }
  })
}

test "a night from a logger whose clock was never set is refused" with scenarios {
  with_tool(() => {
    write_file("lows", readings.replace("2026-04-01", "0000-01-01"))
    expect run_command("plots lows --range 100 --sensors 2")
      == failure(2, `lows: line 2: "0000-01-01" isn't a date such as 2026-04-30`)
  })
}

test "a logger's code for no reading is refused, even with --fill-gaps" with scenarios {
  with_case("far_plots", () => {
    replace_in_files("0.4,0,2.3", "0.4,-99.9,2.3")
    expect run_command("plots lows --range 100 --sensors 3 --fill-gaps")
      == failure(2, `lows: line 4: "-99.9" for Pond isn't a temperature from -90 to 60`)
  })
}

test "a request that can't be met exits with 1" with scenarios {
  with_tool(() => {
    expect run_command("plots lows --range 100") == failure(1, "can't place 6 sensors in 4 plots")
    expect run_command("plots lows --range 99.99 --sensors 1")
      == failure(1, "can't place 1 sensor: at this range, 0 plots can be joined to the house")

    day = "a day of the month that's a multiple of"
    expect run_command("plots lows --range 100 --sensors 2 --hold-every 6")
      == failure(1, "there's no complete night to hold back, on {day} 6")

    write_file("lows", "date,Dell,Pond,Ridge,Crest\n")
    expect run_command("plots lows --range 100 --sensors 2")
      == failure(1, "there's no complete night to fit, apart from any on {day} 4")
  })
}

test "a failure or a wrong answer in Python exits with 3, and prints no report" with scenarios {
  with_tool(() => {
    Predictor.coldest_sites.answer_next([0, 0])
    expect run_command("plots lows --range 100 --sensors 2")
      == failure(3, "the old module's answer doesn't fit the plots or the nights")

    Predictor.rankings.answer_next(glue.LibraryError { message: "oops" })
    expect run_command("plots lows --range 100 --sensors 2")
      == failure(3, "the old module failed: oops")
  })
}

// --- Doubtful readings ---

test "a reading that's far from the rest of its night is used, and pointed out" with scenarios {
  expect_report("false_readings", "--range 90 --sensors 2")
}

test "every doubtful reading that's used is pointed out, and no other" (drawn: DrawnLows)
    with scenarios {
  logbook = drawn.logbook().with_complete_nights()
  var expected = List<Text>()
  for plot, name in logbook.names {
    dates = logbook.complete_rows().filter(row => row.is_doubtful(plot)).map(row => row.date())
    if dates.is_empty() { continue }
    expected.push("\nDoubtful readings for {name}, used as given: {dates.join(", ")}.\n")
  }

  with_tool(() => {
    output = logbook.run().stdout
    expect output.contains("New layout") and output.ends_with(expected.join(""))
    expect output.count("Doubtful") == expected.size
  })
}

test "doubtful readings are found on filled nights, and never among the estimates" with scenarios {
  expect_report("blanks", "--range 90 --sensors 2 --fill-gaps", "report-filled.txt")
}

// --- Blanks, and the nights that they leave out ---

test "nights with a gap are named, and change nothing else" with scenarios {
  with_tool(() => {
    before = run_command("plots lows --range 100 --sensors 2").stdout
    write_file("lows", readings + "2026-04-08,,-9,-9,-9\n2026-03-31,-9,-9,-9,\n")
    expect run_command("plots lows --range 100 --sensors 2").stdout
      == before
        + "\nLeft out for a missing reading: 2026-03-31, 2026-04-08.\n"
        + "\nFrosts on the nights left out: 6 of 14. With --fill-gaps, more nights may be used.\n"
        + "\nBlank readings by plot: Dell (1), Crest (1).\n"
  })
}

test "the plots whose blanks lost nights are named" with scenarios {
  expect_report("blanks", "--range 90 --sensors 2")
}

test "a refusal for lack of a complete night names the dead thermometer" with scenarios {
  with_case("blanks", () => {
    write_file(
      "lows",
      """
        date,Top,Slope,Hollow,Gate
        2026-04-01,2.1,1,,1.7
        2026-04-02,0.4,1,,0.2
        2026-04-03,3.3,1,,1
        2026-04-04,1.2,1,,0.9
        """,
    )

    reason = "there's no complete night to fit, apart from any on a day of the month that's a multiple of 4"
    expect run_command("plots lows --range 90 --sensors 2")
      == failure(1, "{reason}. Blank readings by plot: Hollow (4).")
  })
}

test "each plot's blanks are counted, in the report or in a refusal for lack of nights" (
  drawn: DrawnLows,
  dead_from: DyingDay,
) with scenarios {
  logbook = drawn.logbook(dead_from)
  var counts = List<Text>()
  for plot, name in logbook.names {
    count = logbook.rows.count(row => row.lows[plot] is none)
    if count > 0 { counts.push("{name} ({count})") }
  }

  with_tool(() => {
    result = logbook.run()
    complete = logbook.complete_rows()
    is_refused =
      complete.all(row => row.is_held_back()) or not complete.any(row => row.is_held_back())
    expect result.exit_code == if is_refused { 1 } else { 0 }
    expect (if is_refused { result.stdout } else { result.stderr }) == ""

    words = result.stdout + result.stderr
    expect words.count("Blank") == if counts.is_empty() { 0 } else { 1 }
    if not counts.is_empty() {
      expect words.contains("Blank readings by plot: {counts.join(", ")}.\n")
    }
  })
}

test "the frosts on the nights left out are counted, except in plots that are set aside"
    with scenarios {
  expect_report("weak_battery", "--range 140 --sensors 2 --frost -0.5")
  expect_report("cold_blank_night", "--range 140 --sensors 2 --fill-gaps")
}

test "every frost that's read in a remaining plot is either scored or counted as left out" (
  drawn: DrawnLows,
  dead_from: DyingDay,
  fills_gaps: Bool,
) with scenarios {
  logbook = drawn.logbook(dead_from).with_complete_nights()
  remaining = if fills_gaps { logbook.remaining() } else { logbook.plots() }
  frosts =
    logbook.rows.sum(row => remaining.count(plot => row.lows[plot] is some(low) and low <= -1))
  (option, advice) = if fills_gaps {
    ("--fill-gaps", "")
  } else {
    ("", " With --fill-gaps, more nights may be used.")
  }

  with_tool(() => {
    output = logbook.run("--sensors 1 --frost -0.01 {option}").stdout
    scores = output.lines().filter(line => line.starts_with("New layout  "))
    scored = scores.sum(row => row.words().get(2)?.to_int() else panic("it's the frosts"))
    expect scores.size == 2 and output.count("Frosts on") == if scored == frosts { 0 } else { 1 }
    if scored != frosts {
      expect output.contains(
        ".\n\nFrosts on the nights left out: {frosts - scored} of {frosts}.{advice}\n\nBlank readings"
      )
    }
  })
}

// --- Filling gaps ---

test "a spring with hardly a complete night is used, but only with --fill-gaps" with scenarios {
  expect_report("scattered_blanks", "--range 90 --sensors 2 --fill-gaps")
  expect_refusal(
    "scattered_blanks",
    "--range 90 --sensors 2",
    "there's no complete night to hold back, on a day of the month that's a multiple of 4. "
      + "Blank readings by plot: Top (3), Slope (2), Hollow (2), Gate (1), Pond (1).",
  )
}

test "with no blanks, --fill-gaps leaves the report as it was" with scenarios {
  expect_report("six_plots", "--range 90 --sensors 2 --miss-cost 1 --fill-gaps")
}

test "a plot with too few readings is set aside, and named" with scenarios {
  expect_report("dying_thermometer", "--range 60 --sensors 3 --fill-gaps")
}

test "most plots can be set aside, along with a night that only they read" with scenarios {
  expect_report("two_plots_left", "--range 90 --sensors 1 --fill-gaps")
}

test "a new site that spoke from estimates is named, with its count of them" with scenarios {
  expect_report("late_thermometer", "--range 140 --sensors 2 --fill-gaps")
}

test "every new site that spoke from an estimate is pointed out, and no other" (
  drawn: DrawnLows,
  dead_from: DyingDay,
) with scenarios {
  logbook = drawn.logbook(dead_from).with_complete_nights()
  rows = logbook.filled_rows()
  count = min(each(1, 3), logbook.remaining().size)
  with_tool(() => {
    output = logbook.run("--sensors {count} --fill-gaps").stdout
    new_table = output.split_text("\n\n").list()[2]
    var counts = List<Text>()
    for plot, name in logbook.names {
      estimates = rows.count(row => row.lows[plot] is none)
      if new_table.contains(name) and estimates > 0 {
        counts.push("{name} ({estimates} of {rows.size} nights)")
      }
    }

    expect output.count("New sites") == if counts.is_empty() { 0 } else { 1 }
    if not counts.is_empty() {
      expect output.contains(
        "on held-back nights.\n\nNew sites that spoke from estimates, which may flatter the scores: "
          + "{counts.join(", ")}.\n"
      )
    }
  })
}

test "a refusal for lack of a usable night says so" with scenarios {
  day = "a day of the month that's a multiple of 4"
  expect_refusal(
    "half_blank_night",
    "--range 90 --sensors 2 --fill-gaps",
    "there's no usable night to hold back, on {day}. "
      + "Blank readings by plot: Top (1), Slope (1), Gate (2).",
  )

  with_tool(() => {
    write_file("lows", "date,Dell,Pond,Ridge,Crest\n2026-04-01,1,2,,\n2026-04-04,1,2,3,\n")
    expect run_command("plots lows --range 100 --sensors 4 --fill-gaps") == failure(
      1,
      "there's no usable night to fit, apart from any on {day}. "
        + "Blank readings by plot: Ridge (1), Crest (2).",
    )
  })
}

test "each refusal names the plots that were set aside" with scenarios {
  note = "Set aside for too few readings, and covered by neither layout: Slope."
  for (options, reason) in [
    ("--sensors 4", "can't place 4 sensors: at this range, 3 plots can be joined to the house."),
    ("--sensors 6", "can't place 6 sensors in 5 plots."),
    (
      "--sensors 2 --hold-every 9",
      "there's no usable night to hold back, on a day of the month that's a multiple of 9. "
        + "Blank readings by plot: Slope (8).",
    ),
  ] {
    expect_refusal("dead_relay", "--range 45 --fill-gaps {options}", "{reason} {note}")
  }
}

test "a long refusal still ends with every plot that was set aside" with scenarios {
  names = List.filled_by(400, at => "The plot that is number {at}")
  with_tool(() => {
    write_file("plots", "plot,east,north\n" + names.map(name => "{name},0,10\n").join(""))
    write_file("lows", "date,{names.join(",")}\n2026-04-01" + ",1".repeat(201) + ",".repeat(199))
    expect run_command("plots lows --range 100 --fill-gaps").stderr
      .ends_with("covered by neither layout: {names[201..].join(", ")}.\n")
  })
}

// --- Keeping a plot ---

test "the kept plot is a site and is in the heading, even if it would have been chosen anyway"
    with scenarios {
  expect_report("mast", "--range 100 --sensors 3 --keep 'Long Row'", "report-long-row.txt")
  expect_report("mast", "--range 100 --sensors 3 --keep Pond", "report-pond.txt")
}

test "the kept plot can relay, or be the only site" with scenarios {
  expect_report("mast_relay", "--range 100 --sensors 2 --keep Pond")
  expect_report("mast_alone", "--range 100 --sensors 1 --keep Mill")
}

test "a plot can be kept when one before it is set aside, but that one can't" with scenarios {
  expect_report("mast_gaps", "--range 100 --sensors 2 --fill-gaps --keep Mill")
  expect_refusal(
    "mast_gaps",
    "--range 100 --sensors 2 --fill-gaps --keep Pond",
    "can't keep Pond: it has too few readings. "
      + "Set aside for too few readings, and covered by neither layout: Pond.",
  )
}

test "a plot that can't be joined to the house isn't kept" with scenarios {
  expect_refusal(
    "mast",
    "--range 100 --sensors 1 --keep Top",
    "can't keep Top: at this range, joining it to the house takes more than 1 sensor",
  )

  expect_refusal(
    "mast",
    "--range 90 --sensors 3 --keep Top",
    "can't keep Top: at this range, it can't be joined to the house",
  )

  expect_refusal(
    "far_plots",
    "--range 100 --sensors 3 --keep 'Long Row'",
    "can't keep Long Row: at this range, joining it to the house takes more than 3 sensors",
  )

  expect_refusal(
    "far_plots",
    "--range 80 --sensors 3 --keep Top",
    "can't keep Top: at this range, it can't be joined to the house",
  )
}

test "a plot isn't kept if it and its relay miss more frosts than the old layout" with scenarios {
  expect_refusal(
    "warm_mill",
    "--range 100 --sensors 2 --keep Mill",
    "can't keep Mill: every layout with it misses more frosts on the fitting nights than the old "
      + "layout",
  )
}

// The old layout misses 3 frosts. Long Row misses as many with Top, which is 92 m from it, and 4 or
// 5 with any other plot.
test "a kept plot may cost more than a valid old layout, but may not miss more frosts"
    with scenarios {
  expect_refusal(
    "mast",
    "--range 90 --sensors 2 --keep 'Long Row'",
    "can't keep Long Row: every layout with it misses more frosts on the fitting nights than the "
      + "old layout",
  )

  with_case("mast", () => {
    output = run_command("plots lows --range 100 --sensors 2 --keep 'Long Row'").stdout
    expect output.contains("Top > Long Row > house")
    expect output.contains("Old layout              24       3             0")
    expect output.contains("New layout              24       3             5")
  })
}

test "a refusal that's due without --keep stays as it is" with scenarios {
  with_case("dead_relay", () => {
    for options in ["--sensors 4", "--sensors 6", "--sensors 2 --hold-every 9"] {
      command = "plots lows --range 45 --fill-gaps {options}"
      usual = run_command(command)
      expect usual.exit_code == 1
      for name in ["Slope", "Top", "Gate"] {
        expect run_command("{command} --keep {name}") == usual
      }
    }
  })
}

test "--keep takes one exact name, once" with scenarios {
  with_case("mast", () => {
    command = "plots lows --range 100 --sensors 3"
    for name in ["mill", "Long", " Mill", "Gate,Mill", "date", "house", "", "-x"] {
      expect run_command("{command} --keep '{name}'")
        == failure(2, "--keep: there's no plot named \"{name}\"")
    }

    for twice in ["--keep Gate --keep Mill", "--keep Gate --keep Gate", "--keep=Gate --keep=Mill"] {
      expect run_command("{command} {twice}")
        == failure(2, "--keep: can only be given once (see --help)")
    }

    expect run_command("{command} --sensors 2 --keep Pond --range 5 --sensors 3 --range 100")
      == CommandResult { stdout: case_file("mast/report-pond.txt") }
    expect run_command("--help").stdout.contains("a plot that the new layout has to include\n")
  })
}

// Of the 31,920,088 valid layouts, 1,470,678 have A1.
test "only the layouts with the kept plot count toward the limit" with scenarios {
  set_time_limit(120s)
  expect_report("far_corner", "--range 90 --sensors 10 --keep A1")
}

// P9 has two paths of three hops, and P7 would have been chosen anyway.
test "keeping a plot doesn't change how ties are settled, if all the layouts can be tried"
    with scenarios {
  with_case("tied_paths", () => {
    command = "plots lows --range 130 --sensors 9 --fill-gaps"
    output = run_command("{command} --keep P7").stdout
    expect output.contains("P9 > P6 > P5 > house")
    expect output.replace(", keeping P7", "") == run_command(command).stdout
  })
}

// --- Odd names ---

test "a plot can't be named house, but it can be named House" with scenarios {
  with_case("plot_named_house", () => {
    expect run_command("plots lows --range 70 --sensors 3")
      == failure(2, `plots: line 3: a plot can't be named "house"`)

    replace_in_files("house", "House")
    expect run_command("plots lows --range 70 --sensors 3").stdout.contains(" > House > house\n")
  })
}

test "a plot is kept by the name in its file, or as the tables print it" with scenarios {
  (name, printed) = each(
    ("-north, upper", "-north, upper"),
    ("Côte  Rôtie", "Côte  Rôtie"),
    ("Long\nRow", "Long\u{fffd}Row"),
    ("Ridge\u{200e}", "Ridge"),
  )

  with_tool(() => {
    replace_in_files("Ridge", "\"{name}\"")
    for given in [name, printed] {
      output = run_command("plots lows --range 100 --sensors 2 --keep '{given}'").stdout
      expect output.contains("New layout, keeping {printed}\nSite ")
      expect output.contains("{printed} > Dell > house")
    }
  })
}

test "a line break in a name splits no note" with scenarios {
  expect_report("line_breaks", "--range 140 --sensors 2 --fill-gaps")
}

test "a refusal stays on one line, whatever the names in its notes" with scenarios {
  expect_refusal(
    "line_breaks",
    "--range 140 --sensors 6 --fill-gaps",
    "can't place 6 sensors in 5 plots. "
      + `Set aside for too few readings, and covered by neither layout: Old\x0aMill.`,
  )
}

test "a report has a name only as the tables print it, which is never as the house" (
  parts: List<NamePart>,
) with scenarios {
  written = "house{parts.map(each_part => each_part.written).join("")}\u{200e}"
  printed = "house{parts.map(each_part => each_part.printed).join("")}"
  with_tool(() => {
    result = run_with_name(written)
    expect result.exit_code == if printed == "house" { 2 } else { 0 }
    expect result.stdout == run_with_name(printed).stdout
  })
}
