// frost-sensors PLOTS READINGS --range METRES
//
// Chooses where a vineyard's permanent frost sensors go, and compares that with the old choice.
import cli
import glue
import io
import system
import ./gaps
import ./predictor { Predictor }
import ./radio { Radio, Range }
import ./report
import ./scoring { WrongAnswer }
import ./search { MissCost }
import ./study { Keep, Refusal, Request, SensorCount }
import ./survey { BadInput }
import ./vineyard { Celsius, DayInterval, LoggedNight, Plot, as_printed }

// The spring was made from the two files as they were read, and filled just if that was asked for.
spec fn is_from_files(spring: gaps.Spring) -> Bool {
  any cli.read<Options>(_, _, _, _, _) returned options {
    if options.fill_gaps {
      any gaps.fill(plots, logged, hold_every) returned made {
        made == spring and hold_every == options.hold_every and were_read(plots, logged)
      }
    } else {
      any gaps.leave_out(plots, logged) returned made {
        made == spring and were_read(plots, logged)
      }
    }
  }
}

spec fn were_read(plots: [Plot], logged: [LoggedNight]) -> Bool {
  (any survey.read_plots(_) returned parsed { parsed == plots })
    and any survey.read_nights(_, _) returned parsed { parsed == logged }
}

// The comparison is made once, with the options as they were given and the files as they were read.
claim before study.compare(request, nights) {
  study.compare never called
    and (any cli.read<Options>(_, _, _, _, _) returned options {
      request.radio.range == options.range
        and request.count == options.sensors
        and request.frost_line == options.frost
        and request.miss_cost == options.miss_cost
        and request.hold_every == options.hold_every
        and (request.keep is :nothing) == options.keep.is_empty()
    })
    and any spring: gaps.Spring {
      is_from_files(spring)
        and request.radio.places == spring.plots.map(plot => plot.place)
        and nights == spring.nights
    }
}

// The plot that's kept is the one that `find_kept` found, for those options, files and spring.
claim before study.compare(request, _) {
  any find_kept(asked, plots, spring) returned keep {
    keep == request.keep
      and is_from_files(spring)
      and (any cli.read<Options>(_, _, _, _, _) returned options { options.keep == asked.keep })
      and any survey.read_plots(_) returned parsed { parsed == plots }
  }
}

// Python can't be shown a night in any other way.
claim never uses Predictor except [study.compare]

// What's printed is the report of that comparison.
claim before report.text(request, spring, comparison, _) {
  is_from_files(spring) and any study.compare(asked, nights) returned made {
    asked == request and nights == spring.nights and made == comparison
  }
}

// No report is printed unless one of its new sites has the name that `--keep` gave.
claim before report.text(_, spring, comparison, _) {
  any cli.read<Options>(_, _, _, _, _) returned options {
    every name in options.keep {
      any site in comparison.new_layout.sites {
        spring.plots.get(site) is some(plot) and is_named(plot, name.text())
      }
    }
  }
}

claim before io.write_stdout(output) {
  any report.text(_, _, _, _) returned text { output == text.bytes }
}

// Chooses the thermometer sites that best reveal a vineyard's frosts.
data Options {
  plots: cli.File,              // a CSV file of plot, east and north, in metres from the house
  readings: cli.File,           // a CSV file of date, and each plot's low in Celsius
  range: Range,                 // the longest radio hop
  sensors: SensorCount = 6,     // how many sites to choose
  frost: Celsius = 0,           // a low at or below this is a frost
  miss_cost: MissCost = 5,      // how many false alarms are as bad as one missed frost
  hold_every: DayInterval = 4,  // hold back the days of the month that are multiples of N
  fill_gaps: Bool,              // estimate blank readings, and set aside plots that have too many
  keep: KeptNames,              // a plot that the new layout has to include
}

// This is a list so that a second use is noticed. Other options take their last value.
type KeptNames = List<cli.AnyText> where it.size <= 1, "can only be given once"

Options is cli.Cli {
  plots as "PLOTS",
  readings as "READINGS",
  range as "--range METRES",
  sensors as "--sensors N",
  frost as "--frost CELSIUS",
  miss_cost as "--miss-cost N",
  hold_every as "--hold-every N",
  fill_gaps as "--fill-gaps",
  keep as "--keep PLOT"
}

table FailureKind | exit_code: u8 {
  refused         | 1
  bad_input       | 2
  broken          | 3
}

data Failure { kind: FailureKind, message: Text }

fn read_file<T: Owned>(file: cli.File, parse: fn(Str) -> T fails BadInput) -> T {
  text = io.read_text(file.path()) catch e {
    fail Failure { kind: :bad_input, message: "{e.unquoted()}" }
  }

  parse(text) catch e {
    fail Failure { kind: :bad_input, message: "{file}: {e.message()}" }
  }
}

spec fn is_named(plot: Plot, name: Str) -> Bool {
  plot.name == name or as_printed(plot.name) == name
}

// Says what has become of the plot that `--keep` names.
fn find_kept(options: Options, plots: [Plot], spring: gaps.Spring) -> Keep {
  claim if succeeds { (result is :nothing) == options.keep.is_empty() }
  claim every given in options.keep {
    fails == not any plot in plots { is_named(plot, given.text()) }
  }

  // It's the named plot, and one with exactly that name if there is one.
  claim every given in options.keep {
    if succeeds {
      any plot in plots {
        is_named(plot, given.text())
          and (plot.name == given.text() or every other in plots { other.name != given.text() })
          and if result is :site(site) {
            spring.plots.get(site) == plot
          } else {
            not spring.plots.has(plot)
          }
      }
    }
  }

  name = options.keep.first()?.text() else return :nothing
  at = plots.find_where(plot => plot.name == name)
    else plots.find_where(plot => as_printed(plot.name) == name)
    else fail Failure { kind: :bad_input, message: "--keep: there's no plot named \"{name}\"" }
  if spring.plots.find(plots[at]) is some(site) { :site(site) } else { :set_aside }
}

fn run(options: Options) {
  claim if succeeds { io.write_stdout returned _ }

  plots = read_file(options.plots, text => survey.read_plots(text))
  logged = read_file(options.readings, text => survey.read_nights(text, plots))
  spring = if options.fill_gaps {
    gaps.fill(plots, logged, options.hold_every)
  } else {
    gaps.leave_out(plots, logged)
  }

  request = Request {
    radio: Radio { places: spring.plots.map(plot => plot.place), range: options.range },
    count: options.sensors,
    frost_line: options.frost,
    miss_cost: options.miss_cost,
    hold_every: options.hold_every,
    keep: find_kept(options, plots, spring),
  }

  result = study.compare(request, spring.nights) catch e {
    fail match e {
      Refusal(refusal) => Failure {
        kind: :refused,
        message: report.refusal_text(
          refusal,
          request,
          spring,
          options.keep.first()?.text(),
          options.fill_gaps,
        ),
      }
      WrongAnswer(_) => Failure {
        kind: :broken,
        message: "the old module's answer doesn't fit the plots or the nights",
      }
      glue.LibraryError(error) => Failure {
        kind: :broken,
        message: "the old module failed: {error.message}",
      }
    }
  }

  io.write_stdout(report.text(request, spring, result, options.fill_gaps)) catch e {
    fail Failure { kind: :broken, message: "the output is incomplete: {e.unquoted()}" }
  }
}

fn main() -> u8 {
  options = cli.read<Options>("frost-sensors", prints_help: false) catch e {
    if e.reason is not :help { return cli.report(e) }

    // cli says this of every list, but the only one here is `--keep`.
    for line in e.help { Console.print("{line}".replace(" (can be repeated)", "")) }
    return 0
  }

  run(options) catch failure {
    return io.report(
      failure.kind.exit_code,
      "frost-sensors: {system.unquoted_line(failure.message)}",
    )
  }

  0
}
