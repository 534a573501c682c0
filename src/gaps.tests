import ./samples { april, logged_in_april }
import ./vineyard { Celsius, Metres, Place }

const dell = Plot { name: "Dell", place: Place { east: 0, north: 10 } }
const ridge = Plot { name: "Ridge", place: Place { east: 0, north: 20 } }

test "a night with a blank reading is left out" {
  logged = [
    logged_in_april(1, [none, 2]),
    logged_in_april(2, [1, 2]),
    logged_in_april(3, [none, none]),
  ]

  spring = leave_out([dell, ridge], logged)
  expect spring.nights == [april(2, [1, 2])]
  expect spring.left_out == [logged[0], logged[2]]
  expect spring.blanks
    == [PlotCount { name: "Dell", count: 2 }, PlotCount { name: "Ridge", count: 1 }]
}

// Plots named from 0 on, 10 m apart.
fn row_of(count: Size) -> List<Plot> {
  List.filled_by(count, at => Plot {
    name: "{at}",
    place: Place { east: Metres(10 * at), north: 0 },
  })
}

// The nights from April 1 on, of which every fourth is held back.
fn log_of(nights: [List<Celsius?>]) -> List<LoggedNight> {
  List.filled_by(nights.size, at => logged_in_april(at + 1, nights[at]))
}

fn filled(nights: [List<Celsius?>]) -> Spring { fill(row_of(nights[0].size), log_of(nights), 4) }

test "a night needs readings from more than half of the plots" {
  spring =
    filled([[1, 2, 3, 4], [none, 3, 4, 5], [none, none, 5, 6], [none, none, 0, 0], [1, 2, 3, 4]])
  expect spring.nights == [
    april(1, [1, 2, 3, 4]),
    Night { ..april(2, [2, 3, 4, 5]), estimated: [0] },
    april(5, [1, 2, 3, 4]),
  ]
  expect spring.left_out
    == [logged_in_april(3, [none, none, 5, 6]), logged_in_april(4, [none, none, 0, 0])]
}

test "a plot needs readings on more than half of the usable fitting nights" {
  // The first plot's readings on an unusable night and on a held-back one don't help it.
  spring = filled([[1, 2, 3], [none, 3, 4], [1, none, none], [1, none, 5]])
  expect spring.set_aside == row_of(3)[..1] and spring.plots == row_of(3)[1..]
  expect spring.nights
    == [april(1, [2, 3]), april(2, [3, 4]), Night { ..april(4, [4, 5]), estimated: [0] }]
  expect spring.blanks.map(plot => plot.count) == [1, 2, 1]
}

test "a night on which only set-aside plots have readings is left out" {
  spring = filled([[1, 2, none], [1, none, 3], [1, 2, none], [none, 2, 3], [1, none, 3]])
  expect spring.plots == row_of(1) and spring.left_out == [logged_in_april(4, [none])]
}

test "with no usable fitting night, no plot is set aside and there's nothing to fit" {
  spring = filled([[1, none, none], [none, none, none], [none, 2, none], [none, 2, 3]])
  expect spring.set_aside == [] and spring.plots == row_of(3) and spring.nights == []
}

test "files with no plots or no nights are passed on, for the study to refuse" {
  expect filled([[], []]).plots == []
  expect fill(row_of(2), [], 4).nights == []
}

test "no reading is replaced, and only a blank is marked as an estimate" (
  lows: [[Celsius?; 5]; 6],
) {
  spring = filled(lows.map(night => copy night[..]))
  expect spring.nights.size + spring.left_out.size == 6
  for night in spring.nights {
    for at, plot in spring.plots {
      column = row_of(5).find(plot) else panic("it's one of the plots")
      expect night.reading(at) == lows[night.date.day - 1][column]
    }
  }
}

test "a held-back night affects neither the plots nor the fitting nights" (
  lows: [[Celsius?; 5]; 6],
  other: [Celsius?; 5],
) {
  var nights = lows.map(night => copy night[..])
  first = filled(nights)
  nights[3] = copy other[..]
  second = filled(nights)
  expect first.plots == second.plots and first.set_aside == second.set_aside
  expect first.nights.filter(night => night.date.day != 4)
    == second.nights.filter(night => night.date.day != 4)
}

test "with no blanks, filling changes nothing" (lows: [[Celsius; 3]; 5]) {
  var nights = List<List<Celsius?>>()
  for night in lows { nights.push([night[0], night[1], night[2]]) }
  expect filled(nights) == leave_out(row_of(3), log_of(nights))
}
