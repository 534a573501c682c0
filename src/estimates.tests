import ./samples { april, logged_in_april }
import ./vineyard { Offset, Place }

fn on_line(easts: [Offset]) -> List<Place> { easts.map(east => Place { east, north: 0 }) }

// Fits to the `fitting` lows, and fills the blanks in `lows`.
fn filled(places: [Place], fitting: [List<Celsius?>], lows: [Celsius?]) -> Night {
  plots = places.map(place => Plot { name: "", place })
  all = List.filled_by(plots.size, plot => Site(plot))
  Estimator(plots, all, fitting.map(night => logged_in_april(1, night)))
    .fill(logged_in_april(4, lows))
}

test "a blank follows the nearest plot that has a reading, and never another estimate" {
  expect filled(on_line([0, 10, 30, 70]), [[1, 2, 3, 4]], [none, none, 13, 50])
    == Night { ..april(4, [11, 12, 13, 50]), estimated: [0, 1] }

  // The second plot's estimate comes from the third, but the fourth is nearer to the first.
  expect filled(on_line([0, 10, 21, -20]), [[1, 2, 3, 4]], [none, none, 13, 50]).lows
    == [47, 12, 13, 50]
}

test "the nearest is in a straight line, and a tie goes to the first" {
  (blank, diagonal) = (Place { east: 0, north: 0 }, Place { east: 3, north: -4 })
  for (east, expected) in [(Offset(4.99), 20), (5, 10), (5.01, 10)] {
    places = [diagonal, blank, Place { east, north: 0 }]
    expect filled(places, [[0, 0, 0]], [10, none, 20]).lows[1] == Celsius(expected)
  }
}

test "plots at opposite corners of the map can be measured" {
  places = [
    Place { east: -10_000_000, north: -10_000_000 },
    Place { east: 10_000_000, north: 10_000_000 },
  ]

  expect filled(places, [[1, 2]], [none, 5]).lows == [4, 5]
}

test "the mean difference is over the nights on which both have readings" {
  fitting: List<List<Celsius?>> = [[1, 0], [50, none], [none, -50], [4, 2]]
  expect filled(on_line([0, 10]), fitting, [none, 10]).lows == [11.5, 10]
}

test "the sum is rounded, with halves going to even" {
  cases: List<(Celsius, Celsius)> = [(1, 1), (1.01, 1.02), (-1, -1), (-1.01, -1), (-0.01, 0)]
  for (reading, expected) in cases {
    expect filled(on_line([0, 10]), [[0.01, 0], [0, 0]], [none, reading]).lows[0] == expected
  }

  expect filled(on_line([0, 10]), [[0.02, 0], [0, 0], [0, 0]], [none, 1]).lows[0] == 1.01
}

test "an estimate stays from -90 to 60" {
  expect filled(on_line([0, 10]), [[-90, 60]], [none, -90]).lows == [-90, -90]
  expect filled(on_line([0, 10]), [[-90, 60]], [60, none]).lows == [60, 60]
}
