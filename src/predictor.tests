// These tests call the real Python.
import ./samples { april }
import ./vineyard { Celsius, NightDate }

// Plot 1 is always 2 degrees below plot 0, and plot 2 has little to do with either.
fn fitted() -> Model {
  Model.fit([april(1, [1, -1, 5]), april(2, [2, 0, 1]), april(3, [6, 4, 4.5])])
}

test "the old choice is the coldest plots, coldest first" {
  expect fitted().coldest_sites(2) == [1, 0]
}

test "a plot prefers its own sensor, and then the one that fits it best" {
  rankings = fitted().rankings()
  expect rankings[0] == [0, 1, 2] and rankings[1] == [1, 0, 2] and rankings[2][0] == 2
}

test "a prediction uses only the sensor's reading" {
  predicted = fitted().predict(0, [april(4, [1.25, 50, 50]), april(5, [2, -50, -50])])
  expect predicted[0] == [1.25, 2] and predicted[1] == [-0.75, 0]
}

test "a sensor that never moved predicts by a fixed difference" {
  model = Model.fit([april(1, [0.1, 1]), april(2, [0.1, 2]), april(3, [0.1, 3])])
  expect model.predict(0, [april(4, [-0.9, 50])]) == [[-0.9], [1]]
}

test "Python can fit and predict any nights that the types allow" (
  dates: [NightDate; 3],
  lows: [[Celsius; 2]; 3],
) {
  nights = List.filled_by(3, at => Night { date: dates[at], lows: copy lows[at][..] })
  predicted = Model.fit(nights[..2]).predict(0, nights)
  expect predicted[0] == nights.map(night => Degrees(night.lows[0]))
}

test "an exception in Python is a failure" { expect Model.fit([]) fails glue.LibraryError { .. } }
