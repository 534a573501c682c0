import ./predictor { Predictor }
import ./samples { april }

// Plot 1 is always 2 degrees below plot 0, and plot 2 is always 1 degree above it.
fn fitted() -> Model { Model.fit([april(1, [1, -1, 2]), april(2, [3, 1, 4])]) }

fn measured(nights: [Night]) -> Scoreboard {
  model = fitted()
  Scoreboard.measure(model, model.rankings(), nights, 0)
}

test "a low or a prediction that's exactly on the frost line counts as frost" {
  expect tally([Outcome { low: -1, predicted: -1 }], -1) == Score { frosts: 1 }
  expect tally([Outcome { low: -1, predicted: -0.99 }], -1)
    == Score { frosts: 1, missed: 1, error: 0.01 }
  expect tally([Outcome { low: -0.99, predicted: -1 }], -1)
    == Score { false_alarms: 1, error: 0.01 }
  expect tally([Outcome { low: 3, predicted: 1 }], -1) == Score { error: 2 }
}

test "a layout is scored on other nights than those that were fitted" {
  // From plot 0, the predictions are [1.5, -0.5, 2.5] and then [2.5, 0.5, 3.5].
  nights = [april(3, [1.5, 0.5, -1]), april(4, [2.5, 0, 3.5])]
  board = measured(nights)
  expect board.score([0]) == Score { frosts: 2, missed: 2, false_alarms: 1, error: 5 }
  expect board.score([2, 0, 1]) == Score { frosts: 2 }
}

test "an estimate is never a frost, a miss, a false alarm or an error" (estimate: Celsius) {
  night = Night { ..april(3, [1.5, estimate, -1]), estimated: [1] }
  expect measured([night]).score([0]) == Score { frosts: 1, missed: 1, error: 3.5 }
}

test "a site with a blank speaks for its plots from its estimate" {
  // From plot 0's estimate, the predictions are [-1.5, -3.5, -0.5].
  night = Night { ..april(3, [-1.5, -3, 0.5]), estimated: [0] }
  expect measured([night]).score([0]) == Score { frosts: 1, false_alarms: 1, error: 1.5 }
}

test "each plot follows the best of the chosen sensors" {
  Predictor.rankings.answer_next([[0, 1, 2], [1, 2, 0], [2, 0, 1]])
  board = measured([april(3, [1, 1, 1])])
  expect board.sensor_for(1, [0, 2]) == 2
  expect board.sensor_for(2, [1, 0]) == 0
}

test "rankings that leave out a plot or a site are refused" {
  Predictor.rankings.answer_next(each([[0, 1], [1, 0]], [[0, 1, 2], [1, 1, 0], [2, 0, 1]]))
  expect measured([april(3, [1, 1, 1])]) fails WrongAnswer {}
}

test "predictions that leave out a plot or a night are refused" {
  Predictor.predict.answer_next(each([[1], [1]], [[1], [], [1]]))
  expect measured([april(3, [1, 1, 1])]) fails WrongAnswer {}
}
