import ./samples { april }

fn doubted_plots(night: Night) -> List<Site> {
  List.filled_by(night.lows.size, plot => Site(plot)).filter(plot => stands_out(night, plot))
}

test "an estimate is never doubtful" {
  expect doubted_plots(april(1, [0, 1, 40])) == [2]
  expect doubted_plots(Night { ..april(1, [0, 1, 40]), estimated: [2] }) == []
}

test "estimates don't move the median" {
  expect doubted_plots(april(1, [0, 1, 40, 41, 42])) == [0, 1]
  expect doubted_plots(Night { ..april(1, [0, 1, 40, 41, 42]), estimated: [3, 4] }) == [2]
}
