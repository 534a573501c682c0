// These tests call the real Python.
import ./predictor { Predictor }
import ./samples { april, radio_on_line }

fn request_for(count: SensorCount) -> Request {
  radio = radio_on_line([10, 20, 30, 40], 100)
  Request { radio, count, frost_line: 0, miss_cost: 5, hold_every: 4 }
}

// Plots 0 and 1 are in a hollow, and move together. So do 2 and 3, which freeze on other nights.
const spring = [
  april(1, [-3, -2, 3, 4]),
  april(2, [1, 2, -2, -1]),
  april(3, [-2, -1, 1, 2]),
  april(4, [2, 3, -3, -2]),
  april(5, [1, 2, 6, 7]),
]

test "the new layout leaves the hollow, and catches the frosts outside it" {
  result = compare(request_for(2), spring)
  expect result.fitting_nights == 4 and result.held_back_nights == 1

  expect result.old_layout.sites == [0, 1]
  expect result.old_layout.fitting.missed == 2 and result.old_layout.held_back.missed == 2

  expect result.new_layout.sites.count(site => site >= 2) == 1
  expect result.new_layout.plots_served == [2, 2]
  expect result.new_layout.fitting == Score { frosts: 6 }
  expect result.new_layout.held_back == Score { frosts: 2 }
}

type Chilly = Celsius where -3 <= it <= 3

test "held-back nights can be changed or added without changing the choice" (
  fitting: [[Chilly; 4]; 3],
  held_back: [Chilly; 4],
  others: [[Celsius; 4]; 2],
) {
  request = request_for(each(1, 2, 3))
  nights = List.filled_by(3, at => april(at + 5, fitting[at].map(low => Celsius(low))))
  first = compare(request, nights + [april(8, held_back.map(low => Celsius(low)))])
  second = compare(request, [april(4, others[0])] + nights + [april(8, others[1])])

  expect first.old_layout.sites == second.old_layout.sites
  expect first.new_layout.sites == second.new_layout.sites
  expect first.new_layout.fitting == second.new_layout.fitting
  expect first.new_layout.fitting.missed <= first.old_layout.fitting.missed
}

// A module that broke ties at random could rank the sites differently each time that it's asked.
test "the held-back nights test the same pairing of plots and sensors that was chosen" {
  Predictor.rankings.answer_next([[0, 3, 2, 1], [1, 3, 2, 0], [2, 1, 0, 3], [3, 1, 0, 2]])
  fitting = spring[..3]
  repeated = List.filled_by(3, at => april(4 * at + 4, fitting[at].lows))
  result = compare(request_for(3), fitting + repeated)
  for layout in [result.old_layout, result.new_layout] { expect layout.held_back == layout.fitting }
}

test "a sensor in every plot misses nothing" {
  expect compare(request_for(4), spring).new_layout.held_back == Score { frosts: 2 }
}

test "the readings that are counted leave out the estimates" {
  var nights = copy spring
  (nights[0].estimated, nights[3].estimated) = ([1], [0, 2])
  result = compare(request_for(4), nights)
  expect result.fitting_readings == 15 and result.held_back_readings == 2
  expect result.new_layout.fitting == Score { frosts: 5 }
  expect result.new_layout.held_back == Score { frosts: 1 }
}

test "one night of each kind is enough" {
  result = compare(request_for(2), spring[2..4])
  expect result.fitting_nights == 1 and result.held_back_nights == 1
  expect result.new_layout.fitting == Score { frosts: 2 }
}

test "a request that can't be met says why" {
  expect compare(request_for(5), spring) fails Refusal.too_few_plots(4)
  expect compare(request_for(2), spring[..3]) fails Refusal.no_held_back_nights
  expect compare(request_for(2), spring[3..4]) fails Refusal.no_fitting_nights

  scattered = Request { ..request_for(3), radio: radio_on_line([100, 200, 301, 400], 100) }
  expect compare(scattered, spring) fails Refusal.too_few_in_range(2)
}

test "an old layout that isn't the right number of real plots is refused" {
  Predictor.coldest_sites.answer_next(each([0], [0, 1, 2], [1, 1], [0, 4]))
  expect compare(request_for(2), spring) fails WrongAnswer {}
}
