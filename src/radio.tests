import ./samples { GridPoint, plain_has_paths, plain_valid_layouts, radio_on_grid, radio_on_line }
import ./vineyard { Offset }

test "the edge of the range is in range" {
  expect is_in_range(Place { east: 30, north: -40 }, house, 50)
  expect not is_in_range(Place { east: 30, north: -40.01 }, house, 50)
}

type Inland = Offset where -1000 <= it <= 1000
type Stride = Metres where 0.01 <= it <= 1000

test "a hop of 3 by 4 strides needs a range of 5, from anywhere and either way" (
  east: Inland,
  north: Inland,
  stride: Stride,
) {
  a = Place { east, north }
  b = Place { east: east + stride * each(-3, 3), north: north + stride * each(-4, 4) }
  expect is_in_range(a, b, stride * 5) and is_in_range(b, a, stride * 5)
  expect not is_in_range(a, b, stride * 5 - 0.01) and not is_in_range(b, a, stride * 5 - 0.01)
}

test "the farthest places don't overflow" {
  far = Place { east: 10_000_000, north: 10_000_000 }
  expect not is_in_range(far, Place { east: -10_000_000, north: -10_000_000 }, 10_000_000)
}

test "only chosen sites relay" {
  radio = radio_on_line([100, 200, 300], 100)
  expect radio.accepts([2, 1, 0], 3)
  expect not radio.accepts([0, 2], 2)
}

test "sites that hear each other still need the house" {
  expect not radio_on_line([500, 510], 100).accepts([0, 1], 2)
}

test "a layout has the right number of different, real plots" {
  radio = radio_on_line([10, 20, 30], 100)
  expect radio.accepts([0, 1], 2)
  expect not radio.accepts(each([0], [0, 1, 2], [0, 0], [0, 3], [0, 1, 1]), 2)
}

test "a route takes the fewest hops" {
  radio = radio_on_line([250, 50, 100, 150, 200, 900], 100)
  sites: List<Site> = [0, 1, 2, 3, 4, 5]
  expect radio.route(sites, 2) == [2]
  expect radio.route(sites, 4) == [4, 2]
  expect radio.route(sites, 0) == [0, 3, 1]
  expect radio.route(sites, 5) is none
}

test "paths agree with a plain model" (plots: List<(GridPoint, Bool)>) {
  range = each(1, 2, 3)
  points = plots.map(plot => plot.0)
  radio = radio_on_grid(points, range)
  var sites = List<Site>()
  for site, plot in plots {
    if plot.1 { sites.push(site) }
  }

  has_path = plain_has_paths(points, range, sites)
  expect radio.accepts(sites, sites.size) == has_path.all(it_does => it_does)
  for at, site in sites {
    expect (radio.route(sites, site) is not none) == has_path[at]
    route = radio.route(sites, site) else continue
    expect route[0] == site and radio.hears_house(route[route.size - 1])
    expect route.all(relay => sites.has(relay))
    for hop in 1..route.size { expect radio.hears(route[hop - 1], route[hop]) }
  }
}

test "there's a layout for as many plots as can be joined to the house" {
  radio = radio_on_line([200, 900, 100, 950], 100)
  expect radio.nearest_layout(2) == [2, 0]
  expect radio.nearest_layout(3) is none
}

test "a layout with a given site has its relays, and then the nearest plots" {
  radio = radio_on_line([300, 200, 100, -10, -110, 900], 100)
  expect radio.nearest_layout_with(0, 4) == [2, 1, 0, 3]
  expect radio.nearest_layout_with(0, 3) == [2, 1, 0]
  expect radio.nearest_layout_with(0, 2) is none
  expect radio.nearest_layout_with(0, 6) is none
  expect radio.nearest_layout_with(5, 3) is none
}

test "there's a layout with a given site just if a valid one has it" (points: [GridPoint; 6]) {
  range = each(2, 3)
  radio = radio_on_grid(points, range)
  for count in 1..=7 {
    valid = plain_valid_layouts(points, range, count)
    for site in radio.plots() {
      with_site = valid.filter(sites => sites.has(site))
      found = radio.nearest_layout_with(site, count)
      expect if found is some(sites) { with_site.has(sites.sorted()) } else { with_site.is_empty() }
    }
  }
}
