import ./samples { GridPoint, plain_has_paths, radio_on_line }
import ./vineyard { Metres, Offset }

fn all_layouts(radio: Radio, count: Size) -> List<List<Site>> {
  var layouts = Layouts.first(radio, count) else return []
  var found: List<List<Site>> = [layouts.sites.sorted()]
  while layouts.advance() { found.push(layouts.sites.sorted()) }
  found.sorted()
}

test "a site comes with its relays" {
  radio = radio_on_line([200, 100, -100, -200, 900], 100)
  expect all_layouts(radio, 2) == [[0, 1], [1, 2], [2, 3]]
  expect all_layouts(radio, 5).is_empty()
}

test "each valid layout comes once, and no other" (points: [GridPoint; 7]) {
  range = each(2, 3, 9)
  radio = Radio { places: points.map(point => point.place()), range: Metres(range) }
  valid = List
    .filled_by(128, bits => radio.plots().filter(site => (bits >> site) % 2 == 1))
    .filter(sites => not plain_has_paths(points, range, sites).has(false))
  for count in 0..=8 {
    expect all_layouts(radio, count) == valid.filter(sites => sites.size == count).sorted()
  }
}

test "a few layouts are found quickly among a great many sets of plots" {
  line = List.filled_by(50, at => Offset(Metres(10 * at - 245)))
  expect all_layouts(radio_on_line(line, 1000), 48).size == 1225
  expect all_layouts(radio_on_line(line, 10), 25).size == 26
}

test "only valid layouts count toward a limit, and the limit itself is allowed" {
  radio = radio_on_line([200, 100, -100, -200, 900], 100)
  expect are_more_than(2, radio, 2) and not are_more_than(3, radio, 2)
  expect are_more_than(0, radio, 4) and not are_more_than(0, radio, 5)
}
