import ./samples { GridPoint, plain_valid_layouts, radio_on_grid, radio_on_line }
import ./vineyard { Metres, Offset, Place }

fn all_layouts(radio: Radio, count: Size, kept: Site? = none) -> List<List<Site>> {
  var layouts = Layouts.first(radio, count, kept) else return []
  var found: List<List<Site>> = [layouts.current().sorted()]
  while layouts.advance() { found.push(layouts.current().sorted()) }
  found.sorted()
}

test "a site comes with its relays" {
  radio = radio_on_line([200, 100, -100, -200, 900], 100)
  expect all_layouts(radio, 2) == [[0, 1], [1, 2], [2, 3]]
  expect all_layouts(radio, 5).is_empty()
}

test "each valid layout comes once, and no other" (points: [GridPoint; 7]) {
  range = each(2, 3, 9)
  radio = radio_on_grid(points, range)
  for count in 0..=8 {
    valid = plain_valid_layouts(points, range, count).sorted()
    expect all_layouts(radio, count) == valid
    for kept in radio.plots() {
      expect all_layouts(radio, count, kept) == valid.filter(sites => sites.has(kept))
    }
  }
}

test "a few layouts are found quickly among a great many sets of plots" {
  line = List.filled_by(50, at => Offset(Metres(10 * at - 245)))
  expect all_layouts(radio_on_line(line, 1000), 48).size == 1225
  expect all_layouts(radio_on_line(line, 10), 25).size == 26
}

test "only valid layouts count toward a limit, and the limit itself is allowed" {
  radio = radio_on_line([200, 100, -100, -200, 900], 100)
  expect are_more_than(2, radio, 2) and not are_more_than(3, radio, 2)
  expect are_more_than(0, radio, 4) and not are_more_than(0, radio, 5)
}

test "with a kept plot, only the layouts that have it count" {
  radio = radio_on_line([200, 100, -100, -200, 900], 100)
  expect are_more_than(1, radio, 2, 1) and not are_more_than(2, radio, 2, 1)
  expect not are_more_than(0, radio, 1, 0) and not are_more_than(0, radio, 4, 4)
}

// Three layouts are valid, and just one of them has plot 3.
test "the layouts without a kept plot are only skipped if they'd make too many" {
  radio = radio_on_line([200, 100, -100, -200, 900], 100)
  for (limit, expected) in [(Size(3), [1, 2]), (2, [2, 3]), (1, [2, 3])] {
    expect Layouts.to_try(limit, radio, 2, 3)?.current().sorted() == expected[..]
  }

  expect Layouts.to_try(0, radio, 2, 3) is none and Layouts.to_try(2, radio, 2, none) is none
}

// Forty plots hear the house, and the kept one is at the end of a line of ten.
test "a few layouts with a kept plot are found quickly among a great many without it" {
  easts = List.filled_by(50, at => Offset(Metres(if at < 40 { -at } else { 100 * (at - 39) })))
  radio = radio_on_line(easts, 100)
  expect all_layouts(radio, 12, 49).size == 780 and all_layouts(radio, 48, 49).size == 780
}

// Layouts on a grid have ways around, dead ends and ties, which seven scattered plots seldom do.
test "on a grid with holes, the layouts with a kept plot are those of all that have it" (
  holes: [u8; 3],
  kept_choice: u8,
) {
  places = List
    .filled_by(16, at => at)
    .filter(at => not holes.any(hole => Int(hole) % 16 == at))
    .map(at => Place { east: Metres(10 * (at % 4) + 10), north: Metres(10 * (at / 4)) })
  radio = Radio { places, range: each(10, 15) }
  kept: Site = Int(kept_choice) % places.size
  count = each(4, 7, 9, 12)
  expect all_layouts(radio, count, kept)
    == all_layouts(radio, count).filter(sites => sites.has(kept))
}

// Each of the first three hops can go by either of two plots, and a spare sensor can take the
// other.
test "each way to a kept plot that takes every sensor comes once" {
  radio = radio_on_line([100, 100, 200, 200, 300, 300, 400, 500], 100)
  ways = all_layouts(radio, 5, 7)
  expect ways.size == 8 and ways[0] == [0, 2, 4, 6, 7] and ways[7] == [1, 3, 5, 6, 7]
  expect all_layouts(radio, 6, 7).size == 12
}
