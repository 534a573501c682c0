import ./vineyard { Place }

// The vineyard that's drawn at the top of bearings.stet, with its plots in this order.
const names = "ABCDEFGHK"

const drawn_radio = Radio {
  places: [
    Place { east: 100, north: 0 },
    Place { east: 200, north: 40 },
    Place { east: 200, north: 0 },
    Place { east: 100, north: -100 },
    Place { east: 100, north: -200 },
    Place { east: 200, north: -200 },
    Place { east: 300, north: -200 },
    Place { east: 300, north: -100 },
    Place { east: 300, north: 0 },
  ],
  range: 110,
}

fn sites_named(letters: Str) -> List<Site> {
  letters.bytes.map(letter => names.bytes.find(letter) else panic("it's in the drawing"))
}

fn bearings_for(count: Size) -> Bearings {
  Bearings(sites_named("K")[0], count, Earshot.of_house(drawn_radio))
}

// The line once A has been chosen, and all the plots in earshot but `still_waiting` passed over.
fn line_after_a(count: Size, still_waiting: Str) -> List<Site>? {
  var earshot = Earshot.of_house(drawn_radio), waiting = Waiting.empty(drawn_radio)
  chosen = sites_named("A")
  earshot.add_relay(chosen[0])
  waiting.add_all(sites_named(still_waiting))
  bearings_for(count).line(earshot, waiting, chosen)
}

test "a need counts the plot itself and the kept one, up to just over all the sensors" {
  expect bearings_for(9).needs == [3, 2, 2, 4, 5, 4, 3, 2, 1]
  expect bearings_for(2).needs == [3, 2, 2, 3, 3, 3, 3, 2, 1]
}

test "a line goes around the plots that were passed over, if there are sensors enough" {
  expect line_after_a(7, "CD") == sites_named("CK")
  expect line_after_a(7, "D") == sites_named("DEFGHK")
  expect line_after_a(6, "D") is none
}

test "a plot that needs every sensor is followed by each of its beelines" {
  bearings = bearings_for(3)
  var sites = sites_named("A")
  bearings.add_beeline(edit sites)
  expect sites == sites_named("ABK")
  expect bearings.next_beeline(edit sites, 1) and sites == sites_named("ACK")
  expect not bearings.next_beeline(edit sites, 1)
}
