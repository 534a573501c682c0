import ./vineyard { Place }

// At a range of 100 m, only Gate hears the house. The short way from Far to Gate is through Lane.
const row_of_plots = [
  Plot { name: "Gate", place: Place { east: 100, north: 0 } },
  Plot { name: "Lane", place: Place { east: 200, north: 0 } },
  Plot { name: "Bank", place: Place { east: 150, north: 80 } },
  Plot { name: "Knoll", place: Place { east: 240, north: 110 } },
  Plot { name: "Far", place: Place { east: 290, north: 40 } },
]

fn table_for(sites: [Site], plots_served: [Int]) -> Text {
  radio = Radio { places: row_of_plots.map(plot => plot.place), range: 100 }
  layout = Layout {
    sites: copy sites,
    plots_served: copy plots_served,
    fitting: Score {},
    held_back: Score {},
  }

  layout_table(radio, row_of_plots, layout)
}

test "a path goes the long way around a plot that has no sensor" {
  expect table_for([4, 3, 2, 0], [1, 1, 2, 1]) == """
    Site   East  North  Plots served  Radio path
    Gate    100      0             1  Gate > house
    Bank    150     80             2  Bank > Gate > house
    Knoll   240    110             1  Knoll > Bank > Gate > house
    Far     290     40             1  Far > Knoll > Bank > Gate > house

    """
}

test "a site has no path if only a plot without a sensor could relay for it" {
  expect table_for([4, 0], [2, 3]) == """
    Site  East  North  Plots served  Radio path
    Gate   100      0             3  Gate > house
    Far    290     40             2  none

    """
}
