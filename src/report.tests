import ./vineyard { Place }

// At a range of 100 m, only Gate hears the house. The short way from Far to Gate is through Lane.
const row_of_plots = [
  Plot { name: "Gate", place: Place { east: 100, north: 0 } },
  Plot { name: "Lane", place: Place { east: 200, north: 0 } },
  Plot { name: "Bank", place: Place { east: 150, north: 80 } },
  Plot { name: "Knoll", place: Place { east: 240, north: 110 } },
  Plot { name: "Far", place: Place { east: 290, north: 40 } },
]

const short_radio = Radio { places: row_of_plots.map(plot => plot.place), range: 100 }

fn table_for(sites: [Site], plots_served: [Int]) -> Text {
  layout = Layout {
    sites: copy sites,
    plots_served: copy plots_served,
    fitting: Score {},
    held_back: Score {},
  }

  layout_table(short_radio, row_of_plots, layout)
}

test "a path goes the long way around a plot that has no sensor" {
  expect table_for([4, 3, 2, 0], [1, 1, 2, 1]) == """
    Site   East  North  Plots served  Radio path
    Gate    100      0             1  Gate > house
    Bank    150     80             2  Bank > Gate > house
    Knoll   240    110             1  Knoll > Bank > Gate > house
    Far     290     40             1  Far > Knoll > Bank > Gate > house

    """
}

test "a site has no path if only a plot without a sensor could relay for it" {
  expect table_for([4, 0], [2, 3]) == """
    Site  East  North  Plots served  Radio path
    Gate   100      0             3  Gate > house
    Far    290     40             2  none

    """
}

test "each warning is given exactly when it's true" {
  (fitting_frosts, held_back_frosts) = (each(0, 1), each(0, 2))
  (old_missed, new_missed) = (each(0..=held_back_frosts), each(0..=held_back_frosts))
  old_site: Site = each(0, 1)

  // The study only lets the new layout miss more of these if the old one is out of reach.
  old_fitting_missed = each(0..=fitting_frosts)
  new_fitting_missed = each(0..=if old_site == 1 { fitting_frosts } else { old_fitting_missed })
  new_layout = Layout {
    sites: [0],
    plots_served: [5],
    fitting: Score { frosts: fitting_frosts, missed: new_fitting_missed },
    held_back: Score { frosts: held_back_frosts, missed: new_missed },
  }

  old_layout = Layout {
    ..new_layout,
    sites: [old_site],
    fitting: Score { frosts: fitting_frosts, missed: old_fitting_missed },
    held_back: Score { frosts: held_back_frosts, missed: old_missed },
  }

  request = Request { radio: short_radio, count: 1, frost_line: 0, miss_cost: 5, hold_every: 4 }
  comparison = Comparison {
    fitting_nights: 1,
    held_back_nights: 1,
    fitting_readings: 5,
    held_back_readings: 5,
    old_layout,
    new_layout,
    has_too_many_layouts: false,
  }

  spring = Spring { plots: row_of_plots, nights: [], left_out: [], blanks: [] }
  notes = all_notes(request, spring, comparison, false).join("\n")
  expect notes.contains("can't reach the house") == (old_site == 1)
  expect notes.contains("No fitting night had a frost") == (fitting_frosts == 0)
  expect notes.contains("No held-back night had a frost") == (held_back_frosts == 0)
  expect notes.contains("held-back nights, the new layout missed more") == (new_missed > old_missed)
  expect notes.contains("as if they could.\nOn the fitting nights, the new layout missed more")
    == (new_fitting_missed > old_fitting_missed)
  expect notes.count("missed more frosts")
    == Int(new_missed > old_missed) + Int(new_fitting_missed > old_fitting_missed)
}
