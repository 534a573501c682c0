// Values that several modules' tests share.
import time
import ./radio { Radio, Range }
import ./vineyard { Celsius, LoggedNight, Metres, Night, Offset, Place, Site }

pub fn april(day: Int, lows: [Celsius]) -> Night {
  date = time.Date.of(2026, 4, day) else panic("April has that day")
  Night { date, lows: copy lows }
}

pub fn logged_in_april(day: Int, lows: [Celsius?]) -> LoggedNight {
  LoggedNight { date: april(day, []).date, lows: copy lows }
}

// Plots on a line that runs east from the house, at these distances.
pub fn radio_on_line(easts: [Offset], range: Range) -> Radio {
  Radio { places: easts.map(east => Place { east, north: 0 }), range }
}

// A place on a small grid, so that generated plots are often in range, or exactly at its edge.
pub type Step = Int where -3 <= it <= 3
pub data GridPoint { east: Step, north: Step }

pub fn radio_on_grid(points: [GridPoint], range: Int) -> Radio {
  places = points.map(point => Place { east: Metres(point.east), north: Metres(point.north) })
  Radio { places, range: Metres(range) }
}

// Every set of `count` plots, each in rising order.
pub fn plain_layouts(plot_count: Size, count: Size) -> List<List<Site>> {
  plots = List.filled_by(plot_count, plot => Site(plot))
  List
    .filled_by(1 << plot_count, bits => plots.filter(site => (bits >> site) % 2 == 1))
    .filter(sites => sites.size == count)
}

pub fn plain_valid_layouts(points: [GridPoint], range: Int, count: Size) -> List<List<Site>> {
  plain_layouts(points.size, count)
    .filter(sites => not plain_has_paths(points, range, sites).has(false))
}

// Whether each site can reach the house, worked out slowly and with none of the program's code.
pub fn plain_has_paths(points: [GridPoint], range: Int, sites: [Site]) -> List<Bool> {
  var reached: List<GridPoint> = [GridPoint { east: 0, north: 0 }]
  var has_path = List.filled(sites.size, false)
  for _ in sites {
    for at, site in sites {
      point = points[site]
      is_heard = reached.any(
        other => (point.east - other.east).pow(2) + (point.north - other.north).pow(2)
          <= range * range
      )
      if is_heard and not has_path[at] {
        has_path[at] = true
        reached.push(point)
      }
    }
  }

  has_path
}
