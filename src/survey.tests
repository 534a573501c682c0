import ./samples { logged_in_april }

const two_plots = "plot,east,north\nDell,10,-20.5\nRidge,0,300\n"

fn plots_error(text: Str) -> Text {
  _ = read_plots(text) catch e { return e.message() }
  "no error"
}

fn nights_error(text: Str) -> Text {
  _ = read_nights(text, read_plots(two_plots)) catch e { return e.message() }
  "no error"
}

test "plots are read by their columns' names" {
  expect read_plots("north, plot ,grape,east\r\n-20.499, Dell ,Gamay,10\r\n")
    == [Plot { name: "Dell", place: Place { east: 10, north: -20.5 } }]
}

test "nights come in date order, with their lows in the plots' order" {
  text = "Ridge,date,Dell\n4,2026-04-02,-1.0625\n3.5,2026-04-01, 0\n"
  expect read_nights(text, read_plots(two_plots))
    == [logged_in_april(1, [0, 3.5]), logged_in_april(2, [-1.06, 4])]
}

test "a blank cell is no reading" {
  text = "date,Dell,Ridge\n2026-04-03,,\n2026-04-01, ,2\n2026-04-02,1,2\n"
  expect read_nights(text, read_plots(two_plots))
    == [logged_in_april(1, [none, 2]), logged_in_april(2, [1, 2]), logged_in_april(3, [none, none])]
}

test "a mistake in the plots is reported with its line" {
  expect plots_error("") == `line 1: there's no column named "plot"`
  expect plots_error("plot,east\n") == `line 1: there's no column named "north"`
  expect plots_error(two_plots + "Dell,1,1") == `line 4: there's already a plot named "Dell"`
  expect plots_error(two_plots + " ,1,1") == `line 4: a plot can't be named ""`
  expect plots_error(two_plots + "date,1,1") == `line 4: a plot can't be named "date"`
  expect plots_error(two_plots + "\"Top,1,1") == "line 4: a quote isn't closed"

  cell = each("", "far", "nan", "1e300", "10000000.01")
  expect plots_error(two_plots + "Top,1,{cell}")
    == "line 4: \"{cell}\" isn't a number of metres within 10,000 km of the house"
}

test "a mistake in the readings is reported with its line" {
  start = "date,Dell,Ridge\n2026-04-01,1,\n"
  expect nights_error("date,Dell\n") == `line 1: there's no column named "Ridge"`
  expect nights_error("date,Dell,Rigde\n") == `line 1: the column "Rigde" isn't one of the plots`
  expect nights_error(start + "2026-04-01,1,2") == "line 3: there's already a row for 2026-04-01"
  expect nights_error(start + "2026-04-31,1,2")
    == `line 3: "2026-04-31" isn't a date such as 2026-04-30`
  expect nights_error(start + "2026-04-02,1").starts_with("line 3: ")
  expect nights_error("date,Dell,Ridge, Dell\n").starts_with("line 1: ")

  cell = each("-999", "100.01", "-90.01", "60.01", "inf", "cold")
  expect nights_error(start + "2026-04-02,,{cell}")
    == "line 3: \"{cell}\" for Ridge isn't a temperature from -90 to 60"
}

test "a logger's code for no reading isn't taken for a temperature" {
  code = each("-99", "-99.9", "-99.99", "85", "99.9")
  expect nights_error("date,Dell,Ridge\n2026-04-01,1,{code}\n")
    .starts_with("line 2: \"{code}\" for Ridge isn't a temperature")
}

test "the world's coldest and hottest air are read" {
  text = "date,Dell,Ridge\n2026-04-01,-89.2,56.7\n"
  expect read_nights(text, read_plots(two_plots)) == [logged_in_april(1, [-89.2, 56.7])]
}

test "any temperature that's written is read back" (dell: Celsius, ridge: Celsius) {
  text = "date,Dell,Ridge\n2026-04-01,{dell},{ridge}\n"
  expect read_nights(text, read_plots(two_plots)) == [logged_in_april(1, [dell, ridge])]
}

test "a damaged file is read or refused, without a panic" (position: u8, byte: Ascii) {
  var bytes = copy "date,Dell,Ridge\n2026-04-01,-1.5,\n2026-04-02,\"3\",4\n".bytes
  bytes[Int(position) % bytes.size] = byte
  text = bytes.utf8() else panic("it's all ASCII")
  nights = read_nights(text, read_plots(two_plots)) catch _ { return }
  expect nights.all(night => night.lows.size == 2)
}
