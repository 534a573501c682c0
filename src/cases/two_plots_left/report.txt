1 sensor for 2 plots, with a radio range of 90 m.
A frost is a plot's night at 0 °C or below.

Old layout, in the coldest plots
Site   East  North  Plots served  Radio path
Slope     0     40             2  Slope > house

New layout
Site   East  North  Plots served  Radio path
Slope     0     40             2  Slope > house

Fitting nights: 6  Frosts  Missed  False alarms  Mean error
Old layout              3       0             0     0.09 °C
New layout              3       0             0     0.09 °C

Held-back nights: 2  Frosts  Missed  False alarms  Mean error
Old layout                2       0             0     1.58 °C
New layout                2       0             0     1.58 °C

Left out for a missing reading: 2026-04-03.

Blank readings by plot: Top (1), Slope (2), Hollow (4), Gate (4), Pond (5).

Set aside for too few readings, and covered by neither layout: Hollow, Gate, Pond.

Blanks filled with estimates: 0 on fitting nights, 1 on held-back nights.

New sites that spoke from estimates, which may flatter the scores: Slope (1 of 8 nights).
