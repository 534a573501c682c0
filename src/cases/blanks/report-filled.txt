2 sensors for 4 plots, with a radio range of 90 m.
A frost is a plot's night at 0 °C or below.

Old layout, in the coldest plots
Site    East  North  Plots served  Radio path
Slope      0     40             2  Slope > house
Hollow    40      0             2  Hollow > house

New layout
Site  East  North  Plots served  Radio path
Top      0     80             2  Top > house
Gate   -30      0             2  Gate > house

Fitting nights: 7  Frosts  Missed  False alarms  Mean error
Old layout              9       1             0     3.00 °C
New layout              9       0             3     2.49 °C

Held-back nights: 2  Frosts  Missed  False alarms  Mean error
Old layout                2       0             0     1.15 °C
New layout                2       0             2     1.28 °C

Left out for a missing reading: 2026-04-05.

Frosts on the nights left out: 1 of 12.

Blank readings by plot: Top (1), Gate (3).

Blanks filled with estimates: 1 on fitting nights, 1 on held-back nights.

New sites that spoke from estimates, which may flatter the scores: Gate (2 of 9 nights).

Doubtful readings for Slope, used as given: 2026-04-03.

Doubtful readings for Gate, used as given: 2026-04-10.
