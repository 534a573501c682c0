2 sensors for 4 plots, with a radio range of 90 m.
A frost is a plot's night at 0 °C or below.

Old layout, in the coldest plots
Site    East  North  Plots served  Radio path
Slope      0     40             3  Slope > house
Hollow    40      0             1  Hollow > house

New layout
Site  East  North  Plots served  Radio path
Top      0     80             3  Top > house
Gate   -30      0             1  Gate > house

Fitting nights: 6  Frosts  Missed  False alarms  Mean error
Old layout              8       0             1     2.87 °C
New layout              8       0             0     0.08 °C

Held-back nights: 1  Frosts  Missed  False alarms  Mean error
Old layout                1       0             0     0.71 °C
New layout                1       0             0     0.11 °C

Left out for a missing reading: 2026-04-03, 2026-04-05, 2026-04-08.

Frosts on the nights left out: 3 of 12. With --fill-gaps, more nights may be used.

Blank readings by plot: Top (1), Gate (3).

Doubtful readings for Gate, used as given: 2026-04-10.
