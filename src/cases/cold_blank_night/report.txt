2 sensors for 5 plots, with a radio range of 140 m.
A frost is a plot's night at 0 °C or below.

Old layout, in the coldest plots
Site  East  North  Plots served  Radio path
Gate   -30    -20             2  Gate > house
Pond   110     70             3  Pond > house

New layout
Site  East  North  Plots served  Radio path
Gate   -30    -20             2  Gate > house
Pond   110     70             3  Pond > house

Fitting nights: 11  Frosts  Missed  False alarms  Mean error
Old layout              20       1             0     0.24 °C
New layout              20       1             0     0.24 °C

Held-back nights: 4  Frosts  Missed  False alarms  Mean error
Old layout               10       3             0     0.41 °C
New layout               10       3             0     0.41 °C

Left out for a missing reading: 2026-04-03.

Frosts on the nights left out: 2 of 32.

Blank readings by plot: Top (1), Slope (2), Gate (1), Mill (10).

Set aside for too few readings, and covered by neither layout: Mill.

Blanks filled with estimates: 1 on fitting nights, 0 on held-back nights.
