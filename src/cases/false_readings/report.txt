2 sensors for 4 plots, with a radio range of 90 m.
A frost is a plot's night at 0 °C or below.

Old layout, in the coldest plots
Site    East  North  Plots served  Radio path
Slope      0     40             1  Slope > house
Hollow    40      0             3  Hollow > house

New layout
Site   East  North  Plots served  Radio path
Slope     0     40             1  Slope > house
Gate    -30      0             3  Gate > house

Fitting nights: 8  Frosts  Missed  False alarms  Mean error
Old layout             10       2             2     0.91 °C
New layout             10       0             2     0.96 °C

Held-back nights: 2  Frosts  Missed  False alarms  Mean error
Old layout                2       0             0     0.78 °C
New layout                2       0             0     0.47 °C

Doubtful readings for Top, used as given: 2026-04-06.

Doubtful readings for Slope, used as given: 2026-04-03, 2026-04-08.
