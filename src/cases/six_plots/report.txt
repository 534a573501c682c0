2 sensors for 6 plots, with a radio range of 90 m.
A frost is a plot's night at 0 °C or below.

Old layout, in the coldest plots
Site  East  North  Plots served  Radio path
E        0    -30             2  E > house
F       40    -20             4  F > house

New layout
Site  East  North  Plots served  Radio path
C       40     20             3  C > house
E        0    -30             3  E > house

Fitting nights: 9  Frosts  Missed  False alarms  Mean error
Old layout             19       0             3     0.31 °C
New layout             19       0             2     0.24 °C

Held-back nights: 3  Frosts  Missed  False alarms  Mean error
Old layout                6       1             0     0.69 °C
New layout                6       1             0     0.46 °C
