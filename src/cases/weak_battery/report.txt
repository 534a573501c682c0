2 sensors for 6 plots, with a radio range of 140 m.
A frost is a plot's night at -0.5 °C or below.

Old layout, in the coldest plots
Site  East  North  Plots served  Radio path
Gate   -30    -20             3  Gate > house
Pond   110     70             3  Pond > house

New layout
Site  East  North  Plots served  Radio path
Gate   -30    -20             3  Gate > house
Pond   110     70             3  Pond > house

Fitting nights: 10  Frosts  Missed  False alarms  Mean error
Old layout               4       0             0     0.21 °C
New layout               4       0             0     0.21 °C

Held-back nights: 2  Frosts  Missed  False alarms  Mean error
Old layout                3       0             1     0.26 °C
New layout                3       0             1     0.26 °C

Left out for a missing reading: 2026-04-02, 2026-04-08, 2026-04-12, 2026-04-15.

Frosts on the nights left out: 11 of 18. With --fill-gaps, more nights may be used.

Blank readings by plot: Hollow (4).
