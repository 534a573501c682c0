2 sensors for 6 plots, with a radio range of 55 m.
A frost is a plot's night at 0 °C or below.

Old layout, in the coldest plots
Site    East  North  Plots served  Radio path
Hollow    60     40             3  none
Pond     110     70             3  none

New layout
Site   East  North  Plots served  Radio path
Slope     0     50             4  Slope > house
Gate    -30    -20             2  Gate > house

Fitting nights: 11  Frosts  Missed  False alarms  Mean error
Old layout              19       2             5     0.57 °C
New layout              19       5             3     0.31 °C

Held-back nights: 4  Frosts  Missed  False alarms  Mean error
Old layout               12       0             2     0.40 °C
New layout               12       3             0     0.41 °C

Some old sites can't reach the house. The old layout is scored as if they could.

On the fitting nights, the new layout missed more frosts than the old one, which is out of radio reach. A longer range may help.

On the held-back nights, the new layout missed more frosts than the old one.

Left out for a missing reading: 2026-04-07.

Blank readings by plot: Top (1).
