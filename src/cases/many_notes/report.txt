2 sensors for 6 plots, with a radio range of 80 m.
A frost is a plot's night at 0 °C or below.

Old layout, in the coldest plots
Site    East  North  Plots served  Radio path
Gate      40     30             4  Gate > house
Hollow   160    105             2  none

New layout
Site  East  North  Plots served  Radio path
Gate    40     30             3  Gate > house
Pond   -50     45             3  Pond > house

Fitting nights: 12  Frosts  Missed  False alarms  Mean error
Old layout              14       4             3     1.04 °C
New layout              14       5             7     1.06 °C

Held-back nights: 4  Frosts  Missed  False alarms  Mean error
Old layout                3       1             1     1.42 °C
New layout                3       2             0     1.43 °C

Some old sites can't reach the house. The old layout is scored as if they could.

On the fitting nights, the new layout missed more frosts than the old one, which is out of radio reach. A longer range may help.

On the held-back nights, the new layout missed more frosts than the old one.

Left out for a missing reading: 2026-04-06.

Frosts on the nights left out: 3 of 20.

Blank readings by plot: Gate (2), Slope (1), Hollow (1), Top (13), Pond (1).

Set aside for too few readings, and covered by neither layout: Top.

Blanks filled with estimates: 1 on fitting nights, 1 on held-back nights.

New sites that spoke from estimates, which may flatter the scores: Gate (1 of 16 nights), Pond (1 of 16 nights).

Doubtful readings for Mill, used as given: 2026-04-14.
