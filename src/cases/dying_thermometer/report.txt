3 sensors for 5 plots, with a radio range of 60 m.
A frost is a plot's night at 0 °C or below.

Old layout, in the coldest plots
Site    East  North  Plots served  Radio path
Slope      0     40             2  Slope > house
Hollow    40      0             1  Hollow > house
Far       40     80             2  Far > Slope > house

New layout
Site   East  North  Plots served  Radio path
Top       0     80             1  Top > Slope > house
Slope     0     40             3  Slope > house
Far      40     80             1  Far > Slope > house

Fitting nights: 8  Frosts  Missed  False alarms  Mean error
Old layout             17       1             1     0.12 °C
New layout             17       0             0     0.15 °C

Held-back nights: 3  Frosts  Missed  False alarms  Mean error
Old layout                7       0             0     0.12 °C
New layout                7       0             1     0.17 °C

Left out for a missing reading: 2026-04-03.

Blank readings by plot: Top (1), Slope (1), Hollow (1), Gate (1), Pond (4), Far (3).

Set aside for too few readings, and covered by neither layout: Pond.

Blanks filled with estimates: 3 on fitting nights, 1 on held-back nights.

New sites that spoke from estimates, which may flatter the scores: Far (3 of 11 nights).
