2 sensors for 6 plots, with a radio range of 90 m.
A frost is a plot's night at 0 °C or below.

Old layout, in the coldest plots
Site    East  North  Plots served  Radio path
Hollow    40      0             1  Hollow > house
Pond      80      0             5  Pond > house

New layout
Site  East  North  Plots served  Radio path
Pond    80      0             2  Pond > house
Far     40     80             4  Far > house

Fitting nights: 9  Frosts  Missed  False alarms  Mean error
Old layout             14       5             0     0.35 °C
New layout             14       1             0     0.17 °C

Held-back nights: 3  Frosts  Missed  False alarms  Mean error
Old layout                6       1             0     0.54 °C
New layout                6       1             0     0.33 °C

Blank readings by plot: Top (3), Slope (2), Hollow (2), Gate (1), Pond (1).

Blanks filled with estimates: 6 on fitting nights, 3 on held-back nights.

New sites that spoke from estimates, which may flatter the scores: Pond (1 of 12 nights).
