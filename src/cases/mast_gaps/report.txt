2 sensors for 6 plots, with a radio range of 100 m.
A frost is a plot's night at 0 °C or below.

Old layout, in the coldest plots
Site      East  North  Plots served  Radio path
Gate        30     40             2  Gate > house
Long Row     0    -80             4  Long Row > house

New layout, keeping Mill
Site  East  North  Plots served  Radio path
Mill    70    -20             4  Mill > house
Barn   110     70             2  Barn > Mill > house

Fitting nights: 11  Frosts  Missed  False alarms  Mean error
Old layout              22       5             4     0.80 °C
New layout              22       2             4     0.49 °C

Held-back nights: 3  Frosts  Missed  False alarms  Mean error
Old layout                5       0             0     0.61 °C
New layout                5       2             2     0.70 °C

On the held-back nights, the new layout missed more frosts than the old one.

Blank readings by plot: Pond (11), Mill (2).

Set aside for too few readings, and covered by neither layout: Pond.

Blanks filled with estimates: 1 on fitting nights, 1 on held-back nights.

New sites that spoke from estimates, which may flatter the scores: Mill (2 of 14 nights).
