2 sensors for 5 plots, with a radio range of 140 m.
A frost is a plot's night at 0 °C or below.

Old layout, in the coldest plots
Site      East  North  Plots served  Radio path
Long�Row    60     40             1  Long�Row > house
Pond       110     70             4  Pond > house

New layout
Site      East  North  Plots served  Radio path
Slope        0     50             4  Slope > house
Long�Row    60     40             1  Long�Row > house

Fitting nights: 12  Frosts  Missed  False alarms  Mean error
Old layout              18       0             3     0.30 °C
New layout              18       0             1     0.25 °C

Held-back nights: 4  Frosts  Missed  False alarms  Mean error
Old layout                7       0             2     0.41 °C
New layout                7       2             0     0.28 °C

On the held-back nights, the new layout missed more frosts than the old one.

Blank readings by plot: Long�Row (1), Old�Mill (13).

Set aside for too few readings, and covered by neither layout: Old�Mill.

Blanks filled with estimates: 1 on fitting nights, 0 on held-back nights.

New sites that spoke from estimates, which may flatter the scores: Long�Row (1 of 16 nights).

Doubtful readings for Long�Row, used as given: 2026-04-10.
