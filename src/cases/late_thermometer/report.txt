2 sensors for 6 plots, with a radio range of 140 m.
A frost is a plot's night at 0 °C or below.

Old layout, in the coldest plots
Site    East  North  Plots served  Radio path
Hollow    60     40             1  Hollow > house
Pond     110     70             5  Pond > house

New layout
Site  East  North  Plots served  Radio path
Gate   -30    -20             3  Gate > house
Pond   110     70             3  Pond > house

Fitting nights: 12  Frosts  Missed  False alarms  Mean error
Old layout              25       4             2     0.46 °C
New layout              25       1             0     0.22 °C

Held-back nights: 4  Frosts  Missed  False alarms  Mean error
Old layout                9       2             0     0.25 °C
New layout                9       2             0     0.30 °C

Blank readings by plot: Hollow (1), Gate (1), Pond (6).

Blanks filled with estimates: 6 on fitting nights, 2 on held-back nights.

New sites that spoke from estimates, which may flatter the scores: Gate (1 of 16 nights), Pond (6 of 16 nights).
