8 sensors for 40 plots, with a radio range of 200 m.
A frost is a plot's night at 0 °C or below.

Old layout, in the coldest plots
Site  East  North  Plots served  Radio path
A1     -70     20             3  A1 > house
A3     -30     20             3  A3 > house
C3     -30     60             6  C3 > house
C8      70     60             4  C8 > house
D3     -30     80             3  D3 > house
E1     -70    100            11  E1 > house
E4     -10    100             4  E4 > house
E8      70    100             6  E8 > house

New layout
Site  East  North  Plots served  Radio path
A4     -10     20             1  A4 > house
A6      30     20             4  A6 > house
C1     -70     60             5  C1 > house
C2     -50     60             7  C2 > house
C4     -10     60             6  C4 > house
C6      30     60             8  C6 > house
D6      30     80             8  D6 > house
E3     -30    100             1  E3 > house

Fitting nights: 7  Frosts  Missed  False alarms  Mean error
Old layout            132       6             8     0.34 °C
New layout            132       0             0     0.28 °C

Held-back nights: 2  Frosts  Missed  False alarms  Mean error
Old layout               14       3             1     0.51 °C
New layout               14       1             5     0.42 °C

There were too many layouts to try them all, so a cheaper one may exist.
