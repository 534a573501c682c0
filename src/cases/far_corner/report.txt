10 sensors for 50 plots, with a radio range of 90 m.
A frost is a plot's night at 0 °C or below.

Old layout, in the coldest plots
Site  East  North  Plots served  Radio path
B6      30    -60            17  B6 > house
B7      90    -60             1  B7 > C6 > house
B8     150    -60             1  B8 > C7 > house
C5     -30      0             1  C5 > house
C6      30      0             1  C6 > house
C7      90      0             1  C7 > house
C8     150      0             6  C8 > C7 > house
D4     -90     60            20  D4 > D5 > house
D5     -30     60             1  D5 > house
D6      30     60             1  D6 > house

New layout, keeping A1
Site  East  North  Plots served  Radio path
A1    -270   -120             9  A1 > B1 > C2 > D3 > C4 > house
B1    -270    -60             9  B1 > C2 > D3 > C4 > house
B7      90    -60             5  B7 > C6 > house
C2    -210      0             4  C2 > D3 > C4 > house
C4     -90      0             3  C4 > house
C6      30      0             1  C6 > house
D3    -150     60             3  D3 > C4 > house
D5     -30     60             3  D5 > house
E3    -150    120             6  E3 > D3 > C4 > house
E6      30    120             7  E6 > D5 > house

Fitting nights: 46  Frosts  Missed  False alarms  Mean error
Old layout             184      21            24     0.37 °C
New layout             184      20            17     0.21 °C

Held-back nights: 14  Frosts  Missed  False alarms  Mean error
Old layout                28       0             0     0.38 °C
New layout                28       0             3     0.22 °C
