3 sensors for 7 plots, with a radio range of 100 m.
A frost is a plot's night at 0 °C or below.

Old layout, in the coldest plots
Site   East  North  Plots served  Radio path
Slope    95     70             2  none
Top      60    150             2  none
Pond    -50     45             3  Pond > house

New layout
Site  East  North  Plots served  Radio path
Gate    40     30             5  Gate > house
Pond   -50     45             1  Pond > house
Mill  -115     80             1  Mill > Pond > house

Fitting nights: 10  Frosts  Missed  False alarms  Mean error
Old layout              38       2             3     0.61 °C
New layout              38       0             6     0.85 °C

Held-back nights: 5  Frosts  Missed  False alarms  Mean error
Old layout               15       4             4     1.31 °C
New layout               15       4             2     0.97 °C

Some old sites can't reach the house. The old layout is scored as if they could.
