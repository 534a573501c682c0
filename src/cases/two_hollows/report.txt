6 sensors for 10 plots, with a radio range of 90 m.
A frost is a plot's night at 0 °C or below.

Old layout, in the coldest plots
Site  East  North  Plots served  Radio path
W3    -240      0             1  none
E3     240      0             1  none
N1     -20     70             1  N1 > house
N2      20     70             1  N2 > house
S1     -20    -70             4  S1 > house
S2      20    -70             2  S2 > house

New layout
Site  East  North  Plots served  Radio path
W3    -240      0             1  W3 > W2 > W1 > house
W2    -160      0             3  W2 > W1 > house
W1     -80      0             1  W1 > house
E1      80      0             2  E1 > house
E2     160      0             2  E2 > E1 > house
E3     240      0             1  E3 > E2 > E1 > house

Fitting nights: 12  Frosts  Missed  False alarms  Mean error
Old layout              30       0             3     0.12 °C
New layout              30       0             6     0.16 °C

Held-back nights: 4  Frosts  Missed  False alarms  Mean error
Old layout               16       0             0     0.21 °C
New layout               16       4             3     0.24 °C

Some old sites can't reach the house. The old layout is scored as if they could.

On the held-back nights, the new layout missed more frosts than the old one.
