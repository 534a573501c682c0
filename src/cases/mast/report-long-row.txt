3 sensors for 7 plots, with a radio range of 100 m.
A frost is a plot's night at 0 °C or below.

Old layout, in the coldest plots
Site  East  North  Plots served  Radio path
Pond   -60     30             3  Pond > house
Mill    70    -20             3  Mill > house
Barn   110     70             1  Barn > Mill > house

New layout, keeping Long Row
Site      East  North  Plots served  Radio path
Gate        30     40             2  Gate > house
Long Row     0    -80             1  Long Row > house
Barn       110     70             4  Barn > Gate > house

Fitting nights: 11  Frosts  Missed  False alarms  Mean error
Old layout              24       3             0     0.67 °C
New layout              24       1             3     0.32 °C

Held-back nights: 3  Frosts  Missed  False alarms  Mean error
Old layout                7       0             0     0.65 °C
New layout                7       1             1     0.42 °C

On the held-back nights, the new layout missed more frosts than the old one.
