2 sensors for 7 plots, with a radio range of 100 m.
A frost is a plot's night at 0 °C or below.

Old layout, in the coldest plots
Site  East  North  Plots served  Radio path
Gate    30     40             6  Gate > house
Barn   110     70             1  Barn > Gate > house

New layout, keeping Pond
Site    East  North  Plots served  Radio path
Pond     -60     30             1  Pond > house
Hollow  -130     70             6  Hollow > Pond > house

Fitting nights: 11  Frosts  Missed  False alarms  Mean error
Old layout              44       4             5     0.56 °C
New layout              44       2             5     0.66 °C

Held-back nights: 3  Frosts  Missed  False alarms  Mean error
Old layout               13       1             2     0.49 °C
New layout               13       1             3     0.66 °C
