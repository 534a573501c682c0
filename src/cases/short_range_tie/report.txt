2 sensors for 6 plots, with a radio range of 55 m.
A frost is a plot's night at 0 °C or below.

Old layout, in the coldest plots
Site    East  North  Plots served  Radio path
Hollow    60     40             2  none
Pond     110     70             4  none

New layout
Site   East  North  Plots served  Radio path
Slope     0     50             4  Slope > house
Gate    -30    -20             2  Gate > house

Fitting nights: 12  Frosts  Missed  False alarms  Mean error
Old layout              14       1             1     0.29 °C
New layout              14       1             0     0.27 °C

Held-back nights: 4  Frosts  Missed  False alarms  Mean error
Old layout                5       1             0     0.26 °C
New layout                5       0             1     0.20 °C

Some old sites can't reach the house. The old layout is scored as if they could.
