3 sensors for 7 plots, with a radio range of 100 m.
A frost is a plot's night at 0 °C or below.

Old layout, in the coldest plots
Site      East  North  Plots served  Radio path
Slope       95     70             1  none
Top         60    150             3  none
Long Row   225    150             3  none

New layout
Site   East  North  Plots served  Radio path
House    40     30             2  House > house
Slope    95     70             1  Slope > House > house
Pond    -50     45             4  Pond > house

Fitting nights: 9  Frosts  Missed  False alarms  Mean error
Old layout             29       3             2     0.40 °C
New layout             29       0             0     0.36 °C

Held-back nights: 3  Frosts  Missed  False alarms  Mean error
Old layout                5       2             0     0.46 °C
New layout                5       0             0     0.46 °C

Some old sites can't reach the house. The old layout is scored as if they could.
