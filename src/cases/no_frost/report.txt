3 sensors for 7 plots, with a radio range of 100 m.
A frost is a plot's night at -12 °C or below.

Old layout, in the coldest plots
Site    East  North  Plots served  Radio path
Hollow   160    105             4  none
Pond     -50     45             2  Pond > house
Mill    -115     80             1  Mill > Pond > house

New layout
Site  East  North  Plots served  Radio path
Gate    40     30             4  Gate > house
Pond   -50     45             2  Pond > house
Mill  -115     80             1  Mill > Pond > house

Fitting nights: 12  Frosts  Missed  False alarms  Mean error
Old layout               0       0             0     0.49 °C
New layout               0       0             0     0.34 °C

Held-back nights: 3  Frosts  Missed  False alarms  Mean error
Old layout                0       0             0     0.48 °C
New layout                0       0             0     0.36 °C

Some old sites can't reach the house. The old layout is scored as if they could.

No fitting night had a frost, so the choice couldn't learn where frosts fall.

No held-back night had a frost, so the test can't show a missed one.
