1 sensor for 7 plots, with a radio range of 100 m.
A frost is a plot's night at 0 °C or below.

Old layout, in the coldest plots
Site  East  North  Plots served  Radio path
Barn   110     70             7  none

New layout, keeping Mill
Site  East  North  Plots served  Radio path
Mill    70    -20             7  Mill > house

Fitting nights: 11  Frosts  Missed  False alarms  Mean error
Old layout              33       9             7     0.85 °C
New layout              33      12             9     0.96 °C

Held-back nights: 3  Frosts  Missed  False alarms  Mean error
Old layout               10       6             2     0.88 °C
New layout               10       1             3     0.67 °C

Some old sites can't reach the house. The old layout is scored as if they could.

On the fitting nights, the new layout missed more frosts than the old one, which is out of radio reach. A longer range may help.
