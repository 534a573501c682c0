38 sensors for 40 plots, with a radio range of 200 m.
A frost is a plot's night at 0 °C or below.

Old layout, in the coldest plots
Site  East  North  Plots served  Radio path
A1     -70     20             1  A1 > house
A2     -50     20             1  A2 > house
A3     -30     20             1  A3 > house
A4     -10     20             1  A4 > house
A5      10     20             1  A5 > house
A7      50     20             1  A7 > house
A8      70     20             1  A8 > house
B1     -70     40             1  B1 > house
B2     -50     40             1  B2 > house
B3     -30     40             1  B3 > house
B5      10     40             1  B5 > house
B6      30     40             1  B6 > house
B7      50     40             1  B7 > house
B8      70     40             1  B8 > house
C1     -70     60             1  C1 > house
C2     -50     60             2  C2 > house
C3     -30     60             1  C3 > house
C4     -10     60             1  C4 > house
C5      10     60             2  C5 > house
C6      30     60             1  C6 > house
C7      50     60             1  C7 > house
C8      70     60             1  C8 > house
D1     -70     80             1  D1 > house
D2     -50     80             1  D2 > house
D3     -30     80             1  D3 > house
D4     -10     80             1  D4 > house
D5      10     80             1  D5 > house
D6      30     80             1  D6 > house
D7      50     80             1  D7 > house
D8      70     80             1  D8 > house
E1     -70    100             1  E1 > house
E2     -50    100             1  E2 > house
E3     -30    100             1  E3 > house
E4     -10    100             1  E4 > house
E5      10    100             1  E5 > house
E6      30    100             1  E6 > house
E7      50    100             1  E7 > house
E8      70    100             1  E8 > house

New layout
Site  East  North  Plots served  Radio path
A1     -70     20             1  A1 > house
A2     -50     20             1  A2 > house
A3     -30     20             1  A3 > house
A4     -10     20             1  A4 > house
A5      10     20             1  A5 > house
A6      30     20             1  A6 > house
A7      50     20             1  A7 > house
A8      70     20             1  A8 > house
B1     -70     40             1  B1 > house
B2     -50     40             1  B2 > house
B3     -30     40             1  B3 > house
B4     -10     40             1  B4 > house
B5      10     40             1  B5 > house
B6      30     40             1  B6 > house
B7      50     40             1  B7 > house
B8      70     40             1  B8 > house
C1     -70     60             1  C1 > house
C2     -50     60             1  C2 > house
C3     -30     60             1  C3 > house
C4     -10     60             1  C4 > house
C5      10     60             1  C5 > house
C6      30     60             1  C6 > house
C7      50     60             1  C7 > house
C8      70     60             1  C8 > house
D2     -50     80             1  D2 > house
D3     -30     80             1  D3 > house
D4     -10     80             1  D4 > house
D5      10     80             1  D5 > house
D6      30     80             2  D6 > house
D7      50     80             1  D7 > house
D8      70     80             1  D8 > house
E1     -70    100             1  E1 > house
E2     -50    100             1  E2 > house
E3     -30    100             1  E3 > house
E5      10    100             1  E5 > house
E6      30    100             1  E6 > house
E7      50    100             1  E7 > house
E8      70    100             2  E8 > house

Fitting nights: 7  Frosts  Missed  False alarms  Mean error
Old layout            132       1             0     0.01 °C
New layout            132       0             0     0.01 °C

Held-back nights: 2  Frosts  Missed  False alarms  Mean error
Old layout               14       0             0     0.03 °C
New layout               14       0             2     0.02 °C
