plot,east,north
P0,-60,120
P1,240,-60
P2,240,60
P3,0,60
P4,0,-60
P5,120,0
P6,180,60
P7,60,120
P8,180,0
P9,180,120
P10,60,0
