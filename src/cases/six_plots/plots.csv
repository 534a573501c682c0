plot,east,north
A,-40,20
B,0,30
C,40,20
D,-40,-20
E,0,-30
F,40,-20
