plot,east,north
A1,-180,40
A2,-120,40
A3,-60,40
A4,0,40
A5,60,40
A6,120,40
A7,180,40
A8,240,40
A9,300,40
A10,360,40
B1,-180,100
B2,-120,100
B3,-60,100
B4,0,100
B5,60,100
B6,120,100
B7,180,100
B8,240,100
B9,300,100
B10,360,100
C1,-180,160
C2,-120,160
C3,-60,160
C4,0,160
C5,60,160
C6,120,160
C7,180,160
C8,240,160
C9,300,160
C10,360,160
D1,-180,220
D2,-120,220
D3,-60,220
D4,0,220
D5,60,220
D6,120,220
D7,180,220
D8,240,220
D9,300,220
D10,360,220
E1,-180,280
E2,-120,280
E3,-60,280
E4,0,280
E5,60,280
E6,120,280
E7,180,280
E8,240,280
E9,300,280
E10,360,280
