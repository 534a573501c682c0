plot,east,north
A1,-70,20
A2,-50,20
A3,-30,20
A4,-10,20
A5,10,20
A6,30,20
A7,50,20
A8,70,20
B1,-70,40
B2,-50,40
B3,-30,40
B4,-10,40
B5,10,40
B6,30,40
B7,50,40
B8,70,40
C1,-70,60
C2,-50,60
C3,-30,60
C4,-10,60
C5,10,60
C6,30,60
C7,50,60
C8,70,60
D1,-70,80
D2,-50,80
D3,-30,80
D4,-10,80
D5,10,80
D6,30,80
D7,50,80
D8,70,80
E1,-70,100
E2,-50,100
E3,-30,100
E4,-10,100
E5,10,100
E6,30,100
E7,50,100
E8,70,100
