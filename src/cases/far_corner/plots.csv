plot,east,north
A1,-270,-120
A2,-210,-120
A3,-150,-120
A4,-90,-120
A5,-30,-120
A6,30,-120
A7,90,-120
A8,150,-120
A9,210,-120
A10,270,-120
B1,-270,-60
B2,-210,-60
B3,-150,-60
B4,-90,-60
B5,-30,-60
B6,30,-60
B7,90,-60
B8,150,-60
B9,210,-60
B10,270,-60
C1,-270,0
C2,-210,0
C3,-150,0
C4,-90,0
C5,-30,0
C6,30,0
C7,90,0
C8,150,0
C9,210,0
C10,270,0
D1,-270,60
D2,-210,60
D3,-150,60
D4,-90,60
D5,-30,60
D6,30,60
D7,90,60
D8,150,60
D9,210,60
D10,270,60
E1,-270,120
E2,-210,120
E3,-150,120
E4,-90,120
E5,-30,120
E6,30,120
E7,90,120
E8,150,120
E9,210,120
E10,270,120
