plot,east,north
W3,-240,0
W2,-160,0
W1,-80,0
E1,80,0
E2,160,0
E3,240,0
N1,-20,70
N2,20,70
S1,-20,-70
S2,20,-70
