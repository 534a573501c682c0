plot,east,north
Top,0,80
Slope,0,40
Hollow,40,0
Gate,-40,0
Pond,80,0
