plot,east,north
Gate,40,30
Slope,95,70
Hollow,160,105
Top,60,150
Pond,-50,45
Mill,-115,80
Long Row,225,150
