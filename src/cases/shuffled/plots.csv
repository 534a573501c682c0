north,grape,plot,east
30,Gamay,House,40
70,Gamay,Slope,95
105,Gamay,Hollow,160
150,Gamay,Top,60
45,Gamay,Pond,-50
80,Gamay,Mill,-115
150,Gamay,Long Row,225
