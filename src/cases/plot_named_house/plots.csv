plot,east,north
Top,-40,70
house,0,50
Hollow,60,40
Gate,-30,-20
Pond,110,70
Mill,50,-30
