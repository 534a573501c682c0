plot,east,north
Gate,30,40
Pond,-60,30
Mill,70,-20
Long Row,0,-80
Barn,110,70
Hollow,-130,70
Top,60,-150
