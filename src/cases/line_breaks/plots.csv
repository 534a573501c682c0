plot,east,north
Top,-40,70
Slope,0,50
"Long
Row",60,40
Gate,-30,-20
Pond,110,70
"Old
Mill",50,-30
