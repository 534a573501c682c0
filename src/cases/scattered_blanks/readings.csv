date,Top,Slope,Hollow,Gate,Pond,Far
2026-04-01,,1.4,0.4,1.8,0.3,1.2
2026-04-02,0.4,0.1,,0.9,,-0.4
2026-04-03,0.7,1,0.3,1.7,0.7,0.2
2026-04-04,0.1,,-0.8,-0.1,-1.2,-0.1
2026-04-05,1.4,1.1,-0.2,2.1,0,1.1
2026-04-06,2.7,1.7,-0.4,,0,2.2
2026-04-07,,1.7,0.8,1.8,1.5,1.7
2026-04-08,3,2.1,,2,0.4,2.7
2026-04-09,1.3,2.1,1.7,2.1,1.2,1
2026-04-10,0,,-2,0.7,-1.3,0
2026-04-11,-0.5,-0.2,-0.3,0.9,-0.3,-1
2026-04-12,,0.1,-0.5,0.4,-0.2,0.3
