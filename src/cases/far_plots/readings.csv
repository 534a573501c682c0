date,Gate,Slope,Hollow,Top,Pond,Mill,Long Row
2026-04-01,3.7,-0.2,-0.9,2.1,1.3,1.3,0.9
2026-04-02,3.9,1.4,1.3,1.3,0.6,5,4.2
2026-04-03,2.7,-1.2,-0.9,0.4,0,2.3,1.3
2026-04-04,6,1.1,0.4,5.3,5.1,1.2,2.1
2026-04-05,3.4,2.9,1.8,4.1,4.7,0.3,1.6
2026-04-06,4.5,-1.4,-2.2,1.5,-0.7,2.7,1.4
2026-04-07,-0.5,-3,-3.7,-1,-1,-1.8,-2.1
2026-04-08,2.8,-0.8,-1,2.2,2.9,-2.6,-0.5
