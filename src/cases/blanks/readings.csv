date,Top,Slope,Hollow,Gate
2026-04-01,2.1,1.3,-0.8,1.7
2026-04-02,0.4,-0.6,-2.9,0.2
2026-04-03,3.3,-40,1.2,
2026-04-04,1.2,0.1,-1.7,0.9
2026-04-05,,1,-0.9,
2026-04-06,4.4,3.5,1,3.7
2026-04-07,-0.7,-1.4,-3.8,-0.9
2026-04-08,0.8,0.2,-2.2,
2026-04-09,1.9,0.7,-1.1,1.4
2026-04-10,4.2,3.1,0.6,50
