date,Top,Slope,Hollow,Gate,Pond,Mill
2026-04-01,2,1.4,-0.2,2,-0.4,2.1
2026-04-02,-3.2,-3.5,-3.9,-3.5,-3.5,-4.2
2026-04-03,1.8,1.3,-0.4,1,-0.6,0.5
2026-04-04,0.9,0.5,0,-1.4,-1.6,-0.5
2026-04-05,2.5,2.3,1.5,0.7,1.9,1.1
2026-04-06,0.8,1.4,0.7,1.2,0.8,1.2
2026-04-07,,3,2.1,2.7,2.2,2.4
2026-04-08,1.7,1.2,-1.2,0.4,-0.5,-0.4
2026-04-09,1.3,1.9,1.4,-0.4,1.1,0.4
2026-04-10,1.3,1.5,1.5,-0.3,1,0.1
2026-04-11,1.9,1.5,1,0.3,0.4,0.5
2026-04-12,1.4,-0.1,-1.1,-0.5,-1.8,-0.5
2026-04-13,0.8,0.4,0.6,-1.1,-0.5,-0.9
2026-04-14,3.8,3.1,1.8,2.6,2,3
2026-04-15,0.4,0,-2,0.3,-2.3,-0.8
2026-04-16,2.5,1.8,1,0.9,0.8,0.3
