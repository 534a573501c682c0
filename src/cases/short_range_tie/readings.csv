date,Top,Slope,Hollow,Gate,Pond,Mill
2026-04-01,2.3,1.7,0.1,2.3,0.8,2.2
2026-04-02,2.9,2.7,1.2,2.1,1.2,1.7
2026-04-03,-0.1,-0.8,-2.7,-0.9,-2.4,-1.3
2026-04-04,1.9,1.4,0.5,1.7,0.6,1.2
2026-04-05,1.4,1.6,0.8,0.6,0.8,0.6
2026-04-06,2.8,2.2,-0.1,1.2,0.2,1.3
2026-04-07,5.1,4.7,3.7,3.3,3.4,3
2026-04-08,0.2,-0.5,-2.1,-1.3,-1.7,-1.4
2026-04-09,0.9,0.1,-1.5,-0.9,-1.8,-0.9
2026-04-10,0.7,0.9,-0.4,0.2,-0.2,-0.5
2026-04-11,2.5,2.4,2.1,1.6,2,1.6
2026-04-12,2.9,2.7,2,2.1,1.5,2.3
2026-04-13,4.8,4.2,4.5,4.9,4.7,3.9
2026-04-14,1.7,1.8,0.3,1.3,0.5,0.7
2026-04-15,2.5,1.6,1.2,2.1,0.9,1.7
2026-04-16,3.8,3.3,3,1.6,2.6,2.2
