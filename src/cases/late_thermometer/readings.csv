date,Top,Slope,Hollow,Gate,Pond,Mill
2026-04-01,2.2,1.5,0.6,1.3,,0.7
2026-04-02,3,1.7,-0.3,1.8,,1.1
2026-04-03,-0.7,-1.2,-3.1,-0.8,,-0.9
2026-04-04,0.2,-0.8,-2.2,-0.9,,-1.1
2026-04-05,2.2,2.5,1.8,1.7,,1.6
2026-04-06,1.1,1.1,0.3,-0.1,,-0.1
2026-04-07,1,0.9,-1.6,-0.6,-1.7,-0.5
2026-04-08,0.6,-0.9,-0.3,0.3,-0.9,-0.1
2026-04-09,1.6,0.2,-1.6,1,-1.5,1.1
2026-04-10,-1.3,-1.4,-2.8,-3.1,-2.9,-2.7
2026-04-11,0.8,0.8,1.5,-0.4,0.3,-0.6
2026-04-12,1.7,1.5,0.5,,-0.3,1.1
2026-04-13,2,1,-1.2,0.5,-0.9,0.9
2026-04-14,1.8,1.3,,1.7,0.2,1.1
2026-04-15,2.1,1.7,0.4,0.2,-0.2,0.2
2026-04-16,2.6,2.7,1.6,1.5,1,1.4
