date,Top,Slope,Hollow,Gate,Pond,Far
2026-04-01,3.1,1.9,0.5,2.4,0.6,
2026-04-02,1.1,0.6,-1.5,1.3,-0.6,
2026-04-03,,,1.7,,1.9,0.9
2026-04-04,1,1.1,0.3,1.7,0.4,0.7
2026-04-05,1.8,2.1,0.1,2.1,0.7,
2026-04-06,-0.8,-1.9,-3.6,-0.6,-2.7,-1.7
2026-04-07,-0.4,-0.2,-0.4,0.1,,-0.6
2026-04-08,-1.3,-0.9,-1.7,-0.4,-1.4,-1.1
2026-04-09,2.6,1.8,0.1,2,,2
2026-04-10,-0.9,-1,-3.1,-0.6,,-0.3
2026-04-11,0.4,0.6,-1.3,1.3,,-0.4
2026-04-12,-0.4,0.3,,1.1,0.6,-0.5
