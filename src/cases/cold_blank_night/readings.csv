date,Top,Slope,Hollow,Gate,Pond,Mill
2026-04-01,0.3,0.6,-0.2,-1.2,-0.6,-1.5
2026-04-02,0.9,0.8,0.9,0.2,0.8,0.6
2026-04-03,,,-3.2,,-3.5,-3.4
2026-04-04,-0.4,-0.5,-1.7,0,-1.3,-0.1
2026-04-05,2,2.1,1,1.3,0.8,1
2026-04-06,1.2,0.9,-0.2,-0.2,-0.6,-0.4
2026-04-07,-1.6,-2,-3,-2.5,-3,
2026-04-08,-0.8,-0.7,-1,-0.7,-0.9,
2026-04-09,0,,0,-0.6,-0.6,
2026-04-10,0.7,0.7,-0.8,-0.1,-0.3,
2026-04-11,1.9,1.6,1,2.1,1.1,
2026-04-12,3.4,3,3.1,1.6,2.8,
2026-04-13,3,2.1,0.8,1.4,0.8,
2026-04-14,1,1.4,0.9,-1.2,0.2,
2026-04-15,2.3,1.5,0.3,0.1,-0.1,
2026-04-16,2.3,2.3,0.7,2.4,1,
