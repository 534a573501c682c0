date,Top,house,Hollow,Gate,Pond,Mill
2026-04-01,4.1,2.7,1.4,2.9,1.1,2.9
2026-04-02,1.9,1.2,-1,1.3,-0.4,1.5
2026-04-03,2,2.4,1.8,1.1,2,1.4
2026-04-04,1.9,1.8,0.6,1.3,0.5,1
2026-04-05,2.4,2.8,0.8,2.6,1.1,2
2026-04-06,-0.4,-1.8,-3.6,-1,-2.9,-2.2
2026-04-07,-0.3,-0.1,-0.6,-0.5,-0.1,-0.7
2026-04-08,-1,-0.7,-1.9,-1.3,-1.7,-1.3
2026-04-09,4.1,3,1.1,2,1,2.6
2026-04-10,-0.8,-0.9,-3,-0.7,-2.6,-0.6
2026-04-11,1.8,1.6,-0.9,0.4,-1,-0.1
2026-04-12,0.9,1.1,0.5,-0.5,0.4,0
2026-04-13,-0.4,-0.6,-2.1,-1,-1.8,-1
2026-04-14,-0.4,-0.4,-2.9,-2,-2.8,-2
2026-04-15,1.5,1.7,1.5,0.8,1.5,0.9
2026-04-16,2.6,2.5,0.9,2,0.5,1.8
