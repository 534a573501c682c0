date,Gate,Pond,Mill,Long Row,Barn,Hollow,Top
2026-04-01,-2.9,-0.6,-1.8,2.5,1.2,1.8,0.5
2026-04-02,1.9,0.4,1.6,1.4,-0.4,1.1,1.4
2026-04-03,-5.1,0.9,-0.3,0.6,-1.8,1.1,0.6
2026-04-04,0.7,-1.9,-1.6,0.2,-1.2,-0.9,-1
2026-04-05,0.8,-0.6,0.5,-0.8,-2.8,-0.9,-0.6
2026-04-06,-0.1,0.5,0.6,0.9,-1.3,0.7,0.6
2026-04-07,-0.3,-0.8,0.3,-2.1,-5.4,-1.3,0
2026-04-08,-1.4,0.8,-0.5,1,-0.9,-0.3,-0.1
2026-04-09,2.7,2,2.5,3.1,1.4,2.4,2.7
2026-04-10,1.3,-2.3,-1.6,2.2,2.7,0.4,-0.5
2026-04-11,0.4,-0.5,0.4,0.2,-2.1,-0.3,0.3
2026-04-12,2.2,1.4,1.5,3,1.3,2.1,2.2
2026-04-13,1.5,1.8,1.6,2.3,1.1,1.5,1.5
2026-04-14,-0.4,-2.8,-2.3,-1.3,-2.3,-2.6,-2.3
