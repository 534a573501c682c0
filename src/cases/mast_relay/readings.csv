date,Gate,Pond,Mill,Long Row,Barn,Hollow,Top
2026-04-01,-1.9,-0.1,0.2,-0.7,-1.4,-1.5,-2.3
2026-04-02,-0.5,-0.6,2.7,2.2,-0.5,1.3,0.8
2026-04-03,-3,-0.8,-1.1,-4.2,-3.4,-1.6,-0.5
2026-04-04,-0.9,1.2,1,1.2,-2.7,0.5,-1.2
2026-04-05,-0.2,0.5,0.3,-0.1,-0.7,-0.4,-2.2
2026-04-06,-1.4,0.6,1,-0.4,-3.4,0.6,-0.2
2026-04-07,-0.8,0.7,1.6,0.2,-2.2,1.3,0.9
2026-04-08,-2.1,0.4,0.1,-2.1,-4.1,-0.3,0.3
2026-04-09,-5.3,-3.8,-2.1,-3.4,-5.6,-3,-3
2026-04-10,0.7,2.2,2.3,1.1,0,1.5,1.2
2026-04-11,-3.4,-0.4,-0.1,-2.6,-5.8,-0.3,0.2
2026-04-12,-2.1,-1.3,0.4,-2.9,-0.9,-1.4,0
2026-04-13,1.2,2.3,3.9,3.1,0.7,3,1.8
2026-04-14,-3.2,1,0.2,-3,-6.3,0.1,2.1
