date,Gate,Pond,Mill,Long Row,Barn,Hollow,Top
2026-04-01,4.6,-1.3,0.3,3,-0.3,6.3,0.6
2026-04-02,4,2,2.3,3.8,3,4.9,3
2026-04-03,-2.9,-2.9,-3.5,-1.9,-2,-1.7,-1.9
2026-04-04,1.8,0.2,-0.7,1.1,0.3,2.1,0.2
2026-04-05,3,1.9,3.2,5,2.9,4,3
2026-04-06,2.8,0.4,4.5,3.7,2.3,6.6,4.2
2026-04-07,0.5,0.5,1.6,2,1.7,3.2,2.7
2026-04-08,1.4,4.6,5.8,5.1,5.8,3.6,6
2026-04-09,-2.4,-1.7,0.4,0.2,-0.1,-0.1,0.3
2026-04-10,-1.8,-4.7,-4.8,-2.3,-3.8,-1.3,-3.8
2026-04-11,1.5,0.2,1.3,3.1,1,2.8,1.3
2026-04-12,-0.9,-2.7,-1.7,-0.8,-1.1,2.3,-0.4
2026-04-13,4.4,-0.7,-1.3,2,0.1,5.3,-0.2
2026-04-14,-1.2,0.2,0.7,0.8,1.6,0.2,1.7
