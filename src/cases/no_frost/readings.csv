date,Gate,Slope,Hollow,Top,Pond,Mill,Long Row
2026-04-01,3.6,3.1,3.8,5.8,6.4,6.8,2.3
2026-04-02,1.3,1.7,-0.5,0.1,0.2,-2.3,1.8
2026-04-03,1.2,1.3,1.4,2.1,1.6,2.9,1.1
2026-04-04,-2.2,-1.7,-1.9,-0.4,-0.8,-1.1,-1.9
2026-04-05,-2.3,-2.5,-2.2,-0.1,0.1,1.2,-2.8
2026-04-06,4.8,3.5,4.2,1.1,1,0.1,5.8
2026-04-07,0.3,-0.9,-0.5,-3,-3.2,-4.4,1.1
2026-04-08,3.1,1.6,0.7,-1.5,-2.9,-4.4,2.7
2026-04-09,-2,-1.7,-3.7,-3,-3,-4.7,-1.9
2026-04-10,2.7,2.3,2,4.3,4.3,4.6,1.3
2026-04-11,2.1,1.9,-0.7,-2.9,-4.2,-7.5,3.3
2026-04-12,-3.9,-4.1,-4.4,-2.2,-2.6,-2,-4.9
2026-04-13,-2.3,-0.9,-3,1.5,3.3,2.9,-4.1
2026-04-14,-4.8,-5,-5.3,-2.3,-2.5,-2,-6.1
2026-04-15,3.7,2.8,2.9,0.5,-0.6,-1,4.2
