date,Gate,Slope,Hollow,Top,Pond,Mill,Long Row
2026-04-01,-2.4,1.4,-1.8,0.9,-2.6,-3.6,1.6
2026-04-02,2.8,2.1,4.8,2.4,3.2,10.9,3.4
2026-04-03,1.5,-1,4.1,0.5,2.8,7.5,3
2026-04-04,0.1,-1.8,1.5,-0.7,2.1,2.6,2.9
2026-04-05,-0.5,-3.2,2.2,-1.2,1.2,4.6,1.6
2026-04-06,2,5,2.7,4.3,1.3,0.1,4.5
2026-04-07,0.2,3.2,1.6,3.2,1.5,-3.2,5.2
2026-04-08,-4.7,1.5,-3.5,0.3,-4.7,-9.8,0
2026-04-09,-2.8,-1.5,-1.4,-0.9,-1.4,-3.3,1
2026-04-10,-2.9,-2.9,-1.5,-1.5,-1.5,0.1,-0.2
2026-04-11,0.3,1.1,1.4,2.3,1.1,1.1,4
2026-04-12,-1.9,0.3,-0.9,0.6,-2.2,-1.7,0.5
2026-04-13,-1.4,0.9,-0.1,1.4,-1.5,0.9,1.4
2026-04-14,-1.9,1.3,-0.1,1.4,-0.6,-6.3,4.1
2026-04-15,-1.3,2.2,0.3,1.6,-0.3,-5.2,3.3
