Slope,Top,date,Long Row,Pond,House,Mill,Hollow
-0.5,-0.3,2026-04-11,-1.8,1.3,1.3,2.9,2.9
3.8,1.5,2026-04-07,3.4,3.2,0.1,6,1.2
3.4,1.8,2026-04-04,2.4,3.2,1.6,5.2,3.3
-2.7,-0.2,2026-04-02,-2.9,0,-0.8,1.4,0.006
0.6,-2.2,2026-04-08,-1.4,-0.1,-2.5,2,-0.6
0.004,-5.1,2026-04-01,-5.9,-2.5,-1.7,-0.1,-1.2
3.6,0.1,2026-04-10,2.4,2.5,0.2,5.1,1
0.5,1.1,2026-04-06,-0.6,1.6,0.6,3.7,1.9
0.2,3.6,2026-04-12,1.3,3.5,1.4,5.3,3.5
-5.2,-3.4,2026-04-03,-6.4,-2,-1.9,-1.8,-0.6
1.1,-1.2,2026-04-09,-3.5,1.2,2.8,2,3.3
-2.5,-1.4,2026-04-05,-4.3,-0.5,0.3,0.7,1.8
