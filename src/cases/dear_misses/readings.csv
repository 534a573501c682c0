date,Gate,Slope,Hollow,Top,Pond,Mill,Long Row
2026-04-01,-0.5,-3.8,1.3,-1.8,-2.1,0.3,0
2026-04-02,7.3,3.2,9.3,2.9,6.2,8,5.3
2026-04-03,-1.5,-1.1,-3.3,0.7,-1.2,-3,-0.4
2026-04-04,0.8,-0.4,1.7,2.3,0.9,-0.4,1.4
2026-04-05,-0.1,-0.4,1.7,3.3,-0.5,-1.2,3.3
2026-04-06,0.7,-1.8,3.6,-0.9,-0.3,1.6,1.9
2026-04-07,-0.7,-2.8,0.1,-0.6,-1.5,-1.3,-0.4
2026-04-08,-1,-0.6,0,2.9,-1.5,-2.6,2.6
2026-04-09,2.5,-0.7,4.5,0.8,1.4,2.8,1.9
2026-04-10,-3.5,-5.6,-6.3,-7,-1.2,-3.3,-7.6
2026-04-11,-0.5,-3.7,-0.3,-3.2,-1,-0.1,-2.8
2026-04-12,0.9,2.1,-2.6,4.6,2.4,-2,1.3
2026-04-13,1.4,-1.1,3,2,0.2,1.2,2.2
2026-04-14,2.1,-0.4,2,0.2,2.6,1.7,0.2
2026-04-15,0.7,-3.2,2,-2.6,0.5,1.8,-1.5
