date,A,B,C,D,E,F
2026-04-01,-0.6,0.4,-0.2,2.4,-1.7,-1.1
2026-04-02,0.2,-0.3,0.2,2.3,-2.1,-1.3
2026-04-03,0.4,1.8,1.2,3.7,0.2,0.7
2026-04-04,-0.1,3.7,1.3,4.7,0.8,1.6
2026-04-05,-4,-1.1,-1.5,0.1,-2.5,-2.4
2026-04-06,-0.6,0.2,0.2,2.3,-1.4,-1
2026-04-07,4.8,2,5.4,5.6,2.4,1.9
2026-04-08,-3.3,-0.6,-1.9,0.7,-2.7,-2.3
2026-04-09,1.4,0.4,1.7,3.4,-0.7,-0.2
2026-04-10,4.4,2.9,5.3,5.5,3.7,2.4
2026-04-11,1.6,0.3,1.7,3.3,-0.1,-0.2
2026-04-12,0.7,1.7,2,4.3,1.4,0.8
