date,W3,W2,W1,E1,E2,E3,N1,N2,S1,S2
2026-04-01,-2.2,2.2,2.5,2.4,2.5,1.7,0.8,2.1,1.3,1.7
2026-04-02,-1.4,2.9,3.1,3.1,3.2,0,2.3,1.2,2,1.8
2026-04-03,1.2,2.2,2.2,2.2,2.3,-0.8,1.2,1.8,0.9,1.4
2026-04-04,-3.9,2,1.9,2.3,2,-3.2,1.7,1.3,0,0.8
2026-04-05,-5.3,0.2,0.3,0.4,0.2,0.2,0.1,-0.8,-1.3,0
2026-04-06,-0.4,0.9,0.5,0.8,0.6,-1.2,-0.5,0.3,0.7,0.4
2026-04-07,2.8,3.1,3.1,2.8,3.2,-0.7,1.3,3.1,2.6,2.4
2026-04-08,-1.7,1,1.3,1.4,1.1,-2.1,-0.6,-0.5,0.4,-0.2
2026-04-09,-0.2,3,2.8,2.7,2.8,-0.5,2.8,2.1,1.7,1.6
2026-04-10,-0.9,0.8,1,1.1,1.2,-3.4,0.7,0.2,0.1,-0.5
2026-04-11,-0.5,2.9,2.6,2.7,2.9,3.2,2,1.5,1.9,1.5
2026-04-12,-2,0.6,1,0.9,1.3,-1,-0.6,1,0.3,0.8
2026-04-13,3.3,4.1,3.9,3.9,3.8,2.5,3.3,2,3.3,3.2
2026-04-14,-5.8,0.1,-0.1,0.2,0.1,-1.4,-1.7,0.1,-0.9,-1.2
2026-04-15,-4.9,0.8,0.8,0.8,0.7,-3.2,-1.1,-1,0,-0.1
2026-04-16,-3.1,0.4,0.5,0.5,0.5,-5,-0.1,-1.4,0.1,-0.5
