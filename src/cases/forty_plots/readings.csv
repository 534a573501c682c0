date,A1,A2,A3,A4,A5,A6,A7,A8,B1,B2,B3,B4,B5,B6,B7,B8,C1,C2,C3,C4,C5,C6,C7,C8,D1,D2,D3,D4,D5,D6,D7,D8,E1,E2,E3,E4,E5,E6,E7,E8
2026-04-01,-2.9,-1.1,-2.8,0,-1.2,2.8,1.6,-0.6,0.2,0.9,1.5,2,1.1,-0.2,-1.7,1,-2.3,1.1,-3,1.9,0.3,-1.1,-0.7,-1.9,-2,-0.5,-3.1,-2.6,-1.2,-1.4,-1.6,0.1,-1.8,-0.3,-2.1,-3,2,-0.4,1,-2.9
2026-04-02,-0.9,-0.3,-0.7,-0.4,-0.1,0.8,1.1,-0.8,-1.4,-1.9,0.4,1.3,-0.1,1.4,-0.7,0.6,1.1,0.3,-2.7,-0.5,-1.6,-0.3,-1.3,-2.1,-1.1,-2.2,-1.4,-0.1,0.4,0.5,0.1,-0.6,-2.8,1.7,0.3,-0.9,-2.4,1,-1.1,-1.9
2026-04-03,1.1,2.8,1.6,5,2.6,3.6,4.2,3,1.3,2.1,4.3,4.7,3.6,2.6,2.7,2.5,2.5,4.3,0.6,3.6,0.8,2.6,2.4,0.7,1.5,2,0.4,1.4,3.3,2.7,1.2,3.7,0.4,4.1,1.3,1.2,3.2,3.1,2.8,0.6
2026-04-04,-0.2,1.8,1.1,5.2,1.7,3.4,3.6,4,1.4,1.2,4.8,4.5,4.2,2.5,2,2.1,0.9,4.3,0.4,3.5,0.6,1.2,2.2,-0.3,0.1,1.7,-0.5,-0.4,2.1,1.4,-0.1,4.1,0.3,4,0.2,0.4,3.8,0.9,2.6,-0.7
2026-04-05,-7.2,-5.4,-6.8,-4.3,-5.9,-3,-3.3,-4.5,-5.4,-5.3,-3.2,-2.7,-3.9,-4.5,-5.4,-4.6,-5.5,-3.2,-7.3,-3.5,-5.4,-5.7,-5.4,-6.6,-6.1,-6,-7.2,-6.9,-4.7,-5.6,-5.6,-3.7,-6.3,-3.8,-6.6,-6.6,-4.3,-4.6,-4.9,-7.2
2026-04-06,-3.6,-2.7,-5,-4.6,-3.2,-0.2,-1.2,-4.4,-3.1,-2.7,-2.6,-1.8,-2.5,-0.4,-3.8,-0.1,-1.3,-2.4,-5.3,-2,-2.3,-3.1,-3.8,-3.4,-2.7,-3.5,-4.2,-2.3,-2.1,-2.2,-1.2,-3.5,-5.3,-1.6,-3.2,-3.7,-4.3,-0.5,-1.8,-3.5
2026-04-07,2.2,3.8,3.3,5.1,3.5,3.3,4.9,4.2,1.4,2.2,4.3,5.9,4,4.3,3.8,3.4,3.6,5,0.6,3.9,1.9,3.4,3.7,1.6,2.2,1.6,1.8,2.6,4.3,4.1,3.2,4.6,1.2,6,3.1,2.6,2.8,3.7,2.5,1.1
2026-04-08,-0.1,1.5,0.5,3.3,1.6,3.7,3.9,2.4,0.8,1.2,3.3,3.6,3.3,1,1.1,1.3,0.9,3.7,-1,2.8,0.7,0.8,1.8,-0.5,0.6,1.1,-1.3,-0.3,1.7,0.9,0.1,3,0.5,2.8,-0.3,0,2.7,1.4,1.7,-1.1
2026-04-09,3,4,2.4,1.3,4,5.4,4.9,2.1,2,2.3,4,3.8,3.3,6.7,2.6,5.6,5.9,3.2,0.5,3.8,2.8,3.2,1.7,1.9,3.9,1.5,2.6,3.8,4.6,4.3,5.8,3.4,1.3,5.3,3.7,2.6,0.9,6.3,3.3,3.1
