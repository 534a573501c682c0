date,A1,A2,A3,A4,A5,A6,A7,A8,A9,A10,B1,B2,B3,B4,B5,B6,B7,B8,B9,B10,C1,C2,C3,C4,C5,C6,C7,C8,C9,C10,D1,D2,D3,D4,D5,D6,D7,D8,D9,D10,E1,E2,E3,E4,E5,E6,E7,E8,E9,E10
2026-03-01,2.9,3.1,2.5,3.1,3.1,2.6,2.3,1.8,2.5,2.9,3.1,2.3,2.9,3.2,2.5,1.6,1.3,1.3,2.2,2.9,3.1,3,3.1,3,2,1.2,1.4,2,2.8,3.3,2.8,3.1,2.9,3,2.6,2.1,2.6,2.5,3,2.7,2.9,3.4,3.1,2.5,3,2.8,2.9,3.1,2.9,3.2
2026-03-02,6.9,6.9,7.1,7.2,6.6,6.5,5.5,4.7,6.2,6.8,6.9,7.1,6.9,6.6,6.2,5.9,3.8,2.4,5.4,6.9,7,6.6,6.8,5.3,3.3,4.7,4.6,4.6,6,6.5,6.9,7,6.9,4.7,2.7,4.2,6.4,6.3,6.8,6.7,6.9,7.1,6.8,6.3,5.5,6.2,6.9,6.9,6.9,6.8
2026-03-03,2.6,3.1,2.8,2.9,2.9,2.8,2.7,2.7,2.4,3.1,3.1,3,2.8,2.5,2.1,1.3,1.9,2.1,2.8,2.6,2.6,3.3,2.7,1.7,0.1,-0.1,0.9,2.4,2.5,3,2.9,3,3,1.4,-0.1,0.1,1.8,2.7,3.4,2.9,2.9,2.8,3.1,2.6,1.7,2.5,2.7,3.1,3,3.1
2026-03-04,2.5,2.5,2.5,2.5,2.3,2.3,1.1,0.9,1.7,2,2.8,2.2,2.7,2.5,1.2,0.2,-1.1,-1.6,1.5,2.3,2.6,2.5,2.5,0.8,-2.2,-3,-1.6,0.2,2,2.3,2.3,2.6,2.4,0.5,-2.3,-1.6,0.9,2.1,2.3,2.9,2.6,2.8,2.7,1.7,1,1.8,2.3,2.7,2.8,2.5
2026-03-05,0.4,0.6,0.6,0.4,0.2,0.2,-0.3,-0.5,-0.1,0.3,0,0.7,0.4,0.4,-0.1,-0.4,-1.4,-1.8,-0.3,0.1,0,0.3,0.2,-0.6,-1.9,-1.7,-1.1,-0.6,0.1,0,0.7,0.5,0.2,-1.3,-2.3,-1.4,-0.3,0.3,0.1,0.2,0.3,-0.2,-0.1,-0.5,-0.9,-0.2,0.1,0,0.1,0.6
2026-03-06,3.2,3,3.1,3.2,3.1,3,2.5,1.7,2.6,3.2,3.1,3.2,2.8,2.7,3,2.1,0.6,-0.7,1.9,3.2,3.2,3.2,3.2,2.6,1.6,1.9,1.4,1.5,2.8,3.4,3.2,3.6,3.1,2.2,1.1,1.7,2.9,2.7,3.1,3.1,3.2,3.1,3.5,2.7,2.5,2.8,3.2,3.4,3.6,3.6
2026-03-07,4.9,4.7,5.1,4.9,5,4.8,4.8,4.4,4.7,5,5.1,5.4,4.9,4.4,4.2,3.4,3.7,4,4.8,5.4,5.1,5.3,5.2,3.1,0.9,0.9,3.1,4.3,4.6,4.8,5,4.6,4.4,3.2,-0.2,1.3,3.9,5.1,4.7,4.9,5.2,5.3,5,4.2,3.5,4.5,4.8,4.6,5,4.8
2026-03-08,2.6,2.8,2.8,2.5,2.5,2,2.3,3.1,3.2,3.1,2.7,2.7,2.8,2.8,1.8,1.3,2.1,2.6,3,2.6,2.8,2.7,2.7,2,0.3,-1.5,0.5,2.5,2.6,2.6,2.9,3,2.8,1.4,0,0.1,1.7,2.4,3.3,2.8,2.4,3,3.1,2.6,2.2,2.3,2.7,2.6,3.1,2.9
2026-03-09,4,4.2,4.1,4,4,3.6,4,4.1,4.1,4.2,3.9,3.7,4.2,4,3.6,3.1,3.3,3.9,4.3,4.5,4.2,4.2,4.4,3,2,2,3.2,3.5,4.4,4.1,4.2,4.1,4.2,2.7,1.8,2.8,3.6,4.1,4,4.3,3.9,3.9,4.2,3.8,3.5,3.4,4,4.1,4.5,4.2
2026-03-10,5.1,5.4,5,4.9,5.6,4.5,4.3,4.3,4.5,5.1,5.2,5,5.1,5,4.5,3.9,2.8,2.7,3.9,4.7,5,4.8,5.2,4,2.4,1.3,2.3,3.6,4.7,5.4,4.8,5.1,5.2,4.1,2.2,3,3.8,4.8,5.2,5.1,5,4.9,5.3,4.6,4.4,4.6,4.8,5.1,5,5
2026-03-11,5.3,5.3,4.7,5,4.6,4.9,3.6,3.6,4.1,5.2,4.7,4.6,4.8,4.7,4.1,2.8,2.1,1.4,4,4.9,5.1,4.8,4.9,3.9,2,0.4,1.7,3.3,4.4,4.9,4.9,5,5,3.8,1.6,1.8,3.8,4.7,5,4.8,5.1,5.1,4.8,4.5,4.3,4.3,4.5,5.3,5.3,5.1
2026-03-12,5.3,5.2,5.4,5.4,5.5,5.1,4.6,4.7,5.6,5.3,5.5,5.2,5.3,4.9,4.6,3.9,3.7,4,5,5,5.3,5.7,5.1,4.2,2.9,1.8,3.6,4.4,4.8,5.2,5.1,5.2,5.3,3.9,2.6,2.9,4.3,5.1,5.1,5.4,4.9,5.3,5.4,4.9,4.5,4.4,4.8,5.4,5.3,5.3
2026-03-13,5.2,5.7,5.3,5.2,5.6,5.1,5.1,4.8,5.2,6,5.6,5.8,5.3,5.7,4.5,4.2,4.2,3.9,4.9,5.7,5.4,5.2,5.5,4.9,3.3,2.4,3.5,4.2,5.2,5.3,6,5.6,5.3,4.4,3.8,3.8,4.3,5,5.6,5.9,5.5,5.5,5.2,5.2,4.8,5.4,5.4,5.3,5.3,5.5
2026-03-14,6.8,6.6,6.6,6.4,6.1,6.3,6,5.5,6.4,6.9,6.7,6.2,6.2,6.4,5.6,4.7,3.8,4.5,5.9,6.5,6.6,6.4,6.4,5.8,4.5,3.2,3.7,5.1,6.6,6.5,6.4,6.5,6.4,5.6,4.6,4.3,5.3,6.2,6.6,6.8,6.6,6.4,6.6,6.3,6.1,5.9,6.3,6.6,6.8,6.5
2026-03-15,4.9,4.9,5.4,5,4.6,4.6,3.8,3.3,4.4,5,4.9,5.2,4.8,4.4,3.7,2.2,1.6,1.9,4.1,4.7,5.1,5.1,4.6,3.8,1,-1,1.1,3.1,4.5,4.9,5.2,5.3,4.8,3.5,1,0.8,3.1,4.6,5,4.8,4.8,5.1,5.1,4.3,3.8,4.2,4.7,5,4.7,5
2026-03-16,2.9,3,3.2,3,3,2.8,1.9,1.9,2.6,2.9,3.2,3.1,3,3.1,2.7,1.8,0.2,-0.4,2.1,2.8,2.6,2.9,3,2.3,1.3,0.1,0.9,1.3,2.4,3,2.9,3.2,3.2,2.3,1.4,1.4,1.8,3,2.9,3.1,3.3,3.2,3,2.6,2.8,2.9,3.2,2.7,3.2,2.9
2026-03-17,4.9,4.9,4.8,4.8,4.8,4.5,4.2,3.1,4.7,4.9,4.8,4.9,4.9,4.7,4.2,3,1.8,1.2,3.7,4.9,4.9,5.1,4.6,4.1,1.8,0.3,1.3,2.5,3.7,5.1,4.8,5,4.7,3.5,2.2,1.6,3.5,4.6,4.7,5,4.7,5.1,4.6,4.5,4.3,4.2,4.9,4.6,5.1,5.1
2026-03-18,0.4,0.5,0.7,0.5,0.4,-0.1,-0.3,-0.8,-0.2,0.4,0.5,0.9,0.5,0.3,-0.5,-1.5,-2.7,-3,-0.5,0.2,0.4,0.4,0.3,-0.8,-3.3,-4.4,-3.2,-1.3,-0.1,0.5,0.6,0.7,0.2,-1.7,-4.3,-3.2,-1.1,-0.3,0.4,0.7,0.5,0.5,0,-0.3,-1,-0.3,0,0.8,0.7,0.5
2026-03-19,1.2,1.4,1.8,1.1,1.4,1.2,0,-0.6,0.5,1.7,1.6,1.3,1.6,1.3,1,0.3,-1.9,-3.2,-0.4,1,1.7,1.3,1.5,0.2,-1.8,-1,-0.9,-0.5,0.8,1.4,1.4,1.9,1.2,-0.3,-2.4,-0.7,0.8,1.1,1.5,1.1,1.4,1.4,1.8,0.6,0,0.8,1.4,1.7,1.6,1.7
2026-03-20,4.1,4.1,4,4,4.5,3.5,3,1.9,3.8,3.9,4.3,4.3,4.1,3.8,3.5,2.3,1,0.6,2.4,4,3.8,3.9,4.1,3.1,1.1,1,1.3,1.8,3.2,4,4.2,4,4,2.3,0.8,1.7,3.3,3.7,4.1,3.9,4.1,4.3,4,3.9,2.7,3.4,3.9,4,4.4,4
2026-03-21,0.7,0.8,0.4,0.7,0.7,0.4,0.2,0.2,0.2,0.3,0.8,0.6,0.3,0.2,0.1,-0.8,-1.1,-0.8,0,0.5,0.6,0.4,0.3,-0.7,-2.4,-2.8,-1.3,0,0.3,0.5,0.7,0.1,0.8,-1,-2.7,-2.1,-0.4,0.2,0.3,0.7,0.3,0.9,0.7,0.5,-0.2,0,0.5,0.6,0.4,0.5
2026-03-22,1.2,1.5,1.4,1.2,1.5,1.1,0.8,0.2,1,1.6,1.3,1.5,1.4,1.2,0.8,-0.1,-0.7,-1.3,0.6,1,1.5,1.3,1.3,1.1,0.2,-1,-0.6,0.1,0.8,1.4,1.1,1,1.2,0.9,-0.3,0,0.9,0.9,1.1,1.3,1.6,1.7,1.3,1.2,0.9,1.4,1.4,1.6,1.6,1.3
2026-03-23,3.6,3.5,3.6,3.7,3.6,3.8,3.1,2.9,3.2,3.7,3.9,3.8,3.6,3.3,2.6,1.9,1.8,2,3.3,3.5,3.9,3.7,3.7,2.8,1.2,0.6,1.4,2.6,3.4,3.6,3.9,3.7,3.5,2.6,0.8,1.6,2.5,3.5,3.8,3.8,3.6,3.6,3.9,3.6,2.9,3.7,3.5,3.6,3.9,3.5
2026-03-24,5.2,5.2,5.1,5,4.7,5.4,5,4.8,5,4.8,5.1,5.2,5.1,4.7,4.8,4.4,4.6,4.3,4.7,5,4.7,4.9,4.7,3.6,2.6,3.3,4.3,5,5.1,4.7,4.7,4.7,4.6,3.5,1.8,3.2,4.6,4.7,5.3,5.1,4.9,5.3,4.7,4.6,3.9,4.7,4.9,5.1,4.6,5.3
2026-03-25,1.9,1.8,1.6,2.2,1.5,1.9,1.4,1.3,1.5,1.8,1.4,1.7,1.8,1.8,1.2,0.6,0.7,0.6,1.5,1.6,2.1,2,1.9,1.5,0.6,-0.2,0.7,1.4,1.7,1.8,1.7,2.1,1.2,1.2,0.4,0.4,1.2,1.7,2.1,1.7,1.6,1.9,1.6,1.9,1.5,1.5,1.5,1.6,1.6,1.5
2026-03-26,2.8,3.1,2.9,2.8,3.2,2.7,2.5,2.2,2.6,2.9,2.6,2.6,2.5,2.9,2.5,2.8,2.4,1.1,2.8,3,2.9,2.9,2.5,2.8,2.3,2.3,2.1,2.3,2.5,2.9,3,2.9,3,2.4,1.8,2.4,2.6,2.5,2.4,3,2.8,3,2.8,2.6,2.6,2.7,2.7,2.6,2.9,3
2026-03-27,2.5,2.6,2.1,2.3,2.4,2.7,1.4,0.2,2,2.3,2.4,2.6,2.4,2.5,2.1,1.3,-0.5,-1.3,1.2,2.5,2.6,2.6,2.4,2.1,1.1,0.5,0.3,0.3,1.8,2.1,2.7,2.8,2.5,2.3,1.6,1.2,1.8,2.1,2.6,2.5,2.6,2.3,2.5,2,2.3,2.4,2.8,2.5,2.5,2.2
2026-03-28,1.8,1.6,2.1,1.8,1.9,1.8,1.9,1.7,1.7,1.8,1.5,2,1.7,1.6,1.9,1.7,1.4,1.4,1.8,1.7,1.6,1.8,1.3,1.2,0.7,1.4,1.2,1.9,1.9,1.7,1.7,1.7,1.9,1.3,0.5,1.2,1.8,1.6,1.7,1.6,1.8,1.7,1.6,1.6,1.6,1.8,1.9,1.9,1.5,2.2
2026-03-29,2.9,2.8,3.2,2.5,2.8,2.6,2.1,1.3,2.7,2.7,3.1,3.1,3,3.1,2.3,1.3,-0.3,-0.4,1.5,2.6,2.9,2.8,2.7,2.3,1.1,-0.4,-0.4,1.3,2.3,2.9,2.8,3,2.7,2.6,1.6,1.4,2.1,2.7,2.9,3.1,2.7,3.1,3,2.9,2.7,2.5,2.5,3.1,2.4,3
2026-03-30,2.7,3.2,3.1,2.9,2.8,2.9,2.1,1.9,2.7,3.3,2.8,3.3,3,2.8,2.2,1,0.6,0.2,2.3,2.8,2.9,3.4,2.7,1.5,-0.1,-1.4,-0.1,1.3,2.6,3.1,3.2,3.1,2.8,1.7,-0.6,0.1,1.9,2.4,3,3.2,3,2.8,3.3,2.2,1.9,2.5,3.1,2.8,3.3,3.3
2026-03-31,3.6,3.6,3.2,3.6,3.4,3.1,1.9,1.7,2.9,3.9,3.5,3.6,3.6,3.3,2.7,1.8,0.1,-0.9,2.2,3.5,3.9,3.8,3.4,3.1,2.2,1,0.7,1.2,2.8,3.4,3.3,3.5,3,2.9,1.6,2.2,2.8,3.1,3.6,3.8,3.8,3.8,3.8,3.9,3,3.3,3.3,3.5,3.8,3.4
2026-04-01,3.7,3.7,3.6,3.8,3.7,3.7,3.5,3.3,3.5,3.5,3.5,3.5,3.4,3.8,3.7,3.1,3.3,2.9,3.5,3.6,3.9,3.7,3.9,3.4,3.1,2.5,2.5,3.4,3.8,3.8,3.4,3.5,3.4,3.2,2.7,2.9,3.4,3.5,4,3.8,3.3,3.4,4,3.4,3.1,3.1,3.4,3.8,3.4,3.8
2026-04-02,2.9,2.9,2.7,2.7,2.8,2.6,1.3,0.8,2.2,2.6,3,2.8,3,2.7,2.2,1.6,-0.8,-2.3,1.1,2.5,2.8,2.7,2.5,1.9,0.1,-0.3,-0.3,0.1,2.1,2.3,3.1,2.6,2.4,1.5,-0.7,0.5,1.5,2.7,2.5,2.6,2.9,2.9,2.4,2.3,2.1,1.9,2.5,2.8,2.9,2.7
2026-04-03,4.8,4.6,5,4.7,4.7,4.4,4.6,4.6,4.8,4.9,4.9,5,4.5,5,4.8,4,3.7,3.7,4.6,4.8,5.1,4.5,5.2,4.9,3.7,3.8,3.7,4.3,4.6,4.9,5.2,4.8,4.7,4.5,4.5,4,4.5,4.7,5,4.8,4.9,4.8,4.6,4.6,5,4.9,4.4,4.9,5,4.9
2026-04-04,3.9,3.9,3.8,3.8,3.3,3.6,3.6,3.4,4,4,4.2,4.1,4.1,3.9,3.2,2.6,2.6,2.5,3.5,4,4.1,3.8,3.7,2.4,0.3,0.7,2.5,3.4,3.6,4,4.2,4.1,3.8,1.9,-0.9,1.2,3.2,3.8,3.8,4,3.8,4.1,4.3,3.2,2.5,3.4,3.8,3.9,3.7,3.9
2026-04-05,1.5,1.4,1.5,1.7,1.5,1.6,0.9,0.7,1.3,1.5,1.5,1.6,1.6,1.1,0.8,-0.3,-0.3,-0.3,1.2,1.4,1.6,1.4,1.3,1.2,0.1,-1.6,-0.9,0.5,0.9,1.9,1.2,1.6,1.3,0.9,-0.6,-0.4,0.7,0.9,1.4,1.4,1.1,1.5,1.8,1.4,1.3,1,1.3,1.3,1.7,1.4
2026-04-06,2.9,3.4,3,3.5,2.5,2.8,2.3,1.9,2.4,3,2.8,3.3,2.8,2.6,2.4,2.1,1,0.2,2.1,2.9,2.8,3.1,3,1.8,0.3,0.6,1.8,1.6,2.7,3,3.3,2.9,2.8,1.3,-0.7,0.9,2.7,2.8,3,3.1,2.9,2.9,3.4,2.6,1.6,2.4,3.3,3,3,3
2026-04-07,5.1,5.1,5.3,5.3,5.1,4.8,3.9,3.1,4.5,5.2,5.3,5.2,5.1,5.2,4.4,3.7,1.9,1.3,4,5.3,5,5.3,5.2,3.5,1.8,1.7,2.5,3.1,4.4,5.3,5.5,5.2,5.1,2.9,1.3,2.5,4.4,5,4.8,5.2,5.2,5.6,5.4,5.1,3.8,4.5,5.1,5.1,5.6,5.3
2026-04-08,4.8,4.5,4.5,4.4,4.5,4.5,3.7,3.2,3.8,4.6,5,4.6,4.3,4.4,3.5,4.2,2.1,1,3.4,4.7,4.6,4.5,4.3,3.1,1.1,2.6,3.5,2.8,3.9,4.1,4.5,4.8,4.2,2.6,0,1.9,3.9,4.5,4.7,4.8,4.7,4.7,4.7,3.9,3.3,3.9,4.7,4.6,4.8,4.6
2026-04-09,2.4,2.6,2.7,2.6,2.5,2.3,1.9,2,2.4,2.3,2.7,2.7,2.5,2.5,2.4,1.7,1.2,1,2.3,2,2.8,2.8,2.3,2,0.5,-0.1,0.8,1.5,2.3,2.3,2.4,2.6,2.5,1.7,0.6,1,1.7,2.8,2.8,2.5,2.7,2.5,2.4,2.2,2.2,2,2.4,2.4,2.5,2.6
2026-04-10,2.9,2.7,3,3,2.1,1.7,0.9,0.5,2.2,2.6,2.8,2.7,2.6,2.1,1.5,-0.1,-2.1,-2.5,0.9,2.3,2.6,2.8,2.6,1.3,-1.5,-3.3,-1.6,-0.4,1.8,2.7,2.5,2.6,2.1,0.8,-1.6,-1.2,0.6,2.1,2.2,2.6,2.6,2.3,2.3,2,1.3,2,2.6,2.6,2.7,2.9
2026-04-11,3,2.9,2.5,2.3,3,2.7,2.8,1.9,2.8,2.4,2.9,3,2.9,2.6,2.1,2.1,1.8,1.6,2.6,2.5,2.5,3.1,2.5,1.1,-1.1,0.3,1.6,2.3,2.5,2.5,2.5,2.9,2.5,0.6,-2,0.1,2.3,2.4,2.5,3,2.6,2.7,2.9,2.3,1.1,2.2,2.6,2.7,2.8,2.9
2026-04-12,2.9,2.6,2.7,2.6,2.5,2.1,1.3,1.2,2.1,2.8,2.4,2.8,2.3,2.4,1.4,0.5,-0.4,-0.8,1.3,2.4,2.8,2.9,2.4,1.2,-1.3,-2.9,-1,0.6,2.2,2.6,2.6,2.9,2.2,0.9,-1.8,-1.5,0.9,2.1,2.6,2.4,2.8,2.5,2.7,1.8,1.3,2.1,2.5,2.9,2.8,2.8
2026-04-13,2.5,2.6,3,2.8,2.5,2.6,1.7,1.8,2.5,2.9,2.8,2.4,2.7,2.4,1.9,1.6,0.6,0.1,2,2.7,2.7,2.8,2.5,2.2,0.6,-0.6,0,1.4,2.3,2.4,3,3.1,2.5,1.8,0.8,0.9,1.7,2.5,2.5,3,2.8,2.5,2.5,2.7,2.3,2.1,2.8,2.5,2.8,2.9
2026-04-14,2.8,2.5,2.7,2.6,2.6,2.2,1.5,1.4,2.1,2.4,2.4,2.5,2.4,2.5,2.3,1.8,0.6,-0.3,1.7,2.5,2.4,2.6,2.2,2.6,2.1,2,1.6,1.1,1.8,2.4,2.4,2.6,2.6,1.8,1.7,2.3,2,1.9,2.7,2.1,2.6,2.5,2.4,2.2,2.2,2.4,2.1,2.7,2.4,2.8
2026-04-15,3.1,2.8,3.5,3.4,3.1,2.7,1.8,1.3,2.2,3.2,3.1,3.2,3.5,2.7,1.8,1,-0.7,-1.4,1.5,3,3.1,3.4,2.9,1.6,-1.1,-2.5,-1.1,0.3,2.5,3.1,3.1,3.3,3,1.5,-1,-0.5,1.7,2.5,3,3.1,2.9,3.2,3,2.5,1.7,2.2,2.8,3.3,3.3,3.1
2026-04-16,3.4,3.4,3.4,3.7,3.4,3.2,2.8,2.4,2.6,3.4,3.7,3.6,3.5,3.4,2.7,2,1.4,1,2.6,3.4,3.1,3.3,3.3,2.2,0.8,0.1,1.1,2.4,3.1,3.6,3.4,3.9,3.1,2.4,0.9,0.8,2.6,3.5,3.5,3.5,3.2,3.3,3.5,3,2.5,3,3.1,3.2,3.6,3.2
2026-04-17,2.7,2.7,2.8,2.7,2.1,2.2,1.8,1.7,2.1,2.9,2.9,2.5,2.6,2.4,1.5,1.6,0.3,-0.2,1.8,2.5,2.7,2.4,2.3,1.5,-0.6,-0.8,0.5,1.1,2.1,2.5,2.8,2.9,2.3,1.3,-0.7,0,1.7,2.1,2.5,2.5,2.9,2.6,2.5,2.2,1.6,1.8,2.4,2.7,2.2,2.5
2026-04-18,1.1,0.9,1.1,1.3,1,0.9,0.2,-0.5,0.5,1.3,1.3,1.6,1,1.2,1.1,0.7,-1.3,-2.8,0.1,1,1,0.7,1.1,1.1,0.5,0.5,-0.5,-0.7,0.2,1,1,1.3,1.3,0.7,0.5,0.3,0.9,1.5,0.7,1,1.3,1.1,1.3,1.3,1.1,1.1,0.9,0.9,1,1.4
2026-04-19,4,4.1,4.3,4.3,4.1,3.4,3.4,3.2,4.1,4.3,3.7,4.3,4,3.8,3.1,1.9,1.5,1.6,3.6,4.2,4.5,3.9,4.1,3.5,1.5,-0.5,0.8,2.9,4.1,3.9,4,4,4.1,3.6,1.7,1.3,2.6,4,4.1,3.8,4,4.5,4.3,3.5,3.7,3.6,3.7,4.3,4.1,3.9
2026-04-20,4.6,4.9,4.9,4.9,4.7,4.1,3.2,2.6,4.2,4.8,4.9,4.6,4.7,4.5,3.5,2.6,0.8,0.1,3,4.5,4.7,4.6,4.3,3.7,1.1,0,1.1,2.2,3.5,5.1,4.3,4.6,4.4,3.2,0.5,1.1,3.4,4.5,4.9,4.9,4.6,5,4.5,4.3,3.3,3.9,4.9,4.9,5,4.9
2026-04-21,5.4,5.4,5.6,5.2,5.4,5.1,4.4,4.5,5.3,5.3,5.1,4.9,5.2,5.3,4.4,3.8,3.2,2.5,4.5,4.8,5.4,5.3,5.3,4.4,1.7,1.8,2.9,3.7,4.6,5.5,4.9,5,5.1,3.8,1.4,2.6,4.4,5.5,5.7,5.4,5.4,5.4,5.5,4.6,4.2,4.9,5.4,5.3,5.2,5.7
2026-04-22,3.8,3.1,3.3,3.5,3.5,3.5,3,2.5,3.2,3.4,3.5,3.6,3.4,3.3,3.1,2.4,2.1,2,2.7,3.5,3.7,3.2,3.5,2.8,2.6,1.1,1.9,2.9,2.9,3.3,3.4,3.6,3.9,3.5,2.6,2.3,2.8,3.5,3.2,3.2,3.6,3.7,3.4,3.4,3.6,3.1,3.6,3.7,3.7,3.5
2026-04-23,1.6,1.5,1.3,1.2,1.7,1.1,0.6,0.2,1,1.2,1.4,1.2,1.6,1.4,0.9,1,-0.3,-1.3,0.4,1.4,1.3,1.3,1.3,1,0,0.6,0.5,0.1,0.8,2,0.9,1.5,1.5,0.1,0,0.3,0.9,1.4,1.5,1.5,1.2,1.4,1.3,1.6,1.3,1.3,1.5,1.6,1.4,1.5
2026-04-24,2,2.6,2.5,2.3,2.6,2,1,0.5,1.6,2.2,2.5,2.4,2.3,2.1,1.5,0.2,-1.1,-1.9,1.2,2,2.2,2.5,2,1,-1.5,-2.4,-1.3,-0.1,1.7,2.5,2.3,2.1,2.4,0.8,-2.1,-1.3,0.8,1.9,2.4,2.6,2.4,2.5,2.6,2,1.3,1.5,2.1,2.6,2.4,2
2026-04-25,4.2,4.2,4.6,4.4,4.5,4.3,4,3.6,4,4.6,4.8,4.4,4.5,4,3.3,2.6,1.8,1.4,3.8,4.3,4.6,4.4,4.4,3.5,2,-0.7,0.5,2.5,3.9,4.1,4.3,4.4,4.5,4.1,2.9,2,3.1,4.1,4.7,4.5,4.3,4.6,4.5,4.2,4,4.3,4.1,4.2,4.6,4.4
2026-04-26,2.2,1.8,2,1.3,2,1.7,0.7,0.2,1.2,2,1.8,2.5,2.1,1.5,0.6,-0.9,-1.9,-2.6,0.1,1.9,1.9,1.8,1.7,0.3,-3.2,-4.4,-2.4,-0.9,1.1,1.8,2.1,1.8,1.6,-0.7,-3.1,-2.5,0.4,1.6,2,2,1.4,1.5,1.8,1.3,0.4,1,1.6,2,1.9,2.2
2026-04-27,2.1,2,2.1,2.1,2.1,1.9,1.8,1.7,2,1.9,2.3,2,1.9,1.7,1.4,1.3,1.5,1.3,1.5,2,2,2.4,1.6,0.8,-0.3,0.3,1.2,1.8,2.3,2,1.9,1.9,1.9,0.3,-1.3,0.4,1.7,1.8,1.9,1.8,2.1,1.9,2.2,1.3,0.9,1.6,1.9,2,1.7,2.1
2026-04-28,6.1,6.3,6.2,6.2,6.3,6.3,5.3,4.9,6,6.5,6.1,6.1,6.1,6,5.9,5.8,4.5,3.7,5.3,6.6,6.5,6.3,6.5,5.6,4.5,4.7,5,4.6,5.7,6.1,6,6.5,6.2,5.4,4.2,4.7,5.5,6.3,6.4,6,6.4,6.4,6.2,6.1,5.9,6.1,6.2,6.3,6.5,6.3
2026-04-29,0.9,0.8,0.2,0,0.8,0.4,-0.8,-1,0.4,0.5,0.7,0.6,0.3,0.5,0.5,-0.3,-2.4,-3.3,-0.5,0.7,0.5,0.6,0.5,-0.4,-0.9,-0.7,-0.8,-1.4,0.3,0.5,0.7,0.7,0.8,-0.4,-1.5,-0.2,-0.2,0.4,0.3,0.3,0.2,0.6,0.8,0.2,-0.1,-0.1,0.6,0.8,0.6,0.3
