date,P0,P1,P2,P3,P4,P5,P6,P7,P8,P9,P10
2026-04-01,1.3,0.6,0.4,0.2,0.0,0.9,-0.4,-0.0,0.9,-0.4,1.0
2026-04-02,1.4,2.5,1.0,3.3,1.3,2.2,0.5,2.4,1.7,1.7,2.2
2026-04-03,0.6,1.9,0.6,1.2,1.4,2.4,1.5,-0.6,0.8,1.1,-0.4
2026-04-04,2.1,2.2,0.9,0.5,2.2,0.8,2.4,3.5,-0.2,0.1,-0.1
2026-04-05,3.2,2.6,2.7,2.1,3.6,2.1,3.7,1.6,0.6,2.9,0.5
2026-04-06,4.5,4.6,3.0,2.1,3.5,2.6,3.4,4.3,4.6,2.1,3.0
2026-04-07,-1.2,0.2,-0.1,-1.0,-0.8,-0.5,0.9,0.0,0.1,1.4,-0.1
2026-04-08,2.7,0.1,1.4,1.5,2.3,1.5,2.3,1.2,0.9,1.3,1.0
2026-04-09,1.7,1.8,3.6,2.5,0.9,1.8,2.0,1.5,2.5,0.1,3.3
2026-04-10,-0.4,0.3,1.4,2.0,-0.2,2.9,-0.7,-0.0,0.9,-0.0,2.4
