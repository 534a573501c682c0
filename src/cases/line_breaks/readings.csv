date,Top,Slope,"Long
Row",Gate,Pond,"Old
Mill"
2026-04-01,2.7,2.5,1.9,2.7,1.7,2.2
2026-04-02,1.9,1.8,,0.9,0.1,0.3
2026-04-03,2.2,3.1,1.6,1.4,1.7,1.3
2026-04-04,1.8,1.9,-0.3,1.2,-0.5,
2026-04-05,1.1,1.1,-1.1,0.3,-1.3,
2026-04-06,4.4,5.1,3.9,3.1,3.9,
2026-04-07,-1.8,-1.9,-2.5,-2.6,-2.7,
2026-04-08,1,0.6,-0.7,0.3,-0.4,
2026-04-09,-0.2,-0.3,-1.9,0.5,-1.5,
2026-04-10,-0.4,-0.9,-15,-1.6,-1.6,
2026-04-11,3.4,3.9,2.2,2.4,1.9,
2026-04-12,0.5,0.6,-1.2,-0.9,-1.5,
2026-04-13,1.8,2.3,1.6,1,1.1,
2026-04-14,1.1,0.8,-1.1,0.9,-0.5,
2026-04-15,2.6,2.8,1.6,2.6,2.3,
2026-04-16,2.3,2.4,1.6,1.2,2.2,
