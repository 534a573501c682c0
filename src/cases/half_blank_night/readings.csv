date,Top,Slope,Hollow,Gate,Pond,Far
2026-04-01,4.1,4.5,3.9,4.3,4,4
2026-04-02,0.1,0,-1.6,,-0.8,0
2026-04-03,0.7,0.4,0.6,0.3,1,0.3
2026-04-04,,,-0.4,,0.6,1.1
2026-04-05,1.6,1.9,0.3,2.3,1.5,1.4
