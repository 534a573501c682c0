date,Gate,Slope,Hollow,Top,Pond,Mill,Long Row
2026-04-01,0.5,1.3,1.6,0.4,2.1,1.3,1.2
2026-04-02,-2.9,0.9,0.7,-1.7,-0.2,1.1,0.7
2026-04-03,2.8,5,3.4,2.9,5.3,4.7,3.9
2026-04-04,-0.2,5.1,-2.6,1.4,3.8,2.5,0.4
2026-04-05,2.8,5.9,4.5,,4.6,5.6,5.4
2026-04-06,,,,,-5.5,-4.9,-3.1
2026-04-07,-2.9,3.3,-5.5,,1.2,0.2,-1.8
2026-04-08,4,0.1,3.4,,5,-0.1,1.9
2026-04-09,0.1,4.6,-0.7,,2.9,2.6,2.5
2026-04-10,,0.2,0.5,,0.1,-0.2,0.2
2026-04-11,-2.4,1.6,-1.7,,0.9,1,0.1
2026-04-12,1.3,3.9,1.3,,,2.9,1.6
2026-04-13,0.5,0.5,1.8,,1.6,1.4,2
2026-04-14,4,4.5,0.6,,6.4,19,2.2
2026-04-15,0.4,-0.9,0.4,,2.2,-1.6,-0.5
2026-04-16,2,5.7,0.6,,5.4,3.4,3.1
2026-04-17,-0.2,6,-0.9,,4.5,3.9,2.1
