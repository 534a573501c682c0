date,Gate,Pond,Mill,Long Row,Barn,Hollow,Top
2026-04-01,-1.4,-2.1,-1.9,-2.4,-2.3,-2.1,-0.7
2026-04-02,-1.8,0,0.9,-1.8,1.8,1.4,3.9
2026-04-03,-2.7,-0.1,-1,-1.5,1.7,0.3,2.3
2026-04-04,0.1,,0.7,-2,-0.4,-0.7,2.8
2026-04-05,-1,,,1,5.4,3,7
2026-04-06,3.2,,3.5,2.2,2.2,5.2,3.7
2026-04-07,4.3,,2.8,2.5,2.8,2.5,3.7
2026-04-08,-0.4,,,1.1,4.2,1.5,4.3
2026-04-09,-0.3,,-0.8,-1.5,-1.5,0.2,-0.3
2026-04-10,-1,,0.1,-1.3,0,1,1.7
2026-04-11,0.6,,0.3,0.7,0.5,1.8,1.4
2026-04-12,0.9,,0.1,-0.4,0.1,0.7,0.7
2026-04-13,0.5,,1.5,1.9,5.6,2.2,5.5
2026-04-14,0.2,,0.4,-0.5,-0.7,2,0.6
