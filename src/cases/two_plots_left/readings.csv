date,Top,Slope,Hollow,Gate,Pond
2026-04-01,2.1,0.7,-0.8,,
2026-04-02,0.4,-0.9,,0.2,
2026-04-03,,,1.2,2.9,1.5
2026-04-04,1.2,-0.2,-1.7,0.9,-1.1
2026-04-05,-0.7,-1.8,,,-2.6
2026-04-06,4.4,3.3,1,,
2026-04-07,1.9,0.3,,1.4,
2026-04-08,-89.5,,0.6,3.8,
2026-04-09,3.1,2.2,,,0.9
