# A winding exhibition room. Each line is a corner: x and y, in centimeters.
0 0
520 0
520 380
700 380
760 40
1280 0
1500 260
1780 120
2000 420
1720 640
1960 1020
1540 1200
1380 820
1160 1180
760 1200
760 980
1040 940
1240 480
1120 280
940 300
900 680
540 700
560 1160
60 1200
0 860
300 880
280 600
0 520
