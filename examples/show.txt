# A hall that's set up for a show. The room's corners come first.
0 0
1400 0
1400 600
0 600

box 200 200 320 400  # a pier

pillar  # a slanted display wall
700 150
1100 350
1095 360
695 160
