# A U-shaped room, with a sales desk.
0 0
900 0
900 600
700 600
700 200
200 200
200 600
0 600

desk 140 60  # by the door
