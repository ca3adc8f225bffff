The room has 4 corners, 1 pillar and 34.00 m² of floor.
Cutting it into triangles and three-coloring the corners gave 3 posts.
Adding the desk made 4.
Dropping spare posts left 3, and exchanging posts left 3.

In the maps, @ is the post and o is another. It sees . and #, and # goes unseen during its break.
X is the spot that's named, which shows even if the unseen floor is too thin to draw.
% is a pillar or a display wall, which shows even if it's too small to draw.

Post 1 is at the desk, (60, 150), and sees 23.43 m².
  During its break 0.50 m² goes unseen, including the spot (467, 150).

  +----------------------------------------o-----------------------------+
  |................................................................      |
  |..............................................                        |
  |.............................+----------+                             |
  |...@.....................##X#|%%%%%%%%%%|                             |
  |.........................####|%%%%%%%%%%|                             |
  |.............................+----------+                             |
  |................................................                      |
  |..................................................................    |
  +----------------------------------------o-----------------------------+

Post 2 is at (700, 0), and sees 28.00 m².
  During its break 0.23 m² goes unseen, including the spot (604, 96).

  +----------------------------------------o-----------------------------+
  |.........                                .............................|
  |.............                            .............................|
  |.................            +----------+.............................|
  |...o.................        |%%%%%%%%%%|.............................|
  |.........................    |%%%%%%%%%%|.............................|
  |.............................+-----X----+.............................|
  |......................................................................|
  |......................................................................|
  +----------------------------------------@-----------------------------+

Post 3 is at (700, 300), and sees 28.00 m².
  During its break 0.23 m² goes unseen, including the spot (604, 204).

  +----------------------------------------@-----------------------------+
  |......................................................................|
  |......................................................................|
  |.............................+-----X----+.............................|
  |...o.....................    |%%%%%%%%%%|.............................|
  |.....................        |%%%%%%%%%%|.............................|
  |.................            +----------+.............................|
  |.............                            .............................|
  |.........                                .............................|
  +----------------------------------------o-----------------------------+

Lower bound: 2, since nobody can see two of these markers from anywhere:
  Marker 1 is at (550, 200).
  Marker 2 is at (650, 100).

The whole floor is seen from 3 posts, counting the desk, with none to spare. Another plan might need fewer, but not fewer than 2.
