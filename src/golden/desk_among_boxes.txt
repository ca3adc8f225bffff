The room has 4 corners, 3 pillars and 22.80 m² of floor.
Cutting it into triangles and three-coloring the corners gave 5 posts.
Adding the desk made 6.
Dropping spare posts left 4, and exchanging posts left 3.

Post 1 is at (0, 400), and sees 16.24 m².
  During its break 1.91 m² goes unseen, including the spot (250, 374).

Post 2 is at the desk, (310, 240), and sees 17.00 m².
  During its break 1.13 m² goes unseen, including the spot (371, 249).

Post 3 is at (600, 0), and sees 18.09 m².
  During its break 2.09 m² goes unseen, including the spot (526, 149).

Lower bound: 2, since nobody can see two of these markers from anywhere:
  Marker 1 is at (125, 50).
  Marker 2 is at (305, 350).

The whole floor is seen from 3 posts, counting the desk, with none to spare. Another plan might need fewer, but not fewer than 2.
