The room has 8 corners and 34.00 m² of floor.
Cutting it into triangles and three-coloring the corners gave 2 posts.
Dropping spare posts left 2, and exchanging posts left 2.

Post 1 is at (200, 0), and sees 26.80 m².
  During its break 7.20 m² goes unseen, including the spot (133, 467).

Post 2 is at (700, 0), and sees 26.80 m².
  During its break 7.20 m² goes unseen, including the spot (767, 467).

Lower bound: 2, since nobody can see two of these markers from anywhere:
  Marker 1 is at (200, 600).
  Marker 2 is at (700, 600).

The whole floor is seen from 2 posts, and that is the minimum.
