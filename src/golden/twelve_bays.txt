The room has 48 corners and 266.00 m² of floor.
Cutting it into triangles and three-coloring the corners gave 12 posts.
Dropping spare posts left 12, and exchanging posts left 6.

Post 1 is at (100, 0), and sees 241.44 m².
  During its break 3.04 m² goes unseen, including the spot (67, 1200).

Post 2 is at (533, 0), and sees 244.36 m².
  During its break 2.37 m² goes unseen, including the spot (671, 1233).

Post 3 is at (966, 0), and sees 245.13 m².
  During its break 1.80 m² goes unseen, including the spot (1074, 1239).

Post 4 is at (1334, 0), and sees 245.13 m².
  During its break 1.80 m² goes unseen, including the spot (1470, 1243).

Post 5 is at (1767, 0), and sees 244.36 m².
  During its break 2.37 m² goes unseen, including the spot (1868, 1236).

Post 6 is at (2200, 0), and sees 241.44 m².
  During its break 3.04 m² goes unseen, including the spot (2233, 1200).

Lower bound: 6, since nobody can see two of these markers from anywhere:
  Marker 1 is at (100, 1075).
  Marker 2 is at (206, 1300).
  Marker 3 is at (825, 1300).
  Marker 4 is at (1206, 1300).
  Marker 5 is at (1825, 1300).
  Marker 6 is at (2206, 1300).

The whole floor is seen from 6 posts, and that is the minimum.
