The room has 8 corners and 109.96 m² of floor.
Cutting it into triangles and three-coloring the corners gave 2 posts.
Dropping spare posts left 2, and exchanging posts left 1.
The desk gets no post, since every plan that was found either left it spare or took more other posts.

Post 1 is at (0, -168), and sees 109.96 m².
  During its break 109.96 m² goes unseen, including the spot (424, -239).

Lower bound: 1, since any room needs a post.

The whole floor is seen from 1 post, not counting the desk, and that is the minimum.
