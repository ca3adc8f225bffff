# attendants

Chooses a few posts from which volunteers see the whole floor of a gallery, and shows that none of
them is spare. It cuts the room into triangles, three-colors the corners for a first set of posts,
and then drops and exchanges posts, checking the coverage exactly.

## Running it

Build it with `stet build`, which writes tmp/main.

    tmp/main examples/cooperative.txt                  # the plan, with a map for each post
    tmp/main examples/cooperative.txt --svg tmp/plan.svg --no-maps
    printf '0 0\n600 0\n600 200\n200 200\n200 500\n0 500\n' | tmp/main

An outline has one corner on each line, as `x y` or `x, y` in whole centimeters, in order round the
room in either direction. `#` starts a comment. The y axis points up.

The second command prints this:

    The room has 28 corners and 153.92 m² of floor.
    Cutting it into triangles and three-coloring the corners gave 9 posts.
    Dropping spare posts left 6, and exchanging posts left 4.

    Post 1 is at (300, 880), and sees 53.97 m².
      During its break 3.92 m² goes unseen, including the spot (116, 955).

    Post 2 is at (520, 668), and sees 70.57 m².
      During its break 19.25 m² goes unseen, including the spot (130, 288).

    Post 3 is at (1099, 948), and sees 51.51 m².
      During its break 24.26 m² goes unseen, including the spot (1220, 747).

    Post 4 is at (1111, 165), and sees 71.57 m².
      During its break 27.92 m² goes unseen, including the spot (1736, 887).

    Lower bound: 4, since nobody can see two of these markers from anywhere:
      Marker 1 is at (0, 520).
      Marker 2 is at (150, 870).
      Marker 3 is at (760, 980).
      Marker 4 is at (1075, 285).

    The whole floor is seen from 4 posts, and that is the minimum.

- **Each post** comes with a spot that only it sees, and a map of its view and of the floor that
  goes unseen during its break.
- **Markers** are points of which nobody can see two at once, wherever they stand, so each takes a
  post of its own. If there are fewer markers than posts, the report gives both numbers and doesn't
  say "minimum". The plan may still be the best one.
- **`--svg`** saves a sheet of pictures for a browser: the colored triangles, the plan, the markers'
  views, and each volunteer's view and break.

It exits with 1 for an outline that isn't a room, 2 for a wrong option or input that can't be read,
and 3 if output can't be written.

A room of 100 corners takes about a tenth of a second, and one of 1,000 a few seconds. One of 3,000
that are mostly in sight of each other takes up to a minute, and about 1 GB.

## What's proved

The search isn't proved. Its answer is checked on every run, in exact arithmetic, and the program
stops with a panic and prints no plan if that check fails. It's proved that any plan which passes
has these properties (the claims are in src/plan.stet, and their terms in src/meaning.stet):

- **The whole floor is seen.** For every point inside the walls, at any fraction of a centimeter,
  there's a post whose line to it no wall cuts across.
- **Nobody is spare.** Each post's spot is on the floor, and a wall cuts across every other post's
  line to it.
- **No point is in two markers' views,** so it takes as many people as markers to have one in each
  view, and a plan that counts as the minimum has no more posts than that. That a marker's view holds
  every point that can see the marker is only tested.

## What's only tested

- Views, the floor that goes unseen in a break, the markers and the SVG's colored areas are compared
  with a plain model of sight on generated rooms. So is the rule that posts are inside the room.
- That the search always finds a plan that passes the check, that its triangles and colors are
  right, and that it ends with no more posts than a third of the corners.
- Reading and refusing outlines, the report's words and the terminal's maps. Areas and pictures are
  worked out in floats, and are approximate.
