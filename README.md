# attendants

Chooses a few posts from which volunteers see the whole floor of a gallery, and shows that none of
them is spare. It cuts the room into triangles, three-colors the corners for a first set of posts,
and then drops and exchanges posts, checking the coverage exactly.

## Running it

Build it with `stet build`, which writes tmp/main.

    tmp/main examples/cooperative.txt                  # the plan, with a map for each post
    tmp/main examples/cooperative.txt --svg tmp/plan.svg --no-maps
    printf '0 0\n600 0\n600 200\n200 200\n200 500\n0 500\n' | tmp/main

An outline has one corner on each line, as `x y` or `x, y` in whole centimeters, in order round the
room in either direction. `#` starts a comment. The y axis points up.

The second command prints this:

    The room has 28 corners and 153.92 m² of floor.
    Cutting it into triangles and three-coloring the corners gave 9 posts.
    Dropping spare posts left 6, and exchanging posts left 4.

    Post 1 is at (300, 880), and sees 53.97 m².
      During its break 3.92 m² goes unseen, including the spot (116, 955).

    Post 2 is at (520, 668), and sees 70.57 m².
      During its break 19.25 m² goes unseen, including the spot (130, 288).

    Post 3 is at (1099, 948), and sees 51.51 m².
      During its break 24.26 m² goes unseen, including the spot (1220, 747).

    Post 4 is at (1111, 165), and sees 71.57 m².
      During its break 27.92 m² goes unseen, including the spot (1736, 887).

    Lower bound: 4, since nobody can see two of these markers from anywhere:
      Marker 1 is at (0, 520).
      Marker 2 is at (150, 870).
      Marker 3 is at (760, 980).
      Marker 4 is at (1075, 285).

    The whole floor is seen from 4 posts, and that is the minimum.

- **Each post** comes with a spot that only it sees, and a map of its view and of the floor that
  goes unseen during its break.
- **Markers** are points of which nobody can see two at once, wherever they stand, so each takes a
  post of its own. If there are fewer markers than posts, the report gives both numbers and doesn't
  say "minimum". The plan may still be the best one.
- **`--svg`** saves a sheet of pictures for a browser: the colored triangles, the plan, the markers'
  views, and each volunteer's view and break. It replaces an ordinary file only if that's empty or
  begins with `<svg`. For any other, it exits with 2, prints no plan and leaves the file alone. It
  looks before the search, and again when the pictures are ready to be saved.
- **`--brief`** prints only the report's first and last lines, for comparing layouts. The plan is
  the same, and `--svg` still saves everything.

It exits with 1 for a layout that's refused, 2 for a wrong option or input that can't be read, and 3
if output can't be written. A closed pipe, as with `| head`, ends it quietly with 141.

A room of 100 corners takes about a tenth of a second, and one of 1,000 usually a few seconds,
though a deep hall with 250 bays takes 20. If the corners are mostly in sight of each other, 500 can
take 20 seconds, and 3,000 several minutes and about 1 GB. A round hall of 10,000 takes about two
minutes and 12 GB.

## Pillars and display walls

Any number of these can follow the room's corners, and both are called pillars. This is
examples/show.txt:

    # A hall that's set up for a show. The room's corners come first.
    0 0
    1400 0
    1400 600
    0 600

    box 200 200 320 400  # a pier

    pillar  # a slanted display wall
    700 150
    1100 350
    1095 360
    695 160

- A line `pillar` starts one of any shape. Its corners follow, written like the room's, until the
  next `pillar`, `box` or `desk`. A round column has to be drawn with corners, say as an octagon
  around it.
- A line `box X1 Y1 X2 Y2` is a whole rectangular one, square to the axes. It gives any two opposite
  corners, separated by blanks.

A pillar isn't floor. Its sides block sight, and a post or a marker may be right against them.
`tmp/main examples/show.txt --brief` prints this:

    The room has 4 corners, 2 pillars and 81.10 m² of floor.
    The whole floor is seen from 2 posts, and that is the minimum.

The pictures show pillars solid, and the maps fill them with `%`. Without `--brief`, post 1 gets
this map:

    +----------------------------------------------------------------------+
    |..........                 ...........................................|
    |..........               .............................................|
    |..........              ..............................................o
    |..........             ..........................................     |
    |.........+-----+      ......................................          |
    |#########|%%%%%|     ................................--+              |
    |#########|%%%%%|    .............................-----          ......|
    |#########|%%%%%|  ...........................-----        ............|
    |####X####|%%%%%| ........................----%     ...................|
    |#########+-----+.....................-----  ..........................|
    |##########........................++--................................|
    |##...........................####.....................................|
    |.........................####.........................................|
    |.....................####.............................................|
    +---------@------------------------------------------------------------+

A pillar has to be inside the room and outside every other pillar, though it may stand in the hollow
of a U-shaped one. It can't touch a wall or another pillar, even at one point, so draw two that
touch as one shape. A refusal names the line that starts the pillar, or both lines if two clash.

A room of 40 corners takes up to a second with 20 boxes, about 5 seconds and 1 GB with 100, and up
to half a minute and 2.5 GB with 400. Where many pillars stand in the open, the lower bound is often
well below the count.

## A sales desk

A layout may end with one line `desk X Y`, which says where the person at the desk sits. That may be
on the floor, or right against a wall or a pillar. The desk takes up no floor and blocks no sight.
This is examples/shop.txt:

    # A U-shaped room, with a sales desk.
    0 0
    900 0
    900 600
    700 600
    700 200
    200 200
    200 600
    0 600

    desk 140 60  # by the door

This plan has a post exactly there, and the others are chosen to go with it.
`tmp/main examples/shop.txt --no-maps` prints this:

    The room has 8 corners and 34.00 m² of floor.
    Cutting it into triangles and three-coloring the corners gave 2 posts.
    Adding the desk made 3.
    Dropping spare posts left 2, and exchanging posts left 2.

    Post 1 is at the desk, (140, 60), and sees 26.50 m².
      During its break 7.20 m² goes unseen, including the spot (133, 467).

    Post 2 is at (700, 0), and sees 26.80 m².
      During its break 7.50 m² goes unseen, including the spot (767, 467).

    Lower bound: 2, since nobody can see two of these markers from anywhere:
      Marker 1 is at (200, 600).
      Marker 2 is at (700, 600).

    The whole floor is seen from 2 posts, counting the desk, and that is the minimum.

**The desk's post is never spare either.** The other posts are placed so that some floor is seen
only from the desk. The lower bound is still for people who stand anywhere, so a plan in which the
desk costs a post isn't called the minimum.

**A desk never adds more than its own post.** There are never more other posts than the layout gets
without its `desk` line. A desk that's exactly at one of that plan's posts has its post, and the
count doesn't rise at all.

If the search finds no such plan that needs the desk, the desk gets no post, and the posts are those
of the layout without it. That happened to about 3% of desks in random layouts. The full report says
so, and why, and the last line and the pictures' heading read like this:

    The whole floor is seen from 1 post, not counting the desk, and that is the minimum.

A desk can make the search a few times slower: up to 3 seconds for 40 corners with 20 boxes, and 100
seconds for the deep hall with 250 bays. The largest slowdown in trials was 25 times, to 40 seconds,
for a narrow corridor with 250 bays.

## What's proved

The claims are in src/outline.stet, src/room.stet, src/plan.stet and src/main.stet, and their terms
for walls, floor and sight in src/meaning.stet. A pillar's sides count as walls.

**A list of corners is accepted as a room's or a pillar's outline just if** it has three corners or
more, and never crosses or touches itself. The outline then has those same corners, in one direction
or the other.

**Those outlines are accepted as a layout just if** no two of them share any point, and each
pillar's corners are all inside the room and outside every other pillar.

**A desk is accepted just if** it's inside the room's outline or on it, and outside each pillar or
on its sides. The room then has that same desk, and the same outline and pillars.

The search for a plan isn't proved. Its answer is checked on every run, in exact arithmetic, and the
program stops with a panic and prints no plan if that check fails. It's proved that any plan which
passes is for the room that was given, and has these properties:

- **The floor** is just what's inside the room's outline and inside no pillar.
- **The whole floor is seen.** For every point of it, at any fraction of a centimeter, there's a
  post whose line to it no wall cuts across.
- **Nobody is spare.** Each post, even the desk's, has a spot on the floor that it sees and no other
  post does. The floor that only it sees may be less than 1 cm².
- **A post is marked as the desk's just if it's exactly where the desk is.** A plan can pass with no
  post there, as "A sales desk" explains.
- **The lower bound holds.** Seeing the whole floor takes at least as many people as there are
  markers, wherever they stand. So a plan with as many markers as posts can't be beaten.
- **Every post and every marker is in the room,** on the floor or on a wall. None is inside a
  pillar.
- **A view is exact.** It's all of the floor that's seen from its post or marker, and nothing else.
  So it has nothing that's inside a pillar or behind one. No point is in two markers' views.
- **A break is exact.** The floor that's given as unseen is all of the floor that no other post
  sees, and nothing else.

**Adding a desk adds at most one post,** if both runs give a plan. This is proved of the search
itself, and needs no check.

**Pictures are only saved if `--svg`'s file passed a check after they were drawn,** and no other
file is written. That this check passes just the right files is only tested.

Where these stop:

- If there are fewer markers than posts, nothing is proved about how close the count is to the
  fewest. A plan in which nobody is spare may still have many more posts than the best one.
- The proofs cover every point whose coordinates are fractions, however fine, but not irrational
  ones.
- Views and breaks are proved exact apart from some lines, which have no area: those through any two
  points on whole centimeters within the 100 km limit. Walls, the edges of shadows and all points
  with only a few decimals are on such lines. It's proved that no piece of a view or a break,
  however thin, lies wholly on them.
- Checking the file and saving the pictures are two steps. What another program puts there in the
  moment that it takes to write them is still replaced.
- The proofs about a plan start at the lists of corners and the desk's point, and end at the plan.
  Reading the text, which turns a box into four corners, and writing the report, the maps and the
  pictures, are only tested.

## What's only tested

- That the search always finds a plan that passes the check, that its colors are right, and that
  without a desk it ends with no more posts than a third of the corners, counting the pillars'
  corners and two more for each pillar.
- That a hall with bays gets no more posts than NOTES.md says, whichever way it faces.
- That a desk at one of the plan's own posts keeps it and adds none, and that a desk with no post
  leaves the very posts of the layout without it.
- That the report and the pictures name the desk for its post alone, and say if it isn't counted.
- Reading a layout's text, the words and line numbers of a refusal, and which files `--svg` may
  replace.
- That the report and the pictures give the plan's own counts, posts, spots and markers, and say
  "minimum" only when there are as many markers as posts.
- That nobody sees two markers at once. What's proved is the bound itself, and that the markers'
  views don't meet. A line that squeezes between two corners isn't in a view (see NOTES.md).
- That the maps and pictures show the pillars, and the plan's views and breaks. On generated rooms,
  every character of each map, and sampled points of each colored area, are compared with a plain
  model of sight. The corners of each shape that's drawn are tested exactly.
- Areas, maps and pictures are worked out in floats, and are approximate. That no floor counts twice
  toward an area is tested.
