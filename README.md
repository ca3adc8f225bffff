# attendants

This command works out where volunteers should stand so that, between them, they see the whole floor
of a gallery. It's meant for an oddly shaped room that has few volunteers to look after it.

A **post** is a place where one volunteer stands. You give the command the room's layout, and it
answers with a plan that has a few posts. It shows what each volunteer sees, and which floor goes
unseen while that person takes a break, so you can tell that nobody is spare. It treats a volunteer
as a point, who sees all the way round and at any distance. A post may be on any whole centimeter of
the floor or its walls.

## Making a plan

From the top of this project, build the program and run it on the example of a winding room:

    stet build
    tmp/main examples/cooperative.txt --no-maps

The second command prints this report:

    The room has 28 corners and 153.92 m² of floor.
    Cutting it into triangles and three-coloring the corners gave 9 posts.
    Dropping spare posts left 6, and exchanging posts left 4.

    Post 1 is at (300, 880), and sees 53.97 m².
      During its break 3.92 m² goes unseen, including the spot (116, 955).

    Post 2 is at (520, 668), and sees 70.57 m².
      During its break 19.25 m² goes unseen, including the spot (130, 288).

    Post 3 is at (1099, 948), and sees 51.51 m².
      During its break 24.26 m² goes unseen, including the spot (1220, 747).

    Post 4 is at (1111, 165), and sees 71.57 m².
      During its break 27.92 m² goes unseen, including the spot (1736, 887).

    Lower bound: 4, since nobody can see two of these markers from anywhere:
      Marker 1 is at (0, 520).
      Marker 2 is at (150, 870).
      Marker 3 is at (760, 980).
      Marker 4 is at (1075, 285).

    The whole floor is seen from 4 posts, and that is the minimum.

The report has three parts.

- **The first lines say how the posts were found.** The program cuts the room into triangles, and
  colors the corners so that every triangle has one of each of three colors. The corners of the
  rarest color see every triangle, so they are the first posts. It then drops the posts that are
  spare, and exchanges others for better places, checking exactly that the whole floor stays seen.
- **Each post comes with a spot that only it sees,** which shows that it's needed.
- **The last lines say whether fewer people could do.** Markers are points of which nobody can see
  two at once, wherever they stand, so each takes a post of its own. The count is called the minimum
  if there are as many markers as posts. If there are fewer markers, the report gives both numbers,
  and the plan may or may not be the best one.

## Describing your own room

A layout is a text file. It begins with the room's outline, which has one corner on each line, as
`x y` or `x, y` in whole centimeters. List the corners in order round the room, in either direction.
The y axis points up, and `#` starts a comment. If you name no file, the layout is read from
standard input, so this plans an L-shaped room:

    printf '0 0\n600 0\n600 200\n200 200\n200 500\n0 500\n' | tmp/main

### Pillars and display walls

Any number of these can follow the room's corners, and both are called pillars. This is
examples/show.txt:

    # A hall that's set up for a show. The room's corners come first.
    0 0
    1400 0
    1400 600
    0 600

    box 200 200 320 400  # a pier

    pillar  # a slanted display wall
    700 150
    1100 350
    1095 360
    695 160

- A line `pillar` starts one of any shape. Its corners follow, written like the room's, until the
  next `pillar`, `box` or `desk`. A round column has to be drawn with corners, say as an octagon
  around it.
- A line `box X1 Y1 X2 Y2` is a whole rectangular one, square to the axes. It gives any two opposite
  corners, separated by blanks.

A pillar isn't floor. Its sides block sight, and a post or a marker may be right against them.
`tmp/main examples/show.txt --brief` prints this:

    The room has 4 corners, 2 pillars and 81.10 m² of floor.
    The whole floor is seen from 2 posts, and that is the minimum.

The pictures show pillars solid, and the maps fill them with `%`. Without `--brief`, post 1 gets
this map:

    +----------------------------------------------------------------------+
    |..........                 ...........................................|
    |..........               .............................................|
    |..........              ..............................................o
    |..........             ..........................................     |
    |.........+-----+      ......................................          |
    |#########|%%%%%|     ................................--+              |
    |#########|%%%%%|    .............................-----          ......|
    |#########|%%%%%|  ...........................-----        ............|
    |####X####|%%%%%| ........................----%     ...................|
    |#########+-----+.....................-----  ..........................|
    |##########........................++--................................|
    |##...........................####.....................................|
    |.........................####.........................................|
    |.....................####.............................................|
    +---------@------------------------------------------------------------+

A pillar has to be inside the room and outside every other pillar, though it may stand in the hollow
of a U-shaped one. It can't touch a wall or another pillar, even at one point, so draw two that
touch as one shape. A refusal names the line that starts the pillar, or both lines if two clash.

### A sales desk

A layout may end with one line `desk X Y`, which says where the person at the desk sits. That may be
on the floor, or right against a wall or a pillar. The desk takes up no floor and blocks no sight.
This is examples/shop.txt:

    # A U-shaped room, with a sales desk.
    0 0
    900 0
    900 600
    700 600
    700 200
    200 200
    200 600
    0 600

    desk 140 60  # by the door

This plan has a post exactly there, and the others are chosen to go with it.
`tmp/main examples/shop.txt --no-maps` prints this:

    The room has 8 corners and 34.00 m² of floor.
    Cutting it into triangles and three-coloring the corners gave 2 posts.
    Adding the desk made 3.
    Dropping spare posts left 2, and exchanging posts left 2.

    Post 1 is at the desk, (140, 60), and sees 26.50 m².
      During its break 7.20 m² goes unseen, including the spot (133, 467).

    Post 2 is at (700, 0), and sees 26.80 m².
      During its break 7.50 m² goes unseen, including the spot (767, 467).

    Lower bound: 2, since nobody can see two of these markers from anywhere:
      Marker 1 is at (200, 600).
      Marker 2 is at (700, 600).

    The whole floor is seen from 2 posts, counting the desk, and that is the minimum.

**The desk's post is never spare either.** The other posts are placed so that some floor is seen
only from the desk. The lower bound is still for people who stand anywhere, so a plan in which the
desk costs a post isn't called the minimum.

**A desk never adds more than its own post.** There are never more other posts than the layout gets
without its `desk` line. A desk that's exactly at one of that plan's posts has its post, and the
count doesn't rise at all.

If the search finds no such plan that needs the desk, the desk gets no post, and the posts are those
of the layout without it. The full report says so, and why, and the last line and the pictures'
heading read like this:

    The whole floor is seen from 1 post, not counting the desk, and that is the minimum.

## Options and exit codes

By default, the report has a map for each post, which shows its view and the floor that goes unseen
during its break.

- **`--no-maps`** leaves the maps out.
- **`--brief`** prints only the report's first and last lines, for comparing layouts (but see
  "Limits"). The plan is the same, and `--svg` still saves everything.
- **`--svg FILE`** also saves a sheet of pictures for a browser. They show the colored triangles,
  the plan, the markers' views, and each volunteer's view and break. It replaces an ordinary file
  only if that's empty or begins with `<svg`. For any other, it exits with 2, prints no plan and
  leaves the file alone. It looks at the file before the search, and again when the pictures are
  ready to be saved.

The program exits with 1 for a layout that's refused, 2 for a wrong option or input that can't be
read, and 3 if output can't be written. A closed pipe, as with `| head`, ends it quietly with 141.

## Limits

- **The order of a layout's lines can change a count that isn't called the minimum,** though the
  same file always gets the same plan. This matters when you compare layouts by `--brief`. The room
  `0 0`, `600 0`, `600 400`, `0 400` with `box 100 100 150 200` and `box 50 100 60 200` gets 3
  posts, and it gets 2 with the boxes swapped.
- **`--svg out > out` loses the report,** with no warning, because the pictures replace the file
  that it's going to. Give the two different names.
- **A lone CR doesn't end a comment,** since only LF and CR LF end a line. In a file with mixed line
  ends, a `box` after one is skipped with no warning, and the plan sees through it.
- Where many pillars stand in the open, the lower bound is often well below the count.
- A corner can be at most 10,000,000 cm (100 km) from 0 on each axis. The numbers of corners and
  pillars have no limit, other than time and memory.

## Time and memory

A room like the examples takes well under a second. Time and memory grow quickly with the number of
corners and pillars, and a desk can take up to three searches in place of one. These rough figures
are from one Linux machine with four cores, with maps and `--svg`. test/large.sh has the recipe for
each shape, and the larger sizes only change its counts.

| Layout | Time | Memory |
|-|-:|-:|
| A comb of 750 corners | 2 s | 0.3 GB |
| A round hall of 1,000 corners | 1.5 s | 0.3 GB |
| The same, with a desk | 6 s | 0.5 GB |
| A hall of 40 corners with 20 boxes | 0.6 s | 0.15 GB |
| The same, with a desk | 2 s | 0.25 GB |
| A hall of 40 corners with 100 boxes | 5 s | 1.1 GB |
| A hall of 40 corners with 400 boxes | 18 s | 2.6 GB |
| A hall with 100 bays | 3.5 s | 0.15 GB |
| A hall with 250 bays | 23 s | 0.7 GB |
| The same, with a desk at (0, 0) | 55 s | 0.7 GB |

## What's proved

What's proved holds for every input, and `stet prove --thorough` checks the proofs. The claims are
in src/outline.stet, src/room.stet, src/plan.stet and src/main.stet, and their terms for walls,
floor and sight are in src/meaning.stet. A pillar's sides count as walls.

**A list of corners is accepted as a room's or a pillar's outline just if** it has three corners or
more, and never crosses or touches itself. The outline then has those same corners, in one direction
or the other.

**Those outlines are accepted as a layout just if** no two of them share any point, and each
pillar's corners are all inside the room and outside every other pillar.

**A desk is accepted just if** it's inside the room's outline or on it, and outside each pillar or
on its sides. The room then has that same desk, and the same outline and pillars.

The search for a plan isn't proved. Its answer is checked on every run, in exact arithmetic, and the
program stops with a panic and prints no plan if that check fails. It's proved that any plan which
passes is for the room that was given, and has these properties:

- **The floor** is just what's inside the room's outline and inside no pillar.
- **The whole floor is seen.** For every point of it, at any fraction of a centimeter, there's a
  post whose line to it no wall cuts across.
- **Nobody is spare.** Each post, even the desk's, has a spot on the floor that it sees and no other
  post does. The floor that only it sees may be less than 1 cm².
- **A post is marked as the desk's just if it's exactly where the desk is.** A plan can pass with no
  post there, as "A sales desk" explains.
- **The lower bound holds.** Seeing the whole floor takes at least as many people as there are
  markers, wherever they stand. So a plan with as many markers as posts can't be beaten.
- **Every post and every marker is in the room,** on the floor or on a wall. None is inside a
  pillar.
- **A view is exact.** It's all of the floor that's seen from its post or marker, and nothing else.
  So it has nothing that's inside a pillar or behind one. No point is in two markers' views.
- **A break is exact.** The floor that's given as unseen is all of the floor that no other post
  sees, and nothing else.

**Adding a desk adds at most one post,** if both runs give a plan. This is proved of the search
itself, and needs no check.

**Pictures are only saved if `--svg`'s file passed a check after they were drawn,** and no other
file is written. That this check passes just the right files is only tested.

The proofs have these limits:

- If there are fewer markers than posts, nothing is proved about how close the count is to the
  fewest. A plan in which nobody is spare may still have many more posts than the best one.
- The proofs cover every point whose coordinates are fractions, however fine, but not irrational
  ones.
- Views and breaks are proved exact apart from some lines, which have no area: those through any two
  points on whole centimeters within the 100 km limit. Walls, the edges of shadows and all points
  with only a few decimals are on such lines. It's proved that no piece of a view or a break,
  however thin, lies wholly on them.
- Checking the file and saving the pictures are two steps. What another program puts there in the
  moment that it takes to write them is still replaced.
- The proofs about a plan start at the lists of corners and the desk's point, and end at the plan.
  Reading the text, which turns a box into four corners, and writing the report, the maps and the
  pictures, are only tested.

## What's only tested

The rest is tested on examples and on generated rooms, by `stet test --thorough --scripts`. The
tests check these things:

- The search always finds a plan that passes the check, and its colors are right. Without a desk, it
  ends with no more posts than a third of the corners, counting the pillars' corners and two more
  for each pillar.
- A hall with bays gets no more posts than NOTES.md says, whichever way it faces.
- A desk at one of the plan's own posts keeps it and adds none, and a desk with no post leaves the
  very posts of the layout without it.
- The report and the pictures name the desk for its post alone, and say if it isn't counted.
- A layout's text is read correctly, and a refusal has the right words and line numbers.
- `--svg` replaces just the files that it may.
- The report and the pictures give the plan's own counts, posts, spots and markers, and say
  "minimum" only when there are as many markers as posts.
- Nobody sees two markers at once. What's proved is the bound itself, and that the markers' views
  don't meet. A line that squeezes between two corners isn't in a view (see NOTES.md).
- The maps and pictures show the pillars, and the plan's views and breaks. On generated rooms, every
  character of each map, and sampled points of each colored area, are compared with a plain model of
  sight. The corners of each shape that's drawn are tested exactly.
- No floor counts twice toward an area. But areas, maps and pictures are worked out in floats, and
  are approximate.
