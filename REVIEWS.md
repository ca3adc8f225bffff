# Reviews

Each review is of the code as it was then. Bugs 1 to 3, and points 1 to 6, have since been settled.

## 2027-01-09, after the desk came in (3de0cd5)

Two bugs. No plan had a spare post, a post outside the room or a count below a lower bound, and
nothing panicked.

**Tried:**
- 130,000 random layouts, each with and without a desk: square and slanted walls, pillars, and sizes
  from 4 cm to 100 km. A separate exact script checked each post and spot.
- 118,000 with the desk at a post of the plan without one, and 118,000 with thin walls, 1 cm notches
  and nearly straight walls. In these and the ones above, the desk always got its post.
- Stars, combs, round halls and round columns, with up to 1,000 corners. The slowest took 37 s. With
  a desk, 40 corners and 20 boxes took 0.3 s.
- Odd and malformed `desk` lines, a layout given twice, the report piped back in, a full disk, and
  `--svg` onto the input, a hard link, a folder and other layouts.
- On 3,000 layouts with a desk: `--brief` against the full report, each map's `@` and `X`, and that
  the SVG is well formed and names the desk once. The pictures weren't rendered.

### Bug 1: `--svg` destroys a layout whose first `desk`, `box` or `pillar` is mistyped

    printf '0 0\n600 0\n600 400\n0 400\nDesk 300 0\n' > shop.txt
    tmp/main examples/show.txt --svg shop.txt

- **Right answer:** exit with 2, and leave shop.txt alone. NOTES.md says that the pictures never
  replace a room's outline (rule 7), "even if what comes after it would be refused".
- **What it did:** exited with 0 and no warning. shop.txt now holds the SVG, and the measurements
  are lost.

The same happens with `desk: 300 0`, `desk,300,0`, `Box 280 180 320 220`, `Pillar` or `pillar:`
straight after the corners. The file is kept with `desk 300, 0`, or if a good `box` comes before the
mistyped line.

### Bug 2: a desk that's exactly at one of the plan's own posts can add posts

    0 240
    150 240
    150 340
    0 340
    box 135 310 140 325
    box 70 270 80 280
    box 45 255 70 265
    box 10 260 30 270
    desk 36 260

- **Right answer:** 3 posts, counting the desk, and that is the minimum. The ticket asks for "as few
  as the search can find". Without the last line, the search finds (10, 340), (36, 260) and
  (150, 255), and calls that the minimum. That plan has a post at the desk, and nobody is spare, so
  README's reason for a desk costing more people doesn't apply.
- **What it did:** "5 posts, counting the desk, with none to spare."

It's rare: 64 of 118,000 such layouts. Here is one of an everyday size, which gets 3 posts without
its last line, one of them at (310, 240), and 4 with it:

    printf '0 0\n600 0\n600 400\n0 400\nbox 100 50 200 150\nbox 300 250 310 350\nbox 350 200 450 210\ndesk 310 240\n' | tmp/main

### For the owner to decide

README.md or NOTES.md allows each of these, but they could hurt.

1. **A desk can cost many volunteers, since it may not be spare** (NOTES.md's open question). In
   3.3% of the random layouts, the plan took more people than staffing the desk on top, which is
   what the ticket set out to improve on. The report doesn't say so.
   - The room `80 230`, `170 230`, `170 220`, `200 220`, `200 100`, `310 100`, `310 410`, `90 410`,
     `90 290`, `80 290` takes 1 post. With `desk 105 379` it gets 4. Even under the rule, 2 would
     do: the desk and (310, 229).
   - A star of 80 corners, 5 m and 10 m from its middle in turn, takes 1 post. With the desk at a
     tip it gets 8, where staffing the desk on top takes 2.
2. **The count can be far above the fewest in a plain hall with bays,** even with no desk. Take a
   hall 10 m deep, with bays along one side that are 1 m wide, 3 m deep and 1 m apart, and a bay at
   each end. With 12 bays it gets 10 posts, and with 20 it gets 18. But 7 and 11 see it all, from
   the far wall at x = 50, 250, 650, 1050 and so on. The report doesn't call its count the minimum.
3. **A desk can go without a post,** though the ticket says that it has one. It exits with 0, and
   `--brief` only leaves out "counting the desk". This review only saw that in the 10 cm room of
   src/report.tests.
4. **`--svg` replaces measurements that it can't read as an outline,** such as a good layout that
   was saved as UTF-16.

## 2027-01-09, a second look at the same code (ba16467)

One new bug, which is small, and more ways into bug 1. Bugs 1 and 2 above are still open. No plan,
area or lower bound was wrong, and nothing panicked.

**Tried:**
- 56,000 random layouts without a desk, against the program from before desks (96a2d14). The report,
  the maps and the SVG were the same, byte for byte. Each was also run with a desk, and listed in
  another order. No lower bound from one of those runs was above the count from another.
- On 5,900 layouts, a separate exact script worked out the areas of the floor, each view and each
  break, and compared the report and the SVG's yellow and red shapes with them. It also checked that
  no two markers' views meet. The pictures weren't rendered.
- 129,000 with many corners in line or 1 cm off it, rooms turned at an angle, and needle-thin rooms
  up to 200 km long. 98,000 with a desk among tiny pillars and notches. The desk always got its post.
- Rows of columns, slatted screens, rings, spirals and wavy walls, with and without a desk. The
  slowest took 20 s, for a ring of 720 corners.
- Odd bytes and line ends, a desk among the corners, closed streams, and `--svg` onto dangling and
  looping links, descriptors, the report's own file, and a file that changes during the run.

### Bug 3: `--svg` destroys a layout that's saved while the search runs

    awk 'BEGIN { for (r = 1500; r > 500; r -= 500) { if (r < 1500) print "pillar"
      for (i = 0; i < 200; i++) printf "%d %d\n", r * cos(i * 0.0314159), r * sin(i * 0.0314159)
    } }' > ring.txt
    tmp/main ring.txt --brief --svg new.txt &  # takes about 6 s, and new.txt doesn't exist yet
    sleep 1; cp examples/shop.txt new.txt; wait

- **Right answer:** exit with 2, and leave new.txt alone, as it does if the copy comes first.
  README.md says that `--svg` "never replaces a file that holds a room's outline" (NOTES.md's rule
  7).
- **What it did:** exited with 0 and no warning, and new.txt holds the SVG.

It takes a mix-up of names as well as the timing, so it's less likely than bug 1.

### More on bug 1: it doesn't take a mistyped word

`--svg` also replaces each of these, and exits with 0. Both start with a good outline, so the right
answer is bug 1's.

    # The room is closed by its first corner, and then the line `pillar` is forgotten.
    printf '0 0\n600 0\n600 400\n0 400\n0 0\n\n280 180\n320 180\n320 220\n' > shop.txt
    # There's a no-break space after `desk`, as in pasted text.
    printf '0 0\n600 0\n600 400\n0 400\ndesk\302\240300 0\n' > shop.txt

### For the owner to decide

These go on from the four above. The report doesn't call any of the high counts the minimum.

5. **Finely drawn round columns can take nearly three times the volunteers that are needed.** This
   hall of 30 m by 24 m has 20 columns, each drawn with 32 corners:

       { printf '3000 0\n3000 2400\n0 2400\n0 0\n'
         awk 'BEGIN { for (c = 0; c < 20; c++) { print "pillar"; for (i = 0; i < 32; i++)
           printf "%.0f %.0f\n", 500 + c % 5 * 500 + 30 * cos(i * 6.283185 / 32),
             450 + int(c / 5) * 500 + 30 * sin(i * 6.283185 / 32) } }'; } | tmp/main --brief

   It gets 22 posts. Listed from the hall's other corners it gets 11 or 14, and from (0, 0) with
   `desk 100 0` it gets 8, so 8 are enough. With octagons for columns it gets 5.
6. **A long row of pillars can take four times as many.** A hall of 404 m by 6 m, with a 40 cm box
   every 4 m down its middle, gets 71 posts. But 16 see it all, from the two long walls in turn, at
   x = 0, 2800, 5600 and so on, and at the far end. With 60 boxes it gets 22, where 10 do.
7. **The order of a layout's lines can change the count,** as it did in 3% of the random layouts.
   README.md offers `--brief` "for comparing layouts", and doesn't warn of this. The room `0 0`,
   `600 0`, `600 400`, `0 400` with `box 100 100 150 200` and `box 50 100 60 200` gets 3 posts. With
   those two lines swapped it gets 2, the minimum.
8. **Two slips lose something with no warning, and exit with 0.** `--svg out > out` loses the report.
   And a lone CR doesn't end a comment (see NOTES.md), so in a file with mixed line ends, a `box`
   after one is skipped, and the plan sees through it.
