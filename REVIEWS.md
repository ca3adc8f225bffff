# Reviews

## 2027-01-09, after the desk came in (3de0cd5)

Two bugs. No plan had a spare post, a post outside the room or a count below a lower bound, and
nothing panicked.

**Tried:**
- 130,000 random layouts, each with and without a desk: square and slanted walls, pillars, and sizes
  from 4 cm to 100 km. A separate exact script checked each post and spot.
- 118,000 with the desk at a post of the plan without one, and 118,000 with thin walls, 1 cm notches
  and nearly straight walls. In these and the ones above, the desk always got its post.
- Stars, combs, round halls and round columns, with up to 1,000 corners. The slowest took 37 s. With
  a desk, 40 corners and 20 boxes took 0.3 s.
- Odd and malformed `desk` lines, a layout given twice, the report piped back in, a full disk, and
  `--svg` onto the input, a hard link, a folder and other layouts.
- On 3,000 layouts with a desk: `--brief` against the full report, each map's `@` and `X`, and that
  the SVG is well formed and names the desk once. The pictures weren't rendered.

### Bug 1: `--svg` destroys a layout whose first `desk`, `box` or `pillar` is mistyped

    printf '0 0\n600 0\n600 400\n0 400\nDesk 300 0\n' > shop.txt
    tmp/main examples/show.txt --svg shop.txt

- **Right answer:** exit with 2, and leave shop.txt alone. NOTES.md says that the pictures never
  replace a room's outline (rule 7), "even if what comes after it would be refused".
- **What it did:** exited with 0 and no warning. shop.txt now holds the SVG, and the measurements
  are lost.

The same happens with `desk: 300 0`, `desk,300,0`, `Box 280 180 320 220`, `Pillar` or `pillar:`
straight after the corners. The file is kept with `desk 300, 0`, or if a good `box` comes before the
mistyped line.

### Bug 2: a desk that's exactly at one of the plan's own posts can add posts

    0 240
    150 240
    150 340
    0 340
    box 135 310 140 325
    box 70 270 80 280
    box 45 255 70 265
    box 10 260 30 270
    desk 36 260

- **Right answer:** 3 posts, counting the desk, and that is the minimum. The ticket asks for "as few
  as the search can find". Without the last line, the search finds (10, 340), (36, 260) and
  (150, 255), and calls that the minimum. That plan has a post at the desk, and nobody is spare, so
  README's reason for a desk costing more people doesn't apply.
- **What it did:** "5 posts, counting the desk, with none to spare."

It's rare: 64 of 118,000 such layouts. Here is one of an everyday size, which gets 3 posts without
its last line, one of them at (310, 240), and 4 with it:

    printf '0 0\n600 0\n600 400\n0 400\nbox 100 50 200 150\nbox 300 250 310 350\nbox 350 200 450 210\ndesk 310 240\n' | tmp/main

### For the owner to decide

README.md or NOTES.md allows each of these, but they could hurt.

1. **A desk can cost many volunteers, since it may not be spare** (NOTES.md's open question). In
   3.3% of the random layouts, the plan took more people than staffing the desk on top, which is
   what the ticket set out to improve on. The report doesn't say so.
   - The room `80 230`, `170 230`, `170 220`, `200 220`, `200 100`, `310 100`, `310 410`, `90 410`,
     `90 290`, `80 290` takes 1 post. With `desk 105 379` it gets 4. Even under the rule, 2 would
     do: the desk and (310, 229).
   - A star of 80 corners, 5 m and 10 m from its middle in turn, takes 1 post. With the desk at a
     tip it gets 8, where staffing the desk on top takes 2.
2. **The count can be far above the fewest in a plain hall with bays,** even with no desk. Take a
   hall 10 m deep, with bays along one side that are 1 m wide, 3 m deep and 1 m apart, and a bay at
   each end. With 12 bays it gets 10 posts, and with 20 it gets 18. But 7 and 11 see it all, from
   the far wall at x = 50, 250, 650, 1050 and so on. The report doesn't call its count the minimum.
3. **A desk can go without a post,** though the ticket says that it has one. It exits with 0, and
   `--brief` only leaves out "counting the desk". This review only saw that in the 10 cm room of
   src/report.tests.
4. **`--svg` replaces measurements that it can't read as an outline,** such as a good layout that
   was saved as UTF-16.
