#!/bin/sh
# Runs the built program, $PROGRAM, on large rooms.
set -eu

expect_minimum() {
  "$PROGRAM" "$1" --svg plan.svg > out
  tail -n 1 out | grep -qxF "The whole floor is seen from $2, and that is the minimum."
  tail -n 1 plan.svg | grep -qF '</svg>'
}

# A comb of 750 corners, which spans all the coordinates and needs a post for each tooth.
awk 'BEGIN {
  far = 10000000
  print -far, -far
  print far - 75000, -far
  for (tooth = 249; tooth >= 0; tooth--) {
    x = tooth * 80000 - far
    if (tooth < 249) print x + 5000, 1000 - far
    print x + 2500, far
    if (tooth > 0) print x, 1000 - far
  }
}' > comb.txt
expect_minimum comb.txt '250 posts'

# A round hall of 1,000 corners with uneven walls, where nearly every view is a large one.
awk 'BEGIN {
  for (i = 0; i < 1000; i++) {
    radius = 1000000 + i * i * 7919 % 2000
    printf "%d %d\n", radius * cos(i * 0.006283185), radius * sin(i * 0.006283185)
  }
}' > hall.txt
expect_minimum hall.txt '1 post'

# Makes a round hall of 40 corners, with a grid of boxes that are mostly in sight of each other.
hall_with_boxes() {
  awk -v columns="$1" -v rows="$2" 'BEGIN {
    for (i = 0; i < 40; i++) printf "%d %d\n", 1e7 * cos(i * 0.15708), 1e7 * sin(i * 0.15708)
    for (i = 0; i < columns * rows; i++) {
      x = int(i % columns * 12e6 / columns) - 6e6
      y = int(int(i / columns) * 12e6 / rows) - 6e6
      print "box", x, y, x + 300000, y + 200000
    }
  }'
}

# 20 boxes have to take under ten seconds.
hall_with_boxes 5 4 > boxes.txt
timeout 10 "$PROGRAM" boxes.txt --svg plan.svg > out
head -n 1 out | grep -q '^The room has 40 corners, 20 pillars and '
tail -n 1 out | grep -q '^The whole floor is seen from '

hall_with_boxes 10 10 | "$PROGRAM" --svg plan.svg > out
head -n 1 out | grep -q '^The room has 40 corners, 100 pillars and '
tail -n 1 out | grep -q '^The whole floor is seen from '

# Takes a time limit in seconds, a layout and a desk.
expect_desk() {
  { cat "$2"; echo "desk $3 $4"; } | timeout "$1" "$PROGRAM" --svg plan.svg > out
  grep -qF " is at the desk, ($3, $4), and sees " out
  grep -qF " at the desk, ($3, $4)<" plan.svg
  tail -n 1 out | grep -qF ', counting the desk, '
}

expect_desk 10 boxes.txt 10000000 0

expect_desk 60 comb.txt -10000000 -10000000
tail -n 1 out | grep -qF 'from 250 posts, counting the desk, and that is the minimum.'

# A post in the middle of this hall would make the desk spare.
expect_desk 60 hall.txt 1000000 0
tail -n 1 out | grep -qF 'from 2 posts, counting the desk, with none to spare.'

# A hall of 400 corners, with 100 bays. Posts every 4 m along its far wall would be 51.
awk 'BEGIN {
  print 0, 0
  print 19900, 0
  for (x = 19800; x >= 0; x -= 200) {
    if (x < 19800) print x + 100, 1000
    print x + 100, 1300
    print x, 1300
    if (x > 0) print x, 1000
  }
}' | "$PROGRAM" --no-maps > out
tail -n 1 out | grep -q '^The whole floor is seen from '
test "$(grep -c '^Post ' out)" -le 51
