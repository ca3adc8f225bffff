#!/bin/sh
# Runs the built program, $PROGRAM, on large rooms whose minimum is known.
set -eu

expect_minimum() {
  "$PROGRAM" "$1" --svg plan.svg > out
  tail -n 1 out | grep -qxF "The whole floor is seen from $2, and that is the minimum."
  tail -n 1 plan.svg | grep -qF '</svg>'
}

# A comb of 750 corners, which spans all the coordinates and needs a post for each tooth.
awk 'BEGIN {
  far = 10000000
  print -far, -far
  print far - 75000, -far
  for (tooth = 249; tooth >= 0; tooth--) {
    x = tooth * 80000 - far
    if (tooth < 249) print x + 5000, 1000 - far
    print x + 2500, far
    if (tooth > 0) print x, 1000 - far
  }
}' > comb.txt
expect_minimum comb.txt '250 posts'

# A round hall of 1,000 corners with uneven walls, where nearly every view is a large one.
awk 'BEGIN {
  for (i = 0; i < 1000; i++) {
    radius = 1000000 + i * i * 7919 % 2000
    printf "%d %d\n", radius * cos(i * 0.006283185), radius * sin(i * 0.006283185)
  }
}' > hall.txt
expect_minimum hall.txt '1 post'
